// A day whose files are damaged, cut short or missing.
import server/scenarios { remove_file, run_command, write_file }
import ../main { day_files, output_of, reads, with_day, with_files }
import ./model { Step, command_for, model_positions, open_model_day, play }

test "a damaged journal stops every command with 3, and is left as it was" with scenarios {
  command = each("status", "verify", "open positions.csv", "record N2 CALL H 1", "draw 1", "close")
  with_day(["record N1 CALL Annabel 20", "publish s"], () => {
    saved = day_files()["day/journal.0"]
    damaged = saved.replace("Annabel", "Annabee")
    write_file("day/journal.0", damaged)

    ran = run_command("day {command}")
    expect ran.exit_code == 3 and ran.stdout == "" and ran.stderr.contains("damaged")
    expect day_files()["day/journal.0"] == damaged
  })
}

test "a day whose journal is gone can't be opened afresh, and assigned twice" with scenarios {
  command = each("status", "verify", "open positions.csv", "record N2 PUT H 5")
  with_day(["record N1 PUT H 5", "publish s", "draw 1"], () => {
    for file in ["day/journal.0", "day/journal.1"] { remove_file(file) }
    ran = run_command("day {command}")
    expect ran.exit_code == 3 and ran.stdout == "" and ran.stderr.contains("missing")
    expect not day_files().has("day/journal.0")
  })
}

type Loss = cut_short | zeroed_end | emptied

test "a journal that has lost a reported draw stops every command with 3" with scenarios {
  command = each("status", "verify", "open positions.csv", "withdraw N1")
  with_day(["record N1 PUT H 5", "publish the-seed", "draw 1"], () => {
    saved = day_files()["day/journal.0"]
    seed_at = saved.find_bytes("the-seed") else panic("the seed was saved")
    kept = saved[..seed_at + 40]
    match each(Loss.all) {
      :cut_short => write_file("day/journal.0", kept)
      :zeroed_end => write_file("day/journal.0", kept + List.filled(saved.size - kept.size, u8(0)))
      :emptied => for file in ["day/journal.0", "day/journal.1"] { write_file(file, "") }
    }

    // The first run mustn't make it pass for whole.
    for _ in 0..2 {
      ran = run_command("day {command}")
      expect ran.exit_code == 3 and ran.stdout == ""
    }
  })
}

test "a look at a journal that has lost its end leaves what remains of the last batch"
    with scenarios {
  with_day(["record-all notices.csv"], () => {
    saved = day_files()["day/journal.0"]
    second_at = saved.find_bytes("M2") else panic("the notices were saved")
    write_file("day/journal.0", saved[..second_at])
    if each(false, true) { remove_file("day/journal.1") }

    found = day_files()
    ran = run_command("day status")
    expect (ran.exit_code, ran.stdout) == (3, "")
    expect day_files() == found
  })
}

test "a copy that stopped before its last file doesn't pass for a whole day, or for none"
    with scenarios {
  command = each("status", "verify", "open positions.csv", "withdraw N1")
  with_day(["record N1 PUT H 5", "publish s"], () => {
    before_draw = day_files()["day/journal.0"]
    _ = output_of("draw 1")
    write_file("day/journal.0", before_draw)
    remove_file("day/started")
    if each(false, true) { remove_file("day/journal.1") }

    for _ in 0..2 {
      ran = run_command("day {command}")
      expect ran.exit_code == 3 and ran.stdout == ""
    }
  })
}

type DayFile = first_log | second_log | marker

table DayFile.path(self) -> Str {
  :first_log  => "day/journal.0"
  :second_log => "day/journal.1"
  :marker     => "day/started"
}

// What a bad disk or a bad copy may do to a file. A place is in 256ths of what's been written.
type Harm = remove | cut(at: u8) | zero(from: u8) | garble(at: u8) | put_back_older

fn harm_file(path: Str, harm: Harm, older: [u8]) {
  files = day_files()
  saved = files.get(path) else return
  written = saved.find_last_where(byte => byte != 0) else 0
  match harm {
    :remove => remove_file(path)
    :cut(at) => write_file(path, saved[..written * at / 256])
    :zero(from) => {
      kept = saved[..written * from / 256]
      write_file(path, kept + List.filled(saved.size - kept.size, u8(0)))
    }
    :garble(at) => {
      var garbled = copy saved
      if edit garbled.get(written * at / 256) is some(byte) { byte = ~byte }
      write_file(path, garbled)
    }
    :put_back_older => write_file(path, older)
  }
}

test "whatever its files lose, a command that finds the damage leaves them as they were" (
  steps: List<Step>,
  harms: List<(DayFile, Harm)>,
  late_steps: List<Step>,
) with scenarios {
  with_files(() => {
    var model = open_model_day()
    older = day_files()
    for step in steps { play(edit model, step) }
    for (file, harm) in harms.first_items(3) { harm_file(file.path(), harm, older[file.path()]) }

    changes = late_steps.filter_map(step => command_for(model, step))
    for (command, input) in changes
        + [("status", ""), ("open -", model_positions()), ("verify", "")] {
      found = day_files()
      if run_command("day {command}", input: input).exit_code == 3 { expect day_files() == found }
    }
  })
}

test "whatever its files lose, a day answers as it did before, or exits with 3" (
  steps: List<Step>,
  late_steps: List<Step>,
  harms: List<(DayFile, Harm)>,
) with scenarios {
  input = model_positions()
  commands = ["day verify"] + reads + ["day open -"] + reads
  with_files(() => {
    var model = open_model_day()
    for step in steps { play(edit model, step) }
    older = day_files()
    for step in late_steps { play(edit model, step) }

    // The files are put back, so that the commands for `answers` can't have helped them.
    whole = day_files()
    answers = commands.map(command => run_command(command, input: input))
    expect answers.all(answer => answer.exit_code == 0)
    for path, contents in whole { write_file(path, contents) }

    for (file, harm) in harms.first_items(3) {
      // With an older log, this would make a sound day, which no program could tell from ours.
      if file is :marker and harm is :put_back_older { continue }
      harm_file(file.path(), harm, older[file.path()])
    }

    // And a folder that has lost all its files is a new one.
    if DayFile.all.all(file => not day_files().has(file.path())) { return }
    for at, command in commands {
      ran = run_command(command, input: input)
      expect (ran.exit_code, ran.stdout) == (0, answers[at].stdout)
        or (not harms.is_empty() and (ran.exit_code, ran.stdout) == (3, ""))
    }
  })
}
