// These tests run the real main on a simulated machine.
import server/scenarios { CommandResult, main_host, remove_file, run_command, write_file }
import ./scenes/model { Step, command_for, model_positions, open_model_day, play }

pub const positions = "series,account,contracts\nCALL,A,60\nCALL,B,30\nCALL,C,10\nPUT,A,5\n"

pub const notices = "notice,series,holder,contracts\nM1,CALL,H,50\nM2,PUT,H,4\n"

pub const longs_header = "series,holder,contracts\n"

pub const longs = "{longs_header}PUT,H,5\nCALL,H,70\nCALL,Ann,10\nPUT,Ann,0\n"

pub const prices_header = "series,type,strike,price\n"

pub const prices = "{prices_header}PUT,put,55,50.01\nCALL,call,50,50.01\n"

// Runs the scene on a machine that has the four files above, and no day yet.
pub fn with_files(
  other_programs: concurrent fn(Str) -> u8 = scenarios.no_other_programs,
  scene: fn(),
) {
  scenarios.run(
    main,
    autostart: false,
    files: [
      ("positions.csv", positions),
      ("notices.csv", notices),
      ("longs.csv", longs),
      ("prices.csv", prices),
    ],
    other_programs: other_programs,
    scene,
  )
}

// Opens the day in the folder "day", and runs these commands before the scene.
pub fn with_day(commands: [Str], scene: fn()) {
  with_files(() => {
    expect run_command("day open positions.csv").stdout == "opened the day with 2 series\n"
    run_all(commands)
    scene()
  })
}

// Opens the day with these positions, in place of those in positions.csv.
pub fn open_day(shorts: Str) {
  expect run_command("day open -", input: shorts).exit_code == 0
}

pub fn run_all(commands: [Str]) {
  for command in commands { _ = output_of(command) }
}

// Runs a command that has to succeed, with nothing on standard error.
pub fn output_of(command: Str) -> Text {
  ran = run_command("day {command}")
  expect ran == CommandResult { stdout: ran.stdout }
  ran.stdout
}

pub fn expect_refusal(command: Str, reason: Str) {
  expect run_command("day {command}")
    == CommandResult { exit_code: 1, stderr: "ledger: refused: {reason}\n" }
}

pub fn expect_bad_input(command: Str, input: Str, words: Str) {
  ran = run_command("day {command}", input: input)
  expect (ran.exit_code, ran.stdout) == (2, "")
  expect ran.stderr.contains(words)
}

// All the files in the day's folder, by path.
pub fn day_files() -> Map<Text, List<u8>> {
  main_host().edit_disk(disk => disk.files.filter((path, _) => path.starts_with("day/")))
}

test "a day's folder has the log's two files and the count of its changes" with scenarios {
  with_day([], () => {
    expect day_files().keys().sorted() == ["day/journal.0", "day/journal.1", "day/started"]
  })
}

test "bad arguments and bad files exit with 2, and open nothing" with scenarios {
  with_files(() => {
    for command in ["open missing.csv", "open -", "record N1 CALL H 0", "record '' CALL H 1", ""] {
      expect run_command("day {command}", input: "series,account,contracts\nS,A,x\n").exit_code == 2
    }

    expect_refusal("notices", "no day has been opened in this folder")
  })
}

pub const seed0_positions = "series,account,contracts\nS,A,450\nS,F,100\nS,Z,450\n"

test "a whole day, in two lots" with scenarios {
  with_day(["record N1 CALL Ann 20", "record N2 PUT Bob 5", "record N3 CALL Cy 7"], () => {
    expect_refusal("draw 1", "that lot hasn't been published")
    expect output_of("publish first") == "published lot 1 with seed first\n"
    expect output_of("withdraw N3") == "cancelled N3\n"
    _ = output_of("record N4 CALL Di 80")
    expect output_of("status") == """
      the day is open, with 3 of 4 notices pending
      lot 1 is published, with seed first

      """
    expect output_of("draw 1") == """
      account,series,notice,lot,contracts
      A,CALL,N1,1,15
      A,PUT,N2,1,5
      B,CALL,N1,1,4
      C,CALL,N1,1,1

      """
    expect_refusal("withdraw N1", "the notice has been assigned")
    expect output_of("cutoff") == "the cutoff has passed\n"
    expect_refusal("withdraw N4", "the cutoff has passed")
    expect_refusal("close", "some notices are neither assigned nor cancelled")

    _ = output_of("publish second")
    second = output_of("draw 2")
    expect output_of("assignments --lot 2") == second
    expect output_of("close") == "the day is closed\n"
    expect output_of("verify") == "lot 1 matches its seed\nlot 2 matches its seed\n"

    // The whole series was exercised, so B has had all of its 30.
    expect output_of("assignments --account B") == """
      account,series,notice,lot,contracts
      B,CALL,N1,1,4
      B,CALL,N4,2,26

      """
    expect output_of("notices") == """
      notice,series,holder,contracts,state
      N1,CALL,Ann,20,assigned in lot 1
      N2,PUT,Bob,5,assigned in lot 1
      N3,CALL,Cy,7,cancelled by holder
      N4,CALL,Di,80,assigned in lot 2

      """
    expect output_of("status") == """
      the day is closed, with 0 of 4 notices pending
      lot 1 is drawn, with seed first
      lot 2 is drawn, with seed second

      """
  })
}

pub const no_notices = "notice,series,holder,contracts,state\n"

pub const reads: List<Text> = ["day status", "day notices", "day assignments", "day series"]

// These may be refused, as a day needn't have longs.
pub const all_reads: List<Text> = reads + ["day holders"]

// Each command that writes, with the commands that have to come before it.
pub table Write | command: Str             | earlier: [Str] {
  longs         | "longs longs.csv"        | ["record N1 CALL H 20"]
  record        | "record N2 CALL H 9"     | ["record N1 CALL H 20"]
  record_all    | "record-all notices.csv" | ["record N1 CALL H 20"]
  amend         | "amend N1 25"            | ["longs longs.csv", "record N1 CALL H 20"]
  decline       | "decline CALL H 5"       | ["longs longs.csv"]
  withdraw      | "withdraw N1"            | ["record N1 CALL H 20", "publish s"]
  cancel        | "cancel N1"              | ["record N1 CALL H 20", "cutoff"]
  publish       | "publish s"              | ["record N1 CALL H 20"]
  draw          | "draw 1"                 | ["record N1 CALL H 20", "record N2 PUT H 2", "publish s"]
  cutoff        | "cutoff"                 | ["record N1 CALL H 20"]
  expire        | "expire prices.csv"      | ["longs longs.csv", "cutoff"]
  close         | "close"                  | ["record N1 CALL H 20", "publish s", "draw 1"]
}

test "a damaged journal stops every command with 3, and is left as it was" with scenarios {
  command = each("status", "verify", "open positions.csv", "record N2 CALL H 1", "draw 1", "close")
  with_day(["record N1 CALL Annabel 20", "publish s"], () => {
    saved = day_files()["day/journal.0"]
    damaged = saved.replace("Annabel", "Annabee")
    write_file("day/journal.0", damaged)

    ran = run_command("day {command}")
    expect ran.exit_code == 3 and ran.stdout == "" and ran.stderr.contains("damaged")
    expect day_files()["day/journal.0"] == damaged
  })
}

test "a day whose journal is gone can't be opened afresh, and assigned twice" with scenarios {
  command = each("status", "verify", "open positions.csv", "record N2 PUT H 5")
  with_day(["record N1 PUT H 5", "publish s", "draw 1"], () => {
    for file in ["day/journal.0", "day/journal.1"] { remove_file(file) }
    ran = run_command("day {command}")
    expect ran.exit_code == 3 and ran.stdout == "" and ran.stderr.contains("missing")
    expect not day_files().has("day/journal.0")
  })
}

type Loss = cut_short | zeroed_end | emptied

test "a journal that has lost a reported draw stops every command with 3" with scenarios {
  command = each("status", "verify", "open positions.csv", "withdraw N1")
  with_day(["record N1 PUT H 5", "publish the-seed", "draw 1"], () => {
    saved = day_files()["day/journal.0"]
    seed_at = saved.find_bytes("the-seed") else panic("the seed was saved")
    kept = saved[..seed_at + 40]
    match each(Loss.all) {
      :cut_short => write_file("day/journal.0", kept)
      :zeroed_end => write_file("day/journal.0", kept + List.filled(saved.size - kept.size, u8(0)))
      :emptied => for file in ["day/journal.0", "day/journal.1"] { write_file(file, "") }
    }

    // The first run mustn't make it pass for whole.
    for _ in 0..2 {
      ran = run_command("day {command}")
      expect ran.exit_code == 3 and ran.stdout == ""
    }
  })
}

test "a look at a journal that has lost its end leaves what remains of the last batch"
    with scenarios {
  with_day(["record-all notices.csv"], () => {
    saved = day_files()["day/journal.0"]
    second_at = saved.find_bytes("M2") else panic("the notices were saved")
    write_file("day/journal.0", saved[..second_at])
    if each(false, true) { remove_file("day/journal.1") }

    found = day_files()
    ran = run_command("day status")
    expect (ran.exit_code, ran.stdout) == (3, "")
    expect day_files() == found
  })
}

test "a copy that stopped before its last file doesn't pass for a whole day, or for none"
    with scenarios {
  command = each("status", "verify", "open positions.csv", "withdraw N1")
  with_day(["record N1 PUT H 5", "publish s"], () => {
    before_draw = day_files()["day/journal.0"]
    _ = output_of("draw 1")
    write_file("day/journal.0", before_draw)
    remove_file("day/started")
    if each(false, true) { remove_file("day/journal.1") }

    for _ in 0..2 {
      ran = run_command("day {command}")
      expect ran.exit_code == 3 and ran.stdout == ""
    }
  })
}

type DayFile = first_log | second_log | marker

table DayFile.path(self) -> Str {
  :first_log  => "day/journal.0"
  :second_log => "day/journal.1"
  :marker     => "day/started"
}

// What a bad disk or a bad copy may do to a file. A place is in 256ths of what's been written.
type Harm = remove | cut(at: u8) | zero(from: u8) | garble(at: u8) | put_back_older

fn harm_file(path: Str, harm: Harm, older: [u8]) {
  files = day_files()
  saved = files.get(path) else return
  written = saved.find_last_where(byte => byte != 0) else 0
  match harm {
    :remove => remove_file(path)
    :cut(at) => write_file(path, saved[..written * at / 256])
    :zero(from) => {
      kept = saved[..written * from / 256]
      write_file(path, kept + List.filled(saved.size - kept.size, u8(0)))
    }
    :garble(at) => {
      var garbled = copy saved
      if edit garbled.get(written * at / 256) is some(byte) { byte = ~byte }
      write_file(path, garbled)
    }
    :put_back_older => write_file(path, older)
  }
}

test "whatever its files lose, a command that finds the damage leaves them as they were" (
  steps: List<Step>,
  harms: List<(DayFile, Harm)>,
  late_steps: List<Step>,
) with scenarios {
  with_files(() => {
    var model = open_model_day()
    older = day_files()
    for step in steps { play(edit model, step) }
    for (file, harm) in harms.first_items(3) { harm_file(file.path(), harm, older[file.path()]) }

    changes = late_steps.filter_map(step => command_for(model, step))
    for (command, input) in changes
        + [("status", ""), ("open -", model_positions()), ("verify", "")] {
      found = day_files()
      if run_command("day {command}", input: input).exit_code == 3 { expect day_files() == found }
    }
  })
}

test "whatever its files lose, a day answers as it did before, or exits with 3" (
  steps: List<Step>,
  late_steps: List<Step>,
  harms: List<(DayFile, Harm)>,
) with scenarios {
  input = model_positions()
  commands = ["day verify"] + reads + ["day open -"] + reads
  with_files(() => {
    var model = open_model_day()
    for step in steps { play(edit model, step) }
    older = day_files()
    for step in late_steps { play(edit model, step) }

    // The files are put back, so that the commands for `answers` can't have helped them.
    whole = day_files()
    answers = commands.map(command => run_command(command, input: input))
    expect answers.all(answer => answer.exit_code == 0)
    for path, contents in whole { write_file(path, contents) }

    for (file, harm) in harms.first_items(3) {
      // With an older log, this would make a sound day, which no program could tell from ours.
      if file is :marker and harm is :put_back_older { continue }
      harm_file(file.path(), harm, older[file.path()])
    }

    // And a folder that has lost all its files is a new one.
    if DayFile.all.all(file => not day_files().has(file.path())) { return }
    for at, command in commands {
      ran = run_command(command, input: input)
      expect (ran.exit_code, ran.stdout) == (0, answers[at].stdout)
        or (not harms.is_empty() and (ran.exit_code, ran.stdout) == (3, ""))
    }
  })
}
