// These tests run the real main on a simulated machine.
import csv
import sim
import server/scenarios {
  CommandResult, main_host, remove_file, run_command, start_command, write_file,
}
import ./scenes/model {
  ListedShare, Model, Step, command_for, expect_reports, model_positions, model_shorts,
  open_model_day, play,
}

pub const positions = "series,account,contracts\nCALL,A,60\nCALL,B,30\nCALL,C,10\nPUT,A,5\n"

pub const notices = "notice,series,holder,contracts\nM1,CALL,H,50\nM2,PUT,H,4\n"

pub const longs_header = "series,holder,contracts\n"

pub const longs = "{longs_header}PUT,H,5\nCALL,H,70\nCALL,Ann,10\nPUT,Ann,0\n"

pub const prices_header = "series,type,strike,price\n"

pub const prices = "{prices_header}PUT,put,55,50.01\nCALL,call,50,50.01\n"

// Runs the scene on a machine that has the four files above, and no day yet.
pub fn with_files(
  other_programs: concurrent fn(Str) -> u8 = scenarios.no_other_programs,
  scene: fn(),
) {
  scenarios.run(
    main,
    autostart: false,
    files: [
      ("positions.csv", positions),
      ("notices.csv", notices),
      ("longs.csv", longs),
      ("prices.csv", prices),
    ],
    other_programs: other_programs,
    scene,
  )
}

// Opens the day in the folder "day", and runs these commands before the scene.
pub fn with_day(commands: [Str], scene: fn()) {
  with_files(() => {
    expect run_command("day open positions.csv").stdout == "opened the day with 2 series\n"
    run_all(commands)
    scene()
  })
}

// Opens the day with these positions, in place of those in positions.csv.
pub fn open_day(shorts: Str) {
  expect run_command("day open -", input: shorts).exit_code == 0
}

pub fn run_all(commands: [Str]) {
  for command in commands { _ = output_of(command) }
}

// Runs a command that has to succeed, with nothing on standard error.
pub fn output_of(command: Str) -> Text {
  ran = run_command("day {command}")
  expect ran == CommandResult { stdout: ran.stdout }
  ran.stdout
}

pub fn expect_refusal(command: Str, reason: Str) {
  expect run_command("day {command}")
    == CommandResult { exit_code: 1, stderr: "ledger: refused: {reason}\n" }
}

pub fn expect_bad_input(command: Str, input: Str, words: Str) {
  ran = run_command("day {command}", input: input)
  expect (ran.exit_code, ran.stdout) == (2, "")
  expect ran.stderr.contains(words)
}

// All the files in the day's folder, by path.
pub fn day_files() -> Map<Text, List<u8>> {
  main_host().edit_disk(disk => disk.files.filter((path, _) => path.starts_with("day/")))
}

test "a day's folder has the log's two files and the count of its changes" with scenarios {
  with_day([], () => {
    expect day_files().keys().sorted() == ["day/journal.0", "day/journal.1", "day/started"]
  })
}

test "bad arguments and bad files exit with 2, and open nothing" with scenarios {
  with_files(() => {
    for command in ["open missing.csv", "open -", "record N1 CALL H 0", "record '' CALL H 1", ""] {
      expect run_command("day {command}", input: "series,account,contracts\nS,A,x\n").exit_code == 2
    }

    expect_refusal("notices", "no day has been opened in this folder")
  })
}

pub const seed0_positions = "series,account,contracts\nS,A,450\nS,F,100\nS,Z,450\n"

test "assignments are sorted and filtered by exact names, which are printed as given"
    with scenarios {
  with_files(() => {
    shorts = "series,account,contracts\nY,A,2\nX,A,1\nX,AB,1\nX,a,1\nX,=1+1,1\n"
    open_day(shorts)
    run_all(["record N3 Y H 1", "record N2 X H 4", "publish s", "draw 1"])
    run_all(["record N1 Y H 1", "publish t", "draw 2"])

    header = "account,series,notice,lot,contracts\n"
    expect output_of("assignments")
      == "{header}=1+1,X,N2,1,1\nA,X,N2,1,1\nA,Y,N3,1,1\nA,Y,N1,2,1\nAB,X,N2,1,1\na,X,N2,1,1\n"
    expect output_of("assignments --account A --lot 1") == "{header}A,X,N2,1,1\nA,Y,N3,1,1\n"
  })
}

test "an option that's given twice is rejected, even with the same value" with scenarios {
  (options, name) = each(
    ("--account A --account F", "--account"),
    ("--account A --account A", "--account"),
    ("--account=A --lot 1 --account Z", "--account"),
    ("--lot 2 --lot 1", "--lot"),
    ("--lot 1 --account A --lot=1", "--lot"),
  )
  with_files(() => {
    open_day(seed0_positions)
    run_all(["record N1 S H 50", "publish seed0", "draw 1"])
    expect_bad_input("assignments {options}", "", "{name} was given twice")
    expect output_of("assignments --lot 1 --account F")
      == "account,series,notice,lot,contracts\nF,S,N1,1,4\n"
  })
}

const unknown_account = "the account isn't among the day's positions"

test "a mistyped account, or a lot that isn't drawn, has no list" with scenarios {
  with_files(() => {
    shorts = "series,account,contracts\nXYZ-C50,A,60\nXYZ-C50,B,40\nXYZ-C50,Z,0\n"
    expect run_command("day open -", input: shorts).stdout == "opened the day with 1 series\n"
    expect run_command(
      "day record-all -",
      input: "notice,series,holder,contracts\r\nN1,XYZ-C50,Ann,30\r\n",
    ) == CommandResult { stdout: "notice,result,reason\nN1,recorded,\n" }
    expect output_of("publish 8f3a61") == "published lot 1 with seed 8f3a61\n"
    expect_refusal("assignments --lot 1", "that lot hasn't been drawn")
    expect_refusal("assignments --account a --lot 1", unknown_account)

    header = "account,series,notice,lot,contracts\n"
    expect output_of("draw 1") == "{header}A,XYZ-C50,N1,1,18\nB,XYZ-C50,N1,1,12\n"
    expect_refusal("assignments --account a", unknown_account)
    expect output_of("assignments --account Z") == header
    for lot in [-1, 0, 2, 9] {
      expect_refusal("assignments --lot {lot}", "that lot hasn't been published")
      expect_refusal("assignments --account a --lot {lot}", unknown_account)
    }
  })
}

test "a whole day, in two lots" with scenarios {
  with_day(["record N1 CALL Ann 20", "record N2 PUT Bob 5", "record N3 CALL Cy 7"], () => {
    expect_refusal("draw 1", "that lot hasn't been published")
    expect output_of("publish first") == "published lot 1 with seed first\n"
    expect output_of("withdraw N3") == "cancelled N3\n"
    _ = output_of("record N4 CALL Di 80")
    expect output_of("status") == """
      the day is open, with 3 of 4 notices pending
      lot 1 is published, with seed first

      """
    expect output_of("draw 1") == """
      account,series,notice,lot,contracts
      A,CALL,N1,1,15
      A,PUT,N2,1,5
      B,CALL,N1,1,4
      C,CALL,N1,1,1

      """
    expect_refusal("withdraw N1", "the notice has been assigned")
    expect output_of("cutoff") == "the cutoff has passed\n"
    expect_refusal("withdraw N4", "the cutoff has passed")
    expect_refusal("close", "some notices are neither assigned nor cancelled")

    _ = output_of("publish second")
    second = output_of("draw 2")
    expect output_of("assignments --lot 2") == second
    expect output_of("close") == "the day is closed\n"
    expect output_of("verify") == "lot 1 matches its seed\nlot 2 matches its seed\n"

    // The whole series was exercised, so B has had all of its 30.
    expect output_of("assignments --account B") == """
      account,series,notice,lot,contracts
      B,CALL,N1,1,4
      B,CALL,N4,2,26

      """
    expect output_of("notices") == """
      notice,series,holder,contracts,state
      N1,CALL,Ann,20,assigned in lot 1
      N2,PUT,Bob,5,assigned in lot 1
      N3,CALL,Cy,7,cancelled by holder
      N4,CALL,Di,80,assigned in lot 2

      """
    expect output_of("status") == """
      the day is closed, with 0 of 4 notices pending
      lot 1 is drawn, with seed first
      lot 2 is drawn, with seed second

      """
  })
}

pub const no_notices = "notice,series,holder,contracts,state\n"

pub const reads: List<Text> = ["day status", "day notices", "day assignments", "day series"]

// These may be refused, as a day needn't have longs.
pub const all_reads: List<Text> = reads + ["day holders"]

// Each command that writes, with the commands that have to come before it.
pub table Write | command: Str             | earlier: [Str] {
  longs         | "longs longs.csv"        | ["record N1 CALL H 20"]
  record        | "record N2 CALL H 9"     | ["record N1 CALL H 20"]
  record_all    | "record-all notices.csv" | ["record N1 CALL H 20"]
  amend         | "amend N1 25"            | ["longs longs.csv", "record N1 CALL H 20"]
  decline       | "decline CALL H 5"       | ["longs longs.csv"]
  withdraw      | "withdraw N1"            | ["record N1 CALL H 20", "publish s"]
  cancel        | "cancel N1"              | ["record N1 CALL H 20", "cutoff"]
  publish       | "publish s"              | ["record N1 CALL H 20"]
  draw          | "draw 1"                 | ["record N1 CALL H 20", "record N2 PUT H 2", "publish s"]
  cutoff        | "cutoff"                 | ["record N1 CALL H 20"]
  expire        | "expire prices.csv"      | ["longs longs.csv", "cutoff"]
  close         | "close"                  | ["record N1 CALL H 20", "publish s", "draw 1"]
}

test "a damaged journal stops every command with 3, and is left as it was" with scenarios {
  command = each("status", "verify", "open positions.csv", "record N2 CALL H 1", "draw 1", "close")
  with_day(["record N1 CALL Annabel 20", "publish s"], () => {
    saved = day_files()["day/journal.0"]
    damaged = saved.replace("Annabel", "Annabee")
    write_file("day/journal.0", damaged)

    ran = run_command("day {command}")
    expect ran.exit_code == 3 and ran.stdout == "" and ran.stderr.contains("damaged")
    expect day_files()["day/journal.0"] == damaged
  })
}

test "a day whose journal is gone can't be opened afresh, and assigned twice" with scenarios {
  command = each("status", "verify", "open positions.csv", "record N2 PUT H 5")
  with_day(["record N1 PUT H 5", "publish s", "draw 1"], () => {
    for file in ["day/journal.0", "day/journal.1"] { remove_file(file) }
    ran = run_command("day {command}")
    expect ran.exit_code == 3 and ran.stdout == "" and ran.stderr.contains("missing")
    expect not day_files().has("day/journal.0")
  })
}

type Loss = cut_short | zeroed_end | emptied

test "a journal that has lost a reported draw stops every command with 3" with scenarios {
  command = each("status", "verify", "open positions.csv", "withdraw N1")
  with_day(["record N1 PUT H 5", "publish the-seed", "draw 1"], () => {
    saved = day_files()["day/journal.0"]
    seed_at = saved.find_bytes("the-seed") else panic("the seed was saved")
    kept = saved[..seed_at + 40]
    match each(Loss.all) {
      :cut_short => write_file("day/journal.0", kept)
      :zeroed_end => write_file("day/journal.0", kept + List.filled(saved.size - kept.size, u8(0)))
      :emptied => for file in ["day/journal.0", "day/journal.1"] { write_file(file, "") }
    }

    // The first run mustn't make it pass for whole.
    for _ in 0..2 {
      ran = run_command("day {command}")
      expect ran.exit_code == 3 and ran.stdout == ""
    }
  })
}

test "a look at a journal that has lost its end leaves what remains of the last batch"
    with scenarios {
  with_day(["record-all notices.csv"], () => {
    saved = day_files()["day/journal.0"]
    second_at = saved.find_bytes("M2") else panic("the notices were saved")
    write_file("day/journal.0", saved[..second_at])
    if each(false, true) { remove_file("day/journal.1") }

    found = day_files()
    ran = run_command("day status")
    expect (ran.exit_code, ran.stdout) == (3, "")
    expect day_files() == found
  })
}

test "a copy that stopped before its last file doesn't pass for a whole day, or for none"
    with scenarios {
  command = each("status", "verify", "open positions.csv", "withdraw N1")
  with_day(["record N1 PUT H 5", "publish s"], () => {
    before_draw = day_files()["day/journal.0"]
    _ = output_of("draw 1")
    write_file("day/journal.0", before_draw)
    remove_file("day/started")
    if each(false, true) { remove_file("day/journal.1") }

    for _ in 0..2 {
      ran = run_command("day {command}")
      expect ran.exit_code == 3 and ran.stdout == ""
    }
  })
}

// Another program, which keeps the day locked until its input ends, as a long draw does.
fn hold_the_day(_name: Str) -> u8 {
  _lock = io.lock("day/") catch _ { return 1 }
  _ = io.read_stdin() catch _ { return 1 }
  0
}

// Runs `meanwhile` while the day is locked.
fn while_held(meanwhile: fn()) {
  holder = start_command("", program: "holder")
  scenarios.wait(10ms)
  meanwhile()
  holder.close_input()
  expect holder.wait_for_exit(1s) == 0
}

test "a notice or an amendment isn't overtaken by a command that came two seconds later"
    with scenarios {
  set_time_limit(120s)
  with_files(other_programs: hold_the_day, () => {
    open_day(seed0_positions)
    _ = output_of("record N3 S Cy 30")
    while_held(() => {
      for command in ["amend N3 25", "amend N3 20", "record N2 S Bob 5", "cutoff"] {
        _ = start_command("day {command}")
        scenarios.wait(2s)
      }
    })

    scenarios.wait(1s)
    expect output_of("notices") == "{no_notices}N3,S,Cy,20,waiting\nN2,S,Bob,5,waiting\n"
    expect output_of("status").starts_with("the day is past its cutoff")
  })
}

test "a bad input doesn't wait its turn, and a long wait is explained" with scenarios {
  with_files(other_programs: hold_the_day, () => {
    open_day(seed0_positions)
    while_held(() => {
      _ = start_waiting("record N1 S H 1")
      expect_bad_input("record-all -", "notice,series,holder,contracts,\n", "no name")
      second = start_waiting("cutoff")
      scenarios.wait(11s)
      expect second.stderr() == "waiting for earlier commands on day\n"
    })
  })
}

// What may happen while the day is locked.
type Arrival =
  | change(Step)
  | doomed(Step)  // a change that's killed before its turn
  | kill(u8)      // kills one of those, and the rest are killed last
  | report(is_verify: Bool)
  | stalled_pipe  // a change whose input never ends

test "changes take effect in the order in which they began to wait, whoever else comes or goes" (
  first_steps: List<Step>,
  arrivals: List<Arrival>,
  opens_late: Bool,
) with scenarios {
  set_time_limit(120s)
  with_files(other_programs: hold_the_day, () => {
    var model = Model {}
    var exit_codes = List<(scenarios.HostProcess, Int)>(), doomed = List<scenarios.HostProcess>()
    if opens_late {
      main_host().edit_disk(disk => disk.folders["day"] = true)
    } else {
      model = open_model_day()
      for step in first_steps.first_items(4) { play(edit model, step) }
    }

    while_held(() => {
      exit_codes.push((start_waiting("open -", model_positions()), 0))
      for arrival in arrivals {
        match arrival {
          :change(step) | :doomed(step) => {
            (command, input) = command_for(model, step) else continue
            process = start_waiting(command, input)
            if arrival is :doomed(_) {
              doomed.push(process)
            } else {
              exit_codes.push((process, if model.step(step) { 0 } else { 1 }))
            }
          }
          :kill(choice) => if not doomed.is_empty() {
            doomed.remove(Int(choice) % doomed.size).signal(:kill)
          }
          :report(is_verify) => if not opens_late {
            exit_codes.push((start_waiting(if is_verify { "verify" } else { "status" }), 0))
          }
          :stalled_pipe => start_command("day record-all -").type_text(notices)
        }
      }

      for process in doomed { process.signal(:kill) }
      for (process, _) in exit_codes { process.signal(:stop) }
    })

    resume_newest_first(exit_codes.map(((process, _)) => process))
    for (process, exit_code) in exit_codes { expect process.wait_for_exit(10s) == exit_code }
    expect_reports(model)
  })
}

// Starts a command, and gives it time to read its input.
fn start_waiting(command: Str, input: Str = "") -> scenarios.HostProcess {
  process = start_command("day {command}", piped_input: input.bytes)
  scenarios.wait(10ms)
  process
}

// The worst that a scheduler can do: each stopped command gets its chance before the earlier ones.
fn resume_newest_first(processes: [scenarios.HostProcess]) {
  for process in processes.reversed() {
    process.signal(:cont)
    scenarios.wait(30ms)
  }
}

test "a change that's killed at any point neither blocks nor reorders those behind it"
    with scenarios {
  set_time_limit(120s)
  operation = each(1..=last_operation)
  with_day(["record N1 CALL H 20"], () => {
    (_, behind) = sim.pause_at_file_operation(
      operation,
      1m,
      () => run_command("day amend N1 21"),
      victim => {
        started = ["amend N1 22", "amend N1 23", "cutoff"].map(command => start_waiting(command))
        for process in started { process.signal(:stop) }
        sim.kill(victim)
        resume_newest_first(started)
        started
      },
    )

    if operation == last_operation { expect behind is none }  // So no operation was left out.
    for process in behind else return { expect process.wait_for_exit(10s) == 0 }
    expect output_of("notices") == "{no_notices}N1,CALL,H,23,waiting\n"
  })
}

const last_operation = 150

table Asked | text: Str {
  in_both   | "A"
  at_zero   | "C"
  mistyped  | "a"
  holder    | "ann"
  series    | "x"
}

test "an assignment list has just the rows that were asked for, or is refused" (
  steps: List<Step>,
  account: Asked?,
) with scenarios {
  with_files(() => {
    var model = open_model_day()
    for step in steps { play(edit model, step) }
    listed = csv.decode<ListedShare>(output_of("assignments"), ',')

    var lots: List<Int?> = [none]
    for lot in -1..=model.seeds.size + 1 { lots.push(lot) }
    for lot in lots {
      var command = "assignments", expected = copy listed, reasons = List<Text>()
      if account is some(asked) {
        command.add(" --account {asked.text}")
        expected.retain(row => row.account == asked.text)
        if not model_shorts.any(row => row.1 == asked.text) { reasons.push(unknown_account) }
      }

      if lot is some(number) {
        command.add(" --lot {number}")
        expected.retain(row => row.lot == number)
        if not 1 <= number <= model.seeds.size { reasons.push("that lot hasn't been published") }
        if model.awaits_draw and number == model.seeds.size {
          reasons.push("that lot hasn't been drawn")
        }
      }

      match reasons.first() {
        some(reason) => expect_refusal(command, reason)
        none => expect csv.decode<ListedShare>(output_of(command), ',') == expected
      }
    }
  })
}

type DayFile = first_log | second_log | marker

table DayFile.path(self) -> Str {
  :first_log  => "day/journal.0"
  :second_log => "day/journal.1"
  :marker     => "day/started"
}

// What a bad disk or a bad copy may do to a file. A place is in 256ths of what's been written.
type Harm = remove | cut(at: u8) | zero(from: u8) | garble(at: u8) | put_back_older

fn harm_file(path: Str, harm: Harm, older: [u8]) {
  files = day_files()
  saved = files.get(path) else return
  written = saved.find_last_where(byte => byte != 0) else 0
  match harm {
    :remove => remove_file(path)
    :cut(at) => write_file(path, saved[..written * at / 256])
    :zero(from) => {
      kept = saved[..written * from / 256]
      write_file(path, kept + List.filled(saved.size - kept.size, u8(0)))
    }
    :garble(at) => {
      var garbled = copy saved
      if edit garbled.get(written * at / 256) is some(byte) { byte = ~byte }
      write_file(path, garbled)
    }
    :put_back_older => write_file(path, older)
  }
}

test "whatever its files lose, a command that finds the damage leaves them as they were" (
  steps: List<Step>,
  harms: List<(DayFile, Harm)>,
  late_steps: List<Step>,
) with scenarios {
  with_files(() => {
    var model = open_model_day()
    older = day_files()
    for step in steps { play(edit model, step) }
    for (file, harm) in harms.first_items(3) { harm_file(file.path(), harm, older[file.path()]) }

    changes = late_steps.filter_map(step => command_for(model, step))
    for (command, input) in changes
        + [("status", ""), ("open -", model_positions()), ("verify", "")] {
      found = day_files()
      if run_command("day {command}", input: input).exit_code == 3 { expect day_files() == found }
    }
  })
}

test "whatever its files lose, a day answers as it did before, or exits with 3" (
  steps: List<Step>,
  late_steps: List<Step>,
  harms: List<(DayFile, Harm)>,
) with scenarios {
  input = model_positions()
  commands = ["day verify"] + reads + ["day open -"] + reads
  with_files(() => {
    var model = open_model_day()
    for step in steps { play(edit model, step) }
    older = day_files()
    for step in late_steps { play(edit model, step) }

    // The files are put back, so that the commands for `answers` can't have helped them.
    whole = day_files()
    answers = commands.map(command => run_command(command, input: input))
    expect answers.all(answer => answer.exit_code == 0)
    for path, contents in whole { write_file(path, contents) }

    for (file, harm) in harms.first_items(3) {
      // With an older log, this would make a sound day, which no program could tell from ours.
      if file is :marker and harm is :put_back_older { continue }
      harm_file(file.path(), harm, older[file.path()])
    }

    // And a folder that has lost all its files is a new one.
    if DayFile.all.all(file => not day_files().has(file.path())) { return }
    for at, command in commands {
      ran = run_command(command, input: input)
      expect (ran.exit_code, ran.stdout) == (0, answers[at].stdout)
        or (not harms.is_empty() and (ran.exit_code, ran.stdout) == (3, ""))
    }
  })
}
