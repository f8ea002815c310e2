// What the scenes share, and then a few about the command as a whole. A scene is a test that runs
// the real main on a simulated machine. The rest are in src/scenes, with a file for each subject.
import server/scenarios { CommandResult, main_host, run_command }

pub const positions = "series,account,contracts\nCALL,A,60\nCALL,B,30\nCALL,C,10\nPUT,A,5\n"

pub const notices = "notice,series,holder,contracts\nM1,CALL,H,50\nM2,PUT,H,4\n"

pub const longs_header = "series,holder,contracts\n"

pub const longs = "{longs_header}PUT,H,5\nCALL,H,70\nCALL,Ann,10\nPUT,Ann,0\n"

pub const prices_header = "series,type,strike,price\n"

pub const prices = "{prices_header}PUT,put,55,50.01\nCALL,call,50,50.01\n"

// The positions of the scenes that publish "seed0", or need only one series.
pub const seed0_positions = "series,account,contracts\nS,A,450\nS,F,100\nS,Z,450\n"

// A list of notices that has only its header.
pub const no_notices = "notice,series,holder,contracts,state\n"

// The reports that show a day's state.
pub const reads: List<Text> = ["day status", "day notices", "day assignments", "day series"]

// These may be refused, as a day needn't have longs.
pub const all_reads: List<Text> = reads + ["day holders"]

// Each command that writes, with the commands that have to come before it.
pub table Write | command: Str             | earlier: [Str] {
  longs         | "longs longs.csv"        | ["record N1 CALL H 20"]
  record        | "record N2 CALL H 9"     | ["record N1 CALL H 20"]
  record_all    | "record-all notices.csv" | ["record N1 CALL H 20"]
  amend         | "amend N1 25"            | ["longs longs.csv", "record N1 CALL H 20"]
  decline       | "decline CALL H 5"       | ["longs longs.csv"]
  withdraw      | "withdraw N1"            | ["record N1 CALL H 20", "publish s"]
  cancel        | "cancel N1"              | ["record N1 CALL H 20", "cutoff"]
  publish       | "publish s"              | ["record N1 CALL H 20"]
  draw          | "draw 1"                 | ["record N1 CALL H 20", "record N2 PUT H 2", "publish s"]
  cutoff        | "cutoff"                 | ["record N1 CALL H 20"]
  expire        | "expire prices.csv"      | ["longs longs.csv", "cutoff"]
  close         | "close"                  | ["record N1 CALL H 20", "publish s", "draw 1"]
}

// Runs the scene on a simulated machine that has these four files, and no day yet.
pub fn with_files(
  other_programs: concurrent fn(Str) -> u8 = scenarios.no_other_programs,
  scene: fn(),
) {
  scenarios.run(
    main,
    autostart: false,
    files: [
      ("positions.csv", positions),
      ("notices.csv", notices),
      ("longs.csv", longs),
      ("prices.csv", prices),
    ],
    other_programs: other_programs,
    scene,
  )
}

// Opens the day in the folder "day", and runs these commands before the scene.
pub fn with_day(commands: [Str], scene: fn()) {
  with_files(() => {
    expect run_command("day open positions.csv").stdout == "opened the day with 2 series\n"
    run_all(commands)
    scene()
  })
}

// Opens the day with these positions, in place of those in positions.csv.
pub fn open_day(shorts: Str) {
  expect run_command("day open -", input: shorts).exit_code == 0
}

pub fn run_all(commands: [Str]) {
  for command in commands { _ = output_of(command) }
}

// Runs a command that has to succeed, with nothing on standard error.
pub fn output_of(command: Str) -> Text {
  ran = run_command("day {command}")
  expect ran == CommandResult { stdout: ran.stdout }
  ran.stdout
}

pub fn expect_refusal(command: Str, reason: Str) {
  expect run_command("day {command}")
    == CommandResult { exit_code: 1, stderr: "ledger: refused: {reason}\n" }
}

pub fn expect_bad_input(command: Str, input: Str, words: Str) {
  ran = run_command("day {command}", input: input)
  expect (ran.exit_code, ran.stdout) == (2, "")
  expect ran.stderr.contains(words)
}

// All the files in the day's folder, by path.
pub fn day_files() -> Map<Text, List<u8>> {
  main_host().edit_disk(disk => disk.files.filter((path, _) => path.starts_with("day/")))
}

test "a day's folder has the log's two files and the count of its changes" with scenarios {
  with_day([], () => {
    expect day_files().keys().sorted() == ["day/journal.0", "day/journal.1", "day/started"]
  })
}

test "bad arguments and bad files exit with 2, and open nothing" with scenarios {
  with_files(() => {
    for command in ["open missing.csv", "open -", "record N1 CALL H 0", "record '' CALL H 1", ""] {
      expect run_command("day {command}", input: "series,account,contracts\nS,A,x\n").exit_code == 2
    }

    expect_refusal("notices", "no day has been opened in this folder")
  })
}

test "a whole day, in two lots" with scenarios {
  with_day(["record N1 CALL Ann 20", "record N2 PUT Bob 5", "record N3 CALL Cy 7"], () => {
    expect_refusal("draw 1", "that lot hasn't been published")
    expect output_of("publish first") == "published lot 1 with seed first\n"
    expect output_of("withdraw N3") == "cancelled N3\n"
    _ = output_of("record N4 CALL Di 80")
    expect output_of("status") == """
      the day is open, with 3 of 4 notices pending
      lot 1 is published, with seed first

      """
    expect output_of("draw 1") == """
      account,series,notice,lot,contracts
      A,CALL,N1,1,15
      A,PUT,N2,1,5
      B,CALL,N1,1,4
      C,CALL,N1,1,1

      """
    expect_refusal("withdraw N1", "the notice has been assigned")
    expect output_of("cutoff") == "the cutoff has passed\n"
    expect_refusal("withdraw N4", "the cutoff has passed")
    expect_refusal("close", "some notices are neither assigned nor cancelled")

    _ = output_of("publish second")
    second = output_of("draw 2")
    expect output_of("assignments --lot 2") == second
    expect output_of("close") == "the day is closed\n"
    expect output_of("verify") == "lot 1 matches its seed\nlot 2 matches its seed\n"

    // The whole series was exercised, so B has had all of its 30.
    expect output_of("assignments --account B") == """
      account,series,notice,lot,contracts
      B,CALL,N1,1,4
      B,CALL,N4,2,26

      """
    expect output_of("notices") == """
      notice,series,holder,contracts,state
      N1,CALL,Ann,20,assigned in lot 1
      N2,PUT,Bob,5,assigned in lot 1
      N3,CALL,Cy,7,cancelled by holder
      N4,CALL,Di,80,assigned in lot 2

      """
    expect output_of("status") == """
      the day is closed, with 0 of 4 notices pending
      lot 1 is drawn, with seed first
      lot 2 is drawn, with seed second

      """
  })
}
