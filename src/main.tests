// These tests run the real main on a simulated machine.
import server/scenarios { CommandResult, run_command }

const positions = "series,account,contracts\nCALL,A,60\nCALL,B,30\nCALL,C,10\nPUT,A,5\n"

fn with_files(scene: fn()) {
  scenarios.run(main, autostart: false, files: [("positions.csv", positions)], scene)
}

// Opens the day in the folder "day", and runs these commands before the scene.
fn with_day(commands: [Str], scene: fn()) {
  with_files(() => {
    expect run_command("day open positions.csv").stdout == "opened the day with 2 series\n"
    for command in commands { _ = output_of(command) }
    scene()
  })
}

fn output_of(command: Str) -> Text {
  ran = run_command("day {command}")
  expect ran == CommandResult { stdout: ran.stdout }
  ran.stdout
}

fn expect_refusal(command: Str, reason: Str) {
  expect run_command("day {command}")
    == CommandResult { exit_code: 1, stderr: "ledger: refused: {reason}\n" }
}

test "a notice is recorded only if its series has the short interest left" with scenarios {
  with_day([], () => {
    expect output_of("record N1 PUT 'Lee, Ann' 3") == "recorded N1\n"
    expect_refusal(
      "record N2 PUT H 3",
      "the notice exceeds the series' remaining short interest of 2",
    )
    expect_refusal("record N1 CALL H 1", "an earlier notice has that id")
    expect_refusal("record N2 OTHER H 1", "the series isn't among the day's positions")
    expect output_of("record N2 PUT H 2") == "recorded N2\n"

    expect output_of("notices") == """
      notice,series,holder,contracts,state
      N1,PUT,"Lee, Ann",3,waiting
      N2,PUT,H,2,waiting

      """
    expect output_of("series") == """
      series,short_interest,assigned,pending,remaining
      CALL,100,0,0,100
      PUT,5,0,5,0

      """
  })
}

test "bad arguments and bad files exit with 2, and open nothing" with scenarios {
  with_files(() => {
    for command in ["open missing.csv", "open -", "record N1 CALL H 0", "record '' CALL H 1", ""] {
      expect run_command("day {command}", input: "series,account,contracts\nS,A,x\n").exit_code == 2
    }

    expect_refusal("notices", "no day has been opened in this folder")
  })
}
