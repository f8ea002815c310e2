// Automatic exercise at expiry.
import server/scenarios { CommandResult, run_command, write_file }
import ../main {
  day_files, expect_refusal, no_notices, output_of, prices, prices_header, with_day, with_files,
}

test "an expiry day exercises what's in the money, and neither exercised nor declined"
    with scenarios {
  with_files(() => {
    write_file(
      "positions.csv",
      """
        series,account,contracts
        XYZ-C50,A,60
        XYZ-C50,B,40
        XYZ-P55,A,20
        XYZ-C55,B,9
        ABC-P10,B,8

        """,
    )
    expect run_command("day open positions.csv").stdout == "opened the day with 4 series\n"
    expect run_command("day longs -", input: """
      series,holder,contracts
      XYZ-P55,Bob,12
      XYZ-C50,Cy,30
      XYZ-C50,Bob,60
      XYZ-C50,Ann,10
      XYZ-P55,Ann,0
      XYZ-C55,Cy,9
      ABC-P10,Ann,8

      """)
      == CommandResult { stdout: "loaded long positions in 4 series\n" }
    ran = run_command("day record-all -", input: """
      notice,series,holder,contracts
      N1,XYZ-C50,Ann,6
      N2,XYZ-C50,Ann,5
      N3,XYZ-C50,Dee,1
      N4,XYZ-C50,Ann,95
      auto-2,XYZ-C50,Cy,30

      """)
    expect ran.exit_code == 1
    expect ran.stdout == """
      notice,result,reason
      N1,recorded,
      N2,refused,the notice exceeds the holder's unexercised long position of 4
      N3,refused,the notice exceeds the holder's unexercised long position of 0
      N4,refused,the notice exceeds the series' remaining short interest of 94
      auto-2,recorded,

      """
    expect output_of("decline XYZ-C50 Bob 5") == "Bob declines 5 in XYZ-C50\n"

    closing = """
      series,type,strike,price
      XYZ-P55,put,55,50.01
      XYZ-C50,call,50,50.01
      XYZ-C55,call,55,50.01
      ABC-P10,put,10,9.9901

      """
    expect run_command("day expire -", input: closing)
      == CommandResult { exit_code: 1, stderr: "ledger: refused: the cutoff hasn't passed yet\n" }
    expect output_of("cutoff") == "the cutoff has passed\n"
    made = """
      notice,series,holder,contracts,state
      auto-1,XYZ-C50,Ann,4,waiting
      auto-3,XYZ-C50,Bob,55,waiting
      auto-4,XYZ-P55,Bob,12,waiting

      """
    expect run_command("day expire -", input: closing) == CommandResult { stdout: made }
    expect output_of("holders") == """
      series,holder,long,exercised,declined
      ABC-P10,Ann,8,0,0
      XYZ-C50,Ann,10,10,0
      XYZ-C50,Bob,60,55,5
      XYZ-C50,Cy,30,30,0
      XYZ-C55,Cy,9,0,0
      XYZ-P55,Ann,0,0,0
      XYZ-P55,Bob,12,12,0

      """
  })
}

test "automatic notices wait for the next lot, and a repeat shows them as they stand"
    with scenarios {
  earlier = [
    "longs longs.csv",
    "record auto-1 CALL H 9",
    "record N1 CALL Ann 6",
    "publish s",
    "cutoff",
  ]
  with_day(earlier, () => {
    _ = output_of("cancel auto-1")
    rows = ["auto-2,CALL,Ann,4", "auto-3,CALL,H,70", "auto-4,PUT,H,5"]
    expect output_of("expire prices.csv")
      == no_notices + rows.map(row => "{row},waiting\n").join("")
    expect not output_of("draw 1").contains("auto")
    expect_refusal("withdraw auto-2", "the cutoff has passed")
    expect_refusal("close", "some notices are neither assigned nor cancelled")

    write_file("same.csv", "{prices_header}CALL,call,50.00,050.0100\nPUT,put,55.0,50.01\n")
    for (command, state) in [
      ("cancel auto-2", "waiting"),
      ("publish t", "pending in lot 2"),
      ("draw 2", "assigned in lot 2"),
      ("close", "assigned in lot 2"),
    ] {
      _ = output_of(command)
      saved = day_files()
      expect output_of("expire same.csv")
        == "{no_notices}{rows[0]},cancelled by desk\n{rows[1]},{state}\n{rows[2]},{state}\n"
      expect day_files() == saved
    }

    expect output_of("verify") == "lot 1 matches its seed\nlot 2 matches its seed\n"
  })
}

test "expiry needs longs, the cutoff, a day that isn't closed and series that it has"
    with scenarios {
  (earlier, reason) = each<([Str], Str)>(
    (["status"], "no long positions have been loaded"),
    (["cutoff"], "no long positions have been loaded"),
    (["longs longs.csv"], "the cutoff hasn't passed yet"),
    (["longs longs.csv", "cutoff", "close"], "the day is closed"),
    (["longs longs.csv", "cutoff"], "the series NEW isn't among the day's positions"),
    (
      ["longs longs.csv", "cutoff", "expire prices.csv"],
      "the series NEW isn't among the day's positions",
    ),
  )
  with_day(earlier, () => {
    saved = day_files()
    write_file("other.csv", "{prices}NEW,call,9,1\n")
    expect_refusal("expire other.csv", reason)
    expect day_files() == saved
  })
}

test "a day expires once, even if that made no notice" with scenarios {
  with_day(["longs longs.csv", "decline PUT H 5", "cutoff"], () => {
    first = "{prices_header}PUT,put,55,50\n"
    expect run_command("day expire -", input: first) == CommandResult { stdout: no_notices }
    for rows in [
      "PUT,put,55,50.0001\n",
      "PUT,put,56,50\n",
      "PUT,call,55,50\n",
      "CALL,put,55,50\n",
      "PUT,put,55,50\nCALL,call,1,50\n",
    ] {
      write_file("other.csv", "{prices_header}{rows}")
      expect_refusal("expire other.csv", "the day has already expired with other values")
    }

    expect output_of("notices") == no_notices
  })
}
