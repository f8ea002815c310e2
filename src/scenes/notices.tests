// Recording notices, one at a time or from a file.
import server/scenarios { run_command }
import ../main { expect_refusal, notices, output_of, with_day }

test "a notice is recorded only if its series has the short interest left" with scenarios {
  with_day([], () => {
    expect output_of("record N1 PUT 'Lee, Ann' 3") == "recorded N1\n"
    expect_refusal(
      "record N2 PUT H 3",
      "the notice exceeds the series' remaining short interest of 2",
    )
    expect_refusal("record N1 CALL H 1", "an earlier notice has that id")
    expect_refusal("record N2 OTHER H 1", "the series isn't among the day's positions")
    expect output_of("record N2 PUT H 2") == "recorded N2\n"

    expect output_of("notices") == """
      notice,series,holder,contracts,state
      N1,PUT,"Lee, Ann",3,waiting
      N2,PUT,H,2,waiting

      """
    expect output_of("series") == """
      series,short_interest,assigned,pending,remaining
      CALL,100,0,0,100
      PUT,5,0,5,0

      """
  })
}

test "a file's notices are judged one by one, unless the file is malformed" with scenarios {
  with_day([], () => {
    expect run_command("day record-all -", input: "{notices}M3,PUT,H,0\n").exit_code == 2
    expect output_of("notices") == "notice,series,holder,contracts,state\n"

    ran = run_command("day record-all -", input: "{notices}M3,PUT,H,2\nM1,PUT,H,1\nM4,PUT,H,1\n")
    expect ran.exit_code == 1
    expect ran.stdout == """
      notice,result,reason
      M1,recorded,
      M2,recorded,
      M3,refused,the notice exceeds the series' remaining short interest of 1
      M1,refused,an earlier notice has that id
      M4,recorded,

      """
    expect output_of("series").ends_with("CALL,100,0,50,50\nPUT,5,0,5,0\n")
  })
}

test "record-all exits with 1 wherever the refused notice is" with scenarios {
  refused = each(0..4)
  rows = List.filled_by(4, at => "M{at},CALL,H,{if at == refused { 101 } else { 1 }}\n")
  with_day([], () => {
    input = "notice,series,holder,contracts\n{rows.join("")}"
    expect run_command("day record-all -", input: input).exit_code == 1
  })
}
