// What `assignments` lists, and when it refuses.
import csv
import server/scenarios { CommandResult, run_command }
import ../main {
  expect_bad_input, expect_refusal, open_day, output_of, run_all, seed0_positions, with_files,
}
import ./model { ListedShare, Step, model_shorts, open_model_day, play }

const unknown_account = "the account isn't among the day's positions"

test "assignments are sorted and filtered by exact names, which are printed as given"
    with scenarios {
  with_files(() => {
    shorts = "series,account,contracts\nY,A,2\nX,A,1\nX,AB,1\nX,a,1\nX,=1+1,1\n"
    open_day(shorts)
    run_all(["record N3 Y H 1", "record N2 X H 4", "publish s", "draw 1"])
    run_all(["record N1 Y H 1", "publish t", "draw 2"])

    header = "account,series,notice,lot,contracts\n"
    expect output_of("assignments")
      == "{header}=1+1,X,N2,1,1\nA,X,N2,1,1\nA,Y,N3,1,1\nA,Y,N1,2,1\nAB,X,N2,1,1\na,X,N2,1,1\n"
    expect output_of("assignments --account A --lot 1") == "{header}A,X,N2,1,1\nA,Y,N3,1,1\n"
  })
}

test "an option that's given twice is rejected, even with the same value" with scenarios {
  (options, name) = each(
    ("--account A --account F", "--account"),
    ("--account A --account A", "--account"),
    ("--account=A --lot 1 --account Z", "--account"),
    ("--lot 2 --lot 1", "--lot"),
    ("--lot 1 --account A --lot=1", "--lot"),
  )
  with_files(() => {
    open_day(seed0_positions)
    run_all(["record N1 S H 50", "publish seed0", "draw 1"])
    expect_bad_input("assignments {options}", "", "{name} was given twice")
    expect output_of("assignments --lot 1 --account F")
      == "account,series,notice,lot,contracts\nF,S,N1,1,4\n"
  })
}

test "a mistyped account, or a lot that isn't drawn, has no list" with scenarios {
  with_files(() => {
    shorts = "series,account,contracts\nXYZ-C50,A,60\nXYZ-C50,B,40\nXYZ-C50,Z,0\n"
    expect run_command("day open -", input: shorts).stdout == "opened the day with 1 series\n"
    expect run_command(
      "day record-all -",
      input: "notice,series,holder,contracts\r\nN1,XYZ-C50,Ann,30\r\n",
    ) == CommandResult { stdout: "notice,result,reason\nN1,recorded,\n" }
    expect output_of("publish 8f3a61") == "published lot 1 with seed 8f3a61\n"
    expect_refusal("assignments --lot 1", "that lot hasn't been drawn")
    expect_refusal("assignments --account a --lot 1", unknown_account)

    header = "account,series,notice,lot,contracts\n"
    expect output_of("draw 1") == "{header}A,XYZ-C50,N1,1,18\nB,XYZ-C50,N1,1,12\n"
    expect_refusal("assignments --account a", unknown_account)
    expect output_of("assignments --account Z") == header
    for lot in [-1, 0, 2, 9] {
      expect_refusal("assignments --lot {lot}", "that lot hasn't been published")
      expect_refusal("assignments --account a --lot {lot}", unknown_account)
    }
  })
}

table Asked | text: Str {
  in_both   | "A"
  at_zero   | "C"
  mistyped  | "a"
  holder    | "ann"
  series    | "x"
}

test "an assignment list has just the rows that were asked for, or is refused" (
  steps: List<Step>,
  account: Asked?,
) with scenarios {
  with_files(() => {
    var model = open_model_day()
    for step in steps { play(edit model, step) }
    listed = csv.decode<ListedShare>(output_of("assignments"), ',')

    var lots: List<Int?> = [none]
    for lot in -1..=model.seeds.size + 1 { lots.push(lot) }
    for lot in lots {
      var command = "assignments", expected = copy listed, reasons = List<Text>()
      if account is some(asked) {
        command.add(" --account {asked.text}")
        expected.retain(row => row.account == asked.text)
        if not model_shorts.any(row => row.1 == asked.text) { reasons.push(unknown_account) }
      }

      if lot is some(number) {
        command.add(" --lot {number}")
        expected.retain(row => row.lot == number)
        if not 1 <= number <= model.seeds.size { reasons.push("that lot hasn't been published") }
        if model.awaits_draw and number == model.seeds.size {
          reasons.push("that lot hasn't been drawn")
        }
      }

      match reasons.first() {
        some(reason) => expect_refusal(command, reason)
        none => expect csv.decode<ListedShare>(output_of(command), ',') == expected
      }
    }
  })
}
