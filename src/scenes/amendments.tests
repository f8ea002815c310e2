// Changing a notice's size.
import server/scenarios { CommandResult, run_command, write_file }
import ../main {
  day_files, expect_refusal, no_notices, open_day, output_of, run_all, seed0_positions, with_day,
  with_files,
}

pub const lot_published = "the notice's lot has been published"

test "an amended notice counts at its new size, as a repeat and in the draw" with scenarios {
  with_files(() => {
    shorts = "series,account,contracts\nXYZ-C50,A,60\nXYZ-C50,B,40\nXYZ-P45,A,20\n"
    write_file("positions.csv", shorts)
    expect run_command("day open positions.csv").stdout == "opened the day with 2 series\n"
    header = "notice,series,holder,contracts\n"
    expect run_command(
      "day record-all -",
      input: "{header}N1,XYZ-C50,Ann,30\nN2,XYZ-C50,Bob,50\nN3,XYZ-P45,Bob,4\n",
    )
      == CommandResult {
        stdout: "notice,result,reason\nN1,recorded,\nN2,recorded,\nN3,recorded,\n",
      }

    expect output_of("amend N1 25") == "amended N1 to 25\n"
    expect output_of("amend N3 9") == "amended N3 to 9\n"

    ran = run_command(
      "day record-all -",
      input: "{header}N1,XYZ-C50,Ann,25\nN1,XYZ-C50,Ann,30\nN4,XYZ-C50,Cy,22\n",
    )
    expect ran.exit_code == 1
    expect ran.stdout == """
      notice,result,reason
      N1,recorded,
      N1,refused,an earlier notice has that id
      N4,recorded,

      """
    expect output_of("publish 8f3a61") == "published lot 1 with seed 8f3a61\n"
    expect output_of("draw 1") == """
      account,series,notice,lot,contracts
      A,XYZ-C50,N1,1,15
      A,XYZ-C50,N2,1,28
      A,XYZ-C50,N4,1,14
      A,XYZ-P45,N3,1,9
      B,XYZ-C50,N1,1,10
      B,XYZ-C50,N2,1,22
      B,XYZ-C50,N4,1,8

      """
    expect_refusal("amend N1 20", "the notice has been assigned")
  })
}

test "an increase has to fit the short interest that's neither assigned nor pending"
    with scenarios {
  with_day(
    ["record N1 CALL H 20", "publish s", "draw 1", "record N2 CALL H 30", "record N3 CALL H 40"],
    () => {
      too_many = "the increase exceeds the series' remaining short interest of"
      saved = day_files()
      for size in [41, Int.max_value()] { expect_refusal("amend N2 {size}", "{too_many} 10") }
      expect day_files() == saved

      _ = output_of("amend N2 40")
      expect_refusal("amend N3 41", "{too_many} 0")
      run_all(["amend N2 1", "amend N3 79"])
      expect output_of("series").contains("CALL,100,20,80,0\n")
    },
  )
}

test "an increase has to fit the holder's long position, and expiry exercises the rest"
    with scenarios {
  with_day(
    ["record N1 CALL Ann 50", "amend N1 6", "longs longs.csv", "record N2 CALL Ann 3"],
    () => {
      saved = day_files()
      expect_refusal(
        "amend N1 8",
        "the increase exceeds the holder's unexercised long position of 1",
      )
      expect_refusal(
        "amend N1 98",
        "the increase exceeds the series' remaining short interest of 91",
      )
      expect day_files() == saved

      // An instruction to decline doesn't block it.
      run_all(["decline CALL Ann 2", "amend N1 7"])
      expect output_of("holders").contains("CALL,Ann,10,10,2\n")
      run_all(["amend N1 1", "amend N2 4", "cutoff"])
      expect output_of("expire prices.csv").starts_with("{no_notices}auto-1,CALL,Ann,3,waiting\n")
    },
  )
}

test "only a pending notice can be amended, and to no less than 1" with scenarios {
  with_day(
    ["record N1 PUT H 1", "record N2 PUT H 2", "amend N2 3", "{each("withdraw", "cancel")} N2"],
    () => {
      saved = day_files()
      for size in ["0", "-1", "1.5", ""] {
        expect run_command("day amend N1 {size}").exit_code == 2
      }

      expect_refusal("amend n1 1", "there's no notice with that id")
      for size in [2, 3, 9] {
        expect_refusal("amend N2 {size}", "the notice has been cancelled")
      }

      expect day_files() == saved
      expect output_of("series").ends_with("PUT,5,0,1,4\n")
    },
  )
}

test "once it's too late to amend a notice, its latest size can still be repeated" with scenarios {
  with_day(["record N1 CALL H 30", "amend N1 20", "amend N1 25", "publish s"], () => {
    (later, reason) = each<([Str], Str)>(
      (["status"], lot_published),
      (["draw 1"], "the notice has been assigned"),
      (["cutoff"], "the cutoff has passed"),
      (["draw 1", "cutoff"], "the cutoff has passed"),
      (["draw 1", "close"], "the day is closed"),
    )
    run_all(later)
    saved = day_files()
    expect output_of("amend N1 25") == "amended N1 to 25\n"
    for size in [20, 30] { expect_refusal("amend N1 {size}", reason) }
    expect day_files() == saved
  })
}

test "a published lot is the reason only for a notice that's still pending in it" with scenarios {
  with_day(["longs longs.csv", "record N1 CALL Ann 6", "publish s"], () => {
    expect_refusal("amend N1 11", lot_published)  // That's also more than she's long.
    expect_refusal("amend N2 1", "there's no notice with that id")
    expect output_of("withdraw N1") == "cancelled N1\n"
    expect_refusal("amend N1 5", "the notice has been cancelled")
  })
}

test "a holder who knows the seed can't steer the draw" with scenarios {
  with_files(() => {
    open_day(seed0_positions)
    _ = output_of("record N1 S H 50")
    expect output_of("publish seed0") == "published lot 1 with seed seed0\n"
    saved = day_files()
    for size in [19, 51, 1001] { expect_refusal("amend N1 {size}", lot_published) }
    expect output_of("amend N1 50") == "amended N1 to 50\n"
    expect day_files() == saved

    // A notice that waits for the next lot has no seed yet.
    run_all(["record N2 S H 5", "amend N2 6"])
    expect output_of("draw 1")
      == "account,series,notice,lot,contracts\nA,S,N1,1,21\nF,S,N1,1,4\nZ,S,N1,1,25\n"
  })
}
