// Long positions, and the instructions to decline them.
import server/scenarios { CommandResult, run_command, write_file }
import ../main { day_files, expect_refusal, longs, longs_header, output_of, with_day }

fn exceeds_long(unexercised: Int) -> Text {
  "the notice exceeds the holder's unexercised long position of {unexercised}"
}

test "once longs are loaded, a holder can exercise only what they have left" with scenarios {
  with_day(["record N1 CALL Ann 6", "publish s", "draw 1"], () => {
    expect_refusal("holders", "no long positions have been loaded")
    expect output_of("longs longs.csv") == "loaded long positions in 2 series\n"
    expect_refusal("record N2 CALL Ann 5", exceeds_long(4))
    expect_refusal("record N2 PUT Ann 1", exceeds_long(0))
    expect_refusal("record N2 CALL Dee 1", exceeds_long(0))

    // The other reasons come first.
    expect_refusal("record N1 CALL Ann 5", "an earlier notice has that id")
    expect_refusal("record N2 OTHER Ann 5", "the series isn't among the day's positions")
    expect_refusal(
      "record N2 CALL Ann 95",
      "the notice exceeds the series' remaining short interest of 94",
    )

    // A repeat exercises nothing more, and a cancellation gives its contracts back once.
    for _ in 0..2 { _ = output_of("record N2 CALL Ann 4") }
    expect_refusal("record N3 CALL Ann 1", exceeds_long(0))
    for _ in 0..2 { _ = output_of("withdraw N2") }
    _ = output_of("record N3 CALL Ann 3")
    expect output_of("holders") == """
      series,holder,long,exercised,declined
      CALL,Ann,10,9,0
      CALL,H,70,0,0
      PUT,Ann,0,0,0
      PUT,H,5,0,0

      """
  })
}

test "longs that don't fit the day are refused by their series, and others can follow"
    with scenarios {
  with_day(["record N1 PUT H 2", "record N2 PUT H 1", "record N3 CALL Dee 1", "cancel N3"], () => {
    too_many = "the long positions in CALL add up to more than its opening short interest"
    exercised = "a holder has already exercised more of PUT than they're long"
    for (rows, reason) in [
      ("PUT,H,6\nNEW,H,0\n", "the series NEW isn't among the day's positions"),
      ("PUT,H,3\nCALL,H,100\nCALL,Ann,1\n", too_many[..]),
      ("PUT,H,3\nCALL,H,{Int.max_value()}\nCALL,Ann,{Int.max_value()}\n", too_many[..]),
      ("PUT,H,2\nPUT,Ann,3\n", exercised[..]),
      ("PUT,Ann,5\n", exercised[..]),
      ("CALL,H,100\n", exercised[..]),
    ] {
      write_file("other.csv", "{longs_header}{rows}")
      expect_refusal("longs other.csv", reason)
    }

    expect run_command("day longs -", input: "{longs_header}PUT,H,3\nPUT,Ann,2\n")
      == CommandResult { stdout: "loaded long positions in 1 series\n" }
    expect_refusal("record N4 CALL H 1", exceeds_long(0))
  })
}

test "longs are loaded once, before the cutoff, and can always be repeated" with scenarios {
  with_day(["longs longs.csv"], () => {
    write_file("same.csv", "{longs_header}CALL,Ann,10\nPUT,Ann,0\nCALL,H,70\nPUT,H,5\n")
    for (command, reason) in [
      ("record N1 PUT H 1", "other long positions have already been loaded"),
      ("cutoff", "the cutoff has passed"),
      ("cancel N1", "the cutoff has passed"),
      ("close", "the day is closed"),
    ] {
      _ = output_of(command)
      saved = day_files()
      expect output_of("longs same.csv") == "loaded long positions in 2 series\n"
      for other in [
        longs.replace("70", "71"),
        longs.replace("PUT,Ann,0\n", ""),
        longs.replace("PUT,Ann", "PUT,Bob"),
        "{longs}PUT,Bob,0\n",
        "{longs_header}CALL,Ann,10\nCALL,H,70\n",
      ] {
        write_file("other.csv", other)
        expect_refusal("longs other.csv", reason)
      }

      expect day_files() == saved
    }
  })
}

test "an instruction to decline replaces the last one, and never blocks a notice" with scenarios {
  with_day(["longs longs.csv", "record N1 CALL Ann 6"], () => {
    expect output_of("decline CALL Ann 10") == "Ann declines 10 in CALL\n"
    _ = output_of("record N2 CALL Ann 4")
    expect output_of("holders").contains("CALL,Ann,10,10,10\nCALL,H,70,0,0\n")
    for contracts in [3, 0] {
      expect output_of("decline CALL Ann {contracts}") == "Ann declines {contracts} in CALL\n"
      expect output_of("holders").contains("CALL,Ann,10,10,{contracts}\n")
    }
  })
}

test "only a listed holder can decline, and no more than they're long" with scenarios {
  with_day([], () => {
    expect_refusal("decline CALL Ann 0", "no long positions have been loaded")
    _ = output_of("longs longs.csv")
    for rest in ["CALL Dee 0", "CALL ann 1", "OTHER Ann 0"] {
      expect_refusal("decline {rest}", "the long positions don't list that holder in that series")
    }

    too_many = "the instruction exceeds the holder's long position of"
    expect_refusal("decline CALL Ann 11", "{too_many} 10")
    expect_refusal("decline PUT Ann 1", "{too_many} 0")
    expect output_of("decline PUT Ann 0") == "Ann declines 0 in PUT\n"
    expect run_command("day decline CALL Ann -1").exit_code == 2
  })
}

test "after the cutoff or the close, an instruction can only be repeated" with scenarios {
  (command, reason) = each(("cutoff", "the cutoff has passed"), ("close", "the day is closed"))
  with_day(["longs longs.csv", "decline CALL Ann 2", "decline CALL Ann 3", command], () => {
    saved = day_files()
    expect output_of("decline CALL Ann 3") == "Ann declines 3 in CALL\n"
    expect output_of("decline CALL H 0") == "H declines 0 in CALL\n"
    for rest in ["Ann 2", "Ann 0", "H 3", "Dee 0"] { expect_refusal("decline CALL {rest}", reason) }
    expect day_files() == saved
  })
}
