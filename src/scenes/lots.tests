// Publishing, drawing and verifying a lot.
import server/scenarios { CommandResult, run_command, write_file }
import ../store/journal
import ../store/queue
import ../main { expect_refusal, open_day, output_of, positions, run_all, with_day, with_files }

test "only a published lot's own number draws it" with scenarios {
  with_day(["record N1 CALL H 20", "publish s"], () => {
    expect_refusal("draw {each(-1, 0, 2)}", "that lot hasn't been published")
    expect output_of("status").ends_with("lot 1 is published, with seed s\n")
  })
}

test "a publish that's retried after its draw starts no other lot" with scenarios {
  with_day(["record N1 CALL Ann 30", "publish 8f3a61", "draw 1"], () => {
    expect_refusal("publish 8f3a61", "no notices are waiting for a lot")
    _ = output_of("record N2 CALL Bob 10")
    expect_refusal("publish 8f3a61", "lot 1 already has that seed")
    expect output_of("notices").ends_with("N2,CALL,Bob,10,waiting\n")

    expect output_of("publish 8F3A61") == "published lot 2 with seed 8F3A61\n"
    _ = output_of("record N3 CALL Cy 1")
    expect_refusal("publish 8f3a61", "the published lot has to be drawn first")
  })
}

test "a lot whose notices were all cancelled assigns nothing" with scenarios {
  with_day(["record N1 PUT H 1", "record N2 PUT H 1", "publish s", "cutoff", "cancel N1"], () => {
    expect output_of("notices").ends_with("1,cancelled by desk\nN2,PUT,H,1,pending in lot 1\n")
    _ = output_of("cancel N2")
    for command in ["draw 1", "assignments --lot 1"] {
      expect output_of(command) == "account,series,notice,lot,contracts\n"
    }

    _ = output_of("close")
  })
}

test "a published lot loses a withdrawn notice, and keeps the day from closing" with scenarios {
  with_files(() => {
    shorts = "series,account,contracts\nXYZ-P45,A,20\nXYZ-C50,A,60\nXYZ-C50,B,40\n"
    write_file("positions.csv", shorts)
    expect run_command("day open positions.csv").stdout == "opened the day with 2 series\n"
    expect run_command("day record-all -", input: """
      notice,series,holder,contracts
      N2,XYZ-C50,Bob,50
      N1,XYZ-C50,"Lee, Ann",30
      N3,XYZ-P45,Cy,4

      """)
      == CommandResult {
        stdout: "notice,result,reason\nN2,recorded,\nN1,recorded,\nN3,recorded,\n",
      }

    expect output_of("publish 8f3a61") == "published lot 1 with seed 8f3a61\n"
    expect output_of("withdraw N2") == "cancelled N2\n"
    expect_refusal("close", "the published lot has to be drawn first")
    expect output_of("notices") == """
      notice,series,holder,contracts,state
      N2,XYZ-C50,Bob,50,cancelled by holder
      N1,XYZ-C50,"Lee, Ann",30,pending in lot 1
      N3,XYZ-P45,Cy,4,pending in lot 1

      """
    expect output_of("series") == """
      series,short_interest,assigned,pending,remaining
      XYZ-C50,100,0,30,70
      XYZ-P45,20,0,4,16

      """
    expect output_of("status") == """
      the day is open, with 2 of 3 notices pending
      lot 1 is published, with seed 8f3a61

      """
  })
}

// Another program, which ignores the seed and gives all of N1 to one account.
fn rig_the_lot(_name: Str) -> u8 {
  _ = journal.update(queue.join("day"), (edit change) => {
    change.apply(:assign("N1", Map.of_pairs([("B", 20)])))
    change.apply(:end_lot)
  }) catch _ {
    return 1
  }

  0
}

test "verify finds a lot that was rigged" with scenarios {
  with_files(other_programs: rig_the_lot, () => {
    open_day(positions)
    run_all(["record N1 CALL H 20", "publish s"])
    expect output_of("verify") == "no lot has been drawn\n"

    expect run_command("", program: "rigged").exit_code == 0
    expect run_command("day verify")
      == CommandResult { exit_code: 4, stdout: "lot 1 DOESN'T match its seed\n" }
  })
}

test "verify fails for one rigged lot among honest ones" with scenarios {
  with_files(other_programs: rig_the_lot, () => {
    open_day(positions)
    run_all(["record N0 PUT H 1", "publish s", "draw 1", "record N1 CALL H 20", "publish t"])
    expect run_command("", program: "rigged").exit_code == 0
    run_all(["record N2 CALL H 9", "publish u", "draw 3"])
    expect run_command("day verify") == CommandResult {
      exit_code: 4,
      stdout: "lot 1 matches its seed\nlot 2 DOESN'T match its seed\nlot 3 matches its seed\n",
    }
  })
}
