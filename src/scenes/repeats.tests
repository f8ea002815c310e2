// Running a command again, as the desk has to after a crash.
import server/scenarios { run_command }
import ../main { Write, all_reads, expect_refusal, output_of, positions, with_day }

test "a command that's run again prints the same, and changes nothing" with scenarios {
  write = each(Write.all)
  with_day(write.earlier, () => {
    first = output_of(write.command)
    state = all_reads.map(command => run_command(command))
    expect output_of(write.command) == first
    _ = output_of("open positions.csv")
    expect all_reads.map(command => run_command(command)) == state
  })
}

test "a closed day answers a repeat as before, and refuses anything new" with scenarios {
  repeatable = ["open positions.csv", "record N1 CALL H 20", "record-all notices.csv"]
  with_day(["record N2 CALL H 1"], () => {
    var answers = Map.of(repeatable, command => (command, output_of(command)))
    answers["withdraw N2"] = output_of("withdraw N2")
    _ = output_of("publish s")
    for command in ["draw 1", "close"] { answers[command] = output_of(command) }

    state = all_reads.map(command => run_command(command))
    for command, answer in answers { expect output_of(command) == answer }
    expect output_of("cutoff") == "the cutoff has passed\n"
    for command in ["record N3 CALL H 1", "withdraw N1", "cancel N1", "publish s"] {
      expect_refusal(command, "the day is closed")
    }

    expect all_reads.map(command => run_command(command)) == state
  })
}

test "what only looks like a repeat is refused" with scenarios {
  with_day(["record N1 CALL H 20", "record N2 CALL H 1", "withdraw N2", "publish s"], () => {
    expect_refusal("record N1 CALL H 21", "an earlier notice has that id")
    expect_refusal("record N1 CALL Other 20", "an earlier notice has that id")
    expect_refusal("record N2 CALL H 1", "an earlier notice has that id")
    expect_refusal("publish t", "the published lot has to be drawn first")
    for other in [
      positions.replace("60", "61"),
      positions.replace("PUT,A,5\n", ""),
      positions.replace("PUT", "NEW"),
      "{positions}NEW,A,1\n",
      "{positions}PUT,B,0\n",
    ] {
      expect run_command("day open -", input: other).stderr.contains("with other positions")
    }
  })
}
