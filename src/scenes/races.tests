// Two commands at once. The order in which they go is in queue.tests.
import server/scenarios { check_concurrent, write_file }
import ../main { all_reads, longs, prices, reads, with_day, with_files }

test "two commands at once act as if one ran after the other" with scenarios {
  set_time_limit(120s)

  // The two notices can't both fit, and N1 can't be both drawn and withdrawn.
  (first, second) = each(
    ("record N2 CALL H 50", "record N3 CALL H 50"),
    ("record-all notices.csv", "record N3 CALL H 50"),
    ("draw 1", "withdraw N1"),
    ("withdraw N1", "draw 1"),
    ("draw 1", "draw 1"),
    ("draw 1", "assignments"),
    ("draw 1", "verify"),
    ("cutoff", "withdraw N1"),
    ("cutoff", "record N2 CALL H 1"),
    ("record N2 CALL H 1", "record N2 CALL Other 1"),
  )
  with_day(["record N1 CALL H 20", "publish s"], () => {
    check_concurrent("day {first}", "day {second}", reads: all_reads)
  })
}

test "a seed or the close takes its turn with another command" with scenarios {
  set_time_limit(120s)
  (earlier, first, second) = each<([Str], Str, Str)>(
    (["record N1 CALL H 20"], "publish s", "publish t"),
    (["record N1 CALL H 20"], "publish s", "record N2 CALL H 1"),
    (["record N1 CALL H 20", "publish s", "record N2 CALL H 1"], "draw 1", "publish s"),
    (["record N1 CALL H 20", "withdraw N1"], "close", "record N2 CALL H 1"),
  )
  with_day(earlier, () => {
    check_concurrent("day {first}", "day {second}", reads: all_reads)
  })
}

test "longs and instructions take their turn with other commands" with scenarios {
  set_time_limit(120s)
  (earlier, first, second) = each<([Str], Str, Str)>(
    (["record N1 CALL H 20"], "longs longs.csv", "record N2 CALL Ann 11"),
    (["record N1 CALL H 20"], "longs longs.csv", "cutoff"),
    (["record N1 CALL H 20"], "longs longs.csv", "longs other.csv"),
    (["longs longs.csv"], "record N1 CALL Ann 6", "record N2 CALL Ann 6"),
    (["longs longs.csv"], "decline CALL Ann 6", "cutoff"),
  )
  with_day(earlier, () => {
    write_file("other.csv", longs.replace("70", "71"))
    check_concurrent("day {first}", "day {second}", reads: all_reads)
  })
}

test "an amendment takes its turn with other commands" with scenarios {
  set_time_limit(120s)
  (earlier, second) = each(
    ("record N2 CALL H 40", "amend N2 70"),  // The two increases can't both fit.
    ("record N2 CALL H 40", "amend N1 5"),
    ("longs longs.csv", "record N2 CALL H 30"),
    ("publish s", "draw 1"),
    ("record N2 CALL H 40", "publish s"),
    ("record N2 CALL H 40", "withdraw N1"),
    ("record N2 CALL H 40", "cutoff"),
  )
  with_day(["record N1 CALL H 20", earlier], () => {
    check_concurrent("day amend N1 50", "day {second}", reads: all_reads)
  })
}

test "expiry takes its turn with other commands" with scenarios {
  set_time_limit(120s)
  second = each("expire prices.csv", "expire other.csv", "cancel N1", "publish s")
  with_day(["longs longs.csv", "record N1 CALL H 20", "cutoff"], () => {
    write_file("other.csv", prices.replace("55", "50"))
    check_concurrent("day expire prices.csv", "day {second}", reads: all_reads)
  })
}

test "of two different openings at once, one wins" with scenarios {
  with_files(
    () => check_concurrent(
      "day open positions.csv",
      "day open -",
      reads: reads,
      second_input: "series,account,contracts\nS,A,1\n",
    )
  )
}
