// Days that earlier releases wrote, which have to go on as they would have.
import server/scenarios { write_file }
import ../main { expect_refusal, output_of, run_all, with_files }
import ./amendments { lot_published }

// Puts an earlier release's files in the folder "day" before the scene.
fn with_golden_day(files: [(Str, [u8])], scene: fn()) {
  with_files(() => {
    for (name, contents) in files { write_file("day/{name}", contents) }
    scene()
  })
}

// A day's folder as the first release wrote it, with every kind of event. Never write it anew.
const first_release_day = embed "golden/first_release/"

test "a day from the first release replays, and passes its audit" with scenarios {
  with_golden_day(first_release_day, () => {
    expect output_of("verify") == "lot 1 matches its seed\nlot 2 matches its seed\n"
    expect output_of("status").starts_with("the day is closed")
    expect output_of("notices") == """
      notice,series,holder,contracts,state
      N1,CALL,Ann,20,assigned in lot 1
      N2,PUT,Bob,5,assigned in lot 1
      N3,CALL,Cy,7,cancelled by holder
      N4,CALL,Di,30,assigned in lot 2
      N5,CALL,Ed,1,cancelled by desk

      """
    expect output_of("assignments --account A --lot 2")
      == "account,series,notice,lot,contracts\nA,CALL,N4,2,19\n"
  })
}

// A day from a release that let lots share a seed. Lot 1 has the seed "once", lots 2 to 4 have
// "again", and lot 4 isn't drawn yet. No later release can write it anew.
const reused_seed_day = embed "golden/reused_seed/"

test "a day that already has one seed on several lots goes on as it would have" with scenarios {
  with_golden_day(reused_seed_day, () => {
    expect output_of("open positions.csv") == "opened the day with 2 series\n"
    expect output_of("publish again") == "published lot 4 with seed again\n"
    run_all(["draw 4", "close"])
    expect output_of("verify")
      == List.filled_by(4, at => "lot {at + 1} matches its seed\n").join("")
    expect output_of("assignments") == """
      account,series,notice,lot,contracts
      A,CALL,N1,1,3
      A,CALL,N2,2,12
      A,CALL,N3,3,13
      A,CALL,N4,4,10
      B,CALL,N1,1,4
      B,CALL,N2,2,5
      B,CALL,N3,3,6
      B,CALL,N4,4,7
      C,CALL,N1,1,3
      C,CALL,N2,2,3
      C,CALL,N3,3,1
      C,CALL,N4,4,3

      """
  })
}

test "a used seed is refused by the first lot that has it" with scenarios {
  with_golden_day(reused_seed_day, () => {
    run_all(["draw 4", "record N5 CALL H 1"])
    expect_refusal("publish once", "lot 1 already has that seed")
    expect_refusal("publish again", "lot 2 already has that seed")
  })
}

test "a notice that an earlier release took into a lot can't be amended either" with scenarios {
  with_golden_day(reused_seed_day, () => {
    expect_refusal("amend N4 50", lot_published)
    expect output_of("notices").ends_with("N4,CALL,Di,20,pending in lot 4\n")
  })
}

// A day from a release that let N1 be amended from 50 to 19 after its lot was published. No later
// release can write it anew.
const late_amendment_day = embed "golden/late_amendment/"

test "a day that already has an amendment in a published lot goes on as it would have"
    with scenarios {
  with_golden_day(late_amendment_day, () => {
    expect output_of("amend N1 19") == "amended N1 to 19\n"
    expect_refusal("amend N1 50", lot_published)
    expect output_of("draw 1") == "account,series,notice,lot,contracts\nA,S,N1,1,9\nZ,S,N1,1,10\n"
    _ = output_of("close")
    expect output_of("verify") == "lot 1 matches its seed\n"
  })
}

// A day as the first release with expiry wrote it. Its journal has the quotes and not the automatic
// notices, so this fails if a later release would make other notices of them. Never write it anew.
const expiry_day = embed "golden/expiry/"

test "an earlier expiry day replays with the same automatic notices" with scenarios {
  with_golden_day(expiry_day, () => {
    expect output_of("verify") == "lot 1 matches its seed\n"
    expect output_of("notices") == """
      notice,series,holder,contracts,state
      auto-1,CALL,Bob,2,cancelled by holder
      auto-3,CALL,Ann,6,assigned in lot 1
      auto-2,CALL,Ann,4,assigned in lot 1
      auto-4,CALL,Bob,20,assigned in lot 1
      auto-5,CALL,ann,7,cancelled by desk
      auto-6,PUT,Bob,5,assigned in lot 1

      """
    expect output_of("holders") == """
      series,holder,long,exercised,declined
      CALL,Ann,10,10,0
      CALL,Bob,70,20,50
      CALL,ann,7,0,0
      NEAR,Cy,3,0,0
      PUT,Ann,0,0,0
      PUT,Bob,5,5,0

      """
  })
}
