import ./terms { Notice, ShortInterest, Shorts }

// A day with one series, and a published lot of the notices N0, N1 and so on.
fn published(take shorts: List<(Name, ShortInterest)>, sizes: [Contracts], seed: Name) -> Day {
  var day = Day.new()
  day.apply(:open(Map.of_pairs([("S", Map.of_pairs(shorts))])))
  for number, contracts in sizes {
    day.apply(:record(Notice { id: "N{number}", series: "S", holder: "H", contracts }))
  }

  day.apply(:publish(seed))
  day
}

fn drawn(take day: Day) -> Book {
  for event in draw(day) { day.apply(event) }
  day.books["S"]
}

type Few = Int where 0 <= it <= 9

test "every lot can be drawn in full" (counts: List<Few>, wanted: List<Few>, salt: u16) {
  var sizes = List<Contracts>(), left = counts.sum()
  for size in wanted {
    if 1 <= size <= left {
      sizes.push(size)
      left -= size
    }
  }

  if sizes.is_empty() { return }
  var shorts = List<(Name, ShortInterest)>()
  for number, count in counts { shorts.push(("A{number}", count)) }

  book = drawn(published(shorts, sizes, "seed {salt}"))
  expect book.pending.is_empty() and book.assigned.values().sum() == sizes.sum()
}

test "the seed decides the draw, and the order of the positions doesn't" {
  first = draw(published([("A", 500), ("B", 300), ("C", 200)], [100, 50], "one"))
  expect draw(published([("C", 200), ("A", 500), ("B", 300)], [100, 50], "one")) == first
  expect draw(published([("A", 500), ("B", 300), ("C", 200)], [100, 50], "two")) != first
}

test "a notice that's withdrawn from the lot isn't drawn" {
  var day = published([("A", 3)], [1, 2], "seed")
  day.apply(:cancel("N0", :holder))
  expect draw(day) == [:assign("N1", Map.of_pairs([("A", 2)])), :end_lot]
}

test "an audit notices assignments that fit the accounts but not the seed" {
  day = published([("A", 500), ("B", 500)], [100], "seed")
  expect check_draw(day, draw(day)) == :same
  expect check_draw(day, [:cancel("N0", :holder)]) == :no_draw
  expect check_draw(day, [:assign("N0", Map.of_pairs([("B", 100)])), :end_lot]) == :different
  expect check_draw(day, draw(day)[..1]) == :different
  expect check_draw(day, [:end_lot]) == :different
  expect check_draw(Day.new(), draw(day)) == :different
}

// If this fails, journals that were written earlier no longer pass their audit.
test "a draw is the same in every release" {
  book = drawn(published([("A", 500), ("B", 300), ("C", 200)], [100, 50], "2027-01-07"))
  expect book.assigned == Map.of_pairs([("A", 63), ("B", 57), ("C", 30)])
}

// README.md's account of the lot, with a list that has an item for each ticket. It calls nothing
// in lot.stet or urn.stet.
fn draw_plainly(edit tickets: List<Name>, seed: Name, lot: Int, notice: Notice) -> Event {
  digest = sha256.sha256([seed, "{lot}", notice.id].join("\n"))
  var rng = random.new(digest.load_le64(0)), shares: Shares = Map()
  for _ in 0..notice.contracts {
    account = tickets.remove(rng.below(tickets.size))
    shares[account] = (shares.get(account) else 0) + 1
  }

  :assign(notice.id, shares)
}

type Series = call | put
data Planned { series: Series, contracts: Few, is_withdrawn: Bool }
data PlannedLot { salt: Few, notices: List<Planned> }

test "each lot is drawn as the README says, from its own seed" (lots: List<PlannedLot>) {
  shorts: Shorts = Map.of_pairs([("b", 9), ("C", 14), ("B", 0), ("A9", 1), ("A10", 20)])
  var day = Day.new(), line = List<Name>(), number = 0
  day.apply(:open(Map.of_pairs([("call", shorts), ("put", shorts)])))
  for account in ["A10", "A9", "C", "b"] { line.grow_by(shorts[account], account) }
  var tickets = [copy line, line]

  for lot in lots {
    seed: Name = "seed {lot.salt}"
    var expected = List<Event>(), withdrawals = List<Event>()
    for index, planned in lot.notices {
      edit left = tickets[Int(planned.series)]
      series = planned.series.name
      if not 1 <= planned.contracts <= day.books[series].remaining { continue }
      id: Name = "N{number}-{9 - index}"
      notice = Notice { id, series, holder: "H", contracts: planned.contracts }
      day.apply(:record(notice))
      if planned.is_withdrawn {
        withdrawals.push(:cancel(id, :holder))
      } else {
        expected.push(draw_plainly(edit left, seed, number + 1, notice))
      }
    }

    if expected.is_empty() and withdrawals.is_empty() { continue }
    number += 1
    day.apply(:publish(seed), :journal)  // An earlier release's lots may share a seed.
    for event in withdrawals { day.apply(event) }
    expected.push(:end_lot)
    expect draw(day) == expected
    for event in expected { day.apply(event) }
  }
}

// Of the 45 pairs of ten contracts, 15 have two of A's six, 24 have one, and 6 have none. The
// margin is four standard deviations of the commonest case.
test "every pair of contracts is equally likely, for one notice of two or two of one" {
  sizes = each<List<Contracts>>([2], [1, 1])
  var times = [0; 3]
  for number in 0..4500 {
    book = drawn(published([("A", 6), ("B", 3), ("C", 1)], sizes, "seed {number}"))
    times[book.assigned_to("A")] += 1
  }

  for count, expected in [600, 2400, 1500] { expect (times[count] - expected).abs() < 134 }
}
