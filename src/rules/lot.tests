import ./terms { Notice, ShortInterest }

// A day with one series, and a published lot of the notices N0, N1 and so on.
fn published(take shorts: List<(Name, ShortInterest)>, sizes: [Contracts], seed: Name) -> Day {
  var day = Day.new()
  day.apply(:open(Map.of_pairs([("S", Map.of_pairs(shorts))])))
  for number, contracts in sizes {
    day.apply(:record(Notice { id: "N{number}", series: "S", holder: "H", contracts }))
  }

  day.apply(:publish(seed))
  day
}

fn drawn(take day: Day) -> Book {
  for event in draw(day) { day.apply(event) }
  day.books["S"]
}

type Few = Int where 0 <= it <= 9

test "every lot can be drawn in full" (counts: List<Few>, wanted: List<Few>, salt: u16) {
  var sizes = List<Contracts>(), left = counts.sum()
  for size in wanted {
    if 1 <= size <= left {
      sizes.push(size)
      left -= size
    }
  }

  if sizes.is_empty() { return }
  var shorts = List<(Name, ShortInterest)>()
  for number, count in counts { shorts.push(("A{number}", count)) }

  book = drawn(published(shorts, sizes, "seed {salt}"))
  expect book.pending.is_empty() and book.assigned.values().sum() == sizes.sum()
}

test "the seed decides the draw, and the order of the positions doesn't" {
  first = draw(published([("A", 500), ("B", 300), ("C", 200)], [100, 50], "one"))
  expect draw(published([("C", 200), ("A", 500), ("B", 300)], [100, 50], "one")) == first
  expect draw(published([("A", 500), ("B", 300), ("C", 200)], [100, 50], "two")) != first
}

test "a notice that's withdrawn from the lot isn't drawn" {
  var day = published([("A", 3)], [1, 2], "seed")
  day.apply(:cancel("N0", :holder))
  expect draw(day) == [:assign("N1", Map.of_pairs([("A", 2)])), :end_lot]
}

test "an audit notices assignments that fit the accounts but not the seed" {
  day = published([("A", 500), ("B", 500)], [100], "seed")
  expect check_draw(day, draw(day)) == :same
  expect check_draw(day, [:cancel("N0", :holder)]) == :no_draw
  expect check_draw(day, [:assign("N0", Map.of_pairs([("B", 100)])), :end_lot]) == :different
  expect check_draw(day, draw(day)[..1]) == :different
  expect check_draw(Day.new(), draw(day)) == :different
}

// If this fails, journals that were written earlier no longer pass their audit.
test "a draw is the same in every release" {
  book = drawn(published([("A", 500), ("B", 300), ("C", 200)], [100, 50], "2027-01-07"))
  expect book.assigned == Map.of_pairs([("A", 63), ("B", 57), ("C", 30)])
}

// Of the 45 pairs of ten contracts, 15 have two of A's six, 24 have one, and 6 have none. The
// margin is four standard deviations of the commonest case.
test "every pair of contracts is equally likely, for one notice of two or two of one" {
  sizes = each<List<Contracts>>([2], [1, 1])
  var times = [0; 3]
  for number in 0..4500 {
    book = drawn(published([("A", 6), ("B", 3), ("C", 1)], sizes, "seed {number}"))
    times[book.assigned_to("A")] += 1
  }

  for count, expected in [600, 2400, 1500] { expect (times[count] - expected).abs() < 134 }
}
