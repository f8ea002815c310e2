fn sample() -> Book { Book.new(Map.of_pairs([("A", 6), ("B", 4)])) }

fn assigned(take shares: List<(Name, Contracts)>) -> Ending { :assigned(Map.of_pairs(shares)) }

test "pending and assigned notices use up short interest, and cancelled ones give it back" {
  var book = sample()
  book.record("N1", 7)
  expect book.record("N2", 4) fails :exceeds_remaining(3)
  book.record("N2", 3)

  book.settle("N1", assigned([("A", 6), ("B", 1)]))
  expect book.record("N3", 1) fails :exceeds_remaining(0)

  book.settle("N2", :cancelled(:holder))
  expect book.remaining == 3 and book.unassigned("A") == 0 and book.unassigned("B") == 3
}

test "shares have to cover the notice exactly, and fit the accounts" {
  var book = sample()
  book.record("N1", 5)
  ending = each(
    assigned([]),
    assigned([("A", 4)]),
    assigned([("A", 6)]),
    assigned([("B", 5)]),
    assigned([("A", 4), ("C", 1)]),
    assigned([("A", Int.max_value()), ("B", Int.max_value())]),
  )
  expect book.settle("N1", ending) fails :shares_dont_fit
  expect book.pending.get("N1") == 5
}

test "a notice ends only once" {
  var book = sample()
  book.record("N1", 1)
  book.record("N2", 1)
  book.settle("N1", assigned([("A", 1)]))
  book.settle("N2", :cancelled(:desk))

  ending = each(assigned([("B", 1)]), Ending.cancelled(:holder))
  expect book.settle("N1", ending) fails :already_assigned
  expect book.settle("N2", ending) fails :already_cancelled
  expect book.settle("N3", ending) fails :unknown_notice
  expect book.record(each("N1", "N2"), 1) fails :id_in_use
}

test "a series' short interest has to fit in an Int" {
  most = Int.max_value()
  expect Book.new(Map.of_pairs([("A", most - 1), ("B", 1)])).remaining == most
  expect Book.new(Map.of_pairs([("A", most), ("B", 1)])) fails :too_much_interest
}
