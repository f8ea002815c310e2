// Why a lot never runs out of tickets.
part of lot

spec fn pending_among(book: Book, ids: [Name]) -> Int { ids.sum(id => book.pending.get(id) else 0) }

proof fn pending_has_room(book: Book, ids: [Name], at: Int) {
  require ids.all_distinct(id => id), 0 <= at < ids.size
  claim pending_among(book, ids[..at]) >= 0
  claim pending_among(book, ids[..at + 1]) <= book.pending.values().sum()

  part_of_sum(ids[..at + 1], book.pending.keys(), id => book.pending.get(id) else 0)
}

proof fn unassigned_covers_pending(book: Book, accounts: [Name]) {
  require is_permutation(accounts, book.shorts.keys())
  claim accounts.sum(account => book.unassigned(account)) >= book.pending.values().sum()

  part_of_sum(book.shorts.keys(), book.assigned.keys(), account => book.assigned_to(account))
  prove book.assigned.keys().sum(account => book.assigned_to(account))
    == book.assigned.values().sum()
  prove book.shorts.keys().sum(account => book.short_of(account)) == book.shorts.values().sum()
  permutation_sum(accounts, book.shorts.keys(), account => book.unassigned(account))
}

proof fn part_of_sum(some_names: [Name], all: [Name], amount: fn(Name) -> Int) {
  require some_names.all_distinct(name => name)
  require every name in all { amount(name) >= 0 }
  require every name in some_names { all.has(name) or amount(name) == 0 }
  claim some_names.sum(amount) <= all.sum(amount)

  last = some_names.last() else return
  rest = some_names[..some_names.size - 1]
  if all.find(last) is some(at) {
    sum_without(all, at, amount)
    part_of_sum(rest, all.without(at), amount)
  } else {
    part_of_sum(rest, all, amount)
  }
}
