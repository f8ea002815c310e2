// Why a lot never runs out of tickets, and why the day accepts what it draws.
part of lot

spec fn pending_among(book: Book, ids: [Name]) -> Int { ids.sum(id => book.pending.get(id) else 0) }

proof fn pending_has_room(book: Book, ids: [Name], at: Int) {
  require ids.all_distinct(id => id), 0 <= at < ids.size
  claim pending_among(book, ids[..at]) >= 0
  claim pending_among(book, ids[..at + 1]) <= book.pending.values().sum()

  part_of_sum(ids[..at + 1], book.pending.keys(), id => book.pending.get(id) else 0)
}

proof fn unassigned_covers_pending(book: Book, accounts: [Name]) {
  require is_permutation(accounts, book.shorts.keys())
  claim accounts.sum(account => book.unassigned(account)) >= book.pending.values().sum()

  part_of_sum(book.shorts.keys(), book.assigned.keys(), account => book.assigned_to(account))
  prove book.assigned.keys().sum(account => book.assigned_to(account))
    == book.assigned.values().sum()
  prove book.shorts.keys().sum(account => book.short_of(account)) == book.shorts.values().sum()
  permutation_sum(accounts, book.shorts.keys(), account => book.unassigned(account))
}

proof fn part_of_sum(some_names: [Name], all: [Name], amount: fn(Name) -> Int) {
  require some_names.all_distinct(name => name)
  require every name in all { amount(name) >= 0 }
  require every name in some_names { all.has(name) or amount(name) == 0 }
  claim some_names.sum(amount) <= all.sum(amount)

  last = some_names.last() else return
  rest = some_names[..some_names.size - 1]
  if all.find(last) is some(at) {
    sum_without(all, at, amount)
    part_of_sum(rest, all.without(at), amount)
  } else {
    part_of_sum(rest, all, amount)
  }
}

// `day` is what `before` becomes once these notices have ended.
spec fn has_assigned(day: Day, before: Day, ids: [Name]) -> Bool {
  day.undrawn == before.undrawn and day.seeds == before.seeds and every id: Name {
    day.entries.get(id) == before.entries.get(id)
      and day.is_pending(id) == (before.is_pending(id) and not ids.has(id))
  }
}

spec fn has_shared_out(day: Day, before: Day, events: [Event]) -> Bool {
  every series, was in before.books {
    day.books.get(series) is some(book) and every account: Name {
      book.unassigned(account) == was.unassigned(account) - drawn_from(was, account, events)
    }
  }
}

proof fn next_is_allowed(day: Day, before: Day, ids: [Name], events: [Event], at: Int) {
  require 0 <= at < ids.size < events.size, ids.all_distinct(id => id)
  require before.is_pending(ids[at]), before.entries.get(ids[at])?.lot == before.seeds.size
  require assigns_in_full(before, ids, events[..ids.size])
  require every _, was in before.books {
    every account: Name { drawn_from(was, account, events) <= was.unassigned(account) }
  }

  require has_assigned(day, before, ids[..at]), has_shared_out(day, before, events[..at])
  claim rulebook.allows_in_journal(day, events[at])

  prove day.is_pending(ids[at])

  spec was = before.books[before.entries[ids[at]].notice.series]
  prove every account: Name {
    drawn_from(was, account, events[..at]) + rulebook.share_in(events[at], was, account)
      <= was.unassigned(account)
  } by {
    drawn_so_far(was, account, events, at)
  }
}

proof fn drawn_so_far(book: Book, account: Name, events: [Event], at: Int) {
  require 0 <= at < events.size
  claim drawn_from(book, account, events[..at + 1])
    == drawn_from(book, account, events[..at]) + rulebook.share_in(events[at], book, account)
  claim drawn_from(book, account, events[..at + 1]) <= drawn_from(book, account, events)

  sum_join(events[..at + 1], events[at + 1..], event => rulebook.share_in(event, book, account))
}

proof fn shares_add_up(earlier: Day, day: Day, before: Day, events: [Event], at: Int) {
  require 0 <= at < events.size, has_shared_out(earlier, before, events[..at])
  require events[at] is :assign(id, _)
    and earlier.is_pending(id)
    and before.is_pending(id)
    and earlier.entries.get(id) == before.entries.get(id)
  require rulebook.totals_follow(earlier, events[at], day),
    rulebook.positions_follow(earlier, events[at], day)
  claim has_shared_out(day, before, events[..at + 1])

  prove every series, was in before.books {
    every account: Name {
      day.books[series].unassigned(account)
        == was.unassigned(account) - drawn_from(was, account, events[..at + 1])
    }
  } by {
    drawn_so_far(was, account, events, at)
    prove rulebook.share_in(events[at], was, account)
      == rulebook.share_in(events[at], earlier.books[series], account)
    prove day.books[series].short_of(account) == earlier.books[series].short_of(account)
  }
}
