// Why the holders' totals keep up with their notices.
part of day

// If no other notice is cancelled or restored, each total changes by this one's part alone.
proof fn one_notice_changes(
  entries: Map<Name, Entry>,
  before: Map<Name, Book>,
  after: Map<Name, Book>,
  id: Name,
) {
  require every other, entry in entries {
    other == id
      or rulebook.is_cancelled(before, entry.notice.series, other)
        == rulebook.is_cancelled(after, entry.notice.series, other)
  }

  claim every series: Name {
    every holder: Name? {
      total_without(entries, before, id, series, holder)
        == total_without(entries, after, id, series, holder)
    }
  } by {
    one_total_changes(entries, before, after, id, series, holder)
  }
}

// A total, less the part that this notice has in it.
spec fn total_without(
  entries: Map<Name, Entry>,
  books: Map<Name, Book>,
  id: Name,
  series: Name,
  holder: Name?,
) -> Int {
  rulebook.live_total(entries.entry_list(), books, series, holder)
    - if entries.get(id) is some(entry) {
      rulebook.live_part(books, id, entry.notice, series, holder)
    } else {
      0
    }
}

proof fn one_total_changes(
  entries: Map<Name, Entry>,
  before: Map<Name, Book>,
  after: Map<Name, Book>,
  id: Name,
  series: Name,
  holder: Name?,
) {
  require every other, entry in entries {
    other == id
      or rulebook.is_cancelled(before, entry.notice.series, other)
        == rulebook.is_cancelled(after, entry.notice.series, other)
  }

  claim total_without(entries, before, id, series, holder)
    == total_without(entries, after, id, series, holder)

  all = entries.entry_list()
  if all.find_where(entry => entry.key == id) is some(at) {
    sum_differs_at(
      all,
      at,
      entry => rulebook.live_part(before, entry.key, entry.value.notice, series, holder),
      entry => rulebook.live_part(after, entry.key, entry.value.notice, series, holder),
    )
  } else {
    sum_same(
      all,
      entry => rulebook.live_part(before, entry.key, entry.value.notice, series, holder),
      entry => rulebook.live_part(after, entry.key, entry.value.notice, series, holder),
    )
  }
}

// If only this notice's entry differs, each total changes by its part alone.
proof fn one_size_changes(
  was: Map<Name, Entry>,
  now: Map<Name, Entry>,
  before: Map<Name, Book>,
  after: Map<Name, Book>,
  id: Name,
) {
  require was.keys() == now.keys()
  require every other, entry in was { other == id or now.get(other) == entry }
  require every other, entry in was {
    rulebook.is_cancelled(before, entry.notice.series, other)
      == rulebook.is_cancelled(after, entry.notice.series, other)
  }

  claim every series: Name {
    every holder: Name? {
      total_without(was, before, id, series, holder)
        == total_without(now, after, id, series, holder)
    }
  } by {
    one_total_changes(was, before, after, id, series, holder)
    one_entry_changes(was, now, after, id, series, holder)
  }
}

proof fn one_entry_changes(
  was: Map<Name, Entry>,
  now: Map<Name, Entry>,
  books: Map<Name, Book>,
  id: Name,
  series: Name,
  holder: Name?,
) {
  require was.keys() == now.keys()
  require every other, entry in was { other == id or now.get(other) == entry }
  claim total_without(was, books, id, series, holder)
    == total_without(now, books, id, series, holder)

  (first, second) = (was.entry_list(), now.entry_list())
  if first.find_where(entry => entry.key == id) is some(at) {
    prove first.without(at) == second.without(at)
    sum_without(
      first,
      at,
      entry => rulebook.live_part(books, entry.key, entry.value.notice, series, holder),
    )
    sum_without(
      second,
      at,
      entry => rulebook.live_part(books, entry.key, entry.value.notice, series, holder),
    )
  } else {
    prove first == second
  }
}

// `holders` is these longs, with all of the day's notices counted but those in `rest`.
spec fn has_counted(
  holders: Holders,
  longs: Longs,
  day: Day,
  rest: [MapEntry<Name, Entry>],
) -> Bool {
  rulebook.has_longs(holders, longs)
    and (every series, listed in longs {
      holders.unexercised_in(series)
        == listed.values().sum()
          - rulebook.live_total(day.entries.entry_list(), day.books, series, none)
          + rulebook.live_total(rest, day.books, series, none)
    })
    and every series: Name {
      every holder: Name {
        (holders.get(series, holder)?.declined else 0) == 0
          and holders.exercised_by(series, holder)
              + rulebook.live_total(rest, day.books, series, holder)
            == rulebook.exercised(day, series, holder)
      }
    }
}

// `after` is `before` with new notices of these ids, and no other change but to its expiry.
spec fn has_added(before: Day, ids: [Name], after: Day) -> Bool {
  opaque

  after.phase == before.phase
    and after.seeds == before.seeds
    and after.undrawn == before.undrawn
    and after.waiting == before.waiting + ids
    and rulebook.keeps_terms(before.holders, after.holders)
    and (every series: Name { after.books.has(series) == before.books.has(series) })
    and (every series, was in before.books {
      after.books.get(series) is some(book)
        and continues(was, book)
        and identical(book.assigned, was.assigned)
    })
    and every id: Name {
      if ids.has(id) {
        not before.entries.has(id) and after.is_pending(id)
      } else {
        after.entries.get(id) == before.entries.get(id)
          and after.is_pending(id) == before.is_pending(id)
      }
    }
}

proof fn one_more_added(first: Day, ids: [Name], earlier: Day, id: Name, day: Day) {
  require has_added(first, ids, earlier), has_added(earlier, [id], day)
  claim has_added(first, ids + [id], day)
}

// An automatic notice is never refused, since a series is short at least as much as it's long.
proof fn due_fits(before: Day, day: Day, quotes: Quotes, all_due: [Due], at: Int) {
  require 0 <= at < all_due.size

  spec due = all_due[at]

  require before.books.has(due.series) == day.books.has(due.series),
    rulebook.keeps_terms(before.holders, day.holders)
  require every series, _ in quotes { before.books.has(series) }
  require all_due.sum(item => item.contracts_of(due.series, due.holder))
    == rulebook.due_at_expiry(before, quotes, due.series, due.holder)
  require rulebook.exercised(day, due.series, due.holder)
    == rulebook.exercised(before, due.series, due.holder)
      + all_due[..at].sum(item => item.contracts_of(due.series, due.holder))

  claim day.books.get(due.series) is some(book) and due.contracts <= book.remaining
  claim day.holders is some(holders)
    and rulebook.exercised(day, due.series, due.holder) + due.contracts
      <= holders.long_of(due.series, due.holder)

  sum_join(all_due[..at + 1], all_due[at + 1..], item => item.contracts_of(due.series, due.holder))
  prove all_due[..at].sum(item => item.contracts_of(due.series, due.holder)) + due.contracts
    <= rulebook.due_at_expiry(before, quotes, due.series, due.holder)
  prove day.holders is some(now)
    and due.contracts
      <= now.long_of(due.series, due.holder) - now.exercised_by(due.series, due.holder)
  prove day.holders is some(now) and due.contracts <= now.unexercised_in(due.series)
}
