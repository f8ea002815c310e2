// The rules of SPEC.md and NOTES.md, in the words that `Day`'s claims use. None of this runs, and
// it's kept apart from the code that it judges, so that one slip can't change both.
import ./book { Book }
import ./day { Day, Entry, Event }
import ./terms { Name, Shares }

// Exactly when an event has to be accepted.
pub spec fn allows(day: Day, event: Event) -> Bool {
  match event {
    :open(positions) => day.phase is :not_open
      and every _, shorts in positions { shorts.values().sum() <= Int.max_value() }
    :record(notice) => day.phase is :open
      and not day.entries.has(notice.id)
      and day.books.get(notice.series) is some(book)
      and notice.contracts <= interest_left(book)
    :cancel(id, :holder) => day.phase is :open and day.is_pending(id)
    :cancel(id, :desk) => day.is_pending(id)
    :publish(_) => day.undrawn is none and has_pending(day)
    :assign(id, shares) => day.is_pending(id)
      and day.entries.get(id) is some(entry)
      and entry.lot <= day.seeds.size
      and day.books.get(entry.notice.series) is some(book)
      and fits(book, shares, entry.notice.contracts)
    :end_lot => day.undrawn is not none and every id, entry in day.entries {
      if day.is_pending(id) { entry.lot > day.seeds.size }
    }
    :cut_off => day.phase is :open
    :close => day.phase is :open | :past_cutoff and day.undrawn is none and not has_pending(day)
  }
}

spec fn interest_left(book: Book) -> Int {
  book.shorts.values().sum() - book.assigned.values().sum() - book.pending.values().sum()
}

spec fn has_pending(day: Day) -> Bool {
  any id, _ in day.entries { day.is_pending(id) }
}

spec fn fits(book: Book, shares: Shares, contracts: Int) -> Bool {
  shares.values().sum() == contracts and every account, share in shares {
    (book.assigned.get(account) else 0) + share <= (book.shorts.get(account) else 0)
  }
}
