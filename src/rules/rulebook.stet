// The rules of SPEC.md and NOTES.md, in the words that `Day`'s claims use. None of this runs, and
// it's kept apart from the code that it judges, so that one slip can't change both.
pub module

import ./book { Book }
import ./day { Day, Entry, Event, Origin, Phase }
import ./holders { Holders, same_terms }
import ./terms { Longs, Name, Notice, Quotes, Shares }

pub spec fn allows(day: Day, event: Event, origin: Origin) -> Bool {
  match origin {
    :command => allows_in_command(day, event)
    :journal => allows_in_journal(day, event)
  }
}

// Exactly when a command's event has to be accepted, unless it's a repeat.
pub spec fn allows_in_command(day: Day, event: Event) -> Bool {
  allows_in_journal(day, event) and match event {
    :publish(seed) => not day.seeds.has(seed)
    :amend(id, _) => day.waiting.has(id)
    else => true
  }
}

// Exactly when a journal's event has to be accepted. Earlier releases let lots share a seed, and
// let a notice be amended in a published lot.
pub spec fn allows_in_journal(day: Day, event: Event) -> Bool {
  match event {
    :open(positions) => day.phase is :not_open
      and every _, shorts in positions { shorts.values().sum() <= Int.max_value() }
    :record(notice) => day.phase is :open and has_room(day, notice)
    :cancel(id, :holder) => day.phase is :open and day.is_pending(id)
    :cancel(id, :desk) => day.is_pending(id)
    :publish(_) => day.undrawn is none and has_pending(day)
    :assign(id, shares) => day.is_pending(id)
      and day.entries.get(id) is some(entry)
      and entry.lot <= day.seeds.size
      and day.books.get(entry.notice.series) is some(book)
      and fits(book, shares, entry.notice.contracts)
    :end_lot => day.undrawn is not none and every id, entry in day.entries {
      if day.is_pending(id) { entry.lot > day.seeds.size }
    }
    :cut_off => day.phase is :open
    :close => day.phase is :open | :past_cutoff and day.undrawn is none and not has_pending(day)
    :load_longs(longs) => day.phase is :open
      and day.holders is none
      and (every series, listed in longs {
        day.books.get(series) is some(book) and listed.values().sum() <= book.shorts.values().sum()
      })
      and every series: Name {
        every holder: Name {
          exercised(day, series, holder) <= (listed_long(longs, series, holder) else 0)
        }
      }
    :decline(series, holder, contracts) => day.phase is :open
      and day.holders is some(holders)
      and holders.get(series, holder) is some(holding)
      and contracts <= holding.long
      and contracts != holding.declined  // That would be a repeat, which is never saved.
    :expire(quotes) => day.phase is :past_cutoff
      and day.holders is not none
      and day.expiry is none
      and every series, _ in quotes { day.books.has(series) }
    :amend(id, contracts) => day.phase is :open
      and day.is_pending(id)
      and day.entries.get(id) is some(entry)
      and contracts != entry.notice.contracts  // That would be a repeat too.
      and can_exercise(
        day,
        entry.notice.series,
        entry.notice.holder,
        contracts - entry.notice.contracts,
      )
  }
}

// Whether a notice is new, and fits both its series and its holder.
pub spec fn has_room(day: Day, notice: Notice) -> Bool {
  not day.entries.has(notice.id)
    and can_exercise(day, notice.series, notice.holder, notice.contracts)
}

// Whether this many more contracts fit both the series and the holder.
spec fn can_exercise(day: Day, series: Name, holder: Name, more: Int) -> Bool {
  day.books.get(series) is some(book)
    and more <= interest_left(book)
    and if day.holders is some(holders) {
      exercised(day, series, holder) + more <= (holders.get(series, holder)?.long else 0)
    } else {
      true
    }
}

// The contracts of a holder's notices in a series that aren't cancelled.
pub spec fn exercised(day: Day, series: Name, holder: Name) -> Int {
  live_total(day.entries.entry_list(), day.books, series, holder)
}

// The same, where none stands for all holders. It takes a day's parts, so that a proof can use it
// halfway through a change.
pub spec fn live_total(
  entries: [MapEntry<Name, Entry>],
  books: Map<Name, Book>,
  series: Name,
  holder: Name?,
) -> Int {
  claim result >= 0

  entries.sum(entry => live_part(books, entry.key, entry.value.notice, series, holder))
}

pub spec fn live_part(
  books: Map<Name, Book>,
  id: Name,
  notice: Notice,
  series: Name,
  holder: Name?,
) -> Int {
  is_wanted = notice.series == series and (holder is none or holder == notice.holder)
  if is_wanted and not is_cancelled(books, series, id) { notice.contracts } else { 0 }
}

pub spec fn is_cancelled(books: Map<Name, Book>, series: Name, id: Name) -> Bool {
  books.get(series) is some(book)
    and book.settled.get(id) is some(notice)
    and notice.ending is :cancelled(_)
}

// What expiry has to exercise for a holder.
pub spec fn due_at_expiry(day: Day, quotes: Quotes, series: Name, holder: Name) -> Int {
  holders = day.holders else return 0
  holding = holders.get(series, holder) else return 0
  if not is_in_the_money(quotes, series) { return 0 }
  max(holding.long - exercised(day, series, holder) - holding.declined, 0)
}

pub spec fn listed_long(longs: Longs, series: Name, holder: Name) -> Int? {
  (try longs.get(series)).get(holder)
}

spec fn interest_left(book: Book) -> Int {
  book.shorts.values().sum() - book.assigned.values().sum() - book.pending.values().sum()
}

spec fn has_pending(day: Day) -> Bool {
  any id, _ in day.entries { day.is_pending(id) }
}

pub spec fn fits(book: Book, shares: Shares, contracts: Int) -> Bool {
  shares.values().sum() == contracts and every account, share in shares {
    (book.assigned.get(account) else 0) + share <= (book.shorts.get(account) else 0)
  }
}

// Whether the day shows all that a command asked for, so that it's true to tell the desk so. A
// lot's own events aren't asked for by name, and never count.
pub spec fn is_done(day: Day, event: Event) -> Bool {
  match event {
    :open(positions) => day.phase is not :not_open
      and every series: Name { day.books.get(series)?.shorts == positions.get(series) }
    :record(asked) => day.entries.get(asked.id) is some(entry)
      and entry.notice.id == asked.id
      and entry.notice.series == asked.series
      and entry.notice.holder == asked.holder
      and entry.notice.contracts == asked.contracts
      and (day.is_pending(asked.id) or day.ending_of(asked.id) is some(:assigned(_)))
    :cancel(id, _) => day.ending_of(id) is some(:cancelled(_))
    :publish(seed) => day.undrawn is not none and day.seeds.get(day.seeds.size - 1) == seed
    :assign(_, _) | :end_lot => false
    :cut_off => day.phase is not :not_open | :open
    :close => day.phase is :closed
    :load_longs(longs) => day.holders is some(holders) and has_longs(holders, longs)
    :decline(series, holder, contracts) => day.holders is some(holders)
      and holders.get(series, holder) is some(holding)
      and holding.declined == contracts
    :expire(quotes) => day.expiry is some(expiry)
      and every series: Name { expiry.quotes.get(series) == quotes.get(series) }
    :amend(id, contracts) => day.entries.get(id) is some(entry)
      and entry.notice.contracts == contracts
      and (day.is_pending(id) or day.ending_of(id) is some(:assigned(_)))
  }
}

pub spec fn has_longs(holders: Holders, longs: Longs) -> Bool {
  every series: Name {
    holders.by_series.has(series) == longs.has(series) and every holder: Name {
      holders.get(series, holder)?.long == listed_long(longs, series, holder)
    }
  }
}

// Whether the series expires, and is in the money. A price's units are ten-thousandths.
pub spec fn is_in_the_money(quotes: Quotes, series: Name) -> Bool {
  quotes.get(series) is some(quote) and match quote.kind {
    :call => quote.price.units >= quote.strike.units + 100
    :put => quote.price.units <= quote.strike.units - 100
  }
}

// Whether the day has an assignment list for this account and this lot, where none stands for all.
pub spec fn has_list(day: Day, account: Name?, lot: Int?) -> Bool {
  is_known = if account is some(name) {
    any _, book in day.books { book.shorts.has(name) }
  } else {
    true
  }

  lots_drawn = day.seeds.size - if day.undrawn is none { 0 } else { 1 }
  is_known and if lot is some(number) { 1 <= number <= lots_drawn } else { true }
}

// The rest say what an accepted event does to each part of the day, and that it does no more.

pub spec fn follows(before: Day, event: Event, after: Day) -> Bool {
  after.phase == phase_after(before, event)
    and positions_follow(before, event, after)
    and totals_follow(before, event, after)
    and lots_follow(before, event, after)
    and holders_follow(before, event, after)
    and expiry_follows(before, event, after)
    and every id: Name { notice_follows(before, event, after, id) }
}

pub spec fn phase_after(day: Day, event: Event) -> Phase {
  match event {
    :open(_) => :open
    :cut_off => :past_cutoff
    :close => :closed
    else => day.phase
  }
}

pub spec fn positions_follow(before: Day, event: Event, after: Day) -> Bool {
  every series: Name {
    after.books.get(series)?.shorts
      == if event is :open(positions) {
        positions.get(series)
      } else {
        before.books.get(series)?.shorts
      }
  }
}

pub spec fn totals_follow(before: Day, event: Event, after: Day) -> Bool {
  every series, was in before.books {
    after.books.get(series) is some(book) and every account: Name {
      book.assigned_to(account) == was.assigned_to(account) + share_in(event, was, account)
    }
  }
}

// The contracts that an event assigns to an account, in this book's series.
pub spec fn share_in(event: Event, book: Book, account: Name) -> Int {
  if event is :assign(id, shares) and book.pending.has(id) { shares.get(account) else 0 } else { 0 }
}

pub spec fn lots_follow(before: Day, event: Event, after: Day) -> Bool {
  match event {
    :publish(seed) => after.seeds == before.seeds + [seed] and after.undrawn == before.waiting
    :end_lot => after.seeds == before.seeds and after.undrawn is none
    :record(notice) => after.seeds == before.seeds
      and after.undrawn == before.undrawn
      and after.waiting == before.waiting + [notice.id]
    :expire(_) => after.seeds == before.seeds
      and after.undrawn == before.undrawn
      and after.expiry is some(expiry)
      and after.waiting == before.waiting + expiry.notices
    else => after.seeds == before.seeds
      and after.undrawn == before.undrawn
      and after.waiting == before.waiting
  }
}

// Only the notice that an event names is recorded, amended or ended, or those that expiry lists.
pub spec fn notice_follows(before: Day, event: Event, after: Day, id: Name) -> Bool {
  match event {
    :record(notice) if notice.id == id => after.entries.get(id)?.notice == notice
      and after.entries.get(id)?.lot == before.seeds.size + 1
      and after.is_pending(id)
    :amend(named, contracts) if named == id => before.entries.get(id) is some(was)
      and after.entries.get(id) is some(now)
      and same_but_for_size(was, now)
      and now.notice.contracts == contracts
      and after.is_pending(id)
    :cancel(named, canceller) if named == id =>
      after.ending_of(id) is some(:cancelled(by_whom)) and by_whom == canceller
    :assign(named, shares) if named == id =>
      after.ending_of(id) is some(:assigned(kept)) and identical(kept, shares)
    :expire(_) if after.expiry is some(expiry) and expiry.notices.has(id) =>
      not before.entries.has(id) and after.is_pending(id)
    else => after.entries.get(id) == before.entries.get(id)
      and after.is_pending(id) == before.is_pending(id)
  }
}

pub spec fn same_but_for_size(was: Entry, now: Entry) -> Bool {
  now.lot == was.lot and Notice { ..now.notice, contracts: was.notice.contracts } == was.notice
}

// Only loading the longs sets them, with nothing declined, and only an instruction changes one.
pub spec fn holders_follow(before: Day, event: Event, after: Day) -> Bool {
  match event {
    :load_longs(longs) => after.holders is some(now)
      and has_longs(now, longs)
      and every series: Name {
        every holder: Name { (now.get(series, holder)?.declined else 0) == 0 }
      }
    :decline(series, holder, contracts) => before.holders is some(was)
      and after.holders is some(now)
      and has_declined(was, now, series, holder, contracts)
    else => keeps_terms(before.holders, after.holders)
  }
}

pub spec fn keeps_terms(before: Holders?, after: Holders?) -> Bool {
  if before is some(was) { after is some(now) and same_terms(was, now) } else { after is none }
}

// Expiry exercises what's due to each holder, all in one notice, and nothing else.
pub spec fn expiry_follows(before: Day, event: Event, after: Day) -> Bool {
  :expire(quotes) = event else return identical(after.expiry, before.expiry)
  after.expiry is some(expiry)
    and identical(expiry.quotes, quotes)
    and (every series: Name {
      every holder: Name {
        exercised(after, series, holder)
          == exercised(before, series, holder) + due_at_expiry(before, quotes, series, holder)
      }
    })
    and every id in expiry.notices {
      after.entries.get(id) is some(entry)
        and entry.notice.contracts
          == due_at_expiry(before, quotes, entry.notice.series, entry.notice.holder)
    }
}

// One holder's instruction is replaced, and nothing else changes.
pub spec fn has_declined(
  before: Holders,
  after: Holders,
  series: Name,
  holder: Name,
  contracts: Int,
) -> Bool {
  every name: Name {
    after.by_series.has(name) == before.by_series.has(name) and every other: Name {
      (was, now) = (before.get(name, other), after.get(name, other))
      now?.long == was?.long
        and now?.exercised == was?.exercised
        and if name == series and other == holder {
          now?.declined == contracts
        } else {
          now?.declined == was?.declined
        }
    }
  }
}
