// The random lot. Each unassigned short contract in a series is one ticket, and each notice, in
// order of arrival, draws a ticket for each of its contracts.
//
// Old journals are audited by drawing their lots again, so the same day has to keep giving the same
// draw in later releases.
pub module

part proofs/shares

import random
import sha256
import ./book { Book }
import ./day { Day, Event }
import ./rulebook
import ./terms { Contracts, Name, Refusal, Shares }
import ./urn { Urn }

// Returns the events that assign the published lot's pending notices, and then end the lot.
pub fn draw(day: Day) -> List<Event> fails Refusal {
  // A lot is drawn from its own seed and number, and only for its own notices.
  claim before generator(used_seed, number, notice_id) {
    number == day.seeds.size
      and day.seeds.get(number - 1) == used_seed
      and day.undrawn is some(in_lot)
      and in_lot.has(notice_id)
  }

  // Each of the lot's pending notices is assigned in full, and no account gets more than it has
  // left.
  claim succeeds == (day.undrawn is not none)
  claim if succeeds and day.undrawn is some(in_lot) {
    result.last() is some(:end_lot)
      and assigns_in_full(day, in_lot.filter(id => day.is_pending(id)), result[..result.size - 1])
  }

  claim if succeeds {
    every _, book in day.books {
      every account: Name {
        drawn_from(book, account, result) <= book.unassigned(account)
      }
    }
  }

  ids = day.undrawn else fail Refusal.no_lot
  seed = day.seeds.last() else panic("a lot has a seed")
  var events = List<Event>(), pools = Map<Name, Pool>()
  for at, id in ids {
    invariant assigns_in_full(day, ids[..at].filter(earlier => day.is_pending(earlier)), events)
    invariant every series, book in day.books {
      every account: Name {
        book.unassigned(account) - drawn_from(book, account, events)
          == if pools.get(series) is some(pool) {
            pool.tickets_of(account)
          } else {
            book.unassigned(account)
          }
      }
    }

    invariant every series, book in day.books {
      if pools.get(series) is some(pool) {
        pool.urn.tickets >= book.pending.values().sum() - pending_among(book, ids[..at])
      }
    }

    if not day.is_pending(id) { continue }  // It was cancelled.
    notice = day.entries[id].notice
    proof pending_has_room(day.books[notice.series], ids, at)
    edit pool = pools.get_or_insert_by(notice.series, () => Pool.new(day.books[notice.series]))
    var rng = generator(seed, day.seeds.size, id)
    events.push(:assign(id, pool.draw(notice.contracts, edit rng)))
  }

  events.push(:end_lot)
  events
}

// The events assign these notices, in this order, and each for all of its contracts.
spec fn assigns_in_full(day: Day, ids: [Name], events: [Event]) -> Bool {
  events.size == ids.size and every at, event in events {
    event is :assign(id, shares)
      and id == ids[at]
      and day.entries.get(id) is some(entry)
      and shares.values().sum() == entry.notice.contracts
  }
}

// The contracts that these events assign to an account, in this book's series.
spec fn drawn_from(book: Book, account: Name, events: [Event]) -> Int {
  events.sum(event => rulebook.share_in(event, book, account))
}

// The day accepts every event that `draw` gives for its published lot, and the lot then ends.
// Nothing calls this. It's here for its claim, which needs calls that edit the day.
pub fn accepts_its_draw(before: Day) -> Bool {
  require before.undrawn is not none
  claim result

  events = draw(before) catch _ { return false }
  spec ids = (before.undrawn else []).filter(id => before.is_pending(id))
  var day = copy before
  for at in 0..events.size - 1 {
    invariant has_assigned(day, before, ids[..at])
    invariant has_shared_out(day, before, events[..at])

    spec earlier = day
    proof next_is_allowed(day, before, ids, events, at)
    day.apply(copy events[at]) catch _ { return false }
    proof shares_add_up(earlier, day, before, events, at)
  }

  day.apply(copy events[events.size - 1]) catch _ { return false }
  day.is_drawn(day.seeds.size)
}

pub type Finding = no_draw | same | different

// Compares the events of one saved change with what the lot gives on the day just before them.
pub fn check_draw(day: Day, events: [Event]) -> Finding {
  // No assignment gets past the audit, unless it's part of just what the lot gives.
  claim (result is :no_draw) == every event in events { event is not :assign(_, _) | :end_lot }
  claim if draw(day) returns drawn { (result is :same) == (events == drawn) }
  claim if day.undrawn is none { result is not :same }

  if not events.any(event => event is :assign(_, _) | :end_lot) { return :no_draw }
  expected = draw(day) catch _ { return :different }  // No seed was published.
  if events == expected { :same } else { :different }
}

// Each notice has its own generator, so that nothing in another series can affect its draw. A name
// has no line breaks, so the three parts can't run together.
fn generator(seed: Name, lot: Int, id: Name) -> random.Rng {
  random.new(sha256.sha256("{seed}\n{lot}\n{id}").load_le64(0))
}

// A series' unassigned contracts. The accounts are sorted, so that the order of the rows in the
// positions file doesn't matter.
type Pool { accounts: List<Name>, urn: Urn }
  claim @accounts.size == @urn.held.size and @accounts.all_distinct(account => account)

spec fn Pool.tickets_of(self, account: Name) -> Int {
  claim result >= 0

  if @accounts.find(account) is some(owner) { @urn.held.get(owner) else 0 } else { 0 }
}

fn Pool.new(book: Book) -> Pool {
  claim every account: Name { result.tickets_of(account) == book.unassigned(account) }
  claim result.urn.tickets >= book.pending.values().sum()

  accounts = book.shorts.keys().sorted()
  proof unassigned_covers_pending(book, accounts)
  Pool { urn: Urn.new(accounts.map(account => book.unassigned(account))), accounts }
}

fn Pool.draw(edit self, contracts: Contracts, edit rng: random.Rng) -> Shares {
  proved require contracts <= @urn.tickets
  claim result.values().sum() == contracts and @urn.tickets == old @urn.tickets - contracts
  claim every account: Name {
    @tickets_of(account) == (old self).tickets_of(account) - (result.get(account) else 0)
  }

  var drawn = Map<Int, Int>()
  for taken in 0..contracts {
    invariant drawn.values().sum() == taken and @urn.tickets == old @urn.tickets - taken
    invariant @urn.held.size == @accounts.size
    invariant every owner, count in drawn { 0 <= owner < @accounts.size and 1 <= count <= taken }
    invariant every owner, count in @urn.held {
      count == (old @urn.held)[owner] - (drawn.get(owner) else 0)
    }

    drawn.increment(@urn.remove(rng.below(@urn.tickets)))
  }

  var shares: Shares = Map()
  for owner, count in drawn {
    invariant shares.values().sum() + _rest.entry_list().sum(entry => entry.value) == contracts
    invariant every account, _ in shares { @accounts.has(account) }
    invariant every at, account in @accounts {
      (shares.get(account) else 0) == if _rest.has(at) { 0 } else { drawn.get(at) else 0 }
    }

    shares[@accounts[owner]] = count
  }

  shares
}
