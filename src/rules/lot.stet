// The random lot. Each unassigned short contract in a series is one ticket, and each notice, in
// order of arrival, draws a ticket for each of its contracts.
//
// Old journals are audited by drawing their lots again, so the same day has to keep giving the same
// draw in later releases.
pub module

import random
import sha256
import ./book { Book }
import ./day { Day, Event }
import ./terms { Contracts, Name, Refusal, Shares }
import ./urn { Urn }

// Returns the events that assign the published lot's pending notices, and then end the lot.
pub fn draw(day: Day) -> List<Event> fails Refusal {
  // A lot is drawn from its own seed and number, and only for its own notices.
  claim before generator(used_seed, number, notice_id) {
    number == day.seeds.size
      and day.seeds.get(number - 1) == used_seed
      and day.undrawn is some(in_lot)
      and in_lot.has(notice_id)
  }

  ids = day.undrawn else fail Refusal.no_lot
  seed = day.seeds.last() else panic("a lot has a seed")
  var events = List<Event>(), pools = Map<Name, Pool>()
  for id in ids {
    if not day.is_pending(id) { continue }  // It was cancelled.
    notice = day.entries[id].notice
    edit pool = pools.get_or_insert_by(notice.series, () => Pool.new(day.books[notice.series]))
    var rng = generator(seed, day.seeds.size, id)
    events.push(:assign(id, pool.draw(notice.contracts, edit rng)))
  }

  events.push(:end_lot)
  events
}

pub type Finding = no_draw | same | different

// Compares the events of one saved change with what the lot gives on the day just before them.
pub fn check_draw(day: Day, events: [Event]) -> Finding {
  if not events.any(event => event is :assign(_, _) | :end_lot) { return :no_draw }
  expected = draw(day) catch _ { return :different }  // No seed was published.
  if events == expected { :same } else { :different }
}

// Each notice has its own generator, so that nothing in another series can affect its draw. A name
// has no line breaks, so the three parts can't run together.
fn generator(seed: Name, lot: Int, id: Name) -> random.Rng {
  random.new(sha256.sha256("{seed}\n{lot}\n{id}").load_le64(0))
}

// A series' unassigned contracts. The accounts are sorted, so that the order of the rows in the
// positions file doesn't matter.
type Pool { accounts: List<Name>, urn: Urn }

fn Pool.new(book: Book) -> Pool {
  accounts = book.shorts.keys().sorted()
  Pool { urn: Urn.new(accounts.map(account => book.unassigned(account))), accounts }
}

fn Pool.draw(edit self, contracts: Contracts, edit rng: random.Rng) -> Shares {
  var drawn = Map<Int, Int>()
  for _ in 0..contracts { drawn.increment(@urn.remove(rng.below(@urn.tickets))) }

  var shares: Shares = Map()
  for owner, count in drawn { shares[@accounts[owner]] = count }
  shares
}
