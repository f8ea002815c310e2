// A clearing day. It changes only by events, so replaying them rebuilds it exactly.
pub module

part proofs/exercised

import ./book { Book, continues }
import ./holders { Due, Holders }
import ./proofs/keys { same_keys }
import ./rulebook
import ./terms {
  Canceller, Contracts, Ending, Held, Longs, Name, Notice, Positions, Quotes, Refusal, Shares,
}

pub type Event =
  | open(Positions)
  | record(Notice)
  | cancel(id: Name, Canceller)
  | publish(seed: Name)  // takes the waiting notices into a new lot
  | assign(id: Name, Shares)
  | end_lot
  | cut_off
  | close
  | load_longs(Longs)
  | decline(series: Name, holder: Name, contracts: Held)
  | expire(Quotes)                         // records the automatic notices too
  | amend(id: Name, contracts: Contracts)  // the new size, and not the difference

// Where an event comes from. The rules differ only in `publish` and `amend`, where a command is
// refused what earlier releases allowed, and their journals still have to replay.
pub type Origin = command | journal

pub type Phase = not_open | open | past_cutoff | closed

// Lots count from 1. A notice belongs to the first one that's published after it's recorded.
pub data Entry { notice: Notice, lot: Int }

// What the day expired with, and the ids of the notices that this made, in order.
pub data Expiry { quotes: Quotes, notices: List<Name> }

pub type Day {
  pub readonly phase: Phase = :not_open,
  pub readonly books: Map<Name, Book> = Map(),     // by series
  pub readonly entries: Map<Name, Entry> = Map(),  // by notice, in order of arrival
  pub readonly seeds: List<Name> = [],             // one for each lot
  pub readonly waiting: List<Name> = [],           // the notices that came after the last seed
  pub readonly undrawn: List<Name>? = none,        // the last lot's notices, until it's drawn
  pub readonly holders: Holders? = none,           // once longs are loaded
  pub readonly expiry: Expiry? = none,
}
  claim if @phase is :not_open { @books.is_empty() and @entries.is_empty() }
  // Each notice is in its series' book for its full size, and no book has any other.
  claim every id, entry in @entries {
    @books.get(entry.notice.series) is some(book) and book.size_of(id) == entry.notice.contracts
  }
  claim every series, book in @books {
    every id: Name {
      if book.has(id) { @entries.get(id)?.notice.series == series }
    }
  }
  // Each notice is in exactly one lot: the next, the one that's published, or one that's drawn.
  claim every _, entry in @entries { 1 <= entry.lot <= @seeds.size + 1 }
  claim every id: Name {
    @waiting.has(id) == (@entries.get(id)?.lot == @seeds.size + 1)
  }
  claim if @undrawn is some(ids) {
    not @seeds.is_empty()
      and every id: Name { ids.has(id) == (@entries.get(id)?.lot == @seeds.size) }
  }
  claim @waiting.all_distinct(id => id)
  claim if @undrawn is some(ids) { ids.all_distinct(id => id) }
  // No lot passes over a notice, and none is assigned before its lot's seed is published.
  claim every id, entry in @entries {
    if @is_pending(id) {
      entry.lot > @seeds.size or (entry.lot == @seeds.size and @undrawn is not none)
    }
  }
  claim every id, entry in @entries {
    if @ending_of(id) is some(:assigned(_)) { entry.lot <= @seeds.size }
  }
  claim if @phase is :not_open | :closed { @undrawn is none }
  // By the end of the day, every notice is assigned or cancelled.
  claim if @phase is :closed {
    every _, book in @books { book.pending.is_empty() }
  }
  // No holder has exercised more than they're long, and their totals are never out of date.
  claim if @holders is some(holders) {
    every series: Name {
      every holder: Name {
        rulebook.live_total(@entries.entry_list(), @books, series, holder)
            == holders.exercised_by(series, holder)
          and holders.exercised_by(series, holder) <= holders.long_of(series, holder)
      }
    }
  }
  // There's always enough short interest for all that the holders could still exercise.
  claim every series, book in @books {
    book.remaining
      == book.shorts.values().sum()
        - rulebook.live_total(@entries.entry_list(), @books, series, none)
  }
  claim if @holders is some(holders) {
    @phase is not :not_open
      and every series, book in @books { holders.unexercised_in(series) <= book.remaining }
  }
  // No notice is forgotten. Only its size can change, while it's pending and before the cutoff.
  claim every method {
    every id, was in old @entries {
      @entries.get(id) is some(now)
        and rulebook.same_but_for_size(was, now)
        and (now == was or (old @phase is :open and (old self).is_pending(id) and @is_pending(id)))
    }
  }
  // No ending or position is changed, and a closed day stays closed.
  claim every method {
    every series, before in old @books {
      @books.get(series) is some(after) and continues(before, after)
    }
  }
  claim every method {
    if old @phase is :closed { @phase is :closed }
  }
  // The cutoff can't be undone.
  claim every method {
    if old @phase is :past_cutoff { @phase is :past_cutoff | :closed }
  }
  // A seed that has been published can't be swapped for another.
  claim every method {
    every index, seed in old @seeds { @seeds.get(index) == seed }
  }
  // A day expires at most once.
  claim every method {
    if old @expiry is not none { identical(@expiry, old @expiry) }
  }
  // A refusal changes nothing.
  claim every method {
    if fails { identical(self, old self) }
  }

pub fn Day.new() -> Day { Day {} }

pub fn Day.apply(edit self, take event: Event, origin: Origin = :command) fails Refusal {
  claim succeeds == rulebook.allows(old self, old event, origin)
  claim if succeeds { rulebook.follows(old self, old event, self) }

  match take event {
    :open(positions) => @open(positions)
    :record(notice) => @record(notice)
    :cancel(id, canceller) => @cancel(id, canceller)
    :publish(seed) => @publish(seed, origin)
    :assign(id, shares) => @assign(id, shares)
    :end_lot => @end_lot()
    :cut_off => @cut_off()
    :close => @close()
    :load_longs(longs) => @load_longs(longs)
    :decline(series, holder, contracts) => @decline(series, holder, contracts)
    :expire(quotes) => @expire(quotes)
    :amend(id, contracts) => @amend(id, contracts, origin)
  }
}

// Returns none if the notice is pending or unknown.
pub fn Day.ending_of(self, id: Name) -> read Ending? {
  claim (result is not none) == (@entries.has(id) and not @is_pending(id))
  claim every _, book in @books {
    if book.settled.get(id) is some(notice) {
      result is some(ending) and identical(ending, notice.ending)
    }
  }

  entry = try @entries.get(id)
  (try @books[entry.notice.series].settled.get(id)).ending
}

pub fn Day.is_pending(self, id: Name) -> Bool {
  claim result == any _, book in @books { book.pending.has(id) }

  @entries.get(id) is some(entry) and @books[entry.notice.series].pending.has(id)
}

pub fn Day.is_drawn(self, lot: Int) -> Bool {
  claim result == (1 <= lot <= @seeds.size - if @undrawn is none { 0 } else { 1 })

  1 <= lot < @seeds.size or (1 <= lot == @seeds.size and @undrawn is none)
}

// Whether the day already shows what this event asks for. After a crash, the desk can't tell
// whether a command was saved, so it has to be able to ask again.
pub fn Day.is_repeat(self, event: Event) -> Bool {
  claim result == rulebook.is_done(self, event)

  // Nothing that the day would accept is dropped as a repeat.
  claim if result { not rulebook.allows_in_journal(self, event) }

  if event is :open(positions) {
    proof same_keys(@books, positions)
  }

  match event {
    :open(positions) => @phase is not :not_open
      and positions.size == @books.size
      and @books.all((series, book) => positions.get(series) == book.shorts)
    // A cancelled notice isn't a repeat, or its holder would think that it was exercised again.
    :record(notice) => @entries.get(notice.id)?.notice == notice and not @is_cancelled(notice.id)
    :cancel(id, _) => @is_cancelled(id)
    :publish(seed) => @undrawn is not none and @seeds.last() == seed
    :assign(_, _) | :end_lot => false
    :cut_off => @phase is :past_cutoff | :closed
    :close => @phase is :closed
    :load_longs(longs) => @holders is some(holders) and holders.has_longs(longs)
    :decline(series, holder, contracts) =>
      @holders is some(holders) and holders.get(series, holder)?.declined == contracts
    :expire(quotes) => @expiry is some(expiry) and expiry.quotes == quotes
    :amend(id, contracts) =>
      @entries.get(id)?.notice.contracts == contracts and not @is_cancelled(id)
  }
}

fn Day.is_cancelled(self, id: Name) -> Bool { @ending_of(id) is some(:cancelled(_)) }

fn Day.open(edit self, take positions: Positions) {
  claim succeeds == rulebook.allows_in_journal(old self, :open(old positions))
  claim if succeeds { rulebook.follows(old self, :open(old positions), self) }

  if @phase is not :not_open { fail Refusal.already_open }
  var books = Map<Name, Book>()
  for series, shorts in positions { books[series] = Book.new(shorts) }
  @books = books
  @phase = :open
}

fn Day.record(edit self, take notice: Notice) {
  claim succeeds == rulebook.allows_in_journal(old self, :record(old notice))
  claim if succeeds { rulebook.follows(old self, :record(old notice), self) }

  @check_before_cutoff()
  @enter(notice)
}

// Adds a notice, whether a holder sent it or expiry made it.
fn Day.enter(edit self, take notice: Notice) {
  proved require @phase is :open | :past_cutoff
  claim succeeds == rulebook.has_room(old self, old notice)
  claim identical(@expiry, old @expiry)
  claim if succeeds {
    has_added(old self, [old notice.id], self) and @entries.get(old notice.id)?.notice == old notice
  }

  claim if succeeds {
    every series: Name {
      every holder: Name {
        rulebook.exercised(self, series, holder)
          == rulebook.exercised(old self, series, holder)
            + if old notice.series == series and old notice.holder == holder {
              old notice.contracts
            } else {
              0
            }
      }
    }
  }

  if @entries.has(notice.id) { fail Refusal.id_in_use }
  edit book = @books.get(notice.series) else fail Refusal.unknown_series_in_notice
  book.check_room(notice.contracts)  // A notice that fits neither limit is refused for this one.
  if edit @holders is some(holders) { holders.exercise(notice) }
  book.record(notice.id, notice.contracts)
  proof one_notice_changes(@entries, old @books, @books, notice.id)
  @waiting.push(notice.id)
  @entries[notice.id] = Entry { notice, lot: @seeds.size + 1 }
}

fn Day.amend(edit self, id: Name, contracts: Contracts, origin: Origin) {
  claim succeeds == rulebook.allows(old self, :amend(id, contracts), origin)
  claim if succeeds { rulebook.follows(old self, :amend(id, contracts), self) }

  // No other notice changes its size, its ending or its place in the order of arrival.
  claim @entries.keys() == (old @entries).keys()
  claim every other: Name {
    if other != id {
      @entries.get(other) == (old @entries).get(other)
        and identical(@ending_of(other), (old self).ending_of(other))
    }
  }

  @check_before_cutoff()
  edit entry = @entries.get(id) else fail Refusal.unknown_notice
  edit book = @books[entry.notice.series]
  if origin is :command and book.pending.has(id) and entry.lot <= @seeds.size {
    fail Refusal.lot_published
  }

  book.check_can_amend(id, contracts)  // This comes first, so that a refusal changes nothing.
  if edit @holders is some(holders) { holders.amend(entry.notice, contracts) }
  book.amend(id, contracts)
  entry.notice.contracts = contracts
  spec was = (old @entries)[id].notice
  prove every series, now in @books {
    (old @books).get(series) is some(had)
      and now.remaining
        == had.remaining - if series == was.series { contracts - was.contracts } else { 0 }
  }

  prove every other: Name { @is_pending(other) == (old self).is_pending(other) }
  proof one_size_changes(old @entries, @entries, old @books, @books, id)
}

fn Day.cancel(edit self, id: Name, canceller: Canceller) {
  claim succeeds == rulebook.allows_in_journal(old self, :cancel(id, canceller))
  claim if succeeds { rulebook.follows(old self, :cancel(id, canceller), self) }
  claim if succeeds and canceller is :holder { @phase is :open }

  match canceller {
    :holder => @check_before_cutoff()
    :desk => @check_under_way()
  }

  entry = @entries.get(id) else fail Refusal.unknown_notice
  @books[entry.notice.series].settle(id, :cancelled(canceller))
  proof one_notice_changes(@entries, old @books, @books, id)
  if edit @holders is some(holders) { holders.release(entry.notice) }
}

fn Day.publish(edit self, take seed: Name, origin: Origin) {
  claim succeeds == rulebook.allows(old self, :publish(old seed), origin)
  claim if succeeds { rulebook.follows(old self, :publish(old seed), self) }

  @check_under_way()
  if @undrawn is not none { fail Refusal.must_draw_first }
  if not @waiting.any(id => @is_pending(id)) { fail Refusal.nothing_waiting }
  if origin is :command and @seeds.find(seed) is some(index) { fail Refusal.seed_in_use(index + 1) }
  @seeds.push(seed)
  @undrawn = replace(edit @waiting, [])
}

fn Day.assign(edit self, id: Name, take shares: Shares) {
  claim succeeds == rulebook.allows_in_journal(old self, :assign(id, old shares))
  claim if succeeds { rulebook.follows(old self, :assign(id, old shares), self) }

  // A notice is assigned only under a seed that has been published.
  claim if succeeds {
    @entries.get(id) is some(entry) and entry.lot == (old @seeds).size
  }

  if @undrawn is none { fail Refusal.no_lot }
  entry = @entries.get(id) else fail Refusal.unknown_notice
  if entry.lot != @seeds.size { fail Refusal.not_in_lot }
  @books[entry.notice.series].settle(id, :assigned(shares))
  proof one_notice_changes(@entries, old @books, @books, id)
}

fn Day.end_lot(edit self) {
  claim succeeds == rulebook.allows_in_journal(old self, :end_lot)
  claim if succeeds { rulebook.follows(old self, :end_lot, self) }

  ids = @undrawn else fail Refusal.no_lot
  if ids.any(id => @is_pending(id)) { fail Refusal.notices_pending }
  @undrawn = none
}

fn Day.cut_off(edit self) {
  claim succeeds == rulebook.allows_in_journal(old self, :cut_off)
  claim if succeeds { rulebook.follows(old self, :cut_off, self) }

  @check_before_cutoff()
  @phase = :past_cutoff
}

fn Day.close(edit self) {
  claim succeeds == rulebook.allows_in_journal(old self, :close)
  claim if succeeds { rulebook.follows(old self, :close, self) }

  @check_under_way()
  if @undrawn is not none { fail Refusal.must_draw_first }
  prove every _, book in @books {
    book.pending.is_empty() or @is_pending(book.pending.keys()[0])
  }

  if @books.any((_, book) => not book.pending.is_empty()) { fail Refusal.notices_pending }
  @phase = :closed
}

fn Day.load_longs(edit self, longs: Longs) {
  claim succeeds == rulebook.allows_in_journal(old self, :load_longs(longs))
  claim if succeeds { rulebook.follows(old self, :load_longs(longs), self) }

  @check_before_cutoff()
  if @holders is not none { fail Refusal.other_longs }
  @check_in_positions(longs.keys())
  for series, listed in longs {
    if listed.values().sum(long => i128(long)) > @books[series].shorts.values().sum() {
      fail Refusal.longs_exceed_interest(series)
    }
  }

  @holders = @count_exercised(longs)
}

// Counts the notices that came before the longs against them.
fn Day.count_exercised(self, longs: Longs) -> Holders {
  claim succeeds == every series: Name {
    every holder: Name {
      rulebook.exercised(self, series, holder)
        <= (rulebook.listed_long(longs, series, holder) else 0)
    }
  }

  claim if succeeds { has_counted(result, longs, self, []) }

  var holders = Holders.new(longs)
  for id, entry in @entries {
    invariant has_counted(holders, longs, self, _rest.entry_list())

    spec rest = _rest.entry_list()
    prove @is_cancelled(id) == rulebook.is_cancelled(@books, entry.notice.series, id)
    if @is_cancelled(id) { continue }
    notice = entry.notice
    prove rulebook.live_part(@books, id, notice, notice.series, notice.holder) == notice.contracts
    prove notice.contracts <= rulebook.live_total(rest, @books, notice.series, notice.holder)
    prove holders.exercised_by(notice.series, notice.holder) + notice.contracts
      <= rulebook.exercised(self, notice.series, notice.holder)
    prove holders.long_of(notice.series, notice.holder)
      == (rulebook.listed_long(longs, notice.series, notice.holder) else 0)
    holders.exercise(notice) catch _ { fail Refusal.already_over_long(notice.series) }
  }

  prove every series: Name {
    every holder: Name {
      rulebook.exercised(self, series, holder) == holders.exercised_by(series, holder)
        and holders.exercised_by(series, holder) <= holders.long_of(series, holder)
    }
  }

  holders
}

fn Day.decline(edit self, series: Name, holder: Name, contracts: Held) {
  claim succeeds == rulebook.allows_in_journal(old self, :decline(series, holder, contracts))
  claim if succeeds {
    rulebook.follows(old self, :decline(series, holder, contracts), self)
  }

  @check_before_cutoff()
  edit holders = @holders else fail Refusal.no_longs
  holders.decline(series, holder, contracts)
}

fn Day.expire(edit self, take quotes: Quotes) {
  claim succeeds == rulebook.allows_in_journal(old self, :expire(old quotes))
  claim if succeeds { rulebook.follows(old self, :expire(old quotes), self) }

  // Nobody is made to exercise at a loss, or to exercise what they declined.
  claim every series: Name {
    every holder: Name {
      if rulebook.exercised(self, series, holder) > rulebook.exercised(old self, series, holder) {
        (old quotes).get(series) is some(quote)
          and (if quote.kind is :call {
            quote.price > quote.strike
          } else {
            quote.price < quote.strike
          })
          and @holders is some(now)
          and now.get(series, holder) is some(holding)
          and rulebook.exercised(self, series, holder) + holding.declined <= holding.long
      }
    }
  }

  holders = @holders else fail Refusal.no_longs
  @check_under_way()
  if @phase is :open { fail Refusal.before_cutoff }
  @check_in_positions(quotes.keys())
  if @expiry is not none { fail Refusal.already_expired }

  all_due = holders.due(quotes)
  prove every series: Name {
    every holder: Name {
      holders.due_to(quotes, series, holder) == rulebook.due_at_expiry(self, quotes, series, holder)
    }
  }

  var notices = List<Name>(), number = 0
  for at, due in all_due {
    invariant @phase is :past_cutoff and @expiry is none and has_added(old self, notices, self)
    invariant every series: Name {
      every holder: Name {
        rulebook.exercised(self, series, holder)
          == rulebook.exercised(old self, series, holder)
            + all_due[..at].sum(item => item.contracts_of(series, holder))
      }
    }

    invariant every id in notices {
      @entries.get(id) is some(entry)
        and entry.notice.contracts
          == rulebook.due_at_expiry(old self, quotes, entry.notice.series, entry.notice.holder)
    }

    id = @next_automatic_id(edit number)
    proof due_fits(old self, self, quotes, all_due, at)
    spec earlier = self
    @enter(Notice { id, series: due.series, holder: due.holder, contracts: due.contracts })

    // This makes the proof much quicker.
    proof one_more_added(old self, notices, earlier, id, self)
    notices.push(id)
  }

  @expiry = Expiry { quotes, notices }
}

// Moves `number` on to that of the next id which the day hasn't used.
fn Day.next_automatic_id(self, edit number: Int) -> Name {
  claim not @entries.has(result)

  loop {
    number += 1
    id: Name = "auto-{number}"
    if not @entries.has(id) { return id }
  }
}

fn Day.check_in_positions(self, names: [Name]) {
  if names.first_where(series => not @books.has(series)) is some(series) {
    fail Refusal.unknown_series_in_file(series)
  }
}

fn Day.check_under_way(self) {
  match @phase {
    :not_open => fail Refusal.not_open
    :open | :past_cutoff => {}
    :closed => fail Refusal.closed
  }
}

fn Day.check_before_cutoff(self) {
  @check_under_way()
  if @phase is :past_cutoff { fail Refusal.past_cutoff }
}
