// The holders' side of the day: what each is long, and how much of it they've exercised or
// declined.
pub module

import ./proofs/keys { same_keys }
import ./rulebook
import ./terms { Contracts, Held, Longs, Name, Notice, Quote, Quotes, Refusal }

// `declined` is the instruction as it was given, so with `exercised` it may be more than `long`.
pub data Holding { long: Held, exercised: Held = 0, declined: Held = 0 }

pub type Holders {
  pub readonly by_series: Map<Name, Map<Name, Holding>>,  // and then by holder
}
  claim every _, holdings in @by_series {
    every _, holding in holdings { holding.exercised <= holding.long }
  }

// What a series' holders could still exercise between them.
pub spec fn Holders.unexercised_in(self, series: Name) -> Int {
  holdings = @by_series.get(series) else return 0
  holdings.values().sum(holding => holding.long - holding.exercised)
}

// A holder is long 0 wherever they aren't listed.
pub spec fn Holders.long_of(self, series: Name, holder: Name) -> Int {
  @get(series, holder)?.long else 0
}

pub spec fn Holders.exercised_by(self, series: Name, holder: Name) -> Int {
  @get(series, holder)?.exercised else 0
}

// The two have the same longs and the same instructions.
pub spec fn same_terms(before: Holders, after: Holders) -> Bool {
  every series: Name {
    after.by_series.has(series) == before.by_series.has(series) and every holder: Name {
      after.get(series, holder)?.long == before.get(series, holder)?.long
        and after.get(series, holder)?.declined == before.get(series, holder)?.declined
    }
  }
}

// Only this notice's holder has exercised more, and by this much.
spec fn has_moved(before: Holders, after: Holders, notice: Notice, by_contracts: Int) -> Bool {
  same_terms(before, after) and every series: Name {
    moved = if series == notice.series { by_contracts } else { 0 }
    after.unexercised_in(series) == before.unexercised_in(series) - moved and every holder: Name {
      after.exercised_by(series, holder)
        == before.exercised_by(series, holder) + if holder == notice.holder { moved } else { 0 }
    }
  }
}

pub fn Holders.new(longs: Longs) -> Holders {
  claim rulebook.has_longs(result, longs)
  claim every series: Name {
    every holder: Name {
      if result.get(series, holder) is some(holding) {
        holding.exercised == 0 and holding.declined == 0
      }
    }
  }

  claim every series, listed in longs { result.unexercised_in(series) == listed.values().sum() }

  var by_series = Map<Name, Map<Name, Holding>>()
  for series, listed in longs {
    invariant every name: Name {
      if longs.get(name) is some(done) and not _rest.has(name) {
        by_series.get(name) is some(holdings) and is_new(holdings, done)
      } else {
        not by_series.has(name)
      }
    }

    by_series[series] = new_holdings(listed)
  }

  Holders { by_series }
}

spec fn is_new(holdings: Map<Name, Holding>, listed: Map<Name, Held>) -> Bool {
  (every holder: Name { holdings.get(holder)?.long == listed.get(holder) })
    and (every _, holding in holdings { holding.exercised == 0 and holding.declined == 0 })
    and holdings.values().sum(holding => holding.long - holding.exercised) == listed.values().sum()
}

fn new_holdings(listed: Map<Name, Held>) -> Map<Name, Holding> {
  claim is_new(result, listed)

  var holdings = Map<Name, Holding>()
  for holder, long in listed { holdings[holder] = Holding { long } }
  holdings
}

// Returns none if the longs don't list this holder in this series.
pub fn Holders.get(self, series: Name, holder: Name) -> Holding? {
  (try @by_series.get(series)).get(holder)
}

// Whether these are the longs that were loaded, in any order.
pub fn Holders.has_longs(self, longs: Longs) -> Bool {
  claim result == rulebook.has_longs(self, longs)

  proof same_keys(longs, @by_series)
  prove every series, listed in longs {
    if @by_series.get(series) is some(holdings) {
      every holder: Name {
        @get(series, holder)?.long == holdings.get(holder)?.long
          and rulebook.listed_long(longs, series, holder) == listed.get(holder)
      }
    }
  }

  longs.size == @by_series.size
    and longs.all(
      (series, listed) => @by_series.get(series) is some(holdings) and has_listed(holdings, listed)
    )
}

fn has_listed(holdings: Map<Name, Holding>, listed: Map<Name, Held>) -> Bool {
  claim result == every holder: Name { holdings.get(holder)?.long == listed.get(holder) }

  proof same_keys(listed, holdings)
  listed.size == holdings.size and listed.all((holder, long) => holdings.get(holder)?.long == long)
}

// Counts a notice against its holder, who is long 0 wherever they aren't listed.
pub fn Holders.exercise(edit self, notice: Notice) fails Refusal {
  claim succeeds
    == old (@exercised_by(notice.series, notice.holder) + notice.contracts
      <= @long_of(notice.series, notice.holder))
  claim if succeeds {
    has_moved(old self, self, notice, notice.contracts)
  } else {
    identical(self, old self)
  }

  edit holdings = @by_series.get(notice.series) else fail Refusal.exceeds_unexercised(0)
  edit holding = holdings.get(notice.holder) else fail Refusal.exceeds_unexercised(0)
  unexercised = holding.long - holding.exercised
  if notice.contracts > unexercised { fail Refusal.exceeds_unexercised(unexercised) }
  holding.exercised += notice.contracts
}

// Gives a cancelled notice's contracts back to its holder.
pub fn Holders.release(edit self, notice: Notice) {
  proved require notice.contracts <= @exercised_by(notice.series, notice.holder)
  claim has_moved(old self, self, notice, -notice.contracts)

  @by_series[notice.series][notice.holder].exercised -= notice.contracts
}

// Counts a notice that's already counted at a new size instead.
pub fn Holders.amend(edit self, notice: Notice, contracts: Contracts) fails Refusal {
  proved require notice.contracts <= @exercised_by(notice.series, notice.holder)
  claim succeeds
    == old (@exercised_by(notice.series, notice.holder) + contracts - notice.contracts
      <= @long_of(notice.series, notice.holder))
  claim if succeeds {
    has_moved(old self, self, notice, contracts - notice.contracts)
  } else {
    identical(self, old self)
  }

  edit holding = @by_series[notice.series][notice.holder]
  increase = contracts - notice.contracts
  unexercised = holding.long - holding.exercised
  if increase > unexercised { fail Refusal.increase_exceeds_unexercised(unexercised) }
  holding.exercised += increase
}

// Replaces the holder's earlier instruction.
pub fn Holders.decline(edit self, series: Name, holder: Name, contracts: Held) fails Refusal {
  claim succeeds
    == old (@get(series, holder) is some(had)
      and contracts <= had.long
      and contracts != had.declined)
  claim if succeeds {
    rulebook.has_declined(old self, self, series, holder, contracts)
  } else {
    identical(self, old self)
  }

  claim every name: Name { @unexercised_in(name) == (old self).unexercised_in(name) }

  edit holdings = @by_series.get(series) else fail Refusal.unknown_holder
  edit holding = holdings.get(holder) else fail Refusal.unknown_holder
  if contracts > holding.long { fail Refusal.exceeds_long(holding.long) }
  if contracts == holding.declined { fail Refusal.already_declined }
  holding.declined = contracts
}

pub data Due { series: Name, holder: Name, contracts: Contracts }

pub spec fn Due.contracts_of(self, series: Name, holder: Name) -> Int {
  if @series == series and @holder == holder { @contracts } else { 0 }
}

pub spec fn Holders.due_to(self, quotes: Quotes, series: Name, holder: Name) -> Int {
  holding = @get(series, holder) else return 0
  if not rulebook.is_in_the_money(quotes, series) { return 0 }
  max(holding.long - holding.exercised - holding.declined, 0)
}

// What expiry exercises, by series and then holder. The journal saves only the quotes, so the same
// day has to keep giving the same list in later releases.
pub fn Holders.due(self, quotes: Quotes) -> List<Due> {
  claim every item in result { item.contracts == @due_to(quotes, item.series, item.holder) }
  claim every series: Name {
    every holder: Name {
      result.sum(item => item.contracts_of(series, holder)) == @due_to(quotes, series, holder)
    }
  }

  var due = List<Due>()
  names = quotes.keys().sorted()
  for at, series in names {
    invariant every item in due { item.contracts == @due_to(quotes, item.series, item.holder) }
    invariant every name: Name {
      every holder: Name {
        due.sum(item => item.contracts_of(name, holder))
          == if names[..at].has(name) { @due_to(quotes, name, holder) } else { 0 }
      }
    }

    if not is_in_the_money(quotes[series]) { continue }
    holdings = @by_series.get(series) else continue
    listed = holdings.keys().sorted()
    for place, holder in listed {
      invariant every item in due { item.contracts == @due_to(quotes, item.series, item.holder) }
      invariant every name: Name {
        every other: Name {
          due.sum(item => item.contracts_of(name, other))
            == if names[..at].has(name) or (name == series and listed[..place].has(other)) {
              @due_to(quotes, name, other)
            } else {
              0
            }
        }
      }

      holding = holdings[holder]
      contracts = holding.long - holding.exercised - holding.declined
      if contracts > 0 { due.push(Due { series, holder, contracts }) }
    }
  }

  due
}

fn is_in_the_money(quote: Quote) -> Bool {
  match quote.kind {
    :call => quote.price - quote.strike >= 0.01
    :put => quote.strike - quote.price >= 0.01
  }
}
