// The holders' side of the day: what each is long, and how much of it they've exercised or
// declined.
pub module

import ./terms { Contracts, Held, Longs, Name, Notice, Quote, Quotes, Refusal }

// `declined` is the instruction as it was given, so with `exercised` it may be more than `long`.
pub data Holding { long: Held, exercised: Held = 0, declined: Held = 0 }

pub type Holders {
  pub readonly by_series: Map<Name, Map<Name, Holding>>,  // and then by holder
}

pub fn Holders.new(longs: Longs) -> Holders {
  var by_series = Map<Name, Map<Name, Holding>>()
  for series, listed in longs {
    var holdings = Map<Name, Holding>()
    for holder, long in listed { holdings[holder] = Holding { long } }
    by_series[series] = holdings
  }

  Holders { by_series }
}

// Returns none if the longs don't list this holder in this series.
pub fn Holders.get(self, series: Name, holder: Name) -> Holding? {
  (try @by_series.get(series)).get(holder)
}

// Whether these are the longs that were loaded, in any order.
pub fn Holders.has_longs(self, longs: Longs) -> Bool {
  longs.size == @by_series.size and longs.all((series, listed) => {
    @by_series.get(series) is some(holdings)
      and listed.size == holdings.size
      and listed.all((holder, long) => holdings.get(holder)?.long == long)
  })
}

// Counts a notice against its holder, who is long 0 wherever they aren't listed.
pub fn Holders.exercise(edit self, notice: Notice) fails Refusal {
  edit holdings = @by_series.get(notice.series) else fail Refusal.exceeds_unexercised(0)
  edit holding = holdings.get(notice.holder) else fail Refusal.exceeds_unexercised(0)
  unexercised = holding.long - holding.exercised
  if notice.contracts > unexercised { fail Refusal.exceeds_unexercised(unexercised) }
  holding.exercised += notice.contracts
}

// Gives a cancelled notice's contracts back to its holder.
pub fn Holders.release(edit self, notice: Notice) {
  @by_series[notice.series][notice.holder].exercised -= notice.contracts
}

// Replaces the holder's earlier instruction.
pub fn Holders.decline(edit self, series: Name, holder: Name, contracts: Held) fails Refusal {
  edit holdings = @by_series.get(series) else fail Refusal.unknown_holder
  edit holding = holdings.get(holder) else fail Refusal.unknown_holder
  if contracts > holding.long { fail Refusal.exceeds_long(holding.long) }
  holding.declined = contracts
}

pub data Due { series: Name, holder: Name, contracts: Contracts }

// What expiry exercises, by series and then holder. The journal saves only the quotes, so the same
// day has to keep giving the same list in later releases.
pub fn Holders.due(self, quotes: Quotes) -> List<Due> {
  var due = List<Due>()
  for series in quotes.keys().sorted() {
    if not is_in_the_money(quotes[series]) { continue }
    holdings = @by_series.get(series) else continue
    for holder in holdings.keys().sorted() {
      holding = holdings[holder]
      contracts = holding.long - holding.exercised - holding.declined
      if contracts > 0 { due.push(Due { series, holder, contracts }) }
    }
  }

  due
}

fn is_in_the_money(quote: Quote) -> Bool {
  match quote.kind {
    :call => quote.price - quote.strike >= 0.01
    :put => quote.strike - quote.price >= 0.01
  }
}
