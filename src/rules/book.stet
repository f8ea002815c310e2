// One series' accounts: who is short, which notices are pending, and how the others ended.
pub module

import ./rulebook
import ./terms { Canceller, Contracts, Ending, Name, Refusal, Shares, Shorts }

pub data Settled { contracts: Contracts, ending: Ending }

pub type Book {
  pub readonly shorts: Shorts,                         // as at the start of the day
  pub readonly assigned: Map<Name, Int> = Map(),       // by account
  pub readonly pending: Map<Name, Contracts> = Map(),  // by notice
  pub readonly settled: Map<Name, Settled> = Map(),    // by notice
  // The short interest that's neither assigned nor set aside for a pending notice.
  pub readonly remaining: Int,
}
  // No account is assigned more than it was short, counting its share of every notice.
  claim every account: Name { 0 <= @assigned_to(account) <= @short_of(account) }
  claim every account: Name {
    @assigned_to(account) == @settled.values().sum(notice => share_of(notice, account))
  }
  // A notice is assigned in full or not at all, and isn't pending once it has ended.
  claim every _, notice in @settled { is_whole(notice) }
  claim every id, _ in @pending { not @settled.has(id) }
  // The accounts' assignments add up to what was exercised and not cancelled.
  claim @assigned.values().sum() == @settled.values().sum(notice => exercised(notice))
  // There's always enough short interest for all the pending notices.
  claim @remaining == @shorts.values().sum() - @assigned.values().sum() - @pending.values().sum()
  claim @remaining >= 0
  claim every method { continues(old self, self) }

spec fn share_of(notice: Settled, account: Name) -> Int {
  if notice.ending is :assigned(shares) { shares.get(account) else 0 } else { 0 }
}

spec fn is_whole(notice: Settled) -> Bool {
  if notice.ending is :assigned(shares) { shares.values().sum() == notice.contracts } else { true }
}

spec fn exercised(notice: Settled) -> Int {
  if notice.ending is :cancelled(_) { 0 } else { notice.contracts }
}

// The start-of-day positions never change, and nor does the way that a notice ended.
pub spec fn continues(before: Book, after: Book) -> Bool {
  identical(after.shorts, before.shorts) and every id, notice in before.settled {
    after.settled.has(id) and identical(after.settled[id], notice)
  }
}

pub fn Book.new(take shorts: Shorts) -> Book fails Refusal {
  claim succeeds == ((old shorts).values().sum() <= Int.max_value())
  claim if succeeds {
    identical(result.shorts, old shorts) and result.pending.is_empty() and result.settled.is_empty()
  }

  remaining = Int.of(shorts.values().sum(count => i128(count))) else fail Refusal.too_much_interest
  Book { shorts, remaining }
}

pub fn Book.short_of(self, account: Name) -> Int { @shorts.get(account) else 0 }
pub fn Book.assigned_to(self, account: Name) -> Int { @assigned.get(account) else 0 }
pub fn Book.unassigned(self, account: Name) -> Int { @short_of(account) - @assigned_to(account) }
pub fn Book.has(self, id: Name) -> Bool { @pending.has(id) or @settled.has(id) }

pub spec fn Book.size_of(self, id: Name) -> Contracts? {
  @pending.get(id) else @settled.get(id)?.contracts
}

// Sets short interest aside for a new notice.
pub fn Book.record(edit self, id: Name, contracts: Contracts) fails Refusal {
  claim succeeds == (not (old self).has(id) and contracts <= old @remaining)
  claim if succeeds { @pending.get(id) == contracts }
  claim if fails { identical(self, old self) }

  if @has(id) { fail Refusal.id_in_use }
  @check_room(contracts)
  @pending[id] = contracts
  @remaining -= contracts
}

pub fn Book.check_room(self, contracts: Contracts) fails Refusal {
  if contracts > @remaining { fail Refusal.exceeds_remaining(@remaining) }
}

// Sets aside more short interest for a pending notice, or less.
pub fn Book.amend(edit self, id: Name, contracts: Contracts) fails Refusal {
  claim succeeds
    == old (@pending.get(id) is some(had) and contracts != had and contracts - had <= @remaining)
  claim if succeeds { @pending.get(id) == contracts }
  claim if fails { identical(self, old self) }

  @check_can_amend(id, contracts)
  @remaining -= contracts - @pending[id]
  @pending[id] = contracts
}

pub fn Book.check_can_amend(self, id: Name, contracts: Contracts) fails Refusal {
  had = @pending.get(id) else fail @why_not_pending(id)
  if contracts == had { fail Refusal.same_size }
  if contracts - had > @remaining { fail Refusal.increase_exceeds_remaining(@remaining) }
}

// Ends a pending notice. The lot only proposes its shares, which are checked here.
pub fn Book.settle(edit self, id: Name, take ending: Ending) fails Refusal {
  claim succeeds
    == old (@pending.get(id) is some(size)
      and if ending is :assigned(shares) { rulebook.fits(self, shares, size) } else { true })
  claim if succeeds {
    @settled.get(id) is some(notice)
      and (old @pending).get(id) == notice.contracts
      and identical(notice.ending, old ending)
  }

  claim if fails { identical(self, old self) }

  contracts = @pending.get(id) else fail @why_not_pending(id)
  if ending is :assigned(shares) and not @can_assign(shares, contracts) {
    fail Refusal.shares_dont_fit
  }

  taken = @take_notice(id)
  match take ending {
    :assigned(shares) => @assign(take taken, shares)
    :cancelled(canceller) => @cancel(take taken, canceller)
  }
}

pub fn Book.why_not_pending(self, id: Name) -> Refusal {
  notice = @settled.get(id) else return :unknown_notice
  match notice.ending {
    :assigned(_) => :already_assigned
    :cancelled(_) => :already_cancelled
  }
}

fn Book.can_assign(self, shares: Shares, contracts: Contracts) -> Bool {
  shares.values().sum(share => i128(share)) == contracts
    and shares.all((account, share) => share <= @unassigned(account))
}

// A notice that has been taken for assignment. It's the only way out of `pending`, and has to be
// handed to `assign` or `cancel`, so no path can lose a notice.
unique type Claim { id: Name, contracts: Contracts } must finish

fn Book.take_notice(edit self, id: Name) -> Claim {
  contracts = @pending.swap_remove(id) else panic("only a pending notice is taken")
  @remaining += contracts
  Claim { id, contracts }
}

fn Book.assign(edit self, take taken: Claim, take shares: Shares) {
  proved require not @has(taken.id), taken.contracts <= @remaining
  proved require @can_assign(shares, taken.contracts)

  Claim { id, contracts } = take taken
  add_shares(edit @assigned, shares)
  @remaining -= contracts
  @settled[id] = Settled { contracts, ending: :assigned(shares) }
}

fn Book.cancel(edit self, take taken: Claim, canceller: Canceller) {
  proved require not @has(taken.id)

  Claim { id, contracts } = take taken
  @settled[id] = Settled { contracts, ending: :cancelled(canceller) }
}

fn add_shares(edit totals: Map<Name, Int>, shares: Shares) {
  claim totals.values().sum() == (old totals).values().sum() + shares.values().sum()
  claim every account: Name {
    (totals.get(account) else 0)
      == ((old totals).get(account) else 0) + (shares.get(account) else 0)
  }

  for account, share in shares { totals.get_or_insert(account, 0) += share }
}
