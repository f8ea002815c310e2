// The words that the rules, the journal and the command share.
pub module

import unicode

// What an account, a series, a holder, a notice or a seed is called. Names are compared exactly, so
// one can't have a stray space at either end that would make it a second name.
pub type Name = Text
  where is_name(it), "can't be empty, begin or end with a space, or have control characters"

pub fn is_name(text: Str) -> Bool {
  not text.is_empty()
    and unicode.trim(text).size == text.size
    and not text.chars.any(char => char.is_unsafe_to_print())
}

pub type Contracts = Int where it >= 1, "has to be at least 1"
pub type ShortInterest = Int where it >= 0, "can't be negative"
pub type Held = Int where it >= 0, "can't be negative"  // a long position, or a part of one

// The contracts that each account is short in one series.
pub type Shorts = Map<Name, ShortInterest>

// The contracts of one notice that fell to each account.
pub type Shares = Map<Name, Contracts>

// The day's open short interest, by series.
pub type Positions = Map<Name, Shorts>

// The contracts that each holder is long, by series and then by holder.
pub type Longs = Map<Name, Map<Name, Held>>

pub data Notice { id: Name, series: Name, holder: Name, contracts: Contracts }

pub type Money = Decimal(4)
pub type Price = Money where 0 <= it < 1_000_000_000
pub type Kind = call | put

// An expiring series, and its underlying's closing price.
pub data Quote { kind: Kind, strike: Price, price: Price }

// The series that expire today.
pub type Quotes = Map<Name, Quote>

pub type Canceller = holder | desk

// How a notice ended.
pub type Ending = assigned(Shares) | cancelled(Canceller)

// Why a change wasn't made, or a list wasn't given. `reports.explain` has the words for each.
pub type Refusal =
  // The day isn't at the right stage.
  | not_open
  | before_cutoff
  | past_cutoff
  | closed
  // Opening the day.
  | already_open
  | too_much_interest
  // Recording a notice.
  | id_in_use
  | unknown_series_in_notice
  | exceeds_remaining(remaining: Int)
  | exceeds_unexercised(unexercised: Int)
  // Withdrawing, cancelling or amending a notice.
  | unknown_notice
  | already_assigned
  | already_cancelled
  // Only amending one.
  | lot_published
  | increase_exceeds_remaining(remaining: Int)
  | increase_exceeds_unexercised(unexercised: Int)
  // Publishing a seed, or closing the day.
  | must_draw_first
  | nothing_waiting
  | seed_in_use(lot: Int)
  | notices_pending
  // Drawing a lot, or listing assignments.
  | no_lot
  | no_list_before_draw
  | unknown_account
  // Loading longs, declining and expiry.
  | no_longs
  | other_longs
  | unknown_series_in_file(series: Name)
  | longs_exceed_interest(series: Name)
  | already_over_long(series: Name)
  | unknown_holder
  | exceeds_long(long: Int)
  | already_expired
  // No user sees these two, since a command that asks for what's already so succeeds as a repeat.
  | same_size
  | already_declined
  // Nor these, since a draw always fits. In a journal, any refusal is reported as damage.
  | not_in_lot
  | shares_dont_fit

expect is_name("XYZ   270115C00050000") and is_name("Zoë")
expect not is_name(each("", " A1", "A1 ", "A1\u{a0}", "A\n1", "A\u{1b}[0m"))
expect not is_name(each("A\u{7f}1", "A\u{9b}1", "A\u{202e}1"))
