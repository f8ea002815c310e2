// Words what the command prints. Lists are CSV, with names exactly as they were given.
import cli
import csv
import rules/day { Day, Entry }
import rules/rulebook
import rules/terms { Name, Refusal }

fn new_table(columns: [Text]) -> csv.Writer {
  var writer = csv.Writer.for_programs(',', line_ending: :lf)
  writer.write_row(columns)
  writer
}

pub data Receipt { id: Name, refusal: Refusal? = none }

pub fn receipts(all: [Receipt]) -> Text {
  var writer = new_table(["notice", "result", "reason"])
  for receipt in all {
    match receipt.refusal {
      some(refusal) => writer.write_row([receipt.id, "refused", explain(refusal)])
      none => writer.write_row([receipt.id, "recorded", ""])
    }
  }

  writer.take_text()
}

pub data Filter {
  account: Name? = none,  // only this account's
  lot: Int? = none,       // only this lot's
}

pub Filter is cli.Cli

data Assignment { account: Str, series: Str, entry: read Entry, contracts: Int }

// The rows are sorted by account and then by series, and after that keep the notices' order.
pub fn assignments(day: Day, filter: Filter) -> Text fails Refusal {
  // There's a list exactly when what was asked for exists, so an empty one means nothing assigned.
  claim succeeds == rulebook.has_list(day, filter.account, filter.lot)

  if filter.account is some(wanted) and not day.books.any((_, book) => book.shorts.has(wanted)) {
    fail Refusal.unknown_account
  }

  if filter.lot is some(lot) {
    if not 1 <= lot <= day.seeds.size { fail Refusal.no_lot }
    if not day.is_drawn(lot) { fail Refusal.no_list_before_draw }
  }

  var rows = List<Assignment>()
  for id, entry in day.entries {
    if filter.lot is some(lot) and entry.lot != lot { continue }
    some(:assigned(shares)) = day.ending_of(id) else continue
    for account, contracts in shares {
      if filter.account is some(wanted) and account != wanted { continue }
      rows.push(Assignment { account, series: entry.notice.series, entry, contracts })
    }
  }

  rows.sort_by(row => (row.account, row.series))
  var writer = new_table(["account", "series", "notice", "lot", "contracts"])
  for row in rows {
    entry = row.entry
    writer.write_row([row.account, row.series, entry.notice.id, "{entry.lot}", "{row.contracts}"])
  }

  writer.take_text()
}

pub fn status(day: Day) -> Text {
  phase = match day.phase {
    :not_open => "not open"
    :open => "open"
    :past_cutoff => "past its cutoff"
    :closed => "closed"
  }

  pending = day.entries.count((id, _) => day.is_pending(id))
  var text = "the day is {phase}, with {pending} of {day.entries.size.with_noun("notice", "notices")} pending\n"
  for index, seed in day.seeds {
    text.add(
      "lot {index + 1} is {if day.is_drawn(index + 1) { "drawn" } else { "published" }}, with seed {seed}\n"
    )
  }

  text
}

const notice_columns: List<Text> = ["notice", "series", "holder", "contracts", "state"]

pub fn notices(day: Day) -> Text {
  var writer = new_table(notice_columns)
  for _, entry in day.entries { write_notice(edit writer, day, entry) }
  writer.take_text()
}

// The notices that expiry made, as they now stand.
pub fn automatic_notices(day: Day) -> Text {
  expiry = day.expiry else panic("the day has expired")
  var writer = new_table(notice_columns)
  for id in expiry.notices { write_notice(edit writer, day, day.entries[id]) }
  writer.take_text()
}

fn write_notice(edit writer: csv.Writer, day: Day, entry: Entry) {
  notice = entry.notice
  writer.write_row([
    notice.id,
    notice.series,
    notice.holder,
    "{notice.contracts}",
    state(day, entry),
  ])
}

fn state(day: Day, entry: Entry) -> Text {
  match day.ending_of(entry.notice.id) {
    some(:assigned(_)) => "assigned in lot {entry.lot}"
    some(:cancelled(:holder)) => "cancelled by holder"
    some(:cancelled(:desk)) => "cancelled by desk"
    none => if entry.lot <= day.seeds.size { "pending in lot {entry.lot}" } else { "waiting" }
  }
}

pub fn series(day: Day) -> Text {
  var writer = new_table(["series", "short_interest", "assigned", "pending", "remaining"])
  for name in day.books.keys().sorted() {
    book = day.books[name]
    writer.write_row([
      name,
      "{book.shorts.values().sum()}",
      "{book.assigned.values().sum()}",
      "{book.pending.values().sum()}",
      "{book.remaining}",
    ])
  }

  writer.take_text()
}

pub fn holders(day: Day) -> Text fails Refusal {
  loaded = day.holders else fail Refusal.no_longs
  var writer = new_table(["series", "holder", "long", "exercised", "declined"])
  for name in loaded.by_series.keys().sorted() {
    holdings = loaded.by_series[name]
    for holder in holdings.keys().sorted() {
      holding = holdings[holder]
      writer.write_row([
        name,
        holder,
        "{holding.long}",
        "{holding.exercised}",
        "{holding.declined}",
      ])
    }
  }

  writer.take_text()
}

pub table explain(refusal: Refusal) -> Text {
  :not_open                           => "no day has been opened in this folder"
  :before_cutoff                      => "the cutoff hasn't passed yet"
  :past_cutoff                        => "the cutoff has passed"
  :closed                             => "the day is closed"
  :already_open                       => "this folder's day was opened with other positions"
  :too_much_interest                  => "a series' short interest adds up to more than {Int.max_value()}"
  :id_in_use                          => "an earlier notice has that id"
  :unknown_series_in_notice           => "the series isn't among the day's positions"
  :exceeds_remaining(left)            => "the notice exceeds the series' remaining short interest of {left}"
  :exceeds_unexercised(left)          => "the notice exceeds the holder's unexercised long position of {left}"
  :unknown_notice                     => "there's no notice with that id"
  :already_assigned                   => "the notice has been assigned"
  :already_cancelled                  => "the notice has been cancelled"
  :lot_published                      => "the notice's lot has been published"
  :increase_exceeds_remaining(left)   => "the increase exceeds the series' remaining short interest of {left}"
  :increase_exceeds_unexercised(left) => "the increase exceeds the holder's unexercised long position of {left}"
  :must_draw_first                    => "the published lot has to be drawn first"
  :nothing_waiting                    => "no notices are waiting for a lot"
  :seed_in_use(lot)                   => "lot {lot} already has that seed"
  :notices_pending                    => "some notices are neither assigned nor cancelled"
  :no_lot                             => "that lot hasn't been published"
  :no_list_before_draw                => "that lot hasn't been drawn"
  :unknown_account                    => "the account isn't among the day's positions"
  :no_longs                           => "no long positions have been loaded"
  :other_longs                        => "other long positions have already been loaded"
  :unknown_series_in_file(name)       => "the series {name} isn't among the day's positions"
  :longs_exceed_interest(name)        => "the long positions in {name} add up to more than its opening short interest"
  :already_over_long(name)            => "a holder has already exercised more of {name} than they're long"
  :unknown_holder                     => "the long positions don't list that holder in that series"
  :exceeds_long(long)                 => "the instruction exceeds the holder's long position of {long}"
  :already_expired                    => "the day has already expired with other values"
  :same_size                          => "the notice already has that size"
  :already_declined                   => "the holder already declines that many"
  :not_in_lot                         => "the notice isn't in the published lot"
  :shares_dont_fit                    => "the assignments don't match the notice or the accounts' short interest"
}
