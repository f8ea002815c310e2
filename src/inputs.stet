// Reads the CSV files that the desk is given.
import csv
import io
import rules/terms {
  Contracts, Held, Kind, Longs, Money, Name, Notice, Positions, Price, Quote, Quotes, ShortInterest,
}

pub data BadInput { message: Text }

data PositionRow { series: Name, account: Name, contracts: ShortInterest }
data LongRow { series: Name, holder: Name, contracts: Held }
data NoticeRow { notice: Name, series: Name, holder: Name, contracts: Contracts }
data QuoteRow { series: Name, kind: Kind, strike: PriceText, price: PriceText }

PositionRow is csv.Csv
LongRow is csv.Csv
NoticeRow is csv.Csv
QuoteRow is csv.Csv { kind as "type" }

// A Decimal's own reader would take more, such as a sign.
type PriceText = Text
  where is_price(it), "has to be one to nine digits, then optionally a point and one to four more"

fn is_price(text: Str) -> Bool {
  (whole, fraction) = text.cut('.')
  is_digits(whole, 9) and if fraction is some(digits) { is_digits(digits, 4) } else { true }
}

fn is_digits(text: Str, most: Int) -> Bool {
  1 <= text.size <= most and text.bytes.all(byte => byte.is_digit())
}

// Reads standard input if there's no path.
pub fn read_text(path: Path?) -> Text {
  contents = io.reader_or_stdin(path).read_all() catch e { fail BadInput { message: "{e}" } }

  // A row that's cut off may still be valid CSV, with a smaller number or a shorter name.
  if not contents.ends_with("\n") {
    fail BadInput { message: "the input doesn't end with a line break, and may be cut off" }
  }

  contents.into_text() else fail BadInput { message: "the input isn't UTF-8" }
}

// Each of these takes its text, so that a large input is freed before the day is replayed.
pub fn parse_positions(take text: Text) -> Positions {
  var positions: Positions = Map()
  for (line, row) in parse_rows<PositionRow>(text) {
    add_position(edit positions, line, row.series, row.account, row.contracts)
  }

  // A day can't be opened twice, so an export that came out empty mustn't open it.
  if positions.is_empty() {
    fail BadInput { message: "there are no positions in the input" }
  }

  positions
}

pub fn parse_longs(take text: Text) -> Longs {
  var longs: Longs = Map()
  for (line, row) in parse_rows<LongRow>(text) {
    add_position(edit longs, line, row.series, row.holder, row.contracts)
  }

  if longs.is_empty() {
    fail BadInput { message: "there are no long positions in the input" }
  }

  longs
}

fn add_position<T: Plain>(
  edit positions: Map<Name, Map<Name, T>>,
  line: Int,
  series: Name,
  owner: Name,
  contracts: T,
) {
  edit listed = positions.get_or_insert(series, Map())
  if listed.has(owner) {
    fail BadInput { message: "line {line}: {owner} is listed twice in {series}" }
  }

  listed[owner] = contracts
}

pub fn parse_notices(take text: Text) -> List<Notice> {
  parse_rows<NoticeRow>(text).map(((_, row)) => {
    Notice { id: row.notice, series: row.series, holder: row.holder, contracts: row.contracts }
  })
}

pub fn parse_quotes(take text: Text) -> Quotes {
  var quotes: Quotes = Map()
  for (line, row) in parse_rows<QuoteRow>(text) {
    if quotes.has(row.series) {
      fail BadInput { message: "line {line}: {row.series} is listed twice" }
    }

    quotes[row.series] = Quote {
      kind: row.kind,
      strike: to_price(row.strike),
      price: to_price(row.price),
    }
  }

  if quotes.is_empty() {
    fail BadInput { message: "there are no series in the input" }
  }

  quotes
}

fn to_price(text: PriceText) -> Price { Money.read(text) else panic("a price's digits fit") }

// Returns each row with its line number.
fn parse_rows<T: csv.Csv + Owned>(text: Str) -> List<(Int, T)> {
  check_columns(text, csv.column_names<T>())
  var rows = List<(Int, T)>()
  {
    var reader = csv.named_reader(text, ',')
    while reader.next() { rows.push((reader.line, reader.decode<T>())) }

    // Only decoding finds a column that's missing.
    if rows.is_empty() { _ = csv.decode<T>(text, ',') }
  } catch e {
    fail BadInput { message: "{e}" }
  }

  rows
}

// Decoding skips a column that it has no field for, so one kind of file could pass for another.
fn check_columns(text: Str, own: [Text]) {
  var header = csv.reader(text, ',')
  _ = header.next() catch e { fail BadInput { message: "{e}" } }
  for at, name in header.row {
    if own.has(name) and not header.row[..at].has(name) { continue }
    extra = if name.is_empty() { "with no name" } else { "\"{name}\"" }
    fail BadInput {
      message: "the header has an extra column {extra}, and should have just {own.join(", ")}",
    }
  }
}
