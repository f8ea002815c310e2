// Reads the CSV files that the desk is given.
import csv
import io
import rules/terms { Contracts, Held, Longs, Name, Notice, Positions, ShortInterest }

pub data BadInput { message: Text }

data PositionRow { series: Name, account: Name, contracts: ShortInterest }
data LongRow { series: Name, holder: Name, contracts: Held }
data NoticeRow { notice: Name, series: Name, holder: Name, contracts: Contracts }

PositionRow is csv.Csv
LongRow is csv.Csv
NoticeRow is csv.Csv

// Reads standard input if there's no path.
pub fn read_text(path: Path?) -> Text {
  contents = io.reader_or_stdin(path).read_all() catch e { fail BadInput { message: "{e}" } }

  // A row that's cut off may still be valid CSV, with a smaller number or a shorter name.
  if not contents.ends_with("\n") {
    fail BadInput { message: "the input doesn't end with a line break, and may be cut off" }
  }

  contents.into_text() else fail BadInput { message: "the input isn't UTF-8" }
}

pub fn parse_positions(text: Str) -> Positions {
  var positions: Positions = Map()
  for (line, row) in parse_rows<PositionRow>(text) {
    add_position(edit positions, line, row.series, row.account, row.contracts)
  }

  // A day can't be opened twice, so an export that came out empty mustn't open it.
  if positions.is_empty() {
    fail BadInput { message: "there are no positions in the input" }
  }

  positions
}

pub fn parse_longs(text: Str) -> Longs {
  var longs: Longs = Map()
  for (line, row) in parse_rows<LongRow>(text) {
    add_position(edit longs, line, row.series, row.holder, row.contracts)
  }

  if longs.is_empty() {
    fail BadInput { message: "there are no long positions in the input" }
  }

  longs
}

fn add_position<T: Plain>(
  edit positions: Map<Name, Map<Name, T>>,
  line: Int,
  series: Name,
  owner: Name,
  contracts: T,
) {
  edit listed = positions.get_or_insert(series, Map())
  if listed.has(owner) {
    fail BadInput { message: "line {line}: {owner} is listed twice in {series}" }
  }

  listed[owner] = contracts
}

pub fn parse_notices(text: Str) -> List<Notice> {
  parse_rows<NoticeRow>(text).map(((_, row)) => {
    Notice { id: row.notice, series: row.series, holder: row.holder, contracts: row.contracts }
  })
}

// Returns each row with its line number.
fn parse_rows<T: csv.Csv + Owned>(text: Str) -> List<(Int, T)> {
  var rows = List<(Int, T)>()
  {
    var reader = csv.named_reader(text, ',')
    while reader.next() { rows.push((reader.line, reader.decode<T>())) }

    // Only decoding checks the header. Without this, a lone row would pass for one, and be lost.
    if rows.is_empty() { _ = csv.decode<T>(text, ',') }
  } catch e {
    fail BadInput { message: "{e}" }
  }

  rows
}
