// Input files that are malformed, cut off or meant for another command.
import server/scenarios { CommandResult, run_command, write_file }
import ../main {
  day_files, expect_bad_input, expect_refusal, longs_header, no_notices, notices, open_day,
  output_of, positions, prices_header, run_all, seed0_positions, with_day, with_files,
}

test "a file with no header is malformed, even if it has one line or none" with scenarios {
  with_day([], () => {
    input = each("M1,CALL,H,50\n", "M1,CALL,H,50\nM2,PUT,H,4\n", "notice,series\n", "")
    ran = run_command("day record-all -", input: input)
    expect ran.exit_code == 2 and ran.stdout == ""
    expect run_command("day record-all -", input: "notice,series,holder,contracts\n")
      == CommandResult { stdout: "notice,result,reason\n" }
  })
}

test "a file that isn't UTF-8 is refused, since two of its names could be read as one"
    with scenarios {
  with_day([], () => {
    latin_1: [u8] = [0xe9]
    expect run_command("day record-all -", input: concat([notices, "M3,PUT,Ren", latin_1, ",1\n"]))
      == CommandResult { exit_code: 2, stderr: "ledger: the input isn't UTF-8\n" }
  })
}

const cut_off_input = CommandResult {
  exit_code: 2,
  stderr: "ledger: the input doesn't end with a line break, and may be cut off\n",
}

test "a position that's cut off opens no day, so the whole file can follow" with scenarios {
  with_files(() => {
    cut = "series,account,contracts\nCALL,A,60\nCALL,B,4"
    write_file("cut.csv", cut)
    expect run_command("day open {each("cut.csv", "-")}", input: cut) == cut_off_input
    expect_refusal("status", "no day has been opened in this folder")

    expect run_command("day open -", input: "{cut}0\n").exit_code == 0
    expect output_of("series").ends_with("CALL,100,0,0,100\n")
  })
}

test "a notice that's cut off isn't recorded, so the whole file can follow" with scenarios {
  with_day([], () => {
    cut = "notice,series,holder,contracts\nN1,CALL,Ann,30\nN2,CALL,Bob,1"
    write_file("cut.csv", cut)
    expect run_command("day record-all {each("cut.csv", "-")}", input: cut) == cut_off_input
    expect output_of("notices") == "notice,series,holder,contracts,state\n"

    expect run_command("day record-all -", input: "{cut}0{each("\n", "\r\n")}")
      == CommandResult { stdout: "notice,result,reason\nN1,recorded,\nN2,recorded,\n" }
  })
}

test "longs that are cut off aren't loaded, so the whole file can follow" with scenarios {
  with_day([], () => {
    cut = "{longs_header}CALL,Ann,1"
    expect run_command("day longs -", input: cut) == cut_off_input
    expect run_command("day longs -", input: "{cut}0\n").exit_code == 0
  })
}

test "prices that are cut off expire nothing, so the whole file can follow" with scenarios {
  with_day(["longs longs.csv", "cutoff"], () => {
    cut = "{prices_header}PUT,put,55,5"
    expect run_command("day expire -", input: cut) == cut_off_input
    expect run_command("day expire -", input: "{cut}6\n") == CommandResult { stdout: no_notices }
  })
}

type Column = Int where 0 <= it <= 3
type Sizes = List<u16> where it.size <= 2

// The ways that a program may write the same table.
data Layout { first_column: Column, is_quoted: Bool, has_crlf: Bool }

fn Layout.row(self, cells: [Text]) -> Text {
  written = cells.map(cell => if @is_quoted { "\"{cell}\"" } else { cell })
  first = @first_column % written.size
  (written[first..] + written[..first]).join(",") + if @has_crlf { "\r\n" } else { "\n" }
}

test "wherever an input is cut inside a row, it's rejected and changes nothing" (
  is_positions: Bool,
  is_piped: Bool,
  layout: Layout,
  sizes: Sizes,
) with scenarios {
  var rows: List<List<Text>> = if is_positions {
    [["series", "account", "contracts"], ["CALL", "Zoë", "10"]]
  } else {
    [["notice", "series", "holder", "contracts"], ["M", "CALL", "Zoë", "10"]]
  }

  for at, size in sizes {
    rows.push(
      if is_positions {
        ["CALL", "A{at}", "{size}"]
      } else {
        ["M{at}", "CALL", "H", "{size % 45 + 1}"]
      }
    )
  }

  source = if is_piped { "-" } else { "in.csv" }
  command = if is_positions { "day open {source}" } else { "day record-all {source}" }
  with_files(() => {
    if not is_positions { open_day(positions) }
    before = day_files()

    var whole = List<u8>(), messages = Set<Text>()
    for cells in rows {
      row = layout.row(cells)
      for size in 1..row.size {
        cut = concat([whole, row.bytes[..size]])
        write_file("in.csv", cut)
        ran = run_command(command, input: cut)
        expect (ran.exit_code, ran.stdout) == (2, "")
        messages.add(ran.stderr)
      }

      whole.extend(row)
    }

    expect day_files() == before
    expect messages.keys() == [cut_off_input.stderr]
    write_file("in.csv", whole)
    expect run_command(command, input: whole).exit_code == 0
  })
}

test "a list that's meant for another command, or that the ledger printed, is the wrong file"
    with scenarios {
  with_files(() => {
    assigned = "account,series,notice,lot,contracts\nA,S,N1,1,21\n"
    expect_bad_input("open -", assigned, "column \"notice\"")
    expect_refusal("status", "no day has been opened in this folder")
    expect run_command("day open -", input: seed0_positions).stdout
      == "opened the day with 1 series\n"

    saved = day_files()
    expect_bad_input("longs -", "notice,series,holder,contracts\nN1,S,Ann,6\n", "column \"notice\"")
    listed = "{no_notices}N1,S,Ann,6,waiting\nN2,S,Bob,20,cancelled by holder\n"
    expect_bad_input("record-all -", listed, "column \"state\"")
    expect day_files() == saved

    expect run_command("day record-all -", input: "contracts,holder,series,notice\n50,H,S,N1\n")
      == CommandResult { stdout: "notice,result,reason\nN1,recorded,\n" }
  })
}

// Each command that reads a file, with a good file's header and row, and the commands that have to
// come between the opening and it.
table Input | command: Str   | header: Str                      | row: Str        | earlier: [Str] {
  positions | "open -"       | "series,account,contracts"       | "CALL,A,60"     | []
  longs     | "longs -"      | "series,holder,contracts"        | "CALL,H,70"     | []
  notices   | "record-all -" | "notice,series,holder,contracts" | "M1,CALL,H,50"  | []
  prices    | "expire -"     | "series,type,strike,price"       | "CALL,call,5,6" | ["longs longs.csv", "cutoff"]
}

// Columns of the ledger's other files and lists, near misses, and one with no name.
const other_columns: List<Text> = [
  "notice", "account", "holder", "series", "state", "lot", "kind", "Series", "contracts ", " ", "",
]

test "a file is taken only if its header has just the command's own columns" (
  input: Input,
  layout: Layout,
  extras: List<(u8, Column)>,
  has_row: Bool,
) with scenarios {
  own_header = input.header.split(',').map(name => copy name)
  own_row = input.row.split(',').map(cell => copy cell)
  var header = copy own_header, row = copy own_row, added = List<Text>()
  for (choice, at) in extras.first_items(3) {
    name = other_columns[Int(choice) % other_columns.size]
    header.insert(at, name)
    row.insert(at, "")
    added.push(name)
  }

  with_files(() => {
    if input is not :positions { open_day(positions) }
    run_all(input.earlier)
    if not added.is_empty() {
      before = day_files()
      text = layout.row(header) + if has_row { layout.row(row) } else { "" }
      ran = run_command("day {input.command}", input: text)
      expect (ran.exit_code, ran.stdout) == (2, "")
      expect added.any(
        name => ran.stderr.contains(if name.is_empty() { "no name" } else { "column \"{name}\"" })
      )
      expect day_files() == before
    }

    mended = layout.row(own_header) + layout.row(own_row)
    expect run_command("day {input.command}", input: mended).exit_code == 0
  })
}
