const header = "series,account,contracts\n"

test "columns are found by name, and a spreadsheet's quotes and line ends are read" {
  expect parse_positions("\u{feff}contracts,account,series\r\n5,\"Lee, Ann\",S\r\n0,B,S\r\n")
    == Map.of_pairs([("S", Map.of_pairs([("Lee, Ann", 5), ("B", 0)]))])
}

test "a bad row is reported by its line" {
  row = each("S,A,1", "S,B,-1", "S,B,1.5", "S,B,", "S,B", "S, B,1", ",B,1", "S,\"B,1", "S,B,1,2")
  _ = parse_positions("{header}S,A,1\n{row}\n") catch bad {
    expect bad.message.contains("line 3")
    return
  }

  panic("{row} was accepted")
}

expect parse_positions("{header}S,A,0\nS,A,{each(0, 5)}\n") fails BadInput { .. }

expect parse_notices("holder,contracts,series,notice\nAnn,3,S,N1\n")
  == [Notice { id: "N1", series: "S", holder: "Ann", contracts: 3 }]

expect parse_positions(each("", header, "series,account\nS,A\n")) fails BadInput { .. }

const longs_header = "series,holder,contracts\n"

expect parse_longs("{longs_header}S,Ann,5\nT,Ann,0\n")
  == Map.of_pairs([("S", Map.of_pairs([("Ann", 5)])), ("T", Map.of_pairs([("Ann", 0)]))])

expect parse_longs(
  "{longs_header}S,Ann,0\n{each("S,Ann,0", "S,Bob,-1", "S,Bob,", "S, Bob,1")}\n"
) fails BadInput { .. }

expect parse_longs(each("", longs_header, "S,Ann,1\n", "{header}S,Ann,1\n")) fails BadInput { .. }

const quotes_header = "series,type,strike,price\n"

test "a strike and a price are read exactly" {
  cases: List<(Text, Price)> = [
    ("50", 50),
    ("50.00", 50),
    ("000000050.0", 50),
    ("0", 0),
    ("0.0001", 0.0001),
    ("999999999.9999", 999_999_999.9999),
  ]
  for (text, price) in cases {
    expect parse_quotes("{quotes_header}S,put,{text},1\nT,call,2,{text}\n") == Map.of_pairs([
      ("S", Quote { kind: :put, strike: price, price: 1 }),
      ("T", Quote { kind: :call, strike: 2, price }),
    ])
  }
}

test "a strike or a price in any other form is rejected" {
  bad = each("", ".", "5.", ".5", "+5", "-0", "5e1", " 5", "5 ", "1_0", "1.2.3", "٥")
  expect parse_quotes("{quotes_header}S,call,{each("{bad},1", "1,{bad}")}\n") fails BadInput { .. }
}

expect parse_quotes(
  "{quotes_header}S,call,1,{each("0000000050", "1000000000", "50.00000")}\n"
) fails BadInput { .. }

expect parse_quotes(
  "{quotes_header}S,{each("Call", "PUT", "c", "", "put ", "0")},1,1\n"
) fails BadInput { .. }

expect parse_quotes(
  each("", quotes_header, "S,put,1,1\n", "{quotes_header}S,put,1,1\nS,put,1,1\n")
) fails BadInput { .. }

test "damaged input is read or refused, without a panic" (position: u16, new_byte: u8?) {
  var input = copy "{header}S,A,10\n\"S\",B,2\r\n".bytes
  at = Int(position) % input.size
  if new_byte is some(byte) { input[at] = byte } else { input.truncate(at) }
  _ = parse_positions(input.utf8_lossy()) catch _ {}
}
