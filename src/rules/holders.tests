import ./terms { Kind, Price }

table Edge        | kind: Kind | strike: Price    | price: Price     | is_exercised: Bool {
  call_by_a_cent  | :call      | 50               | 50.01            | true
  call_by_less    | :call      | 50               | 50.0099          | false
  call_at_strike  | :call      | 50               | 50               | false
  call_below      | :call      | 50               | 49               | false
  largest_call    | :call      | 999_999_999.9899 | 999_999_999.9999 | true
  put_by_a_cent   | :put       | 10               | 9.99             | true
  put_by_less     | :put       | 10               | 9.9901           | false
  put_above       | :put       | 10               | 11               | false
  worthless_stock | :put       | 0.01             | 0                | true
}

test "an option is in the money by 0.01 or more" {
  edge = each(Edge.all)
  expect is_in_the_money(Quote { kind: edge.kind, strike: edge.strike, price: edge.price })
    == edge.is_exercised
}

test "what's due is ordered by the UTF-8 bytes of the series, and then of the holder" {
  names: List<Name> = ["B", "B 1", "B10", "B9", "a", "é", "\u{ff21}", "\u{1f600}"]
  listed: Map<Name, Held> = Map.of(names.reversed(), name => (name, 1))
  holders = Holders.new(Map.of(names.reversed(), name => (name, listed)))
  quotes = Map.of(names.reversed(), name => (name, Quote { kind: :call, strike: 1, price: 2 }))
  expect holders.due(quotes)
    == names.flat_map(series => names.map(holder => Due { series, holder, contracts: 1 }))
}
