import ./terms { Contracts }

fn opened() -> Day {
  var day = Day.new()
  day.apply(:open(Map.of_pairs([
    ("CALL", Map.of_pairs([("A", 6), ("B", 4)])),
    ("PUT", Map.of_pairs([("A", 2)])),
  ])))
  day
}

fn notice(id: Name, series: Name, contracts: Contracts) -> Event {
  :record(Notice { id, series, holder: "H", contracts })
}

fn to_a(id: Name, contracts: Contracts) -> Event { :assign(id, Map.of_pairs([("A", contracts)])) }

test "a day opens once, before anything else" {
  var day = Day.new()
  event = each(notice("N1", "CALL", 1), Event.publish("s"), Event.cut_off, Event.close)
  expect day.apply(event) fails :not_open
  day = opened()
  expect day.apply(:open(Map())) fails :already_open
}

test "a notice needs a new id, and room in its own series" {
  var day = opened()
  day.apply(notice("N1", "CALL", 1))
  expect day.apply(notice("N1", "PUT", 1)) fails :id_in_use
  expect day.apply(notice("N2", "PUT", 3)) fails :exceeds_remaining(2)
  expect day.apply(notice("N2", "OTHER", 1)) fails :unknown_series_in_notice
}

test "a lot has the notices that came before its seed, and ends when they all have" {
  var day = opened()
  expect day.apply(:publish("s")) fails :nothing_waiting
  day.apply(notice("N1", "CALL", 1))
  day.apply(notice("N2", "CALL", 2))
  expect day.apply(to_a("N1", 1)) fails :no_lot

  day.apply(:publish("s"))
  day.apply(notice("N3", "CALL", 3))
  expect day.apply(:publish("t")) fails :must_draw_first
  expect day.apply(to_a("N3", 3)) fails :not_in_lot

  day.apply(to_a("N1", 1))
  expect day.apply(:end_lot) fails :notices_pending
  day.apply(:cancel("N2", :holder))
  day.apply(:end_lot)

  day.apply(:publish("t"))
  expect day.undrawn == ["N3"]
}

test "a journal may amend in a published lot and use a seed again, but a command may not" {
  var day = opened()
  day.apply(notice("N1", "CALL", 1))
  day.apply(:publish("s"))
  expect day.apply(:amend("N1", 2), :command) fails :lot_published
  day.apply(:amend("N1", 2), :journal)
  day.apply(to_a("N1", 2))
  day.apply(:end_lot)

  day.apply(notice("N2", "CALL", 1))
  expect day.apply(:publish("s"), :command) fails :seed_in_use(1)
  day.apply(:publish("s"), :journal)
  expect day.seeds == ["s", "s"]
}

test "after the cutoff, holders can do nothing, and the desk can still cancel" {
  var day = opened()
  day.apply(notice("N1", "CALL", 1))
  day.apply(:cut_off)
  expect day.apply(notice("N2", "CALL", 1)) fails :past_cutoff
  expect day.apply(:cancel("N1", :holder)) fails :past_cutoff
  day.apply(:cancel("N1", :desk))
  expect day.ending_of("N1") is some(:cancelled(:desk))
}

test "a day closes only when every notice has ended" {
  var day = opened()
  day.apply(notice("N1", "PUT", 2))
  expect day.apply(:close) fails :notices_pending
  day.apply(:publish("s"))
  expect day.apply(:close) fails :must_draw_first
  day.apply(to_a("N1", 2))
  day.apply(:end_lot)
  day.apply(:close)

  event = each(notice("N2", "CALL", 1), Event.cancel("N1", :desk), Event.publish("t"))
  expect day.apply(event) fails :closed
}
