import system { FakeDisk }
import rules/terms { Contracts, Name, Notice }

with Fs, Disk, FileInfo, FileControl = FakeDisk.new()

fn open_day() {
  _ = create(queue.join("day"), (edit change) => {
    change.apply(:open(Map.of_pairs([("S", Map.of_pairs([("A", 5)]))])))
  })
}

fn notice(id: Name, contracts: Contracts) -> Event {
  :record(Notice { id, series: "S", holder: "the holder", contracts })
}

test "a change survives a power failure, and replays as the same day" {
  open_day()
  changed = update(queue.join("day"), (edit change) => {
    change.apply(notice("N1", 2))
    change.apply(:publish("seed"))
  })

  Disk.restart(each(0..10))
  expect load("day") == changed and changed.undrawn == ["N1"]
}

test "a change that fails saves none of its events" {
  open_day()
  expect update(queue.join("day"), (edit change) => {
    change.apply(notice("N1", 2))
    change.apply(notice("N2", 4))
  }) fails Refusal.exceeds_remaining(3)

  expect load("day").entries.is_empty()
}

test "a folder that has no day is left alone" {
  expect load("typo") fails Refusal.not_open
  expect not io.exists("typo")
}

test "damage to the latest change is an error, and doesn't undo it" {
  open_day()
  was_killed_before_seal = each(false, true)
  if was_killed_before_seal {
    append_raw(bytes.encode(Record { events: [notice("N1", 2)] }))
  }

  _ = update(queue.join("day"), (edit change) => change.apply(notice("N1", 2)))
  edit file = Fs.files["day/journal.0"]
  at = file.find_bytes("the holder") else panic("the notice was saved")
  file[at] = 'T'
  expect load("day") fails error.Error { cause: :damaged, .. }
}

test "a torn write that was never reported is dropped, and the day goes on" {
  open_day()
  append_raw(bytes.encode(Record { events: [notice("N1", 2)] }))
  edit file = Fs.files["day/journal.0"]
  file.truncate(file.find_bytes("the holder") else panic("the notice was saved"))

  expect load("day").entries.is_empty()
  _ = update(queue.join("day"), (edit change) => change.apply(notice("N2", 5)))
  expect load("day").entries.keys() == ["N2"]
}

test "a change that's only been shown in a report is sealed too" {
  open_day()
  append_raw(bytes.encode(Record { events: [notice("N1", 2)] }))
  expect load("day").entries.has("N1")

  edit file = Fs.files["day/journal.0"]
  at = file.find_bytes("the holder") else panic("the notice was saved")
  file[at] = 'T'
  expect load("day") fails error.Error { cause: :damaged, .. }
}

test "a change that's only been shown in a report is counted too, even in an older day" {
  open_day()
  if each(false, true) {
    io.save("day/started", "This folder holds a clearing day's journal.\n")
  }

  older = copy Fs.files["day/journal.0"]
  append_raw(bytes.encode(Record { events: [notice("N1", 2)] }))
  expect load("day").entries.has("N1")

  Fs.files["day/journal.0"] = older
  expect load("day") fails error.Error { .. }
}

test "an older day whose log was emptied can't be opened afresh" {
  open_day()
  io.save("day/started", uncounted_marker)
  for file in ["day/journal.0", "day/journal.1"] { Fs.files[file] = [] }
  expect open_day() fails error.Error { .. }
}

test "opening a day again doesn't forget how many changes it has had" {
  open_day()
  older = copy Fs.files["day/journal.0"]
  _ = update(queue.join("day"), (edit change) => change.apply(notice("N1", 2)))
  open_day()

  Fs.files["day/journal.0"] = older
  expect load("day") fails error.Error { .. }
}

test "a report, a repeat or a refusal adds nothing to the journal" {
  open_day()
  _ = update(queue.join("day"), (edit change) => change.apply(notice("N1", 2)))
  saved = count_records()

  _ = load("day")
  _ = update(queue.join("day"), (edit change) => change.apply(notice("N1", 2)))
  _ = update(queue.join("day"), (edit change) => {
    change.apply(notice("N2", 4)) catch _ {}
  })

  open_day()
  expect count_records() == saved
}

test "a day that a crash left unopened can't be shown or audited, but can be opened" {
  expect create(queue.join("day"), (edit _change) => {}) fails Refusal.not_open
  expect load("day") fails Refusal.not_open
  expect audit("day", (_, _) => {}) fails Refusal.not_open
  open_day()
  expect load("day").phase == :open
}

test "losing the log's spare file loses nothing" {
  open_day()
  io.remove("day/journal.1")
  expect load("day").phase == :open
}

test "a record that can't be read, or that breaks the rules, is damage" {
  open_day()
  append_raw(each(copy "junk".bytes, bytes.encode(Record { events: [notice("N1", 6)] })))
  expect load("day") fails error.Error { cause: :damaged, .. }
}

fn append_raw(record: [u8]) {
  var log = wal.open_blocking("day", log_name, _ => true)
  log.append(record)
}

fn count_records() -> Int {
  var count = 0
  wal.read("day", log_name, _ => {
    count += 1
    true
  })

  count
}
