// Keeps a day in a folder, as a write-ahead log of its events. The log is the audit trail, so it's
// never replaced by a checkpoint.
pub module

import bytes { Bytes }
import error
import io
import json { Json }
import rules/day { Day, Event }
import rules/rulebook
import rules/terms { Name, Refusal }
import server/wal
import ./queue { Place }

const log_name = "journal"

// This file is saved before the log is made, so a log that's found without it has lost it.
const marker_name = "started"

// A log that has lost its end looks just like one that a crash tore. So the marker counts the
// changes that may have been reported, and a log with fewer isn't used.
data Marker { changes: Size }

Marker is Json { is_saved = true }

// What the marker held in releases that kept no count. It stands for the day's opening.
const uncounted_marker = "This folder holds a clearing day's journal.\n"

// All the events of one change are in one record, so a crash keeps all of them or none.
data Record { events: List<Event> }

Record is Bytes { is_saved = true }

// A day, and the events that have been applied to it but aren't saved yet.
pub type Change { pub readonly day: Day, events: List<Event> = [] }
  // No new lot gets a seed that was known before.
  claim every method {
    every lot in (old @day.seeds).size..@day.seeds.size {
      every earlier in 0..lot { @day.seeds[earlier] != @day.seeds[lot] }
    }
  }
  // Once a lot's seed is published, no notice in it changes size.
  claim every method {
    every id, was in old @day.entries {
      if was.lot <= (old @day.seeds).size {
        @day.entries.get(id)?.notice.contracts == was.notice.contracts
      }
    }
  }

// A repeat of an earlier event succeeds, and changes nothing.
pub fn Change.apply(edit self, take event: Event) fails Refusal {
  spec was_done = rulebook.is_done(old @day, old event)
  claim succeeds == (was_done or rulebook.allows_new(old @day, old event))
  claim if was_done or fails {
    identical(self, old self)
  } else {
    identical(@events, old @events + [old event])
  }

  // The desk is never told that something was done unless the day shows it.
  claim if succeeds and old event is not :assign(_, _) | :end_lot {
    rulebook.is_done(@day, old event)
  }

  // The day changes by the event that's to be saved, and by nothing else.
  claim if succeeds and not was_done {
    @day.phase == rulebook.phase_after(old @day, old event)
      and rulebook.positions_follow(old @day, old event, @day)
      and rulebook.totals_follow(old @day, old event, @day)
      and rulebook.lots_follow(old @day, old event, @day)
      and rulebook.holders_follow(old @day, old event, @day)
      and rulebook.expiry_follows(old @day, old event, @day)
      and every id: Name { rulebook.notice_follows(old @day, old event, @day, id) }
  }

  if @day.is_repeat(event) { return }
  @day.check_new(event)
  @day.apply(copy event)
  @events.push(event)
}

// Like `update`, but makes the folder and the journal if they're missing.
pub fn create<E>(take place: Place, work: fn(edit Change) fails E) -> Day {
  claim before wal.read(_, _, _) { io.lock returned _ }
  claim before wal.open_blocking(_, _, _) { io.lock returned _ }

  folder = place.folder
  io.make_folders(folder)
  _lock = place.wait_for_turn()
  counted = read_marker(folder)
  if counted == 0 { save_marker(folder, 0) }
  replay_and_append(folder, counted, work)
}

// Replays the day and lets `work` change it. Once this returns, everything in the resulting day is
// on disk, so it's safe to report. If `work` fails, nothing is saved. Other runs wait their turn.
pub fn update<E>(take place: Place, work: fn(edit Change) fails E) -> Day {
  claim before wal.read(_, _, _) { io.lock returned _ }
  claim before wal.open_blocking(_, _, _) { io.lock returned _ }

  // An empty folder isn't refused yet, since the day's opening may be ahead in the queue.
  if not place.found_folder() { fail Refusal.not_open }
  folder = place.folder
  _lock = place.wait_for_turn()
  counted = read_marker(folder)
  check_started(folder, counted)
  replay_and_append(folder, counted, work)
}

// This opens the log as a writer does, which syncs any record that a killed run left unsynced.
// Otherwise a report could show an assignment that a power failure then takes back.
pub fn load(folder: Path) -> Day fails error.Error | io.Error | Refusal {
  claim before wal.read(_, _, _) { io.lock returned _ }
  claim before wal.open_blocking(_, _, _) { io.lock returned _ }
  claim if succeeds { replay_and_append returned _ }

  check_exists(folder)
  _lock = io.lock("{folder}/")
  counted = read_marker(folder)
  check_started(folder, counted)
  replay_and_append(folder, counted, (edit _change) => {})
}

// Replays the day without writing anything, and shows `inspect` each change and the day before it.
pub fn audit(folder: Path, inspect: fn(Day, [Event])) {
  claim before wal.read(_, _, _) { io.lock returned _ }
  claim if succeeds { check_complete returned _ }

  check_exists(folder)
  _lock = io.lock("{folder}/", shared: true)
  counted = read_marker(folder)
  check_started(folder, counted)
  var history = History {}
  wal.read(folder, log_name, record => history.replay(record, inspect))
  check_complete(history.changes, counted)
}

fn has_log(folder: Path) -> Bool {
  io.exists("{folder}/{log_name}.0") or io.exists("{folder}/{log_name}.1")
}

fn check_exists(folder: Path) {
  if not has_log(folder) and not io.exists("{folder}/{marker_name}") { fail Refusal.not_open }
}

// A crash during `create` can leave a log that's missing, half made or empty. Opening it would
// start a new one, which only `create` may do.
fn check_started(folder: Path, counted: Size) {
  if counted > 0 { return }
  var has_record = false
  wal.read(folder, log_name, _ => {
    has_record = true
    true
  }) catch error.Error { cause: :missing, .. } {}

  if not has_record { fail Refusal.not_open }
}

// Returns how many changes the log is known to have had.
fn read_marker(folder: Path) -> Size {
  saved = io.read("{folder}/{marker_name}") catch io.Error { reason: :missing, .. } {
    if not has_log(folder) { return 0 }
    fail error.other("this day's `started` file is missing, so restore its folder from a backup")
  }

  if saved == uncounted_marker.bytes { return 1 }
  marker = json.decode_saved<Marker>(saved) catch _ {
    fail error.other("this day's `started` file is damaged, so restore its folder from a backup")
  }

  marker.changes
}

fn save_marker(folder: Path, changes: Size) {
  io.save("{folder}/{marker_name}", "{json.encode(Marker { changes })}\n")
}

// A crash can leave the log ahead of the marker, but never behind it.
fn check_complete(found: Size, counted: Size) {
  if found < counted {
    fail error.other(
      "this day's journal has only {found} of its {counted} changes, so restore its folder from a backup"
    )
  }
}

// The caller holds the folder's lock, and has read `counted` under it.
fn replay_and_append<E>(folder: Path, counted: Size, work: fn(edit Change) fails E) -> Day {
  claim if succeeds {
    wal.BlockingLog.repair returned true and wal.BlockingLog.append never failed
  }

  // Nothing is reported from a log that's short, or added to one, and no failure to count is
  // hidden.
  claim if succeeds { check_complete returned _ and io.save never failed }
  claim before wal.BlockingLog.append(_, _) { check_complete returned _ }

  // Opening the log for writing erases a broken end, so it first has to be found whole.
  claim before wal.open_blocking(_, _, _) { check_complete returned _ }

  // A checkpoint would replace the audit trail.
  claim wal.BlockingLog.checkpoint_if_due never called

  if counted > 0 and not has_log(folder) {
    fail error.other("this day's journal is missing, so restore its folder from a backup")
  }

  var history = History {}, is_sealed = true
  read_log(folder, record => {
    history.replay(record, (_, events) => is_sealed = events.is_empty())
  })

  check_complete(history.changes, counted)

  // Replaying is most of a command's time, so this pass only counts the records.
  var records = 0
  var log = wal.open_blocking(folder, log_name, _ => {
    records += 1
    true
  })

  if records != history.records {
    fail error.other("the journal changed while it was being read")
  }

  if not log.repair() {
    fail error.other("the disk has no room to recover the journal")
  }

  var change = Change { day: take history.day }
  work(edit change)

  if change.day.phase is :not_open { fail Refusal.not_open }
  if not change.events.is_empty() {
    log.append(bytes.encode(Record { events: take change.events }))
    history.changes += 1
    is_sealed = false
  }

  // The log takes damage to its last record for a torn write, and drops that record. With an empty
  // one behind it, a reported change that's damaged stays in the file, where it may be mended.
  if not is_sealed { log.append(bytes.encode(Record { events: [] })) }
  if history.changes > counted { save_marker(folder, history.changes) }

  take change.day
}

// Reads the records that opening the log would find, and leaves its files as they were. One of the
// two is a spare, which opening does without but `wal.read` doesn't, so an empty file stands in.
fn read_log(folder: Path, replay: fn([u8]) -> Bool) {
  if not has_log(folder) { return }
  lost = [0, 1].first_where(number => not io.exists("{folder}/{log_name}.{number}"))
  some(number) = lost else return wal.read(folder, log_name, replay)

  stand_in: Path = "{folder}/{log_name}.{number}"
  io.save_new_private(stand_in, [])
  wal.read(folder, log_name, replay) catch e {
    io.remove(stand_in)
    fail e
  }

  io.remove(stand_in)
}

// The day as far as it's been replayed, and how many records made it. Those that aren't empty are
// changes.
type History { day: Day = Day.new(), records: Size = 0, changes: Size = 0 }

// The rules check each event again, so a journal that breaks them can't be opened.
fn History.replay(edit self, saved: [u8], inspect: fn(Day, [Event])) -> Bool {
  record = bytes.try_decode<Record>(saved) else return false
  inspect(@day, record.events)
  @records += 1
  if not record.events.is_empty() { @changes += 1 }
  for event in take record.events {
    @day.apply(event) catch _ { return false }
  }

  true
}
