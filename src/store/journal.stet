// Keeps a day in a folder, as a write-ahead log of its events. The log is the audit trail, so it's
// never replaced by a checkpoint.
pub module

import bytes { Bytes }
import error
import io
import json { Json }
import rules/day { Day, Event }
import rules/rulebook
import rules/terms { Name, Refusal }
import server/wal
import ./queue { Place }

// A checkpoint would replace the audit trail.
claim never uses wal.BlockingLog.checkpoint_if_due

// Nothing can write to the log without the checks in `Writer.open`.
claim never uses wal.open_blocking except [Writer.open]

const log_name = "journal"

// This file is saved before the log is made, so a log that's found without it has lost it.
const marker_name = "started"

// A log that has lost its end looks just like one that a crash tore. So the marker counts the
// changes that may have been reported, and a log with fewer isn't used.
data Marker { changes: Size }

Marker is Json { is_saved = true }

// What the marker held in releases that kept no count. It stands for the day's opening.
const uncounted_marker = "This folder holds a clearing day's journal.\n"

// All the events of one change are in one record, so a crash keeps all of them or none.
data Record { events: List<Event> }

Record is Bytes { is_saved = true }

// A day, and the events that have been applied to it but aren't saved yet.
pub type Change { pub readonly day: Day, events: List<Event> = [] }
  // No new lot gets a seed that was known before.
  claim every method {
    every lot in (old @day.seeds).size..@day.seeds.size {
      every earlier in 0..lot { @day.seeds[earlier] != @day.seeds[lot] }
    }
  }
  // Once a lot's seed is published, no notice in it changes size.
  claim every method {
    every id, was in old @day.entries {
      if was.lot <= (old @day.seeds).size {
        @day.entries.get(id)?.notice.contracts == was.notice.contracts
      }
    }
  }

// A repeat of an earlier event succeeds, and changes nothing.
pub fn Change.apply(edit self, take event: Event) fails Refusal {
  spec was_done = rulebook.is_done(old @day, old event)
  claim succeeds == (was_done or rulebook.allows_in_command(old @day, old event))
  claim if was_done or fails {
    identical(self, old self)
  } else {
    identical(@events, old @events + [old event])
  }

  // The desk is never told that something was done unless the day shows it.
  claim if succeeds and old event is not :assign(_, _) | :end_lot {
    rulebook.is_done(@day, old event)
  }

  // The day changes by the event that's to be saved, and by nothing else.
  claim if succeeds and not was_done { rulebook.follows(old @day, old event, @day) }

  if @day.is_repeat(event) { return }
  @day.apply(copy event, :command)
  @events.push(event)
}

// Like `update`, but makes the folder and the journal if they're missing.
pub fn create<E>(take place: Place, work: fn(edit Change) fails E) -> Day {
  claim before wal.read(_, _, _) { io.lock returned _ }
  claim before wal.open_blocking(_, _, _) { io.lock returned _ }

  folder = place.folder
  io.make_folders(folder)
  _lock = place.wait_for_turn()
  save_change(folder, may_be_new: true, work)
}

// Replays the day and lets `work` change it. Once this returns, everything in the resulting day is
// on disk, so it's safe to report. If `work` fails, nothing is saved. Other runs wait their turn.
pub fn update<E>(take place: Place, work: fn(edit Change) fails E) -> Day {
  claim before wal.read(_, _, _) { io.lock returned _ }
  claim before wal.open_blocking(_, _, _) { io.lock returned _ }

  // An empty folder isn't refused yet, since the day's opening may be ahead in the queue.
  if not place.found_folder() { fail Refusal.not_open }
  folder = place.folder
  _lock = place.wait_for_turn()
  save_change(folder, work)
}

// This opens the log as a writer does, which syncs any record that a killed run left unsynced.
// Otherwise a report could show an assignment that a power failure then takes back.
pub fn load(folder: Path) -> Day fails error.Error | io.Error | Refusal {
  claim before wal.read(_, _, _) { io.lock returned _ }
  claim before wal.open_blocking(_, _, _) { io.lock returned _ }
  claim before wal.BlockingLog.append(_, _) { read_whole_day returned _ }
  claim if succeeds { is_safe_to_report() }

  _lock = lock_without_queueing(folder)
  Writer.open(folder).finish()
}

// Replays the day without writing anything, and shows `inspect` each change and the day before it.
pub fn audit(folder: Path, inspect: fn(Day, [Event])) {
  claim before wal.read(_, _, _) { io.lock returned _ }
  claim if succeeds { read_whole_day returned _ }

  _lock = lock_without_queueing(folder, shared: true)

  // `read_log` may write a stand-in for the spare file. So this goes without it, and fails if the
  // spare is lost, until another command has made a new one.
  _ = read_whole_day(folder, replay => wal.read(folder, log_name, replay), inspect)
}

// A folder with none of a day's files is refused at once, since it may not even exist to be locked.
fn lock_without_queueing(folder: Path, shared: Bool = false) -> io.Lock {
  if not has_log(folder) and not io.exists("{folder}/{marker_name}") { fail Refusal.not_open }
  io.lock("{folder}/", shared: shared)
}

fn save_change<E>(folder: Path, may_be_new: Bool = false, work: fn(edit Change) fails E) -> Day {
  claim before wal.BlockingLog.append(_, _) { read_whole_day returned _ }
  claim if succeeds { is_safe_to_report() }

  var writer = Writer.open(folder, may_be_new)
  var change = Change { day: take writer.history.day }
  work(edit change)
  writer.history.day = take change.day
  if not change.events.is_empty() { writer.append(take change.events) }
  writer.finish()
}

// The day was found whole, its log was recovered, and no failure to add to it or count is hidden.
spec fn is_safe_to_report() -> Bool {
  read_whole_day returned _
    and wal.BlockingLog.repair returned true
    and wal.BlockingLog.append never failed
    and io.save never failed
}

// A whole day, with its log open for writing. The folder has to be locked for as long as it lasts.
unique type Writer { folder: Path, log: wal.BlockingLog, history: History }

// Replays the day, and recovers its log from any crash.
fn Writer.open(folder: Path, may_be_new: Bool = false) -> Writer {
  // Opening the log for writing erases a broken end, so it first has to be found whole.
  claim before wal.open_blocking(_, _, _) { read_whole_day returned _ }

  history = read_whole_day(folder, replay => read_log(folder, replay), (_, _) => {}, may_be_new)
  if may_be_new and history.counted == 0 { save_marker(folder, 0) }

  // Replaying is most of a command's time, so this pass only counts the records.
  var records = 0
  var log = wal.open_blocking(folder, log_name, _ => {
    records += 1
    true
  })

  if records != history.records {
    fail error.other("the journal changed while it was being read")
  }

  if not log.repair() {
    fail error.other("the disk has no room to recover the journal")
  }

  Writer { folder, log, history }
}

// Seals and counts the last change, even if a killed run saved it, so that it can be reported.
fn Writer.finish(take self) -> Day {
  if @history.day.phase is :not_open { fail Refusal.not_open }

  // The log takes damage to its last record for a torn write, and drops that record. With an empty
  // one behind it, a reported change that's damaged stays in the file, where it may be mended.
  if not @history.is_sealed { @append([]) }
  if @history.changes > @history.counted { save_marker(@folder, @history.changes) }
  take @history.day
}

fn Writer.append(edit self, take events: List<Event>) {
  record = Record { events }
  @log.append(bytes.encode(record))
  @history.count(record)
}

// Replays the day, if the folder has a whole one. It hasn't if no day was opened there, if its
// marker or its log is missing or damaged, or if the log has fewer changes than the marker counts.
// With `may_be_new`, a day that hasn't been opened counts as whole.
fn read_whole_day(
  folder: Path,
  read_records: fn(fn([u8]) -> Bool) fails error.Error | io.Error,
  inspect: fn(Day, [Event]),
  may_be_new: Bool = false,
) -> History {
  claim if succeeds { result.changes >= result.counted }

  counted = read_marker(folder)
  if counted is none and has_log(folder) { fail needs_backup("`started` file is missing") }
  var history = History { counted: counted else 0 }

  // A crash during `create` can leave a log that's missing, half made or empty.
  if history.counted == 0 {
    if not may_be_new and not has_record(folder) { fail Refusal.not_open }
    if not has_log(folder) { return history }
  }

  read_records(record => history.replay(record, inspect))

  // A crash can leave the log ahead of the marker, but never behind it.
  if history.changes < history.counted {
    fail needs_backup("journal has only {history.changes} of its {history.counted} changes")
  }

  history
}

fn needs_backup(problem: LogLine) -> error.Error {
  error.other("this day's {problem}, so restore its folder from a backup")
}

// The day as far as its log has been read or written.
type History {
  day: Day = Day.new(),
  records: Size = 0,
  changes: Size = 0,       // the records that aren't empty
  counted: Size,           // the changes that the marker had
  is_sealed: Bool = true,  // whether the last change has an empty record behind it
}

// The rules check each event again, so a journal that breaks them can't be opened.
fn History.replay(edit self, saved: [u8], inspect: fn(Day, [Event])) -> Bool {
  record = bytes.try_decode<Record>(saved) else return false
  inspect(@day, record.events)
  @count(record)
  for event in take record.events {
    @day.apply(event, :journal) catch _ { return false }
  }

  true
}

fn History.count(edit self, record: Record) {
  @records += 1
  if not record.events.is_empty() { @changes += 1 }
  @is_sealed = record.events.is_empty()
}

// Returns how many changes the log is known to have had, or none if there's no marker.
fn read_marker(folder: Path) -> Size? {
  saved = io.read("{folder}/{marker_name}") catch io.Error { reason: :missing, .. } { return none }
  if saved == uncounted_marker.bytes { return 1 }
  marker = json.decode_saved<Marker>(saved) catch _ {
    fail needs_backup("`started` file is damaged")
  }

  marker.changes
}

fn save_marker(folder: Path, changes: Size) {
  io.save("{folder}/{marker_name}", "{json.encode(Marker { changes })}\n")
}

fn has_log(folder: Path) -> Bool {
  io.exists("{folder}/{log_name}.0") or io.exists("{folder}/{log_name}.1")
}

fn has_record(folder: Path) -> Bool {
  var found = false
  wal.read(folder, log_name, _ => {
    found = true
    true
  }) catch error.Error { cause: :missing, .. } {}

  found
}

// Reads the records that opening the log would find, and leaves its files as they were. One of the
// two is a spare, which opening does without but `wal.read` doesn't, so an empty file stands in.
fn read_log(folder: Path, replay: fn([u8]) -> Bool) {
  if not has_log(folder) { fail needs_backup("journal is missing") }
  lost = [0, 1].first_where(number => not io.exists("{folder}/{log_name}.{number}"))
  some(number) = lost else return wal.read(folder, log_name, replay)

  stand_in: Path = "{folder}/{log_name}.{number}"
  io.save_new_private(stand_in, [])
  wal.read(folder, log_name, replay) catch e {
    io.remove(stand_in)
    fail e
  }

  io.remove(stand_in)
}
