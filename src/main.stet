// The clearing desk's command. Each run replays one day's journal, and makes at most one change.
import cli
import error
import io
import system
import rules/day { Day, Event }
import rules/lot
import rules/terms { Contracts, Held, Name, Notice, Refusal }
import store/journal
import store/queue { Place }
import ./inputs
import ./reports { Filter, Receipt }

// Records a clearing day's exercise notices, and assigns them to short positions by random lot.
data Ledger {
  folder: cli.File,  // the folder that keeps this day's journal
  command: Command,
}

type Command =
  | open(positions: cli.FileOrDash)  // start the day from a CSV of series,account,contracts
  | longs(positions: cli.FileOrDash)  // load a CSV of series,holder,contracts, to check notices by
  | record(id: Name, series: Name, holder: Name, contracts: Contracts)  // record a notice
  | record_all(notices: cli.FileOrDash)  // record a CSV of notice,series,holder,contracts
  | amend(id: Name, contracts: Contracts)  // give a waiting notice a new size, before the cutoff
  | decline(series: Name, holder: Name, contracts: Held)  // keep that many from expiry's exercise
  | withdraw(id: Name)  // cancel a notice at its holder's request, before the cutoff
  | cancel(id: Name)  // cancel a notice on the desk's own authority
  | publish(seed: Name)  // take the waiting notices into a lot, and fix its seed
  | draw(lot: Int)  // assign a published lot, and print each account's list
  | cutoff  // stop taking notices, amendments and withdrawals
  | expire(prices: cli.FileOrDash)  // exercise automatically, by a CSV of series,type,strike,price
  | close  // end the day, once every notice is assigned or cancelled
  | verify  // draw every lot again from its seed, and compare it with the journal
  | status  // show the day's phase, and each lot's seed
  | assignments(Filter)  // list each account's assignments
  | notices  // list the notices, and where each stands
  | series  // list each series' totals
  | holders  // list each long position, and how much of it is exercised or declined

Ledger is cli.Cli { folder as "DAY", command as "COMMAND" }

data Outcome { output: Text, exit_code: u8 = 0 }

// Only the commands that change the day wait their turn in the queue.
fn run(folder: Path, command: Command) -> Outcome {
  output = match command {
    :verify => return verify(folder)
    :status => reports.status(journal.load(folder))
    :assignments(filter) => reports.assignments(journal.load(folder), filter)
    :notices => reports.notices(journal.load(folder))
    :series => reports.series(journal.load(folder))
    :holders => reports.holders(journal.load(folder))
    else => return change_in_turn(folder, command)
  }

  Outcome { output }
}

// A command joins the queue once it has read its input, so that a slow pipe holds up nobody, but
// before it parses that, so that a large file isn't overtaken. The journal then waits for its turn.
fn change_in_turn(folder: Path, command: Command) -> Outcome {
  input = match command {
    :open(file) | :longs(file) | :record_all(file) | :expire(file) => inputs.read_text(file.path())
    else => ""
  }

  place = queue.join(folder)
  output = match command {
    :open(_) => {
      positions = inputs.parse_positions(input)
      submit(place, :open(positions), day => "opened the day with {day.books.size} series\n")
    }
    :longs(_) => {
      longs = inputs.parse_longs(input)
      confirmation = "loaded long positions in {longs.size} series\n"
      submit(place, :load_longs(longs), _ => confirmation)
    }
    :record(id, series, holder, contracts) =>
      submit(place, :record(Notice { id, series, holder, contracts }), _ => "recorded {id}\n")
    :record_all(_) => return record_all(place, inputs.parse_notices(input))
    :amend(id, contracts) =>
      submit(place, :amend(id, contracts), _ => "amended {id} to {contracts}\n")
    :decline(series, holder, contracts) => {
      confirmation = "{holder} declines {contracts} in {series}\n"
      submit(place, :decline(series, holder, contracts), _ => confirmation)
    }
    :withdraw(id) => submit(place, :cancel(id, :holder), _ => "cancelled {id}\n")
    :cancel(id) => submit(place, :cancel(id, :desk), _ => "cancelled {id}\n")
    :publish(seed) =>
      submit(place, :publish(seed), day => "published lot {day.seeds.size} with seed {seed}\n")
    :draw(number) => draw(place, number)
    :cutoff => submit(place, :cut_off, _ => "the cutoff has passed\n")
    :expire(_) => submit(place, :expire(inputs.parse_quotes(input)), reports.automatic_notices)
    :close => submit(place, :close, _ => "the day is closed\n")
    :verify | :status | :assignments(_) | :notices | :series | :holders =>
      panic("`run` answers the commands that change nothing")
  }

  Outcome { output }
}

// Saves a change of one event, and returns what `confirm` says of the resulting day.
fn submit(take place: Place, event: Event, confirm: fn(Day) -> Text) -> Text {
  day = if event is :open(_) {
    journal.create(place, (edit change) => change.apply(event))
  } else {
    journal.update(place, (edit change) => change.apply(event))
  }

  confirm(day)
}

// Each notice is judged in turn, as `record` would judge it, and those that pass are saved
// together.
fn record_all(take place: Place, notices: [Notice]) -> Outcome {
  var receipts = List<Receipt>()
  _ = journal.update(place, (edit change) => {
    for notice in notices {
      var receipt = Receipt { id: notice.id }
      change.apply(:record(notice)) catch refusal { receipt.refusal = refusal }
      receipts.push(receipt)
    }
  })

  all_passed = receipts.all(receipt => receipt.refusal is none)
  Outcome {
    output: reports.receipts(receipts),
    exit_code: if all_passed { 0 } else { exit_refused },
  }
}

// A lot is named by its number, so that running this again prints the same lot and draws no other.
fn draw(take place: Place, number: Int) -> Text {
  day = journal.update(place, (edit change) => {
    if not 1 <= number <= change.day.seeds.size { fail Refusal.no_lot }
    if change.day.is_drawn(number) { return }
    for event in lot.draw(change.day) {
      change.apply(event) catch e { panic("the draw broke a rule: {e}") }
    }
  })

  reports.assignments(day, Filter { lot: number })
}

fn verify(folder: Path) -> Outcome {
  claim never uses files except [files.read, io.lock]

  var outcome = Outcome { output: "" }
  journal.audit(folder, (day, events) => match lot.check_draw(day, events) {
    :no_draw => {}
    :same => outcome.output.add("lot {day.seeds.size} matches its seed\n")
    :different => {
      outcome.output.add("lot {day.seeds.size} DOESN'T match its seed\n")
      outcome.exit_code = exit_audit_failed
    }
  })

  if outcome.output.is_empty() { outcome.output = "no lot has been drawn\n" }
  outcome
}

const exit_refused: u8 = 1
const exit_bad_input: u8 = 2
const exit_io_failed: u8 = 3
const exit_audit_failed: u8 = 4

fn stop(exit_code: u8, message: Str) -> u8 {
  io.report(exit_code, "ledger: {system.unquoted_line(message)}")
}

fn main() -> u8 {
  claim if run returned _ and not io.write_stdout returned _ { result == 3 }
  claim every run returned outcome {
    if io.write_stdout returned _ {
      result == outcome.exit_code and io.printed() == outcome.output.bytes
    }
  }

  ledger = cli.read<Ledger>("ledger", reject_repeats: true) catch e { return cli.report(e) }
  outcome = run(ledger.folder.path(), ledger.command) catch e {
    return match e {
      Refusal(refusal) => stop(exit_refused, "refused: {reports.explain(refusal)}")
      inputs.BadInput(bad) => stop(exit_bad_input, bad.message)
      io.Error(failure) => io.report(exit_io_failed, "ledger: {failure}")
      error.Error(failure) => io.report(exit_io_failed, "ledger: {failure}")
    }
  }

  io.write_stdout(outcome.output) catch e {
    return io.report(exit_io_failed, "ledger: the command was done, but its output was lost: {e}")
  }

  outcome.exit_code
}
