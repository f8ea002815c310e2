// A plain model of a day, and the generated days that are compared with it. The model shares no
// code with the rules, so that one slip can't change both.
import csv
import server/scenarios { power_loss, run_command }
import ../main { expect_refusal, longs_header, open_day, output_of, prices_header, with_files }

// Few ids and small sizes, so that steps often name the same notice, and series run out.
type Id = Int where 0 <= it <= 5

// A holder may have taken an id that expiry would use.
fn id_text(id: Id) -> Text {
  if id % 2 == 0 { "{id}" } else { "auto-{id}" }
}

type Amount = Int where 1 <= it <= 4
type Series = x | y
type Holder = ann | bob
type Declined = Int where 0 <= it <= 4
type Seed = red | blue | unused

pub type Step =
  | record(Id, Series, Holder, Amount)
  | amend(Id, Amount)
  | amend_latest(Amount)  // An id that's drawn is often unknown.
  | withdraw(Id)
  | cancel(Id)
  | publish(Seed)
  | draw
  | draw_first
  | cutoff
  | close
  | crash
  | longs(LongsFile)
  | decline(Series, Holder, Declined)
  | expire(PricesFile)

type LongsFile = full | uneven | partial | too_many

fn LongsFile.rows(self) -> List<(Series, Holder, Int)> {
  match self {
    :full => [(:y, :bob, 2), (:x, :bob, 3), (:x, :ann, 3), (:y, :ann, 2)]
    :uneven => [(:x, :ann, 5), (:x, :bob, 0), (:y, :bob, 4)]
    :partial => [(:x, :bob, 4), (:x, :ann, 1)]
    :too_many => [(:x, :ann, 1), (:y, :ann, 3), (:y, :bob, 2)]
  }
}

fn LongsFile.long(self, series: Series, holder: Holder) -> Int? {
  @rows().first_where(row => (row.0, row.1) == (series, holder)).map(row => row.2)
}

// Series x is a call, and y is a put. One that's left out doesn't expire today.
table PricesFile | rows: Str                          | x_is_in_the_money: Bool | y_is_in_the_money: Bool {
  both           | "y,put,9,8.99\nx,call,8.98,8.99\n" | true                    | true
  only_x         | "x,call,5,9\ny,put,9,8.9901\n"     | true                    | false
  only_y         | "y,put,9,0\n"                      | false                   | true
  neither        | "x,call,9,9.0099\n"                | false                   | false
}

pub const model_shorts = [("x", "A", 4), ("x", "B", 2), ("x", "C", 0), ("y", "A", 1), ("y", "B", 3)]

fn short_interest(series: Series) -> Int {
  model_shorts.filter(row => row.0 == series.name).sum(row => row.2)
}

type Stage = waiting | in_lot | assigned | withdrawn | cancelled

data ModelNotice {
  series: Series,
  holder: Holder,
  contracts: Int,
  stage: Stage = :waiting,
  lot: Int,
}

fn ModelNotice.is_pending(self) -> Bool { @stage is :waiting | :in_lot }
fn ModelNotice.is_cancelled(self) -> Bool { @stage is :withdrawn | :cancelled }

// The spec in its plainest form. It doesn't say which accounts are drawn.
pub data Model {
  notices: Map<Text, ModelNotice> = Map(),
  seeds: List<Text> = [],
  awaits_draw: Bool = false,
  is_past_cutoff: Bool = false,
  is_closed: Bool = false,
  longs: LongsFile? = none,
  declined: Map<(Series, Holder), Int> = Map(),
  prices: PricesFile? = none,
  automatic: List<Text> = [],
}

// Returns whether the command should succeed.
pub fn Model.step(edit self, step: Step) -> Bool {
  match step {
    :record(id, series, holder, contracts) => {
      if @notices.get(id_text(id)) is some(had) {
        return (had.series, had.holder, had.contracts) == (series, holder, contracts)
          and not had.is_cancelled()
      }

      exercised = @total(series, other => not other.is_cancelled())
      if @is_past_cutoff or exercised + contracts > short_interest(series) { return false }
      if @longs is some(file)
          and @exercised(series, holder) + contracts > (file.long(series, holder) else 0) {
        return false
      }

      @notices[id_text(id)] = ModelNotice { series, holder, contracts, lot: @seeds.size + 1 }
    }
    :amend(id, contracts) => return @amend(id_text(id), contracts)
    :amend_latest(contracts) => return @amend(@latest_id(), contracts)
    :withdraw(id) | :cancel(id) => {
      edit notice = @notices.get(id_text(id)) else return false
      if notice.is_cancelled() { return true }
      if notice.stage is :assigned or (step is :withdraw(_) and @is_past_cutoff) { return false }
      notice.stage = if step is :withdraw(_) { :withdrawn } else { :cancelled }
    }
    :publish(seed) => {
      text = @text_of(seed)
      if @awaits_draw { return @seeds.last() == text }
      if @seeds.has(text) { return false }
      if not @notices.any((_, notice) => notice.stage is :waiting) { return false }
      @advance(:waiting, :in_lot)
      @seeds.push(text)
      @awaits_draw = true
    }
    :draw | :draw_first => {
      if step is :draw_first and @seeds.size > 1 { return true }
      @advance(:in_lot, :assigned)
      @awaits_draw = false
      return @seeds.size > 0
    }
    :cutoff => @is_past_cutoff = true
    :close => {
      if not @can_close() { return false }
      @is_past_cutoff = true
      @is_closed = true
    }
    :crash => {}
    :longs(file) => {
      if @longs is some(had) { return had == file }
      if @is_past_cutoff { return false }
      for series in Series.all {
        total = Holder.all.sum(holder => file.long(series, holder) else 0)
        if total > short_interest(series) { return false }
        if Holder.all.any(
          holder => @exercised(series, holder) > (file.long(series, holder) else 0)
        ) {
          return false
        }
      }

      @longs = file
    }
    :decline(series, holder, contracts) => {
      file = @longs else return false
      long = file.long(series, holder) else return false
      if @declined_by(series, holder) == contracts { return true }
      if @is_past_cutoff or contracts > long { return false }
      @declined[(series, holder)] = contracts
    }
    :expire(given) => {
      if @prices is some(had) { return had == given }
      file = @longs else return false
      if not @is_past_cutoff or @is_closed { return false }
      @prices = given
      if given.x_is_in_the_money { @exercise_the_rest(file, :x) }
      if given.y_is_in_the_money { @exercise_the_rest(file, :y) }
    }
  }

  true
}

fn Model.amend(edit self, id: Str, contracts: Int) -> Bool {
  had = @notices.get(id) else return false
  if had.is_cancelled() { return false }
  if had.contracts == contracts { return true }
  if @is_past_cutoff or had.stage is :in_lot | :assigned { return false }

  var after = copy self
  after.notices[id].contracts = contracts
  if after.total(had.series, other => not other.is_cancelled()) > short_interest(had.series) {
    return false
  }

  if @longs is some(file)
      and after.exercised(had.series, had.holder) > (file.long(had.series, had.holder) else 0) {
    return false
  }

  @notices = after.notices
  true
}

fn Model.exercise_the_rest(edit self, file: LongsFile, series: Series) {
  for holder in Holder.all {
    long = file.long(series, holder) else 0
    contracts = long - @exercised(series, holder) - @declined_by(series, holder)
    if contracts <= 0 { continue }
    ids = List.filled_by(@notices.size + 1, at => "auto-{at + 1}")
    id = ids.first_where(free => not @notices.has(free)) else panic("one of them is free")
    @notices[id] = ModelNotice { series, holder, contracts, lot: @seeds.size + 1 }
    @automatic.push(id)
  }
}

fn Model.advance(edit self, from: Stage, to: Stage) {
  for id in @notices.keys() {
    if @notices[id].stage == from { @notices[id].stage = to }
  }
}

fn Model.latest_id(self) -> Text { @notices.keys().last() else "unknown" }

fn Model.exercised(self, series: Series, holder: Holder) -> Int {
  @total(series, notice => notice.holder == holder and not notice.is_cancelled())
}

fn Model.declined_by(self, series: Series, holder: Holder) -> Int {
  @declined.get((series, holder)) else 0
}

fn Model.text_of(self, seed: Seed) -> Text {
  if seed is :unused { "seed-{@seeds.size + 1}" } else { seed.name }
}

fn Model.can_close(self) -> Bool {
  not @awaits_draw and not @notices.any((_, notice) => notice.is_pending())
}

fn Model.total(self, series: Series, counts: fn(ModelNotice) -> Bool) -> Int {
  @notices.values()
    .filter(notice => notice.series == series and counts(notice))
    .sum(notice => notice.contracts)
}

fn Model.notice_list(self, ids: [Text]) -> Text {
  var notice_rows = "notice,series,holder,contracts,state\n"
  for id in ids {
    notice = @notices[id]
    state = match notice.stage {
      :waiting => "waiting"
      :in_lot => "pending in lot {notice.lot}"
      :assigned => "assigned in lot {notice.lot}"
      :withdrawn => "cancelled by holder"
      :cancelled => "cancelled by desk"
    }

    notice_rows.add("{id},{notice.series.name},{notice.holder.name},{notice.contracts},{state}\n")
  }

  notice_rows
}

pub fn model_positions(shorts: [(Str, Str, Int)] = model_shorts) -> Text {
  rows = shorts.map(((series, account, short)) => "{series},{account},{short}\n")
  "series,account,contracts\n{rows.join("")}"
}

// Opens a real day with the model's positions, and returns a model to follow it.
pub fn open_model_day(shorts: [(Str, Str, Int)] = model_shorts) -> Model {
  open_day(model_positions(shorts))
  Model {}
}

// Takes the step in both the real day and the model, which have to agree.
pub fn play(edit model: Model, step: Step) {
  (command, input) = command_for(model, step) else return power_loss()
  ran = run_command("day {command}", input: input)
  expect ran.exit_code == if model.step(step) { 0 } else { 1 }
  if step is :expire(_) and ran.exit_code == 0 {
    expect ran.stdout == model.notice_list(model.automatic)
  }
}

// Returns a step's arguments and its input, or none for a crash.
pub fn command_for(model: Model, step: Step) -> (Text, Text)? {
  command = match step {
    :record(id, series, holder, contracts) =>
      "record {id_text(id)} {series.name} {holder.name} {contracts}"
    :amend(id, contracts) => "amend {id_text(id)} {contracts}"
    :amend_latest(contracts) => "amend {model.latest_id()} {contracts}"
    :withdraw(id) => "withdraw {id_text(id)}"
    :cancel(id) => "cancel {id_text(id)}"
    :publish(seed) => "publish {model.text_of(seed)}"
    :draw => "draw {model.seeds.size}"
    :draw_first => "draw 1"
    :cutoff => "cutoff"
    :close => "close"
    :crash => return none
    :longs(_) => "longs -"
    :decline(series, holder, contracts) => "decline {series.name} {holder.name} {contracts}"
    :expire(_) => "expire -"
  }

  input = match step {
    :longs(file) =>
      longs_header + file.rows().map(row => "{row.0.name},{row.1.name},{row.2}\n").join("")
    :expire(file) => "{prices_header}{file.rows}"
    else => ""
  }

  (command, input)
}

pub fn expect_reports(model: Model) {
  expect output_of("notices") == model.notice_list(model.notices.keys())
  expect_holders(model)

  var series_rows = "series,short_interest,assigned,pending,remaining\n"
  for series in Series.all {
    short = short_interest(series)
    assigned = model.total(series, notice => notice.stage is :assigned)
    pending = model.total(series, notice => notice.is_pending())
    series_rows.add("{series.name},{short},{assigned},{pending},{short - assigned - pending}\n")
  }

  expect output_of("series") == series_rows

  phase = if model.is_closed {
    "closed"
  } else if model.is_past_cutoff {
    "past its cutoff"
  } else {
    "open"
  }

  pending = model.notices.count((_, notice) => notice.is_pending())
  noun = if model.notices.size == 1 { "notice" } else { "notices" }
  var status = "the day is {phase}, with {pending} of {model.notices.size} {noun} pending\n"
  for index, seed in model.seeds {
    state = if model.awaits_draw and index + 1 == model.seeds.size { "published" } else { "drawn" }
    status.add("lot {index + 1} is {state}, with seed {seed}\n")
  }

  expect output_of("status") == status
}

fn expect_holders(model: Model) {
  file = model.longs else return expect_refusal("holders", "no long positions have been loaded")
  var rows = "series,holder,long,exercised,declined\n"
  for series in Series.all {
    for holder in Holder.all {
      long = file.long(series, holder) else continue
      (exercised, declined) = (model.exercised(series, holder), model.declined_by(series, holder))
      rows.add("{series.name},{holder.name},{long},{exercised},{declined}\n")
    }
  }

  expect output_of("holders") == rows
}

pub data ListedShare { account: Text, series: Text, notice: Text, lot: Int, contracts: Int }

pub ListedShare is csv.Csv

// Draws what's pending, closes the day, and checks what it printed against the model and the rules.
fn expect_day_ends(edit model: Model, late_steps: [Step]) {
  expect_reports(model)
  for step in [
    Step.draw,
    Step.publish(:red),
    Step.draw,
    Step.publish(:unused),
    Step.draw,
    Step.close,
  ] {
    play(edit model, step)
  }

  expect model.is_closed
  for step in late_steps { play(edit model, step) }
  expect_reports(model)
  _ = output_of("verify")

  listed = csv.decode<ListedShare>(output_of("assignments"), ',')
  expect listed.all(row => model.notices.has(row.notice))
  for id, notice in model.notices {
    shares = listed.filter(row => row.notice == id)
    expect shares.all(row => row.series == notice.series.name and row.lot == notice.lot)
    expect shares.sum(row => row.contracts)
      == if notice.is_cancelled() { 0 } else { notice.contracts }
  }

  for (series, account, short) in model_shorts {
    shares = listed.filter(row => row.series == series and row.account == account)
    expect shares.sum(row => row.contracts) <= short
  }
}

test "any day follows the model, and its printed lists keep the rules" (
  steps: List<Step>,
  late_steps: List<Step>,
) with scenarios {
  with_files(() => {
    var model = open_model_day(model_shorts.reversed())
    for step in steps {
      // The close that succeeds is left for last, or most days would end before they had begun.
      if step is :close and model.can_close() { continue }
      play(edit model, step)
    }

    expect_day_ends(edit model, late_steps)
  })
}

test "any expiry day follows the model too" (
  first_steps: List<Step>,
  file: LongsFile,
  steps: List<Step>,
  steps_after_cutoff: List<Step>,
  prices_file: PricesFile,
  steps_after_expiry: List<Step>,
  late_steps: List<Step>,
) with scenarios {
  with_files(() => {
    var model = open_model_day()

    // Steps in any order seldom get as far as an expiry, so these come in the order of a real day.
    for step in first_steps.first_items(3) + [Step.longs(file), Step.longs(:full)] + steps {
      if step is not :cutoff | :close { play(edit model, step) }
    }

    for step in [Step.cutoff]
        + steps_after_cutoff
        + [Step.expire(prices_file)]
        + steps_after_expiry {
      if step is not :close { play(edit model, step) }
    }

    expect_day_ends(edit model, late_steps)
  })
}
