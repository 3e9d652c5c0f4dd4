// Compares the server with a plain model, which is written from NOTES.md and the tickets, and calls
// none of the server's code.
import json
import time
import server/scenarios { Reply, TestClient, day, wait }
import ../main
import ./helpers {
  TestDevice, add_device, at_new_site, measure, put_trim, stay_off_for, with_server,
}

with main

// Two devices are at one site, and the third is at another.
type Slot = Int where 0 <= it <= 2
type Visit = Int where 0 <= it <= 5
type Small = Int where -4 <= it <= 4
type Positive = Small where it >= 1

// Three are a year apart. Of the others, 657 is exactly a tenth less than 730, and too far
// from 731.
const visit_ages = [1, 366, 731, 730, 658, 657]

type Action =
  | log(Slot, Visit, offset: i8, code: Small?)
  | log_without_code(Slot, Visit, offset: i8)
  | unlog_oldest(Slot)
  | set_range(Slot, step: Positive, Small, Small)
  | set_interval(Slot, Positive)
  | set_tolerance(Slot, Positive?)
  | put_trim(Slot, Visit, code: Small)
  | delete_trim(Slot, Visit)
  | replace_crystal(Slot)
  | stay_off

type Actions = List<Action> where it.size <= 24

// Random actions seldom build up a history, so one device begins with one, and one with a recheck.
// The third is good with a code that another outlasts, then with one that it keeps, then out by a
// reading alone. Its next crystal is aging into its range, and the one after that is new.
const first_actions: List<Action> = [
  :log(0, 0, 10, none),
  :log(0, 1, 45, -1),
  :log(0, 2, 30, 1),
  :log(1, 3, 20, none),
  :log(1, 4, 35, -1),
  :set_tolerance(0, 1),
  :put_trim(0, 2, -3),
  :set_tolerance(1, 2),
  :put_trim(1, 4, -3),
  :log(2, 0, 5, none),
  :log(2, 2, 21, none),
  :set_tolerance(2, 4),
  :put_trim(2, 2, 0),
  :put_trim(2, 2, -4),
  :log(2, 2, 25, -4),
  :replace_crystal(2),
  :log(2, 0, 127, none),
  :log(2, 2, 20, none),
  :set_range(2, 1, -1, 4),
  :replace_crystal(2),
]

data Reading { id: Text, age: Int, offset: Int, code: Int? }

data Model {
  path: Text,
  interval: Int = 900,
  step: Int = 10,
  lowest: Int = -20,
  highest: Int = 30,
  tolerance: Int? = none,
  readings: List<Reading> = [],
  trims: Map<Int, Int> = Map(),  // The code for each age.
}

fn Model.act(edit self, technician: TestClient, action: Action) {
  match action {
    :log(_, visit, offset, code) => {
      age = visit_ages[visit]
      reply = measure(technician, @path, age, offset, code)
      fits = is_in_range(code, @lowest, @highest)
      expect reply.status() == if fits { 201 } else { 400 }
      if fits {
        @readings.push(Reading { id: reply.text_at("measurement.id"), age, offset, code })
      }
    }
    :log_without_code(_, visit, offset) => {
      body = json.object().int("age_days", visit_ages[visit]).int("offset_ppb", offset)
      expect technician.post("{@path}/measurements", body.finish()).status() == 400
    }
    :unlog_oldest(_) => if not @readings.is_empty() {
      expect technician.delete("{@path}/measurements/{@readings.remove(0).id}").status() == 204
    }
    :set_range(_, size, one_end, other_end) => {
      (step, lowest, highest) = (10 * size, min(one_end, other_end), max(one_end, other_end))
      range = json.object().int("lowest_code", lowest).int("highest_code", highest)
      status = technician.patch(@path, range.int("trim_step_ppb", step).finish()).status()
      fits = @readings.all(reading => is_in_range(reading.code, lowest, highest))
        and @trims.all((_, code) => is_in_range(code, lowest, highest))
      expect status == if fits { 200 } else { 409 }
      if fits { self = Model { ..self, step, lowest, highest } }
    }
    :set_interval(_, size) => {
      @interval = 300 * size
      body = json.object().int("visit_interval_days", @interval).finish()
      expect technician.patch(@path, body).status() == 200
    }
    :set_tolerance(_, size) => {
      @tolerance = size.map(times => 6 * times)
      body = json.object().put("tolerance_ppb", @tolerance).finish()
      expect technician.patch(@path, body).status() == 200
    }
    :put_trim(_, visit, code) => {
      fits = is_in_range(code, @lowest, @highest)
      expect put_trim(technician, @path, visit_ages[visit], code).status()
        == if fits { 200 } else { 400 }
      if fits { @trims[visit_ages[visit]] = code }
    }
    :delete_trim(_, visit) => {
      status = technician.delete("{@path}/trims/{visit_ages[visit]}").status()
      expect status == if @trims.swap_remove(visit_ages[visit]) is none { 404 } else { 204 }
    }
    :replace_crystal(slot) => {
      expect technician.delete(@path).status() == 204
      self = Model { path: add_device(technician, TestDevice { serial: "A-{slot % 2}" }) }
    }
    :stay_off => {}
  }
}

fn is_in_range(code: Int?, lowest: Int, highest: Int) -> Bool {
  code is not some(set) or lowest <= set <= highest
}

data Line { initial: F64, rate: F64, is_flat: Bool }

fn Line.offset_at(self, age: Int) -> F64 { @initial + @rate * F64(age + 1).ln() }

// The textbook's formula for a least-squares line.
fn Model.line(self) -> Line {
  points =
    @readings.map(one => (F64(one.age + 1).ln(), F64(one.offset - (one.code else 0) * @step)))
  (n, x, y) = (F64(points.size), points.sum(point => point.0), points.sum(point => point.1))
  (xx, xy) = (points.sum(point => point.0 * point.0), points.sum(point => point.0 * point.1))
  ages = @readings.map(one => one.age).sorted()
  (least, greatest) = (ages[0], ages[ages.size - 1])
  is_flat = least == greatest or 10 * (greatest - least) < greatest
  rate = if is_flat { 0.0 } else { (n * xy - x * y) / (n * xx - x * x) }
  Line { initial: (y - rate * x) / n, rate, is_flat }
}

data Expected {
  code: Int?,
  error: F64? = none,
  retrim_at: Int? = none,
  state: Text = "unknown",
  lasting_code: Int? = none,
  runs_out_at: Int? = none,
}

fn Model.current_code(self) -> Int? {
  age = try @trims.keys().max()
  code = try @trims.get(age)
  if @readings.any(one => one.age > age and (one.code else 0) != code) { none } else { code }
}

// The mean of the readings of the greatest age that were taken with this code, if there are any.
fn Model.latest_mean(self, code: Int) -> F64? {
  age = try @readings.map(one => one.age).max()
  latest = @readings.filter(one => one.age == age and (one.code else 0) == code)
  if latest.is_empty() { none } else { F64(latest.sum(one => one.offset)) / F64(latest.size) }
}

// It tries every code on every day. `today` and `due_at` are ages.
fn Model.outlook(self, today: Int, due_at: Int, recommended: Int?) -> Expected {
  var expected = Expected { code: @current_code() }
  if @readings.is_empty() { return expected }

  line = @line()
  offsets = List.filled_by(
    max(7_305, due_at - today) + 1,
    days => (line.offset_at(today + days) * 1_000.0).round() / 1_000.0,
  )
  expected.error = expected.code.map(code => line.offset_at(today) + F64(code * @step))

  is_beyond = offsets.map(ppb => -ppb < F64(@lowest * @step) or -ppb > F64(@highest * @step))
  to_visit = max(due_at - today, 0)
  skipped = if is_beyond[to_visit] { 0 } else { to_visit }
  expected.runs_out_at = is_beyond[skipped..].find(true).map(days => today + skipped + days)

  tolerance = @tolerance else return expected
  var best = (0, 0), current_lasts = 0
  for code in @lowest..=@highest {
    days = offsets.find_where(ppb => (ppb + F64(code * @step)).abs() > F64(tolerance))
    rank = (days else offsets.size, -(code - (recommended else panic("it has a curve"))).abs())
    if rank > best {
      best = rank
      expected.lasting_code = code
    }

    if code != expected.code { continue }
    current_lasts = rank.0
    expected.retrim_at = days.map(count => today + count)
    is_due = expected.retrim_at is some(age) and age < due_at
    if days == 0 or (@latest_mean(code) is some(mean) and mean.abs() > F64(tolerance)) {
      expected.state = "out"
      expected.retrim_at = today
    } else if not line.is_flat {
      expected.state = if is_due { "due" } else { "good" }
    }
  }

  if expected.state == "good" and current_lasts == best.0 { expected.lasting_code = expected.code }
  expected
}

fn Model.expect_shown(self, shown: Reply) {
  installed_on = TestDevice {}.installed_on()
  last_age = @readings.map(one => one.age).max()
  due_at = (last_age else 0) + @interval
  today = time.days_between(installed_on, time.date(Clock.now()))
  age = max(due_at, today)
  outlook = @outlook(today, due_at, json.decode<Int?>(shown.json_at("recommended_code")))
  for (field, days) in [
    ("last_visit_on", last_age),
    ("next_visit_on", some(due_at)),
    ("predicted_for", some(age)),
    ("retrim_on", outlook.retrim_at),
    ("crystal_runs_out_on", outlook.runs_out_at),
  ] {
    expect json.decode<time.Date?>(shown.json_at(field))
        .map(on => time.days_between(installed_on, on))
      == days
  }

  expect json.decode<Int?>(shown.json_at("current_code")) == outlook.code
  expect json.decode<Int?>(shown.json_at("lasting_code")) == outlook.lasting_code
  expect shown.text_at("trim_state") == outlook.state
  error = shown.json_at("error_today_ppb").to_float()
  expect (error is none) == (outlook.error is none)
  if (error, outlook.error) is (some(rounded), some(exact)) {
    expect (rounded - exact).abs() < 0.000_501
  }

  expect shown.int_at("measurement_count") == @readings.size
  offset = shown.json_at("predicted_offset_ppb").to_float()
  expect (offset is none) == @readings.is_empty()

  // The code is chosen for the offset as it's shown, which is rounded to three places.
  ppb = offset else return
  expect (ppb - @line().offset_at(age)).abs() < 0.000_501
  var code = @lowest
  for other in @lowest..=@highest {
    if ((ppb + F64(other * @step)).abs(), other.abs())
        < ((ppb + F64(code * @step)).abs(), code.abs()) {
      code = other
    }
  }

  expect shown.int_at("recommended_code") == code
  is_in_reach = F64(@lowest * @step) <= -ppb <= F64(@highest * @step)
  expect shown.json_at("needs_new_crystal") == "{not is_in_reach}"
}

test "every device agrees with a plain model, whatever is done to it and to the others" (
  actions: Actions,
) {
  set_time_limit(5m)
  with_server(() => {
    (ann, bo) = (at_new_site("Oslo"), at_new_site("Lima"))
    technicians = [copy ann, ann, bo]
    var models = List.filled_by(3, slot => Model {
      path: add_device(technicians[slot], TestDevice { serial: "A-{slot % 2}" }),
    })

    for action in first_actions + actions {
      match action {
        :log(slot, ..)
          | :log_without_code(slot, ..)
          | :unlog_oldest(slot)
          | :set_range(slot, ..)
          | :set_interval(slot, _)
          | :set_tolerance(slot, _)
          | :put_trim(slot, ..)
          | :delete_trim(slot, _)
          | :replace_crystal(slot) => models[slot].act(technicians[slot], action)
        :stay_off => {
          stay_off_for(day * 200)
          wait(2s)
        }
      }

      for slot, model in models { model.expect_shown(technicians[slot].get(model.path)) }
    }
  })
}
