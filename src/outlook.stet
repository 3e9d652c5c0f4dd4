// Works out how a device's trim stands today, and how long it and the crystal will last.
import json { Json }
import sql { Row }
import time { Date }
import ./aging
import ./course { Course, is_lasting_code, is_outlasted, is_retrim_day, is_run_out_day }
import ./device { Measurement, RecordedTrim, Settings }
import ./forecast { Forecast, age_on, curve_of, date_at }
import ./trim { Code, CodeRange, Ppb, Tolerance }

// Twenty years.
const look_ahead_days = 7_305

pub type TrimState = unknown | out | due | good
pub TrimState is Json, Row

// A field is none for never, or if something that it needs is missing.
pub data Outlook is Row {
  current_code: Code? = none,
  error_today_ppb: Ppb? = none,
  retrim_on: Date? = none,
  trim_state: TrimState = :unknown,
  lasting_code: Code? = none,
  crystal_runs_out_on: Date? = none,
}

pub Outlook is Json { writes_null = true }

// The forecast has to be from the same settings, measurements and day.
pub fn of(
  settings: Settings,
  measurements: [Measurement],
  trims: [RecordedTrim],
  forecast: Forecast,
  today: Date,
) -> Outlook uses nothing {
  require measurements.all(each => each.has_code_in(settings.range()))
  require trims.all(each => settings.range().has(each.code))

  claim is_current_code(measurements, trims, result.current_code)
  claim match course_of(settings, measurements, today, age_on(settings, forecast.predicted_for)) {
    some(course) => follows_error_rules(settings, course, result)
      and follows_retrim_rules(settings, measurements, course, result)
      and follows_lasting_rules(settings, forecast, course, result)
      and follows_run_out_rules(settings, forecast, course, result)
    none => result == Outlook { current_code: result.current_code }
  }

  claim follows_state_rules(settings, measurements, forecast, result)

  // What a technician has just seen is never outvoted by the curve.
  claim if is_measured_out(settings, measurements, result.current_code) {
    result.trim_state == :out
      and age_of(settings, result.retrim_on) == max(age_on(settings, today), 0)
  }

  // An overdue device is never due.
  claim if forecast.next_visit_on < today { result.trim_state != :due }

  // Nobody is told to leave a device that's out of tolerance, or will be before its next visit.
  claim if result.trim_state == :good {
    course_of(settings, measurements, today, age_on(settings, forecast.predicted_for))
        is some(course)
      and settings.tolerance_ppb is some(tolerance)
      and result.current_code is some(code)
      and if course.never_turns_back() and forecast.next_visit_on <= forecast.predicted_for {
        every age in course.first..max(course.first + 1, age_on(settings, forecast.next_visit_on)) {
          trim.is_within(settings.range(), tolerance, course.units_at(age), code)
        }
      }
  }

  code = current_code(measurements, trims)
  predicted_at = time.days_between(settings.installed_on, forecast.predicted_for)
  course = course_of(settings, measurements, today, predicted_at)
    else return Outlook { current_code: code }

  error = error_today(settings, course, code)
  are_readings_out = latest_readings_are_out(settings, measurements, code)
  retrim_on = retrim_day(settings, course, code, are_readings_out)
  state = trim_state(settings, measurements, forecast, error, are_readings_out, retrim_on)
  Outlook {
    current_code: code,
    error_today_ppb: error,
    retrim_on,
    trim_state: state,
    lasting_code: lasting_code(settings, forecast, course, code, state),
    crystal_runs_out_on: run_out_day(settings, forecast, course, predicted_at),
  }
}

// What's set can only spare a good device a retrim. It never changes which code a retrim is to.
// This is only here for its claim. It's not a lemma, which would have to show that `of` returns.
pub fn trims_only_spare_a_retrim(
  settings: Settings,
  measurements: [Measurement],
  trims: [RecordedTrim],
  forecast: Forecast,
  today: Date,
) -> Bool {
  require measurements.all(each => each.has_code_in(settings.range()))
  require trims.all(each => settings.range().has(each.code))

  claim result

  trimmed = of(settings, measurements, trims, forecast, today)
  untrimmed = of(settings, measurements, [], forecast, today)
  trimmed.lasting_code == untrimmed.lasting_code
    or (trimmed.trim_state == :good and trimmed.lasting_code == trimmed.current_code)
}

// ## Each field

// A later measurement with another code shows that someone changed it and didn't say so.
fn current_code(measurements: [Measurement], trims: [RecordedTrim]) -> Code? {
  claim is_current_code(measurements, trims, result)

  latest = try trims.max_by(each => each.age_days)
  is_stale = measurements.any(
    each => each.age_days > latest.age_days and (each.trim_code else 0) != latest.code
  )
  if is_stale { none } else { latest.code }
}

fn error_today(settings: Settings, course: Course, current: Code?) -> Ppb? {
  code = try current
  course.offset_at(course.first) + settings.range().correction(code)
}

fn retrim_day(settings: Settings, course: Course, current: Code?, are_readings_out: Bool) -> Date? {
  claim match (settings.tolerance_ppb, current) {
    (some(tolerance), some(code)) => if are_readings_out {
      age_of(settings, result) == course.first
    } else {
      is_retrim_day(course, settings.range(), tolerance, code, age_of(settings, result))
    }
    else => result is none
  }

  (tolerance, code) = (try settings.tolerance_ppb, try current)
  if are_readings_out { return date_at(settings, course.first) }
  course.retrim_at(settings.range(), tolerance, code).map(age => date_at(settings, age))
}

fn trim_state(
  settings: Settings,
  measurements: [Measurement],
  forecast: Forecast,
  error: Ppb?,
  are_readings_out: Bool,
  retrim_on: Date?,
) -> TrimState {
  tolerance = settings.tolerance_ppb else return :unknown
  error_ppb = error else return :unknown
  state_for(
    is_curve_out: error_ppb.abs() > tolerance,
    are_readings_out: are_readings_out,
    has_span: has_span(measurements),
    is_due: retrim_on is some(day) and day < forecast.next_visit_on,
  )
}

// This is for a device that has a tolerance, a current code and a curve.
table state_for(
  is_curve_out: Bool,
  are_readings_out: Bool,
  has_span: Bool,
  is_due: Bool,
) -> TrimState {
  true  | _     | _     | _     => :out
  false | true  | _     | _     => :out
  false | false | false | _     => :unknown
  false | false | true  | true  => :due
  false | false | true  | false => :good
}

fn lasting_code(
  settings: Settings,
  forecast: Forecast,
  course: Course,
  current: Code?,
  state: TrimState,
) -> Code? {
  proved require if state == :good {
    current is some(code)
      and settings.range().has(code)
      and settings.tolerance_ppb is some(tolerance)
      and trim.is_within(settings.range(), tolerance, course.units_at(course.first), code)
  }

  claim follows_lasting_rules(settings, forecast, course, Outlook {
    current_code: current,
    trim_state: state,
    lasting_code: result,
  })

  tolerance = try settings.tolerance_ppb
  recommended = forecast.recommended_code else panic("a device with a curve has a recommended code")
  codes = try course.longest_lasting(settings.range(), tolerance)

  // Keeping the code that's set saves a retrim.
  if state == :good and current is some(code) and codes.has(code) { return code }
  codes.nearest_to(recommended)
}

// A crystal that isn't marked may be beyond its range today, and aging into it.
fn run_out_day(settings: Settings, forecast: Forecast, course: Course, predicted_at: Int) -> Date? {
  from = if forecast.needs_new_crystal { course.first } else { predicted_at }
  course.runs_out_at(settings.range(), from).map(age => date_at(settings, age))
}

// ## What the fields go by

fn course_of(
  settings: Settings,
  measurements: [Measurement],
  today: Date,
  predicted_at: Int,
) -> Course? {
  require measurements.all(each => each.has_code_in(settings.range()))

  claim (result is none) == measurements.is_empty()
  claim if result is some(course) {
    identical(some(course.curve), curve_of(settings.range(), measurements))
      and course.first == max(age_on(settings, today), 0)
      and course.last == max(course.first + 7_305, predicted_at)
  }

  curve = try curve_of(settings.range(), measurements)

  // A device that's installed tomorrow begins then.
  first = max(time.days_between(settings.installed_on, today), 0)
  Course { curve, first, last: max(first + look_ahead_days, predicted_at) }
}

// Earlier readings hold the curve back, so it can miss a crystal that has jumped. The mean is never
// worked out, so that rounding can't bring it within tolerance.
fn latest_readings_are_out(
  settings: Settings,
  measurements: [Measurement],
  current: Code?,
) -> Bool {
  claim result == is_measured_out(settings, measurements, current)

  tolerance = settings.tolerance_ppb else return false
  code = current else return false
  last_age = measurements.map(each => each.age_days).max() else return false
  readings =
    measurements.filter(each => each.age_days == last_age and (each.trim_code else 0) == code)
  readings.sum(each => each.offset_ppb.units).abs() > readings.size * tolerance.units
}

// A rate of 0 doesn't tell, since a long span can give one too.
fn has_span(measurements: [Measurement]) -> Bool {
  claim result
    == (measurements.any(each => each.age_days > 0)
      and not aging.spans_under_a_tenth(measurements.map(each => each.age_days)))

  ages = measurements.map(each => each.age_days)
  ages.min() is some(least) and ages.max() is some(greatest) and aging.shows_aging(least, greatest)
}

// ## The rules

spec fn is_current_code(measurements: [Measurement], trims: [RecordedTrim], code: Code?) -> Bool {
  if trims.is_empty() { return code is none }
  any latest in trims {
    (every other in trims { other.age_days <= latest.age_days })
      and if is_confirmed(measurements, latest) { code == some(latest.code) } else { code is none }
  }
}

spec fn is_confirmed(measurements: [Measurement], latest: RecordedTrim) -> Bool {
  every each in measurements {
    each.age_days <= latest.age_days or (each.trim_code else 0) == latest.code
  }
}

// Of the measurements of the greatest age, those with this code average out of tolerance.
spec fn is_measured_out(settings: Settings, measurements: [Measurement], code: Code?) -> Bool {
  tolerance = settings.tolerance_ppb else return false
  set = code else return false
  any latest in measurements {
    readings = measurements.filter(
      each => each.age_days == latest.age_days and (each.trim_code else 0) == set
    )
    (every other in measurements { other.age_days <= latest.age_days })
      and readings.sum(each => each.offset_ppb.units).abs() > readings.size * tolerance.units
  }
}

spec fn follows_error_rules(settings: Settings, course: Course, outlook: Outlook) -> Bool {
  code = outlook.current_code else return outlook.error_today_ppb is none
  outlook.error_today_ppb is some(error)
    and error.units == course.units_at(course.first) + code * settings.range().step.units
}

// `of` has a claim of its own for a device that was measured out of tolerance.
spec fn follows_retrim_rules(
  settings: Settings,
  measurements: [Measurement],
  course: Course,
  outlook: Outlook,
) -> Bool {
  tolerance = settings.tolerance_ppb else return outlook.retrim_on is none
  code = outlook.current_code else return outlook.retrim_on is none
  is_measured_out(settings, measurements, code)
    or is_retrim_day(course, settings.range(), tolerance, code, age_of(settings, outlook.retrim_on))
}

// There's an error just if there's a current code and a curve.
spec fn follows_state_rules(
  settings: Settings,
  measurements: [Measurement],
  forecast: Forecast,
  outlook: Outlook,
) -> Bool {
  tolerance = settings.tolerance_ppb else return outlook.trim_state == :unknown
  error = outlook.error_today_ppb else return outlook.trim_state == :unknown
  if error.units.abs() > tolerance.units { return outlook.trim_state == :out }
  if is_measured_out(settings, measurements, outlook.current_code) {
    return outlook.trim_state == :out
  }

  if not has_span(measurements) { return outlook.trim_state == :unknown }

  is_due = outlook.retrim_on is some(day) and time.days_between(day, forecast.next_visit_on) > 0
  outlook.trim_state == if is_due { :due } else { :good }
}

// It's always one of the codes that last longest. If a good device's current code is among them,
// it's that one, and otherwise it's the nearest to the recommended code.
spec fn follows_lasting_rules(
  settings: Settings,
  forecast: Forecast,
  course: Course,
  outlook: Outlook,
) -> Bool {
  range = settings.range()
  tolerance = settings.tolerance_ppb else return outlook.lasting_code is none
  recommended = forecast.recommended_code else return false
  is_nearest = is_lasting_code(course, range, tolerance, recommended, outlook.lasting_code)
  if outlook.trim_state != :good { return is_nearest }

  code = outlook.current_code else return false
  if outlook.lasting_code == some(code) {
    return is_lasting_code(course, range, tolerance, code, outlook.lasting_code)
  }

  is_nearest and if course.never_turns_back() { is_outlasted(course, range, tolerance, code) }
}

spec fn follows_run_out_rules(
  settings: Settings,
  forecast: Forecast,
  course: Course,
  outlook: Outlook,
) -> Bool {
  from = if forecast.needs_new_crystal {
    course.first
  } else {
    age_on(settings, forecast.predicted_for)
  }

  0 <= from <= course.last
    and is_run_out_day(
      course,
      settings.range(),
      from,
      age_of(settings, outlook.crystal_runs_out_on),
    )
}

spec fn age_of(settings: Settings, day: Date?) -> Int? {
  if day is some(date) { age_on(settings, date) } else { none }
}
