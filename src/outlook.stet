// Works out how a device's trim stands today, and how long it and the crystal will last.
import json { Json }
import sql { Row }
import time { Date }
import ./aging
import ./course { Course }
import ./device { Measurement, RecordedTrim, Settings }
import ./forecast { Forecast }
import ./trim { Code, Ppb }

// Twenty years.
const look_ahead_days = 7_305

pub type TrimState = unknown | out | due | good
pub TrimState is Json, Row

// A field is none for never, or if something that it needs is missing.
pub data Outlook is Row {
  current_code: Code? = none,
  error_today_ppb: Ppb? = none,
  retrim_on: Date? = none,
  trim_state: TrimState = :unknown,
  lasting_code: Code? = none,
  crystal_runs_out_on: Date? = none,
}

pub Outlook is Json { writes_null = true }

// `advice` is the forecast from the same settings, measurements and day.
pub fn of(
  settings: Settings,
  measurements: [Measurement],
  trims: [RecordedTrim],
  advice: Forecast,
  today: Date,
) -> Outlook uses nothing {
  require measurements.all(each => each.has_code_in(settings.trim()))
  require trims.all(each => settings.trim().has(each.code))

  range = settings.trim()
  var outlook = Outlook { current_code: current_code(measurements, trims) }
  ahead = course_of(settings, measurements, advice, today) else return outlook
  outlook.crystal_runs_out_on = ahead.runs_out_at(range).map(age => forecast.date_at(settings, age))
  outlook.error_today_ppb =
    outlook.current_code.map(code => ahead.offset_at(ahead.first) + range.correction(code))

  tolerance = settings.tolerance_ppb else return outlook
  recommended = advice.recommended_code else panic("a device with a curve has a recommended code")
  outlook.lasting_code = ahead.lasting_code(range, tolerance, recommended)

  code = outlook.current_code else return outlook
  retrim_at = ahead.retrim_at(range, tolerance, code)
  outlook.retrim_on = retrim_at.map(age => forecast.date_at(settings, age))
  outlook.trim_state = state(
    is_out: retrim_at == ahead.first,
    has_span: has_span(measurements),
    is_due: outlook.retrim_on is some(day) and day < advice.next_visit_on,
  )
  outlook
}

// A later measurement with another code shows that someone changed it and didn't say so.
fn current_code(measurements: [Measurement], trims: [RecordedTrim]) -> Code? {
  latest = try trims.max_by(each => each.age_days)
  is_stale = measurements.any(
    each => each.age_days > latest.age_days and (each.trim_code else 0) != latest.code
  )
  if is_stale { none } else { latest.code }
}

fn course_of(
  settings: Settings,
  measurements: [Measurement],
  advice: Forecast,
  today: Date,
) -> Course? {
  curve = try forecast.curve_of(settings.trim(), measurements)

  // A device that's installed tomorrow begins then.
  first = max(time.days_between(settings.installed_on, today), 0)
  predicted_at = time.days_between(settings.installed_on, advice.predicted_for)
  Course { curve, first, last: max(first + look_ahead_days, predicted_at) }
}

// A rate of 0 doesn't tell, since a long span can give one too.
fn has_span(measurements: [Measurement]) -> Bool {
  ages = measurements.map(each => each.age_days)
  ages.min() is some(least) and ages.max() is some(greatest) and aging.shows_aging(least, greatest)
}

// This is for a device that has a tolerance, a current code and a curve.
table state(is_out: Bool, has_span: Bool, is_due: Bool) -> TrimState {
  true  | _     | _     => :out
  false | false | _     => :unknown
  false | true  | true  => :due
  false | true  | false => :good
}
