import ./aging { Age }
import ./device { Interval, Offset }
import ./samples { clock, day, measured }

const narrow = Settings { ..clock, lowest_code: -20, highest_code: 30, tolerance_ppb: none }

test "a device that hasn't been measured has a next visit, and no advice" {
  expect of(narrow, [], day(5))
    == Forecast { measurement_count: 0, next_visit_on: day(900), predicted_for: day(900) }
}

// 20 ppb for each tenfold of age is 20 / ln(10) for each unit of its logarithm.
test "the code cancels the offset at the next visit, whatever order measurements came in" {
  expect of(narrow, [measured(99, 70), measured(9, 50)], day(100)) == Forecast {
    measurement_count: 2,
    last_visit_on: day(99),
    next_visit_on: day(999),
    predicted_for: day(999),
    initial_offset_ppb: 30,
    aging_rate_ppb: 8.686,
    predicted_offset_ppb: 90,
    predicted_drift_ppb: 90,
    recommended_code: -9,
    headroom: 11,
    needs_new_crystal: false,
  }
}

test "a slow crystal gets a positive code, and its drift has no sign" {
  slow = of(narrow, [measured(9, -35)], day(9))
  expect slow.recommended_code == 3 and slow.predicted_drift_ppb == 35
}

test "an overdue device is predicted for today" {
  overdue = of(narrow, [measured(9, 50), measured(99, 70)], day(9_999))
  expect overdue.next_visit_on == day(999) and overdue.predicted_for == day(9_999)
  expect overdue.predicted_offset_ppb == 110
}

test "a trim that was set doesn't count as aging" {
  expect of(narrow, [measured(9, 50), measured(99, 20, trim_code: -5)], day(100))
    == of(narrow, [measured(9, 50), measured(99, 70)], day(100))
}

test "a crystal that will drift out of range is marked before it does" {
  worn = of(narrow, [measured(9, 150), measured(99, 190)], day(100))
  expect worn.needs_new_crystal and worn.recommended_code == -20 and worn.headroom == 0
}

// The crystal holds still, so the two readings differ only by noise.
test "no two readings magnify their noise sevenfold by twice the device's age" (
  age: Interval,
  days_before: Age,
  noise: i16,
) {
  readings = [measured(max(age - days_before, 0), 0), measured(age, Ppb(noise))]
  forecast = of(Settings { ..narrow, visit_interval_days: age }, readings, day(age))
  expect forecast.predicted_offset_ppb is some(offset)
    and (offset - Ppb(noise)).abs() <= Ppb(noise).abs() * 7
}

test "the steepest curve that two readings can give fits" {
  expect of(widest, [extreme(9, false), extreme(10, true)], last_day).needs_new_crystal
}

test "any measurements give advice" (readings: List<(Age, Offset)>, interval: Interval, age: Age) {
  measurements = readings.map(((at, offset)) => measured(at, offset))
  forecast = of(Settings { ..narrow, visit_interval_days: interval }, measurements, day(age))
  expect (forecast.recommended_code is none) == readings.is_empty()
}

// ## The bound that `rounded` relies on

const widest = Settings {
  ..narrow,
  installed_on: Date { year: 1, month: 1, day: 1 },
  trim_step_ppb: trim.whole,
  lowest_code: -1,
  highest_code: 1,
}

const last_day = Date { year: 9999, month: 12, day: 31 }

// With the trim pulling the other way, the crystal's own offset is 2e9 ppb.
fn extreme(age: Age, is_fast: Bool) -> Measurement {
  if is_fast { measured(age, trim.whole, -1) } else { measured(age, -trim.whole, 1) }
}

// Close ages alone give a flat curve, so they're also tried with one that's just early enough.
fn stays_in_bounds(measurements: [Measurement]) -> Bool {
  greatest = measurements.map(one => one.age_days).max() else panic("there are measurements")
  is_in_bounds(measurements)
    and [false, true].all(
      is_fast => is_in_bounds(measurements + [extreme(greatest * 9 / 10, is_fast)])
    )
}

// A curve is furthest out at age 0 or on the last day that there is.
fn is_in_bounds(measurements: [Measurement]) -> Bool {
  far = of(widest, measurements, last_day)
  [far.initial_offset_ppb, far.aging_rate_ppb, far.predicted_offset_ppb].all(
    value => value is some(ppb) and ppb.abs() < 3_000_000_000_000_000
  )
}

test "the greatest jump on any one day stays in bounds" {
  for age in 0..36_525 {
    expect stays_in_bounds([extreme(age, false), extreme(age + 1, true)])
  }
}

test "the most measurements stay in bounds, however they're split between the last two days" {
  (earlier, is_rising) = (each(1, 5_000, 9_999), each(false, true))
  expect stays_in_bounds(List.filled_by(10_000, at => {
    if at < earlier { extreme(36_524, not is_rising) } else { extreme(36_525, is_rising) }
  }))
}

type LastDays = Age where it >= 36_522

test "extreme offsets stay in bounds" (late: List<(LastDays, Bool)>, others: List<(Age, Bool)>) {
  crowded = late.map(((age, is_fast)) => extreme(age, is_fast))
  for measurements in [
    copy crowded,
    crowded + others.map(((age, is_fast)) => extreme(age, is_fast)),
  ] {
    expect measurements.is_empty() or stays_in_bounds(measurements)
  }
}
