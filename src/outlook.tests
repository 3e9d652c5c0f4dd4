import ./aging { Age }
import ./device { Offset }
import ./samples { clock, day, measured }

fn set(age_days: Age, code: Code) -> RecordedTrim { RecordedTrim { age_days, code } }

// The offset is 30 at first, and grows by 20 for each tenfold of age.
fn rising() -> List<Measurement> { [measured(9, 50), measured(99, 70)] }

fn at_age(
  age: Int,
  settings: Settings,
  measurements: [Measurement],
  trims: [RecordedTrim],
) -> Outlook {
  of(settings, measurements, trims, forecast.of(settings, measurements, day(age)), day(age))
}

test "a slow crystal's outlook mirrors a fast one's" {
  sign = each(1, -1)
  measurements = [measured(9, Ppb(50 * sign)), measured(99, Ppb(70 * sign))]
  narrow = Settings { ..clock, lowest_code: -10, highest_code: 10 }
  expect at_age(99, narrow, measurements, [set(99, -8 * sign)]) == Outlook {
    current_code: -8 * sign,
    error_today_ppb: Ppb(-10 * sign),
    retrim_on: day(99 + 1_159),
    trim_state: :good,
    lasting_code: -8 * sign,
    crystal_runs_out_on: day(99 + 3_063),
  }
}

test "only a later measurement with another code makes the record stale" {
  expect current_code([], [set(9, 1), set(50, 2), set(20, 3)]) == 2
  expect current_code([measured(49, 0, 1), measured(50, 0, 1)], [set(50, 2)]) == 2
  expect current_code([measured(51, 0, 1), measured(52, 0, 2)], [set(50, 2)]) is none
  expect current_code([measured(51, 0)], [set(50, 2)]) is none
  expect current_code([measured(51, 0)], [set(50, 0)]) == 0
}

test "only the readings of the greatest age count, and only those with the current code" {
  steady = [measured(9, 70), measured(50, 70), measured(90, 70), measured(99, 70)]
  (more, expected) = each(
    ([measured(99, 13, -7)][..], TrimState.out),
    ([measured(99, -13, -7), measured(99, 10, -6)][..], TrimState.out),
    ([measured(99, 13, -7), measured(99, -13, -7)][..], TrimState.good),
    ([measured(99, 13, -6)][..], TrimState.good),
    ([measured(98, 13, -7)][..], TrimState.good),
  )
  expect at_age(99, clock, more + steady, [set(99, -7)]).trim_state == expected
}

test "a steady crystal is good if its readings have a span, and unknown if they haven't" {
  (ages, expected) =
    each(((90, 100), TrimState.good), ((91, 100), TrimState.unknown), ((0, 0), TrimState.unknown))
  measurements = [measured(ages.0, 70), measured(ages.1, 70)]
  expect at_age(100, clock, measurements, [set(100, -7)]).trim_state == expected
}

test "a device that's installed tomorrow is looked at from tomorrow" {
  early = at_age(-1, clock, [measured(0, 70)], [set(0, -5)])
  expect early.error_today_ppb == 20 and early.retrim_on == day(0) and early.trim_state == :out
}

// The offset passes 110 at the age of 10,000 days.
test "the look-ahead is 7,305 days, or to the next visit if that's later" {
  narrow = Settings { ..clock, lowest_code: -11 }
  expect at_age(2_695, narrow, rising(), []).crystal_runs_out_on == day(10_000)
  expect at_age(2_694, narrow, rising(), []).crystal_runs_out_on is none

  (reaching, short) = (
    Settings { ..narrow, visit_interval_days: 9_901 },
    Settings { ..narrow, visit_interval_days: 9_900 },
  )
  expect at_age(99, reaching, rising(), []).crystal_runs_out_on == day(10_000)
  expect at_age(99, short, rising(), []).crystal_runs_out_on is none
}

test "an overdue device goes from good to out, and is never due" {
  expect at_age(1_257, clock, rising(), [set(99, -8)]).trim_state == :good
  expect at_age(1_258, clock, rising(), [set(99, -8)]).trim_state == :out
}

test "a device that's given its lasting code isn't told to change it again" {
  settings = Settings { ..clock, tolerance_ppb: Ppb(each(5, 12, 25, 50)) }
  before = at_age(99, settings, rising(), [set(99, each(-13..=-2))])
  lasting = before.lasting_code else panic("a code is within half a step")
  expect at_age(99, settings, rising(), [set(99, lasting)]).lasting_code == lasting
}

test "any measurements give an outlook" (
  readings: List<(Age, Offset)>,
  tolerance: trim.Tolerance,
  age: Age,
  code: i8,
) {
  measurements = readings.map(((at, offset)) => measured(at, offset))
  outlook =
    at_age(age, Settings { ..clock, tolerance_ppb: tolerance }, measurements, [set(36_525, code)])
  expect (outlook.error_today_ppb is none) == readings.is_empty()

  // They're all untrimmed, so they only count against code 0.
  last_age = readings.map(one => one.0).max()
  latest = readings.filter(one => one.0 == last_age and code == 0)
  expect (outlook.trim_state == :out)
    == ((outlook.error_today_ppb is some(error) and error.abs() > tolerance)
      or latest.sum(one => one.1.units).abs() > latest.size * tolerance.units)
}
