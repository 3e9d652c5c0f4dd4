// Works out a device's curve, its offset at the next visit, and the code that cancels that.
import json { Json }
import sql { Row }
import time { Date }
import ./aging { Curve, Point }
import ./device { Measurement, Settings }
import ./trim { Code, CodeRange, Ppb }

// The optional fields are none until the device has been measured.
pub data Forecast is Row {
  measurement_count: Int,
  last_visit_on: Date? = none,
  next_visit_on: Date,
  predicted_for: Date,  // The next visit, or today if that's overdue.
  initial_offset_ppb: Ppb? = none,
  aging_rate_ppb: Ppb? = none,
  predicted_offset_ppb: Ppb? = none,
  predicted_drift_ppb: Ppb? = none,  // The size of that offset, whichever its sign.
  recommended_code: Code? = none,
  headroom: Int? = none,
  needs_new_crystal: Bool = false,
}

pub Forecast is Json { writes_null = true }

// It uses no port, so it can't read any measurements but these.
pub fn of(settings: Settings, measurements: [Measurement], today: Date) -> Forecast uses nothing {
  require measurements.all(each => each.has_code_in(settings.range()))

  // No number overflows. The tests try the bound that `rounded` relies on.
  claim never panics except [date_at, rounded]

  claim (result.predicted_offset_ppb is none) == measurements.is_empty()
  claim follows_advice_rules(settings, result)
  claim result.predicted_for >= today
  claim result.measurement_count == measurements.size
  claim follows_visit_rules(settings, measurements, today, result)

  // The drift is the offset's size, so a slow crystal ranks with one that's as fast.
  claim match result.predicted_offset_ppb {
    some(offset) => result.predicted_drift_ppb is some(drift) and drift.units == offset.units.abs()
    none => result.predicted_drift_ppb is none
  }

  // Readings that are close together never show as aging.
  claim if aging.spans_under_a_tenth(measurements.map(each => each.age_days)) {
    result.aging_rate_ppb is some(rate) and rate.units == 0
  }

  // The next visit is always after the last one, and after every measurement.
  claim every each in measurements { each.age_days < age_on(settings, result.next_visit_on) }

  // The curve is fitted to these measurements, each once and with its trim taken out.
  claim before aging.fit(points) {
    points.size == measurements.size and every i in 0..points.size {
      points[i].age == measurements[i].age_days
        and identical(points[i].offset, F64(measurements[i].untrimmed_offset(settings.range())))
    }
  }

  // What's shown is that curve, and its value at the device's age on the day of the prediction.
  claim if not measurements.is_empty() {
    last aging.fit returned some(curve)
      and result.initial_offset_ppb == some(rounded(curve.initial))
      and result.aging_rate_ppb == some(rounded(curve.rate))
      and result.predicted_offset_ppb == some(
        rounded(curve.offset_at(time.days_between(settings.installed_on, result.predicted_for)))
      )
  }

  // The outlook follows that same curve.
  claim result.predicted_offset_ppb == curve_of(settings.range(), measurements).map(
    curve => rounded(
      curve.offset_at(time.days_between(settings.installed_on, result.predicted_for))
    )
  )

  last_age = measurements.map(each => each.age_days).max()
  next_visit_on = date_at(settings, (last_age else 0) + settings.visit_interval_days)
  predicted_for = if next_visit_on < today { today } else { next_visit_on }

  range = settings.range()
  curve = curve_of(range, measurements)
    else return Forecast { measurement_count: 0, next_visit_on, predicted_for }

  // The code is chosen for the rounded offset, so a technician can check it from what's shown.
  offset = rounded(curve.offset_at(time.days_between(settings.installed_on, predicted_for)))
  advice = range.recommend(-offset)
  Forecast {
    measurement_count: measurements.size,
    last_visit_on: last_age.map(age => date_at(settings, age)),
    next_visit_on,
    predicted_for,
    initial_offset_ppb: rounded(curve.initial),
    aging_rate_ppb: rounded(curve.rate),
    predicted_offset_ppb: offset,
    predicted_drift_ppb: offset.abs(),
    recommended_code: advice.code,
    headroom: range.headroom(advice.code),
    needs_new_crystal: advice.needs_new_crystal,
  }
}

// A forecast is never given the trims, and this shows that it ignores the tolerance.
pub proof fn tolerance_changes_no_forecast(
  settings: Settings,
  tolerance_ppb: trim.Tolerance?,
  measurements: [Measurement],
  today: Date,
) {
  require measurements.all(each => each.has_code_in(settings.range()))

  claim of(Settings { ..settings, tolerance_ppb }, measurements, today)
    == of(settings, measurements, today)
}

// This is the curve before its figures are rounded.
pub fn curve_of(range: CodeRange, measurements: [Measurement]) -> Curve? {
  require measurements.all(each => each.has_code_in(range))

  aging.fit(measurements.map(each => Point {
    age: each.age_days,
    offset: F64(each.untrimmed_offset(range)),
  }))
}

// The desired correction is the predicted offset with its sign turned.
spec fn follows_advice_rules(settings: Settings, forecast: Forecast) -> Bool {
  offset = forecast.predicted_offset_ppb
    else return forecast.recommended_code is none
      and forecast.headroom is none
      and not forecast.needs_new_crystal
  code = forecast.recommended_code else return false
  headroom = forecast.headroom else return false

  trim.is_best_code(settings.range(), -offset.units, code)
    and forecast.needs_new_crystal == trim.is_beyond_range(settings.range(), -offset.units)
    and headroom == min(code - settings.lowest_code, settings.highest_code - code)
}

// The last visit is the day of the oldest age that was measured. The next is an interval after it,
// or after the installation, and the prediction is for that day unless it has passed.
spec fn follows_visit_rules(
  settings: Settings,
  measurements: [Measurement],
  today: Date,
  forecast: Forecast,
) -> Bool {
  is_last = match forecast.last_visit_on {
    some(day) => (any each in measurements { each.age_days == age_on(settings, day) })
      and every each in measurements { each.age_days <= age_on(settings, day) }
    none => measurements.is_empty()
  }

  since = forecast.last_visit_on else settings.installed_on
  is_overdue = time.days_between(forecast.next_visit_on, today) > 0
  is_last
    and time.days_between(since, forecast.next_visit_on) == settings.visit_interval_days
    and forecast.predicted_for == if is_overdue { today } else { forecast.next_visit_on }
}

pub spec fn age_on(settings: Settings, day: Date) -> Int {
  time.days_between(settings.installed_on, day)
}

pub fn date_at(settings: Settings, age: Int) -> Date {
  claim age_on(settings, result) == age

  settings.installed_on.plus_days(age) else panic("no device is installed in the far future")
}

// No fit is steeper than its steepest pair of points, which is 4e9 ppb in a century's last day.
// That curve stays under 3e15 ppb, and a Ppb holds 9e15.
pub fn rounded(ppb: F64) -> Ppb {
  claim if identical(ppb, 0.0) { result.units == 0 }
  claim result.units > Int.min_value()  // So its sign can be turned.

  Ppb.from_float(ppb, :half_even) else panic("the ranges of ages and offsets bound every curve")
}
