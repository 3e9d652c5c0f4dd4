fn fitted(points: [Point]) -> Curve { fit(points) else panic("there are points") }

fn is_close(a: F64, b: F64) -> Bool { (a - b).abs() < 0.000_1 }

fn is_too_short(ages: [Age]) -> Bool {
  (least, greatest) = (ages.min() else 0, ages.max() else 0)
  least == greatest or 10 * (greatest - least) < greatest
}

expect fit([]) is none

test "points of one age give a flat line through their mean" {
  expect fitted([Point { age: 9, offset: 25.0 }]).offset_at(900) == 25.0

  age: Age = each(0, 6)
  points = [10.0, 20.0, 60.0].map(offset => Point { age, offset })
  expect fitted(points) == Curve { initial: 30.0, rate: 0.0 }
}

test "the offset grows as much from 9 days to 99 as from 99 to 999" {
  curve = fitted([Point { age: 9, offset: 100.0 }, Point { age: 99, offset: 150.0 }])
  expect is_close(curve.offset_at(0), 50.0)
  expect is_close(curve.offset_at(999), 200.0)
}

test "a true curve is found again" (initial: i16, rate: i16, ages: List<Age>) {
  if is_too_short(ages) { return }
  curve =
    fitted(ages.map(age => Point { age, offset: F64(initial) + F64(rate) * F64(age + 1).ln() }))
  expect is_close(curve.initial, F64(initial)) and is_close(curve.rate, F64(rate))
}

// At the least sum of squares, the errors add up to nothing, and so do the errors times the logs.
// A flat line has no rate to choose, so only the first holds of it.
test "no other curve fits noisy points better" (readings: List<(Age, i16)>) {
  points = readings.map(((age, offset)) => Point { age, offset: F64(offset) })
  curve = fit(points) else return
  errors = points.map(point => (point.offset - curve.offset_at(point.age), F64(point.age + 1).ln()))
  expect is_close(errors.sum(((error, _)) => error) / F64(points.size), 0.0)
  if is_too_short(points.map(point => point.age)) {
    expect curve.rate == 0.0
  } else {
    expect is_close(errors.sum(((error, log)) => error * log) / F64(points.size), 0.0)
  }
}

test "old ages keep their digits, a day apart or a tenth" {
  last = Point { age: 36_525, offset: 1_000_000.001 }
  flat = fitted([Point { age: 36_524, offset: 1_000_000.0 }, copy last])
  expect is_close(flat.offset_at(36_535), 1_000_000.000_5)

  sloped = fitted([Point { age: 32_872, offset: 1_000_000.0 }, last])
  expect is_close(sloped.offset_at(0), 999_999.901_3)
}

// So a curve never turns back, which src/course.stet relies on. No date makes a device older.
test "each day's logarithm is greater than the last's" {
  for age in 0..3_700_000 { expect log_age(age) < log_age(age + 1) }
}
