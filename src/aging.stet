// Fits a crystal's aging: offset = initial + rate × ln(1 + its age in days).

// A century.
pub type Age = Int where 0 <= it <= 36_525

// The crystal's own offset, without any trim, in parts per billion.
pub data Point { age: Age, offset: F64 }

pub data Curve { initial: F64, rate: F64 }

pub fn Curve.offset_at(self, age: Int) -> F64 {
  require age >= 0

  @initial + @rate * log_age(age)
}

// The day that's added gives a new crystal a finite offset.
fn log_age(age: Int) -> F64 { F64(age).log1p() }

// Fits by least squares. Points that can't tell aging from noise give a flat line.
pub fn fit(points: [Point]) -> Curve? uses nothing {
  claim (result is none) == points.is_empty()

  // Every point still counts, and equally.
  claim if spans_under_a_tenth(points.map(point => point.age)) {
    result is some(curve)
      and identical(curve.rate, 0.0)
      and identical(curve.initial, points.sum(point => point.offset) / F64(points.size))
  }

  ages = points.map(point => point.age)
  (least, greatest) = (try ages.min(), try ages.max())
  mean_offset = mean(points, point => point.offset)
  if not shows_aging(least, greatest) { return Curve { initial: mean_offset, rate: 0.0 } }

  // Sums about the means keep their digits when the ages are large and close together.
  mean_log = mean(points, point => log_age(point.age))
  variance = mean(points, point => (log_age(point.age) - mean_log).powi(2))
  covariance = mean(points, point => (log_age(point.age) - mean_log) * (point.offset - mean_offset))
  rate = covariance / variance
  Curve { initial: mean_offset - rate * mean_log, rate }
}

// The ages have to span a tenth of the greatest. The first test is for when they're all 0.
pub fn shows_aging(least: Age, greatest: Age) -> Bool {
  least < greatest and 10 * (greatest - least) >= greatest
}

fn mean(points: [Point], of: fn(Point) -> F64) -> F64 { points.sum(of) / F64(points.size) }

// Every age is less than a tenth of the greatest away from it.
pub spec fn spans_under_a_tenth(ages: [Int]) -> Bool {
  any greatest in ages {
    every age in ages { age <= greatest and 10 * (greatest - age) < greatest }
  }
}
