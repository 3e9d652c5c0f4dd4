const byte_range = CodeRange { step: 10, lowest: -128, highest: 127 }

// The offset is 70 on the first day, and grows by 20 for each tenfold of age.
fn rising() -> Course {
  Course { curve: Curve { initial: 30.0, rate: 20.0 / F64(10).ln() }, first: 99, last: 7_404 }
}

fn Course.lasting_code(self, range: CodeRange, tolerance: Tolerance, preferred: Code) -> Code? {
  @longest_lasting(range, tolerance).map(codes => codes.nearest_to(preferred))
}

test "a code lasts until its error is more than the tolerance" {
  expect rising().retrim_at(byte_range, 12, -9) == 99
  expect rising().retrim_at(byte_range, 12, -7) == 398
  expect rising().retrim_at(byte_range, 10, -8) == 1_000
  expect rising().retrim_at(byte_range, 50, -8) is none
}

test "the last day is looked at, and the one after it isn't" {
  expect Course { ..rising(), last: 398 }.retrim_at(byte_range, 12, -7) == 398
  expect Course { ..rising(), last: 397 }.retrim_at(byte_range, 12, -7) is none
}

test "a crystal that's out of range on the first day has run out, even if it's coming back" {
  expect rising().runs_out_at(CodeRange { step: 10, lowest: -128, highest: -8 }, from: 99) == 99
}

test "a lasting code is found among all 2^32" {
  widest = CodeRange { step: 0.001, lowest: -2_147_483_648, highest: 2_147_483_647 }
  expect rising().lasting_code(widest, 12, -90_000) == -82_000
  expect rising().lasting_code(widest, trim.whole, -90_000) == -90_000
}

// ## Against a walk through every day and every code

type Small = Int where -6 <= it <= 6
type Units = Int where 1 <= it <= 24

// The first day that fails, or the day after the last.
fn Course.walk(self, holds: fn(Int) -> Bool) -> Int {
  for age in @first..=@last {
    if not holds(@offset_at(age).units) { return age }
  }

  @last + 1
}

// The figures are a few thousandths of a ppb, so that ties and rounding come up often.
test "the searches agree with a walk" (
  curve: (i8, i8),
  days: (u8, u8),
  sizes: (Units, Units),
  codes: (Small, Small, Small),
) {
  (initial, rate) = (F64(curve.0) / 2_000.0, F64(curve.1) / 8_000.0)
  course = Course { curve: Curve { initial, rate }, first: days.0 / 16, last: Int(days.0) + days.1 }
  (step, tolerance) = sizes
  ordered = [codes.0, codes.1, codes.2].sorted()
  (lowest, preferred, highest) = (ordered[0], ordered[1], ordered[2])
  range = CodeRange { step: Ppb.units(step), lowest, highest }
  never_at = course.last + 1

  expect (course.runs_out_at(range, from: course.first) else never_at)
    == course.walk(offset => lowest * step <= -offset <= highest * step)

  var best: Int? = none, best_rank = (course.first, 0)
  for code in lowest..=highest {
    end = course.walk(offset => (offset + code * step).abs() <= tolerance)
    expect (course.retrim_at(range, Ppb.units(tolerance), code) else never_at) == end

    rank = (end, -(code - preferred).abs())
    if rank > best_rank {
      best = code
      best_rank = rank
    }
  }

  expect course.lasting_code(range, Ppb.units(tolerance), preferred) == best
}

test "a rounded offset never turns back" (initial: i32, rate: i32, scale: Small, first: aging.Age) {
  curve = Curve { initial: F64(initial) / 7.0, rate: F64(rate) * F64(10).powi(scale - 6) }
  course = Course { curve, first, last: first + 200 }
  offsets = List.filled_by(201, day => course.offset_at(first + day))
  expect if rate >= 0 { offsets.is_sorted() } else { offsets.reversed().is_sorted() }
}
