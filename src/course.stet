// Follows a curve over the days ahead, to find when a code stops being good enough. A day is known
// by the device's age on it.
import ./aging { Curve }
import ./forecast
import ./trim { Code, CodeRange, Ppb, Tolerance }

// Anything after the last day counts as never.
pub data Course { curve: Curve, first: Int, last: Int } where 0 <= first <= last

pub fn Course.offset_at(self, age: Int) -> Ppb {
  require age >= 0

  claim result.units == @units_at(age)

  forecast.rounded(@curve.offset_at(age))
}

// The first day on which this code isn't within tolerance.
pub fn Course.retrim_at(self, range: CodeRange, tolerance: Tolerance, code: Code) -> Int? {
  require range.has(code)

  claim is_retrim_day(self, range, tolerance, code, result)
  claim (result == @first) == not trim.is_within(range, tolerance, @units_at(@first), code)

  correction = range.correction(code)
  @first_outside(@first, -tolerance - correction, tolerance - correction)
}

// The first day, from that one on, when cancelling the offset takes more than the range has.
pub fn Course.runs_out_at(self, range: CodeRange, from: Int) -> Int? {
  require 0 <= from <= @last

  claim is_run_out_day(self, range, from, result)

  @first_outside(from, -range.correction(range.highest), -range.correction(range.lowest))
}

// The codes that stay within tolerance longest, if any is within it on the first day.
pub fn Course.longest_lasting(self, range: CodeRange, tolerance: Tolerance) -> CodeRange? {
  claim every preferred: Code {
    chosen: Code? = if result is some(codes) { codes.nearest_to(preferred) } else { none }
    is_lasting_code(self, range, tolerance, preferred, chosen)
  }

  claim never panics except [forecast.rounded]

  // These all suit the first day's offset, so the offsets that they suit have no gaps.
  codes = try range.within(tolerance, @offset_at(@first))
  least = -tolerance - codes.correction(codes.highest)
  most = tolerance - codes.correction(codes.lowest)
  last_good = if @first_outside(@first, least, most) is some(age) { age - 1 } else { @last }

  proof trim.leaves_no_gap(codes, tolerance, @units_at(@first), @units_at(last_good))
  lasting = codes.within(tolerance, @offset_at(last_good)) else panic("a code suits that day")

  // They all last to that day, no other does, and no code lasts beyond it.
  prove if @never_turns_back() {
    every code in lasting.lowest..=lasting.highest {
      lasts(self, range, tolerance, code, last_good)
    }
  }

  prove every other in range.lowest..=range.highest {
    if lasts(self, range, tolerance, other, last_good) {
      lasting.lowest <= other <= lasting.highest
    }
  }

  prove every other in range.lowest..=range.highest {
    last_good == @last or not lasts(self, range, tolerance, other, last_good + 1)
  }

  lasting
}

// A curve never turns back, so an offset that has left these bounds stays outside them. That lets a
// refit look at about 15 days, and not at each of 20 years'.
fn Course.first_outside(self, from: Int, least: Ppb, most: Ppb) -> Int? {
  require 0 <= from <= @last

  claim (result == from) == not (least.units <= @units_at(from) <= most.units)
  claim if result is some(age) {
    from <= age <= @last and not (least.units <= @units_at(age) <= most.units)
  }

  claim @day_before(result) < from or least.units <= @units_at(@day_before(result)) <= most.units
  claim if @never_turns_back_from(from) {
    every age in from..=@day_before(result) { least.units <= @units_at(age) <= most.units }
  }

  if not (least <= @offset_at(from) <= most) { return from }
  if least <= @offset_at(@last) <= most { return none }

  var inside = from, outside = @last
  while outside - inside > 1 {
    invariant from <= inside < outside <= @last
    invariant least.units <= @units_at(inside) <= most.units

    // So the offset leaves the bounds between these two days.
    invariant not (least.units <= @units_at(outside) <= most.units)

    middle = inside + (outside - inside) / 2
    if least <= @offset_at(middle) <= most { inside = middle } else { outside = middle }
  }

  outside
}

// ## The rules
// Offsets are in thousandths of a part per billion.

// This is `offset_at` for claims, which need a value even where that would panic.
pub spec fn Course.units_at(self, age: Int) -> Int {
  if age < 0 { return 0 }
  (Ppb.from_float(@curve.offset_at(age), :half_even) else 0).units
}

// The prover can't see into a logarithm, so the rules suppose this, and the tests try it.
pub spec fn Course.never_turns_back(self) -> Bool { @never_turns_back_from(@first) }

spec fn Course.never_turns_back_from(self, from: Int) -> Bool {
  every age in from..=@last {
    every later in age..=@last {
      @units_at(from) <= @units_at(age) <= @units_at(later)
        or @units_at(from) >= @units_at(age) >= @units_at(later)
    }
  }
}

// For never, that's the last day.
spec fn Course.day_before(self, end: Int?) -> Int {
  if end is some(age) { age - 1 } else { @last }
}

pub spec fn is_retrim_day(
  course: Course,
  range: CodeRange,
  tolerance: Tolerance,
  code: Int,
  end: Int?,
) -> Bool {
  (if end is some(age) {
    course.first <= age <= course.last
      and not trim.is_within(range, tolerance, course.units_at(age), code)
  })
    and if course.never_turns_back() {
      lasts(course, range, tolerance, code, course.day_before(end))
    }
}

pub spec fn is_run_out_day(course: Course, range: CodeRange, from: Int, end: Int?) -> Bool {
  (if end is some(age) {
    from <= age <= course.last and trim.is_beyond_range(range, -course.units_at(age))
  })
    and if course.never_turns_back_from(from) {
      every age in from..=course.day_before(end) {
        not trim.is_beyond_range(range, -course.units_at(age))
      }
    }
}

pub spec fn is_lasting_code(
  course: Course,
  range: CodeRange,
  tolerance: Tolerance,
  preferred: Int,
  chosen: Code?,
) -> Bool {
  today = course.units_at(course.first)
  code = chosen else return every other in range.lowest..=range.highest {
    not trim.is_within(range, tolerance, today, other)
  }

  range.lowest <= code <= range.highest
    and trim.is_within(range, tolerance, today, code)
    and if course.never_turns_back() {
      every other in range.lowest..=range.highest {
        not outlasts(course, range, tolerance, other, code)
          and (outlasts(course, range, tolerance, code, other)
            or (code - preferred).abs() <= (other - preferred).abs())
      }
    }
}

pub spec fn is_outlasted(
  course: Course,
  range: CodeRange,
  tolerance: Tolerance,
  code: Int,
) -> Bool {
  any other in range.lowest..=range.highest { outlasts(course, range, tolerance, other, code) }
}

// The code is within tolerance on every day from the first to this one.
spec fn lasts(
  course: Course,
  range: CodeRange,
  tolerance: Tolerance,
  code: Int,
  until: Int,
) -> Bool {
  every age in course.first..=until { trim.is_within(range, tolerance, course.units_at(age), code) }
}

spec fn outlasts(
  course: Course,
  range: CodeRange,
  tolerance: Tolerance,
  code: Int,
  other: Int,
) -> Bool {
  any age in course.first..=course.last {
    lasts(course, range, tolerance, code, age) and not lasts(course, range, tolerance, other, age)
  }
}
