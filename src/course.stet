// Follows a curve over the days ahead, to find when a code stops being good enough. A day is known
// by the device's age on it.
import ./aging { Curve }
import ./forecast
import ./trim { Code, Ppb, Tolerance, Trim }

// Anything after the last day counts as never.
pub data Course { curve: Curve, first: Int, last: Int } where 0 <= first <= last

pub fn Course.offset_at(self, age: Int) -> Ppb {
  require age >= 0

  forecast.rounded(@curve.offset_at(age))
}

// The first day on which this code isn't within tolerance.
pub fn Course.retrim_at(self, range: Trim, tolerance: Tolerance, code: Code) -> Int? {
  require range.has(code)

  correction = range.correction(code)
  @first_outside(-tolerance - correction, tolerance - correction)
}

// The first day on which cancelling the offset takes more than the range has.
pub fn Course.runs_out_at(self, range: Trim) -> Int? {
  @first_outside(-range.correction(range.highest), -range.correction(range.lowest))
}

// The code that stays within tolerance longest, and of several, the nearest to the preferred one.
pub fn Course.lasting_code(self, range: Trim, tolerance: Tolerance, preferred: Code) -> Code? {
  // These all suit the first day's offset, so the offsets that they suit have no gaps.
  codes = try range.within(tolerance, @offset_at(@first))
  least = -tolerance - codes.correction(codes.highest)
  most = tolerance - codes.correction(codes.lowest)
  last_good = if @first_outside(least, most) is some(age) { age - 1 } else { @last }

  lasting = codes.within(tolerance, @offset_at(last_good)) else panic("a code suits that day")
  preferred.clamp(lasting.lowest, lasting.highest)
}

// A curve never turns back, so an offset that has left these bounds stays outside them. That lets a
// refit look at about 15 days, and not at each of 20 years'.
fn Course.first_outside(self, least: Ppb, most: Ppb) -> Int? {
  if not (least <= @offset_at(@first) <= most) { return @first }
  if least <= @offset_at(@last) <= most { return none }

  var inside = @first, outside = @last
  while outside - inside > 1 {
    middle = inside + (outside - inside) / 2
    if least <= @offset_at(middle) <= most { inside = middle } else { outside = middle }
  }

  outside
}
