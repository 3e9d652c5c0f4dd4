// Chooses the trim code for a desired correction. The arithmetic is exact, so a tie is a true tie.
must not panic

// Parts per billion, to the thousandth.
pub type Ppb = Decimal(3)

// A billion parts per billion is the whole frequency, which no offset or correction exceeds.
pub const whole: Ppb = 1_000_000_000

pub type Step = Ppb where 0 < it <= whole
pub type Tolerance = Step  // The size of the greatest error that a device may run with.
pub type Code = Int where -2_147_483_648 <= it <= 2_147_483_647

// A code corrects the frequency by that many steps. The range needn't include zero.
pub data CodeRange { step: Step, lowest: Code, highest: Code }
  where is_possible(step, lowest, highest)

pub fn is_possible(step: Step, lowest: Code, highest: Code) -> Bool {
  most_steps = whole.units / step.units
  -most_steps <= lowest <= highest <= most_steps
}

pub fn CodeRange.has(self, code: Int) -> Bool { @lowest <= code <= @highest }

pub fn CodeRange.nearest_to(self, code: Code) -> Code { code.clamp(@lowest, @highest) }

pub fn CodeRange.correction(self, code: Code) -> Ppb {
  require @has(code)
  claim result.units == code * @step.units
  claim -whole <= result <= whole

  Ppb.units(@step.units * code)
}

// How many codes are left between this one and the nearer end of the range.
pub fn CodeRange.headroom(self, code: Code) -> Int {
  require @has(code)
  claim @has(code - result) and @has(code + result)
  claim code - result == @lowest or code + result == @highest
  claim result >= 0

  min(code - @lowest, @highest - code)
}

pub data Advice { code: Code, needs_new_crystal: Bool }

pub fn CodeRange.recommend(self, desired: Ppb) -> Advice {
  claim is_best_code(self, desired.units, result.code)
  claim result.needs_new_crystal == is_beyond_range(self, desired.units)
  claim if desired.units < @lowest * @step.units { result.code == @lowest }
  claim if desired.units > @highest * @step.units { result.code == @highest }

  // A device that keeps its crystal is left at most half a step off.
  claim result.needs_new_crystal or 2 * miss(self, desired.units, result.code) <= @step.units

  // If the trim can be turned off, following the advice is never worse than that.
  claim if @has(0) {
    miss(self, desired.units, result.code) <= desired.units.abs()
  }

  if desired < @correction(@lowest) { return Advice { code: @lowest, needs_new_crystal: true } }
  if desired > @correction(@highest) { return Advice { code: @highest, needs_new_crystal: true } }

  below = desired.units.floor_div(@step.units)
  twice_the_rest = 2 * desired.units.floor_mod(@step.units)
  rounds_up = twice_the_rest > @step.units or (twice_the_rest == @step.units and below < 0)
  Advice { code: if rounds_up { below + 1 } else { below }, needs_new_crystal: false }
}

// The codes that leave this offset within tolerance, if there are any.
pub fn CodeRange.within(self, tolerance: Tolerance, offset: Ppb) -> CodeRange? {
  claim every code: Int {
    (result is some(codes) and codes.lowest <= code <= codes.highest)
      == (@lowest <= code <= @highest and is_within(self, tolerance, offset.units, code))
  }

  claim if result is some(codes) { codes.step == @step }

  if offset < -tolerance - @correction(@highest) { return none }
  if offset > tolerance - @correction(@lowest) { return none }

  lowest = max(@lowest, (-tolerance - offset).units.ceil_div(@step.units))
  highest = min(@highest, (tolerance - offset).units.floor_div(@step.units))
  if lowest > highest { return none }
  CodeRange { step: @step, lowest, highest }
}

// ## The rules, in SPEC.md's terms
// `desired` and `offset` are in thousandths of a part per billion.

spec fn miss(range: CodeRange, desired: Int, code: Int) -> Int {
  (code * range.step.units - desired).abs()
}

// The code is in range, and every other is further off, or as far off and of greater magnitude.
pub spec fn is_best_code(range: CodeRange, desired: Int, code: Int) -> Bool {
  range.lowest <= code <= range.highest and every other in range.lowest..=range.highest {
    other == code
      or miss(range, desired, code) < miss(range, desired, other)
      or (miss(range, desired, code) == miss(range, desired, other) and code.abs() < other.abs())
  }
}

pub spec fn is_beyond_range(range: CodeRange, desired: Int) -> Bool {
  desired < range.lowest * range.step.units or desired > range.highest * range.step.units
}

// A code's error is the offset plus its correction.
pub spec fn is_within(range: CodeRange, tolerance: Tolerance, offset: Int, code: Int) -> Bool {
  (offset + code * range.step.units).abs() <= tolerance.units
}

// If both ends of a range suit one offset, every offset that's in its reach has a code.
pub proof fn leaves_no_gap(range: CodeRange, tolerance: Tolerance, suited: Int, offset: Int) {
  require is_within(range, tolerance, suited, range.lowest)
  require is_within(range, tolerance, suited, range.highest)
  require offset + range.highest * range.step.units >= -tolerance.units
  require offset + range.lowest * range.step.units <= tolerance.units

  claim any code in range.lowest..=range.highest { is_within(range, tolerance, offset, code) }
}
