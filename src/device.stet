// What technicians say about a device.
import error
import json { Json }
import sql { Row }
import time { Date }
import unicode
import ./aging { Age }
import ./trim { Code, CodeRange, Ppb, Step, Tolerance }

pub type Serial = Text where 1 <= it.char_count() <= 100
pub type Interval = Age where it >= 1

// Nobody can see these characters, so they'd let one device be entered twice. This isn't a rule of
// the type, since devices that were saved with them still have to be read.
pub fn is_tidy(serial: Str) -> Bool { unicode.trim(serial) == serial and not serial.has_controls() }

pub data Settings is Row {
  serial: Serial,
  installed_on: Date,  // The crystal's age is counted from this day.
  visit_interval_days: Interval,
  trim_step_ppb: Step,
  lowest_code: Code,
  highest_code: Code,
  tolerance_ppb: Tolerance? = none,
}
  where trim.is_possible(trim_step_ppb, lowest_code, highest_code),
    "must have lowest_code <= highest_code, and neither may correct by over 1,000,000,000 ppb"

pub Settings is Json { writes_null = true }

pub fn Settings.range(self) -> CodeRange {
  claim result.step == @trim_step_ppb
  claim result.lowest == @lowest_code and result.highest == @highest_code

  CodeRange { step: @trim_step_ppb, lowest: @lowest_code, highest: @highest_code }
}

// `today` is in UTC, and a site to the east may be a day ahead of it.
pub fn Settings.has_reached(self, age: Age, today: Date) -> Bool {
  age <= time.days_between(@installed_on, today) + 1
}

pub type Offset = Ppb where -trim.whole <= it <= trim.whole

pub data Measurement is Json, Row {
  age_days: Age,
  offset_ppb: Offset,       // Positive if the device runs fast.
  trim_code: Code? = none,  // The code that was set as it was measured, if any.
}

// A measurement as it's sent. A trim_code that's null is some(none), and one that's left out is
// none.
pub data NewMeasurement is Json { age_days: Age, offset_ppb: Offset, trim_code: Code?? }

// The service can't know what was set, and a wrong guess can turn its advice around.
pub fn NewMeasurement.checked(self) -> Measurement {
  claim fails == (@trim_code is none)

  trim_code =
    error.check_field("trim_code", @trim_code, "is needed, and is null if no trim was set")
  Measurement { age_days: @age_days, offset_ppb: @offset_ppb, trim_code }
}

// The code that a technician left set at that age.
pub data RecordedTrim is Json, Row { age_days: Age, code: Code }

// Why a device can't have a measurement or a trim.
pub table Misfit           | code: error.Sentence | reason: error.Sentence {
  measurement_in_future    | "in_the_future"      | "A measurement's age is more than the device has reached."
  measurement_out_of_range | "code_out_of_range"  | "A measurement's trim_code is outside the device's range."
  trim_in_future           | "in_the_future"      | "A trim's age is more than the device has reached."
  trim_out_of_range        | "code_out_of_range"  | "A trim's code is outside the device's range."
}

// A measurement or a trim, which has to fit its device's settings.
pub trait Entry { misfit(self, settings: Settings, today: Date) -> Misfit? }

pub Measurement is Entry {
  fn misfit(self, settings: Settings, today: Date) -> Misfit? {
    claim (result is none) == fits(settings, @age_days, @trim_code, today)

    if not settings.has_reached(@age_days, today) { return :measurement_in_future }
    if not @has_code_in(settings.range()) { return :measurement_out_of_range }
    none
  }
}

pub RecordedTrim is Entry {
  fn misfit(self, settings: Settings, today: Date) -> Misfit? {
    claim (result is none) == fits(settings, @age_days, @code, today)

    if not settings.has_reached(@age_days, today) { return :trim_in_future }
    if not settings.range().has(@code) { return :trim_out_of_range }
    none
  }
}

// It was made by tomorrow, with a code that the device has.
spec fn fits(settings: Settings, age: Age, trim_code: Code?, today: Date) -> Bool {
  age - time.days_between(settings.installed_on, today) <= 1
    and if trim_code is some(code) { settings.lowest_code <= code <= settings.highest_code }
}

pub fn Measurement.has_code_in(self, range: CodeRange) -> Bool {
  code = @trim_code else return true
  range.has(code)
}

// The crystal's own offset. A fit to trimmed offsets would take each adjustment for aging.
pub fn Measurement.untrimmed_offset(self, range: CodeRange) -> Ppb {
  require @has_code_in(range)

  // What was measured is the crystal's own offset plus the correction that was set.
  claim result.units + (@trim_code else 0) * range.step.units == @offset_ppb.units

  code = @trim_code else return @offset_ppb
  @offset_ppb - range.correction(code)
}

// A technician sets the recommended code on a crystal that holds still, and measures it again. What
// they see is within half a step of zero, and logging it shows the same crystal, so the advice
// can't run away from one visit to the next.
pub proof fn following_advice_is_stable(range: CodeRange, own_offset: Offset, again: Measurement) {
  spec advice = range.recommend(-own_offset)

  require again.trim_code == some(advice.code)
  require again.offset_ppb == own_offset + range.correction(advice.code)

  claim again.untrimmed_offset(range) == own_offset
  claim advice.needs_new_crystal or 2 * again.offset_ppb.units.abs() <= range.step.units
}
