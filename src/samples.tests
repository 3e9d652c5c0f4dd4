// The values that the tests of the forecast and of the outlook share.
import time { Date }
import ./aging { Age }
import ./device { Measurement, Offset, Settings }
import ./trim { Code }

pub const clock = Settings {
  serial: "A-1",
  installed_on: Date { year: 2020, month: 1, day: 1 },
  visit_interval_days: 900,
  trim_step_ppb: 10,
  lowest_code: -128,
  highest_code: 127,
  tolerance_ppb: 12,
}

// The day on which the clock is that old.
pub fn day(age: Int) -> Date {
  clock.installed_on.plus_days(age) else panic("that's a date")
}

pub fn measured(age_days: Age, offset_ppb: Offset, trim_code: Code? = none) -> Measurement {
  Measurement { age_days, offset_ppb, trim_code }
}
