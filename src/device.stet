// What technicians say about a device.
import json { Json }
import sql { Row }
import time { Date }
import ./aging { Age }
import ./trim { Code, Step }

pub type Serial = Text where 1 <= it.char_count() <= 100
pub type Interval = Age where it >= 1

pub data Settings is Json, Row {
  serial: Serial,
  installed_on: Date,  // The crystal's age is counted from this day.
  visit_interval_days: Interval,
  trim_step_ppb: Step,
  lowest_code: Code,
  highest_code: Code,
}
  where trim.is_possible(trim_step_ppb, lowest_code, highest_code),
    "must have lowest_code <= highest_code, and neither may correct by over 1,000,000,000 ppb"

// `today` is in UTC, and a site to the east may be a day ahead of it.
pub fn Settings.has_reached(self, age: Age, today: Date) -> Bool {
  age <= time.days_between(@installed_on, today) + 1
}
