// A site's saved devices and their measurements. Every change to them is made here, and saves the
// forecast that follows from it in the same transaction.
import error
import format { Flat }
import json { Json }
import sql { Row }
import time
import uuid
import server/db { Tx }
import server/row_ids { Id }
import ./access { Devices, Measurements, Site }
import ./device { Measurement, Settings }
import ./forecast { Forecast }

// A refit reads them all. This is one a day for 27 years.
const max_measurements = 10_000

pub data Device is Json, Row { id: Id<Devices>, settings: Flat<Settings>, forecast: Flat<Forecast> }
pub data Logged is Json, Row { id: Id<Measurements>, measurement: Flat<Measurement> }

// Another site's device gets 404, as if it didn't exist.
pub fn find(edit tx: Tx, site: Site, id: Id<Devices>) -> Device {
  error.found(tx.find<Device>(access.readable_devices(site), id))
}

// Changes to one device then take turns, where they'd otherwise find their conflict at the end.
fn lock(edit tx: Tx, site: Site, id: Id<Devices>) -> Device {
  error.found(tx.find_for_update<Device>(access.writable_devices(site), id))
}

pub fn add(edit tx: Tx, site: Site, take settings: Settings) -> Device {
  if not settings.has_reached(0, today()) {
    fail error.bad_request("installed_on is in the future.", code: "in_the_future")
  }

  taken = tx.one<Id<Devices>>(
    "select id from {access.readable_devices(site)} where serial = {settings.serial}"
  )
  if taken is not none {
    fail error.conflict("The site already has that serial.", code: "serial_taken")
  }

  unmeasured = forecast.of(settings, [], today())
  added = Device { id: Id(random_id()), settings: Flat(settings), forecast: Flat(unmeasured) }
  tx.insert(access.writable_devices(site), added)
  added
}

pub fn remove(edit tx: Tx, site: Site, id: Id<Devices>) {
  tx.must_change("delete from {access.writable_devices(site)} where id = {id}")
}

pub fn add_measurement(
  edit tx: Tx,
  site: Site,
  id: Id<Devices>,
  measurement: Measurement,
) -> (Logged, Device) {
  saved = lock(edit tx, site, id)
  settings = saved.settings.value
  if not settings.has_reached(measurement.age_days, today()) {
    fail error.bad_request("The device isn't that old yet.", code: "in_the_future")
  }

  if not measurement.has_code_in(settings.trim()) {
    fail error.bad_request("trim_code is outside the device's range.", code: "code_out_of_range")
  }

  if saved.forecast.value.measurement_count >= max_measurements {
    fail error.conflict(
      "The device has as many measurements as it may.",
      code: "too_many_measurements",
    )
  }

  logged = Logged { id: Id(random_id()), measurement: Flat(measurement) }
  tx.insert(access.measurements_of(site, id), logged)
  (logged, refit(edit tx, site, saved))
}

pub fn remove_measurement(edit tx: Tx, site: Site, id: Id<Devices>, measurement: Id<Measurements>) {
  saved = lock(edit tx, site, id)
  tx.must_change("delete from {access.measurements_of(site, id)} where id = {measurement}")
  _ = refit(edit tx, site, saved)
}

fn refit(edit tx: Tx, site: Site, saved: Device) -> Device {
  // Floats added in another order can round another way, so the order is fixed.
  measurements = tx.all<Measurement>("""
    select age_days, offset_ppb, trim_code from {access.measurements_of(site, saved.id)}
    order by age_days, offset_ppb, trim_code
    """)

  refitted = Device {
    ..saved,
    forecast: Flat(forecast.of(saved.settings.value, measurements, today())),
  }

  tx.save(access.writable_devices(site), saved, refitted)
  refitted
}

fn today() -> time.Date { time.date(Clock.now()) }

fn random_id() -> uuid.Uuid { uuid.v4(Random.bytes(16)) }
