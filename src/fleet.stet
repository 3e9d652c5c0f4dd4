// A site's saved devices, measurements and trims. Every change to them is made here, and saves the
// forecast and the outlook that follow from it in the same transaction.
import error
import format { Flat }
import json { Json }
import sql { Row }
import time
import uuid
import server/db { Db, Tx }
import server/http
import server/row_ids { Id }
import ./access { Devices, Measurements, Site, Trims }
import ./aging { Age }
import ./device { Entry, Measurement, NewMeasurement, RecordedTrim, Settings }
import ./forecast { Forecast }
import ./outlook { Outlook }

// A refit reads them all. This is one a day for 27 years.
const max_measurements = 10_000

pub data Device is Json, Row {
  id: Id<Devices>,
  settings: Flat<Settings>,
  forecast: Flat<Forecast>,
  outlook: Flat<Outlook>,
}

pub data Logged is Json, Row { id: Id<Measurements>, measurement: Flat<Measurement> }

// Another site's device gets 404, as if it didn't exist.
pub fn find(edit tx: Tx, site: Site, id: Id<Devices>) -> Device {
  error.found(tx.find<Device>(access.readable_devices(site), id))
}

// Changes to one device then take turns, where they'd otherwise find their conflict at the end.
fn lock(edit tx: Tx, site: Site, id: Id<Devices>) -> Device {
  error.found(tx.find_for_update<Device>(access.writable_devices(site), id))
}

data Scheduled is Row { device: Device, refit_at: Moment }

pub fn add(edit tx: Tx, site: Site, take settings: Settings) -> Device {
  claim never uses Db.write except [db.Tx.insert]
  claim before db.Tx.insert<Devices, sql.OneOwner, Scheduled>(_, _, row) {
    last today returned day
      and is_worked_out_from(row.device, [], [], day)
      and row.refit_at == end_of(day)
      and device.is_tidy(row.device.settings.value.serial)
  }

  id: Id<Devices> = Id(random_id())
  check_new_serial(settings.serial)
  check_settings(edit tx, site, id, settings)
  day = today()
  added = work_out(id, settings, [], [], day)
  tx.insert(access.writable_devices(site), Scheduled { device: added, refit_at: end_of(day) })
  added
}

pub fn change(edit tx: Tx, site: Site, id: Id<Devices>, patch: http.Patch<Settings>) -> Device {
  claim before save(_, at, device, settings, measurements, trims) {
    last lock(_, at, id) returned device
      and last measurements_of(_, at, device.id) returned measurements
      and every each in measurements { each.has_code_in(settings.range()) }
      and last trims_of(_, at, device.id) returned trims
      and every each in trims { settings.range().has(each.code) }
  }

  claim before save(_, _, device, settings, _, _) {
    last http.Patch<Settings>.applied_to(_, device.settings.value) returned settings
  }

  claim if succeeds { last save returned result }

  saved = lock(edit tx, site, id)
  settings = patch.applied_to(saved.settings.value)
  if settings.serial != saved.settings.value.serial { check_new_serial(settings.serial) }
  check_settings(edit tx, site, id, settings)
  measurements = measurements_of(edit tx, site, saved.id)
  check_fit(measurements, settings, today(), status: 409)
  trims = trims_of(edit tx, site, saved.id)
  check_fit(trims, settings, today(), status: 409)
  save(edit tx, site, saved, settings, measurements, trims)
}

// A new entry that doesn't fit is a bad request, but new settings conflict with one that's saved.
fn check_fit<T: Entry>(entries: [T], settings: Settings, day: time.Date, status: u16) {
  claim succeeds == every entry in entries { entry.misfit(settings, day) is none }

  for entry in entries {
    if entry.misfit(settings, day) is some(misfit) {
      fail error.new(status, misfit.reason, code: misfit.code)
    }
  }
}

fn check_new_serial(serial: Str) {
  if not device.is_tidy(serial) {
    refusal = error.bad_request("can't begin or end with white space, or have a control character")
    fail error.with_field(refusal, "serial")
  }
}

fn check_settings(edit tx: Tx, site: Site, id: Id<Devices>, settings: Settings) {
  if not settings.has_reached(0, today()) {
    fail error.bad_request("installed_on is in the future.", code: "in_the_future")
  }

  namesake = tx.one<Id<Devices>>("""
    select id from {access.readable_devices(site)} where serial = {settings.serial} and id <> {id}
    """)
  if namesake is not none {
    fail error.conflict("The site already has that serial.", code: "serial_taken")
  }
}

pub fn remove(edit tx: Tx, site: Site, id: Id<Devices>) {
  tx.must_change("delete from {access.writable_devices(site)} where id = {id}")
}

pub fn add_measurement(
  edit tx: Tx,
  site: Site,
  id: Id<Devices>,
  sent: NewMeasurement,
) -> (Logged, Device) {
  claim never uses Db.write except [db.Tx.insert, refit]
  claim before access.writable_measurements(at, device) { at == site and device == id }
  claim if succeeds {
    last lock(_, site, id) returned device
      and after db.Tx.insert<Measurements> returned _ { refit(_, site, device) returned _ }
  }

  claim before db.Tx.insert<Measurements, sql.OneOwner, Logged>(_, _, row) {
    last lock(_, site, id) returned device
      and row.measurement.value.has_code_in(device.settings.value.range())
  }

  claim before db.Tx.insert<Measurements, sql.OneOwner, Logged>(_, _, row) {
    is_as_sent(row.measurement.value, sent)
  }

  // It's logged once, as it was sent, and the device that comes back is the refit's.
  claim db.Tx.insert.calls.size <= 1
  claim if succeeds {
    db.Tx.insert<Measurements, sql.OneOwner, Logged>(_, _, result.0) returned _
      and is_as_sent(result.0.measurement.value, sent)
      and last refit returned refitted
      and refitted == result.1
  }

  measurement = sent.checked()
  saved = lock(edit tx, site, id)
  check_fit([measurement], saved.settings.value, today(), status: 400)
  if saved.forecast.value.measurement_count >= max_measurements {
    fail error.conflict(
      "The device has as many measurements as it may.",
      code: "too_many_measurements",
    )
  }

  logged = Logged { id: Id(random_id()), measurement: Flat(measurement) }
  tx.insert(access.writable_measurements(site, id), logged)
  (logged, refit(edit tx, site, saved))
}

pub fn remove_measurement(edit tx: Tx, site: Site, id: Id<Devices>, measurement: Id<Measurements>) {
  claim never uses Db.write except [db.Tx.must_change, refit]
  claim before access.writable_measurements(at, device) { at == site and device == id }
  claim if succeeds {
    last lock(_, site, id) returned device
      and after db.Tx.must_change returned _ { refit(_, site, device) returned _ }
  }

  saved = lock(edit tx, site, id)
  tx.must_change("delete from {access.writable_measurements(site, id)} where id = {measurement}")
  _ = refit(edit tx, site, saved)
}

// It replaces any trim of the same age.
pub fn put_trim(edit tx: Tx, site: Site, id: Id<Devices>, recorded: RecordedTrim) -> Device {
  claim never uses Db.write except [db.Tx.execute, db.Tx.insert, refit]
  claim before access.writable_trims(at, device) { at == site and device == id }
  claim before db.Tx.insert<Trims, sql.OneOwner, RecordedTrim>(_, _, row) {
    row == recorded
      and last lock(_, site, id) returned device
      and device.settings.value.range().has(row.code)
  }

  claim if succeeds {
    last lock(_, site, id) returned device
      and db.Tx.insert<Trims> returned _
      and after db.Tx.insert<Trims> returned _ { refit(_, site, device) returned _ }
  }

  claim if succeeds { last refit returned result }

  saved = lock(edit tx, site, id)
  check_fit([recorded], saved.settings.value, today(), status: 400)
  trims = access.writable_trims(site, id)
  tx.execute("delete from {trims} where age_days = {recorded.age_days}")
  tx.insert(trims, recorded)
  refit(edit tx, site, saved)
}

pub fn remove_trim(edit tx: Tx, site: Site, id: Id<Devices>, age: Age) {
  claim never uses Db.write except [db.Tx.must_change, refit]
  claim before access.writable_trims(at, device) { at == site and device == id }
  claim if succeeds {
    last lock(_, site, id) returned device
      and after db.Tx.must_change returned _ { refit(_, site, device) returned _ }
  }

  saved = lock(edit tx, site, id)
  tx.must_change("delete from {access.writable_trims(site, id)} where age_days = {age}")
  _ = refit(edit tx, site, saved)
}

pub fn refit_for_the_night(edit tx: Tx, site: Site, id: Id<Devices>) {
  // Its next refit is only put off once this one has been saved, and only to the end of the day.
  claim before schedule_refit(_, at, put_off, until) {
    last lock(_, at, put_off) returned device
      and refit(_, at, device) returned _
      and any today returned day { until == end_of(day) }
  }

  // No device is passed over.
  claim if succeeds { schedule_refit(_, site, id, _) returned _ }

  next = end_of(today())
  _ = refit(edit tx, site, lock(edit tx, site, id))
  schedule_refit(edit tx, site, id, next)
}

fn schedule_refit(edit tx: Tx, site: Site, id: Id<Devices>, next: Moment) {
  tx.must_change("update {access.writable_devices(site)} set refit_at = {next} where id = {id}")
}

fn refit(edit tx: Tx, site: Site, saved: Device) -> Device {
  claim before save(_, at, device, _, measurements, trims) {
    last measurements_of(_, at, device.id) returned measurements
      and last trims_of(_, at, device.id) returned trims
  }

  claim if succeeds {
    last save(_, site, saved, saved.settings.value, _, _) returned result
  }

  measurements = measurements_of(edit tx, site, saved.id)
  trims = trims_of(edit tx, site, saved.id)
  save(edit tx, site, saved, saved.settings.value, measurements, trims)
}

// Floats that are added in another order can round another way, so the order is fixed.
fn measurements_of(edit tx: Tx, site: Site, id: Id<Devices>) -> List<Measurement> {
  claim before access.readable_measurements(at, device) { at == site and device == id }
  claim if succeeds { last db.Tx.all<Measurement> returned result }

  tx.all<Measurement>("""
    select age_days, offset_ppb, trim_code from {access.readable_measurements(site, id)}
    order by age_days, offset_ppb, trim_code
    """)
}

fn trims_of(edit tx: Tx, site: Site, id: Id<Devices>) -> List<RecordedTrim> {
  claim before access.readable_trims(at, device) { at == site and device == id }
  claim if succeeds { last db.Tx.all<RecordedTrim> returned result }

  tx.all<RecordedTrim>(
    "select age_days, code from {access.readable_trims(site, id)} order by age_days"
  )
}

fn save(
  edit tx: Tx,
  site: Site,
  saved: Device,
  settings: Settings,
  measurements: [Measurement],
  trims: [RecordedTrim],
) -> Device {
  proved require settings.serial == saved.settings.value.serial or device.is_tidy(settings.serial)

  claim never uses Db.write except [db.Tx.save]
  claim before db.Tx.save<Devices, sql.OneOwner, Device>(_, _, _, row) {
    row.id == saved.id
      and row.settings.value == settings
      and last today returned day
      and is_worked_out_from(row, measurements, trims, day)
  }

  claim if succeeds {
    db.Tx.save<Devices, sql.OneOwner, Device>(_, _, saved, result) returned _
  }

  changed = work_out(saved.id, settings, measurements, trims, today())
  tx.save(access.writable_devices(site), saved, changed)
  changed
}

fn work_out(
  id: Id<Devices>,
  settings: Settings,
  measurements: [Measurement],
  trims: [RecordedTrim],
  day: time.Date,
) -> Device {
  // Nobody is told to take a new crystal to a visit at which the old one will still do.
  claim if result.outlook.value.crystal_runs_out_on is some(runs_out_on) {
    result.forecast.value.needs_new_crystal
      or time.days_between(result.forecast.value.predicted_for, runs_out_on) > 0
  }

  forecast = forecast.of(settings, measurements, day)
  outlook = outlook.of(settings, measurements, trims, forecast, day)
  Device { id, settings: Flat(settings), forecast: Flat(forecast), outlook: Flat(outlook) }
}

fn today() -> time.Date { time.date(Clock.now()) }

// A forecast depends on the date, so it's worked out again as soon as that changes.
fn end_of(day: time.Date) -> Moment { day.start_of_day() + 24h }

fn random_id() -> uuid.Uuid { uuid.v4(Random.bytes(16)) }

// ## Terms for the claims

spec fn is_worked_out_from(
  device: Device,
  measurements: [Measurement],
  trims: [RecordedTrim],
  day: time.Date,
) -> Bool {
  settings = device.settings.value
  device.forecast.value == forecast.of(settings, measurements, day)
    and device.outlook.value
      == outlook.of(settings, measurements, trims, device.forecast.value, day)
}

// Nothing in it is a guess: its sender gave the code, or said that there was none.
spec fn is_as_sent(measurement: Measurement, sent: NewMeasurement) -> Bool {
  sent.age_days == measurement.age_days
    and sent.offset_ppb == measurement.offset_ppb
    and sent.trim_code is some(code)
    and code == measurement.trim_code
}
