// The technicians' routes for one device, its measurements and its trims.
import error
import json { Json }
import server/db { Page, Tx }
import server/http { Created }
import server/owned
import server/row_ids { Id }
import server/verbs { Verbs }
import ./access { Devices, Measurements, Technician }
import ./aging { Age }
import ./device { NewMeasurement, RecordedTrim, Settings }
import ./fleet { Device, Logged }
import ./trim { Code }

pub fn add_routes(edit router: http.Router<Text>) {
  router.change("POST /devices", add_device)
  router.query("GET /devices/:id", show_device)
  router.change("PATCH /devices/:id", change_device)
  router.change("DELETE /devices/:id", remove_device)
  router.change("POST /devices/:id/measurements", add_measurement)
  router.query("GET /devices/:id/measurements", list_measurements)
  router.change("DELETE /devices/:id/measurements/:measurement", remove_measurement)
  router.change("PUT /devices/:id/trims/:age_days", put_trim)
  router.query("GET /devices/:id/trims", list_trims)
  router.change("DELETE /devices/:id/trims/:age_days", remove_trim)
}

fn add_device(caller: Technician, edit tx: Tx, settings: Settings) -> Created<Device> {
  Created(fleet.add(edit tx, caller.site, settings))
}

fn show_device(caller: Technician, edit tx: Tx, id: Id<Devices>) -> Device {
  fleet.find(edit tx, caller.site, id)
}

fn change_device(
  caller: Technician,
  edit tx: Tx,
  id: Id<Devices>,
  patch: http.Patch<Settings>,
) -> Device {
  fleet.change(edit tx, caller.site, id, patch)
}

fn remove_device(caller: Technician, edit tx: Tx, id: Id<Devices>) {
  fleet.remove(edit tx, caller.site, id)
}

// The device comes back too, since the technician is there to set its trim.
data Measured is Json { measurement: Logged, device: Device }

fn add_measurement(
  caller: Technician,
  edit tx: Tx,
  id: Id<Devices>,
  new: NewMeasurement,
) -> Created<Measured> {
  (measurement, refitted) = fleet.add_measurement(edit tx, caller.site, id, new)
  Created(Measured { measurement, device: refitted })
}

fn list_measurements(
  caller: Technician,
  edit tx: Tx,
  id: Id<Devices>,
  paging: owned.Wanted<100>,
) -> Page<Logged> {
  found = fleet.find(edit tx, caller.site, id)
  tx.page<Logged>(
    access.readable_measurements(caller.site, found.id),
    "age_days, id",
    paging.page(),
  )
}

fn remove_measurement(
  caller: Technician,
  edit tx: Tx,
  id: Id<Devices>,
  measurement: Id<Measurements>,
) {
  fleet.remove_measurement(edit tx, caller.site, id, measurement)
}

data NewTrim is Json { code: Code }

// The age is taken as text so that a bad one gets a measurement's 400, where a path would get 404.
fn put_trim(
  caller: Technician,
  edit tx: Tx,
  id: Id<Devices>,
  age_days: Str,
  new: NewTrim,
) -> Device {
  days = error.check_field("age_days", age_days.to_int(), "must be a whole number")
  age = error.check_field("age_days", Age.of(days), "must be 0 to 36525")
  fleet.put_trim(edit tx, caller.site, id, RecordedTrim { age_days: age, code: new.code })
}

fn list_trims(
  caller: Technician,
  edit tx: Tx,
  id: Id<Devices>,
  paging: owned.Wanted<100>,
) -> Page<RecordedTrim> {
  found = fleet.find(edit tx, caller.site, id)
  tx.page<RecordedTrim>(access.readable_trims(caller.site, found.id), "age_days", paging.page())
}

fn remove_trim(caller: Technician, edit tx: Tx, id: Id<Devices>, age_days: Age) {
  fleet.remove_trim(edit tx, caller.site, id, age_days)
}
