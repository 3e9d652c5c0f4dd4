// A site's saved devices.
import error
import format { Flat }
import json { Json }
import sql { Row }
import time
import uuid
import server/db { Tx }
import server/row_ids { Id }
import ./access { Devices, Site }
import ./device { Settings }

pub data Device is Json, Row { id: Id<Devices>, settings: Flat<Settings> }

// Another site's device gets 404, as if it didn't exist.
pub fn find(edit tx: Tx, site: Site, id: Id<Devices>) -> Device {
  error.found(tx.find<Device>(access.readable_devices(site), id))
}

pub fn add(edit tx: Tx, site: Site, take settings: Settings) -> Device {
  if not settings.has_reached(0, time.date(Clock.now())) {
    fail error.bad_request("installed_on is in the future.", code: "in_the_future")
  }

  taken = tx.one<Id<Devices>>(
    "select id from {access.readable_devices(site)} where serial = {settings.serial}"
  )
  if taken is not none {
    fail error.conflict("The site already has that serial.", code: "serial_taken")
  }

  added = Device { id: Id(uuid.v4(Random.bytes(16))), settings: Flat(settings) }
  tx.insert(access.writable_devices(site), added)
  added
}

pub fn remove(edit tx: Tx, site: Site, id: Id<Devices>) {
  tx.must_change("delete from {access.writable_devices(site)} where id = {id}")
}
