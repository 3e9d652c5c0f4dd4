// The technicians' routes for one device.
import server/db { Tx }
import server/http { Created }
import server/row_ids { Id }
import server/verbs { Verbs }
import ./access { Devices, Technician }
import ./device { Settings }
import ./fleet { Device }

pub fn add_routes(edit router: http.Router<Text>) {
  router.change("POST /devices", add_device)
  router.query("GET /devices/:id", show_device)
  router.change("DELETE /devices/:id", remove_device)
}

fn add_device(caller: Technician, edit tx: Tx, settings: Settings) -> Created<Device> {
  Created(fleet.add(edit tx, caller.site, settings))
}

fn show_device(caller: Technician, edit tx: Tx, id: Id<Devices>) -> Device {
  fleet.find(edit tx, caller.site, id)
}

fn remove_device(caller: Technician, edit tx: Tx, id: Id<Devices>) {
  fleet.remove(edit tx, caller.site, id)
}
