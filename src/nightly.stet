// Refits every device each night. A device has its own time and its own transaction, so a night
// that's cut short or missed is made up as soon as any copy of the server runs.
import uuid { Uuid }
import server/db { Tx }
import server/jobs_sql
import server/row_ids { Id }
import ./access { Site }
import ./fleet

pub fn run() {
  jobs_sql.times(access.all_devices(), "refit_at", key: "id").when_due_as_owner(refit)
}

fn refit(site: Site, edit tx: Tx, key: Str) {
  id = Uuid.read(key) else panic("a device's id is a UUID")
  fleet.refit_for_the_night(edit tx, site, Id(id))
}
