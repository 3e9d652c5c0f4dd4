// Advises each site's technicians how to trim their devices' aging crystals. Any number of copies
// can share the database. NOTES.md lists the rules that must always hold.

import cores
import keys
import settings
import system
import server/config
import server/db { Db }
import server/db_query
import server/http
import server/slots
import server/tables
import ./access { Role }
import ./database
import ./device
import ./device_list
import ./device_routes
import ./fleet
import ./nightly
import ./sites
import ./visits

// Whatever route or job is added, it can only write a device, a measurement or a trim through these
// functions, whose own claims say what they save.
claim never uses access.writable_devices except [
  fleet.lock,
  fleet.add,
  fleet.save,
  fleet.remove,
  fleet.schedule_refit,
]

claim never uses access.writable_measurements except [
  fleet.add_measurement,
  fleet.remove_measurement,
]

claim never uses access.writable_trims except [fleet.put_trim, fleet.remove_trim]

// Nor can it write at all, however it comes by a table, until it's listed here.
claim never uses Db.write except [
  fleet.add,
  fleet.save,
  fleet.remove,
  fleet.schedule_refit,
  fleet.add_measurement,
  fleet.remove_measurement,
  fleet.put_trim,
  fleet.remove_trim,
  sites.add_site,
  sites.add_technician,
  sites.remove_technician,
  sites.replace_token,
]

claim never uses fleet.save except [fleet.change, fleet.refit]
claim never uses fleet.schedule_refit except [fleet.refit_for_the_night]

// No route or job can fill in what a measurement's sender left out.
claim before fleet.add_measurement(_, _, _, sent) {
  http.has_read<device.NewMeasurement>(_, _, sent) called
}

// A request's site is only looked up as its technician is admitted.
claim never uses tables.Admits.tenant_of_row except [access.Technician.admit]

// A technician decides how slow a search is, so none is made without waiting for a slot.
claim before db_query.build inside slots.run_when_free { true }

fn add_routes(edit router: http.Router<Text>) {
  sites.add_routes(edit router)
  device_routes.add_routes(edit router)
  device_list.add_routes(edit router)
  visits.add_routes(edit router)
  router.background(nightly.run)
  router.health("/healthz", () => true)
}

// HOSTS lists the names that the server answers to, and DATABASE_URL names the database.
fn main() {
  system.private_file_modes()  // so that this machine's other users can't read what it saves
  host = settings.host("HOST") else "127.0.0.1"
  port = settings.port("PORT") else 8080
  admin_token = Keys.get("ADMIN_TOKEN") else fail config.invalid("ADMIN_TOKEN", "it isn't set")
  if not keys.has_min_size(admin_token, 16) {
    fail config.invalid("ADMIN_TOKEN", "it's under 16 bytes, so it could be guessed")
  }

  http_config = http.Config { max_body: 65_536, staff_role: Int(Role.admin) }

  // Check the settings first, since a migration can't be undone.
  http_config.validate(host)

  // Transactions behave as if they ran one at a time, across all copies of the server. So what a
  // handler has checked is still true when it commits.
  var opened = db.open_from_settings(db.all_serializable())
  opened.migrate<database.Migrations>()

  // Up to four cores serve requests. They share what's created above, the database's connections
  // and the slots. Each has its own copy of anything that's created inside `cores.each`.
  with slots.Slots = slots.SlotTable.new() {
    cores.each(config.core_count(port), _ => {
      with Db = opened {
        http.serve(
          host,
          port,
          http_config,
          request => access.sign_in(request, admin_token),
          http.json_errors,
          add_routes,
        )
      }
    })
  }
}
