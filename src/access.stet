// Who is calling, and which rows they may reach. A statement takes each table from one of these
// functions, and the library adds the site's condition, so a handler can't forget it.

import error
import keys
import sql { Row }
import uuid { Uuid }
import server/auth
import server/db { Tx }
import server/http { SignedIn, Staff }
import server/owned
import server/row_ids { Id }
import server/tables
import server/verbs

// ## Callers

// In order of rank, since the library knows a role by its number.
pub type Role = technician | admin

// The admin has no row, and no row has this id.
const admin_id: Str = "0"

data TokenOwner is Row { id: Int }

// The admin's token is a setting. A technician's is stored, as its hash.
pub fn sign_in(request: http.SignInRequest, admin_token: keys.Key) -> auth.SignIn<Text> {
  proof = auth.verify_key("ADMIN_TOKEN", request.bearer(), admin_token) catch e {
    return auth.key_unavailable(e)
  }

  if proof is not none {
    return auth.by_proof_lookup(proof, _ => :found(copy admin_id, Int(Role.admin)))
  }

  auth.by_hash(request.bearer(), hash => {
    owner = Technicians.whole().find_by_token<TokenOwner>("token_hash", hash) else return :unknown
    :found("{owner.id}", Int(Role.technician))
  })
}

// A handler that takes this runs only for a technician. The site comes from their own row, so a
// request has no way to name another.
pub check Technician { pub readonly site: Site, account: auth.Owner }

pub Technician is verbs.Caller<Text> {
  checks = ["technician"]

  fn admit(take by: SignedIn<Text>, _: (), edit tx: Tx) -> Technician {
    claim before tables.Admits.tenant_of_row(_, sender) { sender == by.owner() }

    site = Technicians.tenant_of_row(edit tx, by.owner(), "true") else fail not_a_technician()
    Technician { site, account: by.owner() }
  }
}

// They may have been removed while their request waited.
pub fn Technician.check_still_admitted(self) {
  if db.one<Int>("select id from {Technicians.rows_naming(@account)}") is none {
    fail not_a_technician()
  }
}

fn not_a_technician() -> error.Error {
  error.forbidden("Only a site's technicians can reach its devices.")
}

// ## Tables

pub type SiteKind {}
pub SiteKind is auth.TenantKind { name = "site" }

// The right to reach one site's rows.
pub type Site = owned.TenantOf<SiteKind>

pub type Sites {}

Sites is tables.OfTenant {
  Tenant = SiteKind
  name = "site"
  tenant_column = "id"
}

pub Sites is row_ids.Table {
  Key = Int
  fn column() -> row_ids.Column { Sites.whole().ids_in("id") }
}

pub fn sites(admin: Staff<Text>) -> sql.Writable<Sites, sql.Everyone> {
  Sites.whole().for_staff(admin)
}

pub type Technicians {}

Technicians is tables.OfTenant {
  Tenant = SiteKind
  name = "technician"
  tenant_column = "site_id"
}

Technicians is tables.Admits { member_column = "id" }

pub Technicians is row_ids.Table {
  Key = Int
  fn column() -> row_ids.Column { Technicians.whole().ids_in("id") }
}

pub fn technicians(admin: Staff<Text>) -> sql.Writable<Technicians, sql.Everyone> {
  Technicians.whole().for_staff(admin)
}

pub type Devices {}

Devices is tables.OfTenant {
  Tenant = SiteKind
  name = "device"
  tenant_column = "site_id"
}

// Ids are random, since a sequence would tell one site how many devices the others add.
pub Devices is row_ids.Table {
  Key = Uuid
  fn column() -> row_ids.Column { Devices.whole().ids_in("id") }
}

pub fn readable_devices(site: Site) -> sql.Rows<Devices> { Devices.readable(site) }
pub fn writable_devices(site: Site) -> sql.Writable<Devices> { Devices.writable(site) }

// This names the table for the nightly job, which is then given each device's own site.
pub fn all_devices() -> owned.Whole<Devices, SiteKind> { Devices.whole() }

pub type Measurements {}

Measurements is tables.OfParent {
  Parent = Devices
  name = "measurement"
  parent_column = "device_id"
  owner_column = "site_id"
  outlives = ["age_days"]  // A measurement doesn't belong to the trim of the same age.
}

pub Measurements is row_ids.Table {
  Key = Uuid
  fn column() -> row_ids.Column { Measurements.whole(Devices.whole()).ids_in("id") }
}

// These are the only ways to measurements, so no statement can mix two devices'.
pub fn readable_measurements(site: Site, device: Id<Devices>) -> sql.Rows<Measurements> {
  measurements_of(site, device).read_only()
}

pub fn writable_measurements(site: Site, device: Id<Devices>) -> sql.Writable<Measurements> {
  measurements_of(site, device)
}

fn measurements_of(site: Site, device: Id<Devices>) -> sql.Writable<Measurements> {
  Measurements.under(Devices.as_parents(site)).writable().under_parent(device)
}

pub type Trims {}

Trims is tables.OfParent {
  Parent = Devices
  name = "device_trim"
  parent_column = "device_id"
  owner_column = "site_id"
}

// As with measurements, a statement can only reach one device's trims.
pub fn readable_trims(site: Site, device: Id<Devices>) -> sql.Rows<Trims> {
  trims_of(site, device).read_only()
}

pub fn writable_trims(site: Site, device: Id<Devices>) -> sql.Writable<Trims> {
  trims_of(site, device)
}

fn trims_of(site: Site, device: Id<Devices>) -> sql.Writable<Trims> {
  Trims.under(Devices.as_parents(site)).writable().under_parent(device)
}
