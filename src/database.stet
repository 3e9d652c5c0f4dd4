// The tables.
import server/db
import server/idempotency_sql

pub type Migrations {}

// At startup the server runs any of these that it hasn't run before. To change a table, add a step
// at the end, and never edit one that has run.
pub Migrations is db.Schema {
  steps = [
    // Another app has another id, so neither starts on the other's database.
    db.app_id("d0201c4278f50155"),
    idempotency_sql.create_table,
    db.step(
      "create_site",
      "create table site (id bigserial primary key, name text not null unique)",
    ),
    db.step(
      "create_technician",
      """
        create table technician (
          id bigserial primary key,
          site_id bigint not null references site,
          name text not null,
          token_hash bytea unique);
        create index technician_by_site on technician (site_id, id)
        """,
    ),
    db.step(
      "create_device",
      """
        create table device (
          id uuid primary key,
          site_id bigint not null references site,
          serial text not null,
          installed_on date not null,
          visit_interval_days integer not null,
          trim_step_ppb numeric(13, 3) not null,
          lowest_code integer not null,
          highest_code integer not null,
          unique (site_id, serial))
        """,
    ),
  ]
}
