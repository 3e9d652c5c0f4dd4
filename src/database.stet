// The tables.
import server/db
import server/db_rules
import server/idempotency_sql
import server/jobs_sql

pub type Migrations {}

// At startup the server runs any of these that it hasn't run before. To change a table, add a step
// at the end, and never edit one that has run.
pub Migrations is db.Schema {
  steps = [
    // Another app has another id, so neither starts on the other's database.
    db.app_id("d0201c4278f50155"),
    idempotency_sql.create_table,
    db.step(
      "create_site",
      "create table site (id bigserial primary key, name text not null unique)",
    ),
    db.step(
      "create_technician",
      """
        create table technician (
          id bigserial primary key,
          site_id bigint not null references site,
          name text not null,
          token_hash bytea unique);
        create index technician_by_site on technician (site_id, id)
        """,
    ),
    db.step(
      "create_device",
      """
        create table device (
          id uuid primary key,
          site_id bigint not null references site,
          serial text not null,
          installed_on date not null,
          visit_interval_days integer not null,
          trim_step_ppb numeric(13, 3) not null,
          lowest_code integer not null,
          highest_code integer not null,
          unique (site_id, serial),
          unique (site_id, id),

          -- Its forecast, which is kept here so that lists can filter and sort by it.
          measurement_count integer not null,
          last_visit_on date,
          next_visit_on date not null,
          predicted_for date not null,
          initial_offset_ppb numeric(19, 3),
          aging_rate_ppb numeric(19, 3),
          predicted_offset_ppb numeric(19, 3),
          predicted_drift_ppb numeric(19, 3),
          recommended_code integer,
          headroom bigint,
          needs_new_crystal boolean not null,
          constraint code_in_range check (recommended_code between lowest_code and highest_code))
        """,
    ),
    db.step(
      "create_measurement",
      """
        create table measurement (
          id uuid primary key,
          site_id bigint not null,
          device_id uuid not null,
          age_days integer not null,
          offset_ppb numeric(13, 3) not null,
          trim_code integer,
          foreign key (site_id, device_id) references device (site_id, id) on delete cascade);
        create index measurement_by_device on measurement (site_id, device_id, age_days, id)
        """,
    ),
    jobs_sql.create_calls_table,
    db.step(
      "schedule_refits",
      """
        alter table device add refit_at timestamptz not null default now();
        create index device_by_refit on device (refit_at, id)
        """,
    ),

    // These state the trim's rules again, so that no route, job or hand-written update can save
    // advice that disagrees with the row's own settings and offset.
    db.step(
      "check_forecasts",
      """
        alter table device
          -- A check passes on a null, so the others rely on this one.
          add constraint forecast_is_whole check (
            num_nulls(last_visit_on, initial_offset_ppb, aging_rate_ppb, predicted_offset_ppb,
              predicted_drift_ppb, recommended_code, headroom)
            = case when measurement_count = 0 then 7 else 0 end) not valid,

          -- The miss grows on each side of the best code, so it's enough to beat both neighbors.
          add constraint code_is_nearest check (
            (recommended_code = lowest_code
              or (abs(predicted_offset_ppb + recommended_code * trim_step_ppb),
                  abs(recommended_code::bigint))
               < (abs(predicted_offset_ppb + (recommended_code::bigint - 1) * trim_step_ppb),
                  abs(recommended_code::bigint - 1)))
            and (recommended_code = highest_code
              or (abs(predicted_offset_ppb + recommended_code * trim_step_ppb),
                  abs(recommended_code::bigint))
               < (abs(predicted_offset_ppb + (recommended_code::bigint + 1) * trim_step_ppb),
                  abs(recommended_code::bigint + 1)))) not valid,

          add constraint mark_is_beyond_range check (
            needs_new_crystal = coalesce(
              -predicted_offset_ppb
                not between lowest_code * trim_step_ppb and highest_code * trim_step_ppb,
              false)) not valid,
          add constraint headroom_is_to_nearer_end check (
            headroom = least(
              recommended_code::bigint - lowest_code,
              highest_code::bigint - recommended_code)) not valid,
          add constraint drift_is_size_of_offset check (
            predicted_drift_ppb = abs(predicted_offset_ppb)) not valid,
          add constraint visit_follows_interval check (
            next_visit_on = coalesce(last_visit_on, installed_on) + visit_interval_days
            and predicted_for >= next_visit_on) not valid
        """,
    ).ignorable(),
    db.step(
      "validate_forecasts",
      """
        alter table device
          validate constraint forecast_is_whole,
          validate constraint code_is_nearest,
          validate constraint mark_is_beyond_range,
          validate constraint headroom_is_to_nearer_end,
          validate constraint drift_is_size_of_offset,
          validate constraint visit_follows_interval
        """,
    ).ignorable(),

    // A measurement can't be added or removed without a refit, and no logged code is one that would
    // make a refit panic. Each subquery costs every write a check, so these share one.
    db_rules.always(
      "device_fits_its_measurements",
      "device",
      """
        (select count(*) = device.measurement_count
            and device.installed_on + max(age_days) is not distinct from device.last_visit_on
            and coalesce(min(trim_code) >= device.lowest_code, true)
            and coalesce(max(trim_code) <= device.highest_code, true)
          from measurement where site_id = device.site_id and device_id = device.id)
        """,
    ).ignorable(),
    db.step("add_tolerance", "alter table device add tolerance_ppb numeric(13, 3)").ignorable(),
    db.step(
      "create_device_trim",
      """
        create table device_trim (
          site_id bigint not null,
          device_id uuid not null,
          age_days integer not null,
          code integer not null,
          primary key (site_id, device_id, age_days),
          foreign key (site_id, device_id) references device (site_id, id) on delete cascade)
        """,
    ),

    // A trim that's out of range would make a refit panic.
    db_rules.always(
      "device_fits_its_trims",
      "device",
      """
        not exists (select 1 from device_trim
          where site_id = device.site_id and device_id = device.id
            and code not between device.lowest_code and device.highest_code)
        """,
    ),

    // A saved device gets these at its next refit.
    db.step(
      "add_outlook",
      """
        alter table device
          add current_code integer,
          add error_today_ppb numeric(19, 3),
          add retrim_on date,
          add trim_state text not null default 'unknown',
          add lasting_code integer,
          add crystal_runs_out_on date
        """,
    ),
  ]
}
