// Rows that earlier releases saved.
import sql
import server/scenarios { becomes_true }
import ../main
import ./helpers {
  add_technician, by_hand, figures, found, is_refused_by, measure, outlook_in, pass_nights, sign_in,
  with_saved_rows,
}

with main

// This is the first device of each set of rows.
const saved_device: Str = "/devices/00000000-0000-4000-8000-000000000001"

// These rows are as the release before the checks saved them.
const earlier_rows: Sql = """
  insert into site (name) values ('Oslo');
  insert into device values
    ('00000000-0000-4000-8000-000000000001', 1, 'new', '2024-06-05', 900, 10, -20, 30,
      0, null, '2026-11-22', '2027-02-28', null, null, null, null, null, null, false, '2027-03-01Z'),
    ('00000000-0000-4000-8000-000000000002', 1, 'worn', '2024-06-05', 900, 10, -20, 30,
      1, '2024-07-15', '2027-01-01', '2027-02-28', 210, 0, 210, 210, -20, 0, true, '2027-03-01Z');
  insert into measurement
  select gen_random_uuid(), site_id, id, 40, 10, -20 from device where serial = 'worn'
  """

test "a database from before the checks is upgraded, and its devices are refitted" {
  with_saved_rows(:before_checks, earlier_rows, () => {
    ann = sign_in(add_technician(1, "Ann"))
    expect becomes_true(1m, () => found(ann, "predicted_for = 2027-03-01") == "new worn")
    expect found(ann, "predicted_offset_ppb = 210") == "worn"
    expect is_refused_by("device_fits_its_measurements", "delete from measurement")
  })
}

// These rows are as a release that fitted any two ages saved them. The database only takes a device
// and its measurements together.
const steep_rows: Sql = """
  insert into site (name) values ('Oslo');
  with saved as (
    insert into device values
      ('00000000-0000-4000-8000-000000000001', 1, 'old', '2022-03-27', 365, 50, -128, 127,
        2, '2027-03-01', '2028-02-29', '2028-02-29', -268914.458, 36009.999, 7665.288, 7665.288,
        -128, 0, true, '2027-03-02Z')
    returning site_id, id)
  insert into measurement
  select gen_random_uuid(), site_id, id, age, ppb
  from saved, (values (1799, 1000), (1800, 1020)) reading (age, ppb)
  """

test "a steep curve that was saved for a recheck is flat after the next night" {
  with_saved_rows(:current, steep_rows, () => {
    ann = sign_in(add_technician(1, "Ann"))
    expect found(ann, "needs_new_crystal") == "old"

    pass_nights(1)
    expect figures(ann.get(saved_device)) == "1010.000 0.000 1010.000 -20 108 false"
  })
}

test "a device that was saved before there were trims gets its outlook at its next refit" {
  with_saved_rows(:before_tolerances, steep_rows, () => {
    ann = sign_in(add_technician(1, "Ann"))
    expect ann.get(saved_device).json_at("tolerance_ppb") == "null"
    expect outlook_in(ann.get(saved_device)) == "null null null unknown null null"
    by_hand("update measurement set offset_ppb = 7000")

    pass_nights(1)
    expect outlook_in(ann.get(saved_device)) == "null null null unknown null day:1"
  })
}

// These rows are as a release that didn't ask for a trim code saved them.
const codeless_rows: Sql = """
  insert into site (name) values ('Oslo');
  with saved as (
    insert into device values
      ('00000000-0000-4000-8000-000000000001', 1, 'young', '2026-11-22', 900, 10, -128, 127,
        1, '2026-12-01', '2029-05-19', '2029-05-19', 50, 0, 50, 50, -5, 123, false, '2027-03-02Z')
    returning site_id, id)
  insert into measurement select id, site_id, id, 9, 50 from saved
  """

test "a measurement that was saved without a code is listed, and counts as untrimmed" {
  with_saved_rows(:current, codeless_rows, () => {
    ann = sign_in(add_technician(1, "Ann"))
    expect ann.get("{saved_device}/measurements").json_at("items")
      == `[{"id":"00000000-0000-4000-8000-000000000001","age_days":9,"offset_ppb":50.000}]`

    expect measure(ann, saved_device, 99, 20, -5).status() == 201
    expect figures(ann.get(saved_device)) == "30.000 8.686 90.000 -9 119 false"
  })
}
