// What the database refuses, whoever writes to it.
import ../main
import ./helpers {
  TestDevice, add_device, at_new_site, is_refused_by, measure, put_trim, with_server,
}

with main

test "a forecast that disagrees with its device can't be saved" {
  with_server(() => {
    ann = at_new_site("Oslo")

    // Codes -3 and -4 tie, so it has code -3 and a headroom of 17.
    _ = measure(ann, add_device(ann), 9, 35)

    expect is_refused_by("code_in_range", "update device set recommended_code = 31")
    expect is_refused_by("code_is_nearest", "update device set recommended_code = -4")
    expect is_refused_by("code_is_nearest", "update device set recommended_code = -2")
    expect is_refused_by("code_is_nearest", "update device set trim_step_ppb = 5")
    expect is_refused_by("code_is_nearest", "update device set predicted_offset_ppb = -35")
    expect is_refused_by("mark_is_beyond", "update device set needs_new_crystal = true")
    expect is_refused_by("mark_is_beyond", "update device set lowest_code = -3, headroom = 0")
    expect is_refused_by("headroom_is", "update device set headroom = 33")
    expect is_refused_by("headroom_is", "update device set highest_code = 0")
    expect is_refused_by("drift_is_size", "update device set predicted_drift_ppb = -35")
    expect is_refused_by("visit_follows", "update device set visit_interval_days = 901")
    expect is_refused_by("visit_follows", "update device set predicted_for = last_visit_on")
    expect is_refused_by("forecast_is_whole", "update device set recommended_code = null")
    expect is_refused_by("forecast_is_whole", "update device set measurement_count = 0")
  })
}

test "measurements that disagree with their device can't be saved" {
  with_server(() => {
    ann = at_new_site("Oslo")
    (path, _) = (add_device(ann), add_device(ann, TestDevice { serial: "A-2" }))
    _ = ann.post("{path}/measurements", `{"age_days": 9, "offset_ppb": 0, "trim_code": -20}`)
    _ = ann.post("{path}/measurements", `{"age_days": 99, "offset_ppb": 500, "trim_code": 30}`)

    rule = "device_fits_its_measurements"
    expect is_refused_by(rule, "delete from measurement where age_days = 9")
    expect is_refused_by(rule, "update measurement set age_days = 98 where age_days = 99")
    expect is_refused_by(rule, "update measurement set trim_code = 31 where age_days = 99")
    expect is_refused_by(rule, "update measurement set trim_code = -21 where age_days = 9")
    expect is_refused_by(rule, "update device set highest_code = 29 where serial = 'A-1'")
    expect is_refused_by(rule, "update device set measurement_count = 3 where serial = 'A-1'")
    expect is_refused_by(rule, "update device set installed_on = '2024-06-04' where serial = 'A-1'")
    expect is_refused_by(rule, """
      update measurement set device_id = (select id from device where serial = 'A-2')
      """)
    expect is_refused_by(rule, """
      insert into measurement (id, site_id, device_id, age_days, offset_ppb)
      select gen_random_uuid(), site_id, id, 9, 0 from device where serial = 'A-2'
      """)
  })
}

test "a trim that's outside its device's range can't be saved" {
  with_server(() => {
    ann = at_new_site("Oslo")
    _ = put_trim(ann, add_device(ann), 9, 30)

    rule = "device_fits_its_trims"
    expect is_refused_by(rule, "update device_trim set code = 31")
    expect is_refused_by(rule, "update device set highest_code = 29")
    expect is_refused_by(rule, "insert into device_trim select site_id, id, 10, -21 from device")
  })
}
