// A device's own settings, as it's added, changed and removed.
import json
import server/scenarios { anonymous }
import ../main
import ./helpers {
  TestDevice, add_device, add_site, add_technician, admin, at_new_site, by_hand, cells_of, example,
  found, measure, pass_nights, post_device, predicted_for, put_trim, refuses_field, rename, sign_in,
  with_server,
}

with main

test "a technician adds, reads and removes a device" {
  with_server(() => {
    ann = at_new_site("Oslo")
    path = add_device(ann)
    expect ann.get(path).text_at("serial") == "A-1"
    expect ann.get(path).json_at("trim_step_ppb") == "10.000"
    expect post_device(ann).text_at("code") == "serial_taken"
    expect ann.delete(path).status() == 204
    expect ann.get(path).status() == 404
  })
}

test "a device that can't exist is refused" {
  with_server(() => {
    ann = at_new_site("Oslo")
    for (field, bad) in [
      ("trim_step_ppb", "0"),
      ("trim_step_ppb", "-10"),
      ("trim_step_ppb", "10.0001"),
      ("trim_step_ppb", "1000000000"),
      ("lowest_code", "31"),
      ("lowest_code", "0.5"),
      ("visit_interval_days", "0"),
      ("installed_on", `"2027-03-03"`),
      ("installed_on", `"0000-01-01"`),
      ("serial", `""`),
    ] {
      body = TestDevice {}.body(overrides: json.object().raw(field, bad))
      expect ann.post("/devices", body).status() == 400
    }

    // It's already tomorrow in the east.
    expect post_device(ann, TestDevice { age_days: -1 }).status() == 201
  })
}

test "a device is shared by its site's technicians, and hidden from everyone else" {
  with_server(() => {
    oslo = add_site("Oslo")
    (ann, cy) = (sign_in(add_technician(oslo, "Ann")), sign_in(add_technician(oslo, "Cy")))
    bo = at_new_site("Lima")
    path = add_device(ann)
    expect bo.get(path).status() == 404 and bo.delete(path).status() == 404
    expect post_device(bo).status() == 201
    expect admin().get(path).status() == 403 and anonymous().get(path).status() == 401
    expect cy.get(path).status() == 200
  })
}

test "a change is refused if the device or its measurements would no longer make sense" {
  with_server(() => {
    ann = at_new_site("Oslo")
    (path, _) = (add_device(ann), add_device(ann, TestDevice { serial: "A-2" }))
    _ = ann.post("{path}/measurements", `{"age_days": 999, "offset_ppb": 0, "trim_code": 30}`)
    before = ann.get(path).body

    for (change, status) in [
      (`{"lowest_code": 31}`, 400),
      (`{"installed_on": "9999-12-31"}`, 400),
      (`{"recommended_code": 3}`, 400),
      (`{"serial": "A-2"}`, 409),
      (`{"highest_code": 29}`, 409),
      (`{"installed_on": "2024-06-07"}`, 409),
    ] {
      expect ann.patch(path, change).status() == status
    }

    expect ann.get(path).body == before
  })
}

// ## Serials

test "a serial with white space at either end, or a control character, is refused" {
  with_server(() => {
    ann = at_new_site("Oslo")
    path = add_device(ann)
    for serial in [" A-1", "A-1 ", "A-1\u{a0}", "A-1\n", " ", "A\t1", "A\u{0}1"] {
      expect refuses_field(post_device(ann, TestDevice { serial }), "serial")
      expect refuses_field(rename(ann, path, serial), "serial")
    }

    expect found(ann) == "A-1"
    for (serial, status) in [("a-1", 201), ("A 1", 201), ("A-1", 409)] {
      expect post_device(ann, TestDevice { serial }).status() == status
    }
  })
}

test "a device that was saved with such a serial works as before, and can be renamed" {
  with_server(() => {
    ann = at_new_site("Oslo")
    path = add_device(ann, TestDevice { serial: "B-2" })
    by_hand("update device set serial = 'B-2 '")
    expect ann.get(path).text_at("serial") == "B-2 " and found(ann) == "B-2 "
    expect cells_of(ann.get("/visits.csv"))[1][0] == "'B-2 "

    expect measure(ann, path, 9, 50).status() == 201 and put_trim(ann, path, 9, -5).status() == 200
    expect ann.patch(path, `{"tolerance_ppb": 12}`).text_at("serial") == "B-2 "

    // A client that sends back all of the settings isn't changing the serial.
    expect rename(ann, path, "B-2 ").status() == 200

    pass_nights(1)
    expect predicted_for(ann, path) == "2027-03-02"

    expect refuses_field(rename(ann, path, "B-3 "), "serial")
    expect rename(ann, path, "B-2").text_at("serial") == "B-2"
    expect refuses_field(rename(ann, path, "B-2 "), "serial")
  })
}

// ## Tolerances

test "a tolerance is optional, and stays until a patch changes or removes it" {
  with_server(() => {
    ann = at_new_site("Oslo")
    expect ann.get(add_device(ann)).json_at("tolerance_ppb") == "null"

    path = add_device(ann, TestDevice { ..example, serial: "A-2", measurements: [] })
    for (change, shown) in [
      (`{"visit_interval_days": 30}`, "12.000"),
      (`{"tolerance_ppb": 0.001}`, "0.001"),
      (`{"tolerance_ppb": 1000000000}`, "1000000000.000"),
      (`{"tolerance_ppb": null}`, "null"),
    ] {
      expect ann.patch(path, change).json_at("tolerance_ppb") == shown
      expect ann.get(path).json_at("tolerance_ppb") == shown
    }
  })
}

test "a tolerance has the limits of a step" {
  with_server(() => {
    ann = at_new_site("Oslo")
    path = add_device(ann)
    for bad in ["0", "-1", "0.0001", "1000000000.001"] {
      tolerance = json.object().raw("tolerance_ppb", bad)
      body = TestDevice { ..example, serial: "A-2" }.body(overrides: tolerance)
      expect ann.post("/devices", body).status() == 400
      expect ann.patch(path, tolerance.finish()).status() == 400
    }
  })
}
