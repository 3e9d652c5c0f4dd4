// Putting, listing and deleting trims. outlook.tests has the fields that follow from them.
import json
import tasks
import server/test_db
import ../main
import ./helpers {
  TestDevice, add_device, at_new_site, example, measure, put_trim, said, trims, with_server,
}

with main

test "a device's trims are put, replaced, listed by age and deleted" {
  with_server(() => {
    ann = at_new_site("Oslo")
    path = add_device(ann, example)
    neighbor = add_device(ann, TestDevice { ..example, serial: "A-2", trims: [(9, 1)] })
    for (age, code) in [(100, -128), (9, -5), (0, 127), (9, -4)] {
      put = put_trim(ann, path, age, code)
      expect put.status() == 200 and put.body == ann.get(path).body
    }

    expect trims(ann, path) == [(0, 127), (9, -4), (100, -128)]
    expect ann.get("{path}/trims?limit=1").json_at("items") == `[{"age_days":0,"code":127}]`

    expect ann.delete("{path}/trims/9").status() == 204
    for age in ["9", "-1", "x"] { expect ann.delete("{path}/trims/{age}").status() == 404 }
    expect trims(ann, path) == [(0, 127), (100, -128)]

    expect ann.delete(path).status() == 204
    expect trims(ann, neighbor) == [(9, 1)]
    expect test_db.rows("select code from device_trim").size == 1
  })
}

test "a trim's age and code are refused as a measurement's are" {
  with_server(() => {
    ann = at_new_site("Oslo")
    path = add_device(ann, example)
    for (age, code, why) in [(99, 128, "code_out_of_range"), (101, -8, "in_the_future")] {
      refused = put_trim(ann, path, age, code)
      expect refused.status() == 400 and refused.text_at("code") == why
    }

    for body in [`{"code": null}`, `{}`, `{"code": 0.5}`, `{"code": 2147483648}`] {
      expect ann.put("{path}/trims/99", body).status() == 400
    }

    for age in ["-1", "36526", "1.5"] {
      refused = ann.put("{path}/trims/{age}", `{"code": -8}`)
      expect refused.status() == 400
      measurement = json.object().raw("age_days", age).int("offset_ppb", 20).int("trim_code", -5)
      expect refused.body == ann.post("{path}/measurements", measurement.finish()).body
    }

    expect trims(ann, path).is_empty()
  })
}

test "a change is refused if it would put any trim out of range or in the future" {
  with_server(() => {
    ann = at_new_site("Oslo")
    path = add_device(ann, TestDevice { ..example, trims: [(9, 3), (99, -8), (100, -5)] })
    before = ann.get(path).body

    for (change, why) in [
      (`{"lowest_code": -7}`, "code_out_of_range"),
      (`{"highest_code": 2}`, "code_out_of_range"),
      (`{"installed_on": "2026-11-23"}`, "in_the_future"),
    ] {
      refused = ann.patch(path, change)
      expect refused.status() == 409 and refused.text_at("code") == why
    }

    expect ann.get(path).body == before
    expect ann.patch(path, `{"lowest_code": -8, "highest_code": 3}`).status() == 200
  })
}

test "a refusal says whether a measurement or a trim doesn't fit, and why" {
  with_server(() => {
    ann = at_new_site("Oslo")
    path = add_device(ann, TestDevice { ..example, trims: [(99, -8)] })
    expect said(measure(ann, path, 101, 0, 128))
      == "400 A measurement's age is more than the device has reached."
    expect said(measure(ann, path, 99, 0, 128))
      == "400 A measurement's trim_code is outside the device's range."
    expect said(put_trim(ann, path, 101, 128))
      == "400 A trim's age is more than the device has reached."
    expect said(put_trim(ann, path, 99, 128)) == "400 A trim's code is outside the device's range."
    expect said(ann.patch(path, `{"lowest_code": -7}`))
      == "409 A trim's code is outside the device's range."

    // This leaves out both codes.
    expect said(ann.patch(path, `{"lowest_code": -4}`))
      == "409 A measurement's trim_code is outside the device's range."
  })
}

test "another site can't put, list or delete a device's trims" {
  with_server(() => {
    (ann, bo) = (at_new_site("Oslo"), at_new_site("Lima"))
    path = add_device(ann, TestDevice { ..example, trims: [(99, -8)] })
    expect put_trim(bo, path, 99, -7).status() == 404
    expect bo.get("{path}/trims").status() == 404
    expect bo.delete("{path}/trims/99").status() == 404
    expect trims(ann, path) == [(99, -8)]
  })
}

test "a range that's narrowed as a trim is put lets just one of them through" {
  with_server(() => {
    ann = at_new_site("Oslo")
    path = add_device(ann)
    statuses = simulate(only: [], () => tasks.map_index(2, i => {
      if i == 0 { return ann.patch(path, `{"highest_code": 5}`).status() }
      put_trim(ann, path, 9, 30).status()
    }))

    expect statuses == [200, 400] or statuses == [409, 200]
  })
}

test "of trims that are put at once, the one that's kept is the current one" {
  with_server(() => {
    ann = at_new_site("Oslo")
    path = add_device(ann, example)
    statuses =
      simulate(only: [], () => tasks.map_index(3, i => put_trim(ann, path, 99, -7 - i).status()))
    expect statuses == [200, 200, 200]
    expect trims(ann, path) == [(99, ann.get(path).int_at("current_code"))]
  })
}
