// A device's curve, its predicted offset and its recommended code.
import json
import server/test_db
import ../main
import ./helpers { TestDevice, add_device, at_new_site, example, figures, measure, with_server }

with main

test "the advice follows each measurement that's added or removed" {
  with_server(() => {
    ann = at_new_site("Oslo")
    path = add_device(ann)
    expect ann.get(path).json_at("recommended_code") == "null"
    expect measure(ann, path, 9, 50).int_at("device.recommended_code") == -5

    second = measure(ann, path, 99, 70).text_at("measurement.id")
    shown = ann.get(path)
    expect shown.text_at("last_visit_on") == "2024-09-12"
    expect shown.text_at("next_visit_on") == "2027-03-01"
    expect shown.json_at("predicted_offset_ppb") == "90.000"
    expect shown.int_at("recommended_code") == -9 and shown.int_at("headroom") == 11
    expect ann.get("{path}/measurements").text_at("items.1.id") == second

    expect ann.delete("{path}/measurements/{second}").status() == 204
    expect ann.get(path).int_at("recommended_code") == -5

    first = ann.get("{path}/measurements").text_at("items.0.id")
    expect ann.delete("{path}/measurements/{first}").status() == 204
    expect ann.get(path).json_at("recommended_code") == "null"
  })
}

test "the advice follows a change of settings, and the curve doesn't move" {
  with_server(() => {
    ann = at_new_site("Oslo")
    path = add_device(ann, TestDevice { measurements: [(9, 50, none), (99, 70, none)] })

    expect ann.patch(path, `{"visit_interval_days": 9900}`).int_at("recommended_code") == -11
    expect ann.patch(path, `{"trim_step_ppb": 20}`).int_at("recommended_code") == -5
    expect ann.patch(path, `{"lowest_code": -4, "serial": "A-2"}`).status() == 200

    shown = ann.get(path)
    expect shown.int_at("recommended_code") == -4 and shown.json_at("needs_new_crystal") == "true"
    expect shown.json_at("aging_rate_ppb") == "8.686" and shown.text_at("serial") == "A-2"
  })
}

test "a fit uses only its own device's measurements" {
  with_server(() => {
    (ann, bo) = (at_new_site("Oslo"), at_new_site("Lima"))
    (path, neighbor) = (add_device(ann), add_device(ann, TestDevice { serial: "A-2" }))
    namesake = add_device(bo)
    others = measure(ann, neighbor, 9, 5_000).text_at("measurement.id")
    _ = measure(bo, namesake, 99, -5_000)
    expect measure(bo, path, 99, -5_000).status() == 404

    fitted = measure(ann, path, 50, 30)
    expect fitted.int_at("device.measurement_count") == 1
    expect fitted.json_at("device.predicted_offset_ppb") == "30.000"
    expect ann.get("{path}/measurements").int_at("items.size") == 1
    expect ann.delete("{path}/measurements/{others}").status() == 404
    expect ann.get(neighbor).json_at("needs_new_crystal") == "true"

    expect ann.delete(neighbor).status() == 204
    expect test_db.rows("select id from measurement").size == 2
  })
}

test "advice is saved at ties, at the ends of a range, and for the widest codes" {
  with_server(() => {
    ann = at_new_site("Oslo")
    for at, (step, lowest, highest, offset, advice) in [
      ("10", -20, 30, 5, "0 20 false"),
      ("10", -20, 30, -5, "0 20 false"),
      ("10", -20, 30, 200, "-20 0 false"),
      ("10", -20, 30, 201, "-20 0 true"),
      ("10", -20, 30, -300, "30 0 false"),
      ("10", -20, 30, -301, "30 0 true"),
      ("10", 5, 9, 0, "5 0 true"),
      ("10", 7, 7, -70, "7 0 false"),
      ("0.001", -2_147_483_648, 2_147_483_647, 0, "0 2147483647 false"),
      ("0.001", -2_147_483_648, 2_147_483_647, 1_000_000_000, "-2147483648 0 true"),
      ("0.001", -2_147_483_648, 2_147_483_647, -1_000_000_000, "2147483647 0 true"),
    ] {
      path = add_device(ann, TestDevice { serial: "A-{at}" })
      range = json.object().int("lowest_code", lowest).int("highest_code", highest)
      expect ann.patch(path, range.raw("trim_step_ppb", step).finish()).status() == 200
      expect measure(ann, path, 9, offset).status() == 201

      shown = ann.get(path)
      fields = ["recommended_code", "headroom", "needs_new_crystal"]
      expect fields.map(field => shown.json_at(field)).join(" ") == advice
    }
  })
}

test "the code is chosen for the rounded prediction" {
  (offsets, predicted, code) =
    each((["5", "5", "5.001"][..], "5.000", 0), (["5", "5.001", "5.001"][..], "5.001", -1))
  with_server(() => {
    ann = at_new_site("Oslo")
    path = add_device(ann, TestDevice { ..example, measurements: [] })
    for offset in offsets {
      body = json.object().int("age_days", 99).raw("offset_ppb", offset).int("trim_code", none)
      expect ann.post("{path}/measurements", body.finish()).status() == 201
    }

    shown = ann.get(path)
    expect shown.json_at("predicted_offset_ppb") == predicted
    expect shown.int_at("recommended_code") == code
  })
}

// ## Readings that are close together

const old_device = TestDevice {
  age_days: 1_800,
  visit_interval_days: 365,
  trim_step_ppb: 50,
  lowest_code: -128,
  highest_code: 127,
}

test "a recheck gives a flat curve, unless there's a much earlier reading" {
  with_server(() => {
    ann = at_new_site("Oslo")
    path = add_device(ann, TestDevice {
      ..old_device,
      measurements: [(1_799, 1_000, none), (1_800, 1_020, none)],
    })

    flat = "1010.000 0.000 1010.000 -20 108 false"
    expect figures(ann.get(path)) == flat

    earlier = measure(ann, path, 1_435, 960)
    expect earlier.json_at("device.aging_rate_ppb") == "221.202"
    expect earlier.json_at("device.predicted_offset_ppb") == "1050.894"
    expect earlier.int_at("device.recommended_code") == -21

    expect ann.delete("{path}/measurements/{earlier.text_at("measurement.id")}").status() == 204
    expect figures(ann.get(path)) == flat
  })
}

test "a span of exactly a tenth is fitted, and one that's a day shorter isn't" {
  (age, expected) = each(
    (1_620, "-403.776 189.936 1055.051 -21 107 false"),
    (1_621, "1010.000 0.000 1010.000 -20 108 false"),
  )
  with_server(() => {
    ann = at_new_site("Oslo")
    path = add_device(ann, TestDevice {
      ..old_device,
      measurements: [(age, 1_000, none), (1_800, 1_020, none)],
    })

    expect figures(ann.get(path)) == expected
  })
}

test "a flat curve is the mean of every reading, each with its trim taken out" {
  with_server(() => {
    ann = at_new_site("Oslo")
    path = add_device(ann, TestDevice {
      ..old_device,
      measurements: [(1_790, 1_000, none), (1_795, 20, -20), (1_800, 55, -20)],
    })

    // Codes -20 and -21 tie.
    expect figures(ann.get(path)) == "1025.000 0.000 1025.000 -20 108 false"
  })
}

test "a device with a flat curve can still need a new crystal" {
  with_server(() => {
    ann = at_new_site("Oslo")
    path = add_device(ann, TestDevice {
      ..old_device,
      measurements: [(1_799, 7_000, none), (1_800, 7_020, none)],
    })

    expect figures(ann.get(path)) == "7010.000 0.000 7010.000 -128 0 true"
  })
}
