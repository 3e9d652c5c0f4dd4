// The six fields on how a device's trim stands, and how long it and the crystal will last.
import json
import ../main
import ./helpers {
  TestDevice, add_device, at_new_site, by_hand, cells_of, example, figures, filtered, found,
  measure, outlook_in, pass_nights, put_trim, trims, with_server,
}

with main

test "the outlook follows the trim that's put, and the advice doesn't" {
  with_server(() => {
    ann = at_new_site("Oslo")
    path = add_device(ann, example)
    expect outlook_in(ann.get(path)) == "null null null unknown -8 null"

    for (code, expected) in [
      (-9, "-9 -20.000 day:0 out -8 null"),
      (-7, "-7 0.000 day:299 due -8 null"),
      (-8, "-8 -10.000 day:1159 good -8 null"),
    ] {
      expect outlook_in(put_trim(ann, path, 99, code)) == expected
      shown = ann.get(path)
      expect outlook_in(shown) == expected and shown.int_at("measurement_count") == 2
      expect figures(shown) == "30.000 8.686 90.000 -9 119 false"
    }

    expect trims(ann, path) == [(99, -8)]
  })
}

test "the outlook follows the tolerance, and the advice doesn't" {
  with_server(() => {
    ann = at_new_site("Oslo")
    path = add_device(ann, TestDevice { ..example, trims: [(99, -8)] })
    for (tolerance, expected) in [
      ("10", "-8 -10.000 day:901 good -8 null"),
      ("9.999", "-8 -10.000 day:0 out -7 null"),
      ("null", "-8 -10.000 null unknown null null"),
      ("12", "-8 -10.000 day:1159 good -8 null"),
      ("50", "-8 -10.000 null good -8 null"),
    ] {
      patched = ann.patch(path, json.object().raw("tolerance_ppb", tolerance).finish())
      expect outlook_in(patched) == expected
      expect figures(patched) == "30.000 8.686 90.000 -9 119 false"
    }

    expect ann.patch(path, `{"tolerance_ppb": 0}`).status() == 400
  })
}

test "a changed step applies to the codes that were logged and put before" {
  with_server(() => {
    ann = at_new_site("Oslo")
    path = add_device(ann, TestDevice { ..example, trims: [(99, -8)] })
    patched = ann.patch(path, `{"trim_step_ppb": 20}`)
    expect figures(patched) == "-20.000 30.401 190.000 -9 119 false"
    expect outlook_in(patched) == "-8 -40.000 day:0 out -6 null"
  })
}

// ## The current code

test "the current code is the latest trim's, unless a later measurement has another" {
  with_server(() => {
    ann = at_new_site("Oslo")
    path = add_device(ann, example)
    stale = "null null null unknown -8 null"
    expect outlook_in(put_trim(ann, path, 9, -5)) == "-5 20.000 day:0 out -8 null"
    expect outlook_in(put_trim(ann, path, 9, -4)) == stale

    good = "-8 -10.000 day:1159 good -8 null"
    expect outlook_in(put_trim(ann, path, 99, -8)) == good
    expect trims(ann, path) == [(9, -4), (99, -8)]

    untrimmed = measure(ann, path, 100, 70).text_at("measurement.id")
    expect ann.get(path).json_at("current_code") == "null"
    _ = ann.delete("{path}/measurements/{untrimmed}")
    expect outlook_in(ann.get(path)) == good

    expect ann.delete("{path}/trims/99").status() == 204
    expect outlook_in(ann.get(path)) == stale
    expect ann.delete("{path}/trims/99").status() == 404
  })
}

test "a trim that's dated tomorrow hides today's, until it's deleted" {
  with_server(() => {
    ann = at_new_site("Oslo")
    path = add_device(ann, TestDevice { ..example, tolerance_ppb: 50, trims: [(100, -8), (99, 3)] })
    expect outlook_in(ann.get(path)) == "-8 -10.000 null good -8 null"
    expect ann.delete("{path}/trims/100").status() == 204
    expect outlook_in(ann.get(path)) == "3 100.000 day:0 out -9 null"
  })
}

// ## The state, and the day to retrim

test "a trim is only due if it runs out before the day of the next visit" {
  with_server(() => {
    ann = at_new_site("Oslo")
    path = add_device(ann, TestDevice { ..example, trims: [(99, -7)] })
    for (interval, state) in [(299, "good"), (300, "due")] {
      patched = ann.patch(path, json.object().int("visit_interval_days", interval).finish())
      expect outlook_in(patched) == "-7 0.000 day:299 {state} -8 null"
    }
  })
}

test "a flat curve can show that a trim is out but not that it's good, and no curve shows neither" {
  with_server(() => {
    ann = at_new_site("Oslo")
    flat = add_device(ann, TestDevice { ..example, measurements: [(99, 70, none)] })
    expect outlook_in(put_trim(ann, flat, 99, -7)) == "-7 0.000 null unknown -7 null"
    expect outlook_in(put_trim(ann, flat, 99, -5)) == "-5 20.000 day:0 out -7 null"

    unmeasured = add_device(ann, TestDevice { ..example, serial: "A-2", measurements: [] })
    expect outlook_in(put_trim(ann, unmeasured, 99, -5)) == "-5 null null unknown null null"
  })
}

test "a trim goes out of tolerance overnight" {
  with_server(() => {
    ann = at_new_site("Oslo")
    path = add_device(ann, TestDevice { ..example, trims: [(99, -7)] })
    for (days, expected) in [
      (298, "-7 11.998 day:299 due -9 null"),
      (1, "-7 12.019 day:299 out -9 null"),
      (1, "-7 12.041 day:300 out -9 null"),
    ] {
      pass_nights(days)
      expect outlook_in(ann.get(path)) == expected
    }
  })
}

// It ran 150 ppb off today with -8 set, though its curve says 64.594.
const jumped = TestDevice {
  ..example,
  serial: "jumped",
  age_days: 1_000,
  visit_interval_days: 300,
  tolerance_ppb: 100,
  measurements: [(9, 50, none), (99, 70, none), (400, 82, none), (700, 87, none), (1_000, 150, -8)],
  trims: [(700, -8)],
}

test "a device whose latest reading is out of tolerance is out, until it's given another code" {
  with_server(() => {
    ann = at_new_site("Oslo")
    path = add_device(ann, jumped)
    expect outlook_in(ann.get(path)) == "-8 64.594 day:0 out -15 null"
    expect ann.get(path).int_at("recommended_code") == -15

    is_out = `trim_state = "out"`
    expect found(ann, is_out) == "jumped"
    expect cells_of(filtered(ann, "/visits.csv", is_out))[1][0] == "jumped"

    expect outlook_in(put_trim(ann, path, 1_000, -15)) == "-15 -5.406 null good -15 null"
  })
}

test "a reading that's exactly at the tolerance is within it" {
  with_server(() => {
    ann = at_new_site("Oslo")
    path = add_device(ann, jumped)
    for (change, expected) in [
      (`{"tolerance_ppb": 150}`, "-8 64.594 null good -8 null"),
      (`{"tolerance_ppb": 149.999}`, "-8 64.594 day:0 out -15 null"),
    ] {
      expect outlook_in(ann.patch(path, change)) == expected
    }
  })
}

test "the mean of the latest readings decides, and deleting one undoes it" {
  with_server(() => {
    ann = at_new_site("Oslo")
    path = add_device(ann, jumped)
    for (age, offset, expected) in [
      (1_000, 50, "-8 60.500 day:4294 good"),
      (1_000, 51, "day:0 out"),
      (1_001, 20, "-8 52.077 null good"),
    ] {
      logged = measure(ann, path, age, offset, -8).text_at("measurement.id")
      expect outlook_in(ann.get(path)).contains(expected)
      expect ann.delete("{path}/measurements/{logged}").status() == 204
      expect outlook_in(ann.get(path)) == "-8 64.594 day:0 out -15 null"
    }
  })
}

test "the mean of the latest readings isn't rounded" {
  with_server(() => {
    ann = at_new_site("Oslo")
    path = add_device(ann, TestDevice { ..example, measurements: [(99, 12, none), (99, 12, none)] })
    expect put_trim(ann, path, 99, 0).text_at("trim_state") == "unknown"

    _ = ann.post("{path}/measurements", `{"age_days": 99, "offset_ppb": 12.001, "trim_code": null}`)
    expect outlook_in(ann.get(path)) == "0 12.000 day:0 out -1 null"
  })
}

test "a reading stops counting once there's a later one, even with another code" {
  with_server(() => {
    ann = at_new_site("Oslo")
    measurements: List<(Int, Int, Int?)> = [(9, 70, none), (50, 70, none), (90, 13, -7)]
    path = add_device(ann, TestDevice { ..example, measurements, trims: [(99, -7)] })
    expect outlook_in(ann.get(path)).starts_with("-7 9.048 day:0 out ")
    expect measure(ann, path, 99, 70).status() == 201
    expect outlook_in(ann.get(path)).starts_with("-7 5.221 day:1301 good ")
  })
}

test "an untrimmed reading counts against code 0, even if the curve is flat" {
  (earlier, expected) =
    each(([9, 50][..], "0 -41.062 day:0 out 9 null"), ([98][..], "0 -30.000 day:0 out 3 null"))
  with_server(() => {
    ann = at_new_site("Oslo")
    path = add_device(ann, TestDevice {
      ..example,
      visit_interval_days: 30,
      tolerance_ppb: 50,
      measurements: [(99, -60, none)],
    })

    for age in earlier { _ = measure(ann, path, age, 0) }
    expect ann.get(path).text_at("trim_state") == "unknown"
    expect outlook_in(put_trim(ann, path, 9, 0)) == expected
  })
}

test "a reading that was saved before counts from the next refit, and on each day after" {
  with_server(() => {
    ann = at_new_site("Oslo")
    path = add_device(ann, jumped)
    by_hand("update device set trim_state = 'good', retrim_on = '2035-06-01'")
    for days in 1..=2 {
      pass_nights(1)
      expect outlook_in(ann.get(path)).ends_with("day:{days} out -15 null")
    }
  })
}

// ## The lasting code

// Its codes from -12 to -6 all last to the end of the look-ahead.
const tolerant = TestDevice { ..example, tolerance_ppb: 50 }

test "a good device's lasting code is its current one, until that trim is deleted" {
  with_server(() => {
    ann = at_new_site("Oslo")
    path = add_device(ann, tolerant)
    untrimmed = "null null null unknown -9 null"
    expect outlook_in(ann.get(path)) == untrimmed

    for (code, expected) in [
      (-8, "-8 -10.000 null good -8 null"),
      (-12, "-12 -50.000 null good -12 null"),
      (-6, "-6 10.000 null good -6 null"),
    ] {
      expect outlook_in(put_trim(ann, path, 99, code)) == expected
      shown = ann.get(path)
      expect outlook_in(shown) == expected and shown.int_at("recommended_code") == -9
    }

    expect ann.delete("{path}/trims/99").status() == 204
    expect outlook_in(ann.get(path)) == untrimmed
  })
}

test "a device that's out, due or unknown doesn't keep its code" {
  with_server(() => {
    ann = at_new_site("Oslo")
    path = add_device(ann, tolerant)
    expect outlook_in(put_trim(ann, path, 99, -13)) == "-13 -60.000 day:0 out -9 null"
    expect outlook_in(put_trim(ann, path, 99, -3)) == "-3 40.000 day:217 due -9 null"

    flat = add_device(ann, TestDevice { ..tolerant, serial: "A-2", measurements: [(99, 70, none)] })
    expect outlook_in(put_trim(ann, flat, 99, -5)) == "-5 20.000 null unknown -7 null"
  })
}

test "a device that's out by a reading alone can have its current code as its lasting code" {
  with_server(() => {
    ann = at_new_site("Oslo")
    path = add_device(ann, TestDevice {
      ..example,
      measurements: [(9, 76, none), (50, 70, none), (90, 70, none), (99, 70, none), (99, 13, -7)],
      trims: [(99, -7)],
    })

    expect outlook_in(ann.get(path)) == "-7 3.460 day:0 out -7 null"
  })
}

test "a good device doesn't keep a code that another outlasts" {
  with_server(() => {
    ann = at_new_site("Oslo")
    path = add_device(ann, tolerant)
    expect outlook_in(put_trim(ann, path, 99, -5)) == "-5 20.000 day:3063 good -9 null"
    expect outlook_in(put_trim(ann, path, 99, -4)) == "-4 30.000 day:901 good -9 null"
  })
}

test "filters, sort orders and the sheet show the code that's kept" {
  with_server(() => {
    ann = at_new_site("Oslo")
    for (serial, code) in [("A", -8), ("B", -3)] {
      _ = add_device(ann, TestDevice { ..tolerant, serial, trims: [(99, code)] })
    }

    _ = add_device(ann, TestDevice { ..tolerant, serial: "C" })
    expect found(ann, "lasting_code = -8") == "A"
    expect found(ann, sort: "lasting_code") == "B C A"

    row = cells_of(ann.get("/visits.csv"))[1]
    expect row[0] == "A" and row.last_items(5).join(",") == "-8,good,,-8,"
  })
}

test "a lasting code that an earlier release saved gives way to the current one at the next refit" {
  with_server(() => {
    ann = at_new_site("Oslo")
    path = add_device(ann, TestDevice { ..tolerant, trims: [(99, -8)] })
    by_hand("update device set lasting_code = -9")
    expect ann.get(path).int_at("lasting_code") == -9

    pass_nights(1)
    expect outlook_in(ann.get(path)) == "-8 -9.914 null good -8 null"
  })
}

// ## The day that the crystal runs out

test "a narrower range runs out sooner" {
  with_server(() => {
    ann = at_new_site("Oslo")
    path = add_device(ann, example)
    for (lowest, ending, mark) in [
      (-10, "-8 day:3063", "false"),
      (-8, "-8 day:217", "true"),
      (-5, "null day:0", "true"),
    ] {
      patched = ann.patch(path, json.object().int("lowest_code", lowest).finish())
      expect outlook_in(patched) == "null null null unknown {ending}"
      expect patched.json_at("needs_new_crystal") == mark
    }
  })
}

// Its offset is 1,300 today, which is beyond its range, and 1,200 at its next visit.
const settling = TestDevice {
  ..example,
  tolerance_ppb: 50,
  measurements: [(9, 1_400, none), (99, 1_300, none)],
}

test "a crystal that's aging into its range only runs out today if it's marked" {
  (change, mark, predicted, ending) = each(
    (`{}`, "false", "1200.000", "-125 null"),
    (`{"highest_code": -115}`, "false", "1200.000", "-125 day:3063"),
    (`{"visit_interval_days": 30}`, "true", "1288.606", "-125 day:0"),
  )
  with_server(() => {
    ann = at_new_site("Oslo")
    shown = ann.patch(add_device(ann, settling), change)
    expect shown.json_at("needs_new_crystal") == mark
    expect shown.json_at("predicted_offset_ppb") == predicted
    expect outlook_in(shown) == "null null null unknown {ending}"
  })
}

test "a sound crystal that was saved as having run out is cleared at its next refit" {
  with_server(() => {
    ann = at_new_site("Oslo")
    path = add_device(ann, settling)
    by_hand("update device set crystal_runs_out_on = '2027-03-01'")

    pass_nights(1)
    expect ann.get(path).json_at("crystal_runs_out_on") == "null"
    expect ann.get(path).int_at("recommended_code") == -120
  })
}
