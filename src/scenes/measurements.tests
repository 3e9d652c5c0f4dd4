// Logging measurements. forecast.tests has the curve and the advice that follow from them.
import tasks
import ../main
import ./helpers { TestDevice, add_device, at_new_site, example, figures, measure, with_server }

with main

test "a measurement has to fit its device" {
  with_server(() => {
    ann = at_new_site("Oslo")
    path = add_device(ann)
    expect measure(ann, path, 1_001, 0).text_at("code") == "in_the_future"
    expect measure(ann, path, -1, 0).status() == 400
    expect measure(ann, path, 9, 1_000_000_001).status() == 400

    log = "{path}/measurements"
    refused = ann.post(log, `{"age_days": 1000, "offset_ppb": 0.5, "trim_code": 31}`)
    expect refused.text_at("code") == "code_out_of_range"

    added = ann.post(log, `{"age_days": 1000, "offset_ppb": 0.5, "trim_code": 30}`)
    expect added.json_at("device.predicted_offset_ppb") == "-299.500"
    expect added.int_at("device.measurement_count") == 1
  })
}

test "measurements that are logged at once are all in the fit" {
  with_server(() => {
    ann = at_new_site("Oslo")
    path = add_device(ann)
    statuses =
      simulate(only: [], () => tasks.map_index(4, i => measure(ann, path, 9, 20 * i).status()))
    expect statuses == [201, 201, 201, 201]
    expect ann.get(path).json_at("predicted_offset_ppb") == "30.000"
  })
}

test "a retry doesn't log a measurement twice, even if a reply is lost" {
  with_server(() => {
    ann = at_new_site("Oslo")
    (path, retrying) = (add_device(ann), ann.with_header("idempotency-key", "k"))
    _ = simulate(only: [:lost_reply], () => measure(retrying, path, 9, 50))
    expect measure(retrying, path, 9, 50).status() == 201
    expect ann.get(path).int_at("measurement_count") == 1
    expect ann.get("{path}/measurements").int_at("items.size") == 1
  })
}

test "a range that's narrowed as a measurement is logged lets just one of them through" {
  with_server(() => {
    ann = at_new_site("Oslo")
    path = add_device(ann)
    trimmed = `{"age_days": 9, "offset_ppb": 0, "trim_code": 30}`
    statuses = simulate(only: [], () => tasks.map_index(2, i => {
      if i == 0 { return ann.patch(path, `{"highest_code": 5}`).status() }
      ann.post("{path}/measurements", trimmed).status()
    }))

    expect statuses == [200, 400] or statuses == [409, 201]
  })
}

// ## A measurement's trim code

const without_code: Str = `{"age_days": 99, "offset_ppb": 20}`
const with_code: Str = `{"age_days": 99, "offset_ppb": 20, "trim_code": -5}`

test "a measurement that doesn't give its trim code is refused, and changes nothing" {
  with_server(() => {
    ann = at_new_site("Oslo")
    path =
      add_device(ann, TestDevice { ..example, tolerance_ppb: none, measurements: [(9, 50, none)] })
    before = ann.get(path).body

    refused = ann.post("{path}/measurements", without_code)
    expect refused.status() == 400
    expect refused.text_at("field") == "trim_code"
      and refused.text_at("error").contains("trim_code")
    expect ann.get(path).body == before
    expect figures(ann.get(path)) == "50.000 0.000 50.000 -5 123 false"
    expect ann.get("{path}/measurements").int_at("items.size") == 1

    expect ann.post("{path}/measurements", with_code).status() == 201
    expect figures(ann.get(path)) == "30.000 8.686 90.000 -9 119 false"
  })
}

test "a null trim code is accepted even if the range has no code 0" {
  with_server(() => {
    ann = at_new_site("Oslo")
    path = add_device(ann, TestDevice { age_days: 99, lowest_code: 5, highest_code: 9 })
    log = "{path}/measurements"
    expect ann.post(log, `{"age_days": 9, "offset_ppb": -70}`).status() == 400

    zero = ann.post(log, `{"age_days": 9, "offset_ppb": -70, "trim_code": 0}`)
    expect zero.status() == 400 and zero.text_at("code") == "code_out_of_range"

    added = ann.post(log, `{"age_days": 9, "offset_ppb": -70, "trim_code": null}`)
    expect added.status() == 201
    expect added.int_at("device.recommended_code") == 7 and added.int_at("device.headroom") == 2

    // A reply leaves a null code out.
    expect not added.contains("trim_code")
  })
}

test "another site's device is answered as a missing one, with or without a trim code" {
  with_server(() => {
    (ann, bo) = (at_new_site("Oslo"), at_new_site("Lima"))
    (hidden, missing) = (add_device(ann), "/devices/00000000-0000-4000-8000-000000000001")
    for (body, status) in [(without_code, 400), (with_code, 404)] {
      (one, other) =
        (bo.post("{hidden}/measurements", body), bo.post("{missing}/measurements", body))
      expect one.status() == status and other.status() == status and one.body == other.body
    }
  })
}
