// Tries every route as every kind of caller, to see that sites are kept apart and rules are kept.
import server/access_test { Customer }
import server/request_search
import server/scenarios { TestClient }
import server/two_worlds
import ../main
import ./helpers {
  TestDevice, add_device, add_site, add_technician, admin, at_new_site, measure, pass_nights,
  post_device, put_trim, rename, sign_in, with_server,
}

with main

// ## Every route

fn set_up_site(name: Str) -> Customer {
  site = add_site(name)
  (stays, leaves) = (add_technician(site, name), add_technician(site, "{name} too"))
  technician = sign_in(stays)
  for number in 1..=2 {
    path = add_device(technician, TestDevice { serial: "{name}-{number}" })
    for age in [9, 99] { _ = measure(technician, path, age, age) }
    next = technician.get("{path}/measurements?limit=1").text_at("next")
    _ = technician.get("{path}/measurements?after={next}")

    for age in [9, 99] { _ = put_trim(technician, path, age, -1) }
    next_trim = technician.get("{path}/trims?limit=1").text_at("next")
    _ = technician.get("{path}/trims?after={next_trim}")
  }

  _ = technician.get("/devices?after={technician.get("/devices?limit=1").text_at("next")}")
  for list in ["/devices", "/visits.csv"] {
    _ = technician.get("{list}?filter=headroom%3E0&sort=-headroom")
  }

  Customer {
    people: [technician],
    staff: [admin()],
    staff_only: ["/sites/*", "/technicians/*"],
    leavers: [(sign_in(leaves), admin().new_request("DELETE", "/technicians/{leaves}", ""))],
  }
}

// This finds each route by itself, including any that's added later.
test "each route keeps sites apart" {
  set_time_limit(5m)
  access_test.run(with_server, set_up_site)
}

// This looks for a request that panics, or that the database's checks have to refuse.
test "no sequence of requests breaks a rule" (seed: request_search.Seed) {
  set_time_limit(5m)
  request_search.run(with_server, seed, set_up_site, requests: 300)
}

// ## What one site can learn of another
// Each scene is played in two worlds that differ only at Ann's site. Bo then tries every route,
// with every id and word in the scene, and has to be sent the same bytes in both. That grows fast
// with the scene, so keep these small.

fn with_key(technician: TestClient) -> TestClient { technician.with_header("idempotency-key", "k") }

const searches: List<Text> = [
  "/devices?limit=1&sort=-predicted_drift_ppb",
  "/devices?filter=headroom%3C3%20or%20true",
  "/visits.csv?filter=headroom%3C3%20or%20true&sort=headroom",
]

test "a site's replies are the same whether or not another site has a device" {
  set_time_limit(5m)
  two_worlds.run(with_server, worlds => {
    (ann, bo) = (at_new_site("Oslo"), at_new_site("Lima"))
    own = add_device(bo, TestDevice { serial: "B-1" })
    _ = worlds.secretly(owner: ann, outsiders: [bo, admin()], () => {
      added = post_device(with_key(ann))
      path = "/devices/{added.text_at("id")}"
      _ = measure(ann, path, 9, 200)
      _ = put_trim(ann, path, 9, -20)
      added
    })

    // Bo takes Ann's serial, and then sends her very request under her key, twice.
    for serial in ["A-1", "B-1"] { expect rename(bo, own, serial).status() == 200 }

    for _ in 0..2 { expect post_device(with_key(bo)).status() == 201 }

    expect measure(bo, own, 9, 0).status() == 201
    worlds.also_get(searches)
  })
}

test "a site's replies are the same whether another site measures a device or deletes it" {
  set_time_limit(5m)
  two_worlds.run(with_server, worlds => {
    (ann, bo) = (at_new_site("Oslo"), at_new_site("Lima"))
    (hidden, _) = (add_device(ann), add_device(ann, TestDevice { serial: "B-1" }))
    (own, _) = (add_device(bo), add_device(bo, TestDevice { serial: "B-1" }))
    cursor = ann.get("/devices?limit=1").text_at("next")
    _ = worlds.secretly_either(
      owner: ann,
      outsiders: [bo],
      () => measure(with_key(ann), hidden, 9, 200),
      () => with_key(ann).delete(hidden),
    )

    // Bo has come by the id of Ann's device, her key and one of her cursors.
    expect measure(with_key(bo), hidden, 9, 200).status() == 404
    expect measure(with_key(bo), own, 9, 0).status() == 201
    worlds.also_get(searches + ["/devices?after={cursor}"])

    // The night's refit reads every site's devices.
    pass_nights(1)
  })
}
