// The refit of every device each night.
import sim
import time
import server/scenarios { becomes_true, day, kill, start, wait }
import server/test_db
import ../main
import ./helpers {
  TestDevice, add_device, at_new_site, by_hand, found, measure, predicted_for, stay_off_for,
  with_server,
}

with main

test "every site's devices are refitted each midnight" {
  with_server(() => {
    (ann, bo) = (at_new_site("Oslo"), at_new_site("Lima"))
    (measured, unmeasured) = (add_device(ann), add_device(bo, TestDevice { serial: "B-1" }))
    _ = measure(ann, measured, 9, 50)

    for (before, after) in [("2027-03-01", "2027-03-02"), ("2027-03-02", "2027-03-03")] {
      stay_off_for(time.date(Clock.now()).start_of_day() + day - 10s - Clock.now())
      wait(5s)
      expect predicted_for(ann, measured) == before and predicted_for(bo, unmeasured) == before
      wait(10s)
      expect predicted_for(ann, measured) == after and predicted_for(bo, unmeasured) == after
    }
  })
}

test "missed nights are made up, and an overdue device can drift out of range" {
  with_server(() => {
    ann = at_new_site("Oslo")
    path = add_device(ann, TestDevice { measurements: [(9, 95, none), (99, 145, none)] })
    expect ann.get(path).int_at("recommended_code") == -19

    stay_off_for(day * 1_000)
    expect becomes_true(1m, () => ann.get(path).json_at("needs_new_crystal") == "true")
    expect ann.get(path).json_at("predicted_offset_ppb") == "210.051"
    expect ann.get(path).int_at("recommended_code") == -20
  })
}

test "a refit doesn't undo a measurement that's logged as it runs" {
  with_server(() => {
    ann = at_new_site("Oslo")
    path = add_device(ann)
    _ = measure(ann, path, 9, 50)
    kill()
    wait(day)
    simulate(only: [], () => {
      start([])
      expect measure(ann, path, 9, 70).status() == 201
      wait(2s)
    })

    expect ann.get(path).json_at("predicted_offset_ppb") == "60.000"
    expect test_db.rows("select id from device where refit_at <= now()").is_empty()
  })
}

// No route can do any of these. The first makes a refit fail as it reads, the second makes it
// panic, and the third has the database refuse what it saves.
type Damage = unreadable_offset | code_out_of_range | refused_update

// Damages each device whose serial begins with "bad".
fn Damage.inflict(self) {
  by_hand("alter table measurement disable trigger user")
  match self {
    :unreadable_offset => by_hand("update measurement set offset_ppb = 2e9 where age_days = 7")
    :code_out_of_range => by_hand("update measurement set trim_code = 31 where age_days = 7")
    :refused_update => by_hand("""
      alter table device add constraint damage check (serial not like 'bad%') not valid
      """)
  }
}

fn repair_damage() {
  by_hand("update measurement set offset_ppb = 50, trim_code = null")
  by_hand("alter table device drop constraint if exists damage")
}

test "devices whose refits fail hold up no others, and are refitted once they're repaired" {
  damage = each(Damage.all)

  // Each of the three is tried again and again, until it's repaired.
  if damage == :code_out_of_range { sim.allow_panics(100) }

  with_server(() => {
    (ann, bo) = (at_new_site("Oslo"), at_new_site("Lima"))
    for number in 1..=3 {
      _ = add_device(ann, TestDevice { serial: "bad-{number}", measurements: [(7, 50, none)] })
    }

    for technician in [ann, bo] {
      _ = add_device(technician, TestDevice { serial: "good", measurements: [(9, 50, none)] })
    }

    damage.inflict()

    // On the second night, the damaged ones have been due for longest, so they're tried first.
    for night in ["2027-03-02", "2027-03-03"] {
      stay_off_for(day)
      is_fresh = "predicted_for = {night}"
      expect becomes_true(1m, () => [ann, bo].all(one => found(one, is_fresh) == "good"))
      expect found(ann, "predicted_for = 2027-03-01") == "bad-1 bad-2 bad-3"
    }

    repair_damage()

    // This asks for one page, since a refit between two would change their total.
    stale = "/devices?filter={"predicted_for < 2027-03-03".percent_encode()}"
    expect becomes_true(15m, () => ann.get(stale).int_at("total") == 0)
    expect found(ann, "predicted_for = 2027-03-03") == "bad-1 bad-2 bad-3 good"
  })
}
