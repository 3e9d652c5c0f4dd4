// These tests run the real server beside an empty database, on a simulated network and clock.
import json
import sim
import sql
import tasks
import time
import server/access_test { Customer }
import server/db { Schema }
import server/request_search
import server/scenarios {
  Reply, TestClient, anonymous, as_user, becomes_true, day, kill, start, wait,
}
import server/test_db
import server/two_worlds
import ./outlook
import ./scenes/helpers {
  TestDevice, add_device, example, post_device, rename, add_site, add_technician, admin,
  at_new_site, by_hand, cells_of, figures, filtered, found, is_refused_by, measure, named,
  outlook_in, pass_nights, predicted_for, put_trim, refuses_field, sign_in, stay_off_for, trims,
  with_fleet, with_saved_rows, with_server, with_token, with_trimmed_fleet,
}

with main

// ## How long a trim lasts

test "a round is planned by state and by the day that each trim runs out" {
  with_server(() => {
    ann = with_trimmed_fleet()
    expect found(ann, `trim_state = "out" or trim_state = "due"`, sort: "retrim_on") == "C B"
    expect found(ann, sort: "retrim_on") == "C B A D"
    expect found(ann, sort: "trim_state") == "B A C D"

    by_date = `retrim_on <= 2027-06-30 or next_visit_on <= 2027-06-30 or trim_state = "unknown"`
    expect found(ann, by_date, sort: "retrim_on,next_visit_on") == "C D"
  })
}

// ## Searching

test "devices sort by drift, last visit or headroom, and the unmeasured come last" {
  with_server(() => {
    ann = with_fleet()
    expect found(ann) == "fast new slow steady worn"
    expect found(ann, sort: "-predicted_drift_ppb") == "slow worn fast steady new"
    expect found(ann, sort: "predicted_offset_ppb") == "slow steady fast worn new"
    expect found(ann, sort: "last_visit_on") == "slow steady fast worn new"
    expect found(ann, sort: "-last_visit_on") == "worn fast steady slow new"
    expect found(ann, sort: "headroom") == "worn fast slow steady new"
    expect found(ann, sort: "-needs_new_crystal") == "worn fast new slow steady"
    expect found(ann, sort: "-serial") == "worn steady slow new fast"
  })
}

test "a filter picks among the site's own devices" {
  with_server(() => {
    ann = with_fleet()
    expect found(ann, "predicted_drift_ppb > 180.5") == "slow worn"
    expect found(ann, "headroom <= 5 and not needs_new_crystal") == "fast slow"
    expect found(ann, "last_visit_on < 2024-07-01") == "slow steady"
    expect found(ann, "last_visit_on = null") == "new"
    expect found(ann, "headroom != 0") == "fast new slow steady"
    expect found(ann, `serial contains "Lima"`) == ""
    expect found(ann, "headroom = 0 or true") == "fast new slow steady worn"
  })
}

// A field as it's shown. Numbers are ordered by their value, and the rest by their text.
data Shown { serial: Text, json: Text, rank: (F64, Text) }

fn Shown.is_null(self) -> Bool { @json == "null" }

// A filter takes a date without its quotes.
fn Shown.literal(self) -> Text {
  bare = @json.trim_chars("\"")
  if time.Date.parse(bare) is none { copy @json } else { copy bare }
}

fn serials(fields: [Shown]) -> Text { fields.map(field => field.serial).join(" ") }

// The names come from a reply, so this fails for a new field that isn't among the search's columns.
test "a filter or a sort order can name any field that a device shows" {
  with_server(() => {
    ann = with_fleet()
    other = add_device(ann, TestDevice { serial: "other" })
    _ = ann.patch(other, """
      \{"installed_on": "2025-01-01", "visit_interval_days": 1000, "trim_step_ppb": 2.5,
        "lowest_code": -100, "highest_code": 9, "tolerance_ppb": 30}
      """)
    for (age, offset) in [(9, 50), (99, 70)] { _ = measure(ann, other, age, offset) }
    _ = put_trim(ann, other, 99, -30)

    strict = add_device(ann, TestDevice { ..example, serial: "strict" })
    _ = ann.patch(strict, `{"lowest_code": -10}`)
    _ = put_trim(ann, strict, 99, -7)

    listed = json.parse(ann.get("/devices").body)
    for member in listed.at("items").item(0).entries() {
      name = member.name
      fields = listed.at("items").list(f: item => Shown {
        serial: item.at("serial").text(),
        json: item.at(name).json(),
        rank: (item.at(name).as_float() else 0.0, item.at(name).json()),
      })

      // They were listed by serial, and the sort is stable.
      (nulls, known) =
        (fields.filter(one => one.is_null()), fields.filter(one => not one.is_null()))
      rising = known.sorted_by(one => one.rank)
      falling = known.reversed().sorted_by(one => one.rank).reversed()
      expect rising[0].json != falling[0].json
      expect found(ann, sort: name) == serials(rising + nulls)
      expect found(ann, sort: "-{name}") == serials(falling + nulls)
      expect found(ann, "{name} = null") == serials(nulls)

      top = falling[0]
      expect found(ann, "{name} = {top.literal()}")
        == serials(fields.filter(one => one.json == top.json))
    }
  })
}

test "a search that makes no sense is refused" {
  with_server(() => {
    ann = at_new_site("Oslo")
    for filter in ["site_id = 2", "headroom <", `headroom = "x"`, "site.any()"] {
      expect ann.get("/devices?filter={filter.percent_encode()}").status() == 400
    }

    expect ann.get("/devices?sort=site_id").status() == 400
    expect ann.get("/devices?after=nonsense").status() == 400
  })
}

const search_routes: List<Text> = ["/devices", "/visits.csv"]

test "a misspelt state is refused, with a list of the states" {
  with_server(() => {
    ann = with_trimmed_fleet()
    for filter in [
      `trim_state = "Due"`,
      `"overdue" = trim_state`,
      `trim_state != "Good"`,
      `trim_state in ("out", "Due")`,
      `not (headroom > 0 and trim_state = "")`,
    ] {
      for route in search_routes {
        refused = filtered(ann, route, filter)
        expect refused.status() == 400
        expect outlook.TrimState.all.all(state => refused.text_at("error").contains(state.name))
      }
    }
  })
}

test "a state can be compared with any text in other ways, and so can another field" {
  with_server(() => {
    ann = with_trimmed_fleet()
    _ = add_device(ann, TestDevice { ..example, serial: "Due" })
    for (filter, expected) in [
      (`trim_state in ("out", "due")`, "B C"),
      (`trim_state contains "OU"`, "C"),
      (`trim_state < "h"`, "A B"),
      (`trim_state like "Due"`, "B"),
      (`trim_state = serial or trim_state = null`, ""),
      (`serial = "Due"`, "Due"),
    ] {
      expect found(ann, filter) == expected
      rows = cells_of(filtered(ann, "/visits.csv", filter))
      expect rows[1..].map(cells => cells[0]).join(" ") == expected
    }
  })
}

// These ask whether the state is that word.
const state_equalities: List<Text> = [
  "trim_state = WORD",
  "WORD = trim_state",
  "trim_state != WORD",
  "WORD != `trim_state`",
  "trim_state in (WORD)",
  `trim_state in ("out", WORD, "due")`,
  `trim_state not in ("good", WORD)`,
]

const other_comparisons: List<Text> = [
  "trim_state >= WORD",
  "WORD > trim_state",
  "trim_state starts_with WORD",
  "trim_state not like WORD",
  "serial in (WORD)",
]

// Some of these have the same answer whatever the part's is.
const surroundings: List<Text> = [
  "not (PART)",
  "(PART) and headroom > 0",
  `trim_state = "out" or (PART)`,
  "true or (PART)",
  "(PART) and false",
]

type Spelling = exact | capitals | padded | cut_short | other(Text)

fn Spelling.of(self, word: Str) -> Text {
  match self {
    :exact => word
    :capitals => word.upper_ascii()
    :padded => "{word} "
    :cut_short => word[1..]
    :other(text) => text
  }
}

data DrawnFilter { comparison: u8, state: outlook.TrimState, spelling: Spelling, within: List<u8> }

test "a filter is refused just if some part of it asks for a state that doesn't exist" (
  drawn: List<DrawnFilter>,
) {
  comparisons = state_equalities + other_comparisons
  with_server(() => {
    ann = at_new_site("Oslo")
    for one in drawn {
      word = one.spelling.of(one.state.name).replace("\0", "")  // No filter may have a NUL.
      comparison = comparisons[one.comparison % comparisons.size]
      quoted = word.replace(`\`, `\\`).replace(`"`, `\"`)
      var filter = comparison.replace("WORD", "\"{quoted}\"")
      for choice in one.within.first_items(8) {
        filter = surroundings[choice % surroundings.size].replace("PART", filter)
      }

      is_misspelt =
        state_equalities.has(comparison) and not ["unknown", "out", "due", "good"].has(word)
      for route in search_routes {
        expect filtered(ann, route, filter).status() == if is_misspelt { 400 } else { 200 }
      }
    }
  })
}

test "a parameter that the list or the sheet doesn't take is refused by name" {
  with_server(() => {
    ann = with_fleet()
    for (target, name) in [
      ("/devices?filtr=needs_new_crystal", "filtr"),
      ("/devices?sort=headroom&Filter", "Filter"),
      ("/visits.csv?srt=headroom", "srt"),
      ("/visits.csv?limit=1", "limit"),
      ("/visits.csv?filter=true&after=", "after"),
    ] {
      expect refuses_field(ann.get(target), name)
    }

    expect ann.get("/devices?filter=&sort=&limit=3&after=").int_at("items.size") == 3
    expect ann.get("/devices?&%66ilter=needs_new_crystal&").int_at("total") == 1
    expect ann.get("/visits.csv?").status() == 200
  })
}

// Each has a value that the list accepts.
const parameters: List<(Text, Text)> = [
  ("filter", "true"),
  ("sort", "headroom"),
  ("limit", "3"),
  ("after", ""),
]

data DrawnParameter { like: u8, spelling: Spelling }

test "a search is answered just if it takes every parameter that's sent" (
  drawn: List<List<DrawnParameter>>,
) {
  with_server(() => {
    ann = at_new_site("Oslo")
    for query in drawn {
      // It's a map since a parameter that's sent twice is refused too.
      sent = Map.of(query, one => {
        (name, value) = parameters[one.like % parameters.size]
        word = one.spelling.of(name)
        (word, copy (parameters.first_where(known => known.0 == word)?.1 else value))
      })

      text = sent.map((name, value) => "{name.percent_encode()}={value}").join("&")
      for (route, taken) in [
        ("/devices", ["filter", "sort", "limit", "after"][..]),
        ("/visits.csv", ["filter", "sort"][..]),
      ] {
        reply = ann.get("{route}?{text}")
        expect reply.status() == if sent.all((name, _) => taken.has(name)) { 200 } else { 400 }
      }
    }
  })
}

// ## The visit list

test "the visit list has the site's devices, with the earliest visit first" {
  with_server(() => {
    sheet = with_fleet().get("/visits.csv")
    expect sheet.header("content-disposition").contains("visits.csv")
    expect cells_of(sheet).map(cells => cells.join(",")) == [
      "serial,next_visit_on,last_visit_on,predicted_for,predicted_offset_ppb,recommended_code,"
        + "headroom,needs_new_crystal,current_code,trim_state,retrim_on,lasting_code,"
        + "crystal_runs_out_on",
      "new,2026-11-22,,2027-03-01,,,,false,,unknown,,,",
      "slow,2026-12-02,2024-06-15,2027-03-01,-250.000,25,5,false,,unknown,,,",
      "steady,2026-12-12,2024-06-25,2027-03-01,5.000,0,20,false,,unknown,,,",
      "fast,2026-12-22,2024-07-05,2027-03-01,180.000,-18,2,false,,unknown,,,",
      "worn,2027-01-01,2024-07-15,2027-03-01,210.000,-20,0,true,,unknown,,,2027-03-01",
    ]
  })
}

test "the visit list ends with each device's trim, and doesn't go by it" {
  with_server(() => {
    sheet = with_trimmed_fleet().get("/visits.csv")
    expect cells_of(sheet)[1..].map(cells => "{cells[0]} {cells.last_items(5).join(",")}") == [
      "A -8,good,2030-05-03,-8,",
      "B -7,due,2027-12-25,-8,",
      "C -9,out,2027-03-01,-8,",
      "D ,unknown,,-8,",
    ]
  })
}

test "the visit list takes a search, and no serial runs as a formula" {
  with_server(() => {
    ann = with_fleet()
    sheet = ann.get("/visits.csv?filter=headroom%3C3&sort=headroom")
    expect cells_of(sheet).map(cells => cells[0]) == ["serial", "worn", "fast"]
    expect ann.get("/visits.csv?sort=site_id").status() == 400

    _ = add_device(ann, TestDevice { serial: "=1+1" })
    expect ann.get("/visits.csv").body.contains("'=1+1")
  })
}

test "a serial that looks like a date or a number is marked, so that a spreadsheet keeps it" {
  with_server(() => {
    ann = at_new_site("Oslo")
    lookalikes = ["007", "1-2", "1E5", "3 Jan", "MAR12", "SEP-2"]
    for serial in lookalikes { _ = add_device(ann, TestDevice { serial }) }
    expect cells_of(ann.get("/visits.csv"))[1..].map(cells => cells[0])
      == lookalikes.map(serial => "'{serial}")
  })
}

test "the sheet marks just the serials that README.md says" {
  with_server(() => {
    ann = at_new_site("Oslo")
    for (serial, cell) in [
      ("12345", "12345"),
      ("12345678901", "12345678901"),
      ("123456789012", "'123456789012"),
      ("A-1", "'A-1"),
      ("True", "'True"),
      ("-abc", "'-abc"),
      ("a;-b", "a;'-b"),
      ("a-b", "a-b"),
      ("'abc", "'abc"),
      ("'12345", "'12345"),
      ("'A1", "''A1"),
    ] {
      path = add_device(ann, TestDevice { serial })
      expect cells_of(ann.get("/visits.csv"))[1][0] == cell
      _ = ann.delete(path)
    }
  })
}

// ## The nightly refit

test "every site's devices are refitted each midnight" {
  with_server(() => {
    (ann, bo) = (at_new_site("Oslo"), at_new_site("Lima"))
    (measured, unmeasured) = (add_device(ann), add_device(bo, TestDevice { serial: "B-1" }))
    _ = measure(ann, measured, 9, 50)

    for (before, after) in [("2027-03-01", "2027-03-02"), ("2027-03-02", "2027-03-03")] {
      stay_off_for(time.date(Clock.now()).start_of_day() + day - 10s - Clock.now())
      wait(5s)
      expect predicted_for(ann, measured) == before and predicted_for(bo, unmeasured) == before
      wait(10s)
      expect predicted_for(ann, measured) == after and predicted_for(bo, unmeasured) == after
    }
  })
}

test "missed nights are made up, and an overdue device can drift out of range" {
  with_server(() => {
    ann = at_new_site("Oslo")
    path = add_device(ann, TestDevice { measurements: [(9, 95, none), (99, 145, none)] })
    expect ann.get(path).int_at("recommended_code") == -19

    stay_off_for(day * 1_000)
    expect becomes_true(1m, () => ann.get(path).json_at("needs_new_crystal") == "true")
    expect ann.get(path).json_at("predicted_offset_ppb") == "210.051"
    expect ann.get(path).int_at("recommended_code") == -20
  })
}

test "a refit doesn't undo a measurement that's logged as it runs" {
  with_server(() => {
    ann = at_new_site("Oslo")
    path = add_device(ann)
    _ = measure(ann, path, 9, 50)
    kill()
    wait(day)
    simulate(only: [], () => {
      start([])
      expect measure(ann, path, 9, 70).status() == 201
      wait(2s)
    })

    expect ann.get(path).json_at("predicted_offset_ppb") == "60.000"
    expect test_db.rows("select id from device where refit_at <= now()").is_empty()
  })
}

// No route can do any of these. The first makes a refit fail as it reads, the second makes it
// panic, and the third has the database refuse what it saves.
type Damage = unreadable_offset | code_out_of_range | refused_update

// Damages each device whose serial begins with "bad".
fn Damage.inflict(self) {
  by_hand("alter table measurement disable trigger user")
  match self {
    :unreadable_offset => by_hand("update measurement set offset_ppb = 2e9 where age_days = 7")
    :code_out_of_range => by_hand("update measurement set trim_code = 31 where age_days = 7")
    :refused_update => by_hand("""
      alter table device add constraint damage check (serial not like 'bad%') not valid
      """)
  }
}

fn repair_damage() {
  by_hand("update measurement set offset_ppb = 50, trim_code = null")
  by_hand("alter table device drop constraint if exists damage")
}

test "devices whose refits fail hold up no others, and are refitted once they're repaired" {
  damage = each(Damage.all)

  // Each of the three is tried again and again, until it's repaired.
  if damage == :code_out_of_range { sim.allow_panics(100) }

  with_server(() => {
    (ann, bo) = (at_new_site("Oslo"), at_new_site("Lima"))
    for number in 1..=3 {
      _ = add_device(ann, TestDevice { serial: "bad-{number}", measurements: [(7, 50, none)] })
    }

    for technician in [ann, bo] {
      _ = add_device(technician, TestDevice { serial: "good", measurements: [(9, 50, none)] })
    }

    damage.inflict()

    // On the second night, the damaged ones have been due for longest, so they're tried first.
    for night in ["2027-03-02", "2027-03-03"] {
      stay_off_for(day)
      is_fresh = "predicted_for = {night}"
      expect becomes_true(1m, () => [ann, bo].all(one => found(one, is_fresh) == "good"))
      expect found(ann, "predicted_for = 2027-03-01") == "bad-1 bad-2 bad-3"
    }

    repair_damage()

    // This asks for one page, since a refit between two would change their total.
    stale = "/devices?filter={"predicted_for < 2027-03-03".percent_encode()}"
    expect becomes_true(15m, () => ann.get(stale).int_at("total") == 0)
    expect found(ann, "predicted_for = 2027-03-03") == "bad-1 bad-2 bad-3 good"
  })
}

// ## What the database refuses

test "a forecast that disagrees with its device can't be saved" {
  with_server(() => {
    ann = at_new_site("Oslo")

    // Codes -3 and -4 tie, so it has code -3 and a headroom of 17.
    _ = measure(ann, add_device(ann), 9, 35)

    expect is_refused_by("code_in_range", "update device set recommended_code = 31")
    expect is_refused_by("code_is_nearest", "update device set recommended_code = -4")
    expect is_refused_by("code_is_nearest", "update device set recommended_code = -2")
    expect is_refused_by("code_is_nearest", "update device set trim_step_ppb = 5")
    expect is_refused_by("code_is_nearest", "update device set predicted_offset_ppb = -35")
    expect is_refused_by("mark_is_beyond", "update device set needs_new_crystal = true")
    expect is_refused_by("mark_is_beyond", "update device set lowest_code = -3, headroom = 0")
    expect is_refused_by("headroom_is", "update device set headroom = 33")
    expect is_refused_by("headroom_is", "update device set highest_code = 0")
    expect is_refused_by("drift_is_size", "update device set predicted_drift_ppb = -35")
    expect is_refused_by("visit_follows", "update device set visit_interval_days = 901")
    expect is_refused_by("visit_follows", "update device set predicted_for = last_visit_on")
    expect is_refused_by("forecast_is_whole", "update device set recommended_code = null")
    expect is_refused_by("forecast_is_whole", "update device set measurement_count = 0")
  })
}

test "measurements that disagree with their device can't be saved" {
  with_server(() => {
    ann = at_new_site("Oslo")
    (path, _) = (add_device(ann), add_device(ann, TestDevice { serial: "A-2" }))
    _ = ann.post("{path}/measurements", `{"age_days": 9, "offset_ppb": 0, "trim_code": -20}`)
    _ = ann.post("{path}/measurements", `{"age_days": 99, "offset_ppb": 500, "trim_code": 30}`)

    rule = "device_fits_its_measurements"
    expect is_refused_by(rule, "delete from measurement where age_days = 9")
    expect is_refused_by(rule, "update measurement set age_days = 98 where age_days = 99")
    expect is_refused_by(rule, "update measurement set trim_code = 31 where age_days = 99")
    expect is_refused_by(rule, "update measurement set trim_code = -21 where age_days = 9")
    expect is_refused_by(rule, "update device set highest_code = 29 where serial = 'A-1'")
    expect is_refused_by(rule, "update device set measurement_count = 3 where serial = 'A-1'")
    expect is_refused_by(rule, "update device set installed_on = '2024-06-04' where serial = 'A-1'")
    expect is_refused_by(rule, """
      update measurement set device_id = (select id from device where serial = 'A-2')
      """)
    expect is_refused_by(rule, """
      insert into measurement (id, site_id, device_id, age_days, offset_ppb)
      select gen_random_uuid(), site_id, id, 9, 0 from device where serial = 'A-2'
      """)
  })
}

test "a trim that's outside its device's range can't be saved" {
  with_server(() => {
    ann = at_new_site("Oslo")
    _ = put_trim(ann, add_device(ann), 9, 30)

    rule = "device_fits_its_trims"
    expect is_refused_by(rule, "update device_trim set code = 31")
    expect is_refused_by(rule, "update device set highest_code = 29")
    expect is_refused_by(rule, "insert into device_trim select site_id, id, 10, -21 from device")
  })
}

// ## A plain model
// It's written from NOTES.md and the tickets, and calls none of the server's code.

// Two devices are at one site, and the third is at another.
type Slot = Int where 0 <= it <= 2
type Visit = Int where 0 <= it <= 5
type Small = Int where -4 <= it <= 4
type Positive = Small where it >= 1

// Three are a year apart. Of the others, 657 is exactly a tenth less than 730, and too far
// from 731.
const visit_ages = [1, 366, 731, 730, 658, 657]

type Action =
  | log(Slot, Visit, offset: i8, code: Small?)
  | log_without_code(Slot, Visit, offset: i8)
  | unlog_oldest(Slot)
  | set_trim(Slot, step: Positive, Small, Small)
  | set_interval(Slot, Positive)
  | set_tolerance(Slot, Positive?)
  | record_trim(Slot, Visit, code: Small)
  | delete_trim(Slot, Visit)
  | replace_crystal(Slot)
  | stay_off

type Actions = List<Action> where it.size <= 24

// Random actions seldom build up a history, so one device begins with one, and one with a recheck.
// The third is good with a code that another outlasts, then with one that it keeps, then out by a
// reading alone. Its next crystal is aging into its range, and the one after that is new.
const first_actions: List<Action> = [
  :log(0, 0, 10, none),
  :log(0, 1, 45, -1),
  :log(0, 2, 30, 1),
  :log(1, 3, 20, none),
  :log(1, 4, 35, -1),
  :set_tolerance(0, 1),
  :record_trim(0, 2, -3),
  :set_tolerance(1, 2),
  :record_trim(1, 4, -3),
  :log(2, 0, 5, none),
  :log(2, 2, 21, none),
  :set_tolerance(2, 4),
  :record_trim(2, 2, 0),
  :record_trim(2, 2, -4),
  :log(2, 2, 25, -4),
  :replace_crystal(2),
  :log(2, 0, 127, none),
  :log(2, 2, 20, none),
  :set_trim(2, 1, -1, 4),
  :replace_crystal(2),
]

data Reading { id: Text, age: Int, offset: Int, code: Int? }

data Model {
  path: Text,
  interval: Int = 900,
  step: Int = 10,
  lowest: Int = -20,
  highest: Int = 30,
  tolerance: Int? = none,
  readings: List<Reading> = [],
  trims: Map<Int, Int> = Map(),  // The code for each age.
}

fn Model.act(edit self, technician: TestClient, action: Action) {
  match action {
    :log(_, visit, offset, code) => {
      age = visit_ages[visit]
      reply = measure(technician, @path, age, offset, code)
      fits = is_within(code, @lowest, @highest)
      expect reply.status() == if fits { 201 } else { 400 }
      if fits {
        @readings.push(Reading { id: reply.text_at("measurement.id"), age, offset, code })
      }
    }
    :log_without_code(_, visit, offset) => {
      body = json.object().int("age_days", visit_ages[visit]).int("offset_ppb", offset)
      expect technician.post("{@path}/measurements", body.finish()).status() == 400
    }
    :unlog_oldest(_) => if not @readings.is_empty() {
      expect technician.delete("{@path}/measurements/{@readings.remove(0).id}").status() == 204
    }
    :set_trim(_, size, one_end, other_end) => {
      (step, lowest, highest) = (10 * size, min(one_end, other_end), max(one_end, other_end))
      range = json.object().int("lowest_code", lowest).int("highest_code", highest)
      status = technician.patch(@path, range.int("trim_step_ppb", step).finish()).status()
      fits = @readings.all(reading => is_within(reading.code, lowest, highest))
        and @trims.all((_, code) => is_within(code, lowest, highest))
      expect status == if fits { 200 } else { 409 }
      if fits { self = Model { ..self, step, lowest, highest } }
    }
    :set_interval(_, size) => {
      @interval = 300 * size
      body = json.object().int("visit_interval_days", @interval).finish()
      expect technician.patch(@path, body).status() == 200
    }
    :set_tolerance(_, size) => {
      @tolerance = size.map(times => 6 * times)
      body = json.object().put("tolerance_ppb", @tolerance).finish()
      expect technician.patch(@path, body).status() == 200
    }
    :record_trim(_, visit, code) => {
      fits = is_within(code, @lowest, @highest)
      expect put_trim(technician, @path, visit_ages[visit], code).status()
        == if fits { 200 } else { 400 }
      if fits { @trims[visit_ages[visit]] = code }
    }
    :delete_trim(_, visit) => {
      status = technician.delete("{@path}/trims/{visit_ages[visit]}").status()
      expect status == if @trims.swap_remove(visit_ages[visit]) is none { 404 } else { 204 }
    }
    :replace_crystal(slot) => {
      expect technician.delete(@path).status() == 204
      self = Model { path: add_device(technician, TestDevice { serial: "A-{slot % 2}" }) }
    }
    :stay_off => {}
  }
}

fn is_within(code: Int?, lowest: Int, highest: Int) -> Bool {
  code is not some(set) or lowest <= set <= highest
}

data Line { initial: F64, rate: F64, is_flat: Bool }

fn Line.offset_at(self, age: Int) -> F64 { @initial + @rate * F64(age + 1).ln() }

// The textbook's formula for a least-squares line.
fn Model.line(self) -> Line {
  points =
    @readings.map(one => (F64(one.age + 1).ln(), F64(one.offset - (one.code else 0) * @step)))
  (n, x, y) = (F64(points.size), points.sum(point => point.0), points.sum(point => point.1))
  (xx, xy) = (points.sum(point => point.0 * point.0), points.sum(point => point.0 * point.1))
  ages = @readings.map(one => one.age).sorted()
  (least, greatest) = (ages[0], ages[ages.size - 1])
  is_flat = least == greatest or 10 * (greatest - least) < greatest
  rate = if is_flat { 0.0 } else { (n * xy - x * y) / (n * xx - x * x) }
  Line { initial: (y - rate * x) / n, rate, is_flat }
}

data Expected {
  code: Int?,
  error: F64? = none,
  retrim_at: Int? = none,
  state: Text = "unknown",
  lasting_code: Int? = none,
  runs_out_at: Int? = none,
}

fn Model.current_code(self) -> Int? {
  age = try @trims.keys().max()
  code = try @trims.get(age)
  if @readings.any(one => one.age > age and (one.code else 0) != code) { none } else { code }
}

// The mean of the readings of the greatest age that were taken with this code, if there are any.
fn Model.latest_mean(self, code: Int) -> F64? {
  age = try @readings.map(one => one.age).max()
  latest = @readings.filter(one => one.age == age and (one.code else 0) == code)
  if latest.is_empty() { none } else { F64(latest.sum(one => one.offset)) / F64(latest.size) }
}

// It tries every code on every day. `today` and `due_at` are ages.
fn Model.outlook(self, today: Int, due_at: Int, recommended: Int?) -> Expected {
  var expected = Expected { code: @current_code() }
  if @readings.is_empty() { return expected }

  line = @line()
  offsets = List.filled_by(
    max(7_305, due_at - today) + 1,
    days => (line.offset_at(today + days) * 1_000.0).round() / 1_000.0,
  )
  expected.error = expected.code.map(code => line.offset_at(today) + F64(code * @step))

  is_beyond = offsets.map(ppb => -ppb < F64(@lowest * @step) or -ppb > F64(@highest * @step))
  to_visit = max(due_at - today, 0)
  skipped = if is_beyond[to_visit] { 0 } else { to_visit }
  expected.runs_out_at = is_beyond[skipped..].find(true).map(days => today + skipped + days)

  tolerance = @tolerance else return expected
  var best = (0, 0), current_lasts = 0
  for code in @lowest..=@highest {
    days = offsets.find_where(ppb => (ppb + F64(code * @step)).abs() > F64(tolerance))
    rank = (days else offsets.size, -(code - (recommended else panic("it has a curve"))).abs())
    if rank > best {
      best = rank
      expected.lasting_code = code
    }

    if code != expected.code { continue }
    current_lasts = rank.0
    expected.retrim_at = days.map(ahead => today + ahead)
    is_due = expected.retrim_at is some(age) and age < due_at
    if days == 0 or (@latest_mean(code) is some(mean) and mean.abs() > F64(tolerance)) {
      expected.state = "out"
      expected.retrim_at = today
    } else if not line.is_flat {
      expected.state = if is_due { "due" } else { "good" }
    }
  }

  if expected.state == "good" and current_lasts == best.0 { expected.lasting_code = expected.code }
  expected
}

fn Model.expect_shown(self, shown: Reply) {
  installed_on = TestDevice {}.installed_on()
  last_age = @readings.map(one => one.age).max()
  due_at = (last_age else 0) + @interval
  today = time.days_between(installed_on, time.date(Clock.now()))
  age = max(due_at, today)
  outlook = @outlook(today, due_at, json.decode<Int?>(shown.json_at("recommended_code")))
  for (field, days) in [
    ("last_visit_on", last_age),
    ("next_visit_on", some(due_at)),
    ("predicted_for", some(age)),
    ("retrim_on", outlook.retrim_at),
    ("crystal_runs_out_on", outlook.runs_out_at),
  ] {
    expect json.decode<time.Date?>(shown.json_at(field))
        .map(on => time.days_between(installed_on, on))
      == days
  }

  expect json.decode<Int?>(shown.json_at("current_code")) == outlook.code
  expect json.decode<Int?>(shown.json_at("lasting_code")) == outlook.lasting_code
  expect shown.text_at("trim_state") == outlook.state
  error = shown.json_at("error_today_ppb").to_float()
  expect (error is none) == (outlook.error is none)
  if (error, outlook.error) is (some(rounded), some(exact)) {
    expect (rounded - exact).abs() < 0.000_501
  }

  expect shown.int_at("measurement_count") == @readings.size
  offset = shown.json_at("predicted_offset_ppb").to_float()
  expect (offset is none) == @readings.is_empty()

  // The code is chosen for the offset as it's shown, which is rounded to three places.
  ppb = offset else return
  expect (ppb - @line().offset_at(age)).abs() < 0.000_501
  var code = @lowest
  for other in @lowest..=@highest {
    if ((ppb + F64(other * @step)).abs(), other.abs())
        < ((ppb + F64(code * @step)).abs(), code.abs()) {
      code = other
    }
  }

  expect shown.int_at("recommended_code") == code
  is_in_reach = F64(@lowest * @step) <= -ppb <= F64(@highest * @step)
  expect shown.json_at("needs_new_crystal") == "{not is_in_reach}"
}

test "every device agrees with a plain model, whatever is done to it and to the others" (
  actions: Actions,
) {
  set_time_limit(5m)
  with_server(() => {
    (ann, bo) = (at_new_site("Oslo"), at_new_site("Lima"))
    technicians = [copy ann, ann, bo]
    var models = List.filled_by(3, slot => Model {
      path: add_device(technicians[slot], TestDevice { serial: "A-{slot % 2}" }),
    })

    for action in first_actions + actions {
      match action {
        :log(slot, ..)
          | :log_without_code(slot, ..)
          | :unlog_oldest(slot)
          | :set_trim(slot, ..)
          | :set_interval(slot, _)
          | :set_tolerance(slot, _)
          | :record_trim(slot, ..)
          | :delete_trim(slot, _)
          | :replace_crystal(slot) => models[slot].act(technicians[slot], action)
        :stay_off => {
          stay_off_for(day * 200)
          wait(2s)
        }
      }

      for slot, model in models { model.expect_shown(technicians[slot].get(model.path)) }
    }
  })
}

// ## Every route

fn set_up_site(name: Str) -> Customer {
  site = add_site(name)
  (stays, leaves) = (add_technician(site, name), add_technician(site, "{name} too"))
  technician = sign_in(stays)
  for number in 1..=2 {
    path = add_device(technician, TestDevice { serial: "{name}-{number}" })
    for age in [9, 99] { _ = measure(technician, path, age, age) }
    next = technician.get("{path}/measurements?limit=1").text_at("next")
    _ = technician.get("{path}/measurements?after={next}")

    for age in [9, 99] { _ = put_trim(technician, path, age, -1) }
    next_trim = technician.get("{path}/trims?limit=1").text_at("next")
    _ = technician.get("{path}/trims?after={next_trim}")
  }

  _ = technician.get("/devices?after={technician.get("/devices?limit=1").text_at("next")}")
  for list in ["/devices", "/visits.csv"] {
    _ = technician.get("{list}?filter=headroom%3E0&sort=-headroom")
  }

  Customer {
    people: [technician],
    staff: [admin()],
    staff_only: ["/sites/*", "/technicians/*"],
    leavers: [(sign_in(leaves), admin().new_request("DELETE", "/technicians/{leaves}", ""))],
  }
}

// This finds each route by itself, including any that's added later.
test "each route keeps sites apart" {
  set_time_limit(5m)
  access_test.run(with_server, set_up_site)
}

// This looks for a request that panics, or that the database's checks have to refuse.
test "no sequence of requests breaks a rule" (seed: request_search.Seed) {
  set_time_limit(5m)
  request_search.run(with_server, seed, set_up_site, requests: 300)
}

// ## What one site can learn of another
// Each scene is played in two worlds that differ only at Ann's site. Bo then tries every route,
// with every id and word in the scene, and has to be sent the same bytes in both. That grows fast
// with the scene, so keep these small.

fn with_key(technician: TestClient) -> TestClient { technician.with_header("idempotency-key", "k") }

const searches: List<Text> = [
  "/devices?limit=1&sort=-predicted_drift_ppb",
  "/devices?filter=headroom%3C3%20or%20true",
  "/visits.csv?filter=headroom%3C3%20or%20true&sort=headroom",
]

test "a site's replies are the same whether or not another site has a device" {
  set_time_limit(5m)
  two_worlds.run(with_server, worlds => {
    (ann, bo) = (at_new_site("Oslo"), at_new_site("Lima"))
    own = add_device(bo, TestDevice { serial: "B-1" })
    _ = worlds.secretly(owner: ann, outsiders: [bo, admin()], () => {
      added = post_device(with_key(ann))
      path = "/devices/{added.text_at("id")}"
      _ = measure(ann, path, 9, 200)
      _ = put_trim(ann, path, 9, -20)
      added
    })

    // Bo takes Ann's serial, and then sends her very request under her key, twice.
    for serial in ["A-1", "B-1"] { expect rename(bo, own, serial).status() == 200 }

    for _ in 0..2 { expect post_device(with_key(bo)).status() == 201 }

    expect measure(bo, own, 9, 0).status() == 201
    worlds.also_get(searches)
  })
}

test "a site's replies are the same whether another site measures a device or deletes it" {
  set_time_limit(5m)
  two_worlds.run(with_server, worlds => {
    (ann, bo) = (at_new_site("Oslo"), at_new_site("Lima"))
    (hidden, _) = (add_device(ann), add_device(ann, TestDevice { serial: "B-1" }))
    (own, _) = (add_device(bo), add_device(bo, TestDevice { serial: "B-1" }))
    cursor = ann.get("/devices?limit=1").text_at("next")
    _ = worlds.secretly_either(
      owner: ann,
      outsiders: [bo],
      () => measure(with_key(ann), hidden, 9, 200),
      () => with_key(ann).delete(hidden),
    )

    // Bo has come by the id of Ann's device, her key and one of her cursors.
    expect measure(with_key(bo), hidden, 9, 200).status() == 404
    expect measure(with_key(bo), own, 9, 0).status() == 201
    worlds.also_get(searches + ["/devices?after={cursor}"])

    // The night's refit reads every site's devices.
    pass_nights(1)
  })
}
