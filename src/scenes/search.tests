// Filters, sort orders and pages, and the searches that are refused.
import json
import time
import server/scenarios { TestClient }
import ../main
import ../outlook
import ./helpers {
  TestDevice, add_device, at_new_site, cells_of, example, filtered, found, measure, put_trim,
  refuses_field, said, with_fleet, with_server, with_trimmed_fleet,
}

with main

fn found_in_sheet(technician: TestClient, filter: Str) -> Text {
  cells_of(filtered(technician, "/visits.csv", filter))[1..].map(cells => cells[0]).join(" ")
}

test "devices sort by drift, last visit or headroom, and the unmeasured come last" {
  with_server(() => {
    ann = with_fleet()
    expect found(ann) == "fast new slow steady worn"
    expect found(ann, sort: "-predicted_drift_ppb") == "slow worn fast steady new"
    expect found(ann, sort: "predicted_offset_ppb") == "slow steady fast worn new"
    expect found(ann, sort: "last_visit_on") == "slow steady fast worn new"
    expect found(ann, sort: "-last_visit_on") == "worn fast steady slow new"
    expect found(ann, sort: "headroom") == "worn fast slow steady new"
    expect found(ann, sort: "-needs_new_crystal") == "worn fast new slow steady"
    expect found(ann, sort: "-serial") == "worn steady slow new fast"
  })
}

test "a filter picks among the site's own devices" {
  with_server(() => {
    ann = with_fleet()
    expect found(ann, "predicted_drift_ppb > 180.5") == "slow worn"
    expect found(ann, "headroom <= 5 and not needs_new_crystal") == "fast slow"
    expect found(ann, "last_visit_on < 2024-07-01") == "slow steady"
    expect found(ann, "last_visit_on = null") == "new"
    expect found(ann, "headroom != 0") == "fast new slow steady"
    expect found(ann, `serial contains "Lima"`) == ""
    expect found(ann, "headroom = 0 or true") == "fast new slow steady worn"
  })
}

test "a round is planned by state and by the day that each trim runs out" {
  with_server(() => {
    ann = with_trimmed_fleet()
    expect found(ann, `trim_state = "out" or trim_state = "due"`, sort: "retrim_on") == "C B"
    expect found(ann, sort: "retrim_on") == "C B A D"
    expect found(ann, sort: "trim_state") == "B A C D"

    by_date = `retrim_on <= 2027-06-30 or next_visit_on <= 2027-06-30 or trim_state = "unknown"`
    expect found(ann, by_date, sort: "retrim_on,next_visit_on") == "C D"
  })
}

test "a device that lacks either of two fields is found by != and not by =" {
  with_server(() => {
    ann = at_new_site("Oslo")
    for device in [
      TestDevice { ..example, serial: "A", trims: [(99, -8)] },
      TestDevice { ..example, serial: "B", trims: [(99, -7)] },
      TestDevice { ..example, serial: "C" },
      TestDevice { ..example, serial: "D", tolerance_ppb: none },
    ] {
      _ = add_device(ann, device)
    }

    for (filter, expected) in [
      ("lasting_code != current_code", "B C D"),
      ("lasting_code = current_code", "A"),
    ] {
      expect found(ann, filter) == expected and found_in_sheet(ann, filter) == expected
    }
  })
}

// A field as it's shown. Numbers are ordered by their value, and the rest by their text.
data Shown { serial: Text, json: Text, rank: (F64, Text) }

fn Shown.is_null(self) -> Bool { @json == "null" }

// A filter takes a date without its quotes.
fn Shown.literal(self) -> Text {
  bare = @json.trim_chars("\"")
  if time.Date.parse(bare) is none { copy @json } else { copy bare }
}

fn serials(fields: [Shown]) -> Text { fields.map(field => field.serial).join(" ") }

// The names come from a reply, so this fails for a new field that isn't among the search's columns.
test "a filter or a sort order can name any field that a device shows" {
  with_server(() => {
    ann = with_fleet()
    other = add_device(ann, TestDevice { serial: "other" })
    _ = ann.patch(other, """
      \{"installed_on": "2025-01-01", "visit_interval_days": 1000, "trim_step_ppb": 2.5,
        "lowest_code": -100, "highest_code": 9, "tolerance_ppb": 30}
      """)
    for (age, offset) in [(9, 50), (99, 70)] { _ = measure(ann, other, age, offset) }
    _ = put_trim(ann, other, 99, -30)

    strict = add_device(ann, TestDevice { ..example, serial: "strict" })
    _ = ann.patch(strict, `{"lowest_code": -10}`)
    _ = put_trim(ann, strict, 99, -7)

    listed = json.parse(ann.get("/devices").body)
    for member in listed.at("items").item(0).entries() {
      name = member.name
      fields = listed.at("items").list(f: item => Shown {
        serial: item.at("serial").text(),
        json: item.at(name).json(),
        rank: (item.at(name).as_float() else 0.0, item.at(name).json()),
      })

      // They were listed by serial, and the sort is stable.
      (nulls, known) =
        (fields.filter(one => one.is_null()), fields.filter(one => not one.is_null()))
      rising = known.sorted_by(one => one.rank)
      falling = known.reversed().sorted_by(one => one.rank).reversed()
      expect rising[0].json != falling[0].json
      expect found(ann, sort: name) == serials(rising + nulls)
      expect found(ann, sort: "-{name}") == serials(falling + nulls)
      expect found(ann, "{name} = null") == serials(nulls)

      top = falling[0]
      expect found(ann, "{name} = {top.literal()}")
        == serials(fields.filter(one => one.json == top.json))
    }
  })
}

test "a search that makes no sense is refused" {
  with_server(() => {
    ann = at_new_site("Oslo")
    for filter in ["site_id = 2", "headroom <", `headroom = "x"`, "site.any()"] {
      expect ann.get("/devices?filter={filter.percent_encode()}").status() == 400
    }

    expect ann.get("/devices?sort=site_id").status() == 400
    expect ann.get("/devices?after=nonsense").status() == 400
  })
}

// ## Misspelt states and parameters

const search_routes: List<Text> = ["/devices", "/visits.csv"]

type Spelling = exact | capitals | padded | cut_short | other(Text)

fn Spelling.of(self, word: Str) -> Text {
  match self {
    :exact => word
    :capitals => word.upper_ascii()
    :padded => "{word} "
    :cut_short => word[1..]
    :other(text) => text
  }
}

test "a misspelt state is refused, with a list of the states" {
  with_server(() => {
    ann = with_trimmed_fleet()
    for filter in [
      `trim_state = "Due"`,
      `"overdue" = trim_state`,
      `trim_state != "Good"`,
      `trim_state in ("out", "Due")`,
      `not (headroom > 0 and trim_state = "")`,
    ] {
      for route in search_routes {
        refused = filtered(ann, route, filter)
        expect said(refused) == "400 trim_state can only be unknown, out, due or good."
        expect outlook.TrimState.all.all(state => refused.text_at("error").contains(state.name))
      }
    }
  })
}

test "a state can be compared with any text in other ways, and so can another field" {
  with_server(() => {
    ann = with_trimmed_fleet()
    _ = add_device(ann, TestDevice { ..example, serial: "Due" })
    for (filter, expected) in [
      (`trim_state in ("out", "due")`, "B C"),
      (`trim_state contains "OU"`, "C"),
      (`trim_state < "h"`, "A B"),
      (`trim_state like "Due"`, "B"),
      (`trim_state = serial or trim_state = null`, ""),
      (`serial = "Due"`, "Due"),
    ] {
      expect found(ann, filter) == expected and found_in_sheet(ann, filter) == expected
    }
  })
}

// These ask whether the state is that word.
const state_equalities: List<Text> = [
  "trim_state = WORD",
  "WORD = trim_state",
  "trim_state != WORD",
  "WORD != `trim_state`",
  "trim_state in (WORD)",
  `trim_state in ("out", WORD, "due")`,
  `trim_state not in ("good", WORD)`,
]

const other_comparisons: List<Text> = [
  "trim_state >= WORD",
  "WORD > trim_state",
  "trim_state starts_with WORD",
  "trim_state not like WORD",
  "serial in (WORD)",
]

// Some of these have the same answer whatever the part's is.
const surroundings: List<Text> = [
  "not (PART)",
  "(PART) and headroom > 0",
  `trim_state = "out" or (PART)`,
  "true or (PART)",
  "(PART) and false",
]

data DrawnFilter { comparison: u8, state: outlook.TrimState, spelling: Spelling, nesting: List<u8> }

test "a filter is refused just if some part of it asks for a state that doesn't exist" (
  drawn: List<DrawnFilter>,
) {
  comparisons = state_equalities + other_comparisons
  with_server(() => {
    ann = at_new_site("Oslo")
    for one in drawn {
      word = one.spelling.of(one.state.name).replace("\0", "")  // No filter may have a NUL.
      comparison = comparisons[one.comparison % comparisons.size]
      quoted = word.replace(`\`, `\\`).replace(`"`, `\"`)
      var filter = comparison.replace("WORD", "\"{quoted}\"")
      for choice in one.nesting.first_items(8) {
        filter = surroundings[choice % surroundings.size].replace("PART", filter)
      }

      is_misspelt =
        state_equalities.has(comparison) and not ["unknown", "out", "due", "good"].has(word)
      for route in search_routes {
        expect filtered(ann, route, filter).status() == if is_misspelt { 400 } else { 200 }
      }
    }
  })
}

test "a parameter that the list or the sheet doesn't take is refused by name" {
  with_server(() => {
    ann = with_fleet()
    for (target, name) in [
      ("/devices?filtr=needs_new_crystal", "filtr"),
      ("/devices?sort=headroom&Filter", "Filter"),
      ("/visits.csv?srt=headroom", "srt"),
      ("/visits.csv?limit=1", "limit"),
      ("/visits.csv?filter=true&after=", "after"),
      ("/devices?b=1&a=2", "b"),
      ("/visits.csv?b=1&a=2", "b"),
    ] {
      expect refuses_field(ann.get(target), name)
    }

    expect ann.get("/devices?filter=&sort=&limit=3&after=").int_at("items.size") == 3
    expect ann.get("/devices?&%66ilter=needs_new_crystal&").int_at("total") == 1
    expect ann.get("/visits.csv?").status() == 200
  })
}

test "a device's own routes ignore a parameter that they don't take" {
  with_server(() => {
    ann = at_new_site("Oslo")
    path = add_device(ann, example)
    for route in ["", "/measurements", "/trims"] {
      expect ann.get("{path}{route}?x=1").status() == 200
    }
  })
}

// Each has a value that the list accepts.
const parameters: List<(Text, Text)> = [
  ("filter", "true"),
  ("sort", "headroom"),
  ("limit", "3"),
  ("after", ""),
]

data DrawnParameter { like: u8, spelling: Spelling }

test "a search is answered just if it takes every parameter that's sent" (
  drawn: List<List<DrawnParameter>>,
) {
  with_server(() => {
    ann = at_new_site("Oslo")
    for query in drawn {
      // It's a map since a parameter that's sent twice is refused too.
      sent = Map.of(query, one => {
        (name, value) = parameters[one.like % parameters.size]
        word = one.spelling.of(name)
        (word, copy (parameters.first_where(known => known.0 == word)?.1 else value))
      })

      text = sent.map((name, value) => "{name.percent_encode()}={value}").join("&")
      for (route, taken) in [
        ("/devices", ["filter", "sort", "limit", "after"][..]),
        ("/visits.csv", ["filter", "sort"][..]),
      ] {
        reply = ann.get("{route}?{text}")
        expect reply.status() == if sent.all((name, _) => taken.has(name)) { 200 } else { 400 }
      }
    }
  })
}
