// The helpers that several scenes share.
import csv
import json
import sql
import time
import server/db { Schema }
import server/scenarios { Reply, TestClient, as_user, day, kill, start, wait }
import server/test_db
import ../database
import ../main { admin_token }

// ## The server

pub fn with_server(scene: fn()) { main.run_server(database.Migrations.steps, [], scene) }

// The tables as a release left them. A migration is never removed, so these counts stay right.
pub table Release   | migration_count: Int {
  before_checks     | 8   // The next is "check_forecasts".
  before_tolerances | 11  // The next is "add_tolerance".
  current           | database.Migrations.steps.size
}

// Starts the server on that release's tables, with these rows in them.
pub fn with_saved_rows(release: Release, rows: Sql, scene: fn()) {
  main.run_server(database.Migrations.steps[..release.migration_count], [rows], scene)
}

// ## Callers

pub fn with_token(name: Str, token: Str) -> TestClient {
  as_user(name).with_header("authorization", "Bearer {token}")
}

pub fn admin() -> TestClient { with_token("admin", admin_token) }

pub fn named(name: Str) -> Text { json.object().text("name", name).finish() }

pub fn add_site(name: Str) -> Int { admin().post("/sites", named(name)).int_at("id") }

pub fn add_technician(site: Int, name: Str) -> Int {
  admin().post("/sites/{site}/technicians", named(name)).int_at("id")
}

pub fn sign_in(technician: Int) -> TestClient {
  token = admin().post("/technicians/{technician}/token", "").text_at("token")
  with_token("technician {technician}", token)
}

// Adds a site, and returns its technician.
pub fn at_new_site(name: Str) -> TestClient { sign_in(add_technician(add_site(name), name)) }

// ## Devices

// Every scene begins on this day.
const first_day = time.Date { year: 2027, month: 3, day: 1 }

// A device's settings, and what's logged and put once it has been added.
pub data TestDevice {
  serial: Text = "A-1",
  age_days: Int = 999,  // On the first day, so this one was installed on 2024-06-05.
  visit_interval_days: Int = 900,
  trim_step_ppb: Int = 10,
  lowest_code: Int = -20,
  highest_code: Int = 30,
  tolerance_ppb: Int? = none,
  measurements: List<(Int, Int, Int?)> = [],  // Each is an age, an offset and a trim_code.
  trims: List<(Int, Int)> = [],               // Each is an age and a code.
}

// This is README.md's device. Its offset is 70 today and 90 at its next visit, so its recommended
// code is -9.
pub const example = TestDevice {
  age_days: 99,
  lowest_code: -128,
  highest_code: 127,
  tolerance_ppb: 12,
  measurements: [(9, 50, none), (99, 20, -5)],
}

pub fn TestDevice.installed_on(self) -> time.Date {
  first_day.plus_days(-@age_days) else panic("that's a date")
}

// Returns its settings as JSON. A field that's in `overrides` keeps the value that it has there.
pub fn TestDevice.body(self, take overrides: json.Writer = json.object()) -> Text {
  settings = overrides.text("serial", @serial)
    .put("installed_on", @installed_on())
    .int("visit_interval_days", @visit_interval_days)
    .int("trim_step_ppb", @trim_step_ppb)
    .int("lowest_code", @lowest_code)
    .int("highest_code", @highest_code)
  tolerance = @tolerance_ppb else return settings.finish()
  settings.int("tolerance_ppb", tolerance).finish()
}

pub fn post_device(technician: TestClient, device: TestDevice = TestDevice {}) -> Reply {
  technician.post("/devices", device.body())
}

// Adds the device with its measurements and trims, and returns its path.
pub fn add_device(technician: TestClient, device: TestDevice = TestDevice {}) -> Text {
  path = "/devices/{post_device(technician, device).text_at("id")}"
  for (age, offset, code) in device.measurements {
    expect measure(technician, path, age, offset, code).status() == 201
  }

  for (age, code) in device.trims { expect put_trim(technician, path, age, code).status() == 200 }
  path
}

pub fn rename(technician: TestClient, path: Str, serial: Str) -> Reply {
  technician.patch(path, json.object().text("serial", serial).finish())
}

pub fn measure(
  technician: TestClient,
  path: Str,
  age_days: Int,
  offset_ppb: Int,
  code: Int? = none,
) -> Reply {
  body = json.object().int("age_days", age_days).int("offset_ppb", offset_ppb)
  technician.post("{path}/measurements", body.put("trim_code", code).finish())
}

pub fn put_trim(technician: TestClient, path: Str, age_days: Int, code: Int) -> Reply {
  technician.put("{path}/trims/{age_days}", json.object().int("code", code).finish())
}

// Returns a technician whose site has these devices, beside a site with more of its own.
//
//     serial  age  offset  code  headroom
//     fast     30     180   -18         2
//     new
//     slow     10    -250    25         5
//     steady   20       5     0        20
//     worn     40     210   -20         0
pub fn with_fleet() -> TestClient {
  (ann, bo) = (at_new_site("Oslo"), at_new_site("Lima"))
  _ = add_device(ann, TestDevice { serial: "new" })
  for (serial, age, offset) in [
    ("worn", 40, 210),
    ("slow", 10, -250),
    ("fast", 30, 180),
    ("steady", 20, 5),
  ] {
    device = TestDevice { serial, measurements: [(age, offset, none)] }
    _ = add_device(ann, device)
    _ = add_device(bo, TestDevice { ..device, serial: "{serial} in Lima" })
  }

  ann
}

pub fn with_trimmed_fleet() -> TestClient {
  ann = at_new_site("Oslo")
  for (serial, code) in [("A", -8), ("B", -7), ("C", -9)] {
    _ = add_device(ann, TestDevice { ..example, serial, trims: [(99, code)] })
  }

  _ = add_device(ann, TestDevice { ..example, serial: "D" })
  ann
}

// ## Reading replies

pub fn figures(shown: Reply) -> Text {
  [
    "initial_offset_ppb",
    "aging_rate_ppb",
    "predicted_offset_ppb",
    "recommended_code",
    "headroom",
    "needs_new_crystal",
  ]
    .map(field => shown.json_at(field))
    .join(" ")
}

// Returns current_code, error_today_ppb, retrim_on, trim_state, lasting_code and
// crystal_runs_out_on. A date is given as the days from the scene's first.
pub fn outlook_in(shown: Reply) -> Text {
  [
    "current_code", "error_today_ppb", "retrim_on", "trim_state", "lasting_code",
    "crystal_runs_out_on",
  ]
    .map(field => {
      value = shown.json_at(field)
      date = time.Date.parse(value.trim_chars("\"")) else return copy value.trim_chars("\"")
      "day:{time.days_between(first_day, date)}"
    })
    .join(" ")
}

pub fn predicted_for(technician: TestClient, path: Str) -> Text {
  technician.get(path).text_at("predicted_for")
}

// Returns the age and code of the trims on every page.
pub fn trims(technician: TestClient, path: Str) -> List<(Int, Int)> {
  var listed = List<(Int, Int)>(), after = ""
  loop {
    page = json.parse(technician.get("{path}/trims?limit=2&after={after}").body)
    for item in page.at("items").items() {
      listed.push((item.at("age_days").int(), item.at("code").int()))
    }

    after = page.at("next").opt_text() else return listed
  }
}

// Returns the serials on every page, and checks each page's total against them.
pub fn found(technician: TestClient, filter: Str = "", sort: Str = "") -> Text {
  var serials = List<Text>(), totals = List<Int>(), after = ""
  loop {
    reply =
      technician.get("/devices?limit=2&filter={filter.percent_encode()}&sort={sort}&after={after}")
    page = json.parse(reply.body)
    for item in page.at("items").items() { serials.push(item.at("serial").text()) }
    totals.push(page.at("total").int())
    expect serials.size <= page.at("total").int()  // Pages that repeat would never end.
    after = page.at("next").opt_text() else break
  }

  expect totals.all(total => total == serials.size)
  serials.join(" ")
}

pub fn filtered(technician: TestClient, route: Str, filter: Str) -> Reply {
  technician.get("{route}?filter={filter.percent_encode()}")
}

pub fn cells_of(sheet: Reply) -> List<List<Text>> { csv.rows(sheet.body, ',') }

// Returns a refusal's status and message.
pub fn said(refusal: Reply) -> Text { "{refusal.status()} {refusal.text_at("error")}" }

pub fn refuses_field(reply: Reply, name: Str) -> Bool {
  reply.status() == 400 and reply.text_at("field") == name and reply.text_at("error").contains(name)
}

// ## Time

// Time passes quickest while the server is off.
pub fn stay_off_for(time_off: Duration) {
  kill()
  wait(time_off)
  start([])
}

// Lets that many days go by, and gives the nightly refit time to finish.
pub fn pass_nights(count: Int) {
  stay_off_for(day * count)
  wait(5s)
}

// ## The database

// Runs a statement as another program would.
pub fn by_hand(statement: sql.Statement) {
  with db.Pool = db.new_pool(), db.Db = test_db.of_scene() { _ = db.execute(statement) }
}

pub fn is_refused_by(rule: Str, statement: sql.Statement) -> Bool {
  by_hand(statement) catch refusal { return "{refusal.detail()}".contains(rule) }
  false
}
