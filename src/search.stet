// Lists a site's devices, by a filter and a sort order that the technician writes.
import error
import filters
import json { Json }
import url
import server/db
import server/db_query { column }
import server/http
import server/owned
import server/row
import server/slots
import server/verbs { Verbs }
import ./access { Devices, Site, Technician }
import ./fleet { Device }
import ./outlook { TrimState }

pub fn add_routes(edit router: http.Router<Text>) { router.read("GET /devices", list_devices) }

// The database has 16 connections, and lets a quarter of them be used for sheets.
const turns_per_site = 2

// This leaves a search half of its request's time.
const longest_wait = 15s

// A search can keep a connection for many seconds, so a site's searches take turns. The caller
// mustn't have a transaction open, since that would keep a connection while it waits.
pub fn in_turn<R>(caller: Technician, run: fn() -> R fails error.Error) -> R {
  slots.run_when_free("search/{caller.site.id}", () => turns_per_site, longest_wait, () => {
    caller.check_still_admitted()
    run()
  }) else fail error.new(429, "The site's other searches are taking too long.", code: "busy")
}

pub data Search is http.Query { filter: Text = "", sort: Text = "" }

// The library ignores a parameter that no input reads, so a misspelt filter would list everything.
pub fn refuse_other_parameters(request: http.Request, taken: [Str]) {
  query = request.target().cut('?').1 else return
  for parameter in url.parse_query(query) {
    if not taken.has(parameter.name) {
      fail error.with_field(error.bad_request("isn't a parameter of this route"), parameter.name)
    }
  }
}

pub fn Search.query(self, site: Site) -> db_query.Query {
  claim before devices_table(at) { at == site }

  filter = if @filter.is_blank() { filters.everything() } else { filters.parse(@filter) }
  if has_misspelt_state(filter) {
    fail error.bad_request("trim_state can only be unknown, out, due or good.")
  }

  // Devices with no value come last in either direction, so they don't hide the worst ones.
  var sort = filters.parse_sort(@sort)
  for edit key in sort { key.null_is_smallest = key.descending }
  sort.push(filters.Sort { path: ["serial"] })

  db_query.build("devices", filter, sort, _ => devices_table(site))
}

// Such a comparison has the same answer for every device, which can look like an empty round.
fn has_misspelt_state(filter: filters.Filter) -> Bool {
  match filter {
    :all_of(parts) | :any_of(parts) | :none_of(parts) => parts.any(has_misspelt_state)
    :compare(:field(name), :equal, :value(value)) | :compare(:value(value), :equal, :field(name)) =>
      is_misspelt_state(name, value)
    :one_of(:field(name), values) => values.any(value => is_misspelt_state(name, value))
    :exists(_, part) => has_misspelt_state(part)
    :compare(..) | :one_of(..) | :is_null(_) => false
  }
}

fn is_misspelt_state(field: filters.Name, value: filters.Value) -> Bool {
  field.text == "trim_state" and value is :text(word) and TrimState.from_name(word) is none
}

// It has each field of a Device. The rows are only the site's, so it needs no rule of its own.
fn devices_table(site: Site) -> db_query.Table {
  claim before db_query.table<Devices>(rows) {
    last access.readable_devices(site) returned own and identical(own, rows)
  }

  db_query.table(
    access.readable_devices(site),
    fields: [
      column("id", :uuid),
      column("serial", :text),
      column("installed_on", :date),
      column("visit_interval_days", :int),
      column("trim_step_ppb", :decimal),
      column("lowest_code", :int),
      column("highest_code", :int),
      column("tolerance_ppb", :decimal),
      column("measurement_count", :int),
      column("last_visit_on", :date),
      column("next_visit_on", :date),
      column("predicted_for", :date),
      column("initial_offset_ppb", :decimal),
      column("aging_rate_ppb", :decimal),
      column("predicted_offset_ppb", :decimal),
      column("predicted_drift_ppb", :decimal),
      column("recommended_code", :int),
      column("headroom", :int),
      column("needs_new_crystal", :bool),
      column("current_code", :int),
      column("error_today_ppb", :decimal),
      column("retrim_on", :date),
      column("trim_state", :text),
      column("lasting_code", :int),
      column("crystal_runs_out_on", :date),
    ],
    rule: filters.everything(),
  )
}

// `total` counts the matches on all pages.
data Found is Json { items: List<Device>, next: Text?, total: Int }

fn list_devices(
  caller: Technician,
  request: http.Request,
  search: Search,
  paging: owned.Wanted<100>,
) -> Found {
  claim before access.readable_devices(site) { site == caller.site }

  // The page and the total both come from the query on that site's rows.
  claim before db_query.Query.page_in(query) { is_last_query(query) }
  claim before db_query.Query.select_count(query) { is_last_query(query) }
  claim before db.Tx.one<Int>(_, sent) {
    last db_query.Query.select_count returned count and identical(count, sent)
  }

  claim if succeeds {
    last db.Tx.one<Int> returned some(result.total)
      and last db_query.Query.page_in<Device> returned page
      and page.items == result.items
  }

  refuse_other_parameters(request, ["filter", "sort", "limit", "after"])
  in_turn(caller, () => db.snapshot(tx => {
    query = search.query(caller.site)
    page = query.page_in<Device>(edit tx, paging.page())
    Found {
      items: page.items,
      next: page.next,
      total: row.required(tx.one<Int>(query.select_count())),
    }
  }))
}

pub spec fn is_last_query(query: db_query.Query) -> Bool {
  last Search.query returned built and identical(built, query)
}
