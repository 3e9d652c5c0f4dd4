// Builds the query for a site's devices, from a filter and a sort order that a technician writes.
import error
import filters
import server/db_query { column }
import server/http
import ./access { Devices, Site }
import ./outlook { TrimState }

pub data Search is http.Query { filter: Text = "", sort: Text = "" }

pub fn Search.query(self, site: Site) -> db_query.Query {
  claim before devices_table(at) { at == site }

  filter = if @filter.is_blank() { filters.everything() } else { filters.parse(@filter) }
  if has_misspelt_state(filter) {
    fail error.bad_request("trim_state can only be {state_names()}.")
  }

  // Devices with no value come last in either direction, so they don't hide the worst ones.
  var sort = filters.parse_sort(@sort)
  for edit key in sort { key.null_is_smallest = key.descending }
  sort.push(filters.Sort { path: ["serial"] })

  db_query.build("devices", filter, sort, _ => devices_table(site))
}

// Such a comparison has the same answer for every device, which can look like an empty round.
fn has_misspelt_state(filter: filters.Filter) -> Bool {
  match filter {
    :all_of(parts) | :any_of(parts) | :none_of(parts) => parts.any(has_misspelt_state)
    :compare(:field(name), :equal, :value(value)) | :compare(:value(value), :equal, :field(name)) =>
      is_misspelt_state(name, value)
    :one_of(:field(name), values) => values.any(value => is_misspelt_state(name, value))
    :exists(_, part) => has_misspelt_state(part)
    :compare(..) | :one_of(..) | :is_null(_) => false
  }
}

fn is_misspelt_state(field: filters.Name, value: filters.Value) -> Bool {
  field.text == "trim_state" and value is :text(word) and TrimState.from_name(word) is none
}

// Lists them as in "a, b or c".
fn state_names() -> error.Sentence {
  var names: error.Sentence = ""
  for at, state in TrimState.all {
    names = if at == 0 {
      "{state}"
    } else if at < TrimState.all.size - 1 {
      "{names}, {state}"
    } else {
      "{names} or {state}"
    }
  }

  names
}

// It has each field of a Device. The rows are only the site's, so it needs no rule of its own.
fn devices_table(site: Site) -> db_query.Table {
  claim before db_query.table<Devices>(rows) {
    last access.readable_devices(site) returned own and identical(own, rows)
  }

  db_query.table(
    access.readable_devices(site),
    fields: [
      column("id", :uuid),
      column("serial", :text),
      column("installed_on", :date),
      column("visit_interval_days", :int),
      column("trim_step_ppb", :decimal),
      column("lowest_code", :int),
      column("highest_code", :int),
      column("tolerance_ppb", :decimal),
      column("measurement_count", :int),
      column("last_visit_on", :date),
      column("next_visit_on", :date),
      column("predicted_for", :date),
      column("initial_offset_ppb", :decimal),
      column("aging_rate_ppb", :decimal),
      column("predicted_offset_ppb", :decimal),
      column("predicted_drift_ppb", :decimal),
      column("recommended_code", :int),
      column("headroom", :int),
      column("needs_new_crystal", :bool),
      column("current_code", :int),
      column("error_today_ppb", :decimal),
      column("retrim_on", :date),
      column("trim_state", :text),
      column("lasting_code", :int),
      column("crystal_runs_out_on", :date),
    ],
    rule: filters.everything(),
  )
}

// `Search.query` is proved to reach only its site's rows, but a route could still run some other
// query. So the list and the sheet each claim this of the ones that they run.
pub spec fn is_last_query(query: db_query.Query) -> Bool {
  last Search.query returned built and identical(built, query)
}
