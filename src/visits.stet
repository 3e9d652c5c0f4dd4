// A site's visit list, as a sheet.
import csv { Csv }
import sql { Row }
import time { Date }
import server/db
import server/db_query
import server/http
import server/sheets
import server/verbs { Verbs }
import ./access { Technician }
import ./outlook { TrimState }
import ./parameters
import ./search { Search, is_last_query }
import ./trim { Ppb }
import ./turns { in_turn }

pub fn add_routes(edit router: http.Router<Text>) { router.read("GET /visits.csv", export_visits) }

data Visit is Csv, Row {
  serial: Text,
  next_visit_on: Date,
  last_visit_on: Date?,
  predicted_for: Date,
  predicted_offset_ppb: Ppb?,
  recommended_code: Int?,
  headroom: Int?,
  needs_new_crystal: Bool,
  current_code: Int?,
  trim_state: TrimState,
  retrim_on: Date?,
  lasting_code: Int?,
  crystal_runs_out_on: Date?,
}

// It takes the same search as the list of devices, but puts the earliest visit first by default.
fn export_visits(caller: Technician, request: http.Request, wanted: Search) -> http.Response {
  claim before access.readable_devices(site) { site == caller.site }
  claim before db_query.Query.select(query) { is_last_query(query) }

  parameters.refuse_others(request, ["filter", "sort"])
  sort = if wanted.sort.is_blank() { "next_visit_on" } else { wanted.sort[..] }
  in_turn(caller, () => {
    query = Search { filter: wanted.filter, sort }.query(caller.site)

    // The first column is the serial, which a spreadsheet mustn't take for a date or a number.
    var sheet = csv.Writer.for_people(',', [:codes])
    sheet.write_header<Visit>()
    db.each_batch(query.select<Visit>(), visits => {
      for visit in visits {
        sheet.write_record(visit) catch _ { panic("a Visit has the header's columns") }
      }
    })

    sheets.download("visits.csv", sheet)
  })
}
