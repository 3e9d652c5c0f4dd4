// A site's devices, a page at a time.
import json { Json }
import server/db
import server/db_query
import server/http
import server/owned
import server/row
import server/verbs { Verbs }
import ./access { Technician }
import ./fleet { Device }
import ./parameters
import ./search { Search, is_last_query }
import ./turns { in_turn }

pub fn add_routes(edit router: http.Router<Text>) { router.read("GET /devices", list_devices) }

// `total` counts the matches on all pages.
data Found is Json { items: List<Device>, next: Text?, total: Int }

fn list_devices(
  caller: Technician,
  request: http.Request,
  search: Search,
  paging: owned.Wanted<100>,
) -> Found {
  claim before access.readable_devices(site) { site == caller.site }

  // The page and the total both come from the query on that site's rows.
  claim before db_query.Query.page_in(query) { is_last_query(query) }
  claim before db_query.Query.select_count(query) { is_last_query(query) }
  claim before db.Tx.one<Int>(_, sent) {
    last db_query.Query.select_count returned count and identical(count, sent)
  }

  claim if succeeds {
    last db.Tx.one<Int> returned some(result.total)
      and last db_query.Query.page_in<Device> returned page
      and page.items == result.items
  }

  parameters.refuse_others(request, ["filter", "sort", "limit", "after"])
  in_turn(caller, () => db.snapshot(tx => {
    query = search.query(caller.site)
    page = query.page_in<Device>(edit tx, paging.page())
    Found {
      items: page.items,
      next: page.next,
      total: row.required(tx.one<Int>(query.select_count())),
    }
  }))
}
