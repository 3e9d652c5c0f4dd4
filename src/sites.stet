// The admin's routes, for sites and the technicians who work at them.
import error
import json { Json }
import sql { Row }
import server/auth
import server/db { Page, Tx }
import server/http { Created, Staff }
import server/owned
import server/row
import server/row_ids { Id }
import server/verbs { Verbs }
import ./access { Sites, Technicians }

pub fn add_routes(edit router: http.Router<Text>) {
  router.change("POST /sites", add_site)
  router.read("GET /sites", list_sites)
  router.change("POST /sites/:id/technicians", add_technician)
  router.query("GET /sites/:id/technicians", list_technicians)
  router.change("DELETE /technicians/:id", remove_technician)

  // A token is never stored, so a retry can't be sent the same one. It gets a new one.
  router.change("POST /technicians/:id/token", replace_token, key: :ignored)
}

type Paging = owned.Wanted<100>

type Name = Text where 1 <= it.char_count() <= 100

data Named is Json { name: Name }
data Site is Json, Row { id: Id<Sites>, name: Text }

fn add_site(admin: Staff<Text>, edit tx: Tx, new: Named) -> Created<Site> {
  added = tx.execute_one<Site>("""
    insert into {access.sites(admin)} (name) values ({new.name})
    on conflict (name) do nothing returning *
    """)

  Created(added else fail error.conflict("A site already has that name.", code: "name_taken"))
}

fn list_sites(admin: Staff<Text>, paging: Paging) -> Page<Site> {
  db.page<Site>(access.sites(admin), "id", paging.page())
}

data Account is Json, Row { id: Id<Technicians>, site_id: Int, name: Text }

fn add_technician(admin: Staff<Text>, edit tx: Tx, id: Int, new: Named) -> Created<Account> {
  site = error.found(tx.find<Site>(access.sites(admin), id))
  Created(row.required(tx.execute_one<Account>("""
    insert into {access.technicians(admin)} (site_id, name) values ({site.id}, {new.name})
    returning *
    """)))
}

fn list_technicians(admin: Staff<Text>, edit tx: Tx, id: Int, paging: Paging) -> Page<Account> {
  site = error.found(tx.find<Site>(access.sites(admin), id))
  tx.page<Account>(access.technicians(admin).where("site_id = {site.id}"), "id", paging.page())
}

fn remove_technician(admin: Staff<Text>, edit tx: Tx, id: Int) {
  tx.must_change("delete from {access.technicians(admin)} where id = {id}")
}

// The technician's last token stops working.
fn replace_token(admin: Staff<Text>, edit tx: Tx, id: Int) -> http.Response {
  token = auth.new_token()
  tx.must_change("update {access.technicians(admin)} set token_hash = {token.hash} where id = {id}")
  http.json_with_token(201, "token", token)
}
