// The admin's routes, for sites and the technicians who work at them.
import error
import json { Json }
import sql { Row }
import server/db { Tx }
import server/http { Created, Staff }
import server/row_ids { Id }
import server/verbs { Verbs }
import ./access { Sites }

pub fn add_routes(edit router: http.Router<Text>) { router.change("POST /sites", add_site) }

type Name = Text where 1 <= it.char_count() <= 100

data Named is Json { name: Name }
data Site is Json, Row { id: Id<Sites>, name: Text }

fn add_site(admin: Staff<Text>, edit tx: Tx, new: Named) -> Created<Site> {
  added = tx.execute_one<Site>("""
    insert into {access.sites(admin)} (name) values ({new.name})
    on conflict (name) do nothing returning *
    """)

  Created(added else fail error.conflict("A site already has that name.", code: "name_taken"))
}
