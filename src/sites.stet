// The routes for field sites.
import error
import json { Json }
import sql { Row }
import server/db { Page, Tx }
import server/http { Created }
import server/owned
import server/row_ids { Id }
import server/verbs { Verbs }
import ./access { Ecologist, Member, Sites }
import ./query { Only }

pub fn add_routes(edit router: http.Router<Text>) {
  router.read("GET /sites", list_sites)
  router.change("POST /sites", add_site)
}

pub type Name = Text
  where 1 <= it.char_count() <= 100 and not it.is_blank(),
    "must be 1 to 100 characters, and not blank",
    not it.contains("\u{0}"), "can't have a NUL character"

pub data Site is Json, Row { id: Id<Sites>, name: Text }

// Fails with 404 if there's no such site.
pub fn find(edit tx: Tx, id: Int) -> Site { error.found(tx.find<Site>(access.sites(), id)) }

fn list_sites(_: Member, paging: Only<owned.Wanted<100>>) -> Page<Site> {
  db.page<Site>(access.sites(), "id", paging.value.page())
}

data NewSite is Json { name: Name }

fn add_site(ecologist: Ecologist, edit tx: Tx, new: NewSite) -> Created<Site> {
  added = tx.execute_one<Site>("""
    insert into {access.editable_sites(ecologist)} (name) values ({new.name})
    on conflict (name) do nothing returning *
    """)
  Created(added else fail error.conflict(code: "name_taken"))
}
