// The routes for corrections, which say what a name's moths count as, at every site.
import error
import json { Json }
import sql { Row }
import server/db { Page, Tx }
import server/http { Created }
import server/owned
import server/row
import server/row_ids { Id }
import server/verbs { Verbs }
import ./access { Corrections, Ecologist, Member }
import ./cache
import ./names
import ./query { Only }

pub fn add_routes(edit router: http.Router<Text>) {
  router.read("GET /corrections", list_corrections)
  router.change("POST /corrections", add_correction)
  router.change("DELETE /corrections/:id", remove_correction)
}

// `counts_as` is none if the name's moths are excluded.
data Correction is Row { id: Id<Corrections>, name: Text, counts_as: Text? }
Correction is Json { writes_null = true }

fn list_corrections(_: Member, paging: Only<owned.Wanted<100>>) -> Page<Correction> {
  db.page<Correction>(access.corrections(), "id", paging.value.page())
}

// ## Adding and removing

const max_corrections = 10_000

data NewCorrection { name: Text, counts_as: Text?, exclude: Bool? }
NewCorrection is Json { null_is_none = false }

fn add_correction(ecologist: Ecologist, edit tx: Tx, new: NewCorrection) -> Created<Correction> {
  if (new.counts_as, new.exclude) is not (some(_), none) | (none, some(true)) {
    fail error.bad_request("Send either counts_as, or exclude as true.")
  }

  name = names.standard(new.name)
  counts_as = new.counts_as.map(other => names.standard(other))

  corrections = begin_change(edit tx, ecologist)
  if tx.one<Int>("select id from {corrections} where name = {name}") is not none {
    fail error.conflict("That name already has a correction.", code: "already_corrected")
  }

  if counts_as is some(other) and leads_to(edit tx, other, name) {
    fail error.conflict("That would lead the name back to itself.", code: "loop")
  }

  if row.required(tx.one<Int>("select count(*) from {corrections}")) >= max_corrections {
    fail error.conflict("A project has at most 10,000 corrections.", code: "too_many_corrections")
  }

  added = tx.execute_one<Correction>(
    "insert into {corrections} (name, counts_as) values ({name}, {counts_as}) returning *"
  )
  Created(row.required(added))
}

// Whether `wanted` is `start`, or is further along its chain of corrections.
fn leads_to(edit tx: Tx, start: Str, wanted: Str) -> Bool {
  found = tx.one<Int>("""
    with recursive chain (name) as (
      select {start}::text
      union
      select (select counts_as from {access.corrections()} where correction.name = chain.name)
      from chain)
    select 1 from chain where name = {wanted}
    """)
  found is not none
}

fn remove_correction(ecologist: Ecologist, edit tx: Tx, id: Int) {
  corrections = begin_change(edit tx, ecologist)
  tx.must_change("delete from {corrections} where id = {id}")
}

// Changes take turns from here until they commit, on every copy of the server. So what one has
// checked stays true, and ids are committed in order. The commit also ends every site's results.
fn begin_change(edit tx: Tx, ecologist: Ecologist) -> sql.Writable<Corrections, sql.Everyone> {
  claim cache.forget_all called

  tx.execute("select pg_advisory_xact_lock(hashtext(current_schema() || '.correction'))")
  cache.forget_all(edit tx)
  access.editable_corrections(ecologist)
}
