// The routes for traps, and for the keys that their controllers sign in with.
import error
import json { Json }
import sql { Row }
import server/account { Password }
import server/api_keys_sql
import server/auth
import server/db { Page, Tx }
import server/http { Created, Request, Response }
import server/members
import server/members_sql { MemberName }
import server/owned
import server/row_ids { Id }
import server/verbs { Verbs }
import ./access { Ecologist, Member, Traps, accounts }
import ./query { Only }
import ./sites

pub fn add_routes(edit router: http.Router<Text>) {
  router.read("GET /sites/:site_id/traps", list_traps)
  router.change("POST /sites/:site_id/traps", add_trap)
  router.change("DELETE /traps/:trap_id/key", revoke_key)

  // A key is never stored, so a retry can't be sent the same one. It gets a new one.
  router.with(members.slow, group => {
    group.change_after("POST /traps/:trap_id/key", confirm_password, replace_key, key: :ignored)
  })

  router.with(access.for_controllers, group => group.read("GET /trap", show_own_trap))
}

data Trap is Json, Row { id: Id<Traps>, site_id: Int, name: Text }

// `made_by` is none once that member has been removed.
data KeyOrigin { made_at: Moment, made_by: Text? }
KeyOrigin is Json { writes_null = true }

data ListedTrap { id: Id<Traps>, site_id: Int, name: Text, key: KeyOrigin? }
ListedTrap is Json { writes_null = true }

// The library reads a trap's keys outside any snapshot, so this doesn't hold one meanwhile.
fn list_traps(_: Member, site_id: Int, paging: Only<owned.Wanted<100>>) -> Page<ListedTrap> {
  page = db.snapshot(tx => {
    site = sites.find(edit tx, site_id)
    tx.page<Trap>(access.traps().where("site_id = {site.id}"), "id", paging.value.page())
  })

  keys = page.items.map(trap => working_key_of(trap))

  // A key records its maker's id, which nobody else is ever given.
  maker_ids = keys.filter_map(key => key?.creator)
  makers = db.all<MemberName>("select * from {access.member_names()} where id = any({maker_ids})")

  var items = List<ListedTrap>()
  for at, trap in page.items {
    key = keys[at].map(working => KeyOrigin {
      made_at: working.created_at,
      made_by: makers.first_where(maker => maker.id == working.creator)?.name,
    })

    items.push(ListedTrap { id: trap.id, site_id: trap.site_id, name: trap.name, key })
  }

  Page { items, next: page.next }
}

fn working_key_of(trap: Trap) -> api_keys_sql.Key? {
  api_keys_sql.list_device_keys("{trap.id.value}").first_where(key => key.active)
}

data NewTrap is Json { name: sites.Name }

fn add_trap(ecologist: Ecologist, edit tx: Tx, site_id: Int, new: NewTrap) -> Created<Trap> {
  site = sites.find(edit tx, site_id)
  added = tx.execute_one<Trap>("""
    insert into {access.editable_traps(ecologist)} (site_id, name) values ({site.id}, {new.name})
    on conflict (site_id, name) do nothing returning *
    """)
  Created(added else fail error.conflict(code: "name_taken"))
}

// This lets whoever sets up a controller see that it has the right key, without uploading a night.
fn show_own_trap(caller: http.SignedIn<Text>) -> Trap {
  trap_id = access.trap_id_of(api_keys_sql.device_of(caller))
  error.found(db.one<Trap>("select * from {access.traps()} where id = {trap_id}"))
}

// ## Keys

data Confirmation is Json { password: Password }

// A key outlasts the session that made it, so a stolen session mustn't be enough to make one.
fn confirm_password(
  ecologist: Ecologist,
  take _key: http.CallKey,
  request: Request,
  trap_id: Int,
  form: Confirmation,
) -> Int {
  members.confirm_password(request, ecologist.caller, form.password, accounts)
  trap_id
}

fn replace_key(ecologist: Ecologist, edit tx: Tx, trap_id: Int) -> Response {
  revoke_key(ecologist, edit tx, trap_id)

  token = auth.new_prefixed_token("trap_")
  options = api_keys_sql.Options { sessions: accounts.sessions() }
  rights = api_keys_sql.device_key_rights("{trap_id}")
  _ = api_keys_sql.add(edit tx, ecologist.caller, "controller", token, options, rights, max_keys: 1)
  http.json_with_token(201, "key", token)
}

fn revoke_key(ecologist: Ecologist, edit tx: Tx, trap_id: Int) {
  // Changes to a trap's key take turns. A plain `for update` could deadlock with an upload, which
  // holds the key while its foreign key locks the trap.
  _ = error.found(
    tx.one<Int>(
      "select id from {access.editable_traps(ecologist)} where id = {trap_id} for no key update"
    )
  )
  api_keys_sql.revoke_device_keys(edit tx, "{trap_id}")
}
