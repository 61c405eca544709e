// Who is calling, and which rows they may reach. A statement takes each table from one of these
// functions, and a table can only be written through one that asks for the right kind of caller.

import json { Json }
import sql
import server/api_keys_sql
import server/auth
import server/db { Tx }
import server/http
import server/members_sql
import server/row_ids
import server/tables
import server/verbs

// ## Callers

// In order of rank, since the library knows a role by its number. A researcher reads results, an
// ecologist also sets up sites and traps and corrects names, and an admin also decides who is a
// member. An owner is an admin who has been named in the settings, and outranks the others so as to
// be able to remove them.
pub type Role = researcher | ecologist | admin | owner
pub Role is Json

pub type Member = http.SignedIn<Text>
pub type Ecologist = verbs.HasRole<Text, 1>
pub type Admin = http.Staff<Text>

pub const accounts = members_sql.Accounts {}

// A bearer token is a trap's key or a member's session.
pub fn sign_in(request: http.SignInRequest) -> auth.SignIn<Text> {
  by_key = api_keys_sql.by_api_key(request.bearer(), members_sql.account_of)
  if by_key is :unknown { members_sql.identify_caller(request, accounts) } else { by_key }
}

// Routes with these options refuse a member's session, and all others refuse a trap's key.
pub const for_controllers = http.Options { caller_kinds: ["device"] }

// A trap's controller, whose key can't be revoked until the transaction ends.
pub check Controller { pub readonly trap_id: Int, pub readonly site_id: Int }

pub fn admit_controller(edit tx: Tx, caller: http.SignedIn<Text>) -> Controller {
  // **The trap is the key's own, and the key is locked.**
  claim if succeeds {
    last api_keys_sql.lock_device returned device and device.to_int() == some(result.trap_id)
  }

  trap_id = trap_id_of(api_keys_sql.lock_device(edit tx, caller))
  site_id = tx.one<Int>("select site_id from {traps()} where id = {trap_id}")
    else panic("a trap is never deleted")
  Controller { trap_id, site_id }
}

pub fn trap_id_of(device: Str) -> Int { device.to_int() else panic("a device is a trap's id") }

// ## Tables
// The whole project shares them, so every member may read every row.

pub fn member_names() -> sql.Rows<members_sql.MemberName> { members_sql.member_names() }

pub type MemberOrder {}
MemberOrder is tables.Shared { name = "member_order" }

pub fn member_order() -> sql.Rows<MemberOrder> { MemberOrder.rows().read_only() }

pub type Sites {}
Sites is tables.Shared { name = "site" }

pub Sites is row_ids.Table {
  Key = Int
  fn column() -> row_ids.Column { Sites.whole().ids_in("id") }
}

pub fn sites() -> sql.Rows<Sites> { Sites.rows().read_only() }

pub fn editable_sites(_: Ecologist) -> sql.Writable<Sites, sql.Everyone> { Sites.rows() }

// A trap stays at its site, since its past nights belong there.
pub type Traps {}

Traps is tables.Shared {
  name = "trap"
  fixed = ["site_id"]
}

pub Traps is row_ids.Table {
  Key = Int
  fn column() -> row_ids.Column { Traps.whole().ids_in("id") }
}

pub fn traps() -> sql.Rows<Traps> { Traps.rows().read_only() }

pub fn editable_traps(_: Ecologist) -> sql.Writable<Traps, sql.Everyone> { Traps.rows() }

pub type Reports {}

Reports is tables.Shared {
  name = "report"
  fixed = ["site_id", "trap_id", "night"]
}

pub fn reports_of(site_id: Int) -> sql.Rows<Reports> {
  Reports.rows().where("site_id = {site_id}").read_only()
}

pub fn own_reports(controller: Controller) -> sql.Writable<Reports, sql.Everyone> {
  Reports.rows().restrict_to("trap_id = {controller.trap_id}")
}

pub type Corrections {}
Corrections is tables.Shared { name = "correction" }

pub Corrections is row_ids.Table {
  Key = Int
  fn column() -> row_ids.Column { Corrections.whole().ids_in("id") }
}

pub fn corrections() -> sql.Rows<Corrections> { Corrections.rows().read_only() }

pub fn editable_corrections(_: Ecologist) -> sql.Writable<Corrections, sql.Everyone> {
  Corrections.rows()
}
