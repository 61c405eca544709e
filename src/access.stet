// Who is calling, and which rows they may reach. A statement takes each table from one of these
// functions, and a table can only be written through one that asks for the right kind of caller.

import json { Json }
import sql
import server/auth
import server/http
import server/members_sql
import server/row_ids
import server/tables
import server/verbs

// ## Callers

// In order of rank, since the library knows a role by its number. A researcher reads results, an
// ecologist also sets up sites and traps, and an admin also decides who is a member.
pub type Role = researcher | ecologist | admin
pub Role is Json

pub type Member = http.SignedIn<Text>
pub type Ecologist = verbs.HasRole<Text, 1>
pub type Admin = http.Staff<Text>

pub const accounts = members_sql.Accounts {}

pub fn sign_in(request: http.SignInRequest) -> auth.SignIn<Text> {
  members_sql.identify_caller(request, accounts)
}

// ## Tables
// The whole project shares them, so every member may read every row.

pub type Sites {}
Sites is tables.Shared { name = "site" }

pub Sites is row_ids.Table {
  Key = Int
  fn column() -> row_ids.Column { Sites.whole().ids_in("id") }
}

pub fn sites() -> sql.Rows<Sites> { Sites.rows().read_only() }

pub fn editable_sites(_: Ecologist) -> sql.Writable<Sites, sql.Everyone> { Sites.rows() }
