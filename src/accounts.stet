// The routes for the project's members and their sessions. Nobody joins by themselves: an admin
// adds each member, with a first password that they can then change.
import json { Json }
import server/account { Password }
import server/db { Page, Tx }
import server/http { Anyone, NoLimit, Request, Response }
import server/members
import server/members_sql
import server/verbs { Verbs }
import ./access { Admin, Member, Role, accounts }

pub fn add_routes(edit router: http.Router<Text>) {
  router.with(members.slow, group => {
    group.write("POST /login", log_in)
    group.write("POST /password", change_password)
    group.change_after("POST /members", hash_password, add_member)
  })

  router.write("POST /logout", log_out)
  router.read("GET /members", list_members)
  router.change("DELETE /members/:id", remove_member)
}

data Profile is Json { id: Text, name: Text, role: Role }

fn profile_of(member: members.Member) -> Profile {
  role = Role.all.get(member.role) else panic("a member is only ever given one of our roles")
  Profile { id: member.id, name: member.name, role }
}

fn profile_reply(member: members.Member) -> Response {
  http.json(200, json.encode(profile_of(member)))
}

// The library slows down whoever guesses at a password.
fn log_in(_: Anyone<NoLimit>, request: Request) -> Response {
  login = members.login_in(request, "name")
  members.log_in(request, login, accounts, (_, member) => profile_reply(member))
}

fn log_out(caller: Member, request: Request) -> Response {
  members.log_out(request, caller, accounts)
}

data NewPassword is Json { password: Password, new_password: Password }

// This ends all of the caller's sessions, and replies with a new one.
fn change_password(caller: Member, request: Request, form: NewPassword) -> Response {
  members.new_password(request, caller, form.password, form.new_password, accounts, (_, member) => {
    profile_reply(member)
  })
}

type GivenRole = Role where it != :owner, "must be researcher, ecologist or admin"
data NewMember is Json { name: Text, password: Text, role: GivenRole }

data HashedMember { name: Text, hash: members.PasswordHash, role: Role }

// Hashing is slow, so it's done before the transaction.
fn hash_password(_: Admin, take _key: http.CallKey, new: NewMember) -> HashedMember {
  hash = members.hash_password(new.password, accounts)
  HashedMember { name: new.name, hash, role: new.role }
}

fn add_member(admin: Admin, edit tx: Tx, new: HashedMember) -> Response {
  added = members.add_account(edit tx, new.name, new.hash, accounts)
  members.set_role(edit tx, added.id, Int(new.role), members.as_staff(admin), accounts)
  http.json(201, json.encode(Profile { id: added.id, name: added.name, role: new.role }))
}

data Members is Json { items: List<Profile> }

fn list_members(_: Admin) -> Members { Members { items: members_sql.list().items.map(profile_of) } }

// The library lets staff remove those of a lower role. An owner may also remove earlier owners, so
// whoever can start the server with a new one has the last word.
fn remove_member(admin: Admin, edit tx: Tx, id: Str) {
  is_later_owner = admin.role == Int(Role.owner) and was_added_before(edit tx, id, admin.id)
  permission = if is_later_owner { members.allowed_by_app() } else { members.as_staff(admin) }
  members.remove_account(edit tx, id, permission, accounts)
}

// This is false if either of them isn't a member.
fn was_added_before(edit tx: Tx, earlier_id: Str, later_id: Str) -> Bool {
  order = access.member_order()
  found = tx.one<Int>("""
    select earlier.place from {order} earlier join {order} later on earlier.place < later.place
    where earlier.member_id = {earlier_id} and later.member_id = {later_id}
    """)
  found is not none
}
