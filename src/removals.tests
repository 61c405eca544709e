// Who can remove a member, and what becomes of their access.
import keys { FakeKeys }
import sql
import tasks
import server/db
import server/scenarios { anonymous, move_clock, start }
import server/test_db
import ./helpers {
  add_member, admin_settings, behind_the_servers_back, id_of, log_in, new_member, password_of,
  steps_before, try_log_in, with_server,
}
import ./main

with scenarios
with Keys, KeyChecks = FakeKeys.with_keys([("DATABASE_URL", "".bytes)])

test "a member who is removed loses access at once, and the only owner can't be removed" {
  with_server(() => {
    (rae, root) = (add_member("rae", "researcher"), log_in("root"))
    id_of_rae = id_of("rae")
    id_of_root = id_of("root")
    expect root.delete("/members/{id_of_root}").status() == 403
    expect root.delete("/members/{id_of_rae}").status() == 204
    expect root.delete("/members/{id_of_rae}").status() == 404
    expect rae.get("/sites").status() == 401
    expect try_log_in("rae", password_of("rae")).status() == 401
  })
}

test "the owner can remove an admin, but another admin can't" {
  with_server(() => {
    (ada, al, root) = (add_member("ada", "admin"), add_member("al", "admin"), log_in("root"))
    expect root.post("/members", new_member("pal", "owner")).status() == 400
    expect ada.post("/members", new_member("pal", "ecologist")).status() == 201

    id_of_al = id_of("al")
    expect ada.delete("/members/{id_of_al}").status() == 403
    expect root.delete("/members/{id_of_al}").status() == 204
    expect al.get("/members").status() == 401
  })
}

// ## Rule 8: only a later owner can remove an owner

fn start_with_owner(name: Str) {
  start(["ADMIN_NAME={name}", "ADMIN_PASSWORD={password_of(name)}"])
}

fn try_to_remove(caller: Str, name: Str) -> Int {
  log_in(caller).delete("/members/{id_of(name)}").status()
}

fn can_log_in(name: Str) -> Bool { try_log_in(name, password_of(name)).status() == 200 }

test "an owner is removed by a later one, and by nobody else, and doesn't come back" {
  with_server(() => {
    _ = add_member("ada", "admin")
    for name in ["zoe", "abe"] { start_with_owner(name) }
    for (caller, name) in [("root", "zoe"), ("zoe", "abe"), ("abe", "abe"), ("ada", "root")] {
      expect (caller, name, try_to_remove(caller, name)) == (caller, name, 403)
    }

    root = log_in("root")
    expect root.get("/members").int_at("items.size") == 4

    id_of_root = id_of("root")
    expect try_to_remove("zoe", "root") == 204
    expect root.get("/sites").status() == 401 and not can_log_in("root") and can_log_in("ada")
    expect log_in("zoe").delete("/members/{id_of_root}").status() == 404

    for name in ["root", "ROOT"] {
      start_with_owner(name)
      expect not can_log_in(name)
    }

    expect try_to_remove("abe", "zoe") == 204
  })
}

test "starting the server with an earlier owner's name doesn't make them a later one" {
  with_server(() => {
    for name in ["zoe", "root"] { start_with_owner(name) }
    expect try_to_remove("root", "zoe") == 403
    expect try_to_remove("zoe", "root") == 204
  })
}

test "whatever the clock said as each was added, just the later owners can remove an owner" {
  set_time_limit(120s)
  clock_error = each(0s, -48h, 24h * 3_650)
  with_server(() => {
    _ = add_member("ada", "admin")
    move_clock(clock_error)
    start_with_owner("zoe")
    move_clock(-clock_error)
    _ = add_member("al", "admin")
    start_with_owner("abe")

    owners = ["root", "zoe", "abe"]
    for at, name in owners {
      for caller in owners[..=at].list() + ["ada", "al"] {
        expect (caller, name, try_to_remove(caller, name)) == (caller, name, 403)
      }
    }

    expect try_to_remove("al", "ada") == 403 and try_to_remove("root", "al") == 204
    expect try_to_remove(each("zoe", "abe"), "root") == 204
    expect try_to_remove("abe", "zoe") == 204
  })
}

test "if all of the owners try to remove each other at once, the newest remains" {
  set_time_limit(120s)
  with_server(() => {
    for name in ["zoe", "abe"] { start_with_owner(name) }
    names = ["root", "zoe", "abe"]
    (owners, ids) = (names.map(name => log_in(name)), names.map(name => id_of(name)))
    statuses = simulate(only: [], () => {
      tasks.map_index(9, n => owners[n / 3].delete("/members/{ids[n % 3]}").status())
    })

    for n, status in statuses {
      if n / 3 > n % 3 {
        expect status is 204 | 401 | 404
      } else {
        expect status is 401 | 403 | 404
      }
    }

    left = owners[2].get("/members")
    expect (left.int_at("items.size"), left.text_at("items.0.name")) == (1, "abe")
  })
}

test "the owners in a database from before the order was recorded keep theirs" {
  // An id begins with the time at which it was made. The rows and names are in other orders.
  old_owners: Sql = """
    insert into st_member (id, name, login_name, role, stamp) values
      ('m0600000000000200000000000000000a', 'zoe', 'zoe', 3, ''),
      ('m0600000000000a000000000000000000', 'abe', 'abe', 3, ''),
      ('m06000000000001ffffffffffffffffff', 'old', 'old', 3, '')
    """
  steps = steps_before("create table member_order")
  test_db.run(main.main, steps, settings: admin_settings, inserts: [old_owners], () => {
    // They're given root's password, so that they can log in.
    behind_the_servers_back(
      db.unchecked("update st_member set stamp = (select max(stamp) from st_member)")
    )

    logins = ["old", "zoe", "abe", "root"].map(name => try_log_in(name, password_of("root")))
    for at in 1..logins.size {
      (earlier, later) = (logins[at - 1], logins[at])
      expect anonymous().with_login(earlier).delete("/members/{later.text_at("id")}").status()
        == 403
      expect anonymous().with_login(later).delete("/members/{earlier.text_at("id")}").status()
        == 204
    }
  })
}
