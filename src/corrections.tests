import keys { FakeKeys }
import tasks
import server/scenarios { TestClient, kill, set_peer, start }
import ./helpers {
  add_member, behind_the_servers_back, correct, correction_of, log_in, try_correct, with_server,
}

with scenarios
with Keys, KeyChecks = FakeKeys.with_keys([("DATABASE_URL", "".bytes)])

fn corrected_names(member: TestClient) -> List<Text> {
  listed = member.get("/corrections")
  List.filled_by(Size(listed.int_at("items.size")), at => listed.text_at("items.{at}.name"))
}

// Returns the reason that's given for a 409.
fn conflict(ecologist: TestClient, name: Str, counts_as: Str?) -> Text {
  reply = try_correct(ecologist, name, counts_as)
  expect reply.status() == 409
  reply.text_at("code")
}

test "corrections are stored under standard names, listed oldest first, and removed" {
  with_server(() => {
    (eco, rae) = (add_member("eco", "ecologist"), add_member("rae", "researcher"))
    added = [
      try_correct(eco, "Unidentified", none),
      try_correct(eco, "PEPPERED  Moth", "Biston\u{a0}betularia "),
    ]
    expect added.map(reply => (reply.status(), reply.body)) == [
      (201, `{"id":1,"name":"unidentified","counts_as":null}`),
      (201, `{"id":2,"name":"peppered moth","counts_as":"biston betularia"}`),
    ]

    kill()
    start([])
    first = rae.get("/corrections?limit=1")
    expect first.json_at("items") == "[{added[0].body}]"
    expect rae.get("/corrections?after={first.text_at("next")}").body
      == "\{\"items\":[{added[1].body}]}"

    expect eco.delete("/corrections/1").status() == 204
    for id in ["1", "3", "x"] { expect eco.delete("/corrections/{id}").status() == 404 }
    _ = correct(eco, "unidentified", "a")
    expect corrected_names(rae) == ["peppered moth", "unidentified"]
  })
}

test "a correction is in one of two forms, with names that an upload could have" {
  with_server(() => {
    root = log_in("root")
    unclear = [
      "",
      `{}`,
      `{"name": "x"}`,
      `{"counts_as": "y"}`,
      `{"name": null, "exclude": true}`,
      `{"name": "x", "counts_as": null}`,
      `{"name": "x", "exclude": false}`,
      `{"name": "x", "exclude": null}`,
      `{"name": "x", "exclude": "true"}`,
      `{"name": "x", "counts_as": "y", "exclude": true}`,
      `{"name": "x", "counts_as": "y", "exclude": false}`,
      `{"name": "x", "counts_as": "y", "exclude": null}`,
      `{"name": "x", "counts_as": null, "exclude": true}`,
      `{"name": "x", "counts_as": "y", "counts_as": "z"}`,
      `{"name": "x", "counts_as": "y", "site_id": 1}`,
    ]
    for body in unclear {
      expect (body, root.post("/corrections", body).status()) == (body, 400)
    }

    for name in ["", " ", "x".repeat(201), "a\u{0}b", "a\u{200b}b"] {
      for body in [correction_of(name, "y"), correction_of("y", name), correction_of(name, none)] {
        expect (body, root.post("/corrections", body).status()) == (body, 400)
      }
    }

    expect corrected_names(root).is_empty()
    _ = correct(root, "x".repeat(200), "y".repeat(200))
  })
}

test "a name has one correction, and can't be led back to itself" {
  with_server(() => {
    root = log_in("root")
    _ = correct(root, "a", "b")
    middle = correct(root, "b", "c")
    _ = correct(root, "x", none)

    for name in ["A", "x"] {
      expect conflict(root, name, none) == "already_corrected"
      for other in ["b", "z", name] { expect conflict(root, name, other) == "already_corrected" }
    }

    for counts_as in ["a", "b", " C"] { expect conflict(root, "c", counts_as) == "loop" }
    expect corrected_names(root) == ["a", "b", "x"]

    // Chains may join, and one that has been cut is no longer in the way.
    _ = correct(root, "d", "a")
    expect root.delete(middle).status() == 204
    _ = correct(root, "c", "a")
  })
}

// Returns their statuses in order. The database's replies are slow, so that they do overlap.
fn send_at_once(links: [(Text, Text)]) -> List<Int> {
  ecologists = List.filled_by(links.size, n => add_member("eco{n}", "ecologist"))
  set_peer("sql", :slow(200ms))
  simulate(only: [], () => {
    tasks.map_index(links.size, i => try_correct(ecologists[i], links[i].0, links[i].1).status())
  }).sorted()
}

test "of a loop's links that are sent at the same moment, just one is refused" {
  with_server(() => {
    expect send_at_once([("p", "q"), ("q", "r"), ("r", "p")]) == [201, 201, 409]
    expect corrected_names(log_in("root")).size == 2
  })
}

test "of a name's corrections that are sent at the same moment, just one is kept" {
  with_server(() => {
    expect send_at_once([("p", "q"), ("p", "r"), ("p", "q")]) == [201, 409, 409]
  })
}

test "a project has up to 10,000 corrections, even if the last are sent at the same moment" {
  set_time_limit(120s)
  with_server(() => {
    behind_the_servers_back(db.unchecked("""
      insert into correction (name, counts_as)
      select 'n' || n, 'n' || n + 1 from generate_series(1, 9998) n
      """))
    expect send_at_once(["a", "b", "c", "e", "f"].map(name => (name, "z")))
      == [201, 201, 409, 409, 409]

    root = log_in("root")
    expect conflict(root, "d", none) == "too_many_corrections"
    expect conflict(root, "n1", none) == "already_corrected"
    expect conflict(root, "n9999", "n1") == "loop"

    expect root.delete("/corrections/1").status() == 204
    _ = correct(root, "d", none)
  })
}
