// Steps that the scenes share. A scene runs the real server beside an empty database, on a
// simulated network and clock that starts on 2027-03-01. The test database accepts any client, so
// each file of scenes gives it an empty password.
import csv
import json
import sql
import server/db { Schema }
import server/scenarios { Reply, TestClient, anonymous, as_user, fill_in_path, set_peer }
import server/test_db
import ./database
import ./main

pub const admin_settings: List<Text> = ["ADMIN_NAME=root", "ADMIN_PASSWORD=root's password"]

// Returns the migrations before the one whose statement has that text, to make an old database.
pub fn steps_before(text: Str) -> List<db.Step> {
  steps = database.Migrations.steps
  at = steps.find_where(step => step.statement().with_placeholders().contains(text))
    else panic("a migration has that text")
  copy steps[..at]
}

pub fn with_server(scene: fn()) {
  test_db.run(main.main, database.Migrations.steps, settings: admin_settings, scene)
}

// Runs a scene with the first admin, the path of a site and the controller of its one trap.
pub fn with_trap(scene: fn(TestClient, Str, TestClient)) {
  with_server(() => {
    root = log_in("root")
    site = add_site(root, "Wytham")
    scene(root, site, add_controller(root, site, "North"))
  })
}

// The same, but the site is 007, and it has a night of names that a spreadsheet might change.
pub fn with_awkward_names(scene: fn(TestClient, Str, TestClient)) {
  with_server(() => {
    root = log_in("root")
    site = add_site(root, "007")
    trap = add_controller(root, site, "North")
    upload(
      trap,
      "2026-06-01",
      `{"counts": {"73.342": 2, "Weißes Ordensband": 1, "WEISSES ORDENSBAND": 1, "Moth, \"small\"": 1}}`,
    )
    scene(root, site, trap)
  })
}

pub fn password_of(name: Str) -> Text { "{name}'s password" }

pub fn try_log_in(name: Str, password: Str) -> Reply {
  anonymous().post("/login", json.object().put("name", name).put("password", password).finish())
}

pub fn log_in(name: Str) -> TestClient {
  as_user(name).with_login(try_log_in(name, password_of(name)))
}

pub fn id_of(name: Str) -> Text { try_log_in(name, password_of(name)).text_at("id") }

pub fn named(name: Str) -> Text { json.object().put("name", name).finish() }

// Returns the new site's path.
pub fn add_site(ecologist: TestClient, name: Str) -> Text {
  "/sites/{ecologist.post("/sites", named(name)).int_at("id")}"
}

pub fn new_member(name: Str, role: Str) -> Text {
  json.object().put("name", name).put("password", password_of(name)).put("role", role).finish()
}

// Has the first admin add a member, who then logs in.
pub fn add_member(name: Str, role: Str) -> TestClient {
  expect log_in("root").post("/members", new_member(name, role)).status() == 201
  log_in(name)
}

// Returns the new trap's path.
pub fn add_trap(ecologist: TestClient, site: Str, name: Str) -> Text {
  "/traps/{ecologist.post("{site}/traps", named(name)).int_at("id")}"
}

pub fn ask_for_key(member: TestClient, trap: Str, password: Str) -> Reply {
  member.post("{trap}/key", json.object().put("password", password).finish())
}

pub fn with_key(reply: Reply) -> TestClient {
  as_user("controller").with_header("authorization", "Bearer {reply.text_at("key")}")
}

// Has the first admin add a trap, and returns its controller.
pub fn add_controller(root: TestClient, site: Str, name: Str) -> TestClient {
  with_key(ask_for_key(root, add_trap(root, site, name), password_of("root")))
}

pub fn upload(controller: TestClient, night: Str, body: Str) {
  expect controller.put("/nights/{night}", body).status() == 204
}

// `counts` is a JSON object. It's sent just as it's written, so it may repeat a key.
pub fn with_counts(counts: Str) -> Text { "\{\"counts\": {counts}}" }

pub fn catch_of(moths: Int) -> Text { with_counts(json.object().put("a", moths).finish()) }

pub fn failure_of(reason: Str) -> Text { json.object().put("failure", reason).finish() }

pub const dead_bulb: Str = `{"failure": "dead bulb"}`

// Over these nights, a has 5 moths, b has 2, and c, d and e have one each.
pub fn upload_four_nights(trap: TestClient) {
  upload(trap, "2026-06-04", `{"counts": {"A": 1, "b": 1, "d": 1, "e": 1}}`)
  upload(trap, "2026-06-01", `{"counts": {"a": 4, "b": 1, "c": 1, "z": 0}}`)
  upload(trap, "2026-06-02", dead_bulb)
  upload(trap, "2026-06-03", `{"counts": {}}`)
}

// Returns those fields of a site's richness, with spaces between them.
pub fn figures(member: TestClient, site: Str, fields: Str, query: Str = "") -> Text {
  found = member.get("{site}/richness{query}")
  fields.words().map(field => found.json_at(field)).join(" ")
}

pub fn individuals(member: TestClient, site: Str) -> Int {
  member.get("{site}/richness").int_at("individuals")
}

// If `counts_as` is none, the name is excluded.
pub fn correction_of(name: Str, counts_as: Str?) -> Text {
  other = counts_as else return json.object().put("name", name).put("exclude", true).finish()
  json.object().put("name", name).put("counts_as", other).finish()
}

pub fn try_correct(ecologist: TestClient, name: Str, counts_as: Str?) -> Reply {
  ecologist.post("/corrections", correction_of(name, counts_as))
}

// Returns the new correction's path.
pub fn correct(ecologist: TestClient, name: Str, counts_as: Str?) -> Text {
  reply = try_correct(ecologist, name, counts_as)
  expect reply.status() == 201
  "/corrections/{reply.int_at("id")}"
}

// Returns each correction's id, name and target.
pub fn corrections_of(member: TestClient) -> List<(Int, Text, Text)> {
  listed = member.get("/corrections")
  List.filled_by(Size(listed.int_at("items.size")), at => {
    (
      listed.int_at("items.{at}.id"),
      listed.text_at("items.{at}.name"),
      listed.json_at("items.{at}.counts_as"),
    )
  })
}

// Returns a download's rows, each with | between its cells.
pub fn sheet_at(member: TestClient, path: Str) -> List<Text> {
  reply = member.get(path)
  expect reply.header("content-type") == "text/csv; charset=utf-8"
  expect reply.header("content-disposition").starts_with("attachment")
  csv.rows(reply.body, ',').map(row => row.join("|"))
}

pub const night_headings = "site|night|traps|individuals|species|per_trap|excluded"

// Sends a statement straight to the database, so that the server doesn't know of it.
pub fn behind_the_servers_back(statement: sql.Statement) {
  with db.Pool = db.new_pool(), db.Db = test_db.of_scene() {
    db.transaction(tx => tx.execute(statement))
  }
}

// Gives trap 1, at site 1, that many nights with no moths after the date `after`. A read then takes
// a round trip to the database for every 25 of them.
pub fn make_reads_slow(after: Str, nights: Int, round_trip: Duration) {
  behind_the_servers_back(db.unchecked("""
    insert into report (site_id, night, trap_id, counts, received_at)
    select 1, {after}::text::date + n, 1, '\{}', now() from generate_series(1, {nights}::int) n
    """))
  set_peer("sql", :slow(round_trip))
}

// Returns a path that a route's pattern matches.
pub fn path_of(pattern: Str) -> Text { paths_of(pattern, ["1"])[0] }

pub fn paths_of(pattern: Str, ids: [Text]) -> List<Text> {
  fill_in_path(pattern.replace(":night", "2026-06-01"), ids)
}

// The query parameters that README.md gives each route. One that has none ignores its query.
pub table names_taken_by(route: Str) -> List<Text> {
  "GET /sites/:site_id/richness"     => ["from", "to"]
  "GET /sites/:site_id/curve.csv"    => ["from", "to"]
  "GET /sites/:site_id/estimate.csv" => ["from", "to"]
  "GET /sites/:site_id/species"      => ["from", "to"]
  "GET /sites/:site_id/species.csv"  => ["from", "to"]
  "GET /sites/:site_id/nights.csv"   => ["from", "to"]
  "GET /sites/:site_id/reports"      => ["from", "to", "after", "limit"]
  "GET /sites"                       => ["after", "limit"]
  "GET /sites/:site_id/traps"        => ["after", "limit"]
  "GET /corrections"                 => ["after", "limit"]
  else                               => []
}
