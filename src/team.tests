// Helpers for scenes, which run the real server beside an empty database, on a simulated network
// and clock. The clock starts on 2027-03-01, just after 09:00 UTC.
import json
import keys { FakeKeys }
import sql
import server/db { Schema, Tx }
import server/scenarios { Reply, TestClient, as_user }
import server/test_db
import ./access { Role }
import ./database
import ./main

const admin_token: Str = "the admin's token for tests"

// The test database accepts any client, so its password is empty.
pub fn test_keys() -> FakeKeys {
  FakeKeys.with_keys([("DATABASE_URL", "".bytes), ("ADMIN_TOKEN", admin_token.bytes)])
}

pub fn with_server(scene: fn()) { test_db.run(main.main, database.Migrations.steps, scene) }

pub fn with_token(name: Str, token: Str) -> TestClient {
  as_user(name).with_header("authorization", "Bearer {token}")
}

pub fn admin() -> TestClient { with_token("admin", admin_token) }

// An error's status and code, as in "409 turned_down".
pub fn error_of(reply: Reply) -> Text { "{reply.status()} {reply.text_at("code")}" }

// ## People

pub data Person { id: Int, client: TestClient }

pub fn add_person(name: Str, roles: [Role]) -> Person {
  body = json.object().put("name", name).put("roles", roles).finish()
  id = admin().post("/accounts", body).int_at("id")
  Person { id, client: with_token(name, admin().post("/accounts/{id}/token", "").text_at("token")) }
}

pub fn set_roles(person: Person, roles: [Role]) {
  body = json.object().put("roles", roles).finish()
  expect admin().put("/accounts/{person.id}/roles", body).status() == 200
}

pub fn authorize(reviewer: Person, first_day: Str, last_day: Str) {
  body = "\{\"periods\":[\{\"first_day\":\"{first_day}\",\"last_day\":\"{last_day}\"}]}"
  expect admin().put("/accounts/{reviewer.id}/authorization", body).status() == 204
}

// The reviewer is authorized for all of 2027.
pub fn add_reviewer(name: Str) -> Person {
  reviewer = add_person(name, [:reviewer])
  authorize(reviewer, "2027-01-01", "2027-12-31")
  reviewer
}

// ## Fragments and manuals

pub fn write_fragment(writer: Person, name: Str, text: Str, is_warning: Bool = false) {
  body = json.object().put("name", name).put("is_warning", is_warning).put("text", text).finish()
  expect writer.client.post("/fragments", body).status() == 201
}

pub fn revise(writer: Person, name: Str, text: Str) {
  body = json.object().put("text", text).finish()
  expect writer.client.post("/fragments/{name}/revisions", body).status() == 201
}

pub fn approve(reviewer: Person, name: Str, number: Int) {
  expect reviewer.client.post("/fragments/{name}/revisions/{number}/approvals", "").status() == 201
}

// What can be said of a revision. Each is named as its route is.
pub table Verdict | body: Str {
  approvals       | ""
  rejection       | `{"reason":"Wrong."}`
  withdrawal      | ""
}

pub fn give(person: Person, verdict: Verdict, name: Str, number: Int) -> Reply {
  person.client.post("/fragments/{name}/revisions/{number}/{verdict}", verdict.body)
}

pub fn reject(reviewer: Person, name: Str, number: Int) {
  expect give(reviewer, :rejection, name, number).status() == 201
}

pub fn withdraw(author: Person, name: Str, number: Int) {
  expect give(author, :withdrawal, name, number).status() == 201
}

pub fn add_manual(writer: Person, name: Str, root: Str) {
  body = json.object().put("name", name).put("root", root).finish()
  expect writer.client.post("/manuals", body).status() == 201
}

// Adds a manual that's ready to publish, and is one warning with the same name.
pub fn add_ready_manual(name: Str, writer: Person, reviewer: Person) {
  write_fragment(writer, name, "Hot, says {name}.", is_warning: true)
  approve(reviewer, name, 1)
  add_manual(writer, name, name)
}

pub fn rename(client: TestClient, name: Str, new_name: Str) -> Reply {
  client.put("/manuals/{name}/name", json.object().put("name", new_name).finish())
}

pub fn publish(manual: Str) -> Reply { admin().post("/manuals/{manual}/publications", "") }

pub fn published_text(manual: Str, number: Int) -> Text {
  admin().get("/manuals/{manual}/publications/{number}/text").body
}

// The last of a publication's revisions, as JSON. They're in order of name.
pub fn last_revision(manual: Str, number: Int) -> Text {
  shown = admin().get("/manuals/{manual}/publications/{number}")
  shown.json_at("revisions.{shown.int_at("revisions.size") - 1}")
}

// A manual's problems, when none of its fragments is circular.
pub fn problems_json(unauthorized: [Str], unapproved: [Str] = [], missing: [Str] = []) -> Text {
  json.object()
    .put("missing", missing)
    .put("circular", List<Text>())
    .put("unapproved", unapproved)
    .put("unauthorized_warnings", unauthorized)
    .finish()
}

// Tries to publish it. The same problems have to be shown beforehand, and in the refusal.
pub fn is_refused(manual: Str, expected: Str) -> Bool {
  (shown, refusal) = (admin().get("/manuals/{manual}/problems"), publish(manual))
  refusal.status() == 409
    and refusal.text_at("code") == "unpublishable"
    and refusal.json_at("problems") == expected
    and shown.body == expected
}

// ## Reading lists

// That field of each item in the page.
pub fn column(page: Reply, field: Str) -> List<Text> {
  json.parse(page.body).at("items").items().map(item => copy item.at(field).text())
}

// Follows a list's pages to the end.
fn all_items(
  client: TestClient,
  path: Str,
  query: Str,
  describe: fn(json.Node) -> Text,
) -> List<Text> {
  var found = List<Text>(), after = ""
  loop {
    page = json.parse(client.get("{path}?after={after}&{query}").body)
    for item in page.at("items").items() { found.push(describe(item)) }
    after = page.at("next").opt_text() else return found
  }
}

// Each item is "fragment/number need", and then "!" if it's in a warning.
pub fn queue_of(person: Person, query: Str = "") -> List<Text> {
  all_items(person.client, "/review-queue", query, item => {
    mark = if item.at("in_warning").bool() { "!" } else { "" }
    "{item.at("fragment").text()}/{item.at("number").int()} {item.at("need").text()}{mark}"
  })
}

// The outdated search. Each item is "manual/publication:revision", and then " superseded" if it is.
pub fn outdated(name: Str, query: Str = "") -> List<Text> {
  all_items(admin(), "/fragments/{name}/outdated", query, item => {
    mark = if item.at("is_superseded").bool() { " superseded" } else { "" }
    "{item.at("manual").text()}/{item.at("publication").int()}:{item.at("revision").int()}{mark}"
  })
}

// ## Going round the routes

// How many times this transaction has searched the revisions.
pub fn revision_searches(edit tx: Tx) -> Int {
  tx.one<Int>("select seq_scan + idx_scan from pg_stat_xact_user_tables where relname = 'revision'")
    else panic("there's a table of revisions")
}

// Returns the database's reason, if it refuses the statement.
pub fn refusal_of(statement: sql.Statement) -> Text? {
  with db.Pool = db.new_pool(), db.Db = test_db.of_scene() {
    _ = db.execute(statement) catch e { return "{e.operator_message()}" }
  }

  none
}

// Whether it's this rule of the database's that refuses the statement.
pub fn breaks_rule(rule: Str, statement: sql.Statement) -> Bool {
  refusal_of(statement) is some(reason) and reason.contains(rule)
}
