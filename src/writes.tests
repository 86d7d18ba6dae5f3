// A request for each route that writes, for the tests that try something on all of them.
import keys
import server/scenarios { Call, served_routes }
import server/test_db
import ./team {
  Person, add_manual, add_person, approve, authorize, test_keys, with_server, write_fragment,
}

with scenarios
with Keys, keys.KeyChecks = test_keys()

// For a route that takes no body. A race holds a request up by sending its body slowly, which can't
// be done with an empty one. So this is `{}`, with spaces to draw it out.
pub const slow_no_body: Str = `{      }`

// Each route that writes, with a request that works for someone who holds every role.
pub const writes: List<(Text, Text, Text)> = [
  ("POST", "/accounts", `{"name":"bo","roles":["admin"]}`),
  ("PUT", "/accounts/:id/roles", `{"roles":["admin"]}`),
  ("POST", "/accounts/:id/token", slow_no_body),
  ("DELETE", "/accounts/:id/token", slow_no_body),
  ("PUT", "/accounts/:id/authorization", `{"periods":[]}`),
  ("POST", "/fragments", `{"name":"cold","is_warning":false,"text":"Cold."}`),
  ("POST", "/fragments/:name/revisions", `{"text":"Hotter!"}`),
  ("POST", "/fragments/:name/revisions/:number/approvals", slow_no_body),
  ("POST", "/fragments/:name/revisions/:number/rejection", `{"reason":"Wrong."}`),
  ("POST", "/fragments/:name/revisions/:number/withdrawal", slow_no_body),
  ("POST", "/manuals", `{"name":"iron","root":"hot"}`),
  ("PUT", "/manuals/:name/name", `{"name":"iron"}`),
  ("POST", "/manuals/:name/publications", slow_no_body),
]

test "every route that writes is in the list" {
  with_server(() => {
    expect Set.of(served_routes().filter(((method, _)) => method != "GET"))
      == Set.of(writes.map(((method, pattern, _)) => (copy method, copy pattern)))
  })
}

// Someone who holds every role, and has a pending fragment that's named after them.
pub fn add_colleague(name: Str) -> Person {
  person = add_person(name, [:writer, :reviewer, :admin])
  authorize(person, "2027-01-01", "2027-12-31")
  write_fragment(person, "pending-{person.id}", "Pending.")
  person
}

// Two colleagues. Each alone has approved one part of the manual "hot", which is a warning.
pub fn set_up_colleagues() -> (Person, Person) {
  (ann, eve, ada) = (add_person("ann", [:writer]), add_colleague("eve"), add_colleague("ada"))
  write_fragment(ann, "hot", `Hot! {{degrees}}`, is_warning: true)
  write_fragment(ann, "degrees", "90")
  approve(eve, "hot", 1)
  approve(ada, "degrees", 1)
  add_manual(ann, "hot", "hot")
  (eve, ada)
}

// The write is aimed at the other colleague, or at the manual, wherever that can succeed.
pub fn aim_write(at: Size, caller: Person, other: Person) -> Call {
  (method, pattern, body) = writes[at]
  author = if pattern.ends_with("/withdrawal") { caller } else { other }
  name = if pattern.contains(":number") { "pending-{author.id}" } else { "hot" }
  path = pattern.replace(":id", "{other.id}").replace(":name", name).replace(":number", "1")
  caller.client.new_request(method, path, body)
}

// To compare before and after a write that mustn't save anything.
pub fn saved_rows() -> List<List<Text?>> {
  test_db.rows("""
    select t::text from account t union all select t::text from authorized_period t
    union all select t::text from revision t union all select t::text from approval t
    union all select t::text from turndown t
    union all select t::text from manual t union all select t::text from publication t order by 1
    """)
}
