// Reads the lists that go by manuals' names, while those names change.
import json
import keys
import server/scenarios { Reply }
import ./team {
  Person, add_manual, add_person, add_reviewer, admin, approve, error_of, rename, revise, test_keys,
  with_server, write_fragment,
}

with scenarios
with Keys, keys.KeyChecks = test_keys()

fn add_published(writer: Person, name: Str, root: Str) {
  add_manual(writer, name, root)
  expect admin().post("/manuals/{name}/publications", "").status() == 201
}

// That field of each item in the page.
fn column(page: Reply, field: Str) -> List<Text> {
  json.parse(page.body).at("items").items().map(item => copy item.at(field).text())
}

fn page_after(page: Reply, path: Str) -> Reply {
  admin().get("{path}?after={page.text_at("next")}")
}

fn numbered(first: Int, last: Int) -> List<Text> {
  List.filled_by(last - first + 1, at => "hm{(first + at).zero_pad(3)}")
}

test "a rename between two pages has the reader start again, and no other write does" {
  set_time_limit(5m)
  with_server(() => {
    (w, r) = (add_person("w", [:writer]), add_reviewer("r"))
    for name in ["volts", "old"] {
      write_fragment(w, name, "Careful.", is_warning: true)
      approve(r, name, 1)
    }

    add_published(w, "meter", "volts")
    for name in numbered(0, 100) { add_published(w, name, "old") }
    revise(w, "old", "Very careful.")

    search = "/fragments/old/outdated"
    var first = admin().get(search)
    expect column(first, "manual") == numbered(0, 99)
    expect rename(w.client, "hm100", "ha").status() == 200
    expect error_of(page_after(first, search)) == "409 list_changed"

    first = admin().get(search)
    expect column(first, "manual") == ["ha"] + numbered(0, 98)
    expect rename(w.client, "hm000", "hz").status() == 200
    expect error_of(page_after(first, search)) == "409 list_changed"

    first = admin().get("/manuals?limit=2")
    expect column(first, "name") == ["ha", "hm001"]
    expect rename(w.client, "meter", "a").status() == 200
    expect error_of(page_after(first, "/manuals")) == "409 list_changed"

    first = admin().get(search)
    expect column(first, "manual") == ["ha"] + numbered(1, 99)
    expect rename(w.client, "ha", "ha").status() == 200
    add_published(w, "b", "volts")
    revise(w, "volts", "Set it to 9 V.")
    expect page_after(first, search).body
      == `{"items":[{"manual":"hz","publication":1,"revision":1,"is_superseded":false}]}`
  })
}
