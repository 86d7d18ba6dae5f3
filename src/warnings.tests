// All that a warning includes is part of it. Here that's a voltage, two levels down.
import json
import keys
import server/scenarios { Reply }
import ./team {
  Person, add_manual, add_person, add_reviewer, admin, approve, authorize, revise, test_keys,
  with_server, write_fragment,
}

with scenarios
with Keys, keys.KeyChecks = test_keys()

fn publish(manual: Str) -> Reply { admin().post("/manuals/{manual}/publications", "") }

fn text_of(manual: Str, number: Int) -> Text {
  admin().get("/manuals/{manual}/publications/{number}/text").body
}

// Each is "manual/publication:revision", and then whether it's superseded.
fn search(name: Str, query: Str = "") -> List<Text> {
  found = admin().get("/fragments/{name}/outdated?{query}")
  List.filled_by(found.int_at("items.size"), at => {
    item = "items.{at}"
    "{found.text_at("{item}.manual")}/{found.int_at("{item}.publication")}"
      + ":{found.int_at("{item}.revision")} {found.json_at("{item}.is_superseded")}"
  })
}

// Publishes the drill, which has the voltage in a warning, and the label, which has it in ordinary
// text. Returns the writer and two reviewers, the first of whom approved everything.
fn set_up() -> (Person, Person, Person) {
  (w, r1, r2) = (add_person("w", [:writer]), add_reviewer("r1"), add_reviewer("r2"))
  for (name, text) in [
    ("volts", "50"),
    ("limit", `{{volts}} V`),
    ("shock", `Never exceed {{limit}}.`),
    ("body", `Plug in. {{shock}}`),
    ("sheet", `Rated {{limit}}.`),
  ] {
    write_fragment(w, name, text, is_warning: name == "shock")
    approve(r1, name, 1)
  }

  for (manual, root) in [("drill", "body"), ("label", "sheet")] {
    add_manual(w, manual, root)
    expect publish(manual).int_at("number") == 1
  }

  (w, r1, r2)
}

test "asking about a warning finds the manuals that have an older figure in it" {
  with_server(() => {
    (w, _, _) = set_up()
    expect text_of("drill", 1) == "Plug in. Never exceed 50 V."
    expect search("shock").is_empty()

    revise(w, "volts", "500")
    expect admin().get("/fragments/shock/outdated").json_at("items")
      == `[{"manual":"drill","publication":1,"revision":1,"is_superseded":false}]`
    expect search("volts") == ["drill/1:1 false", "label/1:1 false"]
    expect search("limit").is_empty() and search("body").is_empty()
  })
}

// A manual's problems, when none of its fragments is circular.
fn problems(unauthorized: [Str], unapproved: [Str] = [], missing: [Str] = []) -> Text {
  json.object()
    .put("missing", missing)
    .put("circular", List<Text>())
    .put("unapproved", unapproved)
    .put("unauthorized_warnings", unauthorized)
    .finish()
}

// The same problems have to be shown beforehand, and in the refusal.
fn is_refused(manual: Str, expected: Str) -> Bool {
  (shown, refusal) = (admin().get("/manuals/{manual}/problems"), publish(manual))
  refusal.status() == 409
    and refusal.text_at("code") == "unpublishable"
    and refusal.json_at("problems") == expected
    and shown.body == expected
}

fn end_dates_yesterday(reviewer: Person) { authorize(reviewer, "2027-01-01", "2027-02-28") }

test "a figure in a warning isn't published once its only approver is no longer authorized" {
  with_server(() => {
    (w, _, r2) = set_up()
    revise(w, "volts", "500")
    approve(r2, "volts", 2)
    end_dates_yesterday(r2)
    expect is_refused("drill", problems(unauthorized: ["volts"]))
    expect publish("label").int_at("number") == 2 and text_of("label", 2) == "Rated 500 V."
  })
}
