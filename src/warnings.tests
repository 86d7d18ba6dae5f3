// All that a warning includes is part of it. Here that's a voltage, two levels down.
import keys
import server/scenarios
import ./team {
  Person, add_manual, add_person, add_reviewer, admin, approve, authorize, is_refused,
  last_revision, outdated, problems_json, publish, published_text, revise, test_keys, with_server,
  write_fragment,
}

with scenarios
with Keys, keys.KeyChecks = test_keys()

// Publishes the drill, which has the voltage in a warning, and the label, which has it in ordinary
// text. Returns the writer and two reviewers, the first of whom approved everything.
fn set_up() -> (Person, Person, Person) {
  (w, r1, r2) = (add_person("w", [:writer]), add_reviewer("r1"), add_reviewer("r2"))
  for (name, text) in [
    ("volts", "50"),
    ("limit", `{{volts}} V`),
    ("shock", `Never exceed {{limit}}.`),
    ("body", `Plug in. {{shock}}`),
    ("sheet", `Rated {{limit}}.`),
  ] {
    write_fragment(w, name, text, is_warning: name == "shock")
    approve(r1, name, 1)
  }

  for (manual, root) in [("drill", "body"), ("label", "sheet")] {
    add_manual(w, manual, root)
    expect publish(manual).int_at("number") == 1
  }

  (w, r1, r2)
}

test "asking about a warning finds the manuals that have an older figure in it" {
  with_server(() => {
    (w, _, _) = set_up()
    expect published_text("drill", 1) == "Plug in. Never exceed 50 V."
    expect outdated("shock").is_empty()

    revise(w, "volts", "500")
    expect admin().get("/fragments/shock/outdated").json_at("items")
      == `[{"manual":"drill","publication":1,"revision":1,"is_superseded":false}]`
    expect outdated("volts") == ["drill/1:1", "label/1:1"]
    expect outdated("limit").is_empty() and outdated("body").is_empty()
  })
}

fn end_dates_yesterday(reviewer: Person) { authorize(reviewer, "2027-01-01", "2027-02-28") }

test "a figure in a warning isn't published once its only approver is no longer authorized" {
  with_server(() => {
    (w, _, r2) = set_up()
    revise(w, "volts", "500")
    approve(r2, "volts", 2)
    end_dates_yesterday(r2)
    expect is_refused("drill", problems_json(unauthorized: ["volts"]))
    expect publish("label").int_at("number") == 2 and published_text("label", 2) == "Rated 500 V."
  })
}

fn volts_2(author_id: Int, approved_by: Int) -> Text {
  `{"fragment":"volts","number":2,"is_warning":false,`
    + "\"author_id\":{author_id},\"approved_by\":{approved_by}}"
}

test "a voltage changes, is approved again, and is then replaced by a rating" {
  with_server(() => {
    (w, r1, r2) = set_up()
    first = admin().get("/manuals/drill/publications/1").body
    revise(w, "volts", "500")
    expect is_refused("drill", problems_json(unauthorized: ["volts"], unapproved: ["volts"]))
    expect is_refused("label", problems_json(unauthorized: [], unapproved: ["volts"]))

    // A lapsed approval does only for the manual that has the voltage outside any warning.
    approve(r2, "volts", 2)
    end_dates_yesterday(r2)
    expect is_refused("drill", problems_json(unauthorized: ["volts"]))
    expect publish("label").int_at("number") == 2
    expect last_revision("label", 2) == volts_2(w.id, approved_by: r2.id)

    write_fragment(w, "both", `{{sheet}} {{shock}}`)
    approve(r1, "both", 1)
    add_manual(w, "kit", "both")
    expect is_refused("kit", problems_json(unauthorized: ["volts"]))

    // The warning itself needs no new revision or approval.
    approve(r1, "volts", 2)
    expect publish("drill").int_at("number") == 2
    expect published_text("drill", 2) == "Plug in. Never exceed 500 V."
    expect last_revision("drill", 2) == volts_2(w.id, approved_by: r1.id)
    expect outdated("shock").is_empty()
    expect outdated("shock", "include_superseded=true") == ["drill/1:1 superseded"]
    expect admin().get("/manuals/drill/publications/1").body == first

    // The text around a warning is no part of it.
    revise(w, "body", `Unplug. {{shock}}`)
    approve(r1, "body", 2)
    expect outdated("shock").is_empty()

    revise(w, "limit", `{{rating}}`)
    expect outdated("shock") == ["drill/2:1"]
    expect is_refused(
      "drill",
      problems_json(unauthorized: ["limit"], unapproved: ["limit"], missing: ["rating"]),
    )

    // Nor is what it no longer includes.
    write_fragment(w, "rating", "48 V")
    approve(r1, "rating", 1)
    approve(r1, "limit", 2)
    expect publish("drill").int_at("number") == 3
    expect published_text("drill", 3) == "Unplug. Never exceed 48 V."
    revise(w, "volts", "60")
    expect outdated("shock").is_empty()
  })
}
