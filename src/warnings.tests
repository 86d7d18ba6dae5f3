// All that a warning includes is part of it. Here that's a voltage, two levels down.
import json
import keys
import sql
import server/scenarios { Reply }
import server/test_db
import ./database
import ./main
import ./team {
  Person, add_manual, add_person, add_reviewer, admin, approve, authorize, outdated, publish,
  revise, test_keys, with_server, write_fragment,
}

with scenarios
with Keys, keys.KeyChecks = test_keys()

fn text_of(manual: Str, number: Int) -> Text {
  admin().get("/manuals/{manual}/publications/{number}/text").body
}

// Publishes the drill, which has the voltage in a warning, and the label, which has it in ordinary
// text. Returns the writer and two reviewers, the first of whom approved everything.
fn set_up() -> (Person, Person, Person) {
  (w, r1, r2) = (add_person("w", [:writer]), add_reviewer("r1"), add_reviewer("r2"))
  for (name, text) in [
    ("volts", "50"),
    ("limit", `{{volts}} V`),
    ("shock", `Never exceed {{limit}}.`),
    ("body", `Plug in. {{shock}}`),
    ("sheet", `Rated {{limit}}.`),
  ] {
    write_fragment(w, name, text, is_warning: name == "shock")
    approve(r1, name, 1)
  }

  for (manual, root) in [("drill", "body"), ("label", "sheet")] {
    add_manual(w, manual, root)
    expect publish(manual).int_at("number") == 1
  }

  (w, r1, r2)
}

test "asking about a warning finds the manuals that have an older figure in it" {
  with_server(() => {
    (w, _, _) = set_up()
    expect text_of("drill", 1) == "Plug in. Never exceed 50 V."
    expect outdated("shock").is_empty()

    revise(w, "volts", "500")
    expect admin().get("/fragments/shock/outdated").json_at("items")
      == `[{"manual":"drill","publication":1,"revision":1,"is_superseded":false}]`
    expect outdated("volts") == ["drill/1:1", "label/1:1"]
    expect outdated("limit").is_empty() and outdated("body").is_empty()
  })
}

// A manual's problems, when none of its fragments is circular.
fn problems(unauthorized: [Str], unapproved: [Str] = [], missing: [Str] = []) -> Text {
  json.object()
    .put("missing", missing)
    .put("circular", List<Text>())
    .put("unapproved", unapproved)
    .put("unauthorized_warnings", unauthorized)
    .finish()
}

// The same problems have to be shown beforehand, and in the refusal.
fn is_refused(manual: Str, expected: Str) -> Bool {
  (shown, refusal) = (admin().get("/manuals/{manual}/problems"), publish(manual))
  refusal.status() == 409
    and refusal.text_at("code") == "unpublishable"
    and refusal.json_at("problems") == expected
    and shown.body == expected
}

fn end_dates_yesterday(reviewer: Person) { authorize(reviewer, "2027-01-01", "2027-02-28") }

test "a figure in a warning isn't published once its only approver is no longer authorized" {
  with_server(() => {
    (w, _, r2) = set_up()
    revise(w, "volts", "500")
    approve(r2, "volts", 2)
    end_dates_yesterday(r2)
    expect is_refused("drill", problems(unauthorized: ["volts"]))
    expect publish("label").int_at("number") == 2 and text_of("label", 2) == "Rated 500 V."
  })
}

// The last of a publication's revisions, which in these manuals is that of volts.
fn last_revision(manual: Str, number: Int) -> Text {
  shown = admin().get("/manuals/{manual}/publications/{number}")
  shown.json_at("revisions.{shown.int_at("revisions.size") - 1}")
}

fn volts_2(author_id: Int, approved_by: Int) -> Text {
  `{"fragment":"volts","number":2,"is_warning":false,`
    + "\"author_id\":{author_id},\"approved_by\":{approved_by}}"
}

test "a voltage changes, is approved again, and is then replaced by a rating" {
  with_server(() => {
    (w, r1, r2) = set_up()
    first = admin().get("/manuals/drill/publications/1").body
    revise(w, "volts", "500")
    expect is_refused("drill", problems(unauthorized: ["volts"], unapproved: ["volts"]))
    expect is_refused("label", problems(unauthorized: [], unapproved: ["volts"]))

    // A lapsed approval does only for the manual that has the voltage outside any warning.
    approve(r2, "volts", 2)
    end_dates_yesterday(r2)
    expect is_refused("drill", problems(unauthorized: ["volts"]))
    expect publish("label").int_at("number") == 2
    expect last_revision("label", 2) == volts_2(w.id, approved_by: r2.id)

    write_fragment(w, "both", `{{sheet}} {{shock}}`)
    approve(r1, "both", 1)
    add_manual(w, "kit", "both")
    expect is_refused("kit", problems(unauthorized: ["volts"]))

    // The warning itself needs no new revision or approval.
    approve(r1, "volts", 2)
    expect publish("drill").int_at("number") == 2
    expect text_of("drill", 2) == "Plug in. Never exceed 500 V."
    expect last_revision("drill", 2) == volts_2(w.id, approved_by: r1.id)
    expect outdated("shock").is_empty()
    expect outdated("shock", "include_superseded=true") == ["drill/1:1 superseded"]
    expect admin().get("/manuals/drill/publications/1").body == first

    // The text around a warning is no part of it.
    revise(w, "body", `Unplug. {{shock}}`)
    approve(r1, "body", 2)
    expect outdated("shock").is_empty()

    revise(w, "limit", `{{rating}}`)
    expect outdated("shock") == ["drill/2:1"]
    expect is_refused("drill", problems(unauthorized: ["limit"], unapproved: ["limit"], missing: [
      "rating",
    ]))

    // Nor is what it no longer includes.
    write_fragment(w, "rating", "48 V")
    approve(r1, "rating", 1)
    approve(r1, "limit", 2)
    expect publish("drill").int_at("number") == 3
    expect text_of("drill", 3) == "Unplug. Never exceed 48 V."
    revise(w, "volts", "60")
    expect outdated("shock").is_empty()
  })
}

// The migrations before check_whole_warnings allowed this publication, though the approver of its
// voltage, account 4, isn't authorized.
const earlier_migrations = 22
const earlier_rows: Sql = """
  do $$ begin
    insert into account (name, roles) values ('w', array['writer']), ('r1', array['reviewer']),
      ('r2', array['reviewer']);
    insert into authorized_period (reviewer_id, first_day, last_day)
      values (3, '2027-01-01', '2027-12-31');
    insert into fragment values ('shock', 1), ('volts', 2);
    insert into revision (fragment, number, is_warning, author_id, includes, text) values
      ('shock', 1, true, 2, array['volts'], 'Never exceed \{\{volts}} V.'),
      ('volts', 1, false, 2, array[]::text[], '50'),
      ('volts', 2, false, 2, array[]::text[], '500');
    insert into approval (revision_id, reviewer_id) values (1, 3), (3, 4);
    insert into manual (name, root) values ('drill', 'shock');
    insert into publication (manual, number, published_by, revision_count, text)
      values ('drill', 1, 1, 2, 'Never exceed 500 V.');
    insert into used_revision values (1, 1, 3), (1, 3, 4);
  end $$
  """

test "an earlier publication keeps its text and its credits, and is found when its figure changes" {
  steps = database.Migrations.steps[..earlier_migrations]
  test_db.run(main.main, steps, inserts: [earlier_rows], () => {
    expect text_of("drill", 1) == "Never exceed 500 V."
    expect last_revision("drill", 1) == volts_2(2, approved_by: 4)
    expect is_refused("drill", problems(unauthorized: ["volts"]))
    expect outdated("shock").is_empty()

    revise(add_person("ann", [:writer]), "volts", "50")
    expect outdated("shock") == ["drill/1:1"]
  })
}

test "an earlier database opens with nothing turned down, and its revisions can be" {
  steps = database.Migrations.steps[..earlier_migrations]
  test_db.run(main.main, steps, inserts: [earlier_rows], () => {
    listed = admin().get("/fragments/volts/revisions")
    expect listed.text_at("items.0.state") == "pending"
    expect listed.text_at("items.1.state") == "approved"

    rex = add_reviewer("rex")
    team.reject(rex, "volts", 1)
    expect team.queue_of(rex) == ["volts/2 renewal!"]
  })
}

test "an earlier database's manual can be renamed, and keeps its name and its publications" {
  steps = database.Migrations.steps[..earlier_migrations]
  test_db.run(main.main, steps, inserts: [earlier_rows], () => {
    (ann, first) = (add_person("ann", [:writer]), admin().get("/manuals/drill/publications/1"))
    expect first.text_at("manual") == "drill"
    expect team.rename(ann.client, "drill", "driver").int_at("id") == 1
    for name in ["drill", "driver"] {
      expect admin().get("/manuals/{name}/publications/1").body == first.body
    }

    again = ann.client.post("/manuals", `{"name":"drill","root":"shock"}`)
    expect team.error_of(again) == "409 name_taken"
    revise(ann, "volts", "50")
    expect outdated("shock") == ["driver/1:1"]
    approve(add_reviewer("rex"), "volts", 3)
    expect publish("driver").int_at("number") == 2
    expect outdated("shock").is_empty()
    expect team.breaks_rule("publication_is_final", "update publication set manual = 'driver'")
  })
}
