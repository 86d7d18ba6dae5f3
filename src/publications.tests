import keys
import server/scenarios { Reply, day, kill, move_clock, start }
import ./team {
  Person, add_manual, add_person, add_reviewer, admin, approve, authorize, breaks_rule, revise,
  test_keys, with_server, write_fragment,
}

with scenarios
with Keys, keys.KeyChecks = test_keys()

const publications: Str = "/manuals/kettle/publications"

// Sets up a manual that's ready to publish, with a warning two levels down. Returns its writer and
// its reviewer.
fn set_up_kettle() -> (Person, Person) {
  (ann, rex) = (add_person("ann", [:writer]), add_reviewer("rex"))
  write_fragment(ann, "body", `Kettle. {{steps}}`)
  write_fragment(ann, "steps", `Boil. {{hot}} Pour. {{hot}}`)
  write_fragment(ann, "hot", "Hot!", is_warning: true)
  for name in ["body", "steps", "hot"] { approve(rex, name, 1) }
  add_manual(ann, "kettle", "body")
  (ann, rex)
}

test "a publication reads the same, whatever happens afterward" {
  with_server(() => {
    (ann, rex) = set_up_kettle()
    expect ann.client.post(publications, "").status() == 403
    expect team.publish("kettle").int_at("number") == 1
    first = ann.client.get("{publications}/1")
    expect first.text_at("text") == "Kettle. Boil. Hot! Pour. Hot!"
    expect first.int_at("revisions.size") == 3 and first.int_at("published_by") == 1
    expect first.json_at("revisions.1")
      == `{"fragment":"hot","number":1,"is_warning":true,"author_id":2,"approved_by":3}`

    approve(add_reviewer("sue"), "hot", 1)
    revise(ann, "hot", "Scalding!")
    approve(rex, "hot", 2)
    expect team.publish("kettle").int_at("number") == 2
    team.set_roles(rex, [])
    kill()
    move_clock(day * 400)
    start([])

    expect ann.client.get("{publications}/1").body == first.body
    expect ann.client.get("{publications}/2/text").body == "Kettle. Boil. Scalding! Pour. Scalding!"
    expect ann.client.get(publications).int_at("items.size") == 2
    for path in ["3", "3/text"] {
      expect ann.client.get("{publications}/{path}").status() == 404
    }
  })
}

test "the database refuses to change a publication" {
  with_server(() => {
    (ann, rex) = set_up_kettle()
    expect team.publish("kettle").status() == 201
    write_fragment(ann, "extra", "More.")

    expect breaks_rule("used_revision_publication_id_fkey", "delete from publication")
    expect breaks_rule("publication_is_final", "update publication set text = ''")
    expect breaks_rule(
      "used_revision_is_final",
      "update used_revision set approved_by = approved_by",
    )
    expect breaks_rule("used_revision_is_kept", "delete from used_revision")
    expect breaks_rule(
      "used_revision_was_approved",
      "insert into used_revision values (1, 4, {rex.id})",
    )
    approve(rex, "extra", 1)
    expect breaks_rule("publication_is_whole", "insert into used_revision values (1, 4, {rex.id})")

    // This refusal doesn't name its rule, so it's compared with a table that has none.
    expect team.refusal_of("truncate publication cascade") is not none
    expect team.refusal_of("truncate authorized_period cascade") is none
  })
}

fn repeat_first_publication(manual: Str, number: Int) -> sql.Statement {
  """
    with added as (
      insert into publication (manual, number, published_by, revision_count, text)
      select {manual}, {number}, 1, revision_count, text from publication where id = 1 returning id
    )
    insert into used_revision
    select added.id, revision_id, approved_by from added, used_revision where publication_id = 1
    """
}

test "the database refuses a renamed manual's former name, and a gap or a repeat in its numbers" {
  with_server(() => {
    _ = set_up_kettle()
    expect team.publish("kettle").status() == 201
    expect team.refusal_of("update manual set name = 'urn'") is none
    expect breaks_rule("publication_number_is_unique", repeat_first_publication("urn", 1))
    for number in [0, 3] {
      expect breaks_rule("publication_follows_another", repeat_first_publication("urn", number))
    }

    expect breaks_rule("publication_has_present_name", repeat_first_publication("kettle", 2))
    expect team.refusal_of(repeat_first_publication("urn", 2)) is none
    expect team.publish("urn").int_at("number") == 3
  })
}

// One statement that publishes the kettle with these revisions, as a new route might. It credits
// each to its first approver. The revisions of body, steps and hot have the ids 1, 2 and 3.
fn publish_directly(revision_ids: List<Int>, days_ago: Int = 0) -> sql.Statement {
  """
    with added as (
      insert into publication (manual, number, published_by, published_at, revision_count, text)
      select 'kettle', count(*) + 1, 1, now() - {day * days_ago}, {revision_ids.size}, 'Text.'
      from publication where manual = 'kettle' returning id
    )
    insert into used_revision
    select added.id, revision_id, min(reviewer_id) from added, approval
    where revision_id = any({revision_ids}) group by added.id, revision_id
    """
}

test "the database refuses a warning whose approver isn't authorized on the day" {
  with_server(() => {
    (_, rex) = set_up_kettle()
    _ = add_reviewer("sue")  // Someone else's dates don't help.
    rule = "warning_approver_is_authorized"
    authorize(rex, "2027-03-02", "2027-03-02")
    move_clock(14h + 58m)
    expect breaks_rule(rule, publish_directly([1, 2, 3]))

    move_clock(2m)  // It's now just after midnight.
    expect team.refusal_of(publish_directly([1, 2, 3])) is none
    team.set_roles(rex, [:writer, :admin])
    expect breaks_rule(rule, publish_directly([1, 2, 3]))

    team.set_roles(rex, [:reviewer])
    move_clock(day)
    expect breaks_rule(rule, publish_directly([1, 2, 3]))
    expect breaks_rule("publication_is_dated_now", publish_directly([1, 2, 3], days_ago: 1))
    expect admin().get(publications).int_at("items.size") == 1
  })
}

// The chain f0 to f3 is the kettle's, and the root also includes f3 directly. Another manual's
// warning includes them all.
test "the database wants an authorized approver for just the fragments in a manual's warnings" {
  (marked, lapsed) = (each(0..=4), each(0..4))  // If it's 4, none is marked.
  with_server(() => {
    (ann, rex, sue) = (add_person("ann", [:writer]), add_reviewer("rex"), add_reviewer("sue"))
    for at, text in [`{{f1}} {{f3}}`, `{{f2}}`, `{{f3}}`, "50"] {
      write_fragment(ann, "f{at}", text, is_warning: at == marked)
      approve(if at == lapsed { rex } else { sue }, "f{at}", 1)
    }

    write_fragment(ann, "other", `{{f0}}`, is_warning: true)
    approve(sue, "other", 1)
    add_manual(ann, "iron", "other")
    expect team.publish("iron").status() == 201

    add_manual(ann, "kettle", "f0")
    authorize(rex, "2027-01-01", "2027-02-28")
    if marked <= lapsed {
      expect breaks_rule("warning_approver_is_authorized", publish_directly([1, 2, 3, 4]))
    } else {
      expect team.refusal_of(publish_directly([1, 2, 3, 4])) is none
    }
  })
}

test "the database refuses a publication that leaves out a fragment, or has an older revision" {
  with_server(() => {
    (ann, rex) = set_up_kettle()
    expect breaks_rule("publication_lists_inclusions", publish_directly([1, 2]))
    expect breaks_rule("publication_lists_inclusions", publish_directly([2, 3]))

    revise(ann, "hot", "Scalding!")
    approve(rex, "hot", 2)
    expect breaks_rule("publication_uses_latest", publish_directly([1, 2, 3]))
    expect breaks_rule("publication_uses_latest", publish_directly([1, 2, 3, 4]))
    expect team.refusal_of(publish_directly([1, 2, 4])) is none
  })
}

test "the database takes an earlier revision only once every later one is turned down" {
  with_server(() => {
    (ann, rex) = set_up_kettle()
    revise(ann, "hot", "Warm.")
    revise(ann, "hot", "Cold.")
    first = each(2, 3)
    team.reject(rex, "hot", first)
    expect breaks_rule("publication_uses_latest", publish_directly([1, 2, 3]))
    team.withdraw(ann, "hot", 5 - first)
    expect team.refusal_of(publish_directly([1, 2, 3])) is none
  })
}

test "a refusal names every offending fragment, and publishes nothing" {
  with_server(() => {
    (ann, _) = set_up_kettle()
    revise(ann, "hot", `Hot! {{steps}} {{typo}}`)
    refusal = team.publish("kettle")
    expect refusal.status() == 409 and refusal.text_at("code") == "unpublishable"
    expect refusal.json_at("problems")
      == `{"missing":["typo"],"circular":["hot","steps"],"unapproved":["hot"],"unauthorized_warnings":["hot"]}`
    expect admin().get(publications).int_at("items.size") == 0
  })
}

test "a warning needs an approver who is still authorized on the day" {
  with_server(() => {
    (_, rex) = set_up_kettle()
    authorize(rex, "2027-01-01", "2027-03-01")
    move_clock(14h + 58m)
    expect team.publish("kettle").status() == 201

    move_clock(2m)  // It's now just after midnight.
    expect team.publish("kettle").json_at("problems")
      == `{"missing":[],"circular":[],"unapproved":[],"unauthorized_warnings":["hot"]}`

    sue = add_reviewer("sue")
    approve(sue, "hot", 1)
    expect team.publish("kettle").status() == 201
    expect admin().get("{publications}/2").int_at("revisions.1.approved_by") == sue.id

    team.set_roles(sue, [:writer])
    expect team.publish("kettle").json_at("problems.unauthorized_warnings") == `["hot"]`
  })
}

// The names sort around each other and begin alike, so a lookup that's loose in either direction
// finds a neighbor's row, whichever was saved first.
test "each manual has publications of its own" {
  with_server(() => {
    (ann, rex) = (add_person("ann", [:writer]), add_reviewer("rex"))
    for name in ["iron", "kettle", "kettle-2", "kettle-3"] {
      write_fragment(ann, name, "{name}, edition 1")
      approve(rex, name, 1)
      add_manual(ann, name, name)
    }

    // The third manual is never published.
    editions = [
      ("kettle-3", 1),
      ("iron", 1),
      ("kettle", 1),
      ("kettle", 2),
      ("iron", 2),
      ("iron", 3),
    ]
    for (name, number) in editions {
      if number > 1 {
        revise(ann, name, "{name}, edition {number}")
        approve(rex, name, number)
      }

      expect team.publish(name).int_at("number") == number
    }

    for (name, count) in [("iron", 3), ("kettle", 2), ("kettle-2", 0), ("kettle-3", 1)] {
      path = "/manuals/{name}/publications"
      listed = admin().get(path)
      expect listed.int_at("items.size") == count
      for number in 1..=count {
        expect listed.text_at("items.{number - 1}.manual") == name
        expect listed.int_at("items.{number - 1}.number") == number

        text = "{name}, edition {number}"
        expect admin().get("{path}/{number}/text").body == text
        shown = admin().get("{path}/{number}")
        expect shown.text_at("text") == text and shown.int_at("revisions.size") == 1
        expect shown.text_at("revisions.0.fragment") == name
        expect shown.int_at("revisions.0.number") == number
      }

      for absent in ["0", "0/text", "{count + 1}", "{count + 1}/text"] {
        expect admin().get("{path}/{absent}").status() == 404
      }
    }

    for absent in ["", "/1", "/1/text"] {
      expect admin().get("/manuals/kett/publications{absent}").status() == 404
    }
  })
}
