import keys
import tasks
import server/scenarios
import ./team { write_fragment, add_person, admin, breaks_rule, revise, test_keys, with_server }

with scenarios
with Keys, keys.KeyChecks = test_keys()

test "a writer saves revisions, and the earlier ones stay as they were" {
  with_server(() => {
    (ann, bo) = (add_person("ann", [:writer]), add_person("bo", [:writer]))
    write_fragment(ann, "intro", "Hello.")
    revise(bo, "intro", `Hello. {{hot}}`)

    first = admin().get("/fragments/intro/revisions/1")
    expect first.text_at("text") == "Hello." and first.int_at("author_id") == ann.id
    current = admin().get("/fragments/intro")
    expect current.int_at("number") == 2 and current.int_at("author_id") == bo.id
    expect current.json_at("includes") == `["hot"]`

    expect admin().get("/fragments/intro/revisions").int_at("items.size") == 2
    listed = admin().get("/fragments")
    expect listed.int_at("items.size") == 1 and listed.int_at("items.0.number") == 2
    for path in ["other", "other/revisions", "intro/revisions/3"] {
      expect admin().get("/fragments/{path}").status() == 404
    }

    expect breaks_rule("revision_is_final", "update revision set text = 'Goodbye.'")
    expect breaks_rule("revision_is_kept", "delete from revision where number = 1")
  })
}

test "a bad revision is refused, and uses up no number" {
  with_server(() => {
    ann = add_person("ann", [:writer])
    write_fragment(ann, "intro", "Hello.")

    again = `{"name":"intro","is_warning":false,"text":"Hi."}`
    expect ann.client.post("/fragments", again).text_at("code") == "name_taken"
    expect ann.client.post("/fragments", again.replace("intro", "In tro")).status() == 400
    expect ann.client.post("/fragments/other/revisions", `{"text":"Hi."}`).status() == 404
    expect admin().post("/fragments/intro/revisions", `{"text":"Hi."}`).status() == 403
    for text in ["", `{{hot}`, `\u0000`, "x".repeat(max_revision_bytes + 1)] {
      expect ann.client.post("/fragments/intro/revisions", `{"text":"` + text + `"}`).status()
        == 400
    }

    expect admin().get("/fragments/intro").int_at("number") == 1
  })
}

test "a fragment can become a warning, and then stays one" {
  with_server(() => {
    ann = add_person("ann", [:writer])
    write_fragment(ann, "hot", "Warm.")
    path = "/fragments/hot/revisions"
    expect ann.client.post(path, `{"text":"Hot!","is_warning":true}`).json_at("is_warning")
      == "true"
    expect ann.client.post(path, `{"text":"Very hot!"}`).json_at("is_warning") == "true"
    unmarked = ann.client.post(path, `{"text":"Fine.","is_warning":false}`)
    expect unmarked.text_at("code") == "stays_a_warning"
  })
}

// One statement that adds a revision of "hot" and sets its `latest`, as a new route might.
fn revise_hot(number: Int, latest: Int, is_warning: Bool = true) -> sql.Statement {
  """
    with moved as (update fragment set latest = {latest} where name = 'hot')
    insert into revision (fragment, number, is_warning, author_id, includes, text)
    values ('hot', {number}, {is_warning}, 2, array[]::text[], 'Fine.')
    """
}

test "the database keeps a warning marked, and a fragment's `latest` its highest number" {
  with_server(() => {
    ann = add_person("ann", [:writer])
    write_fragment(ann, "hot", "Hot!", is_warning: true)
    revise(ann, "hot", "Hotter!")

    expect breaks_rule("warning_stays_marked", revise_hot(3, latest: 3, is_warning: false))
    expect breaks_rule("revision_follows_another", revise_hot(4, latest: 4, is_warning: false))
    expect breaks_rule("revision_follows_another", revise_hot(0, latest: 2))
    expect breaks_rule("latest_is_highest", revise_hot(3, latest: 2))
    expect breaks_rule("latest_is_highest", revise_hot(3, latest: 4))
    expect breaks_rule("latest_is_highest", "update fragment set latest = 1")
    expect breaks_rule("latest_is_highest", "insert into fragment values ('empty', 1)")
    expect admin().get("/fragments/hot").int_at("number") == 2

    expect team.refusal_of(revise_hot(3, latest: 3)) is none
    expect admin().get("/fragments/hot").text_at("text") == "Fine."
  })
}

test "the database keeps the current revision's mark, and not that of one that's turned down" {
  with_server(() => {
    ann = add_person("ann", [:writer])
    write_fragment(ann, "hot", "Hot!", is_warning: true)
    revise(ann, "hot", "Hotter!")

    team.withdraw(ann, "hot", 2)
    expect breaks_rule("warning_stays_marked", revise_hot(3, latest: 3, is_warning: false))
    team.withdraw(ann, "hot", 1)
    expect team.refusal_of(revise_hot(3, latest: 3, is_warning: false)) is none
  })
}

test "writers who save at once each get a number of their own" {
  with_server(() => {
    writers = ["ann", "bo", "cy"].map(name => add_person(name, [:writer]))
    write_fragment(writers[0], "intro", "Hello.")
    numbers = tasks.map_index(3, i => {
      writers[i].client.post("/fragments/intro/revisions", `{"text":"Hi."}`).int_at("number")
    })

    expect numbers.sorted() == [2, 3, 4]
  })
}

test "each fragment has revisions of its own" {
  with_server(() => {
    ann = add_person("ann", [:writer])
    counts = [("hot-2", 1), ("cold", 3), ("hot", 2)]
    for (name, count) in counts {
      write_fragment(ann, name, "{name} 1")
      for number in 2..=count { revise(ann, name, "{name} {number}") }
    }

    for (name, count) in counts {
      path = "/fragments/{name}/revisions"
      expect admin().get("/fragments/{name}").text_at("text") == "{name} {count}"
      expect admin().get(path).int_at("items.size") == count
      for number in 1..=count {
        expect admin().get("{path}/{number}").text_at("text") == "{name} {number}"
      }

      for absent in ["0", "{count + 1}", "0/approvals", "{count + 1}/approvals"] {
        expect admin().get("{path}/{absent}").status() == 404
      }
    }

    for absent in ["", "/revisions", "/revisions/1", "/revisions/1/approvals", "/outdated"] {
      expect admin().get("/fragments/ho{absent}").status() == 404
    }
  })
}

test "a revision is shown with its state, and a fragment as its current revision or else its last" {
  with_server(() => {
    (ann, rex) = (add_person("ann", [:writer]), team.add_reviewer("rex"))
    path = "/fragments/hot/revisions"
    for saved in [
      ann.client.post("/fragments", `{"name":"hot","is_warning":false,"text":"1"}`),
      ann.client.post(path, `{"text":"2"}`),
    ] {
      expect saved.text_at("state") == "pending" and saved.json_at("turned_down") == "null"
    }

    rejection = team.give(rex, :rejection, "hot", 2).body
    expect is_shown_as(1, "pending")
    withdrawal = team.give(ann, :withdrawal, "hot", 1).body
    expect is_shown_as(2, "rejected")
    revise(ann, "hot", "3")
    team.approve(rex, "hot", 3)
    team.approve(team.add_reviewer("sue"), "hot", 3)
    expect is_shown_as(3, "approved")
    revise(ann, "hot", "4")
    expect is_shown_as(4, "pending")

    listed = admin().get(path)
    expect listed.int_at("items.size") == 4 and not listed.contains("turned_down")
    records: List<Text> = [withdrawal, rejection, "null", "null"]
    for at, state in ["withdrawn", "rejected", "approved", "pending"] {
      shown = admin().get("{path}/{at + 1}")
      expect shown.text_at("text") == "{at + 1}" and shown.json_at("turned_down") == records[at]
      expect shown.text_at("state") == state and listed.text_at("items.{at}.state") == state
    }
  })
}

// Whether both reads of "hot", which is the only fragment, have this revision.
fn is_shown_as(number: Int, state: Str) -> Bool {
  listed = admin().get("/fragments")
  admin().get("/fragments/hot").body == admin().get("/fragments/hot/revisions/{number}").body
    and listed.int_at("items.size") == 1
    and listed.int_at("items.0.number") == number
    and listed.text_at("items.0.state") == state
}
