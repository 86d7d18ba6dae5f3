import keys
import server/scenarios
import server/test_db
import ./team {
  add_manual, add_person, add_reviewer, admin, approve, revise, test_keys, with_server,
  write_fragment,
}

with scenarios
with Keys, keys.KeyChecks = test_keys()

fn problems() -> Text { admin().get("/manuals/kettle/problems").body }

test "a manual's problems are those of the latest revisions that its root leads to" {
  with_server(() => {
    (ann, rex) = (add_person("ann", [:writer]), add_reviewer("rex"))
    write_fragment(ann, "body", `{{steps}}`)
    write_fragment(ann, "steps", `{{hot}} {{body}} {{typo}}`)
    write_fragment(ann, "hot", "Hot!", is_warning: true)
    write_fragment(ann, "unused", `{{unused}}`)
    add_manual(ann, "kettle", "body")
    approve(rex, "body", 1)
    approve(rex, "steps", 1)
    expect problems()
      == `{"missing":["typo"],"circular":["body","steps"],"unapproved":["hot"],"unauthorized_warnings":["hot"]}`

    revise(ann, "steps", "Fill it.")
    expect problems()
      == `{"missing":[],"circular":[],"unapproved":["steps"],"unauthorized_warnings":[]}`
  })
}

fn parts_within(limits: Limits) -> Int {
  with db.Pool = db.new_pool(), db.Db = test_db.of_scene() {
    db.snapshot(tx => load(edit tx, "a", limits)).parts.size
  }
}

test "a manual that's over a limit is refused, and never cut short" {
  with_server(() => {
    ann = add_person("ann", [:writer])
    write_fragment(ann, "a", `{{b}}{{b}}`)
    write_fragment(ann, "b", `{{c}}`)
    write_fragment(ann, "c", "é")
    expect parts_within(Limits { fragments: 3, bytes: 17 }) == 3
    expect parts_within(Limits { fragments: 2, bytes: 17 }) fails error.Error { status: 409, .. }
    expect parts_within(Limits { fragments: 3, bytes: 16 }) fails error.Error { status: 409, .. }
  })
}
