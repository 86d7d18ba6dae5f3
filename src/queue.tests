import keys
import server/scenarios { anonymous }
import ./team {
  add_person, add_reviewer, admin, approve, revise, test_keys, with_server, write_fragment,
}

with scenarios
with Keys, keys.KeyChecks = test_keys()

test "any account may page through the queue, in the order of saving, past loops and missing fragments" {
  with_server(() => {
    (ann, rex, reader) = (add_person("ann", [:writer]), add_reviewer("rex"), add_person("bo", []))
    write_fragment(ann, "a", "Cold.")
    write_fragment(ann, "d", `{{a}} {{typo}}`, is_warning: true)
    write_fragment(ann, "b", `{{b}} {{d}}`)
    write_fragment(ann, "c", `{{d}}`)
    revise(ann, "a", `{{c}}`)
    approve(rex, "c", 1)
    team.set_roles(rex, [])

    expect team.queue_of(reader, "limit=1")
      == ["d/1 approval!", "b/1 approval", "c/1 renewal!", "a/2 approval!"]
    expect team.queue_of(reader, "for_me=true").is_empty()

    saved_at = admin().get("/fragments/d").json_at("saved_at")
    expect admin().get("/review-queue").json_at("items.0")
      == `{"fragment":"d","number":1,"author_id":2,"saved_at":`
        + saved_at
        + `,"in_warning":true,"need":"approval"}`
    expect anonymous().get("/review-queue").status() == 401
    for query in ["for_me=maybe", "after=x", "for_me=true&after=x"] {
      expect admin().get("/review-queue?{query}").status() == 400
    }
  })
}
