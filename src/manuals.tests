import keys
import server/scenarios
import ./team { add_person, admin, breaks_rule, error_of, test_keys, with_server, write_fragment }

with scenarios
with Keys, keys.KeyChecks = test_keys()

test "a writer adds a manual, whose root is a fragment that exists" {
  with_server(() => {
    ann = add_person("ann", [:writer])
    kettle = `{"name":"kettle","root":"body"}`
    expect ann.client.post("/manuals", kettle).text_at("code") == "missing_root"

    write_fragment(ann, "body", "Fill it.")
    expect admin().post("/manuals", kettle).status() == 403
    expect ann.client.post("/manuals", kettle).status() == 201
    expect ann.client.post("/manuals", kettle).text_at("code") == "name_taken"

    expect admin().get("/manuals").json_at("items") == `[{"id":1,"name":"kettle","root":"body"}]`
    expect admin().get("/manuals/kettle").text_at("root") == "body"
    expect admin().get("/manuals/toaster").status() == 404
  })
}

test "the database keeps each name for the manual that first had it" {
  with_server(() => {
    ann = add_person("ann", [:writer])
    write_fragment(ann, "body", "Fill it.")
    for name in ["kettle", "pot"] { team.add_manual(ann, name, "body") }
    expect team.refusal_of("update manual set name = 'urn' where name = 'kettle'") is none

    again = ann.client.post("/manuals", `{"name":"kettle","root":"body"}`)
    expect error_of(again) == "409 name_taken"
    rule = "manual_owns_its_name"
    expect breaks_rule(rule, "insert into manual (name, root) values ('kettle', 'body')")
    expect breaks_rule(rule, "update manual set name = 'kettle' where name = 'pot'")
    expect breaks_rule("manual_name_is_kept", "delete from manual_name where name = 'kettle'")
    expect breaks_rule(
      "manual_name_is_final",
      "update manual_name set manual_id = 2 where name = 'kettle'",
    )
    expect team.refusal_of("update manual set name = 'kettle' where name = 'urn'") is none
  })
}
