import keys
import server/scenarios
import ./team { add_person, admin, test_keys, with_server, write_fragment }

with scenarios
with Keys, keys.KeyChecks = test_keys()

test "a writer adds a manual, whose root is a fragment that exists" {
  with_server(() => {
    ann = add_person("ann", [:writer])
    kettle = `{"name":"kettle","root":"body"}`
    expect ann.client.post("/manuals", kettle).text_at("code") == "missing_root"

    write_fragment(ann, "body", "Fill it.")
    expect admin().post("/manuals", kettle).status() == 403
    expect ann.client.post("/manuals", kettle).status() == 201
    expect ann.client.post("/manuals", kettle).text_at("code") == "name_taken"

    expect admin().get("/manuals").json_at("items") == `[{"id":1,"name":"kettle","root":"body"}]`
    expect admin().get("/manuals/kettle").text_at("root") == "body"
    expect admin().get("/manuals/toaster").status() == 404
  })
}
