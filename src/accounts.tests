import keys
import server/scenarios { anonymous }
import ./team { admin, test_keys, with_server, with_token }

with scenarios
with Keys, keys.KeyChecks = test_keys()

test "the administrator adds accounts, each with a name of its own" {
  with_server(() => {
    ann = `{"name":"ann","roles":["writer","reviewer"]}`
    expect anonymous().post("/accounts", ann).status() == 401
    expect with_token("eve", "a guess at the admin's token").post("/accounts", ann).status() == 401

    added = admin().post("/accounts", ann)
    expect added.status() == 201
    expect added.body == `{"id":2,"name":"ann","roles":["writer","reviewer"]}`
    expect admin().post("/accounts", ann).text_at("code") == "name_taken"
    expect admin().post("/accounts", `{"name":"bo","roles":["owner"]}`).status() == 400
  })
}
