import keys
import server/scenarios { anonymous }
import server/two_worlds
import ./team { add_person, admin, error_of, publish, test_keys, with_server, with_token }

with scenarios
with Keys, keys.KeyChecks = test_keys()

test "the administrator adds accounts, each with a name of its own" {
  with_server(() => {
    ann = `{"name":"ann","roles":["writer","reviewer"]}`
    expect anonymous().post("/accounts", ann).status() == 401
    expect with_token("eve", "a guess at the admin's token").post("/accounts", ann).status() == 401

    added = admin().post("/accounts", ann)
    expect added.status() == 201
    expect added.body == `{"id":2,"name":"ann","roles":["writer","reviewer"]}`
    expect admin().post("/accounts", ann).text_at("code") == "name_taken"
    expect admin().post("/accounts", `{"name":"bo","roles":["owner"]}`).status() == 400
  })
}

test "a token works until it's replaced or revoked" {
  with_server(() => {
    (al, ann, bo) = (add_person("al", []), add_person("ann", []), add_person("bo", []))
    expect ann.client.get("/accounts").text_at("items.2.name") == "ann"

    renewed = with_token("ann", admin().post("/accounts/{ann.id}/token", "").text_at("token"))
    expect ann.client.get("/accounts").status() == 401
    expect renewed.get("/accounts").status() == 200

    expect admin().delete("/accounts/{ann.id}/token").status() == 204
    expect renewed.get("/accounts").status() == 401
    for other in [al, bo] { expect other.client.get("/accounts").status() == 200 }
    expect admin().post("/accounts/99/token", "").status() == 404
  })
}

// Whoever learned someone's token could approve their own work in that person's name.
test "no reply to anyone else depends on a person's token" {
  set_time_limit(5m)
  two_worlds.run(with_server, worlds => {
    (ann, bo) = (add_person("ann", [:writer, :reviewer]), add_person("bo", [:writer, :reviewer]))
    for person in [ann, bo] { team.authorize(person, "2027-01-01", "2027-12-31") }
    team.write_fragment(ann, "hot", "Hot!", is_warning: true)
    team.approve(bo, "hot", 1)
    team.revise(ann, "hot", "Cold!")
    team.reject(bo, "hot", 2)
    team.add_manual(ann, "kettle", "hot")
    expect publish("kettle").status() == 201

    _ = worlds.secretly(
      owner: ann.client,
      outsiders: [bo.client, anonymous()],
      () => admin().post("/accounts/{ann.id}/token", ""),
    )
  })
}

test "a role counts from when it's given until it's taken away" {
  with_server(() => {
    ann = add_person("ann", [:writer, :reviewer])
    expect ann.client.put("/accounts/{ann.id}/roles", `{"roles":["admin"]}`).status() == 403

    team.set_roles(ann, [:admin])
    expect ann.client.post("/accounts", `{"name":"bo","roles":[]}`).status() == 201

    team.set_roles(ann, [])
    expect ann.client.post("/accounts", `{"name":"cy","roles":[]}`).text_at("code") == "wrong_role"
  })
}

test "the first administrator can't be changed" {
  with_server(() => {
    expect admin().put("/accounts/1/roles", `{"roles":["writer"]}`).text_at("code") == "first_admin"
    expect admin().post("/accounts/1/token", "").text_at("code") == "first_admin"
    expect admin().delete("/accounts/1/token").text_at("code") == "first_admin"
  })
}

test "an administrator can replace their own token, and give up their own role" {
  with_server(() => {
    a = add_person("a", [:admin])
    issued = a.client.post("/accounts/{a.id}/token", "")
    expect issued.status() == 201
    expect a.client.get("/accounts").status() == 401

    renewed = with_token("a", issued.text_at("token"))
    expect renewed.put("/accounts/{a.id}/roles", `{"roles":["writer"]}`).status() == 200
    expect error_of(renewed.post("/accounts", `{"name":"bo","roles":[]}`)) == "403 wrong_role"
  })
}

test "an account's name has 1 to 100 characters, and no role is listed twice" {
  with_server(() => {
    _ = add_person("é".repeat(100), [])
    for name in ["é".repeat(101), "", `a\u0000b`] {
      expect admin().post("/accounts", `{"roles":[],"name":"` + name + `"}`).status() == 400
    }

    expect admin().post("/accounts", `{"name":"bo","roles":["writer","writer"]}`).status() == 400
  })
}
