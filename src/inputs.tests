// A request that says something which its route doesn't take is refused, and changes nothing.
import keys
import server/scenarios { anonymous }
import ./team {
  add_manual, add_person, add_reviewer, admin, revise, test_keys, with_server, write_fragment,
}

with scenarios
with Keys, keys.KeyChecks = test_keys()

const publications: Str = "/manuals/meter/publications"

test "a no doesn't approve, and a dry run doesn't publish" {
  with_server(() => {
    (w, r) = (add_person("w", [:writer]), add_reviewer("r"))
    write_fragment(w, "volts", "Set it to 900 V.", is_warning: true)
    add_manual(w, "meter", "volts")
    for body in [`{"approved": false, "reason": "wrong figure"}`, "no"] {
      expect r.client.post("/fragments/volts/revisions/1/approvals", body).status() == 400
    }

    expect r.client.get("/fragments/volts").text_at("state") == "pending"
    team.reject(r, "volts", 1)

    revise(w, "volts", "Set it to 90 V.")
    second = "/fragments/volts/revisions/2"
    expect w.client.post("{second}/withdrawal", `{"reason": "oops"}`).status() == 400
    expect r.client.post("{second}/approvals", `{}`).status() == 201

    for (client, status) in [(anonymous(), 401), (w.client, 403), (admin(), 400)] {
      expect client.post(publications, `{"dry_run": true}`).status() == status
    }

    expect admin().get(publications).json_at("items") == "[]"
    expect admin().post(publications, "").int_at("number") == 1

    for method in ["POST", "DELETE"] {
      request = admin().new_request(method, "/accounts/{w.id}/token", `{"from": "2099-01-01"}`)
      expect request.send().status() == 400
    }

    expect w.client.get("/manuals").status() == 200
  })
}
