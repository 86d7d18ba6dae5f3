// Tests of the whole service: who may call what, and faults.
import server/access_test { Customer }
import server/scenarios
import server/test_db
import ./team {
  add_manual, add_person, add_ready_manual, add_reviewer, admin, approve, revise, test_keys,
  with_server, write_fragment,
}

with scenarios
with Keys, KeyChecks = test_keys()

fn set_up_team(name: Str) -> Customer {
  boss = add_person("{name} boss", [:admin])
  writer = add_person("{name} writer", [:writer])
  reviewer = add_reviewer("{name} reviewer")
  reader = add_person("{name} reader", [])
  add_ready_manual(name, writer, reviewer)
  for _ in 0..2 {
    expect boss.client.post("/manuals/{name}/publications", "").status() == 201
  }

  revise(writer, name, "Hotter, says {name}.")
  for approver in [reviewer, add_reviewer("{name} colleague")] { approve(approver, name, 2) }
  for list in ["outdated?include_superseded=true&", "revisions/2/approvals?"] {
    first_page = "/fragments/{name}/{list}limit=1"
    next = reader.client.get(first_page).text_at("next")
    expect reader.client.get("{first_page}&after={next}").status() == 200
  }

  // The access test mustn't make the manual unpublishable, so it's shown another fragment to
  // revise.
  write_fragment(writer, "{name}-spare", "Spare, says {name}.")
  body = `{"text":"Spare.","is_warning":false}`
  expect writer.client.post("/fragments/{name}-spare/revisions", body).status() == 201

  // For the same reason, it's shown another manual to rename.
  add_manual(writer, "{name}-old", name)
  expect team.rename(writer.client, "{name}-old", "{name}-new").status() == 200

  write_fragment(writer, "{name}-pending", "Pending, says {name}.")
  queued = reader.client.get("/review-queue?limit=1").text_at("next")
  expect reader.client.get("/review-queue?limit=1&after={queued}").status() == 200

  admins_only = "POST PUT DELETE /accounts/*"
  Customer {
    people: [boss.client, writer.client, reviewer.client, reader.client],
    refused: [
      (reader.client, "POST PUT DELETE /*"),
      (writer.client, admins_only),
      (reviewer.client, admins_only),
    ],
    never_changes: [
      ([reviewer.client, reader.client], "select * from revision"),
      ([reviewer.client, reader.client], "select * from fragment"),
      ([reviewer.client, reader.client], "select * from manual"),
      ([reviewer.client, reader.client], "select * from manual_name"),
      ([writer.client, reader.client], "select * from approval"),
      ([writer.client, reviewer.client, reader.client], "select * from publication"),
      ([writer.client, reviewer.client, reader.client], "select account::text from account"),
      ([writer.client, reviewer.client, reader.client], "select p::text from authorized_period p"),
    ],
  }
}

// This finds each route by itself, including any that are added later.
test "each route keeps to its role" {
  set_time_limit(5m)
  access_test.run(with_server, set_up_team, [:shared("/*")], read_rows: test_db.rows)
}

test "whatever fails, a retry publishes once, and the publication is whole" {
  set_time_limit(5m)
  with_server(() => {
    add_ready_manual("kettle", add_person("ann", [:writer]), add_reviewer("rex"))
    (client, path) = (admin().with_header("idempotency-key", "k"), "/manuals/kettle/publications")
    _ = simulate(() => client.post(path, ""))
    expect client.post(path, "").int_at("number") == 1
    expect admin().get(path).int_at("items.size") == 1

    published = admin().get("{path}/1")
    expect published.text_at("text") == "Hot, says kettle."
      and published.int_at("revisions.size") == 1
  })
}
