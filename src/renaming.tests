// One story, in which a kettle's manual is renamed several times.
import json
import keys
import tasks
import server/scenarios { Reply, anonymous }
import ./team {
  Person, add_manual, add_person, add_reviewer, admin, approve, column, error_of, outdated, publish,
  queue_of, rename, revise, test_keys, with_server, write_fragment,
}

with scenarios
with Keys, keys.KeyChecks = test_keys()

// A writer and a reviewer.
type Story { w: Person, r: Person }

test "a manual that's renamed is still the same manual" {
  with_server(() => {
    story = Story { w: add_person("w", [:writer]), r: add_reviewer("r") }
    story.rename_before_publishing()
    story.send_renames_that_change_nothing()
    story.keep_former_names()
    story.rename_while_outdated()
    story.publish_under_the_new_name()
    story.race_for_a_name()
  })
}

fn create(writer: Person, name: Str) -> Reply {
  writer.client.post("/manuals", json.object().put("name", name).put("root", "body").finish())
}

fn listed() -> List<Text> { column(admin().get("/manuals"), "name") }

fn Story.rename_before_publishing(self) {
  write_fragment(@w, "hot", "Steam burns.", is_warning: true)
  write_fragment(@w, "body", `Fill it. {{hot}}`)
  for name in ["hot", "body"] { approve(@r, name, 1) }
  for name in ["kettle", "pot"] { add_manual(@w, name, "body") }

  renamed = rename(@w.client, "kettle", "urn")
  expect renamed.status() == 200 and renamed.body == `{"id":1,"name":"urn","root":"body"}`
  expect admin().get("/manuals/urn").body == renamed.body
  expect listed() == ["pot", "urn"]
  expect admin().get("/manuals/urn/problems").body
    == `{"missing":[],"circular":[],"unapproved":[],"unauthorized_warnings":[]}`
  expect admin().get("/manuals/urn/publications").json_at("items") == "[]"
  expect queue_of(@r).is_empty()

  expect admin().get("/manuals/kettle").status() == 404
  expect admin().get("/manuals/kettle/problems").status() == 404
  expect publish("kettle").status() == 404
  for name in ["jug", "kettle", "urn"] { expect rename(@w.client, "kettle", name).status() == 404 }
}

fn Story.send_renames_that_change_nothing(self) {
  expect rename(anonymous(), "urn", "jug").status() == 401
  for client in [@r.client, admin()] {
    expect error_of(rename(client, "urn", "jug")) == "403 wrong_role"
  }

  malformed: List<Text> = ["", "Urn", "u".repeat(65)]
  for name in malformed { expect rename(@w.client, "urn", name).status() == 400 }
  for body in [`{}`, `{"name":"jug","root":"hot"}`] {
    expect @w.client.put("/manuals/urn/name", body).status() == 400
  }

  expect rename(@w.client, "jug", "ewer").status() == 404
  expect rename(@w.client, "urn", "urn").status() == 200
  expect listed() == ["pot", "urn"]
}

fn Story.keep_former_names(self) {
  for name in ["urn", "kettle"] {
    expect error_of(rename(@w.client, "pot", name)) == "409 name_taken"
  }

  expect error_of(create(@w, "kettle")) == "409 name_taken"
  expect rename(@w.client, "urn", "kettle").status() == 200
  expect error_of(create(@w, "urn")) == "409 name_taken"
}

fn Story.rename_while_outdated(self) {
  for name in ["kettle", "pot"] { expect publish(name).int_at("number") == 1 }
  revise(@w, "hot", "Steam scalds.")
  approve(@r, "hot", 2)
  expect outdated("hot") == ["kettle/1:1", "pot/1:1"]

  endings = ["", "/1", "/1/text"]
  bodies = endings.map(ending => admin().get("/manuals/kettle/publications{ending}").body)

  // The second is a repeat, and gets the first's reply.
  client = @w.client.with_header("idempotency-key", "k")
  for _ in 0..2 {
    expect rename(client, "kettle", "samovar").text_at("name") == "samovar"
  }

  expect outdated("hot") == ["pot/1:1", "samovar/1:1"]

  // What was published reads the same, by any of the manual's names.
  for name in ["kettle", "urn", "samovar"] {
    expect endings.map(ending => admin().get("/manuals/{name}/publications{ending}").body) == bodies
  }
}

fn Story.publish_under_the_new_name(self) {
  published = publish("samovar")
  expect published.text_at("manual") == "samovar" and published.int_at("number") == 2
  expect @w.client.get("/manuals/samovar/publications/2/text").body == "Fill it. Steam scalds."
  expect column(admin().get("/manuals/samovar/publications"), "manual") == ["kettle", "samovar"]
  expect outdated("hot") == ["pot/1:1"]
  expect admin().get("/fragments/hot/outdated?include_superseded=true").json_at("items.1")
    == `{"manual":"samovar","publication":1,"revision":1,"is_superseded":true}`
}

fn Story.race_for_a_name(self) {
  (ann, bo) = (add_person("ann", [:writer]), add_person("bo", [:writer]))
  replies = tasks.map_index(3, turn => match turn {
    0 => rename(@w.client, "samovar", "boiler")
    1 => rename(ann.client, "pot", "boiler")
    else => create(bo, "boiler")
  })

  refusals = replies.filter(reply => reply.status() is not 200 | 201)
  expect refusals.map(error_of) == ["409 name_taken", "409 name_taken"]
  expect listed().count(name => name == "boiler") == 1
}
