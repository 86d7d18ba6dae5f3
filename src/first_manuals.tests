// One story, in which a new team publishes its first two manuals.
import keys
import server/scenarios
import ./team {
  Person, add_manual, add_person, add_reviewer, admin, approve, error_of, give, outdated, publish,
  queue_of, rename, test_keys, with_server, write_fragment,
}

with scenarios
with Keys, keys.KeyChecks = test_keys()

// A writer, a reviewer, and a newcomer who has no role at first.
type Story { w: Person, r: Person, n: Person }

test "a new team publishes its first two manuals" {
  with_server(() => {
    story = Story { w: add_person("w", [:writer]), r: add_reviewer("r"), n: add_person("n", []) }
    story.record_dates_before_the_role()
    story.publish_after_the_approver_is_signed_out()
    story.publish_braces_as_words()
    story.repeat_a_revision()
    story.rename_between_pages()
  })
}

fn Story.record_dates_before_the_role(self) {
  path = "/accounts/{@n.id}/authorization"
  late = `{"first_day":"2098-01-01","last_day":"2099-12-31"}`
  early = `{"first_day":"2020-01-01","last_day":"2098-06-30"}`
  expect admin().put(path, "\{\"periods\":[{late},{early},{early}]}").status() == 204
  expect admin().get(path).json_at("periods") == "[{early},{early},{late}]"

  write_fragment(@w, "hot", "Hot.", is_warning: true)
  expect queue_of(@n, "for_me=true").is_empty()
  expect error_of(give(@n, :approvals, "hot", 1)) == "403 wrong_role"

  team.set_roles(@n, [:reviewer])
  expect queue_of(@n, "for_me=true") == ["hot/1 approval!"]
  approve(@n, "hot", 1)
}

fn Story.publish_after_the_approver_is_signed_out(self) {
  add_manual(@w, "iron", "hot")
  expect admin().delete("/accounts/{@n.id}/token").status() == 204
  expect queue_of(@w).is_empty()
  expect publish("iron").int_at("number") == 1

  published = @w.client.get("/manuals/iron/publications/1")
  expect published.text_at("revisions.0.fragment") == "hot"
  expect published.int_at("revisions.0.approved_by") == @n.id
}

fn Story.publish_braces_as_words(self) {
  write_fragment(@w, "help", `Type {{{{hot}} or {hot}}.`)
  approve(@r, "help", 1)
  add_manual(@w, "guide", "help")
  expect publish("guide").status() == 201

  published = @w.client.get("/manuals/guide/publications/1")
  expect published.text_at("text") == `Type {{hot}} or {hot}}.`
  expect published.int_at("revisions.size") == 1
  expect published.text_at("revisions.0.fragment") == "help"
  expect published.int_at("revisions.0.number") == 1
}

fn Story.repeat_a_revision(self) {
  (client, path) = (@w.client.with_header("idempotency-key", "k"), "/fragments/hot/revisions")
  for _ in 0..2 {
    expect client.post(path, `{"text":"Hotter."}`).int_at("number") == 2
  }

  expect error_of(client.post(path, `{"text":"Cold."}`)) == "409 key_reused"
  expect @w.client.get(path).int_at("items.size") == 2
  expect outdated("hot") == ["iron/1:1"]
}

fn Story.rename_between_pages(self) {
  expect publish("guide").status() == 201
  second_pages = ["/fragments", "/manuals/guide/publications", "/manuals"].map(path => {
    "{path}?limit=1&after={@w.client.get("{path}?limit=1").text_at("next")}"
  })

  expect rename(@w.client, "guide", "book").status() == 200
  expect @w.client.get(second_pages[0]).text_at("items.0.fragment") == "hot"
  published = @w.client.get(second_pages[1])
  expect published.int_at("items.0.number") == 2 and published.text_at("items.0.manual") == "guide"
  expect error_of(@w.client.get(second_pages[2])) == "409 list_changed"

  for limit in [0, 101] {
    refusal = @w.client.get("/manuals?limit={limit}")
    expect refusal.status() == 400 and refusal.text_at("field") == "limit"
  }
}
