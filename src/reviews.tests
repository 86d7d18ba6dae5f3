// One story, in which revisions in a drill's manual are queued, turned down and approved.
import json
import keys
import server/scenarios { Reply }
import ./team {
  Person, add_manual, add_person, add_reviewer, admin, approve, authorize, error_of, give, outdated,
  publish, published_text, queue_of, reject, revise, test_keys, with_server, withdraw,
  write_fragment,
}

with scenarios
with Keys, keys.KeyChecks = test_keys()

// A writer, two reviewers, and someone who is both.
type Story { w: Person, r1: Person, r2: Person, b: Person }

test "revisions in a drill's manual are queued, turned down and approved" {
  with_server(() => {
    story = Story {
      w: add_person("w", [:writer]),
      r1: add_reviewer("r1"),
      r2: add_reviewer("r2"),
      b: add_person("b", [:writer, :reviewer]),
    }

    authorize(story.b, "2027-01-01", "2027-12-31")
    story.publish_first_edition()
    story.reject_a_wrong_figure()
    story.try_to_undo_verdicts()
    story.withdraw_around_a_pending_revision()
    story.renew_a_lapsed_approval()
    story.reject_an_only_revision()
    story.undo_a_mark()
  })
}

fn is_published_as(number: Int, text: Str) -> Bool {
  publish("drill").int_at("number") == number and published_text("drill", number) == text
}

fn Story.publish_first_edition(self) {
  write_fragment(@w, "volts", "50")
  write_fragment(@w, "shock", `Never exceed {{volts}} V.`, is_warning: true)
  write_fragment(@w, "body", `Plug in. {{shock}}`)
  expect queue_of(@w) == ["volts/1 approval!", "shock/1 approval!", "body/1 approval"]
  for name in ["volts", "shock", "body"] { approve(@r1, name, 1) }
  expect queue_of(@w).is_empty()
  add_manual(@w, "drill", "body")
  expect publish("drill").int_at("number") == 1
}

fn Story.reject_a_wrong_figure(self) {
  revise(@b, "volts", "500")
  expect outdated("shock") == ["drill/1:1"]
  expect queue_of(@r1, "for_me=true") == ["volts/2 approval!"]
  expect queue_of(@b, "for_me=true").is_empty() and queue_of(@w, "for_me=true").is_empty()

  path = "/fragments/volts/revisions/2"
  expect error_of(give(@b, :rejection, "volts", 2)) == "403 own_revision"
  expect error_of(give(@w, :rejection, "volts", 2)) == "403 wrong_role"
  expect @r1.client.post("{path}/rejection", `{"reason":""}`).status() == 400
  expect error_of(give(@w, :withdrawal, "volts", 2)) == "403 not_author"
  expect @r1.client.post("{path}/rejection", `{"reason":"The plate says 50."}`).status() == 201
  expect queue_of(@w).is_empty() and outdated("shock").is_empty() and outdated("volts").is_empty()

  current = admin().get("/fragments/volts")
  expect current.int_at("number") == 1 and current.text_at("state") == "approved"
  expect current.json_at("turned_down") == "null"
  rejected = admin().get(path)
  expect rejected.text_at("text") == "500" and rejected.text_at("state") == "rejected"
  expect rejected.int_at("turned_down.account_id") == @r1.id
  expect rejected.text_at("turned_down.reason") == "The plate says 50."
  expect is_published_as(2, "Plug in. Never exceed 50 V.")
}

fn Story.try_to_undo_verdicts(self) {
  expect error_of(give(@r2, :approvals, "volts", 2)) == "409 turned_down"
  expect error_of(give(@r2, :rejection, "volts", 2)) == "409 turned_down"
  expect error_of(give(@b, :withdrawal, "volts", 2)) == "409 turned_down"
  expect error_of(give(@r2, :rejection, "volts", 1)) == "409 has_approval"
  expect error_of(give(@w, :withdrawal, "volts", 1)) == "409 has_approval"
  expect give(@r2, :rejection, "volts", 9).status() == 404
}

fn Story.withdraw_around_a_pending_revision(self) {
  revise(@w, "volts", "48")
  revise(@w, "volts", `{{rating}}`)
  withdraw(@w, "volts", 4)
  expect queue_of(@w) == ["volts/3 approval!"]
  expect publish("drill").json_at("problems")
    == `{"missing":[],"circular":[],"unapproved":["volts"],"unauthorized_warnings":["volts"]}`

  approve(@r2, "volts", 3)
  revise(@w, "volts", "46")
  withdraw(@w, "volts", 5)
  expect outdated("shock") == ["drill/2:1"]
  expect is_published_as(3, "Plug in. Never exceed 48 V.")
  published = admin().get("/manuals/drill/publications/3")
  expect published.text_at("revisions.2.fragment") == "volts"
  expect published.int_at("revisions.2.number") == 3
  expect outdated("shock").is_empty() and outdated("volts").is_empty()
}

fn Story.renew_a_lapsed_approval(self) {
  authorize(@r2, "2027-01-01", "2027-02-28")
  expect queue_of(@w) == ["volts/3 renewal!"]
  expect error_of(give(@w, :withdrawal, "volts", 3)) == "409 has_approval"
  expect error_of(give(@r2, :rejection, "volts", 3)) == "403 not_authorized"
  approve(@r1, "volts", 3)
  expect queue_of(@w).is_empty()
}

fn Story.reject_an_only_revision(self) {
  write_fragment(@w, "tip", "Wear gloves.")
  revise(@w, "body", `{{shock}} {{tip}}`)
  approve(@r1, "body", 2)
  reject(@r1, "tip", 1)
  expect admin().get("/manuals/drill/problems").body
    == `{"missing":["tip"],"circular":[],"unapproved":[],"unauthorized_warnings":[]}`
  expect queue_of(@w).is_empty() and outdated("tip").is_empty()

  // It's missing as a root, too.
  add_manual(@w, "card", "tip")
  expect admin().get("/manuals/card/problems").body == admin().get("/manuals/drill/problems").body

  shown = admin().get("/fragments/tip")
  expect shown.int_at("number") == 1 and shown.text_at("state") == "rejected"
  again = @w.client.post("/fragments", `{"name":"tip","is_warning":false,"text":"Hi."}`)
  expect error_of(again) == "409 name_taken"
  revise(@w, "tip", "Wear goggles.")
  approve(@r1, "tip", 2)
  expect is_published_as(4, "Never exceed 48 V. Wear goggles.")
}

fn Story.save(self, name: Str, mark: Bool?) -> Reply {
  body = json.object().put("text", "Take care.").put("is_warning", mark).finish()
  @w.client.post("/fragments/{name}/revisions", body)
}

fn Story.undo_a_mark(self) {
  expect @save("tip", true).int_at("number") == 3
  expect error_of(@save("tip", false)) == "409 stays_a_warning"
  reject(@r1, "tip", 3)
  shown = admin().get("/fragments/tip")
  expect shown.int_at("number") == 2 and shown.json_at("is_warning") == "false"

  expect @save("tip", none).json_at("is_warning") == "true"
  withdraw(@w, "tip", 4)
  expect @save("tip", false).json_at("is_warning") == "false"
  withdraw(@w, "tip", 5)

  revise(@w, "shock", "Take care.")
  withdraw(@w, "shock", 2)
  expect error_of(@save("shock", false)) == "409 stays_a_warning"
}
