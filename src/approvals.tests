import keys
import tasks
import server/scenarios { day, move_clock }
import ./team {
  Verdict, add_person, add_reviewer, admin, authorize, breaks_rule, error_of, give, revise,
  test_keys, with_server, write_fragment,
}

with scenarios
with Keys, keys.KeyChecks = test_keys()

const first: Str = "/fragments/intro/revisions/1/approvals"
const second: Str = "/fragments/intro/revisions/2/approvals"

test "a reviewer approves one exact revision, once" {
  with_server(() => {
    (ann, rex) = (add_person("ann", [:writer]), add_reviewer("rex"))
    write_fragment(ann, "intro", "Hello.")
    expect rex.client.post(second, "").status() == 404
    expect tasks.map_index(2, _ => rex.client.post(first, "").status()).sorted() == [201, 409]

    revise(ann, "intro", "Hello again.")
    expect admin().get(first).int_at("items.size") == 1
    expect admin().get(first).int_at("items.0.reviewer_id") == rex.id
    expect admin().get(second).int_at("items.size") == 0

    expect breaks_rule("approval_is_final", "update approval set revision_id = 2")
    expect breaks_rule("approval_is_kept", "delete from approval")
  })
}

test "nobody approves a revision that they wrote, whatever roles they hold" {
  with_server(() => {
    (ann, bo) = (add_person("ann", [:writer, :reviewer, :admin]), add_person("bo", [:writer]))
    authorize(ann, "2027-01-01", "2027-12-31")
    write_fragment(ann, "intro", "Hello.")
    expect ann.client.post(first, "").text_at("code") == "own_revision"
    expect breaks_rule(
      "no_self_approval",
      "insert into approval (revision_id, reviewer_id) values (1, {ann.id})",
    )

    revise(bo, "intro", "Hello again.")
    expect ann.client.post(second, "").status() == 201

    team.set_roles(ann, [:reviewer])
    expect ann.client.post(first, "").text_at("code") == "own_revision"
  })
}

test "approving takes the reviewer role, and a day that's within the reviewer's dates" {
  with_server(() => {
    (ann, rex) = (add_person("ann", [:writer]), add_person("rex", [:reviewer]))
    write_fragment(ann, "intro", "Hello.")
    revise(ann, "intro", "Hello again.")
    expect admin().post(first, "").text_at("code") == "wrong_role"
    expect rex.client.post(first, "").text_at("code") == "not_authorized"

    authorize(rex, "2027-03-02", "2027-03-02")
    expect rex.client.post(first, "").text_at("code") == "not_authorized"
    move_clock(day)
    expect rex.client.post(first, "").status() == 201
    move_clock(day)
    expect rex.client.post(second, "").text_at("code") == "not_authorized"
  })
}

test "whoever may approve a revision may reject it, and only its author may withdraw it" {
  earlier: Verdict? = each(none, some(Verdict.approvals), some(Verdict.rejection))
  with_server(() => {
    (ann, bo) = (add_person("ann", [:writer, :reviewer]), add_person("bo", [:writer]))
    (rex, lapsed) = (add_reviewer("rex"), add_person("sue", [:reviewer]))
    authorize(ann, "2027-01-01", "2027-12-31")
    authorize(lapsed, "2027-01-01", "2027-02-28")
    write_fragment(ann, "intro", "Hello.")

    // A 403 comes before a 409.
    if earlier is some(verdict) { expect give(rex, verdict, "intro", 1).status() == 201 }
    for (person, code) in [(ann, "own_revision"), (bo, "wrong_role"), (lapsed, "not_authorized")] {
      refusal = give(person, :rejection, "intro", 1)
      expect error_of(refusal) == "403 {code}"
      expect refusal.body == give(person, :approvals, "intro", 1).body
    }

    expect error_of(give(bo, :withdrawal, "intro", 1)) == "403 not_author"
    expect give(ann, :withdrawal, "intro", 2).status() == 404
    expect give(rex, :rejection, "other", 1).status() == 404
    team.set_roles(ann, [:reviewer, :admin])
    expect error_of(give(ann, :withdrawal, "intro", 1)) == "403 wrong_role"
  })
}

test "a reason has 1 to 2,000 bytes, and a repeated request gets the first reply" {
  with_server(() => {
    (ann, rex) = (add_person("ann", [:writer]), add_reviewer("rex"))
    write_fragment(ann, "intro", "Hello.")
    revise(ann, "intro", "Hello again.")
    (path, longest) = ("/fragments/intro/revisions", "é".repeat(1000))
    for reason in ["null", `""`, `"\u0000"`, "\"{longest}.\""] {
      expect rex.client.post("{path}/1/rejection", "\{\"reason\":{reason}}").status() == 400
    }

    for (person, route, body, reason) in [
      (rex, "1/rejection", "\{\"reason\":\"{longest}\"}", "\"{longest}\""),
      (ann, "2/withdrawal", "", "null"),
    ] {
      client = person.client.with_header("idempotency-key", "k")
      reply = client.post("{path}/{route}", body)
      expect reply.status() == 201 and reply.text_at("at").starts_with("2027-03-01T09:")
      expect reply.body
        == "\{\"account_id\":{person.id},\"at\":{reply.json_at("at")},\"reason\":{reason}}"
      expect client.post("{path}/{route}", body).body == reply.body
    }
  })
}

test "of two verdicts on a revision, in turn or at once, only two approvals can both stand" {
  (verdicts, is_at_once) = ([each(Verdict.all), each(Verdict.all)], each(false, true))
  with_server(() => {
    (ann, reviewers) = (add_person("ann", [:writer]), [add_reviewer("rex"), add_reviewer("sue")])
    write_fragment(ann, "intro", "Hello.")
    people = List.filled_by(2, i => if verdicts[i] == :withdrawal { ann } else { reviewers[i] })
    replies = if is_at_once {
      tasks.map_index(2, i => give(people[i], verdicts[i], "intro", 1))
    } else {
      List.filled_by(2, i => give(people[i], verdicts[i], "intro", 1))
    }

    winner = if is_at_once and replies[0].status() != 201 { 1 } else { 0 }
    expect replies[winner].status() == 201
    match (verdicts[winner], verdicts[1 - winner]) {
      (:approvals, :approvals) => expect replies[1 - winner].status() == 201
      (:approvals, _) => expect error_of(replies[1 - winner]) == "409 has_approval"
      _ => expect error_of(replies[1 - winner]) == "409 turned_down"
    }
  })
}

fn insert_turndown(revision_id: Int, account_id: Int, reason: Text?) -> sql.Statement {
  "insert into turndown values ({revision_id}, {account_id}, now(), {reason})"
}

test "the database keeps a revision that's turned down that way, and apart from approvals" {
  with_server(() => {
    (ann, rex) = (add_person("ann", [:writer]), add_reviewer("rex"))
    write_fragment(ann, "intro", "Hello.")
    revise(ann, "intro", "Hello again.")
    expect breaks_rule("author_withdraws_and_others_reject", insert_turndown(1, ann.id, "No."))
    expect breaks_rule("author_withdraws_and_others_reject", insert_turndown(1, rex.id, none))

    team.approve(rex, "intro", 1)
    team.withdraw(ann, "intro", 2)
    expect breaks_rule("turned_down_has_no_approval", insert_turndown(1, ann.id, none))
    expect breaks_rule("turned_down_has_no_approval", "insert into approval values (2, {rex.id})")
    expect breaks_rule("turndown_is_final", "update turndown set at = now()")
    expect breaks_rule("turndown_is_kept", "delete from turndown")
  })
}
