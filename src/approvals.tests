import keys
import tasks
import server/scenarios { day, move_clock }
import ./team {
  add_person, add_reviewer, admin, authorize, breaks_rule, revise, test_keys, with_server,
  write_fragment,
}

with scenarios
with Keys, keys.KeyChecks = test_keys()

const first: Str = "/fragments/intro/revisions/1/approvals"
const second: Str = "/fragments/intro/revisions/2/approvals"

test "a reviewer approves one exact revision, once" {
  with_server(() => {
    (ann, rex) = (add_person("ann", [:writer]), add_reviewer("rex"))
    write_fragment(ann, "intro", "Hello.")
    expect rex.client.post(second, "").status() == 404
    expect tasks.map_index(2, _ => rex.client.post(first, "").status()).sorted() == [201, 409]

    revise(ann, "intro", "Hello again.")
    expect admin().get(first).int_at("items.size") == 1
    expect admin().get(first).int_at("items.0.reviewer_id") == rex.id
    expect admin().get(second).int_at("items.size") == 0

    expect breaks_rule("approval_is_final", "update approval set revision_id = 2")
    expect breaks_rule("approval_is_kept", "delete from approval")
  })
}

test "nobody approves a revision that they wrote, whatever roles they hold" {
  with_server(() => {
    (ann, bo) = (add_person("ann", [:writer, :reviewer, :admin]), add_person("bo", [:writer]))
    authorize(ann, "2027-01-01", "2027-12-31")
    write_fragment(ann, "intro", "Hello.")
    expect ann.client.post(first, "").text_at("code") == "own_revision"
    expect breaks_rule(
      "no_self_approval",
      "insert into approval (revision_id, reviewer_id) values (1, {ann.id})",
    )

    revise(bo, "intro", "Hello again.")
    expect ann.client.post(second, "").status() == 201

    team.set_roles(ann, [:reviewer])
    expect ann.client.post(first, "").text_at("code") == "own_revision"
  })
}

test "approving takes the reviewer role, and a day that's within the reviewer's dates" {
  with_server(() => {
    (ann, rex) = (add_person("ann", [:writer]), add_person("rex", [:reviewer]))
    write_fragment(ann, "intro", "Hello.")
    revise(ann, "intro", "Hello again.")
    expect admin().post(first, "").text_at("code") == "wrong_role"
    expect rex.client.post(first, "").text_at("code") == "not_authorized"

    authorize(rex, "2027-03-02", "2027-03-02")
    expect rex.client.post(first, "").text_at("code") == "not_authorized"
    move_clock(day)
    expect rex.client.post(first, "").status() == 201
    move_clock(day)
    expect rex.client.post(second, "").text_at("code") == "not_authorized"
  })
}
