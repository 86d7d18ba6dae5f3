// Opens databases that earlier builds made.
import keys
import sql
import server/scenarios
import server/test_db
import ./database
import ./main
import ./team {
  add_person, add_reviewer, admin, approve, column, error_of, is_refused, last_revision, outdated,
  problems_json, publish, published_text, revise, test_keys,
}

with scenarios
with Keys, keys.KeyChecks = test_keys()

// Starts the server on a database that has had just that many migrations, and has these rows.
fn upgrade_from(migrations: Size, inserts: [Sql], scene: fn()) {
  test_db.run(main.main, database.Migrations.steps[..migrations], inserts: inserts, scene)
}

// ## Before a warning's parts were checked

const before_whole_warnings = 22

// That build allowed this publication, though the approver of its voltage, account 4, isn't
// authorized.
const earlier_rows: Sql = """
  do $$ begin
    insert into account (name, roles) values ('w', array['writer']), ('r1', array['reviewer']),
      ('r2', array['reviewer']);
    insert into authorized_period (reviewer_id, first_day, last_day)
      values (3, '2027-01-01', '2027-12-31');
    insert into fragment values ('shock', 1), ('volts', 2);
    insert into revision (fragment, number, is_warning, author_id, includes, text) values
      ('shock', 1, true, 2, array['volts'], 'Never exceed \{\{volts}} V.'),
      ('volts', 1, false, 2, array[]::text[], '50'),
      ('volts', 2, false, 2, array[]::text[], '500');
    insert into approval (revision_id, reviewer_id) values (1, 3), (3, 4);
    insert into manual (name, root) values ('drill', 'shock');
    insert into publication (manual, number, published_by, revision_count, text)
      values ('drill', 1, 1, 2, 'Never exceed 500 V.');
    insert into used_revision values (1, 1, 3), (1, 3, 4);
  end $$
  """

test "an earlier publication keeps its text and its credits, and is found when its figure changes" {
  upgrade_from(before_whole_warnings, [earlier_rows], () => {
    expect published_text("drill", 1) == "Never exceed 500 V."
    expect last_revision("drill", 1)
      == `{"fragment":"volts","number":2,"is_warning":false,"author_id":2,"approved_by":4}`
    expect is_refused("drill", problems_json(unauthorized: ["volts"]))
    expect outdated("shock").is_empty()

    revise(add_person("ann", [:writer]), "volts", "50")
    expect outdated("shock") == ["drill/1:1"]
  })
}

test "an earlier database opens with nothing turned down, and its revisions can be" {
  upgrade_from(before_whole_warnings, [earlier_rows], () => {
    listed = admin().get("/fragments/volts/revisions")
    expect listed.text_at("items.0.state") == "pending"
    expect listed.text_at("items.1.state") == "approved"

    rex = add_reviewer("rex")
    team.reject(rex, "volts", 1)
    expect team.queue_of(rex) == ["volts/2 renewal!"]
  })
}

test "an earlier database's manual can be renamed, and keeps its name and its publications" {
  upgrade_from(before_whole_warnings, [earlier_rows], () => {
    (ann, first) = (add_person("ann", [:writer]), admin().get("/manuals/drill/publications/1"))
    expect first.text_at("manual") == "drill"
    expect team.rename(ann.client, "drill", "driver").int_at("id") == 1
    for name in ["drill", "driver"] {
      expect admin().get("/manuals/{name}/publications/1").body == first.body
    }

    again = ann.client.post("/manuals", `{"name":"drill","root":"shock"}`)
    expect error_of(again) == "409 name_taken"
    revise(ann, "volts", "50")
    expect outdated("shock") == ["driver/1:1"]
    approve(add_reviewer("rex"), "volts", 3)
    expect publish("driver").int_at("number") == 2
    expect outdated("shock").is_empty()
    expect team.breaks_rule("publication_is_final", "update publication set manual = 'driver'")
  })
}

// ## Before renames were recorded

const before_recording_renames = 37

const two_manuals: Sql = """
  with added as (insert into fragment values ('hot', 1))
  insert into revision (fragment, number, is_warning, author_id, includes, text)
    values ('hot', 1, true, 1, array[]::text[], 'Hot!');
  insert into manual (name, root) values ('a', 'hot'), ('b', 'hot')
  """

const earlier_rename: Sql = "update manual set name = '0' where name = 'b'"

// That build gave this `next` for a page that ended with the manual a.
test "an earlier build's `next` still works, unless a manual was ever renamed" {
  path = "/manuals?after=g3x4h6u87GHB2PNBYRtz_pPwAA"
  if each(false, true) {
    upgrade_from(before_recording_renames, [two_manuals, earlier_rename], () => {
      expect error_of(admin().get(path)) == "409 list_changed"
    })
  } else {
    upgrade_from(before_recording_renames, [two_manuals], () => {
      expect column(admin().get(path), "name") == ["b"]
      expect team.refusal_of("update manual set name = '0' where name = 'b'") is none
      expect error_of(admin().get(path)) == "409 list_changed"
      expect team.breaks_rule("manual_rename_is_kept", "delete from manual_rename")
    })
  }
}
