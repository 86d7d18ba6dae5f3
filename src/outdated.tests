import keys
import server/scenarios
import server/test_db
import ./team {
  add_manual, add_person, add_reviewer, admin, approve, outdated, publish, revise,
  revision_searches, test_keys, with_server, write_fragment,
}

with scenarios
with Keys, keys.KeyChecks = test_keys()

// These tests follow the search's pages one item at a time.
const by_ones: Str = "limit=1"

test "a manual carries an old warning, however deeply, until it's published again" {
  with_server(() => {
    (ann, rex) = (add_person("ann", [:writer]), add_reviewer("rex"))
    write_fragment(ann, "hot", "Hot!", is_warning: true)
    approve(rex, "hot", 1)
    for (name, text) in [
      ("c", `{{hot}}`),
      ("b", `{{c}}{{hot}}`),
      ("a", `{{b}}`),
      ("plain", "Hi."),
    ] {
      write_fragment(ann, name, text)
      approve(rex, name, 1)
    }

    for (manual, root) in [
      ("kettle", "a"),
      ("iron", "c"),
      ("spoon", "plain"),
      ("unpublished", "a"),
    ] {
      add_manual(ann, manual, root)
    }

    for manual in ["kettle", "iron", "spoon"] { expect publish(manual).status() == 201 }
    expect outdated("hot", by_ones).is_empty()

    revise(ann, "hot", "Scalding!")
    expect outdated("hot", by_ones) == ["iron/1:1", "kettle/1:1"]

    approve(rex, "hot", 2)
    expect publish("kettle").status() == 201
    expect outdated("hot", by_ones) == ["iron/1:1"]
    expect outdated("hot", "{by_ones}&include_superseded=true")
      == ["iron/1:1", "kettle/1:1 superseded"]

    // The iron's fragments no longer lead to the warning, but what was published still has it.
    revise(ann, "c", "Cool.")
    revise(ann, "hot", "Boiling!")
    expect outdated("hot", by_ones) == ["iron/1:1", "kettle/2:2"]

    approve(rex, "c", 2)
    expect publish("iron").status() == 201
    expect outdated("hot", by_ones) == ["kettle/2:2"]
    expect admin().get("/fragments/cold/outdated").status() == 404
  })
}

test "a fragment's parts count once it's marked, and only where the warning itself is carried" {
  with_server(() => {
    (ann, rex) = (add_person("ann", [:writer]), add_reviewer("rex"))
    for (name, text) in [("degrees", "90"), ("hot", `Over {{degrees}}!`)] {
      write_fragment(ann, name, text)
      approve(rex, name, 1)
    }

    for (manual, root) in [("iron", "hot"), ("kettle", "hot"), ("spoon", "degrees")] {
      add_manual(ann, manual, root)
      expect publish(manual).status() == 201
    }

    revise(ann, "degrees", "80")
    approve(rex, "degrees", 2)
    expect outdated("hot", by_ones).is_empty()

    marked = `{"text":"Over {{degrees}}!","is_warning":true}`
    expect ann.client.post("/fragments/hot/revisions", marked).status() == 201
    expect outdated("hot", by_ones) == ["iron/1:1", "kettle/1:1"]

    approve(rex, "hot", 2)
    expect publish("kettle").status() == 201
    expect outdated("hot", by_ones) == ["iron/1:1"]

    revise(ann, "degrees", "70")
    expect outdated("hot", by_ones) == ["iron/1:1", "kettle/2:2"]
  })
}

// No limit bounds those, until they're published.
test "the search doesn't follow revisions that were never published" {
  with_server(() => {
    ann = add_person("ann", [:writer])
    write_fragment(ann, "hot", `{{f0}}`, is_warning: true)
    for at in 0..20 { write_fragment(ann, "f{at}", `{{` + "f{at + 1}" + `}}`) }

    with db.Pool = db.new_pool(), db.Db = test_db.of_scene() {
      db.snapshot(tx => {
        before = revision_searches(edit tx)
        expect publications_with_older_parts(edit tx, "hot", 1).is_empty()
        expect revision_searches(edit tx) - before <= 3  // One for the warning, and two for f0.
      })
    }
  })
}

fn table_scans(edit tx: Tx) -> Int {
  tx.one<Int>("select sum(seq_scan)::bigint from pg_stat_xact_user_tables")
    else panic("there are tables")
}

// Statistics from when the tables were tiny make a scan look cheap, until they're next gathered.
test "the search scans no table, whatever the database's statistics say" {
  with_server(() => {
    (ann, rex) = (add_person("ann", [:writer]), add_reviewer("rex"))
    for (name, text) in [("degrees", "90"), ("hot", `Over {{degrees}}!`)] {
      write_fragment(ann, name, text, is_warning: name == "hot")
      approve(rex, name, 1)
    }

    add_manual(ann, "kettle", "hot")
    expect publish("kettle").status() == 201
    revise(ann, "degrees", "80")
    expect team.refusal_of("analyze revision, used_revision") is none

    with db.Pool = db.new_pool(), db.Db = test_db.of_scene() {
      db.snapshot(tx => {
        before = table_scans(edit tx)
        expect publications_with_older_parts(edit tx, "hot", 1).size == 1
        expect table_scans(edit tx) == before
      })
    }
  })
}
