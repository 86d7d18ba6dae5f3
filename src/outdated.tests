import keys
import server/scenarios
import server/test_db
import ./team {
  add_manual, add_person, add_reviewer, admin, approve, revise, test_keys, with_server,
  write_fragment,
}

with scenarios
with Keys, keys.KeyChecks = test_keys()

fn publish(manual: Str) {
  expect admin().post("/manuals/{manual}/publications", "").status() == 201
}

// Follows the pages, one item at a time. Each is "manual/publication:revision".
fn carriers(query: Str = "") -> List<Text> {
  var found = List<Text>(), after = ""
  loop {
    page = admin().get("/fragments/hot/outdated?limit=1&after={after}&{query}")
    for item in json.parse(page.body).at("items").items() {
      found.push(
        "{item.at("manual").text()}/{item.at("publication").int()}:{item.at("revision").int()}"
      )
    }

    after = json.parse(page.body).at("next").opt_text() else return found
  }
}

test "a manual carries an old warning, however deeply, until it's published again" {
  with_server(() => {
    (ann, rex) = (add_person("ann", [:writer]), add_reviewer("rex"))
    write_fragment(ann, "hot", "Hot!", is_warning: true)
    approve(rex, "hot", 1)
    for (name, text) in [
      ("c", `{{hot}}`),
      ("b", `{{c}}{{hot}}`),
      ("a", `{{b}}`),
      ("plain", "Hi."),
    ] {
      write_fragment(ann, name, text)
      approve(rex, name, 1)
    }

    for (manual, root) in [
      ("kettle", "a"),
      ("iron", "c"),
      ("spoon", "plain"),
      ("unpublished", "a"),
    ] {
      add_manual(ann, manual, root)
    }

    for manual in ["kettle", "iron", "spoon"] { publish(manual) }
    expect carriers().is_empty()

    revise(ann, "hot", "Scalding!")
    expect carriers() == ["iron/1:1", "kettle/1:1"]

    approve(rex, "hot", 2)
    publish("kettle")
    expect carriers() == ["iron/1:1"]
    expect carriers("include_superseded=true") == ["iron/1:1", "kettle/1:1"]

    // The iron's fragments no longer lead to the warning, but what was published still has it.
    revise(ann, "c", "Cool.")
    revise(ann, "hot", "Boiling!")
    expect carriers() == ["iron/1:1", "kettle/2:2"]

    approve(rex, "c", 2)
    publish("iron")
    expect carriers() == ["kettle/2:2"]
    expect admin().get("/fragments/cold/outdated").status() == 404
  })
}

test "a fragment's parts count once it's marked, and only where the warning itself is carried" {
  with_server(() => {
    (ann, rex) = (add_person("ann", [:writer]), add_reviewer("rex"))
    for (name, text) in [("degrees", "90"), ("hot", `Over {{degrees}}!`)] {
      write_fragment(ann, name, text)
      approve(rex, name, 1)
    }

    for (manual, root) in [("iron", "hot"), ("kettle", "hot"), ("spoon", "degrees")] {
      add_manual(ann, manual, root)
      publish(manual)
    }

    revise(ann, "degrees", "80")
    approve(rex, "degrees", 2)
    expect carriers().is_empty()

    marked = `{"text":"Over {{degrees}}!","is_warning":true}`
    expect ann.client.post("/fragments/hot/revisions", marked).status() == 201
    expect carriers() == ["iron/1:1", "kettle/1:1"]

    approve(rex, "hot", 2)
    publish("kettle")
    expect carriers() == ["iron/1:1"]

    revise(ann, "degrees", "70")
    expect carriers() == ["iron/1:1", "kettle/2:2"]
  })
}

fn revision_searches(edit tx: Tx) -> Int {
  tx.one<Int>("select seq_scan + idx_scan from pg_stat_xact_user_tables where relname = 'revision'")
    else panic("there's a table of revisions")
}

// No limit bounds those, until they're published.
test "the search doesn't follow revisions that were never published" {
  with_server(() => {
    ann = add_person("ann", [:writer])
    write_fragment(ann, "hot", `{{f0}}`, is_warning: true)
    for at in 0..20 { write_fragment(ann, "f{at}", `{{` + "f{at + 1}" + `}}`) }

    with db.Pool = db.new_pool(), db.Db = test_db.of_scene() {
      db.snapshot(tx => {
        before = revision_searches(edit tx)
        expect publications_with_older_parts(edit tx, "hot", 1).is_empty()
        expect revision_searches(edit tx) - before <= 3  // One for the warning, and two for f0.
      })
    }
  })
}

fn table_scans(edit tx: Tx) -> Int {
  tx.one<Int>("select sum(seq_scan)::bigint from pg_stat_xact_user_tables")
    else panic("there are tables")
}

// Statistics from when the tables were tiny make a scan look cheap, until they're next gathered.
test "the search scans no table, whatever the database's statistics say" {
  with_server(() => {
    (ann, rex) = (add_person("ann", [:writer]), add_reviewer("rex"))
    for (name, text) in [("degrees", "90"), ("hot", `Over {{degrees}}!`)] {
      write_fragment(ann, name, text, is_warning: name == "hot")
      approve(rex, name, 1)
    }

    add_manual(ann, "kettle", "hot")
    publish("kettle")
    revise(ann, "degrees", "80")
    expect team.refusal_of("analyze revision, used_revision") is none

    with db.Pool = db.new_pool(), db.Db = test_db.of_scene() {
      db.snapshot(tx => {
        before = table_scans(edit tx)
        expect publications_with_older_parts(edit tx, "hot", 1).size == 1
        expect table_scans(edit tx) == before
      })
    }
  })
}
