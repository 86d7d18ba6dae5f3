import keys
import server/scenarios { Reply }
import server/test_db
import ./team {
  add_manual, add_person, add_reviewer, admin, approve, error_of, publish, revise,
  revision_searches, test_keys, with_server, write_fragment,
}

with scenarios
with Keys, keys.KeyChecks = test_keys()

fn problems() -> Text { admin().get("/manuals/kettle/problems").body }

test "a manual's problems are those of the current revisions that its root leads to" {
  with_server(() => {
    (ann, rex) = (add_person("ann", [:writer]), add_reviewer("rex"))
    write_fragment(ann, "body", `{{steps}}`)
    write_fragment(ann, "steps", `{{hot}} {{body}} {{typo}}`)
    write_fragment(ann, "hot", "Hot!", is_warning: true)
    write_fragment(ann, "unused", `{{unused}}`)
    add_manual(ann, "kettle", "body")
    approve(rex, "body", 1)
    approve(rex, "steps", 1)
    expect problems()
      == `{"missing":["typo"],"circular":["body","steps"],"unapproved":["hot"],"unauthorized_warnings":["hot"]}`

    revise(ann, "steps", "Fill it.")
    expect problems()
      == `{"missing":[],"circular":[],"unapproved":["steps"],"unauthorized_warnings":[]}`
  })
}

fn parts_within(limits: Limits) -> Int {
  with db.Pool = db.new_pool(), db.Db = test_db.of_scene() {
    db.snapshot(tx => load(edit tx, "a", limits)).parts.size
  }
}

test "a manual that's over a limit is refused, and never cut short" {
  with_server(() => {
    ann = add_person("ann", [:writer])
    write_fragment(ann, "a", `{{b}}{{b}}`)
    write_fragment(ann, "b", `{{c}}`)
    write_fragment(ann, "c", "é")
    expect parts_within(Limits { fragments: 3, bytes: 17 }) == 3
    expect parts_within(Limits { fragments: 2, bytes: 17 }) fails error.Error { status: 409, .. }
    expect parts_within(Limits { fragments: 3, bytes: 16 }) fails error.Error { status: 409, .. }
  })
}

// How many times the database searches the revisions, on the way to refusing the manual at f0.
fn searches_to_refuse(limits: Limits) -> Int {
  with db.Pool = db.new_pool(), db.Db = test_db.of_scene() {
    db.snapshot(tx => {
      before = revision_searches(edit tx)
      _ = load(edit tx, "f0", limits) catch error.Error { status: 409, .. } {
        return revision_searches(edit tx) - before
      }

      panic("the manual is over the limits")
    })
  }
}

fn include(at: Int) -> Text { `{{` + "f{at}" + `}}` }

test "a manual whose root alone has too many bytes is refused without reading the rest" {
  with_server(() => {
    ann = add_person("ann", [:writer])
    for at in 0..20 {
      write_fragment(ann, "f{at}", List.filled_by(20, include).join(""))
    }

    expect searches_to_refuse(Limits { bytes: 10 }) < 20
  })
}

type Shape = chain | star | tree | tangle

table includes(shape: Shape, outer: Int, inner: Int) -> Bool {
  :chain  | _ | _ => inner == outer + 1
  :star   | _ | _ => outer == 0
  :tree   | _ | _ => inner / 2 == outer
  :tangle | _ | _ => true
}

test "whatever a manual's shape, the work of refusing it is bounded by the limit that it's over" {
  (shape, count, bytes_each) = (each(Shape.all), 16, 128)
  with_server(() => {
    ann = add_person("ann", [:writer])
    for outer in 0..count {
      text = List.filled_by(count, at => if includes(shape, outer, at) { include(at) } else { "" })
      write_fragment(ann, "f{outer}", text.join("").pad_end(bytes_each))
    }

    for allowed in 0..count {
      for limits in [Limits { fragments: allowed }, Limits { bytes: allowed * bytes_each }] {
        // One search finds a fragment's size, and one its inclusions. It takes one fragment more to
        // pass the limit, and the database may look one further ahead.
        expect searches_to_refuse(limits) <= 2 * (allowed + 2)
      }
    }
  })
}

// ## Too much text

const no_problems: Str = `{"missing":[],"circular":[],"unapproved":[],"unauthorized_warnings":[]}`

test "asking for the problems of a manual whose text is too large gets publishing's refusal" {
  with_server(() => {
    (w, r) = (add_person("w", [:writer]), add_reviewer("r"))
    write_fragment(w, "slab", "x".repeat(200_000))
    approve(r, "slab", 1)
    write_fragment(w, "huge", `{{slab}}`.repeat(41))
    add_manual(w, "kettle", "huge")
    expect problems()
      == `{"missing":[],"circular":[],"unapproved":["huge"],"unauthorized_warnings":[]}`

    approve(r, "huge", 1)
    expect error_of(admin().get("/manuals/kettle/problems")) == "409 too_large"
    expect error_of(publish("kettle")) == "409 too_large"

    revise(w, "huge", `{{slab}}`.repeat(40))
    approve(r, "huge", 2)
    expect problems() == no_problems
    expect publish("kettle").status() == 201
    expect test_db.rows("select octet_length(text) from publication") == [[some("8000000")]]
  })
}

type Flaw = sound | unapproved | missing | circular | unauthorized

test "a manual's problems say what publishing it would, on either side of the limit on its text" {
  set_time_limit(5m)
  (flaw, extra_bytes) = (each(Flaw.all), each(0, 1, 8_000_000))
  with_server(() => {
    (ann, rex) = (add_person("ann", [:writer]), add_reviewer("rex"))

    // f6 has 8 bytes, and each of the others has ten of the next, so f0 has just 8,000,000.
    write_fragment(ann, "f6", "éééé", is_warning: true)
    for at in 0..6 { write_fragment(ann, "f{at}", include(at + 1).repeat(10)) }
    for at in 0..=6 { approve(rex, "f{at}", 1) }

    extra = if extra_bytes == 8_000_000 { include(0) } else { ".".repeat(extra_bytes) }
    flawed = match flaw {
      :missing => include(7)
      :circular => `{{body}}`
      else => ""
    }

    write_fragment(ann, "body", include(0) + extra + flawed)
    if flaw != :unapproved { approve(rex, "body", 1) }
    if flaw == :unauthorized { team.set_roles(rex, []) }
    add_manual(ann, "kettle", "body")

    (asked, published) = (admin().get("/manuals/kettle/problems"), publish("kettle"))
    expect (asked.body == no_problems) == (published.status() == 201)
    if flaw != :sound {
      expect asked.status() == 200 and asked.body == published.json_at("problems")
    } else if extra_bytes > 0 {
      expect error_of(asked) == "409 too_large" and asked.body == published.body
    } else {
      expect published.status() == 201
    }
  })
}
