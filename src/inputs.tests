// A request that says something which its route doesn't take is refused, and changes nothing.
import keys
import server/scenarios { Call, TestClient, anonymous, served_routes }
import ./team {
  add_manual, add_person, add_reviewer, admin, publish, revise, test_keys, with_server,
  write_fragment,
}
import ./writes { aim_write, saved_rows, set_up_colleagues, writes }

with scenarios
with Keys, keys.KeyChecks = test_keys()

const publications: Str = "/manuals/meter/publications"

test "a no doesn't approve, and a dry run doesn't publish" {
  with_server(() => {
    (w, r) = (add_person("w", [:writer]), add_reviewer("r"))
    write_fragment(w, "volts", "Set it to 900 V.", is_warning: true)
    add_manual(w, "meter", "volts")
    for body in [`{"approved": false, "reason": "wrong figure"}`, "no"] {
      expect r.client.post("/fragments/volts/revisions/1/approvals", body).status() == 400
    }

    expect r.client.get("/fragments/volts").text_at("state") == "pending"
    team.reject(r, "volts", 1)

    revise(w, "volts", "Set it to 90 V.")
    second = "/fragments/volts/revisions/2"
    expect w.client.post("{second}/withdrawal", `{"reason": "oops"}`).status() == 400
    expect r.client.post("{second}/approvals", `{}`).status() == 201

    for (client, status) in [(anonymous(), 401), (w.client, 403), (admin(), 400)] {
      expect client.post(publications, `{"dry_run": true}`).status() == status
    }

    expect admin().get(publications).json_at("items") == "[]"
    expect publish("meter").int_at("number") == 1

    for method in ["POST", "DELETE"] {
      request = admin().new_request(method, "/accounts/{w.id}/token", `{"from": "2099-01-01"}`)
      expect request.send().status() == 400
    }

    expect w.client.get("/manuals").status() == 200
  })
}

test "a misspelled option is refused, and doesn't shorten the search" {
  with_server(() => {
    (w, r) = (add_person("w", [:writer]), add_reviewer("r"))
    write_fragment(w, "volts", "Set it to 900 V.", is_warning: true)
    add_manual(w, "meter", "volts")
    for (number, text) in [(2, "Set it to 90 V."), (3, "Set it to 9 V.")] {
      revise(w, "volts", text)
      team.approve(r, "volts", number)
      expect admin().post("{publications}?dry_run=true", "").status() == 400
      expect publish("meter").int_at("number") == number - 1
    }

    search = "/fragments/volts/outdated"
    expect w.client.get("{search}?include_superseded=true&limit=5").json_at("items")
      == `[{"manual":"meter","publication":1,"revision":2,"is_superseded":true}]`
    misspelled = w.client.get("{search}?include-superseded=true")
    expect misspelled.status() == 400 and misspelled.text_at("field") == "include-superseded"

    for path in ["/review-queue?forme=true", "/manuals?for_me=true"] {
      expect w.client.get(path).status() == 400
    }

    expect anonymous().get("/healthz?x=1").status() == 200
  })
}

test "the caller is refused first, then an option, then the body, and then what isn't there" {
  with_server(() => {
    (w, no_roles) = (add_person("w", [:writer]), `{"roles": []}`)
    for path in ["/accounts/99/roles", "/accounts/abc/roles"] {
      for (client, status) in [(anonymous(), 401), (w.client, 403), (admin(), 400)] {
        expect client.put("{path}?x=1", no_roles).status() == status
      }

      expect admin().put("{path}?x=1", no_roles).text_at("field") == "x"
      expect admin().put(path, no_roles).status() == 404
    }

    for (query, field) in [("?x=1", "x"), ("", "a")] {
      refusal = admin().post("/manuals/none/publications{query}", `{"a": 1}`)
      expect refusal.status() == 400 and refusal.text_at("field") == field
    }

    expect publish("none").status() == 404
  })
}

// ## Every route

// Sends the request as a stranger would, and then as this client.
fn statuses_of(request: Call, client: TestClient) -> List<Int> {
  [anonymous(), copy client].map(sender => {
    sender.call(request.method, request.path, request.body).status()
  })
}

// `writes` has every route that writes, including any that are added later.
test "no write goes ahead with a body that says more than it takes, or that it can't read" {
  at = each(0..writes.size)
  with_server(() => {
    (eve, ada) = set_up_colleagues()
    (sound, roleless) = (aim_write(at, eve, ada), add_person("cy", []))
    members = sound.body[1..sound.body.size - 1].trim()
    more = if members.is_empty() { `"undo":true` } else { members + `,"undo":true` }
    bodies: List<Text> = [
      `{` + more + `}`,
      sound.body + `{"undo":true}`,
      "undo=true",
      `"no"`,
      "false",
      "null",
      "0",
      "[]",
      "[false]",
      "\{",
      " ",
    ]

    before = saved_rows()
    for body in bodies {
      request = Call { ..sound, body }
      expect request.send().status() == 400
      expect statuses_of(request, roleless.client) == [401, 403]
    }

    expect saved_rows() == before
    expect sound.send().status() is 200 | 201 | 204
  })
}

const real_options: List<Text> = ["after", "limit", "include_superseded", "for_me"]

// Each is as it's sent, and then its name.
const unknown_options: List<(Text, Text)> = [
  ("dry_run=true", "dry_run"),
  ("all", "all"),
  ("all=", "all"),
  ("LIMIT=1", "LIMIT"),
  ("limit%5B%5D=1", "limit[]"),
  ("for+me=true", "for me"),
  ("x=1;limit=1", "x"),
  ("&x=%zz&", "x"),
  ("%zz=1", "%zz"),
]

fn with_query(request: Call, query: Str) -> Call {
  Call { ..request, path: "{request.path}?{query}" }
}

fn expect_no_option_ignored(sound: Call) {
  // No option takes this value, so a route either refuses it or hasn't looked.
  for name in real_options { expect with_query(sound, "{name}=~").send().status() == 400 }
  for (query, name) in unknown_options {
    refusal = with_query(sound, query).send()
    expect refusal.status() == 400 and refusal.text_at("field") == name
  }

  expect with_query(sound, "=1").send().status() == 400
}

test "no write goes ahead with an option" {
  at = each(0..writes.size)
  with_server(() => {
    (eve, ada) = set_up_colleagues()
    (sound, roleless) = (aim_write(at, eve, ada), add_person("cy", []))
    before = saved_rows()
    expect_no_option_ignored(sound)
    expect statuses_of(with_query(sound, "dry_run=true"), roleless.client) == [401, 403]
    expect saved_rows() == before
    expect with_query(sound, "").send().status() is 200 | 201 | 204
  })
}

// This finds each route by itself, including any that are added later.
test "no read ignores an option, and every list takes those for paging" {
  with_server(() => {
    (eve, _) = set_up_colleagues()
    expect publish("hot").status() == 201
    for (method, pattern) in served_routes() {
      if method != "GET" or pattern == "/healthz" { continue }
      path = pattern.replace(":id", "{eve.id}").replace(":name", "hot").replace(":number", "1")
      sound = eve.client.new_request(method, path, "")
      expect_no_option_ignored(sound)
      expect anonymous().get("{path}?x=1").status() == 401

      reply = sound.send()
      expect reply.status() == 200
      is_list = reply.body.starts_with(`{"items":`)
      expect with_query(sound, "%6Cimit=1&after=&").send().status()
        == if is_list { 200 } else { 400 }
      if is_list {
        expect with_query(sound, "limit=1&after=&x=1").send().text_at("field") == "x"
      }
    }
  })
}
