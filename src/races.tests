// Requests that overlap. Most tests here hold one up while something that it relies on is taken
// away. Once that has been answered, people act on it, so the request mustn't save anything
// afterward.
import keys
import tasks
import server/db
import server/scenarios { Call, Reply, TestClient, checkpoint, wait }
import server/test_db
import ./team {
  Person, Verdict, add_manual, add_person, add_ready_manual, add_reviewer, admin, approve,
  authorize, error_of, give, publish, rename, revise, test_keys, with_server, write_fragment,
}
import ./writes { add_colleague, aim_write, saved_rows, set_up_colleagues, slow_no_body, writes }

with scenarios
with Keys, keys.KeyChecks = test_keys()

// ## Holding a request up

// A request waits for its own body, after the handler's checks, after its first write, or after the
// database's checks.
type Pause = before_it_begins | before_it_saves | while_it_saves | before_it_commits

const database_pauses: List<Pause> = [:before_it_saves, :while_it_saves, :before_it_commits]

// The next transaction that writes to any table waits at that point. Later ones don't.
fn hold_up_next_write(pause: Pause, time: Duration) {
  with db.Pool = db.new_pool(), db.Db = test_db.of_scene() {
    _ = db.execute("""
      do $$ declare name text; begin
        create sequence before_it_saves;
        create sequence while_it_saves;
        create sequence before_it_commits;
        create function hold_up() returns trigger language plpgsql as 'begin
          if nextval(tg_argv[0]) = 1 then perform pg_advisory_xact_lock(hashtext(tg_argv[0])); end if;
          return null;
        end';
        for name in select tablename from pg_tables
            where schemaname = 'public' and not starts_with(tablename, 'st_') loop
          execute format('
            create trigger hold_up_save before insert or update or delete on %1$I
              execute function hold_up(before_it_saves);
            create trigger hold_up_midway after insert or update or delete on %1$I
              execute function hold_up(while_it_saves);
            create constraint trigger hold_up_commit after insert or update or delete on %1$I
              initially deferred for each row execute function hold_up(before_it_commits)', name);
        end loop;
      end $$
      """)
    db.snapshot(tx => {
      _ = tx.one<Int>("select 1 from pg_advisory_xact_lock(hashtext({pause.name}))")
      _ = Timer.sleep(time)
    })
  }
}

// Runs `meanwhile` while the request is held up, and returns the request's reply and its result.
// The pause is under 3 s, after which the server library would sign the caller in again.
fn overlap<T>(request: Call, pause: Pause, meanwhile: concurrent fn() -> T) -> (Reply, T) {
  send_duration = if pause == :before_it_begins { 2s } else { 0s }
  (reply, _, result) = tasks.all(
    () => {
      wait(100ms)
      sent_at = Clock.monotonic()
      late_reply = Call { ..request, send_duration }.send()
      expect Clock.monotonic() - sent_at > 1s
      late_reply
    },
    () => if pause != :before_it_begins { hold_up_next_write(pause, 2s) },
    () => {
      wait(1s)
      meanwhile()
    },
  )

  (reply, result)
}

// Like `overlap`, and expects that nothing is saved once `take_away` has been answered.
fn race(request: Call, pause: Pause, take_away: concurrent fn()) -> Reply {
  (reply, rows_when_answered) = overlap(request, pause, () => {
    take_away()
    saved_rows()
  })

  expect saved_rows() == rows_when_answered
  reply
}

// ## The caller's own access

type Loss = token_revoked | token_replaced | roles | dates

fn inflict(loss: Loss, person: Person) {
  path = "/accounts/{person.id}"
  match loss {
    :token_revoked => expect admin().delete("{path}/token").status() == 204
    :token_replaced => expect admin().post("{path}/token", "").status() == 201
    :roles => team.set_roles(person, [])
    :dates => authorize(person, "2026-01-01", "2026-12-31")
  }
}

test "nothing is saved for a caller after they've lost the access that it needs" {
  set_time_limit(5m)
  (at, loss, pause) = (each(0..writes.size), each(Loss.all), each(Pause.all))
  (_, pattern, _) = writes[at]
  is_review = pattern.ends_with("/approvals") or pattern.ends_with("/rejection")
  if loss == :dates and not is_review { return }  // Nothing else needs them.

  with_server(() => {
    (_, ada) = set_up_colleagues()

    // The caller has approved nothing, or publishing would also lock their account as an
    // approver's.
    caller = add_colleague("cy")
    reply = race(aim_write(at, caller, ada), pause, () => inflict(loss, caller))
    expect match (pause, loss) {
      (:before_it_saves | :while_it_saves | :before_it_commits, _) =>
        reply.status() is 200 | 201 | 204
      (_, :token_revoked | :token_replaced) => reply.status() == 401
      _ => reply.status() == 403
    }
  })
}

// Taking turns isn't enough here, since the write's transaction began before its wait.
test "a write that queues behind the loss of its access is refused" {
  (what, body, code) = each(
    ("roles", `{"roles":[]}`, "wrong_role"),
    ("authorization", `{"periods":[]}`, "not_authorized"),
  )
  with_server(() => {
    rex = add_reviewer("rex")
    write_fragment(add_person("ann", [:writer]), "hot", "Hot!")
    taking_away = admin().new_request("PUT", "/accounts/{rex.id}/{what}", body)
    (_, reply) = overlap(taking_away, :before_it_commits, () => give(rex, :approvals, "hot", 1))
    expect error_of(reply) == "403 {code}"
  })
}

test "an administrator can't outlast their token by asking slowly for a new one" {
  with_server(() => {
    eve = add_person("eve", [:admin])
    path = "/accounts/{eve.id}/token"
    (renewal, _) = tasks.all(
      () => eve.client.with_slow_body(2s).post(path, slow_no_body),
      () => {
        wait(1s)
        expect admin().delete(path).status() == 204
      },
    )

    expect renewal.status() == 401
  })
}

test "of two administrators who revoke each other's tokens at once, one keeps theirs" {
  with_server(() => {
    rivals = [add_person("eve", [:admin]), add_person("ada", [:admin])]
    statuses = tasks.map_index(2, i => {
      rivals[i].client.delete("/accounts/{rivals[1 - i].id}/token").status()
    })

    expect statuses.sorted() == [204, 401]
    for i, rival in rivals {
      expect rival.client.get("/accounts").status() == if statuses[i] == 204 { 200 } else { 401 }
    }
  })
}

// ## Approving and turning down

test "a verdict that's held up while the opposite one is given doesn't stand beside it" {
  turning_down: Verdict = each(:rejection, :withdrawal)
  (slow, quick) = each((Verdict.approvals, turning_down), (turning_down, Verdict.approvals))
  pause = each(database_pauses)
  with_server(() => {
    // By verdict.
    people = [add_reviewer("rex"), add_reviewer("sue"), add_person("ann", [:writer])]
    write_fragment(people[2], "hot", "Hot!")
    path = "/fragments/hot/revisions/1/{slow}"
    request = people[Int(slow)].client.new_request("POST", path, slow.body)
    (slow_reply, quick_reply) =
      overlap(request, pause, () => give(people[Int(quick)], quick, "hot", 1))
    expect [slow_reply.status(), quick_reply.status()].sorted() == [201, 409]
    (winner, refusal) = if slow_reply.status() == 201 {
      (slow, quick_reply)
    } else {
      (quick, slow_reply)
    }

    expect error_of(refusal)
      == if winner == :approvals { "409 has_approval" } else { "409 turned_down" }
    expect test_db.rows("select 1 from approval union all select 1 from turndown").size == 1
  })
}

// ## What a publication relies on

fn ask_to_publish(client: TestClient) -> Call {
  client.new_request("POST", "/manuals/kettle/publications", slow_no_body)
}

test "publications that race with each other and with a writer have only what was approved" {
  with_server(() => {
    ann = add_person("ann", [:writer])
    add_ready_manual("kettle", ann, add_reviewer("rex"))
    path = "/manuals/kettle/publications"
    expect tasks.map_index(3, _ => publish("kettle").int_at("number")).sorted() == [1, 2, 3]

    writer_turn = each(0..3)
    replies = tasks.map_index(3, turn => {
      if turn != writer_turn { return publish("kettle") }
      ann.client.post("/fragments/kettle/revisions", `{"text":"Unreviewed."}`)
    })

    expect replies[writer_turn].status() == 201
    expect replies.all(reply => reply.status() == 201 or reply.text_at("code") == "unpublishable")

    published = 3 + replies.count(reply => reply.status() == 201) - 1
    expect admin().get(path).int_at("items.size") == published
    for number in 1..=published {
      expect admin().get("{path}/{number}/text").body == "Hot, says kettle."
    }
  })
}

test "a publication that races with the end of an authorization is whole, or is refused" {
  with_server(() => {
    rex = add_reviewer("rex")
    add_ready_manual("kettle", add_person("ann", [:writer]), rex)
    (what, body) = each(("roles", `{"roles":[]}`), ("authorization", `{"periods":[]}`))
    (path, ending_turn) = ("/manuals/kettle/publications", each(0..3))
    var replies = tasks.map_index(3, turn => {
      if turn != ending_turn { return publish("kettle") }
      admin().put("/accounts/{rex.id}/{what}", body)
    })

    expect replies.remove(ending_turn).status() == if what == "roles" { 200 } else { 204 }
    expect replies.all(reply => reply.status() == 201 or reply.text_at("code") == "unpublishable")
    expect publish("kettle").json_at("problems.unauthorized_warnings") == `["kettle"]`

    published = replies.count(reply => reply.status() == 201)
    expect admin().get(path).int_at("items.size") == published
    for number in 1..=published {
      expect admin().get("{path}/{number}").int_at("revisions.0.approved_by") == rex.id
    }
  })
}

test "a manual with the old warning isn't published after the search for it has found none" {
  with_server(() => {
    (ann, rex) = (add_person("ann", [:writer]), add_reviewer("rex"))
    write_fragment(ann, "hot", "Warm.", is_warning: true)
    approve(rex, "hot", 1)
    add_manual(ann, "kettle", "hot")

    (_, found) = overlap(ask_to_publish(admin()), :before_it_saves, () => {
      revise(ann, "hot", "Scalding!")
      ann.client.get("/fragments/hot/outdated").body
    })

    expect ann.client.get("/fragments/hot/outdated").body == found
  })
}

// The approver is that of the fragment with this name, and of no other.
type Upset = new_revision(Text) | approver_loses(Text, Loss)

test "no publication appears after a change that would have had it refused" {
  set_time_limit(5m)
  upsets: List<Upset> = [
    :new_revision("body"),
    :new_revision("steps"),
    :new_revision("hot"),
    :new_revision("degrees"),
    :approver_loses("hot", :roles),
    :approver_loses("hot", :dates),
    :approver_loses("degrees", :roles),
    :approver_loses("degrees", :dates),
  ]
  (upset, pause) = (each(upsets), each(Pause.all))
  with_server(() => {
    (ann, sue, rex) = (add_person("ann", [:writer]), add_reviewer("sue"), add_reviewer("rex"))
    for (name, text) in [
      ("body", `{{steps}}`),
      ("steps", `Boil. {{hot}}`),
      ("hot", `Hot! {{limit}}`),
      ("limit", `{{degrees}} C`),
      ("degrees", "90"),
    ] {
      write_fragment(ann, name, text, is_warning: name == "hot")
      is_rexs = upset is :approver_loses(approved, _) and approved == name
      approve(if is_rexs { rex } else { sue }, name, 1)
    }

    add_manual(ann, "kettle", "body")

    // Another administrator publishes, since one account's writes take turns.
    boss = add_person("boss", [:admin])
    reply = race(ask_to_publish(boss.client), pause, () => match upset {
      :new_revision(name) => revise(ann, name, "Changed.")
      :approver_loses(_, loss) => inflict(loss, rex)
    })

    if pause == :before_it_commits {
      expect reply.status() == 201
    } else {
      expect reply.text_at("code") == "unpublishable"
    }
  })
}

// ## Renaming

// Asks for the name "boiler", for that manual or else for a new one.
fn ask_for_boiler(writer: Person, manual: Str?) -> Call {
  name = manual
    else return writer.client.new_request("POST", "/manuals", `{"name":"boiler","root":"hot"}`)
  writer.client.new_request("PUT", "/manuals/{name}/name", `{"name":"boiler"}`)
}

test "of two requests for one name, or to rename one manual, just one succeeds" {
  set_time_limit(5m)
  manuals: List<Str?> = ["kettle", "pot", none]
  (quick, slow) = (each(manuals), each(manuals))
  pause = each(database_pauses)
  with_server(() => {
    (ann, bo) = (add_person("ann", [:writer]), add_person("bo", [:writer]))
    write_fragment(ann, "hot", "Hot!")
    for name in ["kettle", "pot"] { add_manual(ann, name, "hot") }

    (held, passing) =
      overlap(ask_for_boiler(bo, slow), pause, () => ask_for_boiler(ann, quick).send())
    (winner, loser) = if pause == :before_it_saves { (passing, held) } else { (held, passing) }
    expect admin().get("/manuals/boiler").body == winner.body
    if quick == slow and quick is not none {
      expect loser.status() == 404
    } else {
      expect error_of(loser) == "409 name_taken"
    }
  })
}

// Publishes the kettle once. Returns a writer who approved its warning, so that publishing and
// their renaming both lock their account and the manual.
fn set_up_renamer() -> Person {
  rex = add_reviewer("rex")
  team.set_roles(rex, [:writer, :reviewer])
  write_fragment(add_person("ann", [:writer]), "hot", "Hot!", is_warning: true)
  approve(rex, "hot", 1)
  add_manual(rex, "kettle", "hot")
  expect publish("kettle").int_at("number") == 1
  rex
}

test "a publication that's held up while its manual is renamed comes first, or isn't made" {
  pause = each(Pause.all)
  with_server(() => {
    rex = set_up_renamer()
    reply = race(ask_to_publish(admin()), pause, () => {
      expect rename(rex.client, "kettle", "boiler").status() == 200
    })

    next_number = publish("boiler").int_at("number")
    expect (reply.status(), next_number)
      == if pause == :before_it_commits { (201, 3) } else { (404, 2) }
  })
}

test "a rename that's held up while its manual is published leaves no gap or repeat" {
  pause = each(database_pauses)
  with_server(() => {
    renaming = ask_for_boiler(set_up_renamer(), "kettle")
    (renamed, published) = overlap(renaming, pause, () => publish("kettle"))
    next_number = publish("boiler").int_at("number")
    expect renamed.status() == 200
    expect (published.status(), next_number)
      == if pause == :before_it_saves { (201, 3) } else { (404, 2) }
  })
}

test "a publication that's held up doesn't take the number of one under the manual's new name" {
  pause = each(Pause.all)
  with_server(() => {
    (rex, boss) = (set_up_renamer(), add_person("boss", [:admin]))
    comes_first = pause == :before_it_commits
    reply = race(ask_to_publish(admin()), pause, () => {
      expect rename(rex.client, "kettle", "boiler").status() == 200
      expect boss.client.post("/manuals/boiler/publications", "").int_at("number")
        == if comes_first { 3 } else { 2 }
    })

    expect reply.status() == if comes_first { 201 } else { 404 }
  })
}

// Two administrators, since one account's writes take turns.
test "a publication that's held up while another is made doesn't take its number" {
  pause = each(database_pauses)
  with_server(() => {
    _ = set_up_renamer()
    boss = add_person("boss", [:admin])
    (slow, quick) =
      overlap(ask_to_publish(admin()), pause, () => ask_to_publish(boss.client).send())
    expect (quick.status(), slow.status()) == (201, 201)
    expect (quick.int_at("number"), slow.int_at("number"))
      == if pause == :before_it_saves { (2, 3) } else { (3, 2) }
  })
}

// ## Deadlocks

// Only publishing and changing an account lock what belongs to someone else's account.
test "no write deadlocks with publishing, and no two changes to accounts do" {
  set_time_limit(5m)
  (slow, quick) = (each(0..writes.size), each(0..writes.size))
  patterns = [copy writes[slow].1, copy writes[quick].1]
  if not patterns.any(pattern => pattern.ends_with("/publications"))
      and not patterns.all(pattern => pattern.contains(":id")) {
    return
  }

  pause = each(database_pauses)
  with_server(() => {
    (eve, ada) = set_up_colleagues()
    since = checkpoint()
    (slow_reply, quick_reply) =
      overlap(aim_write(slow, eve, ada), pause, () => aim_write(quick, ada, eve).send())
    expect not since.was_logged("40P01")
    expect min(quick_reply.status(), slow_reply.status()) is 200 | 201 | 204
    expect max(quick_reply.status(), slow_reply.status()) < 500
  })
}
