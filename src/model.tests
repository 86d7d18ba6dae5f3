// Runs generated actions on the real server and on a plain model of the spec, and compares them.
// The model calls none of the server's code.
import json
import keys
import server/scenarios { day, move_clock }
import ./team {
  Person, add_manual, add_person, admin, authorize, test_keys, with_server, write_fragment,
}

with scenarios
with Keys, keys.KeyChecks = test_keys()

type Fragment = a | b | c
type Member = ann | bo  // Each is both a writer and a reviewer.
type DaysLeft = Int where -1 <= it <= 1

data Edit { author: Member, fragment: Fragment, include: Fragment?, marks: Bool, is_reviewed: Bool }

type Action = revise(Edit) | approve(Member, Fragment) | authorize(Member, DaysLeft) | next_day
type Actions = List<Action> where it.size <= 8

data Revision {
  number: Int,
  author: Member,
  include: Fragment?,
  is_warning: Bool,
  approvers: List<Member>,
}

data Published { text: Text, numbers: Map<Fragment, Int> }

// The manual's root is fragment a. Days count from the first of March.
type Model {
  latest: List<Revision> = [],
  today: Int = 0,
  last_days: List<Int> = [1, 1],
  published: List<Published> = [],
}

// The fragments that this one leads to, which has it only if it includes itself.
fn Model.below(self, top: Fragment) -> List<Fragment> {
  var found = List<Fragment>(), at = top
  while @latest[Int(at)].include is some(next) and not found.has(next) {
    found.push(next)
    at = next
  }

  found
}

fn Model.text(self, fragment: Fragment) -> Text {
  revision = @latest[Int(fragment)]
  "{fragment}{revision.number} " + if revision.include is some(inner) { @text(inner) } else { "" }
}

fn Model.is_authorized(self, member: Member) -> Bool { @today <= @last_days[Int(member)] }

fn Model.approve(edit self, people: [Person], member: Member, fragment: Fragment) {
  is_authorized = @is_authorized(member)
  edit revision = @latest[Int(fragment)]
  path = "/fragments/{fragment}/revisions/{revision.number}/approvals"
  status = people[Int(member)].client.post(path, "").status()
  if member == revision.author or not is_authorized {
    expect status == 403
    return
  }

  expect status == if revision.approvers.has(member) { 409 } else { 201 }
  revision.approvers.push_unique(member)
}

fn Model.revise(edit self, people: [Person], change: Edit) {
  before = @latest[Int(change.fragment)]
  (number, is_warning) = (before.number + 1, before.is_warning or change.marks)
  inclusion = if change.include is some(inner) { `{{` + inner.name + `}}` } else { "" }
  body = json.object()
    .put("text", "{change.fragment}{number} {inclusion}")
    .put("is_warning", is_warning)
    .finish()
  reply = people[Int(change.author)].client.post("/fragments/{change.fragment}/revisions", body)
  expect reply.int_at("number") == number

  @latest[Int(change.fragment)] = Revision {
    number,
    author: change.author,
    include: change.include,
    is_warning,
    approvers: [],
  }

  if change.is_reviewed {
    @approve(people, if change.author == :ann { :bo } else { :ann }, change.fragment)
  }
}

fn names(fragments: [Fragment]) -> Text { json.encode(fragments.map(fragment => "{fragment}")) }

fn Model.try_to_publish(edit self) {
  used = Fragment.all.filter(fragment => fragment == :a or @below(:a).has(fragment))
  circular = used.filter(fragment => @below(fragment).has(fragment))
  unapproved = used.filter(fragment => @latest[Int(fragment)].approvers.is_empty())
  lapsed = used.filter(fragment => {
    revision = @latest[Int(fragment)]
    revision.is_warning and not revision.approvers.any(member => @is_authorized(member))
  })

  reply = admin().post("/manuals/m/publications", "")
  if circular.is_empty() and unapproved.is_empty() and lapsed.is_empty() {
    numbers = Map.of(used, fragment => (fragment, @latest[Int(fragment)].number))
    @published.push(Published { text: @text(:a), numbers })
    expect reply.int_at("number") == @published.size
  } else {
    expect reply.json_at("problems.circular") == names(circular)
    expect reply.json_at("problems.unapproved") == names(unapproved)
    expect reply.json_at("problems.unauthorized_warnings") == names(lapsed)
  }
}

fn Model.compare_outdated(self, fragment: Fragment) {
  reply = admin().get("/fragments/{fragment}/outdated")
  carried = @published.last()?.numbers.get(fragment)
  if carried is some(number) and number < @latest[Int(fragment)].number {
    expect reply.int_at("items.size") == 1 and reply.int_at("items.0.revision") == number
  } else {
    expect reply.int_at("items.size") == 0
  }
}

// It begins with a manual that's approved, in which a includes b, and b includes the warning c.
fn set_up(people: [Person]) -> Model {
  var model = Model {}
  for person in people { authorize(person, "2027-01-01", "2027-03-02") }
  starts: [(Fragment, Fragment?, Str)] = [
    (:a, :b, `a1 {{b}}`),
    (:b, :c, `b1 {{c}}`),
    (:c, none, "c1 "),
  ]
  for (fragment, include, text) in starts {
    is_warning = fragment == :c
    write_fragment(people[0], fragment.name, text, is_warning)
    model.latest.push(Revision { number: 1, author: :ann, include, is_warning, approvers: [] })
    model.approve(people, :bo, fragment)
  }

  add_manual(people[0], "m", "a")
  model.try_to_publish()
  model
}

test "the server agrees with a plain model" (actions: Actions) {
  set_time_limit(5m)
  with_server(() => {
    people = Member.all.map(member => add_person(member.name, [:writer, :reviewer]))
    var model = set_up(people)
    for action in actions {
      match action {
        :revise(change) => {
          model.revise(people, change)
          model.compare_outdated(change.fragment)
        }
        :approve(member, fragment) => model.approve(people, member, fragment)
        :authorize(member, days_left) => {
          last_day = model.today + days_left
          model.last_days[Int(member)] = last_day
          date = if last_day < 0 { "2027-02-28" } else { "2027-03-{(last_day + 1).zero_pad(2)}" }
          authorize(people[Int(member)], "2027-01-01", date)
        }
        :next_day => {
          move_clock(day)
          model.today += 1
        }
      }

      model.try_to_publish()
    }

    for fragment in Fragment.all { model.compare_outdated(fragment) }
    for at, published in model.published {
      expect admin().get("/manuals/m/publications/{at + 1}/text").body == published.text
    }
  })
}
