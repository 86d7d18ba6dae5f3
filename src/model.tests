// Runs generated actions on the real server and on a plain model of the spec, and compares them.
// The model calls none of the server's code.
import json { Json }
import keys
import server/scenarios { Reply, day, move_clock }
import ./access { Role }
import ./team { Person, add_manual, add_person, admin, test_keys, with_server }

with scenarios
with Keys, keys.KeyChecks = test_keys()

// ## What can happen

type Fragment = a | b | c | d | e  // At first e doesn't exist.
type Member = ann | bo | cy

table Manual | root: Fragment {
  iron       | :c
  kettle     | :a
  toaster    | :b
}

// What a manual may be renamed to. The first three are the names that they begin with.
type Title = iron | kettle | toaster | boiler | urn

type Inclusions = List<Fragment> where it.size <= 3

// A change that's reviewed is then offered to the next member for approval.
data Edit {
  author: Member,
  fragment: Fragment,
  includes: Inclusions,
  mark: Bool?,
  is_reviewed: Bool,
}

// A period's ends count from the day on which it's recorded.
type Offset = Int where -1 <= it <= 2
type Periods = List<(Offset, Offset)> where it.size <= 2

// How many revisions before the fragment's highest-numbered.
type Age = Int where 0 <= it <= 2

type Action =
  | write(Edit)
  | approve(Member, Fragment)
  | approve_first_revision(Member, Fragment)
  | reject(Member, Fragment, Age)
  | withdraw(Member, Fragment, Age)
  | authorize(Member, Periods)
  | toggle_role(Member, Role)
  | publish_as(Member, Manual)
  | rename(Member, Manual, Title)
  | next_day

// After the action, the first administrator tries to publish the manual.
type Steps = List<(Action, Manual)> where it.size <= 10

// ## The model

data Revision {
  number: Int,
  author: Member,
  includes: List<Fragment>,
  is_warning: Bool,
  approvers: List<Member>,  // Earliest first.
  turned_down_by: Member? = none,
}

// These three are compared with the server's JSON.
data Used is Json {
  fragment: Text,
  number: Int,
  is_warning: Bool,
  author_id: Int,
  approved_by: Int,
}

data Carrier is Json { manual: Text, publication: Int, revision: Int, is_superseded: Bool }

data Problems is Json {
  missing: List<Text>,
  circular: List<Text>,
  unapproved: List<Text>,
  unauthorized_warnings: List<Text>,
}

// `name` is what the manual was called at the time, and `below` has what each fragment led to.
data Published { name: Text, text: Text, used: List<Used>, below: List<Set<Fragment>> }
data Account { person: Person, roles: List<Role>, days: List<(Int, Int)> }

// The first four lists have an entry for every case of their type. Days count from the first of
// March.
type Model {
  accounts: List<Account>,
  revisions: List<List<Revision>> = Fragment.all.map(_ => List<Revision>()),
  published: List<List<Published>> = Manual.all.map(_ => List<Published>()),
  // Earliest first.
  titles: List<List<Text>> = Manual.all.map(manual => List.filled(1, "{manual}")),
  saved: List<(Fragment, Int)> = [],  // Each revision's fragment and number, earliest first.
  today: Int = 0,
}

fn Model.current(self, fragment: Fragment) -> read Revision? {
  @revisions[Int(fragment)].last_where(revision => revision.turned_down_by is none)
}

fn Model.name(self, manual: Manual) -> Text {
  @titles[Int(manual)].last() else panic("a manual begins with a name")
}

fn Model.by_name(self) -> List<Manual> { Manual.all.sorted_by(manual => @name(manual)) }

fn Model.id(self, member: Member) -> Int { @accounts[Int(member)].person.id }
fn Model.holds(self, member: Member, role: Role) -> Bool { @accounts[Int(member)].roles.has(role) }

fn Model.is_authorized(self, member: Member) -> Bool {
  @holds(member, :reviewer)
    and @accounts[Int(member)].days.any(((first, last)) => first <= @today <= last)
}

// The fragments that this one leads to, which has it only if it includes itself.
fn Model.below(self, top: Fragment) -> Set<Fragment> {
  var found = Set<Fragment>()
  for _ in Fragment.all {
    for outer in Fragment.all {
      if (outer == top or found.has(outer)) and @current(outer) is some(revision) {
        found.extend(revision.includes)
      }
    }
  }

  found
}

fn Model.needed_by(self, manual: Manual) -> List<Fragment> {
  Fragment.all.filter(fragment => fragment == manual.root or @below(manual.root).has(fragment))
}

fn Model.is_marked(self, fragment: Fragment) -> Bool { @current(fragment)?.is_warning else false }

// Whether it's one of the manual's warnings, or any of those leads to it.
fn Model.is_in_warning(self, manual: Manual, fragment: Fragment) -> Bool {
  @needed_by(manual).any(top => @is_marked(top) and (top == fragment or @below(top).has(fragment)))
}

fn Model.approver(self, manual: Manual, fragment: Fragment) -> Member? {
  revision = try @current(fragment)
  revision.approvers.first_where(member => {
    not @is_in_warning(manual, fragment) or @is_authorized(member)
  })
}

fn names(fragments: [Fragment]) -> List<Text> { fragments.map(fragment => "{fragment}") }

fn Model.problems(self, manual: Manual) -> Problems {
  needed = @needed_by(manual)
  Problems {
    missing: names(needed.filter(fragment => @current(fragment) is none)),
    circular: names(needed.filter(fragment => @below(fragment).has(fragment))),
    unapproved: names(needed.filter(fragment => {
      @current(fragment) is some(revision) and revision.approvers.is_empty()
    })),
    unauthorized_warnings: names(needed.filter(fragment => {
      @current(fragment) is not none
        and @is_in_warning(manual, fragment)
        and @approver(manual, fragment) is none
    })),
  }
}

fn Model.text(self, fragment: Fragment) -> Text {
  revision = @current(fragment) else panic("a missing fragment isn't published")
  "<{fragment}{revision.number}" + revision.includes.map(inner => " {@text(inner)}").join("") + ">"
}

fn Model.used(self, manual: Manual, fragment: Fragment) -> Used {
  revision = @current(fragment) else panic("a missing fragment isn't published")
  Used {
    fragment: fragment.name,
    number: revision.number,
    is_warning: revision.is_warning,
    author_id: @id(revision.author),
    approved_by: @id(
      @approver(manual, fragment) else panic("an unapproved fragment isn't published")
    ),
  }
}

fn Model.has_older(self, published: Published, fragment: Fragment) -> Bool {
  current = @current(fragment) else return false
  published.used.any(used => used.fragment == fragment.name and used.number < current.number)
}

fn Model.carriers(self, fragment: Fragment) -> List<Carrier> {
  var found = List<Carrier>()
  for manual in @by_name() {
    editions = @published[Int(manual)]
    for at, published in editions {
      used = published.used.first_where(used => used.fragment == fragment.name) else continue
      has_older_part = published.below[Int(fragment)].any(inner => @has_older(published, inner))
      if not (@has_older(published, fragment) or @is_marked(fragment) and has_older_part) {
        continue
      }

      found.push(Carrier {
        manual: @name(manual),
        publication: at + 1,
        revision: used.number,
        is_superseded: at + 1 < editions.size,
      })
    }
  }

  found
}

// In the form of team.queue_of. With a member, it has just what they could approve now.
fn Model.queue(self, only_for: Member? = none) -> List<Text> {
  var found = List<Text>()
  for (fragment, number) in @saved {
    revision = @current(fragment) else continue
    if revision.number != number { continue }
    if only_for is some(member)
        and (not @is_authorized(member)
          or revision.author == member
          or revision.approvers.has(member)) {
      continue
    }

    in_warning =
      Fragment.all.any(top => @is_marked(top) and (top == fragment or @below(top).has(fragment)))
    mark = if in_warning { "!" } else { "" }
    if revision.approvers.is_empty() {
      found.push("{fragment}/{number} approval{mark}")
    } else if in_warning and not revision.approvers.any(approver => @is_authorized(approver)) {
      found.push("{fragment}/{number} renewal{mark}")
    }
  }

  found
}

// ## Acting on both

fn Model.post(self, member: Member, path: Str, body: Str = "") -> Reply {
  @accounts[Int(member)].person.client.post(path, body)
}

fn Model.write(edit self, change: Edit) {
  (author, fragment) = (change.author, change.fragment)
  number = @revisions[Int(fragment)].size + 1
  was_warning = @is_marked(fragment)
  is_warning = change.mark else @revisions[Int(fragment)].last()?.is_warning else false

  inclusions = change.includes.map(inner => ` {{` + inner.name + `}}`).join("")
  body = json.object().put("text", "<{fragment}{number}{inclusions}>")
  reply = if number == 1 {
    @post(
      author,
      "/fragments",
      body.put("name", fragment.name).put("is_warning", is_warning).finish(),
    )
  } else {
    @post(author, "/fragments/{fragment}/revisions", body.put("is_warning", change.mark).finish())
  }

  if not @holds(author, :writer) {
    expect reply.text_at("code") == "wrong_role"
  } else if was_warning and not is_warning {
    expect reply.text_at("code") == "stays_a_warning"
  } else {
    expect reply.int_at("number") == number
    revision = Revision { number, author, includes: change.includes, is_warning, approvers: [] }
    @revisions[Int(fragment)].push(revision)
    @saved.push((fragment, number))
    if change.is_reviewed {
      @approve(Member.all[(Int(author) + 1) % 3], fragment, number)
    }
  }
}

fn Model.approve(edit self, member: Member, fragment: Fragment, number: Int) {
  reply = @post(member, "/fragments/{fragment}/revisions/{number}/approvals")
  revision = @revisions[Int(fragment)].get(number - 1)
  if not @holds(member, :reviewer) {
    expect reply.text_at("code") == "wrong_role"
  } else if revision is none {
    expect reply.status() == 404
  } else if revision?.author == member or not @is_authorized(member) {
    expect reply.status() == 403
  } else if revision?.turned_down_by is not none {
    expect reply.text_at("code") == "turned_down"
  } else {
    edit approvers = @revisions[Int(fragment)][number - 1].approvers
    expect reply.status() == if approvers.has(member) { 409 } else { 201 }
    approvers.push_unique(member)
  }
}

fn Model.turn_down(edit self, member: Member, verdict: team.Verdict, fragment: Fragment, age: Age) {
  number = @revisions[Int(fragment)].size - age
  reply = team.give(@accounts[Int(member)].person, verdict, fragment.name, number)
  if not @holds(member, if verdict == :rejection { :reviewer } else { :writer }) {
    expect reply.text_at("code") == "wrong_role"
  } else if number < 1 {
    expect reply.status() == 404
  } else if @refusal_to_turn_down(member, verdict, @revisions[Int(fragment)][number - 1])
      is some(refusal) {
    expect team.error_of(reply) == refusal
  } else {
    expect reply.status() == 201
    @revisions[Int(fragment)][number - 1].turned_down_by = member
    for searched in Fragment.all { @compare_outdated(searched) }
  }
}

fn Model.refusal_to_turn_down(
  self,
  member: Member,
  verdict: team.Verdict,
  revision: Revision,
) -> Text? {
  if verdict == :withdrawal and revision.author != member { return "403 not_author" }
  if verdict == :rejection and revision.author == member { return "403 own_revision" }
  if verdict == :rejection and not @is_authorized(member) { return "403 not_authorized" }
  if not revision.approvers.is_empty() { return "409 has_approval" }
  if revision.turned_down_by is not none { return "409 turned_down" }
  none
}

fn date(offset: Int) -> Text {
  if offset < 0 { "2027-02-28" } else { "2027-03-{(offset + 1).zero_pad(2)}" }
}

fn Model.authorize(edit self, member: Member, periods: Periods) {
  days = periods.map(((a, b)) => (@today + min(a, b), @today + max(a, b)))
  listed = days.map(((first, last)) => {
    json.object().put("first_day", date(first)).put("last_day", date(last)).finish()
  })

  body = "\{\"periods\":[{listed.join(",")}]}"
  expect admin().put("/accounts/{@id(member)}/authorization", body).status() == 204
  @accounts[Int(member)].days = days
}

fn Model.toggle_role(edit self, member: Member, role: Role) {
  edit account = @accounts[Int(member)]
  if account.roles.has(role) {
    account.roles.retain(held => held != role)
  } else {
    account.roles.push(role)
  }

  team.set_roles(account.person, account.roles)
}

fn Model.rename(edit self, member: Member, manual: Manual, title: Title) {
  reply = team.rename(@accounts[Int(member)].person.client, @name(manual), title.name)
  if not @holds(member, :writer) {
    expect reply.text_at("code") == "wrong_role"
  } else if Manual.all.any(other => other != manual and @titles[Int(other)].has(title.name)) {
    expect team.error_of(reply) == "409 name_taken"
  } else {
    expect reply.text_at("name") == title.name and reply.text_at("root") == manual.root.name
    @titles[Int(manual)].push(title.name)
    for searched in Fragment.all { @compare_outdated(searched) }
  }
}

// The order of the missing fragments isn't specified.
fn read_problems(text: Str) -> Problems {
  var problems = json.decode_strict<Problems>(text)
  problems.missing.sort()
  problems
}

// Without a member, it's the first administrator who asks.
fn Model.publish(edit self, manual: Manual, member: Member? = none) {
  path = "/manuals/{@name(manual)}/publications"
  reply = if member is some(caller) { @post(caller, path) } else { admin().post(path, "") }
  problems = @problems(manual)
  if member is some(caller) and not @holds(caller, :admin) {
    expect reply.text_at("code") == "wrong_role"
  } else if problems
      != Problems { missing: [], circular: [], unapproved: [], unauthorized_warnings: [] } {
    expect reply.status() == 409 and read_problems(reply.json_at("problems")) == problems
  } else {
    used = @needed_by(manual).map(fragment => @used(manual, fragment))
    below = Fragment.all.map(fragment => @below(fragment))
    published = Published { name: @name(manual), text: @text(manual.root), used, below }
    @published[Int(manual)].push(published)
    expect reply.int_at("number") == @published[Int(manual)].size
    expect reply.int_at("published_by") == if member is some(caller) { @id(caller) } else { 1 }
  }
}

fn Model.act(edit self, action: Action) {
  match action {
    :write(change) => {
      @write(change)
      for fragment in Fragment.all {
        if fragment == change.fragment or @below(fragment).has(change.fragment) {
          @compare_outdated(fragment)
        }
      }
    }
    :approve(member, fragment) => @approve(member, fragment, @revisions[Int(fragment)].size)
    :approve_first_revision(member, fragment) => @approve(member, fragment, 1)
    :reject(member, fragment, age) => @turn_down(member, :rejection, fragment, age)
    :withdraw(member, fragment, age) => @turn_down(member, :withdrawal, fragment, age)
    :authorize(member, periods) => @authorize(member, periods)
    :toggle_role(member, role) => @toggle_role(member, role)
    :publish_as(member, manual) => @publish(manual, member)
    :rename(member, manual, title) => @rename(member, manual, title)
    :next_day => {
      move_clock(day)
      @today += 1
    }
  }
}

// ## Comparing

fn Model.compare_outdated(self, fragment: Fragment) {
  if @revisions[Int(fragment)].is_empty() { return }
  (path, carriers) = ("/fragments/{fragment}/outdated", @carriers(fragment))
  expect admin().get("{path}?include_superseded=true").json_at("items") == json.encode(carriers)
  expect admin().get(path).json_at("items")
    == json.encode(carriers.filter(carrier => not carrier.is_superseded))
}

fn Model.compare_queue(self, member: Member, manual: Manual) {
  person = @accounts[Int(member)].person
  queue = team.queue_of(person)
  expect queue == @queue()
  expect team.queue_of(person, "for_me=true") == @queue(only_for: member)

  // Whatever the model says, no manual waits for a review that nobody is asked for.
  problems = read_problems(admin().get("/manuals/{@name(manual)}/problems").body)
  for name in problems.unapproved + problems.unauthorized_warnings {
    expect queue.any(item => item.starts_with("{name}/"))
  }
}

fn Model.compare_approvals(self, fragment: Fragment) {
  for revision in @revisions[Int(fragment)] {
    reply = admin().get("/fragments/{fragment}/revisions/{revision.number}/approvals")
    ids = List.filled_by(reply.int_at("items.size"), at => reply.int_at("items.{at}.reviewer_id"))
    expect ids == revision.approvers.map(member => @id(member)).sorted()
  }
}

fn Model.compare_manual(self, manual: Manual) {
  expect read_problems(admin().get("/manuals/{@name(manual)}/problems").body) == @problems(manual)
  for name in Set.of(@titles[Int(manual)]) {
    expect admin().get("/manuals/{name}").status() == if name == @name(manual) { 200 } else { 404 }
    @compare_publications(manual, name)
  }
}

fn Model.compare_publications(self, manual: Manual, name: Str) {
  path = "/manuals/{name}/publications"
  expect admin().get(path).int_at("items.size") == @published[Int(manual)].size
  for at, published in @published[Int(manual)] {
    expect admin().get("{path}/{at + 1}/text").body == published.text
    shown = admin().get("{path}/{at + 1}")
    expect shown.text_at("text") == published.text and shown.text_at("manual") == published.name
    expect shown.json_at("revisions") == json.encode(published.used)
  }
}

fn reviewed(
  author: Member,
  fragment: Fragment,
  includes: Inclusions,
  mark: Bool? = none,
) -> Action {
  :write(Edit { author, fragment, includes, mark, is_reviewed: true })
}

fn unreviewed(
  author: Member,
  fragment: Fragment,
  includes: Inclusions,
  mark: Bool? = none,
) -> Action {
  :write(Edit { author, fragment, includes, mark, is_reviewed: false })
}

// At first all three manuals are published, and they share the warning d. The kettle gets to it by
// two paths, through the roots of the other two. Everyone writes and reviews, until tomorrow.
fn set_up() -> Model {
  roles: List<Role> = [:writer, :reviewer]
  var model = Model {
    accounts: Member.all.map(member => Account {
      person: add_person(member.name, roles),
      roles,
      days: [],
    }),
  }

  for member in Member.all { model.authorize(member, [(-1, 1)]) }
  model.act(reviewed(:ann, :a, [:b, :c]))
  model.act(reviewed(:bo, :b, [:d]))
  model.act(reviewed(:cy, :c, [:d, :d]))
  model.act(reviewed(:ann, :d, [], mark: true))
  for manual in reverse Manual.all {
    add_manual(model.accounts[0].person, manual.name, manual.root.name)
    model.publish(manual)
  }

  model
}

// Returns how many publications each manual ends with.
fn compare(steps: [(Action, Manual)]) -> List<Int> {
  var model = set_up()
  for at, (action, manual) in steps {
    model.act(action)
    model.publish(manual)
    model.compare_queue(Member.all[at % 3], manual)
  }

  for fragment in Fragment.all {
    model.compare_outdated(fragment)
    model.compare_approvals(fragment)
  }

  for manual in Manual.all { model.compare_manual(manual) }
  model.published.map(editions => editions.size)
}

test "the server agrees with a plain model" (steps: Steps) {
  set_time_limit(5m)
  with_server(() => _ = compare(steps))
}

// After these, the warning d includes c, which includes e, and neither of those is marked. The
// toaster has them inside the warning, the iron has them outside, and the kettle has both.
fn nest_in_warning() -> List<(Action, Manual)> {
  [
    (reviewed(:cy, :e, []), :iron),
    (reviewed(:bo, :c, [:e]), :iron),
    (reviewed(:ann, :d, [:c]), :toaster),
    (:approve(:cy, :a), :kettle),
  ]
}

test "the server agrees with the model when a warning includes other fragments" (steps: Steps) {
  set_time_limit(5m)
  with_server(() => _ = compare(nest_in_warning() + steps))
}

test "the search is exact when any fragment in or around a warning is rewritten to include any other" {
  set_time_limit(5m)
  (changed, included) = (each(Fragment.all), each(Fragment.all))
  with_server(() => {
    _ = compare(
      nest_in_warning() + [
        (reviewed(:cy, changed, if included == changed { [] } else { [included] }), :toaster),
        (reviewed(:ann, :e, []), :kettle),
      ]
    )
  })
}

test "each manual is judged by its own warnings when any approver loses their role or dates" {
  set_time_limit(5m)
  (lapsed, manual) = (each(Member.all), each(Manual.all))
  loss = each(Action.toggle_role(lapsed, :reviewer), Action.authorize(lapsed, [(-1, -1)]))

  // Whoever may then approves each fragment again, so that the credit passes to them.
  var steps = nest_in_warning() + [(loss, manual)]
  for fragment in Fragment.all {
    for member in Member.all.filter(member => member != lapsed) {
      steps.push((:approve(member, fragment), manual))
    }
  }

  with_server(() => _ = compare(steps))
}

// Generated steps seldom mend what they break, so these stories do.

test "a shared warning changes, and its manuals catch up one at a time" {
  with_server(() => {
    expect compare([
      (reviewed(:bo, :d, []), :toaster),
      (reviewed(:ann, :b, []), :kettle),  // It still has the warning by its other path.
      (reviewed(:ann, :d, [:e]), :iron),  // Refused, since e is missing.
      (reviewed(:cy, :e, [:c]), :iron),   // Refused, since that's a loop.
      (:approve(:bo, :e), :toaster),      // It no longer leads to the loop.
      (reviewed(:cy, :e, [], mark: true), :iron),
      (reviewed(:ann, :e, [], mark: false), :iron),
    ]) == [3, 2, 3]
  })
}

test "a shared warning's approvers lose their roles and their dates, and get them back" {
  with_server(() => {
    expect compare([
      (:toggle_role(:bo, :reviewer), :iron),  // Refused, since only bo approved the warning.
      (:approve(:cy, :d), :kettle),
      (:authorize(:cy, [(-1, -1), (1, 1)]), :toaster),  // Refused, between cy's periods.
      (:next_day, :toaster),
      (:next_day, :iron),                     // Refused, since everyone's dates have ended.
      (:toggle_role(:bo, :reviewer), :iron),  // Refused still.
      (:authorize(:bo, [(0, 0)]), :iron),
      (:toggle_role(:ann, :admin), :kettle),
      (:publish_as(:ann, :kettle), :kettle),
    ]) == [2, 5, 2]
  })
}

test "every inclusion and every period counts, and the earliest approval is the one that's used" {
  with_server(() => {
    expect compare([
      (reviewed(:cy, :e, []), :iron),
      (reviewed(:bo, :b, [:d, :c, :e]), :toaster),
      (:approve(:ann, :b), :toaster),  // It's after cy's, though ann has the older account.
      (:authorize(:bo, [(0, 0), (2, 2)]), :iron),
      (:authorize(:bo, [(2, 2), (0, 0)]), :iron),
    ]) == [4, 1, 3]
  })
}

test "a revision that's turned down blocks nothing, and hides no older part of a warning" {
  set_time_limit(5m)
  (turned_down, changed) =
    (each(Fragment.c, Fragment.d, Fragment.e), each(Fragment.c, Fragment.d, Fragment.e))
  with_server(() => {
    expect compare(
      nest_in_warning() + [
        (unreviewed(:ann, turned_down, []), :kettle),  // Refused. It leads to nothing.
        (:reject(:bo, turned_down, 0), :kettle),
        (reviewed(:cy, changed, []), :toaster),  // The kettle is now outdated.
        (unreviewed(:ann, turned_down, [:a]), :toaster),
        (:withdraw(:ann, turned_down, 0), :toaster),
      ]
    )[Int(Manual.kettle)] == 3
  })
}

test "pending revisions are turned down in any order, and their marks go with them" {
  set_time_limit(5m)
  fragment: Fragment = each(:c, :d, :e)  // Unmarked, marked and new.
  (first, second): (Age, Age) = each((0, 1), (1, 0))
  with_server(() => {
    _ = compare([
      (reviewed(:bo, :b, [:c, :e]), :toaster),
      (unreviewed(:ann, fragment, [], mark: true), :toaster),
      (unreviewed(:cy, fragment, []), :toaster),
      (:reject(:bo, fragment, first), :toaster),
      (unreviewed(:ann, fragment, [], mark: false), :toaster),  // Refused, for the other's mark.
      (:reject(:bo, fragment, second), :toaster),
      (unreviewed(:ann, fragment, []), :toaster),  // It's still marked.
      (:withdraw(:ann, fragment, 0), :toaster),
      (reviewed(:ann, fragment, [], mark: false), :toaster),
    ])
  })
}

test "a manual is renamed and goes back, while it's outdated and while it isn't" {
  (renamed, other) = each((Manual.iron, Manual.kettle), (Manual.toaster, Manual.iron))
  with_server(() => {
    expect compare([
      (reviewed(:bo, :d, []), other),
      (:rename(:ann, renamed, :urn), renamed),
      (:rename(:bo, renamed, :boiler), other),
      (:rename(:cy, other, :urn), renamed),  // Refused, since that name is kept.
      (reviewed(:bo, :d, []), other),
      (:rename(:cy, renamed, :urn), renamed),
    ])[Int(renamed)] == 4
  })
}
