// Reads the lists that go by manuals' names, while those names change.
import json
import keys
import server/scenarios { Reply }
import ./team {
  Person, add_manual, add_person, add_reviewer, admin, approve, column, error_of, publish, rename,
  revise, test_keys, with_server, write_fragment,
}

with scenarios
with Keys, keys.KeyChecks = test_keys()

fn add_published(writer: Person, name: Str, root: Str) {
  add_manual(writer, name, root)
  expect publish(name).status() == 201
}

fn page_after(page: Reply, path: Str) -> Reply {
  admin().get("{path}?after={page.text_at("next")}")
}

fn numbered(first: Int, last: Int) -> List<Text> {
  List.filled_by(last - first + 1, at => "hm{(first + at).zero_pad(3)}")
}

test "a rename between two pages has the reader start again, and no other write does" {
  set_time_limit(5m)
  with_server(() => {
    (w, r) = (add_person("w", [:writer]), add_reviewer("r"))
    for name in ["volts", "old"] {
      write_fragment(w, name, "Careful.", is_warning: true)
      approve(r, name, 1)
    }

    add_published(w, "meter", "volts")
    for name in numbered(0, 100) { add_published(w, name, "old") }
    revise(w, "old", "Very careful.")

    search = "/fragments/old/outdated"
    var first = admin().get(search)
    expect column(first, "manual") == numbered(0, 99)
    expect rename(w.client, "hm100", "ha").status() == 200
    expect error_of(page_after(first, search)) == "409 list_changed"

    first = admin().get(search)
    expect column(first, "manual") == ["ha"] + numbered(0, 98)
    expect rename(w.client, "hm000", "hz").status() == 200
    expect error_of(page_after(first, search)) == "409 list_changed"

    first = admin().get("/manuals?limit=2")
    expect column(first, "name") == ["ha", "hm001"]
    expect rename(w.client, "meter", "a").status() == 200
    expect error_of(page_after(first, "/manuals")) == "409 list_changed"

    first = admin().get(search)
    expect column(first, "manual") == ["ha"] + numbered(1, 99)
    expect rename(w.client, "ha", "ha").status() == 200
    add_published(w, "b", "volts")
    revise(w, "volts", "Set it to 9 V.")
    expect page_after(first, search).body
      == `{"items":[{"manual":"hz","publication":1,"revision":1,"is_superseded":false}]}`
  })
}

test "an `after` that no page gave gets 400, whether or not a manual has been renamed" {
  with_server(() => {
    var library = set_up_library()
    for is_renamed in [false, true] {
      if is_renamed { library.act(:rename(0, :a)) }
      next = admin().get("/manuals?limit=1").text_at("next")
      afters: List<Text> = ["x", ".", "0.", "1.", "0.x", "x{next}", "{next}x", "0.{next}"]
      for after in afters { expect admin().get("/manuals?after={after}").status() == 400 }
      expect admin().get("/fragments/hot/outdated?after={next}").status() == 400
    }
  })
}

// ## Any writes between any pages

// At first the manuals are b, d and f.
type Title = a | b | c | d | e | f | g
type ManualIndex = Int where 0 <= it <= 2

// Any of these may be refused.
type Write = rename(ManualIndex, Title) | publish(ManualIndex) | add(Title) | revise | withdraw

type Writes = List<Write> where it.size <= 2
type Gaps = List<Writes> where it.size <= 4  // What happens after each page.

table Listing | path: Str                  | name_field: Str {
  manuals     | "/manuals?"                | "name"
  outdated    | "/fragments/hot/outdated?" | "manual"
  superseded  | "/fragments/hot/outdated?include_superseded=true&" | "manual"
}

type Library {
  writer: Person,
  names: List<Text>,        // The present ones, in the order that the manuals were made.
  owners: Map<Text, Size>,  // For each name that a manual has had, its place in `names`.
  has_renamed: Bool = false,
}

// Each manual has two publications, and all of those are outdated.
fn set_up_library() -> Library {
  (ann, rex) = (add_person("ann", [:writer]), add_reviewer("rex"))
  write_fragment(ann, "hot", "Hot!", is_warning: true)
  approve(rex, "hot", 1)
  var library = Library { writer: ann, names: [], owners: Map() }
  for title in [Title.b, Title.d, Title.f] { library.act(:add(title)) }
  for at in 0..6 { library.act(:publish(at % 3)) }
  revise(ann, "hot", "Hotter!")
  approve(rex, "hot", 2)
  library
}

fn Library.act(edit self, write: Write) {
  client = copy @writer.client
  match write {
    :rename(at, title) => if rename(client, @names[at], title.name).status() == 200 {
      if @names[at] != title.name { @has_renamed = true }
      @names[at] = title.name
      @owners[title.name] = at
    }
    :publish(at) => _ = publish(@names[at])
    :add(title) => {
      body = json.object().put("name", title.name).put("root", "hot").finish()
      if client.post("/manuals", body).status() == 201 {
        @owners[title.name] = @names.size
        @names.push(title.name)
      }
    }
    :revise => revise(@writer, "hot", "Scalding!")
    :withdraw => _ = team.give(@writer, :withdrawal, "hot", 3)
  }
}

// Each item as its manual and its publication, whatever the manual was called.
fn Library.items(self, listing: Listing, page: Reply) -> List<(Size, Int?)> {
  json.parse(page.body).at("items").items().map(item => {
    (@owners[item.at(listing.name_field).text()], item.at("publication").opt_int())
  })
}

fn page_through(listing: Listing, limit: Int, earlier: [Write], gaps: [Writes]) {
  var library = set_up_library()
  for write in earlier { library.act(write) }
  library.has_renamed = false

  var all_along = library.items(listing, admin().get(listing.path))
  var seen = List<(Size, Int?)>(), after = "", pages = 0
  loop {
    page = admin().get("{listing.path}limit={limit}&after={after}")
    if page.status() != 200 {
      expect error_of(page) == "409 list_changed" and library.has_renamed and pages > 0
      return
    }

    seen.extend(library.items(listing, page))
    after = json.parse(page.body).at("next").opt_text() else break
    if gaps.get(pages) is some(writes) {
      for write in writes {
        library.act(write)
        present = library.items(listing, admin().get(listing.path))
        all_along.retain(item => present.has(item))
      }
    }

    pages += 1
  }

  expect all_along.all(item => seen.has(item))
  expect Set.of(seen).size == seen.size
}

test "whoever pages to the end sees each item just once, and only a rename stops them" (
  listing: Listing,
  is_in_pairs: Bool,
  earlier: Writes,
  gaps: Gaps,
) {
  set_time_limit(5m)
  with_server(() => page_through(listing, if is_in_pairs { 2 } else { 1 }, earlier, gaps))
}

// Going back to a former name leaves as many names and manuals as there were.
test "nothing is missed or repeated when any manual moves to either end of a list, or back" {
  (listing, at, title) = (each(Listing.all), each(0..3), each(Title.a, Title.g))
  (away, back) = (Write.rename(at, title), Write.rename(at, [Title.b, Title.d, Title.f][at]))
  is_going_back = each(false, true)
  with_server(() => if is_going_back {
    page_through(listing, 1, [away], [[back]])
  } else {
    page_through(listing, 1, [], [[away]])
  })
}
