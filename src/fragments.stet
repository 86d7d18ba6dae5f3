// Writers add fragments and save revisions of them. A revision never changes once it's saved.
import error
import json { Json }
import sql { Row }
import server/db { Page, Tx }
import server/http { Created }
import server/owned
import server/row
import server/row_ids { Id }
import server/verbs { Verbs }
import ./access { Bearer, Reader, Revisions, Writer }
import ./approvals { Turndown }
import ./inputs { Paging }
import ./revisions
import ./syntax { Name }

const max_revision_bytes = 200_000

pub fn add_routes(edit router: http.Router<Bearer>) {
  router.read("GET /fragments", list_fragments)
  router.read("GET /fragments/:name", show_fragment)
  router.query("GET /fragments/:name/revisions", list_revisions)
  router.read("GET /fragments/:name/revisions/:number", show_revision)

  // JSON may take six bytes to escape one.
  router.with(http.Options { max_body: 6 * max_revision_bytes + 1000 }, group => {
    group.change("POST /fragments", add_fragment)
    group.change("POST /fragments/:name/revisions", add_revision)
  })
}

pub type State = pending | approved | rejected | withdrawn
pub State is Row

pub data Revision {
  id: Id<Revisions>,
  fragment: Text,
  number: Int,
  is_warning: Bool,
  author_id: Int,
  saved_at: Moment,
  includes: List<Text>,
  text: Text,
  state: State,
  turned_down: Turndown? = none,
}

pub Revision is Json { writes_null = true }
pub Revision is Row { skip turned_down }
pub Revision is row_ids.Searchable

// ## Reading

// A list leaves out the texts, which may be long.
data Summary is Json, Row {
  fragment: Text,
  number: Int,
  is_warning: Bool,
  author_id: Int,
  saved_at: Moment,
  state: State,
}

// A revision, and the columns of its Turndown if it has one.
data Stored is Row { revision: Revision, account_id: Int?, at: Moment?, reason: Text? }

fn Stored.shown(take self) -> Revision {
  if @account_id is some(account_id) and @at is some(at) {
    return Revision { ..@revision, turned_down: Turndown { account_id, at, reason: @reason } }
  }

  @revision
}

fn with_states() -> sql.Rows<Stored> {
  """
    select r.*, t.account_id, t.at, t.reason, case
      when t.reason is not null then 'rejected'
      when t.revision_id is not null then 'withdrawn'
      when exists (select 1 from {access.approvals()} a where a.revision_id = r.id offset 0)
        then 'approved'
      else 'pending'
    end as state
    from {access.revisions()} r left join {access.turndowns()} t on t.revision_id = r.id
    """
}

// Each fragment's current revision, or its highest-numbered if they're all turned down.
fn one_of_each() -> sql.Rows<Stored> {
  """
    select f.name as fragment, s.id, s.number, s.is_warning, s.author_id, s.saved_at, s.includes,
      s.text, s.state, s.account_id, s.at, s.reason
    from {revisions.all_current()} f, lateral (
      select * from {with_states()} shown
      where shown.fragment = f.name and shown.number = coalesce(f.number, f.latest) offset 0
    ) s
    """
}

fn list_fragments(_: Reader<Paging>, paging: owned.Wanted<100>) -> Page<Summary> {
  db.page<Summary>(one_of_each(), "fragment", paging.page())
}

fn show_fragment(_: Reader, name: Name) -> Revision {
  error.found(db.one<Stored>("select * from {one_of_each()} s where fragment = {name}")).shown()
}

fn require_fragment(edit tx: Tx, name: Name) {
  _ = error.found(tx.one<Int>("select 1 from {access.fragments()} where name = {name}"))
}

fn list_revisions(
  _: Reader<Paging>,
  edit tx: Tx,
  name: Name,
  paging: owned.Wanted<100>,
) -> Page<Summary> {
  require_fragment(edit tx, name)
  tx.page<Summary>(with_states().where("fragment = {name}"), "number", paging.page())
}

fn show_revision(_: Reader, name: Name, number: Int) -> Revision {
  found =
    db.one<Stored>("select * from {with_states()} s where fragment = {name} and number = {number}")
  error.found(found).shown()
}

// ## Writing

type FragmentText = Text where 1 <= it.size <= max_revision_bytes

data NewFragment is Json { name: Name, is_warning: Bool, text: FragmentText }

fn add_fragment(writer: Writer, edit tx: Tx, new: NewFragment) -> Created<Revision> {
  number = tx.execute_one<Int>("""
    insert into {access.edit_fragments(writer)} (name, latest) values ({new.name}, 1)
    on conflict (name) do nothing returning latest
    """)
    else fail error.conflict("a fragment has that name", code: "name_taken")

  Created(save(writer, edit tx, new.name, number, new.is_warning, new.text))
}

// Without `is_warning`, it has the last revision's mark. That's so even if that one was turned
// down, so that its correction doesn't lose it.
data NewRevision is Json { is_warning: Bool? = none, text: FragmentText }

fn add_revision(writer: Writer, edit tx: Tx, name: Name, new: NewRevision) -> Created<Revision> {
  number = error.found(tx.execute_one<Int>("""
    update {access.edit_fragments(writer)} set latest = latest + 1 where name = {name} returning latest
    """))
  was_warning = row.required(
    tx.one<Bool>(
      "select is_warning from {access.revisions()} where fragment = {name} and number = {number - 1}"
    )
  )

  // Otherwise a writer could get round the stricter rule for warnings by clearing the mark.
  if new.is_warning == false and revisions.current(edit tx, name).is_warning == true {
    fail error.conflict("a safety warning can't be unmarked", code: "stays_a_warning")
  }

  Created(save(writer, edit tx, name, number, new.is_warning else was_warning, new.text))
}

// What it includes needn't exist yet, and may lead back to it. Publishing checks both.
fn save(
  writer: Writer,
  edit tx: Tx,
  name: Name,
  number: Int,
  is_warning: Bool,
  text: Str,
) -> Revision {
  source = syntax.parse(text) catch malformed {
    fail error.bad_request("line {malformed.line} has a malformed inclusion", code: "bad_inclusion")
  }

  row.required(tx.execute_one<Revision>("""
    insert into {access.edit_revisions(writer)} (fragment, number, is_warning, author_id, includes, text)
    values ({name}, {number}, {is_warning}, {writer.id}, {source.includes}::text[], {text})
    returning *, 'pending' as state
    """))
}
