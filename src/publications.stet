// Administrators publish manuals. A publication stores its whole text and the revisions that it
// used, so that it reads the same whatever happens later to the fragments or to this program.
import error
import format
import json { Json }
import sql { Row }
import server/db { Page, Tx }
import server/http { Created }
import server/owned
import server/row
import server/row_ids { Id }
import server/verbs { Verbs }
import ./access { Admin, Bearer, Publications, Reader }
import ./assembly
import ./drafts
import ./inputs { NoBody, Paging }
import ./manuals
import ./refusals
import ./release { Problems, Release }
import ./syntax { Name }

pub fn add_routes(edit router: http.Router<Bearer>) {
  router.query("GET /manuals/:name/publications", list_publications)
  router.with(drafts.route_options, group => {
    group.query("GET /manuals/:name/problems", show_problems)
    group.change("POST /manuals/:name/publications", publish)
    group.query("GET /manuals/:name/publications/:number", show_publication)
    group.read("GET /manuals/:name/publications/:number/text", show_text)
  })
}

// `manual` is the name that it was published under, which the manual may no longer go by.
data Summary is Json, Row {
  id: Id<Publications>,
  manual: Text,
  number: Int,
  published_by: Int,
  published_at: Moment,
}

const summary_columns: Sql = "id, manual, number, published_by, published_at"

// All the publications of the manual that has this name, or once had it. A publication reads the
// same forever, so a link to one has to outlast a rename.
fn publications_of(name: Name) -> sql.Rows<Publications> {
  access.publications()
    .where("manual_id = (select n.manual_id from {access.manual_names()} n where n.name = {name})")
}

// ## Publishing

// A manual's text can be over this even if its fragments are within their own limit.
const max_assembled_bytes = 8_000_000

// A manual that has passed every check, and only needs saving.
type Ready { release: Release, text: Text }
  claim @text == assembly.full_text(@release, @release.draft.root)

// Does all of publishing but the save. Fails with the manual's Problems if it has any, with 404 if
// there's no such manual, and with 409 if it's too large.
fn prepare(edit tx: Tx, name: Name) -> Ready {
  root = manuals.find(edit tx, name).root
  checked = drafts.load(edit tx, root).release()
  text = assembly.assemble(checked, max_assembled_bytes) else fail error.conflict(
    "the manual's text would have over {max_assembled_bytes} bytes",
    code: "too_large",
  )

  Ready { release: checked, text }
}

// A dry run of publishing.
fn show_problems(_: Reader, edit tx: Tx, name: Name) -> Problems {
  _ = prepare(edit tx, name) catch Problems(problems) { return problems }
  release.no_problems
}

// The checks and the save are one serializable transaction, so what's saved is what was checked.
fn publish(admin: Admin, edit tx: Tx, name: Name, _: NoBody) -> Created<Summary> {
  // What's saved under the manual's name is the draft that was read for its root.
  claim before save(_, _, manual, saved) {
    manual == name
      and last drafts.load(_, top, _) returned loaded
      and identical(saved.release.draft, loaded)
      and last manuals.find(_, name) returned found
      and found.root == top
  }

  ready = prepare(edit tx, name) catch Problems(problems) { fail refusals.unpublishable(problems) }
  Created(save(admin, edit tx, name, ready))
}

data UsedRow is Row { publication_id: Id<Publications>, revision_id: Int, approved_by: Int }

fn save(admin: Admin, edit tx: Tx, manual: Name, ready: Ready) -> Summary {
  number =
    1 + row.required(tx.one<Int>("select coalesce(max(number), 0) from {publications_of(manual)}"))
  draft = ready.release.draft

  // If another publication has taken the number since, `on conflict` has this serializable
  // transaction run again, where a plain insert could fail as a duplicate. It names no key, since
  // the number is in two.
  saved = row.required(tx.execute_one<Summary>("""
    insert into {access.edit_publications(admin, ready.release)}
      (manual, number, published_by, revision_count, text)
    values ({manual}, {number}, {admin.id}, {draft.parts.size}, {ready.text})
    on conflict do nothing returning {summary_columns}
    """))

  used = draft.parts.map((name, part) => UsedRow {
    publication_id: saved.id,
    revision_id: part.revision_id,
    approved_by: draft.approver_of(name) else panic("each part of a release is approved"),
  })

  _ = tx.insert_all(access.edit_used_revisions(admin), used)
  saved
}

// ## Reading

fn list_publications(
  _: Reader<Paging>,
  edit tx: Tx,
  name: Name,
  paging: owned.Wanted<100>,
) -> Page<Summary> {
  _ = error.found(manuals.owner_of(edit tx, name))
  tx.page<Summary>(publications_of(name), "number", paging.page())
}

// `approved_by` is the reviewer whose approval the publication relied on.
data Used is Json, Row {
  fragment: Text,
  number: Int,
  is_warning: Bool,
  author_id: Int,
  approved_by: Int,
}

data Publication is Json { summary: format.Flat<Summary>, revisions: List<Used>, text: Text }
data Stored is Row { summary: Summary, text: Text }

fn show_publication(_: Reader, edit tx: Tx, name: Name, number: Int) -> Publication {
  stored = error.found(tx.one<Stored>("""
    select {summary_columns}, text from {publications_of(name)} where number = {number}
    """))
  revisions = tx.all<Used>("""
    select r.fragment, r.number, r.is_warning, r.author_id, u.approved_by
    from {access.used_revisions()} u join {access.revisions()} r on r.id = u.revision_id
    where u.publication_id = {stored.summary.id} order by r.fragment collate "C"
    """)
  Publication { summary: format.Flat(stored.summary), revisions, text: stored.text }
}

fn show_text(_: Reader, name: Name, number: Int) -> http.Response {
  http.text(
    200,
    error.found(db.one<Text>("select text from {publications_of(name)} where number = {number}")),
  )
}
