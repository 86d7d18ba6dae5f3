// Finds the published manuals that still carry an older revision of a fragment, or of any part of a
// warning. A publication lists every revision that it used, at any depth.
import json { Json }
import sql { Row }
import server/db { Page, Tx }
import server/http
import server/owned
import server/verbs { Verbs }
import ./access { Bearer, Reader }
import ./inputs { Options, Paging }
import ./paging
import ./revisions { Named }
import ./syntax { Name }

pub fn add_routes(edit router: http.Router<Bearer>) {
  router.query("GET /fragments/:name/outdated", list_outdated)
}

// `manual` is its present name. `publication` and `revision` are numbers, as in their paths.
data Carrier is Json, Row { manual: Text, publication: Int, revision: Int, is_superseded: Bool }
data Filter is http.Query { include_superseded: Bool = false }
Filter is Options { names = Paging.names + ["include_superseded"] }

fn list_outdated(
  _: Reader<Filter>,
  edit tx: Tx,
  name: Name,
  filter: Filter,
  wanted: owned.Wanted<100>,
) -> Page<Carrier> {
  // If it has none, it was never approved or published, and no row matches.
  current = revisions.current(edit tx, name).number
  with_older_parts = publications_with_older_parts(edit tx, name, current)
  var carriers: sql.Rows<Carrier> = """
    select m.name as manual, p.number as publication, r.number as revision, exists (
      select 1 from {access.publications()} later
      where later.manual_id = p.manual_id and later.number > p.number
    ) as is_superseded
    from {access.revisions()} r
    join {access.used_revisions()} u on u.revision_id = r.id
    join {access.publications()} p on p.id = u.publication_id
    join {access.manuals()} m on m.id = p.manual_id
    where r.fragment = {name} and (r.number < {current} or p.id = any({with_older_parts}))
    """
  if not filter.include_superseded { carriers = carriers.where("not is_superseded") }
  paging.by_manual_name<Carrier>(edit tx, carriers, "manual, publication", wanted.page())
}

// Returns the ids of the publications that have an older revision of something that this revision
// leads to today. The list is empty unless it's marked as a warning.
//
// One walk down today's inclusions does for every publication that carries the warning. It follows
// the same inclusions as that publication did, until the first fragment that has changed since, and
// finding that one is enough. For the same reason it can stop at a revision that was never
// published, so new revisions that are over a manual's limits add no work.
fn publications_with_older_parts(edit tx: Tx, name: Name, number: Int?) -> List<Int> {
  included: sql.Rows<Named> = """
    select unnest(r.includes) as name from {access.revisions()} r
    where r.fragment = {name} and r.number = {number} and r.is_warning
    """
  parts = revisions.reached_from(included, stops_at_unpublished: true)
  revisions.keep_to_indexes(edit tx)

  // `offset 0` keeps this from being merged into a join, which might scan every publication's list.
  tx.all<Int>("""
    select distinct used.publication_id from {revisions.older_than_current(parts)} older, lateral (
      select u.publication_id from {access.used_revisions()} u where u.revision_id = older.id offset 0
    ) used
    """)
}
