// Finds the published manuals that still carry an older revision of a fragment. A publication lists
// every revision that it used, at any depth, so this doesn't follow today's inclusions.
import json { Json }
import sql { Row }
import server/db { Page, Tx }
import server/http { SignedIn }
import server/owned
import server/verbs { Verbs }
import ./access { Bearer }
import ./fragments
import ./syntax { Name }

pub fn add_routes(edit router: http.Router<Bearer>) {
  router.query("GET /fragments/:name/outdated", list_outdated)
}

// `publication` and `revision` are numbers, as in their paths.
data Carrier is Json, Row { manual: Text, publication: Int, revision: Int, is_superseded: Bool }
data Filter is http.Query { include_superseded: Bool = false }

fn list_outdated(
  _: SignedIn<Bearer>,
  edit tx: Tx,
  name: Name,
  filter: Filter,
  paging: owned.Wanted<100>,
) -> Page<Carrier> {
  latest = fragments.latest_number(edit tx, name)
  var carriers: sql.Rows<Carrier> = """
    select p.manual, p.number as publication, r.number as revision, exists (
      select 1 from {access.publications()} later
      where later.manual = p.manual and later.number > p.number
    ) as is_superseded
    from {access.revisions()} r
    join {access.used_revisions()} u on u.revision_id = r.id
    join {access.publications()} p on p.id = u.publication_id
    where r.fragment = {name} and r.number < {latest}
    """
  if not filter.include_superseded { carriers = carriers.where("not is_superseded") }
  tx.page<Carrier>(carriers, "manual, publication", paging.page())
}
