// Lists the current revisions that await a reviewer, whether or not any manual uses them.
import json { Json }
import sql { Row }
import server/db { Page, Tx }
import server/http
import server/owned
import server/verbs { Verbs }
import ./access { Bearer, Reader }
import ./authorizations
import ./fragments
import ./inputs { Options, Paging }

pub fn add_routes(edit router: http.Router<Bearer>) {
  router.query("GET /review-queue", list_queue)
}

type Need = approval | renewal
Need is Row

// The revision's id gives the order in which they were saved.
data Item is Row {
  id: Int = 0,
  fragment: Text,
  number: Int,
  author_id: Int,
  saved_at: Moment,
  in_warning: Bool,
  need: Need,
}

Item is Json { skip id }

data Filter is http.Query { for_me: Bool = false }
Filter is Options { names = Paging.names + ["for_me"] }

fn list_queue(
  caller: Reader<Filter>,
  edit tx: Tx,
  filter: Filter,
  paging: owned.Wanted<100>,
) -> Page<Item> {
  authorized_ids = authorizations.authorized_today(edit tx)
  var items = awaiting(authorized_ids)
  if filter.for_me {
    // If they're authorized, nothing that they've already approved is in the queue.
    me = caller.id
    items = items.where("{authorized_ids.has(me)} and author_id <> {me}")
  }

  fragments.keep_to_indexes(edit tx)
  tx.page<Item>(items, "id", paging.page())
}

// As in src/drafts.stet, `union` ends a loop, and each lateral subquery is a lookup in an index.
// The names in warnings are grouped with the rest, since a join might compare every pair.
fn awaiting(authorized_ids: [Int]) -> sql.Rows<Item> {
  """
    with recursive warned (name) as (
      select f.name from {access.fragments()} f where (
        select r.is_warning from {fragments.standing()} r where r.fragment = f.name
        order by r.number desc limit 1)
      union
      select unnest(current.includes) from warned, lateral (
        select r.includes from {fragments.standing()} r where r.fragment = warned.name
        order by r.number desc limit 1
      ) current
    ), named as (
      select name, bool_or(is_warned) as in_warning from (
        select name, true as is_warned from warned
        union all select f.name, false from {access.fragments()} f
      ) names group by name
    )
    select current.*, named.in_warning is true as in_warning,
      case when cardinality(approvers.ids) = 0 then 'approval' else 'renewal' end as need
    from named, lateral (
      select r.id, r.fragment, r.number, r.author_id, r.saved_at from {fragments.standing()} r
      where r.fragment = named.name order by r.number desc limit 1
    ) current, lateral (
      select array(
        select a.reviewer_id from {access.approvals()} a where a.revision_id = current.id
      ) as ids offset 0
    ) approvers
    where cardinality(approvers.ids) = 0
      or (named.in_warning and not approvers.ids && {authorized_ids}::bigint[])
    """
}
