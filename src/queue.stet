// Lists the current revisions that await a reviewer, whether or not any manual uses them.
import json { Json }
import sql { Row }
import server/db { Page, Tx }
import server/http
import server/owned
import server/verbs { Verbs }
import ./access { Bearer, Reader }
import ./authorizations
import ./inputs { Options, Paging }
import ./revisions

pub fn add_routes(edit router: http.Router<Bearer>) {
  router.query("GET /review-queue", list_queue)
}

type Need = approval | renewal
Need is Row

// The revision's id gives the order in which they were saved.
data Item is Row {
  id: Int = 0,
  fragment: Text,
  number: Int,
  author_id: Int,
  saved_at: Moment,
  in_warning: Bool,
  need: Need,
}

Item is Json { skip id }

data Filter is http.Query { for_me: Bool = false }
Filter is Options { names = Paging.names + ["for_me"] }

fn list_queue(
  caller: Reader<Filter>,
  edit tx: Tx,
  filter: Filter,
  paging: owned.Wanted<100>,
) -> Page<Item> {
  authorized_ids = authorizations.authorized_today(edit tx)
  var items = awaiting(authorized_ids)
  if filter.for_me {
    // If they're authorized, nothing that they've already approved is in the queue.
    me = caller.id
    items = items.where("{authorized_ids.has(me)} and author_id <> {me}")
  }

  revisions.keep_to_indexes(edit tx)
  tx.page<Item>(items, "id", paging.page())
}

data Flagged is Row { name: Text, in_warning: Bool }

// Every fragment's name, and whether it's a warning or one leads to it. The names in warnings are
// grouped with the rest, since a join might compare every pair.
fn flagged_names() -> sql.Rows<Flagged> {
  warned = revisions.reached_from("select name from {revisions.all_current()} c where is_warning")
  """
    select name, bool_or(is_warned) is true as in_warning from (
      select name, true as is_warned from {warned} warned
      union all select f.name, false from {access.fragments()} f
    ) names group by name
    """
}

fn awaiting(authorized_ids: [Int]) -> sql.Rows<Item> {
  """
    select c.id, c.name as fragment, c.number, c.author_id, c.saved_at, c.in_warning,
      case when cardinality(approvers.ids) = 0 then 'approval' else 'renewal' end as need
    from {revisions.with_current(flagged_names())} c, lateral (
      select array(
        select a.reviewer_id from {access.approvals()} a where a.revision_id = c.id
      ) as ids offset 0
    ) approvers
    where c.id is not null and (
      cardinality(approvers.ids) = 0
        or (c.in_warning and not approvers.ids && {authorized_ids}::bigint[]))
    """
}
