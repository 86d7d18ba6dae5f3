// Reads a draft, which is a whole manual as it stands now: the current revision of each fragment
// that its root leads to.
import error
import sql { Row }
import server/db { Tx }
import server/http
import ./access
import ./authorizations
import ./release { Draft, Part }
import ./revisions
import ./syntax { Name }

// These bound the memory and the work of one request. Nesting has no limit of its own.
pub data Limits { fragments: Int = 10_000, bytes: Int = 8_000_000 }

// For routes that load a draft, since the largest takes more than a request's usual share.
pub const route_options = http.Options { cpu: 5s }

// Fails with 409 if the manual is over a limit.
pub fn load(edit tx: Tx, root: Name, limits: Limits = Limits {}) -> Draft {
  revision_ids = find_revisions(edit tx, root, limits)
  rows = tx.all<PartRow>("""
    select fragment, id, author_id, is_warning, text, array(
      select a.reviewer_id from {access.approvals()} a where a.revision_id = r.id
      order by a.approved_at, a.reviewer_id
    ) as approver_ids
    from {access.revisions()} r where id = any({revision_ids}) order by fragment
    """)

  var parts = Map<Name, Part>(), approver_ids = Set<Int>()
  for found in rows {
    approver_ids.extend(found.approver_ids)
    parts[found.fragment] = found.part()
  }

  roster = authorizations.roster_of(edit tx, approver_ids.keys())
  Draft(root, parts, roster, authorizations.today(edit tx))
}

data PartRow is Row {
  fragment: Name,
  id: Int,
  author_id: Int,
  is_warning: Bool,
  text: Text,
  approver_ids: List<Int>,
}

fn PartRow.part(self) -> Part {
  source = syntax.parse(@text) catch _ { panic("a revision's text was parsed before it was saved") }
  Part {
    revision_id: @id,
    author_id: @author_id,
    is_warning: @is_warning,
    source,
    approver_ids: @approver_ids,
  }
}

// A name that the root leads to. Both fields are none if no fragment has it, or if all of that
// fragment's revisions are turned down.
data Reached is Row { id: Int?, bytes: Int? }

// Returns the ids of the current revisions that the root leads to. The search stops at the first
// name that's over a limit, since no later row is asked for.
fn find_revisions(edit tx: Tx, root: Name, limits: Limits) -> List<Int> {
  needed = revisions.reached_from("select {root}::text as name")
  revisions.keep_to_indexes(edit tx)
  reached = tx.all<Reached>("""
    with sized as (
      select id, bytes, count(*) over so_far as total_names, sum(bytes) over so_far as total_bytes
      from {revisions.with_current(needed)} needed
      window so_far as (rows unbounded preceding)
    )
    select id, bytes from sized limit (
      select total_names from sized
      where total_names > {limits.fragments} or total_bytes > {limits.bytes} limit 1
    )
    """)

  if reached.size > limits.fragments {
    fail error.conflict("the manual uses over {limits.fragments} fragments", code: "too_large")
  }

  if reached.filter_map(found => found.bytes).sum() > limits.bytes {
    fail error.conflict("the manual's fragments have over {limits.bytes} bytes", code: "too_large")
  }

  reached.filter_map(found => found.id)
}
