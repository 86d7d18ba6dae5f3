// A fragment's current revision is its highest-numbered one that hasn't been turned down. Every
// query gets it from here, and follows inclusions from here.
//
// These functions take and return rows of names, since a subquery that's written by itself can't
// refer to the query around it. Each lateral subquery is one lookup in an index, where a join might
// read a whole table at every level.
import error
import sql { Row }
import server/db { Tx }
import ./access { Revisions }
import ./syntax { Name }

// A fragment's name, whether or not a fragment has it.
pub data Named is Row { name: Text }

// The revisions that aren't turned down. `offset 0` keeps the test to one lookup for each row.
fn standing() -> sql.Rows<Revisions> {
  access.revisions().where("""
    not exists (select 1 from {access.turndowns()} t where t.revision_id = revision.id offset 0)
    """)
}

// ## The current revision

// A row that has a `name`, and the columns of that fragment's current revision. Those are null if
// there's no such fragment, or if all of its revisions are turned down.
pub data WithCurrent<T> {
  given: T,
  id: Int?,
  number: Int?,
  is_warning: Bool?,
  author_id: Int?,
  saved_at: Moment?,
  bytes: Int?,
}

pub WithCurrent<T: Row> is Row

pub fn with_current<T: Row + sql.Named>(names: sql.Rows<T>) -> sql.Rows<WithCurrent<T>> {
  """
    select given.*, current.* from {names} given left join lateral (
      select r.id, r.number, r.is_warning, r.author_id, r.saved_at, octet_length(r.text) as bytes
      from {standing()} r where r.fragment = given.name order by r.number desc limit 1
    ) current on true
    """
}

// `latest` is its highest number, even if that revision is turned down.
pub data Fragment is Row { name: Text, latest: Int }

pub fn all_current() -> sql.Rows<WithCurrent<Fragment>> {
  with_current<Fragment>("select name, latest from {access.fragments()}")
}

// Both are none if all of the fragment's revisions are turned down.
pub data Current is Row { number: Int?, is_warning: Bool? }

// Fails with 404 if there's no such fragment.
pub fn current(edit tx: Tx, name: Name) -> Current {
  error.found(
    tx.one<Current>("select number, is_warning from {all_current()} c where name = {name}")
  )
}

pub data Older is Row { id: Int }

// The revisions that those fragments' current ones have replaced. One that's turned down is left
// out, since nothing has used it.
pub fn older_than_current(names: sql.Rows<Named>) -> sql.Rows<Older> {
  """
    select older.id from {names} given, lateral (
      select r.id from {standing()} r where r.fragment = given.name order by r.number desc offset 1
    ) older
    """
}

// ## Following inclusions

type Followed {}

// The starting names, and all that their current revisions lead to. `union` visits each name once,
// so a loop ends. Postgres follows inclusions only as their rows are asked for.
//
// Call `keep_to_indexes` before sending it.
pub fn reached_from(
  starts: sql.Rows<Named>,
  stops_at_unpublished: Bool = false,
) -> sql.Rows<Named> {
  // If this were sent as a value, Postgres would plan the statement again each time.
  is_followed: sql.Fragment<Followed> = if stops_at_unpublished { "was_published" } else { "true" }
  """
    with recursive reached (name) as (
      select name from {starts} starts
      union
      select unnest(current.includes) from reached, lateral (
        select r.includes, exists (
          select 1 from {access.used_revisions()} u where u.revision_id = r.id offset 0
        ) as was_published
        from {standing()} r where r.fragment = reached.name order by r.number desc limit 1
      ) current
      where {is_followed}
    )
    select name from reached
    """
}

// Postgres can't estimate a walk down inclusions. It would spend 0.3 s compiling even the shortest,
// and if its statistics were out of date, it might scan a whole table for each fragment. This lasts
// for the rest of the transaction.
pub fn keep_to_indexes(edit tx: Tx) {
  _ = tx.one<Text>(
    "select set_config('jit', 'off', true) || set_config('enable_seqscan', 'off', true)"
  )
}
