// Pages through the lists that go by manuals' names. A rename could carry a row past the reader, so
// a page after one is refused.
import error
import sql { Row }
import server/db { Page, PageRequest, Tx }
import server/row
import ./access

// Like `tx.page`, but fails with 409 if a manual has been renamed since the first page.
pub inline fn by_manual_name<R: Row + Owned>(
  edit tx: Tx,
  rows: any sql.Readable,
  order: sql.Order<R>,
  wanted: PageRequest,
) -> Page<R> {
  renames = row.required(tx.one<Int>("select count(*) from {access.manual_renames()}"))
  after = wanted.after.map(next => Bookmark.parse(next))
  page = tx.page<R>(rows, order, PageRequest { after: after?.place, limit: wanted.limit })
  if after is some(bookmark) and bookmark.renames != renames {
    fail error.conflict("a manual has been renamed, so start again", code: "list_changed")
  }

  Page { items: page.items, next: page.next.map(place => Bookmark { renames, place }.text()) }
}

// What a page's `next` says: how many renames there had ever been, and where `tx.page` got to. It's
// written as "RENAMES.PLACE". One that's just "PLACE", as earlier builds wrote it, has no renames.
type Bookmark { renames: Int, place: Text }

fn Bookmark.text(self) -> Text { "{@renames}.{@place}" }

// It's `tx.page` that refuses a malformed place.
fn Bookmark.parse(next: Str) -> Bookmark {
  (count, rest) = next.cut('.')
  if count.to_int() is some(renames) and rest is some(place) { return Bookmark { renames, place } }
  Bookmark { renames: 0, place: next }
}
