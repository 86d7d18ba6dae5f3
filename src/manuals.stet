// A manual is a name for a root fragment, whose text includes the rest. It has no words of its own,
// so there's nothing in it that escapes review.
import error
import json { Json }
import sql { Row }
import server/db { Page, Tx }
import server/http { Created }
import server/owned
import server/row
import server/row_ids { Id }
import server/verbs { Verbs }
import ./access { Bearer, Manuals, Reader, Writer }
import ./inputs { Paging }
import ./paging
import ./syntax { Name }

pub fn add_routes(edit router: http.Router<Bearer>) {
  router.query("GET /manuals", list_manuals)
  router.query("GET /manuals/:name", show_manual)
  router.change("POST /manuals", add_manual)
  router.change("PUT /manuals/:name/name", rename_manual)
}

pub data Manual is Json, Row { id: Id<Manuals>, name: Name, root: Name }

// Fails with 404 unless that's a manual's present name.
pub fn find(edit tx: Tx, name: Name) -> Manual {
  error.found(tx.one<Manual>("select id, name, root from {access.manuals()} where name = {name}"))
}

// The manual that has this name, or once had it.
pub fn owner_of(edit tx: Tx, name: Name) -> Id<Manuals>? {
  tx.one<Id<Manuals>>("select manual_id from {access.manual_names()} where name = {name}")
}

fn name_taken() -> error.Error { error.conflict("a manual has that name", code: "name_taken") }

fn list_manuals(_: Reader<Paging>, edit tx: Tx, wanted: owned.Wanted<100>) -> Page<Manual> {
  paging.by_manual_name<Manual>(edit tx, access.manuals(), "name", wanted.page())
}

fn show_manual(_: Reader, edit tx: Tx, name: Name) -> Manual { find(edit tx, name) }

data NewManual is Json { name: Name, root: Name }

fn add_manual(writer: Writer, edit tx: Tx, new: NewManual) -> Created<Manual> {
  if tx.one<Text>("select name from {access.fragments()} where name = {new.root}") is none {
    fail error.conflict("no fragment has the root's name", code: "missing_root")
  }

  if owner_of(edit tx, new.name) is not none { fail name_taken() }
  added = tx.execute_one<Manual>("""
    insert into {access.edit_manuals(writer)} (name, root) values ({new.name}, {new.root})
    returning id, name, root
    """)
  Created(row.required(added))
}

data NewName is Json { name: Name }

fn rename_manual(writer: Writer, edit tx: Tx, name: Name, new: NewName) -> Manual {
  manual = find(edit tx, name)
  if new.name == name { return manual }
  if owner_of(edit tx, new.name) is some(owner) and owner != manual.id { fail name_taken() }
  row.required(tx.execute_one<Manual>("""
    update {access.edit_manuals(writer)} set name = {new.name} where id = {manual.id}
    returning id, name, root
    """))
}
