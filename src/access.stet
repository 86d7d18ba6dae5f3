// Who is calling, and which tables they may change. The whole team may read everything, but a
// statement can only write to a table that it got here, in exchange for a caller with the right
// role.

import error
import json { Json }
import keys
import sql { Row }
import server/auth
import server/db { Tx }
import server/http { SignedIn }
import server/row
import server/row_ids { Id }
import server/tables
import server/verbs
import ./release { Release }

// ## Callers

// An account holds any number of these, and none implies another.
pub type Role = writer | reviewer | admin
pub Role is Json
pub Role is Row

// The first migration adds this administrator, who signs in with ADMIN_TOKEN.
pub const first_admin_id = 1

// Roles have no ranks, so every caller gets this one, and `admit` reads their roles.
const no_rank = 0

data TokenOwner is Row { id: Int }

// The first administrator's token is a setting. Every other is stored, as its hash.
pub fn sign_in(request: http.SignInRequest, admin_token: keys.Key) -> auth.SignIn<Text> {
  proof = auth.verify_key("ADMIN_TOKEN", request.bearer(), admin_token) catch e {
    return auth.key_unavailable(e)
  }

  if proof is not none {
    return auth.by_proof_lookup(proof, _ => :found("{first_admin_id}", no_rank))
  }

  auth.by_hash(request.bearer(), hash => {
    owner = Accounts.whole().find_by_token<TokenOwner>("token_hash", hash) else return :unknown
    :found("{owner.id}", no_rank)
  })
}

// Returns the caller's account id, or fails with 403. It reads the roles in the request's own
// transaction, so one that has been taken away can't be used.
fn id_if_holding(caller: SignedIn<Text>, edit tx: Tx, role: Role) -> Int {
  id = caller.id.to_int() else panic("sign_in only returns account ids")
  roles = row.required(tx.one<List<Role>>("select roles from {accounts()} where id = {id}"))
  if not roles.has(role) {
    fail error.forbidden("this needs the {role} role", code: "wrong_role")
  }

  id
}

pub check Writer { pub readonly id: Int }

pub Writer is verbs.Caller<Text> {
  checks = ["writer"]
  fn admit(take by: SignedIn<Text>, _given: (), edit tx: Tx) -> Writer {
    Writer { id: id_if_holding(by, edit tx, :writer) }
  }
}

pub check Reviewer { pub readonly id: Int }

pub Reviewer is verbs.Caller<Text> {
  checks = ["reviewer"]
  fn admit(take by: SignedIn<Text>, _given: (), edit tx: Tx) -> Reviewer {
    Reviewer { id: id_if_holding(by, edit tx, :reviewer) }
  }
}

pub check Admin { pub readonly id: Int }

pub Admin is verbs.Caller<Text> {
  checks = ["admin"]
  fn admit(take by: SignedIn<Text>, _given: (), edit tx: Tx) -> Admin {
    Admin { id: id_if_holding(by, edit tx, :admin) }
  }
}

// ## Tables

pub type Accounts {}
Accounts is tables.Shared { name = "account" }

pub Accounts is row_ids.Table {
  Key = Int
  fn column() -> row_ids.Column { Accounts.whole().ids_in("id") }
}

pub fn accounts() -> sql.Rows<Accounts> { Accounts.rows().read_only() }
pub fn edit_accounts(_: Admin) -> sql.Writable<Accounts, sql.Everyone> { Accounts.rows() }

pub type Periods {}
Periods is tables.Shared { name = "authorized_period" }

pub fn periods() -> sql.Rows<Periods> { Periods.rows().read_only() }
pub fn edit_periods(_: Admin) -> sql.Writable<Periods, sql.Everyone> { Periods.rows() }

pub type Fragments {}
Fragments is tables.Shared { name = "fragment" }

pub fn fragments() -> sql.Rows<Fragments> { Fragments.rows().read_only() }
pub fn edit_fragments(_: Writer) -> sql.Writable<Fragments, sql.Everyone> { Fragments.rows() }

pub type Revisions {}
Revisions is tables.Shared { name = "revision" }

pub Revisions is row_ids.Table {
  Key = Int
  fn column() -> row_ids.Column { Revisions.whole().ids_in("id") }
}

pub fn revisions() -> sql.Rows<Revisions> { Revisions.rows().read_only() }
pub fn edit_revisions(_: Writer) -> sql.Writable<Revisions, sql.Everyone> { Revisions.rows() }

pub type Approvals {}
Approvals is tables.Shared { name = "approval" }

pub fn approvals() -> sql.Rows<Approvals> { Approvals.rows().read_only() }
pub fn edit_approvals(_: Reviewer) -> sql.Writable<Approvals, sql.Everyone> { Approvals.rows() }

pub type Manuals {}
Manuals is tables.Shared { name = "manual" }

pub Manuals is row_ids.Table {
  Key = Int
  fn column() -> row_ids.Column { Manuals.whole().ids_in("id") }
}

pub fn manuals() -> sql.Rows<Manuals> { Manuals.rows().read_only() }
pub fn edit_manuals(_: Writer) -> sql.Writable<Manuals, sql.Everyone> { Manuals.rows() }

pub type Publications {}
Publications is tables.Shared { name = "publication" }

pub Publications is row_ids.Table {
  Key = Int
  fn column() -> row_ids.Column { Publications.whole().ids_in("id") }
}

pub fn publications() -> sql.Rows<Publications> { Publications.rows().read_only() }

// It takes a release too, so that no route can publish without deciding that it may. The database
// doesn't look for loops.
pub fn edit_publications(_: Admin, _: Release) -> sql.Writable<Publications, sql.Everyone> {
  Publications.rows()
}

pub type UsedRevisions {}
UsedRevisions is tables.Shared { name = "used_revision" }

pub fn used_revisions() -> sql.Rows<UsedRevisions> { UsedRevisions.rows().read_only() }

pub fn edit_used_revisions(_: Admin) -> sql.Writable<UsedRevisions, sql.Everyone> {
  UsedRevisions.rows()
}
