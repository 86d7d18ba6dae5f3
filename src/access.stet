// Who is calling, and which tables they may change. The whole team may read everything, but a
// statement can only write to a table that it got here, in exchange for a caller with the right
// role.

import error
import json { Json }
import keys
import sql { Row }
import server/auth
import server/db { Tx }
import server/http { SignedIn }
import server/row
import server/row_ids { Id }
import server/tables
import server/verbs
import ./inputs { NoOptions, Options }
import ./release { Release }

// ## Callers

// An account holds any number of these, and none implies another.
pub type Role = writer | reviewer | admin
pub Role is Json
pub Role is Row

// The first migration adds this administrator, who signs in with ADMIN_TOKEN.
pub const first_admin_id = 1

// Roles have no ranks, so every caller gets this one, and `admit` reads their roles.
const no_rank = 0

// An account, and the stored token that it signed in with. The first administrator has none.
pub type Bearer { pub readonly account_id: Int, token_hash: List<u8>? }

data TokenOwner is Row { id: Int }

// The first administrator's token is a setting. Every other is stored, as its hash.
pub fn sign_in(request: http.SignInRequest, admin_token: keys.Key) -> auth.SignIn<Bearer> {
  proof = auth.verify_key("ADMIN_TOKEN", request.bearer(), admin_token) catch e {
    return auth.key_unavailable(e)
  }

  if proof is not none {
    first_admin = Bearer { account_id: first_admin_id, token_hash: none }
    return auth.by_proof_lookup_with_id(proof, _ => :found(first_admin, no_rank), account_of)
  }

  auth.by_hash_with_id(request.bearer(), find_bearer, account_of)
}

fn find_bearer(take hash: [u8; 32]) -> auth.LookupResult<Bearer> {
  owner = Accounts.whole().find_by_token<TokenOwner>("token_hash", hash) else return :unknown
  :found(Bearer { account_id: owner.id, token_hash: copy hash[..] }, no_rank)
}

fn account_of(bearer: Bearer) -> Text { "{bearer.account_id}" }

// Returns the caller's account id. Fails with 401 if their token has ended since they signed in,
// with 403 if they don't hold the role, and then with 400 if they sent an option. Taking away the
// token or the role waits for this request.
fn id_if_holding(caller: SignedIn<Bearer>, given: Asked, edit tx: Tx, role: Role) -> Int {
  bearer = caller.id
  if can_lock(edit tx) {
    take_turn(edit tx, bearer.account_id)
    hold_role(bearer, edit tx, role)
  } else {
    require_role(bearer, edit tx, role)
  }

  inputs.refuse_unknown<NoOptions>(given.request)
  bearer.account_id
}

fn own_account(bearer: Bearer) -> sql.Writable<Accounts, sql.Everyone> {
  Accounts.rows()
    .where("id = {bearer.account_id} and token_hash is not distinct from {bearer.token_hash}")
}

fn require_role(bearer: Bearer, edit tx: Tx, role: Role) {
  require_among(tx.one<List<Role>>("select roles from {own_account(bearer)}"), role)
}

// If the account was changed while this waited for its turn, the lock has it run again. It's
// shared, since a publication locks its approvers' accounts while it holds its publisher's.
fn hold_role(bearer: Bearer, edit tx: Tx, role: Role) {
  require_among(tx.one<List<Role>>("select roles from {own_account(bearer)} for share"), role)
}

fn require_among(found: List<Role>?, role: Role) {
  roles = found else fail error.new(401, "sign in to do this")
  if not roles.has(role) {
    fail error.forbidden("this needs the {role} role", code: "wrong_role")
  }
}

// An account's writes, and changes to the account, queue here and keep their turn until the commit.
// Postgres lets a shared lock on a row jump the queue, so without this a busy caller could keep
// their own removal waiting.
//
// Turns come first in the order of locks, which is at the top of src/database.stet.
fn take_turn(edit tx: Tx, account_id: Int) {
  _ = tx.one<Int>("select 1 from pg_advisory_xact_lock(hashtextextended('account', {account_id}))")
}

// Before a large body is read, its sender is admitted once more, in a transaction that only reads.
fn can_lock(edit tx: Tx) -> Bool {
  row.required(tx.one<Bool>("select current_setting('transaction_read_only') = 'off'"))
}

// What an `admit` is given.
pub data Asked { request: http.Request }

// Any account may read. O lists the route's options, and a write takes none.
pub check Reader<O = NoOptions> { pub readonly id: Int }

pub Reader<O: Options> is verbs.Caller<Bearer> {
  checks = []
  may_write = false
  fn admit(take by: SignedIn<Bearer>, given: Asked, edit _tx: verbs.NoDatabase) -> Reader<O> {
    inputs.refuse_unknown<O>(given.request)
    Reader<O> { id: by.id.account_id }
  }
}

pub check Writer { pub readonly id: Int }

pub Writer is verbs.Caller<Bearer> {
  checks = ["writer"]
  fn admit(take by: SignedIn<Bearer>, given: Asked, edit tx: Tx) -> Writer {
    Writer { id: id_if_holding(by, given, edit tx, :writer) }
  }
}

pub check Reviewer { pub readonly id: Int }

pub Reviewer is verbs.Caller<Bearer> {
  checks = ["reviewer"]
  fn admit(take by: SignedIn<Bearer>, given: Asked, edit tx: Tx) -> Reviewer {
    Reviewer { id: id_if_holding(by, given, edit tx, :reviewer) }
  }
}

pub check Admin { pub readonly id: Int }

pub Admin is verbs.Caller<Bearer> {
  checks = ["admin"]
  fn admit(take by: SignedIn<Bearer>, given: Asked, edit tx: Tx) -> Admin {
    Admin { id: id_if_holding(by, given, edit tx, :admin) }
  }
}

// An administrator who is changing the account in the path, which stays locked until the commit.
pub check AccountAdmin { pub readonly account_id: Int }

pub data AskedOfAccount { request: http.Request, id: http.Later<Int> }

pub AccountAdmin is verbs.Caller<Bearer> {
  checks = ["admin"]
  fn admit(take by: SignedIn<Bearer>, given: AskedOfAccount, edit tx: Tx) -> AccountAdmin {
    // Nobody else gets as far as taking another account's turn.
    require_role(by.id, edit tx, :admin)
    inputs.refuse_unknown<NoOptions>(given.request)
    account_id = given.id.read()
    if can_lock(edit tx) {
      take_turn(edit tx, min(by.id.account_id, account_id))
      take_turn(edit tx, max(by.id.account_id, account_id))
      hold_role(by.id, edit tx, :admin)

      // A publication locks an approver's account and then their dates, so this does too.
      _ = tx.one<Int>("select id from {Accounts.rows()} where id = {account_id} for no key update")
    }

    AccountAdmin { account_id }
  }
}

// ## Tables

pub type Accounts {}
Accounts is tables.Shared { name = "account" }

pub Accounts is row_ids.Table {
  Key = Int
  fn column() -> row_ids.Column { Accounts.whole().ids_in("id") }
}

pub fn accounts() -> sql.Rows<Accounts> { Accounts.rows().read_only() }

// This is only for inserts. Changing an account takes its turn, and so an AccountAdmin.
pub fn add_accounts(_: Admin) -> sql.Writable<Accounts, sql.Everyone> { Accounts.rows() }

pub fn edit_account(admin: AccountAdmin) -> sql.Writable<Accounts, sql.Everyone> {
  Accounts.rows().where("id = {admin.account_id}")
}

pub type Periods {}
Periods is tables.Shared { name = "authorized_period" }

pub fn periods() -> sql.Rows<Periods> { Periods.rows().read_only() }

pub fn edit_periods(admin: AccountAdmin) -> sql.Writable<Periods, sql.Everyone> {
  Periods.rows().where("reviewer_id = {admin.account_id}")
}

// Keeps the reviewer's dates from being replaced until this transaction commits.
pub fn hold_periods(reviewer: Reviewer, edit tx: Tx) {
  _ = tx.all<Int>("select id from {Periods.rows()} where reviewer_id = {reviewer.id} for share")
}

pub type Fragments {}
Fragments is tables.Shared { name = "fragment" }

pub fn fragments() -> sql.Rows<Fragments> { Fragments.rows().read_only() }
pub fn edit_fragments(_: Writer) -> sql.Writable<Fragments, sql.Everyone> { Fragments.rows() }

pub type Revisions {}
Revisions is tables.Shared { name = "revision" }

pub Revisions is row_ids.Table {
  Key = Int
  fn column() -> row_ids.Column { Revisions.whole().ids_in("id") }
}

pub fn revisions() -> sql.Rows<Revisions> { Revisions.rows().read_only() }
pub fn edit_revisions(_: Writer) -> sql.Writable<Revisions, sql.Everyone> { Revisions.rows() }

pub type Approvals {}
Approvals is tables.Shared { name = "approval" }

pub fn approvals() -> sql.Rows<Approvals> { Approvals.rows().read_only() }
pub fn edit_approvals(_: Reviewer) -> sql.Writable<Approvals, sql.Everyone> { Approvals.rows() }

pub type Turndowns {}
Turndowns is tables.Shared { name = "turndown" }

pub fn turndowns() -> sql.Rows<Turndowns> { Turndowns.rows().read_only() }

pub fn edit_rejections(_: Reviewer) -> sql.Writable<Turndowns, sql.Everyone> {
  Turndowns.rows().restrict_to("reason is not null")
}

pub fn edit_withdrawals(_: Writer) -> sql.Writable<Turndowns, sql.Everyone> {
  Turndowns.rows().restrict_to("reason is null")
}

pub type Manuals {}
Manuals is tables.Shared { name = "manual" }

pub Manuals is row_ids.Table {
  Key = Int
  fn column() -> row_ids.Column { Manuals.whole().ids_in("id") }
}

pub fn manuals() -> sql.Rows<Manuals> { Manuals.rows().read_only() }
pub fn edit_manuals(_: Writer) -> sql.Writable<Manuals, sql.Everyone> { Manuals.rows() }

// The database adds to these itself, whenever a manual gets a name.
pub type ManualNames {}
ManualNames is tables.Shared { name = "manual_name" }

pub fn manual_names() -> sql.Rows<ManualNames> { ManualNames.rows().read_only() }

// And to these, whenever one's name changes.
pub type ManualRenames {}
ManualRenames is tables.Shared { name = "manual_rename" }

pub fn manual_renames() -> sql.Rows<ManualRenames> { ManualRenames.rows().read_only() }

pub type Publications {}
Publications is tables.Shared { name = "publication" }

pub Publications is row_ids.Table {
  Key = Int
  fn column() -> row_ids.Column { Publications.whole().ids_in("id") }
}

pub fn publications() -> sql.Rows<Publications> { Publications.rows().read_only() }

// It takes a release too, so that no route can publish without deciding that it may. The database
// doesn't look for loops.
pub fn edit_publications(_: Admin, _: Release) -> sql.Writable<Publications, sql.Everyone> {
  Publications.rows()
}

pub type UsedRevisions {}
UsedRevisions is tables.Shared { name = "used_revision" }

pub fn used_revisions() -> sql.Rows<UsedRevisions> { UsedRevisions.rows().read_only() }

pub fn edit_used_revisions(_: Admin) -> sql.Writable<UsedRevisions, sql.Everyone> {
  UsedRevisions.rows()
}
