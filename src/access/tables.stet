// Hands out the tables. The whole team may read everything, but a statement can only write to a
// table that it got here, in exchange for a caller with the right role.
part of access

pub type Accounts {}
Accounts is tables.Shared { name = "account" }

pub Accounts is row_ids.Table {
  Key = Int
  fn column() -> row_ids.Column { Accounts.whole().ids_in("id") }
}

pub fn accounts() -> sql.Rows<Accounts> { Accounts.rows().read_only() }

// This is only for inserts. Changing an account takes its turn, and so an AccountAdmin.
pub fn add_accounts(_: Admin) -> sql.Writable<Accounts, sql.Everyone> { Accounts.rows() }

pub fn edit_account(admin: AccountAdmin) -> sql.Writable<Accounts, sql.Everyone> {
  Accounts.rows().where("id = {admin.target_id}")
}

pub type Periods {}
Periods is tables.Shared { name = "authorized_period" }

pub fn periods() -> sql.Rows<Periods> { Periods.rows().read_only() }

pub fn edit_periods(admin: AccountAdmin) -> sql.Writable<Periods, sql.Everyone> {
  Periods.rows().where("reviewer_id = {admin.target_id}")
}

pub type Fragments {}
Fragments is tables.Shared { name = "fragment" }

pub fn fragments() -> sql.Rows<Fragments> { Fragments.rows().read_only() }
pub fn edit_fragments(_: Writer) -> sql.Writable<Fragments, sql.Everyone> { Fragments.rows() }

pub type Revisions {}
Revisions is tables.Shared { name = "revision" }

pub Revisions is row_ids.Table {
  Key = Int
  fn column() -> row_ids.Column { Revisions.whole().ids_in("id") }
}

pub fn revisions() -> sql.Rows<Revisions> { Revisions.rows().read_only() }
pub fn edit_revisions(_: Writer) -> sql.Writable<Revisions, sql.Everyone> { Revisions.rows() }

pub type Approvals {}
Approvals is tables.Shared { name = "approval" }

pub fn approvals() -> sql.Rows<Approvals> { Approvals.rows().read_only() }
pub fn edit_approvals(_: Reviewer) -> sql.Writable<Approvals, sql.Everyone> { Approvals.rows() }

pub type Turndowns {}
Turndowns is tables.Shared { name = "turndown" }

pub fn turndowns() -> sql.Rows<Turndowns> { Turndowns.rows().read_only() }

pub fn edit_rejections(_: Reviewer) -> sql.Writable<Turndowns, sql.Everyone> {
  Turndowns.rows().restrict_to("reason is not null")
}

pub fn edit_withdrawals(_: Writer) -> sql.Writable<Turndowns, sql.Everyone> {
  Turndowns.rows().restrict_to("reason is null")
}

pub type Manuals {}
Manuals is tables.Shared { name = "manual" }

pub Manuals is row_ids.Table {
  Key = Int
  fn column() -> row_ids.Column { Manuals.whole().ids_in("id") }
}

pub fn manuals() -> sql.Rows<Manuals> { Manuals.rows().read_only() }
pub fn edit_manuals(_: Writer) -> sql.Writable<Manuals, sql.Everyone> { Manuals.rows() }

// The database adds to these itself, whenever a manual gets a name.
pub type ManualNames {}
ManualNames is tables.Shared { name = "manual_name" }

pub fn manual_names() -> sql.Rows<ManualNames> { ManualNames.rows().read_only() }

// And to these, whenever one's name changes.
pub type ManualRenames {}
ManualRenames is tables.Shared { name = "manual_rename" }

pub fn manual_renames() -> sql.Rows<ManualRenames> { ManualRenames.rows().read_only() }

pub type Publications {}
Publications is tables.Shared { name = "publication" }

pub Publications is row_ids.Table {
  Key = Int
  fn column() -> row_ids.Column { Publications.whole().ids_in("id") }
}

pub fn publications() -> sql.Rows<Publications> { Publications.rows().read_only() }

// It takes a release too, so that no route can publish without deciding that it may. The database
// doesn't look for loops.
pub fn edit_publications(_: Admin, _: Release) -> sql.Writable<Publications, sql.Everyone> {
  Publications.rows()
}

pub type UsedRevisions {}
UsedRevisions is tables.Shared { name = "used_revision" }

pub fn used_revisions() -> sql.Rows<UsedRevisions> { UsedRevisions.rows().read_only() }

pub fn edit_used_revisions(_: Admin) -> sql.Writable<UsedRevisions, sql.Everyone> {
  UsedRevisions.rows()
}
