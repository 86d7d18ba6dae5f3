// Reviewers approve or reject revisions, and authors withdraw them. Each of those is about one
// exact revision, and is never taken back.
import error
import json { Json }
import sql { Row }
import server/db { Page, Tx }
import server/http { Created }
import server/owned
import server/row
import server/row_ids
import server/verbs { Verbs }
import ./access { Bearer, Reader, Reviewer, Turndowns, Writer }
import ./authorizations
import ./inputs { NoBody, Paging }
import ./roster
import ./syntax { Name }

pub fn add_routes(edit router: http.Router<Bearer>) {
  router.query("GET /fragments/:name/revisions/:number/approvals", list_approvals)
  router.change("POST /fragments/:name/revisions/:number/approvals", approve)
  router.change("POST /fragments/:name/revisions/:number/rejection", reject)
  router.change("POST /fragments/:name/revisions/:number/withdrawal", withdraw)
}

data Approval is Json, Row { reviewer_id: Int, approved_at: Moment }
data Written is Row { id: Int, author_id: Int }

fn find_revision(edit tx: Tx, name: Name, number: Int) -> Written {
  error.found(
    tx.one<Written>(
      "select id, author_id from {access.revisions()} where fragment = {name} and number = {number}"
    )
  )
}

fn list_approvals(
  _: Reader<Paging>,
  edit tx: Tx,
  name: Name,
  number: Int,
  paging: owned.Wanted<100>,
) -> Page<Approval> {
  revision = find_revision(edit tx, name, number)
  rows = access.approvals().where("revision_id = {revision.id}")
  tx.page<Approval>(rows, "reviewer_id", paging.page())
}

fn require_may_review(reviewer: Reviewer, edit tx: Tx, revision: Written) {
  if revision.author_id == reviewer.id {
    fail error.forbidden("you can't approve a revision that you wrote", code: "own_revision")
  }

  access.hold_periods(reviewer, edit tx)
  today = authorizations.today(edit tx)
  if not roster.authorizes(authorizations.roster_of(edit tx, [reviewer.id]), reviewer.id, today) {
    fail error.forbidden("you aren't authorized to approve today", code: "not_authorized")
  }
}

fn refuse_turned_down(edit tx: Tx, revision: Written) {
  found = tx.one<Int>("select 1 from {access.turndowns()} where revision_id = {revision.id}")
  if found is not none {
    fail error.conflict("it has been turned down", code: "turned_down")
  }
}

fn approve(
  reviewer: Reviewer,
  edit tx: Tx,
  name: Name,
  number: Int,
  _: NoBody,
) -> Created<Approval> {
  revision = find_revision(edit tx, name, number)
  require_may_review(reviewer, edit tx, revision)
  refuse_turned_down(edit tx, revision)

  added = tx.execute_one<Approval>("""
    insert into {access.edit_approvals(reviewer)} (revision_id, reviewer_id)
    values ({revision.id}, {reviewer.id})
    on conflict (revision_id, reviewer_id) do nothing returning reviewer_id, approved_at
    """)
  Created(added else fail error.conflict("you've already approved it", code: "already_approved"))
}

// ## Turning down

// A withdrawal has no reason.
pub data Turndown is Row { account_id: Int, at: Moment, reason: Text? }
pub Turndown is Json { writes_null = true }

// It's never deleted, so a repeated request may always show the reason.
pub Turndown is row_ids.Searchable { skip reason }

type Reason = Text where 1 <= it.size <= 2000

data Rejection is Json { reason: Reason }

fn reject(
  reviewer: Reviewer,
  edit tx: Tx,
  name: Name,
  number: Int,
  rejection: Rejection,
) -> Created<Turndown> {
  revision = find_revision(edit tx, name, number)
  require_may_review(reviewer, edit tx, revision)
  turn_down(edit tx, access.edit_rejections(reviewer), revision, reviewer.id, rejection.reason)
}

fn withdraw(writer: Writer, edit tx: Tx, name: Name, number: Int, _: NoBody) -> Created<Turndown> {
  revision = find_revision(edit tx, name, number)
  if revision.author_id != writer.id {
    fail error.forbidden("only its author can withdraw a revision", code: "not_author")
  }

  turn_down(edit tx, access.edit_withdrawals(writer), revision, writer.id, reason: none)
}

// This and `approve` each read what the other writes, so if they overlap, one of them runs again.
fn turn_down(
  edit tx: Tx,
  turndowns: sql.Writable<Turndowns, sql.Everyone>,
  revision: Written,
  account_id: Int,
  reason: Str?,
) -> Created<Turndown> {
  refuse_turned_down(edit tx, revision)
  approval =
    tx.one<Int>("select 1 from {access.approvals()} where revision_id = {revision.id} limit 1")
  if approval is not none {
    fail error.conflict("it has been approved", code: "has_approval")
  }

  Created(row.required(tx.execute_one<Turndown>("""
    insert into {turndowns} (revision_id, account_id, reason)
    values ({revision.id}, {account_id}, {reason}) returning account_id, at, reason
    """)))
}
