// Reviewers approve revisions. An approval is of one exact revision, and is never taken back.
import error
import json { Json }
import sql { Row }
import server/db { Page, Tx }
import server/http { Created, SignedIn }
import server/owned
import server/verbs { Verbs }
import ./access { Bearer, Reviewer }
import ./authorizations
import ./roster
import ./syntax { Name }

pub fn add_routes(edit router: http.Router<Bearer>) {
  router.query("GET /fragments/:name/revisions/:number/approvals", list_approvals)
  router.change("POST /fragments/:name/revisions/:number/approvals", approve)
}

data Approval is Json, Row { reviewer_id: Int, approved_at: Moment }
data Written is Row { id: Int, author_id: Int }

fn find_revision(edit tx: Tx, name: Name, number: Int) -> Written {
  error.found(
    tx.one<Written>(
      "select id, author_id from {access.revisions()} where fragment = {name} and number = {number}"
    )
  )
}

fn list_approvals(
  _: SignedIn<Bearer>,
  edit tx: Tx,
  name: Name,
  number: Int,
  paging: owned.Wanted<100>,
) -> Page<Approval> {
  revision = find_revision(edit tx, name, number)
  rows = access.approvals().where("revision_id = {revision.id}")
  tx.page<Approval>(rows, "reviewer_id", paging.page())
}

fn approve(reviewer: Reviewer, edit tx: Tx, name: Name, number: Int) -> Created<Approval> {
  revision = find_revision(edit tx, name, number)
  if revision.author_id == reviewer.id {
    fail error.forbidden("you can't approve a revision that you wrote", code: "own_revision")
  }

  access.hold_periods(reviewer, edit tx)
  today = authorizations.today(edit tx)
  if not roster.authorizes(authorizations.roster_of(edit tx, [reviewer.id]), reviewer.id, today) {
    fail error.forbidden("you aren't authorized to approve today", code: "not_authorized")
  }

  added = tx.execute_one<Approval>("""
    insert into {access.edit_approvals(reviewer)} (revision_id, reviewer_id)
    values ({revision.id}, {reviewer.id})
    on conflict (revision_id, reviewer_id) do nothing returning reviewer_id, approved_at
    """)
  Created(added else fail error.conflict("you've already approved it", code: "already_approved"))
}
