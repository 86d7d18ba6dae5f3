// Administrators record the dates that each reviewer is authorized for.
import error
import json { Json }
import sql { Row }
import time { Date }
import server/db { Tx }
import server/http
import server/row
import server/verbs { Verbs }
import ./access { AccountAdmin, Bearer, Reader, Role }
import ./roster { Period, Roster }

pub fn add_routes(edit router: http.Router<Bearer>) {
  router.query("GET /accounts/:id/authorization", show_authorization)
  router.change("PUT /accounts/:id/authorization", set_authorization)
}

data Authorization is Json { periods: List<Period> }

fn require_account(edit tx: Tx, id: Int) {
  _ = error.found(tx.one<Int>("select id from {access.accounts()} where id = {id}"))
}

fn show_authorization(_: Reader, edit tx: Tx, id: Int) -> Authorization {
  require_account(edit tx, id)
  periods = tx.all<Period>("""
    select first_day, last_day from {access.periods()} where reviewer_id = {id}
    order by first_day, last_day
    """)
  Authorization { periods }
}

data PeriodRow is Row { reviewer_id: Int, period: Period }

// Replaces all of the account's periods, so that one call can extend, shorten or withdraw them.
fn set_authorization(admin: AccountAdmin, edit tx: Tx, new: Authorization) {
  id = admin.target_id
  require_account(edit tx, id)
  for period in new.periods {
    error.check(period.first_day <= period.last_day, "a period can't end before it begins")
    error.check(period.first_day.year >= 1, "there's no year 0")
  }

  periods = access.edit_periods(admin)
  tx.execute("delete from {periods}")
  _ = tx.insert_all(periods, new.periods.map(period => PeriodRow { reviewer_id: id, period }))
}

// The day in UTC on which the transaction began. It's by the database's clock, which all copies of
// the server share, and which stamps what the transaction saves.
pub fn today(edit tx: Tx) -> Date { time.date(row.required(tx.one<Moment>("select now()"))) }

// Returns the roster for these accounts. One that has lost the reviewer role is left out.
pub fn roster_of(edit tx: Tx, account_ids: [Int]) -> Roster {
  rows = tx.all<PeriodRow>("""
    select reviewer_id, first_day, last_day
    from {access.periods()} p join {access.accounts()} a on a.id = p.reviewer_id
    where a.id = any({account_ids}) and {Role.reviewer} = any(a.roles)
    """)

  var roster: Roster = Map()
  for found in rows {
    roster.get_or_insert(found.reviewer_id, []).push(found.period)
  }

  roster
}

// Returns the ids of all the reviewers who may approve today.
pub fn authorized_today(edit tx: Tx) -> List<Int> {
  with_dates = tx.all<Int>("select distinct reviewer_id from {access.periods()}")
  reviewers = roster_of(edit tx, with_dates)
  roster.authorized_on(reviewers, today(edit tx))
}
