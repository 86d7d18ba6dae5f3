// Keeps what allows a write from being taken away until that write commits. The order of all locks
// is at the top of src/database.stet.
part of access

// Before a large body is read, its sender is admitted once more, in a transaction that only reads.
fn can_lock(edit tx: Tx) -> Bool {
  row.required(tx.one<Bool>("select current_setting('transaction_read_only') = 'off'"))
}

// Queues for the caller's account and any that they're changing, and then locks both. If one was
// changed during the wait, its lock has the transaction run again. Returns the roles that the
// caller keeps until the commit, or none if their token has ended.
fn lock_accounts(edit tx: Tx, caller: Bearer, target_id: Int? = none) -> List<Role>? {
  var ids: List<Int> = [caller.account_id]
  if target_id is some(id) { ids.push_unique(id) }
  for id in ids.sorted() { take_turn(edit tx, id) }

  roles = tx.one<List<Role>>("select roles from {own_account(caller)} for share")
  if target_id is some(id) {
    // Even if only its dates will change, since a publication locks the account before those.
    _ = tx.one<Int>("select id from {Accounts.rows()} where id = {id} for no key update")
  }

  roles
}

// An account's writes, and changes to the account, queue here and keep their turn until the commit.
// Postgres lets a shared lock on a row jump the queue, so without this a busy caller could keep
// their own removal waiting.
fn take_turn(edit tx: Tx, account_id: Int) {
  _ = tx.one<Int>("select 1 from pg_advisory_xact_lock(hashtextextended('account', {account_id}))")
}

// Keeps the reviewer's dates from being replaced until this transaction commits.
pub fn hold_periods(reviewer: Reviewer, edit tx: Tx) {
  _ = tx.all<Int>("select id from {Periods.rows()} where reviewer_id = {reviewer.id} for share")
}
