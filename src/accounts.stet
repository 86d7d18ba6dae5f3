// Administrators add accounts, set their roles and hand out their tokens.
import error
import json { Json }
import sql { Row }
import server/auth
import server/db { Page, Tx }
import server/http { Created }
import server/owned
import server/row_ids { Id }
import server/verbs { Verbs }
import ./access { AccountAdmin, Accounts, Admin, Bearer, Reader, Role }
import ./inputs { NoBody, Paging }

pub fn add_routes(edit router: http.Router<Bearer>) {
  router.read("GET /accounts", list_accounts)
  router.change("POST /accounts", add_account)
  router.change("PUT /accounts/:id/roles", set_roles)

  // A token is never stored, so a retry can't be sent the same one. It gets a new one.
  router.change("POST /accounts/:id/token", replace_token, key: :ignored)
  router.change("DELETE /accounts/:id/token", revoke_token)
}

type PersonName = Text where 1 <= it.char_count() <= 100

data NewAccount is Json { name: PersonName, roles: Set<Role> }
data Account is Json, Row { id: Id<Accounts>, name: Text, roles: List<Role> }

fn list_accounts(_: Reader<Paging>, paging: owned.Wanted<100>) -> Page<Account> {
  db.page<Account>(access.accounts(), "id", paging.page())
}

fn add_account(admin: Admin, edit tx: Tx, new: NewAccount) -> Created<Account> {
  added = tx.execute_one<Account>("""
    insert into {access.add_accounts(admin)} (name, roles) values ({new.name}, {new.roles}::text[])
    on conflict (name) do nothing returning id, name, roles
    """)
  Created(added else fail error.conflict("an account has that name", code: "name_taken"))
}

// The first administrator stays as they are, so that the team can't be locked out, and so that
// nobody writes or approves under a token that operators share.
fn refuse_first_admin(id: Int) {
  if id == access.first_admin_id {
    fail error.conflict("the first administrator can't be changed", code: "first_admin")
  }
}

data NewRoles is Json { roles: Set<Role> }

fn set_roles(admin: AccountAdmin, edit tx: Tx, new: NewRoles) -> Account {
  refuse_first_admin(admin.target_id)
  error.found(tx.execute_one<Account>("""
    update {access.edit_account(admin)} set roles = {new.roles}::text[]
    returning id, name, roles
    """))
}

// The account's last token stops working.
fn replace_token(admin: AccountAdmin, edit tx: Tx, _: NoBody) -> http.Response {
  refuse_first_admin(admin.target_id)
  token = auth.new_token()
  tx.must_change("update {access.edit_account(admin)} set token_hash = {token.hash}")
  http.json_with_token(201, "token", token)
}

fn revoke_token(admin: AccountAdmin, edit tx: Tx, _: NoBody) {
  refuse_first_admin(admin.target_id)
  tx.must_change("update {access.edit_account(admin)} set token_hash = null")
}
