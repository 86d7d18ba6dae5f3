// Administrators add accounts, set their roles and hand out their tokens.
import error
import json { Json }
import sql { Row }
import server/db { Tx }
import server/http { Created }
import server/row_ids { Id }
import server/verbs { Verbs }
import ./access { Accounts, Admin, Role }

pub fn add_routes(edit router: http.Router<Text>) { router.change("POST /accounts", add_account) }

type PersonName = Text where 1 <= it.char_count() <= 100

data NewAccount is Json { name: PersonName, roles: Set<Role> }
data Account is Json, Row { id: Id<Accounts>, name: Text, roles: List<Role> }

fn add_account(admin: Admin, edit tx: Tx, new: NewAccount) -> Created<Account> {
  added = tx.execute_one<Account>("""
    insert into {access.edit_accounts(admin)} (name, roles) values ({new.name}, {new.roles}::text[])
    on conflict (name) do nothing returning id, name, roles
    """)
  Created(added else fail error.conflict("an account has that name", code: "name_taken"))
}
