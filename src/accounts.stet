// The admin adds an account for each custodian and each member of staff.
import json { Json }
import sql { Row }
import server/db { Tx }
import server/http { Created }
import server/row
import server/row_ids { Id }
import server/verbs { Verbs }
import ./access { Accounts, Admin, Role }

pub fn add_routes(edit router: http.Router<Text>) { router.change("POST /accounts", add_account) }

pub type Name = Text where 1 <= it.char_count() <= 100

data NewAccount is Json { name: Name, role: Role }
data Account is Json, Row { id: Id<Accounts>, name: Text, role: Role }

fn add_account(admin: Admin, edit tx: Tx, new: NewAccount) -> Created<Account> {
  Created(row.required(tx.execute_one<Account>("""
    insert into {access.managed_accounts(admin)} (name, role) values ({new.name}, {new.role})
    returning id, name, role
    """)))
}
