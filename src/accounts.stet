// The admin adds an account for each custodian and each member of staff, and hands out tokens.
import json { Json }
import sql { Row }
import server/auth
import server/db { Page, Tx }
import server/http { Created, Staff }
import server/owned
import server/row
import server/row_ids { Id }
import server/verbs { Verbs }
import ./access { Accounts, Admin, Bearer, Role }
import ./lists
import ./texts { Name }

pub fn add_routes(edit router: http.Router<Bearer>) {
  router.read("GET /accounts", list_accounts)
  router.change("POST /accounts", add_account)

  // A token is never stored, so a retry can't be sent the same one. It gets a new one.
  router.change("POST /accounts/:id/token", replace_token, key: :ignored)
  router.change("DELETE /accounts/:id/token", revoke_token)
}

data NewAccount is Json { name: Name, role: Role }
data Account is Json, Row { id: Id<Accounts>, name: Text, role: Role }

fn list_accounts(
  staff: Staff<Bearer>,
  paging: owned.Wanted<100>,
  request: http.Request,
) -> Page<Account> {
  db.page<Account>(access.accounts(staff), "id", lists.page_wanted(request, paging))
}

fn add_account(admin: Admin, edit tx: Tx, new: NewAccount) -> Created<Account> {
  Created(row.required(tx.execute_one<Account>("""
    insert into {access.managed_accounts(admin)} (name, role) values ({new.name}, {new.role})
    returning id, name, role
    """)))
}

// The account's last token stops working.
fn replace_token(admin: Admin, edit tx: Tx, id: Int) -> http.Response {
  token = auth.new_token()
  access.set_token(admin, edit tx, id, token.hash)
  http.json_with_token(201, "token", token)
}

fn revoke_token(admin: Admin, edit tx: Tx, id: Int) { access.set_token(admin, edit tx, id, none) }
