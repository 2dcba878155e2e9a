// Coordinators add accounts, and hand out their tokens.
import error
import json { Json }
import sql { Row }
import server/auth
import server/db { Page, Tx }
import server/http { Created }
import server/owned
import server/row
import server/verbs { Verbs }
import ./access { Bearer, Coordinator, Role }

pub fn add_routes(edit router: http.Router<Bearer>) {
  router.change("POST /accounts", add_account)
  router.read("GET /accounts", list_accounts)

  // A token is never stored, so a retry can't be sent the same one. It gets a new one.
  router.change("POST /accounts/:id/token", replace_token, key: :ignored)
}

pub type Name = Text where not it.is_blank() and it.char_count() <= 300

data NewAccount is Json { name: Name, role: Role }
data Added is Json, Row { id: Int }

fn add_account(coordinator: Coordinator, edit tx: Tx, new: NewAccount) -> Created<Added> {
  turn = access.wait_for_turn(edit tx, coordinator)
  Created(row.required(tx.execute_one<Added>("""
    insert into {access.editable_accounts(turn, coordinator)} (name, role)
    values ({new.name}, {new.role}) returning id
    """)))
}

data Account is Json, Row { id: Int, name: Text, role: Role }
data Filter is http.Query { role: Role? = none }

fn list_accounts(
  coordinator: Coordinator,
  filter: Filter,
  paging: owned.Wanted<100>,
) -> Page<Account> {
  var rows = access.accounts(coordinator)
  if filter.role is some(role) { rows = rows.where("role = {role}") }
  db.page<Account>(rows, "id", paging.page())
}

// The account's last token stops working.
fn replace_token(coordinator: Coordinator, edit tx: Tx, id: Int) -> http.Response {
  if id == access.admin_id {
    fail error.conflict("To replace that token, change ADMIN_TOKEN.", code: "token_is_a_setting")
  }

  accounts = access.editable_accounts(access.wait_for_turn(edit tx, coordinator), coordinator)
  token = auth.new_token()
  tx.must_change("update {accounts} set token_hash = {token.hash} where id = {id}")
  http.json_with_token(201, "token", token)
}
