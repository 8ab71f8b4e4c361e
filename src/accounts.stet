// Curators add accounts, and hand out their tokens.
import error
import json { Json }
import sql { Row }
import server/auth
import server/db { Page, Tx }
import server/http { Created }
import server/row
import server/row_ids { Id }
import server/verbs { Verbs }
import ./access { Accounts, Curator, Role }
import ./fields { Name, Paging }
import ./labs

pub fn add_routes(edit router: access.Router) {
  router.change("POST /accounts", add_account)
  router.query("GET /accounts", list_accounts)

  // A token is never stored, so a retry can't be sent the same one. It gets a new one.
  router.change("POST /accounts/:id/token", replace_token, key: :ignored)
  router.change("DELETE /accounts/:id/token", revoke_token)
}

data NewAccount is Json { name: Name, role: Role, lab_id: Int? }
data Account is Row { id: Id<Accounts>, name: Text, role: Role, lab_id: Int? }
Account is Json { writes_null = true }

fn add_account(curator: Curator, edit tx: Tx, new: NewAccount) -> Created<Account> {
  error.check(
    (new.role == :researcher) == (new.lab_id is not none),
    "A researcher needs a lab_id, and a curator can't have one.",
  )
  if new.lab_id is some(lab_id) { labs.check_exists(curator, edit tx, lab_id) }

  Created(row.required(tx.execute_one<Account>("""
    insert into {access.all_accounts(curator)} (name, role, lab_id)
    values ({new.name}, {new.role}, {new.lab_id}) returning *
    """)))
}

fn list_accounts(curator: Curator, edit tx: Tx, paging: Paging) -> Page<Account> {
  tx.page<Account>(access.all_accounts(curator), "id", paging.page())
}

// The admin's token is a setting, so these routes couldn't end it.
fn accounts_with_tokens(curator: Curator) -> sql.Writable<Accounts, sql.Everyone> {
  access.all_accounts(curator).where("id <> {access.admin_id}")
}

// The account's last token stops working. `must_change` fails with 404 if no row matches.
fn replace_token(curator: Curator, edit tx: Tx, id: Int) -> http.Response {
  token = auth.new_token()
  tx.must_change(
    "update {accounts_with_tokens(curator)} set token_hash = {token.hash} where id = {id}"
  )
  http.json_with_token(201, "token", token)
}

fn revoke_token(curator: Curator, edit tx: Tx, id: Int) {
  tx.must_change("update {accounts_with_tokens(curator)} set token_hash = null where id = {id}")
}
