// Who is calling, and which rows they may reach. A statement takes each table from one of these
// functions, which add the caller's condition, so a handler can't forget it.

import json { Json }
import keys
import sql { Row }
import server/auth
import server/http { Staff }
import server/row_ids
import server/tables

// ## Callers

// In order of rank, since the library knows a role by its number.
pub type Role = researcher | curator
pub Role is Json
pub Role is Row

pub type Curator = Staff<Text>

// The first migration adds this account, which is a curator.
const admin_id: Str = "1"

data TokenOwner is Row { id: Int, role: Role }

// The admin's token is a setting. Every other is stored, as its hash.
pub fn sign_in(request: http.SignInRequest, admin_token: keys.Key) -> auth.SignIn<Text> {
  proof = auth.verify_key("ADMIN_TOKEN", request.bearer(), admin_token) catch e {
    return auth.key_unavailable(e)
  }

  if proof is not none {
    return auth.by_proof_lookup(proof, _ => :found(copy admin_id, Int(Role.curator)))
  }

  auth.by_hash(request.bearer(), hash => {
    owner = Accounts.whole().find_by_token<TokenOwner>("token_hash", hash) else return :unknown
    :found("{owner.id}", Int(owner.role))
  })
}

// ## Tables
// A line for `row_ids.Table` lets a change reply with a row's text. The reply isn't repeated to a
// retry once that row has been deleted.

pub type Accounts {}

Accounts is tables.OfMember {
  name = "account"
  member_column = "id"
}

pub fn all_accounts(curator: Curator) -> sql.Writable<Accounts, sql.Everyone> {
  Accounts.whole().for_staff(curator)
}

pub type Labs {}
Labs is tables.Shared { name = "lab" }

pub Labs is row_ids.Table {
  Key = Int
  fn column() -> row_ids.Column { Labs.whole().ids_in("id") }
}

pub fn all_labs(_: Curator) -> sql.Writable<Labs, sql.Everyone> { Labs.rows() }
