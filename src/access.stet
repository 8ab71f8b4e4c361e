// Who is calling, and which rows they may reach. A statement takes each table from one of these
// functions, which add the caller's condition, so a handler can't forget it.

import error
import json { Json }
import keys
import sql { Row }
import server/auth
import server/db { Tx }
import server/http { SignedIn, Staff }
import server/row_ids
import server/tables
import server/verbs
import ./rules/labels

// ## Callers

// In order of rank, since the library knows a role by its number.
pub type Role = researcher | curator
pub Role is Json
pub Role is Row

// What a request signed in with. The admin's token isn't stored, so it has no hash.
pub type Login { account_id: Int, token_hash: [u8; 32]? }

pub type Router = http.Router<Login>

// A curator or a researcher. A researcher reaches only their own lab's rows.
pub check Member { pub readonly lab_id: Int? }  // A curator has no lab.

data Affiliation is Row { lab_id: Int? }

// The token may have been revoked or replaced since the request signed in, so this looks it up
// again in the handler's own transaction.
fn current_member(by: SignedIn<Login>, edit tx: Tx) -> Member {
  account = tx.one<Affiliation>("""
    select lab_id from {Accounts.readable(by.owner())}
    where token_hash is not distinct from {by.id.token_hash}
    """)
    else fail error.new(401, "That token no longer works.")

  Member { lab_id: account.lab_id }
}

pub Member is verbs.Caller<Login> {
  checks = ["member"]
  fn admit(take by: SignedIn<Login>, _: (), edit tx: Tx) -> Member { current_member(by, edit tx) }
}

pub fn Member.is_curator(self) -> Bool { @lab_id is none }

pub check Curator { staff: Staff<Login> }

pub Curator is verbs.Caller<Login> {
  checks = ["member"]
  fn admit(take by: Staff<Login>, _: (), edit tx: Tx) -> Curator {
    _ = current_member(http.caller_of_staff(by), edit tx)
    Curator { staff: by }
  }
}

pub fn as_member(_: Curator) -> Member { Member { lab_id: none } }

// The first migration adds this account, which is a curator.
pub const admin_id = 1

data TokenOwner is Row { id: Int, role: Role }

fn account_name(login: Login) -> Text { "{login.account_id}" }

// The admin's token is a setting. Every other is stored, as its hash.
pub fn sign_in(request: http.SignInRequest, admin_token: keys.Key) -> auth.SignIn<Login> {
  proof = auth.verify_key("ADMIN_TOKEN", request.bearer(), admin_token) catch e {
    return auth.key_unavailable(e)
  }

  if proof is not none {
    admin = Login { account_id: admin_id, token_hash: none }
    return auth.by_proof_lookup_with_id(proof, _ => :found(admin, Int(Role.curator)), account_name)
  }

  auth.by_hash_with_id(request.bearer(), hash => {
    owner = Accounts.whole().find_by_token<TokenOwner>("token_hash", hash) else return :unknown
    :found(Login { account_id: owner.id, token_hash: hash }, Int(owner.role))
  }, account_name)
}

// ## Tables
// A line for `row_ids.Table` lets a change reply with a row's text. The reply isn't repeated to a
// retry once that row has been deleted.

pub type Accounts {}

Accounts is tables.OfMember {
  name = "account"
  member_column = "id"
}

pub fn all_accounts(curator: Curator) -> sql.Writable<Accounts, sql.Everyone> {
  Accounts.whole().for_staff(curator.staff)
}

pub Accounts is row_ids.Table {
  Key = Int
  fn column() -> row_ids.Column { Accounts.whole().ids_in("id") }
}

pub type Labs {}
Labs is tables.Shared { name = "lab" }

pub Labs is row_ids.Table {
  Key = Int
  fn column() -> row_ids.Column { Labs.whole().ids_in("id") }
}

pub fn all_labs(_: Curator) -> sql.Writable<Labs, sql.Everyone> { Labs.rows() }

pub fn Member.labs(self) -> sql.Rows<Labs> {
  lab_id = @lab_id else return Labs.rows().read_only()
  Labs.rows().where("id = {lab_id}").read_only()
}

pub type Permits {}

Permits is tables.Shared {
  name = "permit"
  fixed = ["allowance_mg", "first_allowance_mg"]  // ledgers.stet amends the allowance.
}

pub Permits is row_ids.Table {
  Key = Int
  fn column() -> row_ids.Column { Permits.whole().ids_in("id") }
}

pub fn all_permits(_: Curator) -> sql.Writable<Permits, sql.Everyone> { Permits.rows() }

// A researcher sees the permits under which something was sent to their lab.
pub fn Member.permits(self) -> sql.Rows<Permits> {
  if @is_curator() { return Permits.rows().read_only() }
  Permits.rows().where("id in (select dispatch.permit_id from {@dispatches()})").read_only()
}

// The specimens that each permit names.
pub type Specimens {}
Specimens is tables.Shared { name = "specimen" }

pub fn all_specimens(_: Curator) -> sql.Writable<Specimens, sql.Everyone> { Specimens.rows() }

pub fn Member.specimens(self) -> sql.Rows<Specimens> {
  Specimens.rows().where("permit_id in (select permit.id from {@permits()})").read_only()
}

// Which of these keys some permit names, whether or not the caller may see that permit.
pub fn catalogued(edit tx: Tx, wanted: [Text]) -> Set<Text> {
  Set.of(tx.all<Text>("select distinct key from {Specimens.rows()} where key = any({wanted})"))
}

// The key of a label or a permit's number that isn't ASCII can differ between builds, as it does
// with their version of Unicode, so main works those out again, and any that's missing.
pub fn refresh_keys(edit tx: Tx) {
  refresh_permit_keys(edit tx)
  refresh_specimen_keys(edit tx)
}

data KeyedPermit is Row { id: Int, number: Text, number_key: Text? }

fn refresh_permit_keys(edit tx: Tx) {
  unsure = Permits.rows().where("number_key is null or octet_length(number) > char_length(number)")
  for stored in tx.all<KeyedPermit>("select * from {unsure}") {
    key = labels.key(stored.number)
    if stored.number_key != key {
      tx.must_change("update {Permits.rows()} set number_key = {key} where id = {stored.id}")
    }
  }
}

data KeyedSpecimen is Row { permit_id: Int, key: Text, label: Text }

// A specimen keeps its key if its permit already has the new one.
fn refresh_specimen_keys(edit tx: Tx) {
  unsure = Specimens.rows().where("octet_length(label) > char_length(label)")
  for stored in tx.all<KeyedSpecimen>("select * from {unsure}") {
    key = labels.key(stored.label)
    if key == stored.key { continue }

    named = Specimens.rows().where("permit_id = {stored.permit_id}")
    if tx.one<Text>("select key from {named} where key = {key}") is none {
      tx.must_change("update {named} set key = {key} where key = {stored.key}")
    }
  }
}

pub type Dispatches {}
Dispatches is tables.Shared { name = "dispatch" }

pub fn all_dispatches(_: Curator) -> sql.Writable<Dispatches, sql.Everyone> { Dispatches.rows() }

pub fn Member.dispatches(self) -> sql.Rows<Dispatches> {
  lab_id = @lab_id else return Dispatches.rows().read_only()
  Dispatches.rows().where("lab_id = {lab_id}").read_only()
}

pub type Lines {}

Lines is tables.Shared {
  name = "line"
  fixed = [
    "dispatch_id", "permit_id", "lab_id", "specimen_key", "first_sent_mg",
    "promised_results",
  ]
}

pub Lines is row_ids.Table {
  Key = Int
  fn column() -> row_ids.Column { Lines.whole().ids_in("id") }
}

pub fn Member.lines(self) -> sql.Writable<Lines, sql.Everyone> {
  lab_id = @lab_id else return Lines.rows()
  Lines.rows().restrict_to("lab_id = {lab_id}")
}

pub type Extensions {}
Extensions is tables.Shared { name = "extension" }

pub Extensions is row_ids.Table {
  Key = Int
  fn column() -> row_ids.Column { Extensions.whole().ids_in("id") }
}

pub fn all_extensions(_: Curator) -> sql.Writable<Extensions, sql.Everyone> { Extensions.rows() }

pub fn Member.extensions(self) -> sql.Rows<Extensions> {
  if @is_curator() { return Extensions.rows().read_only() }
  Extensions.rows().where("line_id in (select line.id from {@lines()})").read_only()
}

// These are only ever read from here. ledgers.stet writes them.
pub type Requests {}
Requests is tables.Shared { name = "request" }

pub Requests is row_ids.Table {
  Key = Int
  fn column() -> row_ids.Column { Requests.whole().ids_in("id") }
}

pub fn Member.requests(self) -> sql.Rows<Requests> {
  lab_id = @lab_id else return Requests.rows().read_only()
  Requests.rows().where("lab_id = {lab_id}").read_only()
}

// Labs share a permit's allowance, so its totals count them all. Show nothing else of these rows.
pub fn Member.requests_of_all_labs(self) -> sql.Rows<Requests> {
  Requests.rows().where("permit_id in (select permit.id from {@permits()})").read_only()
}

pub type Fragments {}

Fragments is tables.Shared {
  name = "fragment"
  fixed = ["lab_id", "label", "reported_mg"]
}

pub Fragments is row_ids.Table {
  Key = Int
  fn column() -> row_ids.Column { Fragments.whole().ids_in("id") }
}

pub fn Member.fragments(self) -> sql.Writable<Fragments, sql.Everyone> {
  lab_id = @lab_id else return Fragments.rows()
  Fragments.rows().restrict_to("lab_id = {lab_id}")
}

pub type Reports {}

Reports is tables.Shared {
  name = "report"
  fixed = ["lab_id", "label", "analysis", "findings"]
}

pub Reports is row_ids.Table {
  Key = Int
  fn column() -> row_ids.Column { Reports.whole().ids_in("id") }
}

pub fn Member.reports(self) -> sql.Writable<Reports, sql.Everyone> {
  lab_id = @lab_id else return Reports.rows()
  Reports.rows().restrict_to("lab_id = {lab_id}")
}

pub type Losses {}

Losses is tables.Shared {
  name = "loss"
  fixed = ["permit_id", "lab_id", "line_id", "kind", "weight_mg", "reason", "reported_on"]
}

pub Losses is row_ids.Table {
  Key = Int
  fn column() -> row_ids.Column { Losses.whole().ids_in("id") }
}

pub fn Member.losses(self) -> sql.Writable<Losses, sql.Everyone> {
  lab_id = @lab_id else return Losses.rows()
  Losses.rows().restrict_to("lab_id = {lab_id}")
}
