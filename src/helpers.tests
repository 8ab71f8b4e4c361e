// What the scenes share. Each runs the real server beside an empty database, on a simulated network
// and clock, starting on 2027-03-01.
import error
import json { Json }
import keys { FakeKeys }
import sql
import time { Date }
import server/db { Db, Schema }
import server/scenarios { Reply, TestClient, as_user }
import server/test_db
import ./calendar
import ./database
import ./main
import ./rules/weights { Percent }

const admin_token: Str = "the admin's token for tests"

// The test database accepts any client, so its password is empty.
pub fn test_keys(token: Str = admin_token) -> FakeKeys {
  FakeKeys.with_keys([("DATABASE_URL", "".bytes), ("ADMIN_TOKEN", token.bytes)])
}

pub fn with_server(scene: fn()) { test_db.run(main.main, database.Migrations.steps, scene) }

// Moves the clock on to this day, counting 1 March as day 1. The server goes on running. A restart
// would make no difference, as a test in main.tests shows.
pub fn skip_to(day: Int) {
  today = calendar.today().day_number() - Date { year: 2027, month: 2, day: 28 }.day_number()
  scenarios.move_clock(scenarios.day * (day - today))
}

// A refusal's code if it has one, and otherwise the reply's status.
pub fn outcome(reply: Reply) -> Text {
  if reply.status() == 409 { reply.text_at("code") } else { "{reply.status()}" }
}

// One field of each item in a reply's list.
pub fn listed<T: Json + Owned>(reply: Reply, field: Str, list: Str = "items") -> List<T> {
  List.filled_by(reply.int_at("{list}.size"), at => {
    json.try_decode<T>(reply.json_at("{list}.{at}.{field}"))
      else panic("the field has another type")
  })
}

// Sends a statement straight to the database. Returns false if it breaks one of the rules there.
pub fn is_saved(statement: sql.Statement) -> Bool {
  with db.Pool = db.new_pool(), Db = test_db.of_scene() {
    db.transaction(tx => tx.execute(statement)) catch error.Error { status: 500, .. } {
      return false
    }
  }

  true
}

// ## People

pub fn with_token(name: Str, token: Str) -> TestClient {
  as_user(name).with_header("authorization", "Bearer {token}")
}

pub fn curator() -> TestClient { with_token("curator", admin_token) }

// Returns the id of a second curator's account.
pub fn add_deputy() -> Int {
  curator().post("/accounts", `{"name":"deputy","role":"curator"}`).int_at("id")
}

pub fn add_lab(name: Str) -> Reply {
  curator().post("/labs", json.object().put("name", name).finish())
}

pub data Lab { id: Int, researcher: TestClient, account_id: Int }

// Adds a lab that has one researcher.
pub fn Lab.new(name: Str) -> Lab {
  id = add_lab(name).int_at("id")
  account = json.object().put("name", name).put("role", "researcher").put("lab_id", id)
  account_id = curator().post("/accounts", account.finish()).int_at("id")
  token = curator().post("/accounts/{account_id}/token", "").text_at("token")
  Lab { id, researcher: with_token(name, token), account_id }
}

// ## Permits

pub data Terms is Json {
  number: Text = "SAHRA 1",
  valid_from: Text = "2027-01-01",
  expires_on: Text = "2027-12-31",
  max_days_away: Int = 30,
  allowance_mg: Int = 1000,
  tolerance_percent: Percent = 1,
  specimens: List<Text> = ["SK 1", "SK 2", "SK 3"],
}

pub fn Terms.post(self) -> Reply { curator().post("/permits", json.encode(self)) }

pub fn amend(permit_id: Int, allowance_mg: Int, reference: Str = "letter 17") -> Reply {
  body = json.object().put("allowance_mg", allowance_mg).put("reference", reference).finish()
  curator().put("/permits/{permit_id}/allowance", body)
}

// ## Dispatches

data SentLine { specimen: Text, weight_mg: Int, promised_results: List<Text> }
data Sending is Json { permit_id: Int, lab_id: Int, sent_on: Text, lines: List<SentLine> }

pub fn send(
  permit_id: Int,
  lab: Lab,
  specimens: [Text],
  sent_on: Str = "2027-02-20",
  weight_mg: Int = 10_000,
  promised: [Text] = ["micro-ct"],
) -> Reply {
  lines = specimens.map(specimen => SentLine { specimen, weight_mg, promised_results: promised })
  curator().post("/dispatches", json.encode(Sending { permit_id, lab_id: lab.id, sent_on, lines }))
}

// A dispatch that has gone ahead. A method that doesn't name a line acts on the first.
pub data Loan { lab: Lab, permit_id: Int, dispatch_id: Int, line_ids: List<Int> }

pub fn Loan.from_reply(lab: Lab, sent: Reply) -> Loan {
  line_ids = listed<Int>(sent, "id", list: "lines")
  Loan { lab, permit_id: sent.int_at("permit_id"), dispatch_id: sent.int_at("id"), line_ids }
}

// A new permit's first two specimens are at a new lab. On the usual terms, SK 1 and SK 2 are due
// back on 2027-03-22, and SK 3 is still at home.
pub fn Loan.new(terms: Terms = Terms {}, lab_name: Str = "Wits") -> Loan {
  lab = Lab(lab_name)
  Loan.from_reply(lab, send(terms.post().int_at("id"), lab, terms.specimens[..2]))
}

// One specimen, which leaves today. Unless they're given, it has a new lab, and a new permit for 90
// days and 500 mg.
pub fn Loan.of_one(
  weight_mg: Int,
  specimen: Str = "SK 1",
  to: Lab? = none,
  under: Int? = none,
  promised: [Text] = [],
) -> Loan {
  lab = to else Lab("Wits")
  permit_id = under else Terms { max_days_away: 90, allowance_mg: 500 }.post().int_at("id")
  Loan.from_reply(lab, send(permit_id, lab, [specimen], "{calendar.today()}", weight_mg, promised))
}

pub fn Loan.line(self, at: Int = 0) -> Reply { curator().get("/lines/{@line_ids[at]}") }

// The curator and the lab have to be shown the same.
pub fn Loan.permit(self) -> Reply {
  shown = curator().get("/permits/{@permit_id}")
  expect @lab.researcher.get("/permits/{@permit_id}").body == shown.body
  shown
}

pub data ShownTotals is Json {
  destroyed_mg: Int,
  unapproved_mg: Int,
  reserved_mg: Int,
  lost_mg: Int,
  remaining_mg: Int,
  is_overdrawn: Bool,
}

pub fn Loan.totals(self) -> ShownTotals { json.decode<ShownTotals>(@permit().json_at("sampling")) }

pub fn correct_weight(line_id: Int, weight_mg: Int, reason: Str = "mistyped") -> Reply {
  body = json.object().put("weight_mg", weight_mg).put("reason", reason).finish()
  curator().put("/lines/{line_id}/weight", body)
}

pub fn Loan.extend(self, specimens: [Text], until: Str, reference: Str = "letter 7") -> Reply {
  body = json.object().put("permit_id", @permit_id).put("reference", reference).put("until", until)
  curator().post("/extensions", body.put("specimens", specimens).finish())
}

// ## Sampling

pub fn Lab.ask(self, line_id: Int, weight_mg: Int, analysis: Str = "dna") -> Reply {
  body = json.object().put("line_id", line_id).put("analysis", analysis)
  @researcher.post("/requests", body.put("weight_mg", weight_mg).finish())
}

pub fn Loan.ask(self, weight_mg: Int) -> Reply { @lab.ask(@line_ids[0], weight_mg) }

pub fn decide(request_id: Int, decision: Str) -> Reply {
  curator().post("/requests/{request_id}/{decision}", "")
}

pub fn approve_on(day: Str, request_id: Int) -> Reply {
  curator().post("/requests/{request_id}/approve", json.object().put("approved_on", day).finish())
}

// Returns the id of an approved request.
pub fn Loan.get_approval(self, weight_mg: Int, analysis: Str = "dna") -> Int {
  id = @lab.ask(@line_ids[0], weight_mg, analysis).int_at("id")
  expect outcome(decide(id, "approve")) == "200"
  id
}

// Here and in a Receipt, a day that's none is left out of the body.
data Sample is Json { analysis: Text? = none, weight_mg: Int, taken_on: Text? }

pub fn Lab.report_sample(self, request_id: Int, weight_mg: Int, on: Str? = none) -> Reply {
  sample = Sample { weight_mg, taken_on: on }
  @researcher.post("/requests/{request_id}/sample", json.encode(sample))
}

pub fn correct_sample(request_id: Int, weight_mg: Int, on: Str? = none) -> Reply {
  curator().put("/requests/{request_id}/sample", json.encode(Sample { weight_mg, taken_on: on }))
}

pub fn record_unasked(
  line_id: Int,
  weight_mg: Int,
  on: Str? = none,
  analysis: Str = "dna",
) -> Reply {
  sample = Sample { analysis, weight_mg, taken_on: on }
  curator().post("/lines/{line_id}/samples", json.encode(sample))
}

// ## Returns and reports

data SentBack { label: Text, weight_mg: Int }
data Parcel is Json { items: List<SentBack> }

pub fn Lab.send_back(self, items: [(Text, Int)]) -> Reply {
  parcel = Parcel { items: items.map(((label, weight_mg)) => SentBack { label, weight_mg }) }
  @researcher.post("/returns", json.encode(parcel))
}

data Receipt is Json { weight_mg: Int, received_on: Text? }

pub fn weigh_in(fragment_id: Int, weight_mg: Int, on: Str? = none) -> Reply {
  receipt = Receipt { weight_mg, received_on: on }
  curator().put("/fragments/{fragment_id}/receipt", json.encode(receipt))
}

// `path` is a fragment's or a report's.
pub fn assign_to(path: Str, line_id: Int) -> Reply {
  curator().put("{path}/line", json.object().put("line_id", line_id).finish())
}

// Returns a fragment, and has the curator find the same weight.
pub fn Lab.return_piece(self, label: Str, weight_mg: Int) -> Reply {
  weigh_in(@send_back([(label, weight_mg)]).int_at("items.0.id"), weight_mg)
}

pub fn Lab.report(self, label: Str, analysis: Str) -> Reply {
  body = json.object().put("label", label).put("analysis", analysis)
  @researcher.post("/reports", body.put("findings", "Found by {@researcher.name}.").finish())
}

// ## Losses

pub fn Lab.report_loss(
  self,
  line_id: Int,
  kind: Str,
  mg: Int,
  reason: Str = "It's gone.",
) -> Reply {
  body = json.object().put("kind", kind).put("weight_mg", mg).put("reason", reason)
  @researcher.post("/lines/{line_id}/losses", body.finish())
}

pub fn Loan.report_loss(self, kind: Str, weight_mg: Int) -> Reply {
  @lab.report_loss(@line_ids[0], kind, weight_mg)
}

pub fn decide_loss(loss_id: Int, decision: Str) -> Reply {
  curator().post("/losses/{loss_id}/{decision}", "")
}

// Reports a loss, and returns the reply to accepting it.
pub fn Loan.write_off(self, kind: Str, weight_mg: Int) -> Reply {
  decide_loss(@report_loss(kind, weight_mg).int_at("id"), "accept")
}

pub fn waive(loss_id: Int, reference: Str = "letter 9") -> Reply {
  curator().post("/losses/{loss_id}/waive", json.object().put("reference", reference).finish())
}
