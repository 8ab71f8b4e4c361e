// Plays each history on the server and on the model, and compares them after every action.
import json { Json }
import keys
import time { Date }
import server/scenarios { Reply, TestClient, move_clock }
import ../helpers {
  Lab, ShownTotals, Terms, assign_to, correct_sample, curator, decide, listed, outcome,
  record_unasked, send, weigh_in, with_server,
}
import ../rules/weights { Percent }
import ./draw { Seed }
import ./model { Action, Model, Tag }

with scenarios
with Keys, keys.KeyChecks = helpers.test_keys()

const first_day = Date { year: 2027, month: 3, day: 1 }

fn date(day: Int) -> Text { "{Date.from_day_number(first_day.day_number() + day)}" }

// The server's names for the model's labs, permits and rows.
data Server { labs: List<Lab>, permit_ids: List<Int>, ids: List<Int> = [] }

fn Server.new() -> Server {
  permit_ids = List.filled_by(model.permits.size, at => {
    permit = model.permits[at]
    terms = Terms {
      number: "SAHRA {at}",
      valid_from: date(permit.valid_from),
      expires_on: date(permit.expires_on),
      max_days_away: permit.max_days_away,
      allowance_mg: permit.allowance_mg,
      tolerance_percent: Percent(permit.tolerance_percent),
      specimens: permit.specimens,
    }

    terms.post().int_at("id")
  })

  Server { labs: model.labs.map(name => Lab(name)), permit_ids }
}

fn Server.id_of(self, key: Int?) -> Int? { @ids[try key] }

fn Server.holder(self, state: Model, line: Int) -> Lab { @labs[state.trip(line).lab] }

// ## Writing

data Item is Json { label: Text, weight_mg: Int }
data NewReturn is Json { dispatch_id: Int?, items: List<Item> }
data NewReport is Json { dispatch_id: Int?, label: Text, analysis: Text, findings: Text = "None." }

// Returns none for an action that isn't a request.
fn Server.play(self, state: Model, action: Action) -> Reply? {
  match action {
    :wait(days) => {
      move_clock(scenarios.day * days)
      none
    }
    :amend(permit, mg, reference) => helpers.amend(@permit_ids[permit], mg, reference)
    :send(trip, specimens, mg, promised) =>
      send(@permit_ids[trip.permit], @labs[trip.lab], specimens, date(trip.sent_on), mg, promised)
    :delete_dispatch(dispatch) => curator().delete("/dispatches/{@ids[dispatch]}")
    :delete_line(line) => curator().delete("/lines/{@ids[line]}")
    :correct_weight(line, mg, reason) => helpers.correct_weight(@ids[line], mg, reason)
    :extend(permit, specimens, until) => {
      body = json.object()
        .put("permit_id", @permit_ids[permit])
        .put("reference", "letter 7")
        .put("until", date(until))
        .put("specimens", specimens)
      curator().post("/extensions", body.finish())
    }
    :delete_extension(extension) => curator().delete("/extensions/{@ids[extension]}")
    :send_back(tag, weight_mg) => {
      items: List<Item> = [Item { label: tag.label, weight_mg }]
      body = NewReturn { dispatch_id: @id_of(tag.dispatch), items }
      @labs[tag.lab].researcher.post("/returns", json.encode(body))
    }
    :weigh_in(fragment, mg, day) => weigh_in(@ids[fragment], mg, day.map(date))
    :match_fragment(fragment, line) => assign_to("/fragments/{@ids[fragment]}", @ids[line])
    :delete_fragment(fragment, by_curator) => {
      client = if by_curator { curator() } else { @labs[state.fragments[fragment].lab].researcher }
      client.delete("/fragments/{@ids[fragment]}")
    }
    :report(tag, analysis) => {
      body = NewReport { dispatch_id: @id_of(tag.dispatch), label: tag.label, analysis }
      @labs[tag.lab].researcher.post("/reports", json.encode(body))
    }
    :match_report(report, line) => assign_to("/reports/{@ids[report]}", @ids[line])
    :delete_report(report) => curator().delete("/reports/{@ids[report]}")
    :ask(line, analysis, mg) => @holder(state, line).ask(@ids[line], mg, analysis)
    :approve(request, none) => decide(@ids[request], "approve")
    :approve(request, some(day)) => helpers.approve_on(date(day), @ids[request])
    :refuse(request) => decide(@ids[request], "refuse")
    :withdraw(request) => {
      lab = @holder(state, state.requests[request].line)
      lab.researcher.post("/requests/{@ids[request]}/withdraw", "")
    }
    :report_sample(request, mg, day) =>
      @holder(state, state.requests[request].line).report_sample(@ids[request], mg, day.map(date))
    :record_sample(request, mg, day) => correct_sample(@ids[request], mg, day.map(date))
    :record_unasked(line, analysis, mg, day) =>
      record_unasked(@ids[line], mg, day.map(date), analysis)
    :report_loss(line, kind, mg) => @holder(state, line).report_loss(@ids[line], kind.name, mg)
    :accept_loss(loss) => helpers.decide_loss(@ids[loss], "accept")
    :waive_loss(loss, reference) => helpers.waive(@ids[loss], reference)
    :cancel_loss(loss, by_curator) => {
      lab = @holder(state, state.losses[loss].line)
      client = if by_curator { curator() } else { lab.researcher }
      client.post("/losses/{@ids[loss]}/cancel", "")
    }
  }
}

// The ids of the rows that an action added, in the order in which the model adds them.
fn added_ids(action: Action, reply: Reply) -> List<Int> {
  match action {
    :send(_, _, _, _) => [reply.int_at("id")] + listed<Int>(reply, "id", list: "lines")
    :extend(_, _, _) | :send_back(_, _) => listed<Int>(reply, "id")
    :report(_, _) | :ask(_, _, _) | :record_unasked(_, _, _, _) | :report_loss(_, _, _) => [
      reply.int_at("id"),
    ]
    else => []
  }
}

// ## Reading

fn list<T: Json + Owned>(client: TestClient, path: Str) -> List<T> {
  json.decode<List<T>>(client.get(path).json_at("items"))
}

data ShownLine is Json {
  id: Int,
  dispatch_id: Int,
  permit_id: Int,
  lab_id: Int,
  specimen: Text,
  sent_on: Text,
  due_on: Text,
  sent_mg: Int,
  first_sent_mg: Int,
  weight_reason: Text?,
  tolerance_mg: Int,
  returned_mg: Int,
  in_transit_mg: Int,
  unaccounted_mg: Int,
  owed_mg: Int,
  weight: Text,
  time: Text,
  destroyed_mg: Int,
  reserved_mg: Int,
  open_requests: Int,
  dried_mg: Int,
  lost_mg: Int,
  open_losses: Int,
  promised_results: List<Text>,
  results_owed: List<Text>,
  status: Text,
  closed_on: Text?,
}

fn Server.expected_line(self, state: Model, line: Int) -> ShownLine {
  (sent, trip) = (state.lines[line], state.trip(line))
  ShownLine {
    id: @ids[line],
    dispatch_id: @ids[sent.dispatch],
    permit_id: @permit_ids[trip.permit],
    lab_id: @labs[trip.lab].id,
    specimen: sent.specimen,
    sent_on: date(trip.sent_on),
    due_on: date(state.due_on(line)),
    sent_mg: sent.sent_mg,
    first_sent_mg: sent.first_sent_mg,
    weight_reason: sent.weight_reason,
    tolerance_mg: state.tolerance_mg(line),
    returned_mg: state.returned_mg(line),
    in_transit_mg: state.in_transit_mg(line),
    unaccounted_mg: state.missing_mg(line),
    owed_mg: if state.is_short(line) { state.missing_mg(line) } else { 0 },
    weight: state.weight(line),
    time: state.time(line),
    destroyed_mg: state.destroyed_mg(line),
    reserved_mg: state.reserved_mg(line),
    open_requests: state.requests_on(line).count(request => request.is_open()),
    dried_mg: state.dried_mg(line),
    lost_mg: state.lost_mg(line),
    open_losses: state.open_losses(line),
    promised_results: state.promised(line),
    results_owed: state.results_owed(line),
    status: if sent.closed_on is none { "open" } else { "closed" },
    closed_on: sent.closed_on.map(date),
  }
}

data ShownDebt is Json {
  lab_id: Int,
  open_lines: Int,
  owed_mg: Int,
  results_owed: Int,
  open_requests: Int,
  open_losses: Int,
  lost_mg: Int,
  overdue_lines: Int,
  surplus_lines: Int,
  earliest_due_on: Text?,
}

// This adds up the closed lines too, since nothing should be owed on one.
fn expected_debt(lab_id: Int, all_lines: [ShownLine]) -> ShownDebt {
  lines = all_lines.filter(line => line.lab_id == lab_id)
  ShownDebt {
    lab_id,
    open_lines: lines.count(line => line.status == "open"),
    owed_mg: lines.sum(line => line.owed_mg),
    results_owed: lines.sum(line => line.results_owed.size),
    open_requests: lines.sum(line => line.open_requests),
    open_losses: lines.sum(line => line.open_losses),
    lost_mg: lines.sum(line => line.lost_mg),
    overdue_lines: lines.count(line => line.time == "overdue"),
    surplus_lines: lines.count(line => line.weight == "surplus"),
    earliest_due_on: lines.filter(line => line.owed_mg > 0).map(line => line.due_on).min(),
  }
}

data ShownDispatch is Json { id: Int }
data ShownExtension is Json { id: Int, line_id: Int, until: Text }
data ShownReport is Json { id: Int, line_id: Int?, analysis: Text }

data ShownFragment is Json {
  id: Int,
  line_id: Int?,
  reported_mg: Int,
  received_on: Text?,
  received_mg: Int?,
  difference_mg: Int?,
}

fn Server.expected_fragment(self, key: Int, fragment: model.Fragment) -> ShownFragment {
  ShownFragment {
    id: @ids[key],
    line_id: @id_of(fragment.line),
    reported_mg: fragment.reported_mg,
    received_on: fragment.receipt.map(receipt => date(receipt.day)),
    received_mg: fragment.receipt?.mg,
    difference_mg: fragment.receipt.map(receipt => receipt.mg - fragment.reported_mg),
  }
}

data ShownRequest is Json {
  id: Int,
  line_id: Int,
  analysis: Text,
  weight_mg: Int,
  status: Text,
  approved_on: Text?,
  taken_mg: Int,
  unapproved_mg: Int,
  taken_on: Text?,
}

fn Server.expected_request(self, key: Int, request: model.Request) -> ShownRequest {
  ShownRequest {
    id: @ids[key],
    line_id: @ids[request.line],
    analysis: request.analysis,
    weight_mg: request.asked_mg,
    status: request.status.name,
    approved_on: request.approved_on.map(date),
    taken_mg: request.taken_mg,
    unapproved_mg: request.unapproved_mg(),
    taken_on: request.taken_on.map(date),
  }
}

data ShownLoss is Json {
  id: Int,
  line_id: Int,
  permit_id: Int,
  kind: Text,
  weight_mg: Int,
  reported_on: Text,
  reference: Text?,
  status: Text,
}

fn Server.expected_loss(self, state: Model, key: Int, loss: model.Loss) -> ShownLoss {
  ShownLoss {
    id: @ids[key],
    line_id: @ids[loss.line],
    permit_id: @permit_ids[state.trip(loss.line).permit],
    kind: loss.kind.name,
    weight_mg: loss.mg,
    reported_on: date(loss.day),
    reference: loss.reference,
    status: loss.status.name,
  }
}

data ShownAllowance is Json {
  allowance_mg: Int,
  first_allowance_mg: Int,
  allowance_reference: Text?,
}

fn expected_allowance(state: Model, permit: Int) -> ShownAllowance {
  ShownAllowance {
    allowance_mg: state.allowance_mg(permit),
    first_allowance_mg: model.permits[permit].allowance_mg,
    allowance_reference: state.amendments.get(permit)?.reference,
  }
}

fn expected_totals(state: Model, permit: Int) -> ShownTotals {
  requests = state.requests_under(permit)
  ShownTotals {
    destroyed_mg: requests.sum(request => request.taken_mg),
    unapproved_mg: requests.sum(request => request.unapproved_mg()),
    reserved_mg: requests.sum(request => request.reserved_mg()),
    lost_mg: state.lost_under(permit),
    remaining_mg: max(state.allowance_left_mg(permit), 0),
    is_overdrawn: state.allowance_left_mg(permit) < 0,
  }
}

// Expects a client to be shown all that the model has of these labs, and nothing else.
fn Server.compare(self, state: Model, client: TestClient, labs: [Int]) {
  lines = state.lines.keys().filter(line => labs.has(state.trip(line).lab))
  standings = lines.map(line => @expected_line(state, line))
  expect list<ShownLine>(client, "/lines") == standings
  expect list<ShownDebt>(client, "/owed")
    == labs.map(lab => expected_debt(@labs[lab].id, standings))

  dispatches = state.dispatches.filter((_, dispatch) => labs.has(dispatch.lab))
  expect list<ShownDispatch>(client, "/dispatches")
    == dispatches.map((key, _) => ShownDispatch { id: @ids[key] })

  extensions = state.extensions.filter((_, extension) => lines.has(extension.line))
  expect list<ShownExtension>(client, "/extensions") == extensions.map((key, extension) => {
    ShownExtension { id: @ids[key], line_id: @ids[extension.line], until: date(extension.until) }
  })

  fragments = state.fragments.filter((_, fragment) => labs.has(fragment.lab))
  expect list<ShownFragment>(client, "/fragments")
    == fragments.map((key, fragment) => @expected_fragment(key, fragment))

  reports = state.reports.filter((_, report) => labs.has(report.lab))
  expect list<ShownReport>(client, "/reports") == reports.map((key, report) => {
    ShownReport { id: @ids[key], line_id: @id_of(report.line), analysis: report.analysis }
  })

  requests = state.requests.filter((_, request) => lines.has(request.line))
  expect list<ShownRequest>(client, "/requests")
    == requests.map((key, request) => @expected_request(key, request))

  losses = state.losses.filter((_, loss) => lines.has(loss.line))
  expect list<ShownLoss>(client, "/losses")
    == losses.map((key, loss) => @expected_loss(state, key, loss))

  for permit, id in @permit_ids {
    reply = client.get("/permits/{id}")
    if labs.size == @labs.size or lines.any(line => state.trip(line).permit == permit) {
      expect json.decode<ShownAllowance>(reply.body) == expected_allowance(state, permit)
      expect json.decode<ShownTotals>(reply.json_at("sampling")) == expected_totals(state, permit)
    } else {
      expect reply.status() == 404
    }
  }
}

test "the server agrees with a plain model of two labs and two permits" (seed: Seed) {
  set_time_limit(10m)
  with_server(() => {
    var server = Server(), state = Model {}
    every_lab = List.filled_by(model.labs.size, lab => lab)
    for step, action in draw.history(seed) {
      objections = state.objections(action)
      if server.play(state, action) is some(reply) {
        if objections.is_empty() {
          expect reply.status() is 200 | 201 | 204
          server.ids += added_ids(action, reply)
        } else {
          expect objections.has(outcome(reply))
        }
      }

      if objections.is_empty() { state.apply(action) }
      server.compare(state, curator(), every_lab)
      if step % 20 == 19 {
        for lab in every_lab { server.compare(state, server.labs[lab].researcher, [lab]) }
      }
    }
  })
}
