// Starts the server on rows that an earlier build stored.
import keys
import sql
import server/db
import server/scenarios
import server/test_db
import ./database
import ./helpers { Lab, Terms, correct_sample, curator, decide, outcome, send }
import ./main
import ./rules/labels

with scenarios
with Keys, keys.KeyChecks = helpers.test_keys()

// ## Earlier builds

// Each is known by the steps in database.stet that came next.
type Build = before_corrections | before_losses | before_amendments | before_undoing

fn Build.steps(self) -> List<db.Step> {
  match self {
    :before_corrections => database.first_steps
    :before_losses => Build.before_corrections.steps() + database.steps_for_corrections
    :before_amendments => Build.before_losses.steps() + database.steps_for_losses
    :before_undoing => Build.before_amendments.steps() + database.steps_for_amendments
  }
}

// Runs a scene on today's server, with that build's database. It has one lab, and these rows.
fn upgrade_from(build: Build, rows: [Sql], scene: fn()) {
  lab: List<Sql> = ["insert into lab (name) values ('Wits')"]
  test_db.run(main.main, build.steps(), inserts: lab + rows, scene)
}

// Permits and lines have gained columns. Postgres skips those that a build's table didn't have.
fn stored_permit(
  number: Str = "SAHRA 1",
  allowance_mg: Int = 500,
  valid_from: Str = "2027-01-01",
) -> Sql {
  """
    insert into permit select * from jsonb_populate_record(null::permit, jsonb_build_object(
      'id', nextval('permit_id_seq'), 'number', {number}::text,
      'number_key', {labels.key(number)}::text, 'valid_from', {valid_from}::text,
      'expires_on', '2027-12-31', 'max_days_away', 90, 'allowance_mg', {allowance_mg},
      'first_allowance_mg', {allowance_mg}, 'tolerance_percent', 1, 'lost_mg', 0))
    """
}

// Every permit names SK 1 to this one.
fn stored_specimens(last: Int) -> Sql {
  """
    insert into specimen (permit_id, key, label)
    select id, 'sk' || n, 'SK ' || n from permit, generate_series(1, {last}) n
    """
}

fn stored_dispatch(sent_on: Str = "2027-02-01") -> Sql {
  """
    insert into dispatch (permit_id, lab_id, sent_on, due_on)
    values (1, 1, {sent_on}::date, {sent_on}::date + 90)
    """
}

// Without `public`, the type `line` would be the one from geometry.
fn stored_line(specimen: Str, sent_mg: Int, promised: [Text] = []) -> Sql {
  """
    insert into line select * from jsonb_populate_record(null::public.line, jsonb_build_object(
      'id', nextval('line_id_seq'), 'dispatch_id', 1, 'permit_id', 1, 'lab_id', 1,
      'specimen', {specimen}::text, 'specimen_key', {labels.key(specimen)}::text,
      'sent_mg', {sent_mg}, 'first_sent_mg', {sent_mg}, 'tolerance_mg', {sent_mg / 100},
      'promised_results', {promised}::text[]))
    """
}

// ## From before corrections

// Line 1 was closed with a sample that's later than its report, and line 2 was rightly closed.
// Request 5 is an open approval on line 3.
const samples_and_reports: Sql = """
  insert into request
    (permit_id, lab_id, line_id, analysis, weight_mg, status, was_approved, taken_mg, taken_on)
  values (1, 1, 1, 'c14', 100, 'taken', true, 100, '2027-02-02'),
    (1, 1, 1, 'c14', 300, 'taken', true, 300, '2027-02-08'),
    (1, 1, 2, 'c14', 10, 'taken', true, 10, '2027-02-05'),
    (1, 1, 2, 'c14', 10, 'taken', true, 0, '2027-02-08'),
    (1, 1, 3, 'dna', 50, 'approved', true, 0, null);
  insert into report (lab_id, line_id, label, analysis, findings, reported_on)
  values (1, 1, 'SK 1', 'c14', 'The run failed.', '2027-02-05'),
    (1, 2, 'SK 2', 'c14', 'Too old to date.', '2027-02-05');
  with closed as (update line set closed_on = '2027-02-10' where id in (1, 2))
  insert into fragment (lab_id, line_id, label, reported_on, reported_mg, received_on, received_mg)
  values (1, 1, 'SK 1', '2027-02-10', 4600, '2027-02-10', 4600),
    (1, 2, 'SK 2', '2027-02-10', 2990, '2027-02-10', 2990)
  """

// Both of its permits were entered twice.
fn upgrade_from_before_corrections(scene: fn()) {
  permits = ["SAHRA 1", "sahra 1", "SÄHRA 2", "sähra 2"].map(number => stored_permit(number))
  rows = permits + [
    stored_specimens(5),
    stored_dispatch(),
    stored_line("SK 1", 5000),
    stored_line("SK 2", 3000, ["c14"]),
    stored_line("SK 3", 1000),
    samples_and_reports,
  ]

  upgrade_from(:before_corrections, rows, scene)
}

test "an upgrade reopens just the lines that have a sample after their last report" {
  upgrade_from_before_corrections(() => {
    reopened = curator().get("/lines/1")
    expect reopened.text_at("status") == "open" and reopened.json_at("results_owed") == `["c14"]`
    expect curator().get("/owed").int_at("items.0.results_owed") == 1
    expect curator().get("/lines/2").text_at("closed_on") == "2027-02-10"
  })
}

test "an approval from before the upgrade has no day, even once it's suspended and given again" {
  is_given_again = each(false, true)
  upgrade_from_before_corrections(() => {
    if is_given_again {
      _ = (correct_sample(1, 200), correct_sample(1, 100))
      expect decide(5, "approve").text_at("status") == "approved"
    }

    sample = curator().post("/requests/5/sample", `{"weight_mg":50,"taken_on":"2027-02-01"}`)
    expect sample.json_at("approved_on") == "null" and sample.int_at("unapproved_mg") == 0
  })
}

test "both of a permit's stored doubles go on working, and a third is refused" {
  upgrade_from_before_corrections(() => {
    lab = Lab("Oxford")
    expect outcome(send(1, lab, ["SK 4"])) == "201" and outcome(send(2, lab, ["SK 5"])) == "201"
    expect curator().get("/permits/2").text_at("number") == "sahra 1"
    expect outcome(Terms { number: "Sahra 1" }.post()) == "number_taken"
  })
}

test "a number is taken until the last of its stored doubles is deleted" {
  upgrade_from_before_corrections(() => {
    for id in each([3, 4], [4, 3]) {
      expect outcome(Terms { number: "Sähra 2" }.post()) == "number_taken"
      expect outcome(curator().delete("/permits/{id}")) == "204"
    }

    expect outcome(Terms { number: "Sähra 2" }.post()) == "201"
  })
}

test "a stored line's first weight is the one on its dispatch" {
  upgrade_from_before_corrections(() => {
    expect curator().get("/lines/1").int_at("first_sent_mg") == 5000
    expect helpers.correct_weight(2, 2990).int_at("first_sent_mg") == 3000
  })
}

test "a line that was stored as closed keeps its day through a loss that's cancelled" {
  upgrade_from_before_corrections(() => {
    loss = curator().post("/lines/2/losses", `{"kind":"lost","weight_mg":1,"reason":"a chip"}`)
    expect outcome(helpers.decide_loss(loss.int_at("id"), "cancel")) == "200"
    expect curator().get("/lines/2").text_at("closed_on") == "2027-02-10"
  })
}

// ## From before losses

// It came back on its 60th day, 2% lighter.
const light_receipt: Sql = """
  insert into fragment (lab_id, line_id, label, reported_on, reported_mg, received_on, received_mg)
  values (1, 1, 'SK 1', '2026-12-30', 4900, '2026-12-30', 4900)
  """

test "a line that was stored as overdue has no losses, and closes once its drying is accepted" {
  rows = [
    stored_permit(valid_from: "2026-01-01"),
    stored_specimens(1),
    stored_dispatch("2026-11-01"),
    stored_line("SK 1", 5000),
    light_receipt,
  ]

  upgrade_from(:before_losses, rows, () => {
    line = curator().get("/lines/1")
    expect line.text_at("time") == "overdue" and line.int_at("owed_mg") == 100
    for figure in ["open_losses", "lost_mg", "dried_mg"] { expect line.int_at(figure) == 0 }
    expect curator().get("/permits/1").int_at("sampling.remaining_mg") == 500

    loss = curator().post("/lines/1/losses", `{"kind":"drying","weight_mg":100,"reason":"dried"}`)
    _ = helpers.decide_loss(loss.int_at("id"), "accept")
    expect curator().get("/lines/1").text_at("status") == "closed"
  })
}

// ## From before amendments

const open_approval: Sql = """
  insert into request
    (permit_id, lab_id, line_id, analysis, weight_mg, status, was_approved, approved_on)
  values (1, 1, 1, 'dna', 100, 'approved', true, '2027-02-02')
  """

test "a stored permit's first allowance is the one that it has, and it can be amended" {
  rows = [
    stored_permit(),
    stored_permit("SAHRA 2", allowance_mg: 70),
    stored_specimens(1),
    stored_dispatch(),
    stored_line("SK 1", 5000),
    open_approval,
  ]

  upgrade_from(:before_amendments, rows, () => {
    expect curator().get("/permits/1").body
      == `{"id":1,"number":"SAHRA 1","valid_from":"2027-01-01","expires_on":"2027-12-31",`
        + `"max_days_away":90,"allowance_mg":500,"first_allowance_mg":500,`
        + `"allowance_reference":null,"tolerance_percent":1.00,"specimens":["SK 1"],`
        + `"sampling":{"destroyed_mg":0,"unapproved_mg":0,"reserved_mg":100,"lost_mg":0,`
        + `"remaining_mg":400,"is_overdrawn":false}}`
    expect curator().get("/permits/2").int_at("first_allowance_mg") == 70
    expect helpers.amend(1, 600).int_at("sampling.remaining_mg") == 500
  })
}

// ## From before undoing

// 400 mg was approved and taken on line 1, and then 600 mg was accepted as lost. Request 2 was
// corrected to 40 mg of its 100.
const samples_and_loss: Sql = """
  insert into request (permit_id, lab_id, line_id, analysis, weight_mg, status, was_approved,
    approved_on, taken_mg, taken_on)
  values (1, 1, 1, 'dna', 400, 'taken', true, '2027-02-02', 400, '2027-02-05'),
    (1, 1, 1, 'dna', 100, 'taken', true, '2027-02-02', 40, '2027-02-05');
  with charged as (update permit set lost_mg = 600)
  insert into loss (permit_id, lab_id, line_id, kind, weight_mg, reason, reported_on, status)
  values (1, 1, 1, 'lost', 600, 'dropped', '2027-02-06', 'accepted')
  """

test "a stored sample can get back the cover that it was stored with, and no more" {
  rows = [
    stored_permit(),
    stored_specimens(1),
    stored_dispatch(),
    stored_line("SK 1", 5000),
    samples_and_loss,
  ]

  upgrade_from(:before_undoing, rows, () => {
    for (id, taken_on, weight_mg, unapproved_mg) in [
      (1, "2027-02-05", 40, 0),
      (1, "2027-02-05", 400, 0),
      (1, "2027-02-01", 400, 400),
      (1, "2027-02-05", 400, 0),
      (1, "2027-02-05", 0, 0),
      (1, "2027-02-05", 450, 50),
      (2, "2027-02-05", 100, 60),
    ] {
      corrected = correct_sample(id, weight_mg, on: taken_on)
      expect corrected.int_at("unapproved_mg") == unapproved_mg
    }
  })
}
