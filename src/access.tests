import keys
import server/access_test { Customer }
import server/request_search
import server/scenarios { Reply, anonymous }
import server/test_db
import server/two_worlds
import ./helpers {
  Lab, Loan, Terms, add_deputy, amend, assign_to, correct_sample, correct_weight, curator, decide,
  decide_loss, record_unasked, send, waive, with_server,
}

with scenarios
with Keys, keys.KeyChecks = helpers.test_keys()

fn read_second_pages(lab: Lab) {
  for list in ["/lines", "/requests", "/fragments", "/losses"] {
    _ = lab.researcher.get("{list}?after={lab.researcher.get("{list}?limit=1").text_at("next")}")
  }
}

// A lab with a permit of its own, and one of each kind of row.
fn set_up_lab(name: Str) -> Customer {
  specimens = List.filled_by(2, at => "{name} {at}")
  loan = Loan(Terms { number: "{name} permit", specimens }, lab_name: name)
  lab = loan.lab

  _ = (add_deputy(), amend(loan.permit_id, 1200))
  _ = (loan.extend(specimens, "2027-05-01"), loan.extend([specimens[0]], "2027-06-01"))
  _ = lab.report_sample(loan.get_approval(200), 200)
  _ = (loan.get_approval(300), loan.ask(400), loan.ask(50))
  _ = correct_weight(loan.line_ids[0], 9000)
  _ = lab.send_back([(specimens[0], 100), ("{name} bag", 100)])
  _ = (lab.return_piece(specimens[1], 10_000), lab.report(specimens[1], "micro-ct"))
  _ = (waive(loan.write_off("lost", 40).int_at("id")), loan.write_off("lost", 30))
  _ = (loan.report_loss("lost", 20), loan.report_loss("drying", 10))
  read_second_pages(lab)

  Customer {
    people: [lab.researcher],
    staff: [curator()],
    staff_only: [
      "/accounts/*",
      "POST /labs",
      "POST PUT DELETE /permits/*",
      "POST DELETE /dispatches/*",
      "POST DELETE /extensions/*",
      "POST /requests/:id/approve",
      "POST /requests/:id/refuse",
      "PUT /requests/:id/sample",
      "POST /lines/:id/samples",
      "PUT /lines/:id/weight",
      "DELETE /lines/:id",
      "PUT /fragments/*",
      "PUT DELETE /reports/*",
      "POST /losses/:id/accept",
      "POST /losses/:id/waive",
    ],
    never_changes: [
      ([lab.researcher], "select * from permit"),
      ([lab.researcher], "select * from extension"),
      ([lab.researcher], "select id, sent_mg, tolerance_mg, weight_reason from line"),
      ([lab.researcher], "select * from fragment where received_mg is not null"),
      ([lab.researcher], "select * from loss where status in ('accepted', 'waived')"),
    ],
  }
}

// This finds each route by itself, including any that are added later.
test "each route keeps labs apart" {
  set_time_limit(10m)
  access_test.run(with_server, set_up_lab, read_rows: test_db.rows)
}

// A lab's work on a specimen. Whatever the arguments, it adds as many rows and uses as much of the
// allowance, since other labs may learn those from the gaps in their ids and the permit's totals.
fn study(lab: Lab, permit_id: Int, specimen: Str, month: Str, mg: Int) -> Reply {
  sent = send(permit_id, lab, [specimen])
  loan = Loan.from_reply(lab, sent)
  replies = [
    loan.extend([specimen], "{month}-01"),
    lab.report_sample(loan.get_approval(mg), 100),
    loan.ask(mg),
    correct_weight(loan.line_ids[0], 10_000 + mg, "off by {mg}"),
    lab.send_back([("{specimen}a", mg), ("bag {mg}", mg)]),
    lab.return_piece(specimen, mg),
    lab.report(specimen, "test-{mg}"),
    waive(loan.write_off("lost", mg).int_at("id"), "letter {mg}"),
    loan.write_off("drying", mg / 4),
    loan.report_loss("lost", mg),
  ]

  expect replies.all(reply => reply.status() is 200 | 201)
  sent
}

test "a lab can't tell what another has had or done under the permit that they share" {
  set_time_limit(10m)
  two_worlds.run(with_server, worlds => {
    loan = Loan(Terms { specimens: ["SK 1", "SK 2", "SK 3", "SK 4"] })
    other = Lab("Leipzig")
    _ = worlds.secretly_either(
      owner: other.researcher,
      outsiders: [loan.lab.researcher, anonymous()],
      () => study(other, loan.permit_id, "SK 3", "2027-05", 200),
      () => study(other, loan.permit_id, "SK 4", "2027-08", 700),
    )

    // These are the writes whose replies could depend on the other lab's rows.
    _ = (loan.ask(900), loan.ask(901))
    _ = (loan.lab.send_back([("SK 3a", 100), ("SK 4a", 100)]), loan.lab.report("SK 3", "dna"))
    worlds.also_get([
      "/lines?lab_id={other.id}",
      "/requests?permit_id={loan.permit_id}",
      "/losses?permit_id={loan.permit_id}",
    ])
  })
}

// The search replays and varies a set-up's requests. This one sends every write, or the search
// would begin with examples of its own, which use up the specimens that are free to leave.
fn set_up_search(name: Str) -> Customer {
  (lab, specimens) = (Lab(name), List.filled_by(4, at => "{name} {at}"))
  permit_id = Terms { number: "{name} permit", specimens }.post().int_at("id")

  // A dispatch or an extension only works a second time if the first has been deleted, and only a
  // dispatch that the lab hasn't acted on can be deleted.
  _ = curator().delete("/dispatches/{send(permit_id, lab, [specimens[3]]).int_at("id")}")
  _ = curator().delete("/lines/{send(permit_id, lab, [specimens[3]]).int_at("lines.0.id")}")
  _ = send(permit_id, lab, [specimens[2]])
  loan = Loan.from_reply(lab, send(permit_id, lab, specimens[..2]))
  granted = loan.extend([specimens[0]], "2027-09-01")
  _ = curator().delete("/extensions/{granted.int_at("items.0.id")}")
  _ = loan.extend(specimens[..2], "2027-06-01")

  sample = loan.get_approval(200)
  _ = (lab.report_sample(sample, 200), correct_sample(sample, 250))
  _ = record_unasked(loan.line_ids[0], 50)
  for decision in ["refuse", "withdraw"] { _ = decide(loan.ask(100).int_at("id"), decision) }
  _ = (loan.get_approval(300), loan.ask(400))
  _ = (correct_weight(loan.line_ids[0], 9000), amend(permit_id, 1200))
  _ = decide_loss(loan.report_loss("drying", 10).int_at("id"), "cancel")
  _ = waive(loan.write_off("lost", 40).int_at("id"))
  _ = (loan.write_off("lost", 30), loan.report_loss("lost", 20))

  parcel = lab.send_back([("{name} bag", 100), (specimens[0], 100)])
  report = lab.report("{name} bag", "dna")
  for path in ["/fragments/{parcel.int_at("items.0.id")}", "/reports/{report.int_at("id")}"] {
    _ = (assign_to(path, loan.line_ids[0]), curator().delete(path))
  }

  _ = (lab.return_piece(specimens[1], 10_000), lab.report(specimens[1], "micro-ct"))
  second_trip = send(permit_id, lab, [specimens[1]], "2027-03-01")
  _ = curator().delete("/dispatches/{second_trip.int_at("id")}")

  spare = Terms { number: "{name} spare", specimens }.post()
  _ = curator().delete("/permits/{spare.int_at("id")}")
  _ = curator().delete("/accounts/{add_deputy()}/token")
  read_second_pages(lab)

  // Only `people` send the search's requests.
  Customer { people: [curator(), lab.researcher] }
}

// Each seed takes 10 to 30 s, which is too long for all 128.
type Seed = request_search.Seed where it < 12

test "no run of requests breaks a rule or gets a 500" (seed: Seed) {
  set_time_limit(10m)

  // With far fewer requests, a seed misses some of the routes, and the test's report says which.
  request_search.run(with_server, seed, set_up_search, requests: 2000)
}
