import keys
import server/access_test { Customer }
import server/request_search
import server/scenarios
import server/test_db
import ./helpers { Lab, Loan, Terms, curator, send, with_server }

with scenarios
with Keys, keys.KeyChecks = helpers.test_keys()

// A lab with a permit of its own, and one of each kind of row.
fn set_up_lab(name: Str) -> Customer {
  (lab, specimens) = (Lab(name), List.filled_by(2, at => "{name} {at}"))
  permit_id = Terms { number: "{name} permit", specimens }.post().int_at("id")
  sent = send(permit_id, lab, specimens)
  line_ids: List<Int> = [sent.int_at("lines.0.id"), sent.int_at("lines.1.id")]
  loan = Loan { lab, permit_id, dispatch_id: sent.int_at("id"), line_ids }

  _ = loan.extend([specimens[0]], "2027-06-01")
  _ = lab.report_sample(loan.get_approval(200), 200)
  _ = (loan.get_approval(300), loan.ask(400))
  _ = lab.send_back([(specimens[0], 100), ("{name} bag", 100)])
  _ = (lab.return_piece(specimens[1], 10_000), lab.report(specimens[1], "micro-ct"))
  for list in ["/lines", "/requests", "/fragments"] {
    _ = lab.researcher.get("{list}?after={lab.researcher.get("{list}?limit=1").text_at("next")}")
  }

  Customer {
    people: [lab.researcher],
    staff: [curator()],
    staff_only: [
      "/accounts/*",
      "POST /labs",
      "POST DELETE /permits/*",
      "POST DELETE /dispatches/*",
      "POST DELETE /extensions/*",
      "POST /requests/:id/approve",
      "POST /requests/:id/refuse",
      "PUT /requests/:id/sample",
      "POST /lines/:id/samples",
      "PUT /fragments/*",
      "PUT DELETE /reports/*",
    ],
    never_changes: [
      ([lab.researcher], "select * from permit"),
      ([lab.researcher], "select * from extension"),
      ([lab.researcher], "select * from fragment where received_mg is not null"),
    ],
  }
}

// This finds each route by itself, including any that are added later.
test "each route keeps labs apart" {
  set_time_limit(10m)
  access_test.run(with_server, set_up_lab, read_rows: test_db.rows)
}

// Each seed takes up to a minute, so all 128 would take half an hour.
type Seed = request_search.Seed where it < 12

test "no run of requests breaks a rule or gets a 500" (seed: Seed) {
  set_time_limit(10m)

  // The search still sends these. It can't make up a specimen that's free to leave, or a dispatch
  // that's unused, and would spend minutes trying. dispatches.tests has both.
  never_save = ["POST /dispatches", "DELETE /dispatches/:id"]
  request_search.run(with_server, seed, set_up_lab, except: never_save, requests: 200)
}
