import keys
import sql
import server/db { Schema }
import server/scenarios { Reply, day, kill, start, wait }
import server/test_db
import ./helpers { Lab, Loan, decide, outcome, with_server }

with scenarios
with Keys, keys.KeyChecks = helpers.test_keys()

fn keys_with(admin_token: Str?) -> keys.FakeKeys {
  token = admin_token else return keys.FakeKeys.with_keys([("DATABASE_URL", "".bytes)])
  helpers.test_keys(token)
}

test "without an ADMIN_TOKEN of 16 bytes, the server says so and creates no table" {
  with Keys, keys.KeyChecks = keys_with(each(none, some("123456789012345"))) {
    test_db.run(main, [], autostart: false, () => {
      ended = scenarios.run_command("")
      expect ended.exit_code == 2 and ended.stderr.contains("ADMIN_TOKEN")
      expect test_db.rows("select tablename from pg_tables where schemaname = 'public'") == []
    })
  }
}

test "the server starts on an empty database, and /healthz needs no token" {
  with Keys, keys.KeyChecks = keys_with("1234567890123456") {
    test_db.run(main, [], () => {
      expect outcome(scenarios.anonymous().get("/healthz")) == "200"
    })
  }
}

test "a server that's restarted weeks later has all that it had, and goes by the new day" {
  with_server(() => {
    loan = Loan()
    (approved, pending) = (loan.get_approval(500), loan.ask(100).int_at("id"))
    _ = (loan.lab.send_back([("SK 1", 9000)]), loan.lab.return_piece("SK 2", 10_000))
    _ = loan.lab.report("SK 2", "micro-ct")
    paths: List<Text> = ["/permits/1", "/lines/2", "/requests", "/fragments", "/reports"]
    before = paths.map(path => loan.lab.researcher.get(path).body)

    kill()
    wait(day * 22)
    start([])
    expect paths.map(path => loan.lab.researcher.get(path).body) == before
    expect loan.line().text_at("time") == "overdue"
    expect outcome(decide(pending, "approve")) == "past_due"
    expect outcome(loan.lab.report_sample(approved, 500, on: "2027-03-22")) == "200"
    _ = loan.lab.report("SK 2", "isotopes")
    expect loan.line(1).text_at("closed_on") == "2027-03-01"
  })
}

fn Lab.with_key(self, key: Str) -> Lab {
  Lab { ..self, researcher: @researcher.with_header("idempotency-key", key) }
}

// Reports a sample and a return, with the same idempotency keys each time.
fn Lab.sample_and_return(self, request_id: Int) -> List<Reply> {
  [
    @with_key("sample").report_sample(request_id, 400),
    @with_key("return").send_back([("SK 1", 9600)]),
  ]
}

// Whatever became of `first_try`, a retry has to work, and each weight has to count once.
fn retry_after(first_try: fn(Lab, Int) -> List<Reply>) {
  with_server(() => {
    loan = Loan()
    id = loan.get_approval(500)
    _ = first_try(loan.lab, id)
    expect loan.lab.sample_and_return(id).map(reply => outcome(reply)) == ["200", "201"]
    expect loan.line().int_at("destroyed_mg") == 400 and loan.line().int_at("in_transit_mg") == 9600
  })
}

test "a retry doesn't count a return or a sample twice, whatever fails" {
  set_time_limit(5m)
  retry_after((lab, id) => simulate(() => lab.sample_and_return(id)))
}

// The faults of a run that `stet test --for` once found. They restarted the server, and then reset
// its connection to the database during `access.refresh_keys`. An edit can move where they land, so
// the test after this one brings that about directly.
const reset_at_startup = "random_fault(step, 1), random_fault(step, 3), random_fault(step, 11), "
  + "random_fault(step, 12), random_fault(step, 15), random_fault(step, 16), "
  + "random_fault(step, 18), order(4182865472), dice(240410)"

test "the server starts even if it loses its connection while it refreshes keys" {
  retry_after((lab, id) => simulate(replay: reset_at_startup, () => lab.sample_and_return(id)))
}

// The server has to give this permit a key as it starts. The first time that it commits one,
// Postgres ends its connection.
const dropped_connection: Sql = """
  insert into permit (number, number_key, valid_from, expires_on, max_days_away, allowance_mg,
    first_allowance_mg, tolerance_percent)
  values ('SÄHRA 1', 'an earlier key', '2027-01-01', '2027-12-31', 30, 1000, 1000, 1);
  set constraints all immediate;
  create sequence tries;
  create function drop_first_try() returns trigger language plpgsql as $$ begin
    if nextval('tries') = 1 then perform pg_terminate_backend(pg_backend_pid()); end if;
    return null;
  end $$;
  create constraint trigger drop_first_try after update on permit initially deferred
    for each row execute function drop_first_try()
  """

test "the server refreshes keys again if its connection ends as it commits them" {
  test_db.run(main, database.Migrations.steps, inserts: [dropped_connection], () => {
    expect test_db.rows("select last_value from tries") == [["2"]]
    expect outcome(helpers.Terms { number: "Sähra 1" }.post()) == "number_taken"
  })
}
