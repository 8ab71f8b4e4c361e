import keys
import server/scenarios { anonymous }
import ./helpers { Lab, Loan, add_lab, curator, outcome, with_server }

with scenarios
with Keys, keys.KeyChecks = helpers.test_keys()

test "only a curator adds labs, and each has its own name" {
  with_server(() => {
    ann = Lab("Wits").researcher
    expect outcome(anonymous().post("/labs", `{"name":"Oxford"}`)) == "401"
    expect outcome(ann.post("/labs", `{"name":"Oxford"}`)) == "403"
    expect add_lab("Oxford").text_at("name") == "Oxford"
    expect outcome(add_lab("Oxford")) == "name_taken"
    expect outcome(add_lab(" ")) == "400"
  })
}

test "a researcher belongs to one lab, and sees only that" {
  with_server(() => {
    (wits, _) = (Lab("Wits"), Lab("Oxford"))
    expect wits.researcher.get("/labs").json_at("items") == `[{"id":1,"name":"Wits"}]`
    expect curator().get("/labs").int_at("items.size") == 2

    for (account, expected) in [
      (`{"name":"ann","role":"researcher"}`, "400"),
      (`{"name":"ann","role":"curator","lab_id":1}`, "400"),
      (`{"name":"ann","role":"researcher","lab_id":9}`, "404"),
      (`{"name":"ann","role":"curator"}`, "201"),
    ] {
      expect outcome(curator().post("/accounts", account)) == expected
    }

    expect curator().get("/accounts").int_at("items.size") == 4
  })
}

test "only a curator hands out tokens, and replacing or revoking one ends it" {
  with_server(() => {
    wits = Lab("Wits")
    path = "/accounts/{wits.account_id}/token"
    expect outcome(wits.researcher.post(path, "")) == "403"

    renewed = helpers.with_token("renewed", curator().post(path, "").text_at("token"))
    expect outcome(wits.researcher.get("/labs")) == "401" and outcome(renewed.get("/labs")) == "200"
    expect outcome(curator().delete(path)) == "204"
    expect outcome(renewed.get("/labs")) == "401"
    expect outcome(curator().delete("/accounts/1/token")) == "404"
  })
}

fn Lab.with_key(self, key: Str) -> Lab {
  Lab { ..self, researcher: @researcher.with_header("idempotency-key", key) }
}

test "a retry doesn't count a return or a sample twice, whatever fails" {
  set_time_limit(5m)
  with_server(() => {
    loan = Loan()
    id = loan.get_approval(500)
    (sampler, sender) = (loan.lab.with_key("sample"), loan.lab.with_key("return"))
    simulate(() => {
      _ = sampler.report_sample(id, 400)
      _ = sender.send_back([("SK 1", 9600)])
    })

    expect outcome(sampler.report_sample(id, 400)) == "200"
    expect outcome(sender.send_back([("SK 1", 9600)])) == "201"
    expect loan.line().int_at("destroyed_mg") == 400 and loan.line().int_at("in_transit_mg") == 9600
  })
}

const reset_at_startup = "random_fault(step, 1), random_fault(step, 3), random_fault(step, 11), "
  + "random_fault(step, 12), random_fault(step, 15), random_fault(step, 16), "
  + "random_fault(step, 18), order(4182865472), dice(240410)"

test "the server starts even if it loses its connection while it refreshes keys" {
  with_server(() => {
    loan = Loan()
    id = loan.get_approval(500)
    (sampler, sender) = (loan.lab.with_key("sample"), loan.lab.with_key("return"))
    simulate(replay: reset_at_startup, () => {
      _ = sampler.report_sample(id, 400)
      _ = sender.send_back([("SK 1", 9600)])
    })

    expect outcome(sampler.report_sample(id, 400)) == "200"
    expect outcome(sender.send_back([("SK 1", 9600)])) == "201"
    expect loan.line().int_at("destroyed_mg") == 400 and loan.line().int_at("in_transit_mg") == 9600
  })
}
