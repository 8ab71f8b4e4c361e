import keys
import tasks
import server/scenarios { Reply, TestClient, wait }
import ./helpers { Lab, add_deputy, curator, outcome, with_server, with_token }

with scenarios
with Keys, keys.KeyChecks = helpers.test_keys()

test "a researcher belongs to one lab, and sees only that" {
  with_server(() => {
    (wits, _) = (Lab("Wits"), Lab("Oxford"))
    expect wits.researcher.get("/labs").json_at("items") == `[{"id":1,"name":"Wits"}]`
    expect curator().get("/labs").int_at("items.size") == 2

    for (account, expected) in [
      (`{"name":"ann","role":"researcher"}`, "400"),
      (`{"name":"ann","role":"curator","lab_id":1}`, "400"),
      (`{"name":"ann","role":"researcher","lab_id":9}`, "404"),
      (`{"name":"ann","role":"curator"}`, "201"),
    ] {
      expect outcome(curator().post("/accounts", account)) == expected
    }

    expect curator().get("/accounts").int_at("items.size") == 4
  })
}

test "only a curator hands out tokens, and replacing or revoking one ends it" {
  with_server(() => {
    wits = Lab("Wits")
    path = "/accounts/{wits.account_id}/token"
    expect outcome(wits.researcher.post(path, "")) == "403"

    renewed = with_token("renewed", curator().post(path, "").text_at("token"))
    expect outcome(wits.researcher.get("/labs")) == "401" and outcome(renewed.get("/labs")) == "200"
    expect outcome(curator().delete(path)) == "204"
    expect outcome(renewed.get("/labs")) == "401"
    expect outcome(curator().delete("/accounts/1/token")) == "404"
  })
}

// Its requests are signed in at once, and their bodies take a second to arrive.
fn slow_client(account_id: Int) -> TestClient {
  token = curator().post("/accounts/{account_id}/token", "").text_at("token")
  with_token("slow", token).with_slow_body(1s)
}

test "a curator whose token is revoked during a request can't give themselves another" {
  with_server(() => {
    id = add_deputy()
    (deputy, path) = (slow_client(id), "/accounts/{id}/token")
    outcomes = tasks.map_index(2, at => {
      if at == 0 { return outcome(deputy.post(path, `{        }`)) }
      wait(500ms)
      outcome(curator().delete(path))
    })

    expect outcomes == ["401", "204"]
  })
}

const members_writes: List<Text> = [
  "POST /requests",
  "POST /requests/1/withdraw",
  "POST /requests/1/sample",
  "POST /returns",
  "DELETE /fragments/1",
  "POST /reports",
  "POST /lines/1/losses",
  "POST /losses/1/cancel",
]

const curators_writes: List<Text> = [
  "POST /labs",
  "POST /accounts",
  "POST /accounts/2/token",
  "DELETE /accounts/2/token",
  "POST /permits",
  "PUT /permits/1/allowance",
  "DELETE /permits/1",
  "POST /dispatches",
  "DELETE /dispatches/1",
  "DELETE /lines/1",
  "POST /extensions",
  "DELETE /extensions/1",
  "POST /requests/1/approve",
  "POST /requests/1/refuse",
  "PUT /requests/1/sample",
  "POST /lines/1/samples",
  "PUT /lines/1/weight",
  "PUT /fragments/1/receipt",
  "PUT /fragments/1/line",
  "PUT /reports/1/line",
  "DELETE /reports/1",
  "POST /losses/1/accept",
  "POST /losses/1/waive",
]

// A caller is refused before their body is read, so one body does for every route.
test "no write goes ahead once its token has been revoked or replaced" {
  (is_curator, ending) = (each(true, false), each("DELETE", "POST"))
  writes = if is_curator { members_writes + curators_writes } else { members_writes }
  with_server(() => {
    lab = Lab("Wits")
    id = if is_curator { add_deputy() } else { lab.account_id }
    client = slow_client(id)
    (outcomes, ended) = tasks.all(
      () => tasks.map(writes, write => {
        (method, some(path)) = write.cut(' ') else panic("a write has a path")
        outcome(client.call(method, path, `{        }`))
      }),
      () => {
        wait(500ms)
        curator().call(ending, "/accounts/{id}/token", "")
      },
    )

    expect ended.status() == if ending == "POST" { 201 } else { 204 }
    expect outcomes == writes.map(_ => Text("401"))
  })
}
