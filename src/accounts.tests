import keys
import tasks
import server/scenarios { Reply, TestClient, wait }
import ./helpers { curator, outcome, with_server, with_token }

with scenarios
with Keys, keys.KeyChecks = helpers.test_keys()

fn add_deputy() -> Int {
  curator().post("/accounts", `{"name":"deputy","role":"curator"}`).int_at("id")
}

// Its requests are signed in at once, and their bodies take a second to arrive.
fn slow_client(account_id: Int) -> TestClient {
  token = curator().post("/accounts/{account_id}/token", "").text_at("token")
  with_token("slow", token).with_slow_body(1s)
}

test "a curator whose token is revoked during a request can't give themselves another" {
  with_server(() => {
    id = add_deputy()
    (deputy, path) = (slow_client(id), "/accounts/{id}/token")
    outcomes = tasks.map_index(2, at => {
      if at == 0 { return outcome(deputy.post(path, `{        }`)) }
      wait(500ms)
      outcome(curator().delete(path))
    })

    expect outcomes == ["401", "204"]
  })
}
