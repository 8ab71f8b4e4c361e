import keys
import server/scenarios { anonymous }
import ./helpers { add_lab, curator, outcome, with_server, with_token }

with scenarios
with Keys, keys.KeyChecks = helpers.test_keys()

test "only a curator adds labs, and each has its own name" {
  with_server(() => {
    id = curator().post("/accounts", `{"name":"ann","role":"researcher"}`).int_at("id")
    ann = with_token("ann", curator().post("/accounts/{id}/token", "").text_at("token"))
    expect outcome(anonymous().post("/labs", `{"name":"Oxford"}`)) == "401"
    expect outcome(ann.post("/labs", `{"name":"Oxford"}`)) == "403"
    expect add_lab("Oxford").text_at("name") == "Oxford"
    expect outcome(add_lab("Oxford")) == "name_taken"
    expect outcome(add_lab(" ")) == "400"
  })
}
