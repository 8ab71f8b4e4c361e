import keys
import server/scenarios { anonymous }
import ./helpers { Lab, outcome, with_server }

with scenarios
with Keys, keys.KeyChecks = helpers.test_keys()

test "only a curator adds labs, and each has its own name" {
  with_server(() => {
    ann = Lab("Wits").researcher
    expect outcome(anonymous().post("/labs", `{"name":"Oxford"}`)) == "401"
    expect outcome(ann.post("/labs", `{"name":"Oxford"}`)) == "403"
    expect helpers.add_lab("Oxford").text_at("name") == "Oxford"
    expect outcome(helpers.add_lab("Oxford")) == "name_taken"
    expect outcome(helpers.add_lab(" ")) == "400"
  })
}
