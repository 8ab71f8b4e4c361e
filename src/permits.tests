import keys
import server/scenarios
import ./helpers { Lab, Terms, curator, outcome, with_server }

with scenarios
with Keys, keys.KeyChecks = helpers.test_keys()

test "a permit keeps its terms and the specimens that it names" {
  with_server(() => {
    id = Terms { specimens: ["U.W. 101-2", "SK 1"], tolerance_percent: 2.5 }.post().int_at("id")
    permit = curator().get("/permits/{id}")
    expect permit.json_at("specimens") == `["SK 1","U.W. 101-2"]`
    expect permit.int_at("allowance_mg") == 1000 and permit.json_at("tolerance_percent") == "2.50"
    expect permit.text_at("expires_on") == "2027-12-31"
    expect curator().get("/permits").text_at("items.0.number") == "SAHRA 1"
  })
}

test "a permit that makes no sense is refused" {
  with_server(() => {
    for terms in [
      Terms { expires_on: "2026-12-31" },
      Terms { valid_from: "0000-01-01" },
      Terms { max_days_away: 0 },
      Terms { allowance_mg: -1 },
      Terms { tolerance_percent: 100 },
      Terms { specimens: [] },
      Terms { specimens: ["--"] },
      Terms { specimens: ["SK 1", "sk-1"] },
    ] {
      expect outcome(terms.post()) == "400"
    }
  })
}

test "a number is used once, and a curator can delete a mistaken permit" {
  with_server(() => {
    path = "/permits/{Terms {}.post().int_at("id")}"
    expect outcome(Terms {}.post()) == "number_taken"
    expect outcome(Lab("Wits").researcher.delete(path)) == "403"
    expect outcome(curator().delete(path)) == "204" and outcome(curator().get(path)) == "404"
    expect outcome(Terms {}.post()) == "201"
  })
}

test "a number is taken however it's spelled" {
  with_server(() => {
    for (number, expected) in [
      ("SAHRA 4012", "201"),
      ("sahra 4012", "number_taken"),
      ("SAHRA-4012", "number_taken"),
      ("SAHRA 4012 ", "number_taken"),
      ("SAHRA 40-12", "201"),
      ("SAHRA 4013", "201"),
    ] {
      expect outcome(Terms { number }.post()) == expected
    }
  })
}
