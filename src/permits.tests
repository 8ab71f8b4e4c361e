import keys
import random
import tasks
import server/scenarios
import ./helpers { Lab, Terms, curator, outcome, with_server }
import ./rules/labels

with scenarios
with Keys, keys.KeyChecks = helpers.test_keys()

test "a permit keeps its terms and the specimens that it names" {
  with_server(() => {
    id = Terms { specimens: ["U.W. 101-2", "SK 1"], tolerance_percent: 2.5 }.post().int_at("id")
    permit = curator().get("/permits/{id}")
    expect permit.json_at("specimens") == `["SK 1","U.W. 101-2"]`
    expect permit.int_at("allowance_mg") == 1000 and permit.json_at("tolerance_percent") == "2.50"
    expect permit.text_at("expires_on") == "2027-12-31"
    expect curator().get("/permits").text_at("items.0.number") == "SAHRA 1"
  })
}

test "a new permit shows its first allowance, and no amendment, wherever it's shown" {
  with_server(() => {
    for (reply, at) in [
      (Terms { allowance_mg: 500 }.post(), ""),
      (curator().get("/permits/1"), ""),
      (curator().get("/permits"), "items.0."),
    ] {
      expect reply.int_at("{at}first_allowance_mg") == 500
      expect reply.json_at("{at}allowance_reference") == "null"
    }
  })
}

test "a permit that makes no sense is refused" {
  with_server(() => {
    for terms in [
      Terms { expires_on: "2026-12-31" },
      Terms { valid_from: "0000-01-01" },
      Terms { max_days_away: 0 },
      Terms { allowance_mg: -1 },
      Terms { tolerance_percent: 100 },
      Terms { specimens: [] },
      Terms { specimens: ["--"] },
      Terms { specimens: ["SK 1", "sk-1"] },
    ] {
      expect outcome(terms.post()) == "400"
    }
  })
}

test "a number is used once, and a curator can delete a mistaken permit" {
  with_server(() => {
    path = "/permits/{Terms {}.post().int_at("id")}"
    expect outcome(Terms {}.post()) == "number_taken"
    expect outcome(Lab("Wits").researcher.delete(path)) == "403"
    expect outcome(curator().delete(path)) == "204" and outcome(curator().get(path)) == "404"
    expect outcome(Terms {}.post()) == "201"
  })
}

test "a number is taken however it's spelled" {
  with_server(() => {
    for (number, expected) in [
      ("SAHRA 4012", "201"),
      ("sahra 4012", "number_taken"),
      ("SAHRA-4012", "number_taken"),
      ("SAHRA 4012 ", "number_taken"),
      ("SAHRA 40-12", "201"),
      ("SAHRA 4013", "201"),
    ] {
      expect outcome(Terms { number }.post()) == expected
    }
  })
}

// Every combination of these parts, some of which change the number and some just its spelling.
fn spellings() -> List<Text> {
  parts: List<List<Text>> = [
    ["SAHRA ", " s.a.h.r.a", "SÄHRA-", "SA\u{308}HRA\u{200b}"],
    ["4012", "40-12", "40\u{a0}12", "40/12", "40¹2"],
    ["", " ", "a", " A."],
  ]

  var numbers: List<Text> = [""]
  for choices in parts {
    numbers = numbers.flat_map(start => choices.map(part => start + part))
  }

  numbers
}

type Shuffle = Int where 0 <= it < 4

test "numbers are compared as labels are, and shown as they were typed" (seed: Shuffle) {
  var numbers = spellings(), rng = random.new(seed)
  rng.shuffle(edit numbers)
  with_server(() => {
    var taken = Set<Text>()
    for number in numbers {
      reply = Terms { number }.post()
      if taken.add(labels.key(number)) {
        expect curator().get("/permits/{reply.int_at("id")}").text_at("number") == number
      } else {
        expect outcome(reply) == "number_taken"
      }
    }

    expect taken.size == 2 * 4 * 2
  })
}

test "of several spellings that are entered at once, just one gets the number" {
  with_server(() => {
    numbers: List<Text> = ["SAHRA 1", "SAHRA 1", "sahra 1", "SAHRA-1"]
    outcomes = tasks.map(numbers, number => outcome(Terms { number }.post()))
    expect outcomes.sorted() == ["201", "number_taken", "number_taken", "number_taken"]
  })
}
