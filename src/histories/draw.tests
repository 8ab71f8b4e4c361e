// Draws long histories. Each action is chosen by looking at the model, so that it's about rows that
// exist, and so that its days and weights often fall on a limit or just past one.
import random { Rng }
import ./model { Action, Dispatch, Model, labs, permits }

// On the server, each history takes several seconds.
const seeds = 24
pub type Seed = Int where 0 <= it < seeds

const actions_per_history = 200

table Kind         | weight: F64 {
  wait             | 5.0
  send             | 14.0
  delete_dispatch  | 2.0
  extend           | 6.0
  delete_extension | 2.0
}

pub fn history(seed: Seed) -> List<Action> {
  var rng = random.new(seed), state = Model {}, actions = List<Action>()
  weights = Kind.all.map(kind => kind.weight)
  while actions.size < actions_per_history {
    at = rng.weighted(weights) else panic("the kinds have weights")
    action = draw(Kind.all[at], state, edit rng) else continue
    if state.objections(action).is_empty() { state.apply(action) }
    actions.push(action)
  }

  actions
}

// Usually one of the latest, so that several actions meet on one row.
fn pick(keys: [Int], edit rng: Rng) -> Int? {
  if rng.chance(0.7) { rng.choice(keys.last_items(3)) } else { rng.choice(keys) }
}

// One or two, which are usually on the permit.
fn some_specimens(permit: Int, edit rng: Rng) -> List<Text> {
  named_by = if rng.chance(0.85) { permit } else { rng.below(permits.size) }
  rng.sample(permits[named_by].specimens, if rng.chance(0.7) { 1 } else { 2 })
}

// Returns none if there's nothing yet to do this to.
fn draw(kind: Kind, state: Model, edit rng: Rng) -> Action? {
  match kind {
    :wait => :wait(try rng.choice([1, 1, 2, 5, 11]))
    :send => {
      permit = rng.below(permits.size)
      sent_on = state.today + (try rng.choice([0, 0, 0, 0, 0, 1, -1, -2, -6, -12]))
      :send(
        Dispatch { permit, lab: rng.below(labs.size), sent_on },
        some_specimens(permit, edit rng),
        try rng.choice([450, 1000, 2099]),
        if rng.chance(0.5) { ["micro-ct"] } else { [] },
      )
    }
    :delete_dispatch => :delete_dispatch(try pick(state.dispatches.keys(), edit rng))
    :extend => {
      line = try pick(state.lines.keys(), edit rng)
      permit = state.trip(line).permit
      var specimens = if rng.chance(0.3) { some_specimens(permit, edit rng) } else { [] }
      specimens.push_unique(state.lines[line].specimen)
      :extend(permit, specimens, state.due_on(line) + (try rng.choice([-1, 0, 1, 5, 20])))
    }
    :delete_extension => :delete_extension(try pick(state.extensions.keys(), edit rng))
  }
}

// ## What the histories reach

// A refusal only counts if there's no other reason for it, which would hide a missing check.
fn verdict(before: Model, action: Action) -> Text? {
  shown = "{action}"
  name = shown.cut('(').0.trim_prefix(":")
  match before.objections(action) {
    [] => "{name}"
    [reason] => "{name}: {reason}"
    else => none
  }
}

const verdicts: List<Text> = [
  "wait",
  "send",
  "send: 400",
  "send: permit_not_valid",
  "send: not_on_permit",
  "send: still_away",
  "send: left_since",
  "delete_dispatch",
  "extend",
  "extend: not_sent",
  "extend: not_later",
  "delete_extension",
]

test "the histories have each action accepted, and refused for each reason" {
  var reached = Set<Text>()
  for seed in 0..seeds {
    var state = Model {}
    for action in history(seed) {
      if verdict(state, action) is some(given) { reached.add(given) }
      if state.objections(action).is_empty() { state.apply(action) }
    }
  }

  expect verdicts.filter(wanted => not reached.has(wanted)) == []
}
