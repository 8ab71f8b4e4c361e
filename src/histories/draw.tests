// Draws long histories. Each action is chosen by looking at the model, so that it's about rows that
// exist, and so that its days and weights often fall on a limit or just past one.
import random { Rng }
import ./model { Action, Dispatch, Model, Tag, labels, labs, permits }

// On the server, each history takes several seconds.
const seeds = 24
pub type Seed = Int where 0 <= it < seeds

const actions_per_history = 200

table Kind         | weight: F64 {
  wait             | 5.0
  send             | 14.0
  delete_dispatch  | 2.0
  extend           | 6.0
  delete_extension | 2.0
  send_back        | 14.0
  weigh_in         | 16.0
  match_fragment   | 4.0
  delete_fragment  | 3.0
}

pub fn history(seed: Seed) -> List<Action> {
  var rng = random.new(seed), state = Model {}, actions = List<Action>()
  weights = Kind.all.map(kind => kind.weight)
  while actions.size < actions_per_history {
    at = rng.weighted(weights) else panic("the kinds have weights")
    action = draw(Kind.all[at], state, edit rng) else continue
    if state.objections(action).is_empty() { state.apply(action) }
    actions.push(action)
  }

  actions
}

// Usually one of the latest, so that several actions meet on one row.
fn pick(keys: [Int], edit rng: Rng) -> Int? {
  if rng.chance(0.7) { rng.choice(keys.last_items(3)) } else { rng.choice(keys) }
}

// One or two, which are usually on the permit.
fn some_specimens(permit: Int, edit rng: Rng) -> List<Text> {
  named_by = if rng.chance(0.85) { permit } else { rng.below(permits.size) }
  rng.sample(permits[named_by].specimens, if rng.chance(0.7) { 1 } else { 2 })
}

// It's often left out, and is otherwise close to today, or to one of the line's own days.
fn some_day(line: Int?, state: Model, edit rng: Rng) -> Int? {
  if rng.chance(0.6) { return none }
  var days: List<Int> = [state.today]
  if line is some(key) {
    days += [state.trip(key).sent_on, min(state.due_on(key), state.today)]
  }

  (try rng.choice(days)) + rng.below(3) - 1
}

// Usually one on which the lab still has something.
fn some_line(state: Model, edit rng: Rng) -> Int? {
  wants_short = rng.chance(0.75)
  pick(state.lines.keys().filter(line => state.is_short(line) or not wants_short), edit rng)
}

// Usually a label of the line's specimen, from the lab that has it.
fn some_tag(line: Int, state: Model, edit rng: Rng) -> Tag? {
  own = labels.filter(label => label.1 == state.lines[line].specimen)
  (label, _) = try if rng.chance(0.85) { rng.choice(own) } else { rng.choice(labels) }
  dispatch: Int? = match rng.below(10) {
    0 | 1 => state.lines[line].dispatch
    2 => rng.choice(state.dispatches.keys())
    else => none
  }

  Tag { lab: state.trip(line).lab, label, dispatch }
}

// Returns none if there's nothing yet to do this to.
fn draw(kind: Kind, state: Model, edit rng: Rng) -> Action? {
  match kind {
    :wait => :wait(try rng.choice([1, 1, 2, 5, 11]))
    :send => {
      permit = rng.below(permits.size)
      sent_on = state.today + (try rng.choice([0, 0, 0, 0, 0, 1, -1, -2, -6, -12]))
      :send(
        Dispatch { permit, lab: rng.below(labs.size), sent_on },
        some_specimens(permit, edit rng),
        try rng.choice([450, 1000, 2099]),
        if rng.chance(0.5) { ["micro-ct"] } else { [] },
      )
    }
    :delete_dispatch => :delete_dispatch(try pick(state.dispatches.keys(), edit rng))
    :extend => {
      line = try pick(state.lines.keys(), edit rng)
      permit = state.trip(line).permit
      var specimens = if rng.chance(0.3) { some_specimens(permit, edit rng) } else { [] }
      specimens.push_unique(state.lines[line].specimen)
      :extend(permit, specimens, state.due_on(line) + (try rng.choice([-1, 0, 1, 5, 20])))
    }
    :delete_extension => :delete_extension(try pick(state.extensions.keys(), edit rng))
    :send_back => {
      line = try some_line(state, edit rng)
      (rest, slack) = (state.missing_mg(line) - state.in_transit_mg(line), state.tolerance_mg(line))
      off_by = try rng.choice([0, 0, 0, slack, -slack, slack + 1, -slack - 1, -rest / 2])
      :send_back(try some_tag(line, state, edit rng), max(rest + off_by, 1))
    }
    :weigh_in => {
      wants_new = rng.chance(0.8)
      keys = state.fragments.keys()
      key = try pick(
        keys.filter(at => (state.fragments[at].receipt is none) == wants_new),
        edit rng,
      )
      fragment = state.fragments[key]
      mg = max(fragment.reported_mg + (try rng.choice([0, 0, 0, 0, 1, -1, -200])), 1)
      :weigh_in(key, mg, some_day(fragment.line, state, edit rng))
    }
    :match_fragment => :match_fragment(
      try pick(state.fragments.keys(), edit rng),
      try pick(state.lines.keys(), edit rng),
    )
    :delete_fragment =>
      :delete_fragment(try pick(state.fragments.keys(), edit rng), rng.chance(0.5))
  }
}

// ## What the histories reach

// A refusal only counts if there's no other reason for it, which would hide a missing check.
fn verdict(before: Model, action: Action) -> Text? {
  shown = "{action}"
  name = shown.cut('(').0.trim_prefix(":")
  match before.objections(action) {
    [] => "{name}"
    [reason] => "{name}: {reason}"
    else => none
  }
}

const refusals: List<(Text, List<Text>)> = [
  ("send", ["400", "permit_not_valid", "not_on_permit", "still_away", "left_since"]),
  ("delete_dispatch", ["in_use"]),
  ("extend", ["not_sent", "not_later"]),
  ("send_back", ["404"]),
  ("weigh_in", ["400", "before_dispatch"]),
  ("match_fragment", ["other_lab", "before_dispatch"]),
  ("delete_fragment", ["403"]),
]

// These take several actions to bring about.
type Situation = second_trip_on_one_day | overdue | late | surplus | in_transit | unmatched_fragment

fn Situation.holds(self, state: Model) -> Bool {
  lines = state.lines.keys()
  match self {
    :second_trip_on_one_day => lines.any(line => {
      state.lines_of(state.lines[line].specimen)
        .any(other => other != line and state.trip(other) == state.trip(line))
    })
    :overdue | :late => lines.any(line => state.time(line) == @name)
    :surplus => lines.any(line => state.weight(line) == @name)
    :in_transit => lines.any(line => state.in_transit_mg(line) > 0)
    :unmatched_fragment => state.fragments.any((_, fragment) => fragment.line is none)
  }
}

test "the histories reach every action, refusal and situation" {
  var verdicts = Kind.all.map(kind => Text(kind.name))
  for (name, reasons) in refusals { verdicts += reasons.map(reason => "{name}: {reason}") }
  var situations = copy Situation.all[..]

  for seed in 0..seeds {
    var state = Model {}
    for action in history(seed) {
      given = verdict(state, action)
      verdicts.retain(wanted => wanted != given)
      if state.objections(action).is_empty() { state.apply(action) }
      situations.retain(wanted => not wanted.holds(state))
    }
  }

  expect verdicts == []
  expect situations == []
}
