// Draws long histories. Each action is chosen by looking at the model, so that it's about rows that
// exist, and so that its days and weights often fall on a limit or just past one.
import random { Rng }
import ./goals { Kind }
import ./model { Action, Dispatch, Model, Tag, labels, labs, permits }

// On the server, each history takes several seconds.
pub const seeds = 24
pub type Seed = Int where 0 <= it < seeds

const actions_per_history = 500

pub fn history(seed: Seed) -> List<Action> {
  var rng = random.new(seed), state = Model {}, actions = List<Action>()
  var refusals = Map<(Int, List<Text>), Int>()
  var missing = Kind.all.map(kind => kind.goals())
  weights = Kind.all.map(kind => kind.weight)
  while actions.size < actions_per_history {
    at = rng.weighted(weights) else panic("the kinds have weights")
    action = draw_for(edit missing[at], Kind.all[at], state, edit rng) else continue
    objections = state.objections(action)
    if objections.is_empty() {
      state.apply(action)
    } else {
      // Without a limit, the commonest refusals would fill the history.
      refusals.increment((at, objections))
      if refusals[(at, objections)] > 4 { continue }
    }

    actions.push(action)
  }

  actions
}

// Some results are rare, so this tries a few times for one that's still missing from the history.
fn draw_for(edit missing: List<Text>, kind: Kind, state: Model, edit rng: Rng) -> Action? {
  for _ in 0..3 * missing.size {
    action = draw(kind, state, edit rng) else continue
    var trial = copy state
    results = goals.play(edit trial, action)
    if results.any(result => missing.has(result)) {
      missing.retain(result => not results.has(result))
      return action
    }
  }

  draw(kind, state, edit rng)
}

// Returns none if there's nothing yet to do this to.
fn draw(kind: Kind, state: Model, edit rng: Rng) -> Action? {
  match kind {
    :wait => :wait(try rng.choice([1, 1, 2, 5, 11]))
    :amend => draw_amendment(state, edit rng)
    :send => draw_dispatch(state, edit rng)
    :delete_dispatch => :delete_dispatch(try pick(state.dispatches.keys(), edit rng))
    :delete_line => :delete_line(try pick(state.lines.keys(), edit rng))
    :correct_weight => draw_weight_correction(state, edit rng)
    :extend => draw_extension(state, edit rng)
    :delete_extension => :delete_extension(try pick(state.extensions.keys(), edit rng))
    :send_back => draw_return(state, edit rng)
    :weigh_in => draw_receipt(state, edit rng)
    :match_fragment => :match_fragment(
      try pick(state.fragments.keys(), edit rng),
      try pick(state.lines.keys(), edit rng),
    )
    :delete_fragment => draw_fragment_deletion(state, edit rng)
    :report => draw_report(state, edit rng)
    :match_report => draw_report_match(state, edit rng)
    :delete_report => :delete_report(try pick(state.reports.keys(), edit rng))
    :ask => draw_request(state, edit rng)
    :approve => draw_approval(state, edit rng)
    :refuse => :refuse(try request_to_end(state, edit rng))
    :withdraw => :withdraw(try request_to_end(state, edit rng))
    :report_sample => draw_reported_sample(state, edit rng)
    :record_sample => draw_recorded_sample(state, edit rng)
    :record_unasked => draw_unasked_sample(state, edit rng)
    :report_loss => draw_loss(state, edit rng)
    :accept_loss => :accept_loss(try some_loss(:reported, state, edit rng))
    :waive_loss => :waive_loss(try some_loss(:accepted, state, edit rng), "letter {rng.below(100)}")
    :cancel_loss => :cancel_loss(try loss_to_cancel(state, edit rng), rng.chance(0.6))
  }
}

// ## Choosing rows, days and weights

// Usually one of the latest, so that several actions meet on one row.
fn pick(keys: [Int], edit rng: Rng) -> Int? {
  if rng.chance(0.7) { rng.choice(keys.last_items(3)) } else { rng.choice(keys) }
}

// Usually one for which the action makes sense.
fn prefer(keys: [Int], edit rng: Rng, suits: fn(Int) -> Bool) -> Int? {
  if rng.chance(0.8) { pick(keys.filter(suits), edit rng) } else { pick(keys, edit rng) }
}

// One or two, which are usually on the permit.
fn some_specimens(permit: Int, edit rng: Rng) -> List<Text> {
  named_by = if rng.chance(0.85) { permit } else { rng.below(permits.size) }
  rng.sample(permits[named_by].specimens, if rng.chance(0.7) { 1 } else { 2 })
}

// It's often left out, and is otherwise close to today, or to one of the line's own days.
fn some_day(line: Int?, state: Model, edit rng: Rng) -> Int? {
  if rng.chance(0.6) { return none }
  var days: List<Int> = [state.today]
  if line is some(key) {
    days += [state.trip(key).sent_on, min(state.due_on(key), state.today)]
  }

  (try rng.choice(days)) + rng.below(3) - 1
}

// If that analysis has been reported, it's often the day of the last report, or the day after.
fn some_sample_day(line: Int, analysis: Str, state: Model, edit rng: Rng) -> Int? {
  if state.reports_of(line, analysis).last() is some(report) and rng.chance(0.6) {
    return report.day + (try rng.choice([0, 0, 1]))
  }

  some_day(line, state, edit rng)
}

// Usually a label of the line's specimen, from the lab that has it.
fn some_tag(line: Int, state: Model, edit rng: Rng) -> Tag? {
  own = labels.filter(label => label.1 == state.lines[line].specimen)
  (label, _) = try if rng.chance(0.85) { rng.choice(own) } else { rng.choice(labels) }
  dispatch: Int? = match rng.below(10) {
    0 | 1 => state.lines[line].dispatch
    2 => rng.choice(state.dispatches.keys())
    else => none
  }

  Tag { lab: state.trip(line).lab, label, dispatch }
}

fn some_analysis(edit rng: Rng) -> Text {
  if rng.chance(0.5) { "dna" } else { "micro-ct" }
}

// Often a modest weight, and otherwise one of the limits, or just over it.
fn some_weight(limits: [Int], edit rng: Rng) -> Int? {
  if rng.chance(0.5) { return rng.choice([4, 100, 250]) }
  max((try rng.choice(limits)) + rng.below(2), 1)
}

fn limits_on(line: Int, state: Model) -> List<Int> {
  [state.free_mg(line), state.missing_mg(line), state.allowance_left_mg(state.trip(line).permit)]
}

// ## Permits and dispatches

fn draw_amendment(state: Model, edit rng: Rng) -> Action? {
  permit = rng.below(permits.size)
  used_mg = state.allowance_mg(permit) - state.allowance_left_mg(permit)
  mg = try rng.choice([state.approved_samples_mg(permit), used_mg, used_mg + 300, used_mg + 3000])
  :amend(permit, max(mg - rng.below(2), 0), "letter {rng.below(100)}")
}

fn draw_dispatch(state: Model, edit rng: Rng) -> Action? {
  // Now and then, a specimen that's back is sent on the very same trip again.
  if rng.chance(0.1)
      and pick(state.lines.keys().filter(key => not state.is_short(key)), edit rng) is some(line) {
    return :send(state.trip(line), [state.lines[line].specimen], 1000, [])
  }

  permit = rng.below(permits.size)
  sent_on = state.today + (try rng.choice([0, 0, 0, 0, 0, 1, -1, -2, -6, -12]))
  :send(
    Dispatch { permit, lab: rng.below(labs.size), sent_on },
    some_specimens(permit, edit rng),
    try rng.choice([450, 1000, 2099]),
    if rng.chance(0.5) { ["micro-ct"] } else { [] },
  )
}

fn draw_weight_correction(state: Model, edit rng: Rng) -> Action? {
  line = try pick(state.lines.keys(), edit rng)
  mg = state.destroyed_mg(line)
    + state.lost_mg(line)
    + (try rng.choice([state.reserved_mg(line), state.returned_mg(line), 1000]))
  :correct_weight(line, max(mg - rng.below(2), 1), "typo {rng.below(100)}")
}

fn draw_extension(state: Model, edit rng: Rng) -> Action? {
  line = try pick(state.lines.keys(), edit rng)
  permit = state.trip(line).permit
  var specimens = if rng.chance(0.3) { some_specimens(permit, edit rng) } else { [] }
  specimens.push_unique(state.lines[line].specimen)
  :extend(permit, specimens, state.due_on(line) + (try rng.choice([-1, 0, 1, 5, 20])))
}

// ## Returns and reports

fn draw_return(state: Model, edit rng: Rng) -> Action? {
  is_sampling = rng.chance(0.4)
  line = try prefer(state.lines.keys(), edit rng, key => {
    if is_sampling { return state.reserved_mg(key) > 0 and state.free_mg(key) > 0 }
    state.is_short(key) or state.lost_mg(key) > 0
  })

  (rest, slack) = (state.free_mg(line), state.tolerance_mg(line))
  off_by = try rng.choice([0, 0, 0, slack, -slack, slack + 1, -slack - 1, -rest / 2])
  :send_back(try some_tag(line, state, edit rng), max(rest + off_by, 1))
}

fn draw_receipt(state: Model, edit rng: Rng) -> Action? {
  key = try prefer(state.fragments.keys(), edit rng, at => {
    state.fragments[at].receipt is none
      or (state.fragments[at].line is some(line) and state.dried_mg(line) > 0)
  })

  fragment = state.fragments[key]
  off_by = try rng.choice([0, 0, 0, 0, 0, 1, -1, -200, -fragment.reported_mg * 9 / 10])
  mg = max(fragment.reported_mg + off_by, 1)
  :weigh_in(key, mg, some_day(fragment.line, state, edit rng))
}

fn draw_fragment_deletion(state: Model, edit rng: Rng) -> Action? {
  key = try prefer(state.fragments.keys(), edit rng, at => {
    state.fragments[at].line is some(line) and not state.is_short(line)
  })

  :delete_fragment(key, rng.chance(0.7))
}

fn draw_report(state: Model, edit rng: Rng) -> Action? {
  analysis = some_analysis(edit rng)
  line = try prefer(state.lines.keys(), edit rng, key => {
    state.results_owed(key).has(analysis)
      or state.requests_on(key).any(request => request.is_open() and request.analysis == analysis)
  })

  :report(try some_tag(line, state, edit rng), analysis)
}

fn draw_report_match(state: Model, edit rng: Rng) -> Action? {
  report = try pick(state.reports.keys(), edit rng)
  analysis = state.reports[report].analysis
  line = try prefer(state.lines.keys(), edit rng, key => state.results_owed(key).has(analysis))
  :match_report(report, line)
}

// ## Sampling

fn draw_request(state: Model, edit rng: Rng) -> Action? {
  line = try prefer(
    state.lines.keys(),
    edit rng,
    key => state.free_mg(key) > 0 and state.today <= state.due_on(key),
  )
  :ask(line, some_analysis(edit rng), try some_weight(limits_on(line, state), edit rng))
}

fn draw_approval(state: Model, edit rng: Rng) -> Action? {
  key = try prefer(
    state.requests.keys(),
    edit rng,
    at => state.requests[at].status is :pending | :suspended,
  )
  :approve(key, some_day(state.requests[key].line, state, edit rng))
}

// Usually an open request, and often one whose line owes nothing else.
fn request_to_end(state: Model, edit rng: Rng) -> Int? {
  requests = state.requests.keys()
  in_the_way = requests.filter(key => {
    line = state.requests[key].line
    state.requests[key].is_open()
      and state.weight(line) == "balanced"
      and state.results_owed(line).is_empty()
  })

  if rng.chance(0.5) and pick(in_the_way, edit rng) is some(key) { return key }
  prefer(requests, edit rng, key => state.requests[key].is_open())
}

fn draw_reported_sample(state: Model, edit rng: Rng) -> Action? {
  // A sample often waits until the rest of its specimen is back.
  is_last = rng.chance(0.6)
  key = try prefer(state.requests.keys(), edit rng, at => {
    request = state.requests[at]
    request.status == :approved and (not is_last or state.returned_mg(request.line) > 0)
  })

  (line, asked_mg) = (state.requests[key].line, state.requests[key].asked_mg)
  had_mg = state.had_mg_on(line, state.today).clamp(1, asked_mg)
  mg = try rng.choice([asked_mg, asked_mg, asked_mg + 1, asked_mg.ceil_div(2), had_mg, had_mg + 1])
  :report_sample(key, mg, some_sample_day(line, state.requests[key].analysis, state, edit rng))
}

fn draw_recorded_sample(state: Model, edit rng: Rng) -> Action? {
  // It often undoes a correction that took some cover away.
  cut = state.requests.keys()
    .filter(at => state.requests[at].covered_mg < state.requests[at].most_covered_mg)
  if rng.chance(0.3) and pick(cut, edit rng) is some(at) {
    sample = state.requests[at]
    return :record_sample(at, sample.most_covered_mg, sample.approved_on)
  }

  key = try prefer(state.requests.keys(), edit rng, at => state.requests[at].approved_mg > 0)
  request = state.requests[key]
  limits = limits_on(request.line, state) + [request.asked_mg]
  mg = if rng.chance(0.2) { 0 } else { try some_weight(limits, edit rng) }
  :record_sample(key, mg, some_sample_day(request.line, request.analysis, state, edit rng))
}

fn draw_unasked_sample(state: Model, edit rng: Rng) -> Action? {
  analysis = some_analysis(edit rng)
  line = try prefer(state.lines.keys(), edit rng, key => {
    not state.reports_of(key, analysis).is_empty() or state.reserved_mg(key) > 0
  })

  mg = try some_weight(limits_on(line, state), edit rng)
  :record_unasked(line, analysis, mg, some_sample_day(line, analysis, state, edit rng))
}

// ## Losses

fn draw_loss(state: Model, edit rng: Rng) -> Action? {
  is_drying = rng.chance(0.5)
  is_reopening = rng.chance(0.3)
  line = try prefer(state.lines.keys(), edit rng, key => {
    if is_reopening {
      return state.lines[key].closed_on is some(day) and day < state.today
    }

    state.free_mg(key) > 0 and (not is_drying or state.returned_mg(key) > 0)
  })

  limits: List<Int> = if is_drying {
    [state.free_mg(line), state.drying_left_mg(line)]
  } else {
    limits_on(line, state)
  }

  :report_loss(line, if is_drying { :drying } else { :lost }, try some_weight(limits, edit rng))
}

// Usually one that has this status.
fn some_loss(status: model.LossStatus, state: Model, edit rng: Rng) -> Int? {
  prefer(state.losses.keys(), edit rng, key => state.losses[key].status == status)
}

// Usually a reported loss, and sometimes an accepted one whose line has closed.
fn loss_to_cancel(state: Model, edit rng: Rng) -> Int? {
  settled = state.losses.keys().filter(key => {
    state.losses[key].status == :accepted
      and state.lines[state.losses[key].line].closed_on is not none
  })

  if rng.chance(0.2) and pick(settled, edit rng) is some(key) { return key }
  some_loss(:reported, state, edit rng)
}
