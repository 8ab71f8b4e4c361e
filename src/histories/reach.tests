// Checks that the long histories reach all that they're meant to. This runs on the model alone.
import ./draw
import ./goals { Kind }
import ./model { Model }

// These take several actions to bring about.
type Situation =
  | second_trip_on_one_day
  | overdue
  | late
  | lost
  | surplus
  | in_transit
  | unmatched_fragment
  | unmatched_report
  | open_for_a_later_report
  | suspended
  | taken_too_early
  | taken_too_late
  | partly_covered
  | drying_capped
  | found_again
  | left_after_a_loss

fn Situation.holds(self, state: Model) -> Bool {
  lines = state.lines.keys()
  match self {
    :second_trip_on_one_day => lines.any(line => {
      state.lines_of(state.lines[line].specimen)
        .any(other => other != line and state.trip(other) == state.trip(line))
    })
    :overdue | :late | :lost => lines.any(line => state.time(line) == @name)
    :surplus => lines.any(line => state.weight(line) == @name)
    :in_transit => lines.any(line => state.in_transit_mg(line) > 0)
    :unmatched_fragment => state.fragments.any((_, fragment) => fragment.line is none)
    :unmatched_report => state.reports.any((_, report) => report.line is none)
    :open_for_a_later_report => lines.any(line => {
      state.weight(line) == "balanced"
        and not state.requests_on(line).any(request => request.is_open())
        and state.results_owed(line) is [analysis]
        and not state.reports_of(line, analysis).is_empty()
    })
    :suspended => state.requests.any((_, request) => request.status == :suspended)
    :taken_too_early => state.requests.any((_, request) => {
      request.approved_mg > 0 and request.taken_on is some(day) and request.is_early(day)
    })
    :taken_too_late => state.requests.any((_, request) => {
      request.approved_mg > 0 and request.taken_on is some(day) and day > state.due_on(request.line)
    })
    :partly_covered => state.requests.any((_, request) => {
      0 < request.covered_mg < min(request.approved_mg, request.taken_mg)
    })
    :drying_capped => lines.any(line => state.drying_left_mg(line) < 0 and state.dried_mg(line) > 0)
    :found_again => lines.any(line => state.lost_mg(line) > 0 and state.weight(line) == "surplus")
    :left_after_a_loss => lines.any(line => {
      state.lost_mg(line) + state.dried_mg(line) > state.tolerance_mg(line)
        and state.lines_of(state.lines[line].specimen).any(other => other > line)
    })
  }
}

test "the histories reach every result of every action, and every situation" {
  var reached = Set<Text>(), missed = copy Situation.all[..]
  for seed in 0..draw.seeds {
    var state = Model {}
    for action in draw.history(seed) {
      shown = "{action}"
      (name, _) = shown.trim_prefix(":").cut('(')
      for result in goals.play(edit state, action) { reached.add("{name}: {result}") }
      missed.retain(situation => not situation.holds(state))
    }
  }

  wanted = Kind.all.flat_map(kind => {
    (kind.goals() + ["accepted"]).map(result => "{kind.name}: {result}")
  })

  expect wanted.filter(result => not reached.has(result)) == []
  expect missed == []
}
