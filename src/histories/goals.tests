// What should come of each kind of action at some time. draw.tests steers each history toward these
// goals, and reach.tests checks that they're all met.
import ./model { Action, Line, Model }

// `weight` says how often it's drawn.
pub table Kind     | weight: F64 {
  wait             | 4.0
  amend            | 3.0
  send             | 30.0
  delete_dispatch  | 2.0
  delete_line      | 2.0
  correct_weight   | 3.0
  extend           | 5.0
  delete_extension | 2.0
  send_back        | 12.0
  weigh_in         | 16.0
  match_fragment   | 4.0
  delete_fragment  | 4.0
  report           | 10.0
  match_report     | 3.0
  delete_report    | 2.0
  ask              | 24.0
  approve          | 24.0
  refuse           | 3.0
  withdraw         | 3.0
  report_sample    | 14.0
  record_sample    | 10.0
  record_unasked   | 3.0
  report_loss      | 9.0
  accept_loss      | 14.0
  waive_loss       | 4.0
  cancel_loss      | 9.0
}

// Besides being accepted. Each is a refusal, or the name of an Effect.
pub fn Kind.goals(self) -> List<Text> {
  match self {
    :wait | :delete_extension => []
    :amend => ["already_sampled", "suspends"]
    :send => [
      "400", "permit_not_valid", "not_on_permit", "still_away", "left_since", "nothing_left",
    ]
    :delete_dispatch => ["in_use"]
    :delete_line => ["in_use", "ends_dispatch", "keeps_dispatch"]
    :correct_weight => ["not_held", "closes", "reopens"]
    :extend => ["not_sent", "not_later"]
    :send_back => ["404"]
    :weigh_in => ["400", "before_dispatch", "closes", "reopens", "forfeits_day"]
    :match_fragment => ["other_lab", "before_dispatch", "closes", "reopens"]
    :delete_fragment => ["403", "closes", "reopens"]
    :report => ["404", "closes"]
    :match_report => ["other_lab", "closes", "reopens"]
    :delete_report => ["reopens"]
    :ask => ["line_closed", "past_due", "not_held", "over_allowance", "forfeits_day"]
    :approve => ["400", "already_decided", "past_due", "not_held", "over_allowance"]
    :refuse | :withdraw => ["already_decided", "closes"]
    :report_sample => [
      "400", "past_due", "not_held", "not_approved", "beyond_approval", "before_approval",
      "already_back", "closes",
    ]
    :record_sample => ["400", "not_held", "closes", "reopens", "regains_cover"]
    :record_unasked => ["400", "not_held", "closes", "reopens"]
    :report_loss => ["reopens"]
    :accept_loss => [
      "wrong_status", "not_held", "beyond_drying", "closes", "suspends", "forfeits_day",
    ]
    :waive_loss => ["wrong_status"]
    :cancel_loss => ["wrong_status", "403", "closes", "reopens", "restores_day"]
  }
}

// Plays an action on the model, and says what came of it.
pub fn play(edit state: Model, action: Action) -> List<Text> {
  objections = state.objections(action)
  if objections is [only] { return [refusal_name(state, action, only)] }

  // With a second reason to refuse it, a missing check would go unnoticed.
  if not objections.is_empty() { return [] }

  before = copy state
  state.apply(action)
  effects = Effect.all.filter(effect => effect.happened(before, state))
  effects.map(effect => Text(effect.name)) + ["accepted"]
}

// Two checks of a lab's sample give `not_held`, and each has to be reached.
fn refusal_name(state: Model, action: Action, objection: Str) -> Text {
  :report_sample(key, mg, _) = action else return objection
  line = state.requests[key].line
  is_within_sent = state.destroyed_mg(line) + mg <= state.lines[line].sent_mg
  if objection == "not_held" and is_within_sent { "already_back" } else { objection }
}

// What an accepted action may bring about.
type Effect =
  | suspends
  | regains_cover  // On an overdrawn permit, which has no new cover to give.
  | keeps_dispatch
  | ends_dispatch
  | closes
  | reopens
  | restores_day
  | forfeits_day

fn Effect.happened(self, before: Model, after: Model) -> Bool {
  match self {
    :suspends => count_suspended(after) > count_suspended(before)
    :regains_cover => before.requests.any((key, was) => {
      was.status == :taken
        and after.requests[key].covered_mg > was.covered_mg
        and after.allowance_left_mg(after.trip(was.line).permit) < 0
    })
    :keeps_dispatch =>
      after.lines.size < before.lines.size and after.dispatches.size == before.dispatches.size
    :ends_dispatch => after.dispatches.size < before.dispatches.size
    :closes => any_line(before, after, (was, now) => is_open(was) and not is_open(now))
    :reopens => any_line(before, after, (was, now) => not is_open(was) and is_open(now))
    :restores_day | :forfeits_day => any_line(before, after, (was, now) => {
      was.reopened is some(reopened)
        and reopened.closed_on < after.today
        and now.reopened is none
        and (now.closed_on == reopened.closed_on) == (self == :restores_day)
    })
  }
}

fn count_suspended(state: Model) -> Int {
  state.requests.count((_, request) => request.status == :suspended)
}

fn is_open(line: Line) -> Bool { line.closed_on is none }

// `changed` is given each line as it was, and as it is now.
fn any_line(before: Model, after: Model, changed: fn(Line, Line) -> Bool) -> Bool {
  before.lines.any((key, was) => after.lines.get(key) is some(now) and changed(was, now))
}
