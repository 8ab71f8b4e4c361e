// A plain model of the service, which is written from the rules in NOTES.md and README.md, and
// calls none of the server's code. Its days are counted from the start of a history.

// ## The excavation

pub const labs: List<Text> = ["Wits", "Leipzig"]

pub data Permit {
  valid_from: Int,
  expires_on: Int,
  max_days_away: Int,
  allowance_mg: Int,
  tolerance_percent: Int,
  specimens: List<Text>,
}

// They share two specimens, and the second begins and expires during a history.
pub const permits: List<Permit> = [
  Permit {
    valid_from: -20,
    expires_on: 300,
    max_days_away: 12,
    allowance_mg: 1500,
    tolerance_percent: 1,
    specimens: ["SK 1", "SK 2", "SK 3"],
  },
  Permit {
    valid_from: 1,
    expires_on: 25,
    max_days_away: 20,
    allowance_mg: 600,
    tolerance_percent: 5,
    specimens: ["SK 1a", "SK 2", "SK 3"],
  },
]

// ## What has happened

// A lab or a permit is a position in its list. Other rows are known by their keys in the Model.
pub data Dispatch { permit: Int, lab: Int, sent_on: Int }
pub data Line { dispatch: Int, specimen: Text, sent_mg: Int, promised: List<Text> }
pub data Extension { line: Int, until: Int }

pub data Model {
  today: Int = 0,
  rows_added: Int = 0,
  dispatches: Map<Int, Dispatch> = Map(),
  lines: Map<Int, Line> = Map(),
  extensions: Map<Int, Extension> = Map(),
}

pub type Action =
  | wait(days: Int)
  | send(dispatch: Dispatch, specimens: List<Text>, each_mg: Int, promised: List<Text>)
  | delete_dispatch(dispatch: Int)
  | extend(permit: Int, specimens: List<Text>, until: Int)
  | delete_extension(extension: Int)

// ## What follows from it

pub fn Model.trip(self, line: Int) -> Dispatch { @dispatches[@lines[line].dispatch] }

pub fn Model.lines_of(self, specimen: Str) -> List<Int> {
  @lines.keys().filter(line => @lines[line].specimen == specimen)
}

fn Model.latest_line(self, permit: Int, specimen: Str) -> Int? {
  @lines_of(specimen)
    .filter(line => @trip(line).permit == permit)
    .max_by(line => (@trip(line).sent_on, line))
}

pub fn Model.due_on(self, line: Int) -> Int {
  permit = permits[@trip(line).permit]
  granted = @extensions.values().filter(extension => extension.line == line)
  granted.map(extension => extension.until).max()
    else min(@trip(line).sent_on + permit.max_days_away, permit.expires_on)
}

pub fn Model.tolerance_mg(self, line: Int) -> Int {
  @lines[line].sent_mg * permits[@trip(line).permit].tolerance_percent / 100
}

// ## What's refused

fn those_that_hold(reasons: [(Str, Bool)]) -> List<Text> {
  reasons.filter(reason => reason.1).map(reason => Text(reason.0))
}

// Every reason to refuse an action, as a 409's code or another status. The server may give any one
// of them, and has to accept an action that has none.
pub fn Model.objections(self, action: Action) -> List<Text> {
  match action {
    :send(dispatch, specimens, _, _) => {
      (permit, day) = (permits[dispatch.permit], dispatch.sent_on)
      trips = specimens.flat_map(specimen => @lines_of(specimen))
      those_that_hold([
        ("400", day > @today),
        ("permit_not_valid", day < permit.valid_from or day > permit.expires_on),
        ("not_on_permit", specimens.any(specimen => not permit.specimens.has(specimen))),
        ("still_away", trips.any(line => @trip(line).sent_on <= day)),
        ("left_since", trips.any(line => @trip(line).sent_on > day)),
      ])
    }
    :extend(permit, specimens, until) => {
      latest = specimens.filter_map(specimen => @latest_line(permit, specimen))
      those_that_hold([
        ("not_sent", latest.size < specimens.size),
        ("not_later", latest.any(line => until <= @due_on(line))),
      ])
    }
    :wait(_) | :delete_dispatch(_) | :delete_extension(_) => []
  }
}

// ## What's done

// All kinds of rows share one series of keys.
fn Model.new_key(edit self) -> Int {
  @rows_added += 1
  @rows_added - 1
}

// Carries out an action to which there's no objection.
pub fn Model.apply(edit self, action: Action) {
  match action {
    :wait(days) => @today += days
    :send(sent, specimens, sent_mg, promised) => {
      dispatch = @new_key()
      @dispatches.put(dispatch, sent)
      for specimen in specimens {
        @lines.put(@new_key(), Line { dispatch, specimen, sent_mg, promised })
      }
    }
    :delete_dispatch(dispatch) => {
      @dispatches.retain((key, _) => key != dispatch)
      @lines.retain((_, line) => line.dispatch != dispatch)
      @extensions.retain((_, extension) => @lines.has(extension.line))
    }
    :extend(permit, specimens, until) => {
      for line in specimens.filter_map(specimen => @latest_line(permit, specimen)) {
        @extensions.put(@new_key(), Extension { line, until })
      }
    }
    :delete_extension(extension) => @extensions.retain((key, _) => key != extension)
  }
}
