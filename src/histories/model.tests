// A plain model of the service, which is written from the rules in NOTES.md and README.md, and
// calls none of the server's code. Its days are counted from the start of a history.

// ## The excavation

pub const labs: List<Text> = ["Wits", "Leipzig"]

pub data Permit {
  valid_from: Int,
  expires_on: Int,
  max_days_away: Int,
  allowance_mg: Int,
  tolerance_percent: Int,
  specimens: List<Text>,
}

// They share two specimens, and the second begins and expires during a history.
pub const permits: List<Permit> = [
  Permit {
    valid_from: -20,
    expires_on: 300,
    max_days_away: 12,
    allowance_mg: 1500,
    tolerance_percent: 1,
    specimens: ["SK 1", "SK 2", "SK 3"],
  },
  Permit {
    valid_from: 1,
    expires_on: 25,
    max_days_away: 20,
    allowance_mg: 600,
    tolerance_percent: 5,
    specimens: ["SK 1a", "SK 2", "SK 3"],
  },
]

// What labs write on bags and reports, and the specimen that each means.
pub const labels: List<(Text, Text)> = [
  ("SK 1", "SK 1"),
  ("sk1b", "SK 1"),
  ("SK 1/2/a", "SK 1"),
  ("SK 1a", "SK 1a"),
  ("S.K. 1A/2/b", "SK 1a"),
  ("SK-2a", "SK 2"),
  ("SK 2/1", "SK 2"),
  ("SK 3", "SK 3"),
  ("SK 3c/1/2", "SK 3"),
  ("SK 12", "SK 12"),
]

// ## What has happened

// A lab or a permit is a position in its list. Other rows are known by their keys in the Model.
pub data Dispatch { permit: Int, lab: Int, sent_on: Int }

pub data Line {
  dispatch: Int,
  specimen: Text,
  sent_mg: Int,
  promised: List<Text>,
  closed_on: Int? = none,
}

pub data Extension { line: Int, until: Int }
pub data Receipt { mg: Int, day: Int }
pub data Fragment { lab: Int, line: Int?, reported_mg: Int, receipt: Receipt? = none }
pub data Report { lab: Int, line: Int?, analysis: Text }

pub data Model {
  today: Int = 0,
  rows_added: Int = 0,
  dispatches: Map<Int, Dispatch> = Map(),
  lines: Map<Int, Line> = Map(),
  extensions: Map<Int, Extension> = Map(),
  fragments: Map<Int, Fragment> = Map(),
  reports: Map<Int, Report> = Map(),
}

// How a lab says what something is from.
pub data Tag { lab: Int, label: Text, dispatch: Int? }

pub type Action =
  | wait(days: Int)
  | send(dispatch: Dispatch, specimens: List<Text>, each_mg: Int, promised: List<Text>)
  | delete_dispatch(dispatch: Int)
  | extend(permit: Int, specimens: List<Text>, until: Int)
  | delete_extension(extension: Int)
  | send_back(tag: Tag, mg: Int)
  | weigh_in(fragment: Int, mg: Int, day: Int?)
  | match_fragment(fragment: Int, line: Int)
  | delete_fragment(fragment: Int, by_curator: Bool)
  | report(tag: Tag, analysis: Text)
  | match_report(report: Int, line: Int)
  | delete_report(report: Int)

// ## What follows from it

pub fn Model.trip(self, line: Int) -> Dispatch { @dispatches[@lines[line].dispatch] }

pub fn Model.lines_of(self, specimen: Str) -> List<Int> {
  @lines.keys().filter(line => @lines[line].specimen == specimen)
}

fn Model.latest_line(self, permit: Int, specimen: Str) -> Int? {
  @lines_of(specimen)
    .filter(line => @trip(line).permit == permit)
    .max_by(line => (@trip(line).sent_on, line))
}

pub fn Model.due_on(self, line: Int) -> Int {
  permit = permits[@trip(line).permit]
  granted = @extensions.values().filter(extension => extension.line == line)
  granted.map(extension => extension.until).max()
    else min(@trip(line).sent_on + permit.max_days_away, permit.expires_on)
}

pub fn Model.tolerance_mg(self, line: Int) -> Int {
  @lines[line].sent_mg * permits[@trip(line).permit].tolerance_percent / 100
}

fn Model.receipts(self, line: Int) -> List<Receipt> {
  @fragments.filter_map((_, fragment) => if fragment.line == line {
    fragment.receipt
  } else {
    none
  })
}

pub fn Model.returned_mg(self, line: Int) -> Int { @receipts(line).sum(receipt => receipt.mg) }

pub fn Model.in_transit_mg(self, line: Int) -> Int {
  @fragments.values()
    .filter(fragment => fragment.line == line and fragment.receipt is none)
    .sum(fragment => fragment.reported_mg)
}

pub fn Model.missing_mg(self, line: Int) -> Int { @missing_mg_on(line, @today) }

fn Model.missing_mg_on(self, line: Int, day: Int) -> Int {
  @lines[line].sent_mg - @receipts(line).filter(part => part.day <= day).sum(part => part.mg)
}

fn Model.is_short_on(self, line: Int, day: Int) -> Bool {
  @missing_mg_on(line, day) > @tolerance_mg(line)
}

pub fn Model.is_short(self, line: Int) -> Bool { @is_short_on(line, @today) }

pub fn Model.weight(self, line: Int) -> Text {
  if @missing_mg(line).abs() <= @tolerance_mg(line) { return "balanced" }
  if @missing_mg(line) > 0 { "short" } else { "surplus" }
}

pub fn Model.time(self, line: Int) -> Text {
  if @is_short(line) {
    return if @today <= @due_on(line) { "away" } else { "overdue" }
  }

  if @receipts(line).all(part => part.day <= @due_on(line)) { "in_time" } else { "late" }
}

pub fn Model.results_owed(self, line: Int) -> List<Text> {
  @lines[line].promised.filter(analysis => {
    not @reports.any((_, report) => report.line == line and report.analysis == analysis)
  })
}

fn Model.is_settled(self, line: Int) -> Bool {
  @weight(line) == "balanced" and @results_owed(line).is_empty()
}

fn Model.match_tag(self, tag: Tag, is_waiting: fn(Int) -> Bool) -> Int? {
  (_, specimen) = try labels.first_where(label => label.0 == tag.label)
  fitting = @lines_of(specimen).filter(line => {
    @trip(line).lab == tag.lab and (tag.dispatch is none or tag.dispatch == @lines[line].dispatch)
  })

  waiting = fitting.filter(line => is_waiting(line))
  if fitting.size == 1 { fitting[0] } else if waiting.size == 1 { waiting[0] } else { none }
}

// ## What's refused

fn those_that_hold(reasons: [(Str, Bool)]) -> List<Text> {
  reasons.filter(reason => reason.1).map(reason => Text(reason.0))
}

// Every reason to refuse an action, as a 409's code or another status. The server may give any one
// of them, and has to accept an action that has none.
pub fn Model.objections(self, action: Action) -> List<Text> {
  match action {
    :send(dispatch, specimens, _, _) => {
      (permit, day) = (permits[dispatch.permit], dispatch.sent_on)
      trips = specimens.flat_map(specimen => @lines_of(specimen))
      short = trips.filter(line => @is_short_on(line, day))
      those_that_hold([
        ("400", day > @today),
        ("permit_not_valid", day < permit.valid_from or day > permit.expires_on),
        ("not_on_permit", specimens.any(specimen => not permit.specimens.has(specimen))),
        ("still_away", short.any(line => @trip(line).sent_on <= day)),
        ("left_since", trips.any(line => @trip(line).sent_on > day)),
      ])
    }
    :delete_dispatch(dispatch) => {
      used = @fragments.filter_map((_, fragment) => fragment.line)
        + @reports.filter_map((_, report) => report.line)
      those_that_hold([("in_use", used.any(line => @lines[line].dispatch == dispatch))])
    }
    :extend(permit, specimens, until) => {
      latest = specimens.filter_map(specimen => @latest_line(permit, specimen))
      those_that_hold([
        ("not_sent", latest.size < specimens.size),
        ("not_later", latest.any(line => until <= @due_on(line))),
      ])
    }
    :send_back(tag, _) | :report(tag, _) => those_that_hold([
      ("404", tag.dispatch is some(dispatch) and @dispatches[dispatch].lab != tag.lab),
    ])
    :weigh_in(fragment, _, given) => {
      day = @receipt_day(fragment, given)
      those_that_hold([
        ("400", day > @today),
        ("before_dispatch", @fragments[fragment].line is some(line) and day < @trip(line).sent_on),
      ])
    }
    :match_fragment(key, line) => {
      (fragment, trip) = (@fragments[key], @trip(line))
      those_that_hold([
        ("other_lab", fragment.lab != trip.lab),
        ("before_dispatch", fragment.receipt is some(receipt) and receipt.day < trip.sent_on),
      ])
    }
    :delete_fragment(fragment, by_curator) =>
      those_that_hold([("403", @fragments[fragment].receipt is not none and not by_curator)])
    :match_report(report, line) =>
      those_that_hold([("other_lab", @reports[report].lab != @trip(line).lab)])
    :wait(_) | :delete_extension(_) | :delete_report(_) => []
  }
}

fn Model.receipt_day(self, fragment: Int, given: Int?) -> Int {
  given else @fragments[fragment].receipt?.day else @today
}

// ## What's done

// All kinds of rows share one series of keys.
fn Model.new_key(edit self) -> Int {
  @rows_added += 1
  @rows_added - 1
}

// Carries out an action to which there's no objection.
pub fn Model.apply(edit self, action: Action) {
  match action {
    :wait(days) => @today += days
    :send(sent, specimens, sent_mg, promised) => {
      dispatch = @new_key()
      @dispatches.put(dispatch, sent)
      for specimen in specimens {
        @lines.put(@new_key(), Line { dispatch, specimen, sent_mg, promised })
      }
    }
    :delete_dispatch(dispatch) => {
      @dispatches.retain((key, _) => key != dispatch)
      @lines.retain((_, line) => line.dispatch != dispatch)
      @extensions.retain((_, extension) => @lines.has(extension.line))
    }
    :extend(permit, specimens, until) => {
      for line in specimens.filter_map(specimen => @latest_line(permit, specimen)) {
        @extensions.put(@new_key(), Extension { line, until })
      }
    }
    :delete_extension(extension) => @extensions.retain((key, _) => key != extension)
    :send_back(tag, reported_mg) => {
      line = @match_tag(tag, candidate => @is_short(candidate))
      @fragments.put(@new_key(), Fragment { lab: tag.lab, line, reported_mg })
    }
    :weigh_in(fragment, mg, day) => {
      @fragments[fragment].receipt = Receipt { mg, day: @receipt_day(fragment, day) }
    }
    :match_fragment(fragment, line) => @fragments[fragment].line = line
    :delete_fragment(fragment, _) => @fragments.retain((key, _) => key != fragment)
    :report(tag, analysis) => {
      line = @match_tag(tag, candidate => @results_owed(candidate).has(analysis))
      @reports.put(@new_key(), Report { lab: tag.lab, line, analysis })
    }
    :match_report(report, line) => @reports[report].line = line
    :delete_report(report) => @reports.retain((key, _) => key != report)
  }

  for line in @lines.keys() {
    closed_on = @lines[line].closed_on else @today
    @lines[line].closed_on = if @is_settled(line) { closed_on } else { none }
  }
}
