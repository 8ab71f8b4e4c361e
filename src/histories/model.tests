// A plain model of the service, which is written from the rules in NOTES.md and README.md, and
// calls none of the server's code. Its days are counted from the start of a history.

// ## The excavation

pub const labs: List<Text> = ["Wits", "Leipzig"]

pub data Permit {
  valid_from: Int,
  expires_on: Int,
  max_days_away: Int,
  allowance_mg: Int,
  tolerance_percent: Int,
  specimens: List<Text>,
}

// They share two specimens, and the second begins and expires during a history.
pub const permits: List<Permit> = [
  Permit {
    valid_from: -20,
    expires_on: 300,
    max_days_away: 12,
    allowance_mg: 1500,
    tolerance_percent: 1,
    specimens: ["SK 1", "SK 2", "SK 3"],
  },
  Permit {
    valid_from: 1,
    expires_on: 25,
    max_days_away: 20,
    allowance_mg: 600,
    tolerance_percent: 5,
    specimens: ["SK 1a", "SK 2", "SK 3"],
  },
]

// What labs write on bags and reports, and the specimen that each means.
pub const labels: List<(Text, Text)> = [
  ("SK 1", "SK 1"),
  ("sk1b", "SK 1"),
  ("SK 1/2/a", "SK 1"),
  ("SK 1a", "SK 1a"),
  ("S.K. 1A/2/b", "SK 1a"),
  ("SK-2a", "SK 2"),
  ("SK 2/1", "SK 2"),
  ("SK 3", "SK 3"),
  ("SK 3c/1/2", "SK 3"),
  ("SK 12", "SK 12"),
]

// ## What has happened

// A lab or a permit is a position in its list. Other rows are known by their keys in the Model.
pub data Dispatch { permit: Int, lab: Int, sent_on: Int }

pub data Line {
  dispatch: Int,
  specimen: Text,
  sent_mg: Int,
  first_sent_mg: Int,
  weight_reason: Text? = none,
  promised: List<Text>,
  closed_on: Int? = none,
  reopened: Reopening? = none,  // While it can still get its old closing day back.
}

// Reported losses reopened a line. They're those from `first_loss` on.
pub data Reopening { closed_on: Int, first_loss: Int }

pub data Extension { line: Int, until: Int }
pub data Part { mg: Int, day: Int }
pub data Fragment { lab: Int, line: Int?, reported_mg: Int, receipt: Part? = none }
pub data Report { lab: Int, line: Int?, analysis: Text, day: Int }

pub type Status = pending | approved | suspended | refused | withdrawn | taken

pub data Request {
  line: Int,
  analysis: Text,
  asked_mg: Int,
  status: Status = :pending,
  approved_on: Int? = none,
  approved_mg: Int = 0,      // The most that its approval could ever cover.
  covered_mg: Int = 0,       // What its approval covers now, whether that's been taken or not.
  most_covered_mg: Int = 0,  // The most of its sample that was ever covered.
  taken_mg: Int = 0,
  taken_on: Int? = none,
}

pub type LossKind = drying | lost
pub type LossStatus = reported | accepted | waived | cancelled

pub data Loss {
  line: Int,
  kind: LossKind,
  mg: Int,
  day: Int,
  status: LossStatus = :reported,
  reference: Text? = none,
}

pub data Amendment { mg: Int, reference: Text }

pub data Model {
  today: Int = 0,
  rows_added: Int = 0,
  dispatches: Map<Int, Dispatch> = Map(),
  lines: Map<Int, Line> = Map(),
  extensions: Map<Int, Extension> = Map(),
  fragments: Map<Int, Fragment> = Map(),
  reports: Map<Int, Report> = Map(),
  requests: Map<Int, Request> = Map(),
  losses: Map<Int, Loss> = Map(),
  amendments: Map<Int, Amendment> = Map(),  // Each permit's latest.
}

// How a lab says what something is from.
pub data Tag { lab: Int, label: Text, dispatch: Int? }

pub type Action =
  | wait(days: Int)
  | amend(permit: Int, mg: Int, reference: Text)
  | send(dispatch: Dispatch, specimens: List<Text>, each_mg: Int, promised: List<Text>)
  | delete_dispatch(dispatch: Int)
  | delete_line(line: Int)
  | correct_weight(line: Int, mg: Int, reason: Text)
  | extend(permit: Int, specimens: List<Text>, until: Int)
  | delete_extension(extension: Int)
  | send_back(tag: Tag, mg: Int)
  | weigh_in(fragment: Int, mg: Int, day: Int?)
  | match_fragment(fragment: Int, line: Int)
  | delete_fragment(fragment: Int, by_curator: Bool)
  | report(tag: Tag, analysis: Text)
  | match_report(report: Int, line: Int)
  | delete_report(report: Int)
  | ask(line: Int, analysis: Text, mg: Int)
  | approve(request: Int, day: Int?)
  | refuse(request: Int)
  | withdraw(request: Int)
  | report_sample(request: Int, mg: Int, day: Int?)
  | record_sample(request: Int, mg: Int, day: Int?)
  | record_unasked(line: Int, analysis: Text, mg: Int, day: Int?)
  | report_loss(line: Int, kind: LossKind, mg: Int)
  | accept_loss(loss: Int)
  | waive_loss(loss: Int, reference: Text)
  | cancel_loss(loss: Int, by_curator: Bool)

// ## What follows from it

pub fn Model.trip(self, line: Int) -> Dispatch { @dispatches[@lines[line].dispatch] }

pub fn Model.lines_of(self, specimen: Str) -> List<Int> {
  @lines.keys().filter(line => @lines[line].specimen == specimen)
}

fn Model.latest_line(self, permit: Int, specimen: Str) -> Int? {
  @lines_of(specimen)
    .filter(line => @trip(line).permit == permit)
    .max_by(line => (@trip(line).sent_on, line))
}

pub fn Model.due_on(self, line: Int) -> Int {
  permit = permits[@trip(line).permit]
  granted = @extensions.values().filter(extension => extension.line == line)
  granted.map(extension => extension.until).max()
    else min(@trip(line).sent_on + permit.max_days_away, permit.expires_on)
}

pub fn Model.tolerance_mg(self, line: Int) -> Int {
  @lines[line].sent_mg * permits[@trip(line).permit].tolerance_percent / 100
}

fn Model.receipts(self, line: Int) -> List<Part> {
  @fragments.filter_map((_, fragment) => if fragment.line == line {
    fragment.receipt
  } else {
    none
  })
}

pub fn Model.returned_mg(self, line: Int) -> Int { @receipts(line).sum(receipt => receipt.mg) }

pub fn Model.in_transit_mg(self, line: Int) -> Int {
  @fragments.values()
    .filter(fragment => fragment.line == line and fragment.receipt is none)
    .sum(fragment => fragment.reported_mg)
}

pub fn Request.is_open(self) -> Bool { @status is :pending | :approved | :suspended }

pub fn Request.reserved_mg(self) -> Int {
  if @status == :approved { @asked_mg } else { 0 }
}

pub fn Request.is_early(self, day: Int) -> Bool { @approved_on is some(first) and day < first }

pub fn Request.unapproved_mg(self) -> Int { max(@taken_mg - @covered_mg, 0) }

pub fn Model.requests_on(self, line: Int) -> List<Request> {
  @requests.values().filter(request => request.line == line)
}

pub fn Model.requests_under(self, permit: Int) -> List<Request> {
  @requests.values().filter(request => @trip(request.line).permit == permit)
}

fn Model.losses_mg(self, line: Int, kind: LossKind, status: LossStatus) -> Int {
  @losses.values()
    .filter(loss => loss.line == line and loss.kind == kind and loss.status == status)
    .sum(loss => loss.mg)
}

pub fn Model.open_losses(self, line: Int) -> Int {
  @losses.count((_, loss) => loss.line == line and loss.status == :reported)
}

pub fn Model.lost_mg(self, line: Int) -> Int {
  @losses_mg(line, :lost, :accepted) + @losses_mg(line, :lost, :waived)
}

pub fn Model.dried_mg(self, line: Int) -> Int {
  min(@losses_mg(line, :drying, :accepted), @returned_mg(line) / 4)
}

// It's negative if more has been accepted than now counts.
pub fn Model.drying_left_mg(self, line: Int) -> Int {
  @returned_mg(line) / 4 - @losses_mg(line, :drying, :accepted)
}

pub fn Model.lost_under(self, permit: Int) -> Int {
  @lines.keys()
    .filter(line => @trip(line).permit == permit)
    .sum(line => @losses_mg(line, :lost, :accepted))
}

pub fn Model.allowance_mg(self, permit: Int) -> Int {
  @amendments.get(permit)?.mg else permits[permit].allowance_mg
}

pub fn Model.approved_samples_mg(self, permit: Int) -> Int {
  @requests_under(permit).sum(request => min(request.taken_mg, request.covered_mg))
}

// It's negative if the permit is overdrawn.
pub fn Model.allowance_left_mg(self, permit: Int) -> Int {
  @allowance_mg(permit)
    - @lost_under(permit)
    - @requests_under(permit).sum(request => request.taken_mg + request.reserved_mg())
}

pub fn Model.destroyed_mg(self, line: Int) -> Int {
  @requests_on(line).sum(request => request.taken_mg)
}

pub fn Model.reserved_mg(self, line: Int) -> Int {
  @requests_on(line).sum(request => request.reserved_mg())
}

// What the lab has, and isn't already to sample.
pub fn Model.free_mg(self, line: Int) -> Int {
  @missing_mg(line) - @in_transit_mg(line) - @reserved_mg(line)
}

// What the lab had to sample on that day.
pub fn Model.had_mg_on(self, line: Int, day: Int) -> Int {
  earlier = @receipts(line).filter(receipt => receipt.day < day)
  @lines[line].sent_mg - @destroyed_mg(line) - earlier.sum(receipt => receipt.mg)
}

fn Model.samples(self, line: Int) -> List<Request> {
  @requests_on(line).filter(request => request.taken_mg > 0)
}

// All that's been weighed in or destroyed.
fn Model.accounted(self, line: Int) -> List<Part> {
  @receipts(line)
    + @samples(line).filter_map(sample => Part { mg: sample.taken_mg, day: try sample.taken_on })
}

pub fn Model.missing_mg(self, line: Int) -> Int { @missing_mg_on(line, @today) }

fn Model.missing_mg_on(self, line: Int, day: Int) -> Int {
  @lines[line].sent_mg
    - @dried_mg(line)
    - @lost_mg(line)
    - @accounted(line).filter(part => part.day <= day).sum(part => part.mg)
}

fn Model.is_short_on(self, line: Int, day: Int) -> Bool {
  @missing_mg_on(line, day) > @tolerance_mg(line)
}

pub fn Model.is_short(self, line: Int) -> Bool { @is_short_on(line, @today) }

fn Model.is_used_up(self, specimen: Str, day: Int) -> Bool {
  trips = @lines_of(specimen)
  latest = trips.max_by(line => (@trip(line).sent_on, line)) else return false
  @trip(latest).sent_on <= day
    and not trips.any(line => @is_short_on(line, day))
    and not @receipts(latest).any(receipt => receipt.day <= day)
}

pub fn Model.weight(self, line: Int) -> Text {
  if @missing_mg(line).abs() <= @tolerance_mg(line) { return "balanced" }
  if @missing_mg(line) > 0 { "short" } else { "surplus" }
}

pub fn Model.time(self, line: Int) -> Text {
  if @is_short(line) {
    return if @today <= @due_on(line) { "away" } else { "overdue" }
  }

  if @accounted(line).any(part => part.day > @due_on(line)) { return "late" }
  if @lost_mg(line) > 0 { "lost" } else { "in_time" }
}

pub fn Model.promised(self, line: Int) -> List<Text> {
  Set.of(@lines[line].promised + @samples(line).map(sample => sample.analysis)).keys().sorted()
}

pub fn Model.reports_of(self, line: Int, analysis: Str) -> List<Report> {
  @reports.values().filter(report => report.line == line and report.analysis == analysis)
}

fn Model.has_result(self, sample: Request) -> Bool {
  sample.taken_on is some(day)
    and @reports_of(sample.line, sample.analysis).any(report => report.day >= day)
}

pub fn Model.results_owed(self, line: Int) -> List<Text> {
  listed = @lines[line].promised.filter(analysis => @reports_of(line, analysis).is_empty())
  sampled = @samples(line).filter(sample => not @has_result(sample))
  Set.of(listed + sampled.map(sample => sample.analysis)).keys().sorted()
}

fn Model.is_settled(self, line: Int) -> Bool {
  @is_settled_but_for_losses(line) and @open_losses(line) == 0
}

fn Model.is_settled_but_for_losses(self, line: Int) -> Bool {
  @weight(line) == "balanced"
    and @results_owed(line).is_empty()
    and not @requests_on(line).any(request => request.is_open())
}

fn Model.match_tag(self, tag: Tag, is_waiting: fn(Int) -> Bool) -> Int? {
  (_, specimen) = try labels.first_where(label => label.0 == tag.label)
  fitting = @lines_of(specimen).filter(line => {
    @trip(line).lab == tag.lab and (tag.dispatch is none or tag.dispatch == @lines[line].dispatch)
  })

  waiting = fitting.filter(line => is_waiting(line))
  if fitting.size == 1 { fitting[0] } else if waiting.size == 1 { waiting[0] } else { none }
}

// ## What's refused

fn those_that_hold(reasons: [(Str, Bool)]) -> List<Text> {
  reasons.filter(reason => reason.1).map(reason => Text(reason.0))
}

// Every reason to refuse an action, as a 409's code or another status. The server may give any one
// of them, and has to accept an action that has none.
pub fn Model.objections(self, action: Action) -> List<Text> {
  match action {
    :amend(permit, mg, _) =>
      those_that_hold([("already_sampled", mg < @approved_samples_mg(permit))])
    :send(dispatch, specimens, _, _) => {
      (permit, day) = (permits[dispatch.permit], dispatch.sent_on)
      trips = specimens.flat_map(specimen => @lines_of(specimen))
      short = trips.filter(line => @is_short_on(line, day))
      those_that_hold([
        ("400", day > @today),
        ("permit_not_valid", day < permit.valid_from or day > permit.expires_on),
        ("not_on_permit", specimens.any(specimen => not permit.specimens.has(specimen))),
        ("still_away", short.any(line => @trip(line).sent_on <= day)),
        ("left_since", trips.any(line => @trip(line).sent_on > day)),
        ("nothing_left", specimens.any(specimen => @is_used_up(specimen, day))),
      ])
    }
    :delete_dispatch(dispatch) =>
      those_that_hold([("in_use", @used_lines().any(line => @lines[line].dispatch == dispatch))])
    :delete_line(line) => those_that_hold([("in_use", @used_lines().has(line))])
    :correct_weight(line, mg, _) => those_that_hold([
      ("not_held", mg < @destroyed_mg(line) + @reserved_mg(line) + @lost_mg(line)),
    ])
    :extend(permit, specimens, until) => {
      latest = specimens.filter_map(specimen => @latest_line(permit, specimen))
      those_that_hold([
        ("not_sent", latest.size < specimens.size),
        ("not_later", latest.any(line => until <= @due_on(line))),
      ])
    }
    :send_back(tag, _) | :report(tag, _) => those_that_hold([
      ("404", tag.dispatch is some(dispatch) and @dispatches[dispatch].lab != tag.lab),
    ])
    :weigh_in(fragment, _, given) => {
      day = @receipt_day(fragment, given)
      those_that_hold([
        ("400", day > @today),
        ("before_dispatch", @fragments[fragment].line is some(line) and day < @trip(line).sent_on),
      ])
    }
    :match_fragment(key, line) => {
      (fragment, trip) = (@fragments[key], @trip(line))
      those_that_hold([
        ("other_lab", fragment.lab != trip.lab),
        ("before_dispatch", fragment.receipt is some(receipt) and receipt.day < trip.sent_on),
      ])
    }
    :delete_fragment(fragment, by_curator) =>
      those_that_hold([("403", @fragments[fragment].receipt is not none and not by_curator)])
    :match_report(report, line) =>
      those_that_hold([("other_lab", @reports[report].lab != @trip(line).lab)])
    :ask(line, _, mg) => @objections_to_request(line, mg)
    :approve(key, given) => {
      (request, day) = (@requests[key], given else @today)
      misdated = those_that_hold([("400", day < @trip(request.line).sent_on or day > @today)])
      if request.status is not (:pending | :suspended) { return misdated + ["already_decided"] }
      misdated + @objections_to_request(request.line, request.asked_mg)
    }
    :refuse(request) => those_that_hold([
      ("already_decided", @requests[request].status is not (:pending | :suspended)),
    ])
    :withdraw(request) => those_that_hold([("already_decided", not @requests[request].is_open())])
    :report_sample(key, mg, given) => {
      (request, day) = (@requests[key], given else @today)
      first = @objections_to_sample(request.line, mg - request.taken_mg, day) + those_that_hold([
        ("past_due", day > @due_on(request.line)),
        ("not_approved", request.status != :approved),
        ("beyond_approval", mg > request.asked_mg),
        ("before_approval", request.is_early(day)),
      ])

      if not first.is_empty() { return first }
      those_that_hold([("not_held", mg > @had_mg_on(request.line, day))])
    }
    :record_sample(key, mg, day) => {
      request = @requests[key]
      @objections_to_sample(request.line, mg - request.taken_mg, @sample_day(key, day))
    }
    :record_unasked(line, _, mg, day) => @objections_to_sample(line, mg, day else @today)
    :accept_loss(key) => {
      loss = @losses[key]
      if loss.status != :reported { return ["wrong_status"] }
      if loss.mg > @free_mg(loss.line) { return ["not_held"] }
      those_that_hold([
        ("beyond_drying", loss.kind == :drying and loss.mg > @drying_left_mg(loss.line)),
      ])
    }
    :waive_loss(key, _) => those_that_hold([
      ("wrong_status", @losses[key].status != :accepted or @losses[key].kind != :lost),
    ])
    :cancel_loss(key, by_curator) => those_that_hold([
      ("wrong_status", @losses[key].status == :cancelled),
      ("403", @losses[key].status is :accepted | :waived and not by_curator),
    ])
    :wait(_) | :delete_extension(_) | :delete_report(_) | :report_loss(_, _, _) => []
  }
}

fn Model.used_lines(self) -> List<Int> {
  @fragments.filter_map((_, fragment) => fragment.line)
    + @reports.filter_map((_, report) => report.line)
    + @requests.map((_, request) => request.line)
    + @losses.map((_, loss) => loss.line)
}

fn Model.objections_to_request(self, line: Int, mg: Int) -> List<Text> {
  those_that_hold([
    ("line_closed", @is_settled(line)),
    ("past_due", @today > @due_on(line)),
    ("not_held", mg > @free_mg(line)),
    ("over_allowance", mg > @allowance_left_mg(@trip(line).permit)),
  ])
}

// These apply to the curator too.
fn Model.objections_to_sample(self, line: Int, more_mg: Int, day: Int) -> List<Text> {
  those_that_hold([
    ("400", day < @trip(line).sent_on or day > @today),
    ("not_held", @destroyed_mg(line) + more_mg > @lines[line].sent_mg),
  ])
}

fn Model.sample_day(self, request: Int, given: Int?) -> Int {
  given else @requests[request].taken_on else @today
}

fn Model.receipt_day(self, fragment: Int, given: Int?) -> Int {
  given else @fragments[fragment].receipt?.day else @today
}

// ## What's done

// All kinds of rows share one series of keys.
fn Model.new_key(edit self) -> Int {
  @rows_added += 1
  @rows_added - 1
}

// Carries out an action to which there's no objection.
pub fn Model.apply(edit self, action: Action) {
  match action {
    :wait(days) => @today += days
    :amend(permit, mg, reference) => {
      @amendments.put(permit, Amendment { mg, reference })
      @suspend_unless_they_fit(permit)
    }
    :send(sent, specimens, sent_mg, promised) => {
      dispatch = @new_key()
      @dispatches.put(dispatch, sent)
      for specimen in specimens {
        @lines.put(@new_key(), Line {
          dispatch,
          specimen,
          sent_mg,
          first_sent_mg: sent_mg,
          promised,
        })
      }
    }
    :delete_dispatch(dispatch) => {
      @dispatches.retain((key, _) => key != dispatch)
      @lines.retain((_, line) => line.dispatch != dispatch)
      @extensions.retain((_, extension) => @lines.has(extension.line))
    }
    :delete_line(line) => {
      @lines.retain((key, _) => key != line)
      @extensions.retain((_, extension) => extension.line != line)
      @dispatches.retain((key, _) => @lines.any((_, other) => other.dispatch == key))
    }
    :correct_weight(line, sent_mg, reason) => {
      @lines[line] = Line { ..@lines[line], sent_mg, weight_reason: reason }
    }
    :extend(permit, specimens, until) => {
      for line in specimens.filter_map(specimen => @latest_line(permit, specimen)) {
        @extensions.put(@new_key(), Extension { line, until })
      }
    }
    :delete_extension(extension) => @extensions.retain((key, _) => key != extension)
    :send_back(tag, reported_mg) => {
      line = @match_tag(tag, candidate => @is_short(candidate) or @lost_mg(candidate) > 0)
      @fragments.put(@new_key(), Fragment { lab: tag.lab, line, reported_mg })
    }
    :weigh_in(fragment, mg, day) => {
      @fragments[fragment].receipt = Part { mg, day: @receipt_day(fragment, day) }
    }
    :match_fragment(fragment, line) => @fragments[fragment].line = line
    :delete_fragment(fragment, _) => @fragments.retain((key, _) => key != fragment)
    :report(tag, analysis) => {
      line = @match_tag(tag, candidate => @results_owed(candidate).has(analysis))
      @reports.put(@new_key(), Report { lab: tag.lab, line, analysis, day: @today })
    }
    :match_report(report, line) => @reports[report].line = line
    :delete_report(report) => @reports.retain((key, _) => key != report)
    :ask(line, analysis, asked_mg) =>
      @requests.put(@new_key(), Request { line, analysis, asked_mg })
    :approve(request, day) => {
      @requests[request].approved_on = @requests[request].approved_on else day else @today
      @decide(request, :approved, @requests[request].asked_mg)
    }
    :refuse(request) => @decide(request, :refused, 0)
    :withdraw(request) => @decide(request, :withdrawn, 0)
    :report_sample(request, mg, day) | :record_sample(request, mg, day) => @sample(request, mg, day)
    :record_unasked(line, analysis, mg, day) => {
      request = @new_key()
      @requests.put(request, Request { line, analysis, asked_mg: mg })
      @sample(request, mg, day)
    }
    :report_loss(line, kind, mg) => {
      key = @new_key()
      @losses.put(key, Loss { line, kind, mg, day: @today })
      if @lines[line].closed_on is some(closed_on) {
        @lines[line].reopened = Reopening { closed_on, first_loss: key }
      }
    }
    :accept_loss(key) => {
      @losses[key].status = :accepted
      @suspend_unless_they_fit(@trip(@losses[key].line).permit)
    }
    :waive_loss(key, reference) => @losses[key] = Loss {
      ..@losses[key],
      status: :waived,
      reference,
    }
    :cancel_loss(key, _) => @losses[key].status = :cancelled
  }

  for line in @lines.keys() {
    if not @may_get_day_back(line) { @lines[line].reopened = none }
    closed_on = @lines[line].closed_on else @lines[line].reopened?.closed_on else @today
    @lines[line].closed_on = if @is_settled(line) { closed_on } else { none }
    if @is_settled(line) { @lines[line].reopened = none }
  }
}

fn Model.may_get_day_back(self, line: Int) -> Bool {
  reopened = @lines[line].reopened else return false
  @is_settled_but_for_losses(line) and not @losses.any((key, loss) => {
    loss.line == line and key >= reopened.first_loss and loss.status == :accepted
  })
}

fn Model.decide(edit self, key: Int, status: Status, approved_mg: Int) {
  @requests[key] = Request { ..@requests[key], status, approved_mg, covered_mg: approved_mg }
}

fn Model.sample(edit self, key: Int, mg: Int, given: Int?) {
  (was, day) = (@requests[key], @sample_day(key, given))
  permit = @trip(was.line).permit

  // Take the request out of the count, to see what the permit has left for it.
  @requests[key] = Request { ..was, status: :taken, taken_mg: 0, taken_on: day }
  is_in_time = not was.is_early(day) and day <= @due_on(was.line)
  covered_mg = if is_in_time { min(@cover_mg(permit, was), mg) } else { 0 }
  @requests[key].covered_mg = covered_mg
  @requests[key].most_covered_mg = max(was.most_covered_mg, covered_mg)
  @requests[key].taken_mg = mg
  @suspend_unless_they_fit(permit)
}

// The most that could be covered of a request that's been taken out of the count.
fn Model.cover_mg(self, permit: Int, was: Request) -> Int {
  max(was.covered_mg, max(@regained_cover_mg(permit, was), @new_cover_mg(permit, was)))
}

// A sample gets back the cover that it once had, if that fits beside all else that was approved.
fn Model.regained_cover_mg(self, permit: Int, was: Request) -> Int {
  others_mg =
    @approved_samples_mg(permit) + @asked_mg(permit, :approved) + @asked_mg(permit, :suspended)
  min(was.most_covered_mg, @allowance_mg(permit) - others_mg)
}

// Any more comes from what the permit has left. A correction leaves room for suspended approvals.
fn Model.new_cover_mg(self, permit: Int, was: Request) -> Int {
  set_aside_mg = if was.status == :taken { @asked_mg(permit, :suspended) } else { 0 }
  min(was.approved_mg, @allowance_left_mg(permit) - set_aside_mg)
}

fn Model.asked_mg(self, permit: Int, status: Status) -> Int {
  @requests_under(permit)
    .filter(request => request.status == status)
    .sum(request => request.asked_mg)
}

fn Model.suspend_unless_they_fit(edit self, permit: Int) {
  if @allowance_left_mg(permit) >= 0 { return }
  for other, request in copy @requests {
    if request.status == :approved and @trip(request.line).permit == permit {
      @requests[other] = Request { ..request, status: :suspended, covered_mg: 0 }
    }
  }
}
