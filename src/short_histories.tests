// Runs generated histories of one loan on the server and on a plain model, which is written from
// the rules in NOTES.md and README.md, and calls none of the server's code. These are short, and
// one that fails is shrunk. The long ones, with every kind of action, are in histories/.
import keys
import server/scenarios
import ./helpers { Loan, correct_sample, curator, decide, with_server }

with scenarios
with Keys, keys.KeyChecks = helpers.test_keys()

type Specimen = first | second
type Test = scan | dna

// With an allowance of 1000 mg, and 10 g sent with a tolerance of 100, these meet at the limits.
table Bite | mg: Int {
  crumb    | 100
  small    | 400
  large    | 600
}

table Piece  | mg: Int {
  crumb      | 100
  most       | 9400
  nearly_all | 9900
}

// An action on a request names a specimen, and means its latest request.
type Action =
  | ask(Specimen, Bite)
  | ask_and_approve(Specimen, Bite)
  | approve(Specimen)
  | withdraw(Specimen)
  | take_sample(Specimen, Bite)
  | correct(Specimen, Bite)
  | give_back(Specimen, Piece)
  | report(Specimen, Test)
  | extend(Specimen)

type Actions = List<Action> where it.size <= 12

type State = waiting | approved | ended | taken
data Asked { id: Int, of: Specimen, mg: Int, state: State = :waiting, taken_mg: Int = 0 }
data Away { returned_mg: Int = 0, tests: List<Test> = [], due_on: Text = "2027-03-22" }
data Model { asked: List<Asked> = [], away: List<Away> = [Away {}, Away {}] }

fn Asked.spoken_for(self) -> Int {
  if @state == :approved { @mg } else { @taken_mg }
}

fn Model.used(self) -> Int { @asked.sum(asked => asked.spoken_for()) }
fn Model.on(self, of: Specimen) -> List<Asked> { @asked.filter(asked => asked.of == of) }

fn Model.missing(self, of: Specimen) -> Int {
  10_000 - @away[Int(of)].returned_mg - @on(of).sum(asked => asked.taken_mg)
}

fn Model.is_closed(self, of: Specimen) -> Bool {
  tests = @away[Int(of)].tests
  @missing(of).abs() <= 100
    and tests.has(:scan)
    and @on(of).all(asked => asked.state == :ended or (asked.state == :taken and tests.has(:dna)))
}

fn Model.may_sample(self, of: Specimen, mg: Int) -> Bool {
  held = 10_000 - @away[Int(of)].returned_mg - @on(of).sum(asked => asked.spoken_for())
  not @is_closed(of) and mg <= held and @used() + mg <= 1000
}

fn Model.act(edit self, loan: Loan, action: Action) {
  match action {
    :ask(of, bite) => {
      reply = loan.lab.ask(loan.line_ids[Int(of)], bite.mg)
      expect reply.status() == if @may_sample(of, bite.mg) { 201 } else { 409 }
      if reply.status() == 201 {
        @asked.push(Asked { id: reply.int_at("id"), of, mg: bite.mg })
      }
    }
    :ask_and_approve(of, bite) => {
      @act(loan, :ask(of, bite))
      @act(loan, :approve(of))
    }
    :approve(of) => {
      at = @asked.find_last_where(asked => asked.of == of) else return
      may = @asked[at].state == :waiting and @may_sample(of, @asked[at].mg)
      expect decide(@asked[at].id, "approve").status() == if may { 200 } else { 409 }
      if may { @asked[at].state = :approved }
    }
    :withdraw(of) => {
      edit asked = @asked.last_where(each_asked => each_asked.of == of) else return
      may = asked.state is :waiting | :approved
      expect decide(asked.id, "withdraw").status() == if may { 200 } else { 409 }
      if may { asked.state = :ended }
    }
    :take_sample(of, bite) => {
      edit asked = @asked.last_where(each_asked => each_asked.of == of) else return
      may = asked.state == :approved and bite.mg <= asked.mg
      expect loan.lab.report_sample(asked.id, bite.mg).status() == if may { 200 } else { 409 }
      if may { asked = Asked { ..asked, state: :taken, taken_mg: bite.mg } }
    }
    :correct(of, bite) => {
      at = @asked.find_last_where(asked => asked.of == of) else return
      expect correct_sample(@asked[at].id, bite.mg).status() == 200
      @asked[at] = Asked { ..@asked[at], state: :taken, taken_mg: bite.mg }
      if @used() > 1000 {
        for edit asked in @asked {
          if asked.state == :approved { asked.state = :waiting }
        }
      }
    }
    :give_back(of, piece) => {
      _ = loan.lab.return_piece("SK {Int(of) + 1}a", piece.mg)
      @away[Int(of)].returned_mg += piece.mg
    }
    :report(of, kind) => {
      _ = loan.lab.report("SK {Int(of) + 1}", if kind == :scan { "micro-ct" } else { "dna" })
      @away[Int(of)].tests.push(kind)
    }
    :extend(of) => {
      _ = loan.extend(["SK {Int(of) + 1}"], "2027-06-01")
      @away[Int(of)].due_on = "2027-06-01"
    }
  }
}

fn compare(actions: [Action]) {
  with_server(() => {
    loan = Loan()
    var model = Model {}
    for action in actions {
      model.act(loan, action)
      expect loan.totals().remaining_mg == max(1000 - model.used(), 0)

      listed = curator().get("/lines")
      for at, of in Specimen.all {
        expect listed.int_at("items.{at}.unaccounted_mg") == model.missing(of)
        expect (listed.text_at("items.{at}.status") == "closed") == model.is_closed(of)
        expect listed.text_at("items.{at}.due_on") == model.away[at].due_on
      }
    }
  })
}

test "the server agrees with a plain model" (actions: Actions) {
  set_time_limit(5m)
  compare(actions)
}

// Generated histories are seldom long enough to close a line, so these start one step from that.
test "the server agrees with the model about a line that's about to close" (actions: Actions) {
  set_time_limit(5m)
  nearly: List<Action> = [
    :ask_and_approve(:first, :large),
    :take_sample(:first, :large),
    :report(:first, :scan),
    :give_back(:first, :most),
  ]
  compare(nearly + actions)
}
