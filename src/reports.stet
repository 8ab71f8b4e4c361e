// Labs report their results, which are matched to the lines that promised them.
import error
import json { Json }
import sql { Row }
import time { Date }
import server/db { Page, Tx }
import server/http { Created }
import server/row
import server/row_ids { Id }
import server/verbs { Verbs }
import ./access { Curator, Member, Reports }
import ./calendar
import ./closing
import ./fields { Analysis, Label, Paging }
import ./labs
import ./lines
import ./search

pub fn add_routes(edit router: access.Router) {
  router.change("POST /reports", add_report)
  router.query("GET /reports", list_reports)
  router.change("PUT /reports/:id/line", assign)
  router.change("DELETE /reports/:id", reject)
}

data Report is Row {
  id: Id<Reports>,
  lab_id: Int,
  line_id: Int?,  // It's none until the report is matched.
  label: Text,
  analysis: Text,
  findings: Text,
  reported_on: Date,
}

Report is Json { writes_null = true }

type Findings = Text where not it.is_blank() and it.size <= 20_000, "must have 1 to 20,000 bytes"

data NewReport is Json {
  lab_id: Int?,
  dispatch_id: Int?,
  label: Label,
  analysis: Analysis,
  findings: Findings,
}

const max_reports_per_lab = 100_000

fn add_report(member: Member, edit tx: Tx, new: NewReport) -> Created<Report> {
  lab_id = labs.acting_for(member, edit tx, new.lab_id)
  made =
    row.required(tx.one<Int>("select count(*) from {member.reports()} where lab_id = {lab_id}"))
  if made >= max_reports_per_lab {
    fail error.conflict("The lab can't send more reports.", code: "too_many")
  }

  line_ids = search.match_labels(member, edit tx, lab_id, new.dispatch_id, [new.label], line => {
    line.paperwork.results_owed().has(new.analysis)
  })

  report = row.required(tx.execute_one<Report>("""
    insert into {member.reports()} (lab_id, line_id, label, analysis, findings, reported_on)
    values ({lab_id}, {line_ids[0]}, {new.label}, {new.analysis}, {new.findings}, {calendar.today()})
    returning *
    """))
  closing.settle(member, edit tx, report.line_id)
  Created(report)
}

// For a report that wasn't matched, or was matched wrongly.
fn assign(curator: Curator, edit tx: Tx, id: Int, choice: lines.Choice) -> Report {
  member = access.as_member(curator)
  report = error.found(tx.find<Report>(member.reports(), id))
  lines.find(member, edit tx, choice.line_id).check_lab(report.lab_id)
  assigned = Report { ..report, line_id: choice.line_id }
  tx.save(member.reports(), report, assigned)
  closing.settle(member, edit tx, report.line_id)
  closing.settle(member, edit tx, assigned.line_id)
  assigned
}

// For a report that's mistaken or isn't good enough. Its result is owed again.
fn reject(curator: Curator, edit tx: Tx, id: Int) {
  member = access.as_member(curator)
  report = error.found(tx.find<Report>(member.reports(), id))
  tx.delete(member.reports(), report)
  closing.settle(member, edit tx, report.line_id)
}

data Filter is http.Query { line_id: Int?, matched: Bool? }

fn list_reports(member: Member, edit tx: Tx, filter: Filter, paging: Paging) -> Page<Report> {
  var rows = member.reports()
  if filter.line_id is some(id) { rows = rows.where("line_id = {id}") }
  if filter.matched is some(wanted) { rows = rows.where("(line_id is not null) = {wanted}") }
  tx.page<Report>(rows, "id", paging.page())
}
