// Sends a voyage's report as JSON, and its discrepancies and its record of corrections as sheets.
import csv
import error
import json { Json }
import server/http { Request, SignedIn }
import server/verbs { Verbs }
import ./access { Party }
import ./bills { Change }
import ./documents { DocumentView }
import ./matching { Finding, Findings, Outcome, Totals }
import ./spreadsheet { Cell }
import ./state { database, is_report_of, Report, State }

// The largest report has 300,000 containers and 100,000 corrections, in 150 MB of JSON.
const max_report_memory = 512 << 20

pub fn add_routes(edit router: http.Router<Text>) {
  router.with(http.Options { memory: max_report_memory }, group => {
    group.read("GET /voyages/:id/report", show_report)
  })

  router.read("GET /voyages/:id/discrepancies.csv", download_discrepancies)
  router.read("GET /voyages/:id/corrections.csv", download_record)
}

// The report and both sheets are sent to the same readers, and at the same times.
fn check_may_send(state: State, party: Party, id: Str) {
  access.check_may_read_report(state, party, id)
  if not state.reports.has(id) {
    fail error.with_retry_after(
      error.conflict("The voyage is being reconciled. Ask again shortly.", code: "reconciling"),
      1s,
    )
  }
}

fn current_report(state: State, party: Party, id: Str) -> Report {
  claim if succeeds and state.is_valid() { is_report_of(result.findings, state.contents_of(id)) }

  check_may_send(state, party, id)
  state.reports.get(id) else panic("the report was just found")
}

// A container, as the report shows it. One that's unmanifested has no bills and nothing declared.
data Row is Json, csv.Csv {
  container: Text,
  outcome: Outcome,
  final_bill: Text?,
  original_bill: Text?,
  packages_declared: Int?,
  packages_tallied: Int,
  times_tallied: Int,
}

fn row_of(container: Str, finding: Finding) -> Row {
  Row {
    container,
    outcome: finding.outcome(),
    final_bill: finding.listing?.bill,
    original_bill: finding.listing?.original,
    packages_declared: finding.listing?.packages,
    packages_tallied: finding.packages_tallied,
    times_tallied: finding.times_tallied,
  }
}

// Whether the row says just what was found of its container.
spec fn is_true_row(row: Row, findings: Findings) -> Bool {
  findings.get(row.container) is some(finding)
    and row.outcome == finding.outcome()
    and row.packages_tallied == finding.packages_tallied
    and row.times_tallied == finding.times_tallied
    and if finding.listing is some(listing) {
      row.final_bill == listing.bill
        and row.original_bill == listing.original
        and row.packages_declared == Int(listing.packages)
    } else {
      row.final_bill is none and row.original_bill is none and row.packages_declared is none
    }
}

spec fn times_shown(rows: [Row], container: Text) -> Int {
  rows.count(row => row.container == container)
}

// They're in order of bill and then container, with the unmanifested ones first.
fn sorted_rows(findings: Findings) -> List<Row> {
  claim every row in result { is_true_row(row, findings) }
  claim every container: Text {
    times_shown(result, container) == if findings.has(container) { 1 } else { 0 }
  }

  var rows = findings.map((container, finding) => row_of(container, finding))
  rows.sort_by(row => (row.final_bill else "", row.container[..]))
  rows
}

data BillView { bill: Text, containers: List<Row> }

data ReportView is Json {
  reconciled_at: Moment,
  totals: Totals,
  bills: List<BillView> = [],
  unmanifested: List<Row> = [],
  corrections: List<Change>,
  withdrawn: List<DocumentView>,
}

spec fn ReportView.rows(self) -> [Row] { @bills.flat_map(bill => bill.containers) + @unmanifested }

spec fn ReportView.times_shown(self, container: Text) -> Int {
  @bills.sum(bill => times_shown(bill.containers, container))
    + times_shown(@unmanifested, container)
}

fn view_of(
  report: Report,
  take corrections: List<Change>,
  take withdrawn: List<DocumentView>,
) -> ReportView {
  // Each container that was found is shown once, as it was found, and no other is.
  claim every row in result.rows() { is_true_row(row, report.findings) }
  claim every container: Text {
    result.times_shown(container) == if report.findings.has(container) { 1 } else { 0 }
  }

  // It's under its final bill, or is unmanifested if it has none.
  claim every bill in result.bills {
    every row in bill.containers { row.final_bill == bill.bill }
  }

  claim every row in result.unmanifested { row.final_bill is none }
  claim result.corrections == old corrections and result.withdrawn == old withdrawn
  claim matching.are_totals_of(result.totals, report.findings)

  totals = matching.totals_of(report.findings)
  var view = ReportView { reconciled_at: report.reconciled_at, totals, corrections, withdrawn }
  rows = sorted_rows(report.findings)
  spec all = rows
  for at, row in take rows {
    invariant every container: Text {
      view.times_shown(container) == times_shown(all[..at], container)
    }

    if row.final_bill is some(bill) {
      if view.bills.last()?.bill != bill { view.bills.push(BillView { bill, containers: [] }) }
      view.bills[view.bills.size - 1].containers.push(row)
    } else {
      view.unmanifested.push(row)
    }
  }

  view
}

fn discrepancies(findings: Findings) -> List<Row> {
  // Each container that didn't match is listed once, as it was found, and no other is.
  claim every row in result { is_true_row(row, findings) }
  claim every container: Text {
    differs = findings.get(container) is some(finding) and finding.outcome() is not :matched
    times_shown(result, container) == if differs { 1 } else { 0 }
  }

  var rows = sorted_rows(findings)
  rows.retain(row => row.outcome is not :matched)
  rows
}

fn show_report(caller: SignedIn<Text>, request: Request, id: Str) -> http.Response {
  party = access.party_now(caller)
  database.read(request, state => report_reply(state, party, id))
}

pub fn report_reply(state: State, party: Party, id: Str) -> http.Response {
  report = current_report(state, party, id)
  http.json_of(200, view_of(report, state.record(id), documents.withdrawn(state, id)))
}

fn download_discrepancies(caller: SignedIn<Text>, request: Request, id: Str) -> http.Response {
  party = access.party_now(caller)
  database.read(request, state => discrepancies_reply(state, party, id))
}

pub fn discrepancies_reply(state: State, party: Party, id: Str) -> http.Response {
  report = current_report(state, party, id)
  spreadsheet.download("discrepancies.csv", discrepancies(report.findings), discrepancy_cells)
}

fn discrepancy_cells(row: Row) -> [Cell; 7] {
  [
    :word(row.container),
    :word(row.outcome.name),
    :word(row.final_bill else ""),
    :word(row.original_bill else ""),
    :count(row.packages_declared),
    :count(row.packages_tallied),
    :count(row.times_tallied),
  ]
}

fn download_record(caller: SignedIn<Text>, request: Request, id: Str) -> http.Response {
  party = access.party_now(caller)
  database.read(request, state => record_reply(state, party, id))
}

pub fn record_reply(state: State, party: Party, id: Str) -> http.Response {
  check_may_send(state, party, id)
  spreadsheet.download("corrections.csv", state.record(id), change_cells)
}

fn change_cells(change: Change) -> [Cell; 9] {
  [
    :word(change.file),
    :word(change.action.name),
    :word(change.container),
    :word(change.new_container else ""),
    :word(change.bill),
    :word(change.original_bill),
    :count(change.packages_before),
    :count(change.packages_after),
    :word(change.reason),
  ]
}
