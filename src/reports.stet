// Sends a voyage's report as JSON, and its discrepancies as a sheet.
import csv
import error
import json { Json }
import server/http { Request, SignedIn }
import server/sheets
import server/verbs { Verbs }
import ./access { Party }
import ./matching { Finding, Findings, Outcome }
import ./state { database, Report, State }

pub fn add_routes(edit router: http.Router<Text>) {
  router.read("GET /voyages/:id/report", show_report)
  router.read("GET /voyages/:id/discrepancies.csv", download_discrepancies)
}

fn current_report(state: State, party: Party, id: Str) -> Report {
  access.check_may_read(state, party, id, :manifest)
  state.reports.get(id) else fail error.with_retry_after(
    error.conflict("The voyage is being reconciled. Ask again shortly.", code: "reconciling"),
    1s,
  )
}

// A container, as the report shows it. One that's unmanifested has no bills and nothing declared.
data Row is Json, csv.Csv {
  container: Text,
  outcome: Outcome,
  final_bill: Text?,
  original_bill: Text?,
  packages_declared: Int?,
  packages_tallied: Int,
  times_tallied: Int,
}

fn row_of(container: Str, finding: Finding) -> Row {
  Row {
    container,
    outcome: finding.outcome(),
    final_bill: finding.listing?.bill,
    original_bill: finding.listing?.original,
    packages_declared: finding.listing?.packages,
    packages_tallied: finding.packages_tallied,
    times_tallied: finding.times_tallied,
  }
}

// They're in order of bill and then container, with the unmanifested ones first.
fn sorted_rows(findings: Findings) -> List<Row> {
  var rows = findings.map((container, finding) => row_of(container, finding))
  rows.sort_by(row => (row.final_bill else "", row.container[..]))
  rows
}

data BillView { bill: Text, containers: List<Row> }

data ReportView is Json {
  reconciled_at: Moment,
  totals: Map<Text, Int>,  // The number of containers with each outcome.
  bills: List<BillView> = [],
  unmanifested: List<Row> = [],
}

fn view_of(report: Report) -> ReportView {
  totals = Map.of(Outcome.all, outcome => ("{outcome}", 0))
  var view = ReportView { reconciled_at: report.reconciled_at, totals }
  for row in take sorted_rows(report.findings) {
    view.totals.increment(row.outcome.name)
    if row.final_bill is some(bill) {
      if view.bills.last()?.bill != bill { view.bills.push(BillView { bill, containers: [] }) }
      view.bills[view.bills.size - 1].containers.push(row)
    } else {
      view.unmanifested.push(row)
    }
  }

  view
}

fn show_report(caller: SignedIn<Text>, request: Request, id: Str) -> http.Response {
  party = access.party_now(caller)
  database.read(request, state => http.json_of(200, view_of(current_report(state, party, id))))
}

fn download_discrepancies(caller: SignedIn<Text>, request: Request, id: Str) -> http.Response {
  party = access.party_now(caller)
  database.read(request, state => {
    var sheet = csv.Writer.for_people(',')
    sheet.write_header<Row>()
    for row in sorted_rows(current_report(state, party, id).findings) {
      if row.outcome is :matched { continue }
      sheet.write_record(row) catch _ { panic("a row has only text and whole numbers") }
    }

    sheets.download("discrepancies.csv", sheet)
  })
}
