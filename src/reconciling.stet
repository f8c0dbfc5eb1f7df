// Keeps each voyage's report up to date, in the background.
import cores
import error
import server/rules
import ./state { database, Report }
import ./turns { Job }

const workers = 2

pub fn run() { turns.run(workers, waiting_voyages, reconcile_voyage) }

fn waiting_voyages() -> List<Job> {
  database.state().pending.all().map(row => Job { line: row.value().line, voyage: row.key() })
}

fn reconcile_voyage(id: Str) {
  snapshot = database.state()
  pending = snapshot.pending.get(id) else return
  findings = cores.compute(() => {
    Frozen.of(snapshot.findings(id) catch _ { panic("only bills that can be followed are saved") })
  }) else fail error.unavailable("the reconciliation was interrupted")

  database.change(rules.no_caller(), (state, tx) => {
    state.save_report(id, pending.revision, Report { reconciled_at: tx.now, findings })
  })
}
