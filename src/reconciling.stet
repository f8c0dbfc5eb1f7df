// Keeps each voyage's report up to date, in the background.
import cores
import error
import server/rules
import ./state { database, Reconciled }
import ./turns { Job }

const workers = 2

pub fn run() { turns.run(workers, waiting_voyages, reconcile_voyage) }

fn waiting_voyages() -> List<Job> {
  database.state().pending.all().map(row => Job { line: row.value().line, voyage: row.key() })
}

fn reconcile_voyage(id: Str) {
  snapshot = database.state()
  if not snapshot.pending.has(id) { return }
  reconciled = cores.compute(() => Reconciled(snapshot, id))
    else fail error.unavailable("the reconciliation was interrupted")
  database.change(rules.no_caller(), (state, tx) => state.save_report(reconciled, tx.now))
}
