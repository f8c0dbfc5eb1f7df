// Proves that a request about a voyage tells its caller nothing that's hidden from them, even by
// how it's refused. Nothing calls this code.
import error
import server/attachments
import server/http { Response }
import ./access { Party }
import ./documents
import ./formats { Kind }
import ./reports
import ./state { State }
import ./voyages

// Each route that names a voyage, other than those for staff. Add a case for each new one.
pub type Question =
  | voyage
  | documents
  | file(Kind, Text)
  | report
  | discrepancies
  | record
  | write(Kind)

type Answer = sent(Response) | sent_file(attachments.File) | allowed | refused(error.Error)

fn answer(state: State, party: Party, id: Str, question: Question) -> Answer {
  {
    match question {
      :voyage => :sent(voyages.voyage_reply(state, party, id))
      :documents => :sent(documents.list_reply(state, party, id))
      :file(kind, name) => :sent_file(documents.file_to_send(state, party, id, kind, name))
      :report => :sent(reports.report_reply(state, party, id))
      :discrepancies => :sent(reports.discrepancies_reply(state, party, id))
      :record => :sent(reports.record_reply(state, party, id))
      :write(kind) => {
        access.check_may_write(state, party, id, kind)
        :allowed
      }
    }
  } catch refusal {
    :refused(refusal)
  }
}

// This doesn't use src/access.stet, or a mistake there would change the rule along with the code.
fn is_outsider(state: State, party: Party, id: Str) -> Bool {
  voyage = state.voyages.get(id) else return true
  match party {
    :staff => false
    :line(line) => line != voyage.line
    :terminal(terminal) => terminal != voyage.terminal
  }
}

// Another line or terminal gets the same answer whatever is stored, even if the voyage isn't.
pub fn outsider_learns_nothing(
  one: State,
  other: State,
  party: Party,
  id: Str,
  question: Question,
) -> ProofOnly<Bool> fails nothing {
  claim result

  if not is_outsider(one, party, id) or not is_outsider(other, party, id) {
    return proof_only(true)
  }

  (first, second) = (answer(one, party, id, question), answer(other, party, id, question))
  proof_only(identical(first, second))
}

// A voyage's own terminal gets the same answer about its paperwork and its report, whatever they
// are, and whether or not they exist.
pub fn terminal_learns_no_paperwork(
  one: State,
  other: State,
  terminal: Str,
  id: Str,
  question: Question,
) -> ProofOnly<Bool> fails nothing {
  claim result

  if one.voyages.get(id) != other.voyages.get(id) or question is :documents | :file(:tally, _) {
    return proof_only(true)
  }

  // The voyage shows when the terminal's own tallies last changed.
  if question is :voyage and one.last_change(id, :tally) != other.last_change(id, :tally) {
    return proof_only(true)
  }

  party = Party.terminal(terminal)
  (first, second) = (answer(one, party, id, question), answer(other, party, id, question))
  proof_only(identical(first, second))
}
