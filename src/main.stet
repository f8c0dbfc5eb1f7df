// A service that reconciles vessels' cargo manifests against terminals' tally sheets. NOTES.md
// lists the rules that must always hold, and README.md says what checks each of them.

import cores
import error
import json
import runtime
import settings
import system
import server/attachments
import server/auth
import server/config
import server/http
import server/members
import server/saved_state
import ./accounts
import ./documents
import ./line_limit
import ./privacy
import ./reconciling
import ./reports
import ./room { Room }
import ./state { database, staff_role }
import ./terminals
import ./voyages

fn add_routes(edit router: http.Router<Text>) {
  accounts.add_routes(edit router)
  terminals.add_routes(edit router)
  voyages.add_routes(edit router)
  documents.add_routes(edit router)
  reports.add_routes(edit router)
  router.background(() => reconciling.run())
  router.health("/healthz", () => true)
}

fn sign_in(request: http.SignInRequest) -> auth.SignIn<Text> {
  members.identify_caller(request, database.members())
}

// A sentence may quote the caller's own bill or container, so it's sent to them but isn't logged.
fn error_response(request: http.Request, failure: error.Error) -> http.Response {
  (sentence, values) = failure.sentence() else return http.coded_errors(request, failure)
  var message = copy sentence
  for (name, value) in values { message = message.replace("\{{name}}", value) }
  http.json(
    failure.status,
    json.object().put("error", failure.code).put("message", message).finish(),
  )
}

pub fn main() {
  serve(attachments.Options {}, Room(runtime.read(:memory_limit)))
}

// Tests pass smaller quotas of files, and less room.
pub fn serve(quotas: attachments.Options, room_for_voyages: Room) {
  system.private_file_modes()  // so that this machine's other users can't read what it saves
  host = settings.host("HOST") else "127.0.0.1"
  port = settings.port("PORT") else 8080
  entries_per_line = line_limit.from_settings()
  http_config = http.Config { max_body: 65_536, logged_params: ["id"], staff_role }

  // Check the settings first, since opening the data may upgrade it, and that can't be undone.
  http_config.validate(host)
  with settings.Given = settings.give(entries_per_line),
      settings.Given = settings.give(room_for_voyages),
      saved_state.Store = database.open(saved_state.Options { files: quotas }) {
    accounts.update_staff()
    room.measure()
    cores.each(config.core_count(port), _ => {
      http.serve(
        host,
        port,
        http_config,
        sign_in,
        error_response,
        add_routes,
        store: database.upkeep(),
      )
    })
  }
}
