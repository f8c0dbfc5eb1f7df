// The keys that staff issue to terminals' systems. Each terminal is a team in server/api_keys.
import json { Json }
import server/account
import server/api_keys
import server/http { Created, Reply, Request, Response, Staff }
import server/members
import server/verbs { Verbs }
import ./state { Code, database }

pub fn add_routes(edit router: http.Router<Text>) {
  router.with(members.slow, group => group.write("POST /terminals/:terminal/keys", issue_key))
  router.read("GET /terminals/:terminal/keys", list_keys)
  router.write("DELETE /terminals/:terminal/keys/:id", revoke_key)
}

// The password is the staff member's own, so that a stolen session can't make a lasting key.
data NewKey is Json { label: Text, password: account.Password }

// A terminal is known from its first key on.
fn issue_key(staff: Staff<Text>, request: Request, terminal: Code, new: NewKey) -> Response {
  api_keys.create(
    request,
    http.caller_of_staff(staff),
    new.password,
    new.label,
    database,
    password_grace: 0s,
    (state, tx, key) => {
      if not state.terminals.has(terminal) { state.terminals.insert(terminal, tx.now) }
      Created(key).respond()
    },
    rights: :team(terminal),
    prefix: "tally_",
  )
}

data Keys is Json { items: List<api_keys.Key> }

fn list_keys(_: Staff<Text>, terminal: Code) -> Keys {
  Keys { items: api_keys.list(database.members(), :team(terminal)) }
}

fn revoke_key(staff: Staff<Text>, request: Request, terminal: Code, id: Str) -> Response {
  database.write(request, staff, (_, tx) => {
    api_keys.revoke(edit tx, :team(terminal), id)
    http.empty(204)
  })
}
