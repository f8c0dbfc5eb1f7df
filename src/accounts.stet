// Logging in, and the accounts that staff make for shipping lines' agents.
import json { Json }
import server/http { Anyone, Created, NoLimit, Reply, Request, Response, SignedIn, Staff }
import server/members
import server/verbs { Verbs }
import ./state { Agent, Code, database }

pub fn add_routes(edit router: http.Router<Text>) {
  router.write("POST /logout", log_out)

  // These hash a password, so they get a longer time limit.
  router.with(members.slow, group => {
    group.write("POST /login", log_in)
    group.write("POST /agents", add_agent)
  })
}

// server/members limits guessing itself.
fn log_in(_: Anyone<NoLimit>, request: Request) -> Response {
  members.log_in_by_name(request, database)
}

fn log_out(caller: SignedIn<Text>, request: Request) -> Response {
  members.log_out(request, caller, database)
}

data NewAgent is Json { name: Text, password: Text, line: Code }
data AgentView is Json { id: Text, name: Text, line: Text }

fn add_agent(staff: Staff<Text>, request: Request, new: NewAgent) -> Response {
  password = members.hash_password(new.password, database)
  database.write(request, staff, (state, tx) => {
    member = members.add_account(edit tx, new.name, password, database)
    state.agents.insert(member.id, Agent { name: member.name, line: new.line })
    Created(AgentView { id: member.id, name: member.name, line: new.line }).respond()
  })
}
