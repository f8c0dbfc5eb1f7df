// Logging in, and the accounts that staff make for shipping lines' agents.
import error
import json { Json }
import server/account
import server/http { Anyone, Created, NoLimit, Reply, Request, Response, SignedIn, Staff }
import server/members
import server/verbs { Verbs }
import ./paging { Page, Wanted }
import ./state { Agent, Code, database }

pub fn add_routes(edit router: http.Router<Text>) {
  router.write("POST /logout", log_out)
  router.read("GET /agents", list_agents)
  router.write("DELETE /agents/:id", remove_agent)

  // These hash a password, so they get a longer time limit.
  router.with(members.slow, group => {
    group.write("POST /login", log_in)
    group.write("POST /password", change_password)
    group.write("POST /agents", add_agent)
  })
}

// server/members limits guessing itself.
fn log_in(_: Anyone<NoLimit>, request: Request) -> Response {
  members.log_in_by_name(request, database)
}

fn log_out(caller: SignedIn<Text>, request: Request) -> Response {
  members.log_out(request, caller, database)
}

data PasswordChange is Json { password: account.Password, new_password: account.Password }

fn change_password(caller: SignedIn<Text>, request: Request, change: PasswordChange) -> Response {
  members.new_password(
    request,
    caller,
    change.password,
    change.new_password,
    database,
    (_, member) => member.to_response(),
  )
}

data NewAgent is Json { name: Text, password: Text, line: Code }
data AgentView is Json { id: Text, name: Text, line: Text }

fn add_agent(staff: Staff<Text>, request: Request, new: NewAgent) -> Response {
  password = members.hash_password(new.password, database)
  database.write(request, staff, (state, tx) => {
    member = members.add_account(edit tx, new.name, password, database)
    state.agents.insert(member.id, Agent { name: member.name, line: new.line })
    Created(AgentView { id: member.id, name: member.name, line: new.line }).respond()
  })
}

fn list_agents(_: Staff<Text>, request: Request, wanted: Wanted) -> Page<AgentView> {
  database.read(request, state => {
    page = state.agents.all().page(wanted.from, wanted.limit, (id, agent) => {
      AgentView { id, name: agent.name, line: agent.line }
    })

    Page { items: page.items, next: page.next }
  })
}

// What the agent uploaded belongs to their line, and stays.
fn remove_agent(staff: Staff<Text>, request: Request, id: Str) -> Response {
  database.write(request, staff, (state, tx) => {
    _ = error.found(state.agents.get(id))
    state.agents.remove(id)
    members.remove_account(edit tx, id, members.as_staff(staff), database)
    http.empty(204)
  })
}
