// Logging in, and the accounts that staff make for shipping lines' agents.
import error
import json { Json }
import settings
import server/account
import server/http { Anyone, Created, NoLimit, Reply, Request, Response, SignedIn, Staff }
import server/members
import server/rules
import server/verbs { Verbs }
import ./paging { Page, Wanted }
import ./state { Agent, Code, database, staff_role }

pub fn add_routes(edit router: http.Router<Text>) {
  router.write("POST /logout", log_out)
  router.read("GET /agents", list_agents)
  router.write("DELETE /agents/:id", remove_agent)

  // These hash a password, so they get a longer time limit.
  router.with(members.slow, group => {
    group.write("POST /login", log_in)
    group.write("POST /password", change_password)
    group.write("POST /agents", add_agent)
  })
}

// Makes the staff account that ADMIN_NAME names, and removes the one that ADMIN_REMOVE does. In
// that order, a name that's in both ends up removed. server/members never makes it again.
pub fn update_staff() {
  members.add_admin_from_env("ADMIN_NAME", "ADMIN_PASSWORD", database, role: staff_role)

  name = settings.text("ADMIN_REMOVE") else return
  if database.members().by_name(name) is some(member) and member.role >= staff_role {
    database.change(rules.no_caller(), (_, tx) => {
      tx.allow_when_full()
      members.remove_account(edit tx, member.id, members.allowed_by_app(), database)
    })

    Log.line("ADMIN_REMOVE: removed the staff account {name}")
  } else {
    Log.line("ADMIN_REMOVE: removed nothing, since no staff account is named {name}")
  }
}

// server/members limits guessing itself.
fn log_in(_: Anyone<NoLimit>, request: Request) -> Response {
  members.log_in_by_name(request, database)
}

fn log_out(caller: SignedIn<Text>, request: Request) -> Response {
  members.log_out(request, caller, database)
}

data PasswordChange is Json { password: account.Password, new_password: account.Password }

fn change_password(caller: SignedIn<Text>, request: Request, change: PasswordChange) -> Response {
  members.new_password(
    request,
    caller,
    change.password,
    change.new_password,
    database,
    (_, member) => member.to_response(),
  )
}

data NewAgent is Json { name: Text, password: Text, line: Code }
data AgentView is Json { id: Text, name: Text, line: Text }

fn add_agent(staff: Staff<Text>, request: Request, new: NewAgent) -> Response {
  password = members.hash_password(new.password, database)
  database.write(request, staff, (state, tx) => {
    member = members.add_account(edit tx, new.name, password, database)
    state.agents.insert(member.id, Agent { name: member.name, line: new.line })
    Created(AgentView { id: member.id, name: member.name, line: new.line }).respond()
  })
}

fn list_agents(_: Staff<Text>, request: Request, wanted: Wanted) -> Page<AgentView> {
  database.read(request, state => {
    page = state.agents.all().page(wanted.from, wanted.limit, (id, agent) => {
      AgentView { id, name: agent.name, line: agent.line }
    })

    Page { items: page.items, next: page.next }
  })
}

// What the agent uploaded belongs to their line, and stays.
fn remove_agent(staff: Staff<Text>, request: Request, id: Str) -> Response {
  database.write(request, staff, (state, tx) => {
    _ = error.found(state.agents.get(id))
    state.agents.remove(id)
    members.remove_account(edit tx, id, members.as_staff(staff), database)
    http.empty(204)
  })
}
