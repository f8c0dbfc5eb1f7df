import server/scenarios { TestClient, anonymous, checkpoint, kill, power_loss, start }
import ./scenes {
  agent, logged_in, open_call, post_agent, post_login, staff, tally_of_c1, with_server,
}

with scenarios

test "only staff add agents" {
  with_server(() => {
    ann = agent("ann", "MAEU")
    expect post_agent(ann, "bo", "MAEU").status() == 403
    expect post_agent(anonymous(), "bo", "MAEU").status() == 401
  })
}

test "an agent needs a name of their own and a line's code" {
  with_server(() => {
    _ = agent("ann", "MAEU")
    expect post_agent(staff(), "ann", "MSCU").status() == 409
    expect post_agent(staff(), "bo", each("", "maeu", "M U")).status() == 400
  })
}

test "an agent's account outlasts a crash" {
  with_server(() => {
    _ = agent("ann", "MAEU")
    kill()
    start([])
    expect logged_in("ann").post("/logout", "").status() == 204
  })
}

test "staff list agents a page at a time" {
  with_server(() => {
    _ = (agent("ann", "MAEU"), agent("bo", "MSCU"))
    first = staff().get("/agents?limit=1")
    second = staff().get("/agents?limit=1&from={first.text_at("next")}")
    lines = [first, second].map(page => page.text_at("items.0.line"))
    expect lines.sorted() == ["MAEU", "MSCU"] and second.json_at("next") == "null"
  })
}

test "an agent who is removed is logged out" {
  with_server(() => {
    id = post_agent(staff(), "ann", "MAEU").text_at("id")
    ann = logged_in("ann")
    expect ann.delete("/agents/{id}").status() == 403
    expect staff().delete("/agents/{id}").status() == 204
    expect ann.post("/logout", "").status() == 401
    expect staff().delete("/agents/{id}").status() == 404
  })
}

test "an agent can replace the password that staff gave them" {
  with_server(() => {
    change = `{"password":"ann password","new_password":"known only to me"}`
    expect agent("ann", "MAEU").post("/password", change).status() == 200
    expect anonymous().post("/login", `{"name":"ann","password":"ann password"}`).status() == 401
    expect anonymous().post("/login", `{"name":"ann","password":"known only to me"}`).status()
      == 200
  })
}

fn login_status(name: Str) -> Int { post_login(name).status() }

// An empty value stands for a variable that isn't set.
fn start_with(added: Str, removed: Str) {
  start(["ADMIN_NAME={added}", "ADMIN_PASSWORD={added} password", "ADMIN_REMOVE={removed}"])
}

test "a staff account can be replaced, and what it made keeps working" {
  with_server(() => {
    (port, call) = (staff(), open_call())
    start_with(added: "port2", removed: "ann")
    expect ["port", "port2", "ann"].map(login_status) == [200, 200, 200]

    for _ in 0..2 {
      start_with(added: "port2", removed: "port")
      expect ["port", "port2", "ann"].map(login_status) == [401, 200, 200]
      expect port.delete(call.path).status() == 401
    }

    expect call.upload("tally/h", tally_of_c1).status() == 201
    start_with(added: "port", removed: "")
    expect login_status("port") == 401
  })
}

test "ADMIN_REMOVE ignores case, and spaces at either end" {
  with_server(() => {
    start_with(added: "port2", removed: " PORT ")
    expect ["port", "port2"].map(login_status) == [401, 200]
  })
}

// Ann is an agent, and Port is staff from the first start on.
type Person = port | quay | pier | ann
data Start { added: Person?, removed: Person?, in_capitals: Bool, after_power_loss: Bool }
type Starts = List<Start> where 1 <= it.size <= 5

fn Start.name_of(self, person: Person?) -> Text {
  name = person?.name else ""
  if @in_capitals { name.upper_ascii() } else { name }
}

// Tries every route that takes a session.
fn can_do_nothing(client: TestClient, voyage: Str) -> Bool {
  file = "{voyage}/documents/manifest/1"
  [
    "POST /logout",
    "POST /password",
    "POST /agents",
    "GET /agents",
    "DELETE /agents/1",
    "POST /terminals/T1/keys",
    "GET /terminals/T1/keys",
    "DELETE /terminals/T1/keys/1",
    "POST /voyages",
    "GET /voyages",
    "GET {voyage}",
    "DELETE {voyage}",
    "GET {voyage}/documents",
    "GET {file}",
    "PUT {file}",
    "PUT {voyage}/documents/amendment/1",
    "PUT {voyage}/documents/correction/1",
    "PUT {voyage}/documents/tally/1",
    "DELETE {file}",
    "GET {voyage}/report",
    "GET {voyage}/discrepancies.csv",
    "GET {voyage}/corrections.csv",
  ].all(route => {
    (method, path) = route.cut(' ')
    client.call(method, path else "", "").status() == 401
  })
}

test "after any starts, just the staff who were never removed can do anything" (starts: Starts) {
  set_time_limit(5m)
  with_server(() => {
    call = open_call()
    var sessions = Map.of_pairs([(Person.port, staff())]), gone = Set<Person>()
    for count, each in starts {
      if each.after_power_loss { power_loss() }
      since = checkpoint()
      start([
        "ADMIN_NAME={each.name_of(each.added)}",
        "ADMIN_PASSWORD={each.added?.name else ""} password",
        "ADMIN_REMOVE={each.name_of(each.removed)}",
      ])

      is_staff = Person.all.map(person => {
        person is not :ann
          and not gone.has(person)
          and (sessions.has(person) or each.added == person)
      })

      if each.removed is some(person) {
        removes = is_staff[Int(person)]
        if removes { gone.add(person) }
        expect since.was_logged("ADMIN_REMOVE: removed the staff account") == removes
        expect since.was_logged("ADMIN_REMOVE: removed nothing") != removes
      }

      for person in Person.all {
        works = person is :ann or (is_staff[Int(person)] and not gone.has(person))
        expect login_status(person.name) == if works { 200 } else { 401 }
        if works and person is not :ann {
          _ = sessions.get_or_insert(person, logged_in(person.name))
        }

        if sessions.get(person) is some(session) {
          expect if works {
            session.get("/agents").status() == 200
          } else {
            can_do_nothing(session, call.path)
          }
        }
      }

      // Port made this agent and this key.
      expect call.upload("tally/{count}", "container,packages\nC{count},1\n").status() == 201
      expect call.agent.get(call.path).status() == 200
    }
  })
}

test "a staff account that was removed stays removed after a power loss" {
  with_server(() => {
    (port, call) = (staff(), open_call())
    start_with(added: "quay", removed: "port")
    power_loss()
    start_with(added: "port", removed: "")
    expect login_status("port") == 401 and can_do_nothing(port, call.path)
  })
}

test "the server starts again after its only account is removed, and a new one can be made" {
  with_server(() => {
    for _ in 0..2 {
      start_with(added: "port", removed: "port")
      expect login_status("port") == 401
    }

    start_with(added: "quay", removed: "port")
    expect login_status("quay") == 200
  })
}
