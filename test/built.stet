// Helpers for the scripts that run the built server. Each starts in an empty folder, with the
// program's path in PROGRAM and its address in URL.
import exec
import json { Json }
import settings
import tasks
import web

data Login is Json { name: Text, password: Text }
data Session is Json { token: Text }
data IssuedKey is Json { key: Text }
data Opened is Json { id: Text }

const password = "a long password"

// Starts the server, and waits until it says that it's ready.
pub fn start(variables: [exec.Variable] = []) -> exec.Child {
  program = settings.program("PROGRAM") else panic("PROGRAM isn't set")
  options = exec.Start {
    output: :pipe,
    error: :inherit,
    env: [
      exec.Variable { name: "ADMIN_NAME", value: "port" },
      exec.Variable { name: "ADMIN_PASSWORD", value: password },
    ] + variables,
    overrides: exec.any_environment(),
  }

  :started(server) = exec.start(program, options) else panic("the server didn't start")
  if Exec.stream(server, :output)?.next() is none { panic("the server didn't start") }
  server
}

fn client(token: Str? = none) -> web.Client {
  url = settings.url("URL") else panic("URL isn't set")
  var api = web.Client { site: web.site(url), timeout: 1m }
  if token is some(secret) { api.auth = web.bearer_from_secret(copy secret, url) }
  api
}

pub fn log_in(name: Str) -> web.Client {
  client(client().post_json<Session>("/login", json.encode(Login { name, password })).token)
}

pub fn add_agent(staff: web.Client, name: Str, line: Str) -> web.Client {
  new_agent = json.object().put("name", name).put("password", password).put("line", line)
  _ = staff.post("/agents", :json(new_agent.finish()))
  log_in(name)
}

// Returns the system of the terminal T1, with a new key.
pub fn add_gate(staff: web.Client) -> web.Client {
  new_key = json.object().put("label", "gate").put("password", password).finish()
  client(staff.post_json<IssuedKey>("/terminals/T1/keys", new_key).key)
}

// Opens a voyage at T1, and returns its id, or none if the server is full.
pub fn post_voyage(agent: web.Client, number: Str) -> Text? {
  voyage = json.object().put("vessel", "Emma").put("number", number).put("terminal", "T1")
  post = web.Request { method: "POST", body: :json(voyage.finish()) }
  :response(reply) = agent.send("/voyages", post) else panic("no reply")
  if is_accepted(reply.status) { json.decode<Opened>(reply.body).id } else { none }
}

// Returns the reply's status.
pub fn put_file(by: web.Client, id: Str, kind: Str, name: Str, text: Str) -> Int {
  put = web.Request { method: "PUT", body: :bytes("text/plain", text.bytes) }
  by.send("/voyages/{id}/documents/{kind}/{name}", put).status() else panic("no reply")
}

// Returns false if the server is full, and panics at any other refusal.
pub fn is_accepted(status: Int) -> Bool {
  if status is not 201 | 507 { panic("a request got {status}") }
  status == 201
}

// Returns the body of a reply that may be as large as the largest report.
pub fn download(by: web.Client, path: Url) -> List<u8> { by.request(path, large_get()).body }

fn large_get() -> web.Request { web.Request { max_body: 200 << 20 } }

// Waits for the voyage to be reconciled, and returns its report.
pub fn await_report(by: web.Client, id: Str) -> List<u8> {
  path: Url = "/voyages/{id}/report"
  await_reconciling(() => by.send(path, large_get()).status() != some(409))
  download(by, path)
}

pub fn await_reconciling<E>(is_done: fn() -> Bool fails E) {
  began = Clock.monotonic()
  while not is_done() {
    if Clock.monotonic() - began > 1m { panic("a voyage wasn't reconciled") }
    _ = tasks.sleep(100ms)
  }
}

// These are as long as such numbers may be.
pub fn container(number: Int) -> Text { "MSKU{number.zero_pad(16)}" }
pub fn bill(number: Int) -> Text { "MAEU{number.zero_pad(31)}" }

pub fn sheet_of(header: Str, lines: Int, line: fn(Int) -> Text) -> Text {
  "{header}\n{List.filled_by(lines, line).join("\n")}\n"
}

pub fn amendment_of(steps: [Text]) -> Text { `{"steps":[` + steps.join(",") + "]}" }

pub fn merge_step(from: Str, into: Str) -> Text {
  json.object().put("type", "merge").put("bills", [from]).put("into", into).finish()
}

pub const fix_header = "action,container,bill,packages,new_container,reason"
