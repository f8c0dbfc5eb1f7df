// Helpers for the tests that run the real server on a simulated network, disk and clock.
import json
import server/attachments
import server/scenarios { Reply, TestClient, anonymous, as_user, becomes_true }
import ./main
import ./room { Room }

const admin: [Str] = ["ADMIN_NAME=port", "ADMIN_PASSWORD=port password"]

pub fn with_server(scene: fn()) { scenarios.run(main.main, settings: admin, scene) }

pub fn with_quotas(quotas: attachments.Options, scene: fn()) {
  scenarios.run(() => exit_code_with(quotas, Room(none)), settings: admin, scene)
}

// The voyages' footprints may come to this many bytes.
pub fn with_room(bytes: Int, scene: fn()) {
  scenarios.run(
    () => exit_code_with(attachments.Options {}, Room { bytes }),
    settings: admin,
    scene,
  )
}

fn exit_code_with(quotas: attachments.Options, room: Room) -> u8 {
  main.serve(quotas, room) catch _ { return 1 }
  0
}

pub fn logged_in(name: Str) -> TestClient {
  login = json.object().put("name", name).put("password", "{name} password").finish()
  as_user(name).with_login(anonymous().post("/login", login))
}

pub fn staff() -> TestClient { logged_in("port") }

pub fn post_agent(by: TestClient, name: Str, line: Str) -> Reply {
  agent = json.object().put("name", name).put("password", "{name} password").put("line", line)
  by.post("/agents", agent.finish())
}

// Returns a new agent of this shipping line, who is logged in.
pub fn agent(name: Str, line: Str) -> TestClient {
  expect post_agent(staff(), name, line).status() == 201
  logged_in(name)
}

pub fn post_key(terminal: Str) -> Reply {
  staff().post("/terminals/{terminal}/keys", `{"label":"gate","password":"port password"}`)
}

// Returns a terminal's system, with a new key.
pub fn terminal(code: Str) -> TestClient {
  as_user(code).with_header("authorization", "Bearer {post_key(code).text_at("key")}")
}

pub fn post_voyage(by: TestClient, number: Str, terminal_code: Str) -> Reply {
  voyage = json.object().put("vessel", "Emma").put("number", number).put("terminal", terminal_code)
  by.post("/voyages", voyage.finish())
}

// A voyage of the line MAEU at the terminal T1, with a client for each of them.
pub data Call { agent: TestClient, gate: TestClient, path: Text }

pub fn open_call() -> Call {
  (ann, gate) = (agent("ann", "MAEU"), terminal("T1"))
  Call { agent: ann, gate, path: "/voyages/{post_voyage(ann, "701E", "T1").text_at("id")}" }
}

// Opens another voyage of the same line, at T1.
pub fn Call.next(self, number: Str) -> Call {
  Call { ..self, path: "/voyages/{post_voyage(@agent, number, "T1").text_at("id")}" }
}

// Opens a voyage of another line at T1, with a new agent.
pub fn Call.rival(self) -> Call { Call { ..self, agent: agent("cy", "CMDU") }.next("701E") }

// Uploads a document such as "tally/1", as whoever may.
pub fn Call.upload(self, document: Str, text: Str) -> Reply {
  @author_of(document).put("{@path}/documents/{document}", text, :text)
}

pub fn Call.withdraw(self, document: Str) -> Reply {
  @author_of(document).delete("{@path}/documents/{document}")
}

// Waits for the voyage to be reconciled, and returns its report.
pub fn Call.report(self) -> Reply {
  expect becomes_true(1m, () => @agent.get("{@path}/report").status() == 200)
  @agent.get("{@path}/report")
}

// Returns the voyage as this client sees it, after checking that their list says the same.
pub fn Call.shown_to(self, client: TestClient) -> Reply {
  (single, listed) = (client.get(@path), client.get("/voyages"))
  expect single.status() == 200 and listed.status() == 200
  expect listed.body.contains(single.body)
  single
}

// The names of the voyage's files, in the order that they arrived.
pub fn Call.file_names(self) -> List<Text> {
  listed = @agent.get("{@path}/documents")
  List.filled_by(listed.int_at("items.size"), at => listed.text_at("items.{at}.name"))
}

// Whether the reply refuses a file that can't be read, and names this line of it.
pub fn blames_line(reply: Reply, line: Int) -> Bool {
  reply.status() == 400
    and reply.text_at("error") == "bad_file"
    and reply.text_at("message").starts_with("Line {line}:")
}

fn Call.author_of(self, document: Str) -> TestClient {
  if document.starts_with("tally") { @gate } else { @agent }
}

pub const manifest = "bill,container,packages\nA,C1,10\nA,C2,20\nB,C3,30\n"

// Returns an amendment that merges one bill into another.
pub fn merge(bill: Str, into: Str) -> Text {
  "\{\"steps\":[\{\"type\":\"merge\",\"bills\":[\"{bill}\"],\"into\":\"{into}\"}]}"
}

// Returns a correction that has these lines.
pub fn correction(lines: [Str]) -> Text {
  "action,container,bill,packages,new_container,reason\n{lines.join("\n")}\n"
}
