// Helpers for the tests that run the real server on a simulated network, disk and clock.
import json
import server/attachments
import server/scenarios { Reply, TestClient, anonymous, as_user, becomes_true }
import ./main
import ./room { Room }

const admin: [Str] = ["ADMIN_NAME=port", "ADMIN_PASSWORD=port password"]

pub fn with_server(scene: fn()) { scenarios.run(main.main, settings: admin, scene) }

pub fn with_quotas(quotas: attachments.Options, scene: fn()) {
  scenarios.run(() => exit_code_with(quotas, Room(none)), settings: admin, scene)
}

// The voyages' footprints may come to this many bytes.
pub fn with_room(bytes: Int, scene: fn()) {
  scenarios.run(
    () => exit_code_with(attachments.Options {}, Room { bytes }),
    settings: admin,
    scene,
  )
}

fn exit_code_with(quotas: attachments.Options, room: Room) -> u8 {
  main.serve(quotas, room) catch _ { return 1 }
  0
}

pub fn post_login(name: Str) -> Reply {
  login = json.object().put("name", name).put("password", "{name} password")
  anonymous().post("/login", login.finish())
}

pub fn logged_in(name: Str) -> TestClient { as_user(name).with_login(post_login(name)) }

pub fn staff() -> TestClient { logged_in("port") }

pub fn post_agent(by: TestClient, name: Str, line: Str) -> Reply {
  agent = json.object().put("name", name).put("password", "{name} password").put("line", line)
  by.post("/agents", agent.finish())
}

// Returns a new agent of this shipping line, who is logged in.
pub fn agent(name: Str, line: Str) -> TestClient {
  expect post_agent(staff(), name, line).status() == 201
  logged_in(name)
}

pub fn post_key(terminal: Str) -> Reply {
  staff().post("/terminals/{terminal}/keys", `{"label":"gate","password":"port password"}`)
}

// Returns a terminal's system, with a new key. The client's name is the terminal's code.
pub fn terminal(code: Str) -> TestClient {
  as_user(code).with_header("authorization", "Bearer {post_key(code).text_at("key")}")
}

pub fn post_voyage(by: TestClient, number: Str, terminal_code: Str, vessel: Str = "Emma") -> Reply {
  voyage = json.object().put("vessel", vessel).put("number", number).put("terminal", terminal_code)
  by.post("/voyages", voyage.finish())
}

// A voyage, with a client for its line and one for its terminal.
pub type Call {
  pub readonly agent: TestClient,
  pub readonly gate: TestClient,
  pub readonly path: Text,
}

// Has the agent open a voyage at the terminal whose system is `gate`.
pub fn Call.new(agent: TestClient, gate: TestClient, number: Str = "701E") -> Call {
  Call.opened(agent, gate, post_voyage(agent, number, gate.name))
}

// The voyage that this reply from `post_voyage` is about.
pub fn Call.opened(agent: TestClient, gate: TestClient, reply: Reply) -> Call {
  Call { agent, gate, path: "/voyages/{reply.text_at("id")}" }
}

// Opens a voyage of the line MAEU at the terminal T1.
pub fn open_call() -> Call { Call(agent("ann", "MAEU"), terminal("T1")) }

// Opens another voyage of the same line, at the same terminal.
pub fn Call.next(self, number: Str) -> Call { Call(@agent, @gate, number) }

// Opens a voyage of another line at the same terminal, with a new agent.
pub fn Call.rival(self) -> Call { Call(agent("cy", "CMDU"), @gate) }

// Uploads a document such as "tally/1", as whoever may.
pub fn Call.upload(self, document: Str, text: Str) -> Reply {
  @author_of(document).put("{@path}/documents/{document}", text, :text)
}

pub fn Call.withdraw(self, document: Str) -> Reply {
  @author_of(document).delete("{@path}/documents/{document}")
}

// Waits for the voyage to be reconciled, and returns its report.
pub fn Call.report(self) -> Reply {
  expect becomes_true(1m, () => @agent.get("{@path}/report").status() == 200)
  @agent.get("{@path}/report")
}

// Returns the voyage as this client sees it, after checking that their list says the same.
pub fn Call.shown_to(self, client: TestClient) -> Reply {
  (single, listed) = (client.get(@path), client.get("/voyages"))
  expect single.status() == 200 and listed.status() == 200
  expect listed.body.contains(single.body)
  single
}

// The names of the voyage's files, in the order that they arrived.
pub fn Call.file_names(self) -> List<Text> {
  listed = @agent.get("{@path}/documents")
  List.filled_by(listed.int_at("items.size"), at => listed.text_at("items.{at}.name"))
}

pub fn is_refused(reply: Reply, status: Int, code: Str) -> Bool {
  reply.status() == status and reply.text_at("error") == code
}

// Whether the reply refuses a file that can't be read, and names this line of it.
pub fn blames_line(reply: Reply, line: Int) -> Bool {
  is_refused(reply, 400, "bad_file") and reply.text_at("message").starts_with("Line {line}:")
}

fn Call.author_of(self, document: Str) -> TestClient {
  if document.starts_with("tally") { @gate } else { @agent }
}

pub const manifest = "bill,container,packages\nA,C1,10\nA,C2,20\nB,C3,30\n"

// Against `manifest`, this matches C1, lacks C2, has too much in C3, and has C9 too.
pub const mixed_tally = "container,packages\nC1,10\nC3,31\nC9,5\n"

// This matches C1, and has no other container.
pub const tally_of_c1 = "container,packages\nC1,10\n"

// Returns a manifest in which each line has its own bill and container, numbered from `first`. It
// can be sent as a tally too.
pub fn sheet_of(lines: Int, first: Int = 1) -> Text {
  "bill,container,packages\n"
    + List.filled_by(lines, at => "B{first + at},C{first + at},1\n").join("")
}

// Returns an amendment that merges one bill into another.
pub fn merge(bill: Str, into: Str) -> Text {
  "\{\"steps\":[\{\"type\":\"merge\",\"bills\":[\"{bill}\"],\"into\":\"{into}\"}]}"
}

// Returns a correction that has these lines.
pub fn correction(lines: [Str]) -> Text {
  "action,container,bill,packages,new_container,reason\n{lines.join("\n")}\n"
}
