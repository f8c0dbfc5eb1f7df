// Fills the built server until it refuses more, and checks that staff can make room after a
// restart.
import exec
import web
import ./built {
  add_agent, add_gate, await_report, is_accepted, log_in, post_voyage, put_file, sheet_of, start,
}

// One of the files that every voyage gets.
pub data File { kind: Text, text: Text, name: Text = "1" }

// The entries that README.md's advice on LINE_ENTRIES allows, over all lines.
pub fn advised(mebibytes: Int, bytes_per_entry: Int = 500) -> Int {
  (mebibytes << 20) / 2 / bytes_per_entry
}

// A sheet of 5,000 containers, whose numbers are as long as real ones.
pub fn usual(kind: Str) -> File {
  line_count = 5_000
  File {
    kind,
    text: sheet_of(
      "bill,container,packages",
      line_count,
      i => "MAEU{i.zero_pad(9)},MSKU{i.zero_pad(7)},9",
    ),
  }
}

// `complete` has the voyages that got all of their files, oldest first.
type Port { agents: List<web.Client>, gate: web.Client, opened: Int = 0, complete: List<Text> = [] }

// Opens the next line's voyage, and sends it the files. Returns false if a request gets 507.
fn Port.add_voyage(edit self, files: [File]) -> Bool {
  @opened += 1
  agent = @agents[@opened % @agents.size]
  id = post_voyage(agent, "{@opened}") else return false
  for File { kind, name, text } in files {
    by = if kind == "tally" { @gate } else { agent }
    if not is_accepted(put_file(by, id, kind, name, text)) { return false }
  }

  @complete.push(id)
  true
}

// Ten lines take turns to add voyages, and at least `at_least` of those have to fit.
pub fn check_full_server(label: Str, mebibytes: Int, files: [File], at_least: Int) {
  variables = [
    exec.Variable { name: "STET_MEMORY", value: "{mebibytes}M" },
    exec.Variable { name: "DATA", value: "{label} in {mebibytes}" },
  ]
  var server = start(variables), staff = log_in("port")
  var port = Port {
    agents: List.filled_by(10, line => add_agent(staff, "agent{line}", "L{line}")),
    gate: add_gate(staff),
  }

  for is_killed in [false, true] {
    while port.add_voyage(files) {}
    Console.print("{label}: {port.complete.size} voyages fit in {mebibytes} MiB")
    if port.complete.size < at_least { panic("fewer than {at_least} voyages fit") }

    _ = exec.stop(server, if is_killed { :kill } else { :term }, 30s)
    server = start(variables)
    staff = log_in("port")
    for at in [0, port.complete.size - 1] { _ = await_report(staff, port.complete[at]) }

    kept = port.complete.split_off(port.complete.size / 2)
    for id in replace(edit port.complete, kept) {
      _ = staff.request("/voyages/{id}", web.Request { method: "DELETE" })
    }

    if not port.add_voyage(files) { panic("deleting voyages made no room") }
  }

  if exec.stop(server, :term, 30s) is not :exited(0) { panic("the server didn't stop cleanly") }
}
