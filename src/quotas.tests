// What a line or a terminal may hold, over all of its voyages.
import tasks
import server/scenarios { Reply, start }
import ./main
import ./scenes { merge, open_call, with_server }

with scenarios

fn restart_with_limit(entries: Int) { start(["LINE_ENTRIES={entries}"]) }

// Each line has its own bill and container, numbered from `first`. It can be sent as a tally too.
fn sheet_of(lines: Int, first: Int = 1) -> Text {
  "bill,container,packages\n"
    + List.filled_by(lines, at => "B{first + at},C{first + at},1\n").join("")
}

fn is_over_quota(reply: Reply) -> Bool {
  reply.status() == 403 and reply.text_at("error") == "over_quota"
}

test "a line's entries are limited over all of its voyages" {
  with_server(() => {
    restart_with_limit(5)
    first = open_call()
    second = first.next("702W")
    expect first.upload("manifest/three", sheet_of(3)).status() == 201
    expect second.upload("manifest/two", sheet_of(2)).status() == 201
    one = sheet_of(1, first: 4)
    expect is_over_quota(first.upload("manifest/one", one))
    restart_with_limit(5)
    expect is_over_quota(first.upload("manifest/one", one))
    expect first.upload("manifest/three", sheet_of(3)).status() == 200
    expect first.upload("tally/six", sheet_of(6)).status() == 201
    expect first.rival().upload("manifest/five", sheet_of(5)).status() == 201
    expect second.withdraw("manifest/two").status() == 204
    expect first.upload("manifest/one", one).status() == 201

    // The line now holds four entries, and a merge has two. Any other refusal comes first.
    expect is_over_quota(first.upload("amendment/1", merge("B1", "M")))
    unknown = first.upload("amendment/1", merge("X", "M"))
    expect unknown.status() == 409 and unknown.text_at("error") == "unknown_bill"

    // A line that's past the limit keeps what it has.
    reports = [first.report().body, second.report().body]
    restart_with_limit(2)
    expect [first.report().body, second.report().body] == reports
    expect first.upload("manifest/three", sheet_of(3)).status() == 200
    expect first.withdraw("manifest/one").status() == 204
  })
}

test "of two manifests that arrive together, only one gets a line's last entries" {
  with_server(() => {
    restart_with_limit(5)
    first = open_call()
    calls = [first, first.next("702W")]
    statuses = simulate(
      only: [],
      () => tasks.map_index(2, i => calls[i].upload("manifest/1", sheet_of(3)).status()),
    )
    expect statuses.sorted() == [201, 403]
  })
}

test "the server doesn't start unless LINE_ENTRIES is a positive whole number" {
  value = each("0", "-1", "1.5", "many", "5k", "")
  scenarios.run(main.main, autostart: false, () => {
    ended = scenarios.run_command("LINE_ENTRIES={value}")
    expect ended.exit_code == 2 and ended.stderr.contains("LINE_ENTRIES")
  })
}
