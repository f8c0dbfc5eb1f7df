// A scene has no memory limit, so these give the voyages a little room. The scripts in test/ show
// that the real limit is safe.
import tasks
import server/scenarios { checkpoint, power_loss, set_disk_fault, start, wait }
import ./scenes {
  Call, correction, is_refused, merge, open_call, post_voyage, sheet_of, staff, with_room,
}

with scenarios

// This holds a manifest of 1,500 lines, and little else.
const little = 800_000

// Opens voyages until there's no room for another.
fn fill_up(call: Call) {
  var number = 0
  while not is_refused(post_voyage(call.agent, "{number}", "T1"), 507, "memory") {
    number += 1
    expect number < 1_000
  }
}

test "a full server refuses all that would add to it, until staff delete a voyage" {
  set_time_limit(5m)
  with_room(little, () => {
    call = open_call()
    next = call.next("702W")
    expect call.upload("manifest/1", sheet_of(1_500)).status() == 201
    expect next.upload("manifest/1", sheet_of(1)).status() == 201
    fill_up(call)
    if each(false, true) {
      power_loss()
      start([])
    }

    files = [
      ("manifest/2", sheet_of(10, first: 2)),
      ("amendment/1", merge("B1", "M")),
      ("correction/1", correction(["recount,C1,,2,,x\n".repeat(20)])),
      ("tally/1", sheet_of(1)),
    ]
    for (path, text) in files { expect is_refused(next.upload(path, text), 507, "memory") }
    expect is_refused(post_voyage(call.agent, "703E", "T1"), 507, "memory")
    expect next.file_names() == ["1"] and next.report().int_at("totals.short") == 1

    // A file can still be sent again, and its own faults come first.
    expect call.upload("manifest/1", sheet_of(1_500)).status() == 200
    expect next.upload("manifest/2", sheet_of(10)).text_at("error") == "bill_exists"

    expect staff().delete(call.path).status() == 204
    for (path, text) in files { expect next.upload(path, text).status() == 201 }
    expect post_voyage(call.agent, "703E", "T1").status() == 201
  })
}

test "256 MiB holds 67 manifests of 5,000 lines, and a full server's refusal comes before a line's" {
  set_time_limit(5m)
  with_room(Room(256 << 20).bytes, () => {
    sheet = sheet_of(5_000)
    var call = open_call()
    for count in 0..67 {
      expect call.upload("manifest/m", sheet).status() == 201
      call = call.next("{count}W")
    }

    expect is_refused(call.upload("manifest/m", sheet), 507, "memory")
    fill_up(call)

    since = checkpoint()
    start(["LINE_ENTRIES=1"])
    expect since.was_logged("room: the voyages count as 160 MiB, and may come to 160 MiB")
    expect is_refused(call.upload("manifest/m", sheet), 507, "memory")
    expect is_refused(post_voyage(call.agent, "701E", "T1"), 409, "voyage_exists")
  })
}

test "a file can be withdrawn from a full server, which makes room" {
  set_time_limit(5m)
  with_room(little, () => {
    call = open_call()
    expect call.upload("manifest/1", sheet_of(1_500)).status() == 201
    fill_up(call)
    expect call.withdraw("manifest/1").status() == 204
    expect call.upload("manifest/2", sheet_of(1_400)).status() == 201
  })
}

test "of two manifests that arrive together, only one gets the last room" {
  set_time_limit(5m)
  with_room(little / 100, () => {
    first = open_call()
    calls = [first, first.rival()]
    statuses = simulate(
      only: [],
      () => tasks.map_index(2, i => calls[i].upload("manifest/1", sheet_of(5)).status()),
    )
    expect statuses.sorted() == [201, 507]
  })
}

test "whether a tally is refused doesn't depend on whether its containers are manifested" {
  with_room(little, () => {
    call = open_call()
    expect call.upload("manifest/1", sheet_of(1_500)).status() == 201
    first = each(1, 5_000)
    expect is_refused(call.upload("tally/1", sheet_of(500, first)), 507, "memory")
    expect call.upload("tally/1", sheet_of(100, first)).status() == 201
  })
}

test "measuring the voyages doesn't keep the server from starting on a full disk" {
  with_room(little, () => {
    call = open_call()
    expect call.upload("manifest/1", sheet_of(1_500)).status() == 201
    _ = call.report()
    set_disk_fault(:full)
    start([])
    expect call.report().int_at("totals.short") == 1_500

    set_disk_fault(:ok)
    wait(1m)
    expect is_refused(call.upload("manifest/2", sheet_of(1_000, first: 5_000)), 507, "memory")
  })
}

test "a line's entries are all counted, even if the server started on a full disk" {
  with_room(little, () => {
    call = open_call()
    next = call.next("702W")
    expect call.upload("manifest/1", sheet_of(3)).status() == 201
    expect next.upload("manifest/1", sheet_of(1)).status() == 201
    set_disk_fault(:full)
    start(["LINE_ENTRIES=5"])

    // The withdrawal measures one voyage, and leaves the other for the next upload.
    set_disk_fault(:ok)
    wait(1m)
    expect next.withdraw("manifest/1").status() == 204
    expect is_refused(next.upload("manifest/2", sheet_of(3)), 403, "over_quota")
    expect next.upload("manifest/2", sheet_of(2)).status() == 201
  })
}
