import tasks
import server/scenarios { Reply, power_loss, set_disk_fault, start, wait }
import ./scenes { Call, agent, manifest, open_call, staff, with_server }

with scenarios

// Hatch 0 has the manifest's first container, and hatch 1 its second.
fn upload_hatch(call: Call, hatch: Int) -> Reply {
  call.upload("tally/{hatch}", "container,packages\nC{hatch + 1},{(hatch + 1) * 10}\n")
}

test "whatever fails, an acknowledged tally is kept and reconciled, and a retry counts once" {
  set_time_limit(5m)
  with_server(() => {
    call = open_call()
    _ = call.upload("manifest/1", manifest)
    replies = simulate(() => {
      sent = tasks.map_index(2, hatch => upload_hatch(call, hatch))
      wait(1s)  // The voyage is reconciled in this time.
      sent
    })

    report = call.report()
    for hatch, reply in replies {
      if reply.end is :status(201) {
        expect report.text_at("bills.0.containers.{hatch}.outcome") == "matched"
        expect call.gate.get("{call.path}/documents/tally/{hatch}").contains("C{hatch + 1}")
      }
    }

    for hatch in 0..2 { expect upload_hatch(call, hatch).status() is 200 | 201 }
    expect call.report().int_at("totals.matched") == 2
  })
}

test "a voyage that was waiting is reconciled after a power loss" {
  with_server(() => {
    call = open_call()
    _ = call.upload("manifest/1", manifest)
    expect call.agent.get("{call.path}/report").status() == 409
    power_loss()
    start([])
    expect call.report().int_at("totals.short") == 3
  })
}

test "a tally that arrives during a reconciliation isn't missed" {
  with_server(() => {
    call = open_call()
    _ = call.upload("manifest/1", manifest)

    // A slow disk lets a reconciliation begin while the tally is being saved.
    set_disk_fault(:slow(100ms))
    wait(50ms * each(0..8))
    expect upload_hatch(call, 0).status() == 201
    expect call.report().int_at("totals.short") == 2
  })
}

test "while tallies arrive, a voyage never shows an earlier report's totals" {
  with_server(() => {
    call = open_call()
    _ = call.upload("manifest/1", manifest)
    _ = call.report()
    set_disk_fault(:slow(20ms))
    gap = 100ms * each(1..8)
    (times, seen) = tasks.all(
      () => List.filled_by(3, hatch => {
        wait(gap)
        upload_hatch(call, hatch).text_at("uploaded_at")
      }),
      () => List.filled_by(200, _ => {
        wait(25ms)
        call.agent.get(call.path)
      }),
    )

    // Each tally matches one container, so the totals have to count all that had come by then.
    reconciled = seen.filter(reply => reply.contains("totals"))
    expect reconciled.size < seen.size and reconciled.last()?.int_at("totals.matched") == 3
    for reply in reconciled {
      expect reply.int_at("totals.matched")
        == times.count(time => time <= reply.text_at("changed_at"))
    }
  })
}

test "a voyage that's deleted leaves nothing behind" {
  with_server(() => {
    call = open_call()
    _ = call.upload("manifest/1", manifest)
    if each(false, true) { _ = call.report() }
    expect staff().delete(call.path).status() == 204
    wait(1s)
    for name in ["voyages", "documents", "contents", "pending", "reports"] {
      expect scenarios.stored_rows(name).is_empty()
    }
  })
}

test "on the real server, a line's voyage doesn't wait behind another line's backlog" {
  with_server(() => {
    (big, bo) = (open_call(), agent("bo", "MSCU"))

    // Each report then takes a while to save, so a backlog builds up.
    set_disk_fault(:slow(500ms))
    backlog = tasks.map_index(40, i => big.next("{i}"))
    small = Call(bo, big.gate)

    // After a restart, the turns are worked out from what was saved.
    if each(false, true) {
      power_loss()
      start([])
    }

    _ = small.report()
    waiting = backlog.count(call => call.agent.get("{call.path}/report").status() == 409)
    expect waiting >= 20
    for call in backlog { _ = call.report() }
  })
}
