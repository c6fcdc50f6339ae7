// Scenes with a slow, full or failing disk, and with power failures.
import server/scenarios { checkpoint, power_loss, send_sigterm, set_disk_fault, start, wait }
import /src/samples { Answer, counters, query_bytes, read_reply, reading, total }
import ./steps { ask, ask_page, outline, report, send, with_server }

with scenarios

// Returns none if no reply came.
fn try_ask(serial: Str) -> Answer? {
  bytes = send("watcher", query_bytes(serial), 2s)
  if bytes.is_empty() { none } else { read_reply(serial, bytes) }
}

test "totals outlast a power failure, and old reports are still known to be old" {
  with_server(() => {
    report("a", [reading(7, 1, 10)])
    report("a", [reading(1, 2, 5)])
    before = ask("a")

    power_loss()
    start([])
    report("a", [reading(7, 1, 10)])
    report("a", [reading(1, 2, 5)])
    expect ask("a") == before and before.lifetime == total(15)
  })
}

test "reports that queue up behind a slow disk are merged in order, before a later query" {
  with_server(() => {
    set_disk_fault(:slow(2s))
    report("a", [reading(7, 1, 10), reading(7, 2, 20), reading(7, 3, 30), reading(1, 4, 5)])

    expect ask("a").epochs == [counters(30), counters(5)]
  })
}

test "a shutdown saves the reports that were waiting for the disk" {
  with_server(() => {
    set_disk_fault(:slow(1s))
    for serial in ["a", "b", "c"] { report(serial, [reading(7, 1, 10)]) }
    send_sigterm()

    set_disk_fault(:ok)
    start([])
    for serial in ["a", "b", "c"] { expect ask(serial).lifetime == total(10) }
  })
}

test "while the disk is full, queries are answered from what was saved" {
  with_server(() => {
    report("a", [reading(7, 1, 10)])
    set_disk_fault(:full)
    since = checkpoint()
    report("a", [reading(7, 2, 20)])
    expect ask("a").lifetime == total(10)
    expect since.was_logged("couldn't save reports")

    set_disk_fault(:ok)
    report("a", [reading(7, 2, 20)])
    expect ask("a").lifetime == total(20)
  })
}

// This runs many times, with a crash, a power loss or a disk fault at each write in turn.
test "whatever fails during a rebuild, a total that was seen stays, and resending counts once" {
  with_server(() => {
    report("a", [reading(7, 1, 10)])
    expect ask("a").lifetime == total(10)

    seen = simulate(() => {
      report("a", [reading(1, 2, 5)])
      try_ask("a")
    })

    after = ask("a")
    was_saved = after.epochs == [counters(10), counters(5)]
    was_dropped = after.epochs == [counters(10)]
    expect was_saved or (was_dropped and seen?.lifetime != total(15))
    expect ask_page(1).rows.map(row => row.lifetime) == [after.lifetime]

    report("a", [reading(1, 2, 5), reading(7, 1, 10)])
    expect ask("a").epochs == [counters(10), counters(5)]

    power_loss()
    start([])
    expect ask("a").epochs == [counters(10), counters(5)]
  })
}

test "a page waits for earlier reports, and shows only those that were saved" {
  with_server(() => {
    set_disk_fault(:slow(2s))
    report("a", [reading(7, 1, 10)])
    report("b", [reading(7, 1, 20)])
    saved = ask_page(1)
    expect outline(saved) == "b a"

    set_disk_fault(:full)
    report("a", [reading(7, 2, 30)])
    report("c", [reading(7, 1, 40)])
    expect ask_page(1) == saved
  })
}

test "a row agrees with a query after a write whose outcome is unknown" {
  with_server(() => {
    report("a", [reading(7, 1, 10)])
    set_disk_fault(each(:error, :slow(1h)))
    report("a", [reading(7, 2, 20)])
    wait(2m)
    set_disk_fault(:ok)
    wait(2h)
    expect ask_page(1).rows.map(row => row.lifetime) == [ask("a").lifetime]
  })
}
