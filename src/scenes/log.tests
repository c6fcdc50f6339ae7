// Scenes of what the log says, and of its rate limits.
import tasks
import server/scenarios {
  Checkpoint, checkpoint, send_sigterm, set_disk_fault, start, stored_rows, wait,
}
import /src/samples { counters, exact, only_bytes, query_bytes, reading, report_bytes }
import ./steps { ask, bytes_by_epoch, drive_lines, flood, report, send, use_up_epochs, with_server }

with scenarios

// A flood of 150 lasts long enough to earn one line more than the first 100.
const lines_for_flood = 101

const far_behind = `warn: rejected a report reason="sequence_far_behind" serial="BEHIND"`

fn count_logged(since: Checkpoint, text: Str) -> Int {
  since.log_lines().count(line => line.contains(text))
}

// The log's field for this client's address, which a malformed datagram brings out.
fn from_field_of(client: Str) -> Text {
  since = checkpoint()
  _ = send(client, "?")
  "from=" + (since.log_lines()[0].cut_text("from=").1 else panic("the line has a sender"))
}

// The datagram comes too soon after the flood for any allowance to have earned another line.
fn send_after_far_behind_flood(datagram: List<u8>) {
  behind = report_bytes("BEHIND", exact(1, 1, 300))
  began = Clock.monotonic()

  // Each send takes a while, and a scene can't keep 1,000 sockets open.
  _ = tasks.map_index(500, i => {
    _ = tasks.sleep(40us * i)
    for _ in 0..2 { _ = send("flooder-{i}", behind, 0s) }
  })

  expect Clock.monotonic() - began < 90ms
  expect send("stranger", datagram).is_empty()
}

test "a new epoch is logged once, and ordinary reports aren't logged" {
  with_server(() => {
    report("b", [reading(1, 1, 1)])  // The store logs a line of its own at its first write.
    since = checkpoint()
    for sent in [reading(7, 1, 10), reading(7, 2, 20), reading(1, 3, 5)] {
      report("a", [sent, sent])
    }

    expect since.log_lines().size == 1
    expect since.was_logged(`opened an epoch serial="a" epoch=2 from="127.0.0.1:`)
  })
}

test "every new epoch is logged, even in a flood" {
  with_server(() => {
    since = checkpoint()
    for serial in ["a", "b"] {
      flood(List.filled_by(100, i => report_bytes(serial, reading(u32(200 - i), u64(i), 1))))
    }

    expect count_logged(since, "opened an epoch") == 2 * 99
  })
}

test "each line of a batch names its own report and sender" {
  with_server(max_drives: 2, () => {
    from = ["a", "b", "c"].map(client => from_field_of(client))
    expect Set.of(from).size == 3
    report("a", [reading(7, 1, 10)])

    // All that follows b's first report waits for the disk, and is handled as one batch.
    set_disk_fault(:slow(2s))
    since = checkpoint()
    report("b", [reading(7, 1, 10)])
    _ = send("stranger", query_bytes("a"))
    _ = send("stranger", report_bytes("a", reading(7, 2, 20)))
    report("b", [reading(1, 2, 5)])
    report("c", [reading(7, 1, 10)])
    report("a", [reading(1, 3, 5)])
    _ = ask("a")

    expect since.log_lines().filter(line => line.contains("from=")) == [
      `info: opened an epoch serial="b" epoch=2 ` + from[1],
      `warn: rejected a report reason="too_many_drives" serial="c" ` + from[2],
      `info: opened an epoch serial="a" epoch=2 ` + from[0],
    ]
  })
}

test "malformed datagrams are logged with the reason, but a flood of them is only counted" {
  with_server(() => {
    since = checkpoint()
    _ = tasks.map_index(150, i => send("stranger-{i}", "?"))
    expect since.log_lines().count(line => line.contains("rejected a datagram")) == 100
    expect since.was_logged(`rejected a datagram reason="wrong_size" from="127.0.0.1:`)

    wait(1s)
    _ = send("stranger", "?")
    expect since.was_logged("left_out=50")
  })
}

test "a flood of rejected reports is only counted, and leaves room for other warnings" {
  with_server(max_drives: 1, () => {
    use_up_epochs("worn", counters(1))

    (serial, reason) = each(("new", "too_many_drives"), ("worn", "too_many_epochs"))
    rejected = report_bytes(serial, reading(0, 101, 1))
    since = checkpoint()
    flood(List.filled(150, rejected))
    expect count_logged(since, "rejected a report reason=\"{reason}\"") == lines_for_flood

    _ = send("stranger", "?")
    expect since.was_logged("rejected a datagram")

    wait(1s)
    _ = send("stranger", rejected)
    expect since.log_lines().last() is some(line) and line.contains("left_out=")
  })
}

test "a flood of reports that can't be saved is only counted" {
  with_server(() => {
    report("a", [reading(7, 1, 10)])
    set_disk_fault(:full)
    since = checkpoint()
    flood(List.filled(150, report_bytes("a", reading(7, 2, 20))))
    expect count_logged(since, "couldn't save reports") == lines_for_flood
  })
}

test "a report whose sequence number is less than half of the highest is logged, and ignored" {
  with_server(() => {
    report("BEHIND", [exact(40, 900, 5000)])
    before = stored_rows()
    since = checkpoint()
    report("BEHIND", [exact(1, 1, 300), exact(1, 449, 300)])
    expect drive_lines(since) == [far_behind, far_behind]
    expect since.was_logged(far_behind + " " + from_field_of("BEHIND"))

    report("BEHIND", [exact(1, 450, 300), exact(1, 900, 300)])
    expect drive_lines(since).size == 2
    expect bytes_by_epoch("BEHIND") == [5000] and stored_rows() == before

    send_sigterm()
    start([])
    report("BEHIND", [exact(1, 449, 300)])
    expect drive_lines(since) == [far_behind, far_behind, far_behind]

    report("BEHIND", [exact(1, 901, 300)])
    expect bytes_by_epoch("BEHIND") == [5000, 300] and ask("BEHIND").lifetime.bytes_written == 5300
  })
}

test "a drive that a forged report has silenced is logged, with no need to write to the disk" {
  with_server(() => {
    report("BEHIND", [exact(40, 900, 5000), exact(40, u64.max_value(), 5000)])
    set_disk_fault(:full, optional: true)
    since = checkpoint()
    half: u64 = 1 << 63
    report("BEHIND", [exact(40, 901, 5100), exact(40, half - 1, 5200), exact(40, half, 5300)])
    expect drive_lines(since) == [far_behind, far_behind] and since.log_lines().size == 2
    expect bytes_by_epoch("BEHIND") == [5000]
  })
}

test "a flood of reports that are far behind is only counted, and leaves room for a rejection" {
  with_server(() => {
    report("BEHIND", [exact(40, 900, 5000)])
    use_up_epochs("FULL", only_bytes(5000))
    report("FULL", [exact(2, 103, 100)])

    since = checkpoint()
    rejected = exact(2, 105, 9000)
    send_after_far_behind_flood(report_bytes("FULL", rejected))
    expect count_logged(since, far_behind) == 100
    expect count_logged(since, `reason="too_many_epochs" serial="FULL"`) == 1

    wait(1s)
    report("BEHIND", [exact(1, 1, 300)])
    expect since.was_logged("left_out=900")
  })
}

test "a flood of reports that are far behind can't crowd out a failed save" {
  with_server(() => {
    report("BEHIND", [exact(40, 900, 5000)])
    set_disk_fault(:full)
    since = checkpoint()
    send_after_far_behind_flood(report_bytes("a", reading(7, 1, 10)))
    expect count_logged(since, far_behind) == 100
    expect count_logged(since, "couldn't save reports") == 1

    // They need no write, so they aren't counted as failed saves while the disk stays full.
    wait(1s)
    report("BEHIND", [exact(1, 1, 300)])
    expect count_logged(since, far_behind) == 101
    expect count_logged(since, "couldn't save reports") == 1
  })
}
