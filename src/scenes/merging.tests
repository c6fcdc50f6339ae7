// Scenes of how reports are merged, and what a query then shows.
import tasks
import server/scenarios { checkpoint, power_loss, send_sigterm, start, stored_rows }
import /src/drives { Counters, Lifetime, Reading }
import /src/samples {
  Answer, counters, exact, morning, only_bytes, query_bytes, read_reply, reading, report_bytes,
  total, with_byte,
}
import ./steps {
  ask, bytes_by_epoch, drive_lines, list, listed, report, send, server_options, use_up_epochs,
  with_server,
}

with scenarios

test "a query gets a drive's totals, for each epoch and for its lifetime" {
  with_server(() => {
    for sent in [reading(7, 1, 10), reading(8, 3, 30), reading(7, 2, 20), reading(1, 4, 5)] {
      report("a", [sent, sent])
    }

    report("b", [reading(9, 9, 9)])
    epochs: List<Counters> = [counters(30), counters(5)]
    expect ask("a") == Answer { id: 0, skip: 0, epoch_count: 2, lifetime: total(35), epochs }
    expect ask("b").epochs == [counters(9)]
  })
}

test "a drive that has never reported has no epochs, and asking doesn't add it" {
  with_server(() => {
    expect ask("a") == Answer { id: 0, skip: 0, epoch_count: 0, lifetime: total(0), epochs: [] }
    expect stored_rows("drives").is_empty()
  })
}

test "a malformed datagram changes nothing and gets no reply" {
  with_server(() => {
    report("a", [reading(7, 1, 10)])
    before = stored_rows()
    newer = report_bytes("a", reading(7, 2, 20))
    malformed: List<List<u8>> = [
      [0],
      newer[..61],
      newer + [0],
      newer + List.filled(60_000, 0),
      with_byte(newer, 0, 'x'),
      with_byte(newer, 4, 2),
      with_byte(newer, 5, 3),
      with_byte(newer, 25, 'x'),
      query_bytes("a", size: 81),
      with_byte(query_bytes("a"), 1199, 1),
      with_byte(query_bytes("a", size: 60_000), 59_999, 1),
      send("operator", query_bytes("a")),
    ]
    for bytes in malformed { expect send("stranger", bytes, 5s).is_empty() }

    expect stored_rows() == before
    expect ask("a").epochs == [counters(10)]
  })
}

test "a full table turns new drives away, and goes on following those that it has" {
  with_server(max_drives: 2, () => {
    since = checkpoint()
    for serial in ["a", "b", "c"] { report(serial, [reading(7, 1, 10)]) }
    expect since.was_logged(`rejected a report reason="too_many_drives" serial="c"`)

    report("a", [reading(7, 2, 20)])
    report("b", [reading(1, 2, 5)])
    expect ask("a").epochs == [counters(20)]
    expect ask("b").epochs == [counters(10), counters(5)]
    expect ask("c").epoch_count == 0
  })
}

test "a lower --max-drives drops no drive, and a higher one lets more in" {
  with_server(max_drives: 3, () => {
    for serial in ["A", "B", "C"] { report(serial, [exact(1, 1, 100)], at: morning) }

    send_sigterm()
    start(server_options(max_drives: 1))
    since = checkpoint()
    report("C", [exact(1, 2, 200)], at: morning)
    report("D", [exact(1, 1, 300)], at: morning)
    expect drive_lines(since) == [`warn: rejected a report reason="too_many_drives" serial="D"`]
    expect list("") == listed([
      "C 1 200 0 0 2 ok 2027-01-07T07:00:00Z",
      "A 1 100 0 0 1 ok 2027-01-07T07:00:00Z",
      "B 1 100 0 0 1 ok 2027-01-07T07:00:00Z",
    ])

    send_sigterm()
    start(server_options(max_drives: 4))
    report("D", [exact(1, 1, 300)], at: morning)
    report("E", [exact(1, 1, 400)], at: morning)
    expect list("--top 2")
      == listed(["D 1 300 0 0 1 ok 2027-01-07T07:00:00Z", "C 1 200 0 0 2 ok 2027-01-07T07:00:00Z"])
  })
}

test "of two reports with sequence number 0, the first stands, though it's all zeros" {
  with_server(() => {
    report("Z", [exact(0, 0, 0), exact(0, 0, 500)], at: morning)
    expect list("") == listed(["Z 1 0 0 0 0 ok 2027-01-07T07:00:00Z"])
    expect list("--at-least 1") == listed([])

    report("Z", [exact(0, 1, 7)], at: morning)
    expect list("") == listed(["Z 1 7 0 0 1 ok 2027-01-07T07:00:00Z"])
  })
}

test "each drive that reports gets one saved row" {
  with_server(() => {
    report("a", [reading(1, 1, 10)])
    report("b", [reading(1, 1, 10)])
    report("a", [reading(1, 2, 20)])
    expect stored_rows("drives").size == 2
  })
}

test "drives that report and ask at the same time each get their own totals" {
  with_server(() => {
    simulate(only: [], () => {
      _ = tasks.map_index(4, i => {
        serial = "SN-{i}"
        report(serial, [reading(7, 1, u64(10 * i))])
        report(serial, [reading(1, 2, u64(i))])
        answer = read_reply(serial, send(serial, query_bytes(serial, id: u32(i)), 10s))
        expect answer.id == u32(i) and answer.epochs == [counters(u64(10 * i)), counters(u64(i))]
      })
    })
  })
}

test "a small slip in a drive's counters opens no epoch" {
  with_server(() => {
    worn = Counters { bytes_written: 5000, erase_cycles: 12, reallocated_blocks: 3 }
    report("SLIP", [Reading { sequence: 1, power_ons: 40, counters: worn }])
    since = checkpoint()
    report("SLIP", [exact(40, 2, 4999)])
    expect ask("SLIP").epochs == [worn]

    more_worn = Counters { bytes_written: 5100, erase_cycles: 13, reallocated_blocks: 3 }
    report("SLIP", [Reading { sequence: 3, power_ons: 40, counters: more_worn }])
    expect ask("SLIP").epochs == [more_worn]
    expect since.log_lines().is_empty()
  })
}

test "a rebuild is found whether its first report comes in order, late or never" {
  with_server(() => {
    since = checkpoint()
    report("IN-ORDER", [exact(1, 1, 5000), exact(1, 2, 10), exact(2, 3, 30)])
    report("SWAPPED", [exact(1, 1, 5000), exact(2, 3, 30), exact(1, 2, 10)])
    report("LOST", [exact(1, 1, 5000), exact(2, 3, 30)])

    serials = ["IN-ORDER", "SWAPPED", "LOST"]
    for serial in serials {
      expect bytes_by_epoch(serial) == [5000, 30] and ask(serial).lifetime.bytes_written == 5030
    }

    expect drive_lines(since)
      == serials.map(serial => "info: opened an epoch serial=\"{serial}\" epoch=2")
  })
}

test "a power-on count that fell shows a rebuild, even with more bytes written" {
  with_server(() => {
    report("COUNT", [exact(40, 1, 5000), exact(39, 2, 6000)])
    expect bytes_by_epoch("COUNT") == [5000, 6000] and ask("COUNT").lifetime.bytes_written == 11_000
  })
}

test "a power-on count that wraps around has fallen" {
  with_server(() => {
    rebuilt = exact(0, 2, 1100, 5, 2)
    report("W", [exact(u32.max_value(), 1, 1000, 4, 2), rebuilt], at: morning)
    expect list("") == listed(["W 2 2100 9 4 2 ok 2027-01-07T07:00:00Z"])

    reply = send("operator", query_bytes("W", skip: 1, size: 106))
    lifetime = Lifetime { bytes_written: 2100, erase_cycles: 9, reallocated_blocks: 4 }
    expect reply.size == 106
    expect read_reply("W", reply)
      == Answer { id: 0, skip: 1, epoch_count: 2, lifetime, epochs: [rebuilt.counters] }
  })
}

test "bytes written show a rebuild once they're below half of the open epoch's" {
  with_server(() => {
    report("ODD", [exact(7, 1, 5001), exact(7, 2, 2501)])
    expect bytes_by_epoch("ODD") == [5001]
    report("ODD", [exact(7, 3, 2500)])
    expect bytes_by_epoch("ODD") == [5001, 2500]

    report("EVEN", [exact(7, 1, 5000), exact(8, 2, 2500)])
    expect bytes_by_epoch("EVEN") == [5000]

    report("IDLE", [exact(1, 1, 0), exact(1, 2, 0)])
    expect bytes_by_epoch("IDLE") == [0]
  })
}

test "half of the most bytes that a report can give is worked out exactly" {
  with_server(() => {
    most = u64.max_value()
    half: u64 = 1 << 63
    report("HUGE", [exact(1, 1, most), exact(1, 2, half)])
    expect bytes_by_epoch("HUGE") == [most]

    report("HUGE", [exact(1, 3, half - 1)])
    expect bytes_by_epoch("HUGE") == [most, half - 1]
    expect ask("HUGE").lifetime.bytes_written == (i128(1) << 64) + (i128(1) << 63) - 2
  })
}

test "a slip doesn't shut out a drive that's in its last epoch, though a rebuild does" {
  with_server(() => {
    use_up_epochs("FULL", only_bytes(5000))
    expect ask("FULL").epoch_count == 100 and ask("FULL").lifetime.bytes_written == 500_000

    since = checkpoint()
    report("FULL", [exact(1, 101, 4999), exact(1, 102, 5100)])
    expect ask("FULL").lifetime.bytes_written == 500_100 and drive_lines(since).is_empty()

    report("FULL", [exact(2, 103, 100), exact(2, 104, 9000)])
    rejected = `warn: rejected a report reason="too_many_epochs" serial="FULL"`
    expect ask("FULL").lifetime.bytes_written == 500_100
    expect drive_lines(since) == [rejected, rejected]
  })
}

test "a rebuild past the last epoch is logged, and the totals stay" {
  with_server(() => {
    since = checkpoint()
    use_up_epochs("a", counters(1))
    report("a", [reading(0, 101, 1)])

    expect since.was_logged(`rejected a report reason="too_many_epochs" serial="a"`)
    expect ask("a").lifetime == total(100)
  })
}

test "a drive that has run out of epochs is still rejected once its power-on count catches up" {
  with_server(() => {
    use_up_epochs("a", counters(1))
    report("a", [reading(0, 101, 1)])
    expect ask("a").lifetime == total(100)

    power_loss()
    start([])
    since = checkpoint()
    report("a", [reading(500, 102, 50)])
    expect ask("a").lifetime == total(100)
    expect since.was_logged(`rejected a report reason="too_many_epochs" serial="a"`)
  })
}
