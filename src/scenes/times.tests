// Scenes of when each drive last reported.
import server/scenarios {
  kill, move_clock, power_loss, read_file_bytes, send_sigterm, set_disk_fault, start, stored_rows,
  wait,
}
import /src/old_data
import /src/samples { exact, list_query_bytes, morning, only_bytes, query_bytes, read_page }
import ./sample_drives { full_line, report_many_drives }
import ./steps {
  ask_page, bytes_by_epoch, list, listed, outline, report, send, set_clock, use_up_epochs,
  with_server,
}

with scenarios

// Each drive's time by serial, in seconds after `morning`.
fn times() -> List<Int> {
  ask_page(0).rows.map(row => (row.last_report else panic("it has a time")) - morning.seconds())
}

test "a report's time is when it arrived, however long it waits for the disk" {
  with_server(() => {
    set_disk_fault(:slow(3s))
    for i, serial in ["a", "b", "c"] { report(serial, [exact(1, 1, 7)], at: morning + 10s * i) }

    set_clock(morning + 1h)
    wait(20s)
    expect times() == [0, 10, 20]
  })
}

test "a drive's next time follows a clock that's set back, by a little or a lot" {
  with_server(() => {
    for serial in ["a", "b"] { report(serial, [exact(1, 1, 7)], at: morning) }

    back = each(1, 30, 86_400)
    report("a", [exact(1, 2, 8)], at: morning - 1s * back)
    expect times() == [-back, 0] and bytes_by_epoch("a") == [8]
  })
}

test "a report that's repeated, late, far behind or not saved leaves its drive's time alone" {
  with_server(() => {
    report("a", [exact(1, 10, 7)], at: morning)
    before = stored_rows()
    report("a", [exact(1, 10, 7), exact(1, 9, 7), exact(1, 1, 7)], at: morning + 1h)
    expect times() == [0] and stored_rows() == before

    set_disk_fault(:full)
    report("a", [exact(1, 11, 7)], at: morning + 2h)
    expect times() == [0]
  })
}

test "a shut-out drive keeps the time of its last accepted report" {
  with_server(() => {
    use_up_epochs("FULL", only_bytes(5000), at: morning)

    report("FULL", [exact(2, 101, 0), exact(2, 101, 0), exact(2, 102, 9000)], at: morning + 1h)
    expect ask_page(0).rows[0].is_shut_out and times() == [0]
  })
}

test "a shut-out drive's later report changes neither its line nor the data folder" {
  with_server(() => {
    use_up_epochs("Z", only_bytes(1000), at: morning)
    report("Z", [exact(0, 101, 1000)], at: morning)

    shut_out = listed(["Z 100 100000 0 0 100 shut_out 2027-01-07T07:00:00Z"])
    expect list("") == shut_out

    wait(1h)
    journals = ["data/state.0", "data/state.1"]
    before = journals.map(path => read_file_bytes(path) else panic("the store has both"))
    report("Z", [exact(200, 102, 2000)], at: morning + 1h)
    expect list("") == shut_out
    for at, path in journals { expect read_file_bytes(path) == before[at] }
  })
}

test "whatever fails, a time that was listed stays, and a start makes no drive look fresh" {
  with_server(() => {
    for serial in ["a", "b"] { report(serial, [exact(1, 1, 7)], at: morning) }
    expect times() == [0, 0]

    set_clock(morning + 100m)
    query = list_query_bytes(0)
    seen = simulate(() => {
      report("a", [exact(1, 2, 7)])
      send("watcher", query, 2s)
    })

    // The faults include jumps of the clock, so the new time may be any.
    after = ask_page(0)
    expect (times()[0] != 0) == (after.rows[0].sequence == 2) and times()[1] == 0
    if not seen.is_empty() and read_page(query, seen).rows[0].sequence == 2 {
      expect after == read_page(query, seen)
    }

    power_loss()
    move_clock(24h)
    start([])
    expect ask_page(0) == after
  })
}

test "a drive's line says when it last reported, be it idle or rebuilt, and a kill changes none" {
  with_server(() => {
    others = report_many_drives()[1..]
    report("Q", [exact(1, 1, 20_000)], at: morning + 1h + 900ms)
    query = list_query_bytes(0, "N099", size: 143)
    reply = send("operator", query)
    page = read_page(query, reply)
    expect reply.size == 143 and page.drive_count == 106 and outline(page) == "Q ..."
    expect reply.be64(135) == 1_799_308_800
    expect list("--top 2") == listed([full_line, "Q 1 20000 0 0 1 ok 2027-01-07T08:00:00Z"])

    report("Q", [exact(1, 2, 20_000)], at: morning + 2h)
    expect list("") == listed([full_line, "Q 1 20000 0 0 2 ok 2027-01-07T09:00:00Z"] + others)

    report("Q", [exact(0, 3, 50)], at: morning + 3h)
    rebuilt = listed([full_line, "Q 2 20050 0 0 3 ok 2027-01-07T10:00:00Z"] + others)
    expect list("") == rebuilt

    set_clock(morning + 4h)
    expect send("operator", query_bytes("Q", size: 1400)).size == 130
    kill()
    start(["TZ=Asia/Tokyo"])
    expect list("") == rebuilt
  })
}

test "a drive in old saved data has no time until it reports again" {
  journal = old_data.journal()
  files: List<(Str, [u8])> = [
    ("data/state.0", old_data.other_journal.bytes),
    ("data/state.1", journal[..]),
    ("data/state.end", old_data.journal_end.bytes),
  ]
  with_server(files: files, () => {
    without_time = "OLD 1 700 1 0 9 ok -"
    expect send("operator", list_query_bytes(0)).be64(135) == 0
    expect list("") == listed([without_time])

    send_sigterm()
    start([])
    expect list("") == listed([without_time])

    // Neither a repeat nor another drive's report gives it one.
    report("OLD", [exact(5, 9, 700, 1, 0)], at: morning)
    report("NEW", [exact(1, 1, 7)], at: morning)
    kill()
    start([])
    new_line = "NEW 1 7 0 0 1 ok 2027-01-07T07:00:00Z"
    expect list("") == listed([without_time, new_line])

    report("OLD", [exact(5, 10, 800, 1, 0)], at: morning + 5h)
    expect list("") == listed(["OLD 1 800 1 0 10 ok 2027-01-07T12:00:00Z", new_line])
  })
}
