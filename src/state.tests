import ./fleet { Member, Step, is_at_most, play, serial_of }
import ./samples { counters, morning, numbered_serials, reading }

fn with_drives(serials: [Serial]) -> State {
  var state = State {}
  for at, serial in serials {
    report = Report { serial, reading: reading(1, 1, u64(at)) }
    expect state.merge(report, morning, max_drives: serials.size) is :first_seen
  }

  state
}

// Which sixteenth of the table a place is in.
fn bucket(place: Place) -> u64 { place.0 >> 60 }

test "serials that were crafted to pile up in one collector are spread out in another" {
  known_secret = new_secret()
  crafted = numbered_serials(8_000).filter(serial => bucket(place_of(known_secret, serial)) == 0)
  expect crafted.size > 400

  state = with_drives(crafted)
  buckets = state.drives.all().keys().map(place => bucket(place))
  for number in 0..16 {
    expect buckets.count(it => Int(it) == number) < crafted.size / 8
  }

  for at, serial in crafted { expect state.epochs(serial) == [counters(u64(at))] }
}

test "each of a secret's 16 bytes differs from one collector to the next" {
  secrets = List.filled_by(64, _ => with_drives(["a"]).secret else panic("a drive has a secret"))
  for at in 0..16 { expect Set.of(secrets.map(secret => secret[at])).size > 40 }
}

// The hash comes from another implementation of SipHash-2-4. If places were worked out any other
// way, the drives that are already saved couldn't be found.
test "a serial's place is the one that earlier releases saved it under" {
  secret: Secret = [0, 1, 2, 3, 4, 5, 6, 7, 8, 9, 10, 11, 12, 13, 14, 15]
  serial: Serial = "SN-45678901234567890"
  expect place_of(secret, serial) == (0x78538f049d88b18f, serial)
}

test "serials that are nearly the same are different drives" {
  serials: List<Serial> = ["a", "A", "aa", "a0"]
  state = with_drives(serials)
  for at, serial in serials { expect state.epochs(serial) == [counters(u64(at))] }
  expect state.epochs("b").is_empty()
}

fn drive_from(readings: [drives.Reading]) -> Drive {
  var drive = Drive(readings[0], morning)
  for later in readings[1..] { _ = drive.merge(later, morning) }

  drive
}

// Whether the rules allow this edit to a drive whose epochs have a wear of 10 and of 5.
fn is_allowed(make_edit: fn(edit State, Place)) -> Bool {
  var before = State {}, tx = saved_state.fake_tx("", Moment.epoch())
  for sent in [reading(7, 1, 10), reading(1, 2, 5)] {
    _ = before.merge(Report { serial: "a", reading: sent }, morning, max_drives: 1)
  }

  var after = copy before
  make_edit(edit after, before.drives.all().keys()[0])
  saved_state.run_rules(before, after, edit tx)
  tx.broken_rule is none
}

fn may_become(closed: drives.Counters, open: drives.Counters) -> Bool {
  drive = drive_from([
    drives.Reading { sequence: 1, power_ons: 7, counters: closed },
    drives.Reading { sequence: 2, power_ons: 1, counters: open },
  ])
  is_allowed((state, place) => state.drives.put(place, drive))
}

test "the store refuses to lower any one total, or to drop a drive" {
  expect may_become(counters(10), counters(6))
  expect not may_become(counters(10), Counters { ..counters(6), bytes_written: 4_999 })
  expect not may_become(counters(10), Counters { ..counters(6), erase_cycles: 49 })
  expect not may_become(counters(10), Counters { ..counters(6), reallocated_blocks: 4 })
  expect not is_allowed((state, place) => state.drives.remove(place))
}

test "the store refuses to raise or to reopen a closed epoch" {
  expect not may_become(counters(11), counters(5))
  expect not is_allowed(
    (state, place) => state.drives.put(place, Drive(reading(1, 3, 99), morning))
  )
}

test "the store refuses another secret" {
  expect not is_allowed((state, _) => { state.secret = new_secret() })
}

fn after_deliveries(run: fleet.Run) -> State {
  var state = State {}
  reports = run.deliveries.map(it => Received { report: it.report, at: morning + 1ms * it.at_ms })
  _ = state.merge_all(reports, max_drives: 2)
  state
}

type Steps = List<Step> where it.size <= 60  // That's too few to reach the limit on epochs.

test "if each report first arrives on time, the epochs are the drive's true ones" (steps: Steps) {
  run = play(steps.map(step => {
    Step { ..step, fate: if step.fate is :twice(_, delay) { :twice(0, delay) } else { :once(0) } }
  }))

  state = after_deliveries(run)

  // A drive that's rebuilt before it has done anything leaves no trace.
  for member in Member.all {
    expect state.epochs(serial_of(member)).filter(epoch => epoch != counters(0))
      == run.drives[Int(member)].epochs().filter(epoch => epoch != counters(0))
  }
}

test "without a rebuild, the order of arrival makes no difference" (steps: Steps) {
  run = play(steps.filter(step => step.event is not :rebuild))
  state = after_deliveries(run)
  for member in Member.all {
    serial = serial_of(member)
    reports = run.deliveries.map(it => it.report).filter(it => it.serial == serial)
    newest = reports.max_by(it => it.reading.sequence) else continue
    expect state.epochs(serial) == [newest.reading.counters]
  }
}

test "whatever the network does, no wear is counted twice and no epoch is invented" (steps: Steps) {
  run = play(steps)
  state = after_deliveries(run)
  for member in Member.all {
    epochs = state.epochs(serial_of(member))
    expect epochs.size <= run.drives[Int(member)].epochs().size
    expect is_at_most(drives.lifetime(epochs), run.drives[Int(member)].lifetime())
  }
}

test "replaying every report leaves the table exactly as it was" (steps: Steps) {
  run = play(steps)
  before = after_deliveries(run)
  var state = copy before
  reports = run.deliveries.reversed().map(it => it.report)
  next_day = reports.map(report => Received { report, at: morning + 24h })
  for at, outcome in state.merge_all(next_day, max_drives: 2) {
    replayed = reports[at]
    is_far_behind = reports.any(it => {
      it.serial == replayed.serial and it.reading.sequence > 2 * replayed.reading.sequence
    })

    expect outcome == if is_far_behind { :rejected(:sequence_far_behind) } else { :stale }
  }

  expect state.drives.all().to_list() == before.drives.all().to_list()
}

test "a first report counts once, whether there's room for its drive or not" {
  max_drives: Size = each(0, 1, 2)
  report = Received { report: Report { serial: "a", reading: reading(7, 1, 10) }, at: morning }
  var state = State {}
  outcomes = state.merge_all([report, report], max_drives)
  if max_drives == 0 {
    expect outcomes == [:rejected(:too_many_drives), :rejected(:too_many_drives)]
    expect state.epochs("a").is_empty() and state.secret is none
  } else {
    expect outcomes == [:first_seen, :stale] and state.epochs("a") == [counters(10)]
  }
}

test "each drive in a batch gets the time of its own last accepted report" {
  var state = State {}
  sent: List<(Serial, u64)> = [("a", 1), ("b", 5), ("a", 2), ("b", 5), ("b", 4), ("c", 1)]
  reports = List.filled_by(sent.size, i => Received {
    report: Report { serial: sent[i].0, reading: reading(7, sent[i].1, 10) },
    at: morning + 1s * i,
  })

  _ = state.merge_all(reports, max_drives: 2)
  times = state.drives.all().to_list().map(((place, drive)) => (place.1, drive.last_report))
  expect times.sorted_by(it => it.0) == [("a", morning + 2s), ("b", morning + 1s)]
}
