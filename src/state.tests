import ./samples { counters, reading }

fn with_drives(serials: [Serial]) -> State {
  var state = State {}
  for at, serial in serials {
    report = Report { serial, reading: reading(1, 1, u64(at)) }
    expect state.merge(report, max_drives: serials.size) is :first_seen
  }

  state
}

// Which sixteenth of the table a place is in.
fn bucket(place: Place) -> u64 { place.0 >> 60 }

test "serials that were crafted to pile up in one collector are spread out in another" {
  known_secret = new_secret()
  crafted = List
    .filled_by(8_000, i => Serial.of("SN-{i}") else panic("that's a serial"))
    .filter(serial => bucket(place_of(known_secret, serial)) == 0)
  expect crafted.size > 400

  state = with_drives(crafted)
  buckets = state.drives.all().keys().map(place => bucket(place))
  for number in 0..16 {
    expect buckets.count(it => Int(it) == number) < crafted.size / 8
  }

  for at, serial in crafted { expect state.epochs(serial) == [counters(u64(at))] }
}

test "serials that are nearly the same are different drives" {
  serials: List<Serial> = ["a", "A", "aa", "a0"]
  state = with_drives(serials)
  for at, serial in serials { expect state.epochs(serial) == [counters(u64(at))] }
  expect state.epochs("b").is_empty()
}
