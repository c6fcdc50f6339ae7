import ./samples { counters, morning, reading, total }

test "a newer reading raises the totals" {
  var drive = Drive(reading(5, 1, 10), morning)
  expect drive.merge(reading(5, 2, 20), morning) is :updated
  expect drive.open_epoch == counters(20)
}

test "a duplicate or a late reading changes nothing, whatever it says" {
  before = Drive(reading(5, 7, 10), morning)
  var drive = copy before
  sequence: u64 = each(0, 3, 4, 6, 7)
  outcome: Outcome = if sequence <= 3 { :rejected(:sequence_far_behind) } else { :stale }
  expect drive.merge(reading(each(1, 5, 9), sequence, each(1, 10, 99)), morning + 1h) == outcome
  expect drive == before
}

test "counters that were lost in a power cut don't lower the totals" {
  var drive = Drive(reading(5, 1, 10), morning)
  after_cut = Counters { bytes_written: 9_000, erase_cycles: 101, reallocated_blocks: 9 }
  expect drive.merge(Reading { sequence: 2, power_ons: 6, counters: after_cut }, morning)
    is :updated
  expect drive.open_epoch == Counters { ..counters(10), erase_cycles: 101 }

  // It's still below its old totals, and that's no sign of a rebuild.
  catching_up = Counters { ..after_cut, bytes_written: 9_500 }
  expect drive.merge(Reading { sequence: 3, power_ons: 6, counters: catching_up }, morning)
    is :updated
}

test "slips are measured against the open epoch, and not against each other or a closed epoch" {
  var drive = Drive(reading(5, 1, 100), morning)
  expect drive.merge(reading(5, 2, 60), morning) is :updated
  expect drive.merge(reading(each(5, 6), 3, 40), morning) == :opened_epoch(2)
  expect drive.merge(reading(6, 4, 20), morning) is :updated
  expect drive.epochs() == [counters(100), counters(40)]
}

test "an idle drive stays in its epoch" {
  var drive = Drive(reading(5, 1, 10), morning)
  expect drive.merge(reading(each(5, 6), 2, 10), morning) is :updated
  expect drive.epochs() == [counters(10)]
}

test "an accepted reading sets the time, with no new wear, after a rebuild or by an earlier clock" {
  var drive = Drive(reading(5, 1, 10), morning)
  expect drive.last_report == morning

  arrived = morning + each(1h, 0s, -1s, -24h)
  _ = drive.merge(each(reading(5, 2, 10), reading(5, 2, 20), reading(1, 2, 0)), arrived)
  expect drive.last_report == arrived
}

test "a lower power-on count opens an epoch, and the lifetime adds them up" {
  var drive = Drive(reading(5, 1, 10), morning)
  wear: u64 = each(0, 3, 10, 50)
  expect drive.merge(reading(each(0, 1, 4), 2, wear), morning) == :opened_epoch(2)
  expect drive.epochs() == [counters(10), counters(wear)]
  expect lifetime(drive.epochs()) == total(10 + wear)
}

test "a drive that is rebuilt during its first power-on opens an epoch" {
  var drive = Drive(reading(1, 1, 10), morning)
  expect drive.merge(reading(1, 2, 3), morning) == :opened_epoch(2)
  expect drive.epochs() == [counters(10), counters(3)]
}

test "a late reading from a closed epoch changes neither epoch" {
  var drive = Drive(reading(5, 1, 10), morning)
  expect drive.merge(reading(1, 3, 2), morning) == :opened_epoch(2)
  expect drive.merge(reading(5, 2, 11), morning) is :stale
  expect drive.epochs() == [counters(10), counters(2)]
}

test "the largest counters add up exactly in the most epochs, and one more rebuild is rejected" {
  most = u64.max_value()
  worn = Counters { bytes_written: most, erase_cycles: most, reallocated_blocks: most }
  var drive = Drive(Reading { sequence: 1, power_ons: 200, counters: worn }, morning)
  for number in 2..=100 {
    rebuilt = Reading { sequence: u64(number), power_ons: u32(200 - number), counters: worn }
    expect drive.merge(rebuilt, morning) == :opened_epoch(number)
  }

  expect lifetime(drive.epochs()).bytes_written == i128(most) * 100
  before = copy drive
  expect drive.merge(reading(1, 101, 0), morning + 1h) is :newly_shut_out
  expect drive == Drive { ..before, is_shut_out: true }

  // The rebuilt drive's readings stay out, even once they look like the last epoch's.
  caught_up = Reading { sequence: 102, power_ons: each(100, 101), counters: worn }
  expect drive.merge(caught_up, morning + 2h) is :rejected(:too_many_epochs)

  // Its highest accepted sequence number is still 100.
  expect drive.merge(reading(1, 50, 0), morning) is :stale
  expect drive.merge(reading(1, 49, 0), morning) is :rejected(:sequence_far_behind)
  expect drive == Drive { ..before, is_shut_out: true }
}
