import ./samples { counters, reading }

test "a newer reading raises the totals" {
  var drive = Drive(reading(1, 5, 10))
  expect drive.merge(reading(2, 5, 20)) is :updated
  expect drive.open_epoch == counters(20)
}

test "a duplicate or a late reading changes nothing, whatever it says" {
  before = Drive(reading(7, 5, 10))
  var drive = copy before
  expect drive.merge(reading(each(0, 6, 7), each(1, 5, 9), each(1, 10, 99))) is :stale
  expect drive == before
}

test "counters that were lost in a power cut don't lower the totals" {
  var drive = Drive(reading(1, 5, 10))
  after_cut = Counters { bytes_written: 9_000, erase_cycles: 101, reallocated_blocks: 9 }
  expect drive.merge(Reading { sequence: 2, power_ons: 6, counters: after_cut }) is :updated
  expect drive.open_epoch == Counters { ..counters(10), erase_cycles: 101 }
}
