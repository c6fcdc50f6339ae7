import ./samples { morning, reading, total }

test "a row has a drive's epochs, its highest accepted sequence number and its lifetime" {
  var drive = Drive(reading(1, 5, 10), morning)
  for later in [reading(7, 1, 3), reading(6, 1, 4)] { _ = drive.merge(later, morning) }

  expect Row("a", drive)
    == Row { serial: "a", epoch_count: 2, is_shut_out: false, sequence: 7, lifetime: total(13) }
}
