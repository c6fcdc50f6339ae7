import ./samples { morning, reading, total }

test "a row has a drive's epochs, its highest accepted sequence number and its lifetime" {
  var drive = Drive(reading(5, 1, 10), morning)
  for later in [reading(1, 7, 3), reading(1, 6, 4)] { _ = drive.merge(later, morning) }

  expect Row("a", drive) == Row {
    serial: "a",
    epoch_count: 2,
    is_shut_out: false,
    sequence: 7,
    lifetime: total(13),
    last_report: 1_799_305_200,
  }
}

test "a row's time is rounded down, and a clock that's out of range gives none" {
  cases: List<(Int, ReportTime?)> = [
    (1_799_308_800_000, 1_799_308_800),
    (1_799_308_800_999, 1_799_308_800),
    (1_000, 1),
    (253_402_300_799_999, 253_402_300_799),
    (999, none),
    (-1, none),
    (-5_000, none),
    (253_402_300_800_000, none),
  ]
  for (ms, shown) in cases {
    expect Row("a", Drive(reading(5, 1, 10), Moment.from_ms(ms))).last_report == shown
  }
}

test "a higher total has an earlier key, whichever of its bits differ" {
  for bit in 1..128 {
    power = if bit < 64 { U128 { low: 1 << bit } } else { U128 { high: 1 << (bit - 64) } }
    below = u128.wrap(i128.max_value() >> (127 - bit))
    expect Bookmark { serial: "b", total: power }.sort_key()
      < Bookmark { serial: "a", total: below }.sort_key()
  }
}
