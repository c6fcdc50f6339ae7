import ./samples { reading, report_bytes, with_byte }

fn sample_report() -> List<u8> { report_bytes("SN-1", reading(1, 2, 3)) }

test "a report is read as it was written" (sent: Reading) {
  serial: Serial = each("a", "SN-1", "!2345678901234567890")
  expect parse(report_bytes(serial, sent)) == :report(Report { serial, reading: sent })
}

test "a report of any other size is malformed" {
  expect parse(sample_report()[..each(0..62)]) fails :wrong_size
  expect parse(sample_report() + [0]) fails :wrong_size
}

test "a datagram of another protocol, version or kind is malformed" {
  expect parse(with_byte(sample_report(), each(0..4), 'x')) fails :wrong_magic
  expect parse(with_byte(sample_report(), 4, each(0, 2))) fails :unknown_version
  expect parse(with_byte(sample_report(), 5, each(0, 3, 255))) fails :unknown_kind
}

test "a serial is visible ASCII, with only zeros after it" {
  serial = each("", "a b", "a\n", "é", "a\0b", "\0a")
  expect parse(report_bytes(serial, reading(1, 2, 3))) fails :bad_serial
  expect parse(with_byte(sample_report(), 7, each(0x7f, 0xff))) fails :bad_serial
}
