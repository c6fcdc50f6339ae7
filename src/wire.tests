import ./samples {
  Answer, counters, query_bytes, read_reply, reading, report_bytes, total, with_byte,
}

fn sample_report() -> List<u8> { report_bytes("SN-1", reading(1, 2, 3)) }

test "a report is read as it was written" (sent: Reading) {
  serial: Serial = each("a", "SN-1", "!2345678901234567890")
  expect parse(report_bytes(serial, sent)) == :report(Report { serial, reading: sent })
}

test "a report of any other size is malformed" {
  expect parse(sample_report()[..each(0..62)]) fails :wrong_size
  expect parse(sample_report() + [0]) fails :wrong_size
}

test "a datagram of another protocol, version or kind is malformed" {
  expect parse(with_byte(sample_report(), each(0..4), 'x')) fails :wrong_magic
  expect parse(with_byte(sample_report(), 4, each(0, 2))) fails :unknown_version
  expect parse(with_byte(sample_report(), 5, each(0, 3, 255))) fails :unknown_kind
}

test "a serial is visible ASCII, with only zeros after it" {
  serial = each("", "a b", "a\n", "é", "a\0b", "\0a")
  expect parse(report_bytes(serial, reading(1, 2, 3))) fails :bad_serial
  expect parse(with_byte(sample_report(), 7, each(0x7f, 0xff))) fails :bad_serial
}

test "a query is read as it was written" (id: u32, skip: u16) {
  size: Size = each(82, 83, 1200)
  expect parse(query_bytes("a", id, skip, size)) == :query(Query { serial: "a", id, skip, size })
}

test "a query has to be padded with zeros to the size of the smallest reply" {
  expect parse(query_bytes("a")[..each(0..82)]) fails :wrong_size
  expect parse(with_byte(query_bytes("a"), each(32, 81, 1199), 1)) fails :bad_padding
}

fn answer_to(skip: u16, size: Size, epochs: [Counters]) -> Answer {
  bytes = reply(Query { serial: "a", id: 77, skip, size }, epochs)
  expect bytes.size <= size
  expect parse(bytes) fails :unknown_kind
  read_reply("a", bytes)
}

test "a reply has the whole lifetime, and the epochs that fit after those skipped" {
  epochs = [counters(1), counters(2), counters(4)]
  (skip, size, listed) = each(
    (0, 82, epochs[..0]),
    (0, 105, epochs[..0]),
    (0, 106, epochs[..1]),
    (1, 106, epochs[1..2]),
    (0, 1200, epochs[..]),
    (2, 1200, epochs[2..]),
    (3, 1200, epochs[..0]),
    (65_535, 1200, epochs[..0]),
  )
  expect answer_to(u16(skip), size, epochs)
    == Answer { id: 77, skip: u16(skip), epoch_count: 3, lifetime: total(7), epochs: listed }
}

test "a reply has room for a lifetime of more than 64 bits" {
  most = u64.max_value()
  epoch = Counters { bytes_written: most, erase_cycles: most - 1, reallocated_blocks: most - 2 }
  answer = answer_to(0, 2482, List.filled(100, epoch))
  expect answer.epochs == List.filled(100, epoch)
  expect answer.lifetime.bytes_written == i128(most) * 100
  expect answer.lifetime.erase_cycles == i128(most - 1) * 100
  expect answer.lifetime.reallocated_blocks == i128(most - 2) * 100
}
