import ./samples {
  Answer, counters, list_query_bytes, query_bytes, read_page, read_reply, reading, report_bytes,
  total, with_byte,
}

fn sample_report() -> List<u8> { report_bytes("SN-1", reading(2, 1, 3)) }

test "a report is read as it was written" (sent: Reading) {
  serial: Serial = each("a", "SN-1", "!2345678901234567890")
  expect parse(report_bytes(serial, sent)) == :report(Report { serial, reading: sent })
}

test "a report of any other size is malformed" {
  expect parse(sample_report()[..each(0..62)]) fails :wrong_size
  expect parse(sample_report() + [0]) fails :wrong_size
}

test "a datagram of another protocol, version or kind is malformed" {
  expect parse(with_byte(sample_report(), each(0..4), 'x')) fails :wrong_magic
  expect parse(with_byte(sample_report(), 4, each(0, 2))) fails :unknown_version
  expect parse(with_byte(sample_report(), 5, each(0, 3, 255))) fails :unknown_kind
}

test "a serial is visible ASCII, with only zeros after it" {
  serial = each("", "a b", "a\n", "é", "a\0b", "\0a")
  expect parse(report_bytes(serial, reading(2, 1, 3))) fails :bad_serial
  expect parse(with_byte(sample_report(), 7, each(0x7f, 0xff))) fails :bad_serial
}

test "a query is read as it was written" (id: u32, skip: u16) {
  size: Size = each(82, 83, 1200)
  expect parse(query_bytes("a", id, skip, size)) == :query(Query { serial: "a", id, skip, size })
}

test "a query has to be padded with zeros to the size of the smallest reply" {
  expect parse(query_bytes("a")[..each(0..82)]) fails :wrong_size
  expect parse(with_byte(query_bytes("a"), each(32, 81, 1199), 1)) fails :bad_padding
}

fn answer_to(skip: u16, size: Size, epochs: [Counters]) -> Answer {
  bytes = reply(Query { serial: "a", id: 77, skip, size }, epochs)
  expect bytes.size <= size
  expect parse(bytes) fails :unknown_kind
  read_reply("a", bytes)
}

test "a reply has the whole lifetime, and the epochs that fit after those skipped" {
  epochs = [counters(1), counters(2), counters(4)]
  (skip, size, listed) = each(
    (0, 82, epochs[..0]),
    (0, 105, epochs[..0]),
    (0, 106, epochs[..1]),
    (1, 106, epochs[1..2]),
    (0, 1200, epochs[..]),
    (2, 1200, epochs[2..]),
    (3, 1200, epochs[..0]),
    (65_535, 1200, epochs[..0]),
  )
  expect answer_to(u16(skip), size, epochs)
    == Answer { id: 77, skip: u16(skip), epoch_count: 3, lifetime: total(7), epochs: listed }
}

test "a reply has room for a lifetime of more than 64 bits" {
  most = u64.max_value()
  epoch = Counters { bytes_written: most, erase_cycles: most - 1, reallocated_blocks: most - 2 }
  answer = answer_to(0, 2482, List.filled(100, epoch))
  expect answer.epochs == List.filled(100, epoch)
  expect answer.lifetime.bytes_written == i128(most) * 100
  expect answer.lifetime.erase_cycles == i128(most - 1) * 100
  expect answer.lifetime.reallocated_blocks == i128(most - 2) * 100
}

test "a list query is read as it was written" (id: u32, total: U128) {
  size: Size = each(143, 144, 1400)
  for order in Order.all {
    expect parse(list_query_bytes(u8(Int(order)), size: size, id: id))
      == :list(ListQuery { id, order, bookmark: none, size })

    bookmark = Bookmark { serial: "a", total: if order is :serial { u128.zero } else { total } }
    expect parse(list_query_bytes(u8(Int(order)), "a", bookmark.total, size, id))
      == :list(ListQuery { id, order, bookmark, size })
  }
}

test "a list query has to be padded with zeros to the size of a reply with one row" {
  expect parse(list_query_bytes(1)[..each(0..143)]) fails :wrong_size
  expect parse(with_byte(list_query_bytes(1), each(47, 142, 1399), 1)) fails :bad_padding
}

test "a list query needs a known order, and a bookmark that suits it" {
  expect parse(list_query_bytes(each(4, 255))) fails :unknown_order
  expect parse(list_query_bytes(1, each("a b", "é", "a\0b", "\0a"))) fails :bad_serial

  (order, serial) = each((0, "A"), (0, ""), (1, ""), (3, ""))
  total = each(U128 { low: 1 }, U128 { high: 1 })
  expect parse(list_query_bytes(u8(order), serial, total)) fails :bad_bookmark
}

test "a list reply repeats its query, and has each field of its page" (
  id: u32,
  drive_count: u64,
  has_more: Bool,
  is_shut_out: Bool,
  sequence: u64,
  last_report: ReportTime?,
) {
  rows = [
    Row {
      serial: "!2345678901234567890",
      epoch_count: 100,
      is_shut_out,
      sequence,
      lifetime: total(1 << 70),
      last_report,
    },
    Row {
      serial: "a",
      epoch_count: 1,
      is_shut_out: false,
      sequence: 0,
      lifetime: total(7),
      last_report: none,
    },
  ]
  page = Page { drive_count, has_more, rows: rows[..each(0..=2)] }
  asked = list_query_bytes(2, "A", u128.max_value, 230, id)
  :list(query) = parse(asked) else panic("it's a list query")
  bytes = list_reply(query, page)
  expect read_page(asked, bytes) == page
  expect parse(bytes) fails :unknown_kind
  expect list_query(query) == asked
}

fn worn_row(serial: Serial, wear: i128) -> Row {
  Row {
    serial,
    epoch_count: 100,
    is_shut_out: true,
    sequence: u64.max_value(),
    lifetime: total(wear),
    last_report: 1_799_308_800,
  }
}

// It has room for two rows.
const after_b = ListQuery {
  id: 77,
  order: :blocks,
  bookmark: Bookmark { serial: "B", total: U128 { high: 1 } },
  size: 230,
}

fn reply_with(rows: [Row], has_more: Bool = false) -> List<u8> {
  list_reply(after_b, Page { drive_count: 9, has_more, rows })
}

test "a list reply is read as it was written" {
  both = [worn_row("C", 1 << 64), worn_row("A", 5)]
  (rows, has_more) =
    each((both[..0], false), (both[..1], false), (both[..], false), (both[..], true))
  expect parse_list_reply(after_b, reply_with(rows, has_more))
    == Page { drive_count: 9, has_more, rows }
}

test "a row's time is read up to the end of the year 9999, and 0 is no time" {
  last_report: ReportTime? = each(none, 1, 1 << 32, 253_402_300_799)
  row = Row { ..worn_row("C", 7), last_report }
  bytes = reply_with([row])
  expect parse_list_reply(after_b, bytes)?.rows == [row]

  too_late: u64 = each(253_402_300_800, 1 << 63, u64.max_value())
  expect parse_list_reply(after_b, concat([bytes[..135], too_late.be_bytes()])) is none
}

test "a list reply has to repeat its query, and have whole rows that fit" {
  good = reply_with([worn_row("C", 7), worn_row("A", 5)])
  for at in 0..47 {
    expect parse_list_reply(after_b, with_byte(good, at, good[at] ^ 1)) is none
  }

  for size in [0, 47, 55, 57, 142, 229] { expect parse_list_reply(after_b, good[..size]) is none }

  expect parse_list_reply(after_b, good + [0]) is none
  expect parse_list_reply(after_b, good + row_bytes(worn_row("D", 1))) is none
}

test "a list reply with a field that no collector would send is ignored" {
  // These are the page's flag, and the row's serial, padding, epochs, flag and first total.
  (at, byte) = each((55, 2), (56, 0), (56, 9), (75, 65), (77, 0), (77, 101), (78, 2), (87, 128))
  expect parse_list_reply(after_b, with_byte(reply_with([worn_row("C", 7)]), at, u8(byte))) is none
}

test "a list reply that could make a walk repeat a drive, or stand still, is ignored" {
  for bytes in [
    reply_with([worn_row("B", 1 << 64)]),
    reply_with([worn_row("C", (1 << 64) + 1)]),
    reply_with([worn_row("C", 7), worn_row("C", 7)]),
    reply_with([worn_row("C", 7), worn_row("A", 7)]),
    reply_with([], has_more: true),
    reply_with([worn_row("C", 7)], has_more: true),
  ] {
    expect parse_list_reply(after_b, bytes) is none
  }
}
