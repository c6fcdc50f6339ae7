// List queries and their replies.
part of wire

const list_header_size = header_size + 21  // What a reply repeats.
const bare_page_size = list_header_size + 9
const row_size = 87
const no_serial: Padded = [0; max_serial_size]

pub data ListQuery {
  id: u32,
  order: Order,
  bookmark: Bookmark?,  // It's none at the beginning.
  size: Size,
} where size >= bare_page_size + row_size

// How many rows its reply has room for.
pub fn ListQuery.max_rows(self) -> Size {
  claim 56 + 87 * result <= @size < 56 + 87 * (result + 1)

  (@size - bare_page_size) / row_size
}

spec fn are_zeros(bytes: [u8]) -> Bool {
  every byte in bytes { byte == 0 }
}

// README.md's layout, from the serial on.
spec fn is_list_query(bytes: [u8]) -> Bool {
  bytes.size >= 143
    and bytes[30] <= 3
    and (are_zeros(bytes[6..26]) or is_padded_serial(bytes[6..26]))
    and (has_total_at(bytes, 31, 0) or (bytes[30] != 0 and not are_zeros(bytes[6..26])))
    and are_zeros(bytes[47..])
}

spec fn order_number(order: Order) -> Int {
  match order {
    :serial => 0
    :bytes => 1
    :erases => 2
    :blocks => 3
  }
}

// Whether the first 47 bytes are this query's, with the given kind.
spec fn has_list_header(bytes: [u8], kind: u8, query: ListQuery) -> Bool {
  has_list_fields(bytes, query)
    and bytes[..4] == "WEAR".bytes
    and bytes[4] == 1
    and bytes[5] == kind
}

spec fn has_list_fields(bytes: [u8], query: ListQuery) -> Bool {
  bytes.size >= 47
    and bytes.be32(26) == some(query.id)
    and bytes[30] == order_number(query.order)
    and if query.bookmark is some(last) {
      bytes[6..26] == serial_field(last.serial)
        and bytes.be64(31) == some(last.total.high)
        and bytes.be64(39) == some(last.total.low)
    } else {
      are_zeros(bytes[6..26]) and has_total_at(bytes, 31, 0)
    }
}

fn parse_list_query(bytes: [u8]) -> ListQuery fails Malformed {
  claim succeeds == is_list_query(bytes)
  claim if succeeds { result.size == bytes.size and has_list_fields(bytes, result) }

  if bytes.size < bare_page_size + row_size { fail :wrong_size }
  order = Order.all.get(bytes[30]) else fail :unknown_order
  total = load_be128(bytes, 31)
  field = bytes[6..header_size]
  bookmark: Bookmark? = if field.all(byte => byte == 0) {
    none
  } else {
    Bookmark { serial: parse_serial(field) else fail :bad_serial, total }
  }

  if total != u128.zero and (bookmark is none or order is :serial) { fail :bad_bookmark }
  if bytes[list_header_size..].any(byte => byte != 0) { fail :bad_padding }
  ListQuery { id: bytes.load_be32(26), order, bookmark, size: bytes.size }
}

fn list_header(kind: u8, query: ListQuery) -> List<u8> {
  claim result.size == 47 and has_list_header(result, kind, query)

  var bytes =
    header(kind, if query.bookmark is some(last) { padded(last.serial) } else { no_serial })
  bytes.put_be32(query.id)
  bytes.push(u8(Int(query.order)))
  put_be128(edit bytes, query.bookmark?.total else u128.zero)
  bytes
}

pub fn list_query(query: ListQuery) -> List<u8> {
  claim result.size == query.size and has_list_header(result, 4, query) and are_zeros(result[47..])

  var bytes = list_header(list_query_kind, query)
  bytes.grow_to(query.size, 0)
  bytes
}

spec fn flag(is_set: Bool) -> Int {
  if is_set { 1 } else { 0 }
}

// Whether these are the 87 bytes that README.md gives for a row.
spec fn is_row(bytes: [u8], row: Row) -> Bool {
  bytes.size == 87
    and bytes[..20] == serial_field(row.serial)
    and bytes.be16(20) == some(row.epoch_count)
    and bytes[22] == flag(row.is_shut_out)
    and bytes.be64(23) == some(row.sequence)
    and has_total_at(bytes, 31, row.lifetime.bytes_written)
    and has_total_at(bytes, 47, row.lifetime.erase_cycles)
    and has_total_at(bytes, 63, row.lifetime.reallocated_blocks)
    and (bytes.be64(79) is some(seconds) and seconds == (row.last_report else 0))
}

spec fn starts_list_reply(bytes: [u8], query: ListQuery, page: Page) -> Bool {
  bytes.size >= 56
    and has_list_header(bytes[..47], 5, query)
    and bytes.be64(47) == some(page.drive_count)
    and bytes[55] == flag(page.has_more)
}

// Whether these are the only rows after the first 56 bytes.
spec fn has_rows(bytes: [u8], rows: [Row]) -> Bool {
  bytes.size == 56 + 87 * rows.size
    and every i, row in rows { is_row(bytes[56 + 87 * i..143 + 87 * i], row) }
}

pub fn list_reply(query: ListQuery, page: Page) -> List<u8> {
  require page.rows.size <= query.max_rows()

  claim result.size <= query.size
  claim starts_list_reply(result, query, page) and has_rows(result, page.rows)

  var bytes = list_header(list_reply_kind, query)
  bytes.put_be64(page.drive_count)
  bytes.push(if page.has_more { 1 } else { 0 })
  for at, row in page.rows {
    invariant starts_list_reply(bytes, query, page) and has_rows(bytes, page.rows[..at])

    bytes.extend(row_bytes(row))
  }

  bytes
}

fn row_bytes(row: Row) -> List<u8> {
  claim is_row(result, row)

  var bytes = padded(row.serial).list()
  bytes.put_be16(row.epoch_count)
  bytes.push(if row.is_shut_out { 1 } else { 0 })
  bytes.put_be64(row.sequence)
  put_be128(edit bytes, widened(row.lifetime.bytes_written))
  put_be128(edit bytes, widened(row.lifetime.erase_cycles))
  put_be128(edit bytes, widened(row.lifetime.reallocated_blocks))
  bytes.put_be64(u64(row.last_report else 0))
  bytes
}

// Returns none for anything but a well-formed reply to this query.
pub fn parse_list_reply(query: ListQuery, bytes: [u8]) -> Page? {
  claim if result is some(page) {
    starts_list_reply(bytes, query, page) and has_rows(bytes, page.rows)
  }

  claim if result is some(page) and page.has_more { page.rows.size == query.max_rows() }

  if not bare_page_size <= bytes.size <= query.size { return none }
  if (bytes.size - bare_page_size) % row_size != 0 { return none }
  if bytes[..list_header_size] != list_header(list_reply_kind, query) { return none }

  var rows = List<Row>(), previous = query.bookmark
  for done in 0..(bytes.size - bare_page_size) / row_size {
    invariant rows.size == done
    invariant every i, row in rows { is_row(bytes[56 + 87 * i..143 + 87 * i], row) }

    at = bare_page_size + done * row_size
    row = try parse_row(bytes[at..at + row_size])
    position = row.bookmark(query.order)
    if previous is some(last) and position.sort_key() <= last.sort_key() { return none }
    previous = position
    rows.push(row)
  }

  has_more = try parse_flag(bytes[55])
  if has_more and rows.size < query.max_rows() { return none }
  Page { drive_count: try bytes.be64(47), has_more, rows }
}

fn parse_row(bytes: [u8]) -> Row? {
  require bytes.size == row_size

  claim if result is some(row) { is_row(bytes, row) }

  epoch_count = try bytes.be16(20)
  if not 1 <= epoch_count <= drives.max_epochs { return none }
  seconds = try bytes.be64(79)
  Row {
    serial: try parse_serial(bytes[..max_serial_size]),
    epoch_count,
    is_shut_out: try parse_flag(bytes[22]),
    sequence: try bytes.be64(23),
    lifetime: Lifetime {
      bytes_written: try parse_total(bytes, 31),
      erase_cycles: try parse_total(bytes, 47),
      reallocated_blocks: try parse_total(bytes, 63),
    },
    last_report: if seconds == 0 { none } else { some(try ReportTime.of(seconds)) },
  }
}

fn parse_flag(byte: u8) -> Bool? {
  match byte {
    0 => false
    1 => true
    else => none
  }
}

fn parse_total(bytes: [u8], at: Size) -> Total? {
  require at + 16 <= bytes.size

  claim if result is some(total) { has_total_at(bytes, at, total) }

  // No drive's epochs can add up to 2^127, which is too much for a Total.
  number = load_be128(bytes, at)
  if number.high >= (1 << 63) { return none }
  number.wrap_to_i128()
}
