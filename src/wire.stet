// The datagrams, as bytes. README.md has their layouts.
must not panic

part wire_lists

import u128 { U128 }
import ./drives {
  Counters, Lifetime, Padded, Reading, Report, Serial, Total, max_serial_size, padded,
}
import ./listing { Bookmark, Order, Page, ReportTime, Row, widened }

const magic = "WEAR"
const version = 1
const report_kind = 1
const query_kind = 2
const reply_kind = 3
const list_query_kind = 4
const list_reply_kind = 5

const header_size = 6 + max_serial_size
const report_size = header_size + 36
const bare_reply_size = header_size + 56  // A reply that lists no epochs.
const epoch_size = 24

pub data Query {
  serial: Serial,
  id: u32,     // The reply repeats it, so that the asker can tell a late reply from a fresh one.
  skip: u16,   // How many of the oldest epochs to leave out.
  size: Size,  // A sender's address can be forged, so the reply mustn't be any larger than this.
} where size >= bare_reply_size

pub type Request = report(Report) | query(Query) | list(ListQuery)

pub type Malformed =
  | wrong_size
  | wrong_magic
  | unknown_version
  | unknown_kind
  | bad_serial
  | bad_padding
  | unknown_order
  | bad_bookmark

// README.md's layouts, with their own numbers.
spec fn is_well_formed(bytes: [u8]) -> Bool {
  bytes.size >= 26
    and bytes[..4] == "WEAR".bytes
    and bytes[4] == 1
    and if bytes[5] == 4 {
      is_list_query(bytes)
    } else {
      is_padded_serial(bytes[6..26])
        and ((bytes[5] == 1 and bytes.size == 62)
          or (bytes[5] == 2 and bytes.size >= 82 and every byte in bytes[32..] { byte == 0 }))
    }
}

spec fn is_padded_serial(field: [u8]) -> Bool {
  end = field.find(0) else field.size
  end >= 1
    and (every byte in field[..end] { '!' <= byte <= '~' })
    and every byte in field[end..] { byte == 0 }
}

spec fn serial_field(serial: Serial) -> [u8] { serial.bytes + repeated_byte(0, 20 - serial.size) }

spec fn has_counters_at(bytes: [u8], at: Int, counters: Counters) -> Bool {
  bytes.be64(at) == some(counters.bytes_written)
    and bytes.be64(at + 8) == some(counters.erase_cycles)
    and bytes.be64(at + 16) == some(counters.reallocated_blocks)
}

// Whether each of the request's fields is what the datagram has at its offset. A query's size,
// which its reply is held to, is that of the datagram that really arrived.
pub spec fn is_read_from(request: Request, bytes: [u8]) -> Bool {
  is_well_formed(bytes) and match request {
    :report(report) => bytes[5] == 1
      and bytes[6..26] == serial_field(report.serial)
      and bytes.be32(26) == some(report.reading.power_ons)
      and bytes.be64(30) == some(report.reading.sequence)
      and has_counters_at(bytes, 38, report.reading.counters)
    :query(query) => bytes[5] == 2
      and bytes[6..26] == serial_field(query.serial)
      and bytes.be32(26) == some(query.id)
      and bytes.be16(30) == some(query.skip)
      and query.size == bytes.size
    :list(query) => has_list_header(bytes, 4, query) and query.size == bytes.size
  }
}

pub fn parse(bytes: [u8]) -> Request fails Malformed {
  claim succeeds == is_well_formed(bytes)
  claim if succeeds { is_read_from(result, bytes) }

  if bytes.size < header_size { fail :wrong_size }
  if not bytes.starts_with(magic) { fail :wrong_magic }
  if bytes[4] != version { fail :unknown_version }
  if bytes[5] == list_query_kind { return :list(parse_list_query(bytes)) }
  serial = parse_serial(bytes[6..header_size]) else fail :bad_serial
  if bytes[5] == report_kind {
    :report(Report { serial, reading: parse_reading(bytes) else fail :wrong_size })
  } else if bytes[5] == query_kind {
    query = parse_query(serial, bytes) else fail :wrong_size
    if bytes[32..].any(byte => byte != 0) { fail :bad_padding }
    :query(query)
  } else {
    // That includes a reply, so two collectors can't be made to answer each other forever.
    fail :unknown_kind
  }
}

// Only zeros may follow the serial, so that each serial has one spelling.
fn parse_serial(field: [u8]) -> Serial? {
  require field.size == max_serial_size

  claim (result is not none) == is_padded_serial(field)
  claim if result is some(serial) { field == serial_field(serial) }

  end = field.find_or_end(0)
  if field[end..].any(byte => byte != 0) { return none }
  Serial.of(try field[..end].utf8())
}

fn parse_reading(bytes: [u8]) -> Reading? {
  if bytes.size != report_size { return none }
  Reading {
    power_ons: try bytes.be32(26),
    sequence: try bytes.be64(30),
    counters: Counters {
      bytes_written: try bytes.be64(38),
      erase_cycles: try bytes.be64(46),
      reallocated_blocks: try bytes.be64(54),
    },
  }
}

fn parse_query(serial: Serial, bytes: [u8]) -> Query? {
  if bytes.size < bare_reply_size { return none }
  Query { serial, id: try bytes.be32(26), skip: try bytes.be16(30), size: bytes.size }
}

spec fn has_total_at(bytes: [u8], at: Int, total: Int) -> Bool {
  bytes.be64(at) is some(high)
    and bytes.be64(at + 8) is some(low)
    and Int(high) * (1 << 64) + low == total
}

// Whether the first 82 bytes are the ones that README.md gives for a reply.
spec fn starts_reply(bytes: [u8], query: Query, epochs: [Counters]) -> Bool {
  bytes.size >= 82
    and bytes[..4] == "WEAR".bytes
    and bytes[4] == 1
    and bytes[5] == 3
    and bytes[6..26] == serial_field(query.serial)
    and bytes.be32(26) == some(query.id)
    and bytes.be16(30) == some(query.skip)
    and (bytes.be16(32) is some(count) and count == epochs.size)
    and has_total_at(bytes, 34, epochs.sum(epoch => epoch.bytes_written))
    and has_total_at(bytes, 50, epochs.sum(epoch => epoch.erase_cycles))
    and has_total_at(bytes, 66, epochs.sum(epoch => epoch.reallocated_blocks))
}

// `epochs` is all of the drive's, oldest first, and is empty if it has never reported.
pub fn reply(query: Query, epochs: [Counters]) -> List<u8> {
  require epochs.size <= drives.max_epochs

  claim result.size <= query.size
  claim starts_reply(result, query, epochs)

  // It lists as many epochs as fit, after those that the query skips.
  spec listed = max(0, min(epochs.size - query.skip, (query.size - 82) / 24))
  claim result.size == 82 + 24 * listed
  claim every i in 0..listed { has_counters_at(result, 82 + 24 * i, epochs[query.skip + i]) }

  var bytes = header(reply_kind, padded(query.serial))
  bytes.put_be32(query.id)
  bytes.put_be16(query.skip)
  bytes.put_be16(u16(epochs.size))

  lifetime = drives.lifetime(epochs)
  put_be128(edit bytes, widened(lifetime.bytes_written))
  put_be128(edit bytes, widened(lifetime.erase_cycles))
  put_be128(edit bytes, widened(lifetime.reallocated_blocks))

  room = (query.size - bare_reply_size) / epoch_size
  for at in Int(query.skip)..min(epochs.size, query.skip + room) {
    invariant bytes.size == bare_reply_size + (at - query.skip) * epoch_size
    invariant starts_reply(bytes, query, epochs)
    invariant every i in 0..at - query.skip {
      has_counters_at(bytes, 82 + 24 * i, epochs[query.skip + i])
    }

    bytes.put_be64(epochs[at].bytes_written)
    bytes.put_be64(epochs[at].erase_cycles)
    bytes.put_be64(epochs[at].reallocated_blocks)
  }

  bytes
}

fn header(kind: u8, serial: Padded) -> List<u8> { concat([magic, [version, kind], serial]) }

fn put_be128(edit bytes: List<u8>, number: U128) {
  claim bytes.size == old bytes.size + 16 and bytes[..old bytes.size] == old bytes
  claim has_total_at(bytes, old bytes.size, number.value())

  bytes.put_be64(number.high)
  bytes.put_be64(number.low)
}

fn load_be128(bytes: [u8], at: Size) -> U128 {
  require at + 16 <= bytes.size

  U128 { high: bytes.load_be64(at), low: bytes.load_be64(at + 8) }
}
