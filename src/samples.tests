// Readings and datagrams for the tests. The bytes are written out here apart from wire.stet, so
// that a slip there can't hide itself.
import cursor
import u128 { U128 }
import ./drives { Counters, Lifetime, Reading, Serial }
import ./listing { Page, ReportTime, Row }

// 2027-01-07T07:00:00Z, for reports whose time doesn't matter.
pub const morning = Moment.from_seconds(1_799_305_200)

// Three different counters that all grow with `wear`.
pub fn counters(wear: u64) -> Counters {
  Counters { bytes_written: wear * 1000, erase_cycles: wear * 10, reallocated_blocks: wear }
}

pub fn total(wear: i128) -> Lifetime {
  Lifetime { bytes_written: wear * 1000, erase_cycles: wear * 10, reallocated_blocks: wear }
}

// The power-on count comes before the sequence number, as it does in a datagram.
pub fn reading(power_ons: u32, sequence: u64, wear: u64) -> Reading {
  Reading { sequence, power_ons, counters: counters(wear) }
}

// For a test in which a counter's own value matters.
pub fn exact(
  power_ons: u32,
  sequence: u64,
  bytes: u64,
  erases: u64 = 0,
  blocks: u64 = 0,
) -> Reading {
  worn = Counters { bytes_written: bytes, erase_cycles: erases, reallocated_blocks: blocks }
  Reading { sequence, power_ons, counters: worn }
}

// Counters with no erase cycles and no reallocated blocks.
pub fn only_bytes(bytes_written: u64) -> Counters {
  Counters { bytes_written, erase_cycles: 0, reallocated_blocks: 0 }
}

// Eight serials that begin alike or are at the ends of the range.
pub const odd_serials: List<Serial> = [
  "!", "A", "A!", "AA", "B", "a", "~~~~~~~~~~~~~~~~~~~!", "~~~~~~~~~~~~~~~~~~~~",
]

// SN-0, SN-1 and so on.
pub fn numbered_serials(count: Size) -> List<Serial> {
  List.filled_by(count, i => Serial.of("SN-{i}") else panic("that's a serial"))
}

fn header(kind: u8, serial: Str) -> List<u8> {
  var bytes = concat(["WEAR", [1, kind], serial])
  bytes.grow_to(26, 0)
  bytes
}

pub fn report_bytes(serial: Str, sent: Reading) -> List<u8> {
  var bytes = header(1, serial)
  bytes.put_be32(sent.power_ons)
  bytes.put_be64(sent.sequence)
  bytes.put_be64(sent.counters.bytes_written)
  bytes.put_be64(sent.counters.erase_cycles)
  bytes.put_be64(sent.counters.reallocated_blocks)
  bytes
}

pub fn query_bytes(serial: Str, id: u32 = 0, skip: u16 = 0, size: Size = 1200) -> List<u8> {
  var bytes = header(2, serial)
  bytes.put_be32(id)
  bytes.put_be16(skip)
  bytes.grow_to(size, 0)
  bytes
}

pub data Answer { id: u32, skip: u16, epoch_count: u16, lifetime: Lifetime, epochs: List<Counters> }

pub fn read_reply(serial: Str, bytes: [u8]) -> Answer {
  var fields = cursor.new(bytes)
  expect fields.bytes(26) == header(3, serial)
  var answer = Answer {
    id: fields.be32(),
    skip: fields.be16(),
    epoch_count: fields.be16(),
    lifetime: Lifetime {
      bytes_written: read_be128(edit fields),
      erase_cycles: read_be128(edit fields),
      reallocated_blocks: read_be128(edit fields),
    },
    epochs: [],
  }

  while not fields.is_at_end() {
    answer.epochs.push(Counters {
      bytes_written: fields.be64(),
      erase_cycles: fields.be64(),
      reallocated_blocks: fields.be64(),
    })
  }

  answer
}

pub fn list_query_bytes(
  order: u8,
  serial: Str = "",
  total: U128 = u128.zero,
  size: Size = 1400,
  id: u32 = 0,
) -> List<u8> {
  var bytes = header(4, serial)
  bytes.put_be32(id)
  bytes.push(order)
  bytes.extend(total.be_bytes())
  bytes.grow_to(size, 0)
  bytes
}

pub fn read_page(query: [u8], bytes: [u8]) -> Page {
  expect bytes.size <= query.size
  var fields = cursor.new(bytes)
  expect fields.bytes(47) == with_byte(query[..47], 5, 5)
  var page = Page { drive_count: fields.be64(), has_more: read_flag(edit fields), rows: [] }
  while not fields.is_at_end() {
    field = fields.bytes(20)
    serial = Serial.of(field.cut(0).0.utf8_lossy()) else panic("a row has a serial")
    expect field == header(5, serial)[6..]
    page.rows.push(Row {
      serial,
      epoch_count: fields.be16(),
      is_shut_out: read_flag(edit fields),
      sequence: fields.be64(),
      lifetime: Lifetime {
        bytes_written: read_be128(edit fields),
        erase_cycles: read_be128(edit fields),
        reallocated_blocks: read_be128(edit fields),
      },
      last_report: read_time(edit fields),
    })
  }

  page
}

fn read_flag(edit fields: cursor.Cursor) -> Bool {
  flag = fields.u8()
  expect flag <= 1
  flag == 1
}

fn read_time(edit fields: cursor.Cursor) -> ReportTime? {
  seconds = fields.be64()
  if seconds == 0 { none } else { some(ReportTime.of(seconds) else panic("it's a time")) }
}

fn read_be128(edit fields: cursor.Cursor) -> i128 {
  high = i128(fields.be64())
  (high << 64) + fields.be64()
}

pub fn with_byte(take bytes: List<u8>, at: Int, byte: u8) -> List<u8> {
  bytes[at] = byte
  bytes
}
