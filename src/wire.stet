// The datagrams, as bytes.
import ./drives { Counters, Reading, Report, Serial, max_serial_size }

const magic = "WEAR"
const version = 1
const report_kind = 1

const header_size = 6 + max_serial_size
const report_size = header_size + 36

pub type Request = report(Report)

pub type Malformed = wrong_size | wrong_magic | unknown_version | unknown_kind | bad_serial

pub fn parse(bytes: [u8]) -> Request fails Malformed {
  if bytes.size < header_size { fail :wrong_size }
  if not bytes.starts_with(magic) { fail :wrong_magic }
  if bytes[4] != version { fail :unknown_version }
  serial = parse_serial(bytes[6..header_size]) else fail :bad_serial
  if bytes[5] != report_kind { fail :unknown_kind }
  :report(Report { serial, reading: parse_reading(bytes) else fail :wrong_size })
}

// Only zeros may follow the serial, so that each serial has one spelling.
fn parse_serial(field: [u8]) -> Serial? {
  end = field.find_or_end(0)
  if field[end..].any(byte => byte != 0) { return none }
  Serial.of(try field[..end].utf8())
}

fn parse_reading(bytes: [u8]) -> Reading? {
  if bytes.size != report_size { return none }
  Reading {
    power_ons: try bytes.be32(26),
    sequence: try bytes.be64(30),
    counters: Counters {
      bytes_written: try bytes.be64(38),
      erase_cycles: try bytes.be64(46),
      reallocated_blocks: try bytes.be64(54),
    },
  }
}
