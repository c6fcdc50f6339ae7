// Readings and datagrams for the tests. The bytes are written out here apart from wire.stet, so
// that a slip there can't hide itself.
import ./drives { Counters, Reading }

// Three different counters that all grow with `wear`.
pub fn counters(wear: u64) -> Counters {
  Counters { bytes_written: wear * 1000, erase_cycles: wear * 10, reallocated_blocks: wear }
}

pub fn reading(sequence: u64, power_ons: u32, wear: u64) -> Reading {
  Reading { sequence, power_ons, counters: counters(wear) }
}

fn header(kind: u8, serial: Str) -> List<u8> {
  var bytes = concat(["WEAR", [1, kind], serial])
  bytes.grow_to(26, 0)
  bytes
}

pub fn report_bytes(serial: Str, sent: Reading) -> List<u8> {
  var bytes = header(1, serial)
  bytes.put_be32(sent.power_ons)
  bytes.put_be64(sent.sequence)
  bytes.put_be64(sent.counters.bytes_written)
  bytes.put_be64(sent.counters.erase_cycles)
  bytes.put_be64(sent.counters.reallocated_blocks)
  bytes
}

pub fn with_byte(take bytes: List<u8>, at: Int, byte: u8) -> List<u8> {
  bytes[at] = byte
  bytes
}
