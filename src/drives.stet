// One drive's wear, and the rules for merging a reading into it.
import server/store

pub const max_serial_size = 20

pub type Serial = Text where 1 <= it.size <= max_serial_size and it.bytes.all(c => c is '!'..='~')

// A drive's running totals since it was built or last rebuilt.
pub data Counters { bytes_written: u64, erase_cycles: u64, reallocated_blocks: u64 }

// What one report says about a drive. The sequence number rises with each report that it sends.
pub data Reading { sequence: u64, power_ons: u32, counters: Counters }

pub data Report { serial: Serial, reading: Reading }

pub type Drive { pub readonly newest: Reading, pub readonly open_epoch: Counters }

pub Drive is store.Row

pub type Outcome = first_seen | updated | stale

pub fn Drive.new(first: Reading) -> Drive { Drive { newest: first, open_epoch: first.counters } }

// Counters are running totals, so a duplicate or a late reading has nothing to add.
pub fn Drive.merge(edit self, reading: Reading) -> Outcome {
  if reading.sequence <= @newest.sequence { return :stale }

  @open_epoch = highest(@open_epoch, reading.counters)
  @newest = reading
  :updated
}

fn highest(a: Counters, b: Counters) -> Counters {
  Counters {
    bytes_written: max(a.bytes_written, b.bytes_written),
    erase_cycles: max(a.erase_cycles, b.erase_cycles),
    reallocated_blocks: max(a.reallocated_blocks, b.reallocated_blocks),
  }
}
