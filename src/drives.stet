// One drive's wear, and the rules for merging a reading into it.
must not panic

part drive_guarantees

import addr
import server/store

pub const max_serial_size = 20

// A quota, since anyone can send a report that opens an epoch.
pub const max_epochs = 100

pub type Serial = Text where 1 <= it.size <= max_serial_size and it.bytes.all(c => c is '!'..='~')

// A serial and then zeros, as a datagram has it. It sorts as the serial does, and a search needn't
// follow a pointer.
pub type Padded = [u8; max_serial_size]

pub fn padded(serial: Serial) -> Padded {
  claim result[..serial.size] == serial.bytes
  claim every at in serial.size..max_serial_size { result[at] == 0 }

  var field: Padded = [0; max_serial_size]
  for at, byte in serial.bytes { field[at] = byte }

  field
}

// A drive's running totals since it was built or last rebuilt.
pub data Counters { bytes_written: u64, erase_cycles: u64, reallocated_blocks: u64 }

// What one report says about a drive. The sequence number rises with each report that it sends.
pub data Reading { sequence: u64, power_ons: u32, counters: Counters }

pub data Report { serial: Serial, reading: Reading }

// A report, and when it arrived by the collector's clock. Its sender is only for the log.
pub data Received { report: Report, at: Moment, sender: addr.Endpoint? = none }

// A counter added up over epochs, which can take more than 64 bits. It's built on i128, the widest
// type that `+` and `sum` work on.
pub type Total = i128 where it >= 0

pub data Lifetime { bytes_written: Total, erase_cycles: Total, reallocated_blocks: Total }

// An epoch is the time between two rebuilds.
pub type Drive {
  pub readonly newest: Reading,
  pub readonly closed_epochs: List<Counters> = [],  // oldest first
  pub readonly open_epoch: Counters,

  // It was rebuilt when there was no room for another epoch. Without this mark, its later readings
  // would pass for the last epoch's as soon as their power-on count caught up.
  pub readonly is_shut_out: Bool = false,

  // When `newest` arrived. It's none if that was before times were saved.
  pub readonly last_report: Moment? = none,
}
  where closed_epochs.size < max_epochs
    and (not is_shut_out or closed_epochs.size + 1 == max_epochs)

pub Drive is Equal

// Existing data folders have the mark under this name.
pub Drive is store.Row { is_shut_out as "is_past_last_epoch" }

pub type Rejection = too_many_epochs | too_many_drives | sequence_far_behind

pub type Outcome =
  | first_seen
  | updated
  | opened_epoch(Int)
  | stale
  | rejected(Rejection)
  | newly_shut_out  // It's rejected for too many epochs, and is the one that marks its drive.

pub spec fn Outcome.is_accepted(self) -> Bool { self is :first_seen | :updated | :opened_epoch(_) }

pub fn Outcome.changes_drive(self) -> Bool {
  match self {
    :first_seen | :updated | :opened_epoch(_) | :newly_shut_out => true
    :stale | :rejected(_) => false
  }
}

// The harm that must never happen, in terms of the epochs that two queries show, oldest first.
pub spec fn no_total_fell(earlier: [Counters], later: [Counters]) -> Bool {
  later.sum(it => it.bytes_written) >= earlier.sum(it => it.bytes_written)
    and later.sum(it => it.erase_cycles) >= earlier.sum(it => it.erase_cycles)
    and later.sum(it => it.reallocated_blocks) >= earlier.sum(it => it.reallocated_blocks)
}

// Every epoch but the last is closed.
pub spec fn no_closed_epoch_changed(earlier: [Counters], later: [Counters]) -> Bool {
  later.size >= earlier.size and every at in 0..earlier.size - 1 { later[at] == earlier[at] }
}

// The reading shows no rebuild: its power-on count hasn't fallen, and it has at least half as many
// bytes written.
spec fn Reading.goes_on_from(self, power_ons: u32, bytes_written: u64) -> Bool {
  @power_ons >= power_ons and 2 * @counters.bytes_written >= bytes_written
}

pub fn Drive.new(first: Reading, arrived: Moment) -> Drive {
  claim result.newest == first and result.epochs() == [first.counters]
  claim result.last_report == some(arrived)

  Drive { newest: first, open_epoch: first.counters, last_report: arrived }
}

pub fn Drive.epochs(self) -> List<Counters> { @closed_epochs + [@open_epoch] }

pub fn lifetime(epochs: [Counters]) -> Lifetime {
  claim result.bytes_written == epochs.sum(epoch => epoch.bytes_written)
  claim result.erase_cycles == epochs.sum(epoch => epoch.erase_cycles)
  claim result.reallocated_blocks == epochs.sum(epoch => epoch.reallocated_blocks)

  Lifetime {
    bytes_written: epochs.sum(epoch => i128(epoch.bytes_written)),
    erase_cycles: epochs.sum(epoch => i128(epoch.erase_cycles)),
    reallocated_blocks: epochs.sum(epoch => i128(epoch.reallocated_blocks)),
  }
}

// Whether none of this drive's lifetime totals is below what it was.
pub fn Drive.has_worn_from(self, earlier: Drive) -> Bool {
  claim result == no_total_fell(earlier.epochs(), @epochs())

  now = lifetime(@epochs())
  then = lifetime(earlier.epochs())
  now.bytes_written >= then.bytes_written
    and now.erase_cycles >= then.erase_cycles
    and now.reallocated_blocks >= then.reallocated_blocks
}

// Whether every epoch that was closed is still there, as it was.
pub fn Drive.keeps_closed_epochs_of(self, earlier: Drive) -> Bool {
  claim result == no_closed_epoch_changed(earlier.epochs(), @epochs())

  count = earlier.closed_epochs.size
  count <= @closed_epochs.size and @closed_epochs[..count] == earlier.closed_epochs
}

pub fn Drive.merge(edit self, reading: Reading, arrived: Moment) -> Outcome {
  spec before = old self
  spec is_newer = reading.sequence > before.newest.sequence
  spec has_gone_on = reading.goes_on_from(before.newest.power_ons, before.open_epoch.bytes_written)

  // Whatever the reading says, no total falls and no closed epoch changes.
  claim @has_worn_from(before) and @keeps_closed_epochs_of(before)

  // A reading that isn't newer is stale, or is rejected if it's less than half as far along.
  claim (result is :stale | :rejected(:sequence_far_behind)) == not is_newer
  claim (result is :rejected(:sequence_far_behind))
    == (2 * reading.sequence < before.newest.sequence)

  // The outcome says whether the drive has changed. Shutting it out only marks it.
  claim result.changes_drive() == (self != before)
  claim match result {
    :stale | :rejected(:sequence_far_behind) => self == before
    :rejected(reason) => reason is :too_many_epochs and before.is_shut_out and self == before
    :newly_shut_out => self == Drive { ..before, is_shut_out: true }
    :updated | :opened_epoch(_) => @newest == reading and not @is_shut_out
    :first_seen => false
  }

  // An accepted reading sets the time, even with no new wear or an earlier clock. No other does.
  claim @last_report == if result.is_accepted() { some(arrived) } else { before.last_report }

  // Only a drive that has used all of its epochs is shut out, and then nothing changes it again.
  claim if result is :newly_shut_out | :rejected(:too_many_epochs) {
    before.epochs().size == max_epochs
  }

  claim if before.is_shut_out { self == before }

  // A newer reading that shows a rebuild closes the open epoch, if there's room for another.
  claim if is_newer and not has_gone_on {
    if before.epochs().size < max_epochs {
      result is :opened_epoch(_)
    } else {
      result is :newly_shut_out | :rejected(:too_many_epochs)
    }
  }

  claim if result is :opened_epoch(number) {
    @closed_epochs == before.epochs()
      and @open_epoch == reading.counters
      and number == @epochs().size
  }

  // A small slip in a counter never counts a drive's wear twice, or shuts the drive out.
  claim if has_gone_on {
    @closed_epochs == before.closed_epochs and @is_shut_out == before.is_shut_out
  }

  // A rebuilt drive never looks idle behind an old total that's more than twice its own.
  claim if result.is_accepted() {
    @open_epoch.bytes_written <= 2 * reading.counters.bytes_written
  }

  // Any newer reading that shows no rebuild goes into the open epoch.
  claim (result is :updated) == (is_newer and not before.is_shut_out and has_gone_on)
  claim if result is :updated {
    @closed_epochs == before.closed_epochs
      and @open_epoch == highest(before.open_epoch, reading.counters)
  }

  // A sequence that started over, or a forged number, can silence a drive for good.
  if is_less_than_half(reading.sequence, @newest.sequence) {
    return :rejected(:sequence_far_behind)
  }

  // Counters are running totals, so a duplicate or a late reading has nothing to add. This comes
  // before the test for a rebuild, which a late reading's lower counters would pass.
  if reading.sequence <= @newest.sequence { return :stale }

  if @is_shut_out { return :rejected(:too_many_epochs) }

  was_rebuilt = @was_rebuilt_before(reading)
  if was_rebuilt and @closed_epochs.size + 1 == max_epochs {
    @is_shut_out = true
    return :newly_shut_out
  }

  @newest = reading
  @last_report = arrived
  if was_rebuilt {
    @closed_epochs.push(@open_epoch)
    @open_epoch = reading.counters
    :opened_epoch(@closed_epochs.size + 1)
  } else {
    @open_epoch = highest(@open_epoch, reading.counters)
    :updated
  }
}

// A rebuilt drive's power-on count may have caught up by the time that a reading arrives, and then
// its bytes written give it away. A smaller fall in those means that it lost its last few writes.
fn Drive.was_rebuilt_before(self, reading: Reading) -> Bool {
  reading.power_ons < @newest.power_ons
    or is_less_than_half(reading.counters.bytes_written, @open_epoch.bytes_written)
}

fn is_less_than_half(part: u64, whole: u64) -> Bool { 2 * i128(part) < whole }

pub spec fn Counters.is_at_least(self, other: Counters) -> Bool {
  @bytes_written >= other.bytes_written
    and @erase_cycles >= other.erase_cycles
    and @reallocated_blocks >= other.reallocated_blocks
}

fn highest(a: Counters, b: Counters) -> Counters {
  // No wear is lost, and none is invented.
  claim result.is_at_least(a) and result.is_at_least(b)
  claim [a.bytes_written, b.bytes_written].has(result.bytes_written)
    and [a.erase_cycles, b.erase_cycles].has(result.erase_cycles)
    and [a.reallocated_blocks, b.reallocated_blocks].has(result.reallocated_blocks)

  Counters {
    bytes_written: max(a.bytes_written, b.bytes_written),
    erase_cycles: max(a.erase_cycles, b.erase_cycles),
    reallocated_blocks: max(a.reallocated_blocks, b.reallocated_blocks),
  }
}
