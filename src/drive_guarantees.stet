// The rules that span several of one drive's readings. The program calls none of these functions.
// Each story is proved to end well for every drive and every reading. guarantees.stet has those for
// the whole table.
part of drives

// What `merge` makes of a copy, for claims, which can't call a function that edits.
pub fn Drive.merged(self, reading: Reading, arrived: Moment) -> (Drive, Outcome) {
  var drive = copy self
  outcome = drive.merge(reading, arrived)
  (drive, outcome)
}

// However often a drive's counters slip, and however its readings are delayed, repeated or lost, it
// stays in its epoch and is never shut out, as long as each reading goes on from those before it.
pub fn slips_open_no_epoch(take drive: Drive, readings: [Reading], times: [Moment]) -> Bool {
  proved require times.size == readings.size
  proved require every later in readings {
    if later.sequence > drive.newest.sequence {
      later.goes_on_from(drive.newest.power_ons, drive.open_epoch.bytes_written)
    }
  }

  proved require every earlier in readings {
    every later in readings {
      if later.sequence > earlier.sequence {
        later.goes_on_from(earlier.power_ons, earlier.counters.bytes_written)
      }
    }
  }

  claim result

  before = copy drive
  for at, reading in readings {
    invariant every later in readings {
      if later.sequence > drive.newest.sequence {
        later.goes_on_from(drive.newest.power_ons, drive.open_epoch.bytes_written)
      }
    }

    _ = drive.merge(reading, times[at])
  }

  drive.closed_epochs == before.closed_epochs and drive.is_shut_out == before.is_shut_out
}

// Two readings from soon after a rebuild give one new epoch, whatever their power-on counts have
// reached, and whether the first comes before the second, after it or never.
pub proof fn rebuild_is_found_in_any_order(
  drive: Drive,
  first: Reading,
  second: Reading,
  sooner: Moment,
  later: Moment,
) {
  require drive.epochs().size < max_epochs
  require drive.newest.sequence < first.sequence < second.sequence
  require second.power_ons >= first.power_ons and second.counters.is_at_least(first.counters)
  require 2 * second.counters.bytes_written < drive.open_epoch.bytes_written

  spec epochs = drive.epochs() + [second.counters]
  claim drive.merged(first, sooner).0.merged(second, later).0.epochs() == epochs
  claim drive.merged(second, sooner).0.merged(first, later).0.epochs() == epochs
  claim drive.merged(second, later).0.epochs() == epochs
}

// Drives that differ only in their times stay that way, and give a reading the same outcome,
// whenever it reaches each of them.
pub proof fn time_plays_no_part(
  one: Drive,
  other: Drive,
  reading: Reading,
  arrived: Moment,
  other_arrived: Moment,
) {
  require one.without_time() == other.without_time()

  spec merged = one.merged(reading, arrived)
  spec other_merged = other.merged(reading, other_arrived)
  claim merged.0.without_time() == other_merged.0.without_time() and merged.1 == other_merged.1
}

spec fn Drive.without_time(self) -> Drive { Drive { ..self, last_report: none } }
