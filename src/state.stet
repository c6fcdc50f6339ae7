// The saved table of drives.
part guarantees

import siphash
import server/saved_state
import server/store
import ./drives { Counters, Drive, Outcome, Received, Report, Serial }

type Secret = [u8; 16]

// A serial's keyed hash decides where its drive goes, so a sender can't choose the spot. The serial
// comes after it, to keep two drives apart even if their hashes are equal.
type Place = (u64, Serial)

// Enough for a FleetCache to catch up with a batch, without reading the whole table again.
pub const remembered_edits = 4_096

pub type State {
  secret: Secret? = none,  // It's drawn for the first drive, and saved along with it.
  drives: store.Table<Place, Drive> = store.Table(max_history: remembered_edits),
}

pub State is store.Tables

pub const database = saved_state.Database<State>.new()

pub State is saved_state.Stored {
  // This runs after every change, and nothing is saved if a rule is broken.
  fn rules(before: State, after: State, edit tx: saved_state.Tx) {
    totals_hold = after.drives.all_changes(before.drives, (_, was, now) => {
      earlier = was else return true
      now is some(drive) and drive.has_worn_from(earlier)
    })

    kept_totals = tx.keeps_rule("lifetime totals never go down", totals_hold)
    proved require kept_totals

    epochs_hold = after.drives.all_changes(before.drives, (_, was, now) => {
      earlier = was else return true
      now is some(drive) and drive.keeps_closed_epochs_of(earlier)
    })

    kept_epochs = tx.keeps_rule("a closed epoch never changes", epochs_hold)
    proved require kept_epochs

    // With another secret, no saved drive could be found again.
    secret_holds = before.secret is none or after.secret == before.secret
    kept_secret = tx.keeps_rule("the secret never changes", secret_holds)
    proved require kept_secret

    if not tx.skips_proof {
      proved require if before.is_valid() { after.is_valid() }
    }
  }
}

// No drive is saved without the secret that finds it. Every change is proved to keep this true.
spec fn State.is_valid(self) -> Bool {
  @secret is not none or every place: Place { @drives.row(place) is none }
}

pub proof fn new_state_is_valid() { claim State {}.is_valid() }

fn place_of(secret: Secret, serial: Serial) -> Place {
  claim result.0 == siphash.siphash(secret, serial.bytes) and result.1 == serial

  (siphash.siphash(secret, serial.bytes), serial)
}

fn new_secret() -> Secret {
  // Every byte of it comes from the system's unpredictable source.
  claim any Random.bytes(_) returned drawn { result[..] == drawn }

  var secret: Secret = [0; 16]
  for at, byte in Random.bytes(16) { secret[at] = byte }

  secret
}

// The drive that a query for this serial finds.
spec fn State.drive_of(self, serial: Serial) -> Drive? {
  @drives.row(place_of(try @secret, serial))
}

spec fn State.is_full(self, max_drives: Size) -> Bool { @drives.count_in(:all) >= max_drives }

// Returns an empty list for a drive that has never reported.
pub fn State.epochs(self, serial: Serial) -> List<Counters> uses nothing {
  claim result.size <= drives.max_epochs
  claim if @drive_of(serial) is some(drive) { result == drive.epochs() } else { result.is_empty() }

  secret = @secret else return []
  drive = @drives.get(place_of(secret, serial)) else return []
  drive.epochs()
}

pub fn State.drive_count(self) -> Size { @drives.size() }

pub fn State.each_drive(self, visit: fn(Serial, Drive)) {
  for row in @drives.all() { visit(row.key().1, row.value()) }
}

// How far the table's history of saved edits has come.
pub fn State.position(self) -> Int { @drives.watch_position() }

// Visits the drive that each edit saved, in order. Returns false if some of them are forgotten.
pub fn State.each_edit_since(self, position: Int, visit: fn(Serial, Drive)) -> Bool {
  @drives.edits_since(position, (place, drive) => {
    visit(place.1, drive else panic("no drive is ever dropped"))
  })
}

// Every drive is still there, with no total lower and no closed epoch changed.
spec fn State.follows(self, before: State) -> Bool {
  every place: Place {
    if before.drives.row(place) is some(earlier) {
      @drives.row(place) is some(drive)
        and drive.has_worn_from(earlier)
        and drive.keeps_closed_epochs_of(earlier)
    }
  }
}

// The table has a reading as new as this report's, or has turned its drive away for good.
spec fn State.has_dealt_with(self, report: Report, max_drives: Size) -> Bool {
  drive = @drive_of(report.serial) else return @is_full(max_drives)
  drive.newest.sequence >= report.reading.sequence or drive.is_shut_out
}

// A query for the report's serial lists an epoch with all of the report's wear.
spec fn State.shows(self, report: Report) -> Bool {
  @drive_of(report.serial) is some(drive)
    and (drive.open_epoch.is_at_least(report.reading.counters)
      or any epoch in drive.closed_epochs { epoch.is_at_least(report.reading.counters) })
}

// A full table turns new drives away, since evicting one would lower its totals.
fn State.merge(edit self, report: Report, arrived: Moment, max_drives: Size) -> Outcome {
  claim @follows(old self)

  spec before = old self

  // A known drive ends up just as `Drive.merge` leaves it, however full the table is.
  claim if before.drive_of(report.serial) is some(earlier) {
    (drive, outcome) = earlier.merged(report.reading, arrived)
    result == outcome and @drive_of(report.serial) == some(drive)
  }

  // A new drive is taken in if there's room, and only then.
  claim if before.is_valid() and before.drive_of(report.serial) is none {
    if before.is_full(max_drives) {
      result is :rejected(:too_many_drives)
    } else {
      result is :first_seen and @drive_of(report.serial) == some(Drive(report.reading, arrived))
    }
  }

  // Only a new drive takes up room.
  claim if result is :first_seen { not before.is_full(max_drives) }
  claim @drives.count_in(:all)
    == before.drives.count_in(:all) + if result is :first_seen { 1 } else { 0 }

  // No other serial's drive is touched, whatever the hashes are.
  claim every place: Place {
    if place.1 != report.serial { @drives.row(place) == (old @drives).row(place) }
  }

  claim if result is :stale | :rejected(_) { identical(self, old self) }
  claim if before.is_valid() and before.has_dealt_with(report, max_drives) {
    identical(self, before) and not result.is_accepted()
  }

  // A secret is kept for good, and the first one is freshly drawn.
  claim if old @secret is not none { @secret == old @secret }
  claim if old @secret is none and @secret is some(saved) {
    any new_secret() returned drawn { saved == drawn }
  }

  secret = @secret else new_secret()
  place = place_of(secret, report.serial)
  var drive = @drives.get(place) else {
    if @drives.size() >= max_drives { return :rejected(:too_many_drives) }
    @secret = secret
    @drives.insert(place, Drive(report.reading, arrived))
    return :first_seen
  }

  // A flood of stale or rejected reports mustn't cost a write each.
  outcome = drive.merge(report.reading, arrived)
  if outcome.changes_drive() { @drives.put(place, drive) }
  outcome
}

// Merges the reports in order, and returns an outcome for each.
pub fn State.merge_all(edit self, reports: [Received], max_drives: Size) -> List<Outcome>
    uses Random {
  spec was_valid = (old self).is_valid()

  claim @follows(old self)
  claim if old @secret is not none { @secret == old @secret }
  claim if was_valid { @is_valid() }

  // Each report is merged once, in order and with its own time.
  claim result.size == reports.size and State.merge.calls.size == reports.size
  claim before State.merge(_, report, at, limit) {
    received = reports[State.merge.calls.size]
    report == received.report and at == received.at and limit == max_drives
  }

  // No report is skipped, and one that's accepted is there for a query to find.
  claim if was_valid {
    every received in reports { @has_dealt_with(received.report, max_drives) }
  }

  claim if was_valid {
    every at, received in reports {
      if result[at].is_accepted() { @shows(received.report) }
    }
  }

  // Both of those stay true through later batches.
  claim every earlier: Report {
    if was_valid and (old self).has_dealt_with(earlier, max_drives) {
      @has_dealt_with(earlier, max_drives)
    }
  }

  claim every earlier: Report {
    if (old self).shows(earlier) { @shows(earlier) }
  }

  // The table never outgrows its limit.
  claim @drives.count_in(:all) <= max(max_drives, (old @drives).count_in(:all))

  var outcomes = List<Outcome>()
  for done, received in reports {
    // These restate the claims above for the reports so far, even where the prover needs no help.
    invariant @follows(old self)
    invariant if old @secret is not none { @secret == old @secret }
    invariant outcomes.size == done and State.merge.calls.size == done
    invariant every earlier: Report {
      if was_valid and (old self).has_dealt_with(earlier, max_drives) {
        @has_dealt_with(earlier, max_drives)
      }
    }

    invariant every earlier: Report {
      if (old self).shows(earlier) { @shows(earlier) }
    }

    invariant @drives.count_in(:all) <= max(max_drives, (old @drives).count_in(:all))
    invariant if was_valid { @is_valid() }
    invariant if was_valid {
      every at in 0..done { @has_dealt_with(reports[at].report, max_drives) }
    }

    invariant if was_valid {
      every at in 0..done {
        if outcomes[at].is_accepted() { @shows(reports[at].report) }
      }
    }

    outcomes.push(@merge(received.report, received.at, max_drives))
  }

  outcomes
}
