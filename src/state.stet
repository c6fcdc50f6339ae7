// The saved table of drives.
import siphash
import server/saved_state
import server/store
import ./drives { Counters, Drive, Outcome, Report, Serial }

type Secret = [u8; 16]

// A serial's keyed hash decides where its drive goes, so a sender can't choose the spot. The serial
// comes after it, to keep two drives apart even if their hashes are equal.
type Place = (u64, Serial)

pub type State {
  secret: Secret? = none,  // It's drawn for the first drive, and saved along with it.
  drives: store.Table<Place, Drive> = store.Table(),
}

pub State is store.Tables

pub const database = saved_state.Database<State>.new()

pub State is saved_state.Stored {
  // This runs after every change, and nothing is saved if a rule is broken.
  fn rules(before: State, after: State, edit tx: saved_state.Tx) {
    totals_hold = after.drives.all_changes(before.drives, (_, was, now) => {
      earlier = was else return true
      now is some(drive) and drive.has_worn_from(earlier)
    })

    kept_totals = tx.keeps_rule("lifetime totals never go down", totals_hold)
    proved require kept_totals

    epochs_hold = after.drives.all_changes(before.drives, (_, was, now) => {
      earlier = was else return true
      now is some(drive) and drive.keeps_closed_epochs_of(earlier)
    })

    kept_epochs = tx.keeps_rule("a closed epoch never changes", epochs_hold)
    proved require kept_epochs

    // With another secret, no saved drive could be found again.
    secret_holds = before.secret is none or after.secret == before.secret
    kept_secret = tx.keeps_rule("the secret never changes", secret_holds)
    proved require kept_secret
  }
}

fn place_of(secret: Secret, serial: Serial) -> Place {
  claim result.0 == siphash.siphash(secret, serial.bytes) and result.1 == serial

  (siphash.siphash(secret, serial.bytes), serial)
}

fn new_secret() -> Secret {
  // Every byte of it comes from the system's unpredictable source.
  claim any Random.bytes(_) returned drawn { result[..] == drawn }

  var secret: Secret = [0; 16]
  for at, byte in Random.bytes(16) { secret[at] = byte }

  secret
}

// Returns an empty list for a drive that has never reported.
pub fn State.epochs(self, serial: Serial) -> List<Counters> {
  claim result.size <= drives.max_epochs

  secret = @secret else return []
  drive = @drives.get(place_of(secret, serial)) else return []
  drive.epochs()
}

// Every drive is still there, with no total lower and no closed epoch changed.
spec fn State.follows(self, before: State) -> Bool {
  every place: Place {
    if before.drives.row(place) is some(earlier) {
      @drives.row(place) is some(drive)
        and drive.has_worn_from(earlier)
        and drive.keeps_closed_epochs_of(earlier)
    }
  }
}

// A full table turns new drives away, since evicting one would lower its totals.
fn State.merge(edit self, report: Report, max_drives: Size) -> Outcome {
  claim @follows(old self)

  // No other serial's drive is touched, whatever the hashes are.
  claim every place: Place {
    if place.1 != report.serial { @drives.row(place) == (old @drives).row(place) }
  }

  claim if result is :stale | :refused(:too_many_drives) { identical(self, old self) }

  // A secret is kept for good, and the first one is freshly drawn.
  claim if old @secret is not none { @secret == old @secret }
  claim if old @secret is none and @secret is some(saved) {
    any new_secret() returned drawn { saved == drawn }
  }

  secret = @secret else new_secret()
  place = place_of(secret, report.serial)
  var drive = @drives.get(place) else {
    if @drives.size() >= max_drives { return :refused(:too_many_drives) }
    @secret = secret
    @drives.insert(place, Drive(report.reading))
    return :first_seen
  }

  // A flood of stale or refused reports mustn't cost a write each.
  was_past_last_epoch = drive.is_past_last_epoch
  outcome = drive.merge(report.reading)
  if outcome is not :stale and not was_past_last_epoch { @drives.put(place, drive) }
  outcome
}

// Merges the reports in order, and returns an outcome for each.
pub fn State.merge_all(edit self, reports: [Report], max_drives: Size) -> List<Outcome> {
  claim @follows(old self)

  var outcomes = List<Outcome>()
  for report in reports {
    invariant @follows(old self)

    outcomes.push(@merge(report, max_drives))
  }

  outcomes
}
