// The saved table of drives.
import arrays
import siphash
import server/saved_state
import server/store
import ./drives { Counters, Drive, Outcome, Report, Serial }

type Secret = [u8; 16]

// A serial's keyed hash decides where its drive goes, so a sender can't choose the spot. The serial
// comes after it, to keep two drives apart even if their hashes are equal.
type Place = (u64, Serial)

pub type State {
  secret: Secret? = none,  // It's drawn for the first drive, and saved along with it.
  drives: store.Table<Place, Drive> = store.Table(),
}

pub State is store.Tables

pub const database = saved_state.Database<State>.new()

pub State is saved_state.Stored {
  // This runs after every change, and nothing is saved if a rule is broken.
  fn rules(before: State, after: State, edit tx: saved_state.Tx) {
    totals_hold = after.drives.all_changes(before.drives, (_, was, now) => {
      earlier = was else return true
      now is some(drive) and drive.has_worn_from(earlier)
    })

    tx.guard_rule("lifetime totals never go down", totals_hold)

    epochs_hold = after.drives.all_changes(before.drives, (_, was, now) => {
      earlier = was else return true
      now is some(drive) and drive.keeps_closed_epochs_of(earlier)
    })

    tx.guard_rule("a closed epoch never changes", epochs_hold)

    // With another secret, no saved drive could be found again.
    secret_holds = before.secret is none or after.secret == before.secret
    tx.guard_rule("the secret never changes", secret_holds)
  }
}

fn place_of(secret: Secret, serial: Serial) -> Place {
  (siphash.siphash(secret, serial.bytes), serial)
}

fn new_secret() -> Secret {
  drawn = Random.bytes(16)
  arrays.filled_by(i => drawn[i])
}

// Returns an empty list for a drive that has never reported.
pub fn State.epochs(self, serial: Serial) -> List<Counters> {
  secret = @secret else return []
  drive = @drives.get(place_of(secret, serial)) else return []
  drive.epochs()
}

// A full table turns new drives away, since evicting one would lower its totals.
fn State.merge(edit self, report: Report, max_drives: Size) -> Outcome {
  secret = @secret else new_secret()
  place = place_of(secret, report.serial)
  var drive = @drives.get(place) else {
    if @drives.size() >= max_drives { return :refused(:too_many_drives) }
    @secret = secret
    @drives.insert(place, Drive(report.reading))
    return :first_seen
  }

  outcome = drive.merge(report.reading)
  if outcome is :updated | :opened_epoch(_) { @drives.put(place, drive) }
  outcome
}

// Merges the reports in order, and returns an outcome for each.
pub fn State.merge_all(edit self, reports: [Report], max_drives: Size) -> List<Outcome> {
  var outcomes = List<Outcome>()
  for report in reports { outcomes.push(@merge(report, max_drives)) }

  outcomes
}
