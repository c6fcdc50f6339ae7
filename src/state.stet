// The saved table of drives.
import server/saved_state
import server/store
import ./drives { Counters, Drive, Outcome, Report, Serial }

pub type State { drives: store.Table<Serial, Drive> = store.Table() }

pub State is store.Tables

pub const database = saved_state.Database<State>.new()

pub State is saved_state.Stored {
  fn rules(_before: State, _after: State, edit _tx: saved_state.Tx) {}
}

// Returns an empty list for a drive that has never reported.
pub fn State.epochs(self, serial: Serial) -> List<Counters> {
  drive = @drives.get(serial) else return []
  drive.epochs()
}

pub fn State.merge(edit self, report: Report) -> Outcome {
  var drive = @drives.get(report.serial) else {
    @drives.insert(report.serial, Drive(report.reading))
    return :first_seen
  }

  outcome = drive.merge(report.reading)
  if outcome is :updated | :opened_epoch(_) { @drives.put(report.serial, drive) }
  outcome
}
