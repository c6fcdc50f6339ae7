// The saved table of drives.
import server/saved_state
import server/store
import ./drives { Drive, Outcome, Report, Serial }

pub type State { drives: store.Table<Serial, Drive> = store.Table() }

pub State is store.Tables

pub const database = saved_state.Database<State>.new()

pub State is saved_state.Stored {
  fn rules(_before: State, _after: State, edit _tx: saved_state.Tx) {}
}

pub fn State.merge(edit self, report: Report) -> Outcome {
  var drive = @drives.get(report.serial) else {
    @drives.insert(report.serial, Drive(report.reading))
    return :first_seen
  }

  outcome = drive.merge(report.reading)
  if outcome is :updated | :opened_epoch(_) { @drives.put(report.serial, drive) }
  outcome
}
