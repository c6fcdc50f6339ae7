// The rules that span several changes, in terms of what a query shows. Nothing calls these
// functions. Each one plays out a story, and is proved to end well for every table and every
// report.
part of state

// An accepted report is what a query for its serial finds, and no later report takes its wear away.
pub fn accepted_report_is_found(
  edit state: State,
  report: Report,
  arrived: Moment,
  later: [Received],
  max_drives: Size,
) -> ProofOnly<Bool> {
  proved require state.is_valid()

  claim result

  outcome = state.merge(report, arrived, max_drives)
  at_once = state.epochs(report.serial)
  _ = state.merge_all(later, max_drives)
  afterward = state.epochs(report.serial)

  spec wear = report.reading.counters
  spec is_found = at_once.last() is some(open)
    and (if outcome is :updated { open.is_at_least(wear) } else { open == wear })
    and any epoch in afterward { epoch.is_at_least(wear) }
  proof_only(if outcome.is_accepted() { is_found } else { true })
}

// Whatever arrives between two queries, no lifetime total falls and no closed epoch changes.
pub fn queries_never_go_back(
  edit state: State,
  serial: Serial,
  reports: [Received],
  max_drives: Size,
) -> ProofOnly<Bool> {
  claim result

  earlier = state.epochs(serial)
  _ = state.merge_all(reports, max_drives)
  later = state.epochs(serial)
  proof_only(
    drives.no_total_fell(earlier, later) and drives.no_closed_epoch_changed(earlier, later)
  )
}

// A report that arrives again leaves the table exactly as it was, at any time and even with others
// in between. That includes a drive's first report, and one that was rejected.
pub fn repeat_leaves_table_alone(
  edit state: State,
  report: Report,
  arrived: Moment,
  between: [Received],
  arrived_again: Moment,
  max_drives: Size,
) -> ProofOnly<Bool> {
  proved require state.is_valid()

  claim result

  _ = state.merge(report, arrived, max_drives)
  _ = state.merge_all(between, max_drives)
  spec after_once = state
  outcome = state.merge(report, arrived_again, max_drives)
  proof_only(identical(state, after_once) and not outcome.is_accepted())
}

// A drive that has gone quiet never looks fresh, whatever other drives send and however often the
// network repeats its own old reports.
pub fn quiet_drive_keeps_its_time(
  edit state: State,
  serial: Serial,
  reports: [Received],
  max_drives: Size,
) -> ProofOnly<Bool> {
  proved require state.drive_of(serial) is some(drive) and every received in reports {
    received.report.serial != serial or received.report.reading.sequence <= drive.newest.sequence
  }

  claim result

  spec before = state.drive_of(serial)
  for received in reports { _ = state.merge(received.report, received.at, max_drives) }

  proof_only(state.drive_of(serial) == before)
}

// The two tables have the same drives, though their secrets may differ. Two new tables do.
spec fn are_alike(one: State, other: State) -> Bool {
  one.is_valid()
    and other.is_valid()
    and one.drives.count_in(:all) == other.drives.count_in(:all)
    and every serial: Serial { one.drive_of(serial) == other.drive_of(serial) }
}

// Collectors that differ only in their secrets stay that way, give each report the same outcome,
// and find the same epochs for each query. Replies and the log are made from just those.
pub fn secret_is_hidden(
  edit one: State,
  edit other: State,
  report: Report,
  arrived: Moment,
  asked: Serial,
  max_drives: Size,
) -> ProofOnly<Bool> fails nothing {
  proved require are_alike(one, other)

  claim result

  outcome = one.merge(report, arrived, max_drives)
  other_outcome = other.merge(report, arrived, max_drives)
  epochs = one.epochs(asked)
  other_epochs = other.epochs(asked)
  proof_only(outcome == other_outcome and epochs == other_epochs and are_alike(one, other))
}
