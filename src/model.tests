// A plain collector, written from README.md and NOTES.md, for the real one to be compared with. It
// has no secret, so nothing that agrees with it can give one away. It has no limit on epochs.
import u128
import ./drives { Counters, Lifetime, Reading, Serial }
import ./listing { Bookmark, Order, Page, ReportTime, Row }

pub data Model {
  max_drives: Size,

  // Each drive's epochs, and each epoch's readings, oldest first.
  histories: Map<Text, List<List<Reading>>> = Map(),

  // When each serial's sequence numbers were first heard, in seconds.
  first_heard: Map<(Text, u64), Int> = Map(),
}

// Returns the line that the report is logged with, if any, up to its sender.
pub fn Model.report(edit self, serial: Str, sent: Reading, second: Int) -> Text? {
  _ = @first_heard.get_or_insert((serial, sent.sequence), second)
  if not @histories.has(serial) {
    if @histories.size >= @max_drives {
      return "warn: rejected a report reason=\"too_many_drives\" serial=\"{serial}\""
    }

    @histories[serial] = [[sent]]
    return none
  }

  edit epochs = @histories.get(serial) else panic("it has reported")
  if epochs.any(epoch => epoch.any(it => it.sequence > i128(sent.sequence) * 2)) {
    return "warn: rejected a report reason=\"sequence_far_behind\" serial=\"{serial}\""
  }

  if epochs.any(epoch => epoch.any(it => it.sequence >= sent.sequence)) { return none }

  open = epochs[epochs.size - 1]
  is_rebuilt = open.any(it => {
    sent.power_ons < it.power_ons
      or i128(sent.counters.bytes_written) * 2 < it.counters.bytes_written
  })

  if not is_rebuilt {
    epochs[epochs.size - 1].push(sent)
    return none
  }

  epochs.push([sent])
  "info: opened an epoch serial=\"{serial}\" epoch={epochs.size}"
}

pub fn Model.epochs(self, serial: Str) -> List<Counters> {
  epochs = @histories.get(serial) else return []
  epochs.map(readings => Counters {
    bytes_written: highest(readings.map(it => it.counters.bytes_written)),
    erase_cycles: highest(readings.map(it => it.counters.erase_cycles)),
    reallocated_blocks: highest(readings.map(it => it.counters.reallocated_blocks)),
  })
}

fn highest(values: [u64]) -> u64 { values.max() else panic("an epoch has a reading") }

pub fn Model.lifetime(self, serial: Str) -> Lifetime {
  var total = Lifetime { bytes_written: 0, erase_cycles: 0, reallocated_blocks: 0 }
  for epoch in @epochs(serial) {
    total.bytes_written += epoch.bytes_written
    total.erase_cycles += epoch.erase_cycles
    total.reallocated_blocks += epoch.reallocated_blocks
  }

  total
}

pub fn Model.rows(self) -> List<Row> {
  @histories.map((serial, epochs) => {
    sequence = highest(epochs.flat_map(readings => readings.map(it => it.sequence)))
    Row {
      serial: Serial.of(serial) else panic("it's a serial"),
      epoch_count: u16(epochs.size),
      is_shut_out: false,
      sequence,
      lifetime: @lifetime(serial),
      last_report: ReportTime.of(@first_heard.get((serial, sequence)) else panic("it was heard")),
    }
  })
}

pub fn bookmark_of(row: Row, order: Order) -> Bookmark {
  totals = [
    0,
    row.lifetime.bytes_written,
    row.lifetime.erase_cycles,
    row.lifetime.reallocated_blocks,
  ]
  Bookmark { serial: row.serial, total: u128.wrap(totals[Int(order)]) }
}

fn is_before(first: Bookmark, second: Bookmark) -> Bool {
  first.total > second.total or (first.total == second.total and first.serial < second.serial)
}

// Sorts the whole fleet for each page.
pub fn plain_page(fleet: [Row], order: Order, bookmark: Bookmark?, max_rows: Size) -> Page {
  var rest = fleet.filter(row => {
    if bookmark is some(last) { is_before(last, bookmark_of(row, order)) } else { true }
  })

  rest.sort_with((a, b) => is_before(bookmark_of(a, order), bookmark_of(b, order)))
  Page {
    drive_count: u64(fleet.size),
    has_more: rest.size > max_rows,
    rows: rest.first_items(max_rows),
  }
}
