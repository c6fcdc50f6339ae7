import u128
import ./drives { Drive, Lifetime, Serial }
import ./listing { ReportTime }
import ./model { plain_page }
import ./samples { morning, numbered_serials, odd_serials, reading }

// These are on both sides of 64 bits. There are few of them, so that they often tie.
const totals: List<i128> = [
  0,
  1,
  2,
  1 << 63,
  (1 << 64) - 1,
  1 << 64,
  (1 << 64) + 1,
  100 * ((1 << 64) - 1),
]

type Pick = Int where 0 <= it < 8

data Sketch {
  serial: Pick,
  bytes: Pick,
  erases: Pick,
  blocks: Pick,
  sequence: u64,
  last_report: ReportTime?,
}

fn Sketch.row(self) -> Row {
  lifetime = Lifetime {
    bytes_written: totals[@bytes],
    erase_cycles: totals[@erases],
    reallocated_blocks: totals[@blocks],
  }

  Row {
    serial: odd_serials[@serial],
    epoch_count: 1,
    is_shut_out: false,
    sequence: @sequence,
    lifetime,
    last_report: @last_report,
  }
}

test "a page is what sorting each drive's latest row would give" (
  sketches: List<Sketch>,
  marked_serial: Pick,
  marked_total: Pick,
  max_rows: Pick,
) {
  var fleet = SortedFleet(), latest = Map<Serial, Row>()
  for row in sketches.map(it => it.row()) {
    fleet.put(row)
    latest[row.serial] = row
  }

  serial = odd_serials[marked_serial]
  bookmarks: List<Bookmark?> = [
    none,
    Bookmark { serial, total: u128.wrap(totals[marked_total]) },
    Bookmark { serial, total: u128.zero },
    Bookmark { serial, total: u128.max_value },
  ]
  for order in Order.all {
    for bookmark in bookmarks {
      expect fleet.page(order, bookmark, max_rows)
        == plain_page(latest.values(), order, bookmark, max_rows)
    }
  }
}

test "pages stay right through many more changes than may be put off" {
  var fleet = SortedFleet(), latest = Map<Serial, Row>()
  numbered = numbered_serials(1000)
  for step in 0..25_000 {
    serial = numbered[step * 7 % 1000]
    row = Row(serial, Drive(reading(1, u64(step), u64(step % 13)), morning))
    fleet.put(row)
    latest[serial] = row
    expect fleet.by_order.all(keys => key_set.has_few_pending(keys))
  }

  for order in Order.all {
    expect fleet.page(order, none, 1000) == plain_page(latest.values(), order, none, 1000)
  }
}
