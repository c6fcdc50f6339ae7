import u128
import ./drives { Drive, Lifetime, Serial }
import ./listing { ReportTime }
import ./model { plain_page }
import ./samples { morning, numbered_serials, reading }

// Serials that begin alike or are at the ends of the range, and totals on both sides of 64 bits.
// There are few of each, so that they often tie.
const serials: List<Serial> = [
  "!", "A", "A!", "AA", "B", "a", "~~~~~~~~~~~~~~~~~~~!", "~~~~~~~~~~~~~~~~~~~~",
]

const totals: List<i128> = [
  0,
  1,
  2,
  1 << 63,
  (1 << 64) - 1,
  1 << 64,
  (1 << 64) + 1,
  100 * ((1 << 64) - 1),
]

type Pick = Int where 0 <= it < 8

data Sketch {
  serial: Pick,
  bytes: Pick,
  erases: Pick,
  blocks: Pick,
  sequence: u64,
  last_report: ReportTime?,
}

fn Sketch.row(self) -> Row {
  lifetime = Lifetime {
    bytes_written: totals[@bytes],
    erase_cycles: totals[@erases],
    reallocated_blocks: totals[@blocks],
  }

  Row {
    serial: serials[@serial],
    epoch_count: 1,
    is_shut_out: false,
    sequence: @sequence,
    lifetime,
    last_report: @last_report,
  }
}

test "a page is what sorting each drive's latest row would give" (
  sketches: List<Sketch>,
  marked_serial: Pick,
  marked_total: Pick,
  max_rows: Pick,
) {
  var fleet = SortedFleet(), latest = Map<Serial, Row>()
  for row in sketches.map(it => it.row()) {
    fleet.put(row)
    latest[row.serial] = row
  }

  serial = serials[marked_serial]
  bookmarks: List<Bookmark?> = [
    none,
    Bookmark { serial, total: u128.wrap(totals[marked_total]) },
    Bookmark { serial, total: u128.zero },
    Bookmark { serial, total: u128.max_value },
  ]
  for order in Order.all {
    for bookmark in bookmarks {
      expect fleet.page(order, bookmark, max_rows)
        == plain_page(latest.values(), order, bookmark, max_rows)
    }
  }
}

test "pages stay right through many more changes than may be put off" {
  var fleet = SortedFleet(), latest = Map<Serial, Row>()
  numbered = numbered_serials(1000)
  for step in 0..25_000 {
    serial = numbered[step * 7 % 1000]
    row = Row(serial, Drive(reading(1, u64(step), u64(step % 13)), morning))
    fleet.put(row)
    latest[serial] = row
    expect fleet.by_order.all(keys => keys.pending.size < keys.max_pending())
  }

  for order in Order.all {
    expect fleet.page(order, none, 1000) == plain_page(latest.values(), order, none, 1000)
  }
}

fn key_of(serial: Pick, is_worn: Bool) -> SortKey {
  Bookmark {
    serial: serials[serial],
    total: if is_worn { u128.max_value } else { u128.zero },
  }.sort_key()
}

type Step = add(Pick, Bool) | remove(Pick, Bool) | settle

test "keys read as a plain set does, whenever their changes are settled" (steps: List<Step>) {
  var keys = KeySet(room: 0), plain = Set<SortKey>()
  for step in steps {
    match step {
      :add(serial, is_worn) => {
        keys.set(key_of(serial, is_worn), is_present: true)
        plain.add(key_of(serial, is_worn))
      }
      :remove(serial, is_worn) => {
        keys.set(key_of(serial, is_worn), is_present: false)
        plain.swap_remove(key_of(serial, is_worn))
      }
      :settle => keys.settle()
    }

    all = plain.keys().sorted()
    for count in [0, 1, 3, 17] {
      expect keys.first_after(none, count) == all.first_items(count)
      for last in [key_of(0, true), key_of(4, true), key_of(2, false), key_of(7, false)] {
        expect keys.first_after(last, count) == all.filter(it => it > last).first_items(count)
      }
    }
  }
}
