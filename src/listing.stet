// What a listing says about each drive, and the orders that it can be in.
must only panic explicitly

import sorted { SortedMap }
import u128 { U128 }
import ./drives { Drive, Lifetime, Serial, max_serial_size }

// By serial, or by a lifetime total, highest first and with ties by serial.
pub type Order = serial | bytes | erases | blocks

pub data Row {
  serial: Serial,
  epoch_count: u16,
  is_shut_out: Bool,
  sequence: u64,  // the highest that was accepted
  lifetime: Lifetime,
} where lifetime.bytes_written >= 0, lifetime.erase_cycles >= 0, lifetime.reallocated_blocks >= 0

pub data Page { drive_count: u64, has_more: Bool, rows: List<Row> }

// A position in an order, which needn't be any drive's. By serial, its total is 0.
pub data Bookmark { serial: Serial, total: U128 }

pub fn Row.new(serial: Serial, drive: Drive) -> Row {
  epochs = drive.epochs()
  Row {
    serial,
    epoch_count: u16(epochs.size),
    is_shut_out: drive.is_past_last_epoch,
    sequence: drive.newest.sequence,
    lifetime: drives.lifetime(epochs),
  }
}

pub fn Row.total(self, order: Order) -> U128 {
  total: i128 = match order {
    :serial => 0
    :bytes => @lifetime.bytes_written
    :erases => @lifetime.erase_cycles
    :blocks => @lifetime.reallocated_blocks
  }

  U128 { high: u64(total >> 64), low: u64.wrap(total) }
}

pub fn Row.bookmark(self, order: Order) -> Bookmark {
  Bookmark { serial: @serial, total: @total(order) }
}

// A serial and then zeros. It sorts as the serial does, and a search needn't follow a pointer.
type Padded = [u8; max_serial_size]

fn padded(serial: Serial) -> Padded {
  var field: Padded = [0; max_serial_size]
  for at, byte in serial.bytes { field[at] = byte }

  field
}

// A key that sorts as a listing does.
pub type Rank = (u64, u64, Padded)

pub fn Bookmark.rank(self) -> Rank {
  (u64.max_value() - @total.high, u64.max_value() - @total.low, padded(@serial))
}

// About 3 ms of work, which is the most that a page may have to wait for.
const max_pending = 8_192

data Change { rank: Rank, is_present: Bool }

// A sorted set of ranks. Its changes are put off and then made in sorted runs, since one at a time
// they miss the cache so often that reports take twice as long.
type Ranks { settled: SortedMap<Rank, ()> = SortedMap.new(), pending: List<Change> = [] }

fn Ranks.set(edit self, rank: Rank, is_present: Bool) {
  @pending.push(Change { rank, is_present })
  if @pending.size >= max_pending { @settle() }
}

fn Ranks.settle(edit self) {
  @pending.sort_by(change => change.rank)  // It's stable, so a rank's latest change stands.
  for change in @pending {
    _ = if change.is_present { @settled.put(change.rank, ()) } else { @settled.remove(change.rank) }
  }

  @pending.clear()
}

// Every drive's row, kept in each order, so that a page takes time only for its own rows.
pub type Ranking { rows: SortedMap<Padded, Row>, by_order: List<Ranks> }
  where by_order.size == Order.all.size

pub fn Ranking.new() -> Ranking {
  Ranking { rows: SortedMap.new(), by_order: Order.all.map(_ => Ranks {}) }
}

// Adds a drive's row, in place of any that it had.
pub fn Ranking.put(edit self, row: Row) {
  earlier = @rows.put(padded(row.serial), row)
  for order in Order.all {
    edit ranks = @by_order[Int(order)]
    if earlier is some(was) {
      if was.total(order) == row.total(order) { continue }
      ranks.set(was.bookmark(order).rank(), is_present: false)
    }

    ranks.set(row.bookmark(order).rank(), is_present: true)
  }
}

// The first drives that come after the bookmark, or the first of all if there's none.
pub fn Ranking.page(edit self, order: Order, bookmark: Bookmark?, max_rows: Size) -> Page {
  claim result.rows.size <= max_rows

  @by_order[Int(order)].settle()
  all = @by_order[Int(order)].settled.iter()
  rest = if bookmark is some(last) { all.greater_than(last.rank()) } else { all }

  var page = Page { drive_count: u64(@rows.size), has_more: false, rows: [] }
  for entry in rest {
    if page.rows.size == max_rows { return Page { ..page, has_more: true } }
    page.rows.push(@rows.get(entry.key.2) else panic("each rank has a row"))
  }

  page
}
