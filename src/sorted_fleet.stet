// The drives' rows, kept in each of a listing's orders, and the pages that are read from them.
must only panic explicitly

part sorted_fleet_proofs, walks

import ./drives { Padded, Serial, padded }
import ./key_set { KeySet }
import ./listing { Bookmark, Order, Page, Row, SortKey, are_in_order }

// Every drive's row, kept in each order, so that a page takes time only for its own rows.
pub type SortedFleet { rows: Map<Padded, Row>, by_order: List<KeySet> }
  where by_order.size == Order.all.size
  claim every field: Padded {
    if @rows.get(field) is some(row) { padded(row.serial) == field }
  }
  claim every order: Order { is_index_of(@by_order[Int(order)], @rows, order) }

// The set has each row's key, and no others.
spec fn is_index_of(keys: KeySet, rows: Map<Padded, Row>, order: Order) -> Bool {
  every key: SortKey {
    keys.has(key) == (rows.get(key.serial) is some(row) and row.bookmark(order).sort_key() == key)
  }
}

pub spec fn SortedFleet.row_of(self, serial: Serial) -> Row? {
  if @rows.get(padded(serial)) is some(row) { some(row) } else { none }
}

pub spec fn SortedFleet.has(self, row: Row) -> Bool { @row_of(row.serial) == some(row) }

pub spec fn SortedFleet.size(self) -> Int { @rows.size }

// Whether this page has the first drives that come after the bookmark, as many as fit.
pub spec fn SortedFleet.gives(
  self,
  page: Page,
  order: Order,
  bookmark: Bookmark?,
  max_rows: Size,
) -> Bool {
  page.drive_count == @size()
    and (if page.has_more { page.rows.size == max_rows } else { page.rows.size <= max_rows })
    and (every row in page.rows { @has(row) and row.is_after(bookmark, order) })
    and are_in_order(page.rows, order)
    and (every row: Row {
      if @has(row) and row.is_after(bookmark, order) and not page.rows.has(row) {
        page.has_more and every listed in page.rows { listed.is_before(row, order) }
      }
    })
    and if page.has_more {
      any row: Row {
        @has(row) and row.is_after(bookmark, order) and not page.rows.has(row)
      }
    }
}

// It's empty, with room for that many drives before it has to grow.
pub fn SortedFleet.new(room: Size = 0) -> SortedFleet {
  claim result.size() == 0 and every serial: Serial { result.row_of(serial) is none }

  var rows = Map<Padded, Row>()
  rows.reserve(room)
  SortedFleet { rows, by_order: Order.all.map(_ => KeySet(room)) }
}

// Adds a drive's row, in place of any that it had.
pub fn SortedFleet.put(edit self, row: Row) {
  claim @has(row)
  claim every serial: Serial {
    if serial != row.serial { @row_of(serial) == (old self).row_of(serial) }
  } by {
    listing.padding_keeps_order(serial, row.serial)
  }

  claim @size() == (old self).size() + if (old self).row_of(row.serial) is none { 1 } else { 0 }

  earlier = @rows.put(padded(row.serial), row)
  for done, order in Order.all {
    invariant every other: Order {
      if Int(other) < done {
        is_index_of(@by_order[Int(other)], @rows, other)
      } else {
        is_index_of(@by_order[Int(other)], old @rows, other)
      }
    }

    spec was = @by_order[Int(order)]
    move_key(edit @by_order[Int(order)], earlier, row, order)
    proof moving_keeps_index(was, @by_order[Int(order)], old @rows, @rows, earlier, row, order)
  }
}

fn move_key(edit keys: KeySet, earlier: Row?, row: Row, order: Order) {
  proved require if earlier is some(was) { keys.has(was.bookmark(order).sort_key()) }

  claim is_moved_from(keys, old keys, earlier, row, order)

  key = row.bookmark(order).sort_key()
  if earlier is some(was) {
    old_key = was.bookmark(order).sort_key()
    if old_key == key { return }
    keys.set(old_key, is_present: false)
  }

  keys.set(key, is_present: true)
}

// The first drives that come after the bookmark, or the first of all if there's none.
pub fn SortedFleet.page(self, order: Order, bookmark: Bookmark?, max_rows: Size) -> Page {
  claim result.rows.size <= max_rows
  claim @gives(result, order, bookmark, max_rows)

  ahead = @by_order[Int(order)].first_after(bookmark?.sort_key(), max_rows + 1)
  var rows = List<Row>()
  for key in ahead.first_items(max_rows) {
    rows.push(@rows.get(key.serial) else panic("each key has a row"))
  }

  page = Page { drive_count: u64(@rows.size), has_more: ahead.size > max_rows, rows }
  proof first_keys_give_page(self, ahead, page, order, bookmark, max_rows)
  page
}
