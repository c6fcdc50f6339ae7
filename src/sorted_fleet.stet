// The drives' rows, kept in each of a listing's orders.
must only panic explicitly

part walks

import sorted { SortedMap }
import ./drives { Serial }
import ./listing { Bookmark, Order, Padded, Page, SortKey, Row, are_in_order, padded }

type Change = sorted.Entry<SortKey, Bool>

// A sorted set of keys. Nearly all of them are in one list, so its memory depends on how many
// there are, where a SortedMap's can double with the order that they came in. Changes are put off
// and then made together, since each would move much of the list.
type KeySet {
  settled: List<SortKey>,
  pending: SortedMap<SortKey, Bool> = SortedMap.new(),  // whether each key is now present
}
  claim is_ascending(@settled) and @pending.is_valid()

spec fn is_ascending(keys: [SortKey]) -> Bool {
  every later in 0..keys.size {
    every earlier in 0..later { keys[earlier] < keys[later] }
  }
}

spec fn KeySet.has(self, key: SortKey) -> Bool { @pending.get(key) else @settled.has(key) }

fn KeySet.new(room: Size) -> KeySet {
  var settled = List<SortKey>()
  settled.reserve_exact(room)
  KeySet { settled }
}

// Settling goes through the whole list, so a longer one waits for more changes.
fn KeySet.max_pending(self) -> Size { max(1_024, @settled.size / 32) }

fn KeySet.set(edit self, key: SortKey, is_present: Bool) {
  claim every other: SortKey {
    @has(other) == if other == key { is_present } else { (old self).has(other) }
  }

  _ = @pending.put(key, is_present)
  if @pending.size >= @max_pending() { @settle() }
}

// These keys with those changes made, where both are in order.
spec fn merged(keys: [SortKey], changes: [Change]) -> [SortKey] {
  decreases keys.size + changes.size

  if changes.is_empty() { return keys }
  if not keys.is_empty() and keys[0] < changes[0].key {
    return [keys[0]] + merged(keys[1..], changes)
  }

  others = if not keys.is_empty() and keys[0] == changes[0].key { keys[1..] } else { keys }
  rest = merged(others, changes[1..])
  if changes[0].value { [changes[0].key] + rest } else { rest }
}

proof fn merging_makes_changes(keys: [SortKey], changes: [Change]) {
  require is_ascending(keys)
  require every later in 0..changes.size {
    every earlier in 0..later { changes[earlier].key < changes[later].key }
  }

  decreases keys.size + changes.size

  claim every key: SortKey {
    merged(keys, changes).has(key)
      == ((any change in changes { change.key == key and change.value })
        or (keys.has(key) and every change in changes { change.key != key }))
  }

  claim is_ascending(merged(keys, changes))

  if not changes.is_empty() {
    if not keys.is_empty() and keys[0] < changes[0].key {
      merging_makes_changes(keys[1..], changes)
    } else if not keys.is_empty() and keys[0] == changes[0].key {
      merging_makes_changes(keys[1..], changes[1..])
    } else {
      merging_makes_changes(keys, changes[1..])
    }
  }
}

fn KeySet.settle(edit self) {
  claim @pending.is_empty()
  claim every key: SortKey { @settled.has(key) == (old self).has(key) }

  changes = @pending.iter()
  spec whole = merged(@settled, changes.entries())
  proof merging_makes_changes(@settled, changes.entries())

  // A second list would take as much memory again. So this one is merged into a gap at its own
  // front, which runs from `kept` to `next`.
  @settled.reserve_exact(@pending.size)
  @settled.replace_range(0, 0, @pending.keys())
  var kept = 0, next = @pending.size
  for change in changes {
    invariant 0 <= kept and kept + _rest.entries().size <= next <= @settled.size
    invariant @settled[..kept] + merged(@settled[next..], _rest.entries()) == whole

    spec left = [change] + _rest.entries()
    while next < @settled.size and @settled[next] < change.key {
      invariant 0 <= kept and kept + left.size <= next <= @settled.size
      invariant @settled[..kept] + merged(@settled[next..], left) == whole

      @settled[kept] = @settled[next]
      kept += 1
      next += 1
    }

    if @settled.get(next) == change.key { next += 1 }
    if change.value {
      @settled[kept] = change.key
      kept += 1
    }
  }

  @settled.remove_range(kept, next)
  @pending.clear()
}

spec fn comes_after(key: SortKey, last: SortKey?) -> Bool {
  if last is some(it) { it < key } else { true }
}

spec fn KeySet.has_first(self, first: [SortKey], last: SortKey?, count: Int) -> Bool {
  first.size <= count
    and is_ascending(first)
    and (every key in first { @has(key) and comes_after(key, last) })
    and every key: SortKey {
      if @has(key) and comes_after(key, last) and not first.has(key) {
        first.size == count and every earlier in first { earlier < key }
      }
    }
}

// The first keys that come after `last`, or the first of all if that's none.
fn KeySet.first_after(self, last: SortKey?, count: Int) -> List<SortKey> {
  proved require count >= 0

  claim @has_first(result, last, count)

  changes = if last is some(it) { @pending.iter().greater_than(it) } else { @pending.iter() }
  var next = if last is some(it) { @settled.partition_point(key => key <= it) } else { 0 }

  // The loop makes the start of this merge, and stops once it has enough.
  spec whole = merged(@settled[next..], changes.entries())
  proof changes.is_ascending_when_valid()
  proof merging_makes_changes(@settled[next..], changes.entries())
  prove every key: SortKey { whole.has(key) == (@has(key) and comes_after(key, last)) }
  prove @has_first(whole[..min(count, whole.size)], last, count)

  var found = List<SortKey>()
  for change in changes {
    invariant found.size <= count and found + merged(@settled[next..], _rest.entries()) == whole

    spec left = [change] + _rest.entries()
    while found.size < count and next < @settled.size and @settled[next] < change.key {
      invariant found.size <= count and found + merged(@settled[next..], left) == whole

      found.push(@settled[next])
      next += 1
    }

    if found.size == count { return found }
    if @settled.get(next) == change.key { next += 1 }
    if change.value { found.push(change.key) }
  }

  found.extend(@settled[next..].first_items(count - found.size))
  found
}

spec fn KeySet.is_moved_from(self, was: KeySet, earlier: Row?, row: Row, order: Order) -> Bool {
  every key: SortKey {
    @has(key)
      == (key == row.bookmark(order).sort_key()
        or (was.has(key) and not (earlier is some(it) and key == it.bookmark(order).sort_key())))
  }
}

fn KeySet.move(edit self, earlier: Row?, row: Row, order: Order) {
  proved require if earlier is some(was) { @has(was.bookmark(order).sort_key()) }

  claim @is_moved_from(old self, earlier, row, order)

  key = row.bookmark(order).sort_key()
  if earlier is some(was) {
    old_key = was.bookmark(order).sort_key()
    if old_key == key { return }
    @set(old_key, is_present: false)
  }

  @set(key, is_present: true)
}

// It has each row's key, and no others.
spec fn KeySet.is_index_of(self, rows: Map<Padded, Row>, order: Order) -> Bool {
  every key: SortKey {
    @has(key) == (rows.get(key.serial) is some(row) and row.bookmark(order).sort_key() == key)
  }
}

// Every drive's row, kept in each order, so that a page takes time only for its own rows.
pub type SortedFleet { rows: Map<Padded, Row>, by_order: List<KeySet> }
  where by_order.size == Order.all.size
  claim every field: Padded {
    if @rows.get(field) is some(row) { padded(row.serial) == field }
  }
  claim every order: Order { @by_order[Int(order)].is_index_of(@rows, order) }

pub spec fn SortedFleet.row_of(self, serial: Serial) -> Row? {
  if @rows.get(padded(serial)) is some(row) { some(row) } else { none }
}

pub spec fn SortedFleet.has(self, row: Row) -> Bool { @row_of(row.serial) == some(row) }

pub spec fn SortedFleet.size(self) -> Int { @rows.size }

// It's empty, with room for that many drives before it has to grow.
pub fn SortedFleet.new(room: Size = 0) -> SortedFleet {
  claim result.size() == 0 and every serial: Serial { result.row_of(serial) is none }

  var rows = Map<Padded, Row>()
  rows.reserve(room)
  SortedFleet { rows, by_order: Order.all.map(_ => KeySet(room)) }
}

// Adds a drive's row, in place of any that it had.
pub fn SortedFleet.put(edit self, row: Row) {
  claim @has(row)
  claim every serial: Serial {
    if serial != row.serial { @row_of(serial) == (old self).row_of(serial) }
  } by {
    listing.padding_keeps_order(serial, row.serial)
  }

  claim @size() == (old self).size() + if (old self).row_of(row.serial) is none { 1 } else { 0 }

  earlier = @rows.put(padded(row.serial), row)
  for done, order in Order.all {
    invariant every other: Order {
      if Int(other) < done {
        @by_order[Int(other)].is_index_of(@rows, other)
      } else {
        @by_order[Int(other)].is_index_of(old @rows, other)
      }
    }

    spec was = @by_order[Int(order)]
    @by_order[Int(order)].move(earlier, row, order)
    proof moving_keeps_index(was, @by_order[Int(order)], old @rows, @rows, earlier, row, order)
  }
}

proof fn moving_keeps_index(
  was: KeySet,
  now: KeySet,
  old_rows: Map<Padded, Row>,
  rows: Map<Padded, Row>,
  earlier: Row?,
  row: Row,
  order: Order,
) {
  require was.is_index_of(old_rows, order) and now.is_moved_from(was, earlier, row, order)
  require if earlier is some(it) {
    old_rows.get(padded(row.serial)) is some(found)
      and found == it
      and padded(it.serial) == padded(row.serial)
  } else {
    old_rows.get(padded(row.serial)) is none
  }

  require rows.get(padded(row.serial)) is some(found) and found == row
  require every field: Padded {
    if field != padded(row.serial) { rows.get(field) == old_rows.get(field) }
  }

  claim now.is_index_of(rows, order)
}

// Whether this page has the first drives that come after the bookmark, as many as fit.
pub spec fn SortedFleet.gives(
  self,
  page: Page,
  order: Order,
  bookmark: Bookmark?,
  max_rows: Size,
) -> Bool {
  page.drive_count == @size()
    and (if page.has_more { page.rows.size == max_rows } else { page.rows.size <= max_rows })
    and (every row in page.rows { @has(row) and row.is_after(bookmark, order) })
    and are_in_order(page.rows, order)
    and (every row: Row {
      if @has(row) and row.is_after(bookmark, order) and not page.rows.has(row) {
        page.has_more and every listed in page.rows { listed.is_before(row, order) }
      }
    })
    and if page.has_more {
      any row: Row {
        @has(row) and row.is_after(bookmark, order) and not page.rows.has(row)
      }
    }
}

// The first drives that come after the bookmark, or the first of all if there's none.
pub fn SortedFleet.page(self, order: Order, bookmark: Bookmark?, max_rows: Size) -> Page {
  claim result.rows.size <= max_rows
  claim @gives(result, order, bookmark, max_rows)

  ahead = @by_order[Int(order)].first_after(bookmark?.sort_key(), max_rows + 1)
  var rows = List<Row>()
  for key in ahead.first_items(max_rows) {
    rows.push(@rows.get(key.serial) else panic("each key has a row"))
  }

  page = Page { drive_count: u64(@rows.size), has_more: ahead.size > max_rows, rows }
  proof first_keys_give_page(self, ahead, page, order, bookmark, max_rows)
  page
}

// `ahead` is the first keys that come after the bookmark, up to one more than fit.
proof fn first_keys_give_page(
  fleet: SortedFleet,
  ahead: [SortKey],
  page: Page,
  order: Order,
  bookmark: Bookmark?,
  max_rows: Size,
) {
  require fleet.by_order[Int(order)].has_first(ahead, bookmark?.sort_key(), max_rows + 1)
  require page.drive_count == fleet.size() and page.has_more == (ahead.size > max_rows)
  require page.rows.size == min(ahead.size, max_rows)
  require every at, row in page.rows {
    fleet.has(row) and row.bookmark(order).sort_key() == ahead[at]
  }

  claim fleet.gives(page, order, bookmark, max_rows)

  prove every row: Row {
    row.is_after(bookmark, order)
      == if bookmark is some(last) {
        last.sort_key() < row.bookmark(order).sort_key()
      } else {
        true
      }
  } by {
    if bookmark is some(last) { listing.keys_sort_as_listed(last, row.bookmark(order)) }
  }

  prove fleet.by_order[Int(order)].is_index_of(fleet.rows, order)
  prove are_in_order(page.rows, order)
  prove every row: Row {
    if fleet.has(row) {
      fleet.by_order[Int(order)].has(row.bookmark(order).sort_key())
    }
  }

  prove every row: Row {
    if fleet.has(row) and row.is_after(bookmark, order) and not page.rows.has(row) {
      page.has_more and every listed in page.rows { listed.is_before(row, order) }
    }
  }
}
