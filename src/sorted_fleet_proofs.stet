// The lemmas that take a SortedFleet's proofs from its keys to its rows.
part of sorted_fleet

spec fn is_moved_from(keys: KeySet, was: KeySet, earlier: Row?, row: Row, order: Order) -> Bool {
  every key: SortKey {
    keys.has(key)
      == (key == row.bookmark(order).sort_key()
        or (was.has(key) and not (earlier is some(it) and key == it.bookmark(order).sort_key())))
  }
}

proof fn moving_keeps_index(
  was: KeySet,
  now: KeySet,
  old_rows: Map<Padded, Row>,
  rows: Map<Padded, Row>,
  earlier: Row?,
  row: Row,
  order: Order,
) {
  require is_index_of(was, old_rows, order) and is_moved_from(now, was, earlier, row, order)
  require if earlier is some(it) {
    old_rows.get(padded(row.serial)) is some(found)
      and found == it
      and padded(it.serial) == padded(row.serial)
  } else {
    old_rows.get(padded(row.serial)) is none
  }

  require rows.get(padded(row.serial)) is some(found) and found == row
  require every field: Padded {
    if field != padded(row.serial) { rows.get(field) == old_rows.get(field) }
  }

  claim is_index_of(now, rows, order)
}

// `ahead` is the first keys that come after the bookmark, up to one more than fit.
proof fn first_keys_give_page(
  fleet: SortedFleet,
  ahead: [SortKey],
  page: Page,
  order: Order,
  bookmark: Bookmark?,
  max_rows: Size,
) {
  require fleet.by_order[Int(order)].has_first(ahead, bookmark?.sort_key(), max_rows + 1)
  require page.drive_count == fleet.size() and page.has_more == (ahead.size > max_rows)
  require page.rows.size == min(ahead.size, max_rows)
  require every at, row in page.rows {
    fleet.has(row) and row.bookmark(order).sort_key() == ahead[at]
  }

  claim fleet.gives(page, order, bookmark, max_rows)

  prove every row: Row {
    row.is_after(bookmark, order)
      == if bookmark is some(last) {
        last.sort_key() < row.bookmark(order).sort_key()
      } else {
        true
      }
  } by {
    if bookmark is some(last) { listing.keys_sort_as_listed(last, row.bookmark(order)) }
  }

  prove is_index_of(fleet.by_order[Int(order)], fleet.rows, order)
  prove are_in_order(page.rows, order)
  prove every row: Row {
    if fleet.has(row) {
      fleet.by_order[Int(order)].has(row.bookmark(order).sort_key())
    }
  }

  prove every row: Row {
    if fleet.has(row) and row.is_after(bookmark, order) and not page.rows.has(row) {
      page.has_more and every listed in page.rows { listed.is_before(row, order) }
    }
  }
}
