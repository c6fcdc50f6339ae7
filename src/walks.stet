// The rules for a walk, of any length and in any order. Each page comes from the fleet as it was
// at that moment, and reports may have changed it in between.
part of sorted_fleet

// Every drive is still there, with a total that's no lower, as the table's own rules ensure.
spec fn SortedFleet.follows(self, earlier: SortedFleet, order: Order) -> Bool {
  every row: Row {
    if earlier.has(row) {
      @row_of(row.serial) is some(now) and now.amount(order) >= row.amount(order)
    }
  }
}

// The first page starts at the beginning, and each of the others after the last row so far.
spec fn bookmark_for(pages: [Page], at: Int, order: Order) -> Bookmark? {
  previous = try pages.get(at - 1)
  (try previous.rows.last()).bookmark(order)
}

spec fn is_walk(pages: [Page], moments: [SortedFleet], order: Order, max_rows: Size) -> Bool {
  max_rows >= 1
    and moments.size == pages.size
    and (every at in 0..pages.size - 1 { pages[at].has_more })
    and (every at, page in pages {
      moments[at].gives(page, order, bookmark_for(pages, at, order), max_rows)
    })
    and every later in 0..moments.size {
      every earlier in 0..later { moments[later].follows(moments[earlier], order) }
    }
}

// A drive that was listed can only move further back from the bookmark.
pub proof fn walk_lists_no_drive_twice(
  pages: [Page],
  moments: [SortedFleet],
  order: Order,
  max_rows: Size,
  first: Size,
  second: Size,
  i: Size,
  j: Size,
) {
  require is_walk(pages, moments, order, max_rows)
  require first <= second < pages.size
    and i < pages[first].rows.size
    and j < pages[second].rows.size
  require first < second or i < j

  claim pages[first].rows[i].serial != pages[second].rows[j].serial

  spec a = pages[first].rows[i]
  spec b = pages[second].rows[j]
  prove moments[first].has(a) and moments[second].has(b)
  if first < second {
    pages_are_in_order(pages, moments, order, max_rows, first, second, i, j)
  }

  prove a.is_before(b, order)
}

proof fn pages_are_in_order(
  pages: [Page],
  moments: [SortedFleet],
  order: Order,
  max_rows: Size,
  first: Size,
  second: Size,
  i: Size,
  j: Size,
) {
  require is_walk(pages, moments, order, max_rows)
  require first < second < pages.size and i < pages[first].rows.size and j < pages[second].rows.size

  claim pages[first].rows[i].is_before(pages[second].rows[j], order)

  prove pages[second - 1].rows.size == max_rows
  prove pages[second - 1].rows[max_rows - 1].is_before(pages[second].rows[j], order)

  if first < second - 1 {
    pages_are_in_order(pages, moments, order, max_rows, first, second - 1, i, max_rows - 1)
  }
}

spec fn lists(page: Page, serial: Serial) -> Bool {
  any row in page.rows { row.serial == serial }
}

// By serial every total counts as 0, so a walk in that order misses no drive at all.
pub proof fn walk_misses_no_steady_drive(
  pages: [Page],
  moments: [SortedFleet],
  order: Order,
  max_rows: Size,
  drive: Row,
) {
  require is_walk(pages, moments, order, max_rows)
    and pages.last() is some(last)
    and not last.has_more
  require every moment in moments {
    moment.row_of(drive.serial) is some(now) and now.amount(order) == drive.amount(order)
  }

  claim any page in pages { lists(page, drive.serial) }

  is_listed_from(pages, moments, order, max_rows, drive, 0)
}

proof fn is_listed_from(
  pages: [Page],
  moments: [SortedFleet],
  order: Order,
  max_rows: Size,
  drive: Row,
  at: Size,
) {
  require is_walk(pages, moments, order, max_rows)
    and pages.last() is some(last)
    and not last.has_more
  require every moment in moments {
    moment.row_of(drive.serial) is some(now) and now.amount(order) == drive.amount(order)
  }

  require at < pages.size and drive.is_after(bookmark_for(pages, at, order), order)
  decreases pages.size - at

  claim any page in pages { lists(page, drive.serial) }

  if moments[at].row_of(drive.serial) is some(now) and not lists(pages[at], drive.serial) {
    listing.padding_keeps_order(now.serial, drive.serial)
    prove now.serial == drive.serial and moments[at].has(now)
    prove now.is_after(bookmark_for(pages, at, order), order)
    prove pages[at].has_more and pages[at].rows.size == max_rows
    prove pages[at].rows[max_rows - 1].is_before(now, order)
    is_listed_from(pages, moments, order, max_rows, drive, at + 1)
  }
}
