// The drives' rows, kept in each of a listing's orders.
must only panic explicitly

part walks

import sorted { SortedMap }
import ./drives { Serial }
import ./listing { Bookmark, Order, Padded, Page, Rank, Row, are_in_order, padded }

// About 3 ms of work, which is the most that a page may have to wait for.
const max_pending = 8_192

data Change { rank: Rank, is_present: Bool }

// A sorted set of ranks. Its changes are put off and then made in sorted runs, since one at a time
// they miss the cache so often that reports take twice as long.
type Ranks { settled: SortedMap<Rank, ()> = SortedMap.new(), pending: List<Change> = [] }
  claim @settled.is_valid()

spec fn is_present_after(changes: [Change], rank: Rank, was_present: Bool) -> Bool {
  at = changes.find_last_where(change => change.rank == rank) else return was_present
  changes[at].is_present
}

spec fn Ranks.has(self, rank: Rank) -> Bool { is_present_after(@pending, rank, @settled.has(rank)) }

fn Ranks.set(edit self, rank: Rank, is_present: Bool) {
  claim every other: Rank {
    @has(other) == if other == rank { is_present } else { (old self).has(other) }
  }

  @pending.push(Change { rank, is_present })
  if @pending.size >= max_pending { @settle() }
}

fn Ranks.settle(edit self) {
  claim @pending.is_empty()
  claim every rank: Rank { @settled.has(rank) == (old self).has(rank) }

  @pending.sort_by(change => change.rank)  // It's stable, so a rank's latest change stands.
  for done, change in @pending {
    invariant every rank: Rank {
      @settled.has(rank) == is_present_after(@pending[..done], rank, (old @settled).has(rank))
    }

    _ = if change.is_present { @settled.put(change.rank, ()) } else { @settled.remove(change.rank) }
  }

  @pending.clear()
}

spec fn Ranks.is_moved_from(self, was: Ranks, earlier: Row?, row: Row, order: Order) -> Bool {
  every rank: Rank {
    @has(rank)
      == (rank == row.bookmark(order).rank()
        or (was.has(rank) and not (earlier is some(it) and rank == it.bookmark(order).rank())))
  }
}

fn Ranks.move(edit self, earlier: Row?, row: Row, order: Order) {
  proved require if earlier is some(was) { @has(was.bookmark(order).rank()) }

  claim @is_moved_from(old self, earlier, row, order)

  rank = row.bookmark(order).rank()
  if earlier is some(was) {
    old_rank = was.bookmark(order).rank()
    if old_rank == rank { return }
    @set(old_rank, is_present: false)
  }

  @set(rank, is_present: true)
}

// It has each row's rank, and no others.
spec fn Ranks.is_index_of(self, rows: SortedMap<Padded, Row>, order: Order) -> Bool {
  every rank: Rank {
    @has(rank) == (rows.get(rank.2) is some(row) and row.bookmark(order).rank() == rank)
  }
}

// Every drive's row, kept in each order, so that a page takes time only for its own rows.
pub type Ranking { rows: SortedMap<Padded, Row>, by_order: List<Ranks> }
  where by_order.size == Order.all.size
  claim @rows.is_valid()
  claim every key: Padded {
    if @rows.get(key) is some(row) { padded(row.serial) == key }
  }
  claim every order: Order { @by_order[Int(order)].is_index_of(@rows, order) }

pub spec fn Ranking.row_of(self, serial: Serial) -> Row? {
  if @rows.get(padded(serial)) is some(row) { some(row) } else { none }
}

pub spec fn Ranking.has(self, row: Row) -> Bool { @row_of(row.serial) == some(row) }

pub spec fn Ranking.size(self) -> Int { @rows.size }

pub fn Ranking.new() -> Ranking {
  claim result.size() == 0 and every serial: Serial { result.row_of(serial) is none }

  Ranking { rows: SortedMap.new(), by_order: Order.all.map(_ => Ranks {}) }
}

// Adds a drive's row, in place of any that it had.
pub fn Ranking.put(edit self, row: Row) {
  claim @has(row)
  claim every serial: Serial {
    if serial != row.serial { @row_of(serial) == (old self).row_of(serial) }
  } by {
    listing.padding_keeps_order(serial, row.serial)
  }

  claim @size() == (old self).size() + if (old self).row_of(row.serial) is none { 1 } else { 0 }

  earlier = @rows.put(padded(row.serial), row)
  for done, order in Order.all {
    invariant every other: Order {
      if Int(other) < done {
        @by_order[Int(other)].is_index_of(@rows, other)
      } else {
        @by_order[Int(other)].is_index_of(old @rows, other)
      }
    }

    spec was = @by_order[Int(order)]
    @by_order[Int(order)].move(earlier, row, order)
    proof moving_keeps_index(was, @by_order[Int(order)], old @rows, @rows, earlier, row, order)
  }
}

proof fn moving_keeps_index(
  was: Ranks,
  now: Ranks,
  old_rows: SortedMap<Padded, Row>,
  rows: SortedMap<Padded, Row>,
  earlier: Row?,
  row: Row,
  order: Order,
) {
  require was.is_index_of(old_rows, order) and now.is_moved_from(was, earlier, row, order)
  require if earlier is some(it) {
    old_rows.get(padded(row.serial)) is some(found)
      and found == it
      and padded(it.serial) == padded(row.serial)
  } else {
    old_rows.get(padded(row.serial)) is none
  }

  require rows.get(padded(row.serial)) is some(found) and found == row
  require every key: Padded {
    if key != padded(row.serial) { rows.get(key) == old_rows.get(key) }
  }

  claim now.is_index_of(rows, order)
}

// Whether this page has the first drives that come after the bookmark, as many as fit.
pub spec fn Ranking.gives(
  self,
  page: Page,
  order: Order,
  bookmark: Bookmark?,
  max_rows: Size,
) -> Bool {
  page.drive_count == @size()
    and (if page.has_more { page.rows.size == max_rows } else { page.rows.size <= max_rows })
    and (every row in page.rows { @has(row) and row.is_after(bookmark, order) })
    and are_in_order(page.rows, order)
    and (every row: Row {
      if @has(row) and row.is_after(bookmark, order) and not page.rows.has(row) {
        page.has_more and every listed in page.rows { listed.is_before(row, order) }
      }
    })
    and if page.has_more {
      any row: Row {
        @has(row) and row.is_after(bookmark, order) and not page.rows.has(row)
      }
    }
}

// The first drives that come after the bookmark, or the first of all if there's none.
pub fn Ranking.page(edit self, order: Order, bookmark: Bookmark?, max_rows: Size) -> Page {
  claim result.rows.size <= max_rows
  claim @gives(result, order, bookmark, max_rows)
  claim identical(@rows, old @rows)

  @by_order[Int(order)].settle()
  all = @by_order[Int(order)].settled.iter()
  rest = if bookmark is some(last) { all.greater_than(last.rank()) } else { all }

  spec ahead = rest.entries()
  spec keys = ahead.map(entry => entry.key)
  proof rest.is_ascending_when_valid()
  prove every later in 0..keys.size {
    every earlier in 0..later { keys[earlier] < keys[later] }
  }

  prove every rank in keys { @by_order[Int(order)].settled.has(rank) }

  prove every rank: Rank {
    if @by_order[Int(order)].settled.has(rank)
        and (if bookmark is some(last) { last.rank() < rank }) {
      keys.has(rank)
    }
  }

  var rows = List<Row>(), has_more = false
  for entry in rest {
    // The rows so far are those of the first ranks ahead.
    invariant rows.size <= ahead.size and _rest.entries() == ahead[rows.size..]
    invariant every at, row in rows { @has(row) and row.bookmark(order).rank() == ahead[at].key }

    if rows.size == max_rows {
      has_more = true
      break
    }

    rows.push(@rows.get(entry.key.2) else panic("each rank has a row"))
  }

  page = Page { drive_count: u64(@rows.size), has_more, rows }
  proof first_ranks_give_page(self, keys, page, order, bookmark, max_rows)
  page
}

// `ahead` is the ranks that come after the bookmark, in order.
proof fn first_ranks_give_page(
  ranked: Ranking,
  ahead: [Rank],
  page: Page,
  order: Order,
  bookmark: Bookmark?,
  max_rows: Size,
) {
  require every later in 0..ahead.size {
    every earlier in 0..later { ahead[earlier] < ahead[later] }
  }

  require every rank in ahead {
    ranked.by_order[Int(order)].has(rank) and if bookmark is some(last) { last.rank() < rank }
  }

  require every rank: Rank {
    if ranked.by_order[Int(order)].has(rank)
        and (if bookmark is some(last) { last.rank() < rank }) {
      ahead.has(rank)
    }
  }

  require page.drive_count == ranked.size() and page.has_more == (ahead.size > max_rows)
  require page.rows.size == min(ahead.size, max_rows)
  require every at, row in page.rows { ranked.has(row) and row.bookmark(order).rank() == ahead[at] }

  claim ranked.gives(page, order, bookmark, max_rows)

  prove every row: Row {
    row.is_after(bookmark, order)
      == if bookmark is some(last) { last.rank() < row.bookmark(order).rank() } else { true }
  } by {
    if bookmark is some(last) { listing.ranks_sort_as_listed(last, row.bookmark(order)) }
  }

  prove ranked.by_order[Int(order)].is_index_of(ranked.rows, order)
  prove are_in_order(page.rows, order)
  prove every row: Row {
    if ranked.has(row) and row.is_after(bookmark, order) { ahead.has(row.bookmark(order).rank()) }
  }

  prove every row: Row {
    if ranked.has(row) and row.is_after(bookmark, order) and not page.rows.has(row) {
      page.has_more and every listed in page.rows { listed.is_before(row, order) }
    }
  }
}
