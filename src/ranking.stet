// The drives' rows, kept in each of a listing's orders.
must only panic explicitly

part walks

import sorted { SortedMap }
import ./drives { Serial }
import ./listing { Bookmark, Order, Padded, Page, Rank, Row, are_in_order, padded }

type Change = sorted.Entry<Rank, Bool>

// A sorted set of ranks. Nearly all of them are in one list, so its memory depends on how many
// there are, where a SortedMap's can double with the order that they came in. Changes are put off
// and then made together, since each would move much of the list.
type Ranks {
  settled: List<Rank>,
  pending: SortedMap<Rank, Bool> = SortedMap.new(),  // whether each rank is now present
}
  claim is_ascending(@settled) and @pending.is_valid()

spec fn is_ascending(ranks: [Rank]) -> Bool {
  every later in 0..ranks.size {
    every earlier in 0..later { ranks[earlier] < ranks[later] }
  }
}

spec fn Ranks.has(self, rank: Rank) -> Bool { @pending.get(rank) else @settled.has(rank) }

fn Ranks.new(room: Size) -> Ranks {
  var settled = List<Rank>()
  settled.reserve_exact(room)
  Ranks { settled }
}

// Settling goes through the whole list, so a longer one waits for more changes.
fn Ranks.max_pending(self) -> Size { max(1_024, @settled.size / 32) }

fn Ranks.set(edit self, rank: Rank, is_present: Bool) {
  claim every other: Rank {
    @has(other) == if other == rank { is_present } else { (old self).has(other) }
  }

  _ = @pending.put(rank, is_present)
  if @pending.size >= @max_pending() { @settle() }
}

// These ranks with those changes made, where both are in order.
spec fn merged(ranks: [Rank], changes: [Change]) -> [Rank] {
  decreases ranks.size + changes.size

  if changes.is_empty() { return ranks }
  if not ranks.is_empty() and ranks[0] < changes[0].key {
    return [ranks[0]] + merged(ranks[1..], changes)
  }

  others = if not ranks.is_empty() and ranks[0] == changes[0].key { ranks[1..] } else { ranks }
  rest = merged(others, changes[1..])
  if changes[0].value { [changes[0].key] + rest } else { rest }
}

proof fn merging_makes_changes(ranks: [Rank], changes: [Change]) {
  require is_ascending(ranks)
  require every later in 0..changes.size {
    every earlier in 0..later { changes[earlier].key < changes[later].key }
  }

  decreases ranks.size + changes.size

  claim every rank: Rank {
    merged(ranks, changes).has(rank)
      == ((any change in changes { change.key == rank and change.value })
        or (ranks.has(rank) and every change in changes { change.key != rank }))
  }

  claim is_ascending(merged(ranks, changes))

  if not changes.is_empty() {
    if not ranks.is_empty() and ranks[0] < changes[0].key {
      merging_makes_changes(ranks[1..], changes)
    } else if not ranks.is_empty() and ranks[0] == changes[0].key {
      merging_makes_changes(ranks[1..], changes[1..])
    } else {
      merging_makes_changes(ranks, changes[1..])
    }
  }
}

fn Ranks.settle(edit self) {
  claim @pending.is_empty()
  claim every rank: Rank { @settled.has(rank) == (old self).has(rank) }

  changes = @pending.iter()
  spec whole = merged(@settled, changes.entries())
  proof merging_makes_changes(@settled, changes.entries())

  // A second list would take as much memory again. So this one is merged into a gap at its own
  // front, which runs from `kept` to `next`.
  @settled.reserve_exact(@pending.size)
  @settled.replace_range(0, 0, @pending.keys())
  var kept = 0, next = @pending.size
  for change in changes {
    invariant 0 <= kept and kept + _rest.entries().size <= next <= @settled.size
    invariant @settled[..kept] + merged(@settled[next..], _rest.entries()) == whole

    spec left = [change] + _rest.entries()
    while next < @settled.size and @settled[next] < change.key {
      invariant 0 <= kept and kept + left.size <= next <= @settled.size
      invariant @settled[..kept] + merged(@settled[next..], left) == whole

      @settled[kept] = @settled[next]
      kept += 1
      next += 1
    }

    if @settled.get(next) == change.key { next += 1 }
    if change.value {
      @settled[kept] = change.key
      kept += 1
    }
  }

  @settled.remove_range(kept, next)
  @pending.clear()
}

spec fn comes_after(rank: Rank, last: Rank?) -> Bool {
  if last is some(it) { it < rank } else { true }
}

spec fn Ranks.has_first(self, first: [Rank], last: Rank?, count: Int) -> Bool {
  first.size <= count
    and is_ascending(first)
    and (every rank in first { @has(rank) and comes_after(rank, last) })
    and every rank: Rank {
      if @has(rank) and comes_after(rank, last) and not first.has(rank) {
        first.size == count and every earlier in first { earlier < rank }
      }
    }
}

// The first ranks that come after `last`, or the first of all if that's none.
fn Ranks.first_after(self, last: Rank?, count: Int) -> List<Rank> {
  proved require count >= 0

  claim @has_first(result, last, count)

  changes = if last is some(it) { @pending.iter().greater_than(it) } else { @pending.iter() }
  var next = if last is some(it) { @settled.partition_point(rank => rank <= it) } else { 0 }

  // The loop makes the start of this merge, and stops once it has enough.
  spec whole = merged(@settled[next..], changes.entries())
  proof changes.is_ascending_when_valid()
  proof merging_makes_changes(@settled[next..], changes.entries())
  prove every rank: Rank { whole.has(rank) == (@has(rank) and comes_after(rank, last)) }
  prove @has_first(whole[..min(count, whole.size)], last, count)

  var found = List<Rank>()
  for change in changes {
    invariant found.size <= count and found + merged(@settled[next..], _rest.entries()) == whole

    spec left = [change] + _rest.entries()
    while found.size < count and next < @settled.size and @settled[next] < change.key {
      invariant found.size <= count and found + merged(@settled[next..], left) == whole

      found.push(@settled[next])
      next += 1
    }

    if found.size == count { return found }
    if @settled.get(next) == change.key { next += 1 }
    if change.value { found.push(change.key) }
  }

  found.extend(@settled[next..].first_items(count - found.size))
  found
}

spec fn Ranks.is_moved_from(self, was: Ranks, earlier: Row?, row: Row, order: Order) -> Bool {
  every rank: Rank {
    @has(rank)
      == (rank == row.bookmark(order).rank()
        or (was.has(rank) and not (earlier is some(it) and rank == it.bookmark(order).rank())))
  }
}

fn Ranks.move(edit self, earlier: Row?, row: Row, order: Order) {
  proved require if earlier is some(was) { @has(was.bookmark(order).rank()) }

  claim @is_moved_from(old self, earlier, row, order)

  rank = row.bookmark(order).rank()
  if earlier is some(was) {
    old_rank = was.bookmark(order).rank()
    if old_rank == rank { return }
    @set(old_rank, is_present: false)
  }

  @set(rank, is_present: true)
}

// It has each row's rank, and no others.
spec fn Ranks.is_index_of(self, rows: Map<Padded, Row>, order: Order) -> Bool {
  every rank: Rank {
    @has(rank) == (rows.get(rank.2) is some(row) and row.bookmark(order).rank() == rank)
  }
}

// Every drive's row, kept in each order, so that a page takes time only for its own rows.
pub type Ranking { rows: Map<Padded, Row>, by_order: List<Ranks> }
  where by_order.size == Order.all.size
  claim every key: Padded {
    if @rows.get(key) is some(row) { padded(row.serial) == key }
  }
  claim every order: Order { @by_order[Int(order)].is_index_of(@rows, order) }

pub spec fn Ranking.row_of(self, serial: Serial) -> Row? {
  if @rows.get(padded(serial)) is some(row) { some(row) } else { none }
}

pub spec fn Ranking.has(self, row: Row) -> Bool { @row_of(row.serial) == some(row) }

pub spec fn Ranking.size(self) -> Int { @rows.size }

// It's empty, with room for that many drives before it has to grow.
pub fn Ranking.new(room: Size = 0) -> Ranking {
  claim result.size() == 0 and every serial: Serial { result.row_of(serial) is none }

  var rows = Map<Padded, Row>()
  rows.reserve(room)
  Ranking { rows, by_order: Order.all.map(_ => Ranks(room)) }
}

// Adds a drive's row, in place of any that it had.
pub fn Ranking.put(edit self, row: Row) {
  claim @has(row)
  claim every serial: Serial {
    if serial != row.serial { @row_of(serial) == (old self).row_of(serial) }
  } by {
    listing.padding_keeps_order(serial, row.serial)
  }

  claim @size() == (old self).size() + if (old self).row_of(row.serial) is none { 1 } else { 0 }

  earlier = @rows.put(padded(row.serial), row)
  for done, order in Order.all {
    invariant every other: Order {
      if Int(other) < done {
        @by_order[Int(other)].is_index_of(@rows, other)
      } else {
        @by_order[Int(other)].is_index_of(old @rows, other)
      }
    }

    spec was = @by_order[Int(order)]
    @by_order[Int(order)].move(earlier, row, order)
    proof moving_keeps_index(was, @by_order[Int(order)], old @rows, @rows, earlier, row, order)
  }
}

proof fn moving_keeps_index(
  was: Ranks,
  now: Ranks,
  old_rows: Map<Padded, Row>,
  rows: Map<Padded, Row>,
  earlier: Row?,
  row: Row,
  order: Order,
) {
  require was.is_index_of(old_rows, order) and now.is_moved_from(was, earlier, row, order)
  require if earlier is some(it) {
    old_rows.get(padded(row.serial)) is some(found)
      and found == it
      and padded(it.serial) == padded(row.serial)
  } else {
    old_rows.get(padded(row.serial)) is none
  }

  require rows.get(padded(row.serial)) is some(found) and found == row
  require every key: Padded {
    if key != padded(row.serial) { rows.get(key) == old_rows.get(key) }
  }

  claim now.is_index_of(rows, order)
}

// Whether this page has the first drives that come after the bookmark, as many as fit.
pub spec fn Ranking.gives(
  self,
  page: Page,
  order: Order,
  bookmark: Bookmark?,
  max_rows: Size,
) -> Bool {
  page.drive_count == @size()
    and (if page.has_more { page.rows.size == max_rows } else { page.rows.size <= max_rows })
    and (every row in page.rows { @has(row) and row.is_after(bookmark, order) })
    and are_in_order(page.rows, order)
    and (every row: Row {
      if @has(row) and row.is_after(bookmark, order) and not page.rows.has(row) {
        page.has_more and every listed in page.rows { listed.is_before(row, order) }
      }
    })
    and if page.has_more {
      any row: Row {
        @has(row) and row.is_after(bookmark, order) and not page.rows.has(row)
      }
    }
}

// The first drives that come after the bookmark, or the first of all if there's none.
pub fn Ranking.page(self, order: Order, bookmark: Bookmark?, max_rows: Size) -> Page {
  claim result.rows.size <= max_rows
  claim @gives(result, order, bookmark, max_rows)

  ahead = @by_order[Int(order)].first_after(bookmark?.rank(), max_rows + 1)
  var rows = List<Row>()
  for rank in ahead.first_items(max_rows) {
    rows.push(@rows.get(rank.2) else panic("each rank has a row"))
  }

  page = Page { drive_count: u64(@rows.size), has_more: ahead.size > max_rows, rows }
  proof first_ranks_give_page(self, ahead, page, order, bookmark, max_rows)
  page
}

// `ahead` is the first ranks that come after the bookmark, up to one more than fit.
proof fn first_ranks_give_page(
  ranked: Ranking,
  ahead: [Rank],
  page: Page,
  order: Order,
  bookmark: Bookmark?,
  max_rows: Size,
) {
  require ranked.by_order[Int(order)].has_first(ahead, bookmark?.rank(), max_rows + 1)
  require page.drive_count == ranked.size() and page.has_more == (ahead.size > max_rows)
  require page.rows.size == min(ahead.size, max_rows)
  require every at, row in page.rows { ranked.has(row) and row.bookmark(order).rank() == ahead[at] }

  claim ranked.gives(page, order, bookmark, max_rows)

  prove every row: Row {
    row.is_after(bookmark, order)
      == if bookmark is some(last) { last.rank() < row.bookmark(order).rank() } else { true }
  } by {
    if bookmark is some(last) { listing.ranks_sort_as_listed(last, row.bookmark(order)) }
  }

  prove ranked.by_order[Int(order)].is_index_of(ranked.rows, order)
  prove are_in_order(page.rows, order)
  prove every row: Row {
    if ranked.has(row) { ranked.by_order[Int(order)].has(row.bookmark(order).rank()) }
  }

  prove every row: Row {
    if ranked.has(row) and row.is_after(bookmark, order) and not page.rows.has(row) {
      page.has_more and every listed in page.rows { listed.is_before(row, order) }
    }
  }
}
