// The drives' rows, kept in each of a listing's orders.
must only panic explicitly

import sorted { SortedMap }
import ./listing { Bookmark, Order, Padded, Page, Rank, Row, padded }

// About 3 ms of work, which is the most that a page may have to wait for.
const max_pending = 8_192

data Change { rank: Rank, is_present: Bool }

// A sorted set of ranks. Its changes are put off and then made in sorted runs, since one at a time
// they miss the cache so often that reports take twice as long.
type Ranks { settled: SortedMap<Rank, ()> = SortedMap.new(), pending: List<Change> = [] }
  claim @settled.is_valid()

spec fn is_present_after(changes: [Change], rank: Rank, was_present: Bool) -> Bool {
  at = changes.find_last_where(change => change.rank == rank) else return was_present
  changes[at].is_present
}

spec fn Ranks.has(self, rank: Rank) -> Bool { is_present_after(@pending, rank, @settled.has(rank)) }

fn Ranks.set(edit self, rank: Rank, is_present: Bool) {
  claim every other: Rank {
    @has(other) == if other == rank { is_present } else { (old self).has(other) }
  }

  @pending.push(Change { rank, is_present })
  if @pending.size >= max_pending { @settle() }
}

fn Ranks.settle(edit self) {
  claim @pending.is_empty()
  claim every rank: Rank { @settled.has(rank) == (old self).has(rank) }

  @pending.sort_by(change => change.rank)  // It's stable, so a rank's latest change stands.
  prove every rank: Rank { @has(rank) == (old self).has(rank) }
  for done, change in @pending {
    invariant @settled.is_valid()
    invariant every rank: Rank {
      @settled.has(rank) == is_present_after(@pending[..done], rank, (old @settled).has(rank))
    }

    _ = if change.is_present { @settled.put(change.rank, ()) } else { @settled.remove(change.rank) }
  }

  @pending.clear()
}

// Every drive's row, kept in each order, so that a page takes time only for its own rows.
pub type Ranking { rows: SortedMap<Padded, Row>, by_order: List<Ranks> }
  where by_order.size == Order.all.size

pub fn Ranking.new() -> Ranking {
  Ranking { rows: SortedMap.new(), by_order: Order.all.map(_ => Ranks {}) }
}

// Adds a drive's row, in place of any that it had.
pub fn Ranking.put(edit self, row: Row) {
  earlier = @rows.put(padded(row.serial), row)
  for order in Order.all {
    edit ranks = @by_order[Int(order)]
    if earlier is some(was) {
      if was.total(order) == row.total(order) { continue }
      ranks.set(was.bookmark(order).rank(), is_present: false)
    }

    ranks.set(row.bookmark(order).rank(), is_present: true)
  }
}

// The first drives that come after the bookmark, or the first of all if there's none.
pub fn Ranking.page(edit self, order: Order, bookmark: Bookmark?, max_rows: Size) -> Page {
  claim result.rows.size <= max_rows

  @by_order[Int(order)].settle()
  all = @by_order[Int(order)].settled.iter()
  rest = if bookmark is some(last) { all.greater_than(last.rank()) } else { all }

  var page = Page { drive_count: u64(@rows.size), has_more: false, rows: [] }
  for entry in rest {
    if page.rows.size == max_rows { return Page { ..page, has_more: true } }
    page.rows.push(@rows.get(entry.key.2) else panic("each rank has a row"))
  }

  page
}
