// The copy of the saved table that list queries are answered from. It's only ever in memory.
import ./listing { Bookmark, Order, Page, Row }
import ./sorted_fleet { SortedFleet }
import ./state { State }

// The saved drives in a listing's orders, as of some position in the table's history. The store's
// own indexes would be simpler, but they make reports take three times as long.
pub type FleetCache { fleet: SortedFleet, position: Int }

pub fn FleetCache.new(saved: State) -> FleetCache {
  var fleet = SortedFleet(saved.drive_count())
  saved.each_drive((serial, drive) => fleet.put(Row(serial, drive)))

  FleetCache { fleet, position: saved.position() }
}

// This goes by the table's own history, and not by the outcomes of reports, since a write that's
// reported as failed may be saved after all.
pub fn FleetCache.catch_up(edit self, saved: State) {
  is_caught_up = saved.each_edit_since(@position, (serial, drive) => @fleet.put(Row(serial, drive)))
  if is_caught_up { @position = saved.position() } else { self = FleetCache(saved) }
}

pub fn FleetCache.page(
  edit self,
  saved: State,
  order: Order,
  bookmark: Bookmark?,
  max_rows: Size,
) -> Page {
  claim result.rows.size <= max_rows and @fleet.gives(result, order, bookmark, max_rows)

  @catch_up(saved)
  @fleet.page(order, bookmark, max_rows)
}
