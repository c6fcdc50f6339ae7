// What a listing says about each drive, and the orders that it can be in.
must not panic

import u128 { U128 }
import ./drives { Drive, Lifetime, Padded, Serial, Total, padded }

// By serial, or by a lifetime total, highest first and with ties by serial.
pub type Order = serial | bytes | erases | blocks

// Whole seconds since 1970 began in UTC, up to the end of the last year that has four digits. A
// reply has 0 for no time.
pub type ReportTime = Int where 1 <= it <= 253_402_300_799

pub data Row {
  serial: Serial,
  epoch_count: u16,
  is_shut_out: Bool,
  sequence: u64,  // the highest that was accepted
  lifetime: Lifetime,
  last_report: ReportTime?,
}

pub data Page { drive_count: u64, has_more: Bool, rows: List<Row> }

// A position in an order, which needn't be any drive's. By serial, its total is 0. A sender may
// give any 128 bits for that, which is one more than a Total holds, so totals are compared as
// U128s.
pub data Bookmark { serial: Serial, total: U128 }

pub fn widened(total: Total) -> U128 {
  claim result.value() == total

  u128.wrap(total)
}

pub spec fn Bookmark.amount(self) -> Int { Int(@total.high) * (1 << 64) + @total.low }

pub spec fn Bookmark.is_before(self, other: Bookmark) -> Bool {
  @amount() > other.amount() or (@amount() == other.amount() and @serial < other.serial)
}

// The total that a listing in this order goes by.
pub spec fn Row.amount(self, order: Order) -> Int {
  match order {
    :serial => 0
    :bytes => @lifetime.bytes_written
    :erases => @lifetime.erase_cycles
    :blocks => @lifetime.reallocated_blocks
  }
}

pub spec fn Row.is_after(self, bookmark: Bookmark?, order: Order) -> Bool {
  if bookmark is some(last) { last.is_before(@bookmark(order)) } else { true }
}

pub spec fn Row.is_before(self, other: Row, order: Order) -> Bool {
  other.is_after(@bookmark(order), order)
}

pub spec fn are_in_order(rows: [Row], order: Order) -> Bool {
  every later in 0..rows.size {
    every earlier in 0..later { rows[earlier].is_before(rows[later], order) }
  }
}

pub fn Row.new(serial: Serial, drive: Drive) -> Row {
  // These are the sums that a query's reply is proved to have.
  spec shown = drive.epochs()
  claim result.epoch_count == shown.size
    and result.lifetime.bytes_written == shown.sum(epoch => epoch.bytes_written)
    and result.lifetime.erase_cycles == shown.sum(epoch => epoch.erase_cycles)
    and result.lifetime.reallocated_blocks == shown.sum(epoch => epoch.reallocated_blocks)
  claim result.serial == serial
    and result.is_shut_out == drive.is_shut_out
    and result.sequence == drive.newest.sequence

  // The time is rounded down, and there's none only if the drive has none that a row can show.
  claim if result.last_report is some(second) {
    drive.last_report is some(arrived)
      and 1_000_000 * second <= arrived.micros() < 1_000_000 * (second + 1)
  }

  claim if drive.last_report is some(arrived)
      and 1_000_000 <= arrived.micros() < 1_000_000 * 253_402_300_800 {
    result.last_report is not none
  }

  epochs = drive.epochs()
  Row {
    serial,
    epoch_count: u16(epochs.size),
    is_shut_out: drive.is_shut_out,
    sequence: drive.newest.sequence,
    lifetime: drives.lifetime(epochs),
    last_report: if drive.last_report is some(arrived) {
      ReportTime.of(arrived.seconds())
    } else {
      none
    },
  }
}

pub fn Row.total(self, order: Order) -> U128 {
  total: Total = match order {
    :serial => 0
    :bytes => @lifetime.bytes_written
    :erases => @lifetime.erase_cycles
    :blocks => @lifetime.reallocated_blocks
  }

  widened(total)
}

pub fn Row.bookmark(self, order: Order) -> Bookmark {
  claim result.serial == @serial and result.amount() == @amount(order)

  Bookmark { serial: @serial, total: @total(order) }
}

// A bookmark in a form that `<` sorts as a listing does. Its total is subtracted from the largest
// U128, so that the highest comes first. With whole u64s, padding would make it 40 bytes and
// not 36.
pub data SortKey { inverted_high: (u32, u32), inverted_low: (u32, u32), serial: Padded }

SortKey is Ordered

fn halves(whole: u64) -> (u32, u32) { (u32(whole >> 32), u32.wrap(whole)) }

pub fn Bookmark.sort_key(self) -> SortKey {
  SortKey {
    inverted_high: halves(u64.max_value() - @total.high),
    inverted_low: halves(u64.max_value() - @total.low),
    serial: padded(@serial),
  }
}

pub proof fn padding_keeps_order(a: Serial, b: Serial) {
  claim (padded(a) < padded(b)) == (a < b)
  claim (padded(a) == padded(b)) == (a == b)

  spec shared_size = min(a.size, b.size)
  if a.bytes[..shared_size] == b.bytes[..shared_size] {
    less_past(padded(a)[..], padded(b)[..], shared_size)
  } else {
    less_before(a.bytes, b.bytes, shared_size)
    less_before(padded(a)[..], padded(b)[..], shared_size)
  }
}

pub proof fn keys_sort_as_listed(a: Bookmark, b: Bookmark) {
  claim (a.sort_key() < b.sort_key()) == a.is_before(b)

  padding_keeps_order(a.serial, b.serial)
}
