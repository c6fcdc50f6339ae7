// The `list` command, which asks a running collector for its drives and prints them.
import net
import settings
import tasks
import time
import u128 { U128 }
import ./listing { Bookmark, Order, Page, ReportTime, Row }
import ./wire { ListQuery }

const datagram_size = 1_400
const max_tries = 5
const time_per_try = 1s

const heading =
  "serial\tepochs\tbytes_written\terase_cycles\treallocated_blocks\tsequence\tstatus\tlast_report"

type ListFailed = unreachable(net.NotConnected) | no_socket | no_reply | drives_missing

ListFailed is Shown {
  fn text(self) -> LogLine {
    match self {
      :unreachable(reason) => "couldn't reach the collector: {reason}"
      :no_socket => "couldn't open a socket"
      :no_reply => "the collector didn't reply, after {max_tries} tries"
      :drives_missing => "the collector listed fewer drives than it had at first"
    }
  }
}

// Nothing is printed until the whole fleet has been read.
pub fn run(from: settings.Peer, order: Order, at_least: U128, top: Size?) {
  claim before Console.print(_) { read_fleet returned _ }
  claim if fails { Console.print never called }
  claim never uses files
  claim never uses network except [Udp.connect, try_once]

  socket = match Udp.connect(from.host, from.port) {
    :ok(opened) => opened
    :refused(reason) => fail ListFailed.unreachable(reason)
    else => fail ListFailed.no_socket
  }

  chosen = choose(read_fleet(socket), order, at_least, top)
  Console.print(heading)
  for row in chosen { Console.print(line(row)) }
}

// This walks by serial, whatever order is wanted. A walk by a total would miss a drive that rose
// past its bookmark, which is just what one that's failing fast does.
fn read_fleet(socket: net.Socket) -> List<Row> {
  var page = ask(socket, none), fleet = copy page.rows
  count_at_first = page.drive_count
  while page.has_more {
    last = page.rows.last() else panic("a page that more follow is full")
    page = ask(socket, last.bookmark(:serial))
    fleet.extend(page.rows)
  }

  // A table never shrinks, so another collector has taken this one's place.
  if fleet.size < count_at_first { fail ListFailed.drives_missing }
  fleet
}

fn ask(socket: net.Socket, bookmark: Bookmark?) -> Page {
  query = ListQuery {
    id: u32(Random.below(1 << 32)),
    order: :serial,
    bookmark,
    size: datagram_size,
  }

  for _ in 0..max_tries {
    if tasks.limit_waits(time_per_try, () => try_once(socket, query)) is some(page) { return page }
  }

  fail ListFailed.no_reply
}

// A refusal doesn't end the wait, since the collector may be restarting.
fn try_once(socket: net.Socket, query: ListQuery) -> Page? {
  _ = Udp.write(socket, wire.list_query(query))
  var bytes = List<u8>()
  loop {
    bytes.clear()
    match Udp.receive(socket, edit bytes, datagram_size) {
      :ok(_, _) => if wire.parse_list_reply(query, bytes) is some(page) { return page }
      :refused => {}
      :timed_out | :canceled | :closed | :malformed => return none
    }
  }
}

fn choose(take fleet: List<Row>, order: Order, at_least: U128, top: Size?) -> List<Row> {
  // These are the first of the drives that qualify, in order, and without `top` they're all of
  // them.
  spec qualified =
    (old fleet).filter(row => row.amount(order) >= Int(at_least.high) * (1 << 64) + at_least.low)
  claim result.size == min(qualified.size, top else qualified.size)
  claim if top is none { is_permutation(result, qualified) }
  claim every row in result { qualified.has(row) }
  claim every later in 0..result.size {
    every earlier in 0..later { not result[later].is_before(result[earlier], order) }
  }

  claim every row in qualified {
    result.has(row) or every kept in result { not row.is_before(kept, order) }
  }

  prove every a: Row {
    every b: Row {
      a.is_before(b, order) == (a.bookmark(order).sort_key() < b.bookmark(order).sort_key())
    }
  } by {
    listing.keys_sort_as_listed(a.bookmark(order), b.bookmark(order))
  }

  fleet.retain(row => row.total(order) >= at_least)
  fleet.sort_by(row => row.bookmark(order).sort_key())
  if top is some(count) { fleet.truncate(count) }
  fleet
}

fn line(row: Row) -> Text {
  wear = row.lifetime
  totals = "{wear.bytes_written}\t{wear.erase_cycles}\t{wear.reallocated_blocks}"
  status = if row.is_shut_out { "shut_out" } else { "ok" }
  "{row.serial}\t{row.epoch_count}\t{totals}\t{row.sequence}\t{status}\t{time_text(row.last_report)}"
}

// These sort as text in the order of time, with `-` first.
fn time_text(last_report: ReportTime?) -> Text {
  seconds = last_report else return "-"
  time.Timestamp.of(Moment.from_seconds(seconds)).text()
}

expect time_text(none) == "-"
expect time_text(1) == "1970-01-01T00:00:01Z"
expect time_text(1_835_481_599) == "2028-02-29T23:59:59Z"
expect time_text(253_402_300_799) == "9999-12-31T23:59:59Z"
