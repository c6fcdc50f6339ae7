// The steps that scenes share. A scene runs the real main on a simulated network, disk and clock.
import tasks
import u128 { U128 }
import server/scenarios {
  Checkpoint, CommandResult, checkpoint, move_clock, run_command, udp_connect_to, write_bytes,
}
import /src/drives { Counters, Reading }
import /src/listing { Page }
import /src/main
import /src/samples { Answer, list_query_bytes, query_bytes, read_page, read_reply, report_bytes }

pub fn server_options(max_drives: Size? = none) -> List<Text> {
  var options: List<Text> = ["--listen", "127.0.0.1:8090"]
  if max_drives is some(limit) { options += ["--max-drives", "{limit}"] }
  options
}

pub fn run_nothing() {}

// `files` are on the disk before the collector starts, and `beside` runs in the background.
pub fn with_server(
  max_drives: Size? = none,
  files: [(Str, [u8])] = [],
  beside: concurrent fn() = run_nothing,
  scene: fn(),
) {
  options = server_options(max_drives)
  scenarios.run(main.main, settings: options.map(it => it[..]), files: files, beside: beside, scene)
}

// Sends a datagram, and returns the reply, which is empty if there wasn't one.
pub fn send(client: Str, bytes: [u8], limit: Duration = 100ms) -> List<u8> {
  udp_connect_to(client, 8090)
  write_bytes(client, bytes, limit).bytes()
}

// Sends the datagrams in order, a millisecond apart, so that each is a batch of its own.
pub fn flood(datagrams: [List<u8>]) {
  _ = tasks.map_index(datagrams.size, i => {
    _ = tasks.sleep(1ms * i)
    expect send("flooder-{i}", datagrams[i]).is_empty()
  })
}

pub fn set_clock(to: Moment) { move_clock(to - Moment.from_ms(checkpoint().at)) }

// Sends a drive's readings in order. With `at`, the clock is set to that time before each one.
pub fn report(serial: Str, readings: [Reading], at: Moment? = none) {
  for sent in readings {
    if at is some(time) { set_clock(time) }
    expect send(serial, report_bytes(serial, sent)).is_empty()
  }
}

// Gives a new drive all 100 of its epochs, each with these counters. Its last report has power-on
// count 1 and sequence number 100, and its next rebuild shuts it out.
pub fn use_up_epochs(serial: Str, worn: Counters, at: Moment? = none) {
  for n in 1..=100 {
    report(serial, [Reading { power_ons: u32(101 - n), sequence: u64(n), counters: worn }], at)
  }
}

pub fn ask(serial: Str) -> Answer {
  read_reply(serial, send("operator", query_bytes(serial), 10s))
}

pub fn bytes_by_epoch(serial: Str) -> List<u64> { ask(serial).epochs.map(it => it.bytes_written) }

pub fn ask_page(order: u8, serial: Str = "", total: U128 = u128.zero, size: Size = 1400) -> Page {
  query = list_query_bytes(order, serial, total, size, id: 77)
  read_page(query, send("operator", query, 10s))
}

// A page's serials, and then "..." if more follow.
pub fn outline(page: Page) -> Text {
  page.rows.map(row => row.serial).join(" ") + if page.has_more { " ..." } else { "" }
}

pub fn list(options: Str, port: Int = 8090) -> CommandResult {
  run_command("list --from 127.0.0.1:{port} {options}")
}

// What `list` prints for these lines, which are given with spaces for tabs.
pub fn listed(lines: [Str]) -> CommandResult {
  heading =
    "serial epochs bytes_written erase_cycles reallocated_blocks sequence status last_report\n"
  CommandResult { stdout: (heading + lines.map(line => line + "\n").join("")).replace(" ", "\t") }
}

// The log's lines about drives, up to their senders.
pub fn drive_lines(since: Checkpoint) -> List<Text> {
  logged = since.log_lines().filter(line => line.contains("serial="))
  logged.map(line => copy line.cut_text(" from=").0)
}
