// These tests run the collector on a simulated network and disk, and watch its table meanwhile.
import fake_net
import sim
import system { FakeDisk, FakeEnv, FakeLog }
import server/saved_state
import ./drives { Lifetime, Report, Serial }
import ./fleet { Member, Step, is_at_most, play, serial_of }
import ./samples {
  counters, list_query_bytes, morning, numbered_serials, query_bytes, reading, report_bytes, total,
}
import ./state { State }

// The highest totals that the table has had so far, for each Member.
type Peaks { totals: List<Lifetime> = Member.all.map(_ => total(0)) }

fn Peaks.peak(self, member: Member) -> Lifetime { @totals[Int(member)] }

fn Peaks.raise(edit self, member: Member, now: Lifetime) {
  if is_at_most(@totals[Int(member)], now) { @totals[Int(member)] = now }
}

shared port Seen = Peaks { peak, raise }

with fake_net, Env = FakeEnv {}, Seen = Peaks {}, Fs, Disk, FileInfo, FileControl = FakeDisk.new()

fn lifetime_in(state: State, member: Member) -> Lifetime {
  drives.lifetime(state.epochs(serial_of(member)))
}

fn no_total_has_fallen() -> Bool {
  Member.all.all(member => is_at_most(Seen.peak(member), lifetime_in(database.state(), member)))
}

// Notes the totals each time that a change to them is saved.
fn note_peaks() {
  while not tasks.is_canceled() {
    noted = Member.all.map(member => lifetime_in(database.state(), member))
    for member in Member.all { Seen.raise(member, noted[Int(member)]) }

    news = database.watch(state => Member.all.map(member => lifetime_in(state, member)) != noted)
    _ = news.key.wait_until(() => news.is_due())
  }
}

fn send_all(run: fleet.Run) {
  :ok(socket) = Udp.connect("127.0.0.1", 9125) else return
  var now_ms = 0
  for delivery in run.deliveries {
    _ = tasks.sleep(Duration.from_ms(delivery.at_ms - now_ms))
    now_ms = delivery.at_ms
    _ = Udp.write(socket, report_bytes(delivery.report.serial, delivery.report.reading))
  }

  _ = tasks.sleep(100ms)
}

fn collect(socket: net.Socket, run: fleet.Run) {
  tasks.cancel_when(
    () => send_all(run),
    () => {
      _ = tasks.all(() => serve(socket, FleetCache(database.state()), max_drives: 2), note_peaks)
    },
  )
}

type Steps = List<Step> where it.size <= 12

test "lifetime totals never go down, at any step" (steps: Steps) {
  run = play(steps)
  with saved_state.Store = database.open_in("data") {
    socket = net.listen_udp("127.0.0.1", 9125)
    always(no_total_has_fallen, () => simulate(() => collect(socket, run)))
    for member in Member.all {
      expect is_at_most(lifetime_in(database.state(), member), run.drives[Int(member)].lifetime())
    }
  }
}

test "duplicates and late reports on both sides of a rebuild never lower the totals" {
  run = play([
    Step { member: :left, event: :work(10), fate: :once(35) },
    Step { member: :left, event: :power_cycle, fate: :twice(0, 100) },
    Step { member: :left, event: :work(20), fate: :twice(0, 45) },
    Step { member: :left, event: :rebuild, fate: :once(50) },
    Step { member: :left, event: :work(4), fate: :twice(0, 1) },
    Step { member: :right, event: :work(7), fate: :once(0) },
  ])
  with saved_state.Store = database.open_in("data") {
    socket = net.listen_udp("127.0.0.1", 9125)
    always(no_total_has_fallen, () => collect(socket, run))
    expect Seen.peak(:left) == total(34) and Seen.peak(:right) == total(7)
  }
}

// Runs `send` against the collector. Returns what `serve` did, or none if it was still running.
fn serve_during(send: concurrent fn(net.Socket)) -> Bool? {
  socket = net.listen_udp("127.0.0.1", 9125)
  :ok(client) = Udp.connect("127.0.0.1", 9125) else panic("the network has no faults")
  tasks.cancel_when(
    () => {
      was_told_to_stop = serve(socket, FleetCache(database.state()), max_drives: 2)
      if tasks.is_canceled() { none } else { some(was_told_to_stop) }
    },
    () => {
      send(client)
      _ = tasks.sleep(1s)
    },
  )
}

fn send_wear(client: net.Socket, wear: u64) {
  expect Udp.write(client, report_bytes("a", reading(1, wear, wear))) is :sent
}

test "the collector goes on after an error that leaves its socket working" {
  with saved_state.Store = database.open_in("data") {
    Udp.receive.answer_next(each(:refused, :timed_out))
    expect serve_during(client => send_wear(client, 10)) is none
    expect database.state().epochs("a") == [counters(10)]
  }
}

test "a socket that fails stops the collector, which first saves what it has received" {
  with saved_state.Store = database.open_in("data") {
    failure: Udp.receive = each(:closed, :malformed)
    ending = serve_during(client => {
      _ = tasks.sleep(1ms)
      Udp.receive.answer_next(failure)  // This is for the call after the one that's waiting.
      send_wear(client, 10)
    })

    expect ending == some(false)
    expect database.state().epochs("a") == [counters(10)]
  }
}

// A disk whose syncs take 20 s.
data SlowDisk {}

SlowDisk is Disk {
  forward open,
    open_like,
    open_to_change,
    open_above,
    save_target,
    draft,
    draft_in_turn,
    draft_like,
    create_to_replace,
    publish,
    copy_range,
    read_at,
    read_at_yielding,
    write_at,
    sync,
    resize,
    reserve,
    truncate_and_reopen,
    size,
    stat_file,
    lock,
    is_locked,
    sync_parent,
    unlink,
    keep_open,
    free_space,
    close,
    real_path

  fn sync_yielding(self, file: system.OpenFile, whole: Bool) -> Disk.sync_yielding {
    _ = tasks.sleep(20s)
    Disk.sync_yielding(file, whole)
  }
}

// SIGTERM arrives 10 s after the collector starts.
data LateSignal {}

LateSignal is Signal {
  fn wait_for_term(self) -> Signal.wait_for_term {
    _ = tasks.sleep(10s)
    :stop
  }
}

test "100,000 datagrams wait for the disk, no more, and a shutdown saves them" {
  set_time_limit(120s)
  with Disk = SlowDisk {}, Signal = LateSignal {}, saved_state.Store = database.open_in("data") {
    ending = serve_during(client => {
      // The first report keeps the disk busy until well after the signal.
      send_wear(client, 0)
      for wear in 1..=101_000 {
        if wear % 100 == 1 { _ = tasks.sleep(5ms) }  // The socket's own buffer is small.
        send_wear(client, u64(wear))
      }

      _ = tasks.sleep(1h)
    })

    expect ending == some(true)
    expect database.state().epochs("a") == [counters(100_000)]
  }
}

// A socket that's short of room to send. A reply waits for as many milliseconds as its query's id.
data CloggedSocket {}

CloggedSocket is Udp {
  forward listen,
    connect,
    connect_public,
    write,
    write_all,
    send,
    send_public,
    receive,
    receive_now,
    reply_all,
    close

  fn reply(self, socket: net.Socket, to: net.Peer, bytes: [u8]) -> Udp.reply {
    id = bytes.be32(26) else panic("a reply has an id")
    _ = tasks.sleep(Duration.from_ms(id))
    Udp.reply(socket, to, bytes)
  }
}

fn send_queries(client: net.Socket, count: Size, reply_takes: Duration) {
  query = query_bytes("a", id: u32(reply_takes.ms()), size: 82)
  for sent in 0..count {
    if sent % 100 == 0 { _ = tasks.sleep(5ms) }  // The socket's own buffer is small.
    expect Udp.write(client, query) is :sent
  }
}

test "replies that can't be sent hold up neither a report nor a shutdown" {
  with Udp = CloggedSocket {},
      Signal = LateSignal {},
      saved_state.Store = database.open_in("data") {
    ending = serve_during(client => {
      send_queries(client, 100, reply_takes: 1h)
      _ = tasks.sleep(5ms)
      send_wear(client, 10)
      _ = tasks.sleep(1s)
      expect database.state().epochs("a") == [counters(10)]

      _ = tasks.sleep(8900ms)
      send_queries(client, 100, reply_takes: 1h)  // These come just before the signal.
    })

    expect ending == some(true)
  }
}

fn count_replies(client: net.Socket) -> Int {
  var count = 0, bytes = List<u8>()
  while tasks.limit_waits(1s, () => Udp.receive(client, edit bytes, 1400)) is :ok(_, _) {
    count += 1
  }

  count
}

test "replies to both kinds of query share their batch's time" {
  with Udp = CloggedSocket {}, Disk = SlowDisk {}, saved_state.Store = database.open_in("data") {
    _ = serve_during(client => {
      send_wear(client, 10)  // The queries queue up behind this, and make one batch.
      send_queries(client, 1, reply_takes: 100ms)
      for _ in 0..5 {
        expect Udp.write(client, list_query_bytes(1, "~", id: 100)) is :sent
      }

      _ = tasks.sleep(21s)
      expect count_replies(client) == 2
    })
  }
}

test "replies may wait a little, and those that run out of time are dropped and logged" {
  (reply_takes, replies, lines) = each((20ms, 10, 0), (100ms, 2, 1), (1h, 0, 1))
  with Udp = CloggedSocket {},
      Disk = SlowDisk {},
      Log = FakeLog {},
      saved_state.Store = database.open_in("data") {
    _ = serve_during(client => {
      send_wear(client, 10)  // The queries queue up behind this, and make one batch.
      send_queries(client, 10, reply_takes)
      _ = tasks.sleep(21s)
      expect count_replies(client) == replies

      send_queries(client, 1, reply_takes: 0s)
      expect count_replies(client) == 1
    })

    expect Log.lines.count(line => line == "warn: couldn't send replies in time") == lines
  }
}

// Some queries, and then a report. Each of their replies takes 2^slowness milliseconds to send.
data Rush { queries: u8, slowness: Slowness, pause_ms: u8 }

type Slowness = Int where 0 <= it <= 15
type Rushes = List<Rush> where it.size <= 8

test "however long replies take, a report is saved within half a second" (rushes: Rushes) {
  with Udp = CloggedSocket {}, saved_state.Store = database.open_in("data") {
    _ = serve_during(client => {
      for at, rush in rushes {
        send_queries(client, rush.queries, reply_takes: 1ms * (1 << rush.slowness))
        _ = tasks.sleep(Duration.from_ms(rush.pause_ms))
        send_wear(client, u64(at))
        _ = tasks.sleep(500ms)
        expect database.state().epochs("a") == [counters(u64(at))]
      }
    })
  }
}

// A change that's too large fails, and would take the whole batch with it.
test "the largest batch, for drives with the most epochs, fits in one change" {
  largest_row = 4_096  // 100 epochs of 24 bytes, and plenty more for their encoding.
  expect max_batch_size * largest_row <= saved_state.Options {}.max_change_bytes
}

fn save_reports(serials: [Serial], sent: drives.Reading) {
  reports =
    serials.map(serial => Received { report: Report { serial, reading: sent }, at: morning })
  _ = database.change(rules.no_caller(), (state, _) => state.merge_all(reports, 100_000))
}

test "the fleet's cache catches up with the saved table, however many edits it has missed" {
  serials = numbered_serials(each(1, max_batch_size, 3 * state.remembered_edits)).sorted()
  with saved_state.Store = database.open_in("data") {
    save_reports(["SN-0", "idle"], reading(7, 1, 10))
    var cache = FleetCache(database.state())
    save_reports(serials, reading(1, 2, 20))

    page = cache.page(database.state(), :bytes, none, 100_000)
    expect page.rows.map(row => row.serial) == serials + ["idle"]
    expect page.rows.map(row => row.lifetime)
      == [total(30)] + List.filled(serials.size - 1, total(20)) + [total(10)]
  }
}

// Otherwise a large batch would have the whole table read again.
expect max_batch_size <= state.remembered_edits
