// These tests run the collector on a simulated network and disk, and watch its table meanwhile.
import fake_net
import sim
import system { FakeDisk, FakeEnv }
import server/saved_state
import ./drives { Lifetime }
import ./fleet { Member, Step, is_at_most, play, serial_of }
import ./samples { report_bytes, total }
import ./state { State }

// The highest totals that the table has had so far, for each Member.
type Peaks { totals: List<Lifetime> = Member.all.map(_ => total(0)) }

fn Peaks.peak(self, member: Member) -> Lifetime { @totals[Int(member)] }

fn Peaks.raise(edit self, member: Member, now: Lifetime) {
  if is_at_most(@totals[Int(member)], now) { @totals[Int(member)] = now }
}

shared port Seen = Peaks { peak, raise }

with fake_net, Env = FakeEnv {}, Seen = Peaks {}, Fs, Disk, FileInfo, FileControl = FakeDisk.new()

fn lifetime_in(state: State, member: Member) -> Lifetime {
  drives.lifetime(state.epochs(serial_of(member)))
}

fn no_total_has_fallen() -> Bool {
  Member.all.all(member => is_at_most(Seen.peak(member), lifetime_in(database.state(), member)))
}

// Notes the totals each time that a change to them is saved.
fn note_peaks() {
  while not tasks.is_canceled() {
    noted = Member.all.map(member => lifetime_in(database.state(), member))
    for member in Member.all { Seen.raise(member, noted[Int(member)]) }

    news = database.watch(state => Member.all.map(member => lifetime_in(state, member)) != noted)
    _ = news.key.wait_until(() => news.is_due())
  }
}

fn send_all(run: fleet.Run) {
  :ok(socket) = Udp.connect("127.0.0.1", 9125) else return
  var now_ms = 0
  for delivery in run.deliveries {
    _ = tasks.sleep(Duration.from_ms(delivery.at_ms - now_ms))
    now_ms = delivery.at_ms
    _ = Udp.write(socket, report_bytes(delivery.report.serial, delivery.report.reading))
  }

  _ = tasks.sleep(100ms)
}

fn collect(socket: net.Socket, run: fleet.Run) {
  tasks.cancel_when(
    () => send_all(run),
    () => {
      _ = tasks.all(() => serve(socket, max_drives: 2), note_peaks)
    },
  )
}

type Steps = List<Step> where it.size <= 12

test "lifetime totals never go down, at any step" (steps: Steps) {
  run = play(steps)
  with saved_state.Store = database.open_in("data") {
    socket = net.listen_udp("127.0.0.1", 9125)
    always(no_total_has_fallen, () => simulate(() => collect(socket, run)))
    for member in Member.all {
      expect is_at_most(lifetime_in(database.state(), member), run.drives[Int(member)].lifetime())
    }
  }
}

test "duplicates and late reports on both sides of a rebuild never lower the totals" {
  run = play([
    Step { member: :left, event: :work(10), fate: :once(35) },
    Step { member: :left, event: :power_cycle, fate: :twice(0, 100) },
    Step { member: :left, event: :work(20), fate: :twice(0, 45) },
    Step { member: :left, event: :rebuild, fate: :once(50) },
    Step { member: :left, event: :work(4), fate: :twice(0, 1) },
    Step { member: :right, event: :work(7), fate: :once(0) },
  ])
  with saved_state.Store = database.open_in("data") {
    socket = net.listen_udp("127.0.0.1", 9125)
    always(no_total_has_fallen, () => collect(socket, run))
    expect Seen.peak(:left) == total(34) and Seen.peak(:right) == total(7)
  }
}
