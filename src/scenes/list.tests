// Scenes of the `list` command. Those of its help and its bad options are in src/main.tests.
import net
import tasks
import u128
import server/scenarios { send_sigterm, start }
import /src/samples { exact, morning, reading, report_bytes, with_byte }
import ./sample_drives { five_lines, full_line, report_five_drives, report_many_drives }
import ./steps { flood, list, listed, set_clock, with_server }

with scenarios

// Passes each query from port 8091 to the collector. `pass` is given the collector's socket, how
// many replies came earlier and the reply, and returns the datagrams to send back.
fn relay(pass: fn(net.Socket, Int, List<u8>) -> List<List<u8>>) {
  :ok(socket) = Udp.listen("127.0.0.1", 8091) else panic("the port is free")
  :ok(upstream) = Udp.connect("127.0.0.1", 8090) else panic("the network has no faults")
  for earlier in 0..1000 {
    var query = List<u8>(), reply = List<u8>()
    :ok(_, asker) = Udp.receive(socket, edit query, 65_535) else return
    expect query.size <= 1400 and Udp.write(upstream, query) is :sent
    if Udp.receive(upstream, edit reply, 65_535) is not :ok(_, _) { return }
    for bytes in pass(upstream, earlier, reply) { _ = Udp.reply(socket, asker, bytes) }
  }
}

fn with_relay(pass: concurrent fn(net.Socket, Int, List<u8>) -> List<List<u8>>, scene: fn()) {
  with_server(beside: () => relay(pass), scene)
}

test "with no drives, list prints its heading alone" {
  with_server(() => { expect list("") == listed([]) })
}

test "list prints the most worn drives, with exact totals, before and after a restart" {
  with_server(() => {
    report_five_drives()
    expect list("--top 2") == listed(five_lines[..2])

    send_sigterm()
    start([])
    expect list("--top 2") == listed(five_lines[..2])
    expect list("--at-least 9000") == listed(five_lines[..2])
    expect list("--at-least 1844674407370955161500") == listed([full_line])
    expect list("--at-least 1844674407370955161501") == listed([])
    expect list("--at-least {u128.max_value}") == listed([])
    expect list("--top 6") == listed(five_lines)
  })
}

test "list orders and keeps drives by the chosen total" {
  with_server(() => {
    report_five_drives()
    expect list("--by blocks --at-least 3") == listed([
      "a 1 5300 2 9 7 ok 2027-01-07T07:00:00Z",
      "B 2 5400 13 3 3 ok 2027-01-07T07:00:00Z",
    ])
    expect list("--by blocks --at-least 3 --top 1")
      == listed(["a 1 5300 2 9 7 ok 2027-01-07T07:00:00Z"])
    expect list("--by blocks --at-least 3 --top 0") == listed([])
    expect list("--by blocks --at-least 10") == listed([])
    expect list("--by erases") == listed([1, 4, 2, 3, 0].map(at => five_lines[at]))
    expect list("--by serial") == listed([1, 4, 2, 0, 3].map(at => five_lines[at]))
  })
}

test "list prints every page, even if a reply is lost and the rest come twice" {
  with_relay(
    (_, earlier, reply) => if earlier == 0 { [] } else { [reply, reply] },
    () => {
      lines = report_many_drives()
      expect list("") == listed(lines)
      expect list("", port: 8091) == listed(lines)
    },
  )
}

test "list sends each query five times, a second apart, whatever else arrives" {
  with_relay(
    (_, earlier, reply) => {
      junk: List<List<u8>> = [[], reply[..60], with_byte(reply, 26, ~reply[26]), reply + reply]
      if earlier % 5 == 4 { junk + [reply] } else { junk }
    },
    () => {
      lines = report_many_drives()
      began = Clock.monotonic()
      expect list("", port: 8091) == listed(lines)
      expect 7 * 4s <= Clock.monotonic() - began < 7 * 4s + 500ms  // There are seven pages.
    },
  )
}

test "if the replies stop or nothing is listening, list prints nothing and exits with 1" {
  // The relay would pass a sixth try.
  with_relay(
    (_, earlier, reply) => if 1 <= earlier <= 5 { [] } else { [reply] },
    () => {
      _ = report_many_drives()
      for port in [8091, 8092] {
        began = Clock.monotonic()
        result = list("", port)
        expect result.exit_code == 1 and result.stdout == ""
        expect result.stderr.contains("the collector didn't reply")
        expect 5s <= Clock.monotonic() - began < 5500ms
      }
    },
  )
}

test "list prints nothing if the walk ends with fewer drives than it began with" {
  // From the second page on, it's as if a collector with an empty table had taken over.
  with_relay(
    (_, earlier, reply) => if earlier == 0 { [reply] } else { [reply[..47] + List.filled(9, 0)] },
    () => {
      _ = report_many_drives()
      result = list("", port: 8091)
      expect result.exit_code == 1
        and result.stdout == ""
        and result.stderr.contains("fewer drives")
    },
  )
}

test "list prints each drive once, even one whose wear leaps while it runs" {
  with_relay(
    (upstream, earlier, reply) => {
      if earlier == 0 {
        leap = exact(1, 2, 10_000)
        for serial in ["N000", "N099"] { _ = Udp.write(upstream, report_bytes(serial, leap)) }
      }

      [reply]
    },
    () => {
      // N000 is on the first page, which is read before its leap.
      lines = report_many_drives()
      (options, count) = each(("", 105), ("--at-least 7", 105), ("--top 30", 30))
      set_clock(morning + 1h)
      expected = [full_line, "N099 1 10000 0 0 2 ok 2027-01-07T08:00:00Z"] + lines[1..104]
      expect list(options, port: 8091) == listed(expected[..count])
    },
  )
}

test "several lists at once each print the whole fleet, while drives report" {
  with_server(() => {
    serials = report_many_drives().map(line => copy line.cut(' ').0).sorted()
    simulate(only: [], () => {
      _ = tasks.map_index(4, i => {
        if i == 0 {
          flood(List.filled_by(5, n => report_bytes("N09{n}", reading(1, 2, 99))))
        } else {
          printed = list("").stdout.lines().map(line => copy line.cut('\t').0)
          expect printed[1..].sorted() == serials
        }
      })
    })
  })
}
