// These tests run the real main on a simulated network, disk and clock.
import server/scenarios { checkpoint, send_sigterm, stored_rows, udp_connect_to, write_bytes }
import ./drives { Reading }
import ./samples { reading, report_bytes }

with scenarios

fn with_server(scene: fn()) {
  scenarios.run(main, settings: ["--listen", "127.0.0.1:8090"], scene)
}

// Sends a datagram, and returns the reply, which is empty if there wasn't one.
fn send(client: Str, bytes: [u8], limit: Duration = 100ms) -> List<u8> {
  udp_connect_to(client, 8090)
  write_bytes(client, bytes, limit).bytes()
}

fn report(serial: Str, sent: Reading) { expect send(serial, report_bytes(serial, sent)).is_empty() }

test "each drive that reports gets one saved row" {
  with_server(() => {
    report("a", reading(1, 1, 10))
    report("b", reading(1, 1, 10))
    report("a", reading(2, 1, 20))
    expect stored_rows("drives").size == 2
  })
}

test "SIGTERM stops the server cleanly" {
  with_server(() => {
    since = checkpoint()
    send_sigterm()
    expect since.exit_codes() == [0]
  })
}
