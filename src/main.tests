// Scenes of the options, the help and the exit codes. The other scenes are in src/scenes.
import tasks
import server/scenarios { checkpoint, run_command, send_sigterm, start, wait }
import ./samples { reading, total }
import ./scenes/steps { ask, list, listed, report, server_options, with_server }

with scenarios

// A socket that fails a second after the collector starts to read it.
data FailingSocket {}

FailingSocket is Udp {
  forward listen,
    connect,
    connect_public,
    write,
    write_all,
    send,
    send_public,
    receive_now,
    reply,
    reply_all,
    close

  fn receive(self, _socket: net.Socket, edit _into: List<u8>, _max_bytes: Int) -> Udp.receive {
    _ = tasks.sleep(1s)
    :closed
  }
}

fn main_with_failing_socket() -> u8 {
  with Udp = FailingSocket {} { main() }
}

test "SIGTERM stops the server cleanly" {
  with_server(() => {
    since = checkpoint()
    send_sigterm()
    expect since.exit_codes() == [0]
  })
}

test "a socket that fails ends the collector with an error, so that it can be restarted" {
  scenarios.run(main_with_failing_socket, autostart: false, () => {
    start(server_options())
    since = checkpoint()
    wait(2s)
    expect since.exit_codes() == [1] and since.was_logged("the socket failed")
  })
}

test "a second collector can't open the same table, and a bad option is refused" {
  with_server(() => {
    report("a", [reading(7, 1, 10)])
    expect run_command("--listen 127.0.0.1:8091").exit_code == 3
    expect run_command("--listen 127.0.0.1:8091 --data other --max-drives -1").exit_code == 2
    expect ask("a").lifetime == total(10)
  })
}

test "a bad option for list exits with 2, and so does a collector with no address" {
  with_server(() => {
    for result in [
      list("--by serial --at-least 1"),
      list("--by serial --at-least 0"),
      list("--by age"),
      list("--top -1"),
      list("--at-least -1"),
      list("--data other"),
      list("--listen 127.0.0.1:8091"),
      list("--max-drives 5"),
      run_command("list"),
      run_command("--data other"),
    ] {
      expect result.exit_code == 2 and result.stdout == ""
    }
  })
}

test "list's help has its own options, and the collector's has the others" {
  with_server(() => {
    of_list = run_command("list --help")
    of_collector = run_command("--help")
    expect of_list.exit_code == 0 and of_collector.exit_code == 0
    for name in ["--from", "--by", "--top", "--at-least"] { expect of_list.stdout.contains(name) }

    for name in ["--listen", "--data", "--max-drives"] {
      expect of_collector.stdout.contains(name) and not of_list.stdout.contains(name)
    }

    expect of_collector.stdout.contains("\n  list ")
  })
}

test "list takes each option that its help offers, however that's asked for" {
  with_server(() => {
    help = run_command(each("list --help", "list -h", "help list", "--data x list --top 1 --help"))
    offered = help.stdout.lines().filter(line => line.starts_with("  --"))
    expect help.exit_code == 0 and not offered.is_empty()
    for line in offered {
      words = line.words().list()
      value = match words[1] {
        "HOST:PORT" => "127.0.0.1:8090"
        "NAME" => "bytes"
        else => "1"
      }

      expect list("{words[0]} {value}") == listed([])
    }
  })
}
