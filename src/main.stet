// wear-collector --listen HOST:PORT [--data DIR] [--max-drives N]
// wear-collector list --from HOST:PORT [--by serial|bytes|erases|blocks] [--top N] [--at-least N]
//
// A UDP server that collects the wear counters of storage drives. README.md has the datagrams.
import cli
import net
import serving
import settings
import system
import u128 { U128 }
import server/saved_state
import ./collector
import ./fleet_cache { FleetCache }
import ./list_command
import ./listing { Order }
import ./state { database }

// The collector sends nothing but answers to queries, and only reports change the table.
claim never uses network except [
  net.listen_udp,
  LocalPort,
  Udp.receive,
  collector.send_reply,
  list_command.run,
]

claim never uses saved_state.Database.change except [collector.save]

// Each of those is only reached by way of the function whose claims say how it's called.
claim never uses collector.send_reply except [collector.answer_queries]
claim never uses collector.answer_queries except [collector.handle_batch]
claim never uses collector.save except [collector.handle_batch]
claim never uses collector.handle_batch except [collector.handle_until_closed]

const default_max_drives = 100_000

data Options {
  listen: net.Address?,  // where to receive datagrams (required, without a command)
  data: cli.File?,       // the folder that holds the table of drives (data by default)
  max_drives: Size?,     // how many drives the table may hold (100000 by default)
  command: Command?,
}
  where command is none or (listen is none and data is none and max_drives is none),
    "list takes none of the collector's options"

Options is cli.Cli { command as "COMMAND" }

type Command =
  | list(ListOptions)  // print a running collector's drives, most worn first

data ListOptions {
  from: settings.Peer,  // the collector to ask
  by: Order = :bytes,   // the order to print them in
  top: Size?,           // print only the first N
  at_least: U128?,      // print only those whose chosen total is N or more
} where by is not :serial or at_least is none, "--at-least needs a total, and not --by serial"

ListOptions is cli.Cli { by as "--by", at_least as "--at-least N" }

// `cli` offers a command the options above it too, but `list` refuses those.
fn print_help(asked: cli.Error) {
  for line in asked.help {
    is_collectors = line.words().first() is some("--listen" | "--data" | "--max-drives")
    if asked.command.is_empty() or not is_collectors { Console.line(line) }
  }
}

type SocketFailed {}

SocketFailed is Shown {
  fn text(self) -> LogLine { "the socket failed" }
}

fn serve_until_stopped(address: net.Address, max_drives: Size) {
  _serving = serving.begin()

  // This takes a while for a full table, and datagrams would be lost if the socket were open.
  cache = FleetCache(database.state())
  socket = net.listen_udp(address.host, address.port)
  port = LocalPort.of_socket(socket) else fail SocketFailed {}
  Console.line("listening on {address.line_with_port(port)}")
  if not collector.serve(socket, cache, max_drives) { fail SocketFailed {} }
}

fn collect(address: net.Address, data: Path, max_drives: Size) {
  claim never uses list_command.run

  system.private_file_modes()
  with saved_state.Store = database.open_in(data) {
    database.upkeep().run(() => serve_until_stopped(address, max_drives))
  }
}

// The exit code is 2 for a bad option, 3 if the data is in use, 4 if it's damaged, and 1 for any
// other failure.
fn main() {
  options = cli.read<Options>("wear-collector", prints_help: false) catch e {
    if e.reason is not :help { fail e }
    return print_help(e)
  }

  if options.command is some(:list(asked)) {
    return list_command.run(asked.from, asked.by, asked.at_least else u128.zero, asked.top)
  }

  address = options.listen else fail cli.invalid("wear-collector", "--listen is needed")
  collect(address, options.data?.path() else "data", options.max_drives else default_max_drives)
}
