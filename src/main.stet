// wear-collector --listen HOST:PORT [--data DIR] [--max-drives N]
//
// A UDP server that collects the wear counters of storage drives. README.md has the datagrams.
import cli
import net
import serving
import system
import server/saved_state
import ./collector
import ./state { Roster, database }

// The only datagrams that are ever sent are answers to queries, and only reports change the table.
claim never uses network except [
  net.listen_udp,
  LocalPort,
  Udp.receive,
  collector.answer,
  collector.answer_list,
]

claim never uses saved_state.Database.change except [collector.save]

// Each of those is only reached by way of the function whose claims say how it's called.
claim never uses collector.answer except [collector.answer_queries]
claim never uses collector.answer_list except [collector.answer_queries]
claim never uses collector.answer_queries except [collector.handle_batch]
claim never uses collector.save except [collector.handle_batch]
claim never uses collector.handle_batch except [collector.handle_until_closed]

data Options is cli.Cli {
  listen: net.Address,         // where to receive datagrams
  data: cli.File?,             // the folder that holds the table of drives (data by default)
  max_drives: Size = 100_000,  // how many drives the table may hold
}

type SocketFailed {}

SocketFailed is Shown {
  fn text(self) -> LogLine { "the socket failed" }
}

fn serve_until_stopped(address: net.Address, max_drives: Size) {
  _serving = serving.begin()

  // This takes a while for a full table, and datagrams would be lost if the socket were open.
  roster = Roster(database.state())
  socket = net.listen_udp(address.host, address.port)
  port = LocalPort.of_socket(socket) else fail SocketFailed {}
  Console.line("listening on {address.line_with_port(port)}")
  if not collector.serve(socket, roster, max_drives) { fail SocketFailed {} }
}

// The exit code is 2 for a bad option, 3 if the data is in use, 4 if it's damaged, and 1 for any
// other failure.
fn main() {
  system.private_file_modes()
  options = cli.read<Options>("wear-collector")
  data: Path = options.data?.path() else "data"
  with saved_state.Store = database.open_in(data) {
    database.upkeep().run(() => serve_until_stopped(options.listen, options.max_drives))
  }
}
