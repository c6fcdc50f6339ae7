// Receives datagrams, and saves the reports among them.
import logging
import net
import server/rules
import ./drives { Report }
import ./state { database }
import ./wire

// The most that UDP can carry.
const max_datagram_size = 65_535

// Runs until it's canceled or the socket fails.
pub fn serve(socket: net.Socket) {
  var bytes = List<u8>()
  bytes.reserve(max_datagram_size + 1)
  loop {
    bytes.clear()
    match Udp.receive(socket, edit bytes, max_datagram_size) {
      :ok(_, _) => {
        :report(report) = wire.parse(bytes) catch _ { continue }
        save(report)
      }
      :refused | :timed_out => {}
      :closed | :canceled | :malformed => return
    }
  }
}

fn save(report: Report) {
  _ = database.change(rules.no_caller(), (state, _) => state.merge(report)) catch e {
    logging.error("couldn't save a report", [("error", "{e}")])
  }
}
