// Receives datagrams, saves the reports and answers the queries.
import logging
import net
import server/rules
import ./drives { Report }
import ./state { database }
import ./wire

// The most that UDP can carry.
const max_datagram_size = 65_535

// Runs until it's canceled or the socket fails.
pub fn serve(socket: net.Socket, max_drives: Size) {
  var bytes = List<u8>()
  bytes.reserve(max_datagram_size + 1)
  loop {
    bytes.clear()
    match Udp.receive(socket, edit bytes, max_datagram_size) {
      :ok(_, sender) => {
        request = wire.parse(bytes) catch _ { continue }
        match request {
          :report(report) => save(report, max_drives)
          :query(query) => answer(socket, sender, query)
        }
      }
      :refused | :timed_out => {}
      :closed | :canceled | :malformed => return
    }
  }
}

fn save(report: Report, max_drives: Size) {
  _ = database.change(rules.no_caller(), (state, _) => state.merge(report, max_drives)) catch e {
    logging.error("couldn't save a report", [("error", "{e}")])
  }
}

// A reply shows only what's on disk, so a crash can't take back a total that someone has seen.
fn answer(socket: net.Socket, asker: net.Peer, query: wire.Query) {
  // Any datagram can be lost, so the asker has to be ready to ask again.
  _ = Udp.reply(socket, asker, wire.reply(query, database.state().epochs(query.serial)))
}
