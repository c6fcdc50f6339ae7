// Receives datagrams, saves the reports and answers the queries.
//
// One task reads the socket, so that a burst isn't lost while the disk is busy. Another handles
// what has queued up meanwhile, with one write for all of it. There's only one of those, because
// overlapping writes could be saved out of order, and close an epoch before its last report.
import addr
import logging
import net
import queue
import tasks
import server/rules
import server/saved_state
import ./drives { Outcome, Received, Rejection }
import ./fleet_cache { FleetCache }
import ./state { State, database }
import ./warnings { Warnings }
import ./wire

const max_datagram_size = 65_535  // UDP can't carry more.
const max_backlog = 100_000
const max_batch_size = 4_096

// For all of a batch's replies, since reports wait meanwhile. A full batch needs about a tenth of
// this, unless the socket has no room to send.
const max_reply_time = 250ms

data Arrival { sender: net.Peer, request: wire.Request, at: Moment }

// A drive that's far behind goes on sending, so it has an allowance that can't crowd out the rest.
data Allowances { far_behind: Warnings, others: Warnings }

type Inbox = concurrent fn(take queue.Request<Arrival>) -> queue.Response<Arrival>

// Runs until SIGTERM arrives or the socket fails, and then handles what it has already received.
// Returns false if the socket failed.
pub fn serve(socket: net.Socket, take cache: FleetCache, max_drives: Size) -> Bool {
  (_, was_told_to_stop) = queue.Queue<Arrival>.new(max_backlog).with_handle(
    inbox => tasks.all(
      () => handle_until_closed(socket, inbox, edit cache, max_drives),
      () => receive_until_stopped(socket, inbox),
    )
  )
  was_told_to_stop
}

fn receive_until_stopped(socket: net.Socket, inbox: Inbox) -> Bool {
  was_told_to_stop =
    tasks.cancel_when(() => receive(socket, inbox), () => { _ = Signal.wait_for_term() })
  queue.close(inbox)
  was_told_to_stop
}

// Returns true if it was canceled, and false if the socket failed.
fn receive(socket: net.Socket, inbox: Inbox) -> Bool {
  // Each datagram is given to the parser once, whole and by itself, whatever size UDP allows.
  claim before Udp.receive(_, into, max_bytes) { into.is_empty() and max_bytes >= 65_535 }
  claim after Udp.receive returned :ok(_, _) { wire.parse called }
  claim before wire.parse(parsed) {
    wire.parse.calls.size < Udp.receive.calls.size
      and (last Udp.receive(_, received, _) returned :ok(_, _) and parsed == received)
  }

  // It has no effect, but on the log, unless it's accepted. Then it's queued once, with its sender.
  claim never uses Udp except [Udp.receive, inbox]
  claim never uses saved_state.Store except [inbox]
  claim after wire.parse returned _ { queue.put<Arrival> called }
  claim before queue.put<Arrival>(_, arrival) {
    queue.put<Arrival>.calls.size < wire.parse.calls.size
      and (last wire.parse returned request and arrival.request == request)
      and (last Udp.receive returned :ok(_, sender) and arrival.sender == sender)
  }

  // Its time is read from the clock after it's received, and not before the wait for it.
  claim before queue.put<Arrival>(_, arrival) {
    (after wire.parse returned _ { Clock.now called })
      and (last Clock.now returned now and arrival.at == now)
  }

  var bytes = List<u8>(), rejections = Warnings()
  bytes.reserve(max_datagram_size + 1)  // Receiving is faster with room to spare.
  loop {
    invariant queue.put<Arrival>.calls.size <= wire.parse.calls.size <= Udp.receive.calls.size

    bytes.clear()
    match Udp.receive(socket, edit bytes, max_datagram_size) {
      :ok(_, sender) => {
        request = wire.parse(bytes) catch reason {
          rejections.log("rejected a datagram", [
            ("reason", "{reason.name}"),
            from_field(sender.endpoint()),
          ])
          continue
        }

        // The store's `tx.now` would be late after a wait for the disk, and it stands still when
        // the clock is set back a little.
        if not queue.put(inbox, Arrival { sender, request, at: Clock.now() }) { return true }
      }
      :refused | :timed_out => {}
      :closed | :canceled | :malformed => return tasks.is_canceled()
    }
  }
}

fn handle_until_closed(socket: net.Socket, inbox: Inbox, edit cache: FleetCache, max_drives: Size) {
  // Each batch is handled once, as it came from the queue, until that's closed or this is canceled.
  claim last queue.pop_many<Arrival> returned :done | :not_yet
  claim before queue.pop_many<Arrival>(_, _) {
    handle_batch.calls.size == queue.pop_many<Arrival>.calls.size
  }

  claim before handle_batch(_, handled, _, limit, _) {
    handle_batch.calls.size < queue.pop_many<Arrival>.calls.size
      and (last queue.pop_many<Arrival> returned :ok(popped) and handled == popped)
      and limit == max_drives
  }

  var allowances = Allowances { far_behind: Warnings(), others: Warnings() }
  while queue.pop_many(inbox, max_batch_size) is :ok(batch) {
    handle_batch(socket, batch, edit cache, max_drives, edit allowances)
  }
}

spec fn reports_in(batch: [Arrival]) -> [Received] {
  batch.filter_map(arrival => {
    if arrival.request is :report(report) {
      some(Received { report, at: arrival.at, sender: arrival.sender.endpoint() })
    } else {
      none
    }
  })
}

// The reports go first, so that a query sees every report that arrived before it.
fn handle_batch(
  socket: net.Socket,
  batch: [Arrival],
  edit cache: FleetCache,
  max_drives: Size,
  edit allowances: Allowances,
) {
  // All of the reports are saved, in order and each with its time and sender, before any query is
  // answered.
  spec reported = batch.filter(arrival => arrival.request is :report(_))
  claim before save(to_save, limit, _) { to_save == reports_in(batch) and limit == max_drives }
  claim save.calls.size == if reported.is_empty() { 0 } else { 1 }
  claim before answer_queries(_, answered, _) {
    answered == batch and (reported.is_empty() or save returned _)
  }

  claim answer_queries.calls.size == 1

  var reports = List<Received>()
  for arrival in batch {
    :report(report) = arrival.request else continue
    reports.push(Received { report, at: arrival.at, sender: arrival.sender.endpoint() })
  }

  if not reports.is_empty() { save(reports, max_drives, edit allowances) }

  // Doing this for every batch leaves a list query with no backlog of edits to wait for.
  cache.catch_up(database.state())

  answering = tasks.limit_waits(max_reply_time, () => answer_queries(socket, batch, edit cache))
  if answering is :out_of_time { allowances.others.log("couldn't send replies in time", []) }
}

// Reports that can't be saved are as good as lost on the way, and the next ones make up for them.
fn save(reports: [Received], max_drives: Size, edit allowances: Allowances) {
  claim saved_state.Database.change.calls.size == 1
  claim before State.merge_all(_, merged, limit) { merged == reports and limit == max_drives }
  claim before log_outcome(_, logged, _) { reports.get(log_outcome.calls.size) == some(logged) }

  outcomes = database.change(rules.no_caller(), (state, _) => {
    // What the store gets back is the table that the reports were merged into.
    claim any State.merge_all(merged, _, _) returned each_outcome {
      identical(merged, state) and each_outcome == result
    }

    state.merge_all(reports, max_drives)
  }) catch e {
    return allowances.others.log("couldn't save reports", [
      ("count", "{reports.size}"),
      ("error", "{e}"),
    ])
  }

  for at, outcome in outcomes { log_outcome(outcome, reports[at], edit allowances) }
}

fn log_outcome(outcome: Outcome, received: Received, edit allowances: Allowances) {
  match outcome {
    :first_seen | :updated | :stale => {}
    :opened_epoch(number) => logging.info("opened an epoch", [
      ("serial", "{received.report.serial}"),
      ("epoch", "{number}"),
      from_field(received.sender),
    ])
    :newly_shut_out => log_rejection(:too_many_epochs, received, edit allowances)
    :rejected(reason) => log_rejection(reason, received, edit allowances)
  }
}

fn log_rejection(reason: Rejection, received: Received, edit allowances: Allowances) {
  edit warnings = if reason is :sequence_far_behind {
    allowances.far_behind
  } else {
    allowances.others
  }

  warnings.log("rejected a report", [
    ("reason", "{reason.name}"),
    ("serial", "{received.report.serial}"),
    from_field(received.sender),
  ])
}

fn from_field(sender: addr.Endpoint?) -> (LogLine, LogLine) {
  ("from", if sender is some(endpoint) { "{endpoint}" } else { "a Unix socket" })
}

type Answering = done | out_of_time

fn answer_queries(socket: net.Socket, batch: [Arrival], edit cache: FleetCache) -> Answering {
  // Until time runs out, each query gets one reply, sent to its sender. Nothing else gets any.
  spec queries = batch.filter(arrival => arrival.request is :query(_) | :list(_))
  claim if result is :done {
    send_reply.calls.size == queries.size
  } else {
    last send_reply returned :out_of_time
  }

  // Each reply is built anew for its query, and is no larger than that.
  claim before send_reply(_, to, bytes) {
    build_drive_reply.calls.size + build_list_reply.calls.size == send_reply.calls.size + 1
      and queries.get(send_reply.calls.size) is some(arrival)
      and to == arrival.sender
      and match arrival.request {
        :report(_) => false
        :query(query) => bytes.size <= query.size
          and (last build_drive_reply(asked) returned built and asked == query and bytes == built)
        :list(query) => bytes.size <= query.size
          and (last build_list_reply(asked, _) returned built and asked == query and bytes == built)
      }
  }

  for arrival in batch {
    reply = match arrival.request {
      :report(_) => continue
      :query(query) => build_drive_reply(query)
      :list(query) => build_list_reply(query, edit cache)
    }

    if send_reply(socket, arrival.sender, reply) is :out_of_time { return :out_of_time }
  }

  :done
}

// A reply shows only what's on disk, so a crash can't take back a total that someone has seen.
fn build_drive_reply(query: wire.Query) -> List<u8> {
  claim last State.epochs(searched, serial) returned epochs
    and (last saved_state.Database<State>.state returned saved and identical(searched, saved.value))
    and serial == query.serial
    and result == wire.reply(query, epochs)

  wire.reply(query, database.state().epochs(query.serial))
}

fn build_list_reply(query: wire.ListQuery, edit cache: FleetCache) -> List<u8> {
  claim last FleetCache.page(_, followed, order, bookmark, max_rows) returned page
    and (last saved_state.Database<State>.state returned saved and identical(followed, saved.value))
    and order == query.order
    and bookmark == query.bookmark
    and max_rows == query.max_rows()
    and result == wire.list_reply(query, page)

  page = cache.page(database.state(), query.order, query.bookmark, query.max_rows())
  wire.list_reply(query, page)
}

fn send_reply(socket: net.Socket, asker: net.Peer, reply: [u8]) -> Answering {
  claim never uses network except [Udp.reply]
  claim Udp.reply.calls.size == 1
  claim before Udp.reply(_, to, bytes) { to == asker and bytes == reply }
  claim (result is :out_of_time) == (last Udp.reply returned :timed_out | :canceled)

  // Any datagram can be lost, so the asker has to be ready to ask again.
  if Udp.reply(socket, asker, reply) is :timed_out | :canceled { :out_of_time } else { :done }
}
