// Listens, and handles each connection: it reads each frame, decodes it, and sends any reply.
import net
import serving
import tasks
import server/listener
import ./arrivals { Arrival, Arrivals, Lobby }
import ./frames { Writer }
import ./memory
import ./places { Occupants, Places }
import ./protocol { Problem, Reply }
import ./routes { Collector }
import ./signals
import ./state { BatchSize, Shared }
import ./sweepers

const options: listener.Options = listener.Options {
  shutdown_timeout: 4s,
  files_per_connection: 0,
  // The listener lets in as many clients as would fill half of the limit.
  memory_per_connection: memory.per_client / 2,
  // A collector's stream is never done, so a client that waited in line behind some could wait
  // until its hold had run out.
  queues_new_callers: false,
  limits: tasks.Limits { cpu: :per_slice(10s), memory: 8 << 20, queues_new_callers: false },
}

// However a connection ends, its client leaves. Its routes are then withdrawn, or become stale.
unique type Client { number: Int } cleanup leave(number)

fn leave(client: Collector) { Shared.leave(client, Clock.monotonic()) }

// Serves until a shutdown. Returns false if it couldn't listen.
pub fn serve(address: net.Address, sweep_batch_size: BatchSize = 1000) -> Bool {
  _serving = serving.begin()
  socket = match take Net.listen(address.host, address.port) {
    :ok(socket) => socket
    :failed(why) => {
      Log.line("listener: can't listen on port {address.port}: {why}")
      return false
    }
  }

  port = net.LocalPort.of_conn(socket) else panic("it's listening on a port")
  Console.line("listening on {address.line_with_port(port)}")
  serve_on(socket, () => sweepers.run(sweep_batch_size))
  true
}

fn serve_on(socket: net.Conn, background: concurrent fn()) {
  with Arrivals = Lobby(), Places = Occupants() {
    listener.serve_on(
      socket,
      options,
      () => arrivals.accept(socket),
      connection => handle_connection(edit connection),
      send_goodbye,
      background,
    )
  }
}

fn handle_connection(edit connection: listener.Connection) {
  arrival = Arrivals.remove(connection.socket)
  _place = places.occupy(arrival)
  if connection.read_exact(protocol.preamble.size) != protocol.preamble {
    return connection.send(goodbye(:malformed))
  }

  client = Client { number: Shared.join() }
  tasks.cancel_when(
    () => {
      answer_requests(edit connection, client.number, arrival)
      connection.flush()
    },
    () => places.wait_to_evict(client.number, options),
  )
}

fn answer_requests(edit connection: listener.Connection, client: Collector, arrival: Arrival) {
  var number: Size = 0, writer = Writer()
  loop {
    connection.mark_idle()  // A shutdown doesn't wait for a connection that is between requests.
    frame = next_frame(edit connection, client) catch reason {
      if reason is :aborted or Shared.is_connected(client) { fail reason }
      return connection.send(goodbye(:replaced))
    }

    number += 1
    response = respond(client, arrival, number, frame) else continue

    // The reply to an end of table waits until the stale routes have gone, and so do later
    // requests.
    if response.awaits_stale {
      connection.flush()
      if not sweepers.wait_for_stale(client) { fail listener.EndReason.aborted }
      if not Shared.is_connected(client) { return connection.send(goodbye(:replaced)) }
    }

    writer.send(edit connection, response.bytes)
    if response.is_last { return }
  }
}

// A reply's bytes are all that's kept of a request while its client is slow to read.
data Response { bytes: List<u8>, awaits_stale: Bool, is_last: Bool }

// Decoding and encoding can take many times a frame's size. When memory is nearly full the runtime
// stops a task that asks for so much, but it never stops an `atomic` block.
fn respond(client: Collector, arrival: Arrival, number: Size, take frame: List<u8>) -> Response? {
  atomic Shared {
    reply_to(client, arrival, number, frame).map(reply => Response {
      bytes: reply.encode(),
      awaits_stale: reply is :table_ended(stale) and stale > 0,
      is_last: reply is :goodbye(_),
    })
  }
}

fn reply_to(client: Collector, arrival: Arrival, number: Size, frame: [u8]) -> Reply? {
  match protocol.decode_request(frame) {
    // After a bad frame, the rest of the stream can't be trusted.
    none => :goodbye(if Shared.is_connected(client) { :malformed } else { :replaced })
    some(:name(name)) if number == 1 => {
      taken = Shared.take_name(client, arrival, name, Clock.monotonic())
      if taken is some(routes) { :named(u64(routes)) } else { :goodbye(:replaced) }
    }
    some(request) => Shared.answer(client, number, request, has_memory: not memory.is_short())
  }
}

// Reads a frame, but doesn't wait for one once the client has been replaced.
fn next_frame(edit connection: listener.Connection, client: Collector) -> List<u8> {
  if frames.arrived_length(connection) is some(length) {
    return frames.read_arrived(edit connection, length)
  }

  // The read would do this too, but could be interrupted halfway through a reply.
  connection.flush()
  if not Shared.is_connected(client) { fail listener.EndReason.closed }
  tasks.cancel_on_wake(signals.replacement_of(client), () => frames.read(edit connection))
}

// The listener calls this whenever a connection ends, unless handle_connection returned normally.
fn send_goodbye(socket: net.Conn, reason: listener.EndReason) {
  match reason {
    :full => _ = Net.write(socket, goodbye(:busy))
    :too_long => _ = Net.write(socket, goodbye(:too_long))
    :draining | :idle | :stopped(_) | :closed | :aborted => {}
  }
}

fn goodbye(problem: Problem) -> List<u8> { Reply.goodbye(problem).encode() }
