// Listens, and handles each connection: it reads each frame, decodes it, and sends any reply.
import net
import serving
import tasks
import server/listener { Connection }
import ./arrivals { Arrival, Arrivals, Lobby }
import ./frames { Writer }
import ./memory
import ./places { Occupants, Places }
import ./protocol { Problem, Reply }
import ./routes { Collector }
import ./signals
import ./state { BatchSize, Shared }
import ./sweepers

const options: listener.Options = listener.Options {
  shutdown_timeout: 4s,
  files_per_connection: 0,
  // The listener lets in as many clients as would fill half of the limit.
  memory_per_connection: memory.per_client / 2,
  // A collector's stream is never done, so a client that waited in line behind some could wait
  // until its hold had run out.
  queues_new_callers: false,
  limits: tasks.Limits { cpu: :per_slice(10s), memory: 8 << 20, queues_new_callers: false },
}

// Serves until a shutdown. Returns false if it couldn't listen.
pub fn serve(address: net.Address, sweep_batch_size: BatchSize = 1000) -> Bool {
  _serving = serving.begin()
  socket = match take Net.listen(address.host, address.port) {
    :ok(socket) => socket
    :failed(why) => {
      Log.line("listener: can't listen on port {address.port}: {why}")
      return false
    }
  }

  port = net.LocalPort.of_conn(socket) else panic("it's listening on a port")
  Console.line("listening on {address.line_with_port(port)}")
  serve_on(socket, () => sweepers.run(sweep_batch_size))
  true
}

fn serve_on(socket: net.Conn, background: concurrent fn()) {
  with Arrivals = Lobby(), Places = Occupants() {
    listener.serve_on(
      socket,
      options,
      () => arrivals.accept(socket),
      connection => handle_connection(edit connection),
      send_goodbye,
      background,
    )
  }
}

// ## One connection

// However a connection ends, its client leaves. Its routes are then withdrawn, or become stale.
unique type Client { number: Int } cleanup leave(number)

fn leave(client: Collector) { Shared.leave(client, Clock.monotonic()) }

fn handle_connection(edit connection: Connection) {
  arrival = Arrivals.remove(connection.socket)
  _place = places.occupy(arrival)
  if connection.read_exact(protocol.preamble.size) != protocol.preamble {
    return connection.send(goodbye(:malformed))
  }

  client = Client { number: Shared.join() }
  tasks.cancel_when(
    () => {
      answer_requests(edit connection, client.number, arrival)
      connection.send(Shared.goodbye_for(client.number).encode())
      connection.flush()
    },
    () => places.wait_to_evict(client.number, options),
  )
}

// What to do about a request. A reply's bytes are all that's kept of it while its client is slow to
// read.
type Response = nothing | reply(List<u8>) | reply_once_swept(List<u8>) | goodbye

// Returns once the client has been replaced, or has sent something malformed.
fn answer_requests(edit connection: Connection, client: Collector, arrival: Arrival) {
  var number: Size = 0, writer = Writer()
  loop {
    frame = next_frame(edit connection, client) else return
    number += 1
    match respond(client, arrival, number, frame) {
      :nothing => {}
      :reply(bytes) => writer.send(edit connection, bytes)
      :reply_once_swept(bytes) => {
        if not wait_until_swept(edit connection, client) { return }
        writer.send(edit connection, bytes)
      }
      :goodbye => return
    }
  }
}

// Returns none if the client has been replaced, and no whole frame has come.
fn next_frame(edit connection: Connection, client: Collector) -> List<u8>? {
  connection.mark_idle()  // A shutdown doesn't wait for a connection that is between requests.
  read_unless_replaced(edit connection, client) catch reason {
    // A takeover interrupts the read. But nothing can be sent on a connection that was aborted.
    if reason is :aborted or Shared.is_connected(client) { fail reason }
    none
  }
}

fn read_unless_replaced(edit connection: Connection, client: Collector) -> List<u8>? {
  if frames.arrived_length(connection) is some(length) {
    return frames.read_arrived(edit connection, length)
  }

  // The read would do this too, but could be interrupted halfway through a reply.
  connection.flush()
  if not Shared.is_connected(client) { return none }
  tasks.cancel_on_wake(signals.replacement_of(client), () => frames.read(edit connection))
}

// Decoding and encoding can take many times a frame's size. When memory is nearly full the runtime
// stops a task that asks for so much, but it never stops an `atomic` block.
fn respond(client: Collector, arrival: Arrival, number: Size, take frame: List<u8>) -> Response {
  atomic Shared { response_with(answer_frame(client, arrival, number, frame)) }
}

fn answer_frame(client: Collector, arrival: Arrival, number: Size, frame: [u8]) -> Reply? {
  // After a bad frame, the rest of the stream can't be trusted.
  request = protocol.decode_request(frame) else return Shared.goodbye_for(client)
  has_memory = not memory.is_short()
  if number == 1 {
    Shared.answer_first(client, arrival, request, has_memory, Clock.monotonic())
  } else {
    Shared.answer(client, number, request, has_memory)
  }
}

fn response_with(answer: Reply?) -> Response {
  reply = answer else return :nothing
  match reply {
    :goodbye(_) => :goodbye
    :table_ended(stale) if stale > 0 => :reply_once_swept(reply.encode())
    else => :reply(reply.encode())
  }
}

// The reply to an end of table waits until the stale routes have gone, and so do later requests.
// Returns false if the client is replaced first.
fn wait_until_swept(edit connection: Connection, client: Collector) -> Bool {
  connection.flush()
  if not sweepers.wait_for_stale(client) { fail listener.EndReason.aborted }
  Shared.is_connected(client)
}

// The listener calls this whenever a connection ends, unless handle_connection returned normally.
fn send_goodbye(socket: net.Conn, reason: listener.EndReason) {
  match reason {
    :full => _ = Net.write(socket, goodbye(:busy))
    :too_long => _ = Net.write(socket, goodbye(:too_long))
    :draining | :idle | :stopped(_) | :closed | :aborted => {}
  }
}

fn goodbye(problem: Problem) -> List<u8> { Reply.goodbye(problem).encode() }
