// Starts the built server and talks to it, for the scripts in this folder.
import crc
import exec
import net
import tasks
import server/listener { Connection }

pub const max_request_size = 65_536

pub fn check(is_right: Bool, what: Str) {
  if not is_right { panic("wrong: {what}") }
}

pub fn frame(kind: u8, body: [u8]) -> List<u8> {
  concat([u32(body.size + 1).be_bytes(), [kind], body])
}

pub fn attributes(communities: [u32]) -> List<u8> {
  var bytes: List<u8> = [0, 4, 192, 0, 2, 1, 0, 0, 0, 1, 0, 0, 0xfd, 0xe8]
  bytes.put_be16(u16(communities.size))
  for community in communities { bytes.put_be32(community) }
  bytes + [0, 0]
}

// Ends a set with other attributes that give it the same label as every other set from here. Bytes
// that are followed by their own CRC-32, low byte first, always have the same CRC-32.
pub fn with_shared_label(start: [u8]) -> List<u8> {
  bytes = concat([start, [0, 4]])
  concat([bytes, crc.crc32(0, bytes).le_bytes()])
}

pub fn host_prefix(number: Int) -> List<u8> { concat([[4, 32], u32(number).be_bytes()]) }

// Announces these hosts with a set that differs from the others from here only in its MED.
pub fn announce_hosts(med: Int, hosts: [Int]) -> List<u8> {
  var body: List<u8> = [0, 4, 192, 0, 2, 1, 1]
  body.put_be32(u32(med))
  body.extend([0, 0, 1, 0, 0, 0xfd, 0xe8, 0, 2, 0, 0, 0, 3, 0, 0, 0, 7, 0, 0])
  for host in hosts { body.extend(host_prefix(host)) }
  frame(0x01, body)
}

pub fn number_at(bytes: [u8], at: Int) -> Int { Int(bytes.be64(at) else panic("a reply is short")) }

// Sends the opening bytes, together with any first requests.
pub fn greet(socket: net.Conn, requests: [u8] = []) -> Connection {
  var connection = listener.wrap_outgoing(socket.id(), 60s)
  connection.send(concat([[0xa5, 'S', 'I', 1], requests]))
  connection
}

pub fn ask(edit connection: Connection, request: [u8]) -> List<u8> {
  connection.send(request)
  read_reply(edit connection)
}

// Returns the reply without its length.
pub fn read_reply(edit connection: Connection) -> List<u8> {
  length = connection.read_exact(4).be32(0) else panic("four bytes were read")
  connection.read_exact(length)
}

// Returns the numbers of all routes and of sets.
pub fn totals(edit connection: Connection) -> (Int, Int) {
  reply = ask(edit connection, frame(0x03, []))
  check(reply[0] == 0x83, "the reply to a status")
  (number_at(reply, 9), number_at(reply, 17))
}

// What became of some updates, and how many routes their sender has now.
pub data Outcome { refused: Int, own_routes: Int }

pub fn update(edit connection: Connection, frames: [u8]) -> Outcome {
  connection.send(concat([frames, frame(0x03, [])]))
  var refused = 0
  loop {
    reply = read_reply(edit connection)
    if reply[0] == 0x83 { return Outcome { refused, own_routes: number_at(reply, 1) } }
    check(reply[..2] == [0x81, 2], "the reason for a refusal")
    refused += 1
  }
}

// Announces hosts from this one on with one set, until it's refused. Returns the collector's
// routes.
pub fn fill_with_hosts(edit collector: Connection, first: Int) -> Int {
  var next = first
  loop {
    outcome = update(edit collector, announce_hosts(0, List.filled_by(1000, index => next + index)))
    if outcome.refused > 0 { return outcome.own_routes }
    next += 1000
  }
}

// Announces each of these hosts with a set of its own.
pub fn own_meds(first: Int, end: Int) -> List<u8> {
  List.filled_by(end - first, index => announce_hosts(first + index, [first + index])).join([])
}

// Runs `work` on a new connection with this name, which has to come with this many routes. The
// connection ends once its requests have been handled.
pub fn as_named<E>(port: net.Port, name: Str, routes: Int, work: fn(edit Connection) fails E) {
  socket = net.connect("127.0.0.1", port)
  var collector = greet(socket)
  reply = ask(edit collector, frame(0x08, name))
  check(reply[0] == 0x89 and number_at(reply, 1) == routes, "the routes that were taken over")
  work(edit collector)
  _ = totals(edit collector)
}

// Connects clients until the server says that it's busy, and returns those that it let in.
pub fn crowd(port: net.Port) -> List<net.Conn> {
  var sockets = List<net.Conn>()
  loop {
    socket = net.connect("127.0.0.1", port)
    var peer = greet(socket)
    reply = ask(edit peer, frame(0x03, []))
    if reply == [0xff, 3] { return sockets }
    check(reply[0] == 0x83, "the reply to a new client")
    sockets.push(socket)
  }
}

// Waits for the routes of the collectors that have left to be withdrawn.
pub fn wait_until_empty(edit analyst: Connection) {
  deadline = Clock.monotonic() + 60s
  while totals(edit analyst) != (0, 0) {
    check(Clock.monotonic() < deadline, "the routes of collectors that left are still there")
    _ = tasks.sleep(50ms)
  }
}

// Starts a server, and gives `work` a connection to it.
pub fn with_server<E>(port: net.Port, memory: Setting, work: fn(edit Connection) fails E) {
  with_hold(port, memory, 300, work)
}

pub fn with_hold<E>(
  port: net.Port,
  memory: Setting,
  seconds: Int,
  work: fn(edit Connection) fails E,
) {
  program = Env.get("PROGRAM") else panic("PROGRAM isn't set")
  command = exec.any_program(program, ["--listen", "127.0.0.1:{port}", "--hold", "{seconds}"])
  start = exec.Start {
    output: :pipe,
    error: :inherit,
    settings: [exec.EnvVar { name: "STET_MEMORY", value: memory }],
  }

  :started(server) = exec.start(command, start) else panic("the server didn't start")
  if Exec.stream(server, :output)?.next() is none { panic("the server didn't start") }

  socket = net.connect("127.0.0.1", port)
  var connection = greet(socket)
  work(edit connection)
  check(exec.stop(server, :term, 10s) is :exited(0), "the shutdown")
}
