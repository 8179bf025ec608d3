// Starts the built server and talks to it, for the scripts in this folder.
import exec
import net
import tasks
import server/listener { Connection }
import ./replies { Page, Reply, Status, decode_reply }
import ./requests { announce_hosts, get_changes, get_status, take_name, with_med }

pub fn check(is_right: Bool, what: Str) {
  if not is_right { panic("wrong: {what}") }
}

// Reads and writes through the socket, which has to stay open.
pub fn wrap(socket: net.Conn) -> Connection { listener.wrap_outgoing(socket.id(), 60s) }

// Sends the opening bytes, together with any first requests.
pub fn greet(socket: net.Conn, requests: [u8] = []) -> Connection {
  var connection = wrap(socket)
  connection.send(concat([[0xa5, 'S', 'I', 1], requests]))
  connection
}

pub fn ask(edit connection: Connection, request: [u8]) -> Reply {
  connection.send(request)
  read_reply(edit connection)
}

pub fn read_reply(edit connection: Connection) -> Reply {
  decode_reply(read_frame(edit connection))
}

// Reads a reply, and returns just its kind.
pub fn read_kind(edit connection: Connection) -> u8 { read_frame(edit connection)[0] }

fn read_frame(edit connection: Connection) -> List<u8> {
  length = connection.read_exact(4).be32(0) else panic("four bytes were read")
  connection.read_exact(length)
}

pub fn has_ended(edit connection: Connection) -> Bool {
  _ = connection.read_some(1) catch reason { return reason is :closed }
  false
}

pub fn status_of(edit connection: Connection) -> Status {
  :status(status) = ask(edit connection, get_status()) else panic("wrong: the reply to a status")
  status
}

pub fn changes_since(edit connection: Connection, bookmark: [u8]) -> Page {
  reply = ask(edit connection, get_changes(bookmark))
  :changes(page) = reply else panic("wrong: the reply to a request for changes")
  page
}

// Returns the numbers of all routes and of sets.
pub fn totals(edit connection: Connection) -> (Int, Int) {
  status = status_of(edit connection)
  (status.routes, status.sets)
}

// What became of some updates, and how many routes their sender has now.
pub data Outcome { refused: Int, own_routes: Int }

pub fn update(edit connection: Connection, frames: [u8]) -> Outcome {
  connection.send(concat([frames, get_status()]))
  var refused = 0
  loop {
    reply = read_reply(edit connection)
    if reply is :status(status) { return Outcome { refused, own_routes: status.own_routes } }
    check(reply is :refused(:out_of_memory, _), "the reason for a refusal")
    refused += 1
  }
}

// Announces routes until some are refused, and returns how many the collector has. `next_routes` is
// given the number that it has so far.
pub fn fill(edit collector: Connection, next_routes: fn(Int) -> List<u8>) -> Int {
  var routes = status_of(edit collector).own_routes
  loop {
    outcome = update(edit collector, next_routes(routes))
    routes = outcome.own_routes
    if outcome.refused > 0 { return routes }
  }
}

// Announces a thousand hosts with one set.
pub fn more_hosts(first: Int) -> List<u8> { announce_hosts(with_med(0), first, first + 1000) }

// Runs `work` on a new connection, which then ends.
pub fn visit<R, E>(port: net.Port, work: fn(edit Connection) -> R fails E) -> R {
  socket = net.connect("127.0.0.1", port)
  var connection = greet(socket)
  work(edit connection)
}

// Runs `work` on a new connection with this name, which has to come with this many routes. The
// connection ends once its requests have been handled.
pub fn as_named<E>(port: net.Port, name: Str, routes: Int, work: fn(edit Connection) fails E) {
  visit(port, collector => {
    reply = ask(edit collector, take_name(name))
    check(reply == :named(routes), "the routes that were taken over")
    work(edit collector)
    _ = totals(edit collector)
  })
}

// Connects idle clients until the server says that it's busy, and returns those that it let in.
pub fn take_free_places(port: net.Port) -> List<net.Conn> {
  var sockets = List<net.Conn>()
  loop {
    socket = net.connect("127.0.0.1", port)
    var peer = greet(socket)
    reply = ask(edit peer, get_status())
    if reply is :goodbye(:busy) { return sockets }
    check(reply is :status(_), "the reply to a new client")
    sockets.push(socket)
  }
}

// Waits for the routes of the collectors that have left to be withdrawn.
pub fn wait_until_empty(edit analyst: Connection) {
  deadline = Clock.monotonic() + 60s
  while totals(edit analyst) != (0, 0) {
    check(Clock.monotonic() < deadline, "the routes of collectors that left are still there")
    _ = tasks.sleep(50ms)
  }
}

// Starts a server, and gives `work` a connection to it.
pub fn with_server<E>(port: net.Port, memory: Setting, work: fn(edit Connection) fails E) {
  server = start_server(port, memory, [])
  visit(port, connection => {
    work(edit connection)
    stop_server(server)
  })
}

// Runs `work` on a new server, which has no clients yet.
pub fn with_options<E>(port: net.Port, options: [Text], work: fn() fails E) {
  server = start_server(port, "1G", options)
  work()
  stop_server(server)
}

pub fn server_command(options: [Text]) -> exec.Command {
  exec.any_program(Env.get("PROGRAM") else panic("PROGRAM isn't set"), options)
}

fn start_server(port: net.Port, memory: Setting, options: [Text]) -> exec.Child {
  command = server_command(["--listen", "127.0.0.1:{port}"] + options)
  start = exec.Start {
    output: :pipe,
    error: :inherit,
    settings: [exec.EnvVar { name: "STET_MEMORY", value: memory }],
  }

  :started(server) = exec.start(command, start) else panic("the server didn't start")
  if Exec.stream(server, :output)?.next() is none { panic("the server didn't start") }
  server
}

fn stop_server(server: exec.Child) {
  check(exec.stop(server, :term, 10s) is :exited(0), "the shutdown")
}
