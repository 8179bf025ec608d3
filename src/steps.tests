// The steps of a test that runs the server. Each connection is known by a name that the test
// chooses.
import server/scenarios { write_bytes }
import ./main
import ./wire

// Runs the real main, with a quota that's easy to reach.
pub fn with_server(scene: fn()) { with_options(["--max-routes", "5"], scene) }

pub fn with_options(options: [Text], scene: fn()) {
  scenarios.run(main.main, settings: ["--listen", "127.0.0.1:8090"] + options, scene)
}

// Sends bytes on the connection, which stays open, and returns what arrives within a second.
pub fn send(client: Str, bytes: [u8]) -> List<u8> { copy write_bytes(client, bytes, 1s).bytes() }

pub fn connect(client: Str) { expect send(client, wire.preamble()).is_empty() }

// Connects and takes the name, which has to come with this many routes.
pub fn connect_as(client: Str, name: Str, routes: u64) {
  expect send(client, wire.preamble() + wire.name(name)) == wire.named(routes)
}

// Sends an update, which has no reply.
pub fn update(client: Str, bytes: [u8]) { expect send(client, bytes).is_empty() }

// The request is answered with this goodbye and nothing else, and the connection closes.
pub fn expect_goodbye(client: Str, request: [u8], code: u8) {
  reply = write_bytes(client, request, 1s)
  expect reply.bytes() == wire.goodbye(code) and reply.is_closed()
}

// ## Questions on the connection "analyst"

pub fn changes_since(bookmark: [u8]) -> wire.Page {
  wire.page_in(send("analyst", wire.get_changes(bookmark)))
}

// Returns 0 for a set that isn't stored.
pub fn count_of(communities: [u32]) -> u64 {
  wire.count_in(send("analyst", wire.find_set(communities)))
}

pub fn id_of(set: [u8]) -> u64 { wire.id_in(send("analyst", wire.frame(0x05, set))) }

pub fn expect_listed(collectors: [List<u8>]) {
  expect send("analyst", wire.list_collectors()) == wire.listing(collectors)
}

pub fn expect_label(label: u32, set: [u8], count: u64, sets: u64 = 1) {
  expect send("analyst", wire.find_label(label)) == wire.labeled(sets, id_of(set), count, set)
}

pub fn expect_no_label(label: u32) {
  expect send("analyst", wire.find_label(label)) == wire.not_found()
}
