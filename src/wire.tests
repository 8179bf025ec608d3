// A client's side of the protocol, for tests. It's written from README.md, and shares no code with
// the server.
import codec

// Reads hex digits, which may have spaces between them.
pub fn hex(digits: Str) -> List<u8> {
  codec.from_hex(digits.replace(" ", "")) else panic("that isn't hex")
}

pub fn preamble() -> List<u8> { hex("a5 53 49 01") }

pub fn frame(kind: u8, body: [u8]) -> List<u8> {
  concat([u32(body.size + 1).be_bytes(), [kind], body])
}

// Sets from here differ only in their communities, which stay as they're given.
pub fn tagged(communities: [u32]) -> List<u8> {
  var bytes = hex("00 04c0000201 00 00 0002 0000fde8 0000fde9")
  bytes.put_be16(u16(communities.size))
  for community in communities { bytes.put_be32(community) }
  bytes + hex("0000")
}

// Each number stands for the prefix `number`.0.0.0/8.
pub fn prefixes(networks: [u8]) -> List<u8> { networks.flat_map(number => [4, 8, number]) }

pub fn announce(communities: [u32], networks: [u8]) -> List<u8> {
  frame(0x01, tagged(communities) + prefixes(networks))
}

pub fn withdraw(networks: [u8]) -> List<u8> { frame(0x02, prefixes(networks)) }

pub fn status() -> List<u8> { frame(0x03, []) }

pub fn get_set(id: u64) -> List<u8> { frame(0x04, id.be_bytes()) }

pub fn find_set(communities: [u32]) -> List<u8> { frame(0x05, tagged(communities)) }

pub fn get_route(network: u8) -> List<u8> { frame(0x06, prefixes([network])) }

pub fn get_changes(bookmark: [u8]) -> List<u8> { frame(0x07, bookmark) }

pub fn name(bytes: [u8]) -> List<u8> { frame(0x08, bytes) }

pub fn named(routes: u64) -> List<u8> { frame(0x89, routes.be_bytes()) }

pub fn end_table() -> List<u8> { frame(0x09, []) }

pub fn table_ended(stale: u64) -> List<u8> { frame(0x8a, stale.be_bytes()) }

pub fn list_collectors(after: [u8] = []) -> List<u8> { frame(0x0a, after) }

pub fn listed(collector: [u8], is_connected: Bool, routes: u64, stale: u64) -> List<u8> {
  concat([
    [u8(collector.size)],
    collector,
    [u8(Int(is_connected))],
    routes.be_bytes(),
    stale.be_bytes(),
  ])
}

pub fn listing(collectors: [List<u8>], has_more: Bool = false) -> List<u8> {
  frame(0x8b, concat([[u8(Int(has_more))], collectors.join([])]))
}

pub fn find_label(label: u32) -> List<u8> { frame(0x0b, label.be_bytes()) }

pub fn labeled(sets: u64, id: u64, count: u64, attributes: [u8]) -> List<u8> {
  frame(0x8c, concat([sets.be_bytes(), id.be_bytes(), count.be_bytes(), attributes]))
}

pub fn status_reply(own: u64 = 0, routes: u64 = 0, sets: u64 = 0, clients: u64 = 1) -> List<u8> {
  frame(0x83, concat([own.be_bytes(), routes.be_bytes(), sets.be_bytes(), clients.be_bytes()]))
}

pub fn set_reply(id: u64, count: u64, communities: [u32]) -> List<u8> {
  frame(0x84, concat([id.be_bytes(), count.be_bytes(), tagged(communities)]))
}

pub fn id_in(reply: [u8]) -> u64 { number_at(reply, 5) }

// A set that isn't found has no routes.
pub fn count_in(reply: [u8]) -> u64 {
  if reply == not_found() { 0 } else { number_at(reply, 13) }
}

pub fn not_found() -> List<u8> { frame(0x85, []) }

// Each change is a set's id and its count.
pub data Page { bookmark: List<u8>, has_more: Bool, changes: List<(u64, u64)> }

pub fn page_in(reply: [u8]) -> Page {
  if reply != frame(0x87, reply[5..]) { panic("that reply isn't a page") }
  Page {
    bookmark: copy reply[5..29],
    has_more: reply[29] == 1,
    changes: reply[30..].chunks(16).map(change => (number_at(change, 0), number_at(change, 8))),
  }
}

fn number_at(bytes: [u8], at: Int) -> u64 { bytes.be64(at) else panic("the reply is too short") }

pub fn start_over() -> List<u8> { frame(0x88, []) }

pub fn refused(code: u8, request_number: u64) -> List<u8> {
  frame(0x81, concat([[code], request_number.be_bytes()]))
}

pub fn goodbye(code: u8) -> List<u8> { frame(0xff, [code]) }
