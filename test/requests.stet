// Builds requests, for the scripts in this folder. It's written from README.md, and shares no code
// with the server.
import crc

pub const max_request_size = 65_536

fn frame(kind: u8, body: [u8]) -> List<u8> { concat([u32(body.size + 1).be_bytes(), [kind], body]) }

// ## Sets

// Its origin is IGP, and it has no local preference.
data SampleSet {
  next_hop: u32 = 0xc000_0201,  // 192.0.2.1
  med: u32? = none,
  as_path: List<u32> = [65_000],
  communities: List<u32> = [],
  other: List<u8> = [],
}

fn SampleSet.encode(self) -> List<u8> {
  var bytes: List<u8> = [0, 4]
  bytes.put_be32(@next_hop)
  bytes.push(u8(Int(@med is not none)))
  if @med is some(med) { bytes.put_be32(med) }
  bytes.push(0)
  put_numbers(edit bytes, @as_path)
  put_numbers(edit bytes, @communities)
  bytes.put_be16(u16(@other.size))
  bytes + @other
}

fn put_numbers(edit bytes: List<u8>, numbers: [u32]) {
  bytes.put_be16(u16(numbers.size))
  for number in numbers { bytes.put_be32(number) }
}

// Adds other attributes that give the set the same label as every other from here. Bytes that are
// followed by their own CRC-32, low byte first, always have the same CRC-32.
fn SampleSet.encode_as_twin(self) -> List<u8> {
  bytes = SampleSet { ..self, other: [0, 0, 0, 0] }.encode()
  start = bytes[..bytes.size - 4]
  concat([start, crc.crc32(0, start).le_bytes()])
}

pub fn with_communities(communities: [u32]) -> List<u8> {
  SampleSet { communities: copy communities }.encode()
}

pub const plain_set = with_communities([])

pub fn with_med(med: Int) -> List<u8> { SampleSet { med: u32(med), communities: [3, 7] }.encode() }

// A set that has nothing but its next hop.
fn bare(next_hop: Int) -> SampleSet { SampleSet { next_hop: u32(next_hop), as_path: [] } }

pub fn small_set(number: Int) -> List<u8> { bare(number).encode() }

// This almost fills a frame.
pub fn large_set(number: Int) -> List<u8> {
  SampleSet { ..bare(number), other: [u8(7)].repeat(65_000) }.encode()
}

// All twins have the same label.
pub fn small_twin(number: Int) -> List<u8> { bare(number).encode_as_twin() }

pub fn twin(number: Int) -> List<u8> { SampleSet { communities: [u32(number)] }.encode_as_twin() }

// ## Prefixes

// 0.0.0.0/0, which is the shortest prefix.
pub const default_route: List<u8> = [4, 0]

// The IPv4 /32 with this address.
pub fn host(address: Int) -> List<u8> { hosts(address, address + 1) }

pub fn hosts(first: Int, end: Int) -> List<u8> {
  var prefixes = List<u8>()
  for address in first..end {
    prefixes.extend([4, 32])
    prefixes.put_be32(u32(address))
  }

  prefixes
}

// ## Requests

pub fn announce(set: [u8], prefixes: [u8]) -> List<u8> { frame(0x01, concat([set, prefixes])) }

// Announces each of these hosts in a frame of its own, with the set that has its number.
pub fn announce_each(first: Int, end: Int, set: fn(Int) -> List<u8>) -> List<u8> {
  var frames = List<u8>()
  for number in first..end { frames.extend(announce(set(number), host(number))) }
  frames
}

// Announces any number of hosts with one set, 10,000 to a frame.
pub fn announce_hosts(set: [u8], first: Int, end: Int) -> List<u8> {
  var frames = List<u8>()
  for start in first..end by 10_000 {
    frames.extend(announce(set, hosts(start, min(start + 10_000, end))))
  }

  frames
}

pub fn withdraw(prefixes: [u8]) -> List<u8> { frame(0x02, prefixes) }

// This has as many prefixes as fit in a frame.
pub fn largest_withdrawal() -> List<u8> { withdraw(default_route.repeat(32_767)) }

pub fn get_status() -> List<u8> { frame(0x03, []) }

pub fn find_set(set: [u8]) -> List<u8> { frame(0x05, set) }

pub fn get_route(prefix: [u8]) -> List<u8> { frame(0x06, prefix) }

pub fn get_changes(bookmark: [u8] = []) -> List<u8> { frame(0x07, bookmark) }

pub fn take_name(name: Str) -> List<u8> { frame(0x08, name) }

pub fn end_table() -> List<u8> { frame(0x09, []) }

pub fn list_collectors(after: Str = "") -> List<u8> { frame(0x0a, after) }

pub fn find_label(label: u32) -> List<u8> { frame(0x0b, label.be_bytes()) }
