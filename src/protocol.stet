// The requests and replies, and their bytes. README.md describes them for a client's author.
import cursor { Cursor }
import ./attributes { Attributes, Label, Malformed, Sent }
import ./names { Name }
import ./prefix { Prefix }

// A client begins with these bytes, which no text protocol does. The last is the version.
pub const preamble: [u8; 4] = [0xa5, 'S', 'I', 1]

// The most that a request's length may say.
pub const max_request_size = 65_536

// The most sets that one reply lists as changed.
pub const max_page_size = 4000

// The most named collectors that one reply lists.
pub const max_listed = 500

// Where an analyst has got to in the changes. Clients treat it as 24 opaque bytes.
pub data Bookmark { run: u64, seen: u64, began: u64 }

pub type Request =
  | announce(Attributes, List<Prefix>)
  | withdraw(List<Prefix>)
  | status
  | get_set(id: u64)
  | find_set(Attributes)
  | get_route(Prefix)
  | get_changes(Bookmark?)
  | name(Name)
  | end_table
  | list_collectors(after: Name?)
  | find_label(Label)

pub table Problem | code: u8 {
  malformed       | 1
  too_long        | 2
  busy            | 3
  replaced        | 4
}

// Why an announcement wasn't applied.
pub table Refusal | code: u8 {
  too_many_routes | 1
  out_of_memory   | 2
}

pub data Status { own_routes: u64, routes: u64, sets: u64, clients: u64 }

pub data SetCount { id: u64, count: u64 }
pub data ChangePage { next: Bookmark, has_more: Bool, changes: List<SetCount> }

// `stale` counts those of its routes that are stale.
pub data Listed { name: Name, is_connected: Bool, routes: u64, stale: u64 }
pub data Listing { has_more: Bool, collectors: List<Listed> }

pub type Reply =
  | status(Status)
  | set(id: u64, count: u64, attributes: Attributes)
  | not_found
  | changes(ChangePage)
  | start_over
  | named(routes: u64)
  | table_ended(stale: u64)
  | collectors(Listing)
  | labeled(sets: u64, id: u64, count: u64, attributes: Attributes)
  | refused(Refusal, request_number: u64)
  | goodbye(Problem)

// Reads a frame that has had its length removed. Returns none unless it's exactly one request.
pub fn decode_request(frame: [u8]) -> Request? {
  claim if result is some(request) { is_read_from(request, frame) }

  var input = cursor.new(frame)
  request = read_request(edit input) catch _ { return none }
  if input.is_at_end() { request } else { none }
}

fn read_request(edit input: Cursor) -> Request {
  claim if succeeds and input.rest.size == 0 { is_read_from(result, old input.rest) }

  match input.u8() {
    0x01 => {
      announced = attributes.read(edit input)
      :announce(announced, read_prefixes(edit input))
    }
    0x02 => :withdraw(read_prefixes(edit input))
    0x03 => :status
    0x04 => :get_set(input.be64())
    0x05 => :find_set(attributes.read(edit input))
    0x06 => :get_route(prefix.read(edit input))
    0x07 if input.is_at_end() => :get_changes(none)
    0x07 => :get_changes(Bookmark { run: input.be64(), seen: input.be64(), began: input.be64() })
    0x08 => :name(read_name(edit input))
    0x09 => :end_table
    0x0a if input.is_at_end() => :list_collectors(none)
    0x0a => :list_collectors(read_name(edit input))
    0x0b => :find_label(input.be32())
    else => fail Malformed {}
  }
}

// A name takes the rest of the frame.
fn read_name(edit input: Cursor) -> Name {
  claim if succeeds { result == old input.rest }

  Name.of(copy input.bytes(input.rest.size)) else fail Malformed {}
}

// Reads one or more prefixes, up to the end of the frame.
fn read_prefixes(edit input: Cursor) -> List<Prefix> {
  claim if succeeds { are_read_from(result, old input.rest) }

  var prefixes: List<Prefix> = [prefix.read(edit input)]
  while not input.is_at_end() {
    invariant input.rest == past_prefixes(old input.rest, prefixes.size)

    prefixes.push(prefix.read(edit input))
  }

  prefixes
}

// Returns the reply's whole frame.
pub fn Reply.encode(self) -> List<u8> {
  claim result == big_endian_bytes(@body().size, 4) + @body()

  var body = List<u8>()
  match self {
    :status(status) => {
      body.push(0x83)
      body.put_be64(status.own_routes)
      body.put_be64(status.routes)
      body.put_be64(status.sets)
      body.put_be64(status.clients)
    }
    :set(id, count, stored) => {
      body.push(0x84)
      body.put_be64(id)
      body.put_be64(count)
      body.extend(stored.encode())
    }
    :not_found => body.push(0x85)
    :changes(page) => {
      body.push(0x87)
      body.put_be64(page.next.run)
      body.put_be64(page.next.seen)
      body.put_be64(page.next.began)
      body.push(u8(Int(page.has_more)))
      spec head = body
      for index, change in page.changes {
        invariant body == head + page.changes[..index].flat_map(count_bytes)

        body.put_be64(change.id)
        body.put_be64(change.count)
      }
    }
    :start_over => body.push(0x88)
    :named(routes) => {
      body.push(0x89)
      body.put_be64(routes)
    }
    :table_ended(stale) => {
      body.push(0x8a)
      body.put_be64(stale)
    }
    :collectors(listing) => {
      body.extend([0x8b, u8(Int(listing.has_more))])
      spec head = body
      for index, listed in listing.collectors {
        invariant body == head + listing.collectors[..index].flat_map(listed_bytes)

        body.push(u8(listed.name.size))
        body.extend(listed.name)
        body.push(u8(Int(listed.is_connected)))
        body.put_be64(listed.routes)
        body.put_be64(listed.stale)
      }
    }
    :labeled(sets, id, count, stored) => {
      body.push(0x8c)
      body.put_be64(sets)
      body.put_be64(id)
      body.put_be64(count)
      body.extend(stored.encode())
    }
    :refused(refusal, number) => {
      body.extend([0x81, refusal.code])
      body.put_be64(number)
    }
    :goodbye(problem) => body.extend([0xff, problem.code])
  }

  prove body == @body()
  length = u32.of(body.size) else panic("a reply is far smaller than 4 GB")
  concat([length.be_bytes(), body])
}

// ## The format that README.md gives, for the claims above

// The request is of the kind that the frame says, and has the attributes and prefixes that were
// sent.
spec fn is_read_from(request: Request, frame: [u8]) -> Bool {
  kind = frame.first() else return false
  body = frame[1..]
  match request {
    :announce(announced, prefixes) => kind == 0x01 and every sent: Sent {
      if body.starts_with(sent.bytes()) {
        sent.means(announced) and are_read_from(prefixes, body[sent.bytes().size..])
      }
    }
    :withdraw(prefixes) => kind == 0x02 and are_read_from(prefixes, body)
    :status => kind == 0x03 and body.size == 0
    :get_set(id) => kind == 0x04 and body.size == 8 and id == big_endian(body)
    :find_set(asked) => kind == 0x05 and every sent: Sent {
      if body.starts_with(sent.bytes()) { sent.means(asked) }
    }
    :get_route(asked) => kind == 0x06 and asked.is_read_from(body)
    :get_changes(none) => kind == 0x07 and body.size == 0
    :get_changes(some(bookmark)) => kind == 0x07
      and body.size == 24
      and bookmark.run == big_endian(body[..8])
      and bookmark.seen == big_endian(body[8..16])
      and bookmark.began == big_endian(body[16..])
    :name(name) => kind == 0x08 and name == body
    :end_table => kind == 0x09 and body.size == 0
    :list_collectors(none) => kind == 0x0a and body.size == 0
    :list_collectors(some(name)) => kind == 0x0a and name == body
    :find_label(label) => kind == 0x0b and body.size == 4 and label == big_endian(body)
  }
}

// The bytes are exactly these prefixes, in order.
spec fn are_read_from(prefixes: [Prefix], wire: [u8]) -> Bool {
  past_prefixes(wire, prefixes.size).size == 0
    and every index in 0..prefixes.size { prefixes[index].is_read_from(past_prefixes(wire, index)) }
}

spec fn past_prefixes(wire: [u8], count: Int) -> [u8] {
  if count <= 0 { return wire }
  rest = past_prefixes(wire, count - 1)
  rest[min(prefix.wire_size(rest), rest.size)..]
}

// A reply's frame, without its length.
spec fn Reply.body(self) -> List<u8> {
  match self {
    :refused(refusal, number) => [0x81, refusal.code] + long(number)
    :status(status) => [0x83]
      + long(status.own_routes)
      + long(status.routes)
      + long(status.sets)
      + long(status.clients)
    :set(id, count, stored) => [0x84] + long(id) + long(count) + stored.as_sent().bytes()
    :not_found => [0x85]
    :changes(page) => [0x87]
      + long(page.next.run)
      + long(page.next.seen)
      + long(page.next.began)
      + [if page.has_more { 1 } else { 0 }]
      + page.changes.flat_map(count_bytes)
    :start_over => [0x88]
    :named(routes) => [0x89] + long(routes)
    :table_ended(stale) => [0x8a] + long(stale)
    :collectors(listing) =>
      [0x8b, if listing.has_more { 1 } else { 0 }] + listing.collectors.flat_map(listed_bytes)
    :labeled(sets, id, count, stored) =>
      [0x8c] + long(sets) + long(id) + long(count) + stored.as_sent().bytes()
    :goodbye(problem) => [0xff, problem.code]
  }
}

spec fn count_bytes(change: SetCount) -> List<u8> { long(change.id) + long(change.count) }

spec fn listed_bytes(listed: Listed) -> List<u8> {
  [u8(listed.name.size)]
    + listed.name
    + [if listed.is_connected { 1 } else { 0 }]
    + long(listed.routes)
    + long(listed.stale)
}

spec fn long(number: u64) -> List<u8> { big_endian_bytes(number, 8) }
