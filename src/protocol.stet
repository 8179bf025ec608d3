// The requests and replies, and their bytes. README.md describes them for a client's author.
import cursor { Cursor }
import ./attributes { Attributes, Malformed }
import ./prefix { Prefix }

// A client begins with these bytes, which no text protocol does. The last is the version.
pub const preamble: [u8; 4] = [0xa5, 'S', 'I', 1]

// The most that a request's length may say.
pub const max_request_size = 65_536

// The most sets that one reply lists as changed.
pub const max_page_size = 4000

// Where an analyst has got to in the changes. Clients treat it as 24 opaque bytes.
pub data Bookmark { run: u64, seen: u64, began: u64 }

pub type Request =
  | announce(Attributes, List<Prefix>)
  | withdraw(List<Prefix>)
  | status
  | get_set(id: u64)
  | find_set(Attributes)
  | get_route(Prefix)
  | get_changes(Bookmark?)

pub table Problem | code: u8 {
  malformed       | 1
  too_long        | 2
  busy            | 3
}

// Why an announcement wasn't applied.
pub table Refusal | code: u8 {
  too_many_routes | 1
  out_of_memory   | 2
}

pub data Status { own_routes: u64, routes: u64, sets: u64, clients: u64 }

pub data SetCount { id: u64, count: u64 }
pub data ChangePage { next: Bookmark, has_more: Bool, changes: List<SetCount> }

pub type Reply =
  | status(Status)
  | set(id: u64, count: u64, attributes: Attributes)
  | not_found
  | changes(ChangePage)
  | start_over
  | refused(Refusal, request_number: u64)
  | goodbye(Problem)

// Reads a frame that has had its length removed. Returns none unless it's exactly one request.
pub fn decode_request(frame: [u8]) -> Request? {
  var input = cursor.new(frame)
  request = read_request(edit input) catch _ { return none }
  if input.is_at_end() { request } else { none }
}

fn read_request(edit input: Cursor) -> Request {
  match input.u8() {
    0x01 => {
      announced = attributes.read(edit input)
      :announce(announced, read_prefixes(edit input))
    }
    0x02 => :withdraw(read_prefixes(edit input))
    0x03 => :status
    0x04 => :get_set(input.be64())
    0x05 => :find_set(attributes.read(edit input))
    0x06 => :get_route(prefix.read(edit input))
    0x07 if input.is_at_end() => :get_changes(none)
    0x07 => :get_changes(Bookmark { run: input.be64(), seen: input.be64(), began: input.be64() })
    else => fail Malformed {}
  }
}

// Reads one or more prefixes, up to the end of the frame.
fn read_prefixes(edit input: Cursor) -> List<Prefix> {
  var prefixes: List<Prefix> = [prefix.read(edit input)]
  while not input.is_at_end() { prefixes.push(prefix.read(edit input)) }
  prefixes
}

// Returns the reply's whole frame.
pub fn Reply.encode(self) -> List<u8> {
  var body = List<u8>()
  match self {
    :status(status) => {
      body.push(0x83)
      for number in [status.own_routes, status.routes, status.sets, status.clients] {
        body.put_be64(number)
      }
    }
    :set(id, count, stored) => {
      body.push(0x84)
      body.put_be64(id)
      body.put_be64(count)
      body.extend(stored.encode())
    }
    :not_found => body.push(0x85)
    :changes(page) => {
      body.push(0x87)
      for number in [page.next.run, page.next.seen, page.next.began] { body.put_be64(number) }
      body.push(u8(Int(page.has_more)))
      for change in page.changes {
        body.put_be64(change.id)
        body.put_be64(change.count)
      }
    }
    :start_over => body.push(0x88)
    :refused(refusal, number) => {
      body.extend([0x81, refusal.code])
      body.put_be64(number)
    }
    :goodbye(problem) => body.extend([0xff, problem.code])
  }

  length = u32.of(body.size) else panic("a reply is far smaller than 4 GB")
  concat([length.be_bytes(), body])
}
