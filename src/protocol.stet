// The requests and replies, and their bytes. README.md describes them for a client's author.
import cursor

// A client begins with these bytes, which no text protocol does. The last is the version.
pub const preamble: [u8; 4] = [0xa5, 'S', 'I', 1]

// The most that a request's length may say.
pub const max_request_size = 65_536

pub type Request = status

pub table Problem | code: u8 {
  malformed       | 1
  too_long        | 2
  busy            | 3
}

pub type Reply = status(clients: Size) | goodbye(Problem)

// Reads a frame that has had its length removed. Returns none unless it's exactly one request.
pub fn decode_request(frame: [u8]) -> Request? {
  var input = cursor.new(frame)
  kind = input.u8() catch _ { return none }
  if kind == 0x03 and input.is_at_end() { :status } else { none }
}

// Returns the reply's whole frame.
pub fn Reply.encode(self) -> List<u8> {
  var body = List<u8>()
  match self {
    :status(clients) => {
      body.push(0x83)
      body.put_be64(u64(clients))
    }
    :goodbye(problem) => body.extend([0xff, problem.code])
  }

  length = u32.of(body.size) else panic("a reply is far smaller than 4 GB")
  concat([length.be_bytes(), body])
}
