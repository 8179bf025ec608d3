// Cuts a connection's bytes into frames, and sends replies. Both hold little memory for a client
// that's slow.
import server/listener { Connection }
import ./protocol

pub type Length = Size where it <= protocol.max_request_size

// Returns the next frame's length, if all of the frame has arrived and it isn't too long.
pub fn arrived_length(connection: Connection) -> Length? {
  input = connection.buffered()
  length = try input.be32(0)
  if length <= min(input.size - 4, protocol.max_request_size) { Length(length) } else { none }
}

// Reads such a frame in one step, and returns it without its length.
pub fn read_arrived(edit connection: Connection, length: Length) -> List<u8> {
  connection.skip(4)
  connection.read_exact(length)
}

// Waits for a frame, and returns it without its length.
pub fn read(edit connection: Connection) -> List<u8> {
  length = read_bytes(edit connection, 4).be32(0) else panic("four bytes were read")
  if length > protocol.max_request_size { fail listener.EndReason.too_long }
  read_bytes(edit connection, length)
}

// This takes the bytes as they come. Once memory is half full, the listener cuts off clients that
// pause while `read_exact` is holding part of a request.
fn read_bytes(edit connection: Connection, count: Size) -> List<u8> {
  var bytes = List<u8>()
  bytes.reserve(count)
  while bytes.size < count {
    if connection.buffered_size() == 0 { connection.fill_buffer() }
    part = connection.buffered().first_items(count - bytes.size)
    bytes.extend(part)
    connection.skip(part.size)
  }

  bytes
}

// Replies to requests that arrived together are sent together, up to this many bytes.
const max_held_back = 8192

pub type Writer { held_back: Size = 0 }

pub fn Writer.new() -> Writer { Writer {} }

// By itself, the connection's `send` would hold back a copy of up to 64 KB for a client that isn't
// reading.
pub fn Writer.send(edit self, edit connection: Connection, reply: [u8]) {
  if reply.size <= max_held_back - @held_back {
    @held_back += reply.size
    return connection.send(reply)
  }

  connection.flush()
  connection.send_while_reading(reply, max_buffered: 0)
  @held_back = 0
}
