// A client's side of the protocol, for tests. It's written from README.md, and shares no code with
// the server.
import codec

// Reads hex digits, which may have spaces between them.
pub fn hex(digits: Str) -> List<u8> {
  codec.from_hex(digits.replace(" ", "")) else panic("that isn't hex")
}

pub fn preamble() -> List<u8> { hex("a5 53 49 01") }

pub fn frame(kind: u8, body: [u8]) -> List<u8> {
  concat([u32(body.size + 1).be_bytes(), [kind], body])
}

pub fn status() -> List<u8> { frame(0x03, []) }

pub fn status_reply(clients: u64) -> List<u8> { frame(0x83, clients.be_bytes()) }

pub fn goodbye(code: u8) -> List<u8> { frame(0xff, [code]) }
