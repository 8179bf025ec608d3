// Reads replies, for the scripts in this folder. It's written from README.md, and shares no code
// with the server.
import cursor { Cursor }

pub data Status { own_routes: Int, routes: Int, sets: Int, clients: Int }

pub data StoredSet { id: u64, count: Int, attributes: List<u8> }

pub data SetCount { id: u64, count: Int }
pub data Page { bookmark: List<u8>, has_more: Bool, changes: List<SetCount> }

pub data Listed { name: Text, is_connected: Bool, routes: Int, stale: Int }

pub type Refusal = too_many_routes | out_of_memory
pub type Problem = malformed | too_long | busy | replaced

pub type Reply =
  | refused(Refusal, request_number: Int)
  | status(Status)
  | set(StoredSet)
  | not_found
  | changes(Page)
  | start_over
  | named(routes: Int)
  | table_ended(stale: Int)
  | collectors(has_more: Bool, listed: List<Listed>)
  | labeled(sets: Int, oldest: StoredSet)
  | goodbye(Problem)

// Reads a frame that has had its length removed.
pub fn decode_reply(frame: [u8]) -> Reply {
  var input = cursor.new(frame)
  reply = read_fields(edit input) catch _ { panic("a reply is too short") }
  if not input.is_at_end() { panic("a reply is too long") }
  reply
}

fn read_fields(edit input: Cursor) -> Reply {
  match input.u8() {
    0x81 => :refused(Refusal.all[input.u8() - 1], read_number(edit input))
    0x83 => :status(read_status(edit input))
    0x84 => :set(read_set(edit input))
    0x85 => :not_found
    0x87 => :changes(read_page(edit input))
    0x88 => :start_over
    0x89 => :named(read_number(edit input))
    0x8a => :table_ended(read_number(edit input))
    0x8b => :collectors(read_flag(edit input), read_listed(edit input))
    0x8c => :labeled(read_number(edit input), read_set(edit input))
    0xff => :goodbye(Problem.all[input.u8() - 1])
    else => panic("a reply is of no known kind")
  }
}

fn read_number(edit input: Cursor) -> Int { Int(input.be64()) }

fn read_flag(edit input: Cursor) -> Bool {
  match input.u8() {
    0 => false
    1 => true
    else => panic("a flag is neither 0 nor 1")
  }
}

fn read_status(edit input: Cursor) -> Status {
  Status {
    own_routes: read_number(edit input),
    routes: read_number(edit input),
    sets: read_number(edit input),
    clients: read_number(edit input),
  }
}

fn read_set(edit input: Cursor) -> StoredSet {
  StoredSet {
    id: input.be64(),
    count: read_number(edit input),
    attributes: input.bytes(input.remaining()),
  }
}

fn read_page(edit input: Cursor) -> Page {
  var page = Page { bookmark: input.bytes(24), has_more: read_flag(edit input), changes: [] }
  while not input.is_at_end() {
    page.changes.push(SetCount { id: input.be64(), count: read_number(edit input) })
  }

  page
}

fn read_listed(edit input: Cursor) -> List<Listed> {
  var listed = List<Listed>()
  while not input.is_at_end() {
    size = input.u8()
    listed.push(Listed {
      name: input.bytes(size).utf8() else panic("the scripts' names are text"),
      is_connected: read_flag(edit input),
      routes: read_number(edit input),
      stale: read_number(edit input),
    })
  }

  listed
}
