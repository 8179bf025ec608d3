# Shared attribute set interner

A route collector sees millions of route updates, but most of those routes share a few thousand sets
of path attributes. This server takes the updates from many collectors over TCP, stores each
distinct set once, and has every route refer to the set that it uses. Analysts can then ask how many
routes share a set, and which sets have changed.

A collector that takes a name keeps its routes across a break in its connection. Everything is in
memory, names included, so a restart begins empty. A set's id doesn't outlast a restart, but its
label, which is a checksum of its attributes, does.

**There's no sign-in. Anyone who can connect can take any name,** which cuts off the collector that
had it and gives them its routes to change or withdraw. So listen only where nobody but your
collectors and analysts can reach the server.

## Running it

Build the server and start it. It runs until you stop it.

    stet build
    tmp/main --listen 127.0.0.1:9000

Save this client as example.py, and run `python3 example.py` in another terminal. It announces two
routes whose communities are written differently, and asks about their set, first by its attributes
and then by its label.

```python
import socket, struct, zlib

def attributes(*communities):  # IGP, next hop 192.0.2.1, no MED or local preference, path 65000
    start = bytes([0, 4, 192, 0, 2, 1, 0, 0]) + struct.pack(">HI", 1, 65000)
    return start + struct.pack(f">H{len(communities)}IH", len(communities), *communities, 0)

def frame(kind, body):
    return struct.pack(">IB", len(body) + 1, kind) + body

server = socket.create_connection(("127.0.0.1", 9000))
replies = server.makefile("rb")
server.sendall(b"\xa5SI\x01")
server.sendall(frame(0x01, attributes(7, 3, 7) + bytes([4, 8, 10])))        # 10.0.0.0/8
server.sendall(frame(0x01, attributes(3, 7) + bytes([4, 24, 192, 0, 2])))   # 192.0.2.0/24
server.sendall(frame(0x05, attributes(7, 3)))
length, kind, set_id, count = struct.unpack(">IBQQ", replies.read(21))
stored = replies.read(length - 17)
print(count)  # 2

label = zlib.crc32(attributes(*sorted({7, 3, 7})))  # the same as zlib.crc32(stored)
print(f"{label:08x}")  # 4fafcf4a
server.sendall(frame(0x0b, struct.pack(">I", label)))
length, kind = struct.unpack(">IB", replies.read(5))
if kind == 0x8c:  # It's 0x85 if no stored set has the label.
    sets, set_id, count = struct.unpack(">QQQ", replies.read(24))
    print(sets, count, replies.read(length - 25) == stored)  # 1 2 True
```

It prints this, which shows that both routes share one stored set:

    2
    4fafcf4a
    1 2 True

The server has three more settings.

- `--max-routes N` sets the quota, which is the most routes that one collector may have. It's
  10,000,000 by default.
- `--hold SECONDS` sets how long a named collector's stale routes are kept. It can be 0 to 86,400,
  and is 300 by default.
- The environment variable `STET_MEMORY`, as in `STET_MEMORY=2G`, limits the server's memory. Give
  it at least 32M.

## The protocol

Numbers are big-endian. A client first sends the bytes `a5 53 49 01`. After that, both sides send
frames: a u32 length, and then that many bytes, which are a u8 kind and a body. A request's length
is at most 65,536. Requests are applied in order, each as a whole, and needn't wait for replies.

Each connection is a collector, with at most one route for each prefix. Unless it has taken a name,
its routes are withdrawn when it ends. It's closed after 60 s of silence, so a quiet collector
should ask for the status now and then. It's also closed if it leaves its replies unread for 60 s.

| Request | Body | Reply |
|-|-|-|
| `01` announce | attributes, one or more prefixes | None, or `81` |
| `02` withdraw | one or more prefixes | None |
| `03` status | | `83`, which also shows that earlier updates have been handled |
| `04` get a set | u64 id | `84` or `85` |
| `05` find a set | attributes | `84` or `85` |
| `06` get the set of one of your routes | prefix | `84` or `85` |
| `07` get changes | nothing, or a bookmark | `87` or `88` |
| `08` name | 1 to 64 bytes, compared exactly | `89` |
| `09` end of table | | `8a` |
| `0a` list collectors | nothing, or a name to start after | `8b` |
| `0b` find by label | u32 label | `8c` or `85` |

| Reply | Body |
|-|-|
| `81` refused, and nothing changed | u8 reason (1 too many routes, 2 out of memory), u64 number of the request on this connection, counting from 1 |
| `83` status | u64 each: your routes, all routes, sets, connected clients |
| `84` set | u64 id, u64 count of routes, attributes |
| `85` not found | |
| `87` changes | 24-byte bookmark, u8 that's 1 if there are more, and up to 4,000 pairs of u64 id and u64 count |
| `88` start over | |
| `89` named | u64 routes taken over |
| `8a` table ended | u64 routes that were stale |
| `8b` collectors | u8 that's 1 if there are more, and up to 500 named collectors in byte order of name. Each is a u8 length, the name, a u8 that's 1 if it's connected, u64 routes, and u64 stale routes among those |
| `8c` labeled | u64 number of stored sets that have the label, and then the one that has been stored longest, as in `84` |
| `ff` goodbye, and the connection closes | u8 reason (1 malformed, 2 too long, 3 busy, 4 replaced) |

A **prefix** is a u8 family (4 or 6), a u8 length in bits, and just enough bytes to hold those bits.

**Attributes** are, in order:

| Field | Bytes |
|-|-|
| origin | u8: 0 IGP, 1 EGP, 2 incomplete |
| next hop | u8 family (4 or 6), then 4 or 16 bytes |
| MED | u8 0 if it's absent, or 1 and a u32 |
| local preference | the same |
| AS path | u16 count, then a u32 for each |
| communities | u16 count, then a u32 for each |
| other attributes | u16 size, then bytes that are compared exactly |

**An announcement is refused** if it would take its collector past the quota, or if memory is short
and it needs more. It needs more for a new set, or for more routes than its collector has room for.
A collector has room for as many routes as it has had at once, until it's using less than an eighth
of that. So on a full server it can still move its routes between stored sets, and replace those
that it has withdrawn. No other request gets an `81`.

**A set's label** is the CRC-32 of its attributes exactly as `84` gives them, so with its
communities in ascending order and without duplicates. That's the checksum of gzip and PNG, for
which the text `123456789` gives `cbf43926`. A set has the same label on every server and in every
run, so quote that in a report, and not its id. Different sets can share a label, by chance or by
design, and `8c` says how many of those that are stored do. To be sure that you have the set you
meant, compare its attributes.

**To follow the changes,** ask with no bookmark, which lists every stored set, and from then on send
the latest bookmark that you got, on any connection. Each set that has changed is listed once, with
its count now. A count of 0 means that it was freed. If you're told to start over, forget what you
know and ask with no bookmark. That happens after a restart, or if you fall more than 100,000 freed
sets behind.

**To keep your routes across a break,** send `08` as each connection's first request, then your
table, and then `09`. Analysts see only the routes that really changed.

- `08` is malformed unless it comes first. The connection becomes that collector, with whatever
  routes it still has.
- When a named connection ends, for any reason, its routes become **stale**. A stale route is still
  live: it counts in its set, the status and the quota, `06` finds it and `02` withdraws it.
  Announcing it again, with any attributes, makes it fresh, unless that's refused. Announcing it
  unchanged is never refused.
- A route is **due** once it has been stale for the hold, whether or not its collector is back.
  Another break doesn't restart its clock. Due routes start to go within a second, in batches, and
  one that's announced again before its batch stays.
- `09` makes all of your stale routes due at once, even if the connection then ends. Its reply comes
  when they've gone, and your later requests wait for that. An unnamed connection gets 0.
- Of two connections with one name, the one that was opened later wins, whichever `08` is read
  first. If the old one had the name, that's a break like any other. None of its requests is applied
  or answered from then on. It's sent goodbye 4 at once, and gives up its place among the clients.
  If it has left so many replies unread that the goodbye can't be sent, it may go on reading them
  until the server's last place is taken, and is then cut off.
- If a later connection has already taken the name, `08` gets goodbye 4 in place of `89`, and
  nothing is applied. That's so even after the later one has ended, for as long as the name is kept.
- A name with no connection and no routes is forgotten.

**If you're writing a collector,** take care over two things that can lose routes.

- **Check for an `81` before you send `09`.** A frame is refused whole, so the stale routes in it
  stay stale, and `09` then withdraws them. Send `03` after your table, and read up to its `83`. Any
  `81` comes before that.
- **Don't close with a reply unread,** even the `89`. TCP then resets the connection, which can lose
  the end of what you sent. Read the replies first, or close only the sending side.

## Memory and speed

Memory is short once the data takes 52% of the limit, since its tables need room to grow and its
clients need theirs. One client can connect for each 2M, and any more are told that the server is
busy. A client that was let in is never cut off for lack of memory, however slow the others are to
send or read.

32M holds about 295,000 routes that share a set, or 32,000 that each have their own. 64M holds about
590,000, or 65,000. A route takes about 50 bytes, or 60 if its collector is named. A small set takes
400 to 600, and a name about 500. Remembering the last 100,000 freed sets for analysts takes up to
6M, in whatever order they went. Memory that's freed can take a moment to count as free.

A full server may not get room back from a partial withdrawal. A collector keeps the room of the
routes that it withdraws until it's using less than an eighth of it, or is gone. Freed sets give
back little while an eighth or more of the most that were stored remain, scattered among them. At
64M, a full server that was thinned to a seventh of its sets still refused new ones. Thinned to a
twentieth, it took as many as before.

One core applied about 800,000 single-route updates a second from eight collectors, and over 4
million routes a second in large frames. It answered 10,000 lookups by label in about 15 ms, with a
thousand sets stored or a million. A named collector's break holds the server up for about 2 ms for
each million of its routes. A new connection doesn't wait behind busy ones, so one that arrives
among 100 streaming collectors is answered well within two seconds.

## What's proved

The compiler proves these rules for any requests, and whichever hashes collide. They cover what the
server does with a request once it has read it, and they take Stet's libraries at their word.
`stet prove` checks them, and `stet prove --list-claims` gives their exact words.

- **Sets.** No set is stored twice, and sets that differ never share an entry. Two lists of
  communities match exactly when they have the same members.
- **Counts.** A set's count is always the number of live routes that use it, and the set is stored
  exactly as long as that's above zero. A route always finds its set.
- **Updates.** An update does what it asks to the routes that it names, and alters no others. An
  announcement is refused exactly when the protocol says, and a withdrawal never is. A refusal or a
  question changes nothing. A collector keeps its room until it's using less than an eighth of it.
- **Lookups.** An analyst gets a set's true count, and "not found" only if there's no such set or
  route. A label is the CRC-32 of a set's bytes, and finds the oldest stored set that has it and the
  number that do.
- **Changes.** An analyst who applies each page in order knows every count whenever a page says that
  there are no more. It's told to start over only if its bookmark can't be from this run, or it's at
  least 100,000 freed sets behind. The proof covers each page and each update, one at a time.
- **Breaks.** A named collector's break or takeover keeps every route, and starts the hold of just
  the fresh ones. Neither changes a set's id or count or lists it as changed, and nor does
  announcing routes as they are. An announcement makes just its own routes fresh, and `09` makes
  just the stale ones due.
- **Withdrawals by the server.** It withdraws a route by itself only if that's due, or its unnamed
  collector has left. Every such route has a batch scheduled, and the batches make progress while
  any is left.
- **Names.** A name has one client at a time, and is kept just while its collector is connected or
  has routes. While it's kept, it never goes to a connection with an earlier number. A client that
  was replaced can change nothing.
- **The secret.** A set's bucket is the SipHash of all its bytes, under 16 random bytes that are
  drawn at the start. Two servers that hold the same data, stored in the same order, give the same
  replies under different secrets.
- **Bytes.** Well-formed prefixes and attributes are accepted, and two prefixes are the same route
  exactly when their family, length and bits are. A decoded request has what its frame had, apart
  from the order and repeats of its communities, and a reply's frame has the reply's own values.
- **Crashes.** The server's own code doesn't index out of range or overflow. Counters that would
  have to pass 2^56, and a few assumptions (search for `panic`), are checked as it runs instead.

## What's only tested

Nothing below is proved. In particular, **it isn't proved that a connection stays open to get its
answer.** `stet test --thorough --scripts` runs the tests, which compare the server with plain
models, race clients against each other, and run the built program with ten million routes and full
memory.

- **Connections.** Tests check that bytes are cut into frames, that valid frames are accepted and
  malformed ones refused, and that each request is passed on with the right client, number and time.
  They also check the reason codes, the 60 s limits, the largest frame and the options.
- **Names.** Tests check that connections are numbered in the order that they were opened, that only
  a first request can take a name, and that a replaced connection is told, is closed and gives up
  its place.
- **Timing.** Tests check that the server notices a connection's end, runs its batches promptly and
  in turns, and answers `09` only once the routes have gone. They time a new connection among busy
  ones, and lookups among a million sets, even if all of those share a label.
- **Replies.** Tests check the numbers in a status and in `89`, and what a listing holds. They check
  that a page lists a set only if it changed, only once and with its count now, that a freed set's
  id isn't used again, and that an id or a bookmark from before a restart finds nothing or is
  refused. That last rests on two random 64-bit numbers being different.
- **Memory.** Tests check that a full server cuts nobody off, notices in time that memory is short,
  and tells further clients that it's busy. They check that memory is given back, that little is
  kept for sets that have gone, and that a collector can refill its own room without taking more.
- **The secret.** Tests check that sets which were crafted to collide under one secret scatter under
  another, which rests on SipHash-2-4, and that an update leaves two servers with different secrets
  holding the same data. Nothing checks whether timing gives the secret away.
