# Shared attribute set interner

Route collectors stream updates to this server over TCP. It stores each distinct set of path
attributes once, and every route refers to the set that it uses. Analysts ask how many routes share
a set, and which sets changed. A collector that takes a name keeps its routes across a break.
Everything is in memory, names included, so a restart begins empty. A set's id doesn't outlast that,
but its label does.

**There's no sign-in. Anyone who can connect can take any name,** which cuts off the collector that
had it and gives them its routes to change or withdraw. So listen only where nobody but your
collectors and analysts can reach the server.

## Running it

    stet build
    tmp/main --listen 127.0.0.1:9000

`--max-routes N` limits each collector's routes (10,000,000 by default). `--hold SECONDS` is how
long a named collector's stale routes are kept (0 to 86,400, and 300 by default).

`STET_MEMORY=2G` limits the server's memory, which should be at least 32M. Memory is short once the
data takes 52% of that, since its tables need room to grow and its clients need theirs. One client
can connect for each 2M, and any more are told that the server is busy. A client that was let in is
never cut off for lack of memory, however slow the others are to send or read.

32M holds about 295,000 routes that share a set, or 32,000 that each have their own. 64M holds about
590,000, or 65,000. A route takes about 50 bytes, or 60 if its collector is named. A small set takes
400 to 600, and a name about 500. Remembering the last 100,000 freed sets for analysts takes up to
6M, in whatever order they went. Memory that's freed can take a moment to count as free.

A full server may not get room back from a partial withdrawal. A collector keeps the room of the
routes that it withdraws until it's using less than an eighth of it, or is gone. Freed sets give back
little while an eighth or more of the most that were stored remain, scattered among them. At 64M, a
full server that was thinned to a seventh of its sets still refused new ones. Thinned to a twentieth,
it took as many as before.

One core applied about 800,000 single-route updates a second from eight collectors, and over 4
million routes a second in large frames. It answered 10,000 lookups by label in about 15 ms, with a
thousand sets stored or a million. A named collector's break holds the server up for about 2 ms for
each million of its routes. A new connection doesn't wait behind busy ones, so one that arrives
among 100 streaming collectors is answered well within two seconds.

This client announces two routes whose communities are written differently, and asks about their set,
first by its attributes and then by its label:

```python
import socket, struct, zlib

def attributes(*communities):  # IGP, next hop 192.0.2.1, no MED or local preference, path 65000
    start = bytes([0, 4, 192, 0, 2, 1, 0, 0]) + struct.pack(">HI", 1, 65000)
    return start + struct.pack(f">H{len(communities)}IH", len(communities), *communities, 0)

def frame(kind, body):
    return struct.pack(">IB", len(body) + 1, kind) + body

server = socket.create_connection(("127.0.0.1", 9000))
replies = server.makefile("rb")
server.sendall(b"\xa5SI\x01")
server.sendall(frame(0x01, attributes(7, 3, 7) + bytes([4, 8, 10])))        # 10.0.0.0/8
server.sendall(frame(0x01, attributes(3, 7) + bytes([4, 24, 192, 0, 2])))   # 192.0.2.0/24
server.sendall(frame(0x05, attributes(7, 3)))
length, kind, set_id, count = struct.unpack(">IBQQ", replies.read(21))
stored = replies.read(length - 17)
print(count)  # 2

label = zlib.crc32(attributes(*sorted({7, 3, 7})))  # the same as zlib.crc32(stored)
print(f"{label:08x}")  # 4fafcf4a
server.sendall(frame(0x0b, struct.pack(">I", label)))
length, kind = struct.unpack(">IB", replies.read(5))
if kind == 0x8c:  # It's 0x85 if no stored set has the label.
    sets, set_id, count = struct.unpack(">QQQ", replies.read(24))
    print(sets, count, replies.read(length - 25) == stored)  # 1 2 True
```

## The protocol

Numbers are big-endian. A client first sends the bytes `a5 53 49 01`. After that, both sides send
frames: a u32 length, and then that many bytes, which are a u8 kind and a body. A request's length is
at most 65,536. Requests are applied in order, each as a whole, and needn't wait for replies.

Each connection is a collector, with at most one route for each prefix. Unless it has taken a name,
its routes are withdrawn when it ends. It's closed after 60 s of silence, so a quiet collector should
ask for the status now and then. It's also closed if it leaves its replies unread for 60 s.

| Request | Body | Reply |
|-|-|-|
| `01` announce | attributes, one or more prefixes | None, or `81` |
| `02` withdraw | one or more prefixes | None |
| `03` status | | `83`, which also shows that earlier updates have been handled |
| `04` get a set | u64 id | `84` or `85` |
| `05` find a set | attributes | `84` or `85` |
| `06` get the set of one of your routes | prefix | `84` or `85` |
| `07` get changes | nothing, or a bookmark | `87` or `88` |
| `08` name | 1 to 64 bytes, compared exactly | `89` |
| `09` end of table | | `8a` |
| `0a` list collectors | nothing, or a name to start after | `8b` |
| `0b` find by label | u32 label | `8c` or `85` |

| Reply | Body |
|-|-|
| `81` refused, and nothing changed | u8 reason (1 too many routes, 2 out of memory), u64 number of the request on this connection, counting from 1 |
| `83` status | u64 each: your routes, all routes, sets, connected clients |
| `84` set | u64 id, u64 count of routes, attributes |
| `85` not found | |
| `87` changes | 24-byte bookmark, u8 that's 1 if there are more, and up to 4,000 pairs of u64 id and u64 count |
| `88` start over | |
| `89` named | u64 routes taken over |
| `8a` table ended | u64 routes that were stale |
| `8b` collectors | u8 that's 1 if there are more, and up to 500 named collectors in byte order of name. Each is a u8 length, the name, a u8 that's 1 if it's connected, u64 routes, and u64 stale routes among those |
| `8c` labeled | u64 number of stored sets that have the label, and then the one that has been stored longest, as in `84` |
| `ff` goodbye, and the connection closes | u8 reason (1 malformed, 2 too long, 3 busy, 4 replaced) |

A **prefix** is a u8 family (4 or 6), a u8 length in bits, and just enough bytes to hold those bits.

**Attributes** are, in order:

| Field | Bytes |
|-|-|
| origin | u8: 0 IGP, 1 EGP, 2 incomplete |
| next hop | u8 family (4 or 6), then 4 or 16 bytes |
| MED | u8 0 if it's absent, or 1 and a u32 |
| local preference | the same |
| AS path | u16 count, then a u32 for each |
| communities | u16 count, then a u32 for each |
| other attributes | u16 size, then bytes that are compared exactly |

**A set's label** is the CRC-32 of its attributes exactly as `84` gives them, so with its communities
in ascending order and without duplicates. That's the checksum of gzip and PNG, for which the text
`123456789` gives `cbf43926`. A set has the same label on every server and in every run, so quote
that in a report, and not its id. Different sets can share a label, by chance or by design, and `8c`
says how many of those that are stored do. To be sure that you have the set you meant, compare its
attributes.

**To follow the changes,** ask with no bookmark, which lists every stored set, and from then on send
the latest bookmark that you got, on any connection. Each set that has changed is listed once, with
its count now. A count of 0 means that it was freed. If you're told to start over, forget what you
know and ask with no bookmark. That happens after a restart, or if you fall more than 100,000 freed
sets behind.

**To keep your routes across a break,** send `08` as each connection's first request, then your
table, and then `09`. Analysts see only the routes that really changed.

- `08` is malformed unless it comes first. The connection becomes that collector, with whatever
  routes it still has.
- When a named connection ends, for any reason, its routes become **stale**. A stale route is still
  live: it counts in its set, the status and the quota, `06` finds it and `02` withdraws it.
  Announcing it again, with any attributes, makes it fresh, unless that's refused. Announcing it
  unchanged is never refused.
- A route is **due** once it has been stale for the hold, whether or not its collector is back.
  Another break doesn't restart its clock. Due routes start to go within a second, in batches, and
  one that's announced again before its batch stays.
- `09` makes all of your stale routes due at once, even if the connection then ends. Its reply comes
  when they've gone, and your later requests wait for that. An unnamed connection gets 0.
- Of two connections with one name, the one that was opened later wins, whichever `08` is read
  first. If the old one had the name, that's a break like any other. None of its requests is applied
  or answered from then on. It's sent goodbye 4 at once, and gives up its place among the clients.
  If it has left so many replies unread that the goodbye can't be sent, it may go on reading them
  until the server's last place is taken, and is then cut off.
- If a later connection has already taken the name, `08` gets goodbye 4 in place of `89`, and
  nothing is applied. That's so even after the later one has ended, for as long as the name is kept.
- A name with no connection and no routes is forgotten.

**If you're writing a collector,** take care over two things that can lose routes.

- **Check for an `81` before you send `09`.** A frame is refused whole, so the stale routes in it stay
  stale, and `09` then withdraws them. Send `03` after your table, and read up to its `83`. Any `81`
  comes before that.
- **Don't close with a reply unread,** even the `89`. TCP then resets the connection, which can lose
  the end of what you sent. Read the replies first, or close only the sending side.

## What's proved

These hold whatever requests arrive, and whichever hashes collide. They say what the server does with
a request once it has read it. **It isn't proved that a connection stays open to get its answer.**
That a full server cuts nobody off is only tested.

**Sets and routes** (src/communities.stet, src/sets.stet, src/routes.stet)
- Two lists of communities match exactly when they have the same members.
- No set is stored twice, and looking one up finds an equal set or none. So sets that differ never
  share an entry.
- Every set's count equals the number of live routes that use it, and a route always finds its set.
- A set is stored exactly as long as its count is above zero. That includes the time between the
  batches in which a departed collector's routes are withdrawn.

**Requests** (src/state.stet), from a client that hasn't been replaced
- An announcement gives the routes that it names the attributes that it carries, and a withdrawal
  removes the routes that it names. Neither alters any other route.
- However an analyst names a set, it's told how many live routes have those attributes, and an id
  that finds the set. It gets "not found" only if there's no such route or set.
- An announcement is refused exactly when it would take its collector past the quota, or would need
  more memory while that's short. It needs more for a new set, or for more routes than its collector
  has room for. A withdrawal is never refused. A refusal changes nothing, and nor does a question.
- A collector has room for as many routes as it has had at once. It keeps that room when it withdraws
  routes, until it's using less than an eighth. That filling the room again takes no memory is only
  tested.
- When an unnamed collector leaves, its routes are withdrawn a batch at a time until it has none. No
  connected or named collector loses a route that way.

**Named collectors** (src/names.stet, src/holds.stet, src/schedule.stet, src/routes.stet,
src/state.stet)
- A break keeps every route, and so does taking a name over. The fresh ones become due one hold
  later, and the stale ones keep their times.
- A break, taking a name and announcing routes as they already are change no set's id or count, and
  list no set as changed. Such an announcement is never refused.
- An announcement that's applied makes just its own routes fresh. An end of table makes just its
  collector's stale routes due.
- The server never withdraws a named collector's route by itself while it's fresh or not yet due.
- No stale route is forgotten: a batch is scheduled for its collector by the time that it's due. While
  any route is due, each batch makes progress.
- A name belongs to one client at a time. Once it's taken over, the old client has no routes, its
  requests change nothing and are answered "replaced", and its leaving touches no route.
- While a name is kept, it never goes to a connection that was opened before the last one to take
  it. An `08` is turned away in just that case, and then changes no name or route, and nor do that
  client's later requests. Numbering the connections in the order that they were opened is only
  tested.
- A name is kept while its collector is connected or has routes, and no longer.

**Labels** (src/attributes.stet, src/labels.stet, src/sets.stet, src/state.stet)
- A set's label is the CRC-32 of the bytes that a reply gives for it, and depends on nothing else.
- A lookup gives the number of stored sets that have the label, and the one that was stored first,
  with its true count and an id that finds it. That set always has a live route. The reply is "not
  found" only if no live route's set has the label.
- A lookup changes nothing. It's never refused, unless its client has been replaced.

**The changes** (src/changes.stet, src/routes.stet, src/state.stet)
- An analyst who starts with no bookmark, and applies each page in order, knows every set's count
  whenever a page says that there are no more, whatever happened between its requests. The proof
  covers the start, each page and each update, and the rule follows by repeating those steps.
- The only other answer is "start over". An analyst gets that only if its bookmark can't be from this
  run, or if it has fallen at least 100,000 freed sets behind.

**The secret** (src/main.stet, src/sets.stet, src/state.stet)
- The server's table is keyed by 16 bytes that it draws at random when it starts, for as long as it
  runs. A set's bucket is the whole SipHash of all its bytes under that key.
- Two servers that hold the same data, stored in the same order, under different secrets give the
  same reply to any request. That an update leaves them holding the same data is only tested, and
  timing isn't covered.

**The bytes** (src/prefix.stet, src/attributes.stet, src/protocol.stet)
- A prefix is accepted exactly when it's well formed. Two are the same route exactly when they were
  sent with the same family, length and bits.
- Well-formed attributes are accepted, and every field is read as it was sent, apart from the order
  and repeats of the communities.
- A decoded request has the kind, attributes, prefixes, id, bookmark, name or label that its frame
  had, and a reply's frame has the reply's own numbers, attributes and names. That every valid frame
  is accepted and every malformed one refused is only tested, as are the reason codes in `81` and
  `ff`.

The server's own code is also proved not to index out of range or overflow. The exceptions are
checked at run time, and end the connection or the process: counters that would have to pass 2^56,
and a few assumptions (search for `panic`). The proofs take Stet's libraries at their word.

## What's only tested

Besides what's marked above:
- cutting a connection's bytes into frames, and passing each request on with the right client and
  request number and time (src/talk.stet)
- that the server notices a connection's end, that it runs the batches of withdrawals promptly and
  gives them the right time, and that collectors take turns at them
- that only a first request can take a name, that the reply to an end of table waits for its routes
  to go, and that a replaced connection is closed and gives up its place
- the numbers in a status, and what a listing of collectors holds
- that a page lists a set only if it changed, only once, and with its count now, and that a freed
  set's id isn't used again
- that a bookmark or an id from before a restart is refused or finds nothing, which rests on two
  random 64-bit numbers being different
- that a lookup by label stays quick with a million sets, even if they all share the label
- the 60 s limits, the largest frame, the default quota, and reading `--hold`
- noticing in time that memory is short, giving memory back, and how much is kept for sets that have
  gone
- that a new connection is answered promptly while others stream
- the "busy" goodbye, and that the clients who were let in fit beside the data, whether they send
  large frames, pause partway through one or leave their replies unread
- that sets which were crafted to collide under one secret scatter under another, which rests on
  SipHash-2-4

src/main.tests compares the running server with a plain model, and has connections take a name in
any order. src/state.tests recounts the routes at every step of simulations in which several
collectors act at once or race for a name, compares the holds with a plain model, and compares the
replies under different secrets. src/talk.tests acts between the batches of an end of table.
test/full_size.stet sends the built server five million updates, the largest frames and a full quota, and
has an analyst fall 100,000 freed sets behind, and then one more. test/named.stet brings back tables
of one and ten million routes. test/labels.stet looks up labels among a million sets, and frees a
million that share one. test/memory.stet fills the server's memory in several ways, under limits
from 32M to 72M, and checks that no connection is cut off, that a named collector can come back, and
that the room can be used again. test/crowded.stet fills its places too, with clients that are slow
to send and to read. test/churn.stet passes 150,000 sets through a small server, and
test/leftovers.stet measures what each index keeps when entries go in drawn orders.
test/reconnect.stet brings collectors straight back: behind their own old connections, among 100
that stream, and over links that have died.
