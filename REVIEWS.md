# Reviews

The three bugs below have since been fixed, as have both matters that the second review left to the
owner.

## 2027-01-07, at a784cd8

One bug was found. The program wasn't changed.

### Bug: a full server cuts off a collector, and loses its routes, while analysts are slow to read

`set(n)` is TICKET.md's set A with a MED of n, and `host(n)` is the IPv4 /32 with address n.

1. Start the built server with `STET_MEMORY=42M`, which lets in 21 clients. Connect an unnamed
   collector, and an observer that only asks for the status.
2. The collector announces `host(n)` with `set(n)`, for n from 0 to 3,999. It then announces further
   hosts with `set(0)`, 1,000 to a frame, until it's refused for memory. It has 420,000 routes.
3. 19 analysts connect. Each sends `07` with no bookmark 20 times, and doesn't read yet.
4. Two seconds later, the collector sends a withdrawal of 32,767 copies of 0.0.0.0/0, which is within
   the largest frame, and asks for the status.

**The right answer** is `83` with 420,000 routes. README.md says that requests needn't wait for
replies, that replies may be left unread for 60 s, that a withdrawal is never refused, and that the
clients who were let in fit beside the data.

**What it did,** in every run: it reset the collector's connection with no goodbye, and logged "task
stopped: Memory". The observer's status then showed 0 routes and 0 sets. With 16 analysts, or with
one request from each, the answer was right. Such loads also failed at 32M, 41M and several limits
from 48M to 60M, and at none that was tried above that (up to 204M). A named collector is cut off
too, and its routes become stale.

**An ordinary frame does it too,** once routes have moved on the full server:

1. With `STET_MEMORY=52M`, the collector announces `host(n)` with `set(n)` from n = 0, until it's
   refused. It has 65,537 routes.
2. It announces `host(0)` about 200,000 times, each time with a stored set that's picked at random.
3. 24 analysts each send `07` 20 times, as above.
4. It withdraws 13,000 different /24s that it doesn't have. It's reset, and all of its routes go.

In step 2, it can instead go through the stored sets in order, again and again, dropping every fourth
from its list each time until none is left. Then 18 analysts are enough, and two of them are also cut
off, before step 4.

### For the owner to decide

These follow README.md or NOTES.md, but each could hurt a user. All were seen.

- **A label can name a stranger's set, with no sign of it.** Any client can announce
  `0004c000020101000000090000010000fde8000200000003000000070004c3dc77a5`, which has A's label. While A
  isn't stored, as after a restart, `4fafcf4a` gives that set as the only one. Once A is announced,
  it says 2 and still gives the stranger's, so A can't be reached by its label.
- **A named collector at its quota can lose routes that it sent again.** With `--max-routes 1000`, one
  with 1,000 stale routes came back and sent 999 of them and one new route in a frame, and then `09`
  without waiting. The whole frame was refused, and `09` withdrew all 1,000.
- **A named collector that closes without reading its `89` loses the end of its table.** One sent
  `08`, 100,000 routes and `09`, and closed. The server had 20,000 of them, and never saw the `09`.
  That's how TCP closes with a reply unread, but README.md doesn't warn of it. Reading the `89`, or
  closing only the sending side, kept them all.
- **Settled already, and still so:** a stranger's `08` and `09` withdrew a live collector's 100,000
  routes. At 64M, a named client that filled the server and withdrew six of every seven sets still
  kept another collector's first route out, even after it had left.

### Tried, with no fault found

- 60,000 random steps against an independent model, checking counts, ids, labels, changes, the status
  and the listing. They mixed sets that share a label, quotas from 0 up, breaks, takeovers, `09`, odd
  names, and prefixes with spare bits.
- Four named collectors that sent 1.2 million updates and took over their own names, while an analyst
  followed the changes. Then a restart, with the old bookmark and an old id.
- 15,000 damaged frames, the largest set, made-up bookmarks, bad options, half-closed connections,
  replies before a goodbye, the 60 s of silence, and README.md's example.
- 400,000 sets with crafted labels (equal, paired, consecutive, or differing only in their high bits).
  10,000 lookups took at most 30 ms, as they did while 32 collectors streamed.
- 11 million routes of 501 names coming due together. Withdrawing 4 million routes took 1 s on a quiet
  server, and up to 7 s while 32 collectors streamed.
- Filling the memory at 60 limits from 32M to 259M, with every client partway through a large frame,
  and filling and emptying one server 13 times.

## 2027-01-07, a second review, at 2abbc41

Two more bugs were found. The program wasn't changed, so the bug above is still open. `set(n)` and
`host(n)` are as above.

### Bug: a collector's earlier, closed connection can replace its new one, and undo its table

1. Start the built server with the default options. Nothing else is using it.
2. From one thread, for each of 20 new names in turn: connect, send `08`, `host(1)` with `set(0)` and
   `09`, and close without reading.
3. Straight away, for each of those names in turn: connect again, send `08`, `host(1)` and `host(2)`
   with `set(1)`, and `09`. Keep these connections open.
4. Read the `89` and `8a` on each of them, wait 20 ms, and ask each for the status.
5. Repeat steps 2 to 4 with new names, 100 times in all.

**The right answer** is `83` with 2 routes of its own, every time. README.md and NOTES.md say that the
new connection wins, and that none of the old one's requests is applied from then on. Each old
connection had sent everything, and had closed, before the new one was opened.

**What it did,** for 5 to 14 of the 2,000 names in each of five runs: the new connection got `89` with
0 and `8a` with 0, and then `ff` with reason 4. The old connection's requests had been applied after
the new one's. `0a` listed the name as not connected, with 1 stale route. `host(1)` was back at
`set(0)`, and `host(2)` was gone, though its `8a` had been read. Analysts see the old table, and the
collector isn't told until its next request.

With one other collector streaming, it happened to 149 of 2,000 names. With eight streaming, it
happened to 15 of 240 even with 20 ms between steps 2 and 3, and to a lone collector once in 243
tries. It needs no `09`: when four connections for one name arrived 20 ms apart while the server was
paused, the last one was replaced in 12 of 30 tries.

### Bug: ordinary churn fills a small server that holds 3,002 routes, and emptying it doesn't help

1. Start the built server with `STET_MEMORY=32M`. One unnamed collector announces `host(n)` with
   `set(n)`, for n from 0 to 2,999.
2. For k from 0 to 149,999, it announces `host(3001)` with `set(3000 + k)`, which frees that route's
   last set. After each of those it announces `host(3000)` 30 times, each time with one of the first
   3,000 sets, picked at random. It asks for the status and reads its replies every 1,000 values of k.
3. It closes. A new collector waits until the status shows 0 routes and 0 sets, and repeats step 1.

**The right answer** is that nothing is refused. The server never has more than 3,002 routes and 3,001
sets, which take under 1.5M by README.md's figures, and memory should be short only at about 17M. This
is SPEC.md's own load: millions of updates over a few thousand sets, with a rare set now and then.
NOTES.md excuses a full server after partial withdrawals, but this one never held much, and in step 3
it holds nothing.

**What it did,** in every run: from about k = 65,000 it refused new sets with `81` reason 2, and it was
refusing all of them at the end. In step 3 the empty server refused 1,975 of the 3,000 routes that it
had taken in step 1, even after a wait of 65 s. Emptied again, it had room for 5,000 to 9,000 routes
that share one set, where a new server has room for 295,000.

At 40M the refusals began at about k = 90,000, and step 3 had 819 to 951. At 48M and 64M nothing was
refused, but the emptied server's room had fallen from 473,000 routes to 95,000, and from 590,000 to
263,000. At 32M, 8 moves for each new set are enough, and with 2 or none nothing was refused.

### For the owner to decide

Both were seen. They come from how the server holds off callers, so they aren't counted as bugs.

- **Replaced connections can lock their own collector out.** At 32M, with one analyst connected,
  `rrc00` connected again and again and left its old connections open, as dead links would. Its 16th
  connection was told "busy", and so was another 6 s later, while the status showed 2 connected
  clients. NOTES.md says that a replaced connection stops counting at once, but it keeps its place
  among those that are let in.
- **A collector that's back within the hold can still lose its table, when many connect at once.** One
  reconnected at once, a second after 100 others had connected and begun to stream. Its `08` was
  answered 19 s later, so with `--hold 10` its 1,000 routes had gone. With 32 others it waited 4 s.

### Tried, with no fault found

- 160 random runs of 10 s at limits from 32M to 200M, with up to 12 collectors that read their
  replies. They mixed sets of all sizes, filling, partial withdrawals, moves, flaps, breaks, `09` and
  the largest frames. Nobody was cut off, and the emptied server always took routes again.
- Filling 512M, 1G and 2G with named collectors' routes, and with sets. No batch of 50,000 took over
  0.4 s.
- Names and attributes that look like HTTP, TLS, STUN or the preamble, sent whole and a byte at a time.
- Up to 500,000 IPv6 prefixes in each of eight bit patterns, and 16,000 communities in orders that are
  hard to sort. None was slow.
- 4,624 made-up ids around live and freed ones. Only the live ones found a set.
- 150,000 connections at 32M, half of them named, each ended by a reset. No route, name or client was
  left, and memory leveled off at 8 MB.
- A takeover and a SIGTERM, each in the middle of an `09` over 8 million routes. A hold that ran out
  while 100 collectors streamed was at most 30 ms late.
