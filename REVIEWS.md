# Reviews

## 2027-01-07, at a784cd8

One bug was found. The program wasn't changed.

### Bug: a full server cuts off a collector, and loses its routes, while analysts are slow to read

`set(n)` is TICKET.md's set A with a MED of n, and `host(n)` is the IPv4 /32 with address n.

1. Start the built server with `STET_MEMORY=42M`, which lets in 21 clients. Connect an unnamed
   collector, and an observer that only asks for the status.
2. The collector announces `host(n)` with `set(n)`, for n from 0 to 3,999. It then announces further
   hosts with `set(0)`, 1,000 to a frame, until it's refused for memory. It has 420,000 routes.
3. 19 analysts connect. Each sends `07` with no bookmark 20 times, and doesn't read yet.
4. Two seconds later, the collector sends a withdrawal of 32,767 copies of 0.0.0.0/0, which is within
   the largest frame, and asks for the status.

**The right answer** is `83` with 420,000 routes. README.md says that requests needn't wait for
replies, that replies may be left unread for 60 s, that a withdrawal is never refused, and that the
clients who were let in fit beside the data.

**What it did,** in every run: it reset the collector's connection with no goodbye, and logged "task
stopped: Memory". The observer's status then showed 0 routes and 0 sets. With 16 analysts, or with
one request from each, the answer was right. Such loads also failed at 32M, 41M and several limits
from 48M to 60M, and at none that was tried above that (up to 204M). A named collector is cut off
too, and its routes become stale.

**An ordinary frame does it too,** once routes have moved on the full server:

1. With `STET_MEMORY=52M`, the collector announces `host(n)` with `set(n)` from n = 0, until it's
   refused. It has 65,537 routes.
2. It announces `host(0)` about 200,000 times, each time with a stored set that's picked at random.
3. 24 analysts each send `07` 20 times, as above.
4. It withdraws 13,000 different /24s that it doesn't have. It's reset, and all of its routes go.

In step 2, it can instead go through the stored sets in order, again and again, dropping every fourth
from its list each time until none is left. Then 18 analysts are enough, and two of them are also cut
off, before step 4.

### For the owner to decide

These follow README.md or NOTES.md, but each could hurt a user. All were seen.

- **A label can name a stranger's set, with no sign of it.** Any client can announce
  `0004c000020101000000090000010000fde8000200000003000000070004c3dc77a5`, which has A's label. While A
  isn't stored, as after a restart, `4fafcf4a` gives that set as the only one. Once A is announced,
  it says 2 and still gives the stranger's, so A can't be reached by its label.
- **A named collector at its quota can lose routes that it sent again.** With `--max-routes 1000`, one
  with 1,000 stale routes came back and sent 999 of them and one new route in a frame, and then `09`
  without waiting. The whole frame was refused, and `09` withdrew all 1,000.
- **A named collector that closes without reading its `89` loses the end of its table.** One sent
  `08`, 100,000 routes and `09`, and closed. The server had 20,000 of them, and never saw the `09`.
  That's how TCP closes with a reply unread, but README.md doesn't warn of it. Reading the `89`, or
  closing only the sending side, kept them all.
- **Settled already, and still so:** a stranger's `08` and `09` withdrew a live collector's 100,000
  routes. At 64M, a named client that filled the server and withdrew six of every seven sets still
  kept another collector's first route out, even after it had left.

### Tried, with no fault found

- 60,000 random steps against an independent model, checking counts, ids, labels, changes, the status
  and the listing. They mixed sets that share a label, quotas from 0 up, breaks, takeovers, `09`, odd
  names, and prefixes with spare bits.
- Four named collectors that sent 1.2 million updates and took over their own names, while an analyst
  followed the changes. Then a restart, with the old bookmark and an old id.
- 15,000 damaged frames, the largest set, made-up bookmarks, bad options, half-closed connections,
  replies before a goodbye, the 60 s of silence, and README.md's example.
- 400,000 sets with crafted labels (equal, paired, consecutive, or differing only in their high bits).
  10,000 lookups took at most 30 ms, as they did while 32 collectors streamed.
- 11 million routes of 501 names coming due together. Withdrawing 4 million routes took 1 s on a quiet
  server, and up to 7 s while 32 collectors streamed.
- Filling the memory at 60 limits from 32M to 259M, with every client partway through a large frame,
  and filling and emptying one server 13 times.
