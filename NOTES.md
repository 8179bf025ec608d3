# Notes

## Rules that always hold
1. A set is stored once. Two sets match exactly when they're the same once their communities are
   sorted and the duplicates are removed. A shared hash or label never makes them match.
2. A set's count is the number of live routes that use it. A set is freed only when that reaches
   zero, and never while a withdrawal for it is still being processed.
3. A route always finds its set, and it's the set that was last announced for it.
4. An analyst who follows the changes never misses one without being told.
5. Crafted sets can't slow the server down. A peer can't pile them into one bucket, since the table
   is keyed under a secret, and any number of them may share a label.
6. A named collector that comes back and sends the same table within the hold changes no set's id or
   count, and no set is listed as changed.
7. The server withdraws a named collector's route by itself only when it's due, never a fresh one,
   and every route that stays due goes.
8. At most one connection acts for a name at a time, and a connection never takes a name from one
   that was opened after it.
9. The same set has the same label on every server, in every run, however its communities were
   written.
10. A lookup by label tells of the sets that are stored now: it overlooks none, and never gives one
    that was freed.
11. The memory that's kept for sets that have gone stays small, in whatever order they came and
    went. This doesn't make a full server regain room from partial withdrawals, and README.md gives
    that limit.
12. A client that was let in and keeps to the protocol is never cut off for lack of memory, at any
    limit from 32M up, whatever the others do.

## Other rules
**Sets and routes**
- Only the 32-bit communities are sorted. Extended and large ones travel among the other attributes,
  where their order matters, as do the AS path's order and repeats. An absent MED or local
  preference differs from one of 0.
- The spare bits in a prefix's last byte are ignored.
- Withdrawing a route that isn't there changes nothing.
- A set's age counts from when it got its id, however its routes come, go or become stale. One
  that's freed and announced again gets a new id, and is the newest with its label.
- A set has "changed" if it was stored, was freed, or gained or lost a route. So it's listed even if
  its count came back to what it was, and as freed if it came and went between two requests. A
  route's becoming stale or fresh isn't a change.

**Collectors**
- A route that was made fresh between two breaks starts a new hold at the second.
- Collectors take turns at the batches in which the server withdraws routes. Each route stays live,
  and counts, until its batch, so counts fall over a second or so for a collector with millions.
- Connections are "opened" in the order that the server accepts them, whenever they first speak.
- A replaced connection stops counting as a connected client at once. Any frame that it had begun is
  dropped. If it's waiting for an end of table, it gets its goodbye in place of that reply.
- A connection that ends while it waits for an end of table counts as connected until the wait is
  over, since it may only have closed its sending side.

**Memory**
- There's no quota on sets, and the quota on routes is for each collector. So a client that opens
  many connections, takes many names or sends many large sets can fill the memory that all share.
- Memory never keeps a connection from taking a name.
