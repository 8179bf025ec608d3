# Notes

## Open questions
- Does rule 14 overrule "a full server needn't regain room from partial withdrawals", below? It's
  taken not to. While an eighth or more of the most sets that were stored remain, scattered among
  those that went, little memory comes back. At 64M, a full server that was thinned to a seventh
  still refused new sets. Thinned to a twentieth, it took as many as before.

## Rules that always hold
1. A set is stored once. Two sets match if they're the same once their communities are sorted and
   the duplicates are removed.
2. Sets that differ in any other way get different entries, even when their hashes collide.
3. A set's count is the number of live routes that use it.
4. A route always finds its set, and it's the set that was last announced for it.
5. A set is freed only when its count reaches zero, and never while a withdrawal for it is still
   being processed.
6. An analyst who follows the changes never misses one without being told.
7. A peer can't pile sets into one bucket, since the table is keyed under a secret.
8. A named collector that comes back and sends the same table within the hold changes no set's id or
   count, and no set is listed as changed.
9. The server withdraws a named collector's route by itself only when it's due, never a fresh one,
   and every route that stays due goes.
10. At most one connection acts for a name at a time.
11. The same set has the same label on every server, in every run, however its communities were
    written.
12. A lookup by label tells of the sets that are stored now: it overlooks none, and never gives one
    that was freed.
13. A connection never takes a name from one that was opened after it.
14. The memory that's kept for sets that have gone stays small, in whatever order they came and
    went.
15. A client that was let in and keeps to the protocol is never cut off for lack of memory, at any
    limit from 32M up, whatever the others do.

## Other rules
- There's no sign-in. Anyone who can reach the port may connect, and may take any name.
- Nothing is saved, names included. The collectors hold the truth, so a restart begins empty.
- There's no quota on sets, and the quota on routes is for each collector. So a client that opens
  many connections, takes many names or sends many large sets can fill the memory that all share.
- A full server needn't regain room from partial withdrawals. A collector keeps the room of routes
  that it withdraws until it's down to an eighth of them, or is gone. Freed sets give back little
  while others that were stored among them remain.
- A set has "changed" if it was stored, was freed, or gained or lost a route. A route's becoming
  stale or fresh isn't a change.
- Only the 32-bit communities are sorted. Extended and large ones travel among the other attributes,
  where their order matters.
- An unnamed collector's routes are withdrawn when its connection ends. A named one's stay, and are
  stale until they're announced again. A stale route is live in every other way.
- A route is due once it has been stale for the hold, or its collector has sent an end of table.
  Another break doesn't restart its clock, but a route that was fresh in between starts a new one.
- A departed collector's routes, and those that are due, are withdrawn in batches, and collectors
  take turns. Each route stays live, and counts, until its batch, so counts fall over a second or so
  for a collector with millions.
- Connections are "opened" in the order that the server accepts them, whenever they first speak.
- A replaced connection stops counting as a connected client at once. Any frame that it had begun is
  dropped. If it's waiting for an end of table, it gets its goodbye in place of that reply.
- A connection that ends while it waits for an end of table counts as connected until the wait is
  over, since it may only have closed its sending side.
- A name with no connection and no routes is forgotten.
- A set that's freed and later announced again gets a new id. An id from before a restart finds
  nothing.
- Anyone can craft sets that share a label, so a label never decides whether two sets match, and
  such sets mustn't slow the server down (rule 7).
- Of the sets with a label, the one that has been stored longest is the one that got its id first.
  Its routes' coming, going or becoming stale doesn't change that, but a set that's freed and
  announced again is the newest.
- A lookup by label is never refused, but a connection that was replaced gets its goodbye instead,
  as it does for any request.
- Announcing a route as it already is only makes it fresh. Withdrawing one that isn't there changes
  nothing.
- A set whose count moved and came back is still listed as changed, and a set that came and went
  between two requests for changes is listed as freed.
- An absent MED or local preference differs from one of 0. The AS path's order and repeats matter.
- The spare bits in a prefix's last byte are ignored.
- At its quota, a collector can still replace its routes. When memory is short, it can still move
  them to sets that are already stored, and give such sets new routes in place of those that it
  withdrew. Withdrawals are never refused, and nor is a route that's announced unchanged. Memory
  never keeps a connection from taking a name.
