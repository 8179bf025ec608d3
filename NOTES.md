# Notes

## Open questions
SPEC.md leaves these open. Each says what the program does today.

- **Do a collector's routes outlive its connection?** No. As in BGP, a connection is a collector,
  and its routes are withdrawn when it ends. A collector that reconnects sends its table again.
- **Who may connect?** Anyone who can reach the port. There's no sign-in, and a client can only
  change its own routes. The quota is for each connection, so a client that opens many, or sends
  many large sets, can fill the memory that all of them share.
- **Must a full server recover while its collectors stay connected?** It doesn't always. A collector
  keeps the room of routes that it withdraws until it's down to an eighth of them, or leaves.
  Freed sets give back little while others that were stored among them remain. A full server that
  had freed six of every seven sets still refused new sets and new collectors' routes. A quota on
  each collector's sets would keep one from filling it.
- **Is anything saved?** No. The collectors hold the truth, so a restart begins empty.
- **What is a set that "changed"?** One that was stored, was freed, or gained or lost a route.
- **Which communities are sorted?** The 32-bit ones. Extended and large communities travel among
  the other attributes, where their order matters.

## Rules that always hold
1. A set is stored once. Two sets match if they're the same once their communities are sorted and
   the duplicates are removed.
2. Sets that differ in any other way get different entries, even when their hashes collide.
3. A set's count is the number of live routes that use it.
4. A route always finds its set, and it's the set that was last announced for it.
5. A set is freed only when its count reaches zero, and never while a withdrawal for it is still
   being processed.
6. An analyst who follows the changes never misses one without being told.
7. A peer can't pile sets into one bucket, since the table is keyed under a secret.

## Other rules
- A departed collector's routes are withdrawn in batches. Each stays live, and counts, until its
  batch, so counts fall over a second or so for a collector with millions.
- A set that's freed and later announced again gets a new id. An id from before a restart finds
  nothing.
- Announcing a route as it already is, or withdrawing one that isn't there, changes nothing.
- A set whose count moved and came back is still listed as changed, and a set that came and went
  between two requests for changes is listed as freed.
- An absent MED or local preference differs from one of 0. The AS path's order and repeats matter.
- The spare bits in a prefix's last byte are ignored.
- At its quota, a collector can still replace its routes. When memory is short, it can still move
  them to sets that are already stored, and give such sets new routes in place of those that it
  withdrew. Withdrawals are never refused.
