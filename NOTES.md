# Notes

## Open questions
SPEC.md leaves these open. Each says what the program does today.

- **Do a collector's routes outlive its connection?** No. As in BGP, a connection is a collector,
  and its routes are withdrawn when it ends. A collector that reconnects sends its table again.
- **Who may connect?** Anyone who can reach the port. There's no sign-in, and a client can only
  change its own routes.
- **Is anything saved?** No. The collectors hold the truth, so a restart begins empty.
- **What is a set that "changed"?** One that was stored, was freed, or gained or lost a route.

## Rules that always hold
1. A set is stored once. Two sets match if they're the same once their communities are sorted and
   the duplicates are removed.
2. Sets that differ in any other way get different entries, even when their hashes collide.
3. A set's count is the number of live routes that use it.
4. A route always finds its set, and it's the set that was last announced for it.
5. A set is freed only when its count reaches zero, and never while a withdrawal for it is still
   being processed.
6. An analyst who follows the changes never misses one without being told.
7. A peer can't pile sets into one bucket, since the table is keyed under a secret.
