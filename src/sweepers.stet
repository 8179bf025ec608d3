// The two tasks that withdraw routes in the background. A collector may have millions, so they work
// in batches, and the clients are served in between.
import tasks
import ./routes { Collector }
import ./signals
import ./state { BatchSize, Shared }

// Runs until it's canceled.
pub fn run(batch_size: BatchSize) {
  tasks.all(() => sweep_departed(batch_size), () => sweep_due(batch_size))
}

// Withdraws the routes of unnamed clients that have left.
fn sweep_departed(batch_size: BatchSize) {
  while signals.departure.wait_until(forever, () => Shared.has_departed()) and tasks.yield_now() {
    Shared.sweep(batch_size)
  }
}

// Withdraws stale routes as they come due.
fn sweep_due(batch_size: BatchSize) {
  while tasks.yield_now() {
    turn = Shared.next_turn()
    now = Clock.monotonic()
    wait = if turn is some(time) { time - now } else { forever }
    if wait > 0s {
      _ = signals.new_turn.wait_until(wait, () => Shared.next_turn() != turn)
    } else {
      Shared.expire(now, batch_size)
    }
  }
}

// Waits until the client's stale routes have gone, or been taken over. Returns false if it's
// canceled.
pub fn wait_for_stale(client: Collector) -> Bool {
  signals.none_stale.wait_until(forever, () => not Shared.has_stale(client))
}
