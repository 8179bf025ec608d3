// The listener has a fixed number of places for connections. This counts those that are taken, so
// that a client who was replaced doesn't keep another out.
import tasks
import server/listener
import ./arrivals { Arrival }
import ./routes { Collector }
import ./signals
import ./state { Shared }

pub shared port Places = Occupants { add, remove, count }

const place_taken = tasks.Notify.new()

// It's a Set and not a number, since a cleanup can run twice.
pub type Occupants { arrivals: Set<Arrival> = Set() }

pub fn Occupants.new() -> Occupants { Occupants {} }

fn Occupants.add(edit self, arrival: Arrival) {
  @arrivals.add(arrival)
  place_taken.wake_all()
}

fn Occupants.remove(edit self, arrival: Arrival) { @arrivals.swap_remove(arrival) }

fn Occupants.count(self) -> Size { @arrivals.size }

// A connection's task holds this for as long as it runs.
pub unique type Place { arrival: Arrival } cleanup Places.remove(arrival)

pub fn occupy(arrival: Arrival) -> Place {
  Places.add(arrival)
  Place { arrival }
}

// A client that's replaced is sent its goodbye at once, but that waits behind any replies that it
// has left unread. It may take its time over those only while the server has other places free.
pub fn wait_to_evict(client: Collector, options: listener.Options) {
  _ = signals.replacement_of(client).wait_until(forever, () => not Shared.is_connected(client))
  places = options.effective_max_connections()
  _ = place_taken.wait_until(forever, () => Places.count() >= places)
  _ = tasks.sleep(20ms)  // This lets a goodbye go out that has nothing to wait for.
}
