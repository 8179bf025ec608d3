// How the memory limit is shared between the data and the clients.
import runtime
import server/config

// One client is let in for each 2M of the limit. Each holds only about 180 KB, and the data needs
// the rest.
pub const per_client = 2 << 20

// Memory is short once the data takes this much of the limit. One more route or set can make the
// tables grow by nearly a third at once, and the clients can hold another 9%. The runtime begins to
// stop even such small tasks as theirs at about 82%.
const short_at_percent = 52

// What `config.has_memory_for_growth` allows, unless it's asked to leave a margin.
const library_percent = 70

pub fn is_short() -> Bool {
  limit = runtime.read(:memory_limit) else return false
  margin = limit / 100 * (library_percent - short_at_percent)
  not config.has_memory_for_growth(margin)
}
