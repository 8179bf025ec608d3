// How a change to the state wakes the tasks that are waiting for it. A wake only means that they
// should look again.
import tasks
import ./routes { Collector }

// An unnamed client has left, and its routes have to be withdrawn.
pub const departure = tasks.Notify.new()

// A collector has been given a turn to have its due routes withdrawn.
pub const new_turn = tasks.Notify.new()

// Some collector has no stale routes left.
pub const none_stale = tasks.Notify.new()

// A later connection has taken the client's name.
pub fn replacement_of(client: Collector) -> tasks.Notify { replacements.derive(client) }

const replacements = tasks.Notify.new()
