// The state that all connections share. Each operation runs whole, with no other task in between.
import ./protocol { Reply, Request }

pub shared port Shared = State { join, leave, answer }

pub type State { clients: Set<Int> = Set(), last_client: Int = 0 }

pub fn State.new() -> State { State {} }

// Returns a number that no other client has had.
fn State.join(edit self) -> Int {
  @last_client += 1
  @clients.add(@last_client)
  @last_client
}

fn State.leave(edit self, client: Int) { @clients.swap_remove(client) }

fn State.answer(self, request: Request) -> Reply {
  match request {
    :status => :status(@clients.size)
  }
}
