// The proof that no reply gives the secret away. The server never runs this.
part of state

// Two servers that hold the same data under different secrets give the same reply to any request.
// That an update leaves them holding the same data is only tested.
pub fn keeps_secret(
  edit a: State,
  edit b: State,
  client: Collector,
  number: Size,
  request: Request,
  has_memory: Bool,
) -> Bool fails nothing {
  proved require a.table.looks_like(b.table)
    and a.run == b.run
    and a.max_routes == b.max_routes
    and identical(a.clients, b.clients)
    and identical(a.names, b.names)
  claim result

  // This is the only question whose answer is looked up by a hash.
  proof if request is :find_set(attributes) {
    sets.finds_the_same(a.table.sets, b.table.sets, attributes)
  }

  prove identical(a.answer_question(client, request), b.answer_question(client, request))
  proof if request is :announce(attributes, prefixes) {
    routes.adds_the_same(a.table, b.table, client, prefixes)
    a.table.found_if_used(attributes)
    b.table.found_if_used(attributes)
  }

  a.answer(client, number, request, has_memory) == b.answer(client, number, request, has_memory)
}
