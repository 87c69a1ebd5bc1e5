const here = TaskId { node: NodeId(1), number: 1 }
const there = TaskId { node: NodeId(2), number: 1 }

fn incoming(connection: Int, sequence: Int) -> Signal<Text> {
  Signal { from: there, to: here, connection, sequence, body: :monitor(1) }
}

test "each connection numbers its signals from 1, and nothing is sent without one" {
  var connections = ConnectionTable.new(), out = List<Signal<Text>>()
  connections.send(here, there, :monitor(1), edit out)
  for connection in [3, 7] {
    connections.open(there.node, connection)
    connections.send(here, there, :monitor(1), edit out)
    connections.send(here, there, :demonitor(1), edit out)
    expect connections.close(there.node)
    connections.send(here, there, :monitor(2), edit out)
  }

  expect out.map(signal => (signal.connection, signal.sequence)) == [(3, 1), (3, 2), (7, 1), (7, 2)]
}

test "only the next signal of the open connection is next" {
  var connections = ConnectionTable.new()
  expect connections.arrival(incoming(5, 1), last: 0) == :early
  connections.open(there.node, 5)
  connections.count_taken(there.node)

  expect connections.arrival(incoming(5, 2), last: 5) == :next
  expect [incoming(5, 1), incoming(5, Int.min_value()), incoming(4, 2)].all(
    signal => connections.arrival(signal, last: 5) == :late
  )
  expect [incoming(5, 3), incoming(5, Int.max_value()), incoming(6, 2)].all(
    signal => connections.arrival(signal, last: 5) == :early
  )

  expect connections.close(there.node)
  expect connections.arrival(incoming(5, 2), last: 5) == :late
}
