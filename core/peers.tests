const here = TaskId { node: NodeId(1), number: 1 }
const there = TaskId { node: NodeId(2), number: 1 }

fn incoming(connection: Int, sequence: Int) -> Signal<Text> {
  Signal { from: there, to: here, connection, sequence, body: :monitor(1) }
}

test "each connection numbers its signals from 1, and nothing is sent without one" {
  var peers = Peers.new(), out = List<Signal<Text>>()
  peers.send(here, there, :monitor(1), edit out)
  for connection in [3, 7] {
    peers.open(there.node, connection)
    peers.send(here, there, :monitor(1), edit out)
    peers.send(here, there, :demonitor(1), edit out)
    expect peers.close(there.node, connection)
    peers.send(here, there, :monitor(2), edit out)
  }

  expect out.map(signal => (signal.connection, signal.sequence)) == [(3, 1), (3, 2), (7, 1), (7, 2)]
}

test "only the next signal of the open connection is next" {
  var peers = Peers.new()
  expect peers.arrival(incoming(5, 1)) == :early
  peers.open(there.node, 5)
  peers.count_received(there.node)

  expect peers.arrival(incoming(5, 2)) == :next
  expect [incoming(5, 1), incoming(5, Int.min_value()), incoming(4, 2)].all(
    signal => peers.arrival(signal) == :late
  )
  expect [incoming(5, 3), incoming(5, Int.max_value()), incoming(6, 2)].all(
    signal => peers.arrival(signal) == :early
  )

  expect peers.close(there.node, 5)
  expect peers.arrival(incoming(5, 2)) == :late
}

test "closing a connection closes the earlier ones, and leaves a later one open" {
  var peers = Peers.new()
  peers.open(there.node, 5)
  expect not peers.close(there.node, 4) and peers.is_connected(there.node)
  expect peers.close(there.node, 6) and not peers.is_connected(there.node)
  expect not peers.close(there.node, 6) and peers.last_connection(there.node) == 6
}
