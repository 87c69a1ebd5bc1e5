import ../links { NodeId }
import ./helpers { new_node }

test "a peer counts once, from when a connection to it is reported made or lost" {
  var node = new_node()
  expect node.peer_count() == 0
  for connection in [1, 2] { _ = node.connect(NodeId(2), connection) }
  _ = node.disconnect(NodeId(2), 2)
  expect node.peer_count() == 1

  _ = node.disconnect(NodeId(3), each(-1, 0, 1))
  expect node.peer_count() == 2
}

test "a refused connection doesn't count, nor does the node itself" {
  var node = new_node()
  expect node.connect(NodeId(2), 0) fails :old_connection(0)
  _ = node.disconnect(node.id, 9)
  expect node.peer_count() == 0 and node.last_connection(node.id) == 9
}
