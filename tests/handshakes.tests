import ../links { Node, NodeId }
import ./helpers { deliver, lose_and_forget, new_node }

// Returns the usual number, which neither node has reported yet.
fn shake_hands(left: Node<Text>, right: Node<Text>) -> Int {
  max(left.last_connection(right.id), right.last_connection(left.id)) + 1
}

test "a handshake with a busy node succeeds" {
  var left = new_node(1), right = new_node(2)
  a = left.spawn()
  b = right.spawn()
  expect shake_hands(left, right) == 1
  expect left.connect(right.id, 1).is_empty()
  held = left.link(a, b)

  for id in 3..1_003 {
    client = NodeId(id)
    _ = right.connect(client, right.last_connection(client) + 1)
    lose_and_forget(edit right, client)
  }

  expect right.connect(left.id, 1).is_empty() and right.peer_count() == 1
  expect deliver(held, edit right).is_empty()
  expect left.is_linked(a, b) and right.is_linked(b, a)
  expect left.is_running(a) and right.is_running(b)
}
