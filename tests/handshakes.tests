import ../links { NodeId }
import ./helpers {
  boom, connect, connect_to, connected_nodes, deliver, kill_stop, link_stop, lose_and_forget,
  new_node, shake_hands, usual_number,
}

test "two nodes can connect with or without a handshake" {
  var left = new_node(1), right = new_node(2)
  connection = if each(true, false) {
    shake_hands(edit left, edit right)
  } else {
    usual_number(left, right)
  }

  expect left.connect(right.id, connection).is_empty()
    and right.connect(left.id, connection).is_empty()

  a = left.spawn()
  b = right.spawn()
  expect deliver(left.kill(a, b), edit right).stops == [kill_stop(b, a)]
}

test "a handshake with a busy node succeeds" {
  var left = new_node(1), right = new_node(2)
  a = left.spawn()
  b = right.spawn()
  expect shake_hands(edit left, edit right) == 1
  expect left.connect(right.id, 1).is_empty()
  held = left.link(a, b)

  for id in 3..1_003 {
    client = NodeId(id)
    connect_to(edit right, client)
    lose_and_forget(edit right, client)
  }

  expect right.connect(left.id, 1).is_empty() and right.peer_count() == 1
  expect deliver(held, edit right).is_empty()
  expect left.is_linked(a, b) and right.is_linked(b, a)
  expect left.is_running(a) and right.is_running(b)
}

test "a handshake revives no lost connection, and leaves an open one alone" {
  var (left, right) = connected_nodes()
  a = left.spawn()
  b = right.spawn()
  stale = right.kill(b, a)
  lose_and_forget(edit left, right.id)
  lose_and_forget(edit right, left.id)

  expect shake_hands(edit left, edit right) == 2
  expect left.connect(right.id, 1) fails :old_connection(1)
  expect left.connect(right.id, 2).is_empty() and right.connect(left.id, 2).is_empty()
  expect deliver(stale, edit left).is_empty() and left.is_running(a)

  _ = deliver(left.link(a, b), edit right)
  expect left.begin_handshake(right.id) == 2 and left.peer_count() == 1
  expect left.is_connected(right.id) and left.is_linked(a, b) and right.is_linked(b, a)
  expect deliver(right.exit(b, boom), edit left).stops == [link_stop(a, b, boom)]
}

test "a peer counts once from the start of a handshake, until it's forgotten" {
  var node = new_node()
  for _ in 0..2 { expect node.begin_handshake(NodeId(2)) == 0 }
  expect node.peer_count() == 1 and not node.is_connected(NodeId(2))
  node.forget(NodeId(2))
  expect node.peer_count() == 0

  expect node.begin_handshake(node.id) fails :own_node
}

test "forgetting a peer undoes its handshake, and no other" {
  var node = new_node()
  expect node.begin_handshake(NodeId(2)) == 0 and node.begin_handshake(NodeId(4)) == 0
  node.forget(NodeId(2))
  _ = node.disconnect(NodeId(3), 5)
  node.forget(NodeId(3))

  expect node.connect(NodeId(2), 1) fails :old_connection(5)
  expect node.connect(NodeId(4), 1).is_empty() and node.peer_count() == 1
}
