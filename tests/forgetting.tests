import ../links { NodeId, Released, Signal, TaskId }
import ./helpers {
  boom, connect, connect_to, connected_nodes, deliver, down_notice, exit_notice, kill_stop,
  link_failed, link_stop, linked_pair, lose_and_forget, new_node, shake_hands,
}

test "a peer counts once, from when a connection to it is reported made or lost" {
  var node = new_node()
  expect node.peer_count() == 0
  for connection in [1, 2] { _ = node.connect(NodeId(2), connection) }
  _ = node.disconnect(NodeId(2), 2)
  expect node.peer_count() == 1

  _ = node.disconnect(NodeId(3), each(-1, 0, 1))
  expect node.peer_count() == 2
}

test "a refused connection doesn't count, nor does the node itself" {
  var node = new_node()
  expect node.connect(NodeId(2), 0) fails :old_connection(0)
  number = each(9, Int.max_value())
  _ = node.disconnect(node.id, number)
  expect node.peer_count() == 0 and node.last_connection(node.id) == number

  node.forget(node.id)
  expect node.last_connection(node.id) == number and node.last_connection(NodeId(2)) == 0
}

test "a peer is remembered until it's forgotten, and forgetting any other does nothing" {
  var node = new_node(1), second = new_node(2), third = new_node(3)
  expect node.peer_count() == 0
  connect(edit node, edit second)
  connect(edit node, edit third)
  expect node.peer_count() == 2
  _ = node.disconnect(second.id, 1)
  expect node.peer_count() == 2
  node.forget(second.id)
  expect node.peer_count() == 1

  for id in [2, 9, 1] { node.forget(NodeId(id)) }
  expect node.peer_count() == 1
}

test "a connected peer can't be forgotten" {
  var (left, a, right, b) = linked_pair()

  expect left.forget(right.id) fails :still_connected(right.id)
  expect left.peer_count() == 1
  expect deliver(right.exit(b, boom), edit left).stops == [link_stop(a, b, boom)]
}

test "a forgotten peer's tasks are unreachable" {
  var (left, right) = connected_nodes()
  a = left.spawn(traps_exits: true)
  b = right.spawn()
  _ = left.link(a, b)
  (first, _) = left.monitor(a, b)
  expect left.disconnect(right.id, 1).notices
    == [exit_notice(a, b, :no_connection), down_notice(first, :no_connection)]
  left.forget(right.id)

  linked = left.link(a, b)
  expect linked.notices == [link_failed(a, b, :no_connection)] and linked.signals.is_empty()
  (second, watched) = left.monitor(a, b)
  expect watched.notices == [down_notice(second, :no_connection)] and watched.signals.is_empty()
  expect left.kill(a, b).is_empty() and left.peer_count() == 0
}

test "forgetting a peer leaves names, links, monitors and other peers' signals alone" {
  var node = new_node(1), second = new_node(2), third = new_node(3)

  // The forgotten peer's number may be above that of the connection that stays open.
  for _ in 0..each(1, 3) { connect(edit node, edit second) }
  connect(edit node, edit third)
  a = node.spawn()
  c = third.spawn()
  node.register(a, "db")
  _ = deliver(node.link(a, c), edit third)
  (monitor, request) = node.monitor(a, c)
  _ = deliver(request, edit third)
  [exit, down] = third.exit(c, boom).signals else panic("expected an exit and a down")

  lose_and_forget(edit node, second.id)
  expect node.find("db") == a and node.is_linked(a, c) and node.is_pending(monitor)

  effects = node.receive(exit)
  expect effects.stops == [link_stop(a, c, boom)]
  expect effects.released == [Released { name: "db", task: a }]
  expect node.receive(down).is_empty()
}

test "a forgotten peer can come back, whether or not it has forgotten this node" {
  var (left, right) = connected_nodes()
  lose_and_forget(edit left, right.id)
  _ = right.disconnect(left.id, 1)
  if each(false, true) { right.forget(left.id) }
  connect(edit left, edit right)
  expect left.peer_count() == 1

  a = left.spawn()
  b = right.spawn()
  (monitor, request) = left.monitor(a, b)
  _ = deliver(request, edit right)
  killed = deliver(left.kill(a, b), edit right)
  expect killed.stops == [kill_stop(b, a)]
  expect deliver(killed, edit left).notices == [down_notice(monitor, :killed)]
  expect not left.is_pending(monitor)
}

test "a kill from a lost connection does nothing, even after both nodes forget and reconnect" {
  var (left, right) = connected_nodes()
  a = left.spawn()
  b = right.spawn()
  stale = right.kill(b, a)
  lose_and_forget(edit left, right.id)
  lose_and_forget(edit right, left.id)
  expect deliver(stale, edit left).is_empty() and left.peer_count() == 0
  expect left.connect(right.id, 1) fails :old_connection(1)

  connect(edit left, edit right)
  expect deliver(stale, edit left).is_empty() and left.is_running(a)

  // Nor has it taken the place of the new connection's first signal.
  expect deliver(right.kill(b, a), edit left).stops == [kill_stop(a, b)]
}

test "a peer that isn't remembered has to connect above every forgotten one" {
  var node = new_node()
  for (id, connection) in [(2, 7), (3, 4), (4, 2)] { _ = node.disconnect(NodeId(id), connection) }
  for id in [2, 3] { node.forget(NodeId(id)) }

  peer = NodeId(each(2, 3, 9))
  expect node.last_connection(peer) == 7 and node.last_connection(NodeId(4)) == 2
  expect node.connect(peer, 7) fails :old_connection(7)
  expect node.connect(peer, 8).is_empty() and node.connect(NodeId(4), 3).is_empty()
}

test "a peer that was never met has lost every connection up to a forgotten one's" {
  var node = new_node()
  a = node.spawn()
  _ = node.disconnect(NodeId(9), 5)
  node.forget(NodeId(9))

  b = TaskId { node: NodeId(2), number: 1 }
  c = TaskId { node: NodeId(3), number: 1 }
  late = Signal<Text> { from: b, to: a, connection: 5, sequence: 1, body: :kill }
  early = Signal<Text> { from: c, to: a, connection: 6, sequence: 1, body: :kill }
  expect node.receive(late).is_empty() and node.is_running(a)
  expect node.receive(early) fails :too_early
  expect node.peer_count() == 0

  _ = node.connect(c.node, 6)
  expect node.receive(early).stops == [kill_stop(a, c)]
}

test "a late report of a loss makes a forgotten peer count again, and revives no connection" {
  var node = new_node()
  _ = node.connect(NodeId(2), 5)
  lose_and_forget(edit node, NodeId(2))
  expect node.disconnect(NodeId(2), each(4, 5)).is_empty()
  expect node.peer_count() == 1 and node.last_connection(NodeId(2)) == 5
}

test "a peer with the largest number doesn't shut out new ones" {
  var left = new_node(1), right = new_node(2), third = new_node(3)
  _ = left.connect(right.id, Int.max_value())
  _ = right.connect(left.id, Int.max_value())
  a = left.spawn()
  stale = right.kill(right.spawn(), a)
  _ = left.disconnect(right.id, Int.max_value())
  expect left.forget(right.id) fails :number_too_high(right.id)
  expect deliver(stale, edit left).is_empty() and left.is_running(a)

  expect left.last_connection(third.id) < Int.max_value()
  connect(edit left, edit third)
  lose_and_forget(edit left, third.id)
}

// This is the limit once a node has heard of one connection.
const highest_at_first = (1 << 62) + 1_000

test "a peer over the limit is remembered until other connections have raised it" {
  var node = new_node()
  peer = NodeId(2)
  _ = node.connect(peer, highest_at_first + 1)
  expect node.forget(peer) fails :still_connected(peer)
  for _ in 0..2 { _ = node.disconnect(peer, highest_at_first + 1) }
  expect node.forget(peer) fails :number_too_high(peer)
  expect node.peer_count() == 1 and node.last_connection(NodeId(3)) == 0

  _ = if each(true, false) { node.connect(NodeId(3), 1) } else { node.disconnect(NodeId(3), 1) }
  node.forget(peer)
  expect node.peer_count() == 1
}

test "a high number passes to a new peer, which keeps one record until its limit catches up" {
  var node = new_node(1), third = new_node(3)
  _ = node.disconnect(NodeId(2), highest_at_first)
  node.forget(NodeId(2))
  connection = shake_hands(edit node, edit third)
  expect connection == (1 << 62) + 1_001
  _ = node.connect(third.id, connection)
  _ = third.connect(node.id, connection)
  _ = node.disconnect(third.id, connection)
  _ = third.disconnect(node.id, connection)

  node.forget(third.id)
  expect third.forget(node.id) fails :number_too_high(node.id)
  third.begin_handshake(NodeId(4))
  expect third.forget(node.id) fails :number_too_high(node.id)

  _ = third.connect(NodeId(4), 1)
  third.forget(node.id)
  expect third.peer_count() == 1
}

test "a million peers come and are forgotten after one with a high number" {
  var node = new_node()
  _ = node.connect(NodeId(2), each(1_800_000_000_000_000_000, highest_at_first))
  lose_and_forget(edit node, NodeId(2))
  for id in 3..1_000_003 {
    node.begin_handshake(NodeId(id))
    connect_to(edit node, NodeId(id))
    lose_and_forget(edit node, NodeId(id))
  }

  expect node.peer_count() == 0
}

test "after one at the limit, a peer can be forgotten however often it has come back" {
  var node = new_node()
  _ = node.disconnect(NodeId(2), highest_at_first)
  node.forget(NodeId(2))

  // Only the peer reported the numbers that are skipped.
  skipped = each(0, 999)
  for _ in 0..5_000 {
    _ = node.connect(NodeId(3), node.last_connection(NodeId(3)) + skipped + 1)
  }

  lose_and_forget(edit node, NodeId(3))
  expect node.peer_count() == 0
}
