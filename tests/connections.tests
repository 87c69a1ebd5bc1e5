import ../links { NodeId, Released, TaskId }
import ./helpers {
  connected_nodes, deliver, down_notice, exit_notice, link_stop, lose_and_forget, new_node,
}

test "a connection needs a new number, and another node" {
  var (left, right) = connected_nodes()
  _ = left.disconnect(right.id, 1)
  expect left.connect(right.id, each(1, 0, -1)) fails :old_connection(1)
  expect left.connect(left.id, 9) fails :own_node

  task = left.spawn()
  _ = left.monitor(left.spawn(), task)
  expect left.disconnect(left.id, 9).is_empty() and left.is_running(task)
}

test "a new connection counts as the loss of the open one" {
  var (left, right) = connected_nodes()
  a = left.spawn()
  supervisor = left.spawn(traps_exits: true)
  b = right.spawn()
  _ = left.link(a, supervisor)
  for task in [a, supervisor] { _ = deliver(left.link(task, b), edit right) }
  left.register(a, "db")
  (monitor, request) = left.monitor(supervisor, b)
  _ = deliver(request, edit right)

  effects = left.connect(right.id, 2)
  expect effects.stops == [link_stop(a, b, :no_connection)]
  expect effects.released == [Released { name: "db", task: a }]
  expect effects.notices == [
    exit_notice(supervisor, b, :no_connection),
    down_notice(monitor, :no_connection),
    exit_notice(supervisor, a, :no_connection),
  ]

  expect effects.signals.is_empty() and left.is_running(supervisor)
}

test "losing a connection loses the earlier ones, and leaves a later one open" {
  var node = new_node()
  remote = TaskId { node: NodeId(2), number: 1 }
  _ = node.connect(remote.node, 5)
  (monitor, _) = node.monitor(node.spawn(), remote)
  expect node.disconnect(remote.node, 4).is_empty() and node.is_connected(remote.node)

  expect node.disconnect(remote.node, each(5, 6)).notices == [down_notice(monitor, :no_connection)]
  expect not node.is_connected(remote.node)
  expect node.disconnect(remote.node, 6).is_empty() and node.last_connection(remote.node) == 6
}

test "a late report of a lost connection leaves its successor alone" {
  var (left, right) = connected_nodes()
  _ = left.connect(right.id, 2)
  (monitor, _) = left.monitor(left.spawn(), right.spawn())
  expect left.disconnect(right.id, 1).is_empty() and left.is_pending(monitor)
}

test "a loss that's reported for the node's own id has a number, and raises the limit" {
  var node = new_node()
  _ = node.disconnect(node.id, 9)
  _ = node.connect(NodeId(2), (1 << 62) + 2_000)
  lose_and_forget(edit node, NodeId(2))
  expect node.last_connection(node.id) == 9 and node.peer_count() == 0
}

test "a signal that comes too early is refused, and can be given again later" {
  var (left, right) = connected_nodes()
  _ = left.connect(right.id, 2)
  (monitor, request) = left.monitor(left.spawn(), right.spawn())
  removal = left.demonitor(monitor)

  expect deliver(request, edit left) fails :wrong_node(right.id)
  expect deliver(request, edit right) fails :too_early
  _ = right.connect(left.id, 2)
  expect deliver(removal, edit right) fails :too_early
  _ = deliver(request, edit right)
  expect right.is_pending(monitor)
  _ = deliver(removal, edit right)
  expect not right.is_pending(monitor)
}
