import ../links { NodeId, Released, TaskId }
import ./helpers {
  connected_nodes, deliver, down_notice, exit_notice, kill_stop, link_stop, linked_pair, new_node,
  request_notice, shutdown,
}

test "a kill stops its target whether or not it traps exits, and needs no link" {
  var node = new_node()
  sender = node.spawn()
  worker = node.spawn(each(true, false))
  node.register(worker, "db")
  (monitor, _) = node.monitor(sender, worker)

  effects = node.kill(sender, worker)
  expect effects.stops == [kill_stop(worker, sender)]
  expect effects.notices == [down_notice(monitor, :killed)]
  expect effects.released == [Released { name: "db", task: worker }]
  expect node.kill(sender, worker).is_empty() and node.exit(worker, :normal).is_empty()
}

test "a task can kill itself" {
  var node = new_node()
  worker = node.spawn(each(true, false))
  _ = node.monitor(worker, worker)
  effects = node.kill(worker, worker)
  expect effects.stops == [kill_stop(worker, worker)] and effects.notices.is_empty()
}

test "the reason killed is trapped through a link and in a request" {
  var node = new_node()
  sender = node.spawn()
  worker = node.spawn(traps_exits: true)
  near = node.spawn(traps_exits: true)
  far = node.spawn(traps_exits: true)
  helper = node.spawn()
  _ = node.link(worker, near)
  _ = node.link(worker, helper)
  _ = node.link(helper, far)

  effects = node.kill(sender, worker)
  expect effects.stops == [kill_stop(worker, sender), link_stop(helper, worker, :killed)]
  expect effects.notices == [exit_notice(near, worker, :killed), exit_notice(far, helper, :killed)]

  expect node.request_exit(sender, near, :killed).notices == [request_notice(near, sender, :killed)]
  expect node.is_running(near) and node.is_running(far)
}

test "so is a reported exit with that reason, even from another node" {
  var (left, supervisor, right, worker) = linked_pair(left_traps: true)
  effects = deliver(right.exit(worker, :killed), edit left)
  expect effects.notices == [exit_notice(supervisor, worker, :killed)] and effects.stops.is_empty()
}

test "a sender that's linked to its target is stopped in turn, and can do no more" {
  var node = new_node()
  sender = node.spawn()
  worker = node.spawn()
  other = node.spawn()
  _ = node.link(sender, worker)
  _ = node.monitor(sender, worker)

  effects = node.kill(sender, worker)
  expect effects.stops == [kill_stop(worker, sender), link_stop(sender, worker, :killed)]
  expect effects.notices.is_empty()

  expect node.request_exit(sender, other, shutdown) fails :not_running(sender)
  expect node.kill(sender, other) fails :not_running(sender)
  expect node.kill(other, worker).is_empty()
  expect node.kill(other, TaskId { ..worker, number: 9 }).is_empty()
  expect node.kill(other, TaskId { ..other, node: NodeId(2) }).is_empty()
}

test "a linked sender on another node is stopped in turn too" {
  var (left, sender, right, worker) = linked_pair(right_traps: true)

  effects = deliver(left.kill(sender, worker), edit right)
  expect effects.stops == [kill_stop(worker, sender)]
  expect deliver(effects, edit left).stops == [link_stop(sender, worker, :killed)]
}

test "a node can't send on behalf of another node's task" {
  var (left, right) = connected_nodes()
  stranger = right.spawn()
  target = each(left.spawn(), stranger)
  expect left.kill(stranger, target) fails :not_running(stranger)
  expect left.request_exit(stranger, target, shutdown) fails :not_running(stranger)
}

test "a whole shutdown can be in flight at once" {
  var (left, sender, right, worker) = linked_pair(right_traps: true)

  (monitor, watch) = left.monitor(sender, worker)
  request = left.request_exit(sender, worker, shutdown)
  unlink = left.unlink(sender, worker)
  kill = left.kill(sender, worker)

  expect deliver(watch, edit right).is_empty()
  asked = deliver(request, edit right)
  expect asked.notices == [request_notice(worker, sender, shutdown)] and asked.stops.is_empty()
  ack = deliver(unlink, edit right)
  killed = deliver(kill, edit right)
  expect killed.stops == [kill_stop(worker, sender)] and killed.notices.is_empty()

  expect deliver(ack, edit left).is_empty()
  expect deliver(killed, edit left).notices == [down_notice(monitor, :killed)]
  expect left.is_running(sender)
}

test "a request and a kill both count after their sender's own unlink" {
  var (left, sender, right, worker) = linked_pair(right_traps: true)
  unlink = left.unlink(sender, worker)
  request = left.request_exit(sender, worker, shutdown)
  kill = left.kill(sender, worker)

  _ = deliver(unlink, edit right)
  asked = deliver(request, edit right)
  expect asked.notices == [request_notice(worker, sender, shutdown)] and asked.stops.is_empty()
  killed = deliver(kill, edit right)
  expect killed.stops == [kill_stop(worker, sender)] and killed.signals.is_empty()
}

test "a kill gets past its target's unlink, outlives its sender, and counts once" {
  var (left, right) = connected_nodes()
  sender = left.spawn()
  worker = right.spawn(traps_exits: true)
  unlink = right.unlink(worker, sender)
  if each(true, false) { _ = deliver(deliver(unlink, edit left), edit right) }

  kill = left.kill(sender, worker)
  _ = left.exit(sender, :normal)
  expect deliver(kill, edit right).stops == [kill_stop(worker, sender)]
  expect deliver(kill, edit right).is_empty()
}

test "a kill that's lost with its connection is never carried out" {
  var (left, right) = connected_nodes()
  sender = left.spawn()
  worker = right.spawn()
  (monitor, watch) = left.monitor(sender, worker)
  kill = left.kill(sender, worker)

  expect left.disconnect(right.id, 1).notices == [down_notice(monitor, :no_connection)]
  expect right.disconnect(left.id, 1).is_empty()
  expect left.kill(sender, worker).is_empty()

  expect left.connect(right.id, 2).is_empty() and right.connect(left.id, 2).is_empty()
  expect deliver(watch, edit right).is_empty() and deliver(kill, edit right).is_empty()
  expect right.is_running(worker)
}

test "a kill still counts if only the sender's node has reported the connection lost" {
  var (left, right) = connected_nodes()
  sender = left.spawn()
  worker = right.spawn()
  kill = left.kill(sender, worker)
  _ = left.disconnect(right.id, 1)
  expect deliver(kill, edit right).stops == [kill_stop(worker, sender)]
}
