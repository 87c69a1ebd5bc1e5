import ../links { NodeId, Reason, Released, TaskId }
import ./helpers {
  connected_nodes, deliver, down_notice, exit_notice, link_stop, linked_pair, new_node,
  request_notice, request_stop, shutdown,
}

test "a request stops its target, whose links, monitors and names then go" {
  var node = new_node()
  sender = node.spawn()
  worker = node.spawn()
  helper = node.spawn()
  node.register(worker, "db")
  _ = node.link(worker, helper)
  (monitor, _) = node.monitor(node.spawn(), worker)

  effects = node.request_exit(sender, worker, shutdown)
  expect effects.stops
    == [request_stop(worker, sender, shutdown), link_stop(helper, worker, shutdown)]
  expect effects.released == [Released { name: "db", task: worker }]
  expect effects.notices == [down_notice(monitor, shutdown)] and node.is_running(sender)
}

test "a task that traps exits is told of each request, and runs on" {
  var node = new_node()
  sender = node.spawn()
  worker = node.spawn(traps_exits: true)
  for reason in [shutdown, shutdown, :normal] {
    effects = node.request_exit(sender, worker, reason)
    expect effects.notices == [request_notice(worker, sender, reason)] and effects.stops.is_empty()
  }

  expect node.is_running(worker) and not node.is_linked(sender, worker)
}

test "a normal request does nothing to a task that doesn't trap exits, even its own" {
  var node = new_node()
  sender = node.spawn()
  worker = node.spawn(traps_exits: true)
  _ = node.link(sender, worker)
  node.set_traps_exits(worker, false)
  expect node.request_exit(each(sender, worker), worker, :normal).is_empty()
  expect node.is_running(worker) and node.is_linked(sender, worker)
}

test "a task can ask itself to end, with any abnormal reason" {
  reason: Reason<Text> = each(shutdown, :no_task, :no_connection, :killed)
  var node = new_node()
  plain = node.spawn()
  trapping = node.spawn(traps_exits: true)
  expect node.request_exit(plain, plain, reason).stops == [request_stop(plain, plain, reason)]
  expect node.request_exit(plain, trapping, reason) fails :not_running(plain)
  expect node.request_exit(trapping, trapping, reason).notices
    == [request_notice(trapping, trapping, reason)]
}

test "a request to a task that's gone, never existed or is unreachable does nothing" {
  var node = new_node()
  sender = node.spawn(each(true, false))
  gone = node.spawn(each(true, false))
  _ = node.exit(gone, :normal)
  target = each(gone, TaskId { ..gone, number: 9 }, TaskId { ..sender, node: NodeId(2) })
  expect node.request_exit(sender, target, shutdown).is_empty()
}

test "a request to another node's task that's gone isn't answered" {
  var (left, right) = connected_nodes()
  worker = right.spawn()
  request = left.request_exit(left.spawn(), worker, shutdown)
  _ = right.exit(worker, :normal)
  expect deliver(request, edit right).is_empty()
}

test "a sender on another node hears through its link that the target has ended" {
  var (left, sender, right, worker) = linked_pair(left_traps: true)

  effects = deliver(left.request_exit(sender, worker, shutdown), edit right)
  expect effects.stops == [request_stop(worker, sender, shutdown)]
  expect deliver(effects, edit left).notices == [exit_notice(sender, worker, shutdown)]
}

test "an unlink that's on its way is no shield against a request" {
  var (left, sender, right, worker) = linked_pair()
  unlink = right.unlink(worker, sender)

  effects = deliver(left.request_exit(sender, worker, shutdown), edit right)
  expect effects.stops == [request_stop(worker, sender, shutdown)] and effects.signals.is_empty()

  ack = deliver(unlink, edit left)
  expect ack.stops.is_empty() and ack.notices.is_empty() and left.is_running(sender)
  expect deliver(ack, edit right).is_empty()
}

test "requests outlive their sender, and each is judged once, as it arrives" {
  var (left, right) = connected_nodes()
  sender = left.spawn()
  worker = right.spawn(traps_exits: true)
  first = left.request_exit(sender, worker, :failed("first"))
  second = left.request_exit(sender, worker, :failed("second"))
  expect left.exit(sender, :normal).is_empty()

  expect deliver(second, edit right) fails :too_early
  expect deliver(first, edit right).notices == [request_notice(worker, sender, :failed("first"))]
  expect deliver(first, edit right).is_empty()
  right.set_traps_exits(worker, false)
  expect deliver(second, edit right).stops == [request_stop(worker, sender, :failed("second"))]
}
