import ../links { Reason }
import ./helpers {
  boom, connect, connected_nodes, deliver, down_notice, exit_notice, link_failed, link_stop,
  linked_pair, new_node, stopped,
}

test "an abnormal exit crosses a connection, and spreads on the other side" {
  var (left, a, right, b) = linked_pair()
  c = right.spawn()
  _ = right.link(b, c)
  expect deliver(left.exit(a, boom), edit right).stops
    == [link_stop(b, a, boom), link_stop(c, b, boom)]
}

test "a normal exit crosses a connection, and only removes the link" {
  var (left, a, right, b) = linked_pair()
  expect deliver(right.exit(b, :normal), edit left).is_empty()
  expect left.is_running(a) and not left.is_linked(a, b)
}

test "a remote exit can be trapped" {
  reason: Reason<Text> = each(:normal, boom)
  var (left, a, right, b) = linked_pair(left_traps: true)
  effects = deliver(right.exit(b, reason), edit left)
  expect effects.notices == [exit_notice(a, b, reason)] and effects.stops.is_empty()
}

test "a task with both a link and a monitor to a remote task hears of the link first" {
  var (left, a, right, b) = linked_pair(left_traps: true)
  (monitor, request) = left.monitor(a, b)
  _ = deliver(request, edit right)

  notices = if each(true, false) {
    right.exit(b, boom).signals.flat_map(signal => left.receive(signal).notices)
  } else {
    left.disconnect(right.id, 1).notices
  }

  expect notices.map(notice => notice.kind) == [:exit, :down(monitor)]
}

test "a monitor can fire before a link is known to have failed" {
  var (left, right) = connected_nodes()
  a = left.spawn(traps_exits: true)
  b = right.spawn()
  (monitor, watch) = left.monitor(a, b)
  _ = deliver(watch, edit right)
  request = left.link(a, b)

  expect deliver(right.exit(b, boom), edit left).notices == [down_notice(monitor, boom)]
  expect deliver(deliver(request, edit right), edit left).notices == [link_failed(a, b, :no_task)]
}

test "a link that crosses its target's exit is reported, and stops nobody" {
  var (left, right) = connected_nodes()
  a = left.spawn()
  b = right.spawn()
  request = left.link(a, b)
  _ = right.exit(b, each(:normal, boom))
  expect deliver(deliver(request, edit right), edit left).notices == [link_failed(a, b, :no_task)]
  expect left.is_running(a) and not left.is_linked(a, b)
}

test "a link to a task that's gone stops the caller if the connection is lost before the answer" {
  var (left, right) = connected_nodes()
  a = left.spawn()
  b = right.spawn()
  _ = right.exit(b, each(:normal, boom))
  _ = deliver(left.link(a, b), edit right)
  expect left.disconnect(right.id, 1).stops == [link_stop(a, b, :no_connection)]
}

test "a link that crosses an unlink is removed with no notice, even if its target is gone" {
  var (left, right) = connected_nodes()
  a = left.spawn(traps_exits: true)
  b = right.spawn()
  unlink = right.unlink(b, a)
  _ = right.exit(b, boom)

  expect deliver(left.link(a, b), edit right).is_empty()
  expect deliver(unlink, edit left).notices.is_empty()
  expect left.is_running(a) and not left.is_linked(a, b)
}

test "a link fails if there's no connection" {
  var left = new_node(1), right = new_node(2)
  a = left.spawn()
  b = right.spawn()
  expect left.link(a, b).notices == [link_failed(a, b, :no_connection)]
  expect left.is_running(a) and left.unlink(a, b).is_empty()
}

test "a lost connection is an abnormal exit, which spreads to other nodes" {
  var (left, a, right, b) = linked_pair()
  var third = new_node(3)
  connect(edit left, edit third)
  c = third.spawn(traps_exits: true)
  _ = deliver(left.link(a, c), edit third)

  lost = left.disconnect(right.id, 1)
  expect lost.stops == [link_stop(a, b, :no_connection)]
  expect deliver(lost, edit third).notices == [exit_notice(c, a, :no_connection)]
  expect stopped(right.disconnect(left.id, 1)) == [b]
}

test "an exit in flight doesn't reach a task that has unlinked" {
  var (left, a, right, b) = linked_pair(each(true, false))
  exit = right.exit(b, boom)
  unlink = left.unlink(a, b)
  expect deliver(exit, edit left).is_empty()
  expect deliver(deliver(unlink, edit right), edit left).is_empty()
  expect left.disconnect(right.id, 1).is_empty() and left.is_running(a)
}

test "an exit in flight doesn't use a new link in place of the one that was removed" {
  var (left, a, right, b) = linked_pair()
  exit = right.exit(b, boom)
  ack = deliver(left.unlink(a, b), edit right)
  refusal = deliver(left.link(a, b), edit right)

  expect deliver(exit, edit left).is_empty() and deliver(ack, edit left).is_empty()
  expect deliver(refusal, edit left).notices == [link_failed(a, b, :no_task)]
}

test "an unlink also cancels a link that hasn't arrived yet" {
  var (left, right) = connected_nodes()
  parent = left.spawn()
  child = right.spawn()
  request = right.link(child, parent)
  exit = right.exit(child, boom)

  _ = left.unlink(parent, child)
  expect deliver(request, edit left).is_empty() and deliver(exit, edit left).is_empty()
}

test "an unlink can't cancel a link that's asked for on a connection not yet reported here" {
  var (left, right) = if each(true, false) { connected_nodes() } else { (new_node(1), new_node(2)) }
  a = left.spawn()
  b = right.spawn()
  _ = right.connect(left.id, 2)
  request = right.link(b, a)
  expect deliver(request, edit left) fails :too_early

  _ = left.unlink(a, b)
  _ = left.connect(right.id, 2)
  expect deliver(request, edit left).is_empty()
  expect stopped(deliver(right.exit(b, boom), edit left)) == [a]
}

test "an earlier unlink's acknowledgment doesn't finish a later one" {
  var (left, a, right, b) = linked_pair()
  first_ack = deliver(left.unlink(a, b), edit right)
  request = right.link(b, a)
  _ = left.unlink(a, b)

  _ = deliver(first_ack, edit left)
  _ = deliver(request, edit left)
  expect not left.is_linked(a, b)
}

test "either task can link again after an unlink" {
  var (left, a, right, b) = linked_pair()
  _ = deliver(deliver(left.unlink(a, b), edit right), edit left)
  expect not left.is_linked(a, b) and not right.is_linked(b, a)

  _ = if each(true, false) {
    deliver(left.link(a, b), edit right)
  } else {
    deliver(right.link(b, a), edit left)
  }

  expect stopped(deliver(right.exit(b, boom), edit left)) == [a]
}
