import ../links { Reason }
import ./helpers { boom, connected_nodes, deliver, down_notice, new_node }

test "a monitor fires once across a connection" {
  reason: Reason<Text> = each(:normal, boom)
  var (left, right) = connected_nodes()
  watcher = left.spawn()
  target = right.spawn()
  (monitor, request) = left.monitor(watcher, target)
  expect deliver(request, edit right).is_empty()

  down = right.exit(target, reason)
  expect down.notices.is_empty()
  expect deliver(down, edit left).notices == [down_notice(monitor, reason)]
  expect deliver(down, edit left).is_empty() and left.disconnect(right.id, 1).is_empty()
}

test "a monitor fires if its target ends before the request arrives" {
  var (left, right) = connected_nodes()
  target = right.spawn()
  (monitor, request) = left.monitor(left.spawn(), target)
  expect right.exit(target, boom).is_empty()
  expect deliver(deliver(request, edit right), edit left).notices
    == [down_notice(monitor, :no_task)]
}

test "a monitor that's removed while its signal is in flight doesn't fire" {
  var (left, right) = connected_nodes()
  target = right.spawn()
  (monitor, request) = left.monitor(left.spawn(), target)
  _ = deliver(request, edit right)

  down = right.exit(target, boom)
  removal = left.demonitor(monitor)
  expect deliver(down, edit left).is_empty() and deliver(removal, edit right).is_empty()
}

test "the target's node forgets a monitor that's removed, or whose watcher ends" {
  var (left, right) = connected_nodes()
  watcher = left.spawn()
  target = right.spawn()
  (monitor, request) = left.monitor(watcher, target)
  _ = deliver(request, edit right)

  removal = if each(true, false) { left.demonitor(monitor) } else { left.exit(watcher, boom) }
  _ = deliver(removal, edit right)
  expect right.exit(target, boom).is_empty()
}

test "a monitor fires at once if there's no connection" {
  var left = new_node(1), right = new_node(2)
  (monitor, effects) = left.monitor(left.spawn(), right.spawn())
  expect effects.notices == [down_notice(monitor, :no_connection)] and effects.signals.is_empty()
}

test "a lost connection fires a monitor, and its own signal then does nothing" {
  var (left, right) = connected_nodes()
  target = right.spawn()
  (monitor, request) = left.monitor(left.spawn(), target)
  _ = deliver(request, edit right)
  down = right.exit(target, boom)

  lost = if each(true, false) { left.disconnect(right.id, 1) } else { left.connect(right.id, 2) }
  expect lost.notices == [down_notice(monitor, :no_connection)] and lost.signals.is_empty()
  expect deliver(down, edit left).is_empty()
}
