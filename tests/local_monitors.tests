import ../links { Reason }
import ./helpers { boom, down_notice, exit_notice, new_node, stopped }

test "a monitor fires once, whatever the reason, and stops nobody" {
  reason: Reason<Text> = each(:normal, boom)
  var node = new_node()
  watcher = node.spawn()
  target = node.spawn()
  (monitor, at_once) = node.monitor(watcher, target)
  expect at_once.is_empty() and node.is_pending(monitor)

  effects = node.exit(target, reason)
  expect effects.notices == [down_notice(monitor, reason)] and effects.stops.is_empty()
  expect not node.is_pending(monitor) and node.exit(target, reason).is_empty()
}

test "a monitor of a task that's gone fires at once" {
  var node = new_node()
  watcher = node.spawn()
  target = node.spawn()
  _ = node.exit(target, boom)
  (monitor, effects) = node.monitor(watcher, target)
  expect effects.notices == [down_notice(monitor, :no_task)] and not node.is_pending(monitor)
}

test "a monitor fires when a link stops its target" {
  var node = new_node()
  watcher = node.spawn()
  target = node.spawn()
  crasher = node.spawn()
  _ = node.link(target, crasher)
  (monitor, _) = node.monitor(watcher, target)
  expect node.exit(crasher, boom).notices == [down_notice(monitor, boom)]
}

test "two monitors of one target are independent" {
  var node = new_node()
  watcher = node.spawn()
  target = node.spawn()
  (first, _) = node.monitor(watcher, target)
  (second, _) = node.monitor(watcher, target)
  expect node.demonitor(first).is_empty()
  expect node.demonitor(first).is_empty()
  expect node.exit(target, boom).notices == [down_notice(second, boom)]
}

test "a monitor goes one way, and is removed when its watcher ends" {
  var node = new_node()
  watcher = node.spawn()
  target = node.spawn()
  (monitor, _) = node.monitor(watcher, each(target, watcher))
  expect node.exit(watcher, boom).is_empty() and not node.is_pending(monitor)
  expect node.exit(target, boom).is_empty()
  expect node.monitor(watcher, target) fails :not_running(watcher)
  expect node.demonitor(monitor) fails :not_running(watcher)
}

test "a watcher that the same exit stops, however indirectly, gets no notice" {
  var node = new_node()
  target = node.spawn()
  between = node.spawn()
  watcher = node.spawn()
  _ = node.link(target, between)
  _ = node.link(between, watcher)
  _ = node.monitor(watcher, target)

  effects = node.exit(target, boom)
  expect stopped(effects) == [between, watcher] and effects.notices.is_empty()
}

test "a task with both a link and a monitor hears of the link first" {
  var node = new_node()
  watcher = node.spawn(traps_exits: true)
  target = node.spawn()
  (monitor, _) = node.monitor(watcher, target)
  _ = node.link(watcher, target)
  expect node.exit(target, boom).notices
    == [exit_notice(watcher, target, boom), down_notice(monitor, boom)]
}
