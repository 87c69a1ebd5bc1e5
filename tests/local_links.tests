import ../links { Node, NodeId, Reason, TaskId }
import ./helpers { boom, exit_notice, link_failed, link_stop, new_node, stopped }

test "an abnormal exit spreads along links, whichever task made them" {
  var node = new_node()
  a = node.spawn()
  b = node.spawn()
  c = node.spawn()
  bystander = node.spawn()
  _ = node.link(a, b)
  _ = node.link(c, b)

  effects = node.exit(a, boom)
  expect effects.stops == [link_stop(b, a, boom), link_stop(c, b, boom)]
  expect effects.notices.is_empty()
  expect node.is_running(bystander) and not [a, b, c].any(task => node.is_running(task))
}

test "a normal exit removes its links, and stops nobody" {
  var node = new_node()
  a = node.spawn()
  b = node.spawn()
  _ = node.link(a, b)
  expect node.exit(a, :normal).is_empty()
  expect node.is_running(b) and not node.is_linked(b, a)
}

test "a task that traps exits is told once, and shields the tasks behind it" {
  reason: Reason<Text> = each(:normal, boom)
  var node = new_node()
  worker = node.spawn()
  supervisor = node.spawn(traps_exits: true)
  behind = node.spawn()
  _ = node.link(worker, supervisor)
  _ = node.link(supervisor, worker)
  _ = node.link(supervisor, behind)

  effects = node.exit(worker, reason)
  expect effects.stops.is_empty() and effects.notices == [exit_notice(supervisor, worker, reason)]
}

test "trapping can be turned on and off" {
  traps_exits = each(true, false)
  var node = new_node()
  a = node.spawn()
  b = node.spawn(not traps_exits)
  _ = node.link(a, b)
  node.set_traps_exits(b, traps_exits)
  _ = node.exit(a, boom)
  expect node.is_running(b) == traps_exits
}

test "each task in a ring is stopped once" {
  var node = new_node()
  ring = List.filled_by(4, _ => node.spawn())
  for at, task in ring { _ = node.link(task, ring[(at + 1) % 4]) }
  expect stopped(node.exit(ring[0], boom)) == [ring[1], ring[3], ring[2]]
}

test "one unlink removes a link, however often it was made" {
  var node = new_node()
  a = node.spawn()
  b = node.spawn(each(true, false))
  _ = node.link(a, b)
  _ = node.link(a, b)
  expect node.unlink(b, a).is_empty()
  expect node.exit(a, boom).is_empty()
}

test "a task isn't linked to itself" {
  var node = new_node()
  a = node.spawn()
  expect node.link(a, a).is_empty() and not node.is_linked(a, a)
}

test "a link to a task that's gone is reported, and stops nobody" {
  var node = new_node()
  gone = node.spawn()
  late = node.spawn(each(true, false))
  _ = node.exit(gone, each(:normal, boom))
  expect node.link(late, gone).notices == [link_failed(late, gone, :no_task)]
  expect node.is_running(late) and not node.is_linked(late, gone)
}

test "a task that a link has stopped can only report its exit, which does nothing" {
  var node = new_node()
  a = node.spawn()
  b = node.spawn()
  _ = node.link(a, b)
  _ = node.exit(a, boom)

  expect node.unlink(b, a) fails :not_running(b)
  expect node.link(b, a) fails :not_running(b)
  expect node.set_traps_exits(b, true) fails :not_running(b)
  expect node.exit(b, :failed("too late")).is_empty()
}

test "an exit is refused for a task that this node never spawned" {
  var node = new_node()
  a = node.spawn()
  stranger = each(TaskId { ..a, node: NodeId(2) }, TaskId { ..a, number: each(0, 2) })
  expect node.exit(stranger, boom) fails :not_spawned_here(stranger)
}

data Crash { code: Int, trace: List<Text> }

test "a reason can be a type of the user's own" {
  var node = Node<Crash>.new(NodeId(1))
  a = node.spawn()
  _ = node.link(a, node.spawn())
  crash = Crash { code: 7, trace: ["read", "main"] }
  expect node.exit(a, :failed(crash)).stops[0].reason == :failed(crash)
}

unique type Evidence { code: Int }

test "a reason that can't be copied can be shared" {
  var node = Node<Frozen<Evidence>>.new(NodeId(1))
  a = node.spawn()
  _ = node.link(a, node.spawn())
  effects = node.exit(a, :failed(Frozen.of(Evidence { code: 7 })))
  expect effects.stops[0].reason is :failed(evidence) and evidence.code == 7
}
