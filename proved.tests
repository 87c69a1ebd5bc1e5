// A law that's proved could still be about runs in which nothing happens. These show that it isn't.

import ./tests/helpers { boom, connected_nodes, new_node, stopped }

test "a watched task's exit is counted as one firing" {
  var node = new_node()
  watcher = node.spawn()
  target = node.spawn()
  expect watch(edit node, watcher, target, [:exit(target, boom), :exit(target, boom)]).1 == 1
}

test "a kill reaches a task that traps exits, from its own node or another" {
  var (left, right) = connected_nodes()
  near = left.spawn()
  target = left.spawn(traps_exits: true)
  _ = left.monitor(near, target)
  signal = right.kill(right.spawn(), target).signals[0]
  effects = call_once(edit left, each(:kill(near, target), :receive(signal)))
  expect stopped(effects) == [target] and effects.notices.size == 1
}

test "a task that's asked to end and then killed is counted as stopped once" {
  var node = new_node()
  sender = node.spawn()
  target = node.spawn(each(true, false))
  calls: List<Call> = [:request_exit(sender, target, boom), :kill(sender, target)]
  expect count_stops(edit node, target, calls) == 1
}

test "a task outlives the crash of one that it has unlinked from" {
  var node = new_node()
  a = node.spawn()
  b = node.spawn()
  _ = node.link(a, b)
  expect unlink_for_good(edit node, a, b, [:exit(b, boom)]).size == 1
  expect node.is_running(a) and not node.is_running(b)
}

test "the wait for an unlink lasts through a new link, an old exit and another acknowledgment" {
  var (left, right) = connected_nodes()
  a = left.spawn()
  b = right.spawn()
  bodies: List<Body<Text>> = [:unlink_ack(0), :exit(boom), :unlink_ack(1), :exit(boom)]
  var calls: List<Call> = [:link(a, b)]
  for at, body in bodies {
    calls.push(:receive(Signal { from: b, to: a, connection: 1, sequence: at + 1, body }))
  }

  expect unlink_and_wait(edit left, a, b, calls).size == 3
  expect left.is_running(a) and left.is_linked(a, b)
}

test "a monitor has fired once when its target's node is lost, forgotten and met again" {
  var (left, right) = connected_nodes()
  watcher = left.spawn()
  calls: List<Call> = [:disconnect(right.id, 1), :forget(right.id), :connect(right.id, 2)]
  count = each(2, 3)
  expect watch(edit left, watcher, right.spawn(), calls[..count]).1 == 1
  expect left.peer_count() == count - 2
}

test "a handshake is finished after another peer has come and been forgotten" {
  var node = new_node()
  calls: List<Call> = [:connect(NodeId(3), 9), :disconnect(NodeId(3), 9), :forget(NodeId(3))]
  finish_handshake(edit node, NodeId(2), calls, 1)
  expect node.is_connected(NodeId(2)) and node.last_connection(NodeId(4)) == 9
}

test "a new peer is served after one that was forgotten, and one whose number is too high" {
  calls: List<Call> = [
    :disconnect(NodeId(2), 1 << 62),
    :forget(NodeId(2)),
    :disconnect(NodeId(3), Int.max_value()),
    :forget(NodeId(3)),
  ]

  node = serve_newcomer(NodeId(1), calls, NodeId(4))
  expect node.peer_count() == 1 and node.last_connection(NodeId(5)) == (1 << 62) + 1
}

test "two nodes pass on an exit, and fall quiet only when all has arrived" {
  var left = new_node(1), right = new_node(2)
  a = left.spawn()
  b = right.spawn()
  events: List<(Bool, Event)> = [
    (true, :call(:link(a, b))),
    (false, :deliver),
    (false, :call(:exit(b, boom))),
    (true, :deliver),
  ]

  count = each(3, 4)
  expect run_two_nodes(edit left, edit right, 1, events[..count]) == (count == 4)
  expect left.is_running(a) == (count == 3)
}
