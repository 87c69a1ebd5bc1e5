// Runs the shapes that would overflow a stack or take quadratic time, each with many tasks.

import links { Effects, Node, NodeId, Reason, TaskId }

const task_count = 500_000
const peer_count = 1_000_000
const boom: Reason<Text> = :failed("boom")

fn check(holds: Bool, what: Str) {
  if not holds { panic("expected {what}") }
}

// Returns a node and its tasks, each of which is linked to the next.
fn linked_chain() -> (Node<Text>, List<TaskId>) {
  var node = Node<Text>.new(NodeId(1))
  chain = List.filled_by(task_count, _ => node.spawn())
  for at in 1..chain.size { _ = node.link(chain[at - 1], chain[at]) }
  (node, chain)
}

// Returns nodes 1 and 2, with connection 1 between them.
fn connected_nodes() -> (Node<Text>, Node<Text>) {
  var left = Node<Text>.new(NodeId(1)), right = Node<Text>.new(NodeId(2))
  _ = left.connect(right.id, 1)
  _ = right.connect(left.id, 1)
  (left, right)
}

fn deliver(sent: Effects<Text>, edit node: Node<Text>) {
  for signal in sent.signals { check(node.receive(signal).is_empty(), "no answer") }
}

fn long_chain() {
  var (node, chain) = linked_chain()
  check(node.exit(chain[0], boom).stops.size == task_count - 1, "the whole chain to stop")
}

fn busy_supervisor() {
  var node = Node<Text>.new(NodeId(1))
  supervisor = node.spawn(traps_exits: true)
  workers = List.filled_by(task_count, _ => node.spawn())
  for at, worker in workers {
    _ = node.link(supervisor, worker)
    _ = node.monitor(supervisor, worker)
    node.register(worker, "worker {at}")
  }

  for worker in workers {
    effects = node.exit(worker, boom)
    check(effects.notices.size == 2 and effects.released.size == 1, "two notices and a name")
  }
}

fn lost_connections() {
  var (left, right) = connected_nodes()
  server = left.spawn(traps_exits: true)
  for _ in 0..task_count { deliver(right.link(right.spawn(), server), edit left) }

  // Another peer's troubles mustn't cost a visit to each of those links.
  for connection in 1..=task_count {
    check(left.connect(NodeId(3), connection).is_empty(), "an idle peer to affect nobody")
  }

  check(left.disconnect(right.id, 1).notices.size == task_count, "a notice for each client")
  check(right.disconnect(left.id, 1).stops.size == task_count, "each client to stop")
}

fn killed_chain() {
  var (node, chain) = linked_chain()
  stops = node.kill(chain[task_count - 1], chain[0]).stops
  check(stops.size == task_count, "the whole chain to stop, and the sender with it")
}

// No request or kill may cost a visit to each of its sender's links, or of a trapping target's.
fn remote_shutdowns() {
  var (left, right) = connected_nodes()
  supervisor = left.spawn(traps_exits: true)
  workers = List.filled_by(task_count, _ => right.spawn(traps_exits: true))
  for worker in workers {
    deliver(left.link(supervisor, worker), edit right)
    deliver(left.monitor(supervisor, worker).1, edit right)
  }

  for worker in workers {
    plea = left.receive(right.request_exit(worker, supervisor, boom).signals[0])
    asked = right.receive(left.request_exit(supervisor, worker, boom).signals[0])
    check(plea.notices.size == 1 and asked.notices.size == 1, "a notice for each request")

    killed = right.receive(left.kill(supervisor, worker).signals[0])
    check(killed.stops.size == 1 and killed.signals.size == 2, "a stop, an exit and a monitor")
    for signal in killed.signals { check(left.receive(signal).notices.size == 1, "a notice") }
  }
}

fn passing_peers() {
  var node = Node<Text>.new(NodeId(1))
  watcher = node.spawn()
  for id in 2..peer_count + 2 {
    peer = NodeId(id)
    connection = node.last_connection(peer) + 1
    _ = node.connect(peer, connection)
    (monitor, _) = node.monitor(watcher, TaskId { node: peer, number: 1 })
    notices = node.disconnect(peer, connection).notices
    check(notices.size == 1 and notices[0].kind == :down(monitor), "the monitor to fire once")
    check(notices[0].reason is :no_connection, "a lost connection as the reason")
    node.forget(peer)
  }

  check(node.peer_count() == 0, "no peer to be remembered")
}

// Forgetting one peer mustn't cost a visit to each of the others.
fn crowd_of_peers() {
  var node = Node<Text>.new(NodeId(1))
  for id in 2..peer_count + 2 { _ = node.disconnect(NodeId(id), 1) }
  check(node.peer_count() == peer_count, "each peer to be remembered")
  for id in 2..peer_count + 2 { node.forget(NodeId(id)) }
  check(node.peer_count() == 0, "no peer to be remembered")
}

fn timed<E>(name: Str, run: fn() fails E) {
  start = Clock.monotonic()
  run()
  Console.print("{name}: {(Clock.monotonic() - start).ms()} ms")
}

fn main() {
  timed("a long chain", () => long_chain())
  timed("a busy supervisor", () => busy_supervisor())
  timed("lost connections", () => lost_connections())
  timed("a killed chain", () => killed_chain())
  timed("remote shutdowns", () => remote_shutdowns())
  timed("passing peers", () => passing_peers())
  timed("a crowd of peers", () => crowd_of_peers())
}
