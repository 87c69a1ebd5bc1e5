import sim
import ../links { Effects, Monitor, Node, NodeId, Notice, Reason, Stop, TaskId }

pub const boom: Reason<Text> = :failed("boom")
pub const shutdown: Reason<Text> = :failed("shutdown")

pub fn new_node(id: Int = 1) -> Node<Text> { Node.new(NodeId(id)) }

// Returns nodes 1 and 2, with connection 1 between them.
pub fn connected_nodes() -> (Node<Text>, Node<Text>) {
  var left = new_node(1), right = new_node(2)
  _ = left.connect(right.id, 1)
  _ = right.connect(left.id, 1)
  (left, right)
}

// Connects two nodes as a runtime would, and returns the connection's number.
pub fn connect(edit left: Node<Text>, edit right: Node<Text>) -> ignorable Int {
  connection = max(left.last_connection(right.id), right.last_connection(left.id)) + 1
  _ = left.connect(right.id, connection)
  _ = right.connect(left.id, connection)
  connection
}

pub fn lose_and_forget(edit node: Node<Text>, peer: NodeId) {
  _ = node.disconnect(peer, node.last_connection(peer))
  node.forget(peer)
}

// Returns the size of a copy, whose hash tables are as large as the node's own.
pub fn bytes_held(node: Node<Text>) -> Int {
  var copies = List<Node<Text>>()
  sim.bytes_allocated(() => copies.push(node))
}

// Gives a node the one signal that a call sent.
pub fn deliver(sent: Effects<Text>, edit node: Node<Text>) -> Effects<Text> {
  [signal] = sent.signals else panic("expected one signal, but there are {sent.signals.size}")
  node.receive(signal)
}

pub fn stopped(effects: Effects<Text>) -> List<TaskId> { effects.stops.map(stop => stop.task) }

pub fn link_stop(task: TaskId, cause: TaskId, reason: Reason<Text>) -> Stop<Text> {
  Stop { task, cause, kind: :link, reason }
}

pub fn request_stop(task: TaskId, cause: TaskId, reason: Reason<Text>) -> Stop<Text> {
  Stop { task, cause, kind: :request, reason }
}

pub fn kill_stop(task: TaskId, cause: TaskId) -> Stop<Text> {
  Stop { task, cause, kind: :kill, reason: :killed }
}

pub fn request_notice(to: TaskId, about: TaskId, reason: Reason<Text>) -> Notice<Text> {
  Notice { to, about, kind: :exit_request, reason }
}

pub fn exit_notice(to: TaskId, about: TaskId, reason: Reason<Text>) -> Notice<Text> {
  Notice { to, about, kind: :exit, reason }
}

pub fn link_failed(to: TaskId, about: TaskId, reason: Reason<Text>) -> Notice<Text> {
  Notice { to, about, kind: :link_failed, reason }
}

pub fn down_notice(monitor: Monitor, reason: Reason<Text>) -> Notice<Text> {
  Notice { to: monitor.watcher, about: monitor.target, kind: :down(monitor), reason }
}
