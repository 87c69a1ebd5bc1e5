import sim
import ../links { Effects, Monitor, Node, NodeId, Notice, Reason, Stop, TaskId }

pub const boom: Reason<Text> = :failed("boom")
pub const shutdown: Reason<Text> = :failed("shutdown")

pub fn new_node(id: Int = 1) -> Node<Text> { Node.new(NodeId(id)) }

// Returns the number that two nodes usually give their next connection.
pub fn usual_number(left: Node<Text>, right: Node<Text>) -> Int {
  max(left.last_connection(right.id), right.last_connection(left.id)) + 1
}

// Begins a handshake at both ends, and returns the usual number, which neither has reported yet.
pub fn shake_hands(edit left: Node<Text>, edit right: Node<Text>) -> Int {
  expect left.begin_handshake(right.id) == left.last_connection(right.id)
  expect right.begin_handshake(left.id) == right.last_connection(left.id)
  usual_number(left, right)
}

// Reports the usual number at both ends. It begins no handshake, since a node mustn't need one.
pub fn connect(edit left: Node<Text>, edit right: Node<Text>) {
  connection = usual_number(left, right)
  _ = left.connect(right.id, connection)
  _ = right.connect(left.id, connection)
}

// Connects a node to a peer that the test has no Node for, with the lowest number that's allowed.
pub fn connect_to(edit node: Node<Text>, peer: NodeId) {
  _ = node.connect(peer, node.last_connection(peer) + 1)
}

// Returns nodes 1 and 2, with connection 1 between them.
pub fn connected_nodes() -> (Node<Text>, Node<Text>) {
  var left = new_node(1), right = new_node(2)
  connect(edit left, edit right)
  (left, right)
}

// Returns two connected nodes, with a task on each. Both nodes know that the tasks are linked.
pub fn linked_pair(
  left_traps: Bool = false,
  right_traps: Bool = false,
) -> (Node<Text>, TaskId, Node<Text>, TaskId) {
  var (left, right) = connected_nodes()
  a = left.spawn(left_traps)
  b = right.spawn(right_traps)
  _ = deliver(left.link(a, b), edit right)
  (left, a, right, b)
}

pub fn lose_and_forget(edit node: Node<Text>, peer: NodeId) {
  _ = node.disconnect(peer, node.last_connection(peer))
  node.forget(peer)
}

// Returns the size of a copy, whose hash tables are as large as the node's own.
pub fn bytes_held(node: Node<Text>) -> Int {
  var copies = List<Node<Text>>()
  sim.bytes_allocated(() => copies.push(node))
}

// Gives a node the one signal that a call sent.
pub fn deliver(sent: Effects<Text>, edit node: Node<Text>) -> Effects<Text> {
  [signal] = sent.signals else panic("expected one signal, but there are {sent.signals.size}")
  node.receive(signal)
}

pub fn stopped(effects: Effects<Text>) -> List<TaskId> { effects.stops.map(stop => stop.task) }

pub fn link_stop(task: TaskId, cause: TaskId, reason: Reason<Text>) -> Stop<Text> {
  Stop { task, cause, kind: :link, reason }
}

pub fn request_stop(task: TaskId, cause: TaskId, reason: Reason<Text>) -> Stop<Text> {
  Stop { task, cause, kind: :request, reason }
}

pub fn kill_stop(task: TaskId, cause: TaskId) -> Stop<Text> {
  Stop { task, cause, kind: :kill, reason: :killed }
}

pub fn request_notice(to: TaskId, about: TaskId, reason: Reason<Text>) -> Notice<Text> {
  Notice { to, about, kind: :exit_request, reason }
}

pub fn exit_notice(to: TaskId, about: TaskId, reason: Reason<Text>) -> Notice<Text> {
  Notice { to, about, kind: :exit, reason }
}

pub fn link_failed(to: TaskId, about: TaskId, reason: Reason<Text>) -> Notice<Text> {
  Notice { to, about, kind: :link_failed, reason }
}

pub fn down_notice(monitor: Monitor, reason: Reason<Text>) -> Notice<Text> {
  Notice { to: monitor.watcher, about: monitor.target, kind: :down(monitor), reason }
}
