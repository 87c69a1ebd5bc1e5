// Several nodes, and the signals in flight between them.

import ../links { Effects, Node, NodeId, Signal, TaskId }
import ./helpers { new_node, usual_number }

pub const node_count = 3

pub data Cluster {
  nodes: List<Node<Text>>,
  // A queue for each sender and receiver that have a signal in flight.
  wires: Map<(NodeId, NodeId), Deque<Signal<Text>>> = Map(),
  delivered: List<Signal<Text>> = [],
  // All that the nodes have asked for, apart from signals, since `take_effects` was last called.
  effects: Effects<Text> = Effects {},
}

// Returns three nodes that are all connected.
pub fn Cluster.new() -> Cluster {
  var cluster = Cluster { nodes: List.filled_by(node_count, id => new_node(id)) }
  for a in 0..node_count {
    for b in 0..a { cluster.connect(NodeId(a), NodeId(b)) }
  }

  cluster
}

// Adds a node that has no connections.
pub fn Cluster.add_node(edit self) -> NodeId {
  id = @nodes.size
  @nodes.push(new_node(id))
  NodeId(id)
}

pub fn Cluster.node(self, id: NodeId) -> edit Node<Text> { @nodes[Int(id)] }

pub fn Cluster.is_running(self, task: TaskId) -> Bool { @node(task.node).is_running(task) }

pub fn Cluster.apply(edit self, effects: Effects<Text>) {
  @effects.stops.extend(effects.stops)
  @effects.notices.extend(effects.notices)
  @effects.released.extend(effects.released)
  for signal in effects.signals {
    @wires.get_or_insert((signal.from.node, signal.to.node), Deque()).push_back(signal)
  }
}

pub fn Cluster.take_effects(edit self) -> Effects<Text> { replace(edit @effects, Effects {}) }

pub fn Cluster.connect(edit self, a: NodeId, b: NodeId) {
  @start_connecting(a, b)
  @finish_connecting(b, a)
}

// Only one node reports the new connection for now, and its tasks can use it at once.
pub fn Cluster.start_connecting(edit self, id: NodeId, peer: NodeId) {
  connection = usual_number(@node(id), @node(peer))
  @apply(@node(id).connect(peer, connection))
}

// Reports the peer's latest connection, if this node hasn't yet.
pub fn Cluster.finish_connecting(edit self, id: NodeId, peer: NodeId) {
  connection = @node(peer).last_connection(id)
  if connection > @node(id).last_connection(peer) { @apply(@node(id).connect(peer, connection)) }
}

// Whether a signal is on a connection that its receiver hasn't reported yet.
pub fn Cluster.is_held(self, signal: Signal<Text>) -> Bool {
  signal.connection > @node(signal.to.node).last_connection(signal.from.node)
}

// Only one node notices. What's in flight still arrives, as it might from a slow reader.
pub fn Cluster.disconnect(edit self, id: NodeId, peer: NodeId) {
  @apply(@node(id).disconnect(peer, @node(id).last_connection(peer)))
}

pub fn Cluster.deliver_one(edit self, from: NodeId, to: NodeId) {
  signal = @wires.get((from, to))?.first() else return
  if @is_held(signal) {
    expect @node(to).receive(signal) fails :too_early
    return
  }

  _ = @wires[(from, to)].pop_front()
  if @wires[(from, to)].is_empty() { @wires.swap_remove((from, to)) }
  @apply(@node(to).receive(signal))
  @delivered.push(signal)
}

// Returns a sender and a receiver that have a signal in flight.
pub fn Cluster.busy_wire(self) -> (NodeId, NodeId)? {
  for ends, _ in @wires { return ends }
  none
}

pub fn Cluster.deliver_all(edit self) {
  while @busy_wire() is some((from, to)) { @deliver_one(from, to) }
}
