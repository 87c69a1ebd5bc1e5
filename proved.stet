// Laws about whole runs of calls. Each is a function that makes the real calls, and is only here
// for its proof. The package's users can't import this file. Each law rests on the claims that
// proofs/calls.stet lists under its name.

part proofs/calls, proofs/one_node, proofs/remote_links, proofs/remote_monitors, proofs/two_nodes

import ./core/connection_table { count_for }
import ./core/link_table { is_pair }
import ./links {
  Body, Effects, Monitor, Node, NodeId, Notice, Reason, Signal, Stop, TaskId, exit_notices, firings,
  says, sendings, stops_of,
}

// Everything that can happen to a node. The signal may be any at all, however wrong its sender is.
pub type Call =
  | spawn(Bool)
  | set_traps_exits(TaskId, Bool)
  | exit(TaskId, Reason<Text>)
  | request_exit(TaskId, TaskId, Reason<Text>)
  | kill(TaskId, TaskId)
  | link(TaskId, TaskId)
  | unlink(TaskId, TaskId)
  | monitor(TaskId, TaskId)
  | demonitor(Monitor)
  | register(TaskId, Text)
  | unregister(Text)
  | begin_handshake(NodeId)
  | connect(NodeId, Int)
  | disconnect(NodeId, Int)
  | forget(NodeId)
  | receive(Signal<Text>)

// Makes a monitor and then any calls, and returns how often it fired. That's never twice. If its
// watcher lives and doesn't remove it, then it has fired, or else its target may still be running.
pub fn watch(
  edit node: Node<Text>,
  watcher: TaskId,
  target: TaskId,
  calls: [Call],
) -> (Monitor, Int) {
  proved require node.is_valid() and node.is_running(watcher)
  claim succeeds and 0 <= result.1 <= 1
  claim if succeeds and node.is_running(watcher) and not calls.any(call => call.removes(result.0)) {
    result.1 == 1 or (node.is_pending(result.0) and node.is_reachable(target))
  }

  (monitor, first) = node.monitor(watcher, target)
  var fired = first.notices.count(notice => notice.kind == :down(monitor))
  for at, call in calls {
    invariant node.is_valid() and node.has_made(monitor)
    invariant node.is_running(watcher) or node.has_ended(watcher)
    invariant if node.is_pending(monitor) { fired == 0 } else { 0 <= fired <= 1 }

    // The prover can find this one, but it's why a monitor is never lost.
    invariant if node.is_running(watcher) and not calls[..at].any(each => each.removes(monitor)) {
      fired == 1 or node.is_pending(monitor)
    }

    fired += apply(edit node, call).notices.count(notice => notice.kind == :down(monitor))
  }

  (monitor, fired)
}

fn Call.removes(self, monitor: Monitor) -> Bool {
  self is :demonitor(removed) and removed == monitor
}

// Makes any call. A task stops running only by its own exit, or by a stop that's deserved. A kill
// that reaches a running task always ends it, and fires each of its monitors once.
pub fn call_once(edit node: Node<Text>, call: Call) -> Effects<Text> {
  proved require node.is_valid()
  claim node.listed_once(old node, result.stops, call.reporter())
  claim every stop in result.stops { is_deserved(old node, call, stop) }
  claim every sender: TaskId, target: TaskId {
    if call.brings(old node, sender, target, :kill) { not node.is_running(target) }
  }

  claim every sender: TaskId, m: Monitor {
    if call.brings(old node, sender, m.target, :kill) and (old node).is_pending(m) {
      firings(result.notices, m) == if node.is_running(m.watcher) { 1 } else { 0 }
    }
  }

  apply(edit node, call)
}

// Only a kill that's aimed at it stops a task that traps exits, and a normal reason stops nobody.
spec fn is_deserved(node: Node<Text>, call: Call, stop: Stop<Text>) -> Bool {
  stop.reason is not :normal and match stop.kind {
    :kill => call.brings(node, stop.cause, stop.task, :kill) and stop.reason is :killed
    :request => call.brings(node, stop.cause, stop.task, :exit_request(stop.reason))
      and not node.traps_exits(stop.task)
    :link => node.is_linked(stop.cause, stop.task) and not node.traps_exits(stop.task)
  }
}

// Whether a call brings this request or kill to a running task, from this node or another.
spec fn Call.brings(
  self,
  node: Node<Text>,
  sender: TaskId,
  target: TaskId,
  body: Body<Text>,
) -> Bool {
  node.is_running(target) and match self {
    :request_exit(from, to, reason) =>
      node.is_running(from) and from == sender and to == target and body == :exit_request(reason)
    :kill(from, to) => node.is_running(from) and from == sender and to == target and body is :kill
    :receive(signal) => node.is_next(signal) and says(signal, sender, target, body)
    else => false
  }
}

// Returns the task whose own exit this call reports.
spec fn Call.reporter(self) -> TaskId? {
  if self is :exit(task, _) { task } else { none }
}

// Makes any calls, and returns how often a task was stopped. That's never twice.
pub fn count_stops(edit node: Node<Text>, task: TaskId, calls: [Call]) -> Int {
  proved require node.is_valid() and node.is_running(task)
  claim 0 <= result <= 1

  var count = 0
  for call in calls {
    invariant node.is_valid()
    invariant if node.is_running(task) {
      count == 0
    } else {
      node.has_ended(task) and 0 <= count <= 1
    }

    count += apply(edit node, call).stops.count(stop => stop.task == task)
  }

  count
}

// Whether a task is stopped or told because of a link to another.
spec fn affects(out: Effects<Text>, task: TaskId, other: TaskId) -> Bool {
  out.stops.any(stop => stop.task == task and stop.cause == other and stop.kind is :link)
    or out.notices.any(
      notice => notice.to == task and notice.about == other and notice.kind is :exit | :link_failed
    )
}

// Unlinks, and then makes any calls but a new request for that link. The link never affects the
// task.
pub fn unlink_for_good(
  edit node: Node<Text>,
  task: TaskId,
  other: TaskId,
  calls: [Call],
) -> List<Effects<Text>> {
  proved require node.is_valid() and node.is_running(task)
  proved require not calls.any(call => call.asks_to_link(task, other))
  claim succeeds and result.all(out => not affects(out, task, other))

  _ = node.unlink(task, other)
  var outs = List<Effects<Text>>()
  for call in calls {
    invariant node.is_valid() and not node.is_linked(task, other)

    outs.push(apply(edit node, call))
  }

  outs
}

spec fn Call.asks_to_link(self, a: TaskId, b: TaskId) -> Bool {
  match self {
    :link(task, other) => is_pair(task, other, a, b)
    :receive(signal) => signal.body is :link and is_pair(signal.from, signal.to, a, b)
    else => false
  }
}

// Unlinks from a remote task, and then makes any calls while the unlink is unanswered. No link to
// that task affects this one, even if either links again, or an earlier unlink is acknowledged.
pub fn unlink_and_wait(
  edit node: Node<Text>,
  task: TaskId,
  other: TaskId,
  calls: [Call],
) -> List<Effects<Text>> {
  proved require node.is_valid() and node.is_running(task) and node.is_connected(other.node)
  claim succeeds and result.all(out => not affects(out, task, other))

  request = node.unlink(task, other).signals[0]
  var outs = List<Effects<Text>>()
  for call in calls {
    invariant node.is_valid() and node.awaited_ack(task, other) == request.sequence

    if call.ends_wait(task, other, request.sequence) { break }
    outs.push(apply(edit node, call))
  }

  outs
}

// Whether a call answers this unlink, replaces it with a newer one or changes its connection.
fn Call.ends_wait(self, task: TaskId, other: TaskId, number: Int) -> Bool {
  match self {
    :receive(signal) =>
      signal.from == other and signal.to == task and signal.body == :unlink_ack(number)
    :unlink(a, b) => a == task and b == other
    else => @connects_or_disconnects(other.node)
  }
}

// Whether a call makes or loses a connection to this peer.
fn Call.connects_or_disconnects(self, peer: NodeId) -> Bool {
  self is :connect(given, _) | :disconnect(given, _) and given == peer
}

// Begins a handshake, and makes any calls that don't connect, lose or forget that peer, before it
// reports the agreed number. If that number was high enough at the start, it's accepted.
pub fn finish_handshake(edit node: Node<Text>, peer: NodeId, calls: [Call], connection: Int) {
  proved require node.is_valid() and peer != node.id
  proved require not calls.any(call => call.connects_or_disconnects(peer) or call.forgets(peer))
  claim succeeds == (connection > (old node).last_connection(peer))

  node.begin_handshake(peer)
  for call in calls {
    invariant node.is_valid() and node.last_connection(peer) == (old node).last_connection(peer)
    invariant node.remembers(peer)

    _ = apply(edit node, call)
  }

  _ = node.connect(peer, connection)
}

spec fn Call.forgets(self, peer: NodeId) -> Bool { self is :forget(given) and given == peer }

type NoNumberLeft {}

// Makes any calls about other peers, with any numbers, and as many as a list can hold (2^48). A new
// peer can then connect with the usual number, go and be forgotten.
pub fn serve_newcomer(id: NodeId, calls: [Call], peer: NodeId) -> Node<Text> {
  proved require peer != id and not calls.any(call => call.connects_or_disconnects(peer))
  claim succeeds
  claim if succeeds { not result.remembers(peer) }

  var node = Node<Text>.new(id)
  for at, call in calls {
    invariant node.last_connection(peer) <= node.forget_limit() <= (1 << 62) + 1_000 * at

    _ = apply(edit node, call)
  }

  connection = node.begin_handshake(peer).checked_add(1) else fail NoNumberLeft {}
  _ = node.connect(peer, connection)
  _ = node.disconnect(peer, connection)
  node.forget(peer)
  node
}

// Connects two nodes, and lets anything happen to them while their signals are in flight, short of
// losing that connection. Once all those have arrived, no monitor is left waiting for a task that
// has ended. Nor is a link, if both its tasks were running at the start and they never unlinked. An
// event's Bool says whether it happens to the left node. The result is whether all has arrived.
pub fn run_two_nodes(
  edit left: Node<Text>,
  edit right: Node<Text>,
  connection: Int,
  events: [(Bool, Event)],
) -> Bool {
  proved require left.is_valid() and right.is_valid() and left.id != right.id
  proved require connection > max(left.last_connection(right.id), right.last_connection(left.id))
  claim succeeds
  claim every m: Monitor {
    if succeeds and result and left.is_pending(m) and m.target.node == right.id {
      right.is_running(m.target)
    }
  }

  claim every a: TaskId, b: TaskId {
    is_kept = (old left).is_running(a)
      and (old right).is_running(b)
      and not events.any(each => each.1.unlinks(a, b))
    if succeeds and result and is_kept and left.is_linked(a, b) {
      right.is_linked(b, a) and right.is_running(b)
    }
  }

  _ = left.connect(right.id, connection)
  _ = right.connect(left.id, connection)
  var to_right = List<Signal<Text>>(), to_left = List<Signal<Text>>()
  prove is_wire(left, right, to_right) and is_wire(right, left, to_left)
  prove every m: Monitor {
    if m.target.node == right.id { not left.is_pending(m) }
  }

  prove every m: Monitor {
    if m.target.node == left.id { not right.is_pending(m) }
  }

  for at, (is_left, event) in events {
    invariant is_in_step(left, right, to_right, to_left)
    invariant every a: TaskId, b: TaskId {
      is_kept = (old left).is_running(a)
        and (old right).is_running(b)
        and not events[..at].any(each => each.1.unlinks(a, b))
      if is_kept { is_link_in_step(left, right, to_right, to_left, a, b) }
    }

    if is_left {
      act(edit left, right, edit to_right, edit to_left, event)
    } else {
      act(edit right, left, edit to_left, edit to_right, event)
    }
  }

  to_right.is_empty() and to_left.is_empty()
}
