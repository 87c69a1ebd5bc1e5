// Laws about whole runs of calls. Each is a function that makes the real calls, and is only here
// for its proof. The package's users can't import this file.

part proofs/two_nodes, proofs/remote_links

import ./core/peers { count_for }
import ./core/link_table { is_pair }
import ./links {
  Effects, Monitor, Node, NodeId, Reason, Signal, TaskId, Body, firings, says, sendings, stops_of,
  warnings,
}

// Everything that can happen to a node. The signal may be any at all, however wrong its sender is.
pub type Call =
  | spawn(Bool)
  | set_traps_exits(TaskId, Bool)
  | exit(TaskId, Reason<Text>)
  | link(TaskId, TaskId)
  | unlink(TaskId, TaskId)
  | monitor(TaskId, TaskId)
  | demonitor(Monitor)
  | register(TaskId, Text)
  | unregister(Text)
  | connect(NodeId, Int)
  | disconnect(NodeId, Int)
  | receive(Signal<Text>)

// Makes a call. One that's refused has no effects.
fn apply(edit node: Node<Text>, call: Call) -> Effects<Text> {
  proved require node.is_valid()
  claim node.is_valid() and node.id == old node.id
  claim every task: TaskId {
    if (old node).has_ended(task) { node.has_ended(task) }
  }

  claim every m: Monitor {
    if (old node).has_made(m) {
      is_over = (old node).is_pending(m) and not node.is_pending(m)
      is_removal = call.removes(m)
      fires = is_over and node.is_running(m.watcher) and not is_removal
      node.has_made(m)
        and (if node.is_pending(m) { (old node).is_pending(m) and not is_removal })
        and firings(result.notices, m) == if fires { 1 } else { 0 }
    }
  }

  claim every a: TaskId, b: TaskId {
    if node.is_linked(a, b) { (old node).is_linked(a, b) or call.asks_to_link(a, b) }
  } by {
    cases call.ends_link(old node)
  }

  claim every a: TaskId, b: TaskId {
    if (old node).awaited_ack(a, b) is some(number) and not call.ends_wait(a, b, number) {
      node.awaited_ack(a, b) == number
    }
  }

  claim every peer: NodeId {
    if (old node).is_connected(peer) and not call.is_about(peer) {
      kept_connection(old node, node, peer, result.signals)
    }
  }

  claim every peer: NodeId {
    if not call.is_about(peer) {
      is_taken = call is :receive(signal)
        and signal.to.node == node.id
        and signal.from.node == peer
        and (old node).is_next(signal)
      node.signals_taken(peer) == (old node).signals_taken(peer) + if is_taken { 1 } else { 0 }
    }
  }

  claim every signal in result.signals { signal.from.node == node.id }
  claim every m: Monitor {
    if m.watcher.node == node.id
        and (old node).is_connected(m.target.node)
        and not call.is_about(m.target.node) {
      acted_as_watcher(old node, node, call, result.signals, m)
    }
  } by {
    read_news(old node, node, call, result.signals, m)
    cases call.ends_link(old node)
  }

  claim every m: Monitor {
    if m.target.node == node.id
        and (old node).is_connected(m.watcher.node)
        and not call.is_about(m.watcher.node) {
      acted_as_target(old node, node, call, result.signals, m)
    }
  } by {
    read_news(old node, node, call, result.signals, m)
    cases call.ends_link(old node)
  }

  claim every a: TaskId, b: TaskId {
    if a.node == node.id and (old node).is_connected(b.node) and not call.is_about(b.node) {
      acted_as_partner(old node, node, call, result.signals, a, b)
    }
  } by {
    read_link_news(old node, node, call, result.signals, a, b)
    cases call.ends_link(old node)
  }

  claim every a: TaskId, b: TaskId {
    if is_shielded(old node, call, a, b) { not affects(result, a, b) }
  } by {
    prove (old node).is_linked(a, b) == (old node).is_linked(b, a)
    prove if (old node).is_linked(a, b) {
      node.is_connected(b.node) and not (old node).is_running(b)
    }

    prove if (old node).is_linked(a, b) { stops_of(result.stops, b) == 0 }
    prove if (old node).is_linked(a, b) { not result.stops.any(stop => stop.task == b) }
    prove not result.stops.any(stop => stop.task == a and stop.cause == b) by {
      cases call.ends_link(old node)
    }

    prove warnings(result.notices, a, b) == 0 by { cases call.ends_link(old node) }
    cases call.ends_link(old node)
  }

  var out = Effects<Text> {}
  {
    match call {
      :spawn(traps_exits) => _ = node.spawn(traps_exits)
      :set_traps_exits(task, traps_exits) => node.set_traps_exits(task, traps_exits)
      :exit(task, reason) => out = node.exit(task, reason)
      :link(task, other) => out = node.link(task, other)
      :unlink(task, other) => out = node.unlink(task, other)
      :monitor(watcher, target) => out = node.monitor(watcher, target).1
      :demonitor(monitor) => out = node.demonitor(monitor)
      :register(task, name) => node.register(task, name)
      :unregister(name) => node.unregister(name)
      :connect(peer, connection) => out = node.connect(peer, connection)
      :disconnect(peer, connection) => out = node.disconnect(peer, connection)
      :receive(signal) => out = node.receive(signal)
    }
  } catch _ {}

  out
}

// Whether a task has no link to another and isn't asking for one, or else awaits an acknowledgment.
spec fn is_shielded(node: Node<Text>, call: Call, a: TaskId, b: TaskId) -> Bool {
  (not node.is_linked(a, b) and not call.asks_to_link(a, b))
    or (node.awaited_ack(a, b) is not none and not call.is_about(b.node))
}

// Whether a call is an exit signal that ends a link, which is the only signal that can stop a task.
spec fn Call.ends_link(self, node: Node<Text>) -> Bool {
  self is :receive(signal)
    and node.is_next(signal)
    and signal.body is :exit(_)
    and node.has_firm_link(signal.to, signal.from)
}

// Makes a monitor and then any calls, and returns how often it fired. That's never twice. If its
// watcher lives and doesn't remove it, then it has fired, or else its target may still be running.
pub fn watch(
  edit node: Node<Text>,
  watcher: TaskId,
  target: TaskId,
  calls: [Call],
) -> (Monitor, Int) {
  proved require node.is_valid() and node.is_running(watcher)
  claim succeeds and 0 <= result.1 <= 1
  claim if succeeds and node.is_running(watcher) and not calls.any(call => call.removes(result.0)) {
    result.1 == 1 or (node.is_pending(result.0) and node.is_reachable(target))
  }

  (monitor, first) = node.monitor(watcher, target)
  var fired = first.notices.count(notice => notice.kind == :down(monitor))
  for at, call in calls {
    invariant node.is_valid() and node.has_made(monitor)
    invariant node.is_running(watcher) or node.has_ended(watcher)
    invariant if node.is_pending(monitor) { fired == 0 } else { 0 <= fired <= 1 }
    invariant if node.is_running(watcher) and not calls[..at].any(each => each.removes(monitor)) {
      fired == 1 or node.is_pending(monitor)
    }

    fired += apply(edit node, call).notices.count(notice => notice.kind == :down(monitor))
  }

  (monitor, fired)
}

fn Call.removes(self, monitor: Monitor) -> Bool {
  self is :demonitor(removed) and removed == monitor
}

// Whether a task is stopped or told because of a link to another.
spec fn affects(out: Effects<Text>, task: TaskId, other: TaskId) -> Bool {
  out.stops.any(stop => stop.task == task and stop.cause == other)
    or out.notices.any(
      notice => notice.to == task and notice.about == other and notice.kind is not :down(_)
    )
}

// Unlinks, and then makes any calls but a new request for that link. The link never affects the
// task.
pub fn unlink_for_good(
  edit node: Node<Text>,
  task: TaskId,
  other: TaskId,
  calls: [Call],
) -> List<Effects<Text>> {
  proved require node.is_valid() and node.is_running(task)
  proved require not calls.any(call => call.asks_to_link(task, other))
  claim succeeds and result.all(out => not affects(out, task, other))

  _ = node.unlink(task, other)
  var outs = List<Effects<Text>>()
  for call in calls {
    invariant node.is_valid() and not node.is_linked(task, other)
    invariant outs.all(out => not affects(out, task, other))

    outs.push(apply(edit node, call))
  }

  outs
}

spec fn Call.asks_to_link(self, a: TaskId, b: TaskId) -> Bool {
  match self {
    :link(task, other) => is_pair(task, other, a, b)
    :receive(signal) => signal.body is :link and is_pair(signal.from, signal.to, a, b)
    else => false
  }
}

// Unlinks from a remote task, and then makes any calls while the unlink is unanswered. No link to
// that task affects this one, even if either links again, or an earlier unlink is acknowledged.
pub fn unlink_and_wait(
  edit node: Node<Text>,
  task: TaskId,
  other: TaskId,
  calls: [Call],
) -> List<Effects<Text>> {
  proved require node.is_valid() and node.is_running(task) and node.is_connected(other.node)
  claim succeeds and result.all(out => not affects(out, task, other))

  request = node.unlink(task, other).signals[0]
  var outs = List<Effects<Text>>()
  for call in calls {
    invariant node.is_valid() and node.awaited_ack(task, other) == request.sequence
    invariant outs.all(out => not affects(out, task, other))

    if call.ends_wait(task, other, request.sequence) { break }
    outs.push(apply(edit node, call))
  }

  outs
}

// Whether a call answers this unlink, replaces it with a newer one or is about its connection.
fn Call.ends_wait(self, task: TaskId, other: TaskId, number: Int) -> Bool {
  match self {
    :receive(signal) =>
      signal.from == other and signal.to == task and signal.body == :unlink_ack(number)
    :unlink(a, b) => a == task and b == other
    else => @is_about(other.node)
  }
}

// Whether a call makes or loses a connection to this peer.
fn Call.is_about(self, peer: NodeId) -> Bool {
  self is :connect(given, _) | :disconnect(given, _) and given == peer
}

// Connects two nodes, and lets anything happen to them while their signals are in flight, short of
// losing that connection. Once all those have arrived, no monitor is left waiting for a task that
// has ended. Nor is a link, if its tasks never unlinked.
pub fn run_two_nodes(
  edit left: Node<Text>,
  edit right: Node<Text>,
  connection: Int,
  events: [(Bool, Event)],
) -> Bool {
  proved require left.is_valid() and right.is_valid() and left.id != right.id
  proved require connection > max(left.last_connection(right.id), right.last_connection(left.id))
  claim succeeds
  claim every m: Monitor {
    if succeeds and result and left.is_pending(m) and m.target.node == right.id {
      right.is_running(m.target)
    }
  }

  claim every a: TaskId, b: TaskId {
    is_kept = (old left).is_running(a)
      and (old right).is_running(b)
      and not events.any(each => each.1.unlinks(a, b))
    if succeeds and result and is_kept and left.is_linked(a, b) {
      right.is_linked(b, a) and right.is_running(b)
    }
  }

  _ = left.connect(right.id, connection)
  _ = right.connect(left.id, connection)
  var to_right = List<Signal<Text>>(), to_left = List<Signal<Text>>()
  prove is_wire(left, right, to_right) and is_wire(right, left, to_left)
  prove every m: Monitor {
    if m.target.node == right.id { not left.is_pending(m) }
  }

  prove every m: Monitor {
    if m.target.node == left.id { not right.is_pending(m) }
  }

  prove is_in_step(left, right, to_right, to_left)
  for at, (is_left, event) in events {
    invariant is_in_step(left, right, to_right, to_left)
    invariant every a: TaskId, b: TaskId {
      is_kept = (old left).is_running(a)
        and (old right).is_running(b)
        and not events[..at].any(each => each.1.unlinks(a, b))
      if is_kept { is_link_in_step(left, right, to_right, to_left, a, b) }
    }

    if is_left {
      act(edit left, right, edit to_right, edit to_left, event)
    } else {
      act(edit right, left, edit to_left, edit to_right, event)
    }
  }

  to_right.is_empty() and to_left.is_empty()
}
