// Two nodes, and the signals in flight between them.

part of proved

// Whether a connection is still open, and its signals among these go on from its earlier ones.
spec fn kept_connection(
  before: Node<Text>,
  node: Node<Text>,
  peer: NodeId,
  signals: [Signal<Text>],
) -> Bool {
  node.is_connected(peer)
    and node.last_connection(peer) == before.last_connection(peer)
    and node.signals_sent(peer) == before.signals_sent(peer) + count_for(signals, peer)
    and every at, signal in signals {
      if signal.to.node == peer {
        signal.connection == node.last_connection(peer)
          and signal.sequence == before.signals_sent(peer) + count_for(signals[..at], peer) + 1
      }
    }
}

// What a signal says about a monitor.
type Topic = request | removal | down

spec fn is_on(signal: Signal<Text>, topic: Topic, m: Monitor) -> Bool {
  match topic {
    :request => says(signal, m.watcher, m.target, :monitor(m.number))
    :removal => says(signal, m.watcher, m.target, :demonitor(m.number))
    :down => signal.from == m.target
      and signal.to == m.watcher
      and signal.body is :down(number, _)
      and number == m.number
  }
}

spec fn carries(signals: [Signal<Text>], topic: Topic, m: Monitor) -> Bool {
  signals.any(signal => is_on(signal, topic, m))
}

spec fn takes(node: Node<Text>, call: Call, topic: Topic, m: Monitor) -> Bool {
  call is :receive(signal) and node.is_next(signal) and is_on(signal, topic, m)
}

// A watcher's node asks for each new monitor, and only withdraws one that it has given up.
spec fn acted_as_watcher(
  before: Node<Text>,
  node: Node<Text>,
  call: Call,
  signals: [Signal<Text>],
  m: Monitor,
) -> Bool {
  (if node.is_pending(m) and not before.is_pending(m) { carries(signals, :request, m) })
    and (if carries(signals, :removal, m) { before.is_pending(m) and not node.is_pending(m) })
    and if takes(before, call, :down, m) { not node.is_pending(m) }
}

// A target's node keeps a monitor until it's withdrawn, or else says that it's down.
spec fn acted_as_target(
  before: Node<Text>,
  node: Node<Text>,
  call: Call,
  signals: [Signal<Text>],
  m: Monitor,
) -> Bool {
  if before.is_pending(m) or takes(before, call, :request, m) {
    node.is_pending(m) or carries(signals, :down, m) or takes(before, call, :removal, m)
  }
}

// Returns the reason that tasks end with, if this call ends any.
spec fn Call.reason(self) -> Reason<Text> {
  match self {
    :exit(_, reason) | :request_exit(_, _, reason) => reason
    :kill(_, _) => :killed
    :receive(signal) => if signal.body is :exit(reason) | :exit_request(reason) {
      reason
    } else {
      :killed
    }
    else => :no_connection
  }
}

// Returns the link whose other end already knows of this call.
spec fn Call.informed(self) -> (TaskId, TaskId)? {
  if self is :receive(signal) and signal.body is :exit(_) { (signal.to, signal.from) } else { none }
}

// Turns what `told_peers` counts into what the signals carry.
proof fn read_news(
  before: Node<Text>,
  node: Node<Text>,
  call: Call,
  signals: [Signal<Text>],
  m: Monitor,
) {
  spec reason = call.reason()
  claim if node.told_peers(before, signals, reason, call.informed()) {
    (if carries(signals, :removal, m) { node.dropped(before, m) })
      and if node.is_news(before, m.target, m.watcher, :down(m.number, reason), reason) {
        carries(signals, :down, m)
      }
  }

  prove carries(signals, :removal, m)
    == (sendings(signals, m.watcher, m.target, :demonitor(m.number)) > 0)
  prove if sendings(signals, m.target, m.watcher, :down(m.number, reason)) > 0 {
    carries(signals, :down, m)
  }
}

// Something that happens to one of two connected nodes.
pub type Event =
  | call(Call)
  // The oldest signal in flight to it arrives.
  | deliver

spec fn Event.unlinks(self, a: TaskId, b: TaskId) -> Bool {
  self is :call(call) and call.unlinks(a, b)
}

// Whether these are all the signals in flight from one node to another, in order.
spec fn is_wire(from: Node<Text>, to: Node<Text>, wire: [Signal<Text>]) -> Bool {
  from.is_connected(to.id)
    and from.last_connection(to.id) == to.last_connection(from.id)
    and from.signals_sent(to.id) == to.signals_taken(from.id) + wire.size
    and every at, signal in wire {
      signal.from.node == from.id
        and signal.to.node == to.id
        and signal.connection == from.last_connection(to.id)
        and signal.sequence == to.signals_taken(from.id) + at + 1
    }
}

// Each of a node's monitors of its peer's tasks is known there, or else its request or its answer
// is in flight. No removal is in flight for it.
spec fn is_covered(
  node: Node<Text>,
  peer: Node<Text>,
  outbox: [Signal<Text>],
  inbox: [Signal<Text>],
) -> Bool {
  every m: Monitor {
    if m.watcher.node == node.id and m.target.node == peer.id {
      (if node.is_pending(m) {
        peer.is_pending(m) or carries(outbox, :request, m) or carries(inbox, :down, m)
      }) and if carries(outbox, :removal, m) { node.has_made(m) and not node.is_pending(m) }
    }
  }
}

spec fn is_in_step(
  node: Node<Text>,
  peer: Node<Text>,
  outbox: [Signal<Text>],
  inbox: [Signal<Text>],
) -> Bool {
  node.is_valid()
    and peer.is_valid()
    and is_wire(node, peer, outbox)
    and is_wire(peer, node, inbox)
    and is_covered(node, peer, outbox, inbox)
    and is_covered(peer, node, inbox, outbox)
}

// Makes a call, and puts its signals for the peer in flight. The connection between the two stays
// open, and carries only what they really sent. Other peers may do anything.
fn act(
  edit node: Node<Text>,
  peer: Node<Text>,
  edit outbox: List<Signal<Text>>,
  edit inbox: List<Signal<Text>>,
  event: Event,
) {
  proved require is_in_step(node, peer, outbox, inbox)
  claim is_in_step(node, peer, outbox, inbox)
  claim every a: TaskId, b: TaskId {
    if is_link_in_step(old node, peer, old outbox, old inbox, a, b) and not event.unlinks(a, b) {
      is_link_in_step(node, peer, outbox, inbox, a, b)
    }
  }

  if event is :call(call) and (call.is_about(peer.id) or call.is_from(peer.id)) { return }
  if event is :deliver and inbox.is_empty() { return }
  call: Call = match event {
    :call(given) => given
    :deliver => :receive(inbox.remove(0))
  }

  sent = apply(edit node, call).signals
  post(sent, peer.id, edit outbox)
  prove is_wire(node, peer, outbox)
  prove is_wire(peer, node, inbox)
  prove every m: Monitor, topic: Topic {
    carries(old inbox, topic, m)
      == (carries(inbox, topic, m) or (event is :deliver and takes(old node, call, topic, m)))
  }

  prove every a: TaskId, b: TaskId, topic: LinkTopic {
    carries_link(old inbox, topic, a, b)
      == (carries_link(inbox, topic, a, b)
        or (event is :deliver and takes_link(old node, call, topic, a, b)))
  }

  prove is_covered(node, peer, outbox, inbox)
  prove is_covered(peer, node, inbox, outbox)
  prove every a: TaskId, b: TaskId {
    if is_link_in_step(old node, peer, old outbox, old inbox, a, b) and not event.unlinks(a, b) {
      is_link_in_step(node, peer, outbox, inbox, a, b)
    }
  } by {
    prove a.node == node.id and b.node == peer.id
    prove not call.unlinks(a, b) and not takes_link(old node, call, :removal, b, a)
    prove acted_as_partner(old node, node, call, sent, a, b)
    prove every topic: LinkTopic {
      carries_link(outbox, topic, a, b)
        == (carries_link(old outbox, topic, a, b) or carries_link(sent, topic, a, b))
    }

    prove every topic: LinkTopic {
      takes_link(old node, call, topic, b, a)
        == (event is :deliver and is_on_link((old inbox)[0], topic, b, a))
    }

    prove keeps_order(node, peer, outbox, a, b)
    prove keeps_order(peer, node, inbox, b, a)
    prove is_link_covered(node, peer, outbox, inbox, a, b)
    prove is_link_covered(peer, node, inbox, outbox, b, a)
  }
}

fn Call.is_from(self, peer: NodeId) -> Bool {
  self is :receive(signal) and signal.from.node == peer
}

// Adds the signals that are for this peer to a wire.
fn post(signals: [Signal<Text>], peer: NodeId, edit wire: List<Signal<Text>>) {
  claim wire.size == (old wire).size + count_for(signals, peer)
  claim (old wire).is_prefix_of(wire)
  claim every at in (old wire).size..wire.size {
    any i, signal in signals {
      wire[at] == signal
        and signal.to.node == peer
        and at == (old wire).size + count_for(signals[..i], peer)
    }
  }

  claim every signal in signals { signal.to.node != peer or wire.has(signal) }

  for each in signals {
    if each.to.node == peer { wire.push(each) }
  }
}
