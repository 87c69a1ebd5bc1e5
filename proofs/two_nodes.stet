// Two nodes, and the signals in flight between them, for the law `run_two_nodes`. What those
// signals say is in remote_monitors.stet and remote_links.stet.

part of proved

// Whether a node is connected to a peer, and this call neither loses nor replaces that connection.
spec fn stays_connected(node: Node<Text>, call: Call, peer: NodeId) -> Bool {
  node.is_connected(peer) and not call.connects_or_disconnects(peer)
}

// A call sends only from its own node, numbers its signals in order, and takes only the next one.
spec fn kept_signals_in_order(
  before: Node<Text>,
  node: Node<Text>,
  call: Call,
  signals: [Signal<Text>],
) -> Bool {
  (every signal in signals { signal.from.node == node.id })
    and (every peer: NodeId {
      if stays_connected(before, call, peer) { kept_connection(before, node, peer, signals) }
    })
    and every peer: NodeId {
      if not call.connects_or_disconnects(peer) {
        is_taken = call is :receive(signal)
          and signal.to.node == node.id
          and signal.from.node == peer
          and before.is_next(signal)
        node.signals_taken(peer) == before.signals_taken(peer) + if is_taken { 1 } else { 0 }
      }
    }
}

// Whether a connection is still open, and its signals among these go on from its earlier ones.
spec fn kept_connection(
  before: Node<Text>,
  node: Node<Text>,
  peer: NodeId,
  signals: [Signal<Text>],
) -> Bool {
  node.is_connected(peer)
    and node.last_connection(peer) == before.last_connection(peer)
    and node.signals_sent(peer) == before.signals_sent(peer) + count_for(signals, peer)
    and every at, signal in signals {
      if signal.to.node == peer {
        signal.connection == node.last_connection(peer)
          and signal.sequence == before.signals_sent(peer) + count_for(signals[..at], peer) + 1
      }
    }
}

// Returns the reason that tasks end with, if this call ends any. For any other call the answer is
// arbitrary, which is harmless: `read_monitor_news` and `read_link_news` only conclude something
// if `told_peers` holds with this reason, so a wrong one can't make a false claim provable.
spec fn Call.reason(self) -> Reason<Text> {
  match self {
    :exit(_, reason) | :request_exit(_, _, reason) => reason
    :kill(_, _) => :killed
    :receive(signal) => if signal.body is :exit(reason) | :exit_request(reason) {
      reason
    } else {
      :killed
    }
    else => :no_connection
  }
}

// Returns the link whose other end already knows of this call.
spec fn Call.informed(self) -> (TaskId, TaskId)? {
  if self is :receive(signal) and signal.body is :exit(_) { (signal.to, signal.from) } else { none }
}

// Something that happens to one of two connected nodes.
pub type Event =
  | call(Call)
  // The oldest signal in flight to it arrives.
  | deliver

spec fn Event.unlinks(self, a: TaskId, b: TaskId) -> Bool {
  self is :call(call) and call.unlinks(a, b)
}

// Whether these are all the signals in flight from one node to another, in order.
spec fn is_wire(from: Node<Text>, to: Node<Text>, wire: [Signal<Text>]) -> Bool {
  from.is_connected(to.id)
    and from.last_connection(to.id) == to.last_connection(from.id)
    and from.signals_sent(to.id) == to.signals_taken(from.id) + wire.size
    and every at, signal in wire {
      signal.from.node == from.id
        and signal.to.node == to.id
        and signal.connection == from.last_connection(to.id)
        and signal.sequence == to.signals_taken(from.id) + at + 1
    }
}

spec fn is_in_step(
  node: Node<Text>,
  peer: Node<Text>,
  outbox: [Signal<Text>],
  inbox: [Signal<Text>],
) -> Bool {
  node.is_valid()
    and peer.is_valid()
    and is_wire(node, peer, outbox)
    and is_wire(peer, node, inbox)
    and are_monitors_covered(node, peer, outbox, inbox)
    and are_monitors_covered(peer, node, inbox, outbox)
}

// Makes a call, and puts its signals for the peer in flight. The connection between the two stays
// open, and carries only what they really sent. Other peers may do anything.
fn act(
  edit node: Node<Text>,
  peer: Node<Text>,
  edit outbox: List<Signal<Text>>,
  edit inbox: List<Signal<Text>>,
  event: Event,
) {
  proved require is_in_step(node, peer, outbox, inbox)
  claim is_in_step(node, peer, outbox, inbox)
  claim every a: TaskId, b: TaskId {
    if is_link_in_step(old node, peer, old outbox, old inbox, a, b) and not event.unlinks(a, b) {
      is_link_in_step(node, peer, outbox, inbox, a, b)
    }
  }

  if event is :call(call) and (call.connects_or_disconnects(peer.id) or call.is_from(peer.id)) {
    return
  }

  if event is :deliver and inbox.is_empty() { return }
  call: Call = match event {
    :call(given) => given
    :deliver => :receive(inbox.remove(0))
  }

  sent = apply(edit node, call).signals
  post(sent, peer.id, edit outbox)
  prove is_wire(node, peer, outbox)
  prove is_wire(peer, node, inbox)
  prove every m: Monitor, topic: MonitorTopic {
    carries_monitor(old inbox, topic, m)
      == (carries_monitor(inbox, topic, m)
        or (event is :deliver and takes_monitor(old node, call, topic, m)))
  }

  prove every a: TaskId, b: TaskId, topic: LinkTopic {
    carries_link(old inbox, topic, a, b)
      == (carries_link(inbox, topic, a, b)
        or (event is :deliver and takes_link(old node, call, topic, a, b)))
  }

  prove are_monitors_covered(node, peer, outbox, inbox)
  prove are_monitors_covered(peer, node, inbox, outbox)
  prove every a: TaskId, b: TaskId {
    if is_link_in_step(old node, peer, old outbox, old inbox, a, b) and not event.unlinks(a, b) {
      is_link_in_step(node, peer, outbox, inbox, a, b)
    }
  } by {
    prove a.node == node.id and b.node == peer.id
    prove not call.unlinks(a, b) and not takes_link(old node, call, :removal, b, a)
    prove acted_as_partner(old node, node, call, sent, a, b)
    prove every topic: LinkTopic {
      carries_link(outbox, topic, a, b)
        == (carries_link(old outbox, topic, a, b) or carries_link(sent, topic, a, b))
    }

    prove every topic: LinkTopic {
      takes_link(old node, call, topic, b, a)
        == (event is :deliver and is_on_link((old inbox)[0], topic, b, a))
    }

    prove keeps_order(node, peer, outbox, a, b)
    prove keeps_order(peer, node, inbox, b, a)
    prove is_link_covered(node, peer, outbox, inbox, a, b)
    prove is_link_covered(peer, node, inbox, outbox, b, a)
  }
}

fn Call.is_from(self, peer: NodeId) -> Bool {
  self is :receive(signal) and signal.from.node == peer
}

// Adds the signals that are for this peer to a wire.
fn post(signals: [Signal<Text>], peer: NodeId, edit wire: List<Signal<Text>>) {
  claim wire.size == (old wire).size + count_for(signals, peer)
  claim (old wire).is_prefix_of(wire)
  claim every at in (old wire).size..wire.size {
    any i, signal in signals {
      wire[at] == signal
        and signal.to.node == peer
        and at == (old wire).size + count_for(signals[..i], peer)
    }
  }

  claim every signal in signals { signal.to.node != peer or wire.has(signal) }

  for each in signals {
    if each.to.node == peer { wire.push(each) }
  }
}
