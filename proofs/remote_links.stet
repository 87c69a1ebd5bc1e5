// What's true of a link between two nodes' tasks, while neither of them unlinks, for the law
// `run_two_nodes`.

part of proved

// What a signal says about a link.
type LinkTopic = request | removal | end

spec fn is_on_link(signal: Signal<Text>, topic: LinkTopic, from: TaskId, to: TaskId) -> Bool {
  signal.from == from and signal.to == to and match topic {
    :request => signal.body is :link
    :removal => signal.body is :unlink(_)
    :end => signal.body is :exit(_) | :link_failed
  }
}

spec fn carries_link(signals: [Signal<Text>], topic: LinkTopic, from: TaskId, to: TaskId) -> Bool {
  signals.any(signal => is_on_link(signal, topic, from, to))
}

spec fn takes_link(
  node: Node<Text>,
  call: Call,
  topic: LinkTopic,
  from: TaskId,
  to: TaskId,
) -> Bool {
  call is :receive(signal) and node.is_next(signal) and is_on_link(signal, topic, from, to)
}

// A node asks for each link that its task makes, and keeps a link until either task is known to
// have ended.
spec fn acted_as_partner(
  before: Node<Text>,
  node: Node<Text>,
  call: Call,
  signals: [Signal<Text>],
  local: TaskId,
  remote: TaskId,
) -> Bool {
  is_asked = takes_link(before, call, :request, remote, local)
  is_told = takes_link(before, call, :end, remote, local)
  tells = carries_link(signals, :end, local, remote)
  has_unlink = before.awaited_ack(local, remote) is not none
    or call.unlinks(local, remote)
    or takes_link(before, call, :removal, remote, local)
  if not has_unlink {
    node.awaited_ack(local, remote) is none
      and not carries_link(signals, :removal, local, remote)
      and (if tells { not node.is_running(local) })
      and (if carries_link(signals, :request, local, remote) { node.is_linked(local, remote) })
      and (if is_told { not node.is_linked(local, remote) })
      and (if before.is_linked(local, remote) or is_asked {
        node.is_linked(local, remote) or tells or is_told
      })
      and if node.is_linked(local, remote) {
        before.is_linked(local, remote)
          or is_asked
          or carries_link(signals, :request, local, remote)
      }
  }
}

// Turns what `told_peers` counts into what the signals carry.
proof fn read_link_news(
  before: Node<Text>,
  node: Node<Text>,
  call: Call,
  signals: [Signal<Text>],
  a: TaskId,
  b: TaskId,
) {
  spec reason = call.reason()
  claim if node.told_peers(before, signals, reason, call.informed()) {
    is_news = node.is_news(before, a, b, :exit(reason), reason) and call.informed() != (a, b)
    carries_link(signals, :end, a, b) == is_news
      and not carries_link(signals, :request, a, b)
      and not carries_link(signals, :removal, a, b)
  }

  prove every signal in signals { sendings(signals, signal.from, signal.to, signal.body) > 0 }
}

spec fn Call.unlinks(self, a: TaskId, b: TaskId) -> Bool {
  self is :unlink(task, other) and is_pair(task, other, a, b)
}

// If this end has the link, then so has the other, or else the request or the other task's end is
// in flight.
spec fn is_link_covered(
  node: Node<Text>,
  peer: Node<Text>,
  outbox: [Signal<Text>],
  inbox: [Signal<Text>],
  local: TaskId,
  remote: TaskId,
) -> Bool {
  (node.is_running(local) or node.has_ended(local))
    and node.awaited_ack(local, remote) is none
    and not carries_link(outbox, :removal, local, remote)
    and (if carries_link(outbox, :end, local, remote) { node.has_ended(local) })
    and keeps_order(node, peer, outbox, local, remote)
    and if node.is_linked(local, remote) {
      peer.is_linked(remote, local)
        or carries_link(outbox, :request, local, remote)
        or carries_link(inbox, :end, remote, local)
    }
}

// A request in flight for a link that this end has lost is followed by the news of that, unless
// it's the other task that ended.
spec fn keeps_order(
  node: Node<Text>,
  peer: Node<Text>,
  outbox: [Signal<Text>],
  local: TaskId,
  remote: TaskId,
) -> Bool {
  node.is_linked(local, remote) or peer.has_ended(remote) or every request in outbox {
    if is_on_link(request, :request, local, remote) {
      outbox.any(end => is_on_link(end, :end, local, remote) and end.sequence > request.sequence)
    }
  }
}

spec fn is_link_in_step(
  node: Node<Text>,
  peer: Node<Text>,
  outbox: [Signal<Text>],
  inbox: [Signal<Text>],
  local: TaskId,
  remote: TaskId,
) -> Bool {
  opaque
  is_link_covered(node, peer, outbox, inbox, local, remote)
    and is_link_covered(peer, node, inbox, outbox, remote, local)
}
