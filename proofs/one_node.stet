// What each call keeps true, for the laws about one node. `before` is the node before the call.

part of proved

// A task that has ended stays ended.
spec fn revived_nobody(before: Node<Text>, node: Node<Text>) -> Bool {
  every task: TaskId {
    if before.has_ended(task) { node.has_ended(task) }
  }
}

// A monitor fires just as it stops being pending, and is never pending again.
spec fn fired_when_over(
  before: Node<Text>,
  node: Node<Text>,
  call: Call,
  notices: [Notice<Text>],
) -> Bool {
  every m: Monitor {
    if before.has_made(m) {
      is_over = before.is_pending(m) and not node.is_pending(m)
      is_removal = call.removes(m)
      fires = is_over and node.is_running(m.watcher) and not is_removal
      node.has_made(m)
        and (if node.is_pending(m) { before.is_pending(m) and not is_removal })
        and firings(notices, m) == if fires { 1 } else { 0 }
    }
  }
}

// A kill that reaches a running task ends it, and its monitors fire.
spec fn ended_killed_task(
  before: Node<Text>,
  node: Node<Text>,
  call: Call,
  notices: [Notice<Text>],
) -> Bool {
  every sender: TaskId, target: TaskId {
    if call.brings(before, sender, target, :kill) {
      not node.is_running(target) and node.fired_once(before, notices)
    }
  }
}

spec fn linked_only_if_asked(before: Node<Text>, node: Node<Text>, call: Call) -> Bool {
  every a: TaskId, b: TaskId {
    if node.is_linked(a, b) { before.is_linked(a, b) or call.asks_to_link(a, b) }
  }
}

spec fn kept_waiting_for_acks(before: Node<Text>, node: Node<Text>, call: Call) -> Bool {
  every a: TaskId, b: TaskId {
    if before.awaited_ack(a, b) is some(number) and not call.ends_wait(a, b, number) {
      node.awaited_ack(a, b) == number
    }
  }
}

// Whether a task has no link to another and isn't asking for one, or else awaits an acknowledgment.
spec fn is_past_link(node: Node<Text>, call: Call, a: TaskId, b: TaskId) -> Bool {
  (not node.is_linked(a, b) and not call.asks_to_link(a, b))
    or (node.awaited_ack(a, b) is not none and not call.connects_or_disconnects(b.node))
}

// A remembered peer keeps its number, unless the call connects, disconnects or forgets that peer.
spec fn kept_remembered_numbers(before: Node<Text>, node: Node<Text>, call: Call) -> Bool {
  every peer: NodeId {
    if before.remembers(peer)
        and not call.connects_or_disconnects(peer)
        and not call.forgets(peer) {
      node.remembers(peer) and node.last_connection(peer) == before.last_connection(peer)
    }
  }
}

// The limit rises by one step at most, and only a peer's own connection can take it over the limit.
spec fn kept_numbers_under_limit(before: Node<Text>, node: Node<Text>, call: Call) -> Bool {
  before.forget_limit() <= node.forget_limit() <= before.forget_limit() + 1_000
    and every peer: NodeId {
      if before.last_connection(peer) <= before.forget_limit()
          and not call.connects_or_disconnects(peer) {
        node.last_connection(peer) <= node.forget_limit()
      }
    }
}
