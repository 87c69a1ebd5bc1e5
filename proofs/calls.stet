// What the laws of proved.stet need to know of a single call, whichever it is.

part of proved

// Makes a call. One that's refused has no effects.
fn apply(edit node: Node<Text>, call: Call) -> Effects<Text> {
  proved require node.is_valid()
  claim node.is_valid() and node.id == old node.id
  claim every task: TaskId {
    if (old node).has_ended(task) { node.has_ended(task) }
  }

  claim node.listed_once(old node, result.stops, call.reporter())
  claim every stop in result.stops { is_deserved(old node, call, stop) }
  claim every sender: TaskId, target: TaskId {
    if call.brings(old node, sender, target, :kill) {
      not node.is_running(target) and node.fired_once(old node, result.notices)
    }
  }

  // A monitor fires just as it stops being pending, and is never pending again.
  claim every m: Monitor {
    if (old node).has_made(m) {
      is_over = (old node).is_pending(m) and not node.is_pending(m)
      is_removal = call.removes(m)
      fires = is_over and node.is_running(m.watcher) and not is_removal
      node.has_made(m)
        and (if node.is_pending(m) { (old node).is_pending(m) and not is_removal })
        and firings(result.notices, m) == if fires { 1 } else { 0 }
    }
  }

  claim every a: TaskId, b: TaskId {
    if node.is_linked(a, b) { (old node).is_linked(a, b) or call.asks_to_link(a, b) }
  }

  claim every a: TaskId, b: TaskId {
    if (old node).awaited_ack(a, b) is some(number) and not call.ends_wait(a, b, number) {
      node.awaited_ack(a, b) == number
    }
  }

  claim every peer: NodeId {
    if (old node).remembers(peer)
        and not call.connects_or_disconnects(peer)
        and not call.forgets(peer) {
      node.remembers(peer) and node.last_connection(peer) == (old node).last_connection(peer)
    }
  }

  claim (old node).forget_limit() <= node.forget_limit() <= (old node).forget_limit() + 1_000
  claim every peer: NodeId {
    if (old node).last_connection(peer) <= (old node).forget_limit()
        and not call.connects_or_disconnects(peer) {
      node.last_connection(peer) <= node.forget_limit()
    }
  }

  // The rest, apart from the last, are for the law about two nodes.
  claim every peer: NodeId {
    if (old node).is_connected(peer) and not call.connects_or_disconnects(peer) {
      kept_connection(old node, node, peer, result.signals)
    }
  }

  claim every peer: NodeId {
    if not call.connects_or_disconnects(peer) {
      is_taken = call is :receive(signal)
        and signal.to.node == node.id
        and signal.from.node == peer
        and (old node).is_next(signal)
      node.signals_taken(peer) == (old node).signals_taken(peer) + if is_taken { 1 } else { 0 }
    }
  }

  claim every signal in result.signals { signal.from.node == node.id }
  claim every m: Monitor {
    if m.watcher.node == node.id
        and (old node).is_connected(m.target.node)
        and not call.connects_or_disconnects(m.target.node) {
      acted_as_watcher(old node, node, call, result.signals, m)
    }
  } by {
    read_monitor_news(old node, node, call, result.signals, m)
  }

  claim every m: Monitor {
    if m.target.node == node.id
        and (old node).is_connected(m.watcher.node)
        and not call.connects_or_disconnects(m.watcher.node) {
      acted_as_target(old node, node, call, result.signals, m)
    }
  } by {
    read_monitor_news(old node, node, call, result.signals, m)
  }

  claim every a: TaskId, b: TaskId {
    if a.node == node.id
        and (old node).is_connected(b.node)
        and not call.connects_or_disconnects(b.node) {
      acted_as_partner(old node, node, call, result.signals, a, b)
    }
  } by {
    read_link_news(old node, node, call, result.signals, a, b)
  }

  // A link that was removed, or whose unlink is pending, affects nobody.
  claim every a: TaskId, b: TaskId {
    if is_past_link(old node, call, a, b) { not affects(result, a, b) }
  } by {
    prove if (old node).is_linked(a, b) {
      node.is_connected(b.node) and not (old node).is_running(b)
    }

    prove if (old node).is_linked(a, b) { stops_of(result.stops, b) == 0 }
    prove if (old node).is_linked(a, b) { not result.stops.any(stop => stop.task == b) }
    prove not result.stops.any(stop => stop.task == a and stop.cause == b and stop.kind is :link)

    prove exit_notices(result.notices, a, b) == 0
  }

  var out = Effects<Text> {}
  {
    match call {
      :spawn(traps_exits) => _ = node.spawn(traps_exits)
      :set_traps_exits(task, traps_exits) => node.set_traps_exits(task, traps_exits)
      :exit(task, reason) => out = node.exit(task, reason)
      :request_exit(sender, target, reason) => out = node.request_exit(sender, target, reason)
      :kill(sender, target) => out = node.kill(sender, target)
      :link(task, other) => out = node.link(task, other)
      :unlink(task, other) => out = node.unlink(task, other)
      :monitor(watcher, target) => out = node.monitor(watcher, target).1
      :demonitor(monitor) => out = node.demonitor(monitor)
      :register(task, name) => node.register(task, name)
      :unregister(name) => node.unregister(name)
      :begin_handshake(peer) => node.begin_handshake(peer)
      :connect(peer, connection) => out = node.connect(peer, connection)
      :disconnect(peer, connection) => out = node.disconnect(peer, connection)
      :forget(peer) => node.forget(peer)
      :receive(signal) => out = node.receive(signal)
    }
  } catch _ {}

  out
}

// Whether a task has no link to another and isn't asking for one, or else awaits an acknowledgment.
spec fn is_past_link(node: Node<Text>, call: Call, a: TaskId, b: TaskId) -> Bool {
  (not node.is_linked(a, b) and not call.asks_to_link(a, b))
    or (node.awaited_ack(a, b) is not none and not call.connects_or_disconnects(b.node))
}
