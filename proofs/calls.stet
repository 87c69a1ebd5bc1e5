// What the laws of proved.stet need to know of a single call, whichever it is. Each claim is under
// the laws that use it, and its terms are in one_node.stet or two_nodes.stet.

part of proved

// Makes a call. One that's refused has no effects.
fn apply(edit node: Node<Text>, call: Call) -> Effects<Text> {
  proved require node.is_valid()

  // For every law.
  claim node.is_valid() and node.id == old node.id and revived_nobody(old node, node)

  // For `watch`.
  claim fired_when_over(old node, node, call, result.notices)

  // For `call_once`. The first is for `count_stops` too.
  claim node.listed_once(old node, result.stops, call.reporter())
  claim every stop in result.stops { is_deserved(old node, call, stop) }
  claim ended_killed_task(old node, node, call, result.notices)

  // For `unlink_for_good` and `unlink_and_wait`.
  claim linked_only_if_asked(old node, node, call) and kept_waiting_for_acks(old node, node, call)
  claim every a: TaskId, b: TaskId {
    if is_past_link(old node, call, a, b) { not affects(result, a, b) }
  } by {
    prove if (old node).is_linked(a, b) {
      node.is_connected(b.node) and not (old node).is_running(b)
    }

    prove if (old node).is_linked(a, b) { stops_of(result.stops, b) == 0 }
    prove if (old node).is_linked(a, b) { not result.stops.any(stop => stop.task == b) }
    prove not result.stops.any(stop => stop.task == a and stop.cause == b and stop.kind is :link)

    prove exit_notices(result.notices, a, b) == 0
  }

  // For `finish_handshake`.
  claim kept_remembered_numbers(old node, node, call)

  // For `serve_newcomer`.
  claim kept_numbers_under_limit(old node, node, call)

  // For `run_two_nodes`: its signals, its monitors and its links.
  claim kept_signals_in_order(old node, node, call, result.signals)
  claim every m: Monitor {
    if m.watcher.node == node.id and stays_connected(old node, call, m.target.node) {
      acted_as_watcher(old node, node, call, result.signals, m)
    }
  } by {
    read_monitor_news(old node, node, call, result.signals, m)
  }

  claim every m: Monitor {
    if m.target.node == node.id and stays_connected(old node, call, m.watcher.node) {
      acted_as_target(old node, node, call, result.signals, m)
    }
  } by {
    read_monitor_news(old node, node, call, result.signals, m)
  }

  claim every a: TaskId, b: TaskId {
    if a.node == node.id and stays_connected(old node, call, b.node) {
      acted_as_partner(old node, node, call, result.signals, a, b)
    }
  } by {
    read_link_news(old node, node, call, result.signals, a, b)
  }

  var out = Effects<Text> {}
  {
    match call {
      :spawn(traps_exits) => _ = node.spawn(traps_exits)
      :set_traps_exits(task, traps_exits) => node.set_traps_exits(task, traps_exits)
      :exit(task, reason) => out = node.exit(task, reason)
      :request_exit(sender, target, reason) => out = node.request_exit(sender, target, reason)
      :kill(sender, target) => out = node.kill(sender, target)
      :link(task, other) => out = node.link(task, other)
      :unlink(task, other) => out = node.unlink(task, other)
      :monitor(watcher, target) => out = node.monitor(watcher, target).1
      :demonitor(monitor) => out = node.demonitor(monitor)
      :register(task, name) => node.register(task, name)
      :unregister(name) => node.unregister(name)
      :begin_handshake(peer) => node.begin_handshake(peer)
      :connect(peer, connection) => out = node.connect(peer, connection)
      :disconnect(peer, connection) => out = node.disconnect(peer, connection)
      :forget(peer) => node.forget(peer)
      :receive(signal) => out = node.receive(signal)
    }
  } catch _ {}

  out
}
