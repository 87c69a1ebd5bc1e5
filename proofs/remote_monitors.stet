// What's true of a monitor between two nodes' tasks, for the law `run_two_nodes`.

part of proved

// What a signal says about a monitor.
type MonitorTopic = request | removal | down

spec fn is_on_monitor(signal: Signal<Text>, topic: MonitorTopic, m: Monitor) -> Bool {
  match topic {
    :request => says(signal, m.watcher, m.target, :monitor(m.number))
    :removal => says(signal, m.watcher, m.target, :demonitor(m.number))
    :down => signal.from == m.target
      and signal.to == m.watcher
      and signal.body is :down(number, _)
      and number == m.number
  }
}

spec fn carries_monitor(signals: [Signal<Text>], topic: MonitorTopic, m: Monitor) -> Bool {
  signals.any(signal => is_on_monitor(signal, topic, m))
}

spec fn takes_monitor(node: Node<Text>, call: Call, topic: MonitorTopic, m: Monitor) -> Bool {
  call is :receive(signal) and node.is_next(signal) and is_on_monitor(signal, topic, m)
}

// A watcher's node asks for each new monitor, and only withdraws one that it has given up.
spec fn acted_as_watcher(
  before: Node<Text>,
  node: Node<Text>,
  call: Call,
  signals: [Signal<Text>],
  m: Monitor,
) -> Bool {
  (if node.is_pending(m) and not before.is_pending(m) { carries_monitor(signals, :request, m) })
    and (if carries_monitor(signals, :removal, m) {
      before.is_pending(m) and not node.is_pending(m)
    })
    and if takes_monitor(before, call, :down, m) { not node.is_pending(m) }
}

// A target's node keeps a monitor until it's withdrawn, or else says that it's down.
spec fn acted_as_target(
  before: Node<Text>,
  node: Node<Text>,
  call: Call,
  signals: [Signal<Text>],
  m: Monitor,
) -> Bool {
  if before.is_pending(m) or takes_monitor(before, call, :request, m) {
    node.is_pending(m)
      or carries_monitor(signals, :down, m)
      or takes_monitor(before, call, :removal, m)
  }
}

// Turns what `told_peers` counts into what the signals carry.
proof fn read_monitor_news(
  before: Node<Text>,
  node: Node<Text>,
  call: Call,
  signals: [Signal<Text>],
  m: Monitor,
) {
  spec reason = call.reason()
  claim if node.told_peers(before, signals, reason, call.informed()) {
    (if carries_monitor(signals, :removal, m) { node.dropped(before, m) })
      and if node.is_news(before, m.target, m.watcher, :down(m.number, reason), reason) {
        carries_monitor(signals, :down, m)
      }
  }

  prove carries_monitor(signals, :removal, m)
    == (sendings(signals, m.watcher, m.target, :demonitor(m.number)) > 0)
  prove if sendings(signals, m.target, m.watcher, :down(m.number, reason)) > 0 {
    carries_monitor(signals, :down, m)
  }
}

// Each of a node's monitors of its peer's tasks is known there, or else its request or its answer
// is in flight. No removal is in flight for it.
spec fn are_monitors_covered(
  node: Node<Text>,
  peer: Node<Text>,
  outbox: [Signal<Text>],
  inbox: [Signal<Text>],
) -> Bool {
  every m: Monitor {
    if m.watcher.node == node.id and m.target.node == peer.id {
      (if node.is_pending(m) {
        peer.is_pending(m)
          or carries_monitor(outbox, :request, m)
          or carries_monitor(inbox, :down, m)
      }) and if carries_monitor(outbox, :removal, m) { node.has_made(m) and not node.is_pending(m) }
    }
  }
}
