// The terms in which the claims say what a node sends, and what it does with each signal.

part of links

// The order of signals

// Returns how many signals have been sent on the open connection to a peer.
pub spec fn Node.signals_sent(self, peer: NodeId) -> Int { @connections.signals_sent(peer) }

// Returns how many signals have been taken from it.
pub spec fn Node.signals_taken(self, peer: NodeId) -> Int { @connections.signals_taken(peer) }

// Whether a signal is on the open connection, and directly follows the last one taken from it.
pub spec fn Node.is_next(self, signal: Signal<R>) -> Bool {
  peer = signal.from.node
  @is_connected(peer)
    and signal.connection == @last_connection(peer)
    and signal.sequence == @signals_taken(peer) + 1
}

// Whether a connection was lost, or else its signal with this number has already been taken.
pub spec fn Node.has_passed(self, peer: NodeId, connection: Int, sequence: Int) -> Bool {
  @has_lost(peer, connection)
    or (connection == @last_connection(peer) and sequence <= @signals_taken(peer))
}

// What is sent

pub spec fn says<R: Copy + Owned>(
  signal: Signal<R>,
  from: TaskId,
  to: TaskId,
  body: Body<R>,
) -> Bool {
  signal.from == from and signal.to == to and identical(signal.body, body)
}

// Whether just this signal was sent. Nothing is sent if there's no body, or no connection for it.
pub spec fn Node.sent_just(
  self,
  signals: [Signal<R>],
  from: TaskId,
  to: TaskId,
  body: Body<R>?,
) -> Bool {
  if body is some(sent) and @is_connected(to.node) {
    signals.size == 1 and says(signals[0], from, to, sent)
  } else {
    signals.is_empty()
  }
}

// Counts the signals that say this.
pub spec fn sendings<R: Copy + Owned>(
  signals: [Signal<R>],
  from: TaskId,
  to: TaskId,
  body: Body<R>,
) -> Int {
  signals.count(signal => says(signal, from, to, body))
}

// Whether this signal is news of a link or a monitor that has gone, for a peer that can still hear
// it.
pub spec fn Node.is_news(
  self,
  before: Node<R>,
  from: TaskId,
  to: TaskId,
  body: Body<R>,
  reason: Reason<R>,
) -> Bool {
  @is_connected(to.node)
    and @last_connection(to.node) == before.last_connection(to.node)
    and match body {
      :exit(given) =>
        identical(given, reason) and before.is_linked(from, to) and not @is_linked(from, to)
      :down(number, given) =>
        identical(given, reason) and @dropped(before, Monitor { watcher: to, target: from, number })
      :demonitor(number) => @dropped(before, Monitor { watcher: from, target: to, number })
      else => false
    }
}

// When tasks end, each piece of news is sent once, from a task of this node, and nothing else is
// sent. If an exit came as a signal, `informed` is its link, whose other end already knows.
pub spec fn Node.told_peers(
  self,
  before: Node<R>,
  signals: [Signal<R>],
  reason: Reason<R>,
  informed: (TaskId, TaskId)?,
) -> Bool {
  (every signal in signals { signal.from.node == @id })
    and every from: TaskId, to: TaskId, body: Body<R> {
      is_known = body is :exit(_) and informed == (from, to)
      sendings(signals, from, to, body)
        == if @is_news(before, from, to, body, reason) and not is_known { 1 } else { 0 }
    }
}

// What a signal does

// Whether a signal is a kill, or else an exit or a request with an abnormal reason.
pub spec fn is_fatal<R: Copy + Owned>(body: Body<R>) -> Bool {
  body is :kill or (body is :exit(reason) | :exit_request(reason) and reason is not :normal)
}

// Returns the answer that a signal is owed. A link or a monitor that finds its target gone mustn't
// be left waiting, unless that target's own unlink is already on its way.
pub spec fn Node.answer_to(self, to: TaskId, from: TaskId, body: Body<R>) -> Body<R>? {
  match body {
    :link if not @is_running(to) and not @is_unlinking(to, from) => :link_failed
    :monitor(number) if not @is_running(to) => :down(number, :no_task)
    :unlink(number) => :unlink_ack(number)
    else => none
  }
}

// Returns the notice that a task is owed for a signal other than an exit.
pub spec fn Node.notice_for(self, to: TaskId, from: TaskId, body: Body<R>) -> Notice<R>? {
  match body {
    :link_failed if @has_firm_link(to, from) => Notice {
      to,
      about: from,
      kind: :link_failed,
      reason: :no_task,
    }
    :down(number, reason) => {
      monitor = Monitor { watcher: to, target: from, number }
      if @is_pending(monitor) {
        Notice { to, about: from, kind: :down(monitor), reason }
      } else {
        none
      }
    }
    :exit_request(reason) if @traps_exits(to) => Notice {
      to,
      about: from,
      kind: :exit_request,
      reason,
    }
    else => none
  }
}

// A signal gives just the answer and the notice that it's owed, unless it ends a link with an exit,
// or is a request or a kill that stops its target.
pub spec fn Node.answered(
  self,
  before: Node<R>,
  to: TaskId,
  from: TaskId,
  body: Body<R>,
  out: Effects<R>,
) -> Bool {
  ends_link = body is :exit(_) and before.has_firm_link(to, from)
  if not ends_link and before.stop_for(to, from, body) is none {
    @sent_just(out.signals, to, from, before.answer_to(to, from, body))
      and is_just(out.notices, before.notice_for(to, from, body))
  }
}

// Whether two tasks should be linked once this node has taken a signal from one to the other.
pub spec fn Node.links_after(self, to: TaskId, from: TaskId, body: Body<R>) -> Bool {
  match body {
    :link => @is_linked(to, from) or (@is_running(to) and not @is_unlinking(to, from))
    :link_failed | :exit(_) => @is_linked(to, from) and not @has_firm_link(to, from)
    :unlink(_) => false
    :unlink_ack(_) | :monitor(_) | :demonitor(_) | :down(_, _) => @is_linked(to, from)
    :exit_request(_) | :kill => @is_linked(to, from) and @stop_for(to, from, body) is none
  }
}

// Apart from the one between these two tasks, the links left are those that haven't lost a task.
pub spec fn Node.kept_other_links(self, before: Node<R>, to: TaskId, from: TaskId) -> Bool {
  every a: TaskId, b: TaskId {
    is_pair(a, b, to, from)
      or @is_linked(a, b) == (before.is_linked(a, b) and @is_reachable(a) and @is_reachable(b))
  }
}

// After a signal, the monitors are those that haven't lost a task, less the one that it says is
// down or removed, and with the one that it asks for if that one's target is running.
pub spec fn Node.updated_monitors(
  self,
  before: Node<R>,
  to: TaskId,
  from: TaskId,
  body: Body<R>,
) -> Bool {
  every m: Monitor {
    is_ours = m.watcher == to and m.target == from
    is_theirs = m.watcher == from and m.target == to
    is_added = is_theirs and body is :monitor(number) and number == m.number
    is_removed = is_theirs and body is :demonitor(number) and number == m.number
    is_down = is_ours and body is :down(number, _) and number == m.number
    is_live = @is_reachable(m.watcher) and @is_reachable(m.target)
    @is_pending(m)
      == ((before.is_pending(m) or is_added) and is_live and not is_removed and not is_down)
  }
}

// An exit that came as a signal ended its link, and spread just as a local one would.
pub spec fn Node.took_exit(
  self,
  before: Node<R>,
  to: TaskId,
  from: TaskId,
  reason: Reason<R>,
  out: Effects<R>,
) -> Bool {
  not @is_linked(to, from)
    and @is_addressed(out, reason)
    and @told_of_exits_once(before, out.notices)
    and @told_peers(before, out.signals, reason, (to, from))
    and leads_back_to_tasks(out.stops, [from])
    and (every stop in out.stops { (stop.cause == from) == (stop.task == to) })
    and if reason is not :normal { @left_no_orphans(before) }
}

// A signal about a link that's gone stops nobody and tells nobody, even if the task has linked
// again since its unlink. While the unlink is pending, it doesn't bring the link back either.
pub spec fn Node.ignored_old_link(
  self,
  before: Node<R>,
  to: TaskId,
  from: TaskId,
  body: Body<R>,
  out: Effects<R>,
) -> Bool {
  if body is :link | :link_failed | :exit(_) and not before.has_firm_link(to, from) {
    @stopped_nobody(before, out.stops)
      and out.notices.is_empty()
      and if before.is_unlinking(to, from) { identical(@links, before.links) }
  }
}
