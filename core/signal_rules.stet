// The terms in which the claims say what a node sends, and how it answers. None of this is
// compiled.

part of links

// Returns how many signals have been sent on the open connection to a peer.
pub spec fn Node.signals_sent(self, peer: NodeId) -> Int { @connections.signals_sent(peer) }

// Returns how many signals have been taken from it.
pub spec fn Node.signals_taken(self, peer: NodeId) -> Int { @connections.signals_taken(peer) }

// Whether just this signal was sent. Nothing is sent if there's no body, or no connection for it.
pub spec fn Node.sent_just(
  self,
  signals: [Signal<R>],
  from: TaskId,
  to: TaskId,
  body: Body<R>?,
) -> Bool {
  if body is some(sent) and @is_connected(to.node) {
    signals.size == 1 and says(signals[0], from, to, sent)
  } else {
    signals.is_empty()
  }
}

pub spec fn says<R: Copy + Owned>(
  signal: Signal<R>,
  from: TaskId,
  to: TaskId,
  body: Body<R>,
) -> Bool {
  signal.from == from and signal.to == to and identical(signal.body, body)
}

// Returns the answer that a signal is owed. A link or a monitor that finds its target gone mustn't
// be left waiting, unless that target's own unlink is already on its way.
pub spec fn Node.answer_to(self, to: TaskId, from: TaskId, body: Body<R>) -> Body<R>? {
  match body {
    :link if not @is_running(to) and not @is_unlinking(to, from) => :link_failed
    :monitor(number) if not @is_running(to) => :down(number, :no_task)
    :unlink(number) => :unlink_ack(number)
    else => none
  }
}

// Returns the notice that a task is owed for a signal other than an exit.
pub spec fn Node.notice_for(self, to: TaskId, from: TaskId, body: Body<R>) -> Notice<R>? {
  match body {
    :link_failed if @has_firm_link(to, from) => Notice {
      to,
      about: from,
      kind: :link_failed,
      reason: :no_task,
    }
    :down(number, reason) => {
      monitor = Monitor { watcher: to, target: from, number }
      if @is_pending(monitor) {
        Notice { to, about: from, kind: :down(monitor), reason }
      } else {
        none
      }
    }
    :exit_request(reason) if @traps_exits(to) => Notice {
      to,
      about: from,
      kind: :exit_request,
      reason,
    }
    else => none
  }
}

// A signal gives just the answer and the notice that it's owed, unless it ends a link with an exit,
// or is a request or a kill that stops its target.
pub spec fn Node.answered(
  self,
  before: Node<R>,
  to: TaskId,
  from: TaskId,
  body: Body<R>,
  out: Effects<R>,
) -> Bool {
  ends_link = body is :exit(_) and before.has_firm_link(to, from)
  if not ends_link and before.stop_for(to, from, body) is none {
    @sent_just(out.signals, to, from, before.answer_to(to, from, body))
      and is_just(out.notices, before.notice_for(to, from, body))
  }
}

// Counts the signals that say this.
pub spec fn sendings<R: Copy + Owned>(
  signals: [Signal<R>],
  from: TaskId,
  to: TaskId,
  body: Body<R>,
) -> Int {
  signals.count(signal => says(signal, from, to, body))
}

// Whether this signal is news of a link or a monitor that has gone, for a peer that can still hear
// it.
pub spec fn Node.is_news(
  self,
  before: Node<R>,
  from: TaskId,
  to: TaskId,
  body: Body<R>,
  reason: Reason<R>,
) -> Bool {
  @is_connected(to.node)
    and @last_connection(to.node) == before.last_connection(to.node)
    and match body {
      :exit(given) =>
        identical(given, reason) and before.is_linked(from, to) and not @is_linked(from, to)
      :down(number, given) =>
        identical(given, reason) and @dropped(before, Monitor { watcher: to, target: from, number })
      :demonitor(number) => @dropped(before, Monitor { watcher: from, target: to, number })
      else => false
    }
}

pub spec fn Node.dropped(self, before: Node<R>, monitor: Monitor) -> Bool {
  before.is_pending(monitor) and not @is_pending(monitor)
}

// When tasks end, each piece of news is sent once, from a task of this node, and nothing else is
// sent. If an exit came as a signal, `informed` is its link, whose other end already knows.
pub spec fn Node.told_peers(
  self,
  before: Node<R>,
  signals: [Signal<R>],
  reason: Reason<R>,
  informed: (TaskId, TaskId)?,
) -> Bool {
  (every signal in signals { signal.from.node == @id })
    and every from: TaskId, to: TaskId, body: Body<R> {
      is_known = body is :exit(_) and informed == (from, to)
      sendings(signals, from, to, body)
        == if @is_news(before, from, to, body, reason) and not is_known { 1 } else { 0 }
    }
}
