// The terms that the claims are written in. None of this is compiled.

part of links

// Whether a task may still be running, as far as this node knows.
pub spec fn Node.is_reachable(self, task: TaskId) -> Bool {
  @is_running(task) or @is_connected(task.node)
}

pub spec fn Node.why_unreachable(self, task: TaskId) -> Reason<R> {
  if task.node == @id { :no_task } else { :no_connection }
}

// Whether a task was spawned on this node, and is no longer running.
pub spec fn Node.has_ended(self, task: TaskId) -> Bool {
  @has_spawned(task) and not @is_running(task)
}

// Whether this node has already given out a monitor's number.
pub spec fn Node.has_made(self, monitor: Monitor) -> Bool {
  monitor.watcher.node == @id and monitor.number <= @monitors_made
}

// This is true of a new Node, and every method keeps it, so it's true of each Node that a user has.
// It says that no link, monitor or name outlives its task or its connection.
pub spec fn Node.is_valid(self) -> Bool { @has_valid_ids() and @is_tidy_except([]) }

// No id that's in use will be given out again, and a node isn't its own peer. Each link and monitor
// has a task of this node at one end at least.
spec fn Node.has_valid_ids(self) -> Bool {
  @tasks_spawned >= 0
    and not @is_connected(@id)
    and (every task: TaskId {
      if @is_running(task) { @has_spawned(task) }
    })
    and (every a: TaskId, b: TaskId {
      if @is_linked(a, b) { a.node == @id or b.node == @id }
    })
    and (every m: Monitor {
      if @is_pending(m) { m.watcher.node == @id or m.target.node == @id }
    })
    and every m: Monitor {
      if @is_pending(m) and m.watcher.node == @id { m.number <= @monitors_made }
    }
}

spec fn Node.is_tidy_except(self, ended: [TaskId]) -> Bool {
  (every a: TaskId, b: TaskId {
    if @is_linked(a, b) { @is_reachable(a) or ended.has(a) }
  })
    and (every m: Monitor {
      if @is_pending(m) { @is_reachable(m.watcher) or ended.has(m.watcher) }
    })
    and (every m: Monitor {
      if @is_pending(m) { @is_reachable(m.target) or ended.has(m.target) }
    })
    and every name: Text {
      if @find(name) is some(task) { @is_running(task) or ended.has(task) }
    }
}

pub spec fn Node.has_kept_other_tasks(self, before: Node<R>, task: TaskId) -> Bool {
  every t: TaskId {
    t == task
      or (@is_running(t) == before.is_running(t) and @traps_exits(t) == before.traps_exits(t))
  }
}

pub spec fn Node.remembers(self, peer: NodeId) -> Bool { @peers.remembers(peer) }

// Returns the highest `last_connection` that a peer may have when it's forgotten.
pub spec fn Node.forget_limit(self) -> Int { @peers.forget_limit }

// Whether a peer is now remembered, and has been counted if it wasn't before.
pub spec fn Node.has_counted(self, before: Node<R>, peer: NodeId) -> Bool {
  @remembers(peer)
    and @peer_count() == before.peer_count() + if before.remembers(peer) { 0 } else { 1 }
}

pub spec fn Node.has_kept_other_connections(self, before: Node<R>, peer: NodeId) -> Bool {
  (every a: TaskId, b: TaskId {
    if b.node != peer {
      @connections.pending_unlink(a, b) == before.connections.pending_unlink(a, b)
    }
  })
    and every p: NodeId {
      if p != peer {
        @is_connected(p) == before.is_connected(p)
          and @remembers(p) == before.remembers(p)
          and @last_connection(p) == before.last_connection(p)
          and @signals_taken(p) == before.signals_taken(p)
      }
    }
}

pub spec fn Node.has_kept_other_unlinks(
  self,
  before: Node<R>,
  task: TaskId,
  other: TaskId,
) -> Bool {
  every a: TaskId, b: TaskId {
    (a == task and b == other)
      or @connections.pending_unlink(a, b) == before.connections.pending_unlink(a, b)
  }
}

// Whether there's just this notice, or else none at all.
pub spec fn is_just<R: Copy + Owned>(notices: [Notice<R>], expected: Notice<R>?) -> Bool {
  notice = expected else return notices.is_empty()
  notices.size == 1 and identical(notices[0], notice)
}

// Counts the notices that say that a monitor fired.
pub spec fn firings<R: Copy + Owned>(notices: [Notice<R>], monitor: Monitor) -> Int {
  notices.count(notice => notice.kind == :down(monitor))
}

// Each monitor that stopped being pending fired once, unless its watcher isn't running here. No
// other monitor fired.
pub spec fn Node.fired_once(self, before: Node<R>, notices: [Notice<R>]) -> Bool {
  every m: Monitor {
    firings(notices, m)
      == if before.is_pending(m) and not @is_pending(m) and @is_running(m.watcher) { 1 } else { 0 }
  }
}

// The monitors that are still pending are exactly those that haven't lost either of their tasks.
pub spec fn Node.kept_live_monitors(self, before: Node<R>) -> Bool {
  every m: Monitor {
    @is_pending(m)
      == (before.is_pending(m) and @is_reachable(m.watcher) and @is_reachable(m.target))
  }
}

// After a signal, the monitors are those that haven't lost a task, less the one that it says is
// down or removed, and with the one that it asks for if that one's target is running.
pub spec fn Node.updated_monitors(
  self,
  before: Node<R>,
  to: TaskId,
  from: TaskId,
  body: Body<R>,
) -> Bool {
  every m: Monitor {
    is_ours = m.watcher == to and m.target == from
    is_theirs = m.watcher == from and m.target == to
    is_added = is_theirs and body is :monitor(number) and number == m.number
    is_removed = is_theirs and body is :demonitor(number) and number == m.number
    is_down = is_ours and body is :down(number, _) and number == m.number
    is_live = @is_reachable(m.watcher) and @is_reachable(m.target)
    @is_pending(m)
      == ((before.is_pending(m) or is_added) and is_live and not is_removed and not is_down)
  }
}

// Counts the stops for a task.
pub spec fn stops_of<R: Copy + Owned>(stops: [Stop<R>], task: TaskId) -> Int {
  stops.count(stop => stop.task == task)
}

// Counts the notices that tell one task of a linked task's exit.
pub spec fn exit_notices<R: Copy + Owned>(notices: [Notice<R>], to: TaskId, about: TaskId) -> Int {
  notices.count(notice => notice.kind is :exit and notice.to == to and notice.about == about)
}

// The tasks that are no longer running are listed once each, apart from one that reported its own
// exit.
pub spec fn Node.listed_once(self, before: Node<R>, stops: [Stop<R>], reported: TaskId?) -> Bool {
  every t: TaskId {
    stops_of(stops, t)
      == if before.is_running(t) and not @is_running(t) and reported != t { 1 } else { 0 }
  }
}

// Whether one task's abnormal exit would stop another through a link.
pub spec fn Node.is_exposed(self, task: TaskId, cause: TaskId) -> Bool {
  @is_linked(cause, task) and not @traps_exits(task)
}

// The stops are listed once each, and each task that a link stopped was exposed to its cause.
pub spec fn Node.stopped_once(self, before: Node<R>, stops: [Stop<R>], reported: TaskId?) -> Bool {
  @listed_once(before, stops, reported) and every stop in stops {
    if stop.kind is :link { before.is_exposed(stop.task, stop.cause) }
  }
}

pub spec fn are_by_links<R: Copy + Owned>(stops: [Stop<R>]) -> Bool {
  every stop in stops { stop.kind is :link }
}

// Each stop's cause is one of the tasks that ended first, or else an earlier stop's task.
pub spec fn leads_back_to_tasks<R: Copy + Owned>(stops: [Stop<R>], origins: [TaskId]) -> Bool {
  every at, stop in stops {
    origins.has(stop.cause) or stops[..at].any(earlier => earlier.task == stop.cause)
  }
}

// Each stop's cause is a task on this peer, or else an earlier stop's task.
pub spec fn leads_back_to_peer<R: Copy + Owned>(stops: [Stop<R>], peer: NodeId) -> Bool {
  every at, stop in stops {
    stop.cause.node == peer or stops[..at].any(earlier => earlier.task == stop.cause)
  }
}

// A task that lost a link is either stopped or traps exits.
pub spec fn Node.left_no_orphans(self, before: Node<R>) -> Bool {
  every a: TaskId, b: TaskId {
    if before.is_linked(a, b) and not @is_linked(a, b) and @is_running(a) { @traps_exits(a) }
  }
}

// A task that traps exits is told once of each link that it lost. No other task is told of an exit.
pub spec fn Node.told_of_exits_once(self, before: Node<R>, notices: [Notice<R>]) -> Bool {
  every a: TaskId, b: TaskId {
    exit_notices(notices, a, b)
      == if before.is_linked(a, b) and not @is_linked(a, b) and @traps_exits(a) { 1 } else { 0 }
  }
}

// The links that are left are exactly those that haven't lost either of their tasks.
pub spec fn Node.kept_live_links(self, before: Node<R>) -> Bool {
  every a: TaskId, b: TaskId {
    @is_linked(a, b) == (before.is_linked(a, b) and @is_reachable(a) and @is_reachable(b))
  }
}

// The same, apart from the link between these two tasks.
pub spec fn Node.kept_other_links(self, before: Node<R>, to: TaskId, from: TaskId) -> Bool {
  every a: TaskId, b: TaskId {
    is_pair(a, b, to, from)
      or @is_linked(a, b) == (before.is_linked(a, b) and @is_reachable(a) and @is_reachable(b))
  }
}

// An exit that came as a signal ended its link, and spread just as a local one would.
pub spec fn Node.took_exit(
  self,
  before: Node<R>,
  to: TaskId,
  from: TaskId,
  reason: Reason<R>,
  out: Effects<R>,
) -> Bool {
  not @is_linked(to, from)
    and @is_addressed(out, reason)
    and @told_of_exits_once(before, out.notices)
    and @told_peers(before, out.signals, reason, (to, from))
    and leads_back_to_tasks(out.stops, [from])
    and (every stop in out.stops { (stop.cause == from) == (stop.task == to) })
    and if reason is not :normal { @left_no_orphans(before) }
}

// The names of the tasks that ended are free, and are listed once each. The others are as they
// were.
pub spec fn Node.released_names(self, before: Node<R>, released: [Released]) -> Bool {
  (every name: Text, t: TaskId {
    (@find(name) == t) == (before.find(name) == t and @is_running(t))
  })
    and every r: Released {
      released.count_of(r)
        == if before.find(r.name) == r.task and not @is_running(r.task) { 1 } else { 0 }
    }
}

// Each stop and notice gives this reason. A notice goes to a running task, and is about an exit or
// a monitor. A monitor's goes to its watcher.
pub spec fn Node.is_addressed(self, out: Effects<R>, reason: Reason<R>) -> Bool {
  (every stop in out.stops { identical(stop.reason, reason) }) and every notice in out.notices {
    identical(notice.reason, reason)
      and @is_running(notice.to)
      and notice.kind is :exit | :down(_)
      and if notice.kind is :down(m) { notice.to == m.watcher and notice.about == m.target }
  }
}

// Whether a task has unlinked from a remote one, and has neither been answered nor linked again.
pub spec fn Node.is_unlinking(self, task: TaskId, other: TaskId) -> Bool {
  @connections.pending_unlink(task, other) is some(unlink) and not unlink.has_relinked
}

// Returns the number of a task's unanswered unlink from a remote one, even if it has linked again.
pub spec fn Node.awaited_ack(self, task: TaskId, other: TaskId) -> Int? {
  @connections.pending_unlink(task, other)?.number
}

// After a signal, each unlink is still pending, unless that signal was its own acknowledgment.
pub spec fn Node.kept_unanswered_unlinks(
  self,
  before: Node<R>,
  to: TaskId,
  from: TaskId,
  body: Body<R>,
) -> Bool {
  is_answered = body is :unlink_ack(number) and before.awaited_ack(to, from) == number
  left = if is_answered { none } else { before.connections.pending_unlink(to, from) }
  @connections.pending_unlink(to, from) == left and @has_kept_other_unlinks(before, to, from)
}

// Whether a task has a link to a remote one, and no news of an earlier link can still be in flight.
pub spec fn Node.has_firm_link(self, task: TaskId, other: TaskId) -> Bool {
  @is_linked(task, other) and @awaited_ack(task, other) is none
}

// Whether two tasks should be linked once this node has taken a signal from one to the other.
pub spec fn Node.links_after(self, to: TaskId, from: TaskId, body: Body<R>) -> Bool {
  match body {
    :link => @is_linked(to, from) or (@is_running(to) and not @is_unlinking(to, from))
    :link_failed | :exit(_) => @is_linked(to, from) and not @has_firm_link(to, from)
    :unlink(_) => false
    :unlink_ack(_) | :monitor(_) | :demonitor(_) | :down(_, _) => @is_linked(to, from)
    :exit_request(_) | :kill => @is_linked(to, from) and @stop_for(to, from, body) is none
  }
}

// Whether a connection was reported lost, or a later one has replaced it.
pub spec fn Node.has_lost(self, peer: NodeId, connection: Int) -> Bool {
  connection < @last_connection(peer)
    or (connection == @last_connection(peer) and not @is_connected(peer))
}

// Whether a signal is on the open connection, and directly follows the last one taken from it.
pub spec fn Node.is_next(self, signal: Signal<R>) -> Bool {
  peer = signal.from.node
  @is_connected(peer)
    and signal.connection == @last_connection(peer)
    and signal.sequence == @signals_taken(peer) + 1
}

// Whether a connection was lost, or else its signal with this number has already been taken.
pub spec fn Node.has_passed(self, peer: NodeId, connection: Int, sequence: Int) -> Bool {
  @has_lost(peer, connection)
    or (connection == @last_connection(peer) and sequence <= @signals_taken(peer))
}

// Whether a signal is a request to end or a kill.
pub spec fn is_aimed<R: Copy + Owned>(body: Body<R>) -> Bool { body is :exit_request(_) | :kill }

// Whether a signal is a kill, or else an exit or a request with an abnormal reason.
pub spec fn is_fatal<R: Copy + Owned>(body: Body<R>) -> Bool {
  body is :kill or (body is :exit(reason) | :exit_request(reason) and reason is not :normal)
}

pub spec fn Node.stopped_nobody(self, before: Node<R>, stops: [Stop<R>]) -> Bool {
  stops.is_empty() and identical(@running, before.running)
}

// A signal about a link that's gone stops nobody and tells nobody, even if the task has linked
// again since its unlink. While the unlink is pending, it doesn't bring the link back either.
pub spec fn Node.ignored_old_link(
  self,
  before: Node<R>,
  to: TaskId,
  from: TaskId,
  body: Body<R>,
  out: Effects<R>,
) -> Bool {
  if body is :link | :link_failed | :exit(_) and not before.has_firm_link(to, from) {
    @stopped_nobody(before, out.stops)
      and out.notices.is_empty()
      and if before.is_unlinking(to, from) { identical(@links, before.links) }
  }
}
