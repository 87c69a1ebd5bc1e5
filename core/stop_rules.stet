// The terms in which the claims say which tasks are stopped, and why.

part of links

// Any stop

// Counts the stops for a task.
pub spec fn stops_of<R: Copy + Owned>(stops: [Stop<R>], task: TaskId) -> Int {
  stops.count(stop => stop.task == task)
}

// The tasks that are no longer running are listed once each, apart from one that reported its own
// exit.
pub spec fn Node.listed_once(self, before: Node<R>, stops: [Stop<R>], reported: TaskId?) -> Bool {
  every t: TaskId {
    stops_of(stops, t)
      == if before.is_running(t) and not @is_running(t) and reported != t { 1 } else { 0 }
  }
}

// Whether one task's abnormal exit would stop another through a link.
pub spec fn Node.is_exposed(self, task: TaskId, cause: TaskId) -> Bool {
  @is_linked(cause, task) and not @traps_exits(task)
}

// The stops are listed once each, and each task that a link stopped was exposed to its cause.
pub spec fn Node.stopped_once(self, before: Node<R>, stops: [Stop<R>], reported: TaskId?) -> Bool {
  @listed_once(before, stops, reported) and every stop in stops {
    if stop.kind is :link { before.is_exposed(stop.task, stop.cause) }
  }
}

pub spec fn Node.stopped_nobody(self, before: Node<R>, stops: [Stop<R>]) -> Bool {
  stops.is_empty() and identical(@running, before.running)
}

// Stops through links

pub spec fn are_by_links<R: Copy + Owned>(stops: [Stop<R>]) -> Bool {
  every stop in stops { stop.kind is :link }
}

// Each stop's cause is one of the tasks that ended first, or else an earlier stop's task.
pub spec fn leads_back_to_tasks<R: Copy + Owned>(stops: [Stop<R>], origins: [TaskId]) -> Bool {
  every at, stop in stops {
    origins.has(stop.cause) or stops[..at].any(earlier => earlier.task == stop.cause)
  }
}

// Each stop's cause is a task on this peer, or else an earlier stop's task.
pub spec fn leads_back_to_peer<R: Copy + Owned>(stops: [Stop<R>], peer: NodeId) -> Bool {
  every at, stop in stops {
    stop.cause.node == peer or stops[..at].any(earlier => earlier.task == stop.cause)
  }
}

// Requests and kills

// Whether a signal is a request to end or a kill.
pub spec fn is_aimed<R: Copy + Owned>(body: Body<R>) -> Bool { body is :exit_request(_) | :kill }

// Returns the stop that a request or a kill is owed, if its target is on this node.
pub spec fn Node.stop_for(self, to: TaskId, from: TaskId, body: Body<R>) -> Stop<R>? {
  if not @is_running(to) { return none }
  match body {
    :exit_request(reason) if reason is not :normal and not @traps_exits(to) => Stop {
      task: to,
      cause: from,
      kind: :request,
      reason,
    }
    :kill => Stop { task: to, cause: from, kind: :kill, reason: :killed }
    else => none
  }
}

// A request or a kill stops its target if that's owed. Otherwise it gives just the notice that's
// owed, or is sent on to the target's node.
pub spec fn Node.carried_out(
  self,
  before: Node<R>,
  to: TaskId,
  from: TaskId,
  body: Body<R>,
  out: Effects<R>,
) -> Bool {
  if before.stop_for(to, from, body) is some(first) {
    @stopped_first(before, first, out)
  } else {
    identical(self, Node { ..before, connections: @connections })
      and out.stops.is_empty()
      and out.released.is_empty()
      and is_just(out.notices, before.notice_for(to, from, body))
      and @sent_just(out.signals, from, to, body)
  }
}

// This stop comes first, and all else is as if its task had reported an abnormal exit.
pub spec fn Node.stopped_first(self, before: Node<R>, first: Stop<R>, out: Effects<R>) -> Bool {
  not @is_running(first.task)
    and starts_from(out.stops, first)
    and @listed_once(before, out.stops, none)
    and (every stop in out.stops {
      identical(stop, first)
        or (stop.task != first.task and before.is_exposed(stop.task, stop.cause))
    })
    and @is_addressed(out, first.reason)
    and @left_no_orphans(before)
    and @kept_live_links(before)
    and @told_of_exits_once(before, out.notices)
    and @kept_live_monitors(before)
    and @fired_once(before, out.notices)
    and @released_names(before, out.released)
    and @told_peers(before, out.signals, first.reason, none)
}

// Whether this is the first stop, and each of the others came through a link from an earlier one.
pub spec fn starts_from<R: Copy + Owned>(stops: [Stop<R>], first: Stop<R>) -> Bool {
  stops.size > 0 and identical(stops[0], first) and every at, stop in stops {
    at == 0 or (stop.kind is :link and stops[..at].any(earlier => earlier.task == stop.cause))
  }
}

// Whether each task that trapped exits is still running, apart from one that was killed.
pub spec fn Node.spared_trapping_tasks(self, before: Node<R>, killed: TaskId?) -> Bool {
  every task: TaskId {
    if before.traps_exits(task) and killed != task { @is_running(task) }
  }
}
