// What's true partway through the loops of core/ending.stet. In each of these, `before` and `was`
// are the node and the effects when the loop began, and `done` is the items that it has handled.

part of links

// Whether these are the tasks that have just become unreachable, with nothing cleared up yet.
spec fn Node.has_just_lost(self, ended: [TaskId]) -> Bool {
  @is_tidy_except(ended) and every task in ended { not @is_reachable(task) }
}

// No id or task was added, and the tasks that are left trap exits as they did.
spec fn Node.only_lost_tasks(self, before: Node<R>) -> Bool {
  @id == before.id
    and @tasks_spawned == before.tasks_spawned
    and @monitors_made == before.monitors_made
    and every t: TaskId {
      if @is_running(t) {
        before.is_running(t) and @traps_exits(t) == before.traps_exits(t)
      }
    }
}

// Nor was a link or a monitor added.
spec fn Node.only_lost(self, before: Node<R>) -> Bool {
  @only_lost_tasks(before)
    and (every a: TaskId, b: TaskId {
      if @is_linked(a, b) { before.is_linked(a, b) }
    })
    and every m: Monitor {
      if @is_pending(m) { before.is_pending(m) }
    }
}

// Whether each running task that's linked to this one traps exits.
spec fn Node.has_only_trapping_partners(self, cause: TaskId) -> Bool {
  every t: TaskId {
    if @is_linked(cause, t) and @is_running(t) { @traps_exits(t) }
  }
}

spec fn Node.has_spread(
  self,
  before: Node<R>,
  origins: [TaskId],
  ended: [TaskId],
  stops: [Stop<R>],
  reason: Reason<R>,
) -> Bool {
  identical(self, Node { ..before, running: @running })
    and @stopped_once(before, stops, none)
    and are_by_links(stops)
    and leads_back_to_tasks(stops, origins)
    and (every stop in stops { identical(stop.reason, reason) })
    and (every t: TaskId {
      if @is_running(t) {
        before.is_running(t) and @traps_exits(t) == before.traps_exits(t)
      }
    })
    and every t: TaskId {
      ended.has(t) == (origins.has(t) or (before.is_running(t) and not @is_running(t)))
    }
}

spec fn Node.has_cleared(self, before: Node<R>, done: [TaskId], released: [Released]) -> Bool {
  identical(self, Node {
    ..before,
    links: @links,
    monitors: @monitors,
    names: @names,
    connections: @connections,
  })
    and @connections.is_like(before.connections)
    and (every a: TaskId, b: TaskId {
      @is_linked(a, b) == (before.is_linked(a, b) and not done.has(a) and not done.has(b))
    })
    and (every m: Monitor {
      @is_pending(m)
        == (before.is_pending(m) and not done.has(m.watcher) and not done.has(m.target))
    })
    and (every name: Text, t: TaskId {
      (@find(name) == t) == (before.find(name) == t and not done.has(t))
    })
    and every r: Released {
      released.count_of(r) == if before.find(r.name) == r.task and done.has(r.task) { 1 } else { 0 }
    }
}

spec fn Node.has_broken(
  self,
  before: Node<R>,
  ended: TaskId,
  done: [TaskId],
  was: Effects<R>,
  out: Effects<R>,
  reason: Reason<R>,
) -> Bool {
  identical(self, Node { ..before, links: @links, connections: @connections })
    and @has_only_told(before, was, out, reason)
    and (every m: Monitor { firings(out.notices, m) == firings(was.notices, m) })
    and every a: TaskId, b: TaskId {
      is_broken = (a == ended and done.has(b)) or (b == ended and done.has(a))
      added = if b == ended and done.has(a) and @traps_exits(a) { 1 } else { 0 }
      @is_linked(a, b) == (before.is_linked(a, b) and not is_broken)
        and exit_notices(out.notices, a, b) == exit_notices(was.notices, a, b) + added
    }
}

spec fn Node.has_settled(
  self,
  before: Node<R>,
  done: [Monitor],
  was: Effects<R>,
  out: Effects<R>,
  reason: Reason<R>,
) -> Bool {
  identical(self, Node { ..before, monitors: @monitors, connections: @connections })
    and @has_only_told(before, was, out, reason)
    and (every a: TaskId, b: TaskId {
      exit_notices(out.notices, a, b) == exit_notices(was.notices, a, b)
    })
    and every m: Monitor {
      added = if done.has(m) and @is_running(m.watcher) { 1 } else { 0 }
      @is_pending(m) == (before.is_pending(m) and not done.has(m))
        and firings(out.notices, m) == firings(was.notices, m) + added
    }
}

// Only notices and signals were added, and the notices are properly addressed.
spec fn Node.has_only_told(
  self,
  before: Node<R>,
  was: Effects<R>,
  out: Effects<R>,
  reason: Reason<R>,
) -> Bool {
  @connections.is_like(before.connections)
    and identical(out.stops, was.stops)
    and identical(out.released, was.released)
    and if before.is_addressed(was, reason) { @is_addressed(out, reason) }
}

// The signals that were added are the news of what has gone since `before`.
spec fn Node.has_added_news(
  self,
  before: Node<R>,
  was: [Signal<R>],
  signals: [Signal<R>],
  reason: Reason<R>,
) -> Bool {
  every from: TaskId, to: TaskId, body: Body<R> {
    added = if @is_news(before, from, to, body, reason) { 1 } else { 0 }
    sendings(signals, from, to, body) == sendings(was, from, to, body) + added
  }
}

// Whether this task is gone, and no running task is on a peer, so that its news can't be
// misdirected.
spec fn Node.can_report(self, ended: TaskId) -> Bool {
  @has_valid_ids() and not @is_reachable(ended)
}

spec fn Node.has_released(
  self,
  before: Node<R>,
  ended: TaskId,
  done: [Text],
  was: [Released],
  released: [Released],
) -> Bool {
  identical(self, Node { ..before, names: @names })
    and (every name: Text {
      @find(name) == if done.has(name) { none } else { before.find(name) }
    })
    and every r: Released {
      added = if r.task == ended and done.has(r.name) { 1 } else { 0 }
      released.count_of(r) == was.count_of(r) + added
    }
}
