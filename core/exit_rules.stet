// The terms in which the claims say who is told when tasks end, and what goes with those tasks.

part of links

// Notices

// Whether there's just this notice, or else none at all.
pub spec fn is_just<R: Copy + Owned>(notices: [Notice<R>], expected: Notice<R>?) -> Bool {
  notice = expected else return notices.is_empty()
  notices.size == 1 and identical(notices[0], notice)
}

// Each stop and notice gives this reason. A notice goes to a running task, and is about an exit or
// a monitor. A monitor's goes to its watcher.
pub spec fn Node.is_addressed(self, out: Effects<R>, reason: Reason<R>) -> Bool {
  (every stop in out.stops { identical(stop.reason, reason) }) and every notice in out.notices {
    identical(notice.reason, reason)
      and @is_running(notice.to)
      and notice.kind is :exit | :down(_)
      and if notice.kind is :down(m) { notice.to == m.watcher and notice.about == m.target }
  }
}

// Links

// The links that are left are exactly those that haven't lost either of their tasks.
pub spec fn Node.kept_live_links(self, before: Node<R>) -> Bool {
  every a: TaskId, b: TaskId {
    @is_linked(a, b) == (before.is_linked(a, b) and @is_reachable(a) and @is_reachable(b))
  }
}

// A task that lost a link is either stopped or traps exits.
pub spec fn Node.left_no_orphans(self, before: Node<R>) -> Bool {
  every a: TaskId, b: TaskId {
    if before.is_linked(a, b) and not @is_linked(a, b) and @is_running(a) { @traps_exits(a) }
  }
}

// Counts the notices that tell one task of a linked task's exit.
pub spec fn exit_notices<R: Copy + Owned>(notices: [Notice<R>], to: TaskId, about: TaskId) -> Int {
  notices.count(notice => notice.kind is :exit and notice.to == to and notice.about == about)
}

// A task that traps exits is told once of each link that it lost. No other task is told of an exit.
pub spec fn Node.told_of_exits_once(self, before: Node<R>, notices: [Notice<R>]) -> Bool {
  every a: TaskId, b: TaskId {
    exit_notices(notices, a, b)
      == if before.is_linked(a, b) and not @is_linked(a, b) and @traps_exits(a) { 1 } else { 0 }
  }
}

// Monitors

// The monitors that are still pending are exactly those that haven't lost either of their tasks.
pub spec fn Node.kept_live_monitors(self, before: Node<R>) -> Bool {
  every m: Monitor {
    @is_pending(m)
      == (before.is_pending(m) and @is_reachable(m.watcher) and @is_reachable(m.target))
  }
}

pub spec fn Node.dropped(self, before: Node<R>, monitor: Monitor) -> Bool {
  before.is_pending(monitor) and not @is_pending(monitor)
}

// Counts the notices that say that a monitor fired.
pub spec fn firings<R: Copy + Owned>(notices: [Notice<R>], monitor: Monitor) -> Int {
  notices.count(notice => notice.kind == :down(monitor))
}

// Each monitor that stopped being pending fired once, unless its watcher isn't running here. No
// other monitor fired.
pub spec fn Node.fired_once(self, before: Node<R>, notices: [Notice<R>]) -> Bool {
  every m: Monitor {
    firings(notices, m)
      == if before.is_pending(m) and not @is_pending(m) and @is_running(m.watcher) { 1 } else { 0 }
  }
}

// Names

// The names of the tasks that ended are free, and are listed once each. The others are as they
// were.
pub spec fn Node.released_names(self, before: Node<R>, released: [Released]) -> Bool {
  (every name: Text, t: TaskId {
    (@find(name) == t) == (before.find(name) == t and @is_running(t))
  })
    and every r: Released {
      released.count_of(r)
        == if before.find(r.name) == r.task and not @is_running(r.task) { 1 } else { 0 }
    }
}
