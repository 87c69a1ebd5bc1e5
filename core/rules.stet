// The terms that the claims are written in. None of this is compiled.

part of links

// Whether a task may still be running, as far as this node knows.
pub spec fn Node.is_reachable(self, task: TaskId) -> Bool {
  @is_running(task) or @is_connected(task.node)
}

// This is true of a new Node, and every method keeps it, so it's true of each Node that a user has.
// It says that no link, monitor or name outlives its task or its connection.
pub spec fn Node.is_valid(self) -> Bool { @has_valid_ids() and @is_tidy_except([]) }

// No id that's in use will be given out again, and a node isn't its own peer.
spec fn Node.has_valid_ids(self) -> Bool {
  @tasks_spawned >= 0
    and not @is_connected(@id)
    and (every task: TaskId {
      if @is_running(task) { @has_spawned(task) }
    })
    and every m: Monitor {
      if @is_pending(m) and m.watcher.node == @id { m.number <= @monitors_made }
    }
}

spec fn Node.is_tidy_except(self, ended: [TaskId]) -> Bool {
  (every a: TaskId, b: TaskId {
    if @is_linked(a, b) { @is_reachable(a) or ended.has(a) }
  })
    and (every m: Monitor {
      if @is_pending(m) { @is_reachable(m.watcher) or ended.has(m.watcher) }
    })
    and (every m: Monitor {
      if @is_pending(m) { @is_reachable(m.target) or ended.has(m.target) }
    })
    and every name: Text {
      if @find(name) is some(task) { @is_running(task) or ended.has(task) }
    }
}

// Counts the notices that say that a monitor fired.
pub spec fn firings<R: Copy + Owned>(notices: [Notice<R>], monitor: Monitor) -> Int {
  notices.count(notice => notice.kind == :down(monitor))
}

// Each monitor that stopped being pending fired once, unless its watcher isn't running here. No
// other monitor fired.
pub spec fn Node.fired_once(self, before: Node<R>, notices: [Notice<R>]) -> Bool {
  every m: Monitor {
    firings(notices, m)
      == if before.is_pending(m) and not @is_pending(m) and @is_running(m.watcher) { 1 } else { 0 }
  }
}

// The monitors that are still pending are exactly those that haven't lost either of their tasks.
pub spec fn Node.kept_live_monitors(self, before: Node<R>) -> Bool {
  every m: Monitor {
    @is_pending(m)
      == (before.is_pending(m) and @is_reachable(m.watcher) and @is_reachable(m.target))
  }
}

// After a signal, this node's tasks have the monitors that they had, apart from those that have
// lost a task, and the one that the signal says is down.
pub spec fn Node.kept_own_monitors(
  self,
  before: Node<R>,
  to: TaskId,
  from: TaskId,
  body: Body<R>,
) -> Bool {
  every m: Monitor {
    if @is_running(m.watcher) {
      is_down = body is :down(number, _) and m == Monitor { watcher: to, target: from, number }
      @is_pending(m) == (before.is_pending(m) and @is_reachable(m.target) and not is_down)
    }
  }
}

// Whether these are the tasks that have just become unreachable, with nothing cleared up yet.
spec fn Node.has_just_lost(self, ended: [TaskId]) -> Bool {
  @is_tidy_except(ended) and every task in ended { not @is_reachable(task) }
}
