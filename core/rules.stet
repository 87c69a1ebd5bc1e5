// The terms in which the claims describe a node's tasks, and say that its state is valid. No term
// is compiled. The others are in these files:
// - exit_rules.stet: the notices, links, monitors and names, after tasks have ended.
// - stop_rules.stet: which tasks are stopped, by links, requests and kills.
// - signal_rules.stet: which signals are sent and taken, and what each does.
// - unlink_rules.stet: the unlinks that wait for an acknowledgment.
// - peer_rules.stet: the peers that are remembered, and the connections that were lost.

part of links

// Whether a task may still be running, as far as this node knows.
pub spec fn Node.is_reachable(self, task: TaskId) -> Bool {
  @is_running(task) or @is_connected(task.node)
}

pub spec fn Node.why_unreachable(self, task: TaskId) -> Reason<R> {
  if task.node == @id { :no_task } else { :no_connection }
}

// Whether a task was spawned on this node, and is no longer running.
pub spec fn Node.has_ended(self, task: TaskId) -> Bool {
  @has_spawned(task) and not @is_running(task)
}

// Whether this node has already given out a monitor's number.
pub spec fn Node.has_made(self, monitor: Monitor) -> Bool {
  monitor.watcher.node == @id and monitor.number <= @monitors_made
}

pub spec fn Node.has_kept_other_tasks(self, before: Node<R>, task: TaskId) -> Bool {
  every t: TaskId {
    t == task
      or (@is_running(t) == before.is_running(t) and @traps_exits(t) == before.traps_exits(t))
  }
}

// This is true of a new Node, and every method keeps it, so it's true of each Node that a user has.
// It says that no link, monitor or name outlives its task or its connection.
pub spec fn Node.is_valid(self) -> Bool { @has_valid_ids() and @is_tidy_except([]) }

// No id that's in use will be given out again, and a node isn't its own peer. Each link and monitor
// has a task of this node at one end at least.
spec fn Node.has_valid_ids(self) -> Bool {
  @tasks_spawned >= 0
    and not @is_connected(@id)
    and (every task: TaskId {
      if @is_running(task) { @has_spawned(task) }
    })
    and (every a: TaskId, b: TaskId {
      if @is_linked(a, b) { a.node == @id or b.node == @id }
    })
    and (every m: Monitor {
      if @is_pending(m) { m.watcher.node == @id or m.target.node == @id }
    })
    and every m: Monitor {
      if @is_pending(m) and m.watcher.node == @id { m.number <= @monitors_made }
    }
}

spec fn Node.is_tidy_except(self, ended: [TaskId]) -> Bool {
  (every a: TaskId, b: TaskId {
    if @is_linked(a, b) { @is_reachable(a) or ended.has(a) }
  })
    and (every m: Monitor {
      if @is_pending(m) { @is_reachable(m.watcher) or ended.has(m.watcher) }
    })
    and (every m: Monitor {
      if @is_pending(m) { @is_reachable(m.target) or ended.has(m.target) }
    })
    and every name: Text {
      if @find(name) is some(task) { @is_running(task) or ended.has(task) }
    }
}
