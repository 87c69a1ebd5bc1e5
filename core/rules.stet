// The terms that the claims are written in. None of this is compiled.

part of links

// Whether a task may still be running, as far as this node knows.
pub spec fn Node.is_reachable(self, task: TaskId) -> Bool {
  @is_running(task) or @is_connected(task.node)
}

// This is true of a new Node, and every method keeps it, so it's true of each Node that a user has.
// It says that no link, monitor or name outlives its task or its connection.
pub spec fn Node.is_valid(self) -> Bool { @has_valid_ids() and @is_tidy_except([]) }

// No id that's in use will be given out again, and a node isn't its own peer.
spec fn Node.has_valid_ids(self) -> Bool {
  @tasks_spawned >= 0
    and not @is_connected(@id)
    and (every task: TaskId {
      if @is_running(task) { @has_spawned(task) }
    })
    and every m: Monitor {
      if @is_pending(m) and m.watcher.node == @id { m.number <= @monitors_made }
    }
}

spec fn Node.is_tidy_except(self, ended: [TaskId]) -> Bool {
  (every a: TaskId, b: TaskId {
    if @is_linked(a, b) { @is_reachable(a) or ended.has(a) }
  })
    and (every m: Monitor {
      if @is_pending(m) { @is_reachable(m.watcher) or ended.has(m.watcher) }
    })
    and (every m: Monitor {
      if @is_pending(m) { @is_reachable(m.target) or ended.has(m.target) }
    })
    and every name: Text {
      if @find(name) is some(task) { @is_running(task) or ended.has(task) }
    }
}
