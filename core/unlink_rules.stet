// The terms in which the claims describe unlinks from remote tasks, until they're acknowledged.

part of links

// Whether a task has unlinked from a remote one, and has neither been answered nor linked again.
pub spec fn Node.is_unlinking(self, task: TaskId, other: TaskId) -> Bool {
  @connections.pending_unlink(task, other) is some(unlink) and not unlink.has_relinked
}

// Returns the number of a task's unanswered unlink from a remote one, even if it has linked again.
pub spec fn Node.awaited_ack(self, task: TaskId, other: TaskId) -> Int? {
  @connections.pending_unlink(task, other)?.number
}

// Whether a task has a link to a remote one, and no news of an earlier link can still be in flight.
pub spec fn Node.has_firm_link(self, task: TaskId, other: TaskId) -> Bool {
  @is_linked(task, other) and @awaited_ack(task, other) is none
}

pub spec fn Node.has_kept_other_unlinks(
  self,
  before: Node<R>,
  task: TaskId,
  other: TaskId,
) -> Bool {
  every a: TaskId, b: TaskId {
    (a == task and b == other)
      or @connections.pending_unlink(a, b) == before.connections.pending_unlink(a, b)
  }
}

// After a signal, each unlink is still pending, unless that signal was its own acknowledgment.
pub spec fn Node.kept_unanswered_unlinks(
  self,
  before: Node<R>,
  to: TaskId,
  from: TaskId,
  body: Body<R>,
) -> Bool {
  is_answered = body is :unlink_ack(number) and before.awaited_ack(to, from) == number
  left = if is_answered { none } else { before.connections.pending_unlink(to, from) }
  @connections.pending_unlink(to, from) == left and @has_kept_other_unlinks(before, to, from)
}
