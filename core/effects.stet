// What a node asks its runtime to do.

import ./ids { Monitor, TaskId }

// Why a task ended, or is taken to have ended. Every reason but `normal` is abnormal.
pub type Reason<R: Copy + Owned> =
  | normal
  | failed(R)
  // The task was already gone when a link or a monitor reached it.
  | no_task

// A task that the runtime has to stop, because of its link to `cause`.
pub data Stop<R: Copy + Owned> { task: TaskId, cause: TaskId, reason: Reason<R> }

// A message for the mailbox of the task `to`, which tells it about the task `about`.
pub data Notice<R: Copy + Owned> { to: TaskId, about: TaskId, kind: NoticeKind, reason: Reason<R> }

pub type NoticeKind =
  // A linked task ended. Only a task that traps exits is told this.
  | exit
  // A link couldn't be made. A task is told this whether or not it traps exits.
  | link_failed
  // A monitor fired.
  | down(Monitor)

// A name that's free again, because the task that had it ended.
pub data Released { name: Text, task: TaskId }

pub data Effects<R: Copy + Owned> {
  // Each task comes after the one that caused it to stop.
  stops: List<Stop<R>> = [],
  // These are only for tasks that are still running.
  notices: List<Notice<R>> = [],
  released: List<Released> = [],
}

pub fn Effects.is_empty(self) -> Bool {
  @stops.is_empty() and @notices.is_empty() and @released.is_empty()
}

pub fn down_notice<R: Copy + Owned>(monitor: Monitor, reason: Reason<R>) -> Notice<R> {
  Notice { to: monitor.watcher, about: monitor.target, kind: :down(monitor), reason }
}
