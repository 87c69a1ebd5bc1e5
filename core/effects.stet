// What a node asks its runtime to do.

import ./ids { Monitor, TaskId }
import ./signal { Signal }

// Why a task ended, or is taken to have ended. Every reason but `normal` is abnormal.
pub type Reason<R: Copy + Owned> =
  | normal
  | failed(R)
  // The task was already gone when a link or a monitor reached it.
  | no_task
  // There's no connection to the task's node. The task may still be running there.
  | no_connection
  // A kill ended the task, or one that it was linked to. This is trapped like any other reason.
  | killed

// A task that the runtime has to stop, because of the task `cause`.
pub data Stop<R: Copy + Owned> { task: TaskId, cause: TaskId, kind: StopKind, reason: Reason<R> }

pub type StopKind =
  // It was linked to its cause, which ended or can't be reached.
  | link
  // Its cause asked it to end.
  | request
  // Its cause killed it.
  | kill

// A message for the mailbox of the task `to`, which tells it about the task `about`.
pub data Notice<R: Copy + Owned> { to: TaskId, about: TaskId, kind: NoticeKind, reason: Reason<R> }

pub type NoticeKind =
  // A linked task ended. Only a task that traps exits is told this.
  | exit
  // A link couldn't be made. A task is told this whether or not it traps exits.
  | link_failed
  // A monitor fired.
  | down(Monitor)
  // The task was asked to end. Only a task that traps exits is told this.
  | exit_request

// A name that's free again, because the task that had it ended.
pub data Released { name: Text, task: TaskId }

pub data Effects<R: Copy + Owned> {
  // Each task comes after the one that caused it to stop.
  stops: List<Stop<R>> = [],
  // These are only for tasks that are still running.
  notices: List<Notice<R>> = [],
  released: List<Released> = [],
  // These have to be sent in order, after those of earlier calls.
  signals: List<Signal<R>> = [],
}

pub fn Effects.is_empty(self) -> Bool {
  @stops.is_empty() and @notices.is_empty() and @released.is_empty() and @signals.is_empty()
}

pub fn down_notice<R: Copy + Owned>(monitor: Monitor, reason: Reason<R>) -> Notice<R> {
  Notice { to: monitor.watcher, about: monitor.target, kind: :down(monitor), reason }
}
