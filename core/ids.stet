// The ids of nodes, tasks and monitors. They're plain data, so that they can travel in messages.

import bytes { Bytes }
import json { Json }

// A node has to take a new id each time that it starts, or its new tasks would be mistaken for the
// ones that it had before.
pub type NodeId = distinct Int

// A node never gives two tasks the same number.
pub data TaskId { node: NodeId, number: Int }

TaskId is Bytes, Json

pub TaskId is Shown {
  fn text(self) -> Text { "<{Int(@node)}.{@number}>" }
}

// The number comes from the watcher's node, which never gives it to another monitor.
pub data Monitor { watcher: TaskId, target: TaskId, number: Int }

pub fn Monitor.involves(self, task: TaskId) -> Bool { task == @watcher or task == @target }
