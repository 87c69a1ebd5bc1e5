// The monitors that one node knows of, and that have neither fired nor been removed.

import ./ids { Monitor, NodeId, TaskId }
import ./task_index { TaskIndex }

pub type MonitorTable { by_task: TaskIndex<Monitor> }
  // A monitor is filed under both of its tasks, and nowhere else.
  claim every task: TaskId, monitor: Monitor {
    @by_task.has(task, monitor)
      == (monitor.involves(task) and @by_task.has(monitor.watcher, monitor))
  }

pub fn MonitorTable.new() -> MonitorTable {
  claim every monitor: Monitor { not result.has(monitor) }

  MonitorTable { by_task: TaskIndex.new() }
}

pub fn MonitorTable.has(self, monitor: Monitor) -> Bool { @by_task.has(monitor.watcher, monitor) }

pub fn MonitorTable.add(edit self, monitor: Monitor) {
  claim every m: Monitor { @has(m) == ((old self).has(m) or m == monitor) }

  @by_task.add(monitor.watcher, monitor)
  @by_task.add(monitor.target, monitor)
}

pub fn MonitorTable.remove(edit self, monitor: Monitor) {
  claim every m: Monitor { @has(m) == ((old self).has(m) and m != monitor) }

  @by_task.remove(monitor.watcher, monitor)
  @by_task.remove(monitor.target, monitor)
}

// Returns the monitors whose watcher or target is this task, once each.
pub fn MonitorTable.involving(self, task: TaskId) -> List<Monitor> {
  claim every monitor: Monitor {
    result.has(monitor) == (@has(monitor) and monitor.involves(task))
  }

  claim every i in 0..result.size {
    every j in 0..i { result[i] != result[j] }
  }

  @by_task.values_of(task)
}

// Returns a node's tasks that are the watcher or the target of some monitor.
pub fn MonitorTable.tasks_on(self, node: NodeId) -> List<TaskId> {
  claim every task in result { task.node == node }
  claim every monitor: Monitor, task: TaskId {
    if @has(monitor) and monitor.involves(task) and task.node == node { result.has(task) }
  }

  @by_task.tasks_on(node)
}
