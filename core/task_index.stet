// A set of values for each task. Tasks are grouped by their node, so that losing a connection costs
// only as much as what crossed it.

import ./ids { NodeId, TaskId }
import ./shrinking_map { ShrinkingMap }

// No inner map is left empty, so a task or a node with no values takes no memory.
pub type TaskIndex<V: Key + Copy + Owned> {
  nodes: ShrinkingMap<NodeId, ShrinkingMap<Int, ShrinkingMap<V, ()>>>,
}

pub fn TaskIndex.new() -> TaskIndex<V> {
  claim every task: TaskId, value: V { not result.has(task, value) }

  TaskIndex { nodes: ShrinkingMap() }
}

pub fn TaskIndex.has(self, task: TaskId, value: V) -> Bool {
  @nodes.get(task.node) is some(tasks)
    and tasks.get(task.number) is some(values)
    and values.has(value)
}

pub fn TaskIndex.add(edit self, task: TaskId, value: V) {
  claim every t: TaskId, v: V {
    @has(t, v) == ((old self).has(t, v) or (t == task and v == value))
  }

  edit tasks = @nodes.get_or_insert(task.node, ShrinkingMap())
  tasks.get_or_insert(task.number, ShrinkingMap()).set(value, ())
}

pub fn TaskIndex.remove(edit self, task: TaskId, value: V) {
  claim every t: TaskId, v: V {
    @has(t, v) == ((old self).has(t, v) and (t != task or v != value))
  }

  edit tasks = @nodes.get(task.node) else return
  edit values = tasks.get(task.number) else return
  values.remove(value)
  if values.is_empty() { tasks.remove(task.number) }
  if tasks.is_empty() { @nodes.remove(task.node) }
}

// Returns a task's values, once each.
pub fn TaskIndex.values_of(self, task: TaskId) -> List<V> {
  claim every value: V { result.has(value) == @has(task, value) }
  claim every i in 0..result.size {
    every j in 0..i { result[i] != result[j] }
  }

  tasks = @nodes.get(task.node) else return []
  values = tasks.get(task.number) else return []
  values.keys()
}

// Returns a node's tasks that have any values.
pub fn TaskIndex.tasks_on(self, node: NodeId) -> List<TaskId> {
  claim every task in result { task.node == node }
  claim every task: TaskId, value: V {
    if task.node == node and @has(task, value) { result.has(task) }
  }

  tasks = @nodes.get(node) else return []
  tasks.keys().map(number => TaskId { node, number })
}
