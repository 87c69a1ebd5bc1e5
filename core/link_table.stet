// The links that one node knows of.

import ./ids { NodeId, TaskId }
import ./task_index { TaskIndex }

pub type LinkTable { partners: TaskIndex<TaskId> }
  // A link goes both ways.
  claim every a: TaskId, b: TaskId { @partners.has(a, b) == @partners.has(b, a) }

pub fn LinkTable.new() -> LinkTable {
  claim every a: TaskId, b: TaskId { not result.has(a, b) }

  LinkTable { partners: TaskIndex.new() }
}

pub fn LinkTable.has(self, a: TaskId, b: TaskId) -> Bool { @partners.has(a, b) }

pub fn LinkTable.add(edit self, a: TaskId, b: TaskId) {
  claim every x: TaskId, y: TaskId { @has(x, y) == ((old self).has(x, y) or is_pair(x, y, a, b)) }

  @partners.add(a, b)
  @partners.add(b, a)
}

pub fn LinkTable.remove(edit self, a: TaskId, b: TaskId) {
  claim every x: TaskId, y: TaskId {
    @has(x, y) == ((old self).has(x, y) and not is_pair(x, y, a, b))
  }

  @partners.remove(a, b)
  @partners.remove(b, a)
}

pub fn LinkTable.partners_of(self, task: TaskId) -> List<TaskId> {
  claim every other: TaskId { result.has(other) == @has(task, other) }
  claim every i in 0..result.size {
    every j in 0..i { result[i] != result[j] }
  }

  @partners.values_of(task)
}

// Returns a node's tasks that have links.
pub fn LinkTable.tasks_on(self, node: NodeId) -> List<TaskId> {
  claim every task in result { task.node == node }
  claim every a: TaskId, b: TaskId {
    if @has(a, b) and a.node == node { result.has(a) }
  }

  @partners.tasks_on(node)
}

// Whether x and y are a and b, in either order.
pub spec fn is_pair(x: TaskId, y: TaskId, a: TaskId, b: TaskId) -> Bool {
  (x == a and y == b) or (x == b and y == a)
}
