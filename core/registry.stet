// The names of one node's tasks.

import ./ids { TaskId }
import ./task_index { TaskIndex }

pub type Registry { owners: Map<Text, TaskId>, by_task: TaskIndex<Text> }
  claim every task: TaskId, name: Text { @by_task.has(task, name) == (@owners.get(name) == task) }

pub fn Registry.new() -> Registry {
  claim every name: Text { result.owner(name) is none }

  Registry { owners: Map(), by_task: TaskIndex.new() }
}

pub fn Registry.owner(self, name: Str) -> TaskId? { @owners.get(name) }

pub fn Registry.add(edit self, take name: Text, task: TaskId) {
  require @owner(name) is none
  claim every n: Text {
    @owner(n) == if n == old name { some(task) } else { (old self).owner(n) }
  }

  @by_task.add(task, name)
  @owners[name] = task
}

// Frees a name, and returns the task that had it.
pub fn Registry.remove(edit self, name: Text) -> TaskId? {
  claim result == (old self).owner(name)
  claim every n: Text {
    @owner(n) == if n == name { none } else { (old self).owner(n) }
  }

  task = try @owners.swap_remove(name)
  @by_task.remove(task, name)
  task
}

pub fn Registry.names_of(self, task: TaskId) -> List<Text> {
  claim every name: Text { result.has(name) == (@owner(name) == task) }
  claim every i in 0..result.size {
    every j in 0..i { result[i] != result[j] }
  }

  @by_task.values_of(task)
}
