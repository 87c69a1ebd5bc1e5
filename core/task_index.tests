type Small = Int where 0 <= it <= 2
type Step = add(Small, Small, Small) | remove(Small, Small, Small)

fn task_id(node: Int, number: Int) -> TaskId { TaskId { node: NodeId(node), number } }

test "it agrees with a plain set of pairs, and keeps nothing once it's emptied" (
  steps: List<Step>,
) {
  var index = TaskIndex<Int>.new(), pairs = Set<(TaskId, Int)>()
  for step in steps {
    match step {
      :add(node, number, value) => {
        index.add(task_id(node, number), value)
        pairs.add((task_id(node, number), value))
      }
      :remove(node, number, value) => {
        index.remove(task_id(node, number), value)
        pairs.swap_remove((task_id(node, number), value))
      }
    }
  }

  var found = List<(TaskId, Int)>()
  for node in 0..=2 {
    for task in index.tasks_on(NodeId(node)) {
      for value in index.values_of(task) { found.push((task, value)) }
    }
  }

  expect found.size == pairs.size and Set.of(found) == pairs

  for (task, value) in found {
    expect index.has(task, value)
    index.remove(task, value)
    expect not index.has(task, value)
  }

  expect index.nodes.is_empty()
}
