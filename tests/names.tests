import ../links { Released }
import ./helpers { boom, new_node }

test "a name belongs to one task" {
  var node = new_node()
  first = node.spawn()
  second = node.spawn()
  node.register(first, "db")
  node.register(first, "db")
  expect node.register(second, "db") fails :name_taken(first)
  expect node.find("db") == first and node.find("DB") is none
}

test "all of a task's names are released when it ends, and can be taken again" {
  var node = new_node()
  first = node.spawn()
  node.register(first, "db")
  node.register(first, "")
  expect node.exit(first, each(:normal, boom)).released
    == [Released { name: "db", task: first }, Released { name: "", task: first }]
  expect node.find("db") is none
  expect node.register(first, "db") fails :not_running(first)

  second = node.spawn()
  node.register(second, "db")
  expect node.find("db") == second
}

test "a task that a link stops loses its name" {
  var node = new_node()
  crasher = node.spawn()
  named = node.spawn()
  node.register(named, "db")
  _ = node.link(crasher, named)
  expect node.exit(crasher, boom).released == [Released { name: "db", task: named }]
}

test "a task's exit leaves alone a name that it gave up" {
  var node = new_node()
  first = node.spawn()
  second = node.spawn()
  node.register(first, "db")
  expect node.unregister("db") == first and node.unregister("db") is none
  node.register(second, "db")
  expect node.exit(first, boom).is_empty() and node.find("db") == second
}
