// In each of these, a node has a crowd of something in each of many turns, but never two at once.

import ../links { Node, NodeId, Signal, TaskId }
import ./helpers { bytes_held, connect, deliver, lose_and_forget, new_node }

const turns = 1_000
const crowd_size = 1_000
const megabyte = 1_000_000

type Tie = link | monitor

fn tie(edit node: Node<Text>, how: Tie, task: TaskId, other: TaskId) {
  match how {
    :link => _ = node.link(task, other)
    :monitor => _ = node.monitor(task, other)
  }
}

// Gives each of a supervisor's workers a turn, and checks that they're all still tied to it.
fn run_waves<E>(how: Tie, wave: fn(edit Node<Text>, TaskId) fails E) {
  var node = new_node()
  supervisor = node.spawn(traps_exits: true)
  workers = List.filled_by(turns, _ => node.spawn(traps_exits: true))
  for worker in workers { tie(edit node, how, supervisor, worker) }
  for worker in workers { wave(edit node, worker) }

  expect bytes_held(node) < megabyte and node.peer_count() == 0
  for worker in workers {
    expect node.exit(worker, :normal).notices.map(notice => notice.to) == [supervisor]
  }
}

test "memory doesn't grow with waves of short-lived peers" {
  how = each(Tie.all)
  run_waves(how, (edit node, worker) => {
    peers = List.filled_by(crowd_size, at => NodeId(worker.number * crowd_size + at))
    for peer in peers {
      _ = node.connect(peer, node.last_connection(peer) + 1)
      tie(edit node, how, worker, TaskId { node: peer, number: 1 })
    }

    for peer in peers { lose_and_forget(edit node, peer) }
  })
}

test "memory doesn't grow with waves of local tasks" {
  how = each(Tie.all)
  run_waves(how, (edit node, worker) => {
    crowd = List.filled_by(crowd_size, _ => node.spawn())
    for task in crowd { tie(edit node, how, worker, task) }
    for task in crowd { _ = node.exit(task, :normal) }
  })
}

test "memory doesn't grow with bursts of unlinks on open connections" {
  var node = new_node()
  a = node.spawn()
  for id in 2..turns + 2 {
    var peer = new_node(id), acks = List<Signal<Text>>()
    connect(edit node, edit peer)
    crowd = List.filled_by(crowd_size, _ => peer.spawn())
    for task in crowd { _ = deliver(node.link(a, task), edit peer) }
    for task in crowd {
      acks.extend(deliver(node.unlink(a, task), edit peer).signals)
    }

    for ack in acks { _ = node.receive(ack) }
  }

  expect bytes_held(node) < megabyte and node.peer_count() == turns
}

test "memory doesn't grow with bursts of a peer's tasks" {
  var node = new_node(), residents = List<TaskId>()
  a = node.spawn()
  for id in 2..turns + 2 {
    var peer = new_node(id)
    connect(edit node, edit peer)
    resident = peer.spawn()
    residents.push(resident)
    crowd = List.filled_by(crowd_size, _ => peer.spawn())
    for task in [resident] + crowd { _ = deliver(peer.link(task, a), edit node) }
    for task in crowd { _ = deliver(peer.exit(task, :normal), edit node) }
  }

  expect bytes_held(node) < megabyte and residents.all(task => node.is_linked(a, task))
}

test "memory doesn't grow with bursts of one task's names" {
  var node = new_node()
  tasks = List.filled_by(turns, _ => node.spawn())
  for task in tasks { node.register(task, "{task}") }
  names = List.filled_by(crowd_size, at => "name {at}")
  for task in tasks {
    for name in names { node.register(task, name) }
    for name in names { node.unregister(name) }
  }

  expect bytes_held(node) < megabyte and tasks.all(task => node.find("{task}") == task)
}

test "memory doesn't grow with bursts of one task's watchers" {
  run_waves(:monitor, (edit node, worker) => {
    crowd = List.filled_by(crowd_size, _ => node.spawn())
    for task in crowd { _ = node.monitor(task, worker) }
    for task in crowd { _ = node.exit(task, :normal) }
  })
}
