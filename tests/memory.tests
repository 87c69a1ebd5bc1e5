// A node's memory mustn't grow with what has come and gone. In most of these, it has a crowd of
// something in each of many turns, but never two at once. crowds.tests generates more of them.

import ../links { Node, NodeId, Signal, TaskId }
import ./helpers {
  boom, bytes_held, connect, connect_to, deliver, down_notice, link_stop, linked_pair,
  lose_and_forget, new_node,
}

const turns = 1_000
const crowd_size = 1_000
const megabyte = 1_000_000

type Tie = link | monitor

fn tie(edit node: Node<Text>, how: Tie, task: TaskId, other: TaskId) {
  match how {
    :link => _ = node.link(task, other)
    :monitor => _ = node.monitor(task, other)
  }
}

// Gives each of a supervisor's workers a turn, and checks that they're all still tied to it.
fn run_waves<E>(how: Tie, wave: fn(edit Node<Text>, TaskId) fails E) {
  var node = new_node()
  supervisor = node.spawn(traps_exits: true)
  workers = List.filled_by(turns, _ => node.spawn(traps_exits: true))
  for worker in workers { tie(edit node, how, supervisor, worker) }
  for worker in workers { wave(edit node, worker) }

  expect bytes_held(node) < megabyte and node.peer_count() == 0
  for worker in workers {
    expect node.exit(worker, :normal).notices.map(notice => notice.to) == [supervisor]
  }
}

test "memory doesn't grow with waves of short-lived peers" {
  how = each(Tie.all)
  run_waves(how, (edit node, worker) => {
    peers = List.filled_by(crowd_size, at => NodeId(worker.number * crowd_size + at))
    for peer in peers {
      connect_to(edit node, peer)
      tie(edit node, how, worker, TaskId { node: peer, number: 1 })
    }

    for peer in peers { lose_and_forget(edit node, peer) }
  })
}

test "memory doesn't grow with waves of local tasks" {
  how = each(Tie.all)
  run_waves(how, (edit node, worker) => {
    crowd = List.filled_by(crowd_size, _ => node.spawn())
    for task in crowd { tie(edit node, how, worker, task) }
    for task in crowd { _ = node.exit(task, :normal) }
  })
}

test "memory doesn't grow with bursts of unlinks on open connections" {
  var node = new_node()
  a = node.spawn()
  for id in 2..turns + 2 {
    var peer = new_node(id), acks = List<Signal<Text>>()
    connect(edit node, edit peer)
    crowd = List.filled_by(crowd_size, _ => peer.spawn())
    for task in crowd { _ = deliver(node.link(a, task), edit peer) }
    for task in crowd {
      acks.extend(deliver(node.unlink(a, task), edit peer).signals)
    }

    for ack in acks { _ = node.receive(ack) }
  }

  expect bytes_held(node) < megabyte and node.peer_count() == turns
}

test "memory doesn't grow with bursts of a peer's tasks" {
  var node = new_node(), residents = List<TaskId>()
  a = node.spawn()
  for id in 2..turns + 2 {
    var peer = new_node(id)
    connect(edit node, edit peer)
    resident = peer.spawn()
    residents.push(resident)
    crowd = List.filled_by(crowd_size, _ => peer.spawn())
    for task in [resident] + crowd { _ = deliver(peer.link(task, a), edit node) }
    for task in crowd { _ = deliver(peer.exit(task, :normal), edit node) }
  }

  expect bytes_held(node) < megabyte and residents.all(task => node.is_linked(a, task))
}

test "memory doesn't grow with bursts of one task's names" {
  var node = new_node()
  tasks = List.filled_by(turns, _ => node.spawn())
  for task in tasks { node.register(task, "{task}") }
  names = List.filled_by(crowd_size, at => "name {at}")
  for task in tasks {
    for name in names { node.register(task, name) }
    for name in names { node.unregister(name) }
  }

  expect bytes_held(node) < megabyte and tasks.all(task => node.find("{task}") == task)
}

test "memory doesn't grow with bursts of one task's watchers" {
  run_waves(:monitor, (edit node, worker) => {
    crowd = List.filled_by(crowd_size, _ => node.spawn())
    for task in crowd { _ = node.monitor(task, worker) }
    for task in crowd { _ = node.exit(task, :normal) }
  })
}

test "a node's memory doesn't grow as peers come and are forgotten" {
  var node = new_node(1), early_bytes = 0
  a = node.spawn()
  for count in 1..=20_000 {
    peer = NodeId(count + 1)
    connect_to(edit node, peer)
    (monitor, _) = node.monitor(a, TaskId { node: peer, number: 1 })
    lost = node.disconnect(peer, node.last_connection(peer))
    expect lost.notices == [down_notice(monitor, :no_connection)]
    node.forget(peer)
    if count == 1_000 { early_bytes = bytes_held(node) }
  }

  expect node.peer_count() == 0 and bytes_held(node) == early_bytes
}

test "a node gives back the memory of peers that it remembered all at once" {
  var (node, a, other, b) = linked_pair()
  (monitor, _) = node.monitor(a, b)
  server = node.spawn(traps_exits: true)
  bytes_at_first = bytes_held(node)

  for id in 3..20_000 {
    client = TaskId { node: NodeId(id), number: 1 }
    _ = node.connect(client.node, 1)
    _ = node.link(server, client)
    _ = node.monitor(server, client)
  }

  expect bytes_held(node) > 100 * bytes_at_first

  for id in 3..20_000 { lose_and_forget(edit node, NodeId(id)) }
  expect node.peer_count() == 1 and bytes_held(node) < 2 * bytes_at_first

  expect node.is_pending(monitor)
  expect deliver(other.exit(b, boom), edit node).stops == [link_stop(a, b, boom)]
}
