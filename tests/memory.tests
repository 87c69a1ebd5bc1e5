// In each of these, a node has a crowd of something in each of many turns, but never two at once.

import ../links { Node, NodeId, TaskId }
import ./helpers { bytes_held, lose_and_forget, new_node }

const turns = 1_000
const crowd_size = 1_000
const megabyte = 1_000_000

type Tie = link | monitor

fn tie(edit node: Node<Text>, how: Tie, task: TaskId, other: TaskId) {
  match how {
    :link => _ = node.link(task, other)
    :monitor => _ = node.monitor(task, other)
  }
}

// Gives each of a supervisor's workers a turn, and checks that they're all still tied to it.
fn run_waves<E>(how: Tie, wave: fn(edit Node<Text>, TaskId) fails E) {
  var node = new_node()
  supervisor = node.spawn(traps_exits: true)
  workers = List.filled_by(turns, _ => node.spawn(traps_exits: true))
  for worker in workers { tie(edit node, how, supervisor, worker) }
  for worker in workers { wave(edit node, worker) }

  expect bytes_held(node) < megabyte and node.peer_count() == 0
  for worker in workers {
    expect node.exit(worker, :normal).notices.map(notice => notice.to) == [supervisor]
  }
}

test "memory doesn't grow with waves of short-lived peers" {
  how = each(Tie.all)
  run_waves(how, (edit node, worker) => {
    peers = List.filled_by(crowd_size, at => NodeId(worker.number * crowd_size + at))
    for peer in peers {
      _ = node.connect(peer, node.last_connection(peer) + 1)
      tie(edit node, how, worker, TaskId { node: peer, number: 1 })
    }

    for peer in peers { lose_and_forget(edit node, peer) }
  })
}

test "memory doesn't grow with waves of local tasks" {
  how = each(Tie.all)
  run_waves(how, (edit node, worker) => {
    crowd = List.filled_by(crowd_size, _ => node.spawn())
    for task in crowd { tie(edit node, how, worker, task) }
    for task in crowd { _ = node.exit(task, :normal) }
  })
}
