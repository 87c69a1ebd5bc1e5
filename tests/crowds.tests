// A node serves one crowd of tasks after another, and they all do the same generated steps. Each
// crowd has new hosts, which outlive it. What a node keeps for those mustn't depend on how large
// their crowd was.

import ../links { Monitor, NodeId, TaskId }
import ./cluster { Cluster }
import ./helpers { boom, bytes_held, lose_and_forget, new_node }

// This is the node that's measured.
const hub = NodeId(0)

// A crowd runs on the hub, on the peer of its remote host, or on a node for each of its tasks.
type Home = hub | peer | apart
type Action = link | unlink | monitor | demonitor | register | unregister | request_exit
data Step { action: Action, is_host_remote: Bool, is_by_host: Bool, is_delivered: Bool }
type Steps = List<Step> where it.size <= 6
type Ending = exit | crash | kill

data Network {
  cluster: Cluster = Cluster { nodes: [new_node(0)] },
  // The latest monitor for each watcher and target.
  monitors: Map<(TaskId, TaskId), Monitor> = Map(),
}

fn Network.add_peer(edit self) -> NodeId {
  peer = @cluster.add_node()
  @cluster.connect(hub, peer)
  peer
}

fn Network.act(edit self, action: Action, task: TaskId, other: TaskId) {
  edit node = @cluster.nodes[Int(task.node)]
  match action {
    :link => @cluster.apply(node.link(task, other))
    :unlink => @cluster.apply(node.unlink(task, other))
    :monitor => {
      (monitor, effects) = node.monitor(task, other)
      @monitors[(task, other)] = monitor
      @cluster.apply(effects)
    }
    :demonitor => if @monitors.swap_remove((task, other)) is some(monitor) {
      @cluster.apply(node.demonitor(monitor))
    }
    :register => node.register(task, "{task} for {other}")
    :unregister => node.unregister("{task} for {other}")
    :request_exit => @cluster.apply(node.request_exit(task, other, boom))
  }
}

fn Network.serve_crowd(edit self, size: Int, home: Home, steps: Steps, ending: Ending) {
  local = @cluster.node(hub).spawn(traps_exits: true)
  peer = @add_peer()
  remote = @cluster.node(peer).spawn(traps_exits: true)

  // The hosts keep one of everything, since a collection that empties may simply be dropped.
  for action in [Action.link, Action.monitor, Action.register] { @act(action, local, remote) }

  var crowd = List<TaskId>()
  for _ in 0..size {
    id = match home {
      :hub => hub
      :peer => peer
      :apart => @add_peer()
    }

    crowd.push(@cluster.node(id).spawn(traps_exits: true))
  }

  for step in steps {
    host = if step.is_host_remote { remote } else { local }
    for task in crowd {
      if step.is_by_host { @act(step.action, host, task) } else { @act(step.action, task, host) }
    }

    if step.is_delivered { @cluster.deliver_all() }
  }

  for task in crowd {
    @act(:unregister, local, task)
    @cluster.apply(match ending {
      :exit => @cluster.node(task.node).exit(task, :normal)
      :crash => @cluster.node(task.node).exit(task, boom)
      :kill => @cluster.node(hub).kill(local, task)
    })
  }

  if home is :apart {
    for task in crowd { lose_and_forget(edit @cluster.node(hub), task.node) }
  }

  @cluster.deliver_all()

  // This is never acknowledged.
  _ = @cluster.node(hub).unlink(local, TaskId { ..remote, number: 0 })
}

// Returns how much the hub grows after its first crowd, for which it may keep room.
fn growth(size: Int, home: Home, steps: Steps, ending: Ending) -> Int {
  var network = Network {}
  network.serve_crowd(size, home, steps, ending)
  at_first = bytes_held(network.cluster.node(hub))
  for _ in 0..3 { network.serve_crowd(size, home, steps, ending) }
  bytes_held(network.cluster.node(hub)) - at_first
}

test "a crowd that has gone takes no room, whatever it did" (
  home: Home,
  steps: Steps,
  ending: Ending,
) {
  expect growth(300, home, steps, ending) <= 2 * growth(0, home, steps, ending)
}
