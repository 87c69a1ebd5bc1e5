// Compares a cluster with a plain model that has no signals. Every signal is delivered after each
// step, and it then mustn't matter which node a task is on.

import random
import ../links { Effects, Monitor, NodeId, Notice, Reason, Released, Stop, TaskId }
import ./cluster { Cluster, node_count }
import ./helpers {
  down_notice, exit_notice, kill_stop, link_failed, request_notice, request_stop, stopped,
}

data Outcome {
  stopped: List<TaskId> = [],
  // The one stop that isn't through a link, if there is one.
  aimed: Stop<Text>? = none,
  notices: List<Notice<Text>> = [],
  released: List<Released> = [],
}

data Model {
  running: List<TaskId> = [],
  trapping: Set<TaskId> = Set(),
  // Each link is here in both directions.
  links: List<(TaskId, TaskId)> = [],
  monitors: List<Monitor> = [],
  names: List<(Text, TaskId)> = [],
  cuts: Set<(NodeId, NodeId)> = Set(),
  // A node, and a peer that it has forgotten. It remembers all the others.
  forgotten: Set<(NodeId, NodeId)> = Set(),
}

fn Model.is_cut(self, a: TaskId, b: TaskId) -> Bool { @cuts.has((a.node, b.node)) }

// Whether it seems to `task` that `other` is gone.
fn Model.has_lost(self, task: TaskId, other: TaskId) -> Bool {
  @is_cut(task, other) or not @running.has(other)
}

fn Model.loss_reason(self, task: TaskId, other: TaskId) -> Reason<Text> {
  if @is_cut(task, other) { :no_connection } else { :no_task }
}

fn Model.next_victim(self) -> TaskId? {
  @running.first_where(
    task => not @trapping.has(task) and @links.any(((a, b)) => a == task and @has_lost(a, b))
  )
}

// Works out all that follows from the tasks that have ended and the connections that were cut.
fn Model.settle(edit self, reason: Reason<Text>) -> Outcome {
  var outcome = Outcome {}
  while reason is not :normal and @next_victim() is some(victim) {
    @running.retain(task => task != victim)
    outcome.stopped.push(victim)
  }

  for (task, other) in @links {
    if @running.has(task) and @trapping.has(task) and @has_lost(task, other) {
      outcome.notices.push(exit_notice(task, other, reason))
    }
  }

  for monitor in @monitors {
    if @running.has(monitor.watcher) and @has_lost(monitor.watcher, monitor.target) {
      outcome.notices.push(down_notice(monitor, reason))
    }
  }

  for (name, task) in @names {
    if not @running.has(task) { outcome.released.push(Released { name, task }) }
  }

  @links = @links.filter(((a, b)) => @running.has(a) and not @has_lost(a, b))
  @monitors = @monitors.filter(m => @running.has(m.watcher) and not @has_lost(m.watcher, m.target))
  @names = @names.filter(((_, task)) => @running.has(task))
  outcome
}

fn Model.stop(edit self, aimed: Stop<Text>) -> Outcome {
  @running.retain(task => task != aimed.task)
  var outcome = @settle(aimed.reason)
  outcome.stopped.push(aimed.task)
  outcome.aimed = aimed
  outcome
}

data Trial { cluster: Cluster = Cluster.new(), model: Model = Model {}, spawned: List<TaskId> = [] }

fn Trial.spawn(edit self, node: NodeId, traps_exits: Bool) {
  task = @cluster.node(node).spawn(traps_exits)
  @spawned.push(task)
  @model.running.push(task)
  if traps_exits { @model.trapping.add(task) }
}

fn Trial.toggle_trapping(edit self, task: TaskId) {
  if not @model.trapping.swap_remove(task) { @model.trapping.add(task) }
  @cluster.node(task.node).set_traps_exits(task, @model.trapping.has(task))
}

fn Trial.link(edit self, task: TaskId, other: TaskId) -> Outcome {
  @cluster.apply(@cluster.node(task.node).link(task, other))
  if @model.has_lost(task, other) {
    return Outcome { notices: [link_failed(task, other, @model.loss_reason(task, other))] }
  }

  if task != other {
    @model.links.push_unique((task, other))
    @model.links.push_unique((other, task))
  }

  Outcome {}
}

fn Trial.unlink(edit self, task: TaskId, other: TaskId) {
  @cluster.apply(@cluster.node(task.node).unlink(task, other))
  @model.links.retain(link => link != (task, other) and link != (other, task))
}

fn Trial.monitor(edit self, watcher: TaskId, target: TaskId) -> Outcome {
  (monitor, effects) = @cluster.node(watcher.node).monitor(watcher, target)
  @cluster.apply(effects)
  @model.monitors.push(monitor)
  @model.settle(@model.loss_reason(watcher, target))
}

fn Trial.demonitor_one(edit self, watcher: TaskId) {
  at = @model.monitors.find_where(monitor => monitor.watcher == watcher) else return
  @cluster.apply(@cluster.node(watcher.node).demonitor(@model.monitors.remove(at)))
}

fn Trial.toggle_name(edit self, task: TaskId, name: Text) {
  at = @model.names.find_where(((known, owner)) => known == name and owner.node == task.node) else {
    @cluster.node(task.node).register(task, name)
    @model.names.push((name, task))
    return
  }

  (_, owner) = @model.names.remove(at)
  expect @cluster.node(task.node).unregister(name) == owner
}

fn Trial.exit(edit self, task: TaskId, reason: Reason<Text>) -> Outcome {
  @cluster.apply(@cluster.node(task.node).exit(task, reason))
  @model.running.retain(other => other != task)
  @model.settle(reason)
}

fn Trial.request_exit(edit self, sender: TaskId, target: TaskId, reason: Reason<Text>) -> Outcome {
  @cluster.apply(@cluster.node(sender.node).request_exit(sender, target, reason))
  if @model.has_lost(sender, target) { return Outcome {} }
  if @model.trapping.has(target) {
    return Outcome { notices: [request_notice(target, sender, reason)] }
  }

  if reason is :normal { Outcome {} } else { @model.stop(request_stop(target, sender, reason)) }
}

fn Trial.kill(edit self, sender: TaskId, target: TaskId) -> Outcome {
  @cluster.apply(@cluster.node(sender.node).kill(sender, target))
  if @model.has_lost(sender, target) { Outcome {} } else { @model.stop(kill_stop(target, sender)) }
}

fn Trial.toggle_connection(edit self, a: NodeId, b: NodeId) -> Outcome {
  if a == b { return Outcome {} }
  for (id, peer) in [(a, b), (b, a)] {
    if not @model.cuts.swap_remove((id, peer)) { @model.cuts.add((id, peer)) }
    @cluster.disconnect(id, peer)
    @model.forgotten.swap_remove((id, peer))
  }

  if not @model.cuts.has((a, b)) { @cluster.connect(a, b) }
  @model.settle(:no_connection)
}

fn Trial.forget(edit self, id: NodeId, peer: NodeId) {
  if id != peer and not @model.cuts.has((id, peer)) {
    expect @cluster.node(id).forget(peer) fails :still_connected(peer)
    return
  }

  @cluster.node(id).forget(peer)
  if id != peer { @model.forgotten.add((id, peer)) }
}

fn Trial.begin_handshake(edit self, id: NodeId, peer: NodeId) {
  if id == peer { return }
  @cluster.node(id).begin_handshake(peer)
  @model.forgotten.swap_remove((id, peer))
}

// Takes a random step in both the cluster and the model, and returns what the model expects.
fn Trial.step(edit self, edit rng: random.Rng) -> Outcome {
  node = NodeId(rng.below(node_count))
  if @model.running.size < 8 { @spawn(node, traps_exits: rng.below(3) == 0) }
  task = rng.choice(@model.running) else panic("a task was just spawned")
  other = rng.choice(@spawned.last_items(10)) else panic("a task was just spawned")
  match rng.below(28) {
    0..=6 => return @link(task, other)
    7..=10 => return @monitor(task, other)
    11 => return @exit(task, :normal)
    12 | 13 => return @exit(task, :failed("crash {rng.below(100)}"))
    14 => return @toggle_connection(node, task.node)
    15 => @unlink(task, other)
    16 => @demonitor_one(task)
    17 => @toggle_trapping(task)
    18 => return @request_exit(task, other, :normal)
    19 => return @request_exit(task, other, :failed("shutdown {rng.below(100)}"))
    20 => return @request_exit(task, other, :killed)
    21 => return @kill(task, other)
    22..=24 => @forget(node, task.node)
    25 => @begin_handshake(node, task.node)
    else => @toggle_name(task, "name {rng.below(3)}")
  }

  Outcome {}
}

fn has_same_items<T: Equal + Copy>(a: [T], b: [T]) -> Bool {
  a.size == b.size and a.all(item => a.count(x => x == item) == b.count(x => x == item))
}

test "a cluster does what the model does" (seed: u64) {
  var trial = Trial {}, rng = random.new(seed)
  for _ in 0..200 {
    expected = trial.step(edit rng)
    trial.cluster.deliver_all()
    effects = trial.cluster.take_effects()

    // A watcher may be told of an exit just before that exit reaches it by way of another node.
    notices = effects.notices.filter(notice => not expected.stopped.has(notice.to))
    expect has_same_items(notices, expected.notices)
    expect has_same_items(stopped(effects), expected.stopped)
    for at, stop in effects.stops {
      if at == 0 and expected.aimed is some(aimed) {
        expect stop == aimed
      } else {
        expect stop.kind is :link
      }
    }

    expect has_same_items(effects.released, expected.released)
    expect trial.spawned.all(
      task => trial.cluster.is_running(task) == trial.model.running.has(task)
    )

    for node in trial.cluster.nodes {
      forgotten = trial.model.forgotten.count(((id, _)) => id == node.id)
      expect node.peer_count() == node_count - 1 - forgotten
    }
  }
}
