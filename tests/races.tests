// Tasks act while signals are in flight, signals are repeated or come early, and connections are
// made, lost and forgotten at one end before the other. There's no single right outcome then, so a
// Referee watches for anything that the rules forbid.

import random
import ../links { Body, Monitor, NodeId, Notice, Reason, Released, Stop, TaskId }
import ./cluster { Cluster, node_count }
import ./helpers { kill_stop, request_notice, request_stop }

const names: List<Text> = ["db", "log"]

// What can happen in one step, and how likely each is.
table Move           | weight: Int {
  link               | 8
  unlink             | 4
  monitor            | 4
  demonitor          | 1
  exit               | 1
  crash              | 1
  request_normally   | 1
  request_abnormally | 1
  kill               | 1
  toggle_trapping    | 2
  register           | 3
  unregister         | 1
  begin_handshake    | 2
  finish_connecting  | 3
  disturb            | 3
  forget             | 2
  repeat             | 4
  overtake           | 2
  deliver            | 42
}

const weighted_moves: List<Move> = Move.all.flat_map(move => List.filled(move.weight, move))

data Referee {
  cluster: Cluster = Cluster.new(),
  spawned: List<TaskId> = [],
  ended: Map<TaskId, Reason<Text>> = Map(),
  trapping: Set<TaskId> = Set(),
  owners: Map<(NodeId, Text), TaskId> = Map(),
  monitors: List<Monitor> = [],
  // The monitors that have neither fired nor been removed.
  pending: Set<Monitor> = Set(),
  // A task, and another that it may hear of, since one of them has linked after its last unlink.
  exposed: Set<(TaskId, TaskId)> = Set(),
  // A task, and another that it has to hear of, since it linked and nobody has ever unlinked them.
  owed: Set<(TaskId, TaskId)> = Set(),
  ever_unlinked: Set<(TaskId, TaskId)> = Set(),
  has_lost_connection: Bool = false,
  // What has to come of the request or the kill that has just reached its target.
  due_stop: Stop<Text>? = none,
  due_notice: Notice<Text>? = none,
}

// Checks that a reason is the true one, or else one that the nodes couldn't have known to be false.
fn Referee.check_reason(self, about: TaskId, reason: Reason<Text>) {
  match reason {
    :no_connection => expect @has_lost_connection
    :no_task => expect @ended.has(about)
    :normal | :failed(_) | :killed => expect @ended.get(about) == reason
  }
}

fn Referee.check_stop(edit self, stop: Stop<Text>) {
  if @due_stop.take() is some(due) {
    expect stop == due
    @ended[stop.task] = stop.reason
    return
  }

  expect stop.kind is :link and stop.reason is :failed(_) | :no_connection | :killed
  expect @exposed.has((stop.task, stop.cause))
  expect not @ended.has(stop.task) and not @trapping.has(stop.task)
  @check_reason(stop.cause, stop.reason)
  @ended[stop.task] = stop.reason
}

fn Referee.check_notice(edit self, notice: Notice<Text>) {
  expect not @ended.has(notice.to)
  if notice.kind is :exit_request {
    expect @due_notice.take() == notice
    return
  }

  @check_reason(notice.about, notice.reason)
  if notice.kind is :down(monitor) {
    expect @pending.swap_remove(monitor)
  } else {
    expect @exposed.has((notice.to, notice.about))
    if notice.kind is :exit { expect @trapping.has(notice.to) }
    @owed.swap_remove((notice.to, notice.about))
  }
}

fn Referee.check_release(edit self, released: Released) {
  expect @ended.has(released.task)
  expect @owners.swap_remove((released.task.node, released.name)) == released.task
}

fn Referee.check_names(self) {
  for _, owner in @owners { expect not @ended.has(owner) }
  for node in @cluster.nodes {
    for name in names { expect node.find(name) == @owners.get((node.id, name)) }
  }
}

fn Referee.check_effects(edit self) {
  effects = @cluster.take_effects()
  for stop in effects.stops { @check_stop(stop) }
  for notice in effects.notices { @check_notice(notice) }
  for released in effects.released { @check_release(released) }
  @check_names()
  expect @due_stop is none and @due_notice is none

  // A normal exit may arrive at any moment, and a task that isn't trapping then hears nothing.
  @owed =
    @owed.filter(((task, other)) => @trapping.has(task) or @ended.get(other) is not some(:normal))
}

fn Referee.spawn(edit self, node: NodeId, traps_exits: Bool) {
  task = @cluster.node(node).spawn(traps_exits)
  @spawned.push(task)
  if traps_exits { @trapping.add(task) }
}

fn Referee.toggle_trapping(edit self, task: TaskId) {
  if not @trapping.swap_remove(task) { @trapping.add(task) }
  @cluster.node(task.node).set_traps_exits(task, @trapping.has(task))
}

fn Referee.register(edit self, task: TaskId, name: Text) {
  if @owners.get((task.node, name)) is some(owner) and owner != task {
    expect @cluster.node(task.node).register(task, name) fails :name_taken(owner)
  } else {
    @cluster.node(task.node).register(task, name)
    @owners[(task.node, name)] = task
  }
}

fn Referee.unregister(edit self, node: NodeId, name: Text) {
  expect @cluster.node(node).unregister(name) == @owners.swap_remove((node, name))
}

fn Referee.link(edit self, task: TaskId, other: TaskId) {
  @cluster.apply(@cluster.node(task.node).link(task, other))
  @exposed.extend([(task, other), (other, task)])
  if not @ever_unlinked.has((task, other)) { @owed.add((task, other)) }
}

// Whether a task has asked for a link on a connection that the other's node hasn't reported yet.
fn Referee.has_held_request(self, from: TaskId, to: TaskId) -> Bool {
  wire = @cluster.wires.get((from.node, to.node)) else return false
  wire.any(
    each => each.from == from and each.to == to and each.body is :link and @cluster.is_held(each)
  )
}

fn Referee.unlink(edit self, task: TaskId, other: TaskId) {
  @cluster.apply(@cluster.node(task.node).unlink(task, other))

  // A held request looks just like one that's made after the unlink, so it counts as a new link.
  if not @has_held_request(other, task) { @exposed.swap_remove((task, other)) }

  for pair in [(task, other), (other, task)] {
    @owed.swap_remove(pair)
    @ever_unlinked.add(pair)
  }
}

fn Referee.monitor(edit self, watcher: TaskId, target: TaskId) {
  (monitor, effects) = @cluster.node(watcher.node).monitor(watcher, target)
  @cluster.apply(effects)
  expect @pending.add(monitor)
  @monitors.push(monitor)
}

fn Referee.demonitor_one(edit self, watcher: TaskId) {
  monitor = @pending.keys().last_where(each => each.watcher == watcher) else return
  @cluster.apply(@cluster.node(watcher.node).demonitor(monitor))
  @pending.swap_remove(monitor)
}

fn Referee.exit(edit self, task: TaskId, reason: Reason<Text>) {
  @cluster.apply(@cluster.node(task.node).exit(task, reason))
  @ended[task] = reason
}

// Notes what a request or a kill owes its target, as it arrives.
fn Referee.note_arrival(edit self, sender: TaskId, target: TaskId, body: Body<Text>) {
  if @ended.has(target) { return }
  if body is :kill { @due_stop = kill_stop(target, sender) }
  :exit_request(reason) = body else return
  if @trapping.has(target) {
    @due_notice = request_notice(target, sender, reason)
  } else if reason is not :normal {
    @due_stop = request_stop(target, sender, reason)
  }
}

fn Referee.request_exit(edit self, sender: TaskId, target: TaskId, reason: Reason<Text>) {
  if target.node == sender.node { @note_arrival(sender, target, :exit_request(reason)) }
  @cluster.apply(@cluster.node(sender.node).request_exit(sender, target, reason))
}

fn Referee.kill(edit self, sender: TaskId, target: TaskId) {
  if target.node == sender.node { @note_arrival(sender, target, :kill) }
  @cluster.apply(@cluster.node(sender.node).kill(sender, target))
}

fn Referee.deliver_one(edit self, from: NodeId, to: NodeId) {
  signal = @cluster.wires.get((from, to))?.first() else return
  receiver = @cluster.node(to)
  if receiver.is_connected(from) and receiver.last_connection(from) == signal.connection {
    @note_arrival(signal.from, signal.to, signal.body)
  }

  @cluster.deliver_one(from, to)
}

fn Referee.disturb(edit self, a: NodeId, b: NodeId, edit rng: random.Rng) {
  if a == b { return }
  @has_lost_connection = true
  match rng.below(4) {
    0 => @cluster.disconnect(a, b)
    1 => @cluster.start_connecting(a, b)
    2 => @cluster.connect(a, b)
    else => for (id, peer) in [(a, b), (b, a)] {
      @cluster.disconnect(id, peer)
      @check_effects()
      @forget(id, peer)
    }
  }
}

fn Referee.forget(edit self, id: NodeId, peer: NodeId) {
  edit node = @cluster.node(id)
  if node.is_connected(peer) {
    expect node.forget(peer) fails :still_connected(peer)
  } else {
    node.forget(peer)
  }
}

// Delivers a signal again. It's often the latest, which is the hardest to tell from the next one.
fn Referee.repeat_one(edit self, edit rng: random.Rng) {
  signal = rng.choice(@cluster.delivered.last_items(1 << rng.below(8))) else return
  expect @cluster.node(signal.to.node).receive(signal).is_empty()
}

// Offers a wire's second signal before its first, and leaves both in flight.
fn Referee.overtake(edit self, from: NodeId, to: NodeId) {
  wire = @cluster.wires.get((from, to)) else return
  second = wire.get(1) else return
  if second.connection != wire[0].connection { return }

  is_held = @cluster.is_held(second)
  edit node = @cluster.node(to)
  if is_held or (node.is_connected(from) and node.last_connection(from) == second.connection) {
    expect node.receive(second) fails :too_early
  } else {
    expect node.receive(second).is_empty()
  }
}

fn Referee.running(self) -> List<TaskId> { @spawned.filter(task => not @ended.has(task)) }

fn Referee.step(edit self, edit rng: random.Rng, is_flaky: Bool) {
  node = NodeId(rng.below(node_count))
  if @running().size < 4 { @spawn(node, traps_exits: rng.below(2) == 0) }

  task = rng.choice(@running()) else panic("a task was just spawned")
  other = rng.choice(@running() + @spawned.last_items(3)) else panic("a task was just spawned")
  name = names[rng.below(names.size)]
  match weighted_moves[rng.below(weighted_moves.size)] {
    :link => @link(task, other)
    :unlink => @unlink(task, other)
    :monitor => @monitor(task, other)
    :demonitor => @demonitor_one(task)
    :exit => @exit(task, :normal)
    :crash => @exit(task, :failed("crash {task}"))
    :request_normally => @request_exit(task, other, :normal)
    :request_abnormally =>
      @request_exit(task, other, if rng.below(3) == 0 { :killed } else { :failed("by {task}") })
    :kill => @kill(task, other)
    :toggle_trapping => @toggle_trapping(task)
    :register => @register(task, name)
    :unregister => @unregister(node, name)
    :begin_handshake if node != other.node => @cluster.node(node).begin_handshake(other.node)
    :finish_connecting => @cluster.finish_connecting(node, other.node)
    :disturb if is_flaky => @disturb(node, task.node, edit rng)
    :forget => @forget(node, other.node)
    :repeat => @repeat_one(edit rng)
    :overtake => @overtake(node, other.node)
    // A move that doesn't apply is a delivery too.
    :deliver | :begin_handshake | :disturb => @deliver_one(node, other.node)
  }

  @check_effects()
}

// Lets each new or lost connection be noticed at its other end, and delivers all that's in flight.
fn Referee.settle(edit self) {
  for a in 0..node_count {
    for b in 0..node_count {
      @cluster.finish_connecting(NodeId(a), NodeId(b))
      @check_effects()
    }
  }

  for a in 0..node_count {
    for b in 0..node_count {
      if a != b and not @cluster.node(NodeId(a)).is_connected(NodeId(b)) {
        @cluster.disconnect(NodeId(b), NodeId(a))
        @check_effects()
      }
    }
  }

  while @cluster.busy_wire() is some((from, to)) {
    @deliver_one(from, to)
    @check_effects()
  }
}

// Once nothing is in flight, no task is still waiting for news, and the nodes agree.
fn Referee.check_settled(self) {
  expect @spawned.all(task => @cluster.is_running(task) != @ended.has(task))

  for monitor in @monitors {
    is_live = @pending.has(monitor) and not @ended.has(monitor.watcher)
    if is_live { expect not @ended.has(monitor.target) }
    expect @cluster.node(monitor.watcher.node).is_pending(monitor) == is_live
    expect @cluster.node(monitor.target.node).is_pending(monitor) == is_live
  }

  for (task, other) in @owed { expect @ended.has(task) or not @ended.has(other) }

  for a in @running() {
    for b in @spawned {
      expect @cluster.node(a.node).is_linked(a, b) == @cluster.node(b.node).is_linked(b, a)
      if @ended.has(b) { expect not @cluster.node(a.node).is_linked(a, b) }
    }
  }
}

test "the rules hold however signals and calls interleave" (seed: u64, is_flaky: Bool) {
  var referee = Referee {}, rng = random.new(seed)
  for _ in 0..4 {
    for _ in 0..180 { referee.step(edit rng, is_flaky) }
    referee.settle()
    referee.check_settled()
  }
}
