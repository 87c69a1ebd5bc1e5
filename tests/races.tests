// Tasks act while signals are in flight, and connections fail at one end or both. There's no single
// right outcome then, so a Referee watches for anything that the rules forbid.

import random
import ../links { Monitor, NodeId, Notice, Reason, Stop, TaskId }
import ./cluster { Cluster, node_count }

data Referee {
  cluster: Cluster = Cluster.new(),
  spawned: List<TaskId> = [],
  ended: Map<TaskId, Reason<Text>> = Map(),
  // The monitors that have neither fired nor been removed.
  pending: Set<Monitor> = Set(),
  // A task, and another that it may hear of, since one of them has linked after its last unlink.
  exposed: Set<(TaskId, TaskId)> = Set(),
  // A task, and another that it has to hear of, since it linked and nobody has ever unlinked them.
  owed: Set<(TaskId, TaskId)> = Set(),
  ever_unlinked: Set<(TaskId, TaskId)> = Set(),
  has_lost_connection: Bool = false,
}

// Checks that a reason is the true one, or else one that the nodes couldn't have known to be false.
fn Referee.check_reason(self, about: TaskId, reason: Reason<Text>) {
  match reason {
    :no_connection => expect @has_lost_connection
    :no_task => expect @ended.has(about)
    :normal | :failed(_) => expect @ended.get(about) == reason
  }
}

fn Referee.check_stop(edit self, stop: Stop<Text>) {
  expect stop.reason is :failed(_) | :no_connection
  expect @exposed.has((stop.task, stop.cause))
  expect not @ended.has(stop.task)
  @check_reason(stop.cause, stop.reason)
  @ended[stop.task] = stop.reason
}

fn Referee.check_notice(edit self, notice: Notice<Text>) {
  expect not @ended.has(notice.to)
  @check_reason(notice.about, notice.reason)
  if notice.kind is :down(monitor) {
    expect @pending.swap_remove(monitor)
  } else {
    expect @exposed.has((notice.to, notice.about))
    @owed.swap_remove((notice.to, notice.about))
  }
}

fn Referee.check_effects(edit self) {
  effects = @cluster.take_effects()
  for stop in effects.stops { @check_stop(stop) }
  for notice in effects.notices { @check_notice(notice) }
}

fn Referee.link(edit self, task: TaskId, other: TaskId) {
  @cluster.apply(@cluster.node(task.node).link(task, other))
  @exposed.extend([(task, other), (other, task)])
  if not @ever_unlinked.has((task, other)) { @owed.add((task, other)) }
}

fn Referee.unlink(edit self, task: TaskId, other: TaskId) {
  @cluster.apply(@cluster.node(task.node).unlink(task, other))
  @exposed.swap_remove((task, other))
  for pair in [(task, other), (other, task)] {
    @owed.swap_remove(pair)
    @ever_unlinked.add(pair)
  }
}

fn Referee.monitor(edit self, watcher: TaskId, target: TaskId) {
  (monitor, effects) = @cluster.node(watcher.node).monitor(watcher, target)
  @cluster.apply(effects)
  expect @pending.add(monitor)
}

fn Referee.demonitor_one(edit self, watcher: TaskId) {
  monitor = @pending.keys().last_where(each => each.watcher == watcher) else return
  @cluster.apply(@cluster.node(watcher.node).demonitor(monitor))
  @pending.swap_remove(monitor)
}

fn Referee.exit(edit self, task: TaskId, reason: Reason<Text>) {
  @cluster.apply(@cluster.node(task.node).exit(task, reason))
  @ended[task] = reason
}

fn Referee.disturb(edit self, a: NodeId, b: NodeId, reconnects: Bool) {
  if a == b { return }
  @has_lost_connection = true
  if reconnects { @cluster.connect(a, b) } else { @cluster.disconnect(a, b) }
}

fn Referee.running(self) -> List<TaskId> { @spawned.filter(task => not @ended.has(task)) }

fn Referee.step(edit self, edit rng: random.Rng, is_flaky: Bool) {
  node = NodeId(rng.below(node_count))
  if @running().size < 4 {
    @spawned.push(@cluster.node(node).spawn(traps_exits: rng.below(2) == 0))
  }

  task = rng.choice(@running()) else panic("a task was just spawned")
  other = rng.choice(@running() + @spawned.last_items(3)) else panic("a task was just spawned")
  match rng.below(60) {
    0..=7 => @link(task, other)
    8..=11 => @unlink(task, other)
    12..=15 => @monitor(task, other)
    16 => @demonitor_one(task)
    17 => @exit(task, :normal)
    18 => @exit(task, :failed("crash {task}"))
    19 | 20 if is_flaky => @disturb(node, task.node, reconnects: rng.below(3) > 0)
    else => @cluster.deliver_one(node, other.node)
  }

  @check_effects()
}

// Lets each lost connection be noticed at its other end, and delivers all that's in flight.
fn Referee.settle(edit self) {
  for a in 0..node_count {
    for b in 0..node_count {
      if a != b and not @cluster.node(NodeId(a)).is_connected(NodeId(b)) {
        @cluster.disconnect(NodeId(b), NodeId(a))
        @check_effects()
      }
    }
  }

  while @cluster.busy_wire() is some((from, to)) {
    @cluster.deliver_one(from, to)
    @check_effects()
  }
}

// Once nothing is in flight, no task is still waiting for news, and the nodes agree.
fn Referee.check_settled(self) {
  expect @spawned.all(task => @cluster.is_running(task) != @ended.has(task))

  for monitor in @pending {
    is_live = not @ended.has(monitor.watcher)
    if is_live { expect not @ended.has(monitor.target) }
    expect @cluster.node(monitor.target.node).is_pending(monitor) == is_live
  }

  for (task, other) in @owed {
    if not @ended.has(task) and @ended.get(other) is some(reason) {
      expect reason is :normal and not @cluster.node(task.node).traps_exits(task)
    }
  }

  for a in @running() {
    for b in @spawned {
      expect @cluster.node(a.node).is_linked(a, b) == @cluster.node(b.node).is_linked(b, a)
      if @ended.has(b) { expect not @cluster.node(a.node).is_linked(a, b) }
    }
  }
}

test "the rules hold however signals and calls interleave" (seed: u64, is_flaky: Bool) {
  var referee = Referee {}, rng = random.new(seed)
  for _ in 0..4 {
    for _ in 0..150 { referee.step(edit rng, is_flaky) }
    referee.settle()
    referee.check_settled()
  }
}
