// Decides who hears about it when a task ends.
//
// A runtime keeps one Node, and reports to it what its tasks do. Each report returns the Effects
// that the runtime has to carry out. The package itself runs nothing and sends nothing.

pub module

// The other calls, and what follows from them.
part core/connecting, core/ending, core/receiving, core/stopping

// The terms of the claims, which core/rules.stet lists, and of their proofs.
part core/rules, core/exit_rules, core/peer_rules, core/signal_rules, core/stop_rules
part core/unlink_rules, proofs/ending

import ./core/connection_table { ConnectionTable }
import ./core/effects { down_notice }
import ./core/ids
import ./core/link_table { LinkTable, is_pair }
import ./core/monitor_table { MonitorTable }
import ./core/peers { Peers }
import ./core/registry { Registry }
import ./core/signal as wire

pub type NodeId = ids.NodeId
pub type TaskId = ids.TaskId
pub type Monitor = ids.Monitor
pub type Reason<R: Copy + Owned> = effects.Reason<R>
pub type Effects<R: Copy + Owned> = effects.Effects<R>
pub type Stop<R: Copy + Owned> = effects.Stop<R>
pub type StopKind = effects.StopKind
pub type Notice<R: Copy + Owned> = effects.Notice<R>
pub type NoticeKind = effects.NoticeKind
pub type Released = effects.Released
pub type Signal<R: Copy + Owned> = wire.Signal<R>
pub type Body<R: Copy + Owned> = wire.Body<R>

// A call that fails changes nothing.
pub type Refusal =
  // The task that would act isn't running on this node. It may have just been stopped.
  | not_running(TaskId)
  // This node never spawned the task whose exit was reported.
  | not_spawned_here(TaskId)
  // This task already has the name.
  | name_taken(TaskId)
  // A node can't connect to itself.
  | own_node
  // A new connection's number has to be above this one.
  | old_connection(Int)
  // The signal is for this other node.
  | wrong_node(NodeId)
  // The signal overtook an earlier one, or the report of its connection. Give it again after that,
  // or else drop the connection.
  | too_early
  // This peer can't be forgotten until its connection is reported lost.
  | still_connected(NodeId)
  // Forgetting this peer would leave too few connection numbers for new ones.
  | number_too_high(NodeId)

Refusal is Shown {
  fn text(self) -> Text {
    match self {
      :not_running(task) => "task {task} isn't running on this node"
      :not_spawned_here(task) => "task {task} wasn't spawned on this node"
      :name_taken(owner) => "task {owner} already has that name"
      :own_node => "a node can't connect to itself"
      :old_connection(last) => "a new connection to that node needs a number above {last}"
      :wrong_node(node) => "the signal is for node {Int(node)}"
      :too_early => "the signal overtook an earlier one, or the report of its connection"
      :still_connected(peer) => "node {Int(peer)} is still connected"
      :number_too_high(peer) => "node {Int(peer)} has too high a connection number to be forgotten"
    }
  }
}

type Task { traps_exits: Bool }

// R is the type of the reasons that tasks fail with.
pub type Node<R: Copy + Owned> {
  pub readonly id: NodeId,
  tasks_spawned: Int = 0,
  monitors_made: Int = 0,
  running: Map<TaskId, Task> = Map(),
  links: LinkTable = LinkTable.new(),
  monitors: MonitorTable = MonitorTable.new(),
  names: Registry = Registry.new(),
  connections: ConnectionTable = ConnectionTable.new(),
  peers: Peers,
}
  claim @peers.own_id == @id
  // An open connection is its peer's last, and forgetting another peer can't change that.
  claim every peer: NodeId {
    if @connections.number(peer) is some(number) {
      @peers.remembers(peer) and @peers.last_connection(peer) == number
    }
  }
  claim every pub method {
    if (old self).is_valid() { @is_valid() }
  }
  // A refused call changes nothing.
  claim every pub method {
    if fails { identical(self, old self) }
  }
  // A monitor's number isn't used again.
  claim every pub method { @monitors_made >= old @monitors_made }
  // A task that has ended never runs again.
  claim every pub method { @id == old @id and @tasks_spawned >= old @tasks_spawned }
  claim every pub method except [spawn] {
    every task: TaskId {
      if @is_running(task) { (old self).is_running(task) }
    }
  }
  // Only these calls can change a monitor, a task, a link, a name or a connection. Each has its own
  // claims.
  claim every pub method except [
    exit,
    request_exit,
    kill,
    monitor,
    demonitor,
    connect,
    disconnect,
    receive,
  ] { identical(@monitors, old @monitors) }
  claim every pub method except [exit, request_exit, kill, connect, disconnect, receive] {
    every task: TaskId {
      if (old self).is_running(task) { @is_running(task) }
    }
  }
  claim every pub method except [spawn, set_traps_exits] {
    every task: TaskId {
      if @is_running(task) { @traps_exits(task) == (old self).traps_exits(task) }
    }
  }
  claim every pub method except [
    exit,
    request_exit,
    kill,
    link,
    unlink,
    connect,
    disconnect,
    receive,
  ] { identical(@links, old @links) }
  claim every pub method except [link, receive] {
    every a: TaskId, b: TaskId {
      if @is_linked(a, b) { (old self).is_linked(a, b) }
    }
  }
  claim every pub method except [
    exit,
    request_exit,
    kill,
    register,
    unregister,
    connect,
    disconnect,
    receive,
  ] { identical(@names, old @names) }
  claim every pub method except [
    exit,
    request_exit,
    kill,
    link,
    unlink,
    monitor,
    demonitor,
    connect,
    disconnect,
    receive,
  ] { identical(@connections, old @connections) }
  claim every pub method except [begin_handshake, connect, disconnect, forget] {
    identical(@peers, old @peers)
  }
  claim every pub method except [connect, disconnect] {
    @connections.has_same_connections(old @connections)
  }
  claim every pub method except [connect, disconnect] {
    @forget_limit() == (old self).forget_limit()
  }
  claim every pub method except [connect, disconnect, receive] {
    @connections.has_taken_same(old @connections)
  }
  claim every pub method except [link, unlink, connect, disconnect, receive] {
    @connections.has_same_unlinks(old @connections)
  }
  // A signal that has been taken is never taken again.
  claim every pub method {
    every peer: NodeId, connection: Int, sequence: Int {
      if (old self).has_passed(peer, connection, sequence) {
        @has_passed(peer, connection, sequence)
      }
    }
  }
  // A lost connection stays lost.
  claim every pub method {
    every peer: NodeId, connection: Int {
      if (old self).has_lost(peer, connection) { @has_lost(peer, connection) }
    }
  }

pub fn Node.new(id: NodeId) -> Node<R> {
  claim result.is_valid() and result.id == id
  claim every task: TaskId { not result.is_reachable(task) }
  claim every peer: NodeId {
    result.last_connection(peer) == 0 and not result.remembers(peer)
  }

  claim result.peer_count() == 0 and result.forget_limit() == 1 << 62

  Node { id, peers: Peers.new(id) }
}

// Reports a new task. To spawn one with a link, report the link before you let the task run.
pub fn Node.spawn(edit self, traps_exits: Bool = false) -> TaskId {
  claim @is_running(result) and @traps_exits(result) == traps_exits
  claim result.node == @id and not (old self).has_spawned(result)
  claim @has_kept_other_tasks(old self, result)

  @tasks_spawned += 1
  task = TaskId { node: @id, number: @tasks_spawned }
  @running[task] = Task { traps_exits }
  task
}

// Whether a task is running on this node.
pub fn Node.is_running(self, task: TaskId) -> Bool { @running.has(task) }

pub fn Node.traps_exits(self, task: TaskId) -> Bool {
  @running.get(task) is some(found) and found.traps_exits
}

// A task that traps exits gets a notice when a linked task ends, or when it's asked to end. Only a
// kill stops it.
pub fn Node.set_traps_exits(edit self, task: TaskId, traps_exits: Bool) fails Refusal {
  claim fails == not (old self).is_running(task)
  claim if succeeds { @traps_exits(task) == traps_exits }
  claim @has_kept_other_tasks(old self, task)

  edit found = @running.get(task) else fail :not_running(task)
  found.traps_exits = traps_exits
}

// Reports that a task has ended. The task itself isn't among the result's stops. A task can end by
// itself just as it's stopped, so a second report does nothing.
pub fn Node.exit(edit self, task: TaskId, reason: Reason<R>) -> Effects<R> fails Refusal {
  spec was_valid = (old self).is_valid()

  claim if was_valid and (old self).is_running(task) { succeeds }
  claim fails == not (old self).has_spawned(task)
  claim if succeeds and not (old self).is_running(task) {
    identical(self, old self) and result.is_empty()
  }

  claim if succeeds { not @is_running(task) and @is_addressed(result, reason) }
  claim if succeeds { @stopped_once(old self, result.stops, task) }
  claim if succeeds {
    are_by_links(result.stops) and leads_back_to_tasks(result.stops, [task])
  }

  claim if succeeds { @fired_once(old self, result.notices) }
  claim if succeeds { @connections.has_numbered(old @connections, result.signals) }
  claim if succeeds and was_valid { @kept_live_monitors(old self) and @kept_live_links(old self) }
  claim if succeeds and was_valid { @told_of_exits_once(old self, result.notices) }
  claim if succeeds and was_valid { @released_names(old self, result.released) }
  claim if succeeds and was_valid { @told_peers(old self, result.signals, reason, none) }
  claim if succeeds and was_valid and reason is not :normal { @left_no_orphans(old self) }

  // A normal exit kills nobody.
  claim if reason is :normal {
    every other: TaskId {
      other == task or @is_running(other) == (old self).is_running(other)
    }
  }

  if not @has_spawned(task) { fail :not_spawned_here(task) }
  if @running.swap_remove(task) is none { return Effects {} }

  // The proof passes without this step, but only after a long search.
  prove if was_valid { @has_valid_ids() and @has_just_lost([task]) }

  @end([task], reason)
}

// Whether two tasks are linked, as far as this node knows.
pub fn Node.is_linked(self, a: TaskId, b: TaskId) -> Bool { @links.has(a, b) }

// Links two tasks, both ways. Two tasks have one link at most, and a task has none to itself. If
// `other` is gone or has no connection, `task` gets a `link_failed` notice, now or later.
pub fn Node.link(edit self, task: TaskId, other: TaskId) -> Effects<R> fails Refusal {
  claim fails == not (old self).is_running(task)
  claim if succeeds { result.stops.is_empty() }
  claim if succeeds { result.notices.all(notice => notice.kind is :link_failed) }
  claim if succeeds and (old self).is_valid() {
    every a: TaskId, b: TaskId {
      is_new = is_pair(a, b, task, other) and task != other and @is_reachable(other)
      @is_linked(a, b) == ((old self).is_linked(a, b) or is_new)
    }
  }

  claim if succeeds and (old self).is_valid() {
    failure = Notice { to: task, about: other, kind: :link_failed, reason: @why_unreachable(other) }
    is_just(result.notices, if @is_reachable(other) { none } else { failure })
  }

  claim if succeeds and (old self).is_valid() {
    is_new = @is_linked(task, other) and not (old self).is_linked(task, other)
    @sent_just(result.signals, task, other, if is_new { :link } else { none })
  }

  claim if succeeds { result.released.is_empty() }
  claim if succeeds { @connections.has_numbered(old @connections, result.signals) }

  // Linking again doesn't end the wait for an unlink's acknowledgment.
  claim @awaited_ack(task, other) == (old self).awaited_ack(task, other)
  claim if @is_linked(task, other) and not (old self).is_linked(task, other) {
    not @is_unlinking(task, other)
  }

  claim @has_kept_other_unlinks(old self, task, other)

  @check_running(task)

  var out = Effects<R> {}
  if @absence(other) is some(reason) {
    out.notices.push(Notice { to: task, about: other, kind: :link_failed, reason })
  } else if task != other and not @is_linked(task, other) {
    @links.add(task, other)
    @connections.note_link(task, other)
    @connections.send(task, other, :link, edit out.signals)
  }

  out
}

// Removes the link between two tasks, if there is one. This fails if a link has already stopped the
// task, so that it's never told that it's safe when it isn't.
pub fn Node.unlink(edit self, task: TaskId, other: TaskId) -> Effects<R> fails Refusal {
  claim fails == not (old self).is_running(task)
  claim if succeeds { result.stops.is_empty() and result.notices.is_empty() }
  claim if succeeds { result.released.is_empty() }
  claim if succeeds { @connections.has_numbered(old @connections, result.signals) }
  claim if succeeds { @is_unlinking(task, other) == @is_connected(other.node) }
  claim if succeeds {
    @sent_just(result.signals, task, other, :unlink(@awaited_ack(task, other) else 0))
  }

  claim @has_kept_other_unlinks(old self, task, other)
  claim if succeeds {
    every a: TaskId, b: TaskId {
      @is_linked(a, b) == ((old self).is_linked(a, b) and not is_pair(a, b, task, other))
    }
  }

  // No other unlink on this connection has the same number, since no other signal has.
  claim if succeeds {
    result.signals.all(signal => @awaited_ack(task, other) == signal.sequence)
  }

  @check_running(task)
  @links.remove(task, other)

  // This is sent even if there was no link, since the other task's request may be on its way.
  var out = Effects<R> {}
  @connections.start_unlink(task, other, edit out.signals)
  out
}

// Whether a monitor has neither fired nor been removed, as far as this node knows.
pub fn Node.is_pending(self, monitor: Monitor) -> Bool { @monitors.has(monitor) }

// Makes a new monitor, which fires once when its target ends. If the target is already gone, the
// notice is in this call's effects. A monitor is removed when its watcher ends.
pub fn Node.monitor(edit self, watcher: TaskId, target: TaskId) -> (Monitor, Effects<R>)
    fails Refusal {
  claim fails == not (old self).is_running(watcher)
  claim if succeeds { result.1.stops.is_empty() and result.1.released.is_empty() }
  claim if succeeds {
    @connections.has_numbered(old @connections, result.1.signals)
  }

  claim if succeeds and (old self).is_valid() {
    (made, out) = result
    made.watcher == watcher
      and made.target == target
      and out.notices.size == firings(out.notices, made)
      and firings(out.notices, made) == if @is_pending(made) { 0 } else { 1 }
  }

  // It's a new monitor, which waits exactly if its target may be running.
  claim if succeeds and (old self).is_valid() {
    old @monitors_made < result.0.number <= @monitors_made
      and not (old self).is_pending(result.0)
      and @is_pending(result.0) == @is_reachable(target)
  }

  claim if succeeds {
    every m: Monitor { m == result.0 or @is_pending(m) == (old self).is_pending(m) }
  }

  claim if succeeds and (old self).is_valid() {
    (made, out) = result
    down = Notice {
      to: watcher,
      about: target,
      kind: :down(made),
      reason: @why_unreachable(target),
    }

    is_just(out.notices, if @is_reachable(target) { none } else { down })
      and @sent_just(out.signals, watcher, target, :monitor(made.number))
  }

  @check_running(watcher)
  @monitors_made += 1
  monitor = Monitor { watcher, target, number: @monitors_made }

  var out = Effects<R> {}
  if @absence(target) is some(reason) {
    out.notices.push(down_notice(monitor, reason))
  } else {
    @monitors.add(monitor)
    @connections.send(watcher, target, :monitor(monitor.number), edit out.signals)
  }

  (monitor, out)
}

// Removes a monitor for its watcher. If it has already fired or been removed, this does nothing.
pub fn Node.demonitor(edit self, monitor: Monitor) -> Effects<R> fails Refusal {
  claim fails == not (old self).is_running(monitor.watcher)
  claim if succeeds { result.stops.is_empty() and result.notices.is_empty() }
  claim if succeeds {
    every m: Monitor {
      @is_pending(m) == ((old self).is_pending(m) and m != monitor)
    }
  }

  claim if succeeds { result.released.is_empty() }
  claim if succeeds { @connections.has_numbered(old @connections, result.signals) }
  claim if succeeds {
    removal: Body<R>? = if (old self).is_pending(monitor) {
      :demonitor(monitor.number)
    } else {
      none
    }

    @sent_just(result.signals, monitor.watcher, monitor.target, removal)
  }

  @check_running(monitor.watcher)

  var out = Effects<R> {}
  if @is_pending(monitor) {
    @monitors.remove(monitor)
    @connections.send(monitor.watcher, monitor.target, :demonitor(monitor.number), edit out.signals)
  }

  out
}

// Returns the task that has this name. Each node has its own names.
pub fn Node.find(self, name: Str) -> TaskId? { @names.owner(name) }

// Gives a task a name, until it ends. A task can have several.
pub fn Node.register(edit self, task: TaskId, name: Str) fails Refusal {
  claim succeeds == ((old self).is_running(task) and ((old self).find(name) else task) == task)
  claim every n: Text {
    @find(n) == if succeeds and n == name { some(task) } else { (old self).find(n) }
  }

  @check_running(task)
  match @find(name) {
    none => @names.add(name, task)
    some(owner) => if owner != task { fail :name_taken(owner) }
  }
}

// Frees a name, and returns the task that had it.
pub fn Node.unregister(edit self, name: Str) -> ignorable TaskId? {
  claim result == (old self).find(name)
  claim every n: Text {
    @find(n) == if n == name { none } else { (old self).find(n) }
  }

  @names.remove(name)
}

fn Node.has_spawned(self, task: TaskId) -> Bool {
  task.node == @id and 1 <= task.number <= @tasks_spawned
}

fn Node.check_running(self, task: TaskId) fails Refusal {
  if not @is_running(task) { fail :not_running(task) }
}

// Says why a task can't be linked to or monitored, if this node can tell without asking another.
fn Node.absence(self, task: TaskId) -> Reason<R>? {
  if task.node == @id {
    if @is_running(task) { none } else { :no_task }
  } else {
    if @is_connected(task.node) { none } else { :no_connection }
  }
}
