// A small runtime with two nodes. A supervisor on one watches over a worker on the other. Where a
// real runtime would stop tasks and fill mailboxes, this one prints what it would do.

import bytes
import links { Effects, Monitor, Node, NodeId, Reason, Signal, TaskId }

type Runtime {
  nodes: Map<NodeId, Node<Text>> = Map(),
  // This stands in for the network, which has to keep each connection's signals in order.
  in_flight: Deque<List<u8>> = Deque(),
  labels: Map<TaskId, Text> = Map(),
}

fn Runtime.spawn(edit self, node: NodeId, label: Str, traps_exits: Bool = false) -> TaskId {
  task = @nodes[node].spawn(traps_exits)
  @labels[task] = label
  task
}

// The effects of each call have to be carried out before the node's next call.
fn Runtime.carry_out(edit self, effects: Effects<Text>) {
  for stop in effects.stops {
    cause = @labels[stop.cause]
    why = match stop.kind {
      :link => "{cause} {describe(stop.reason)}"
      :request => describe_request(cause, stop.reason)
      :kill => "{cause} killed it"
    }

    Console.print("  stop {@labels[stop.task]}, since {why}")
  }

  for released in effects.released { Console.print("  the name {released.name} is free") }

  for notice in effects.notices {
    about = @labels[notice.about]
    news = match notice.kind {
      :exit => "{about} {describe(notice.reason)} (link)"
      :link_failed => "{about} {describe(notice.reason)} (failed link)"
      :down(_) => "{about} {describe(notice.reason)} (monitor)"
      :exit_request => describe_request(about, notice.reason)
    }

    Console.print("  tell {@labels[notice.to]} that {news}")
  }

  for signal in effects.signals { @in_flight.push_back(bytes.encode(signal)) }
}

fn Runtime.deliver_next(edit self) {
  packet = @in_flight.pop_front() else return
  signal = bytes.try_decode<Signal<Text>>(packet) else panic("this program encoded it")
  @carry_out(@nodes[signal.to.node].receive(signal))
}

fn Runtime.deliver_signals(edit self) {
  while not @in_flight.is_empty() { @deliver_next() }
}

// Each node begins the handshake, and real ones would send each other the number that this returns.
// If the handshake went no further, each would have to forget the other.
fn Runtime.connect(edit self, a: NodeId, b: NodeId) -> Int {
  connection = max(@nodes[a].begin_handshake(b), @nodes[b].begin_handshake(a)) + 1
  @carry_out(@nodes[a].connect(b, connection))
  @carry_out(@nodes[b].connect(a, connection))
  connection
}

// A peer that restarts has a new id, so a node that never forgot one would grow for ever.
fn Runtime.lose_peer(edit self, node: NodeId, peer: NodeId, connection: Int) {
  @carry_out(@nodes[node].disconnect(peer, connection))
  @nodes[node].forget(peer) catch :number_too_high(_) {
    Console.print("  node {Int(node)} has to remember node {Int(peer)}")
    return
  }

  remembered = @nodes[node].peer_count().with_noun("peer", "peers")
  Console.print("  node {Int(node)} forgets node {Int(peer)}, and remembers {remembered}")
}

// The link is made from the worker's own node before it runs, so its exit can't overtake the link.
fn Runtime.start_worker(edit self, node: NodeId, label: Str, parent: TaskId) -> TaskId {
  worker = @spawn(node, label)
  @nodes[node].register(worker, "db")
  @carry_out(@nodes[node].link(worker, parent))
  @deliver_signals()
  worker
}

// The monitor says when the worker has ended, and the unlink keeps that from reaching the
// supervisor a second time, or stopping it. No signal or loss may be reported between these calls.
fn Runtime.start_shutdown(edit self, supervisor: TaskId, worker: TaskId) -> Monitor {
  home = supervisor.node
  (monitor, effects) = @nodes[home].monitor(supervisor, worker)
  @carry_out(effects)

  if worker.node == home {
    // The request takes effect at once, so the link has to be gone by then.
    @carry_out(@nodes[home].unlink(supervisor, worker))
    @carry_out(@nodes[home].request_exit(supervisor, worker, :failed("shutdown")))
  } else {
    // The link has to last until the request arrives, so that a lost connection reaches the worker.
    @carry_out(@nodes[home].request_exit(supervisor, worker, :failed("shutdown")))
    @carry_out(@nodes[home].unlink(supervisor, worker))
  }

  monitor
}

fn Runtime.shut_down(edit self, supervisor: TaskId, worker: TaskId) {
  monitor = @start_shutdown(supervisor, worker)
  @deliver_signals()

  // A real runtime would wait here for the monitor to fire, for as long as a worker may take.
  if not @nodes[supervisor.node].is_pending(monitor) { return }

  Console.print("  time is up for {@labels[worker]}")
  @carry_out(@nodes[supervisor.node].kill(supervisor, worker))
  @deliver_signals()
}

fn describe_request(sender: Str, reason: Reason<Text>) -> Text {
  if reason is :failed(why) {
    "{sender} asked it to end with \"{why}\""
  } else {
    "{sender} asked it to end"
  }
}

fn describe(reason: Reason<Text>) -> Text {
  match reason {
    :normal => "finished"
    :failed(why) => "failed with \"{why}\""
    :no_task => "was already gone"
    :no_connection => "can't be reached"
    :killed => "was killed"
  }
}

fn main() {
  (east, west) = (NodeId(1), NodeId(2))
  var runtime = Runtime {}
  for id in [east, west] { runtime.nodes[id] = Node.new(id) }
  connection = runtime.connect(east, west)
  supervisor = runtime.spawn(east, "the supervisor", traps_exits: true)

  Console.print("A worker's helper crashes.")
  first = runtime.start_worker(west, "worker 1", supervisor)
  helper = runtime.spawn(west, "the helper")
  runtime.carry_out(runtime.nodes[west].link(helper, first))
  runtime.carry_out(runtime.nodes[west].exit(helper, :failed("disk full")))
  runtime.deliver_signals()

  Console.print("A client monitors that worker, too late.")
  client = runtime.spawn(east, "the client")
  (_, effects) = runtime.nodes[east].monitor(client, first)
  runtime.carry_out(effects)
  runtime.deliver_signals()

  Console.print("The supervisor unlinks from a worker whose crash is already in flight.")
  second = runtime.start_worker(west, "worker 2", supervisor)
  runtime.carry_out(runtime.nodes[west].exit(second, :failed("bad query")))
  runtime.carry_out(runtime.nodes[east].unlink(supervisor, second))
  runtime.deliver_signals()

  Console.print("The supervisor shuts down a worker.")
  third = runtime.start_worker(west, "worker 3", supervisor)
  runtime.shut_down(supervisor, third)

  Console.print("It shuts down another, which traps exits and ignores the request.")
  fourth = runtime.start_worker(west, "worker 4", supervisor)
  runtime.nodes[west].set_traps_exits(fourth, true)
  runtime.shut_down(supervisor, fourth)

  Console.print("The connection is lost.")
  _ = runtime.start_worker(west, "worker 5", supervisor)
  runtime.lose_peer(east, west, connection)
  runtime.lose_peer(west, east, connection)
}
