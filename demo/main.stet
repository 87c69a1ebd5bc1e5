// A small runtime with two nodes. A supervisor on one watches over a worker on the other. Where a
// real runtime would stop tasks and fill mailboxes, this one prints what it would do.

import bytes
import links { Effects, Node, NodeId, Reason, Signal, TaskId }

type Runtime {
  nodes: Map<NodeId, Node<Text>> = Map(),
  // This stands in for the network, which has to keep each connection's signals in order.
  in_flight: Deque<List<u8>> = Deque(),
  labels: Map<TaskId, Text> = Map(),
}

fn Runtime.spawn(edit self, node: NodeId, label: Str, traps_exits: Bool = false) -> TaskId {
  task = @nodes[node].spawn(traps_exits)
  @labels[task] = label
  task
}

// The effects of each call have to be carried out before the node's next call.
fn Runtime.carry_out(edit self, effects: Effects<Text>) {
  for stop in effects.stops {
    Console.print(
      "  stop {@labels[stop.task]}, since {@labels[stop.cause]} {describe(stop.reason)}"
    )
  }

  for released in effects.released { Console.print("  the name {released.name} is free") }

  for notice in effects.notices {
    kind = match notice.kind {
      :exit => "link"
      :link_failed => "failed link"
      :down(_) => "monitor"
      :exit_request => "request"
    }

    news = "{@labels[notice.about]} {describe(notice.reason)}"
    Console.print("  tell {@labels[notice.to]} that {news} ({kind})")
  }

  for signal in effects.signals { @in_flight.push_back(bytes.encode(signal)) }
}

fn Runtime.deliver_signals(edit self) {
  while @in_flight.pop_front() is some(packet) {
    signal = bytes.try_decode<Signal<Text>>(packet) else panic("this program encoded it")
    @carry_out(@nodes[signal.to.node].receive(signal))
  }
}

// Real nodes would exchange their last numbers in a handshake.
fn Runtime.connect(edit self, a: NodeId, b: NodeId) -> Int {
  connection = max(@nodes[a].last_connection(b), @nodes[b].last_connection(a)) + 1
  @carry_out(@nodes[a].connect(b, connection))
  @carry_out(@nodes[b].connect(a, connection))
  connection
}

// The link is made from the worker's own node before it runs, so its exit can't overtake the link.
fn Runtime.start_worker(edit self, node: NodeId, label: Str, parent: TaskId) -> TaskId {
  worker = @spawn(node, label)
  @nodes[node].register(worker, "db")
  @carry_out(@nodes[node].link(worker, parent))
  @deliver_signals()
  worker
}

fn describe(reason: Reason<Text>) -> Text {
  match reason {
    :normal => "finished"
    :failed(why) => "failed with \"{why}\""
    :no_task => "was already gone"
    :no_connection => "can't be reached"
    :killed => "was killed"
  }
}

fn main() {
  (east, west) = (NodeId(1), NodeId(2))
  var runtime = Runtime {}
  for id in [east, west] { runtime.nodes[id] = Node.new(id) }
  connection = runtime.connect(east, west)
  supervisor = runtime.spawn(east, "the supervisor", traps_exits: true)

  Console.print("A worker's helper crashes.")
  first = runtime.start_worker(west, "worker 1", supervisor)
  helper = runtime.spawn(west, "the helper")
  runtime.carry_out(runtime.nodes[west].link(helper, first))
  runtime.carry_out(runtime.nodes[west].exit(helper, :failed("disk full")))
  runtime.deliver_signals()

  Console.print("A client monitors that worker, too late.")
  client = runtime.spawn(east, "the client")
  (_, effects) = runtime.nodes[east].monitor(client, first)
  runtime.carry_out(effects)
  runtime.deliver_signals()

  Console.print("The supervisor unlinks from a worker whose crash is already in flight.")
  second = runtime.start_worker(west, "worker 2", supervisor)
  runtime.carry_out(runtime.nodes[west].exit(second, :failed("bad query")))
  runtime.carry_out(runtime.nodes[east].unlink(supervisor, second))
  runtime.deliver_signals()

  Console.print("The connection is lost.")
  _ = runtime.start_worker(west, "worker 3", supervisor)
  runtime.carry_out(runtime.nodes[east].disconnect(west, connection))
  runtime.carry_out(runtime.nodes[west].disconnect(east, connection))
}
