import system { FakeLog, FakeStdout }

test "the demo tells its story" {
  var stdout = FakeStdout.new()
  code = with Console = edit stdout, Log = FakeLog.new() { main() }
  expect code == 0
  expect stdout.out.utf8_lossy().lines() == [
    "A worker's helper crashes.",
    `  stop worker 1, since the helper failed with "disk full"`,
    "  the name db is free",
    `  tell the supervisor that worker 1 failed with "disk full" (link)`,
    "A client monitors that worker, too late.",
    "  tell the client that worker 1 was already gone (monitor)",
    "The supervisor unlinks from a worker whose crash is already in flight.",
    "  the name db is free",
    "The supervisor shuts down a worker.",
    `  stop worker 3, since the supervisor asked it to end with "shutdown"`,
    "  the name db is free",
    `  tell the supervisor that worker 3 failed with "shutdown" (monitor)`,
    "It shuts down another, which traps exits and ignores the request.",
    `  tell worker 4 that the supervisor asked it to end with "shutdown"`,
    "  time is up for worker 4",
    "  stop worker 4, since the supervisor killed it",
    "  the name db is free",
    "  tell the supervisor that worker 4 was killed (monitor)",
    "The connection is lost.",
    "  tell the supervisor that worker 5 can't be reached (link)",
    "  node 1 forgets node 2, and remembers 0 peers",
    "  stop worker 5, since the supervisor can't be reached",
    "  the name db is free",
    "  node 2 forgets node 1, and remembers 0 peers",
  ]
}

const east = NodeId(1)
const west = NodeId(2)

// Returns a runtime, a supervisor on the node `east`, and its worker.
fn supervised(home: NodeId) -> (Runtime, TaskId, TaskId) {
  var runtime = Runtime {}
  for id in [east, west] { runtime.nodes[id] = Node.new(id) }
  _ = runtime.connect(east, west)
  supervisor = runtime.spawn(east, "A")
  worker = runtime.start_worker(home, "B", supervisor)
  (runtime, supervisor, worker)
}

fn count_lines(stdout: FakeStdout, part: Str) -> Int {
  stdout.out.utf8_lossy().lines().count(line => line.contains(part))
}

test "a shutdown reaches its worker, however many of its signals arrive before a loss" {
  traps_exits = each(false, true)
  var stdout = FakeStdout.new()
  with Console = edit stdout {
    var (runtime, supervisor, worker) = supervised(west)
    runtime.nodes[west].set_traps_exits(worker, traps_exits)
    _ = runtime.start_shutdown(supervisor, worker)
    expect runtime.in_flight.size == 3
    for _ in 0..each(0..=3) { runtime.deliver_next() }
    runtime.lose_peer(east, west, 1)
    runtime.lose_peer(west, east, 1)
  }

  stops = if traps_exits { 0 } else { 1 }
  expect count_lines(stdout, "stop B") == stops and count_lines(stdout, "db is free") == stops
  expect (count_lines(stdout, "tell B") > 0) == traps_exits
  expect count_lines(stdout, "stop A") == 0 and count_lines(stdout, "(monitor)") == 1
}

test "a worker on the supervisor's own node is killed if it ignores the request" {
  var stdout = FakeStdout.new()
  with Console = edit stdout {
    var (runtime, supervisor, worker) = supervised(east)
    runtime.nodes[east].set_traps_exits(worker, true)
    runtime.shut_down(supervisor, worker)
    expect runtime.nodes[east].is_running(supervisor)
  }

  expect stdout.out.utf8_lossy().lines() == [
    `  tell B that A asked it to end with "shutdown"`,
    "  time is up for B",
    "  stop B, since A killed it",
    "  the name db is free",
    "  tell A that B was killed (monitor)",
  ]
}

test "the runtime carries on when a peer's number is too high to forget" {
  var stdout = FakeStdout.new()
  with Console = edit stdout {
    var (runtime, _, _) = supervised(east)
    runtime.lose_peer(east, west, Int.max_value())
  }

  expect stdout.out.utf8_lossy().lines() == ["  node 1 has to remember node 2"]
}

type Mishap = next_signal_arrives | east_loses_west | west_loses_east | worker_crashes

test "whatever befalls a shutdown, the worker ends or is told, and only the monitor reports it" (
  is_remote: Bool,
  worker_traps: Bool,
  supervisor_traps: Bool,
  mishaps: List<Mishap>,
) {
  runs_on = worker_traps and not mishaps.has(:worker_crashes)
  var stdout = FakeStdout.new()
  with Console = edit stdout {
    var (runtime, supervisor, worker) = supervised(if is_remote { west } else { east })
    runtime.nodes[east].set_traps_exits(supervisor, supervisor_traps)
    runtime.nodes[worker.node].set_traps_exits(worker, worker_traps)
    _ = runtime.start_shutdown(supervisor, worker)
    for mishap in mishaps {
      match mishap {
        :next_signal_arrives => runtime.deliver_next()
        :east_loses_west => runtime.lose_peer(east, west, 1)
        :west_loses_east => runtime.lose_peer(west, east, 1)
        :worker_crashes =>
          runtime.carry_out(runtime.nodes[worker.node].exit(worker, :failed("oops")))
      }
    }

    // Both ends notice in the end, and what's still in flight is lost.
    runtime.lose_peer(east, west, 1)
    runtime.lose_peer(west, east, 1)
    expect runtime.nodes[worker.node].is_running(worker) == runs_on
    expect runtime.nodes[east].is_running(supervisor)
  }

  expect count_lines(stdout, "db is free") == if runs_on { 0 } else { 1 }
  if runs_on { expect count_lines(stdout, "tell B") >= 1 }

  firings = if runs_on and not is_remote { 0 } else { 1 }
  expect count_lines(stdout, "tell A") == firings and count_lines(stdout, "(monitor)") == firings
}
