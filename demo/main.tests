import system { FakeLog, FakeStdout }

test "the demo tells its story" {
  var stdout = FakeStdout.new()
  code = with Console = edit stdout, Log = FakeLog.new() { main() }
  expect code == 0
  expect stdout.out.utf8_lossy().lines() == [
    "A worker's helper crashes.",
    `  stop worker 1, since the helper failed with "disk full"`,
    "  the name db is free",
    `  tell the supervisor that worker 1 failed with "disk full" (link)`,
    "A client monitors that worker, too late.",
    "  tell the client that worker 1 was already gone (monitor)",
    "The supervisor unlinks from a worker whose crash is already in flight.",
    "  the name db is free",
    "The supervisor shuts down a worker.",
    `  stop worker 3, since the supervisor asked it to end with "shutdown"`,
    "  the name db is free",
    `  tell the supervisor that worker 3 failed with "shutdown" (monitor)`,
    "It shuts down another, which traps exits and ignores the request.",
    `  tell worker 4 that the supervisor asked it to end with "shutdown"`,
    "  time is up for worker 4",
    "  stop worker 4, since the supervisor killed it",
    "  the name db is free",
    "  tell the supervisor that worker 4 was killed (monitor)",
    "The connection is lost.",
    "  tell the supervisor that worker 5 can't be reached (link)",
    "  node 1 forgets node 2, and remembers 0 peers",
    "  stop worker 5, since the supervisor can't be reached",
    "  the name db is free",
    "  node 2 forgets node 1, and remembers 0 peers",
  ]
}
