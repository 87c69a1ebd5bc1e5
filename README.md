# links
Decides who hears about it when a task ends, in the manner of Erlang's links and monitors. Your
runtime reports what its tasks do, and gets back the tasks to stop, the notices to deliver, the names
that were released and the signals to send to other nodes. The package runs nothing and uses no
ports.

Add it with `stet add PATH/TO/THIS/FOLDER you/links`.

```stet
import you/links { Effects, Node, NodeId }

// With more than one node, this would also send `effects.signals`.
fn carry_out(effects: Effects<Text>) {
  for stop in effects.stops { Console.print("stop {stop.task}") }
  for released in effects.released { Console.print("{released.name} is free") }
  for notice in effects.notices { Console.print("tell {notice.to} about {notice.about}") }
}

fn main() {
  var node = Node<Text>.new(NodeId(1))  // These tasks fail with Text, but any type will do.
  supervisor = node.spawn(traps_exits: true)
  worker = node.spawn()
  helper = node.spawn()
  node.register(worker, "db")
  carry_out(node.link(supervisor, worker))
  carry_out(node.link(worker, helper))

  carry_out(node.exit(helper, :failed("disk full")))
}
```
```
stop <1.2>
db is free
tell <1.1> about <1.2>
```

[demo/main.stet](demo/main.stet) is a small runtime with two nodes, and is the place to start from.

## Calls
| Call | What it reports |
|-|-|
| `spawn(traps_exits)` | A new task, whose id it returns. |
| `set_traps_exits(task, on)` | A task that traps exits gets a notice where another would be stopped. It's told of normal exits too. |
| `exit(task, reason)` | A task ended, with `:normal` or `:failed(r)`. Reporting it again does nothing. |
| `link(task, other)`, `unlink(task, other)` | A two-way link was made or removed. |
| `monitor(watcher, target)`, `demonitor(monitor)` | A one-way monitor was made or removed. Each call of `monitor` returns a new one. |
| `register(task, name)`, `unregister(name)` | A name on this node was taken or freed. `find(name)` looks it up. |
| `connect(peer, number)`, `disconnect(peer, number)` | A connection was made or lost. Each link and monitor that crossed a lost one ends with `:no_connection`. |
| `receive(signal)` | A signal came from another node. |

`is_running`, `traps_exits`, `is_linked`, `is_pending` and `is_connected` read the state. A call that
is refused fails with a `Refusal`, and changes nothing.

A notice's `kind` is `:exit`, `:down(monitor)` or `:link_failed`. **A link to a task that's gone or
unreachable never stops the caller,** unlike in Erlang. The caller gets `:link_failed`, even if
it doesn't trap exits. [NOTES.md](NOTES.md) says why. To spawn a linked task, call `spawn` and then
`link(child, parent)` on the child's node, before the child runs.

Each stop and notice has its own copy of the reason. If yours is large or can't be copied, use a
`Frozen<T>`.

## What your runtime has to do
- Make one call on a Node at a time, and carry out its effects before the next. A notice that's
  already in a mailbox isn't taken back by `unlink` or `demonitor`.
- Give a node a new `NodeId` each time that it starts.
- Give a connection the same number at both ends, above the `last_connection` of each.
- Send each signal to `signal.to.node`, in order. A signal can be written as bytes or JSON if your
  reason can. A repeat, or a signal from a lost connection, is ignored, and one that skips ahead is
  refused. Checking that it really came from `signal.from.node` is up to you.
- If a signal can't be delivered, report the connection as lost, at both ends.

A call's time is proportional to the tasks, links, monitors and names that it affects. A node keeps no
record of an ended task, and one number for each former peer.

## What's proved
These are about one node, whatever calls it's given and whatever signals its peers send. They're
checked with Text as the type of reasons.
- **Monitors.** While its watcher runs, a monitor that isn't removed fires exactly once: when its
  target ends here, its target's node says that it ended, or that node's connection is lost. If the
  node already knows that the target is gone or unreachable, it fires at once. A removed monitor
  never fires.
- **Normal exits.** A normal exit stops no other task, whether it's reported or arrives as a signal.
  Nor does making a link.
- **Unlinking.** `unlink` removes the link, and an exit that then arrives for it stops nobody and
  tells nobody. While the unlink is pending, a late request from the other task doesn't restore it.
- **Stops.** Each task that's stopped is listed once, didn't trap exits, and was linked to the task
  that's given as its cause.
- **Spreading.** After an abnormal `exit` or a `disconnect`, each task here that lost a link is
  stopped, unless it traps exits, and then it's told once. The names that are released are exactly
  those of the tasks that ended.
- **Leftovers.** No link, monitor or name outlives its task or its connection. A signal from a lost
  connection changes nothing, and neither does a refused call.

## What's only tested
- That a node sends the right signals, and so that the rules hold from one node to another. That
  includes how long an unlink stays pending, and both ends agreeing on a link. The tests compare
  three nodes with a plain model, run random races with failing connections, and try every
  interleaving of up to six links, unlinks and crashes by two tasks.
- Telling a peer's next signal from a repeat or an early one. What's proved of a signal's effects is
  for one that's taken to be next.
- The `:link_failed` notices, and the rest of what `receive` and a `connect` that replaces a
  connection return: how far an exit spreads, the notices' contents and the released names.
- The order of notices, the encodings, and speed. test/scale.stet runs chains and hubs of 500,000
  tasks, at a few microseconds a task.

Overflow of the 64-bit counters is checked at run time.
