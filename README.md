# links
Decides who hears about it when a task ends, in the manner of Erlang's links and monitors. Your
runtime reports what its tasks do, and gets back the tasks to stop, the notices to deliver, the names
that were released and the signals to send to other nodes. The package runs nothing and uses no
ports.

Add it with `stet add PATH/TO/THIS/FOLDER you/links`.

```stet
import you/links { Effects, Node, NodeId }

// With more than one node, this would also send `effects.signals`.
fn carry_out(effects: Effects<Text>) {
  for stop in effects.stops { Console.print("stop {stop.task}") }
  for released in effects.released { Console.print("{released.name} is free") }
  for notice in effects.notices { Console.print("tell {notice.to} about {notice.about}") }
}

fn main() {
  var node = Node<Text>.new(NodeId(1))  // These tasks fail with Text, but any type will do.
  supervisor = node.spawn(traps_exits: true)
  worker = node.spawn()
  helper = node.spawn()
  node.register(worker, "db")
  carry_out(node.link(supervisor, worker))
  carry_out(node.link(worker, helper))

  carry_out(node.exit(helper, :failed("disk full")))
}
```
```
stop <1.2>
db is free
tell <1.1> about <1.2>
```

[demo/main.stet](demo/main.stet) is a small runtime with two nodes, and is the place to start from.

## Calls
| Call | What it reports |
|-|-|
| `spawn(traps_exits)` | A new task, whose id it returns. |
| `set_traps_exits(task, on)` | A task that traps exits gets a notice where a link or a request would stop another. It's told of normal exits too. |
| `exit(task, reason)` | A task ended, with `:normal` or `:failed(r)`. Reporting it again does nothing. |
| `request_exit(sender, target, reason)` | A task asked any task to end. A target that traps exits gets a notice and runs on. Any other is stopped with that reason, unless it's `:normal`. |
| `kill(sender, target)` | A task killed any task, which is stopped with `:killed` even if it traps exits. |
| `link(task, other)`, `unlink(task, other)` | A two-way link was made or removed. |
| `monitor(watcher, target)`, `demonitor(monitor)` | A one-way monitor was made or removed. Each call of `monitor` returns a new one. |
| `register(task, name)`, `unregister(name)` | A name on this node was taken or freed. `find(name)` looks it up. |
| `begin_handshake(peer)` | The runtime has begun to agree on a connection's number with a peer. It returns the `last_connection` to tell that peer. Any open connection is left alone. |
| `connect(peer, number)`, `disconnect(peer, number)` | A connection was made or lost. Each link and monitor that crossed a lost one ends with `:no_connection`. |
| `forget(peer)` | The runtime is done with a former peer, so the node drops its record. It's refused with `:still_connected` until the loss is reported, and with `:number_too_high` if its number is over the limit below. The peer needn't be told, and may come back. |
| `receive(signal)` | A signal came from another node. |

`is_running`, `traps_exits`, `is_linked`, `is_pending` and `is_connected` read the state, and
`peer_count` says how many peers the node remembers. A call that is refused fails with a `Refusal`, and
changes nothing.

A stop's `kind` is `:link`, `:request` or `:kill`. A notice's `kind` is `:exit`, `:down(monitor)`,
`:exit_request` or `:link_failed`.

**Linking to a task that's gone or unreachable doesn't stop the caller,** unlike in Erlang. The
caller gets `:link_failed`, even if it doesn't trap exits. [NOTES.md](NOTES.md) says why. A link to
another node's task counts as made until that node answers, so a connection that's lost meanwhile
does stop the caller, and an unlink from that task removes the link with no notice.

To spawn a linked task, call `spawn` and then `link(child, parent)` on the child's node, before the
child runs. If the parent crashes before that link reaches it, the child only gets `:link_failed`,
and runs on unless you end it.

To shut a linked worker down, as the demo's `shut_down` does:
1. `monitor` it.
2. If it's on another node, call `request_exit` with an abnormal reason, and **then** `unlink`. A
   connection that's lost before the request arrives then reaches the worker through the link. If it's
   on the supervisor's own node, `unlink` **first**, or its end could stop the supervisor. Either way,
   report no signal or loss to the node between those two calls.
3. If the monitor hasn't fired when you've waited long enough, `kill` it.

If the worker's node has the link, then wherever a loss falls among those signals, a worker that doesn't
trap exits is stopped, and one that does is told, of the request or the loss. **A worker that traps exits
can't be killed after the loss,** so it has to end by itself on either notice. The monitor fires with
`:no_connection` even if it runs on.

Neither `request_exit` nor `kill` needs a link or gets a reply, and neither does anything if the target
is gone or unreachable. A sender that's still linked to its target may be among the stops. Only the call
has the power to kill: the reason `:killed` is trapped like any other.

Each stop and notice has its own copy of the reason. If yours is large or can't be copied, use a
`Frozen<T>`.

## What your runtime has to do
- Make one call on a Node at a time, and carry out its effects before the next. A notice that's
  already in a mailbox isn't taken back by `unlink` or `demonitor`.
- Give a node a new `NodeId` each time that it starts.
- Start each connection with a handshake. Call `begin_handshake` at both ends, and exchange the numbers
  that it returns. Then give `connect` the same number at both ends, above both of those. The usual one
  is the higher plus 1. Forgetting other peers meanwhile can't spoil it. The demo's `connect` does this.
- `forget` a peer after your last report of its loss, or when you give up on its handshake, or the node
  keeps a number for it for ever. A later `disconnect` makes the node remember it again. Don't forget a
  peer while a new handshake with it is under way, since that undoes `begin_handshake`.
- If you forget peers, don't assume that a new one starts at 1. So that a forgotten peer's old signals
  stay harmless, the `last_connection` of every peer that isn't remembered is the highest that any
  forgotten peer had.
- Expect `forget` to be refused with `:number_too_high(peer)` if that peer's `last_connection` is above
  **2^62, plus 1,000 for each new connection that the node has been told of,** by a `connect` or a
  `disconnect` that raised a peer's number. The peer then stays remembered, and no other is affected.
  2^62 is a clock's nanoseconds in the year 2116. A high number can pass from node to node: a node that
  has forgotten a peer at its limit gives new peers numbers just above it. It can forget them all, but
  one of them may be refused `forget` of this node until its own limit has caught up. That's accepted,
  since it costs that peer one record.
- Send each signal to `signal.to.node`, in order. A signal can be written as bytes or JSON if your
  reason can. A repeat, or a signal from a lost connection, is ignored, and one that skips ahead is
  refused. Checking that it really came from `signal.from.node` is up to you, and a peer's task can
  kill any of yours.
- Keep tasks' ordinary messages in that same order. Otherwise a monitor can fire before its target's
  last message arrives, and a late unlink can remove a link that its sender has since asked for by
  message.
- If a signal can't be delivered, report the connection as lost, at both ends.
- Upgrade every node before any task uses `request_exit`, `kill` or `:killed`. This version reads the
  signals of earlier ones, but they can't read a signal that has any of those.

On average, a call's time is proportional to the tasks, links, monitors and names that it affects. A
node's memory is in proportion to the most tasks, links, monitors, names, unacknowledged unlinks and
remembered peers that it has had at once, whichever tasks and peers had them. When three quarters of
one task's or peer's share have gone, or of the peers themselves, one call takes longer, to free their
room.

## What's proved
Everything here is proved with Text as the type of reasons, and is about calls that return. Nothing is
proved about memory or time.

**On one node,** whatever calls it's given and whatever signals its peers send:
- **Monitors.** While its watcher runs, a monitor that isn't removed fires exactly once: when its
  target ends here, its target's node says that it ended, or that node's connection is lost. If the
  node already knows that the target is gone or unreachable, it fires at once. A removed monitor
  never fires.
- **Normal exits.** A normal exit stops no other task, whether it's reported or arrives as a signal.
  But if its connection is lost before it arrives, that loss is abnormal, and can stop a linked task.
- **Linking.** Making a link stops nobody. A link to a task that's known to be gone or unreachable
  gives one `:link_failed` notice, and so does a link that the other node turns down.
- **Unlinking.** After `unlink`, the other task can't stop or tell this one through a link, until
  `link` is called again here, or a link request arrives from its node.
- **Late signals.** An unlink from a connected node's task is pending until that node acknowledges it,
  a newer unlink replaces it or the connection is lost. Meanwhile that task's exit is ignored, even if
  the two have linked again. So is its link request, unless this task has linked again itself. This
  only covers the connection that was open at the unlink: a link request on one that's reported later
  makes a new link, even if it was sent first.
- **Requests to end.** A target that traps exits when one arrives runs on, and gets one notice with
  the sender and the reason. Any other running target is stopped with that reason, unless it's
  normal, and then nothing happens.
- **Kills.** A kill that reaches a running task always stops it, with `:killed`, and each monitor of
  it fires once, here or by a signal, unless its watcher is stopped too. For a kill or a request,
  the target's stop comes first and gives the sender as its cause. Links and unlinks make no
  difference, nor does whether a sender on another node has ended since. If the target is gone or
  unreachable, nothing happens.
- **Stops.** A task that traps exits is stopped only by a kill that's aimed at it. Any other is
  stopped only by a kill or an abnormal request that's aimed at it, or through its link to the task
  that's given as its cause, and the stop's `kind` says which. The causes lead back to the task that
  ended, the sender or the peer that was lost. No task is stopped twice, and one that has ended
  never runs again.
- **Spreading.** After an abnormal exit, reported or received, a stop by a request or a kill, a
  `disconnect`, or a `connect` that replaces a connection, each task here that lost a link is
  stopped, unless it traps exits, and then it's told once. A task that traps exits is told of a
  normal exit too. The stops and notices give the reason that started it.
- **Names.** A name has one owner at most. The names that are released are exactly those of the tasks
  that ended, once each.
- **Signals sent.** Each call sends exactly the signals that it owes, and a connection's signals are
  numbered with no gap and no repeat. A request or a kill for a connected node's task is sent once,
  and gets no reply. Another node is told once of each link and monitor that a task's end breaks. Each
  unlink is acknowledged. A monitor or a link that finds its target gone is answered, except for a
  link that the target's own unlink is about to cancel.
- **Signals received.** They're taken once each, in order, and one that skips ahead is refused. A
  repeat changes nothing, nor does a signal from a connection that this node has reported lost. A lost
  connection stays lost, even if its peer is forgotten and comes back.
- **Forgetting.** It's refused exactly when the peer is connected or its number is over the limit, and
  leaves every task, link, monitor, name and open connection on this node as it was. It doesn't reset
  the peer's `last_connection`: all peers that aren't remembered share one, which rises to this peer's
  if that's higher. Forgetting a peer that isn't remembered, or the node's own id, changes nothing. A
  peer counts once in `peer_count`, from a `begin_handshake`, a `connect` or a `disconnect` until it's
  forgotten.
- **New peers.** Whatever numbers other peers have had, in up to 2^48 calls, a peer that has never
  connected can do so one above its `last_connection`, and can then be lost and forgotten.
- **Handshakes.** Beginning one changes no task, link, monitor, name, open connection or
  `last_connection`. From then on, `connect` accepts any number above the one that it returned, whatever
  calls come between, unless they connect, disconnect or forget that same peer.
- **Nothing else changes.** Each call leaves alone the tasks, trapping, links, monitors, names and
  connections that it isn't about, and a refused call changes nothing. No link, monitor or name
  outlives a task of this node, or a connection that was reported lost.

**Between two nodes** that both report their connection before either uses it, and for as long as it
stays open and delivers in order (`run_two_nodes` in [proved.stet](proved.stet)). However their calls
and signals interleave, once nothing is in flight between them:
- No monitor is still waiting for a task of the other node that has ended, even if that task was gone
  before the monitor was made.
- If one end has a link then so has the other, and so no task is still linked to one that has ended.
  This is only proved of two tasks that were running when the connection was made, and that haven't
  unlinked from each other since.

## What's only tested
- That both ends agree on a link after an unlink, that all news of the old link has arrived by the
  time that the unlink is acknowledged, and that a new link then works. One test tries every
  interleaving of up to six links, unlinks and crashes by two tasks.
- The other rules from node to node: a request or a kill all the way from its sender to another
  node's task, links of tasks that are spawned after the connection is made, an exit that spreads
  over three nodes, and a connection that only one end knows is made or lost. The tests compare
  three nodes with a plain model, and run random races with failing connections, forgotten peers,
  repeated and early signals, names, and changes of trapping.
- The way to shut a worker down. The tests run the demo's, with generated arrivals, losses and crashes.
- Memory. The tests measure a node after 1,000 turns, each with a crowd of 1,000 peers, tasks, unlinks,
  names or watchers, and after crowds that take generated steps. Measured by hand, a process held about
  1 MB after the first of those turns, and at most 1.6 MB after the last, with 1,000 peers connected.
- Which `Refusal` a refused call gives, the order of notices, the encodings, that earlier versions'
  signals are still read, and speed. test/scale.stet runs chains, hubs and shutdowns of 500,000 tasks,
  at a few microseconds a task, and forgets a million peers.

Overflow of the 64-bit counters is checked at run time. Nothing checks that your runtime does its
part, such as giving each start of a node a new id.
