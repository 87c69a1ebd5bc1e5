# links
This Stet package is for anyone who writes a task runtime. It decides who hears about it when a task
ends, in the manner of Erlang's links and monitors. Your runtime keeps a `Node`, and reports to it what
its tasks do. It gets back the tasks to stop, the notices to deliver and the names that were released.
The package runs nothing and uses no ports.

If you have only one node, you can stop reading at [Several nodes](#several-nodes).

## Getting started
In your own project, run `stet add PATH/TO/THIS/FOLDER you/links`. Save this program as src/main.stet,
and run it with `stet run src/main.stet`. In it, a helper crashes, which stops the worker that it's linked
to, and the worker's supervisor is told.

```stet
import you/links { Effects, Node, NodeId }

// With more than one node, this would also send `effects.signals`.
fn carry_out(effects: Effects<Text>) {
  for stop in effects.stops { Console.print("stop {stop.task}") }
  for released in effects.released { Console.print("{released.name} is free") }
  for notice in effects.notices { Console.print("tell {notice.to} about {notice.about}") }
}

fn main() {
  var node = Node<Text>.new(NodeId(1))  // These tasks fail with Text, but any type will do.
  supervisor = node.spawn(traps_exits: true)
  worker = node.spawn()
  helper = node.spawn()
  node.register(worker, "db")
  carry_out(node.link(supervisor, worker))
  carry_out(node.link(worker, helper))

  carry_out(node.exit(helper, :failed("disk full")))
}
```
It prints these lines, in which `<1.2>` is task 2 of node 1.
```
stop <1.2>
db is free
tell <1.1> about <1.2>
```

[demo/main.stet](demo/main.stet) is a small runtime that you can copy as a start for your own. To see it
work, run `stet run demo/main.stet` in this folder. To check the package itself, run `stet prove` and
`stet test --scripts` there.

## Using a node
Make one call on a node at a time, and carry out its effects before the next. A call that's refused fails
with a `Refusal`, and changes nothing.

| Call | What it reports |
|-|-|
| `spawn(traps_exits)` | A task was spawned. The call returns its id. |
| `set_traps_exits(task, on)` | A task began or ceased to trap exits. One that traps them gets a notice where a link or a request would stop another, and is told of normal exits too. |
| `exit(task, reason)` | A task ended, with `:normal` or `:failed(r)`. Reporting it again does nothing. |
| `request_exit(sender, target, reason)` | A task asked any task, even itself, to end. A target that traps exits gets a notice and runs on. Any other is stopped with that reason, unless it's `:normal`. |
| `kill(sender, target)` | A task killed any task, even itself. The target is stopped with `:killed`, whether or not it traps exits. |
| `link(task, other)`, `unlink(task, other)` | A two-way link was made or removed. |
| `monitor(watcher, target)`, `demonitor(monitor)` | A one-way monitor was made or removed. Each call of `monitor` returns a new one. |
| `register(task, name)`, `unregister(name)` | A name on this node was taken or freed. |

`is_running`, `traps_exits`, `is_linked` and `is_pending` read the state, and `find(name)` looks up a name.
A stop's `kind` is `:link`, `:request` or `:kill`. A notice's `kind` is `:exit`, `:down(monitor)`,
`:exit_request` or `:link_failed`. A notice that's already in a mailbox isn't taken back by `unlink` or
`demonitor`.

**Linking to a task that's gone doesn't stop the caller,** unlike in Erlang. The caller gets
`:link_failed`, even if it doesn't trap exits. A node keeps no record of how a task ended, so stopping the
caller would let a normal exit kill. To spawn a linked task, call `spawn` and then `link(child, parent)`,
before the child runs.

Neither `request_exit` nor `kill` needs a link, makes one or gets a reply, and neither does anything if
the target is gone. A sender that's still linked to its target may be among the stops. Only the call has
the power to kill: the reason `:killed` is trapped like any other.

### Shutting a worker down
A supervisor shuts a linked worker down in three steps, as the demo's `shut_down` does.
1. It calls `monitor` on the worker.
2. It calls `unlink` **first**, or the worker's end could stop it, and then `request_exit` with an
   abnormal reason. (The order is different for [a worker on another node](#shutting-a-remote-worker-down).)
3. If the monitor hasn't fired when it has waited long enough, it calls `kill`.

### Time and memory
On average, a call's time is proportional to the tasks, links, monitors and names that it affects. A
node's memory is in proportion to the most of those that it has had at once, whichever tasks had them.
When three quarters of one task's share have gone, one call takes longer, to free their room.

**A reason is copied for each link that breaks,** as well as for each stop and notice. With a 1 MB reason,
300 tasks took 0.1 s to stop when each was linked only to the one that crashed, and 2.3 s when all were
linked to each other. If your reason is large or can't be copied, use a `Frozen<T>`.

## What's proved
These hold among one node's tasks, whatever calls it's given. They're proved with Text as the type of
reasons, and for calls that return. Nothing is proved about memory or time.
- **Monitors.** While its watcher runs, a monitor that isn't removed fires exactly once when its target
  ends, or at once if the target is already gone. A removed monitor never fires.
- **Normal exits.** A normal exit stops no other task.
- **Linking.** Making a link stops nobody. A link to a task that's gone gives one `:link_failed` notice.
- **Unlinking.** After `unlink`, the other task can't stop or tell this one through a link, until one of
  them asks for a link again.
- **Requests to end.** A target that traps exits when one arrives runs on, and gets one notice with the
  sender and the reason. Any other running target is stopped with that reason, unless it's normal, and
  then nothing happens.
- **Kills.** A kill that reaches a running task always stops it, with `:killed`, and each monitor of it
  fires once, unless its watcher is stopped too. For a kill or a request, the target's stop comes first
  and gives the sender as its cause. Links and unlinks make no difference. If the target is gone, nothing
  happens.
- **Stops.** A task that traps exits is stopped only by a kill that's aimed at it. Any other is stopped
  only by a kill or an abnormal request that's aimed at it, or through its link to the task that's given
  as its cause, and the stop's `kind` says which. The causes lead back to the task that ended, or to the
  sender. No task is stopped twice, and one that has ended never runs again.
- **Spreading.** After an abnormal exit, or a stop by a request or a kill, each task that lost a link is
  stopped, unless it traps exits, and then it's told once. A task that traps exits is told of a normal
  exit too. The stops and notices give the reason that started it.
- **Names.** A name has one owner at most. The names that are released are exactly those of the tasks
  that ended, once each.
- **Nothing else changes.** Each call leaves alone the tasks, trapping, links, monitors and names that it
  isn't about, and a refused call changes nothing. No link, monitor or name outlives its task.

## What's only tested
- The tests check which `Refusal` a refused call gives, its wording, and the order of notices.
- They run the demo's way of shutting a worker down, with generated crashes.
- They measure a node's memory after 1,000 turns, each with a crowd of 1,000 tasks, names or watchers, and
  after crowds that take generated steps.
- test/scale.stet runs chains and hubs of 500,000 tasks, at a few microseconds a task.

Overflow of the 64-bit counters is checked at run time. Nothing checks that your runtime does its part.

## Several nodes
A task can link to, monitor, ask or kill a task on another node, which this node calls a *peer*. The
effects then include *signals*, which your runtime carries between the nodes.

| Call | What it reports |
|-|-|
| `begin_handshake(peer)` | The runtime has begun to agree on a connection's number with a peer. |
| `connect(peer, number)`, `disconnect(peer, number)` | A connection was made or lost. Each link and monitor that crossed a lost one ends with `:no_connection`. |
| `forget(peer)` | The runtime is done with a former peer. |
| `receive(signal)` | A signal came from a peer. |

`is_connected`, `last_connection` and `peer_count` read the state. A task on a peer that isn't connected is
*unreachable*, and is treated as one that's gone, with `:no_connection` as the reason.

### What your runtime has to do
- Give a node a new `NodeId` each time that it starts.
- Send each signal to `signal.to.node`, in order. A signal can be written as bytes or JSON if your
  reason can. A repeat, or a signal from a lost connection, is ignored, and one that skips ahead is
  refused. Checking that it really came from `signal.from.node` is up to you, and a peer's task can
  kill any of yours.
- Keep tasks' ordinary messages in that same order. Otherwise a monitor can fire before its target's
  last message arrives, and a late unlink can remove a link that its sender has since asked for by
  message.
- If a signal can't be delivered, report the connection as lost, at both ends.
- When you spawn a linked task, call `link(child, parent)` on the child's node.
- Upgrade every node before any task uses `request_exit`, `kill` or `:killed`. This version reads the
  signals of earlier ones with the same meaning, but they can't read a signal that has any of those.

### Handshakes and forgetting
Each connection has a number, so that signals from a lost one can be told apart and ignored. A node
*remembers* the last number of each peer until you tell it to forget that peer. The demo's `connect` and
`lose_peer` follow these steps.
1. **Begin with a handshake.** Call `begin_handshake` at both ends, and exchange the numbers that it
   returns, each of which is that node's `last_connection` to the other. Any open connection is left alone.
2. **Give `connect` the same number at both ends,** above both of those. The usual one is the higher
   plus 1. A new connection counts as the loss of one that's still open, so starting again after one end
   has reported a connection can stop the tasks that have linked over it.
3. **Call `forget` after your last report of the loss,** or when you give up on the handshake. Otherwise
   the node keeps that peer's record for ever. The peer needn't be told, and may come back whether or not
   it has forgotten this node. Until the loss is reported, `forget` is refused with `:still_connected`.

A peer is remembered, and counts once in `peer_count`, from any `begin_handshake`, `connect` or
`disconnect` that's accepted. So a second report of a loss undoes `forget`, whatever its number, as when a
socket's reader and its writer both report it. In the same way, `forget` undoes `begin_handshake`, so don't
forget a peer while a new handshake with it is under way.

A forgotten peer is just like one that was never met. So that its old signals stay harmless, the
`last_connection` of every peer that isn't remembered is the highest that any forgotten peer had, or else
0, and every connection up to that one counts as lost. A new peer therefore needn't start at 1. `connect`
doesn't insist on a handshake, but without one, forgetting another peer can overtake the number that you
agreed, which is then refused with `:old_connection`.

To leave numbers for new peers, there's a limit. `forget` is refused with `:number_too_high` if that peer's
`last_connection` is above **2^62, plus 1,000 for each new connection that the node has been told of,** by
a `connect` or a `disconnect` that raised a number. (2^62 is a clock's nanoseconds in the year 2116.) The
peer then stays remembered, and no other is affected. A high number can pass from node to node, since a
node that has forgotten a peer at its limit gives new peers numbers just above it. It can forget them all,
but one of them may be refused `forget` of this node until its own limit has caught up. That's acceptable,
since it costs that peer only one record.

Remembered peers and unacknowledged unlinks count toward a node's memory, as tasks and links do. On
average, `forget` takes the same time however many peers there are. When three quarters of the peers, or
of one peer's share, have gone, one call takes longer, to free their room.

### Shutting a remote worker down
The steps are those for a local worker, except that the supervisor calls `request_exit` and **then**
`unlink`. A connection that's lost before the request arrives then reaches the worker through the link.
For a local worker or a remote one, report no signal or loss to the node between those two calls.

If the worker's node has the link, then wherever a loss falls among those signals, a worker that doesn't
trap exits is stopped, and one that does is told, of the request or the loss. **A worker that traps exits
can't be killed after the loss,** so it has to end by itself on either notice. The monitor fires with
`:no_connection` even if it runs on.

### Races that can happen
- **A task can be stopped though its partner ended normally,** if the connection is lost while that exit
  is in flight. A link counts as made until the other node answers, so a loss can also stop a task whose
  `:link_failed` is in flight.
- **A task can outlive the crash of one that it linked to.** If a parent crashes before its child's link
  reaches it, the child only gets `:link_failed`, and runs on unless you end it.
- **A link can vanish with no notice,** if the other task's `unlink` crosses it. That's so even if there
  was no earlier link, or the other task has crashed since.
- **A task that unlinks and links again can miss its partner's crash.** If the partner crashes before the
  unlink reaches it, that exit is ignored. The task isn't stopped and never learns the reason, and the new
  link fails with `:no_task`.
- **A link can stop a task that has unlinked.** An unlink cancels a link that the other task has asked for,
  but only on the connection that's open here. A request on one that this node reports later makes a new
  link, even if it was sent first, since neither node can tell it from one that was sent later.
- **A request or a kill can land after its sender has given up,** even if the sender's monitor has fired
  with `:no_connection`. It's only lost, and then for good, when the target's node reports the loss.

### What's proved with peers
**On each node,** what's proved above holds for its own tasks whatever signals its peers send. So do these,
on the same terms.
- **Monitors.** A monitor of a peer's task fires exactly once, when that peer says that the task has ended
  or the connection is lost, or at once if the task is unreachable.
- **Links.** A link to an unreachable task gives one `:link_failed` notice, and so does a link that the
  peer turns down. An exit that arrives as a signal spreads as a local one does, so a normal one stops
  nobody. A `disconnect`, or a `connect` that replaces a connection, spreads as an abnormal exit, and the
  causes lead back to that peer.
- **Late signals.** An unlink from a connected peer's task is pending until that peer acknowledges it, a
  newer unlink replaces it or the connection is lost. Meanwhile that task's exit is ignored, even if the
  two have linked again. So is its link request, unless this task has linked again itself. Any link request
  that arrives after that counts as asking for a link again.
- **Requests and kills.** One that arrives as a signal is carried out as a local one is, even if its sender
  has ended since. One for an unreachable task does nothing.
- **Signals sent.** Each call sends exactly the signals that it owes, and a connection's signals are
  numbered with no gap and no repeat. A request or a kill for a connected peer's task is sent once, and
  gets no reply. A peer is told once of each link and monitor that a task's end breaks. Each unlink is
  acknowledged. A monitor or a link that finds its target gone is answered, except for a link that the
  target's own unlink is about to cancel.
- **Signals received.** They're taken once each, in order, and one that skips ahead is refused. A repeat
  changes nothing, nor does a signal from a connection that this node has reported lost. A lost connection
  stays lost, even if its peer is forgotten and comes back.
- **Handshakes.** Beginning one changes no task, link, monitor, name, open connection or
  `last_connection`. From then on, `connect` accepts any number above the one that it returned, whatever
  calls come between, unless they connect, disconnect or forget that same peer.
- **Forgetting.** It's refused exactly when the peer is connected or its number is over the limit, and
  leaves every task, link, monitor, name and open connection on this node as it was. It raises the
  `last_connection` of the peers that aren't remembered to this peer's, if that's higher. Forgetting a peer
  that isn't remembered, or the node's own id, changes nothing. `peer_count` counts peers as described
  above, and never the node itself.
- **New peers.** Whatever numbers other peers have had, in up to 2^48 calls, a peer that has never
  connected can do so one above its `last_connection`, and can then be lost and forgotten.
- **Nothing else changes.** Each call leaves alone the connections that it isn't about. No link or monitor
  outlives a connection that was reported lost.

**Between two nodes,** two more things are proved, by `run_two_nodes` in [proved.stet](proved.stet). Both
nodes have to report their connection before either uses it, and it has to stay open and deliver in order.
However their calls and signals interleave, these hold once nothing is in flight between them.
- No monitor is still waiting for a task of the other node that has ended, even if that task was gone
  before the monitor was made.
- If one end has a link then so has the other, and so no task is still linked to one that has ended.
  This is only proved of two tasks that were running when the connection was made, and that haven't
  unlinked from each other since.

### What's only tested with peers
- One test tries every interleaving of up to six links, unlinks and crashes by two tasks. It checks that
  both ends agree on a link after an unlink, that all news of the old link has arrived by the time that the
  unlink is acknowledged, and that a new link then works.
- The other rules from node to node are only tested. They cover a request or a kill all the way from its
  sender to a peer's task, links of tasks that are spawned after the connection is made, an exit that
  spreads over three nodes, and a connection that only one end knows is made or lost. The tests compare
  three nodes with a plain model, and run random races with failing connections, forgotten peers, repeated
  and early signals, names, and changes of trapping.
- The tests run the demo's shutdown of a remote worker with generated arrivals, losses and crashes.
- They check how signals are written as bytes and JSON, and that those of earlier versions are still read.
- They measure memory with crowds of peers and unlinks too. Measured by hand, a process held about 1 MB
  after the first of 1,000 turns, and at most 1.6 MB after the last, with 1,000 peers connected.
- test/scale.stet shuts down 500,000 remote workers, and forgets a million peers.
