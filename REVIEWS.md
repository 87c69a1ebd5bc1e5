# Reviews

## 2027-01-07, at c6ac356

### Bug: a node's memory still grows with the peers that it has forgotten
**Input.** A server has a supervisor and 1,000 workers, each linked to it. They all trap exits. The
workers take turns to serve a wave of 1,000 short-lived peers, so the node never has more than 1,000
peers or 2,000 links at once.

```stet
var node = Node<Text>.new(NodeId(1)), next = 2
supervisor = node.spawn(traps_exits: true)
workers = List.filled_by(1000, _ => node.spawn(traps_exits: true))
for worker in workers { _ = node.link(supervisor, worker) }

for worker in workers {
  for id in next..next + 1000 {
    _ = node.connect(NodeId(id), node.last_connection(NodeId(id)) + 1)
    _ = node.link(worker, TaskId { node: NodeId(id), number: 1 })
  }

  for id in next..next + 1000 {
    _ = node.disconnect(NodeId(id), node.last_connection(NodeId(id)))
    node.forget(NodeId(id))
  }

  next += 1000  // Measure here, where `peer_count()` is 0.
}
```

**The right answer.** About as much memory after the last wave as after the first. Rule 10 of NOTES.md
says that memory doesn't grow with the peers that were forgotten. README.md allows only "room for the
most tasks, links, monitors and names that it has had at once", and the first wave reaches that.

**What it did.** It grew with every wave, to more than the 34 MB that the ticket complained of. This is
the resident memory of a built program:

| Peers forgotten | 1,000 | 100,000 | 1,000,000 |
|-|-|-|-|
| As above | 1.2 MB | 6 MB | 49 MB |
| With monitors in place of all the links | 1.3 MB | 10 MB | 94 MB |
| With the same worker for every wave | 1.2 MB | 1.3 MB | 1.3 MB |
| With no links to the supervisor | 1.0 MB | 1.1 MB | 1.1 MB |

Waves of 10,000 peers took it from 3 MB to 522 MB. It happens with no peers too: when each worker in
turn links to 10,000 local tasks, which then exit normally, the process goes from 3.5 MB to 516 MB,
though it never has more than 11,000 links.

### For the owner to decide
The documents name each of these. I saw each happen, and each could hurt a user.
1. **A handshake with a busy node can fail every time.** Node 1 chooses a number in the usual way and
   reports it at once. Before node 2 hears of it, two of its clients connect, go and are forgotten, one
   after the other. Node 2 refuses with `:old_connection`. Starting again, as README.md advises, was
   refused 1,000 times out of 1,000. It worked at once when each end first called
   `disconnect(peer, 0)`, which README.md doesn't mention.
2. **One peer can shut out all new ones.** After `disconnect(peer, Int.max_value())` and
   `forget(peer)`, every `connect` to a new peer is refused for as long as the node runs. A runtime
   might well use that number to mean "all of this peer's connections".
3. **A second report of a loss undoes `forget`.** With `disconnect`, `forget` and `disconnect` for
   each of 1,000 peers, as when a socket's reader and writer both report it, the node remembers 1,000.
4. **A link can stop a task that has unlinked.** B links to A, on a connection that only B's node has
   reported. A unlinks from B, and then its node reports the connection. B crashes, and A is stopped.
   SPEC.md says that after an unlink "that link can no longer affect it". NOTES.md calls it a new link.
5. **A task can outlive a crash of the task that it linked to.** A child links to a parent on another
   node, which crashes before the link arrives. The child gets `:link_failed` and runs on. If instead
   the other task's `unlink` crosses the link, and that task then crashes, there's no notice at all.
6. **A task can be stopped though its partner ended normally,** if the connection is lost while that
   exit is in flight.

### Tried, with nothing wrong
- The demo, and a separate program that imports the package by `stet add`.
- Reasons of nine types, including an optional, a record, a Frozen and infinity, most of them through
  bytes and JSON too. The smallest and largest node ids. Empty, NUL and look-alike names.
- Every interleaving of seven links, unlinks and crashes (the tests stop at six), and 4,000 more
  random races, by the project's own referee.
- Speed: 400,000 peers coming and going beside 500,000 links or a million connected peers, ids that
  differ only in their high bits, 500,000 pending unlinks, 500,000 names and monitors on one task,
  and 1,000 tasks that are all linked to each other. None took much over 2 s.

## 2027-01-07, second review, at bae5c06
The code is the same as for the review above, so its bug and its six gaps are still open.

### Bug: a node's memory grows with each burst on a connection that stays open
This is like the bug above, but no peer is lost or forgotten, and no task keeps another link. So a test
of that one wouldn't show it.

**Input.** A client works with 1,000 long-lived peers, one at a time. It links to 1,000 workers on the
peer and then unlinks from them all, and every unlink is acknowledged before the next turn. So the node
never has more than one task and 1,000 links, and has no link at all between turns.

```stet
var node = Node<Text>.new(NodeId(1))
client = node.spawn()
for id in 2..1002 {
  var peer = Node<Text>.new(NodeId(id)), sent = List<Signal<Text>>()
  _ = node.connect(peer.id, 1)
  _ = peer.connect(node.id, 1)
  workers = List.filled_by(1000, _ => peer.spawn())
  for worker in workers { _ = peer.receive(node.link(client, worker).signals[0]) }
  for worker in workers { sent.extend(node.unlink(client, worker).signals) }
  for unlink in sent { _ = node.receive(peer.receive(unlink).signals[0]) }
  // Measure here. `peer` is dropped after its turn, so only `node` can grow.
}
```

**The right answer.** About 1 MB throughout. README.md allows only "room for the most tasks, links,
monitors and names that it has had at once", and the first turn reaches that.

**What it did.** It grew with every turn. This is the resident memory of a built program:

| Turns | 1 | 100 | 1,000 |
|-|-|-|-|
| As above | 1.1 MB | 9 MB | 87 MB |
| With 10,000 workers a turn | 4 MB | 130 MB | 1,406 MB |
| With each unlink acknowledged before the next is made | 0.9 MB | 0.9 MB | 1.2 MB |

Two other inputs, with no unlinks, grow in the same way over 1,000 turns:
- Each peer keeps one link to this node. In its turn, 1,000 more of its tasks link to one server here
  and then exit normally. The process goes from 1 MB to 98 MB, or to 1,554 MB with 10,000 tasks a turn.
  Without the one link that's kept, it stays at 1 MB.
- Each local task keeps one name. In its turn, it registers 1,000 more and then unregisters them. The
  process goes from 0.6 MB to 49 MB, though it never has more than 2,000 names.

### For the owner to decide
I saw each of these happen. They're numbered on from the list above.

7. **README.md's way to shut a worker down can leave it running for good.** A supervisor monitors a
   remote worker, unlinks and calls `request_exit`. The unlink arrives, and the connection is lost before
   the request does. The monitor fires with `no_connection`, so the recipe, like the demo's `shut_down`,
   never gets to `kill`. The worker runs on, unsupervised, and keeps its name. Without the unlink, the
   loss stops it. NOTES.md says that a request can be lost, but the recipe gives no warning.
8. **Forgetting one peer can stop a task on another.** This follows from 1. Node 2 reports a new
   connection to node 1, and its task B links to A at once. Before node 1 reports it, node 1 forgets
   node 3, and so refuses that number. They start again, as README.md advises, and node 2's second
   `connect` stops B. Without the `forget`, B runs on. README.md doesn't say that a retry can stop tasks.
9. **A task that unlinks and links again can miss its partner's crash.** If the partner crashes before
   the unlink reaches it, the task isn't stopped, though it's linked when the exit arrives. It only gets
   `link_failed` with `no_task`, and never learns the reason.
10. **A kill can land after its sender has given up.** The sender's node reports the connection lost,
    and its monitor fires with `no_connection`. The kill then arrives, and stops the target.
11. **One `forget` can pause for 32 ms,** with a million peers that each have a link and a monitor. The
    ticket asks for the same time however many there are, and README.md gives "under 10 ms".
12. **A large reason costs time for every link,** and not just for each stop and notice, as README.md
    suggests. A crash with a 1 MB reason stopped 999 tasks in 0.3 s when each was linked only to the one
    that crashed, and in 25 s when all were linked to each other. A `Frozen` reason took 0.1 s.

### Tried, with nothing wrong
- Every interleaving of five calls by two tasks on two nodes, with and without trapping, against checks
  of my own (50 million states). Beside links, unlinks and crashes, the calls included monitors, normal
  exits, kills, and losing, forgetting or replacing the connection at one end before the other.
- That a runtime that never forgets gets the same answers as before. In 10,000 random runs of 400 calls,
  with arbitrary signals and odd connection numbers, the effects, refusals and encoded signals matched
  those of 53e7866. Without requests and kills, they matched those of 918618a too.
- That version, which has no kills, reads today's other signals. It rejects a kill, a request or
  `killed`, and doesn't misread them.
- 900,000 damaged signals in each of bytes and JSON, packets that were cut short or doubled, and the
  smallest and largest connection and sequence numbers. Nothing panicked.
- Speed: tasks coming and going at 54 steady counts near where a table might have to grow, and waves of
  forgotten peers beside 500,000 links and monitors. None took over half a second.
- `stet release` on a copy of the package.
