# Reviews

## 2027-01-07, at c6ac356

### Bug: a node's memory still grows with the peers that it has forgotten
**Input.** A server has a supervisor and 1,000 workers, each linked to it. They all trap exits. The
workers take turns to serve a wave of 1,000 short-lived peers, so the node never has more than 1,000
peers or 2,000 links at once.

```stet
var node = Node<Text>.new(NodeId(1)), next = 2
supervisor = node.spawn(traps_exits: true)
workers = List.filled_by(1000, _ => node.spawn(traps_exits: true))
for worker in workers { _ = node.link(supervisor, worker) }

for worker in workers {
  for id in next..next + 1000 {
    _ = node.connect(NodeId(id), node.last_connection(NodeId(id)) + 1)
    _ = node.link(worker, TaskId { node: NodeId(id), number: 1 })
  }

  for id in next..next + 1000 {
    _ = node.disconnect(NodeId(id), node.last_connection(NodeId(id)))
    node.forget(NodeId(id))
  }

  next += 1000  // Measure here, where `peer_count()` is 0.
}
```

**The right answer.** About as much memory after the last wave as after the first. Rule 10 of NOTES.md
says that memory doesn't grow with the peers that were forgotten. README.md allows only "room for the
most tasks, links, monitors and names that it has had at once", and the first wave reaches that.

**What it did.** It grew with every wave, to more than the 34 MB that the ticket complained of. This is
the resident memory of a built program:

| Peers forgotten | 1,000 | 100,000 | 1,000,000 |
|-|-|-|-|
| As above | 1.2 MB | 6 MB | 49 MB |
| With monitors in place of all the links | 1.3 MB | 10 MB | 94 MB |
| With the same worker for every wave | 1.2 MB | 1.3 MB | 1.3 MB |
| With no links to the supervisor | 1.0 MB | 1.1 MB | 1.1 MB |

Waves of 10,000 peers took it from 3 MB to 522 MB. It happens with no peers too: when each worker in
turn links to 10,000 local tasks, which then exit normally, the process goes from 3.5 MB to 516 MB,
though it never has more than 11,000 links.

### For the owner to decide
The documents name each of these. I saw each happen, and each could hurt a user.
1. **A handshake with a busy node can fail every time.** Node 1 chooses a number in the usual way and
   reports it at once. Before node 2 hears of it, two of its clients connect, go and are forgotten, one
   after the other. Node 2 refuses with `:old_connection`. Starting again, as README.md advises, was
   refused 1,000 times out of 1,000. It worked at once when each end first called
   `disconnect(peer, 0)`, which README.md doesn't mention.
2. **One peer can shut out all new ones.** After `disconnect(peer, Int.max_value())` and
   `forget(peer)`, every `connect` to a new peer is refused for as long as the node runs. A runtime
   might well use that number to mean "all of this peer's connections".
3. **A second report of a loss undoes `forget`.** With `disconnect`, `forget` and `disconnect` for
   each of 1,000 peers, as when a socket's reader and writer both report it, the node remembers 1,000.
4. **A link can stop a task that has unlinked.** B links to A, on a connection that only B's node has
   reported. A unlinks from B, and then its node reports the connection. B crashes, and A is stopped.
   SPEC.md says that after an unlink "that link can no longer affect it". NOTES.md calls it a new link.
5. **A task can outlive a crash of the task that it linked to.** A child links to a parent on another
   node, which crashes before the link arrives. The child gets `:link_failed` and runs on. If instead
   the other task's `unlink` crosses the link, and that task then crashes, there's no notice at all.
6. **A task can be stopped though its partner ended normally,** if the connection is lost while that
   exit is in flight.

### Tried, with nothing wrong
- The demo, and a separate program that imports the package by `stet add`.
- Reasons of nine types, including an optional, a record, a Frozen and infinity, most of them through
  bytes and JSON too. The smallest and largest node ids. Empty, NUL and look-alike names.
- Every interleaving of seven links, unlinks and crashes (the tests stop at six), and 4,000 more
  random races, by the project's own referee.
- Speed: 400,000 peers coming and going beside 500,000 links or a million connected peers, ids that
  differ only in their high bits, 500,000 pending unlinks, 500,000 names and monitors on one task,
  and 1,000 tasks that are all linked to each other. None took much over 2 s.
