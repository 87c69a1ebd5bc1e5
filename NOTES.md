# Notes

## Rules that must always hold
1. Every monitor that isn't removed fires exactly once when its target ends, even if the target was
   already gone. A monitor that was removed never fires.
2. A normal exit never kills a linked task.
3. After a task unlinks, that link can no longer affect it, whatever was still in flight. A link
   that's asked for on a connection that this node reports after the unlink is a new link, and can.
4. An abnormal exit or a lost connection reaches every linked task: it stops those that don't trap
   exits, and tells those that do.
5. A name belongs to one running task at most, and is released when that task ends.
6. A signal that's a repeat, or is from a connection that was lost, changes nothing, even if its
   peer has been forgotten since.
7. A task that traps exits is stopped only by a kill aimed at that very task. Any other task is
   stopped only by a kill or an abnormal request aimed at it, or through a link as in rule 4. None is
   stopped twice.
8. A kill that reaches a running task always ends it, and its monitors fire exactly once.
9. A request with the normal reason never stops anyone.
10. A node's memory is in proportion to the most tasks, links, monitors, names, unacknowledged unlinks
    and remembered peers that it has had at once.
11. Forgetting a peer leaves every task, link, monitor, name and open connection as it was.
12. Forgetting one peer never spoils a handshake that has begun with another, or leaves new peers
    without a number.

## Other rules
### Forgetting peers
- Forgetting a peer stops nobody, tells nobody and sends nothing. It does nothing for a peer that
  isn't remembered, or for the node's own id. A connected peer is refused as `still_connected`, however
  high its number is.
- A peer is remembered, and counts once, from any `begin_handshake` or `connect` that's accepted, or
  any `disconnect`, until it's forgotten. So a late report of a loss makes a forgotten peer count again,
  whatever its number. A node never counts itself, and refuses a handshake with itself as `own_node`.
- A forgotten peer is just like one that was never met. Its tasks are unreachable, and it may connect
  whether or not it has forgotten this node.
- The last connection to any peer that isn't remembered is the highest that any forgotten peer had, or
  0. Every connection up to that one counts as lost, even one that was agreed without
  `begin_handshake` and isn't yet reported. `connect` doesn't insist on that call.
- Forgetting takes the same time on average however many peers are remembered.

### Requests to end, and kills
- A running task can ask any task to end, or kill it, on any node and including itself. Neither needs
  a link or makes one, and an unlink is no shield against either, whether or not it's finished.
- A target that traps exits when a request arrives runs on, and gets one notice for each request, with
  the sender and the reason. Any other target is stopped with that reason, unless it's normal.
- A kill stops its target with `killed`. That reason has no power of its own: through a link, in a
  request or in a reported exit, it's trapped like any other.
- The target's stop comes first, with the sender as its cause. Its links, monitors and names then go as
  for any abnormal exit, which may stop the sender. Every stop says whether it came through a link, by
  a request or by a kill.
- If the target is gone, never existed or is unreachable, nothing happens. There's never a reply.
- Between nodes they keep their order with all other signals, and count even if the sender has ended.
  One is lost when the target's node reports its connection lost, and is never carried out later. Until
  then it can still arrive, even if the sender's monitor has fired with `no_connection`.
- Signals that earlier versions wrote, as bytes or JSON, are read with the same meaning.

### Links
- A link to a task that's gone fails with a `link_failed` notice, whether or not the caller traps
  exits, and doesn't stop the caller. Otherwise a normal exit that crossed the link on the network
  would kill, since a node keeps no record of how a task ended.
- A link that the other end's unlink cancels gives no notice, even if there was no earlier link, or the
  other task has crashed since.
- A link that's asked for on a connection reported after an unlink is a new link, even if it was asked
  for first. Neither node can tell it from one that was asked for later.
- A task that a link stops ends with the same reason as the task that caused it.
- Two tasks have one link at most, so one `unlink` by either removes it. Linking a task to itself does
  nothing.
- `unlink` also cancels a link that the other task has asked for on the connection that's open here,
  but that hasn't arrived. If one task links while the other unlinks, either may win, and both nodes
  end up agreeing.
- If a task unlinks and links again, an exit that was sent for the old link is ignored, and the new
  link fails with `no_task`.

### Exits, monitors, names and connections
- A lost connection is abnormal even if a normal exit or a `link_failed` was in flight on it, since
  the node can't know.
- A monitor is removed when its watcher ends. A task that a call stops gets no notice from that call.
- A task with a link and a monitor to the same task gets the `exit` notice before the `down`, but a
  `link_failed` may come after it. Several monitors of one task fire in an order that's repeatable,
  but isn't promised.
- Once a task has ended or been stopped, every call on its behalf is refused with `not_running`, apart
  from `exit`. So a task is never told that an unlink worked when that link has already stopped it.
- `exit` is refused for a task that this node never spawned. It accepts any reason, so that a runtime
  can pass on the `no_task` or `no_connection` of a notice.
- A task can have several names, and any text is a name. Registering its own name again does nothing.
- Connection numbers start at 1. A new connection to a peer counts as the loss of the one that's open,
  and a report that an earlier one was lost does nothing, if the peer is remembered.
