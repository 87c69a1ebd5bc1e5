# Notes

## Rules that must always hold
1. Every monitor that isn't removed fires exactly once when its target ends, even if the target was
   killed or was already gone. A monitor that was removed never fires.
2. The normal reason never stops a task, through a link or in a request.
3. After a task unlinks, that link can no longer affect it, whatever was still in flight. A link
   that's asked for on a connection that this node reports after the unlink is a new link, and can.
4. An abnormal exit or a lost connection reaches every linked task: it stops those that don't trap
   exits, and tells those that do.
5. A kill that reaches a running task always ends it, and nothing else stops a task that traps exits.
   Any other task is stopped only by a kill or an abnormal request aimed at it, or through a link as in
   rule 4. None is stopped twice.
6. A name belongs to one running task at most, and is released when that task ends.
7. A signal that's a repeat, or is from a connection that was lost, changes nothing, even if its
   peer has been forgotten since.
8. Forgetting a peer leaves every task, link, monitor, name and open connection as it was. It never
   spoils a handshake that has begun with another peer, or leaves new peers without a number.
9. A node's memory is in proportion to the most tasks, links, monitors, names, unacknowledged unlinks
   and remembered peers that it has had at once.

## Other rules
These are the ones that neither SPEC.md nor README.md gives.

### Tasks and names
- Once a task has ended or been stopped, every call on its behalf is refused with `not_running`, apart
  from `exit`. So a task is never told that an unlink worked when that link has already stopped it.
- `exit` is refused for a task that this node never spawned. It accepts any reason, so that a runtime
  can pass on the `no_task` or `no_connection` of a notice.
- A task that never existed counts as one that's gone.
- A task can have several names, and any text is a name. Registering its own name again does nothing.

### Links and monitors
- Two tasks have one link at most, so one `unlink` by either removes it. Linking a task to itself does
  nothing.
- If one task links while another node's task unlinks from it, either may win, and both nodes end up
  agreeing.
- A monitor is removed when its watcher ends. A task that a call stops gets no notice from that call.
- A task with a link and a monitor to the same task gets the `exit` notice before the `down`, but a
  `link_failed` may come after it. Several monitors of one task fire in an order that's repeatable,
  but isn't promised.

### Connections
- Connection numbers start at 1. A report that a connection was lost covers all earlier ones, and
  leaves a later one open.
- `forget` of a connected peer is refused as `still_connected`, even if its number is over the limit.
- A node refuses a handshake or a connection with itself as `own_node`. A loss that's reported for its
  own id affects no task. It sets that id's `last_connection` and raises the limit as a peer's would.
