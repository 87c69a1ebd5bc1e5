# Notes

## Open questions
- **What should a link to a task that's already gone do?** Erlang kills the caller with `noproc`. But
  a link can cross its target's normal exit on the network, and that normal exit would then kill the
  task that linked to it, which SPEC.md forbids. Telling the two apart would mean remembering every
  ended task forever. So a link that can't be made stops nobody: the caller gets a `link_failed`
  notice, whether or not it traps exits. The price is that a task outlives a crash that its link
  crossed, so a worker can be left running without its supervisor. A runtime that wants Erlang's rule
  can answer that notice by reporting the caller's exit.
- **Should a task be told when an unlink from the other end cancels its new link?** It isn't, just as
  if the unlink had come a moment later. That's so even if there was no earlier link, or the other
  task has crashed since, so a supervisor can link to a dead worker and hear nothing. The alternative
  is a `link_failed` notice. A monitor has no such gap.
- **Should `unlink` cancel a link that's asked for on a connection that this node hasn't reported
  yet?** It doesn't, so that link can still stop the task that unlinked. Neither node can tell such a
  request from one made long after the unlink. Canceling both would mean keeping unlinks for peers
  that may never return, and dropping links that tasks make as they reconnect. A runtime can close the
  gap by holding back its calls of `link` until both ends have reported the connection.

## Rules that must always hold
1. Every monitor that isn't removed fires exactly once when its target ends, even if the target was
   already gone. A monitor that was removed never fires.
2. A normal exit never kills a linked task.
3. After a task unlinks, that link can no longer affect it, whatever was still in flight.
4. An abnormal exit or a lost connection reaches every linked task: it stops those that don't trap
   exits, and tells those that do. No other task is stopped, and none is stopped twice.
5. A name belongs to one running task at most, and is released when that task ends.
6. A signal that's a repeat, or is from a connection that was lost, changes nothing.

## Other rules
- A task that a link stops ends with the same reason as the task that caused it.
- Two tasks have one link at most, so one `unlink` by either removes it. Linking a task to itself does
  nothing.
- `unlink` also cancels a link that the other task has asked for on the connection that's open here,
  but that hasn't arrived. If one task links while the other unlinks, either may win, and both nodes
  end up agreeing.
- If a task unlinks and links again, an exit that was sent for the old link is ignored, and the new
  link fails with `no_task`.
- A lost connection is abnormal even if a normal exit or a `link_failed` was in flight on it, since
  the node can't know.
- A monitor is removed when its watcher ends. A task that a call stops gets no notice from that call.
- A task with a link and a monitor to the same task gets the `exit` notice before the `down`, but a
  `link_failed` may come after it. Several monitors of one task fire in an order that's repeatable,
  but isn't promised.
- Once a task has ended or been stopped, every call on its behalf is refused with `not_running`, apart
  from `exit`. So a task is never told that an unlink worked when that link has already stopped it.
- `exit` is refused for a task that this node never spawned. It accepts any reason, so that a runtime
  can pass on the `no_task` or `no_connection` of a notice.
- A task can have several names, and any text is a name. Registering its own name again does nothing.
- Connection numbers start at 1. A new connection to a peer counts as the loss of the one that's open,
  and a report that an earlier one was lost does nothing.
