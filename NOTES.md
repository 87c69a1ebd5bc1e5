# Notes

## Open questions
- **What should a link to a task that's already gone do?** Erlang kills the caller with `noproc`. But
  a link can cross its target's normal exit on the network, and that normal exit would then kill the
  task that linked to it, which SPEC.md forbids. Telling the two apart would mean remembering every
  ended task forever. So a link that can't be made never stops anyone: the caller gets a
  `link_failed` notice, whether or not it traps exits. A runtime that wants Erlang's rule can answer
  that notice by reporting the caller's exit.

## Rules that must always hold
1. Every monitor that isn't removed fires exactly once when its target ends, even if the target was
   already gone. A monitor that was removed never fires.
2. A normal exit never kills a linked task.
3. After a task unlinks, that link can no longer affect it, whatever was still in flight.
4. An abnormal exit or a lost connection reaches every linked task: it stops those that don't trap
   exits, and tells those that do. No other task is stopped, and none is stopped twice.
5. A name belongs to one running task at most, and is released when that task ends.
6. A signal from a connection that was lost changes nothing.
