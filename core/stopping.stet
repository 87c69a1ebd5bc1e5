// How one task stops another. Requests and kills need no link, so an unlink doesn't affect them.

part of links

// Asks any task to end. If the target traps exits when the request arrives, it gets an
// `exit_request` notice and runs on. Otherwise it's stopped, unless the reason is normal. There's
// no reply, even if the target is gone or unreachable.
pub fn Node.request_exit(edit self, sender: TaskId, target: TaskId, reason: Reason<R>) -> Effects<R>
    fails Refusal {
  spec was_valid = (old self).is_valid()

  claim fails == not (old self).is_running(sender)
  claim if succeeds { @connections.has_numbered(old @connections, result.signals) }
  claim if succeeds and was_valid {
    @carried_out(old self, target, sender, :exit_request(reason), result)
  }

  // A request never stops a task that traps exits, and a normal one stops nobody.
  claim if was_valid { @spared_trapping_tasks(old self, none) }
  claim if succeeds and reason is :normal { @stopped_nobody(old self, result.stops) }

  @check_running(sender)
  if target.node == @id { return @handle_request(target, sender, reason) }

  var out = Effects<R> {}
  @connections.send(sender, target, :exit_request(reason), edit out.signals)
  out
}

// Stops any task with the reason `killed`, whether or not it traps exits. There's no reply, even if
// the target is gone or unreachable.
pub fn Node.kill(edit self, sender: TaskId, target: TaskId) -> Effects<R> fails Refusal {
  spec was_valid = (old self).is_valid()

  claim fails == not (old self).is_running(sender)
  claim if succeeds { @connections.has_numbered(old @connections, result.signals) }
  claim if succeeds and was_valid { @carried_out(old self, target, sender, :kill, result) }

  // A kill always ends its target, and no other task that traps exits.
  claim if succeeds and was_valid { not @is_running(target) }
  claim if was_valid { @spared_trapping_tasks(old self, target) }

  @check_running(sender)
  if target.node == @id { return @handle_kill(target, sender) }

  var out = Effects<R> {}
  @connections.send(sender, target, :kill, edit out.signals)
  out
}

fn Node.handle_request(edit self, target: TaskId, sender: TaskId, reason: Reason<R>) -> Effects<R> {
  if @traps_exits(target) {
    return Effects { notices: [Notice { to: target, about: sender, kind: :exit_request, reason }] }
  }

  if reason is :normal or not @is_running(target) { return Effects {} }

  @stop(Stop { task: target, cause: sender, kind: :request, reason })
}

fn Node.handle_kill(edit self, target: TaskId, sender: TaskId) -> Effects<R> {
  if not @is_running(target) { return Effects {} }

  @stop(Stop { task: target, cause: sender, kind: :kill, reason: :killed })
}

// Stops a running task, and spreads its exit.
fn Node.stop(edit self, first: Stop<R>) -> Effects<R> {
  proved require first.reason is not :normal
  claim @only_lost(old self) and @connections.is_like(old @connections)
  claim @connections.has_numbered(old @connections, result.signals)

  spec is_ready = (old self).is_valid() and (old self).is_running(first.task)
  claim if is_ready { @is_valid() and @stopped_first(old self, first, result) }

  @running.swap_remove(first.task)

  // The proof passes without this step, but only after a long search.
  prove if is_ready { @has_valid_ids() and @has_just_lost([first.task]) }

  var out = @end([first.task], first.reason)

  // These steps only shorten the search too.
  proof lead_with(first, out.stops)
  prove every stop in out.stops { stop.task != first.task and (old self).is_running(stop.task) }

  out.stops.insert(0, first)
  out
}

// Stops that lead back to a task can follow that task's own.
proof fn lead_with<R: Copy + Owned>(first: Stop<R>, later: [Stop<R>]) {
  require are_by_links(later) and leads_back_to_tasks(later, [first.task])
  claim starts_from([first] + later, first)
}
