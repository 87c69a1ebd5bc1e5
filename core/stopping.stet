// The calls by which one task ends another. They need no link, so an unlink doesn't affect them.

part of links

// Asks any task to end. If the target traps exits when the request arrives, it gets an
// `exit_request` notice and runs on. Otherwise it's stopped, unless the reason is normal. There's
// no reply, even if the target is gone or unreachable.
pub fn Node.request_exit(edit self, sender: TaskId, target: TaskId, reason: Reason<R>) -> Effects<R>
    fails Refusal {
  @check_running(sender)
  if target.node == @id { return @handle_request(target, sender, reason) }

  var out = Effects<R> {}
  @peers.send(sender, target, :exit_request(reason), edit out.signals)
  out
}

// Stops any task with the reason `killed`, whether or not it traps exits. There's no reply, even if
// the target is gone or unreachable.
pub fn Node.kill(edit self, sender: TaskId, target: TaskId) -> Effects<R> fails Refusal {
  @check_running(sender)
  if target.node == @id { return @handle_kill(target, sender) }

  var out = Effects<R> {}
  @peers.send(sender, target, :kill, edit out.signals)
  out
}

fn Node.handle_request(edit self, target: TaskId, sender: TaskId, reason: Reason<R>) -> Effects<R> {
  if @traps_exits(target) {
    return Effects { notices: [Notice { to: target, about: sender, kind: :exit_request, reason }] }
  }

  if reason is :normal or not @is_running(target) { return Effects {} }

  @stop(Stop { task: target, cause: sender, kind: :request, reason })
}

fn Node.handle_kill(edit self, target: TaskId, sender: TaskId) -> Effects<R> {
  if not @is_running(target) { return Effects {} }

  @stop(Stop { task: target, cause: sender, kind: :kill, reason: :killed })
}
