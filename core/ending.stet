// What follows when tasks end.

part of links

// Spreads the exits of tasks that are no longer running, or no longer connected, and then tells the
// survivors. The stops are all decided first, so that no notice goes to a task that's being
// stopped.
fn Node.end(edit self, take ended: List<TaskId>, reason: Reason<R>) -> Effects<R> {
  var out = Effects<R> {}
  if reason is not :normal { out.stops = @spread(edit ended, reason) }
  for task in ended {
    @break_links(task, reason, edit out)
    @settle_monitors(task, reason, edit out)
    @release_names(task, edit out)
  }

  out
}

// Stops each task that's linked to an ended one and doesn't trap exits, and adds it to `ended`.
fn Node.spread(edit self, edit ended: List<TaskId>, reason: Reason<R>) -> List<Stop<R>> {
  var stops = List<Stop<R>>(), next = 0
  while next < ended.size {
    cause = ended[next]
    next += 1
    for task in @links.partners_of(cause) {
      if @is_running(task) and not @traps_exits(task) {
        @running.swap_remove(task)
        ended.push(task)
        stops.push(Stop { task, cause, reason })
      }
    }
  }

  stops
}

fn Node.break_links(edit self, ended: TaskId, reason: Reason<R>, edit out: Effects<R>) {
  for partner in @links.partners_of(ended) {
    @links.remove(ended, partner)
    if @traps_exits(partner) {
      out.notices.push(Notice { to: partner, about: ended, kind: :exit, reason })
    } else {
      @peers.send(ended, partner, :exit(reason), edit out.signals)
    }
  }
}

// Fires the monitors that watch an ended task, and removes the ones that it made.
fn Node.settle_monitors(edit self, ended: TaskId, reason: Reason<R>, edit out: Effects<R>) {
  for monitor in @monitors.involving(ended) {
    @monitors.remove(monitor)
    if monitor.watcher == ended {
      @peers.send(ended, monitor.target, :demonitor(monitor.number), edit out.signals)
    } else if @is_running(monitor.watcher) {
      out.notices.push(down_notice(monitor, reason))
    } else {
      @peers.send(ended, monitor.watcher, :down(monitor.number, reason), edit out.signals)
    }
  }
}

fn Node.release_names(edit self, ended: TaskId, edit out: Effects<R>) {
  for name in @names.names_of(ended) {
    _ = @names.remove(name)
    out.released.push(Released { name, task: ended })
  }
}
