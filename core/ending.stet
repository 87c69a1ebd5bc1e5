// What follows when tasks end.

part of links

// Spreads the exits of tasks that are no longer running, or no longer connected, and then tells the
// survivors. All the stops are decided first, so that no notice goes to a task that's stopped.
fn Node.end(edit self, take ended: List<TaskId>, reason: Reason<R>) -> Effects<R> {
  claim @only_lost(old self) and @connections.is_like(old @connections)
  claim @connections.has_numbered(old @connections, result.signals)
  claim @stopped_once(old self, result.stops, none) and leads_back_to_tasks(result.stops, old ended)
  claim are_by_links(result.stops)
  claim @fired_once(old self, result.notices) and @is_addressed(result, reason)
  claim if reason is :normal { @stopped_nobody(old self, result.stops) }

  spec is_ready = (old self).has_valid_ids() and (old self).has_just_lost(old ended)
  claim if is_ready { @is_valid() }
  claim if is_ready { @kept_live_monitors(old self) and @kept_live_links(old self) }
  claim if is_ready { @told_of_exits_once(old self, result.notices) }
  claim if is_ready { @released_names(old self, result.released) }
  claim if is_ready { @told_peers(old self, result.signals, reason, none) }
  claim if is_ready and reason is not :normal { @left_no_orphans(old self) }

  var out = Effects<R> {}
  if reason is not :normal { out.stops = @spread(edit ended, reason) }

  prove if is_ready { @has_valid_ids() and @has_just_lost(ended) }
  prove if is_ready { ended.all(each => not @is_running(each)) }

  spec before = self
  spec stops = out.stops
  for at, task in ended {
    invariant @has_cleared(before, ended[..at], out.released) and identical(out.stops, stops)
    invariant @connections.has_numbered(before.connections, out.signals)
    invariant @fired_once(before, out.notices) and @is_addressed(out, reason)
    invariant if ended.all(each => not @is_running(each)) {
      @told_of_exits_once(before, out.notices)
    }

    invariant if is_ready { @has_added_news(before, [], out.signals, reason) }

    prove if is_ready { @can_report(task) }
    @break_links(task, reason, edit out)
    prove if is_ready {
      @can_report(task) and @has_added_news(before, [], out.signals, reason)
    }

    @settle_monitors(task, reason, edit out)
    prove if is_ready { @has_added_news(before, [], out.signals, reason) }
    @release_names(task, edit out.released)
  }

  prove every signal in out.signals {
    if is_ready { signal.from.node == @id }
  } by {
    prove sendings(out.signals, signal.from, signal.to, signal.body) > 0
  }

  out
}

// Stops each task that's linked to an ended one and doesn't trap exits, and adds it to `ended`.
fn Node.spread(edit self, edit ended: List<TaskId>, reason: Reason<R>) -> List<Stop<R>> {
  claim @has_spread(old self, old ended, ended, result, reason)
  claim every cause in ended { @has_only_trapping_partners(cause) }
  claim terminates

  var stops = List<Stop<R>>(), next = 0
  while next < ended.size {
    decreases @running.size + ended.size - next
    invariant @has_spread(old self, old ended, ended, stops, reason)
    invariant every done in ended[..next] { @has_only_trapping_partners(done) }

    cause = ended[next]
    partners = @links.partners_of(cause)
    spec total = @running.size + ended.size
    for at, task in partners {
      invariant @has_spread(old self, old ended, ended, stops, reason)
      invariant @running.size + ended.size == total and next < ended.size and ended[next] == cause
      invariant every done in ended[..next] { @has_only_trapping_partners(done) }
      invariant every done in partners[..at] { not @is_running(done) or @traps_exits(done) }

      if @is_running(task) and not @traps_exits(task) {
        @running.swap_remove(task)
        ended.push(task)
        stops.push(Stop { task, cause, kind: :link, reason })
      }
    }

    next += 1
  }

  stops
}

// Removes an ended task's links, and tells each partner that traps exits or is on another node.
fn Node.break_links(edit self, ended: TaskId, reason: Reason<R>, edit out: Effects<R>) {
  claim @has_broken(old self, ended, (old @links).partners_of(ended), old out, out, reason)
  claim if (old self).can_report(ended) {
    @has_added_news(old self, (old out).signals, out.signals, reason)
  }

  claim @connections.has_numbered_on(old @connections, (old out).signals, out.signals)

  partners = @links.partners_of(ended)
  for at, partner in partners {
    invariant @has_broken(old self, ended, partners[..at], old out, out, reason)
    invariant if (old self).can_report(ended) {
      @has_added_news(old self, (old out).signals, out.signals, reason)
    }

    invariant @connections.has_numbered_on(old @connections, (old out).signals, out.signals)

    @links.remove(ended, partner)
    if @traps_exits(partner) {
      out.notices.push(Notice { to: partner, about: ended, kind: :exit, reason })
    } else {
      @connections.send(ended, partner, :exit(reason), edit out.signals)
    }
  }
}

// Fires the monitors that watch an ended task, and removes the ones that it made.
fn Node.settle_monitors(edit self, ended: TaskId, reason: Reason<R>, edit out: Effects<R>) {
  claim @has_settled(old self, (old @monitors).involving(ended), old out, out, reason)
  claim if (old self).can_report(ended) {
    @has_added_news(old self, (old out).signals, out.signals, reason)
  }

  claim @connections.has_numbered_on(old @connections, (old out).signals, out.signals)

  monitors = @monitors.involving(ended)
  for at, monitor in monitors {
    invariant @has_settled(old self, monitors[..at], old out, out, reason)
    invariant if (old self).can_report(ended) {
      @has_added_news(old self, (old out).signals, out.signals, reason)
    }

    invariant @connections.has_numbered_on(old @connections, (old out).signals, out.signals)

    @monitors.remove(monitor)
    if @is_running(monitor.watcher) {
      out.notices.push(down_notice(monitor, reason))
    } else if monitor.watcher == ended {
      @connections.send(ended, monitor.target, :demonitor(monitor.number), edit out.signals)
    } else {
      @connections.send(ended, monitor.watcher, :down(monitor.number, reason), edit out.signals)
    }
  }
}

fn Node.release_names(edit self, ended: TaskId, edit released: List<Released>) {
  claim @has_released(old self, ended, (old @names).names_of(ended), old released, released)

  names = @names.names_of(ended)
  for at, name in names {
    invariant @has_released(old self, ended, names[..at], old released, released)

    _ = @names.remove(name)
    released.push(Released { name, task: ended })
  }
}
