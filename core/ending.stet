// What follows when tasks end.

part of links

// Spreads the exits of tasks that are no longer running, or no longer connected, and then tells the
// survivors. The stops are all decided first, so that no notice goes to a task that's being
// stopped.
fn Node.end(edit self, take ended: List<TaskId>, reason: Reason<R>) -> Effects<R> {
  claim @id == old @id
    and @tasks_spawned == old @tasks_spawned
    and @monitors_made == old @monitors_made
  claim @peers.is_like(old @peers)
  claim every t: TaskId {
    if @is_running(t) {
      (old self).is_running(t) and @traps_exits(t) == (old self).traps_exits(t)
    }
  }

  claim every m: Monitor {
    if @is_pending(m) { (old self).is_pending(m) }
  }

  claim if (old self).is_tidy_except(old ended) { @is_tidy_except([]) }
  claim @fired_once(old self, result.notices)
  claim if (old self).has_valid_ids() and (old self).has_just_lost(old ended) {
    @kept_live_monitors(old self)
  }

  var out = Effects<R> {}
  if reason is not :normal { out.stops = @spread(edit ended, reason) }
  spec before = self
  for at, task in ended {
    invariant identical(self, Node {
      ..before,
      links: @links,
      monitors: @monitors,
      names: @names,
      peers: @peers,
    })

    invariant @peers.is_like(before.peers)
    invariant @fired_once(before, out.notices)
    invariant every a: TaskId, b: TaskId {
      @is_linked(a, b)
        == (before.is_linked(a, b) and not ended[..at].has(a) and not ended[..at].has(b))
    }

    invariant every m: Monitor {
      @is_pending(m)
        == (before.is_pending(m)
          and not ended[..at].has(m.watcher)
          and not ended[..at].has(m.target))
    }

    invariant every name: Text {
      @find(name)
        == if before.find(name) is some(t) and ended[..at].has(t) {
          none
        } else {
          before.find(name)
        }
    }

    @break_links(task, reason, edit out)
    @settle_monitors(task, reason, edit out)
    @release_names(task, edit out.released)
  }

  out
}

// Stops each task that's linked to an ended one and doesn't trap exits, and adds it to `ended`.
fn Node.spread(edit self, edit ended: List<TaskId>, reason: Reason<R>) -> List<Stop<R>> {
  claim identical(self, Node { ..old self, running: @running })
  claim every t: TaskId {
    if @is_running(t) {
      (old self).is_running(t) and @traps_exits(t) == (old self).traps_exits(t)
    }
  }

  claim every t: TaskId {
    ended.has(t) == ((old ended).has(t) or ((old self).is_running(t) and not @is_running(t)))
  }

  var stops = List<Stop<R>>(), next = 0
  while next < ended.size {
    cause = ended[next]
    next += 1
    for task in @links.partners_of(cause) {
      if @is_running(task) and not @traps_exits(task) {
        @running.swap_remove(task)
        ended.push(task)
        stops.push(Stop { task, cause, reason })
      }
    }
  }

  stops
}

fn Node.break_links(edit self, ended: TaskId, reason: Reason<R>, edit out: Effects<R>) {
  claim identical(self, Node { ..old self, links: @links, peers: @peers })
  claim @peers.is_like(old @peers)
  claim every a: TaskId, b: TaskId {
    @is_linked(a, b) == ((old self).is_linked(a, b) and a != ended and b != ended)
  }

  claim every m: Monitor { firings(out.notices, m) == firings(old out.notices, m) }

  partners = @links.partners_of(ended)
  for at, partner in partners {
    invariant every m: Monitor { firings(out.notices, m) == firings(old out.notices, m) }
    invariant @peers.is_like(old @peers)
    invariant every a: TaskId, b: TaskId {
      @is_linked(a, b)
        == ((old self).is_linked(a, b)
          and not (a == ended and partners[..at].has(b))
          and not (b == ended and partners[..at].has(a)))
    }

    @links.remove(ended, partner)
    if @traps_exits(partner) {
      out.notices.push(Notice { to: partner, about: ended, kind: :exit, reason })
    } else {
      @peers.send(ended, partner, :exit(reason), edit out.signals)
    }
  }
}

// Fires the monitors that watch an ended task, and removes the ones that it made.
fn Node.settle_monitors(edit self, ended: TaskId, reason: Reason<R>, edit out: Effects<R>) {
  claim identical(self, Node { ..old self, monitors: @monitors, peers: @peers })
  claim @peers.is_like(old @peers)
  claim every m: Monitor {
    @is_pending(m) == ((old self).is_pending(m) and not m.involves(ended))
  }

  claim every m: Monitor {
    firings(out.notices, m)
      == firings(old out.notices, m)
        + if (old self).is_pending(m) and m.involves(ended) and @is_running(m.watcher) {
          1
        } else {
          0
        }
  }

  monitors = @monitors.involving(ended)
  for at, monitor in monitors {
    invariant every m: Monitor {
      firings(out.notices, m)
        == firings(old out.notices, m)
          + if monitors[..at].has(m) and @is_running(m.watcher) { 1 } else { 0 }
    }

    invariant @peers.is_like(old @peers)
    invariant every m: Monitor {
      @is_pending(m) == ((old self).is_pending(m) and not monitors[..at].has(m))
    }

    @monitors.remove(monitor)
    if @is_running(monitor.watcher) {
      out.notices.push(down_notice(monitor, reason))
    } else if monitor.watcher == ended {
      @peers.send(ended, monitor.target, :demonitor(monitor.number), edit out.signals)
    } else {
      @peers.send(ended, monitor.watcher, :down(monitor.number, reason), edit out.signals)
    }
  }
}

fn Node.release_names(edit self, ended: TaskId, edit released: List<Released>) {
  claim identical(self, Node { ..old self, names: @names })
  claim every name: Text {
    @find(name) == if (old self).find(name) == ended { none } else { (old self).find(name) }
  }

  names = @names.names_of(ended)
  for at, name in names {
    invariant every n: Text {
      @find(n) == if names[..at].has(n) { none } else { (old self).find(n) }
    }

    _ = @names.remove(name)
    released.push(Released { name, task: ended })
  }
}
