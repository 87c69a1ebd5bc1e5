// What a node does with each signal from another.

part of links

// Reports a signal from another node. A repeat does nothing, nor does one from a lost connection.
pub fn Node.receive(edit self, signal: Signal<R>) -> Effects<R> fails Refusal {
  spec is_next = (old self).is_next(signal)
  spec is_late = (old self).has_passed(signal.from.node, signal.connection, signal.sequence)
  spec is_handled = (old self).is_valid() and is_next

  claim succeeds == (signal.to.node == @id and (is_next or is_late))
  claim every peer: NodeId {
    taken = if succeeds and is_next and peer == signal.from.node { 1 } else { 0 }
    @signals_taken(peer) == (old self).signals_taken(peer) + taken
  }

  claim if succeeds { @connections.has_numbered(old @connections, result.signals) }
  claim if succeeds and is_late { identical(self, old self) and result.is_empty() }
  claim if succeeds and is_handled { @stopped_once(old self, result.stops, none) }
  claim if succeeds and is_handled { @fired_once(old self, result.notices) }
  claim if succeeds and is_handled {
    @updated_monitors(old self, signal.to, signal.from, signal.body)
  }

  claim if succeeds and is_handled { @released_names(old self, result.released) }
  claim if succeeds and is_handled { @kept_other_links(old self, signal.to, signal.from) }
  claim if succeeds and is_handled {
    @is_linked(signal.to, signal.from)
      == (old self).links_after(signal.to, signal.from, signal.body)
  }

  claim if succeeds and is_next {
    @answered(old self, signal.to, signal.from, signal.body, result)
  }

  claim if succeeds and is_next {
    @kept_unanswered_unlinks(old self, signal.to, signal.from, signal.body)
  }

  claim if succeeds and is_handled and signal.body is :exit(reason) {
    if (old self).has_firm_link(signal.to, signal.from) {
      @took_exit(old self, signal.to, signal.from, reason, result)
    }
  }

  claim if succeeds {
    @ignored_old_link(old self, signal.to, signal.from, signal.body, result)
  }

  claim if succeeds and is_handled and is_aimed(signal.body) {
    @carried_out(old self, signal.to, signal.from, signal.body, result)
  }

  claim if succeeds and is_handled and not is_aimed(signal.body) { are_by_links(result.stops) }
  claim if succeeds and not is_fatal(signal.body) { @stopped_nobody(old self, result.stops) }

  if signal.to.node != @id { fail :wrong_node(signal.to.node) }

  match @connections.arrival(signal, @last_connection(signal.from.node)) {
    :early => fail :too_early
    :late => Effects {}
    :next => {
      @connections.count_taken(signal.from.node)

      // These steps only shorten the search.
      prove is_next and @is_valid() == (old self).is_valid()
      prove @has_firm_link(signal.to, signal.from)
        == (old self).has_firm_link(signal.to, signal.from)
      prove identical(
        @stop_for(signal.to, signal.from, signal.body),
        (old self).stop_for(signal.to, signal.from, signal.body),
      )

      @handle(signal.to, signal.from, signal.body)
    }
  }
}

fn Node.handle(edit self, local: TaskId, remote: TaskId, body: Body<R>) -> Effects<R> {
  proved require local.node == @id and @is_connected(remote.node)
  claim if (old self).is_valid() { @is_valid() }
  claim if (old self).is_valid() { @stopped_once(old self, result.stops, none) }
  claim if (old self).is_valid() { @fired_once(old self, result.notices) }
  claim if (old self).is_valid() { @updated_monitors(old self, local, remote, body) }
  claim if (old self).is_valid() { @released_names(old self, result.released) }
  claim if (old self).is_valid() { @kept_other_links(old self, local, remote) }
  claim if (old self).is_valid() {
    @is_linked(local, remote) == (old self).links_after(local, remote, body)
  }

  claim @answered(old self, local, remote, body, result)
  claim @kept_unanswered_unlinks(old self, local, remote, body)
  claim if (old self).is_valid() and body is :exit(reason) {
    if (old self).has_firm_link(local, remote) {
      @took_exit(old self, local, remote, reason, result)
    }
  }

  claim @ignored_old_link(old self, local, remote, body, result)
  claim if (old self).is_valid() and is_aimed(body) {
    @carried_out(old self, local, remote, body, result)
  }

  claim if (old self).is_valid() and not is_aimed(body) { are_by_links(result.stops) }
  claim if not is_fatal(body) { @stopped_nobody(old self, result.stops) }
  claim @connections.has_same_connections(old @connections)
    and @connections.has_taken_same(old @connections)
  claim @only_lost_tasks(old self) and @connections.has_numbered(old @connections, result.signals)

  var out = Effects<R> {}
  match body {
    :link => @handle_link(local, remote, edit out.signals)
    :link_failed => if @is_settled_link(local, remote) {
      @links.remove(local, remote)
      out.notices.push(Notice { to: local, about: remote, kind: :link_failed, reason: :no_task })
    }
    :exit(reason) => if @is_settled_link(local, remote) {
      out = @handle_exit(local, remote, reason)
    }
    :unlink(number) => {
      @links.remove(local, remote)
      @connections.send(local, remote, :unlink_ack(number), edit out.signals)
    }
    :unlink_ack(number) => @connections.finish_unlink(local, remote, number)
    :monitor(number) => if @is_running(local) {
      @monitors.add(Monitor { watcher: remote, target: local, number })
    } else {
      @connections.send(local, remote, :down(number, :no_task), edit out.signals)
    }
    :demonitor(number) => @monitors.remove(Monitor { watcher: remote, target: local, number })
    :down(number, reason) => {
      // The monitor may have been removed while this signal was in flight.
      monitor = Monitor { watcher: local, target: remote, number }
      if @is_pending(monitor) {
        @monitors.remove(monitor)
        out.notices.push(down_notice(monitor, reason))
      }
    }
    :exit_request(reason) => out = @handle_request(local, remote, reason)
    :kill => out = @handle_kill(local, remote)
  }

  out
}

fn Node.handle_link(edit self, local: TaskId, remote: TaskId, edit signals: List<Signal<R>>) {
  // The pending unlink will remove the other end of this link, so this end mustn't be made. But if
  // the task has linked again, that request follows the unlink, and restores the other end.
  if @connections.pending_unlink(local, remote) is some(unlink) and not unlink.has_relinked {
    return
  }

  if @is_running(local) {
    @links.add(local, remote)
  } else {
    @connections.send(local, remote, :link_failed, edit signals)
  }
}

// The remote task's other links are left alone, since each of them gets a signal of its own.
fn Node.handle_exit(edit self, local: TaskId, remote: TaskId, reason: Reason<R>) -> Effects<R> {
  proved require local.node == @id and @is_connected(remote.node) and @is_linked(local, remote)
  claim if (old self).is_valid() { @is_valid() }
  claim if (old self).is_valid() { @stopped_once(old self, result.stops, none) }
  claim if (old self).is_valid() { @fired_once(old self, result.notices) }
  claim if (old self).is_valid() { @kept_live_monitors(old self) }
  claim if (old self).is_valid() { @released_names(old self, result.released) }
  claim if (old self).is_valid() { @kept_other_links(old self, local, remote) }
  claim if (old self).is_valid() { @took_exit(old self, local, remote, reason, result) }
  claim if (old self).is_valid() { are_by_links(result.stops) }
  claim if reason is :normal { @stopped_nobody(old self, result.stops) }
  claim @connections.is_like(old @connections) and @only_lost_tasks(old self)
  claim @connections.has_numbered(old @connections, result.signals)

  @links.remove(local, remote)
  prove if (old self).is_valid() { @is_valid() and @is_running(local) }
  if @traps_exits(local) {
    return Effects { notices: [Notice { to: local, about: remote, kind: :exit, reason }] }
  }

  if reason is :normal { return Effects {} }

  @stop(Stop { task: local, cause: remote, kind: :link, reason })
}

// Whether news of a remote task's end is about a link that still exists. While an unlink is
// pending, it's about the removed link, and any newer one will get its own `link_failed`.
fn Node.is_settled_link(self, local: TaskId, remote: TaskId) -> Bool {
  @is_linked(local, remote) and @connections.pending_unlink(local, remote) is none
}
