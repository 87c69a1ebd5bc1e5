// Connections to other nodes, and the signals that come from them.

part of links

pub fn Node.is_connected(self, peer: NodeId) -> Bool { @peers.is_connected(peer) }

// Returns the highest number that a connection to this peer has had, or 0 if there's been none.
pub fn Node.last_connection(self, peer: NodeId) -> Int { @peers.last_connection(peer) }

// Reports a new connection. Both nodes have to give it the same number, which has to be above the
// `last_connection` of each. If an earlier connection to the peer is still open, that one is lost.
pub fn Node.connect(edit self, peer: NodeId, connection: Int) -> Effects<R> fails Refusal {
  if peer == @id { fail :own_node }
  last = @last_connection(peer)
  if connection <= last { fail :old_connection(last) }

  out = @disconnect(peer, last)
  @peers.open(peer, connection)
  out
}

// Reports that a connection was lost, and with it any earlier one. To this node's tasks, it's as if
// each of the peer's tasks had ended with `no_connection`. A later connection is left alone.
pub fn Node.disconnect(edit self, peer: NodeId, connection: Int) -> Effects<R> {
  var out = Effects<R> {}
  if @peers.close(peer, connection) { @end(@monitors.tasks_on(peer), :no_connection, edit out) }
  out
}

// Reports a signal from another node. A repeat does nothing, nor does one from a lost connection.
pub fn Node.receive(edit self, signal: Signal<R>) -> Effects<R> fails Refusal {
  if signal.to.node != @id { fail :wrong_node(signal.to.node) }

  var out = Effects<R> {}
  match @peers.arrival(signal) {
    :early => fail :too_early
    :late => {}
    :next => {
      @peers.count_received(signal.from.node)
      @handle(signal.to, signal.from, signal.body, edit out)
    }
  }

  out
}

fn Node.handle(edit self, local: TaskId, remote: TaskId, body: Body<R>, edit out: Effects<R>) {
  match body {
    :monitor(number) => if @is_running(local) {
      @monitors.add(Monitor { watcher: remote, target: local, number })
    } else {
      @peers.send(local, remote, :down(number, :no_task), edit out.signals)
    }
    :demonitor(number) => @monitors.remove(Monitor { watcher: remote, target: local, number })
    :down(number, reason) => {
      // The monitor may have been removed while this signal was in flight.
      monitor = Monitor { watcher: local, target: remote, number }
      if @is_pending(monitor) {
        @monitors.remove(monitor)
        out.notices.push(down_notice(monitor, reason))
      }
    }
  }
}

// Says why a task can't be linked to or monitored, if this node can tell without asking another.
fn Node.absence(self, task: TaskId) -> Reason<R>? {
  if task.node == @id {
    if @is_running(task) { none } else { :no_task }
  } else {
    if @is_connected(task.node) { none } else { :no_connection }
  }
}
