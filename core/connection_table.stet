// One node's open connections. Connections and their signals are numbered, so that the rest of the
// package sees each signal once at most, in order, and never after its connection was lost.

import ./ids { NodeId, TaskId }
import ./shrinking_map { ShrinkingMap }
import ./signal { Body, Signal }

// A local task's latest unlink from a remote one, until it's acknowledged. Whatever arrives from
// the remote task until then was sent before its node knew of the unlink.
pub data Unlink { number: Int, has_relinked: Bool = false }

type Connection {
  number: Int,
  sent: Int = 0,
  taken: Int = 0,
  // The key is the local task and then the remote one.
  unlinks: ShrinkingMap<(TaskId, TaskId), Unlink> = ShrinkingMap(),
}

pub type ConnectionTable { by_peer: ShrinkingMap<NodeId, Connection> }

pub type Arrival =
  | next
  // It's a repeat, or its connection was lost.
  | late
  // An earlier signal hasn't arrived, or its connection hasn't been reported yet.
  | early

pub fn ConnectionTable.new() -> ConnectionTable { ConnectionTable { by_peer: ShrinkingMap() } }

pub fn ConnectionTable.is_open(self, peer: NodeId) -> Bool { @by_peer.has(peer) }

pub fn ConnectionTable.open(edit self, peer: NodeId, number: Int) {
  @by_peer.set(peer, Connection { number })
}

// Closes the connection to a peer, and returns whether there was one.
pub fn ConnectionTable.close(edit self, peer: NodeId) -> Bool {
  was_open = @is_open(peer)
  @by_peer.remove(peer)
  was_open
}

// Adds a signal to `out` if `to` is on a connected peer. Otherwise there's nobody to tell.
pub fn ConnectionTable.send<R: Copy + Owned>(
  edit self,
  from: TaskId,
  to: TaskId,
  take body: Body<R>,
  edit out: List<Signal<R>>,
) {
  claim @is_like(old self) and @has_numbered_on(old self, old out, out)
  claim if @number(to.node) is some(connection) {
    sent = Signal { from, to, connection, sequence: @signals_sent(to.node), body: old body }
    identical(out, old out + [sent])
  } else {
    identical(out, old out)
  }

  edit open = @by_peer.get(to.node) else return
  open.sent += 1
  out.push(Signal { from, to, connection: open.number, sequence: open.sent, body })
}

// `last` is the number of the latest connection to the signal's sender, whether it's open or lost.
pub fn ConnectionTable.arrival<R: Copy + Owned>(self, signal: Signal<R>, last: Int) -> Arrival {
  if signal.connection > last { return :early }
  if signal.connection < last { return :late }
  open = @by_peer.get(signal.from.node) else return :late
  if signal.sequence <= open.taken { return :late }
  if signal.sequence - 1 == open.taken { :next } else { :early }
}

// Records that the next signal from a peer has been taken.
pub fn ConnectionTable.count_taken(edit self, peer: NodeId) {
  claim @has_same_connections(old self) and @has_same_unlinks(old self)
  claim every p: NodeId {
    @signals_sent(p) == (old self).signals_sent(p)
      and @signals_taken(p) == (old self).signals_taken(p) + if p == peer { 1 } else { 0 }
  }

  edit open = @by_peer.get(peer) else panic("only an open connection has a next signal")
  open.taken += 1
}

pub fn ConnectionTable.pending_unlink(self, local: TaskId, remote: TaskId) -> Unlink? {
  open = try @by_peer.get(remote.node)
  open.unlinks.get((local, remote))
}

// Sends an unlink, if `other` is on a connected peer, and starts to wait for its acknowledgment.
pub fn ConnectionTable.start_unlink<R: Copy + Owned>(
  edit self,
  local: TaskId,
  other: TaskId,
  edit out: List<Signal<R>>,
) {
  edit open = @by_peer.get(other.node) else return
  number = open.sent + 1
  open.unlinks.set((local, other), Unlink { number })
  @send(local, other, :unlink(number), edit out)
}

// Records that a task has linked again, in case its unlink is still pending.
pub fn ConnectionTable.note_link(edit self, local: TaskId, other: TaskId) {
  edit open = @by_peer.get(other.node) else return
  if edit open.unlinks.get((local, other)) is some(unlink) { unlink.has_relinked = true }
}

// Handles an acknowledgment. It does nothing if the task has unlinked again since.
pub fn ConnectionTable.finish_unlink(edit self, local: TaskId, remote: TaskId, number: Int) {
  edit open = @by_peer.get(remote.node) else return
  if open.unlinks.get((local, remote))?.number == number { open.unlinks.remove((local, remote)) }
}

// Returns the number of the open connection to a peer.
pub spec fn ConnectionTable.number(self, peer: NodeId) -> Int? { @by_peer.get(peer)?.number }

// Returns how many signals have been taken from the open connection to a peer.
pub spec fn ConnectionTable.signals_taken(self, peer: NodeId) -> Int {
  @by_peer.get(peer)?.taken else 0
}

// Returns how many signals have been sent on it.
pub spec fn ConnectionTable.signals_sent(self, peer: NodeId) -> Int {
  @by_peer.get(peer)?.sent else 0
}

// The same, or 0 if that isn't the connection with this number.
spec fn ConnectionTable.sent_on(self, peer: NodeId, number: Int) -> Int {
  if @number(peer) == number { @signals_sent(peer) } else { 0 }
}

// Whether these are the signals sent since `before`. Each is on its peer's open connection, and
// their numbers go on from that connection's earlier ones, with no gap and no repeat.
pub spec fn ConnectionTable.has_numbered<R: Copy + Owned>(
  self,
  before: ConnectionTable,
  signals: [Signal<R>],
) -> Bool {
  opaque
  (every peer: NodeId {
    if @number(peer) is some(connection) {
      @signals_sent(peer) == before.sent_on(peer, connection) + count_for(signals, peer)
    }
  })
    and every at, signal in signals {
      peer = signal.to.node
      @number(peer) == signal.connection
        and signal.sequence
          == before.sent_on(peer, signal.connection) + count_for(signals[..at], peer) + 1
    }
}

pub spec fn count_for<R: Copy + Owned>(signals: [Signal<R>], peer: NodeId) -> Int {
  signals.count(signal => signal.to.node == peer)
}

// Whether adding to a list of signals has kept them properly numbered.
pub spec fn ConnectionTable.has_numbered_on<R: Copy + Owned>(
  self,
  before: ConnectionTable,
  was: [Signal<R>],
  signals: [Signal<R>],
) -> Bool {
  every start: ConnectionTable {
    if before.has_numbered(start, was) { @has_numbered(start, signals) }
  }
}

pub spec fn ConnectionTable.has_same_connections(self, other: ConnectionTable) -> Bool {
  every peer: NodeId {
    @is_open(peer) == other.is_open(peer) and @number(peer) == other.number(peer)
  }
}

pub spec fn ConnectionTable.has_taken_same(self, other: ConnectionTable) -> Bool {
  every peer: NodeId { @signals_taken(peer) == other.signals_taken(peer) }
}

pub spec fn ConnectionTable.has_same_unlinks(self, other: ConnectionTable) -> Bool {
  every a: TaskId, b: TaskId { @pending_unlink(a, b) == other.pending_unlink(a, b) }
}

// Whether two values differ only in how many signals they've sent.
pub spec fn ConnectionTable.is_like(self, other: ConnectionTable) -> Bool {
  @has_same_connections(other) and @has_taken_same(other) and @has_same_unlinks(other)
}
