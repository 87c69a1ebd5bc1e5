// One node's connections to others. Connections and their signals are numbered, so that the rest of
// the package sees each signal once at most, in order, and never after its connection was lost.

import ./ids { NodeId, TaskId }
import ./shrinking_map { ShrinkingMap }
import ./signal { Body, Signal }

// This is a clock's nanoseconds in the year 2116, and leaves as many numbers again above it.
const first_forget_limit = 1 << 62

// The limit has to rise, or the next peer after one that was forgotten at the limit would be over
// it. At this rate, a million connections a second would take 146 years to use up the numbers.
const forget_limit_step = 1_000

// A local task's latest unlink from a remote one, until it's acknowledged. Whatever arrives from
// the remote task until then was sent before its node knew of the unlink.
pub data Unlink { number: Int, has_relinked: Bool = false }

type Connection {
  sent: Int = 0,
  received: Int = 0,
  // The key is the local task and then the remote one.
  unlinks: ShrinkingMap<(TaskId, TaskId), Unlink> = ShrinkingMap(),
}

pub type Peers {
  // This outlives the connection, so that a lost connection's number can't be used again.
  last_numbers: ShrinkingMap<NodeId, Int> = ShrinkingMap(),
  // The highest number of any forgotten peer. It stands in for every peer that isn't remembered,
  // since any of them may have been forgotten, and still have signals in flight.
  last_forgotten: Int = 0,
  // The highest number that a peer may have when it's forgotten, which leaves numbers for new ones.
  pub readonly forget_limit: Int = first_forget_limit,
  connections: ShrinkingMap<NodeId, Connection> = ShrinkingMap(),
}
  // So forgetting one peer can't change the number of another's open connection.
  claim every peer: NodeId {
    if @connections.has(peer) { @last_numbers.has(peer) }
  }
  claim @last_forgotten <= @forget_limit

pub type Arrival =
  | next
  // It's a repeat, or its connection was lost.
  | late
  // An earlier signal hasn't arrived, or its connection hasn't been reported yet.
  | early

pub fn Peers.new() -> Peers { Peers {} }

pub fn Peers.is_connected(self, peer: NodeId) -> Bool { @connections.has(peer) }

pub fn Peers.remembers(self, peer: NodeId) -> Bool { @last_numbers.has(peer) }

pub fn Peers.count(self) -> Int { @last_numbers.size() }

// Returns the highest number that a connection to this peer may have had.
pub fn Peers.last_connection(self, peer: NodeId) -> Int {
  @last_numbers.get(peer) else @last_forgotten
}

// Gives a peer a last number of its own, which forgetting others can't raise.
pub fn Peers.remember(edit self, peer: NodeId) { @last_numbers.set(peer, @last_connection(peer)) }

fn Peers.note_number(edit self, peer: NodeId, connection: Int) {
  last = @last_connection(peer)
  if connection > last { @forget_limit += forget_limit_step }
  @last_numbers.set(peer, max(last, connection))
}

pub fn Peers.open(edit self, peer: NodeId, connection: Int) {
  require connection > @last_connection(peer)

  @note_number(peer, connection)
  @connections.set(peer, Connection {})
}

// Gives up a connection and all earlier ones, and returns whether one of those was open.
pub fn Peers.close(edit self, peer: NodeId, connection: Int) -> Bool {
  if connection < @last_connection(peer) and @remembers(peer) { return false }
  @note_number(peer, connection)
  was_open = @is_connected(peer)
  @connections.remove(peer)
  was_open
}

pub fn Peers.is_too_high(self, peer: NodeId) -> Bool { @last_connection(peer) > @forget_limit }

pub fn Peers.forget(edit self, peer: NodeId) {
  require @remembers(peer) and not @is_connected(peer) and not @is_too_high(peer)

  @last_forgotten = max(@last_forgotten, @last_connection(peer))
  @last_numbers.remove(peer)
}

// Adds a signal to `out` if `to` is on a connected peer. Otherwise there's nobody to tell.
pub fn Peers.send<R: Copy + Owned>(
  edit self,
  from: TaskId,
  to: TaskId,
  take body: Body<R>,
  edit out: List<Signal<R>>,
) {
  claim @is_like(old self) and @has_numbered_on(old self, old out, out)
  claim if @is_connected(to.node) {
    sent = Signal {
      from,
      to,
      connection: @last_connection(to.node),
      sequence: @sent_on(to.node, @last_connection(to.node)),
      body: old body,
    }

    identical(out, old out + [sent])
  } else {
    identical(out, old out)
  }

  connection = @last_connection(to.node)
  edit open = @connections.get(to.node) else return
  open.sent += 1
  out.push(Signal { from, to, connection, sequence: open.sent, body })
}

pub fn Peers.arrival<R: Copy + Owned>(self, signal: Signal<R>) -> Arrival {
  last = @last_connection(signal.from.node)
  if signal.connection > last { return :early }
  if signal.connection < last { return :late }
  open = @connections.get(signal.from.node) else return :late
  if signal.sequence <= open.received { return :late }
  if signal.sequence - 1 == open.received { :next } else { :early }
}

// Records that the next signal from a peer has been handled.
pub fn Peers.count_received(edit self, peer: NodeId) {
  edit open = @connections.get(peer) else panic("only an open connection has a next signal")
  open.received += 1
}

pub fn Peers.pending_unlink(self, local: TaskId, remote: TaskId) -> Unlink? {
  open = try @connections.get(remote.node)
  open.unlinks.get((local, remote))
}

// Sends an unlink, if `other` is on a connected peer, and starts to wait for its acknowledgment.
pub fn Peers.start_unlink<R: Copy + Owned>(
  edit self,
  local: TaskId,
  other: TaskId,
  edit out: List<Signal<R>>,
) {
  edit open = @connections.get(other.node) else return
  number = open.sent + 1
  open.unlinks.set((local, other), Unlink { number })
  @send(local, other, :unlink(number), edit out)
}

// Records that a task has linked again, in case its unlink is still pending.
pub fn Peers.note_link(edit self, local: TaskId, other: TaskId) {
  edit open = @connections.get(other.node) else return
  if edit open.unlinks.get((local, other)) is some(unlink) { unlink.has_relinked = true }
}

// Handles an acknowledgment. It does nothing if the task has unlinked again since.
pub fn Peers.finish_unlink(edit self, local: TaskId, remote: TaskId, number: Int) {
  edit open = @connections.get(remote.node) else return
  if open.unlinks.get((local, remote))?.number == number { open.unlinks.remove((local, remote)) }
}

// Returns how many signals have been taken from the open connection to a peer.
pub spec fn Peers.received_from(self, peer: NodeId) -> Int {
  @connections.get(peer)?.received else 0
}

// Returns how many signals have been sent on a connection, or 0 if it isn't open.
pub spec fn Peers.sent_on(self, peer: NodeId, connection: Int) -> Int {
  if connection == @last_connection(peer) { @connections.get(peer)?.sent else 0 } else { 0 }
}

// Whether these are the signals sent since `before`. Each is on its peer's open connection, and
// their numbers go on from that connection's earlier ones, with no gap and no repeat.
pub spec fn Peers.has_numbered<R: Copy + Owned>(self, before: Peers, signals: [Signal<R>]) -> Bool {
  opaque
  (every peer: NodeId {
    connection = @last_connection(peer)
    if @is_connected(peer) {
      @sent_on(peer, connection) == before.sent_on(peer, connection) + count_for(signals, peer)
    }
  })
    and every at, signal in signals {
      peer = signal.to.node
      @is_connected(peer)
        and signal.connection == @last_connection(peer)
        and signal.sequence
          == before.sent_on(peer, signal.connection) + count_for(signals[..at], peer) + 1
    }
}

pub spec fn count_for<R: Copy + Owned>(signals: [Signal<R>], peer: NodeId) -> Int {
  signals.count(signal => signal.to.node == peer)
}

// Whether adding to a list of signals has kept them properly numbered.
pub spec fn Peers.has_numbered_on<R: Copy + Owned>(
  self,
  before: Peers,
  was: [Signal<R>],
  signals: [Signal<R>],
) -> Bool {
  every start: Peers {
    if before.has_numbered(start, was) { @has_numbered(start, signals) }
  }
}

pub spec fn Peers.has_same_connections(self, other: Peers) -> Bool {
  @count() == other.count() and @forget_limit == other.forget_limit and every peer: NodeId {
    @is_connected(peer) == other.is_connected(peer)
      and @remembers(peer) == other.remembers(peer)
      and @last_connection(peer) == other.last_connection(peer)
  }
}

pub spec fn Peers.has_received_same(self, other: Peers) -> Bool {
  every peer: NodeId { @received_from(peer) == other.received_from(peer) }
}

pub spec fn Peers.has_same_unlinks(self, other: Peers) -> Bool {
  every a: TaskId, b: TaskId { @pending_unlink(a, b) == other.pending_unlink(a, b) }
}

// Whether two values differ only in how many signals they've sent.
pub spec fn Peers.is_like(self, other: Peers) -> Bool {
  @has_same_connections(other) and @has_received_same(other) and @has_same_unlinks(other)
}
