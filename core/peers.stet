// The peers that one node remembers, and the last connection number of each. That outlives the
// connection, so that a lost connection's number can't be used again.

import ./ids { NodeId }
import ./shrinking_map { ShrinkingMap }

// This is a clock's nanoseconds in the year 2116, and leaves as many numbers again above it.
const first_forget_limit = 1 << 62

// The limit has to rise, or the next peer after one that was forgotten at the limit would be over
// it. At this rate, a million connections a second would take 146 years to use up the numbers.
const forget_limit_step = 1_000

pub type Peers {
  last_numbers: ShrinkingMap<NodeId, Int> = ShrinkingMap(),
  // A loss can be reported for the node's own id too. That id then has a last number, but isn't a
  // peer, so it's never counted or forgotten.
  pub readonly own_id: NodeId,
  own_last_number: Int? = none,
  // The highest number of any forgotten peer. It stands in for every peer that isn't remembered,
  // since any of them may have been forgotten, and still have signals in flight.
  last_forgotten: Int = 0,
  // The highest number that a peer may have when it's forgotten, which leaves numbers for new ones.
  pub readonly forget_limit: Int = first_forget_limit,
}
  claim not @last_numbers.has(@own_id)
  claim @last_forgotten <= @forget_limit

pub fn Peers.new(own_id: NodeId) -> Peers { Peers { own_id } }

pub fn Peers.remembers(self, peer: NodeId) -> Bool { @last_numbers.has(peer) }

pub fn Peers.count(self) -> Int { @last_numbers.size() }

pub fn Peers.recorded_number(self, id: NodeId) -> Int? {
  if id == @own_id { @own_last_number } else { @last_numbers.get(id) }
}

fn Peers.record_number(edit self, id: NodeId, number: Int) {
  if id == @own_id { @own_last_number = number } else { @last_numbers.set(id, number) }
}

// Returns the highest number that a connection to this peer may have had.
pub fn Peers.last_connection(self, peer: NodeId) -> Int {
  @recorded_number(peer) else @last_forgotten
}

// Gives a peer a last number of its own, which forgetting others can't raise.
pub fn Peers.remember(edit self, peer: NodeId) {
  if @recorded_number(peer) is none { @record_number(peer, @last_forgotten) }
}

// Remembers a new connection, which was reported made or lost.
pub fn Peers.raise_number_and_limit(edit self, peer: NodeId, connection: Int) {
  require connection > @last_connection(peer)

  @record_number(peer, connection)
  @forget_limit += forget_limit_step
}

pub fn Peers.is_too_high(self, peer: NodeId) -> Bool { @last_connection(peer) > @forget_limit }

pub fn Peers.forget(edit self, peer: NodeId) {
  require @remembers(peer) and not @is_too_high(peer)

  @last_forgotten = max(@last_forgotten, @last_connection(peer))
  @last_numbers.remove(peer)
}
