// A connection's life, from its handshake until its peer is forgotten.

part of links

pub fn Node.is_connected(self, peer: NodeId) -> Bool { @connections.is_open(peer) }

// Returns the number that a new connection to this peer has to be above. That's its latest one's,
// or for a peer that isn't remembered, the highest that any forgotten peer had, or else 0.
pub fn Node.last_connection(self, peer: NodeId) -> Int { @peers.last_connection(peer) }

// Returns how many peers this node remembers, which are those that it has begun a handshake with,
// or whose connections have been reported made or lost, and that it hasn't forgotten since.
pub fn Node.peer_count(self) -> Int { @peers.count() }

// Reports that a handshake has begun, and returns the `last_connection` to tell the peer. The peer
// is then remembered until it's forgotten, so forgetting others can't raise that number. Any open
// connection to it is left alone.
pub fn Node.begin_handshake(edit self, peer: NodeId) -> ignorable Int fails Refusal {
  claim fails == (peer == @id)
  claim if succeeds {
    result == @last_connection(peer) and @has_counted(old self, peer)
  }

  claim identical(self, Node { ..old self, peers: @peers })
  claim @has_kept_other_connections(old self, peer)
  claim every p: NodeId {
    @is_connected(p) == (old self).is_connected(p)
      and @last_connection(p) == (old self).last_connection(p)
      and @signals_sent(p) == (old self).signals_sent(p)
  }

  if peer == @id { fail :own_node }
  @peers.remember(peer)
  @last_connection(peer)
}

// Reports a new connection. Both nodes have to give it the same number, which has to be above the
// `last_connection` of each. If an earlier connection to the peer is still open, that one is lost.
pub fn Node.connect(edit self, peer: NodeId, connection: Int) -> Effects<R> fails Refusal {
  claim fails == (peer == @id or connection <= (old self).last_connection(peer))
  claim if succeeds { @forget_limit() == (old self).forget_limit() + 1_000 }
  claim if succeeds { @is_connected(peer) and @last_connection(peer) == connection }
  claim if succeeds { @signals_taken(peer) == 0 and @has_counted(old self, peer) }

  claim every a: TaskId, b: TaskId {
    if succeeds and b.node == peer { @awaited_ack(a, b) is none }
  }

  claim @has_kept_other_connections(old self, peer)
  claim if succeeds {
    @stopped_once(old self, result.stops, none) and are_by_links(result.stops)
  }

  claim if succeeds { @fired_once(old self, result.notices) }
  claim if succeeds { @connections.has_numbered(old @connections, result.signals) }
  claim if succeeds {
    @is_addressed(result, :no_connection) and leads_back_to_peer(result.stops, peer)
  }

  claim if succeeds and (old self).is_valid() { @left_no_orphans(old self) }
  claim if succeeds and (old self).is_valid() { @told_of_exits_once(old self, result.notices) }
  claim if succeeds and (old self).is_valid() { @released_names(old self, result.released) }
  claim if succeeds and (old self).is_valid() {
    @told_peers(old self, result.signals, :no_connection, none)
  }

  claim if succeeds and (old self).is_valid() {
    every a: TaskId, b: TaskId {
      crosses = a.node == peer or b.node == peer
      is_live = @is_reachable(a) and @is_reachable(b)
      @is_linked(a, b) == ((old self).is_linked(a, b) and is_live and not crosses)
    }
  }

  claim if succeeds and (old self).is_valid() {
    every m: Monitor {
      crosses = m.watcher.node == peer or m.target.node == peer
      is_live = @is_reachable(m.watcher) and @is_reachable(m.target)
      @is_pending(m) == ((old self).is_pending(m) and is_live and not crosses)
    }
  }

  if peer == @id { fail :own_node }
  last = @last_connection(peer)
  if connection <= last { fail :old_connection(last) }

  out = @disconnect(peer, last)
  @peers.raise_number_and_limit(peer, connection)
  @connections.open(peer, connection)
  out
}

// Reports that a connection was lost, and with it any earlier one. To this node's tasks, it's as if
// each of the peer's tasks had ended with `no_connection`. A later connection is left alone.
pub fn Node.disconnect(edit self, peer: NodeId, connection: Int) -> Effects<R> {
  claim @has_lost(peer, connection) and @has_kept_other_connections(old self, peer)
  claim if peer == @id {
    @peer_count() == (old self).peer_count()
  } else {
    @has_counted(old self, peer)
  }

  claim @last_connection(peer) == max(connection, (old self).last_connection(peer))
  claim @forget_limit()
    == (old self).forget_limit()
      + if connection > (old self).last_connection(peer) { 1_000 } else { 0 }
  claim if connection < (old self).last_connection(peer) {
    result.is_empty()
      and identical(self, Node { ..old self, peers: @peers })
      and if (old @peers).recorded_number(peer) is not none { identical(self, old self) }
  }

  claim are_by_links(result.stops)
  claim @stopped_once(old self, result.stops, none) and @fired_once(old self, result.notices)
  claim @connections.has_numbered(old @connections, result.signals)
  claim @is_addressed(result, :no_connection) and leads_back_to_peer(result.stops, peer)
  claim if (old self).is_valid() { @kept_live_monitors(old self) and @kept_live_links(old self) }
  claim if (old self).is_valid() { @left_no_orphans(old self) }
  claim if (old self).is_valid() { @told_of_exits_once(old self, result.notices) }
  claim if (old self).is_valid() { @released_names(old self, result.released) }
  claim if (old self).is_valid() { @told_peers(old self, result.signals, :no_connection, none) }

  // Any report makes the node remember the peer, even one that's too old to close anything.
  last = @last_connection(peer)
  if connection > last {
    @peers.raise_number_and_limit(peer, connection)
  } else {
    @peers.remember(peer)
  }

  if connection < last or not @connections.close(peer) { return Effects {} }

  // A task may be listed twice, but then it has nothing left to end the second time.
  ended = @links.tasks_on(peer) + @monitors.tasks_on(peer)

  // The proof passes without this step, but only after a long search.
  prove if (old self).is_valid() { @has_valid_ids() and @has_just_lost(ended) }

  @end(ended, :no_connection)
}

// Drops the record of a peer that isn't connected. The peer needn't be told, and may connect again.
// Its lost connections stay lost, so this can raise the `last_connection` of every peer that isn't
// remembered. To leave numbers for those, it's refused if this peer's is above a limit, which
// starts at 2^62 and rises by 1,000 with each new connection that's reported made or lost.
pub fn Node.forget(edit self, peer: NodeId) fails Refusal {
  spec is_too_high =
    (old self).remembers(peer) and (old self).last_connection(peer) > (old self).forget_limit()
  spec is_refused = (old self).is_connected(peer) or is_too_high
  spec is_dropped = (old self).remembers(peer) and not is_refused

  claim fails == is_refused
  claim if not is_dropped { identical(self, old self) }
  claim every p: NodeId {
    @remembers(p) == ((old self).remembers(p) and not (is_dropped and p == peer))
  }

  claim @peer_count() == (old self).peer_count() - if is_dropped { 1 } else { 0 }

  // It's then just like a peer that was never met, and no number rises further than it has to.
  claim every p: NodeId {
    was = (old self).last_connection(p)
    if is_dropped and p != @id and not (old self).remembers(p) {
      @last_connection(p) == max(was, (old self).last_connection(peer))
        and @last_connection(p) == @last_connection(peer)
    }
  }

  // Every task, link, monitor, name and open connection is as it was.
  claim identical(self, Node { ..old self, peers: @peers })
  claim every p: NodeId {
    @is_connected(p) == (old self).is_connected(p)
      and if @is_connected(p) or @remembers(p) {
        @last_connection(p) == (old self).last_connection(p)
          and @signals_sent(p) == (old self).signals_sent(p)
      }
  }

  if @is_connected(peer) { fail :still_connected(peer) }
  if not @peers.remembers(peer) { return }
  if @peers.is_too_high(peer) { fail :number_too_high(peer) }
  @peers.forget(peer)
}
