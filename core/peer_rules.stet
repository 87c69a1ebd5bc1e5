// The terms in which the claims describe remembered peers and lost connections.

part of links

pub spec fn Node.remembers(self, peer: NodeId) -> Bool { @peers.remembers(peer) }

// Whether a peer is now remembered, and has been counted if it wasn't before.
pub spec fn Node.has_counted(self, before: Node<R>, peer: NodeId) -> Bool {
  @remembers(peer)
    and @peer_count() == before.peer_count() + if before.remembers(peer) { 0 } else { 1 }
}

// Returns the highest `last_connection` that a peer may have when it's forgotten.
pub spec fn Node.forget_limit(self) -> Int { @peers.forget_limit }

// Whether a connection was reported lost, or a later one has replaced it.
pub spec fn Node.has_lost(self, peer: NodeId, connection: Int) -> Bool {
  connection < @last_connection(peer)
    or (connection == @last_connection(peer) and not @is_connected(peer))
}

pub spec fn Node.has_kept_other_connections(self, before: Node<R>, peer: NodeId) -> Bool {
  (every a: TaskId, b: TaskId {
    if b.node != peer {
      @connections.pending_unlink(a, b) == before.connections.pending_unlink(a, b)
    }
  })
    and every p: NodeId {
      if p != peer {
        @is_connected(p) == before.is_connected(p)
          and @remembers(p) == before.remembers(p)
          and @last_connection(p) == before.last_connection(p)
          and @signals_taken(p) == before.signals_taken(p)
      }
    }
}
