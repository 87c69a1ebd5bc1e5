import ../links { NodeId, Refusal, TaskId }

const stranger = TaskId { node: NodeId(1), number: 9 }
const owner = TaskId { node: NodeId(1), number: 1 }

fn wording(refusal: Refusal) -> Text { "{refusal}" }

test wording {
  :not_running(stranger)      => "task <1.9> isn't running on this node"
  :not_spawned_here(stranger) => "task <1.9> wasn't spawned on this node"
  :name_taken(owner)          => "task <1.1> already has that name"
  :own_node                   => "a node can't connect to itself"
  :old_connection(5)          => "a new connection to that node needs a number above 5"
  :wrong_node(NodeId(2))      => "the signal is for node 2"
  :too_early                  => "the signal overtook an earlier one, or the report of its connection"
  :still_connected(NodeId(2)) => "node 2 is still connected"
  :number_too_high(NodeId(2)) => "node 2 has too high a connection number to be forgotten"
}
