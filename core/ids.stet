// The ids of nodes and tasks. They're plain data, so that they can travel in a runtime's messages.

// A node has to take a new id each time that it starts, or its new tasks would be mistaken for the
// ones that it had before.
pub type NodeId = distinct Int

// A node never gives two tasks the same number.
pub data TaskId { node: NodeId, number: Int }

pub TaskId is Shown {
  fn text(self) -> Text { "<{Int(@node)}.{@number}>" }
}
