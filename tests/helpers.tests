import ../links { Effects, Monitor, Node, NodeId, Notice, Reason, TaskId }

pub const boom: Reason<Text> = :failed("boom")

pub fn new_node(id: Int = 1) -> Node<Text> { Node.new(NodeId(id)) }

pub fn stopped(effects: Effects<Text>) -> List<TaskId> { effects.stops.map(stop => stop.task) }

pub fn exit_notice(to: TaskId, about: TaskId, reason: Reason<Text>) -> Notice<Text> {
  Notice { to, about, kind: :exit, reason }
}

pub fn link_failed(to: TaskId, about: TaskId, reason: Reason<Text>) -> Notice<Text> {
  Notice { to, about, kind: :link_failed, reason }
}

pub fn down_notice(monitor: Monitor, reason: Reason<Text>) -> Notice<Text> {
  Notice { to: monitor.watcher, about: monitor.target, kind: :down(monitor), reason }
}
