// Tries every way in which two tasks on different nodes can link, unlink and crash in a few calls,
// with their signals arriving at every possible moment.

import ../links { Node, Signal, TaskId }
import ./helpers { boom, connected_nodes }

type Event = link | unlink | crash | receive

// Both tasks trap exits, so that they live to say what they heard.
data Side {
  node: Node<Text>,
  task: TaskId,
  inbox: Deque<Signal<Text>> = Deque(),
  history: List<Event> = [],
  // Whether nobody has linked since this side's last unlink.
  is_shielded: Bool = true,
  // Whether it has yet to hear of a link that no unlink has crossed or followed.
  is_owed: Bool = false,
}

data World { sides: List<Side>, calls_left: Int }

fn World.new(calls: Int) -> World {
  var (left, right) = connected_nodes()
  a = left.spawn(traps_exits: true)
  b = right.spawn(traps_exits: true)
  World { sides: [Side { node: left, task: a }, Side { node: right, task: b }], calls_left: calls }
}

fn World.is_linked(self, at: Int) -> Bool {
  @sides[at].node.is_linked(@sides[at].task, @sides[1 - at].task)
}

fn World.is_quiet(self) -> Bool { @sides.all(side => side.inbox.is_empty()) }

fn World.allows(self, at: Int, event: Event) -> Bool {
  side = @sides[at]
  if event is :receive { return not side.inbox.is_empty() }
  @calls_left > 0 and side.node.is_running(side.task)
}

fn World.happen(edit self, at: Int, event: Event) {
  other = @sides[1 - at].task
  edit side = @sides[at]
  side.history.push(event)
  effects = match event {
    :link => side.node.link(side.task, other)
    :unlink => side.node.unlink(side.task, other)
    :crash => side.node.exit(side.task, boom)
    :receive => side.node.receive(side.inbox.pop_front() else panic("`allows` saw a signal"))
  }

  if event is :unlink { side.is_shielded = true }
  if side.is_shielded { expect effects.notices.is_empty() }

  if event is :link {
    is_crossed = side.inbox.any(signal => signal.body is :unlink(_))
    for edit each in @sides {
      each.is_shielded = false
      if not is_crossed { each.is_owed = true }
    }
  }

  if event is :unlink {
    for edit each in @sides { each.is_owed = false }
  }

  if not effects.notices.is_empty() { @sides[at].is_owed = false }

  if event is not :receive { @calls_left -= 1 }
  for signal in effects.signals { @sides[1 - at].inbox.push_back(signal) }
}

// With nothing in flight, both ends agree, and it's up to the next call whether they're linked.
fn World.check_quiet(self) {
  expect @is_linked(0) == @is_linked(1)
  if @sides.any(side => side.is_shielded or side.history.has(:crash)) { expect not @is_linked(0) }
  if @sides.any(side => side.is_owed and not side.history.has(:crash)) { expect @is_linked(0) }
  if @sides.any(side => side.history.has(:crash)) { return }

  last_calls = @sides.filter_map(side => side.history.last_where(event => event is not :receive))
  if not last_calls.is_empty() and last_calls.all(event => event is :link) { expect @is_linked(0) }
}

test "in every interleaving both ends agree on a link, and only a linked task hears of a crash" {
  set_time_limit(120s)

  // What a side knows depends only on the two histories, so other orders of them can be skipped.
  var seen = Set<List<(List<Event>, Bool, Bool)>>(), stack: List<World> = [World.new(calls: 6)]
  while stack.pop() is some(world) {
    if world.is_quiet() { world.check_quiet() }
    for at in 0..2 {
      for event in Event.all {
        if not world.allows(at, event) { continue }
        var next = copy world
        next.happen(at, event)
        key = next.sides.map(side => (side.history, side.is_shielded, side.is_owed))
        if seen.add(key) { stack.push(next) }
      }
    }
  }

  expect seen.size > 100_000  // The search did get somewhere.
}
