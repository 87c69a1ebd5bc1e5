// What one node sends to another.

import bytes { Bytes }
import json { Json }
import ./effects { Reason }
import ./ids { TaskId }

// The runtime carries a signal to the node `to.node`, and needn't look inside it.
pub data Signal<R: Copy + Owned> {
  from: TaskId,
  to: TaskId,
  // The number of the connection that it was sent on.
  connection: Int,
  // Its place among the signals sent in this direction on that connection, counting from 1.
  sequence: Int,
  body: Body<R>,
}

Signal<R: Bytes<For> + Copy + Owned> is Bytes
Signal<R: Json + Copy + Owned> is Json

pub type Body<R: Copy + Owned> =
  | link
  // This answers a link to a task that's gone.
  | link_failed
  | exit(Reason<R>)
  // The acknowledgment repeats the unlink's number.
  | unlink(Int)
  | unlink_ack(Int)
  // A monitor is identified by its number, together with the signal's two tasks.
  | monitor(Int)
  | demonitor(Int)
  | down(Int, Reason<R>)
  | exit_request(Reason<R>)
  | kill
