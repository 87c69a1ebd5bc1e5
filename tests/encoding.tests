import bytes
import codec
import json
import ../links { Body, NodeId, Signal, TaskId }

test "a signal survives a trip through bytes or JSON" (signal: Signal<Text>) {
  expect bytes.try_decode<Signal<Text>>(bytes.encode(signal)) == signal
  expect json.try_decode<Signal<Text>>(json.encode(signal)) == signal
}

test "so does a task's id" (task: TaskId) {
  expect bytes.try_decode<TaskId>(bytes.encode(task)) == task
  expect json.try_decode<TaskId>(json.encode(task)) == task
}

// Each body, with its bytes and its JSON as the first version of this package wrote them.
const first_bodies: List<(Body<Text>, Text, Text)> = [
  (:link, "c0b20b", `"link"`),
  (:link_failed, "c00508", `"link_failed"`),
  (:exit(:normal), "c168d7c0d97a", `{"exit":"normal"}`),
  (:exit(:failed("killed")), "c168d7c1182f466b696c6c6564", `{"exit":{"failed":"killed"}}`),
  (:exit(:no_task), "c168d7c0a7cd", `{"exit":"no_task"}`),
  (:exit(:no_connection), "c168d7c0a102", `{"exit":"no_connection"}`),
  (:unlink(7), "c1b46407", `{"unlink":7}`),
  (:unlink_ack(7), "c1061c07", `{"unlink_ack":7}`),
  (:monitor(7), "c1277407", `{"monitor":7}`),
  (:demonitor(7), "c1bcfc07", `{"demonitor":7}`),
  (:down(7, :failed("boom")), "c2ac8407c1182f44626f6f6d", `{"down":[7,{"failed":"boom"}]}`),
]

// The bodies that were added with requests and kills.
const later_bodies: List<(Body<Text>, Text, Text)> = [
  (:kill, "c09680", `"kill"`),
  (:exit_request(:normal), "c16f8bc0d97a", `{"exit_request":"normal"}`),
  (:exit_request(:failed("boom")), "c16f8bc1182f44626f6f6d", `{"exit_request":{"failed":"boom"}}`),
  (:exit(:killed), "c168d7c0e5d2", `{"exit":"killed"}`),
  (:down(7, :killed), "c2ac8407c0e5d2", `{"down":[7,"killed"]}`),
]

test "a signal is written and read just as earlier versions wrote it" {
  from = TaskId { node: NodeId(1), number: 2 }
  to = TaskId { node: NodeId(3), number: 4 }
  json_head = `{"from":{"node":1,"number":2},"to":{"node":3,"number":4},"connection":5,"sequence":6`
  for (body, body_hex, body_json) in first_bodies + later_bodies {
    signal = Signal { from, to, connection: 5, sequence: 6, body }
    hex = "85610ab815dfa260a62bd382766bccff040382766bccff0201{body_hex}0506"
    text = json_head + `,"body":` + body_json + "}"
    expect codec.from_hex(hex) is some(packet) and bytes.try_decode<Signal<Text>>(packet) == signal
    expect json.try_decode<Signal<Text>>(text) == signal
    expect codec.hex(bytes.encode(signal)) == hex and json.encode(signal) == text
  }
}
