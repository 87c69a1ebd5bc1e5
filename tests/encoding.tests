import bytes
import json
import ../links { Signal, TaskId }

test "a signal survives a trip through bytes or JSON" (signal: Signal<Text>) {
  expect bytes.try_decode<Signal<Text>>(bytes.encode(signal)) == signal
  expect json.try_decode<Signal<Text>>(json.encode(signal)) == signal
}

test "so does a task's id" (task: TaskId) {
  expect bytes.try_decode<TaskId>(bytes.encode(task)) == task
  expect json.try_decode<TaskId>(json.encode(task)) == task
}
