// An order is printed and logged just as the pre-times version did it, and then with any times that
// it has.

import pairing { Order, Point }
import ./pre_times

const a = Order {
  id: 1,
  pickup: Point { x: 0, y: 0 },
  dropoff: Point { x: 1000, y: 0 },
  max_detour: 1000,
}

const a_fields =
  "id: 1, pickup: Point \{ x: 0, y: 0 }, dropoff: Point \{ x: 1000, y: 0 }, max_detour: 1000"

// The time that prints as 0s.
const zero = MonotonicTime.distant_past() + (1 << 59) * 1us

test "an order prints only the times that it has" {
  expect "{a}" == "Order \{ {a_fields} }"
  expect "{Order { ..a, ready: zero + 5s, promised: zero + 1m }}"
    == "Order \{ {a_fields}, ready: 5s, promised: 60s }"
}

test "an order is logged without quotes" {
  line: LogLine = "order {a} left"
  expect Str(line) == "order Order \{ {a_fields} } left"
}

data Rejected { order: Order }
type Event<T> = placed(T) | closed

test "any order is logged just as it prints, wherever it is" (order: Order) {
  var text = Text("{pre_times.order(order)}".trim_suffix(" }"))
  if order.ready is some(time) { text.add(", ready: {time - zero}") }
  if order.promised is some(time) { text.add(", promised: {time - zero}") }
  text.add(" }")
  expect "{order}" == text and order.text() + "." == "{text}."

  line: LogLine = "{order} {some(order)} {[order]} {Rejected { order }} {Event.placed(order)}"
  expect Str(line) == "{text} some({text}) [{text}] Rejected \{ order: {text} } placed({text})"
}
