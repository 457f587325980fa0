// An app can print and save orders. What's expected of one with no times is just what the package
// gave before orders had them.

import bytes { Bytes }
import format
import json { Json }
import pairing { Order, Point, UntimedOrder }
import ./before
import ./stand_in

data Backlog is Bytes, Json { orders: List<Order> }

const untimed = Order {
  id: 1,
  pickup: Point { x: 0, y: 0 },
  dropoff: Point { x: 9, y: 0 },
  max_detour: 4,
}

const a = Order { ..untimed, dropoff: Point { x: 1000, y: 0 }, max_detour: 1000 }
const c = Order { ..a, id: 3, pickup: Point { x: 5000, y: 0 }, dropoff: Point { x: 6000, y: 0 } }
const a_json = `{"id":1,"pickup":{"x":0,"y":0},"dropoff":{"x":1000,"y":0},"max_detour":1000}`

const old_json =
  `{"orders":[{"id":1,"pickup":{"x":0,"y":0},"dropoff":{"x":9,"y":0},"max_detour":4}]}`

const old_bytes: List<u8> = [
  129, 178, 164, 161, 4, 121, 32, 21, 42, 216, 93, 221, 153, 130, 139, 173, 248, 178, 9, 0, 4, 1,
  130, 139, 173, 248, 178, 0, 0,
]

test "an order prints only the times that it has" {
  start = "Order \{ id: 1, pickup: Point \{ x: 0, y: 0 }, dropoff: Point \{ x: 9, y: 0 }"
  zero = MonotonicTime.distant_past() + (1 << 59) * 1us
  expect "{untimed}" == "{start}, max_detour: 4 }"
  expect "{Order { ..untimed, ready: zero + 5s, promised: zero + 1m }}"
    == "{start}, max_detour: 4, ready: 5s, promised: 60s }"
}

test "orders are saved as they always were, without their times" {
  now = Clock.monotonic()
  saved = Backlog { orders: [each(untimed, Order { ..untimed, ready: now, promised: now + 1m })] }
  expect json.encode(saved) == old_json and bytes.encode(saved) == old_bytes
  expect json.try_decode<Backlog>(old_json) == Backlog { orders: [untimed] }
  expect bytes.try_decode<Backlog>(old_bytes) == Backlog { orders: [untimed] }
}

data UntimedBacklog is Bytes { orders: List<UntimedOrder> }

test "a list of UntimedOrder has the same bytes" {
  backlog = UntimedBacklog { orders: [untimed.untimed()] }
  expect bytes.encode(backlog) == old_bytes
  expect bytes.try_decode<UntimedBacklog>(old_bytes) == backlog
  expect bytes.try_decode<UntimedBacklog>(bytes.encode(Backlog { orders: [untimed] })) == backlog
}

data ArrayBacklog is Bytes { orders: [Order; 2] }
data DequeBacklog is Bytes { orders: Deque<Order> }

const a_and_c_bytes: List<u8> = [
  129, 178, 164, 162, 4, 121, 32, 21, 42, 216, 93, 221, 153, 130, 139, 173, 248, 178, 25, 232, 3, 0,
  25, 232, 3, 1, 130, 139, 173, 248, 178, 0, 0, 130, 139, 173, 248, 178, 25, 112, 23, 0, 25, 232, 3,
  3, 130, 139, 173, 248, 178, 25, 136, 19, 0,
]

// The version that saved an order through a stand-in repeated the fields' names for each one.
const a_and_c_stand_in_bytes: List<u8> = [
  129, 178, 164, 98, 132, 121, 32, 21, 42, 216, 93, 221, 153, 130, 139, 173, 248, 178, 25, 232, 3,
  0, 25, 232, 3, 1, 130, 139, 173, 248, 178, 0, 0, 132, 121, 32, 21, 42, 216, 93, 221, 153, 130,
  139, 173, 248, 178, 25, 112, 23, 0, 25, 232, 3, 3, 130, 139, 173, 248, 178, 25, 136, 19, 0,
]

fn deque<T: Copy + Owned>(items: [T]) -> Deque<T> {
  var all = Deque<T>()
  for item in items { all.push_back(item) }
  all
}

test "a list, an array and a deque of orders are written as they always were" {
  now = Clock.monotonic()
  first = each(a, Order { ..a, ready: now, promised: now + 1m })
  expect bytes.encode(Backlog { orders: [first, c] }) == a_and_c_bytes
  expect bytes.encode(ArrayBacklog { orders: [first, c] }) == a_and_c_bytes
  expect bytes.encode(DequeBacklog { orders: deque([first, c]) }) == a_and_c_bytes
}

test "a list, an array and a deque of orders are read, whichever version wrote them" {
  saved = each(a_and_c_bytes, a_and_c_stand_in_bytes)
  expect bytes.try_decode<Backlog>(saved) == Backlog { orders: [a, c] }
  expect bytes.try_decode<ArrayBacklog>(saved) == ArrayBacklog { orders: [a, c] }
  expect bytes.try_decode<DequeBacklog>(saved) is some(back) and back.orders == deque([a, c])
}

type Tagged = placed(Order) | closed
Tagged is Json { tag = :member("type") }
data Flattened is Json { order: format.Flat<Order>, rider: Int }

test "an order can be a tagged case or be flattened, with the JSON that it always had" {
  tagged_json = `{"type":"placed",` + a_json[1..]
  expect json.encode(Tagged.placed(a)) == tagged_json
  expect json.try_decode<Tagged>(tagged_json) == Tagged.placed(a)

  flattened = Flattened { order: format.Flat(a), rider: 7 }
  flattened_json = a_json.trim_suffix("}") + `,"rider":7}`
  expect json.encode(flattened) == flattened_json
  expect json.try_decode<Flattened>(flattened_json) == flattened
}

test "an order, or a list of them, can be saved with no record around it" {
  expect json.encode(a) == a_json and json.try_decode<Order>(a_json) == a
  orders: List<Order> = [a, c]
  expect bytes.try_decode<List<Order>>(bytes.encode(orders)) == orders
}

data Request is Json { order: Order }

test "times in an order's JSON are ignored" {
  text = `{"order":` + a_json.trim_suffix("}") + `,"ready":5,"promised":9}}`
  expect json.try_decode<Request>(text) == Request { order: a }
}

type UntimedTagged = placed(UntimedOrder) | closed
UntimedTagged is Json { tag = :member("type") }
data UntimedFlattened is Json { order: format.Flat<UntimedOrder> }

test "an UntimedOrder can be a tagged case or be flattened, with the JSON that an order had" {
  expect json.encode(UntimedTagged.placed(a.untimed())) == `{"type":"placed",` + a_json[1..]
  expect json.encode(UntimedFlattened { order: format.Flat(a.untimed()) }) == a_json
}

data Pile is Bytes, Json { m: Set<UntimedOrder> }
data Tally is Bytes, Json { m: Map<UntimedOrder, Int> }

const old_pile_bytes: List<u8> = [
  129, 116, 199, 97, 132, 121, 32, 21, 42, 216, 93, 221, 153, 130, 139, 173, 248, 178, 25, 232, 3,
  0, 25, 232, 3, 1, 130, 139, 173, 248, 178, 0, 0,
]

test "a set of UntimedOrders, and a map with them as keys, are saved as orders always were" {
  key = a.untimed()
  (pile, tally) = (Pile { m: Set.of([key]) }, Tally { m: Map.of_pairs([(key, 7)]) })
  expect json.encode(pile) == "\{\"m\":[{a_json}]}"
  expect json.encode(tally) == "\{\"m\":[[{a_json},7]]}"
  expect bytes.encode(pile) == old_pile_bytes
  expect json.try_decode<Pile>(json.encode(pile)) == pile
  expect json.try_decode<Tally>(json.encode(tally)) == tally
  expect bytes.try_decode<Pile>(old_pile_bytes) == pile
}

data Job<T> { order: T, rider: Int }
type Event<T> = placed(T) | closed

// The places where an app might keep an order. K is the kind of order that's used as a key.
data Places<T: Copy + Owned, K: Key> {
  alone: T,
  optional: T?,
  tuple: (T, Int),
  list: List<T>,
  array: [T; 2],
  deque: Deque<T>,
  batches: List<Job<List<T>>>,
  rows: List<Job<T>>,
  events: List<Event<T>>,
  values: Map<Int, T>,
  set: Set<K>,
  keys: Map<K, Int>,
}

data Now is Bytes, Json { places: Places<Order, UntimedOrder> }
data Then is Bytes, Json { places: Places<before.Order, before.Order> }
data Between is Bytes, Json { places: Places<stand_in.Order, stand_in.Order> }

fn places<T: Copy + Owned, K: Key + Copy + Owned>(
  first: Order,
  orders: [Order],
  to_item: fn(Order) -> T,
  to_key: fn(Order) -> K,
) -> Places<T, K> {
  (one, many) = (to_item(first), orders.map(order => to_item(order)))
  keys = orders.map(order => to_key(order))
  Places {
    alone: one,
    optional: many.first(),
    tuple: (one, 7),
    list: many,
    array: [one, many.last() else one],
    deque: deque(many),
    batches: [Job { order: many, rider: 7 }, Job { order: [one], rider: 8 }],
    rows: many.map(order => Job { order, rider: 7 }),
    events: many.map(order => Event<T>.placed(order)),
    values: Map.of_pairs(List.filled_by(many.size, n => (n, many[n]))),
    set: Set.of(keys),
    keys: Map.of(keys, key => (key, 7)),
  }
}

fn timeless(order: Order) -> Order { Order { ..order, ready: none, promised: none } }

test "any orders, in any place, are saved as they were before times" (
  one: Order,
  many: List<Order>,
) {
  now = Now { places: places(one, many, order => order, order => order.untimed()) }
  then = Then { places: places(one, many, before.order, before.order) }
  expect json.encode(now) == json.encode(then) and bytes.encode(now) == bytes.encode(then)
}

test "any orders, in any place, are read, whichever version saved them" (
  one: Order,
  many: List<Order>,
) {
  then = Then { places: places(one, many, before.order, before.order) }
  between = Between { places: places(one, many, stand_in.order, stand_in.order) }
  read_back = Now { places: places(one, many, timeless, order => order.untimed()) }
  expect json.try_decode<Now>(each(json.encode(then), json.encode(between))) == read_back
  expect bytes.try_decode<Now>(each(bytes.encode(then), bytes.encode(between))) == read_back
}

// The JSON shapes that mix an order's fields with an app's own. Some of those have a time's name.
data Inline<T> { order: format.Flat<T>, ready: Bool, promised: Int }
Inline<T: Json> is Json

type Marked<T> = placed(T) | closed
Marked<T: Json> is Json { tag = :member("ready") }

data Envelope<T> { event: format.Flat<Marked<T>>, rider_id: Int }
Envelope<T: Json> is Json { casing = :camel }

type Either<T> = whole(T) | id(u64)
Either<T: Json> is Json { tag = :untagged }

data Shapes<T> { flat: Inline<T>, tagged: Marked<T>, both: Envelope<T>, untagged: Either<T> }
data ShapesNow is Json { shapes: Shapes<Order> }
data ShapesThen is Json { shapes: Shapes<before.Order> }

fn shapes<T: Copy + Owned>(order: T) -> Shapes<T> {
  Shapes {
    flat: Inline { order: format.Flat(order), ready: true, promised: 7 },
    tagged: :placed(order),
    both: Envelope { event: format.Flat(Marked<T>.placed(order)), rider_id: 7 },
    untagged: :whole(order),
  }
}

test "any order, in any shape of JSON, is written and read as before times" (order: Order) {
  then = json.encode(ShapesThen { shapes: shapes(before.order(order)) })
  expect json.encode(ShapesNow { shapes: shapes(order) }) == then
  expect json.try_decode<ShapesNow>(then) == ShapesNow { shapes: shapes(timeless(order)) }
}

test "an order is logged without quotes" {
  line: LogLine = "order {a} left"
  expect Str(line)
    == "order Order \{ id: 1, pickup: Point \{ x: 0, y: 0 }, dropoff: Point \{ x: 1000, y: 0 }, "
      + "max_detour: 1000 } left"
}

data Rejected { order: Order }

test "any order is logged just as it prints, wherever it is" (order: Order) {
  zero = MonotonicTime.distant_past() + (1 << 59) * 1us
  var text = Text("{before.order(order)}".trim_suffix(" }"))
  if order.ready is some(time) { text.add(", ready: {time - zero}") }
  if order.promised is some(time) { text.add(", promised: {time - zero}") }
  text.add(" }")
  expect "{order}" == text and order.text() + "." == "{text}."

  line: LogLine = "{order} {some(order)} {[order]} {Rejected { order }} {Event.placed(order)}"
  expect Str(line) == "{text} some({text}) [{text}] Rejected \{ order: {text} } placed({text})"
}
