// An order is saved just as the pre-times version saved it, and is read whichever version saved it.
// pre_times.tests and stand_in.tests have copies of those two versions' orders.

import bytes { Bytes }
import format
import json { Json }
import pairing { Order, Point, UntimedOrder }
import ./pre_times
import ./stand_in

const a = Order {
  id: 1,
  pickup: Point { x: 0, y: 0 },
  dropoff: Point { x: 1000, y: 0 },
  max_detour: 1000,
}

const c = Order { ..a, id: 3, pickup: Point { x: 5000, y: 0 }, dropoff: Point { x: 6000, y: 0 } }

// What the earlier versions wrote for those orders.
const a_json = `{"id":1,"pickup":{"x":0,"y":0},"dropoff":{"x":1000,"y":0},"max_detour":1000}`
const c_json = `{"id":3,"pickup":{"x":5000,"y":0},"dropoff":{"x":6000,"y":0},"max_detour":1000}`

const a_and_c_bytes: List<u8> = [
  129, 178, 164, 162, 4, 121, 32, 21, 42, 216, 93, 221, 153, 130, 139, 173, 248, 178, 25, 232, 3, 0,
  25, 232, 3, 1, 130, 139, 173, 248, 178, 0, 0, 130, 139, 173, 248, 178, 25, 112, 23, 0, 25, 232, 3,
  3, 130, 139, 173, 248, 178, 25, 136, 19, 0,
]

// The stand-in version repeated the fields' names for each order.
const a_and_c_stand_in_bytes: List<u8> = [
  129, 178, 164, 98, 132, 121, 32, 21, 42, 216, 93, 221, 153, 130, 139, 173, 248, 178, 25, 232, 3,
  0, 25, 232, 3, 1, 130, 139, 173, 248, 178, 0, 0, 132, 121, 32, 21, 42, 216, 93, 221, 153, 130,
  139, 173, 248, 178, 25, 112, 23, 0, 25, 232, 3, 3, 130, 139, 173, 248, 178, 25, 136, 19, 0,
]

const set_of_a_bytes: List<u8> = [
  129, 116, 199, 97, 132, 121, 32, 21, 42, 216, 93, 221, 153, 130, 139, 173, 248, 178, 25, 232, 3,
  0, 25, 232, 3, 1, 130, 139, 173, 248, 178, 0, 0,
]

fn with_times(order: Order) -> Order {
  now = Clock.monotonic()
  Order { ..order, ready: now, promised: now + 1m }
}

fn without_times(order: Order) -> Order { Order { ..order, ready: none, promised: none } }

fn deque<T: Copy + Owned>(items: [T]) -> Deque<T> {
  var all = Deque<T>()
  for item in items { all.push_back(item) }
  all
}

data Backlog is Bytes, Json { orders: List<Order> }
data ArrayBacklog is Bytes { orders: [Order; 2] }
data DequeBacklog is Bytes { orders: Deque<Order> }
data UntimedBacklog is Bytes { orders: List<UntimedOrder> }

test "orders are saved as they always were, without their times" {
  (saved, read_back) = (Backlog { orders: [each(a, with_times(a)), c] }, Backlog { orders: [a, c] })
  a_and_c_json = "\{\"orders\":[{a_json},{c_json}]}"
  expect json.encode(saved) == a_and_c_json and bytes.encode(saved) == a_and_c_bytes
  expect json.try_decode<Backlog>(a_and_c_json) == read_back
  expect bytes.try_decode<Backlog>(a_and_c_bytes) == read_back
}

test "a list of UntimedOrder has the same bytes" {
  backlog = UntimedBacklog { orders: [a.untimed(), c.untimed()] }
  expect bytes.encode(backlog) == a_and_c_bytes
  expect bytes.try_decode<UntimedBacklog>(a_and_c_bytes) == backlog
  expect bytes.try_decode<UntimedBacklog>(bytes.encode(Backlog { orders: [a, c] })) == backlog
}

test "a list, an array and a deque of orders are written as they always were" {
  first = each(a, with_times(a))
  expect bytes.encode(Backlog { orders: [first, c] }) == a_and_c_bytes
  expect bytes.encode(ArrayBacklog { orders: [first, c] }) == a_and_c_bytes
  expect bytes.encode(DequeBacklog { orders: deque([first, c]) }) == a_and_c_bytes
}

test "a list, an array and a deque of orders are read, whichever version wrote them" {
  saved = each(a_and_c_bytes, a_and_c_stand_in_bytes)
  expect bytes.try_decode<Backlog>(saved) == Backlog { orders: [a, c] }
  expect bytes.try_decode<ArrayBacklog>(saved) == ArrayBacklog { orders: [a, c] }
  expect bytes.try_decode<DequeBacklog>(saved) is some(back) and back.orders == deque([a, c])
}

type Tagged = placed(Order) | closed
Tagged is Json { tag = :member("type") }
data Flattened is Json { order: format.Flat<Order>, rider: Int }

test "an order can be a tagged case or be flattened, with the JSON that it always had" {
  tagged_json = `{"type":"placed",` + a_json[1..]
  expect json.encode(Tagged.placed(a)) == tagged_json
  expect json.try_decode<Tagged>(tagged_json) == Tagged.placed(a)

  flattened = Flattened { order: format.Flat(a), rider: 7 }
  flattened_json = a_json.trim_suffix("}") + `,"rider":7}`
  expect json.encode(flattened) == flattened_json
  expect json.try_decode<Flattened>(flattened_json) == flattened
}

test "an order, or a list of them, can be saved with no record around it" {
  expect json.encode(a) == a_json and json.try_decode<Order>(a_json) == a
  orders: List<Order> = [a, c]
  expect bytes.try_decode<List<Order>>(bytes.encode(orders)) == orders
}

data Request is Json { order: Order }

test "times in an order's JSON are ignored" {
  text = `{"order":` + a_json.trim_suffix("}") + `,"ready":5,"promised":9}}`
  expect json.try_decode<Request>(text) == Request { order: a }
}

type UntimedTagged = placed(UntimedOrder) | closed
UntimedTagged is Json { tag = :member("type") }
data UntimedFlattened is Json { order: format.Flat<UntimedOrder> }

test "an UntimedOrder can be a tagged case or be flattened, with the JSON that an order had" {
  expect json.encode(UntimedTagged.placed(a.untimed())) == `{"type":"placed",` + a_json[1..]
  expect json.encode(UntimedFlattened { order: format.Flat(a.untimed()) }) == a_json
}

data Pile is Bytes, Json { m: Set<UntimedOrder> }
data Tally is Bytes, Json { m: Map<UntimedOrder, Int> }

test "a set of UntimedOrders, and a map with them as keys, are saved as orders always were" {
  key = a.untimed()
  (pile, tally) = (Pile { m: Set.of([key]) }, Tally { m: Map.of_pairs([(key, 7)]) })
  expect json.encode(pile) == "\{\"m\":[{a_json}]}"
  expect json.encode(tally) == "\{\"m\":[[{a_json},7]]}"
  expect bytes.encode(pile) == set_of_a_bytes
  expect json.try_decode<Pile>(json.encode(pile)) == pile
  expect json.try_decode<Tally>(json.encode(tally)) == tally
  expect bytes.try_decode<Pile>(set_of_a_bytes) == pile
}

data Job<T> { order: T, rider: Int }
type Event<T> = placed(T) | closed

// The places where an app might keep an order. K is the kind of order that's used as a key.
data Places<T: Copy + Owned, K: Key> {
  alone: T,
  optional: T?,
  tuple: (T, Int),
  list: List<T>,
  array: [T; 2],
  deque: Deque<T>,
  batches: List<Job<List<T>>>,
  rows: List<Job<T>>,
  events: List<Event<T>>,
  values: Map<Int, T>,
  set: Set<K>,
  keys: Map<K, Int>,
}

data CurrentPlaces is Bytes, Json { places: Places<Order, UntimedOrder> }
data PreTimesPlaces is Bytes, Json { places: Places<pre_times.Order, pre_times.Order> }
data StandInPlaces is Bytes, Json { places: Places<stand_in.Order, stand_in.Order> }

fn places<T: Copy + Owned, K: Key + Copy + Owned>(
  first: Order,
  orders: [Order],
  to_item: fn(Order) -> T,
  to_key: fn(Order) -> K,
) -> Places<T, K> {
  (one, many) = (to_item(first), orders.map(order => to_item(order)))
  keys = orders.map(order => to_key(order))
  Places {
    alone: one,
    optional: many.first(),
    tuple: (one, 7),
    list: many,
    array: [one, many.last() else one],
    deque: deque(many),
    batches: [Job { order: many, rider: 7 }, Job { order: [one], rider: 8 }],
    rows: many.map(order => Job { order, rider: 7 }),
    events: many.map(order => Event<T>.placed(order)),
    values: Map.of_pairs(List.filled_by(many.size, n => (n, many[n]))),
    set: Set.of(keys),
    keys: Map.of(keys, key => (key, 7)),
  }
}

test "any orders, in any place, are saved as they were before times" (
  one: Order,
  many: List<Order>,
) {
  by_current = CurrentPlaces { places: places(one, many, order => order, order => order.untimed()) }
  by_pre_times = PreTimesPlaces { places: places(one, many, pre_times.order, pre_times.order) }
  expect json.encode(by_current) == json.encode(by_pre_times)
  expect bytes.encode(by_current) == bytes.encode(by_pre_times)
}

test "any orders, in any place, are read, whichever version saved them" (
  one: Order,
  many: List<Order>,
) {
  by_pre_times = PreTimesPlaces { places: places(one, many, pre_times.order, pre_times.order) }
  by_stand_in = StandInPlaces { places: places(one, many, stand_in.order, stand_in.order) }
  read_back = CurrentPlaces { places: places(one, many, without_times, order => order.untimed()) }
  saved_json = each(json.encode(by_pre_times), json.encode(by_stand_in))
  saved_bytes = each(bytes.encode(by_pre_times), bytes.encode(by_stand_in))
  expect json.try_decode<CurrentPlaces>(saved_json) == read_back
  expect bytes.try_decode<CurrentPlaces>(saved_bytes) == read_back
}

// The JSON shapes that mix an order's fields with an app's own. Some of those have a time's name.
data Inline<T> { order: format.Flat<T>, ready: Bool, promised: Int }
Inline<T: Json> is Json

type Marked<T> = placed(T) | closed
Marked<T: Json> is Json { tag = :member("ready") }

data Envelope<T> { event: format.Flat<Marked<T>>, rider_id: Int }
Envelope<T: Json> is Json { casing = :camel }

type Either<T> = whole(T) | id(u64)
Either<T: Json> is Json { tag = :untagged }

data Shapes<T> { flat: Inline<T>, tagged: Marked<T>, both: Envelope<T>, untagged: Either<T> }
data CurrentShapes is Json { shapes: Shapes<Order> }
data PreTimesShapes is Json { shapes: Shapes<pre_times.Order> }

fn shapes<T: Copy + Owned>(order: T) -> Shapes<T> {
  Shapes {
    flat: Inline { order: format.Flat(order), ready: true, promised: 7 },
    tagged: :placed(order),
    both: Envelope { event: format.Flat(Marked<T>.placed(order)), rider_id: 7 },
    untagged: :whole(order),
  }
}

test "any order, in any shape of JSON, is written and read as before times" (order: Order) {
  by_pre_times = json.encode(PreTimesShapes { shapes: shapes(pre_times.order(order)) })
  expect json.encode(CurrentShapes { shapes: shapes(order) }) == by_pre_times
  expect json.try_decode<CurrentShapes>(by_pre_times)
    == CurrentShapes { shapes: shapes(without_times(order)) }
}
