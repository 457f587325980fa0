// Orders, grid distances, and the shortest way for one rider to carry two orders.

must not panic

import format { Coded }
import ./times {
  Rider, Timing, clock_zero, exact, is_on_time, is_ready_by, keeps_promise, nearest_time, reports,
  to_micros,
}
import ./untimed

// A place on the map, in any one unit, such as meters.
pub data Point { x: i32, y: i32 }

pub data Order {
  id: u64,
  pickup: Point,
  dropoff: Point,
  // How much further than its direct trip the order may travel on board.
  max_detour: u32,
  // When it can be picked up.
  ready: MonotonicTime? = none,
  // When it has to be dropped off by.
  promised: MonotonicTime? = none,
}

// The order without its times, for a store, a saved Set or a wrapper for another language.
pub fn Order.untimed(self) -> untimed.Order {
  // Nothing else is lost.
  claim result.to_order() == Order { ..self, ready: none, promised: none }

  untimed.Order { id: @id, pickup: @pickup, dropoff: @dropoff, max_detour: @max_detour }
}

// An order is saved without its times, since a reading of that clock means nothing on another
// machine or after a reboot. Stores, database rows and saved Sets refuse a type that skips a field,
// so they hold UntimedOrders. They'd take a stand-in, but it couldn't read an old list of orders.
pub Order is Coded {
  skip ready
  skip promised
}

// A MonotonicTime can't be printed, so without this an order couldn't be, even with no times. It
// gives a LogLine because a log would put quotes around a Text.
Order is Shown {
  fn text(self) -> LogLine {
    ready: LogLine = if @ready is some(time) { ", ready: {time - clock_zero}" } else { "" }
    promise: LogLine = if @promised is some(time) { ", promised: {time - clock_zero}" } else { "" }
    trip: LogLine = "pickup: {@pickup}, dropoff: {@dropoff}"
    "Order \{ id: {@id}, {trip}, max_detour: {@max_detour}{ready}{promise} }"
  }
}

// An app that calls `order.text()` gets this, and not the LogLine, so it can join or edit it.
pub fn Order.text(self) -> Text { "{self}" }

// Whether the order that was picked up first is also dropped off first.
pub type Unloading = first_in_first_out | last_in_first_out

pub type Action = pick_up | drop_off
pub data Stop { action: Action, id: u64, at: Point }

// Two orders on one route. The rider picks up `first`, then `second`, and then drops both off.
pub type Pairing {
  pub readonly first: Order,
  pub readonly second: Order,
  pub readonly unloading: Unloading,
  // How much shorter the route is than the two direct trips together.
  pub readonly saving: Int,
  rider: Rider,
  start: MonotonicTime,
}
  claim keeps_limits(@first, @second, @unloading)
  claim @saving == saved(@first, @second, @unloading) and @saving > 0
  claim is_ready_by(@first, @arrival(0)) and is_ready_by(@second, @arrival(1))
  claim keeps_promises(@first, @second, @unloading, @rider, exact(@start))

Pairing is Equal

// The distance along a street grid.
pub fn distance(from: Point, to: Point) -> Int {
  claim result == blocks(from, to)

  (Int(from.x) - Int(to.x)).abs() + (Int(from.y) - Int(to.y)).abs()
}

// Such an order can't be part of a route that saves anything, as `best_offer` claims.
pub fn Order.goes_nowhere(self) -> Bool { @pickup == @dropoff }

// The four stops, in the order that the rider makes them.
pub fn Pairing.stops(self) -> [Stop; 4] {
  claim result[0] == Stop { action: :pick_up, id: @first.id, at: @first.pickup }
  claim result[1] == Stop { action: :pick_up, id: @second.id, at: @second.pickup }
  claim every order in [@first, @second] {
    any at in 2..4 {
      result[at] == Stop { action: :drop_off, id: order.id, at: order.dropoff }
    }
  }

  claim every at in 0..4 { result[at].at == path(@first, @second, @unloading)[at] }
  claim result[2].id == if @unloading is :first_in_first_out { @first.id } else { @second.id }

  // Indexing picks the order without a branch, which would be hard to predict.
  ends = [(@first.id, @first.dropoff), (@second.id, @second.dropoff)]
  early = Int(@unloading is :last_in_first_out)
  [
    Stop { action: :pick_up, id: @first.id, at: @first.pickup },
    Stop { action: :pick_up, id: @second.id, at: @second.pickup },
    Stop { action: :drop_off, id: ends[early].0, at: ends[early].1 },
    Stop { action: :drop_off, id: ends[1 - early].0, at: ends[1 - early].1 },
  ]
}

// When the rider reaches each of the four stops. A time beyond the clock's range is given as the
// clock's last.
pub fn Pairing.times(self) -> [MonotonicTime; 4] {
  claim every at in 0..4 { reports(result[at], @arrival(at)) }

  // No order is picked up before it's ready.
  claim every at, order in [@first, @second] {
    if order.ready is some(ready) { ready <= result[at] }
  }

  // No order is dropped off after its promise.
  claim every at in 2..4 {
    order = if (at == 2) == (@unloading is :first_in_first_out) { @first } else { @second }
    keeps_promise(order, @arrival(at)) and keeps_promise(order, exact(result[at]))
  }

  stops = @stops()
  second = to_micros(@start) + @rider.leg(stops[0].at, stops[1].at)
  third = second + @rider.leg(stops[1].at, stops[2].at)
  fourth = third + @rider.leg(stops[2].at, stops[3].at)
  [@start, nearest_time(second), nearest_time(third), nearest_time(fourth)]
}

// A route for two orders, as one number, so that a search can keep its best in a register. It's
// four times the saving, plus these two flags, which rank routes that save the same.
pub type Offer { rank: Int }

const a_is_first = 2
const is_first_in_first_out = 1

// A route that breaks a limit or a promise has this rank.
const barred = -1

pub fn Offer.saving(self) -> Int { @rank >> 2 }

// What two orders save if they go apart.
pub fn Offer.apart() -> Offer { Offer { rank: 0 } }

// Finds the shortest route that keeps both detour limits and both promises, and whose two pickups
// and two drop-offs are each within the radius. If no such route saves any distance, the offer's
// saving is 0 or less. Of equal routes it prefers to pick up `a` first, and then to drop off in
// pickup order.
//
// Only four of the six stop sequences are tried. The other two finish one order before they start
// the other, which can't save anything.
pub inline fn best_offer(a: Order, b: Order, radius: u32, timing: Timing) -> Offer {
  claim if result.saving() > 0 { are_near(a, b, radius) and result.is_route_for(a, b, timing) }
  claim every unloading: Unloading {
    if are_near(a, b, radius) and is_allowed(a, b, unloading, timing) {
      saved(a, b, unloading) <= result.saving()
    }
  }

  claim every unloading: Unloading {
    if are_near(a, b, radius) and is_allowed(b, a, unloading, timing) {
      saved(b, a, unloading) <= result.saving()
    }
  }

  claim max(result.saving(), 0) == best_saving(a, b, radius, timing)
  claim if a.goes_nowhere() or b.goes_nowhere() { result.saving() <= 0 }

  a_trip = distance(a.pickup, a.dropoff)
  b_trip = distance(b.pickup, b.dropoff)
  pickups = distance(a.pickup, b.pickup)
  dropoffs = distance(a.dropoff, b.dropoff)

  // Every route starts with the leg between the pickups, and ends with the leg between the
  // drop-offs. So routes differ only in the middle leg, from the second pickup to a drop-off.
  ends = pickups + dropoffs
  most = a_trip + b_trip - ends

  // This is how far each order may ride.
  a_room = a_trip + a.max_detour
  b_room = b_trip + b.max_detour

  // A route is named by its stops.
  (abab_on_time, abba_on_time) = routes_on_time(a, b, timing)
  (baba_on_time, baab_on_time) = routes_on_time(b, a, timing)

  // Whether a limit holds is hard to predict, so each `if` only picks a number, with no branch.
  abba = 4 * (most - b_trip) + a_is_first
  abba_fits = (b_trip <= a_room - ends) & abba_on_time
  prove is_rank_of(abba, abba_fits, a, b, :last_in_first_out, timing)
  var rank = if abba_fits { abba } else { barred }

  baab = 4 * (most - a_trip)
  baab_fits = (a_trip <= b_room - ends) & baab_on_time
  prove is_rank_of(baab, baab_fits, b, a, :last_in_first_out, timing)
  rank = max(rank, if baab_fits { baab } else { barred })

  b_to_a = distance(b.pickup, a.dropoff)
  abab = 4 * (most - b_to_a) + a_is_first + is_first_in_first_out
  abab_fits = (b_to_a <= min(a_room - pickups, b_room - dropoffs)) & abab_on_time
  prove is_rank_of(abab, abab_fits, a, b, :first_in_first_out, timing)
  rank = max(rank, if abab_fits { abab } else { barred })

  a_to_b = distance(a.pickup, b.dropoff)
  baba = 4 * (most - a_to_b) + is_first_in_first_out
  baba_fits = (a_to_b <= min(b_room - pickups, a_room - dropoffs)) & baba_on_time
  prove is_rank_of(baba, baba_fits, b, a, :first_in_first_out, timing)
  rank = max(rank, if baba_fits { baba } else { barred })

  Offer { rank: if max(pickups, dropoffs) <= radius { rank } else { barred } }
}

// Whether the two routes that pick up in this order keep both promises. The one that also drops off
// in this order comes first.
inline fn routes_on_time(first: Order, second: Order, timing: Timing) -> (Bool, Bool) {
  spec start = timing.exact_start(first, second)

  claim result.0 == keeps_promises(first, second, :first_in_first_out, timing.rider, start)
  claim result.1 == keeps_promises(first, second, :last_in_first_out, timing.rider, start)

  if first.promised is none and second.promised is none { return (true, true) }

  rider = timing.rider
  loaded = to_micros(timing.start(first, second)) + rider.leg(first.pickup, second.pickup)
  first_off = loaded + rider.leg(second.pickup, first.dropoff)
  second_off = loaded + rider.leg(second.pickup, second.dropoff)
  last_leg = rider.leg(first.dropoff, second.dropoff)
  (
    is_on_time(first, first_off) & is_on_time(second, first_off + last_leg),
    is_on_time(second, second_off) & is_on_time(first, second_off + last_leg),
  )
}

// Puts two orders on the route that `best_offer` found for them.
pub inline fn pair_up(a: Order, b: Order, offer: Offer, timing: Timing) -> Pairing {
  proved require offer.saving() > 0, offer.is_route_for(a, b, timing)
  claim result.saving == offer.saving()
  claim (result.first == a and result.second == b) or (result.first == b and result.second == a)
  claim wins_ties(result.first, result.second, result.unloading, a, timing)
  claim follows(result, timing)

  // Indexing picks the order without a branch.
  orders = [b, a]
  first = Int(offer.rank & a_is_first != 0)
  is_fifo = offer.rank & is_first_in_first_out != 0
  Pairing {
    first: orders[first],
    second: orders[1 - first],
    unloading: if is_fifo { :first_in_first_out } else { :last_in_first_out },
    saving: offer.saving(),
    rider: timing.rider,
    start: timing.start(orders[first], orders[1 - first]),
  }
}

// The claims measure a route by walking it stop by stop, and share no arithmetic with the code.

pub spec fn blocks(from: Point, to: Point) -> Int {
  max(from.x, to.x) - min(from.x, to.x) + max(from.y, to.y) - min(from.y, to.y)
}

// The most that two orders can save on a route that's allowed, or 0 if none saves anything or they
// aren't within the radius.
pub spec fn best_saving(a: Order, b: Order, radius: u32, timing: Timing) -> Int {
  opaque

  claim result >= 0
  claim if result > 0 { are_near(a, b, radius) and a.pickup != a.dropoff }

  // It leaves out the two routes that finish one order first, since they never save anything.
  claim saved_one_by_one(a, b) <= 0 and saved_one_by_one(b, a) <= 0

  if not are_near(a, b, radius) { return 0 }
  max(max(best_saving_in_turn(a, b, timing), best_saving_in_turn(b, a, timing)), 0)
}

spec fn best_saving_in_turn(first: Order, second: Order, timing: Timing) -> Int {
  max(
    allowed_saving(first, second, :first_in_first_out, timing),
    allowed_saving(first, second, :last_in_first_out, timing),
  )
}

spec fn allowed_saving(first: Order, second: Order, unloading: Unloading, timing: Timing) -> Int {
  if is_allowed(first, second, unloading, timing) { saved(first, second, unloading) } else { 0 }
}

// Whether each route that's preferred to this one saves less. Picking up the `favored` order first
// is preferred, and after that, dropping off in pickup order.
pub spec fn wins_ties(
  first: Order,
  second: Order,
  unloading: Unloading,
  favored: Order,
  timing: Timing,
) -> Bool {
  saving = saved(first, second, unloading)
  (first == favored or best_saving_in_turn(second, first, timing) < saving)
    and (unloading is :first_in_first_out
      or allowed_saving(first, second, :first_in_first_out, timing) < saving)
}

// Whether the offer's route is allowed, saves just what the offer says, and wins any tie.
pub spec fn Offer.is_route_for(self, a: Order, b: Order, timing: Timing) -> Bool {
  (first, second) = if @rank % 4 >= 2 { (a, b) } else { (b, a) }
  unloading: Unloading = if @rank % 2 == 1 { :first_in_first_out } else { :last_in_first_out }
  is_allowed(first, second, unloading, timing)
    and saved(first, second, unloading) == @saving()
    and wins_ties(first, second, unloading, a, timing)
}

spec fn is_rank_of(
  rank: Int,
  fits: Bool,
  first: Order,
  second: Order,
  unloading: Unloading,
  timing: Timing,
) -> Bool {
  fits == is_allowed(first, second, unloading, timing)
    and 0 <= rank - 4 * saved(first, second, unloading) < 4
}

pub spec fn are_near(a: Order, b: Order, radius: u32) -> Bool {
  blocks(a.pickup, b.pickup) <= radius and blocks(a.dropoff, b.dropoff) <= radius
}

spec fn path(first: Order, second: Order, unloading: Unloading) -> [Point; 4] {
  match unloading {
    :first_in_first_out => [first.pickup, second.pickup, first.dropoff, second.dropoff]
    :last_in_first_out => [first.pickup, second.pickup, second.dropoff, first.dropoff]
  }
}

// How far the rider has gone on reaching the stop with this index.
spec fn odometer(points: [Point; 4], stop: Int) -> Int {
  (if stop >= 1 { blocks(points[0], points[1]) } else { 0 })
    + (if stop >= 2 { blocks(points[1], points[2]) } else { 0 })
    + (if stop >= 3 { blocks(points[2], points[3]) } else { 0 })
}

// The exact time of reaching the stop with this index.
spec fn arrival(points: [Point; 4], rider: Rider, start: Int, stop: Int) -> Int {
  start
    + (if stop >= 1 { rider.exact_leg(points[0], points[1]) } else { 0 })
    + (if stop >= 2 { rider.exact_leg(points[1], points[2]) } else { 0 })
    + (if stop >= 3 { rider.exact_leg(points[2], points[3]) } else { 0 })
}

pub spec fn Pairing.arrival(self, stop: Int) -> Int {
  arrival(path(@first, @second, @unloading), @rider, exact(@start), stop)
}

// Whether the timetable is that rider's, and starts as early as it may.
pub spec fn follows(pair: Pairing, timing: Timing) -> Bool {
  pair.rider == timing.rider and exact(pair.start) == timing.exact_start(pair.first, pair.second)
}

spec fn direct(order: Order) -> Int { blocks(order.pickup, order.dropoff) }

spec fn saved(first: Order, second: Order, unloading: Unloading) -> Int {
  direct(first) + direct(second) - odometer(path(first, second, unloading), 3)
}

spec fn saved_one_by_one(first: Order, second: Order) -> Int {
  stops = [first.pickup, first.dropoff, second.pickup, second.dropoff]
  direct(first) + direct(second) - odometer(stops, 3)
}

spec fn keeps_limits(first: Order, second: Order, unloading: Unloading) -> Bool {
  points = path(first, second, unloading)
  (first_off, second_off) = if unloading is :first_in_first_out { (2, 3) } else { (3, 2) }
  odometer(points, first_off) <= direct(first) + first.max_detour
    and odometer(points, second_off) - odometer(points, 1) <= direct(second) + second.max_detour
}

spec fn keeps_promises(
  first: Order,
  second: Order,
  unloading: Unloading,
  rider: Rider,
  start: Int,
) -> Bool {
  points = path(first, second, unloading)
  (first_off, second_off) = if unloading is :first_in_first_out { (2, 3) } else { (3, 2) }
  keeps_promise(first, arrival(points, rider, start, first_off))
    and keeps_promise(second, arrival(points, rider, start, second_off))
}

spec fn is_allowed(first: Order, second: Order, unloading: Unloading, timing: Timing) -> Bool {
  keeps_limits(first, second, unloading)
    and keeps_promises(first, second, unloading, timing.rider, timing.exact_start(first, second))
}
