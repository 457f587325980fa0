// Why a search's 16 probes and its test of tags can't miss a trip that's within the radius.

part of cells

// Whether a search from this corner probes the trip's cell pair, and takes its tag for near.
spec fn covers(corner: Key, trip: Key) -> Bool {
  opaque
  (corner.tag +% low_to_high -% trip.tag) & far_bits == 0
    and any probe in 0..16 { corner.hash +% neighbors[probe] == trip.hash }
}

proof fn near_trip_is_covered(
  pickup: Point,
  dropoff: Point,
  from: Point,
  to: Point,
  scale: Scale,
  radius: u32,
) {
  require scale * radius <= reach
  require routes.blocks(from, pickup) <= radius, routes.blocks(to, dropoff) <= radius
  claim covers(key_of(pickup, dropoff, scale, reach), key_of(from, to, scale, 0))

  near_ticks(pickup, from, scale, radius)
  near_ticks(dropoff, to, scale, radius)
  (a, b) = ticks(pickup, scale, reach)
  (c, d) = ticks(dropoff, scale, reach)
  (e, f) = ticks(from, scale, 0)
  (g, h) = ticks(to, scale, 0)
  window_is_covered(a, b, c, d, e, f, g, h)
}

// A proof's numbers have no limit, so this also says that both fit the code that's given them.
spec fn is_in_window(corner: Int, tick: Int) -> Bool {
  Int.min_value() <= corner <= tick <= Int.max_value() and tick < corner + cell_ticks
}

// Rounding never takes a near place out of the 32 ticks that start at the search's corner.
proof fn near_ticks(center: Point, at: Point, scale: Scale, radius: u32) {
  require scale * radius <= reach, routes.blocks(at, center) <= radius
  claim is_in_window(ticks(center, scale, reach).0, ticks(at, scale, 0).0)
  claim is_in_window(ticks(center, scale, reach).1, ticks(at, scale, 0).1)
}

// The first four numbers are a corner's ticks, and the rest are a trip's.
proof fn window_is_covered(a: Int, b: Int, c: Int, d: Int, e: Int, f: Int, g: Int, h: Int) {
  require is_in_window(a, e), is_in_window(b, f), is_in_window(c, g), is_in_window(d, h)
  claim covers(pack(a, b, c, d), pack(e, f, g, h))

  (corner, trip) = (pack(a, b, c, d), pack(e, f, g, h))
  tag_moves(a, e, 0)
  tag_moves(b, f, 1)
  tag_moves(c, g, 2)
  tag_moves(d, h, 3)
  tags_add_up(
    [tag_of(a, 0), tag_of(b, 1), tag_of(c, 2), tag_of(d, 3)],
    u32(e - a),
    u32(f - b),
    u32(g - c),
    u32(h - d),
  )

  // On each axis, the trip is in the corner's cell or the next. Those four bits choose the probe.
  hash_moves(a, e, 0)
  hash_moves(b, f, 1)
  hash_moves(c, g, 2)
  hash_moves(d, h, 3)
  probe = cells_apart(a, e) + 2 * cells_apart(b, f) + 4 * cells_apart(c, g) + 8 * cells_apart(d, h)
  prove neighbors[probe] == step(a, e, 0) +% step(b, f, 1) +% step(c, g, 2) +% step(d, h, 3)
  prove corner.hash +% neighbors[probe] == trip.hash
}

spec fn cells_apart(corner: Int, tick: Int) -> Int { (tick >> cell_bits) - (corner >> cell_bits) }

spec fn step(corner: Int, tick: Int, axis: Axis) -> u32 {
  if cells_apart(corner, tick) == 1 { strides[axis] } else { 0 }
}

proof fn hash_moves(corner: Int, tick: Int, axis: Axis) {
  require is_in_window(corner, tick)
  claim 0 <= cells_apart(corner, tick) <= 1
  claim hash_of(tick, axis) == hash_of(corner, axis) +% step(corner, tick, axis)
}

proof fn tag_moves(corner: Int, tick: Int, axis: Axis) {
  require is_in_window(corner, tick)
  claim tag_of(tick, axis) == tag_of(corner, axis) +% (u32(tick - corner) <<% (8 * axis + 1))
}

// Four gaps of under 32 ticks borrow nothing from each other, whatever the corner's tag is.
proof fn tags_add_up(tags: [u32; 4], a: u32, b: u32, c: u32, d: u32) {
  require a < 32, b < 32, c < 32, d < 32
  claim (
    1 +% tags[0] +% tags[1] +% (tags[2] +% tags[3]) +% low_to_high -% (
      1 +% (tags[0] +% (a <<% 1)) +% (tags[1] +% (b <<% 9))
        +% ((tags[2] +% (c <<% 17)) +% (tags[3] +% (d <<% 25)))
    )
  ) & far_bits == 0
}
