// Why a widened triangle really gets as far as a flank's reach. The proof gives the walk there.
part of widened

spec fn is_side_of(shape: WideTriangle, side: Side) -> Bool {
  side.widens(side.from, side.to, shape.margin)
    and ((side.from == shape.a and side.to == shape.b)
      or (side.from == shape.b and side.to == shape.c)
      or (side.from == shape.a and side.to == shape.c))
}

// A walk that starts on the side, whose ends have the weights `back` and `forth`.
proof fn walk_from_the_side(
  shape: WideTriangle,
  side: Side,
  back: Int,
  forth: Int,
  dx: Int,
  dy: Int,
  x: Int,
  y: Int,
) {
  require is_side_of(shape, side), back >= 0, forth >= 0, back + forth > 0
  require touching.is_within(dx, dy, shape.margin * (back + forth))
  require back * side.from.x + forth * side.to.x + dx >= x * (back + forth)
  require back * side.from.y + forth * side.to.y + dy == y * (back + forth)

  claim shape.gets_to(x, y)

  if side.from == shape.a and side.to == shape.b {
    touching.gets_there_by(shape, Walk { a: back, b: forth, c: 0, dx, dy }, x, y)
  } else if side.from == shape.b and side.to == shape.c {
    touching.gets_there_by(shape, Walk { a: 0, b: back, c: forth, dx, dy }, x, y)
  } else {
    touching.gets_there_by(shape, Walk { a: back, b: 0, c: forth, dx, dy }, x, y)
  }
}

// A walk at right angles to the side, whose length is the side's times share / whole.
proof fn walk_straight_out(
  shape: WideTriangle,
  side: Side,
  share: Int,
  whole: Int,
  x: Int,
  y: Int,
) {
  spec forth = (y - side.from.y) * whole + share * side.dx()

  require is_side_of(shape, side), side.dy() > 0, whole > 0, 0 <= forth <= whole * side.dy()
  require share * share * side.length_squared() <= shape.margin * shape.margin * (whole * whole)
  require side.offset(x, y) <= side.push, side.push * whole <= share * side.length_squared()

  claim shape.gets_to(x, y)

  dy = side.dy()
  touching.move_scales(share * dy, -share * side.dx(), shape.margin * whole, dy)
  mul_monotonic(side.offset(x, y), side.push, whole)
  walk_from_the_side(
    shape,
    side,
    whole * dy - forth,
    forth,
    share * dy * dy,
    -share * side.dx() * dy,
    x,
    y,
  )
}

// The push is rounded down, so it moves the edge no further north or south than the margin does.
proof fn push_drops_less(
  rise: Int,
  drop: Int,
  push: Int,
  width: Int,
  length_squared: Int,
  margin: Int,
) {
  require is_root(drop, margin * margin * (width * width), length_squared), rise > drop
  require is_root(push, margin * margin * length_squared, 1), length_squared > 0

  claim -(rise * length_squared) <= push * width <= rise * length_squared

  mul_monotonic(push * push, margin * margin * length_squared, width * width)
  mul_monotonic(margin * margin * (width * width), rise * rise * length_squared, length_squared)
}

// The walk goes out by the push, or a little further if it would have to start beyond an end.
proof fn straight_part_gets_there(shape: WideTriangle, side: Side, x: Int, y: Int) {
  require is_side_of(shape, side), side.from.y + side.shift <= y < side.to.y + side.shift
  require side.offset(x, y) <= side.push

  claim shape.gets_to(x, y)

  (dx, dy, length_squared, margin) = (side.dx(), side.dy(), side.length_squared(), shape.margin)
  rise = y - side.from.y
  drop = side.drop()
  push_drops_less(
    if dx >= 0 { dy - rise } else { rise },
    drop,
    side.push,
    dx,
    length_squared,
    margin,
  )
  forth = rise * length_squared + side.push * dx
  if forth < 0 {
    root_splits(drop, margin * margin * (dx * dx), length_squared, -rise)
    walk_straight_out(shape, side, -rise, dx, x, y)
  } else if forth > length_squared * dy {
    root_splits(drop, margin * margin * (dx * dx), length_squared, rise - dy)
    walk_straight_out(shape, side, rise - dy, -dx, x, y)
  } else {
    walk_straight_out(shape, side, side.push, length_squared, x, y)
  }
}

proof fn side_gets_there(shape: WideTriangle, side: Side, x: Int, y: Int) {
  require is_side_of(shape, side), side.ends_at(shape.margin, x, y)

  claim shape.gets_to(x, y)

  if y < side.from.y + side.shift {
    walk_from_the_side(shape, side, 1, 0, x - side.from.x, y - side.from.y, x, y)
  } else if y >= side.to.y + side.shift {
    walk_from_the_side(shape, side, 0, 1, x - side.to.x, y - side.to.y, x, y)
  } else {
    straight_part_gets_there(shape, side, x, y)
  }
}

proof fn flank_gets_there(flank: Flank, shape: WideTriangle, x: Int, y: Int) {
  require flank.traces(shape), flank.ends_at(shape.margin, x, y)

  claim shape.gets_to(x, y)

  side_gets_there(
    shape,
    if y < flank.upper.from.y + flank.upper.shift { flank.lower } else { flank.upper },
    x,
    y,
  )
}

// The cells that are touched are those between the two flanks' reaches.
proof fn touched_between_the_flanks(widened: Widened, west: Int, east: Int, area: Area) {
  spec shape = widened.shape
  spec east_y = widened.east.widest_y(area.south, area.north)
  spec west_y = widened.mirrored_west.widest_y(area.south, area.north)

  require area.west <= area.east, area.south <= area.north
  require widened.east.ends_at(shape.margin, east, east_y)
  require widened.mirrored_west.ends_at(shape.margin, -west, west_y)

  claim shape.touches(area) == (area.west <= east and area.east >= west)

  if area.west > east {
    nothing_beyond_the_reach(widened.east, shape, east, east_y, area)
  } else if area.east < west {
    touching.mirror_touches(shape, area)
    nothing_beyond_the_reach(
      widened.mirrored_west,
      shape.mirrored(),
      -west,
      west_y,
      area.mirrored(),
    )
  } else {
    flank_gets_there(widened.east, shape, east, east_y)

    // The west end is the east end of the mirror image.
    flank_gets_there(widened.mirrored_west, shape.mirrored(), -west, west_y)
    touching.touches_between(shape, west, west_y, east, east_y, area)
  }
}
