// Why no cell beyond a flank's reach is touched.
//
// The proof puts a fence between the triangle and the first whole x beyond the reach: a line that's
// further than the margin from all three corners. It runs along an edge, or else faces a corner.
part of widened

spec fn Side.dx(self) -> Int { @to.x - @from.x }

spec fn Side.dy(self) -> Int { @to.y - @from.y }

spec fn Side.length_squared(self) -> Int { @dx() * @dx() + @dy() * @dy() }

// How far north or south the margin moves the edge, rounded down.
spec fn Side.drop(self) -> Int {
  if @dx() >= 0 { -@shift } else { @shift - 1 }
}

// Whether `root` is the square root of a fraction, rounded down.
spec fn is_root(root: Int, numerator: Int, denominator: Int) -> Bool {
  root >= 0 and root * root * denominator <= numerator < (root + 1) * (root + 1) * denominator
}

// Whether the side is the given edge, pushed out by the margin.
spec fn Side.widens(self, from: Point, to: Point, margin: Int) -> Bool {
  @from == from
    and @to == to
    and is_root(@push, margin * margin * @length_squared(), 1)
    and if from == to {
      @shift == 0
    } else {
      is_root(@drop(), margin * margin * (@dx() * @dx()), @length_squared())
    }
}

// Whether the circle around `center` gets as far east as x at y, but not as far as x + 1.
spec fn arc_ends_at(center: Point, margin: Int, x: Int, y: Int) -> Bool {
  is_root(x - center.x, margin * margin - (y - center.y) * (y - center.y), 1)
}

// How far east of the edge's line a point is, times the edge's length.
spec fn Side.offset(self, x: Int, y: Int) -> Int { @dy() * (x - @from.x) - @dx() * (y - @from.y) }

spec fn Side.ends_at(self, margin: Int, x: Int, y: Int) -> Bool {
  if y < @from.y + @shift { return arc_ends_at(@from, margin, x, y) }
  if y >= @to.y + @shift { return arc_ends_at(@to, margin, x, y) }
  @offset(x, y) <= @push < @offset(x + 1, y)
}

spec fn Flank.ends_at(self, margin: Int, x: Int, y: Int) -> Bool {
  if y < @upper.from.y + @upper.shift {
    @lower.ends_at(margin, x, y)
  } else {
    @upper.ends_at(margin, x, y)
  }
}

spec fn Flank.widest_y(self, south: Int, north: Int) -> Int { min(max(@eastmost_y, south), north) }

spec fn has_corner(shape: WideTriangle, point: Point) -> Bool {
  point == shape.a or point == shape.b or point == shape.c
}

spec fn is_eastmost_y(shape: WideTriangle, y: Int) -> Bool {
  east = max(shape.a.x, max(shape.b.x, shape.c.x))
  (shape.a.x == east and shape.a.y == y)
    or (shape.b.x == east and shape.b.y == y)
    or (shape.c.x == east and shape.c.y == y)
}

// Positive if the middle corner is east of the edge between the other two.
spec fn bulge(shape: WideTriangle) -> Int {
  (shape.b.x - shape.a.x) * (shape.c.y - shape.a.y)
    - (shape.b.y - shape.a.y) * (shape.c.x - shape.a.x)
}

// Whether the east side of the triangle is the one edge from its lowest corner to its highest.
spec fn has_straight_flank(shape: WideTriangle) -> Bool {
  bulge(shape) <= 0 and shape.b.x <= max(shape.a.x, shape.c.x)
}

// Whether the flank is that of the triangle, whose corners are in order from south to north.
spec fn Flank.traces(self, shape: WideTriangle) -> Bool {
  shape.a.y <= shape.b.y <= shape.c.y
    and is_eastmost_y(shape, @eastmost_y)
    and if has_straight_flank(shape) {
      @lower.widens(shape.a, shape.c, shape.margin) and @upper == @lower
    } else {
      @lower.widens(shape.a, shape.b, shape.margin)
        and @upper.widens(shape.b, shape.c, shape.margin)
    }
}

// Whether x, y is further than the margin from the triangle, on a fence whose normal nx, ny leans
// north or south only as y does from `corner`.
spec fn is_fence(shape: WideTriangle, corner: Point, nx: Int, ny: Int, x: Int, y: Int) -> Bool {
  nx > 0
    and has_corner(shape, corner)
    and shape.is_behind(corner, nx, ny)
    and exceeds(nx * (x - corner.x) + ny * (y - corner.y), shape.margin, nx, ny)
    and (ny <= 0 or y > corner.y)
    and (ny >= 0 or y < corner.y)
}

// Whether the area starts at x or beyond, and y is as near as it comes to the eastmost corner.
spec fn starts_beyond(area: Area, eastmost_y: Int, x: Int, y: Int) -> Bool {
  x <= area.west and y == min(max(eastmost_y, area.south), area.north)
}

// The fence leans away from the eastmost corner, so the whole area is behind it.
proof fn fence_is_enough(
  shape: WideTriangle,
  corner: Point,
  nx: Int,
  ny: Int,
  x: Int,
  y: Int,
  eastmost_y: Int,
  area: Area,
) {
  require is_fence(shape, corner, nx, ny, x, y)
  require is_eastmost_y(shape, eastmost_y), starts_beyond(area, eastmost_y, x, y)

  claim not shape.touches(area)

  east = max(shape.a.x, max(shape.b.x, shape.c.x))
  prove nx * (east - corner.x) + ny * (eastmost_y - corner.y) <= 0
  touching.fence_keeps_out(shape, corner, nx, ny, x, y, area)
}

// Whether the side's own line makes a fence at x, y.
spec fn Side.fences(self, margin: Int, x: Int, y: Int) -> Bool {
  @dy() > 0
    and exceeds(@offset(x, y), margin, @dy(), -@dx())
    and (@dx() >= 0 or y > @from.y)
    and (@dx() <= 0 or y < @to.y)
}

// How far a point is along the side from a corner, times the side's length.
spec fn Side.along(self, corner: Point, x: Int, y: Int) -> Int {
  (x - corner.x) * @dx() + (y - corner.y) * @dy()
}

proof fn root_of_quotient(root: Int, numerator: Int, denominator: Int) {
  require numerator >= 0, denominator > 0, is_root(root, numerator / denominator, 1)

  claim is_root(root, numerator, denominator)
}

proof fn root_splits(root: Int, numerator: Int, denominator: Int, n: Int) {
  require is_root(root, numerator, denominator), n >= 0

  claim (n <= root) == (n * n * denominator <= numerator)
}

// Just beyond the arc around one of the side's ends, a point is on the same side of that end as the
// arc is, unless the side's line makes a fence there.
proof fn beyond_the_arc(side: Side, corner: Point, margin: Margin, x: Int, y: Int) {
  require side.widens(side.from, side.to, margin), side.dy() >= 0
  require corner == side.from or corner == side.to
  require arc_ends_at(corner, margin, x, y)

  claim if corner == side.from and y < corner.y + side.shift {
    side.along(corner, x + 1, y) <= 0 or side.fences(margin, x + 1, y)
  }

  claim if corner == side.to and y >= corner.y + side.shift {
    side.along(corner, x + 1, y) >= 0 or side.fences(margin, x + 1, y)
  }

  run = x + 1 - corner.x
  rise = y - corner.y
  dx = side.dx()
  dy = side.dy()
  if side.from != side.to {
    // The two slopes are mirror images.
    (width, lean) = if dx >= 0 { (dx, -rise) } else { (-dx, rise) }
    arc_meets_the_edge(run, lean, width, dy, margin, side.drop())
    exceeds_is_symmetric(dy * run + width * lean, side.offset(x + 1, y), margin, dy, width, -dx)
  }
}

proof fn exceeds_is_symmetric(product: Int, same: Int, margin: Int, x: Int, y: Int, flipped: Int) {
  require product == same, flipped == y or flipped == -y

  claim exceeds(product, margin, x, y) == exceeds(same, margin, x, flipped)
}

// Where the arc is no steeper than the edge, a point beyond it is no further back along the edge.
// Elsewhere it's no further on, unless rounding has carried it past the edge.
proof fn arc_meets_the_edge(run: Int, rise: Int, dx: Int, dy: Int, margin: Int, drop: Int) {
  require run > 0, dx >= 0, dy >= 0, margin >= 0
  require rise * rise <= margin * margin < run * run + rise * rise
  require is_root(drop, margin * margin * (dx * dx), dx * dx + dy * dy)

  claim if rise <= drop { rise * dy <= run * dx }
  claim if rise > drop and rise * dy < run * dx {
    dy > 0 and exceeds(dy * run + dx * rise, margin, dy, dx)
  }

  if rise >= 0 {
    root_splits(drop, margin * margin * (dx * dx), dx * dx + dy * dy, rise)
    if rise <= drop {
      mul_monotonic(margin * margin, run * run + rise * rise, dx * dx)
    }
  }
}

// Just beyond a side, either its line makes a fence, or the point faces one of its ends.
proof fn beyond_the_side(side: Side, margin: Margin, x: Int, y: Int) {
  require side.widens(side.from, side.to, margin), side.dy() >= 0, side.ends_at(margin, x, y)

  claim side.fences(margin, x + 1, y)
    or (arc_ends_at(side.from, margin, x, y)
      and side.along(side.from, x + 1, y) <= 0
      and y < side.from.y + side.shift)
    or (arc_ends_at(side.to, margin, x, y)
      and side.along(side.to, x + 1, y) >= 0
      and y >= side.to.y + side.shift)

  if y < side.from.y + side.shift {
    beyond_the_arc(side, side.from, margin, x, y)
  } else if y >= side.to.y + side.shift {
    beyond_the_arc(side, side.to, margin, x, y)
  } else {
    root_splits(side.push, margin * margin * side.length_squared(), 1, side.offset(x + 1, y))
  }
}

proof fn side_keeps_out(
  shape: WideTriangle,
  side: Side,
  x: Int,
  y: Int,
  eastmost_y: Int,
  area: Area,
) {
  require side.fences(shape.margin, x, y), has_corner(shape, side.from), has_corner(shape, side.to)
  require shape.is_behind(side.from, side.dy(), -side.dx())
  require is_eastmost_y(shape, eastmost_y), starts_beyond(area, eastmost_y, x, y)

  claim not shape.touches(area)

  if side.dx() < 0 {
    fence_is_enough(shape, side.from, side.dy(), -side.dx(), x, y, eastmost_y, area)
  } else {
    fence_is_enough(shape, side.to, side.dy(), -side.dx(), x, y, eastmost_y, area)
  }
}

proof fn corner_keeps_out(
  shape: WideTriangle,
  corner: Point,
  x: Int,
  y: Int,
  eastmost_y: Int,
  area: Area,
) {
  require arc_ends_at(corner, shape.margin, x, y), has_corner(shape, corner)
  require shape.is_behind(corner, x + 1 - corner.x, y - corner.y)
  require is_eastmost_y(shape, eastmost_y), starts_beyond(area, eastmost_y, x + 1, y)

  claim not shape.touches(area)

  run = x + 1 - corner.x
  rise = y - corner.y
  scaling_keeps_order(shape.margin * shape.margin, run * run + rise * rise, run * run + rise * rise)
  fence_is_enough(shape, corner, run, rise, x + 1, y, eastmost_y, area)
}

// On a straight flank, the middle corner is behind whatever faces east and has the others behind
// it.
proof fn middle_is_behind(shape: WideTriangle, corner: Point, nx: Int, ny: Int) {
  require shape.a.y <= shape.b.y <= shape.c.y, has_straight_flank(shape), nx > 0
  require nx * (shape.a.x - corner.x) + ny * (shape.a.y - corner.y) <= 0
  require nx * (shape.c.x - corner.x) + ny * (shape.c.y - corner.y) <= 0

  claim shape.is_behind(corner, nx, ny)

  if shape.a.y < shape.c.y { mul_monotonic(bulge(shape), 0, nx) }
}

// On a bent flank, the upper edge leans further west than the lower one.
proof fn flank_is_convex(shape: WideTriangle, nx: Int, ny: Int) {
  require shape.a.y <= shape.b.y <= shape.c.y, not has_straight_flank(shape), nx > 0

  spec lower = nx * (shape.b.x - shape.a.x) + ny * (shape.b.y - shape.a.y)
  spec upper = nx * (shape.c.x - shape.b.x) + ny * (shape.c.y - shape.b.y)
  claim bulge(shape) >= 0
  claim if lower <= 0 { upper <= 0 }
  claim if upper >= 0 { lower >= 0 }
}

proof fn nothing_beyond_the_reach(flank: Flank, shape: WideTriangle, x: Int, y: Int, area: Area) {
  require flank.traces(shape), flank.ends_at(shape.margin, x, y)
  require starts_beyond(area, flank.eastmost_y, x + 1, y)

  claim not shape.touches(area)

  if has_straight_flank(shape) {
    beyond_a_straight_flank(flank.lower, shape, x, y, flank.eastmost_y, area)
  } else {
    beyond_a_bent_flank(flank, shape, x, y, area)
  }
}

proof fn beyond_a_straight_flank(
  side: Side,
  shape: WideTriangle,
  x: Int,
  y: Int,
  eastmost_y: Int,
  area: Area,
) {
  require shape.a.y <= shape.b.y <= shape.c.y, has_straight_flank(shape)
  require side.widens(shape.a, shape.c, shape.margin), side.ends_at(shape.margin, x, y)
  require is_eastmost_y(shape, eastmost_y), starts_beyond(area, eastmost_y, x + 1, y)

  claim not shape.touches(area)

  beyond_the_side(side, shape.margin, x, y)
  if side.fences(shape.margin, x + 1, y) {
    side_keeps_out(shape, side, x + 1, y, eastmost_y, area)
  } else {
    corner = if y < side.from.y + side.shift { shape.a } else { shape.c }
    middle_is_behind(shape, corner, x + 1 - corner.x, y - corner.y)
    corner_keeps_out(shape, corner, x, y, eastmost_y, area)
  }
}

proof fn beyond_a_bent_flank(flank: Flank, shape: WideTriangle, x: Int, y: Int, area: Area) {
  require flank.traces(shape), not has_straight_flank(shape), flank.ends_at(shape.margin, x, y)
  require starts_beyond(area, flank.eastmost_y, x + 1, y)

  claim not shape.touches(area)

  is_lower = y < shape.b.y + flank.upper.shift
  side = if is_lower { flank.lower } else { flank.upper }
  beyond_the_side(side, shape.margin, x, y)
  flank_is_convex(shape, 1, 0)
  if flank.lower.fences(shape.margin, x + 1, y) {
    side_keeps_out(shape, flank.lower, x + 1, y, flank.eastmost_y, area)
  } else if flank.upper.fences(shape.margin, x + 1, y) {
    side_keeps_out(shape, flank.upper, x + 1, y, flank.eastmost_y, area)
  } else if not is_lower {
    flank_is_convex(shape, x + 1 - shape.c.x, y - shape.c.y)
    corner_keeps_out(shape, shape.c, x, y, flank.eastmost_y, area)
  } else if y < shape.a.y + flank.lower.shift {
    flank_is_convex(shape, x + 1 - shape.a.x, y - shape.a.y)
    corner_keeps_out(shape, shape.a, x, y, flank.eastmost_y, area)
  } else {
    beyond_the_arc(flank.upper, shape.b, shape.margin, x, y)
    corner_keeps_out(shape, shape.b, x, y, flank.eastmost_y, area)
  }
}
