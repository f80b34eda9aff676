// Facts about widened triangles that don't depend on how they're drawn.
part of touching

pub proof fn touches_by(shape: WideTriangle, walk: Walk, area: Area) {
  require shape.leads_into(walk, area)

  claim shape.touches(area)
}

pub proof fn touches_near_a_corner(
  shape: WideTriangle,
  corner: Point,
  dx: Int,
  dy: Int,
  area: Area,
) {
  require corner == shape.a or corner == shape.b or corner == shape.c,
    is_within(dx, dy, shape.margin)
  require area.holds(whole_place(corner.x + dx, corner.y + dy))

  claim shape.touches(area)

  if corner == shape.a {
    touches_by(shape, Walk { a: 1, b: 0, c: 0, dx, dy }, area)
  } else if corner == shape.b {
    touches_by(shape, Walk { a: 0, b: 1, c: 0, dx, dy }, area)
  } else {
    touches_by(shape, Walk { a: 0, b: 0, c: 1, dx, dy }, area)
  }
}

// Whether a dot product with the direction x, y stands for more than the margin.
pub spec fn exceeds(product: Int, margin: Int, x: Int, y: Int) -> Bool {
  product > 0 and product * product > margin * margin * (x * x + y * y)
}

// Whether no corner is further than `from` in the direction x, y.
pub spec fn WideTriangle.is_behind(self, from: Point, x: Int, y: Int) -> Bool {
  x * (@a.x - from.x) + y * (@a.y - from.y) <= 0
    and x * (@b.x - from.x) + y * (@b.y - from.y) <= 0
    and x * (@c.x - from.x) + y * (@c.y - from.y) <= 0
}

// A move within the margin gains no more than the margin in any direction.
proof fn move_falls_short(dx: Int, dy: Int, x: Int, y: Int, product: Int, margin: Int, scale: Int) {
  require scale > 0, is_within(dx, dy, margin * scale), exceeds(product, margin, x, y)

  claim x * dx + y * dy < product * scale

  gain = x * dx + y * dy
  prove gain * gain <= (dx * dx + dy * dy) * (x * x + y * y)
  mul_monotonic(dx * dx + dy * dy, margin * scale * (margin * scale), x * x + y * y)
  smaller_square(gain, product * scale)
}

pub proof fn smaller_square(a: Int, b: Int) {
  require b >= 0

  claim if a * a < b * b { -b < a < b }
  claim if a * a <= b * b { -b <= a <= b }
}

// A line that's further than the margin from the triangle keeps it from an area that's on the
// other side. The line passes through x, y, at right angles to nx, ny.
pub proof fn fence_keeps_out(
  shape: WideTriangle,
  from: Point,
  nx: Int,
  ny: Int,
  x: Int,
  y: Int,
  area: Area,
) {
  require shape.is_behind(from, nx, ny)
  require exceeds(nx * (x - from.x) + ny * (y - from.y), shape.margin, nx, ny)
  require nx <= 0 or x <= area.west, nx >= 0 or x >= area.east
  require ny <= 0 or y <= area.south, ny >= 0 or y >= area.north

  claim not shape.touches(area)

  prove every walk: Walk { not shape.leads_into(walk, area) } by {
    place = shape.place(walk)
    product = nx * (x - from.x) + ny * (y - from.y)
    move_falls_short(walk.dx, walk.dy, nx, ny, product, shape.margin, place.scale)
    mul_monotonic(nx * (shape.a.x - from.x) + ny * (shape.a.y - from.y), 0, walk.a)
    mul_monotonic(nx * (shape.b.x - from.x) + ny * (shape.b.y - from.y), 0, walk.b)
    mul_monotonic(nx * (shape.c.x - from.x) + ny * (shape.c.y - from.y), 0, walk.c)
    stays_beyond(place.x, place.scale, area.west, area.east, x, nx)
    stays_beyond(place.y, place.scale, area.south, area.north, y, ny)
  }
}

proof fn stays_beyond(value: Int, scale: Int, low: Int, high: Int, limit: Int, direction: Int) {
  require scale > 0, low * scale <= value <= high * scale
  require direction <= 0 or limit <= low, direction >= 0 or limit >= high

  claim direction * (value - limit * scale) >= 0
}

// Whether the area comes within the margin of the rectangle around the corners.
pub spec fn WideTriangle.is_near(self, area: Area) -> Bool {
  area.west <= max(@a.x, max(@b.x, @c.x)) + @margin
    and area.east >= min(@a.x, min(@b.x, @c.x)) - @margin
    and area.south <= max(@a.y, max(@b.y, @c.y)) + @margin
    and area.north >= min(@a.y, min(@b.y, @c.y)) - @margin
}

pub proof fn touches_only_nearby(shape: WideTriangle, area: Area) {
  require shape.touches(area)

  claim shape.is_near(area)

  corner_limits(shape, shape.a, area)
  corner_limits(shape, shape.b, area)
  corner_limits(shape, shape.c, area)
}

proof fn corner_limits(shape: WideTriangle, corner: Point, area: Area) {
  require shape.touches(area)

  claim if shape.is_behind(corner, 1, 0) { area.west <= corner.x + shape.margin }
  claim if shape.is_behind(corner, -1, 0) { area.east >= corner.x - shape.margin }
  claim if shape.is_behind(corner, 0, 1) { area.south <= corner.y + shape.margin }
  claim if shape.is_behind(corner, 0, -1) { area.north >= corner.y - shape.margin }

  beyond = shape.margin + 1
  if shape.is_behind(corner, 1, 0) and area.west >= corner.x + beyond {
    fence_keeps_out(shape, corner, 1, 0, corner.x + beyond, 0, area)
  }

  if shape.is_behind(corner, -1, 0) and area.east <= corner.x - beyond {
    fence_keeps_out(shape, corner, -1, 0, corner.x - beyond, 0, area)
  }

  if shape.is_behind(corner, 0, 1) and area.south >= corner.y + beyond {
    fence_keeps_out(shape, corner, 0, 1, 0, corner.y + beyond, area)
  }

  if shape.is_behind(corner, 0, -1) and area.north <= corner.y - beyond {
    fence_keeps_out(shape, corner, 0, -1, 0, corner.y - beyond, area)
  }
}

pub spec fn Area.mirrored(self) -> Area { Area { ..self, west: -@east, east: -@west } }

pub spec fn WideTriangle.mirrored(self) -> WideTriangle {
  WideTriangle {
    a: Point { x: -@a.x, y: @a.y },
    b: Point { x: -@b.x, y: @b.y },
    c: Point { x: -@c.x, y: @c.y },
    margin: @margin,
  }
}

pub proof fn mirror_touches(shape: WideTriangle, area: Area) {
  claim if shape.touches(area) { shape.mirrored().touches(area.mirrored()) }

  prove every walk: Walk {
    if shape.leads_into(walk, area) { shape.mirrored().touches(area.mirrored()) }
  } by {
    touches_by(shape.mirrored(), Walk { ..walk, dx: -walk.dx }, area.mirrored())
  }
}

// The order of the corners doesn't matter.
proof fn corners_swap(a: Point, b: Point, c: Point, margin: Margin, area: Area) {
  spec shape = WideTriangle { a, b, c, margin }
  spec first_two = WideTriangle { a: b, b: a, c, margin }
  spec last_two = WideTriangle { a, b: c, c: b, margin }
  claim if shape.touches(area) { first_two.touches(area) and last_two.touches(area) }

  prove every walk: Walk {
    if shape.leads_into(walk, area) { first_two.touches(area) and last_two.touches(area) }
  } by {
    touches_by(first_two, Walk { ..walk, a: walk.b, b: walk.a }, area)
    touches_by(last_two, Walk { ..walk, b: walk.c, c: walk.b }, area)
  }
}

pub spec fn WideTriangle.has_the_corners_of(self, other: WideTriangle) -> Bool {
  (a, b, c) = (other.a, other.b, other.c)
  [(a, b, c), (a, c, b), (b, a, c), (b, c, a), (c, a, b), (c, b, a)].has((@a, @b, @c))
}

pub proof fn any_order_touches(shape: WideTriangle, other: WideTriangle, area: Area) {
  require shape.has_the_corners_of(other), shape.margin == other.margin

  claim shape.touches(area) == other.touches(area)

  (a, b, c) = (other.a, other.b, other.c)
  corners_swap(a, b, c, other.margin, area)
  corners_swap(a, c, b, other.margin, area)
  corners_swap(b, a, c, other.margin, area)
}

// Whether the walk ends at y, and at x or further east.
pub spec fn WideTriangle.leads_past(self, walk: Walk, x: Int, y: Int) -> Bool {
  place = @place(walk)
  @allows(walk) and place.x >= x * place.scale and place.y == y * place.scale
}

pub spec fn WideTriangle.gets_to(self, x: Int, y: Int) -> Bool {
  opaque

  any walk: Walk { @leads_past(walk, x, y) }
}

pub proof fn gets_there_by(shape: WideTriangle, walk: Walk, x: Int, y: Int) {
  require shape.leads_past(walk, x, y)

  claim shape.gets_to(x, y)
}

pub proof fn moves_add(dx: Int, dy: Int, distance: Int, ex: Int, ey: Int, other: Int) {
  require distance >= 0, other >= 0, is_within(dx, dy, distance), is_within(ex, ey, other)

  claim is_within(dx + ex, dy + ey, distance + other)

  dot = dx * ex + dy * ey
  prove dot * dot <= (dx * dx + dy * dy) * (ex * ex + ey * ey)
  product_grows(dx * dx + dy * dy, ex * ex + ey * ey, distance * distance, other * other)
  smaller_square(dot, distance * other)
}

pub proof fn move_scales(dx: Int, dy: Int, distance: Int, factor: Int) {
  require is_within(dx, dy, distance)

  claim is_within(dx * factor, dy * factor, distance * factor)
}

pub spec fn blend(one: Walk, weight: Int, other: Walk, other_weight: Int) -> Walk {
  Walk {
    a: one.a * weight + other.a * other_weight,
    b: one.b * weight + other.b * other_weight,
    c: one.c * weight + other.c * other_weight,
    dx: one.dx * weight + other.dx * other_weight,
    dy: one.dy * weight + other.dy * other_weight,
  }
}

// A widened triangle is convex.
proof fn blend_is_allowed(
  shape: WideTriangle,
  one: Walk,
  weight: Int,
  other: Walk,
  other_weight: Int,
) {
  require shape.allows(one), shape.allows(other), weight > 0, other_weight >= 0

  spec walk = blend(one, weight, other, other_weight)
  claim shape.allows(walk)
  claim shape.place(walk).x == shape.place(one).x * weight + shape.place(other).x * other_weight
  claim shape.place(walk).y == shape.place(one).y * weight + shape.place(other).y * other_weight
  claim shape.place(walk).scale
    == shape.place(one).scale * weight + shape.place(other).scale * other_weight

  distance = shape.margin * shape.place(one).scale
  other_distance = shape.margin * shape.place(other).scale
  move_scales(one.dx, one.dy, distance, weight)
  move_scales(other.dx, other.dy, other_distance, other_weight)
  moves_add(
    one.dx * weight,
    one.dy * weight,
    distance * weight,
    other.dx * other_weight,
    other.dy * other_weight,
    other_distance * other_weight,
  )
}

// On the way from a place that isn't west of the area to one that isn't east of it, one meets it.
proof fn touches_between_walks(shape: WideTriangle, eastward: Walk, westward: Walk, area: Area) {
  spec one = shape.place(eastward)
  spec other = shape.place(westward)

  require shape.allows(eastward), shape.allows(westward), area.west <= area.east
  require one.x >= area.west * one.scale, other.x <= area.east * other.scale
  require area.south * one.scale <= one.y <= area.north * one.scale
  require area.south * other.scale <= other.y <= area.north * other.scale

  claim shape.touches(area)

  if other.x < area.west * other.scale {
    // This blend ends on the area's west edge.
    weight = area.west * other.scale - other.x
    other_weight = one.x - area.west * one.scale
    blend_is_allowed(shape, eastward, weight, westward, other_weight)
    blend_is_inside(
      one,
      other,
      shape.place(blend(eastward, weight, westward, other_weight)),
      weight,
      other_weight,
      area,
    )
  }
}

proof fn blend_is_inside(
  one: Place,
  other: Place,
  place: Place,
  weight: Int,
  other_weight: Int,
  area: Area,
) {
  require area.west <= area.east, place.scale > 0
  require weight == area.west * other.scale - other.x, weight > 0
  require other_weight == one.x - area.west * one.scale, other_weight >= 0
  require area.south * one.scale <= one.y <= area.north * one.scale
  require area.south * other.scale <= other.y <= area.north * other.scale
  require place.x == one.x * weight + other.x * other_weight
  require place.y == one.y * weight + other.y * other_weight
  require place.scale == one.scale * weight + other.scale * other_weight

  claim area.holds(place)
}

// If the shape gets far enough both east and west within a row, it touches the area between.
pub proof fn touches_between(
  shape: WideTriangle,
  west: Int,
  west_y: Int,
  east: Int,
  east_y: Int,
  area: Area,
) {
  require shape.gets_to(east, east_y), shape.mirrored().gets_to(-west, west_y)
  require area.west <= area.east, area.west <= east, area.east >= west
  require area.south <= west_y <= area.north, area.south <= east_y <= area.north

  claim shape.touches(area)

  prove every eastward: Walk {
    if shape.leads_past(eastward, east, east_y) { shape.touches(area) }
  } by {
    prove every image: Walk {
      if shape.mirrored().leads_past(image, -west, west_y) { shape.touches(area) }
    } by {
      westward = Walk { ..image, dx: -image.dx }
      touches_between_walks(shape, eastward, westward, area)
    }
  }
}
