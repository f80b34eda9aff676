// Why a summit inside the triangle gives its height, and one outside leaves that to the edges.
part of planes

spec data Fraction { numerator: Int, denominator: Int }

spec fn Stride.fraction(self) -> Fraction {
  Fraction { numerator: @numerator.value(), denominator: @denominator.value() }
}

// Whether the fraction of n is `whole` when it's rounded down.
spec fn Fraction.rounds_to(self, n: Int, whole: Int) -> Bool {
  whole * @denominator <= n * @numerator < (whole + 1) * @denominator
}

spec fn Plane.lies_under(self, face: Face) -> Bool {
  (to_b, to_c) = (face.b.height - face.a.height, face.c.height - face.a.height)
  @a == face.a.point
    and @b == face.b.point
    and @c == face.c.point
    and @base == face.a.height
    and @area == leftward(@a, @b, @c)
    and @area > 0
    and @east == to_b * (@c.y - @a.y) - to_c * (@b.y - @a.y)
    and @north == to_c * (@b.x - @a.x) - to_b * (@c.x - @a.x)
}

// Whether the stride is within the margin and gains more than `lift - 1`, and no move within the
// margin gains more than `lift`.
spec fn Fraction.is_close(self, steepness: Int, margin: Int, lift: Int) -> Bool {
  @denominator > 0
    and steepness * @numerator * @numerator <= margin * margin * @denominator * @denominator
    and steepness * @numerator > (lift - 1) * @denominator
    and lift >= 0
    and lift * lift >= margin * margin * steepness
}

// What a move by `east` and `north` adds to how far left of an edge a place is.
spec fn Plane.sweep(self, from: Point, to: Point) -> Int {
  (to.x - from.x) * @north - (to.y - from.y) * @east
}

spec fn Plane.steepness(self) -> Int { @east * @east + @north * @north }

spec fn Plane.strides_by(self, stride: Fraction, margin: Int) -> Bool {
  stride.is_close(@steepness(), margin, @lift)
    and stride.rounds_to(@sweep(@a, @b), @shifts[0])
    and stride.rounds_to(@sweep(@b, @c), @shifts[1])
    and stride.rounds_to(@sweep(@c, @a), @shifts[2])
}

proof fn squares_are_not_negative(x: Int, y: Int) { claim x * x + y * y >= 0 }

proof fn the_stride_is_close(steepness: Int, margin: Int, root: Int, rest: Int, stride: Fraction) {
  spec span = 2 * root + 1

  require steepness >= 0, root * root + rest == steepness * (margin * margin), 0 <= rest < span
  require stride.numerator == span * root + rest, stride.denominator == span * max(steepness, 1)

  claim stride.is_close(steepness, margin, if rest > 0 { root + 1 } else { root })

  if steepness > 0 {
    // A chord of the square root is below it.
    mul_monotonic(rest, span, rest)
    mul_monotonic(
      stride.numerator * stride.numerator,
      steepness * margin * margin * span * span,
      steepness,
    )
  }
}

spec fn Plane.is_uphill(self, corner: Point, area: Area) -> Bool {
  not area.is_empty()
    and corner.x == (if @east > 0 { area.east } else { area.west })
    and corner.y == if @north > 0 { area.north } else { area.south }
}

// The summit's height times the area, rounded up.
spec fn Plane.summit(self, corner: Point) -> Int {
  @base * @area + @east * (corner.x - @a.x) + @north * (corner.y - @a.y) + @lift
}

spec fn weighted_height(face: Face, walk: Walk) -> Int {
  walk.a * face.a.height + walk.b * face.b.height + walk.c * face.c.height
}

// A move within the margin gains no more than the lift.
proof fn move_gains_little(
  east: Int,
  north: Int,
  dx: Int,
  dy: Int,
  margin: Int,
  scale: Int,
  lift: Int,
) {
  require scale > 0, touching.is_within(dx, dy, margin * scale)
  require lift >= 0, lift * lift >= margin * margin * (east * east + north * north)

  claim -(east * dx + north * dy) <= lift * scale

  gain = east * dx + north * dy
  prove gain * gain <= (dx * dx + dy * dy) * (east * east + north * north)
  mul_monotonic(dx * dx + dy * dy, margin * scale * (margin * scale), east * east + north * north)
  touching.smaller_square(gain, lift * scale)
}

proof fn corner_is_highest(rate: Int, value: Int, scale: Int, low: Int, high: Int) {
  require low * scale <= value <= high * scale

  claim rate * value <= rate * (if rate > 0 { high } else { low }) * scale
}

proof fn no_walk_starts_above_the_summit(
  plane: Plane,
  area: Area,
  corner: Point,
  walk: Walk,
  altitude: Int,
) {
  require plane.is_uphill(corner, area), plane.face.outline().leads_into(walk, area)
  require plane.summit(corner) <= altitude * plane.area

  claim not plane.face.starts_above(walk, altitude)

  place = plane.face.outline().place(walk)
  height = weighted_height(plane.face, walk)
  prove height * plane.area
    == plane.base * plane.area * place.scale
      + plane.east * (place.x - walk.dx - plane.a.x * place.scale)
      + plane.north * (place.y - walk.dy - plane.a.y * place.scale)
  move_gains_little(
    plane.east, plane.north, walk.dx, walk.dy, plane.face.margin, place.scale, plane.lift,
  )
  corner_is_highest(plane.east, place.x, place.scale, area.west, area.east)
  corner_is_highest(plane.north, place.y, place.scale, area.south, area.north)
  prove height * plane.area <= plane.summit(corner) * place.scale
  mul_monotonic(plane.summit(corner), altitude * plane.area, place.scale)
}

proof fn nothing_is_above_the_summit(plane: Plane, area: Area, corner: Point, altitude: Int) {
  require plane.is_uphill(corner, area)

  claim if plane.summit(corner) <= altitude * plane.area {
    not plane.face.rises_above(area, altitude)
  }

  if plane.summit(corner) <= altitude * plane.area {
    prove every walk: Walk {
      if plane.face.outline().leads_into(walk, area) { not plane.face.starts_above(walk, altitude) }
    } by {
      no_walk_starts_above_the_summit(plane, area, corner, walk, altitude)
    }
  }
}

// The weight, at the summit, of the triangle's corner that's opposite an edge.
spec fn Plane.weight(self, from: Point, to: Point, corner: Point) -> Int {
  leftward(from, to, corner) * @stride.denominator + @sweep(from, to) * @stride.numerator
}

// The walk from the summit back to the uphill corner.
spec fn Plane.descent(self, corner: Point) -> Walk {
  Walk {
    a: @weight(@b, @c, corner),
    b: @weight(@c, @a, corner),
    c: @weight(@a, @b, corner),
    dx: -@east * @stride.numerator * @area,
    dy: -@north * @stride.numerator * @area,
  }
}

spec fn Plane.has_inner_summit(self, corner: Point) -> Bool {
  leftward(@a, @b, corner) + @shifts[0] >= 0
    and leftward(@b, @c, corner) + @shifts[1] >= 0
    and leftward(@c, @a, corner) + @shifts[2] >= 0
}

proof fn rounding_keeps_the_sign(stride: Fraction, start: Int, sweep: Int, shift: Int) {
  require stride.denominator > 0, stride.rounds_to(sweep, shift)

  claim (start + shift >= 0) == (start * stride.denominator + sweep * stride.numerator >= 0)
}

proof fn the_shifts_place_the_summit(plane: Plane, corner: Point) {
  claim plane.has_inner_summit(corner) == faces.starts_inside(plane.descent(corner))

  (a, b, c) = (plane.a, plane.b, plane.c)
  rounding_keeps_the_sign(plane.stride, leftward(a, b, corner), plane.sweep(a, b), plane.shifts[0])
  rounding_keeps_the_sign(plane.stride, leftward(b, c, corner), plane.sweep(b, c), plane.shifts[1])
  rounding_keeps_the_sign(plane.stride, leftward(c, a, corner), plane.sweep(c, a), plane.shifts[2])
}

proof fn the_stride_is_short(
  east: Int,
  north: Int,
  stride: Fraction,
  margin: Int,
  lift: Int,
  factor: Int,
) {
  require stride.is_close(east * east + north * north, margin, lift)

  claim touching.is_within(
    -east * stride.numerator * factor,
    -north * stride.numerator * factor,
    margin * (factor * stride.denominator),
  )
}

proof fn the_descent_ends_at_the_corner(plane: Plane, corner: Point) {
  spec walk = plane.descent(corner)
  spec scale = plane.area * plane.stride.denominator

  claim plane.face.outline().place(walk)
    == Place { x: corner.x * scale, y: corner.y * scale, scale }
  claim weighted_height(plane.face, walk)
    == (plane.summit(corner) - plane.lift) * plane.stride.denominator
      + plane.steepness() * plane.stride.numerator
}

proof fn overlooks_from_a_corner(
  face: Face,
  walk: Walk,
  scale: Int,
  corner: Point,
  area: Area,
  altitude: Int,
) {
  require scale > 0, area.west <= corner.x <= area.east, area.south <= corner.y <= area.north
  require face.outline().place(walk) == Place { x: corner.x * scale, y: corner.y * scale, scale }
  require touching.is_within(walk.dx, walk.dy, face.margin * scale)
  require weighted_height(face, walk) > altitude * scale

  claim face.overlooks(walk, area, altitude)
}

proof fn the_summit_overlooks(plane: Plane, area: Area, corner: Point, altitude: Int) {
  require plane.is_uphill(corner, area), altitude * plane.area < plane.summit(corner)

  claim plane.face.overlooks(plane.descent(corner), area, altitude)

  (face, stride) = (plane.face, plane.stride)
  the_descent_ends_at_the_corner(plane, corner)
  the_stride_is_short(plane.east, plane.north, stride, face.margin, plane.lift, plane.area)
  overlooks_from_a_corner(
    face,
    plane.descent(corner),
    plane.area * stride.denominator,
    corner,
    area,
    altitude,
  )
}

proof fn an_inner_summit_counts(plane: Plane, area: Area, corner: Point, altitude: Int) {
  require plane.is_uphill(corner, area), plane.has_inner_summit(corner)
  require altitude * plane.area < plane.summit(corner)

  claim plane.face.rises_above(area, altitude)

  the_shifts_place_the_summit(plane, corner)
  the_summit_overlooks(plane, area, corner, altitude)
  faces.rises_by(plane.face, plane.descent(corner), area, altitude)
}

// If a point of the face is above an altitude, so is the summit, and so is the way between them.
proof fn an_outer_summit_leaves_the_rim(plane: Plane, area: Area, corner: Point) {
  spec face = plane.face

  require plane.is_uphill(corner, area), not plane.has_inner_summit(corner)

  claim face.peaks_on_its_rim(area)

  the_shifts_place_the_summit(plane, corner)
  prove every altitude: Int {
    if face.rises_above(area, altitude) { face.rim_rises_above(area, altitude) }
  } by {
    nothing_is_above_the_summit(plane, area, corner, altitude)
    the_summit_overlooks(plane, area, corner, altitude)
    prove every walk: Walk {
      if face.outline().leads_into(walk, area) and face.starts_above(walk, altitude) {
        face.rim_rises_above(area, altitude)
      }
    } by {
      faces.the_way_out_crosses_the_rim(face, walk, plane.descent(corner), area, altitude)
    }
  }
}
