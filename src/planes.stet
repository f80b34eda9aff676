// The plane that a sloped triangle lies in.
//
// Of all the places within the margin of a cell, the plane is highest at the cell's *summit*, which
// is one margin straight uphill from its uphill corner. That's rarely at a fraction, so a place is
// used that's so little short of it that the heights of both round up to the same whole number.
part proofs/planes

import big { Integer }
import ./faces { Face, face_of, leftward }
import ./grid { Square }
import ./space { Margin, Point, Spot }
import ./touching { Area, Place, Walk, area_of }

pub type Plane {
  // These go counterclockwise.
  a: Point,
  b: Point,
  c: Point,
  // The height at a.
  base: Int,
  // The triangle's area on the map, doubled. The next three are multiplied by it.
  area: Int,
  // How much the plane rises for each unit to the east, and to the north.
  east: Int,
  north: Int,
  // How much higher it is at a summit than at the uphill corner, rounded up.
  lift: i128,
  // What the move from the corner to the summit adds to `cross` for each edge, rounded down.
  shifts: [Int; 3],
  pub readonly face: ProofOnly<Face>,
  stride: ProofOnly<Fraction>,
}
  claim @lies_under(@face) and @strides_by(@stride, @face.margin)

// The move from an uphill corner to its summit is the plane's `east` and `north`, times this.
type Stride { numerator: Integer, denominator: Integer }

// Positive if the point is to the left of the line.
inline fn cross(from: Point, to: Point, point: Point) -> Int {
  (to.x - from.x) * (point.y - from.y) - (to.y - from.y) * (point.x - from.x)
}

// The square root, rounded down, and what's left over.
fn root_and_rest(n: Integer) -> (i128, i128) {
  claim result.0 * result.0 + result.1 == n.value() and 0 <= result.1 <= 2 * result.0

  root = n.magnitude.sqrt().to_integer().to_i128() else panic("the root is below 2^95")
  wide = Integer.from_i128(root)
  rest = n.sub(wide.mul(wide)).to_i128() else panic("the rest is at most twice the root")

  // The library's root isn't proved.
  if root < 0 or rest < 0 or rest > 2 * root { panic("the root is exact") }
  (root, rest)
}

// The product, rounded down.
fn Stride.times(self, n: i128) -> Int {
  proved require @denominator.value() > 0

  claim @fraction().rounds_to(n, result)

  division = Integer.from_i128(n).mul(@numerator).div_rem_floor(@denominator)
    else panic("a stride's denominator is positive")
  division.quotient.to_int() else panic("this is at most a margin times an edge's length")
}

// Returns none for a triangle that has no area on the map.
pub fn Plane.of(corners: [Spot; 3], margin: Margin) -> Plane? {
  claim if result is some(plane) {
    plane.face == face_of(corners, margin)
      or plane.face == face_of([corners[0], corners[2], corners[1]], margin)
  } else {
    leftward(corners[0].point, corners[1].point, corners[2].point) == 0
  }

  turn = cross(corners[0].point, corners[1].point, corners[2].point)
  if turn == 0 { return none }
  if turn > 0 { return Plane(corners[0], corners[1], corners[2], margin) }
  Plane(corners[0], corners[2], corners[1], margin)
}

fn Plane.new(first: Spot, second: Spot, third: Spot, margin: Margin) -> Plane {
  spec face = Face { a: first, b: second, c: third, margin }
  proved require leftward(first.point, second.point, third.point) > 0

  claim result.face == face

  (a, b, c) = (first.point, second.point, third.point)
  (to_b, to_c) = (second.height - first.height, third.height - first.height)
  east = to_b * (c.y - a.y) - to_c * (b.y - a.y)
  north = to_c * (b.x - a.x) - to_b * (c.x - a.x)
  steepness = i128(east) * east + i128(north) * north

  // The exact lift is a square root. If that isn't whole, root + rest / span is a little less than
  // it, and yet more than the whole number below.
  (root, rest) = root_and_rest(Integer.from_i128(steepness).mul_int(margin * margin))
  span = Integer.from_i128(2 * root + 1)
  stride = Stride {
    numerator: span.mul(Integer.from_i128(root)).add(Integer.from_i128(rest)),
    denominator: span.mul(Integer.from_i128(max(steepness, 1))),
  }

  proof squares_are_not_negative(east, north)
  proof the_stride_is_close(steepness, margin, root, rest, stride.fraction())
  Plane {
    a,
    b,
    c,
    base: first.height,
    area: cross(a, b, c),
    east,
    north,
    lift: if rest > 0 { root + 1 } else { root },
    shifts: [
      stride.times(i128(b.x - a.x) * north - i128(b.y - a.y) * east),
      stride.times(i128(c.x - b.x) * north - i128(c.y - b.y) * east),
      stride.times(i128(a.x - c.x) * north - i128(a.y - c.y) * east),
    ],
    face: proof_only(face),
    stride: proof_only(stride.fraction()),
  }
}

// The lowest whole height, from `least` up, that the triangle doesn't rise above near the square.
// It's none if the summit is higher than `least` but outside the triangle, so that an edge decides.
pub inline fn Plane.height(self, square: Square, least: Int) -> Int? {
  claim if result is some(height) {
    @face.ends_at(area_of(square), least, height)
  } else {
    @face.peaks_on_its_rim(area_of(square))
  }

  corner = Point {
    x: if @east > 0 { square.east } else { square.west },
    y: if @north > 0 { square.north } else { square.south },
  }

  summit =
    i128(@base) * @area + i128(@east) * (corner.x - @a.x) + i128(@north) * (corner.y - @a.y) + @lift
  proof nothing_is_above_the_summit(self, area_of(square), corner, least)
  if summit <= i128(least) * @area { return least }

  is_inside = cross(@a, @b, corner) + @shifts[0] >= 0
    and cross(@b, @c, corner) + @shifts[1] >= 0
    and cross(@c, @a, corner) + @shifts[2] >= 0
  if not is_inside {
    proof an_outer_summit_leaves_the_rim(self, area_of(square), corner)
    return none
  }

  height = Int((summit - 1).floor_div(@area)) + 1
  proof nothing_is_above_the_summit(self, area_of(square), corner, height)
  proof an_inner_summit_counts(self, area_of(square), corner, height - 1)
  height
}
