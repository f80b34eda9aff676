// Facts about faces that don't depend on how their heights are found.
part of faces

pub proof fn rises_by(face: Face, walk: Walk, area: Area, altitude: Int) {
  require face.outline().leads_into(walk, area), face.starts_above(walk, altitude)

  claim face.rises_above(area, altitude)
}

pub spec fn Face.lowest(self) -> Int { min(@a.height, min(@b.height, @c.height)) }

pub spec fn Face.highest(self) -> Int { max(@a.height, max(@b.height, @c.height)) }

// Comes down from an altitude for as long as the face stays under it.
spec fn Face.height_from(self, area: Area, altitude: Int) -> Int {
  require altitude >= @lowest()
  decreases altitude - @lowest()

  claim @lowest() <= result <= altitude
  claim result == altitude or not @rises_above(area, result)
  claim result == @lowest() or @rises_above(area, result - 1)

  if altitude == @lowest() or @rises_above(area, altitude - 1) { return altitude }
  @height_from(area, altitude - 1)
}

pub proof fn rises_between_its_corners(face: Face, area: Area) {
  claim every altitude: Int {
    if face.rises_above(area, altitude) {
      altitude < face.highest() and face.outline().touches(area)
    }
  }

  claim every altitude: Int {
    if altitude < face.lowest() and face.outline().touches(area) {
      face.rises_above(area, altitude)
    }
  }
}

pub proof fn rises_above_lower(face: Face, area: Area, altitude: Int, lower: Int) {
  claim if lower <= altitude and face.rises_above(area, altitude) { face.rises_above(area, lower) }
}

pub proof fn rises_to_its_height(face: Face, area: Area, altitude: Int) {
  require face.outline().touches(area)

  claim face.rises_above(area, altitude) == (altitude < face.height_near(area))
}

pub spec fn Face.has_corner(self, spot: Spot) -> Bool { spot == @a or spot == @b or spot == @c }

// All that a walk gives to the corners of `piece` that are at this spot.
spec fn weight_at(spot: Spot, piece: Face, walk: Walk) -> Int {
  (if piece.a == spot { walk.a } else { 0 })
    + (if piece.b == spot { walk.b } else { 0 })
    + (if piece.c == spot { walk.c } else { 0 })
}

// A face rises as high as any that's made from its corners, in any order.
pub proof fn rises_with_a_piece(face: Face, piece: Face, area: Area, altitude: Int) {
  require face.has_corner(piece.a), face.has_corner(piece.b), face.has_corner(piece.c)
  require face.margin == piece.margin

  claim if piece.rises_above(area, altitude) { face.rises_above(area, altitude) }

  prove every walk: Walk {
    if piece.outline().leads_into(walk, area) and piece.starts_above(walk, altitude) {
      face.rises_above(area, altitude)
    }
  } by {
    a = weight_at(face.a, piece, walk)
    b = if face.b == face.a { 0 } else { weight_at(face.b, piece, walk) }
    moved = Walk { ..walk, a, b, c: walk.a + walk.b + walk.c - a - b }
    prove face.outline().place(moved) == piece.outline().place(walk)
    prove face.starts_above(moved, altitude)
  }
}

// Whether the two have the same corners, in any order.
pub spec fn Face.is_like(self, other: Face) -> Bool {
  @margin == other.margin
    and @has_corner(other.a)
    and @has_corner(other.b)
    and @has_corner(other.c)
    and other.has_corner(@a)
    and other.has_corner(@b)
    and other.has_corner(@c)
}

pub proof fn like_faces_rise_alike(one: Face, other: Face, area: Area) {
  require one.is_like(other)

  claim every altitude: Int {
    one.rises_above(area, altitude) == other.rises_above(area, altitude)
  } by {
    rises_with_a_piece(one, other, area, altitude)

    // Each is a piece of the other.
    rises_with_a_piece(other, one, area, altitude)
  }
}

pub spec fn Face.rim_rises_above(self, area: Area, altitude: Int) -> Bool {
  edge(@a, @b, @margin).rises_above(area, altitude)
    or edge(@b, @c, @margin).rises_above(area, altitude)
    or edge(@c, @a, @margin).rises_above(area, altitude)
}

// Whether the face rises no higher near the area than its edges do.
pub spec fn Face.peaks_on_its_rim(self, area: Area) -> Bool {
  every altitude: Int {
    if @rises_above(area, altitude) { @rim_rises_above(area, altitude) }
  }
}

// Whether a walk leads into the area from above the altitude. It starts in the face's plane, but
// perhaps beyond its edges.
pub spec fn Face.overlooks(self, walk: Walk, area: Area, altitude: Int) -> Bool {
  area.holds(@outline().place(walk))
    and touching.is_within(walk.dx, walk.dy, @margin * (walk.a + walk.b + walk.c))
    and @starts_above(walk, altitude)
}

pub spec fn starts_inside(walk: Walk) -> Bool { walk.a >= 0 and walk.b >= 0 and walk.c >= 0 }

proof fn blend_overlooks(
  face: Face,
  one: Walk,
  weight: Int,
  other: Walk,
  other_weight: Int,
  area: Area,
  altitude: Int,
) {
  require face.overlooks(one, area, altitude), face.overlooks(other, area, altitude)
  require weight > 0, other_weight >= 0

  claim face.overlooks(touching.blend(one, weight, other, other_weight), area, altitude)

  (here, there) = (face.outline().place(one), face.outline().place(other))
  walk = touching.blend(one, weight, other, other_weight)
  prove face.starts_above(walk, altitude)
  prove area.holds(face.outline().place(walk)) by {
    blend_is_held(here, weight, there, other_weight, face.outline().place(walk), area)
  }

  touching.move_scales(one.dx, one.dy, face.margin * here.scale, weight)
  touching.move_scales(other.dx, other.dy, face.margin * there.scale, other_weight)
  touching.moves_add(
    one.dx * weight,
    one.dy * weight,
    face.margin * here.scale * weight,
    other.dx * other_weight,
    other.dy * other_weight,
    face.margin * there.scale * other_weight,
  )
}

proof fn blend_is_held(
  one: Place,
  weight: Int,
  other: Place,
  other_weight: Int,
  place: Place,
  area: Area,
) {
  require area.holds(one), area.holds(other), weight > 0, other_weight >= 0
  require place.x == one.x * weight + other.x * other_weight
  require place.y == one.y * weight + other.y * other_weight
  require place.scale == one.scale * weight + other.scale * other_weight

  claim area.holds(place)
}

// The way from a point of the face to one beyond it crosses an edge.
pub proof fn the_way_out_crosses_the_rim(
  face: Face,
  inner: Walk,
  outer: Walk,
  area: Area,
  altitude: Int,
) {
  require face.overlooks(inner, area, altitude), starts_inside(inner)
  require face.overlooks(outer, area, altitude), not starts_inside(outer)
  decreases Int(outer.a < 0) + Int(outer.b < 0) + Int(outer.c < 0)

  claim face.rim_rises_above(area, altitude)

  (back, forth) = if outer.a < 0 {
    (-outer.a, inner.a)
  } else if outer.b < 0 {
    (-outer.b, inner.b)
  } else {
    (-outer.c, inner.c)
  }

  walk = touching.blend(inner, back, outer, forth)
  blend_overlooks(face, inner, back, outer, forth, area, altitude)
  if starts_inside(walk) {
    starts_on_the_rim(face, walk, area, altitude)
  } else {
    the_way_out_crosses_the_rim(face, inner, walk, area, altitude)
  }
}

proof fn starts_on_the_rim(face: Face, walk: Walk, area: Area, altitude: Int) {
  require face.overlooks(walk, area, altitude), starts_inside(walk)
  require walk.a == 0 or walk.b == 0 or walk.c == 0

  claim face.rim_rises_above(area, altitude)

  if walk.c == 0 {
    rises_by(edge(face.a, face.b, face.margin), walk, area, altitude)
  } else if walk.a == 0 {
    rises_by(
      edge(face.b, face.c, face.margin),
      Walk { ..walk, a: walk.b, b: walk.c, c: 0 },
      area,
      altitude,
    )
  } else {
    rises_by(
      edge(face.c, face.a, face.margin),
      Walk { ..walk, a: walk.c, b: walk.a, c: 0 },
      area,
      altitude,
    )
  }
}

// Positive if the point is to the left of the line.
pub spec fn leftward(from: Point, to: Point, point: Point) -> Int {
  (to.x - from.x) * (point.y - from.y) - (to.y - from.y) * (point.x - from.x)
}

// Whether adding these weights to a walk moves its start straight up, or not at all.
spec fn Face.is_plumb(self, change: Walk) -> Bool {
  @outline().place(change) == Place { x: 0, y: 0, scale: 0 }
    and change.dx == 0
    and change.dy == 0
    and not starts_inside(change)
    and change.a * @a.height + change.b * @b.height + change.c * @c.height >= 0
}

proof fn climbs_to_the_rim(face: Face, change: Walk, area: Area) {
  require face.is_plumb(change)

  claim face.peaks_on_its_rim(area)

  prove every altitude: Int {
    if face.rises_above(area, altitude) { face.rim_rises_above(area, altitude) }
  } by {
    prove every walk: Walk {
      if face.outline().leads_into(walk, area) and face.starts_above(walk, altitude) {
        face.rim_rises_above(area, altitude)
      }
    } by {
      far = walk.a + walk.b + walk.c + 1
      outer = touching.blend(walk, 1, change, far)
      prove face.outline().place(outer) == face.outline().place(walk)
      prove face.starts_above(outer, altitude)
      prove not starts_inside(outer)
      the_way_out_crosses_the_rim(face, walk, outer, area, altitude)
    }
  }
}

// From any point of a wall, one can go straight up to an edge.
pub proof fn a_wall_peaks_on_its_rim(face: Face, area: Area) {
  require leftward(face.a.point, face.b.point, face.c.point) == 0

  claim face.peaks_on_its_rim(area)

  (a, b, c) = (face.a.point, face.b.point, face.c.point)
  change = if a.x != b.x or a.x != c.x {
    Walk { a: b.x - c.x, b: c.x - a.x, c: a.x - b.x, dx: 0, dy: 0 }
  } else if a.y != b.y or a.y != c.y {
    Walk { a: b.y - c.y, b: c.y - a.y, c: a.y - b.y, dx: 0, dy: 0 }
  } else {
    Walk { a: 1, b: -1, c: 0, dx: 0, dy: 0 }
  }

  // Either the change or its opposite goes up.
  if face.is_plumb(change) {
    climbs_to_the_rim(face, change, area)
  } else {
    climbs_to_the_rim(face, Walk { ..change, a: -change.a, b: -change.b, c: -change.c }, area)
  }
}
