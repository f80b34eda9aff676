// How high a sloped triangle is near a cell. Only claims use this, and none of it runs.
//
// As with touching, these definitions are what the proofs take on trust, so they're plain geometry
// and share nothing with the code.
part proofs/faces

import ./space { Margin, Point, Spot }
import ./touching { Area, Place, Walk, WideTriangle }

// The flat face between three corners, and its margin. The corners may coincide, to make an edge.
pub spec data Face { a: Spot, b: Spot, c: Spot, margin: Margin }

pub spec fn face_of(corners: [Spot; 3], margin: Margin) -> Face {
  Face { a: corners[0], b: corners[1], c: corners[2], margin }
}

pub spec fn edge(from: Spot, to: Spot, margin: Margin) -> Face {
  Face { a: from, b: to, c: to, margin }
}

pub spec fn Face.outline(self) -> WideTriangle {
  WideTriangle { a: @a.point, b: @b.point, c: @c.point, margin: @margin }
}

// Whether the point of the face where the walk starts is above the altitude.
pub spec fn Face.starts_above(self, walk: Walk, altitude: Int) -> Bool {
  walk.a * @a.height + walk.b * @b.height + walk.c * @c.height
    > altitude * (walk.a + walk.b + walk.c)
}

// Whether some point of the face is within the margin of the area, and above the altitude.
pub spec fn Face.rises_above(self, area: Area, altitude: Int) -> Bool {
  opaque

  any walk: Walk {
    @outline().leads_into(walk, area) and @starts_above(walk, altitude)
  }
}

// Whether `height` is the lowest whole height, from `least` up, that the face doesn't rise above.
pub spec fn Face.ends_at(self, area: Area, least: Int, height: Int) -> Bool {
  height >= least
    and not @rises_above(area, height)
    and (height == least or @rises_above(area, height - 1))
}

// The height of the face's highest point within its margin of the area, rounded up.
pub spec fn Face.height_near(self, area: Area) -> Int {
  opaque

  claim @lowest() <= result <= @highest()
  claim if @outline().touches(area) {
    @rises_above(area, result - 1) and not @rises_above(area, result)
  } by {
    rises_between_its_corners(self, area)
  }

  @height_from(area, @highest())
}
