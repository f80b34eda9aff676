// What it means for a widened shape to touch a cell. Only claims use this, and none of it runs.
//
// These definitions are what the proofs take on trust, so they're plain geometry and share nothing
// with the code. Fractions are written as whole numbers over a common `scale`.
part proofs/touching

import ./grid { Grid }
import ./space { Margin, Point }

// A rectangle, with its edges and corners.
pub spec data Area { west: Int, east: Int, south: Int, north: Int }

pub spec fn cell(grid: Grid, column: Int, row: Int) -> Area {
  Area {
    west: grid.columns.start + column * grid.columns.cell_size,
    east: grid.columns.start + (column + 1) * grid.columns.cell_size,
    south: grid.rows.start + row * grid.rows.cell_size,
    north: grid.rows.start + (row + 1) * grid.rows.cell_size,
  }
}

// The place at x / scale, y / scale.
pub spec data Place { x: Int, y: Int, scale: Int }

pub spec fn Area.holds(self, place: Place) -> Bool {
  place.scale > 0
    and @west * place.scale <= place.x <= @east * place.scale
    and @south * place.scale <= place.y <= @north * place.scale
}

// A triangle and its margin. The corners may coincide, to make a line or a point.
pub spec data WideTriangle { a: Point, b: Point, c: Point, margin: Margin }

pub spec fn wide_triangle(corners: [Point; 3], margin: Margin) -> WideTriangle {
  WideTriangle { a: corners[0], b: corners[1], c: corners[2], margin }
}

// A way to get to a place: start from a weighted average of a triangle's corners, and move by dx
// and dy. The scale is the sum of the weights.
pub spec data Walk { a: Int, b: Int, c: Int, dx: Int, dy: Int }

pub spec fn WideTriangle.place(self, walk: Walk) -> Place {
  Place {
    x: walk.a * @a.x + walk.b * @b.x + walk.c * @c.x + walk.dx,
    y: walk.a * @a.y + walk.b * @b.y + walk.c * @c.y + walk.dy,
    scale: walk.a + walk.b + walk.c,
  }
}

pub spec fn is_within(dx: Int, dy: Int, distance: Int) -> Bool {
  dx * dx + dy * dy <= distance * distance
}

// Whether the walk starts in the triangle, and goes no further than the margin.
pub spec fn WideTriangle.allows(self, walk: Walk) -> Bool {
  scale = walk.a + walk.b + walk.c
  walk.a >= 0
    and walk.b >= 0
    and walk.c >= 0
    and scale > 0
    and is_within(walk.dx, walk.dy, @margin * scale)
}

pub spec fn WideTriangle.leads_into(self, walk: Walk, area: Area) -> Bool {
  @allows(walk) and area.holds(@place(walk))
}

pub spec fn WideTriangle.touches(self, area: Area) -> Bool {
  opaque

  any walk: Walk { @leads_into(walk, area) }
}
