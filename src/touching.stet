// What it means for a widened shape to touch a cell. Only claims use this, and none of it runs.
//
// These definitions are what the proofs take on trust, so they're plain geometry and share nothing
// with the code. Fractions are written as whole numbers over a common `scale`.
part proofs/touching, proofs/winding

import ./grid { Grid, Square }
import ./space { Margin, Point }

// A rectangle, with its edges and corners.
pub spec data Area { west: Int, east: Int, south: Int, north: Int }

pub spec fn cell(grid: Grid, column: Int, row: Int) -> Area {
  Area {
    west: grid.columns.start + column * grid.columns.cell_size,
    east: grid.columns.start + (column + 1) * grid.columns.cell_size,
    south: grid.rows.start + row * grid.rows.cell_size,
    north: grid.rows.start + (row + 1) * grid.rows.cell_size,
  }
}

pub spec fn area_of(square: Square) -> Area {
  Area { west: square.west, east: square.east, south: square.south, north: square.north }
}

pub spec fn whole_area(grid: Grid) -> Area {
  last = cell(grid, grid.columns.count - 1, grid.rows.count - 1)
  Area { ..last, west: grid.columns.start, south: grid.rows.start }
}

// The place at x / scale, y / scale.
pub spec data Place { x: Int, y: Int, scale: Int }

pub spec fn Area.holds(self, place: Place) -> Bool {
  place.scale > 0
    and @west * place.scale <= place.x <= @east * place.scale
    and @south * place.scale <= place.y <= @north * place.scale
}

// A triangle and its margin. The corners may coincide, to make a segment or a point.
pub spec data WideTriangle { a: Point, b: Point, c: Point, margin: Margin }

pub spec fn wide_triangle(corners: [Point; 3], margin: Margin) -> WideTriangle {
  WideTriangle { a: corners[0], b: corners[1], c: corners[2], margin }
}

pub spec fn wide_segment(from: Point, to: Point, margin: Margin) -> WideTriangle {
  WideTriangle { a: from, b: to, c: to, margin }
}

// A way to get to a place: start from a weighted average of a triangle's corners, and move by dx
// and dy. The scale is the sum of the weights.
pub spec data Walk { a: Int, b: Int, c: Int, dx: Int, dy: Int }

pub spec fn WideTriangle.place(self, walk: Walk) -> Place {
  Place {
    x: walk.a * @a.x + walk.b * @b.x + walk.c * @c.x + walk.dx,
    y: walk.a * @a.y + walk.b * @b.y + walk.c * @c.y + walk.dy,
    scale: walk.a + walk.b + walk.c,
  }
}

pub spec fn is_within(dx: Int, dy: Int, distance: Int) -> Bool {
  dx * dx + dy * dy <= distance * distance
}

// Whether the walk starts in the triangle, and goes no further than the margin.
pub spec fn WideTriangle.allows(self, walk: Walk) -> Bool {
  scale = walk.a + walk.b + walk.c
  walk.a >= 0
    and walk.b >= 0
    and walk.c >= 0
    and scale > 0
    and is_within(walk.dx, walk.dy, @margin * scale)
}

pub spec fn WideTriangle.leads_into(self, walk: Walk, area: Area) -> Bool {
  @allows(walk) and area.holds(@place(walk))
}

pub spec fn WideTriangle.touches(self, area: Area) -> Bool {
  opaque

  any walk: Walk { @leads_into(walk, area) }
}

// The corner that a polygon's edge starts from, if it ends at the corner with this index.
pub spec fn corner_before(outline: [Point], index: Int) -> Point {
  require 0 <= index < outline.size

  outline[if index == 0 { outline.size - 1 } else { index - 1 }]
}

pub spec fn wide_edge(outline: [Point], index: Int, margin: Margin) -> WideTriangle {
  require 0 <= index < outline.size

  WideTriangle { a: corner_before(outline, index), b: outline[index], c: outline[index], margin }
}

// Where one thing is, as seen from another.
spec data Offset { x: Int, y: Int }

spec fn seen_from(place: Place, point: Point) -> Offset {
  Offset { x: point.x * place.scale - place.x, y: point.y * place.scale - place.y }
}

// 1 if the edge from a to b passes to the west going north, and -1 if it does so going south.
spec fn passes_west(a: Offset, b: Offset) -> Int {
  if a.y <= 0 < b.y and a.x * b.y < a.y * b.x { return 1 }
  if b.y <= 0 < a.y and a.x * b.y > a.y * b.x { return -1 }
  0
}

pub spec fn turn(from: Point, to: Point, place: Place) -> Int {
  passes_west(seen_from(place, from), seen_from(place, to))
}

// The turns that the first `count` edges make around a place.
pub spec fn turns(outline: [Point], count: Int, place: Place) -> Int {
  require 0 <= count <= outline.size

  if count == 0 { return 0 }
  turns(outline, count - 1, place)
    + turn(corner_before(outline, count - 1), outline[count - 1], place)
}

pub spec fn surrounds(outline: [Point], place: Place) -> Bool {
  turns(outline, outline.size, place) != 0
}

// How far a value is outside a range.
spec fn gap(value: Int, low: Int, high: Int) -> Int { max(max(low - value, value - high), 0) }

pub spec fn Area.is_close_to(self, place: Place, margin: Margin) -> Bool {
  place.scale > 0
    and is_within(
      gap(place.x, @west * place.scale, @east * place.scale),
      gap(place.y, @south * place.scale, @north * place.scale),
      margin * place.scale,
    )
}

// Whether the area comes within the margin of a polygon's boundary, or of a place inside it.
pub spec fn polygon_touches(outline: [Point], margin: Margin, area: Area) -> Bool {
  opaque

  (any index in 0..outline.size { wide_edge(outline, index, margin).touches(area) })
    or any place: Place {
      surrounds(outline, place) and area.is_close_to(place, margin)
    }
}
