// Finds exactly which cells of a row come within a margin of a triangle. The corners may coincide,
// so this serves for a segment or a point too.
//
// A widened triangle is convex, so it touches one run of cells in each row. The run ends where the
// outline reaches furthest east in that row, which is as near as the row comes to the eastmost
// corner. The outline there is an arc around a corner, or an edge that was pushed out by the
// margin. Its x is rarely whole, but the cells' edges are, so rounding it down loses nothing. The
// west end is the east end of the mirror image.
part proofs/widened, proofs/widened_reach

import ./grid { Axis, Grid, Span, Square }
import ./space { Coordinate, Margin, Point }
import ./touching { Area, Walk, WideTriangle, area_of, cell, exceeds, wide_segment, wide_triangle }

// The east side of a widened edge that doesn't run southward: an arc around `from`, a straight
// part, and an arc around `to`.
type Side {
  from: Point,
  to: Point,
  // The straight part covers the whole ys from `from.y + shift` to just before `to.y + shift`.
  shift: Int,
  // The margin times the edge's length, rounded down.
  push: Int,
}

// The east half of the outline. If that follows a single edge, both sides are the same.
type Flank { lower: Side, upper: Side, eastmost_y: Coordinate }

pub type Widened {
  east: Flank,
  mirrored_west: Flank,
  margin: Margin,
  // The corners are in order from south to north.
  pub readonly shape: ProofOnly<WideTriangle>,
}
  claim @margin == @shape.margin
  claim @east.traces(@shape) and @mirrored_west.traces(@shape.mirrored())

// The square root, rounded down.
fn wide_isqrt(n: i128) -> Int {
  require 0 <= n < 1 << 124

  claim result >= 0 and result * result <= n < (result + 1) * (result + 1)

  if Int.of(n) is some(narrow) { return narrow.isqrt() }

  // The float is off by at most a few hundred, and a step of Newton's method leaves at most one.
  guess = F64(n).sqrt().to_int(1, 1 << 62) else panic("the root of n is in this range")
  var root = Int((guess + n / guess) / 2)
  while i128(root) * root > n { root -= 1 }
  while i128(root + 1) * (root + 1) <= n { root += 1 }
  root
}

fn Side.new(from: Point, to: Point, margin: Margin) -> Side {
  claim result.widens(from, to, margin)

  if from == to { return Side { from, to, shift: 0, push: 0 } }

  dx = to.x - from.x
  dy = to.y - from.y
  length_squared = dx * dx + dy * dy
  margin_squared = i128(margin * margin)

  // Pushing the edge out moves it south by margin * dx / length.
  drop = wide_isqrt(margin_squared * (dx * dx) / length_squared)
  proof root_of_quotient(drop, margin * margin * (dx * dx), length_squared)
  shift = if dx >= 0 { -drop } else { drop + 1 }
  Side { from, to, shift, push: wide_isqrt(margin_squared * length_squared) }
}

inline fn arc_reach(center: Point, margin: Margin, y: Coordinate) -> Int {
  claim arc_ends_at(center, margin, result, y)

  rise = y - center.y
  center.x + (margin * margin - rise * rise).isqrt()
}

// The x of the side at y, rounded down.
inline fn Side.reach(self, margin: Margin, y: Coordinate) -> Int {
  claim @ends_at(margin, result, y)

  if y < @from.y + @shift { return arc_reach(@from, margin, y) }
  if y >= @to.y + @shift { return arc_reach(@to, margin, y) }
  @from.x + ((@to.x - @from.x) * (y - @from.y) + @push).floor_div(@to.y - @from.y)
}

fn Flank.new(low: Point, middle: Point, high: Point, margin: Margin) -> Flank {
  require low.y <= middle.y <= high.y

  claim result.traces(WideTriangle { a: low, b: middle, c: high, margin })

  eastmost_end = if low.x > high.x { low } else { high }
  bulges = (middle.x - low.x) * (high.y - low.y) > (middle.y - low.y) * (high.x - low.x)

  // If all three corners share a y, the middle one can be eastmost without bulging.
  if not bulges and middle.x <= eastmost_end.x {
    side = Side(low, high, margin)
    return Flank { lower: side, upper: side, eastmost_y: eastmost_end.y }
  }

  Flank {
    lower: Side(low, middle, margin),
    upper: Side(middle, high, margin),
    eastmost_y: if middle.x > eastmost_end.x { middle.y } else { eastmost_end.y },
  }
}

// The greatest x of the flank between two ys, rounded down.
inline fn Flank.reach(self, margin: Margin, south: Coordinate, north: Coordinate) -> Int {
  claim @ends_at(margin, result, @widest_y(south, north))

  y = min(max(@eastmost_y, south), north)
  side = if y < @upper.from.y + @upper.shift { @lower } else { @upper }
  side.reach(margin, y)
}

fn mirrored(point: Point) -> Point { Point { x: -point.x, y: point.y } }

pub fn Widened.new(corners: [Point; 3], margin: Margin) -> Widened {
  claim every area: Area {
    result.shape.touches(area) == wide_triangle(corners, margin).touches(area)
  }

  var low = corners[0], middle = corners[1], high = corners[2]
  if middle.y < low.y { swap(edit low, edit middle) }
  if high.y < middle.y { swap(edit middle, edit high) }
  if middle.y < low.y { swap(edit low, edit middle) }

  spec shape = WideTriangle { a: low, b: middle, c: high, margin }
  prove every area: Area {
    shape.touches(area) == wide_triangle(corners, margin).touches(area)
  } by {
    touching.any_order_touches(shape, wide_triangle(corners, margin), area)
  }

  Widened {
    east: Flank(low, middle, high, margin),
    mirrored_west: Flank(mirrored(low), mirrored(middle), mirrored(high), margin),
    margin,
    shape: proof_only(shape),
  }
}

// A segment needs no code of its own, since it's the triangle whose last two corners coincide.
pub fn segment_corners(from: Point, to: Point) -> [Point; 3] { [from, to, to] }

pub inline fn Widened.segment(from: Point, to: Point, margin: Margin) -> Widened {
  claim every area: Area {
    result.shape.touches(area) == wide_segment(from, to, margin).touches(area)
  }

  Widened(segment_corners(from, to), margin)
}

// The rows that the shape lies in, though it may be east or west of all their cells.
pub fn Widened.rows(self, grid: Grid) -> Span {
  claim result.first >= 0 and result.end <= grid.rows.count
  claim every row in 0..grid.rows.count {
    every column in 0..grid.columns.count {
      if @shape.touches(cell(grid, column, row)) { result.has(row) }
    }
  }

  prove every area: Area {
    if @shape.touches(area) { @shape.is_near(area) }
  } by {
    touching.touches_only_nearby(@shape, area)
  }

  grid.rows.touching(@east.lower.from.y - @margin, @east.upper.to.y + @margin)
}

// The cells that the shape touches in a row, which has to be one of `rows`.
pub inline fn Widened.columns(self, grid: Grid, row: Int) -> Span {
  claim result.first >= 0 and result.end <= grid.columns.count
  claim every column in 0..grid.columns.count {
    result.has(column) == @shape.touches(cell(grid, column, row))
  }

  south = grid.rows.edge(row)
  north = grid.rows.edge(row + 1)
  west = -@mirrored_west.reach(@margin, south, north)
  east = @east.reach(@margin, south, north)
  prove every column in 0..grid.columns.count {
    area = cell(grid, column, row)
    @shape.touches(area) == (area.west <= east and area.east >= west)
  } by {
    touched_between_the_flanks(self, west, east, cell(grid, column, row))
  }

  grid.columns.touching(west, east)
}

pub fn Widened.touches(self, square: Square) -> Bool {
  claim result == @shape.touches(area_of(square))

  proof if @shape.touches(area_of(square)) { touching.touches_only_nearby(@shape, area_of(square)) }
  if square.north < @east.lower.from.y - @margin or square.south > @east.upper.to.y + @margin {
    return false
  }

  west = -@mirrored_west.reach(@margin, square.south, square.north)
  east = @east.reach(@margin, square.south, square.north)
  proof touched_between_the_flanks(self, west, east, area_of(square))
  square.west <= east and square.east >= west
}
