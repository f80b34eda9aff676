// A slow, plain version of the rules. It measures the distance from each shape to each cell, and
// calls none of the code that it checks.
import ./grid { Grid }
import ./obstacles { Obstacle }
import ./space { Point }

// Positive if c is to the left of the line from a to b.
fn cross(a: Point, b: Point, c: Point) -> i128 {
  i128(b.x - a.x) * (c.y - a.y) - i128(b.y - a.y) * (c.x - a.x)
}

fn dot(a: Point, b: Point, c: Point) -> i128 {
  i128(b.x - a.x) * (c.x - a.x) + i128(b.y - a.y) * (c.y - a.y)
}

fn is_near_edge(point: Point, a: Point, b: Point, margin: Int) -> Bool {
  limit = i128(margin) * margin
  if dot(a, b, point) <= 0 { return dot(a, point, point) <= limit }
  if dot(b, a, point) <= 0 { return dot(b, point, point) <= limit }
  cross(a, b, point) * cross(a, b, point) <= limit * dot(a, b, b)
}

fn edges_are_near(a: Point, b: Point, c: Point, d: Point, margin: Int) -> Bool {
  they_cross = cross(a, b, c).sign() * cross(a, b, d).sign() < 0
    and cross(c, d, a).sign() * cross(c, d, b).sign() < 0
  they_cross
    or [a, b].any(end => is_near_edge(end, c, d, margin))
    or [c, d].any(end => is_near_edge(end, a, b, margin))
}

fn edges(polygon: [Point]) -> List<(Point, Point)> {
  List.filled_by(polygon.size, i => (polygon[i], polygon[(i + 1) % polygon.size]))
}

// Counts the polygon's turns around the point, along a ray to the north.
fn surrounds(polygon: [Point], point: Point) -> Bool {
  var turns = 0
  for (a, b) in edges(polygon) {
    if a.x <= point.x < b.x and cross(a, b, point) < 0 { turns += 1 }
    if b.x <= point.x < a.x and cross(a, b, point) > 0 { turns -= 1 }
  }

  turns != 0
}

pub fn touches(polygon: [Point], margin: Int, grid: Grid, column: Int, row: Int) -> Bool {
  square = [(0, 0), (1, 0), (1, 1), (0, 1)].map(((east, north)) => Point {
    x: grid.columns.start + (column + east) * grid.columns.cell_size,
    y: grid.rows.start + (row + north) * grid.rows.cell_size,
  })

  surrounds(polygon, square[0])
    or surrounds(square, polygon[0])
    or edges(polygon)
      .any(((a, b)) => edges(square).any(((c, d)) => edges_are_near(a, b, c, d, margin)))
}

fn obstacle_touches(obstacle: Obstacle, grid: Grid, column: Int, row: Int) -> Bool {
  polygon: List<Point> = match obstacle.shape {
    :ground(_) => return true
    :terrain(corners) => corners.map(corner => corner.point)
    :mast(tip) => [tip.point]
    :zone(outline, _) => outline
  }

  touches(polygon, obstacle.margin, grid, column, row)
}

fn needed(obstacle: Obstacle) -> Int {
  top: Int = match obstacle.shape {
    :ground(height) => height
    :terrain(corners) => corners.map(corner => corner.height).sorted()[2]
    :mast(tip) => tip.height
    :zone(_, height) => height
  }

  top + obstacle.clearance
}

// The column and row of each cell that has neither ground nor terrain, in the order of grid.txt.
pub fn bare_cells(obstacles: [Obstacle], grid: Grid) -> List<(Int, Int)> {
  land = obstacles.filter(obstacle => obstacle.shape is :ground(_) | :terrain(_))
  var bare = List<(Int, Int)>()
  for row in reverse 0..grid.rows.count {
    for column in 0..grid.columns.count {
      if not land.any(each => obstacle_touches(each, grid, column, row)) {
        bare.push((column, row))
      }
    }
  }

  bare
}

// A cell's floor, and the name of its source.
pub fn cell(obstacles: [Obstacle], step: Int, grid: Grid, column: Int, row: Int) -> (Int, Text) {
  touching = obstacles.filter(obstacle => obstacle_touches(obstacle, grid, column, row))
  source = touching.sorted_by(obstacle => (-needed(obstacle), obstacle.name[..]))[0]
  var floor = needed(source)
  while floor % step != 0 { floor += 1 }
  (floor, source.name)
}
