// A slow, plain version of the rules. It measures the distance from each shape to each cell, and
// calls none of the code that it checks.
import big { Integer }
import ./grid { Grid }
import ./obstacles { Obstacle }
import ./space { Point, Spot }

// Positive if c is to the left of the line from a to b.
fn cross(a: Point, b: Point, c: Point) -> i128 {
  i128(b.x - a.x) * (c.y - a.y) - i128(b.y - a.y) * (c.x - a.x)
}

fn dot(a: Point, b: Point, c: Point) -> i128 {
  i128(b.x - a.x) * (c.x - a.x) + i128(b.y - a.y) * (c.y - a.y)
}

fn is_near_edge(point: Point, a: Point, b: Point, margin: Int) -> Bool {
  limit = i128(margin) * margin
  if dot(a, b, point) <= 0 { return dot(a, point, point) <= limit }
  if dot(b, a, point) <= 0 { return dot(b, point, point) <= limit }
  cross(a, b, point) * cross(a, b, point) <= limit * dot(a, b, b)
}

fn edges_are_near(a: Point, b: Point, c: Point, d: Point, margin: Int) -> Bool {
  they_cross = cross(a, b, c).sign() * cross(a, b, d).sign() < 0
    and cross(c, d, a).sign() * cross(c, d, b).sign() < 0
  they_cross
    or [a, b].any(end => is_near_edge(end, c, d, margin))
    or [c, d].any(end => is_near_edge(end, a, b, margin))
}

fn edges(polygon: [Point]) -> List<(Point, Point)> {
  List.filled_by(polygon.size, i => (polygon[i], polygon[(i + 1) % polygon.size]))
}

// Counts the polygon's turns around the point, along a ray to the north.
fn surrounds(polygon: [Point], point: Point) -> Bool {
  var turns = 0
  for (a, b) in edges(polygon) {
    if a.x <= point.x < b.x and cross(a, b, point) < 0 { turns += 1 }
    if b.x <= point.x < a.x and cross(a, b, point) > 0 { turns -= 1 }
  }

  turns != 0
}

// Counterclockwise from the southwest.
fn corners_of(grid: Grid, column: Int, row: Int) -> List<Point> {
  [(0, 0), (1, 0), (1, 1), (0, 1)].map(((east, north)) => Point {
    x: grid.columns.start + (column + east) * grid.columns.cell_size,
    y: grid.rows.start + (row + north) * grid.rows.cell_size,
  })
}

pub fn touches(polygon: [Point], margin: Int, grid: Grid, column: Int, row: Int) -> Bool {
  square = corners_of(grid, column, row)
  surrounds(polygon, square[0])
    or surrounds(square, polygon[0])
    or edges(polygon)
      .any(((a, b)) => edges(square).any(((c, d)) => edges_are_near(a, b, c, d, margin)))
}

fn divided_up(numerator: i128, denominator: i128) -> Int {
  Int(-(-numerator).floor_div(denominator))
}

// The factor times the square root of n, rounded up.
fn root_times(factor: i128, n: i128) -> i128 {
  square = Integer.from_i128(factor).pow(2).mul(Integer.from_i128(n)).magnitude
  root = square.sqrt()
  whole = root.to_integer().to_i128() else panic("the root fits")
  if factor < 0 { -whole } else if root.pow(2) == square { whole } else { whole + 1 }
}

// The height where the way from a to b leaves a circle, rounded up.
fn height_at_circle(a: Spot, b: Spot, center: Point, radius: Int) -> Int? {
  length = dot(a.point, b.point, b.point)
  aside = cross(a.point, b.point, center)
  room = length * radius * radius - aside * aside
  if length == 0 or room < 0 { return none }

  // That's at (along + the root of room) / length of the way.
  along = dot(a.point, b.point, center)
  if along < root_times(-1, room) or along + root_times(1, room) > length { return none }
  rise = b.height - a.height
  a.height + divided_up(along * rise + root_times(rise, room), length)
}

// The height where the way from a to b passes x going east, if its y is from low to high there.
fn height_at_line(a: Spot, b: Spot, x: Int, low: Int, high: Int) -> Int? {
  (run, part) = (i128(b.point.x - a.point.x), i128(x - a.point.x))
  y = run * a.point.y + part * (b.point.y - a.point.y)
  if run == 0 or not (0 <= part <= run and run * low <= y <= run * high) { return none }
  a.height + divided_up(part * (b.height - a.height), run)
}

fn transposed(spot: Spot) -> Spot {
  Spot { ..spot, point: Point { x: spot.point.y, y: spot.point.x } }
}

// The rounded height of each end of an edge that's within the margin of a cell, and of each place
// where it meets one of the circles and lines that bound the margin.
pub fn edge_heights(ends: [Spot], margin: Int, grid: Grid, column: Int, row: Int) -> List<Int> {
  square = corners_of(grid, column, row)
  (low, high) = (square[0], square[2])
  var found = List<Int?>()
  for (a, b) in [(ends[0], ends[1]), (ends[1], ends[0])] {
    if touches([a.point], margin, grid, column, row) { found.push(a.height) }
    for center in square { found.push(height_at_circle(a, b, center, margin)) }
    for x in [low.x - margin, high.x + margin] {
      found.push(height_at_line(a, b, x, low.y, high.y))
    }

    for y in [low.y - margin, high.y + margin] {
      found.push(height_at_line(transposed(a), transposed(b), y, low.x, high.x))
    }
  }

  found.filter_map(height => height)
}

// The rounded height of the face one margin uphill from a place, if it reaches that far.
fn height_uphill(corners: [Spot; 3], from: Point, margin: Int) -> Int? {
  turn = cross(corners[0].point, corners[1].point, corners[2].point).sign()
  if turn == 0 { return none }

  // Each corner's share of a place is the area between that place and the opposite edge.
  shares = [0, 1, 2].map(i => {
    (a, b) = (corners[(i + 1) % 3].point, corners[(i + 2) % 3].point)
    (turn * cross(a, b, from), turn * (a.y - b.y), turn * (b.x - a.x))
  })

  var area = i128(0), here = i128(0), east = i128(0), north = i128(0)
  for i, (share, eastward, northward) in shares {
    area += share
    here += share * corners[i].height
    east += eastward * corners[i].height
    north += northward * corners[i].height
  }

  steepness = east * east + north * north
  for (share, eastward, northward) in shares {
    if steepness == 0 and share < 0 { return none }
    if root_times(-share, steepness) > margin * (eastward * east + northward * north) {
      return none
    }
  }

  divided_up(here + root_times(margin, steepness), area)
}

// The height of a sloped triangle's highest point within its margin of a cell, rounded up.
pub fn slope_height(corners: [Spot; 3], margin: Int, grid: Grid, column: Int, row: Int) -> Int? {
  var found = corners_of(grid, column, row).filter_map(from => height_uphill(corners, from, margin))
  for i in 0..3 {
    found += edge_heights([corners[i], corners[(i + 1) % 3]], margin, grid, column, row)
  }

  found.max()
}

fn obstacle_touches(obstacle: Obstacle, grid: Grid, column: Int, row: Int) -> Bool {
  polygon: List<Point> = match obstacle.shape {
    :ground(_) => return true
    :terrain(corners) => corners.map(corner => corner.point)
    :mast(tip) => [tip.point]
    :zone(outline, _) => outline
  }

  touches(polygon, obstacle.margin, grid, column, row)
}

// The height plus clearance of an obstacle that touches the cell.
pub fn needed(obstacle: Obstacle, grid: Grid, column: Int, row: Int) -> Int {
  top: Int = match obstacle.shape {
    :ground(height) => height
    :terrain(corners) if obstacle.top is :sloped =>
      slope_height(corners, obstacle.margin, grid, column, row) else panic("it touches the cell")
    :terrain(corners) => corners.map(corner => corner.height).sorted()[2]
    :mast(tip) => tip.height
    :zone(_, height) => height
  }

  top + obstacle.clearance
}

// The column and row of each cell that has neither ground nor terrain, in the order of grid.txt.
pub fn bare_cells(obstacles: [Obstacle], grid: Grid) -> List<(Int, Int)> {
  land = obstacles.filter(obstacle => obstacle.shape is :ground(_) | :terrain(_))
  var bare = List<(Int, Int)>()
  for row in reverse 0..grid.rows.count {
    for column in 0..grid.columns.count {
      if not land.any(each => obstacle_touches(each, grid, column, row)) {
        bare.push((column, row))
      }
    }
  }

  bare
}

// A cell's floor, and the name of its source.
pub fn cell(obstacles: [Obstacle], step: Int, grid: Grid, column: Int, row: Int) -> (Int, Text) {
  touching = obstacles.filter(obstacle => obstacle_touches(obstacle, grid, column, row))
  ranks = touching.map(obstacle => (-needed(obstacle, grid, column, row), obstacle.name))
  (rank, name) = ranks.sorted()[0]
  var floor = -rank
  while floor % step != 0 { floor += 1 }
  (floor, name)
}

// The highest floor among the cells that a path touches, and the name of its source.
pub fn figure(obstacles: [Obstacle], step: Int, grid: Grid, path: [Spot]) -> (Int, Text)? {
  var ranks = List<(Int, Int, Text)>()
  for row in 0..grid.rows.count {
    for column in 0..grid.columns.count {
      legs = List.filled_by(path.size - 1, i => [path[i].point, path[i + 1].point])
      if not legs.any(leg => touches(leg, 0, grid, column, row)) { continue }
      (floor, name) = cell(obstacles, step, grid, column, row)
      source = obstacles.first_where(each => each.name == name) else panic("it was named")
      ranks.push((-floor, -needed(source, grid, column, row), name))
    }
  }

  (rank, _, name) = try ranks.sorted().first()
  (-rank, name)
}

pub fn leaves_grid(grid: Grid, path: [Spot]) -> Bool {
  low = corners_of(grid, 0, 0)[0]
  high = corners_of(grid, grid.columns.count - 1, grid.rows.count - 1)[2]
  not path.all(spot => low.x <= spot.point.x <= high.x and low.y <= spot.point.y <= high.y)
}
