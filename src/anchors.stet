// Finds the place on the map that a zone's or a route's name goes beside.
import ./grid { Grid, Square }
import ./routes { Waypoints }
import ./segments { Progress, Segment, passes, place_of }
import ./space { ExactPoint, Outline, Point }
import ./touching { whole_area }
import ./widened { Widened }

// Where the segment from one point to another is first and last on the grid, if it ever is.
fn ends_on_grid(grid: Grid, from: Point, to: Point) -> (ExactPoint, ExactPoint)? {
  claim (result is not none) == any now: Progress { now.is_over(from, to, whole_area(grid)) }
  claim if result is some((first, last)) {
    passes(from, to, first)
      and whole_area(grid).holds(place_of(first))
      and passes(from, to, last)
      and whole_area(grid).holds(place_of(last))
  }

  square = grid.whole()
  proof segments.touches_what_it_passes_over(from, to, whole_area(grid))
  if not Widened.segment(from, to, 0).touches(square) { return none }

  segment = Segment(from, to)
  on_grid = segment.ticks_over(square)
  (segment.point_at(on_grid.first), segment.point_at(on_grid.last))
}

// Where the route is first on the grid, if it ever is.
pub fn of_route(grid: Grid, waypoints: Waypoints) -> ExactPoint? {
  for leg in 1..waypoints.size {
    (from, to) = (waypoints[leg - 1].point, waypoints[leg].point)
    if ends_on_grid(grid, from, to) is some((first, _)) { return first }
  }

  none
}

// The north end of as much of the outline as is on the grid. If none of it is, the zone covers the
// whole grid or reaches it only by its margin, and either way it touches the nearest point.
pub fn of_zone(grid: Grid, outline: Outline) -> ExactPoint {
  northmost = outline.max_by(point => (point.y, point.x)) else panic("an outline has corners")
  if grid.contains(northmost) { return northmost.exact() }

  var ends = List<ExactPoint>(), from = outline[outline.size - 1]
  for to in outline {
    if ends_on_grid(grid, from, to) is some((first, last)) { ends += [first, last] }
    from = to
  }

  ends.max_by(end => (end.rounded_down().y, end.rounded_down().x))
    else nearest_point(grid, outline).exact()
}

// The point of the grid that's nearest to an outline which isn't on it. The shortest way between
// them has a corner of one or the other at its end.
fn nearest_point(grid: Grid, outline: Outline) -> Point {
  Square { west, east, south, north } = grid.whole()
  corners =
    [(east, north), (west, north), (east, south), (west, south)].map(((x, y)) => Point { x, y })
  var nearest = corners[0], shortest = Int.max_value(), from = outline[outline.size - 1]
  for to in outline {
    opposite = Point { x: to.x.clamp(west, east), y: to.y.clamp(south, north) }
    for point in [opposite, corners[0], corners[1], corners[2], corners[3]] {
      distance = squared_distance(point, from, to)
      if distance < shortest { (nearest, shortest) = (point, distance) }
    }

    from = to
  }

  nearest
}

// From a point to an edge. It's rounded up, which can't take it past the square of a margin.
fn squared_distance(point: Point, from: Point, to: Point) -> Int {
  (x, y) = (point.x - from.x, point.y - from.y)
  (dx, dy) = (to.x - from.x, to.y - from.y)
  (along, aside, squared_length) = (x * dx + y * dy, x * dy - y * dx, dx * dx + dy * dy)
  if along <= 0 { return x * x + y * y }
  if along >= squared_length { return (x - dx) * (x - dx) + (y - dy) * (y - dy) }
  Int((i128(aside) * aside + squared_length - 1) / squared_length)
}
