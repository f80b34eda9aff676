// Cuts the grid into strips of rows, which are drawn on all cores. Bounds let a strip skip the
// shapes that are elsewhere.
part of floors

// Each strip looks through all the obstacles, so there shouldn't be more than the cores need.
const max_strips = 64

// Some rows of the grid, as they're being drawn.
type Strip { grid: Grid, rows: Span, vacancies: Vacancies }

// A rectangle of cells that a shape stays within.
type Bounds { columns: Span, rows: Span }

// Every strip has this many rows, except that the northmost may have fewer.
fn strip_height(grid: Grid) -> Int { grid.rows.count.ceil_div(max_strips) }

// The rows of a strip. Strips are counted from the south.
fn strip_rows(grid: Grid, index: Int) -> Span {
  height = strip_height(grid)
  Span { first: index * height, end: min((index + 1) * height, grid.rows.count) }
}

// Returns an answer for each strip.
inline fn map_strips<T>(grid: Grid, answer: pure fn(Span) -> T) -> List<T> {
  count = grid.rows.count.ceil_div(strip_height(grid))
  parallel.filled_by(count, index => answer(strip_rows(grid, index)))
}

// Gives `draw` each strip's rows, and its share of the whole grid's cells.
inline fn for_each_strip<T>(grid: Grid, edit cells: [T], draw: pure fn(Span, edit [T])) {
  size = strip_height(grid) * grid.columns.count
  cells.parallel_chunks(
    size,
    (start, edit share) => draw(strip_rows(grid, start / size), edit share),
  )
}

fn bounds_around(grid: Grid, points: [Point], margin: Margin) -> Bounds {
  claim result.columns.first >= 0 and result.columns.end <= grid.columns.count
  claim every column in 0..grid.columns.count {
    if is_near_column(grid, points, margin, column) { result.columns.has(column) }
  }

  claim every row in 0..grid.rows.count {
    if is_near_row(grid, points, margin, row) { result.rows.has(row) }
  }

  var west = points[0].x, east = points[0].x, south = points[0].y, north = points[0].y
  for index, point in points {
    invariant every seen in points[..index] { west <= seen.x <= east and south <= seen.y <= north }

    (west, east) = (min(west, point.x), max(east, point.x))
    (south, north) = (min(south, point.y), max(north, point.y))
  }

  Bounds {
    columns: grid.columns.touching(west - margin, east + margin),
    rows: grid.rows.touching(south - margin, north + margin),
  }
}

fn bounds_of(grid: Grid, obstacle: Obstacle) -> Bounds {
  claim stays_within(obstacle, result.rows, grid)

  proof touches_only_near_rows(obstacle, grid)
  match obstacle.shape {
    :ground(_) => Bounds { columns: grid.columns.all(), rows: grid.rows.all() }
    :terrain([a, b, c]) => bounds_around(grid, [a.point, b.point, c.point], obstacle.margin)
    :mast(tip) => bounds_around(grid, [tip.point], obstacle.margin)
    :zone(outline, _) => bounds_around(grid, outline, obstacle.margin)
  }
}

inline fn Strip.row_start(self, row: Int) -> Int { (row - @rows.first) * @grid.columns.count }

inline fn Strip.has_vacancy(self, row: Int, columns: Span) -> Bool {
  proved require @is_sound() and @rows.has(row) and columns.is_part_of(@grid.columns)

  claim result or @is_full_in(row, columns)

  @vacancies.has_any(@row_start(row) + columns.first, @row_start(row) + columns.end)
}

// Returns the first of the rows that has a vacant cell within the bounds.
inline fn Strip.first_vacant_row(self, bounds: Bounds) -> Int? {
  proved require @is_sound()
    and bounds.columns.first >= 0
    and bounds.columns.end <= @grid.columns.count

  claim if result is some(row) { @rows.has(row) and not bounds.columns.is_empty() }
  claim @is_full_before(result else @rows.end, bounds)

  if bounds.columns.is_empty() { return none }
  rows = bounds.rows.within(@rows)
  for row in rows.first..rows.end {
    if @has_vacancy(row, bounds.columns) { return row }
  }

  none
}
