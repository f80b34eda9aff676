// Works out each cell's source, and so its floor.
//
// The obstacles are drawn from the highest rank down, and a cell keeps the first that touches it.
// So each cell is written once, and an obstacle that's hidden by others costs only a few tests of
// bits. Strips of rows are drawn on all cores.
import parallel
import ./grid { Grid, Span }
import ./interior
import ./obstacles { Obstacle, ranked }
import ./space { Margin, Outline, Point, Step }
import ./vacancies { Vacancies }
import ./widened { Widened }

// Each strip looks through all the obstacles, so there shouldn't be more than the cores need.
const max_strips = 64

pub type Floors {
  pub readonly grid: Grid,
  pub readonly step: Step,
  // From the highest rank to the lowest.
  pub readonly obstacles: List<Obstacle>,
  // An index into `obstacles` for each cell, a row at a time from the southwest.
  sources: List<u32>,
}

// A rectangle of cells that a shape stays within.
type Bounds { columns: Span, rows: Span }

// Some rows of the grid, as they're being drawn.
type Strip { grid: Grid, rows: Span, vacancies: Vacancies }

fn bounds_around(grid: Grid, points: [Point], margin: Margin) -> Bounds {
  var west = points[0].x, east = points[0].x, south = points[0].y, north = points[0].y
  for point in points {
    (west, east) = (min(west, point.x), max(east, point.x))
    (south, north) = (min(south, point.y), max(north, point.y))
  }

  Bounds {
    columns: grid.columns.touching(west - margin, east + margin),
    rows: grid.rows.touching(south - margin, north + margin),
  }
}

fn bounds_of(grid: Grid, obstacle: Obstacle) -> Bounds {
  match obstacle.shape {
    :ground(_) => Bounds { columns: grid.columns.all(), rows: grid.rows.all() }
    :terrain([a, b, c]) => bounds_around(grid, [a.point, b.point, c.point], obstacle.margin)
    :mast(tip) => bounds_around(grid, [tip.point], obstacle.margin)
    :zone(outline, _) => bounds_around(grid, outline, obstacle.margin)
  }
}

inline fn Strip.row_start(self, row: Int) -> Int { (row - @rows.first) * @grid.columns.count }

inline fn Strip.has_vacancy(self, row: Int, columns: Span) -> Bool {
  @vacancies.has_any(@row_start(row) + columns.first, @row_start(row) + columns.end)
}

inline fn Strip.fill(edit self, edit cells: [u32], row: Int, columns: Span, source: u32) {
  if columns.is_empty() { return }
  start = @row_start(row)
  @vacancies.fill(edit cells, start + columns.first, start + columns.end, source)
}

// Returns the first of the rows that has a vacant cell within the bounds.
inline fn Strip.first_vacant_row(self, bounds: Bounds) -> Int? {
  if bounds.columns.is_empty() { return none }
  rows = bounds.rows.within(@rows)
  for row in rows.first..rows.end {
    if @has_vacancy(row, bounds.columns) { return row }
  }

  none
}

fn Strip.draw_triangle(
  edit self,
  edit cells: [u32],
  corners: [Point; 3],
  margin: Margin,
  source: u32,
) {
  bounds = bounds_around(@grid, corners, margin)
  first_row = @first_vacant_row(bounds) else return
  shape = Widened(corners, margin)
  for row in first_row..min(bounds.rows.end, @rows.end) {
    if @has_vacancy(row, bounds.columns) {
      @fill(edit cells, row, shape.columns(@grid, row), source)
    }
  }
}

// A widened polygon is its inside and its widened edges.
fn Strip.draw_polygon(edit self, edit cells: [u32], outline: Outline, margin: Margin, source: u32) {
  for (row, columns) in interior.runs(outline, @grid, @rows) {
    @fill(edit cells, row, columns, source)
  }

  var from = outline[outline.size - 1]
  for to in outline {
    @draw_triangle(edit cells, [from, to, to], margin, source)
    from = to
  }
}

fn Strip.draw(edit self, edit cells: [u32], obstacle: Obstacle, source: u32) {
  match obstacle.shape {
    :ground(_) => @vacancies.fill(edit cells, 0, cells.size, source)
    :terrain([a, b, c]) =>
      @draw_triangle(edit cells, [a.point, b.point, c.point], obstacle.margin, source)
    :mast(tip) => @draw_triangle(edit cells, [tip.point; 3], obstacle.margin, source)
    :zone(outline, _) => @draw_polygon(edit cells, outline, obstacle.margin, source)
  }
}

fn draw_strip(grid: Grid, rows: Span, obstacles: [Obstacle], bounds: [Bounds], edit cells: [u32]) {
  var strip = Strip { grid, rows, vacancies: Vacancies(cells.size) }
  for index, each in bounds {
    if each.rows.within(rows).is_empty() { continue }
    strip.draw(edit cells, obstacles[index], u32(index))
    if strip.vacancies.count == 0 { return }
  }

  panic("the ground fills whatever is left")
}

pub fn Floors.new(grid: Grid, step: Step, take unranked: List<Obstacle>) -> Floors {
  require unranked.any(obstacle => obstacle.shape is :ground(_))

  obstacles = ranked(unranked)
  bounds = parallel.map(obstacles, obstacle => bounds_of(grid, obstacle))
  width = grid.columns.count
  var sources = List.filled(grid.cell_count(), u32(0))
  sources.parallel_chunks(grid.rows.count.ceil_div(max_strips) * width, (start, edit cells) => {
    rows = Span { first: start / width, end: (start + cells.size) / width }
    draw_strip(grid, rows, obstacles, bounds, edit cells)
  })

  Floors { grid, step, obstacles, sources }
}

// The index in `obstacles` of each source in a row, from west to east.
pub fn Floors.row(self, row: Int) -> [u32] {
  @sources[row * @grid.columns.count..(row + 1) * @grid.columns.count]
}

// A cell has no floor of its own, so its floor and its source can't disagree.
pub fn Floors.floor_of(self, source: u32) -> Int { @obstacles[source].floor(@step) }
