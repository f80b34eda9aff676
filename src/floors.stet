// Works out each cell's source, and so its floor.
//
// Level obstacles are drawn from the highest rank down, and a cell keeps the first that touches it.
// So each cell is written once, and an obstacle that's hidden by others costs only a few tests of
// bits. Strips of rows are drawn on all cores. raising.stet adds the slopes.
part floor_rules, land, raising, proofs/floors, proofs/land, proofs/raising

import parallel
import ./faces
import ./grid { Grid, Span }
import ./interior
import ./obstacles { Obstacle, is_ranked, ranked, stays_under_from_its_height }
import ./slopes { Slope }
import ./space { Margin, Outline, Point, Spot, Step, max_number }
import ./touching { Area, Walk, cell, polygon_touches, wide_edge, wide_triangle }
import ./vacancies { Vacancies, drawn }
import ./widened { Widened, segment_corners }

// Each strip looks through all the obstacles, so there shouldn't be more than the cores need.
const max_strips = 64

// What sets a cell's floor. `source` is an index into the ranked obstacles, and `drop` is how far
// its height for this cell is below its highest point. That's 0 unless it's sloped.
pub data Peak { source: u32, drop: u32 = 0 }

// The cells go a row at a time from the southwest. With no slopes, each needs only its source.
type Cells = level(List<u32>) | sloped(List<Peak>)

pub type Floors {
  pub readonly grid: Grid,
  pub readonly step: Step,
  // From the highest rank to the lowest.
  pub readonly obstacles: List<Obstacle>,
  cells: Cells,
}
  claim is_ranked(@obstacles) and @cells.size() == @grid.columns.count * @grid.rows.count
  claim every index in 0..@cells.size() {
    is_peak_of(@obstacles, @cells.peak(index), cell_at(@grid, index))
  }
  claim has_land_in(@obstacles, @grid, @grid.rows.all())

// Whether the peak's source touches the area, and has that height there.
spec fn is_on_its_source(obstacles: [Obstacle], peak: Peak, area: Area) -> Bool {
  peak.source < obstacles.size
    and obstacles[peak.source].touches(area)
    and obstacles[peak.source].height_for(area)
      == obstacles[peak.source].shape.highest() - peak.drop
}

// Whether no obstacle that touches the area beats the peak there.
spec fn is_peak_of(obstacles: [Obstacle], peak: Peak, area: Area) -> Bool {
  is_on_its_source(obstacles, peak, area) and every other in obstacles {
    not (other.touches(area) and other.beats(obstacles[peak.source], area))
  }
}

spec fn is_level_at(obstacle: Obstacle, area: Area) -> Bool {
  obstacle.top is :level and obstacle.touches(area)
}

// Whether a level obstacle touches the area, and none before it does.
spec fn is_first_to_touch(obstacles: [Obstacle], source: Int, area: Area) -> Bool {
  0 <= source < obstacles.size
    and is_level_at(obstacles[source], area)
    and every earlier in 0..source { not is_level_at(obstacles[earlier], area) }
}

spec fn cell_at(grid: Grid, index: Int) -> Area {
  cell(grid, index % grid.columns.count, index / grid.columns.count)
}

// A rectangle of cells that a shape stays within.
type Bounds { columns: Span, rows: Span }

// Some rows of the grid, as they're being drawn.
type Strip { grid: Grid, rows: Span, vacancies: Vacancies }

fn bounds_around(grid: Grid, points: [Point], margin: Margin) -> Bounds {
  claim result.columns.first >= 0 and result.columns.end <= grid.columns.count
  claim every column in 0..grid.columns.count {
    if is_near_column(grid, points, margin, column) { result.columns.has(column) }
  }

  claim every row in 0..grid.rows.count {
    if is_near_row(grid, points, margin, row) { result.rows.has(row) }
  }

  var west = points[0].x, east = points[0].x, south = points[0].y, north = points[0].y
  for index, point in points {
    invariant every seen in points[..index] { west <= seen.x <= east and south <= seen.y <= north }

    (west, east) = (min(west, point.x), max(east, point.x))
    (south, north) = (min(south, point.y), max(north, point.y))
  }

  Bounds {
    columns: grid.columns.touching(west - margin, east + margin),
    rows: grid.rows.touching(south - margin, north + margin),
  }
}

fn bounds_of(grid: Grid, obstacle: Obstacle) -> Bounds {
  claim stays_within(obstacle, result.rows, grid)

  proof touches_only_near_rows(obstacle, grid)
  match obstacle.shape {
    :ground(_) => Bounds { columns: grid.columns.all(), rows: grid.rows.all() }
    :terrain([a, b, c]) => bounds_around(grid, [a.point, b.point, c.point], obstacle.margin)
    :mast(tip) => bounds_around(grid, [tip.point], obstacle.margin)
    :zone(outline, _) => bounds_around(grid, outline, obstacle.margin)
  }
}

inline fn Strip.row_start(self, row: Int) -> Int { (row - @rows.first) * @grid.columns.count }

inline fn Strip.has_vacancy(self, row: Int, columns: Span) -> Bool {
  proved require @is_sound() and @rows.has(row) and columns.is_part_of(@grid.columns)

  claim result or @is_full_in(row, columns)

  @vacancies.has_any(@row_start(row) + columns.first, @row_start(row) + columns.end)
}

inline fn Strip.fill(edit self, edit cells: [u32], row: Int, columns: Span, source: u32) {
  proved require @owns(cells) and @rows.has(row)
  proved require columns.first >= 0 and columns.end <= @grid.columns.count

  claim @has_drawn(cells, old self, old cells, source, (x, y) => y == row and columns.has(x))

  if columns.is_empty() { return }
  proof row_is_contiguous(self, row, columns)
  start = @row_start(row)
  @vacancies.fill(edit cells, start + columns.first, start + columns.end, source)
}

// Returns the first of the rows that has a vacant cell within the bounds.
inline fn Strip.first_vacant_row(self, bounds: Bounds) -> Int? {
  proved require @is_sound()
    and bounds.columns.first >= 0
    and bounds.columns.end <= @grid.columns.count

  claim if result is some(row) { @rows.has(row) and not bounds.columns.is_empty() }
  claim @is_full_before(result else @rows.end, bounds)

  if bounds.columns.is_empty() { return none }
  rows = bounds.rows.within(@rows)
  for row in rows.first..rows.end {
    if @has_vacancy(row, bounds.columns) { return row }
  }

  none
}

fn Strip.draw_triangle(
  edit self,
  edit cells: [u32],
  corners: [Point; 3],
  margin: Margin,
  source: u32,
) {
  spec triangle = wide_triangle(corners, margin)
  proved require @owns(cells)

  claim @has_drawn(
    cells,
    old self,
    old cells,
    source,
    (x, y) => triangle.touches(cell(@grid, x, y)),
  )

  bounds = bounds_around(@grid, corners, margin)
  proof touches_only_near_cells(corners, margin, @grid)
  first_row = @first_vacant_row(bounds) else return
  shape = Widened(corners, margin)
  for row in first_row..min(bounds.rows.end, @rows.end) {
    invariant @has_drawn(
      cells,
      old self,
      old cells,
      source,
      (x, y) => y < row and triangle.touches(cell(@grid, x, y)),
    )

    if @has_vacancy(row, bounds.columns) {
      @fill(edit cells, row, shape.columns(@grid, row), source)
    }
  }
}

fn Strip.fill_runs(edit self, edit cells: [u32], runs: [(Int, Span)], source: u32) {
  proved require @owns(cells)
  proved require every run in runs {
    @rows.has(run.0) and run.1.first >= 0 and run.1.end <= @grid.columns.count
  }

  claim @has_drawn(
    cells,
    old self,
    old cells,
    source,
    (x, y) => is_in_first_runs(runs, runs.size, x, y),
  )

  for index, (row, columns) in runs {
    invariant @has_drawn(
      cells,
      old self,
      old cells,
      source,
      (x, y) => is_in_first_runs(runs, index, x, y),
    )

    @fill(edit cells, row, columns, source)
  }
}

// A widened polygon is its inside and its widened edges.
fn Strip.draw_polygon(edit self, edit cells: [u32], outline: Outline, margin: Margin, source: u32) {
  proved require @owns(cells)

  claim @has_drawn(
    cells,
    old self,
    old cells,
    source,
    (x, y) => polygon_touches(outline, margin, cell(@grid, x, y)),
  )

  var from = outline[outline.size - 1]
  for index, to in outline {
    invariant from == outline[if index == 0 { outline.size - 1 } else { index - 1 }]
    invariant @has_drawn(
      cells,
      old self,
      old cells,
      source,
      (x, y) => first_edges_touch(outline, index, margin, cell(@grid, x, y)),
    )

    @draw_triangle(edit cells, segment_corners(from, to), margin, source)
    from = to
  }

  var next_row = @rows.first
  while next_row < @rows.end {
    invariant @rows.first <= next_row
    invariant @has_drawn(
      cells,
      old self,
      old cells,
      source,
      (x, y) => is_drawn_before(next_row, outline, margin, @grid, x, y),
    )

    batch = interior.first_batch(outline, @grid.rows, Span { first: next_row, end: @rows.end })
    runs = interior.runs(outline, @grid, batch)
    @fill_runs(edit cells, runs, source)
    proof runs_and_edges_make_the_polygon(runs, outline, margin, @grid, batch)
    next_row = batch.end
  }
}

fn Strip.draw(edit self, edit cells: [u32], obstacle: Obstacle, source: u32) {
  proved require @owns(cells)

  claim @has_drawn(
    cells,
    old self,
    old cells,
    source,
    (x, y) => obstacle.touches(cell(@grid, x, y)),
  )

  match obstacle.shape {
    :ground(_) => @vacancies.fill(edit cells, 0, cells.size, source)
    :terrain([a, b, c]) =>
      @draw_triangle(edit cells, [a.point, b.point, c.point], obstacle.margin, source)
    :mast(tip) => @draw_triangle(edit cells, [tip.point; 3], obstacle.margin, source)
    :zone(outline, _) => @draw_polygon(edit cells, outline, obstacle.margin, source)
  }
}

// Draws the level obstacles. The cells that none of them touches are left vacant.
fn draw_levels(
  grid: Grid,
  rows: Span,
  obstacles: [Obstacle],
  bounds: [Bounds],
  edit cells: [u32],
) -> Strip {
  proved require rows.is_part_of(grid.rows)
    and cells.size == (rows.end - rows.first) * grid.columns.count
  proved require are_bounds_of(bounds, obstacles, grid)

  claim result.grid == grid and result.rows == rows and result.owns(cells)
  claim result.shows(cells, obstacles, obstacles.size)

  var strip = Strip { grid, rows, vacancies: Vacancies(cells.size) }
  for index, each in bounds {
    invariant strip.shows(cells, obstacles, index)

    if each.rows.within(rows).is_empty() or obstacles[index].top is :sloped { continue }
    strip.draw(edit cells, obstacles[index], u32(index))
    prove strip.shows(cells, obstacles, index + 1)
    if strip.vacancies.count == 0 { break }
  }

  strip
}

fn draw_strip(grid: Grid, rows: Span, obstacles: [Obstacle], bounds: [Bounds], edit cells: [u32]) {
  proved require rows.is_part_of(grid.rows)
    and cells.size == (rows.end - rows.first) * grid.columns.count
  proved require are_bounds_of(bounds, obstacles, grid)

  claim every index, source in cells {
    is_first_to_touch(obstacles, source, cell_at(grid, rows.first * grid.columns.count + index))
  }

  strip = draw_levels(grid, rows, obstacles, bounds, edit cells)
  if strip.vacancies.count > 0 { panic("land touches every cell") }
  proof full_strip_is_done(strip, cells, obstacles, obstacles.size)
}

fn draw_sources(grid: Grid, obstacles: [Obstacle], bounds: [Bounds]) -> List<u32> {
  proved require are_bounds_of(bounds, obstacles, grid)

  claim result.size == grid.columns.count * grid.rows.count
  claim every index, source in result { is_first_to_touch(obstacles, source, cell_at(grid, index)) }

  width = grid.columns.count
  height = grid.rows.count.ceil_div(max_strips)
  var sources = List.filled(grid.cell_count(), u32(0))
  sources.parallel_chunks(height * width, (start, edit cells) => {
    rows = Span { first: start / width, end: (start + cells.size) / width }
    draw_strip(grid, rows, obstacles, bounds, edit cells)
  })

  sources
}

// Fails with BareCells unless there's ground, or terrain touches every cell.
pub fn Floors.new(grid: Grid, step: Step, take unranked: List<Obstacle>) -> Floors {
  claim if succeeds { result.grid == grid and result.step == step }
  claim if succeeds { is_permutation(result.obstacles, old unranked) }
  claim succeeds == has_land_in(old unranked, grid, grid.rows.all())
  claim if fails BareCells(bare) { bare.describes(old unranked, grid, grid.rows.all()) }

  if survey(grid, unranked) is some(bare) { fail bare }

  obstacles = ranked(unranked)
  bounds = parallel.map(obstacles, obstacle => bounds_of(grid, obstacle))
  cells: Cells = if obstacles.all(obstacle => obstacle.top is :level) {
    :level(draw_sources(grid, obstacles, bounds))
  } else {
    :sloped(draw_peaks(grid, obstacles, bounds))
  }

  proof every_cell_has_its_peak(cells, obstacles, grid)
  Floors { grid, step, obstacles, cells }
}

spec fn Cells.size(self) -> Int {
  match self {
    :level(sources) => sources.size
    :sloped(peaks) => peaks.size
  }
}

spec fn Cells.peak(self, index: Int) -> Peak {
  match self {
    :level(sources) => Peak { source: sources.get(index) else 0 }
    :sloped(peaks) => peaks.get(index) else Peak { source: 0 }
  }
}

pub spec fn Floors.peak_at(self, column: Int, row: Int) -> Peak {
  @cells.peak(row * @grid.columns.count + column)
}

pub spec fn Floors.source_at(self, column: Int, row: Int) -> u32 { @peak_at(column, row).source }

pub spec fn Floors.floor_at(self, column: Int, row: Int) -> Int {
  source = @obstacles.get(@source_at(column, row)) else return 0
  source.floor(@step, @peak_at(column, row).drop)
}

pub inline fn Floors.peak(self, column: Int, row: Int) -> Peak {
  claim result == @peak_at(column, row)

  index = row * @grid.columns.count + column
  match @cells {
    :level(sources) => Peak { source: sources[index] }
    :sloped(peaks) => peaks[index]
  }
}

// A cell keeps no floor apart from its peak, so its floor and its source can't disagree.
pub fn Floors.floor_of(self, peak: Peak) -> Int {
  claim @obstacles.get(peak.source) is some(obstacle) and result == obstacle.floor(@step, peak.drop)

  @obstacles[peak.source].floor(@step, peak.drop)
}

// Whether one peak has a greater height plus clearance than the other, or the same and a name
// that's no later.
pub spec fn Floors.is_as_high(self, one: Peak, other: Peak) -> Bool {
  mine = @obstacles.get(one.source) else return false
  theirs = @obstacles.get(other.source) else return false
  lead = (mine.required_altitude() - one.drop) - (theirs.required_altitude() - other.drop)
  lead > 0 or (lead == 0 and mine.name <= theirs.name)
}

// The peak with the greater height plus clearance, or else the first name.
pub fn Floors.higher(self, one: Peak, other: Peak) -> Peak {
  claim result == one or result == other
  claim if one.source < @obstacles.size { @is_as_high(result, one) and @is_as_high(result, other) }

  if one.source == other.source {
    return if other.drop < one.drop { other } else { one }
  }

  (holder, rival) = (@obstacles[one.source], @obstacles[other.source])
  held = holder.required_altitude() - one.drop
  altitude = rival.required_altitude() - other.drop
  if altitude > held or (altitude == held and rival.name < holder.name) { other } else { one }
}

// Whether the peak is that of a cell in the rectangle, and as high as each that comes before this
// column and row.
pub spec fn Floors.is_highest_before(
  self,
  peak: Peak,
  columns: Span,
  rows: Span,
  column: Int,
  row: Int,
) -> Bool {
  peak.source < @obstacles.size
    and (any y in rows.first..rows.end {
      any x in columns.first..columns.end { @peak_at(x, y) == peak }
    })
    and every y in rows.first..rows.end {
      every x in columns.first..columns.end {
        if y < row or (y == row and x < column) { @is_as_high(peak, @peak_at(x, y)) }
      }
    }
}

// The highest peak in a rectangle of cells.
pub fn Floors.highest(self, columns: Span, rows: Span) -> Peak {
  spec is_on_the_grid = @grid.has_cells(columns, rows)

  claim if is_on_the_grid {
    @is_highest_before(result, columns, rows, columns.first, rows.end)
  }

  var found = @peak(columns.first, rows.first)
  for row in rows.first..rows.end {
    invariant if is_on_the_grid { @is_highest_before(found, columns, rows, columns.first, row) }

    (first, end) =
      (row * @grid.columns.count + columns.first, row * @grid.columns.count + columns.end)
    match @cells {
      // With no slopes, the source with the lowest index is the highest.
      :level(sources) => for at, source in sources[first..end] {
        invariant found.drop == 0
        invariant if is_on_the_grid {
          @is_highest_before(found, columns, rows, columns.first + at, row)
        }

        spec before = found
        found.source = min(found.source, source)
        proof if is_on_the_grid {
          on_to_the_next_cell(self, before, found, columns, rows, columns.first + at, row)
        }
      }
      :sloped(peaks) => for at, peak in peaks[first..end] {
        invariant if is_on_the_grid {
          @is_highest_before(found, columns, rows, columns.first + at, row)
        }

        spec before = found
        found = @higher(found, peak)
        proof if is_on_the_grid {
          on_to_the_next_cell(self, before, found, columns, rows, columns.first + at, row)
        }
      }
    }
  }

  found
}
