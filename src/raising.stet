// Draws a scene that has sloped triangles.
//
// A slope's rank only says how high it can get, so the first to touch a cell needn't set it. The
// level obstacles are drawn first, as usual. Then the slopes raise cells, from the highest rank
// down. Once a slope's very top can't take a cell, no later one's can, and the cell is closed. So a
// hidden slope still costs only a few tests of bits.
part of floors

// What a cell holds until some obstacle touches it. An optional Peak would take more memory for
// every cell. Land touches them all, so none of these is left in a finished Floors.
fn placeholder(obstacles: [Obstacle]) -> Peak { Peak { source: u32(obstacles.size) } }

// The greatest height at which the obstacle still wouldn't take a cell from its peak. Any height
// takes it from the placeholder.
inline fn height_to_beat(obstacles: [Obstacle], obstacle: Obstacle, peak: Peak) -> Int {
  claim result == to_beat(obstacles, obstacle, peak)

  holder = obstacles.get(peak.source) else return -max_number - 1
  tie = holder.required_altitude() - peak.drop - obstacle.clearance
  if obstacle.name < holder.name { tie - 1 } else { tie }
}

// Raises the cells that a slope touches in a row. Here the vacant cells are those not yet closed.
inline fn Strip.raise_row(
  edit self,
  edit peaks: [Peak],
  obstacles: [Obstacle],
  source: u32,
  slope: Slope,
  row: Int,
  columns: Span,
) {
  proved require @rows.has(row) and columns.first >= 0 and columns.end <= @grid.columns.count
  proved require source < obstacles.size and is_ranked(obstacles)
  proved require obstacles[source].slope() == slope.face
  proved require every column in 0..@grid.columns.count {
    columns.has(column) == obstacles[source].touches(cell(@grid, column, row))
  }

  proved require @has_raised(peaks, obstacles, source, 0, row)

  claim @grid == old @grid and @rows == old @rows
  claim @has_raised(peaks, obstacles, source, 0, row + 1)

  proof row_has_its_columns(self, row)
  obstacle = obstacles[source]
  top = obstacle.shape.highest()
  start = @row_start(row)
  end = start + columns.end
  var next = start + columns.first
  while @vacancies.first_in(next, end) is some(index) {
    invariant @grid == old @grid and @rows == old @rows and next >= start + columns.first
    invariant @has_raised(peaks, obstacles, source, next - start, row)

    spec area = cell(@grid, index - start, row)
    least = height_to_beat(obstacles, obstacle, peaks[index])
    if top <= least {
      proof no_later_slope_takes_the_cell(obstacles, peaks[index], source, area, least)
      @vacancies.close(index)
    } else {
      height = slope.height(@grid.square(index - start, row), least)
      proof the_higher_one_leads(obstacles, peaks[index], source, area, least, height)
      if height > least { peaks[index] = Peak { source, drop: u32(top - height) } }
    }

    next = index + 1
  }
}

fn Strip.raise(edit self, edit peaks: [Peak], obstacles: [Obstacle], source: u32) {
  proved require source < obstacles.size
    and is_ranked(obstacles)
    and obstacles[source].top is :sloped
  proved require @has_raised(peaks, obstacles, source, 0, @rows.first)

  claim @grid == old @grid and @rows == old @rows
  claim @has_raised(peaks, obstacles, source, 0, @rows.end)

  obstacle = obstacles[source]
  :terrain(corners) = obstacle.shape else panic("only a triangle is sloped")
  points = [corners[0].point, corners[1].point, corners[2].point]
  bounds = bounds_around(@grid, points, obstacle.margin)
  proof touches_only_near_cells(points, obstacle.margin, @grid)
  first_row = @first_vacant_row(bounds) else return
  shape = Widened(points, obstacle.margin)
  slope = Slope(corners, obstacle.margin)
  for row in first_row..min(bounds.rows.end, @rows.end) {
    invariant @has_raised(peaks, obstacles, source, 0, row)

    if @has_vacancy(row, bounds.columns) {
      @raise_row(edit peaks, obstacles, source, slope, row, shape.columns(@grid, row))
    }
  }
}

// Gives each cell the first level obstacle that touches it, or else the placeholder.
fn start_from_levels(
  grid: Grid,
  rows: Span,
  obstacles: [Obstacle],
  bounds: [Bounds],
  edit peaks: [Peak],
) {
  proved require rows.is_part_of(grid.rows)
    and peaks.size == (rows.end - rows.first) * grid.columns.count
  proved require are_bounds_of(bounds, obstacles, grid) and is_ranked(obstacles)

  claim every index, peak in peaks { leads(obstacles, peak, 0, area_at(grid, rows, index)) }

  var cells = List.filled(peaks.size, u32(0))
  strip = fill_with_levels(grid, rows, obstacles, bounds, edit cells)
  for index, source in cells {
    peaks[index] = if strip.vacancies.has(index) { placeholder(obstacles) } else { Peak { source } }
  }
}

fn draw_sloped_strip(
  grid: Grid,
  rows: Span,
  obstacles: [Obstacle],
  bounds: [Bounds],
  edit peaks: [Peak],
) {
  proved require rows.is_part_of(grid.rows)
    and peaks.size == (rows.end - rows.first) * grid.columns.count
  proved require are_bounds_of(bounds, obstacles, grid) and is_ranked(obstacles)

  claim every index, peak in peaks {
    leads(obstacles, peak, obstacles.size, cell_at(grid, rows.first * grid.columns.count + index))
  }

  start_from_levels(grid, rows, obstacles, bounds, edit peaks)
  var strip = Strip { grid, rows, vacancies: Vacancies(peaks.size) }
  for index, each in bounds {
    invariant strip.has_raised(peaks, obstacles, index, 0, rows.first)

    if not each.rows.within(rows).is_empty() and obstacles[index].top is :sloped {
      strip.raise(edit peaks, obstacles, u32(index))
    }

    proof on_to_the_next_slope(strip, peaks, obstacles, index)
    if strip.vacancies.count == 0 { break }
  }

  proof raised_strip_is_done(strip, peaks, obstacles)
}

// Each cell's peak, in a scene with slopes.
fn draw_sloped_grid(grid: Grid, obstacles: [Obstacle], bounds: [Bounds]) -> List<Peak> {
  proved require are_bounds_of(bounds, obstacles, grid) and is_ranked(obstacles)

  claim result.size == grid.columns.count * grid.rows.count
  claim every index, peak in result { leads(obstacles, peak, obstacles.size, cell_at(grid, index)) }

  var peaks = List.filled(grid.cell_count(), Peak { source: 0 })
  for_each_strip(grid, edit peaks, (rows, edit cells) => {
    draw_sloped_strip(grid, rows, obstacles, bounds, edit cells)
  })

  peaks
}
