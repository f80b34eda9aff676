// Draws a strip of a scene that has sloped triangles.
//
// A slope's rank only says how high it can get, so the first to touch a cell needn't set it. The
// level obstacles are drawn first, as usual. Then the slopes raise cells, from the highest rank
// down. Once a slope's very top can't take a cell, no later one's can, and the cell is closed. So a
// hidden slope still costs only a few tests of bits.
part of floors

// The greatest height at which the obstacle still wouldn't take a cell from its peak. A source
// that's past the last obstacle means that the cell has none yet.
inline fn height_to_beat(obstacles: [Obstacle], obstacle: Obstacle, peak: Peak) -> Int {
  holder = obstacles.get(peak.source) else return -max_number - 1
  tie = holder.required_altitude() - peak.drop - obstacle.clearance
  if obstacle.name < holder.name { tie - 1 } else { tie }
}

// In these, a cell is vacant until it's closed.
inline fn Strip.raise_row(
  edit self,
  edit peaks: [Peak],
  obstacles: [Obstacle],
  source: u32,
  slope: Slope,
  row: Int,
  columns: Span,
) {
  obstacle = obstacles[source]
  top = obstacle.shape.highest()
  start = @row_start(row)
  end = start + columns.end
  var next = start + columns.first
  while @vacancies.first_in(next, end) is some(index) {
    least = height_to_beat(obstacles, obstacle, peaks[index])
    if top <= least {
      @vacancies.close(index)
    } else {
      height = slope.height(@grid.square(index - start, row), least)
      if height > least { peaks[index] = Peak { source, drop: u32(top - height) } }
    }

    next = index + 1
  }
}

fn Strip.raise(edit self, edit peaks: [Peak], obstacles: [Obstacle], source: u32) {
  obstacle = obstacles[source]
  :terrain(corners) = obstacle.shape else panic("only a triangle is sloped")
  points = [corners[0].point, corners[1].point, corners[2].point]
  bounds = bounds_around(@grid, points, obstacle.margin)
  first_row = @first_vacant_row(bounds) else return
  shape = Widened(points, obstacle.margin)
  slope = Slope(corners, obstacle.margin)
  for row in first_row..min(bounds.rows.end, @rows.end) {
    if @has_vacancy(row, bounds.columns) {
      @raise_row(edit peaks, obstacles, source, slope, row, shape.columns(@grid, row))
    }
  }
}

// Gives each cell the first level obstacle that touches it, if any does.
fn draw_level_peaks(
  grid: Grid,
  rows: Span,
  obstacles: [Obstacle],
  bounds: [Bounds],
  edit peaks: [Peak],
) {
  var cells = List.filled(peaks.size, u32(0))
  strip = draw_levels(grid, rows, obstacles, bounds, edit cells)
  for index, source in cells {
    peaks[index] = Peak {
      source: if strip.vacancies.has(index) { u32(obstacles.size) } else { source },
    }
  }
}

fn draw_sloped_strip(
  grid: Grid,
  rows: Span,
  obstacles: [Obstacle],
  bounds: [Bounds],
  edit peaks: [Peak],
) {
  draw_level_peaks(grid, rows, obstacles, bounds, edit peaks)
  var strip = Strip { grid, rows, vacancies: Vacancies(peaks.size) }
  for index, each in bounds {
    if each.rows.within(rows).is_empty() or obstacles[index].top is :level { continue }
    strip.raise(edit peaks, obstacles, u32(index))
    if strip.vacancies.count == 0 { return }
  }
}

fn draw_peaks(grid: Grid, obstacles: [Obstacle], bounds: [Bounds]) -> List<Peak> {
  width = grid.columns.count
  height = grid.rows.count.ceil_div(max_strips)
  var peaks = List.filled(grid.cell_count(), Peak { source: 0 })
  peaks.parallel_chunks(height * width, (start, edit cells) => {
    rows = Span { first: start / width, end: (start + cells.size) / width }
    draw_sloped_strip(grid, rows, obstacles, bounds, edit cells)
  })

  peaks
}
