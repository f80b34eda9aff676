// Finds the cells that no land reaches.
//
// The terrain is drawn by itself for this. A cell's source doesn't show whether it has land, since
// a mast or a zone may hide it.
part of floors

// How many cells are bare, and which is the first from north to south, and then from west to east.
pub data BareCells { count: Int, column: Int, row: Int }

// The strip's vacant cells, of which there have to be some.
fn Strip.vacant_cells(self) -> BareCells {
  for row in reverse @rows.first..@rows.end {
    for column in 0..@grid.columns.count {
      if @vacancies.has(@row_start(row) + column) {
        return BareCells { count: @vacancies.count, column, row }
      }
    }
  }

  panic("a strip that isn't full has a vacant cell")
}

fn survey_strip(grid: Grid, rows: Span, obstacles: [Obstacle], bounds: [Bounds]) -> BareCells? {
  // Only the vacancies matter here, so the cells are never read.
  var cells = List.filled((rows.end - rows.first) * grid.columns.count, u32(0))
  var strip = Strip { grid, rows, vacancies: Vacancies(cells.size) }
  for index, each in bounds {
    if each.rows.within(rows).is_empty() or obstacles[index].shape is not :terrain(_) { continue }
    strip.draw(edit cells, obstacles[index], 0)
    if strip.vacancies.count == 0 { return none }
  }

  strip.vacant_cells()
}

fn survey(grid: Grid, obstacles: [Obstacle]) -> BareCells? {
  if obstacles.any(obstacle => obstacle.shape is :ground(_)) { return none }

  bounds = parallel.map(obstacles, obstacle => bounds_of(grid, obstacle))
  height = grid.rows.count.ceil_div(max_strips)
  strips = parallel.filled_by(grid.rows.count.ceil_div(height), index => {
    rows = Span { first: index * height, end: min((index + 1) * height, grid.rows.count) }
    survey_strip(grid, rows, obstacles, bounds)
  })

  // Each strip is north of those before it, so its first bare cell comes ahead of theirs.
  var found: BareCells? = none
  for strip in strips {
    if strip is some(bare) {
      found = BareCells { ..bare, count: bare.count + (found?.count else 0) }
    }
  }

  found
}
