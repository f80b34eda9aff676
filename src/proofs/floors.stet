// Why each cell gets the first obstacle that touches it.
part of floors

// Whether the strip is on the grid, and has a vacancy bit for each of its cells.
spec fn Strip.is_sound(self) -> Bool {
  @rows.is_part_of(@grid.rows)
    and @vacancies.is_vacant.size == (@rows.end - @rows.first) * @grid.columns.count
}

spec fn Strip.owns(self, cells: [u32]) -> Bool {
  @is_sound() and cells.size == @vacancies.is_vacant.size
}

// The column and the row of a strip's cell.
spec fn column_of(grid: Grid, index: Int) -> Int {
  opaque

  claim if index >= 0 { 0 <= result < grid.columns.count }

  index % grid.columns.count
}

spec fn row_of(grid: Grid, rows: Span, index: Int) -> Int {
  opaque

  claim if 0 <= index < (rows.end - rows.first) * grid.columns.count { rows.has(result) }

  rows.first + index / grid.columns.count
}

// Whether the source went to each cell that's hit and was vacant, and nothing else changed.
spec fn Strip.has_drawn(
  self,
  cells: [u32],
  before: Strip,
  cells_before: [u32],
  source: u32,
  is_hit: fn(Int, Int) -> Bool,
) -> Bool {
  @grid == before.grid and @rows == before.rows and @owns(cells) and every index in 0..cells.size {
    @vacancies.source(cells, index) == drawn(
      before.vacancies.source(cells_before, index),
      is_hit(column_of(@grid, index), row_of(@grid, @rows, index)),
      source,
    )
  }
}

spec fn Strip.is_full_in(self, row: Int, columns: Span) -> Bool {
  every index, is_vacant in @vacancies.is_vacant {
    not (is_vacant and row_of(@grid, @rows, index) == row and columns.has(column_of(@grid, index)))
  }
}

// Whether the bounds have no vacant cell south of a row.
spec fn Strip.is_full_before(self, end: Int, bounds: Bounds) -> Bool {
  every index, is_vacant in @vacancies.is_vacant {
    row = row_of(@grid, @rows, index)
    not (is_vacant
      and row < end
      and bounds.rows.has(row)
      and bounds.columns.has(column_of(@grid, index)))
  }
}

proof fn row_is_contiguous(strip: Strip, row: Int, columns: Span) {
  spec start = (row - strip.rows.first) * strip.grid.columns.count

  require strip.is_sound(), strip.rows.has(row), columns.is_part_of(strip.grid.columns)

  claim 0 <= start and start + columns.end <= strip.vacancies.is_vacant.size
  claim every index in 0..strip.vacancies.is_vacant.size {
    (start + columns.first <= index < start + columns.end)
      == (row_of(strip.grid, strip.rows, index) == row
        and columns.has(column_of(strip.grid, index)))
  }
}

spec fn is_near_column(grid: Grid, points: [Point], margin: Margin, column: Int) -> Bool {
  (any point in points { cell(grid, column, 0).west <= point.x + margin })
    and any point in points { cell(grid, column, 0).east >= point.x - margin }
}

spec fn is_near_row(grid: Grid, points: [Point], margin: Margin, row: Int) -> Bool {
  (any point in points { cell(grid, 0, row).south <= point.y + margin })
    and any point in points { cell(grid, 0, row).north >= point.y - margin }
}

proof fn touches_only_near_cells(corners: [Point; 3], margin: Margin, grid: Grid) {
  claim every row in 0..grid.rows.count {
    every column in 0..grid.columns.count {
      if wide_triangle(corners, margin).touches(cell(grid, column, row)) {
        is_near_column(grid, corners, margin, column) and is_near_row(grid, corners, margin, row)
      }
    }
  } by {
    touching.touches_only_nearby(wide_triangle(corners, margin), cell(grid, column, row))
  }
}

spec fn stays_within(obstacle: Obstacle, rows: Span, grid: Grid) -> Bool {
  every row in 0..grid.rows.count {
    every column in 0..grid.columns.count {
      if obstacle.touches(cell(grid, column, row)) { rows.has(row) }
    }
  }
}

spec fn are_bounds_of(bounds: [Bounds], obstacles: [Obstacle], grid: Grid) -> Bool {
  bounds.size == obstacles.size
    and every index, each in bounds { stays_within(obstacles[index], each.rows, grid) }
}

proof fn touches_only_near_rows(obstacle: Obstacle, grid: Grid) {
  claim every row in 0..grid.rows.count {
    every column in 0..grid.columns.count {
      if obstacle.touches(cell(grid, column, row)) {
        match obstacle.shape {
          :ground(_) => true
          :terrain([a, b, c]) =>
            is_near_row(grid, [a.point, b.point, c.point], obstacle.margin, row)
          :mast(tip) => is_near_row(grid, [tip.point], obstacle.margin, row)
          :zone(outline, _) => is_near_row(grid, outline, obstacle.margin, row)
        }
      }
    }
  } by {
    area = cell(grid, column, row)
    if obstacle.shape is :terrain([a, b, c]) {
      touching.touches_only_nearby(
        wide_triangle([a.point, b.point, c.point], obstacle.margin),
        area,
      )
    } else if obstacle.shape is :mast(tip) {
      touching.touches_only_nearby(wide_triangle([tip.point; 3], obstacle.margin), area)
    } else if obstacle.shape is :zone(outline, _) {
      touching.polygon_touches_only_nearby(outline, obstacle.margin, area)
    }
  }
}

spec fn is_in_first_runs(runs: [(Int, Span)], count: Int, column: Int, row: Int) -> Bool {
  require 0 <= count <= runs.size

  count > 0
    and ((runs[count - 1].0 == row and runs[count - 1].1.has(column))
      or is_in_first_runs(runs, count - 1, column, row))
}

spec fn first_edges_touch(outline: [Point], count: Int, margin: Margin, area: Area) -> Bool {
  require 0 <= count <= outline.size

  count > 0
    and (wide_edge(outline, count - 1, margin).touches(area)
      or first_edges_touch(outline, count - 1, margin, area))
}

proof fn any_of_the_first_runs(runs: [(Int, Span)], count: Int, column: Int, row: Int) {
  require 0 <= count <= runs.size

  claim is_in_first_runs(runs, count, column, row)
    == any index in 0..count { runs[index].0 == row and runs[index].1.has(column) }

  if count > 0 { any_of_the_first_runs(runs, count - 1, column, row) }
}

proof fn any_of_the_first_edges(outline: [Point], count: Int, margin: Margin, area: Area) {
  require 0 <= count <= outline.size

  claim first_edges_touch(outline, count, margin, area)
    == any index in 0..count { wide_edge(outline, index, margin).touches(area) }

  if count > 0 { any_of_the_first_edges(outline, count - 1, margin, area) }
}

// Whether a polygon has reached a cell, once all its edges are drawn, and its inside up to a row.
spec fn is_drawn_before(
  end: Int,
  outline: [Point],
  margin: Margin,
  grid: Grid,
  column: Int,
  row: Int,
) -> Bool {
  area = cell(grid, column, row)
  if row < end { return polygon_touches(outline, margin, area) }
  first_edges_touch(outline, outline.size, margin, area)
}

proof fn runs_and_edges_make_the_polygon(
  runs: [(Int, Span)],
  outline: [Point],
  margin: Margin,
  grid: Grid,
  rows: Span,
) {
  require not rows.is_empty()
  require every run in runs { interior.is_inside(run, outline, grid, rows) }
  require every row in rows.first..rows.end {
    every column in 0..grid.columns.count {
      if touching.surrounds(outline, touching.southwest(grid, column, row)) {
        interior.is_in_a_run(runs, column, row)
      }
    }
  }

  claim every row in 0..grid.rows.count {
    every column in 0..grid.columns.count {
      is_drawn_before(rows.end, outline, margin, grid, column, row)
        == (is_in_first_runs(runs, runs.size, column, row)
          or is_drawn_before(rows.first, outline, margin, grid, column, row))
    }
  } by {
    area = cell(grid, column, row)
    any_of_the_first_runs(runs, runs.size, column, row)
    any_of_the_first_edges(outline, outline.size, margin, area)
    touching.edges_and_a_corner_decide(outline, margin, area)

    // A run may have cells whose southwest corner is outside, but they touch the polygon too.
    if interior.is_in_a_run(runs, column, row) {
      touching.overlap_is_a_touch(outline, margin, area)
    }
  }
}

// Whether each cell has the first level one of `count` obstacles that touches it, or is vacant if
// none does.
spec fn Strip.shows(self, cells: [u32], obstacles: [Obstacle], count: Int) -> Bool {
  require 0 <= count <= obstacles.size

  every index in 0..cells.size {
    area = cell(@grid, column_of(@grid, index), row_of(@grid, @rows, index))
    if @vacancies.source(cells, index) is some(source) {
      is_first_to_touch(obstacles, source, area)
    } else {
      every earlier in 0..count { not is_level_at(obstacles[earlier], area) }
    }
  }
}

proof fn full_strip_is_done(strip: Strip, cells: [u32], obstacles: [Obstacle], count: Int) {
  require 0 <= count <= obstacles.size, strip.owns(cells), strip.shows(cells, obstacles, count)
  require strip.vacancies.count == 0

  claim every index, source in cells {
    is_first_to_touch(
      obstacles,
      source,
      cell_at(strip.grid, strip.rows.first * strip.grid.columns.count + index),
    )
  }
}

proof fn on_to_the_next_cell(
  floors: Floors,
  before: Peak,
  after: Peak,
  columns: Span,
  rows: Span,
  column: Int,
  row: Int,
) {
  spec here = floors.peak_at(column, row)

  require columns.has(column),
    rows.has(row),
    floors.is_highest_before(before, columns, rows, column, row)
  require after == before or after == here
  require floors.is_as_high(after, before), floors.is_as_high(after, here)

  claim floors.is_highest_before(after, columns, rows, column + 1, row)
}
