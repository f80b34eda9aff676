// Why a shape fills just the vacant cells that it touches.
part of floors

// Whether the source went to each cell that's hit and was vacant, and nothing else changed.
spec fn Strip.has_drawn(
  self,
  cells: [u32],
  before: Strip,
  cells_before: [u32],
  source: u32,
  is_hit: fn(Int, Int) -> Bool,
) -> Bool {
  @grid == before.grid and @rows == before.rows and @owns(cells) and every index in 0..cells.size {
    @vacancies.source(cells, index) == drawn(
      before.vacancies.source(cells_before, index),
      is_hit(column_of(@grid, index), row_of(@grid, @rows, index)),
      source,
    )
  }
}

proof fn row_is_contiguous(strip: Strip, row: Int, columns: Span) {
  spec start = (row - strip.rows.first) * strip.grid.columns.count

  require strip.is_sound(), strip.rows.has(row), columns.is_part_of(strip.grid.columns)

  claim 0 <= start and start + columns.end <= strip.vacancies.is_vacant.size
  claim every index in 0..strip.vacancies.is_vacant.size {
    (start + columns.first <= index < start + columns.end)
      == (row_of(strip.grid, strip.rows, index) == row
        and columns.has(column_of(strip.grid, index)))
  }
}

spec fn is_in_first_runs(runs: [(Int, Span)], count: Int, column: Int, row: Int) -> Bool {
  require 0 <= count <= runs.size

  count > 0
    and ((runs[count - 1].0 == row and runs[count - 1].1.has(column))
      or is_in_first_runs(runs, count - 1, column, row))
}

spec fn first_edges_touch(outline: [Point], count: Int, margin: Margin, area: Area) -> Bool {
  require 0 <= count <= outline.size

  count > 0
    and (wide_edge(outline, count - 1, margin).touches(area)
      or first_edges_touch(outline, count - 1, margin, area))
}

proof fn any_of_the_first_runs(runs: [(Int, Span)], count: Int, column: Int, row: Int) {
  require 0 <= count <= runs.size

  claim is_in_first_runs(runs, count, column, row)
    == any index in 0..count { runs[index].0 == row and runs[index].1.has(column) }

  if count > 0 { any_of_the_first_runs(runs, count - 1, column, row) }
}

proof fn any_of_the_first_edges(outline: [Point], count: Int, margin: Margin, area: Area) {
  require 0 <= count <= outline.size

  claim first_edges_touch(outline, count, margin, area)
    == any index in 0..count { wide_edge(outline, index, margin).touches(area) }

  if count > 0 { any_of_the_first_edges(outline, count - 1, margin, area) }
}

// Whether a polygon has reached a cell, once all its edges are drawn, and its inside up to a row.
spec fn is_drawn_before(
  end: Int,
  outline: [Point],
  margin: Margin,
  grid: Grid,
  column: Int,
  row: Int,
) -> Bool {
  area = cell(grid, column, row)
  if row < end { return polygon_touches(outline, margin, area) }
  first_edges_touch(outline, outline.size, margin, area)
}

proof fn runs_and_edges_make_the_polygon(
  runs: [(Int, Span)],
  outline: [Point],
  margin: Margin,
  grid: Grid,
  rows: Span,
) {
  require not rows.is_empty()
  require every run in runs { interior.is_inside(run, outline, grid, rows) }
  require every row in rows.first..rows.end {
    every column in 0..grid.columns.count {
      if touching.surrounds(outline, touching.southwest(grid, column, row)) {
        interior.is_in_a_run(runs, column, row)
      }
    }
  }

  claim every row in 0..grid.rows.count {
    every column in 0..grid.columns.count {
      is_drawn_before(rows.end, outline, margin, grid, column, row)
        == (is_in_first_runs(runs, runs.size, column, row)
          or is_drawn_before(rows.first, outline, margin, grid, column, row))
    }
  } by {
    area = cell(grid, column, row)
    any_of_the_first_runs(runs, runs.size, column, row)
    any_of_the_first_edges(outline, outline.size, margin, area)
    touching.edges_and_a_corner_decide(outline, margin, area)

    // A run may have cells whose southwest corner is outside, but they touch the polygon too.
    if interior.is_in_a_run(runs, column, row) {
      touching.overlap_is_a_touch(outline, margin, area)
    }
  }
}
