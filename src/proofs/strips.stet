// Where a strip's cells are, and why a shape touches none outside its bounds.
part of floors

// Whether the strip is on the grid, and has a vacancy bit for each of its cells.
spec fn Strip.is_sound(self) -> Bool {
  @rows.is_part_of(@grid.rows)
    and @vacancies.is_vacant.size == (@rows.end - @rows.first) * @grid.columns.count
}

spec fn Strip.owns(self, cells: [u32]) -> Bool {
  @is_sound() and cells.size == @vacancies.is_vacant.size
}

// The column and the row of a strip's cell.
spec fn column_of(grid: Grid, index: Int) -> Int {
  opaque

  claim if index >= 0 { 0 <= result < grid.columns.count }

  index % grid.columns.count
}

spec fn row_of(grid: Grid, rows: Span, index: Int) -> Int {
  opaque

  claim if 0 <= index < (rows.end - rows.first) * grid.columns.count { rows.has(result) }

  rows.first + index / grid.columns.count
}

spec fn Strip.is_full_in(self, row: Int, columns: Span) -> Bool {
  every index, is_vacant in @vacancies.is_vacant {
    not (is_vacant and row_of(@grid, @rows, index) == row and columns.has(column_of(@grid, index)))
  }
}

// Whether the bounds have no vacant cell south of a row.
spec fn Strip.is_full_before(self, end: Int, bounds: Bounds) -> Bool {
  every index, is_vacant in @vacancies.is_vacant {
    row = row_of(@grid, @rows, index)
    not (is_vacant
      and row < end
      and bounds.rows.has(row)
      and bounds.columns.has(column_of(@grid, index)))
  }
}

spec fn is_near_column(grid: Grid, points: [Point], margin: Margin, column: Int) -> Bool {
  (any point in points { cell(grid, column, 0).west <= point.x + margin })
    and any point in points { cell(grid, column, 0).east >= point.x - margin }
}

spec fn is_near_row(grid: Grid, points: [Point], margin: Margin, row: Int) -> Bool {
  (any point in points { cell(grid, 0, row).south <= point.y + margin })
    and any point in points { cell(grid, 0, row).north >= point.y - margin }
}

proof fn touches_only_near_cells(corners: [Point; 3], margin: Margin, grid: Grid) {
  claim every row in 0..grid.rows.count {
    every column in 0..grid.columns.count {
      if wide_triangle(corners, margin).touches(cell(grid, column, row)) {
        is_near_column(grid, corners, margin, column) and is_near_row(grid, corners, margin, row)
      }
    }
  } by {
    touching.touches_only_nearby(wide_triangle(corners, margin), cell(grid, column, row))
  }
}

spec fn stays_within(obstacle: Obstacle, rows: Span, grid: Grid) -> Bool {
  every row in 0..grid.rows.count {
    every column in 0..grid.columns.count {
      if obstacle.touches(cell(grid, column, row)) { rows.has(row) }
    }
  }
}

spec fn are_bounds_of(bounds: [Bounds], obstacles: [Obstacle], grid: Grid) -> Bool {
  bounds.size == obstacles.size
    and every index, each in bounds { stays_within(obstacles[index], each.rows, grid) }
}

proof fn touches_only_near_rows(obstacle: Obstacle, grid: Grid) {
  claim every row in 0..grid.rows.count {
    every column in 0..grid.columns.count {
      if obstacle.touches(cell(grid, column, row)) {
        match obstacle.shape {
          :ground(_) => true
          :terrain([a, b, c]) =>
            is_near_row(grid, [a.point, b.point, c.point], obstacle.margin, row)
          :mast(tip) => is_near_row(grid, [tip.point], obstacle.margin, row)
          :zone(outline, _) => is_near_row(grid, outline, obstacle.margin, row)
        }
      }
    }
  } by {
    area = cell(grid, column, row)
    if obstacle.shape is :terrain([a, b, c]) {
      touching.touches_only_nearby(
        wide_triangle([a.point, b.point, c.point], obstacle.margin),
        area,
      )
    } else if obstacle.shape is :mast(tip) {
      touching.touches_only_nearby(wide_triangle([tip.point; 3], obstacle.margin), area)
    } else if obstacle.shape is :zone(outline, _) {
      touching.polygon_touches_only_nearby(outline, obstacle.margin, area)
    }
  }
}
