// Why the cells that terrain leaves vacant are the bare ones.
part of floors

spec fn is_survey_of(found: BareCells?, obstacles: [Obstacle], grid: Grid, rows: Span) -> Bool {
  opaque

  if found is some(bare) { return bare.describes(obstacles, grid, rows) }
  has_land_in(obstacles, grid, rows) and bare_in(obstacles, grid, rows) == 0
}

spec fn Strip.is_vacant_at(self, column: Int, row: Int) -> Bool {
  @vacancies.is_vacant.get((row - @rows.first) * @grid.columns.count + column) == true
}

// Whether no cell is vacant in a row, or north of it.
spec fn Strip.is_full_from(self, first: Int) -> Bool {
  every row in first..@rows.end {
    every column in 0..@grid.columns.count { not @is_vacant_at(column, row) }
  }
}

// Whether the vacant cells are those that no terrain among the first `count` obstacles touches.
spec fn Strip.shows_terrain(self, obstacles: [Obstacle], count: Int) -> Bool {
  require 0 <= count <= obstacles.size

  every index, is_vacant in @vacancies.is_vacant {
    area = cell(@grid, column_of(@grid, index), row_of(@grid, @rows, index))
    is_vacant == every earlier in 0..count {
      not (obstacles[earlier].shape is :terrain(_) and obstacles[earlier].touches(area))
    }
  }
}

proof fn vacant_means_bare(strip: Strip, obstacles: [Obstacle], count: Int) {
  spec (grid, rows) = (strip.grid, strip.rows)

  require 0 <= count <= obstacles.size, strip.is_sound(), strip.shows_terrain(obstacles, count)
  require every obstacle in obstacles { obstacle.shape is not :ground(_) }
  require count == obstacles.size or strip.vacancies.count == 0

  claim strip.vacancies.count == bare_in(obstacles, grid, rows)
  claim if strip.vacancies.count == 0 { has_land_in(obstacles, grid, rows) }
  claim every row in rows.first..rows.end {
    every column in 0..grid.columns.count {
      strip.is_vacant_at(column, row) == not has_land(obstacles, cell(grid, column, row))
    }
  }

  prove every row in rows.first..rows.end {
    every column in 0..grid.columns.count {
      strip.is_vacant_at(column, row) == not has_land(obstacles, cell(grid, column, row))
    }
  }

  flags_count_the_bare(strip.vacancies.is_vacant, obstacles, grid, rows.first * grid.columns.count)
}

proof fn flags_count_the_bare(flags: [Bool], obstacles: [Obstacle], grid: Grid, start: Int) {
  require start >= 0
  require every index, flag in flags {
    flag == not has_land(obstacles, cell_at(grid, start + index))
  }

  claim flags.count(flag => flag)
    == bare_among(obstacles, grid, start + flags.size) - bare_among(obstacles, grid, start)

  if flags.size > 0 {
    flags_count_the_bare(flags[..flags.size - 1], obstacles, grid, start)
  }
}

proof fn surveys_join(
  south: BareCells?,
  north: BareCells?,
  obstacles: [Obstacle],
  grid: Grid,
  rows: Span,
) {
  require 0 <= rows.first <= rows.end
  require is_survey_of(south, obstacles, grid, Span { first: 0, end: rows.first })
  require is_survey_of(north, obstacles, grid, rows)

  claim is_survey_of(joined(south, north), obstacles, grid, Span { first: 0, end: rows.end })
}
