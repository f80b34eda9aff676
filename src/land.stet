// Finds the cells that no land reaches.
//
// The terrain is drawn by itself for this. A cell's source doesn't show whether it has land, since
// a mast or a zone may hide it.
part of floors

// How many cells are bare, and which is the first from north to south, and then from west to east.
pub data BareCells { count: Int, column: Int, row: Int }

// Whether there's ground, or a terrain triangle touches the area.
spec fn has_land(obstacles: [Obstacle], area: Area) -> Bool {
  opaque

  any obstacle in obstacles {
    obstacle.shape is :ground(_) or (obstacle.shape is :terrain(_) and obstacle.touches(area))
  }
}

spec fn has_land_in(obstacles: [Obstacle], grid: Grid, rows: Span) -> Bool {
  every row in rows.first..rows.end {
    every column in 0..grid.columns.count { has_land(obstacles, cell(grid, column, row)) }
  }
}

// How many of the first cells have no land, going a row at a time from the southwest.
spec fn bare_among(obstacles: [Obstacle], grid: Grid, count: Int) -> Int {
  if count <= 0 { return 0 }
  bare_among(obstacles, grid, count - 1) + Int(not has_land(obstacles, cell_at(grid, count - 1)))
}

spec fn bare_in(obstacles: [Obstacle], grid: Grid, rows: Span) -> Int {
  bare_among(obstacles, grid, rows.end * grid.columns.count)
    - bare_among(obstacles, grid, rows.first * grid.columns.count)
}

// Whether the count is right, and this cell is bare, and none to its north or due west of it is.
spec fn BareCells.describes(self, obstacles: [Obstacle], grid: Grid, rows: Span) -> Bool {
  @count == bare_in(obstacles, grid, rows)
    and rows.has(@row)
    and 0 <= @column < grid.columns.count
    and not has_land(obstacles, cell(grid, @column, @row))
    and (every west in 0..@column { has_land(obstacles, cell(grid, west, @row)) })
    and every north in @row + 1..rows.end {
      every column in 0..grid.columns.count { has_land(obstacles, cell(grid, column, north)) }
    }
}

// The strip's vacant cells, of which there have to be some.
fn Strip.vacant_cells(self) -> BareCells {
  proved require @is_sound()

  claim result.count == @vacancies.count
  claim @rows.has(result.row) and 0 <= result.column < @grid.columns.count
  claim @is_vacant_at(result.column, result.row)
  claim every west in 0..result.column { not @is_vacant_at(west, result.row) }
  claim @is_full_from(result.row + 1)

  for row in reverse @rows.first..@rows.end {
    for column in 0..@grid.columns.count {
      if @vacancies.has(@row_start(row) + column) {
        return BareCells { count: @vacancies.count, column, row }
      }
    }
  }

  panic("a strip that isn't full has a vacant cell")
}

fn survey_strip(grid: Grid, rows: Span, obstacles: [Obstacle], bounds: [Bounds]) -> BareCells? {
  proved require rows.is_part_of(grid.rows) and are_bounds_of(bounds, obstacles, grid)
  proved require every obstacle in obstacles { obstacle.shape is not :ground(_) }

  claim is_survey_of(result, obstacles, grid, rows)

  // Only the vacancies matter here, so the cells are never read.
  var cells = List.filled((rows.end - rows.first) * grid.columns.count, u32(0))
  var strip = Strip { grid, rows, vacancies: Vacancies(cells.size) }
  for index, each in bounds {
    invariant strip.grid == grid and strip.rows == rows and strip.owns(cells)
    invariant strip.shows_terrain(obstacles, index)

    if each.rows.within(rows).is_empty() or obstacles[index].shape is not :terrain(_) { continue }
    strip.draw(edit cells, obstacles[index], 0)
    prove strip.shows_terrain(obstacles, index + 1)
    if strip.vacancies.count == 0 {
      proof vacant_means_bare(strip, obstacles, index + 1)
      return none
    }
  }

  proof vacant_means_bare(strip, obstacles, obstacles.size)
  strip.vacant_cells()
}

// Adds a strip's bare cells to those south of it. Its first one comes ahead of theirs.
fn joined(south: BareCells?, north: BareCells?) -> BareCells? {
  bare = north else return south
  BareCells { ..bare, count: bare.count + (south?.count else 0) }
}

fn survey_grid(grid: Grid, obstacles: [Obstacle]) -> BareCells? {
  claim (result is none) == has_land_in(obstacles, grid, grid.rows.all())
  claim if result is some(bare) { bare.describes(obstacles, grid, grid.rows.all()) }

  if obstacles.any(obstacle => obstacle.shape is :ground(_)) { return none }

  bounds = parallel.map(obstacles, obstacle => bounds_of(grid, obstacle))
  strips = map_strips(grid, rows => survey_strip(grid, rows, obstacles, bounds))
  var found: BareCells? = none
  for index, strip in strips {
    invariant is_survey_of(found, obstacles, grid, Span {
      first: 0,
      end: min(index * strip_height(grid), grid.rows.count),
    })

    proof surveys_join(found, strip, obstacles, grid, strip_rows(grid, index))
    found = joined(found, strip)
  }

  found
}
