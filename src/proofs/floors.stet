// Why the drawn cells make a Floors, and why its queries are right.
part of floors

proof fn every_cell_has_its_peak(cells: Cells, obstacles: [Obstacle], grid: Grid) {
  require is_ranked(obstacles), has_land_in(obstacles, grid, grid.rows.all())
  require cells.size() == grid.columns.count * grid.rows.count
  require match cells {
    :level(sources) => (every obstacle in obstacles { obstacle.top is :level })
      and every index, source in sources {
        is_first_to_touch(obstacles, source, cell_at(grid, index))
      }
    :sloped(peaks) => every index, peak in peaks {
      leads(obstacles, peak, obstacles.size, cell_at(grid, index))
    }
  }

  claim every index in 0..cells.size() {
    is_peak_of(obstacles, cells.peak(index), cell_at(grid, index))
  }
}

proof fn the_floor_rounds_its_peak(floors: Floors, column: Int, row: Int) {
  spec area = cell(floors.grid, column, row)
  spec floor = floors.floor_at(column, row)

  require floors.grid.has_cell(column, row)

  claim is_peak_of(floors.obstacles, floors.peak_at(column, row), area)
  claim floor % floors.step == 0
  claim floor - floors.step
    < floors.obstacles[floors.source_at(column, row)].altitude_for(area)
    <= floor
}

proof fn on_to_the_next_cell(
  floors: Floors,
  before: Peak,
  after: Peak,
  columns: Span,
  rows: Span,
  column: Int,
  row: Int,
) {
  spec here = floors.peak_at(column, row)

  require columns.has(column),
    rows.has(row),
    floors.is_highest_before(before, columns, rows, column, row)
  require after == before or after == here
  require floors.is_as_high(after, before), floors.is_as_high(after, here)

  claim floors.is_highest_before(after, columns, rows, column + 1, row)
}
