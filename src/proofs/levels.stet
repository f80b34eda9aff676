// Why each cell gets the first level obstacle that touches it.
part of floors

// Whether each cell has the first level one of `count` obstacles that touches it, or is vacant if
// none does.
spec fn Strip.shows(self, cells: [u32], obstacles: [Obstacle], count: Int) -> Bool {
  require 0 <= count <= obstacles.size

  every index in 0..cells.size {
    area = cell(@grid, column_of(@grid, index), row_of(@grid, @rows, index))
    if @vacancies.source(cells, index) is some(source) {
      is_first_to_touch(obstacles, source, area)
    } else {
      every earlier in 0..count { not is_level_at(obstacles[earlier], area) }
    }
  }
}

proof fn full_strip_is_done(strip: Strip, cells: [u32], obstacles: [Obstacle], count: Int) {
  require 0 <= count <= obstacles.size, strip.owns(cells), strip.shows(cells, obstacles, count)
  require strip.vacancies.count == 0

  claim every index, source in cells {
    is_first_to_touch(
      obstacles,
      source,
      cell_at(strip.grid, strip.rows.first * strip.grid.columns.count + index),
    )
  }
}
