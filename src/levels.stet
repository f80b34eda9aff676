// Draws the level obstacles.
//
// They're drawn from the highest rank down, and a cell keeps the first that touches it. So each
// cell is written once, and an obstacle that's hidden by others costs only a few tests of bits.
part of floors

spec fn is_level_at(obstacle: Obstacle, area: Area) -> Bool {
  obstacle.top is :level and obstacle.touches(area)
}

// Whether a level obstacle touches the area, and none before it does.
spec fn is_first_to_touch(obstacles: [Obstacle], source: Int, area: Area) -> Bool {
  0 <= source < obstacles.size
    and is_level_at(obstacles[source], area)
    and every earlier in 0..source { not is_level_at(obstacles[earlier], area) }
}

// The cells that no level obstacle touches are left vacant. A strip with slopes starts here too.
fn fill_with_levels(
  grid: Grid,
  rows: Span,
  obstacles: [Obstacle],
  bounds: [Bounds],
  edit cells: [u32],
) -> Strip {
  proved require rows.is_part_of(grid.rows)
    and cells.size == (rows.end - rows.first) * grid.columns.count
  proved require are_bounds_of(bounds, obstacles, grid)

  claim result.grid == grid and result.rows == rows and result.owns(cells)
  claim result.shows(cells, obstacles, obstacles.size)

  var strip = Strip { grid, rows, vacancies: Vacancies(cells.size) }
  for index, each in bounds {
    invariant strip.shows(cells, obstacles, index)

    if each.rows.within(rows).is_empty() or obstacles[index].top is :sloped { continue }
    strip.draw(edit cells, obstacles[index], u32(index))
    prove strip.shows(cells, obstacles, index + 1)
    if strip.vacancies.count == 0 { break }
  }

  strip
}

fn draw_level_strip(
  grid: Grid,
  rows: Span,
  obstacles: [Obstacle],
  bounds: [Bounds],
  edit cells: [u32],
) {
  proved require rows.is_part_of(grid.rows)
    and cells.size == (rows.end - rows.first) * grid.columns.count
  proved require are_bounds_of(bounds, obstacles, grid)

  claim every index, source in cells {
    is_first_to_touch(obstacles, source, cell_at(grid, rows.first * grid.columns.count + index))
  }

  strip = fill_with_levels(grid, rows, obstacles, bounds, edit cells)
  if strip.vacancies.count > 0 { panic("land touches every cell") }
  proof full_strip_is_done(strip, cells, obstacles, obstacles.size)
}

// Each cell's source, in a scene with no slopes.
fn draw_level_grid(grid: Grid, obstacles: [Obstacle], bounds: [Bounds]) -> List<u32> {
  proved require are_bounds_of(bounds, obstacles, grid)

  claim result.size == grid.columns.count * grid.rows.count
  claim every index, source in result { is_first_to_touch(obstacles, source, cell_at(grid, index)) }

  var sources = List.filled(grid.cell_count(), u32(0))
  for_each_strip(grid, edit sources, (rows, edit cells) => {
    draw_level_strip(grid, rows, obstacles, bounds, edit cells)
  })

  sources
}
