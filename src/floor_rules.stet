// The spec's rules about cells, which hold for every Floors. `Floors.new` claims that it keeps the
// grid, the step and all the obstacles that it's given.
part of floors

// No cell is lower than any obstacle touching it plus the required clearance.
pub proof fn no_cell_is_too_low(floors: Floors, obstacle: Obstacle, column: Int, row: Int) {
  require floors.grid.has_cell(column, row), floors.obstacles.has(obstacle)
  require obstacle.touches(cell(floors.grid, column, row))

  claim obstacle.shape.stays_under(floors.floor_at(column, row) - obstacle.clearance)

  // The source is the first to touch the cell, so this obstacle doesn't outrank it.
  source = floors.obstacles[floors.source_at(column, row)]
  obstacles.the_winner_clears_the_loser(source, obstacle, floors.step)
}

// The same from a pilot's side, without the definition of touching. Wherever one stands within the
// margin of a mast or a corner, the floor there clears it.
pub proof fn no_corner_is_flattered(
  floors: Floors,
  obstacle: Obstacle,
  corner: Spot,
  here: Point,
  column: Int,
  row: Int,
) {
  spec area = cell(floors.grid, column, row)
  spec (dx, dy) = (here.x - corner.point.x, here.y - corner.point.y)

  require floors.grid.has_cell(column, row), floors.obstacles.has(obstacle)
  require area.west <= here.x <= area.east, area.south <= here.y <= area.north
  require dx * dx + dy * dy <= obstacle.margin * obstacle.margin
  require match obstacle.shape {
    :ground(_) => false
    :terrain(corners) => corners.has(corner)
    :mast(tip) => corner == tip
    :zone(outline, top) => outline.has(corner.point) and corner.height == top
  }

  claim floors.floor_at(column, row) >= corner.height + obstacle.clearance

  if obstacle.shape is :terrain([a, b, c]) {
    touching.touches_near_a_corner(
      wide_triangle([a.point, b.point, c.point], obstacle.margin),
      corner.point,
      dx,
      dy,
      area,
    )
  } else if obstacle.shape is :mast(tip) {
    touching.touches_near_a_corner(
      wide_triangle([tip.point; 3], obstacle.margin),
      tip.point,
      dx,
      dy,
      area,
    )
  } else if obstacle.shape is :zone(outline, _) and outline.find(corner.point) is some(index) {
    touching.touches_near_a_corner(
      wide_edge(outline, index, obstacle.margin),
      corner.point,
      dx,
      dy,
      area,
    )
  }
}

// A cell's source touches it, and its floor is the lowest whole step that clears that source.
pub proof fn each_cell_names_what_set_it(floors: Floors, column: Int, row: Int) {
  spec floor = floors.floor_at(column, row)

  require floors.grid.has_cell(column, row)

  claim floors.obstacles.get(floors.source_at(column, row)) is some(source)
    and source.touches(cell(floors.grid, column, row))
    and floor % floors.step == 0
    and not source.shape.stays_under(floor - floors.step - source.clearance)
}

// Of the obstacles that touch a cell, its source needs the greatest altitude before rounding. Of
// several that need the same, it has the first name.
pub proof fn the_highest_is_named(floors: Floors, other: Obstacle, column: Int, row: Int) {
  require floors.grid.has_cell(column, row), floors.obstacles.has(other)
  require other.touches(cell(floors.grid, column, row))

  claim floors.obstacles.get(floors.source_at(column, row)) is some(source)
    and source.required_altitude() >= other.required_altitude()
    and (source.required_altitude() > other.required_altitude() or source.name <= other.name)
}

// No floor rests on ground that wasn't given. Under every cell there's a ground or a triangle from
// among the obstacles, and the floor clears it.
pub proof fn each_floor_rests_on_land(floors: Floors, column: Int, row: Int) {
  require floors.grid.has_cell(column, row)

  claim any land in floors.obstacles {
    land.shape is :ground(_) | :terrain(_)
      and land.touches(cell(floors.grid, column, row))
      and land.shape.stays_under(floors.floor_at(column, row) - land.clearance)
  }
}

// Reordering obstacles that have different names changes no cell's floor or source.
pub proof fn order_changes_no_cell(one: Floors, other: Floors, column: Int, row: Int) {
  require one.grid == other.grid, one.step == other.step, one.grid.has_cell(column, row)
  require is_permutation(one.obstacles, other.obstacles)
  require every a in one.obstacles {
    every b in one.obstacles { a.name != b.name or a == b }
  }

  claim one.obstacles.get(one.source_at(column, row))
    == other.obstacles.get(other.source_at(column, row))
  claim one.floor_at(column, row) == other.floor_at(column, row)
}
