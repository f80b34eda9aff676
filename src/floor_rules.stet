// The spec's rules about cells, which hold for every Floors. `Floors.new` claims that it keeps the
// grid, the step and all the obstacles that it's given.
part of floors

// No cell is lower than any obstacle touching it plus the required clearance.
pub proof fn no_cell_is_too_low(floors: Floors, obstacle: Obstacle, column: Int, row: Int) {
  require floors.grid.has_cell(column, row), floors.obstacles.has(obstacle)
  require obstacle.touches(cell(floors.grid, column, row))

  claim obstacle.stays_under(
    cell(floors.grid, column, row),
    floors.floor_at(column, row) - obstacle.clearance,
  )

  stays_under_from_its_height(
    obstacle,
    cell(floors.grid, column, row),
    floors.floor_at(column, row) - obstacle.clearance,
  )
}

// A slope never flatters. Take any point of a sloped triangle, as a weighted average of its
// corners. If it's within the margin of a cell, it's under that cell's floor by the clearance.
pub proof fn no_slope_is_flattered(
  floors: Floors,
  obstacle: Obstacle,
  corners: [Spot; 3],
  walk: Walk,
  column: Int,
  row: Int,
) {
  spec (a, b, c) = (corners[0], corners[1], corners[2])

  require floors.grid.has_cell(column, row), floors.obstacles.has(obstacle)
  require obstacle.shape == :terrain(corners), obstacle.top is :sloped
  require wide_triangle([a.point, b.point, c.point], obstacle.margin)
    .leads_into(walk, cell(floors.grid, column, row))

  claim walk.a * a.height + walk.b * b.height + walk.c * c.height
    <= (floors.floor_at(column, row) - obstacle.clearance) * (walk.a + walk.b + walk.c)

  face = faces.face_of(corners, obstacle.margin)
  area = cell(floors.grid, column, row)
  touching.touches_by(face.outline(), walk, area)
  no_cell_is_too_low(floors, obstacle, column, row)
}

// The same from a pilot's side, without the definition of touching. Wherever one stands within the
// margin of a mast or a corner, the floor there clears it.
pub proof fn no_corner_is_flattered(
  floors: Floors,
  obstacle: Obstacle,
  corner: Spot,
  here: Point,
  column: Int,
  row: Int,
) {
  spec area = cell(floors.grid, column, row)
  spec (dx, dy) = (here.x - corner.point.x, here.y - corner.point.y)

  require floors.grid.has_cell(column, row), floors.obstacles.has(obstacle)
  require area.west <= here.x <= area.east, area.south <= here.y <= area.north
  require dx * dx + dy * dy <= obstacle.margin * obstacle.margin
  require match obstacle.shape {
    :ground(_) => false
    :terrain(corners) => corners.has(corner)
    :mast(tip) => corner == tip
    :zone(outline, top) => outline.has(corner.point) and corner.height == top
  }

  claim floors.floor_at(column, row) >= corner.height + obstacle.clearance

  if obstacle.shape is :terrain(corners) and obstacle.top is :sloped {
    a = Int(corners[0] == corner)
    b = Int(corners[0] != corner and corners[1] == corner)
    no_slope_is_flattered(
      floors,
      obstacle,
      corners,
      Walk { a, b, c: 1 - a - b, dx, dy },
      column,
      row,
    )
    return
  }

  if obstacle.shape is :terrain([a, b, c]) {
    touching.touches_near_a_corner(
      wide_triangle([a.point, b.point, c.point], obstacle.margin),
      corner.point,
      dx,
      dy,
      area,
    )
  } else if obstacle.shape is :mast(tip) {
    // A mast is a triangle whose corners coincide.
    touching.touches_near_a_corner(
      wide_triangle([tip.point; 3], obstacle.margin),
      tip.point,
      dx,
      dy,
      area,
    )
  } else if obstacle.shape is :zone(outline, _) and outline.find(corner.point) is some(index) {
    touching.touches_near_a_corner(
      wide_edge(outline, index, obstacle.margin),
      corner.point,
      dx,
      dy,
      area,
    )
  }
}

// A cell's source touches it, and its floor is the lowest whole step that clears that source.
pub proof fn each_cell_names_what_set_it(floors: Floors, column: Int, row: Int) {
  spec floor = floors.floor_at(column, row)

  require floors.grid.has_cell(column, row)

  claim floors.obstacles.get(floors.source_at(column, row)) is some(source)
    and source.touches(cell(floors.grid, column, row))
    and floor % floors.step == 0
    and not source.stays_under(
      cell(floors.grid, column, row),
      floor - floors.step - source.clearance,
    )

  source = floors.obstacles[floors.source_at(column, row)]
  stays_under_from_its_height(
    source,
    cell(floors.grid, column, row),
    floor - floors.step - source.clearance,
  )
}

// Of the obstacles that touch a cell, its source needs the greatest altitude there, before it's
// rounded to a step. Of several that need the same, it has the first name.
pub proof fn the_highest_is_named(floors: Floors, other: Obstacle, column: Int, row: Int) {
  spec area = cell(floors.grid, column, row)

  require floors.grid.has_cell(column, row), floors.obstacles.has(other), other.touches(area)

  claim floors.obstacles.get(floors.source_at(column, row)) is some(source)
    and source.altitude_for(area) >= other.altitude_for(area)
    and (source.altitude_for(area) > other.altitude_for(area) or source.name <= other.name)
}

// No floor rests on ground that wasn't given. Under every cell there's a ground or a triangle from
// among the obstacles, and the floor clears it.
pub proof fn each_floor_rests_on_land(floors: Floors, column: Int, row: Int) {
  require floors.grid.has_cell(column, row)

  claim any land in floors.obstacles {
    land.shape is :ground(_) | :terrain(_)
      and land.touches(cell(floors.grid, column, row))
      and land.stays_under(
        cell(floors.grid, column, row),
        floors.floor_at(column, row) - land.clearance,
      )
  }

  prove every land in floors.obstacles {
    if land.touches(cell(floors.grid, column, row)) {
      land.stays_under(
        cell(floors.grid, column, row),
        floors.floor_at(column, row) - land.clearance,
      )
    }
  } by {
    no_cell_is_too_low(floors, land, column, row)
  }
}

// Reordering obstacles that have different names changes no cell's floor or source.
pub proof fn order_changes_no_cell(one: Floors, other: Floors, column: Int, row: Int) {
  require one.grid == other.grid, one.step == other.step, one.grid.has_cell(column, row)
  require is_permutation(one.obstacles, other.obstacles)
  require every a in one.obstacles {
    every b in one.obstacles { a.name != b.name or a == b }
  }

  claim one.obstacles.get(one.source_at(column, row))
    == other.obstacles.get(other.source_at(column, row))
  claim one.floor_at(column, row) == other.floor_at(column, row)

  the_floor_rounds_its_peak(one, column, row)
  the_floor_rounds_its_peak(other, column, row)
}

// Making any of the triangles sloped never raises a floor.
pub proof fn sloping_raises_no_floor(before: Floors, after: Floors, column: Int, row: Int) {
  require before.grid == after.grid, before.step == after.step, before.grid.has_cell(column, row)
  require every obstacle in after.obstacles {
    before.obstacles.has(obstacle) or before.obstacles.has(Obstacle { ..obstacle, top: :level })
  }

  claim after.floor_at(column, row) <= before.floor_at(column, row)

  the_floor_rounds_its_peak(before, column, row)
  the_floor_rounds_its_peak(after, column, row)
}
