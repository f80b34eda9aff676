// What it means for a route to be clear, at every place along it.
part of routes

spec fn is_below(now: Progress, from: Spot, to: Spot, altitude: Int) -> Bool {
  now.between(from.height, to.height) < altitude * now.scale()
}

// Whether both ends of the dip are on the leg that it names.
spec fn Dip.is_on_its_leg(self, waypoints: [Spot]) -> Bool {
  1 <= @leg < waypoints.size
    and passes(waypoints[@leg - 1].point, waypoints[@leg].point, @from)
    and passes(waypoints[@leg - 1].point, waypoints[@leg].point, @to)
}

// Whether the leg is ever over the area while it's below the floor.
spec fn dips_over(from: Spot, to: Spot, area: Area, floor: Int) -> Bool {
  opaque

  any now: Progress {
    now.is_over(from.point, to.point, area) and is_below(now, from, to, floor)
  }
}

spec fn dips_in_cell(floors: Floors, from: Spot, to: Spot, column: Int, row: Int) -> Bool {
  dips_over(from, to, cell(floors.grid, column, row), floors.floor_at(column, row))
}

spec fn never_dips(floors: Floors, from: Spot, to: Spot) -> Bool {
  every row in 0..floors.grid.rows.count {
    every column in 0..floors.grid.columns.count { not dips_in_cell(floors, from, to, column, row) }
  }
}

spec fn is_on_the_grid(grid: Grid, waypoint: Spot) -> Bool {
  whole_area(grid).holds(Place { x: waypoint.point.x, y: waypoint.point.y, scale: 1 })
}

spec fn is_safe(floors: Floors, waypoints: [Spot]) -> Bool {
  (every waypoint in waypoints { is_on_the_grid(floors.grid, waypoint) })
    and every leg in 1..waypoints.size { never_dips(floors, waypoints[leg - 1], waypoints[leg]) }
}

// At each moment, a safe route is over a cell. And it's above every obstacle that touches a cell
// which it's over, by that obstacle's clearance.
pub proof fn a_safe_route_keeps_its_distance(
  floors: Floors,
  waypoints: [Spot],
  leg: Int,
  now: Progress,
) {
  spec (from, to) = (waypoints[leg - 1], waypoints[leg])

  require 1 <= leg < waypoints.size, is_safe(floors, waypoints), now.is_on_the_way()

  claim any row in 0..floors.grid.rows.count {
    any column in 0..floors.grid.columns.count {
      now.is_over(from.point, to.point, cell(floors.grid, column, row))
    }
  }

  claim every row in 0..floors.grid.rows.count {
    every column in 0..floors.grid.columns.count {
      every obstacle in floors.obstacles {
        area = cell(floors.grid, column, row)
        if now.is_over(from.point, to.point, area) and obstacle.touches(area) {
          obstacle.stays_under(
            area,
            now.between(from.height, to.height).floor_div(now.scale()) - obstacle.clearance,
          )
        }
      }
    }
  } by {
    stays_above(floors, from, to, now, obstacle, column, row)
  }

  column = index_under(floors.grid.columns, from.point.x, to.point.x, now)
  row = index_under(floors.grid.rows, from.point.y, to.point.y, now)
  index_is_under(floors.grid.columns, from.point.x, to.point.x, now)
  index_is_under(floors.grid.rows, from.point.y, to.point.y, now)
  prove now.is_over(from.point, to.point, cell(floors.grid, column, row))
}
