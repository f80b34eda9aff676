// Finds how high each leg of a route has to be. The waypoints' heights play no part.
part of routes

// `peak` is the highest among the cells that a leg or a route touches, if it touches any. No floor
// is known off the grid, so no altitude makes one clear if it leaves the grid.
pub data Figure { peak: Peak?, leaves_grid: Bool }

pub data Figures { legs: List<Figure>, whole: Figure }

fn higher_of(floors: Floors, one: Peak?, other: Peak?) -> Peak? {
  if one is some(a) and other is some(b) { floors.higher(a, b) } else { one else other }
}

fn highest_under(floors: Floors, from: Spot, to: Spot) -> Peak? {
  claim is_highest_under(floors, from, to, result)

  path = Widened.segment(from.point, to.point, 0)
  rows = path.rows(floors.grid)
  var found: Peak? = none
  for row in rows.first..rows.end {
    invariant is_under(floors, from, to, found) and tops_rows(floors, from, to, found, row)

    columns = path.columns(floors.grid, row)
    if not columns.is_empty() {
      found = higher_of(floors, found, floors.highest(columns, Span { first: row, end: row + 1 }))
    }
  }

  found
}

pub fn figures(floors: Floors, waypoints: Waypoints) -> Figures {
  claim result.are_for(floors, waypoints)

  var legs = List<Figure>(), whole = Figure { peak: none, leaves_grid: false }
  for index in 1..waypoints.size {
    invariant legs.size == index - 1 and whole.is_for_all(floors, legs)

    (from, to) = (waypoints[index - 1], waypoints[index])
    leg = Figure {
      peak: highest_under(floors, from, to),
      leaves_grid: not (floors.grid.contains(from.point) and floors.grid.contains(to.point)),
    }

    legs.push(leg)
    whole = Figure {
      peak: higher_of(floors, whole.peak, leg.peak),
      leaves_grid: whole.leaves_grid or leg.leaves_grid,
    }
  }

  Figures { legs, whole }
}
