// What a figure means, and that it's the lowest altitude with no dip.
part of routes

spec fn passes_over(grid: Grid, from: Spot, to: Spot, column: Int, row: Int) -> Bool {
  grid.has_cell(column, row) and track_of(from, to).touches(cell(grid, column, row))
}

// Whether the peak is that of a cell that the leg touches, and as high as every such cell's. It's
// none only if there are no such cells.
spec fn is_highest_under(floors: Floors, from: Spot, to: Spot, peak: Peak?) -> Bool {
  is_under(floors, from, to, peak) and tops_rows(floors, from, to, peak, floors.grid.rows.count)
}

spec fn is_under(floors: Floors, from: Spot, to: Spot, peak: Peak?) -> Bool {
  peak is none or any row in 0..floors.grid.rows.count {
    any column in 0..floors.grid.columns.count {
      passes_over(floors.grid, from, to, column, row) and peak == floors.peak_at(column, row)
    }
  }
}

// Whether the peak is as high as each cell that the leg touches south of a row.
spec fn tops_rows(floors: Floors, from: Spot, to: Spot, peak: Peak?, end: Int) -> Bool {
  every row in 0..end {
    every column in 0..floors.grid.columns.count {
      if passes_over(floors.grid, from, to, column, row) {
        tops(floors, peak, floors.peak_at(column, row))
      }
    }
  }
}

// Any peak is as high as none.
spec fn tops(floors: Floors, one: Peak?, other: Peak?) -> Bool {
  theirs = other else return true
  one is some(mine) and floors.is_as_high(mine, theirs)
}

spec fn Figure.is_for_leg(self, floors: Floors, from: Spot, to: Spot) -> Bool {
  is_highest_under(floors, from, to, @peak)
    and @leaves_grid == not (is_on_the_grid(floors.grid, from) and is_on_the_grid(floors.grid, to))
}

// Whether it's the highest of the legs' figures, and leaves the grid if any of them does.
spec fn Figure.is_for_all(self, floors: Floors, legs: [Figure]) -> Bool {
  (@peak is none or any leg in legs { leg.peak == @peak })
    and (every leg in legs { tops(floors, @peak, leg.peak) })
    and @leaves_grid == any leg in legs { leg.leaves_grid }
}

spec fn Figures.are_for(self, floors: Floors, waypoints: [Spot]) -> Bool {
  @legs.size == waypoints.size - 1
    and (every at, leg in @legs { leg.is_for_leg(floors, waypoints[at], waypoints[at + 1]) })
    and @whole.is_for_all(floors, @legs)
}

// Whether the altitude is at the figure or above. With no figure, there's no floor to dip below.
spec fn Figure.allows(self, floors: Floors, altitude: Int) -> Bool {
  peak = @peak else return true
  floors.obstacles.get(peak.source) is some(source)
    and altitude >= source.floor(floors.step, peak.drop)
}

// A leg that stays at its figure or above has no dip. One that stays under it has a dip. So flown
// level, it has none at its figure and has one when it's 1 lower. The heights that it's flown at,
// `start` and `end`, needn't be those that the figure was found with.
pub proof fn a_figure_is_just_high_enough(
  floors: Floors,
  figure: Figure,
  from: Spot,
  to: Spot,
  start: Height,
  end: Height,
) {
  spec flown = (Spot { ..from, height: start }, Spot { ..to, height: end })

  require figure.is_for_leg(floors, from, to)

  claim if figure.allows(floors, min(start, end)) { never_dips(floors, flown.0, flown.1) }
  claim if not figure.allows(floors, max(start, end)) { not never_dips(floors, flown.0, flown.1) }

  prove every row in 0..floors.grid.rows.count {
    every column in 0..floors.grid.columns.count {
      if figure.allows(floors, min(start, end)) {
        not dips_in_cell(floors, flown.0, flown.1, column, row)
      }
    }
  } by {
    dips_by_its_ends(flown.0, flown.1, cell(floors.grid, column, row), floors.floor_at(column, row))
    if passes_over(floors.grid, from, to, column, row) and figure.peak is some(peak) {
      higher_peaks_have_no_lower_floor(floors, peak, floors.peak_at(column, row))
    }
  }

  prove every row in 0..floors.grid.rows.count {
    every column in 0..floors.grid.columns.count {
      if passes_over(floors.grid, from, to, column, row)
          and max(start, end) < floors.floor_at(column, row) {
        dips_in_cell(floors, flown.0, flown.1, column, row)
      }
    }
  } by {
    dips_by_its_ends(flown.0, flown.1, cell(floors.grid, column, row), floors.floor_at(column, row))
  }
}

// Flown level, a route is clear exactly if it stays on the grid and is at its figure or above.
pub proof fn a_level_route_is_clear_from_its_figure(
  floors: Floors,
  found: Figures,
  waypoints: [Spot],
  flown: [Spot],
  height: Height,
) {
  require waypoints.size >= 2, found.are_for(floors, waypoints), flown.size == waypoints.size
  require every at, spot in flown { spot == Spot { ..waypoints[at], height } }

  claim is_safe(floors, flown)
    == (not found.whole.leaves_grid and found.whole.allows(floors, height))

  prove every at, leg in found.legs {
    never_dips(floors, flown[at], flown[at + 1]) == leg.allows(floors, height)
  } by {
    a_figure_is_just_high_enough(floors, leg, waypoints[at], waypoints[at + 1], height, height)
  }

  prove every leg in found.legs {
    if found.whole.allows(floors, height) { leg.allows(floors, height) }
  } by {
    if found.whole.peak is some(one) and leg.peak is some(other) {
      higher_peaks_have_no_lower_floor(floors, one, other)
    }
  }
}
