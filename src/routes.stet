// Finds where a practice route is below the floor.
//
// A leg is a straight line in all three dimensions. Progress along it is counted in ticks, which
// are so short that the leg passes every whole x, y and altitude on a whole tick. So no sampling is
// needed, and no rounding.
part figure_rules, figures, route_rules, proofs/figures, proofs/routes

import ./floors { Floors, Peak, no_cell_is_too_low }
import ./grid { Axis, Grid, Span }
import ./obstacles { Obstacle }
import ./space { ExactPoint, Height, Point, Spot }
import ./touching { Area, Place, Walk, WideTriangle, cell, wide_segment }
import ./widened { Widened }

pub type Waypoints = List<Spot> where it.size >= 2

pub data Route { name: Text, waypoints: Waypoints }

// An unbroken part of a leg that's below the floor. Legs are numbered from 1.
pub data Dip { leg: Int, from: ExactPoint, to: ExactPoint, worst: Shortfall }

// How far the route is below a cell's floor, rounded up.
pub data Shortfall { depth: Int, peak: Peak }

// `off_grid` numbers the waypoints from 1. A leg between two that are on the grid can't leave it.
pub data Verdict { route: Route, dips: List<Dip>, off_grid: List<Int> }

pub fn Verdict.is_clear(self) -> Bool { @dips.is_empty() and @off_grid.is_empty() }

// Both ends are included.
type Ticks { first: i128, last: i128 }

// How one of x, y and the altitude changes along a leg. `direction` is -1, 0 or 1.
type Motion { start: Int, direction: Int, ticks_per_unit: i128 }

type Leg {
  x: Motion,
  y: Motion,
  altitude: Motion,
  lowest_altitude: Int,
  whole: Ticks,
  from: Spot,
  to: Spot,
}
  claim @joins(@from, @to)

type Stretch { ticks: Ticks, worst: Shortfall }

fn units_between(start: Int, end: Int) -> i128 { max((end - start).abs(), 1) }

fn Motion.new(start: Int, end: Int, duration: i128) -> Motion {
  proved require duration > 0 and duration % max(max(end - start, start - end), 1) == 0

  claim result.spans(start, end, duration)

  Motion {
    start,
    direction: (end - start).sign(),
    ticks_per_unit: duration / units_between(start, end),
  }
}

// The value at a tick, rounded down.
fn Motion.at(self, tick: i128) -> Int {
  claim if @ticks_per_unit > 0 { @rounds_to(tick, result) }

  @start + Int((@direction * tick).floor_div(@ticks_per_unit))
}

// Narrows the ticks to those at which the value is from `low` to `high`. It has to be there at one
// of them.
fn Motion.narrow(self, ticks: Ticks, low: Int, high: Int) -> Ticks {
  claim @narrows(ticks, low, high, result)

  if @direction == 0 { return ticks }
  at_low = @ticks_per_unit * (low - @start) * @direction
  at_high = @ticks_per_unit * (high - @start) * @direction
  Ticks {
    first: max(ticks.first, min(at_low, at_high)),
    last: min(ticks.last, max(at_low, at_high)),
  }
}

fn Leg.new(from: Spot, to: Spot) -> Leg {
  claim result.from == from and result.to == to

  duration = units_between(from.point.x, to.point.x) * units_between(from.point.y, to.point.y)
    * units_between(from.height, to.height)
  Leg {
    x: Motion(from.point.x, to.point.x, duration),
    y: Motion(from.point.y, to.point.y, duration),
    altitude: Motion(from.height, to.height, duration),
    lowest_altitude: min(from.height, to.height),
    whole: Ticks { first: 0, last: duration },
    from,
    to,
  }
}

fn Leg.point_at(self, tick: i128) -> ExactPoint {
  spec now = Progress { flown: tick, left: @whole.last - tick }
  proved require 0 <= tick <= @whole.last

  claim place_of(result) == now.place(@from, @to)
  claim passes(@from, @to, result)

  left = @whole.last - tick
  ExactPoint {
    x: left * @from.point.x + tick * @to.point.x,
    y: left * @from.point.y + tick * @to.point.y,
    scale: @whole.last,
  }
}

// Where the line from one point to another is first and last on the grid, if it ever is.
pub fn ends_on_grid(grid: Grid, from: Point, to: Point) -> (ExactPoint, ExactPoint)? {
  spec start = Spot { point: from, height: 0 }
  spec end = Spot { point: to, height: 0 }

  claim (result is not none) == any now: Progress { now.is_over(start, end, whole_area(grid)) }
  claim if result is some((first, last)) {
    passes(start, end, first)
      and whole_area(grid).holds(place_of(first))
      and passes(start, end, last)
      and whole_area(grid).holds(place_of(last))
  }

  square = grid.whole()
  proof track_is_where_the_leg_goes(start, end, whole_area(grid))
  if not Widened.segment(from, to, 0).touches(square) { return none }

  leg = Leg(Spot { point: from, height: 0 }, Spot { point: to, height: 0 })
  in_rows = leg.y.narrow(leg.whole, square.south, square.north)
  on_grid = leg.x.narrow(in_rows, square.west, square.east)
  proof narrowed_ends_are_over_the_area(leg, whole_area(grid), in_rows, on_grid)
  (leg.point_at(on_grid.first), leg.point_at(on_grid.last))
}

// The part of the leg that's below the floor of a cell that it touches.
fn Leg.stretch_below(self, floors: Floors, column: Int, row: Int) -> Stretch? {
  spec area = cell(floors.grid, column, row)
  proved require track_of(@from, @to).touches(area)

  claim (result is not none) == dips_in_cell(floors, @from, @to, column, row)
  claim if result is some(stretch) { stretch.ticks.are_within(@whole) }

  peak = floors.peak(column, row)
  floor = floors.floor_of(peak)

  // Most cells are settled here, without any wide arithmetic.
  proof high_legs_never_dip(@from, @to, area, floor)
  if @lowest_altitude >= floor { return none }

  grid = floors.grid
  in_row = @y.narrow(@whole, grid.rows.edge(row), grid.rows.edge(row + 1))
  in_cell = @x.narrow(in_row, grid.columns.edge(column), grid.columns.edge(column + 1))
  lowest = @altitude.at(if @altitude.direction < 0 { in_cell.last } else { in_cell.first })
  proof lowest_tick_decides(self, @from, @to, area, in_row, in_cell, lowest, floor)
  if lowest >= floor { return none }

  Stretch {
    ticks: @altitude.narrow(in_cell, lowest, floor),
    worst: Shortfall { depth: floor - lowest, peak },
  }
}

// The deeper one, or else the one with the higher peak.
fn worse(floors: Floors, a: Shortfall, b: Shortfall) -> Shortfall {
  if a.depth == b.depth {
    return Shortfall { ..a, peak: floors.higher(a.peak, b.peak) }
  }

  if a.depth > b.depth { a } else { b }
}

// Joins the stretch to the last one if they meet.
fn add_stretch(floors: Floors, edit stretches: List<Stretch>, next: Stretch) {
  claim not stretches.is_empty()
  claim every whole: Ticks {
    if all_within(old stretches, whole) and next.ticks.are_within(whole) {
      all_within(stretches, whole)
    }
  }

  if edit stretches.last() is some(last)
      and next.ticks.first <= last.ticks.last
      and last.ticks.first <= next.ticks.last {
    last.ticks.first = min(last.ticks.first, next.ticks.first)
    last.ticks.last = max(last.ticks.last, next.ticks.last)
    last.worst = worse(floors, last.worst, next.worst)
    return
  }

  stretches.push(next)
}

fn leg_dips(floors: Floors, number: Int, from: Spot, to: Spot) -> List<Dip> {
  claim result.is_empty() == never_dips(floors, from, to)
  claim every dip in result {
    dip.leg == number and passes(from, to, dip.from) and passes(from, to, dip.to)
  }

  proof dips_only_on_the_track(floors, from, to)
  leg = Leg(from, to)
  track = Widened.segment(from.point, to.point, 0)
  rows = track.rows(floors.grid)
  var pieces = List<Stretch>()
  for row in rows.first..rows.end {
    invariant pieces.is_empty() == no_dip_before(floors, from, to, 0, row)
    invariant all_within(pieces, leg.whole)

    columns = track.columns(floors.grid, row)
    for column in columns.first..columns.end {
      invariant pieces.is_empty() == no_dip_before(floors, from, to, column, row)

      if leg.stretch_below(floors, column, row) is some(piece) {
        add_stretch(floors, edit pieces, piece)
      }
    }
  }

  // The cells weren't visited in the order that they're flown over.
  var stretches = List<Stretch>()
  for index, piece in pieces.sorted_by(each => each.ticks.first) {
    invariant stretches.is_empty() == (index == 0)
    invariant all_within(stretches, leg.whole)

    add_stretch(floors, edit stretches, piece)
  }

  stretches.map(stretch => Dip {
    leg: number,
    from: leg.point_at(stretch.ticks.first),
    to: leg.point_at(stretch.ticks.last),
    worst: stretch.worst,
  })
}

pub fn check(floors: Floors, take route: Route) -> Verdict {
  claim result.route == old route
  claim result.is_clear() == is_safe(floors, (old route).waypoints)
  claim every dip in result.dips { dip.is_on_its_leg((old route).waypoints) }

  var dips = List<Dip>(), off_grid = List<Int>()
  for index, waypoint in route.waypoints {
    if not floors.grid.contains(waypoint.point) { off_grid.push(index + 1) }
    if index > 0 {
      dips.append(leg_dips(floors, index, route.waypoints[index - 1], waypoint))
    }
  }

  Verdict { route, dips, off_grid }
}
