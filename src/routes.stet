// Finds where a practice route is below the floor.
//
// A leg is a straight line in all three dimensions: a segment of the map, and an altitude that
// changes steadily along it. Its ticks are so short that it passes every whole altitude on a whole
// tick too.
part figure_rules, figures, route_rules, proofs/figures, proofs/routes

import ./floors { Floors, Peak, no_cell_is_too_low }
import ./grid { Axis, Grid, Span }
import ./obstacles { Obstacle }
import ./segments { Motion, Progress, Segment, Ticks, passes, units_between }
import ./space { ExactPoint, Height, Spot }
import ./touching { Area, Place, WideTriangle, cell, whole_area, wide_segment }
import ./widened { Widened }

pub type Waypoints = List<Spot> where it.size >= 2

pub data Route { name: Text, waypoints: Waypoints }

// An unbroken part of a leg that's below the floor. Legs are numbered from 1.
pub data Dip { leg: Int, from: ExactPoint, to: ExactPoint, worst: Shortfall }

// How far the route is below a cell's floor, rounded up.
pub data Shortfall { depth: Int, peak: Peak }

// `off_grid` numbers the waypoints from 1. A leg between two that are on the grid can't leave it.
pub data Verdict { route: Route, dips: List<Dip>, off_grid: List<Int> }

pub fn Verdict.is_clear(self) -> Bool { @dips.is_empty() and @off_grid.is_empty() }

// `track` is the leg as seen from above.
type Leg { from: Spot, to: Spot, track: Segment, altitude: Motion, lowest_altitude: Int }
  claim @track.from == @from.point and @track.to == @to.point
  claim @altitude.spans(@from.height, @to.height, @track.whole.last)
  claim @lowest_altitude == min(@from.height, @to.height)

type Stretch { ticks: Ticks, worst: Shortfall }

fn Leg.new(from: Spot, to: Spot) -> Leg {
  claim result.from == from and result.to == to

  track = Segment(from.point, to.point, parts: units_between(from.height, to.height))
  Leg {
    from,
    to,
    track,
    altitude: Motion(from.height, to.height, track.whole.last),
    lowest_altitude: min(from.height, to.height),
  }
}

// The part of the leg that's below the floor of a cell that it touches.
fn Leg.stretch_below(self, floors: Floors, column: Int, row: Int) -> Stretch? {
  spec area = cell(floors.grid, column, row)
  proved require track_of(@from, @to).touches(area)

  claim (result is not none) == dips_in_cell(floors, @from, @to, column, row)
  claim if result is some(stretch) { stretch.ticks.are_within(@track.whole) }

  peak = floors.peak(column, row)
  floor = floors.floor_of(peak)

  // Most cells are settled here, without any wide arithmetic.
  proof high_legs_never_dip(@from, @to, area, floor)
  if @lowest_altitude >= floor { return none }

  in_cell = @track.ticks_over(floors.grid.square(column, row))
  lowest = @altitude.at(if @altitude.direction < 0 { in_cell.last } else { in_cell.first })
  proof lowest_tick_decides(self, area, in_cell, lowest, floor)
  if lowest >= floor { return none }

  Stretch {
    ticks: @altitude.narrow(in_cell, lowest, floor),
    worst: Shortfall { depth: floor - lowest, peak },
  }
}

// The deeper one, or else the one with the higher peak.
fn worse(floors: Floors, a: Shortfall, b: Shortfall) -> Shortfall {
  if a.depth == b.depth {
    return Shortfall { ..a, peak: floors.higher(a.peak, b.peak) }
  }

  if a.depth > b.depth { a } else { b }
}

// Joins the stretch to the last one if they meet.
fn add_stretch(floors: Floors, edit stretches: List<Stretch>, next: Stretch) {
  claim not stretches.is_empty()
  claim every whole: Ticks {
    if all_within(old stretches, whole) and next.ticks.are_within(whole) {
      all_within(stretches, whole)
    }
  }

  if edit stretches.last() is some(last)
      and next.ticks.first <= last.ticks.last
      and last.ticks.first <= next.ticks.last {
    last.ticks.first = min(last.ticks.first, next.ticks.first)
    last.ticks.last = max(last.ticks.last, next.ticks.last)
    last.worst = worse(floors, last.worst, next.worst)
    return
  }

  stretches.push(next)
}

fn leg_dips(floors: Floors, number: Int, from: Spot, to: Spot) -> List<Dip> {
  claim result.is_empty() == never_dips(floors, from, to)
  claim every dip in result {
    dip.leg == number
      and passes(from.point, to.point, dip.from)
      and passes(from.point, to.point, dip.to)
  }

  proof dips_only_on_the_track(floors, from, to)
  leg = Leg(from, to)
  path = Widened.segment(from.point, to.point, 0)
  rows = path.rows(floors.grid)
  var pieces = List<Stretch>()
  for row in rows.first..rows.end {
    invariant pieces.is_empty() == no_dip_before(floors, from, to, 0, row)
    invariant all_within(pieces, leg.track.whole)

    columns = path.columns(floors.grid, row)
    for column in columns.first..columns.end {
      invariant pieces.is_empty() == no_dip_before(floors, from, to, column, row)

      if leg.stretch_below(floors, column, row) is some(piece) {
        add_stretch(floors, edit pieces, piece)
      }
    }
  }

  // The cells weren't visited in the order that they're flown over.
  var stretches = List<Stretch>()
  for index, piece in pieces.sorted_by(each => each.ticks.first) {
    invariant stretches.is_empty() == (index == 0)
    invariant all_within(stretches, leg.track.whole)

    add_stretch(floors, edit stretches, piece)
  }

  stretches.map(stretch => Dip {
    leg: number,
    from: leg.track.point_at(stretch.ticks.first),
    to: leg.track.point_at(stretch.ticks.last),
    worst: stretch.worst,
  })
}

pub fn check(floors: Floors, take route: Route) -> Verdict {
  claim result.route == old route
  claim result.is_clear() == is_safe(floors, (old route).waypoints)
  claim every dip in result.dips { dip.is_on_its_leg((old route).waypoints) }

  var dips = List<Dip>(), off_grid = List<Int>()
  for index, waypoint in route.waypoints {
    if not floors.grid.contains(waypoint.point) { off_grid.push(index + 1) }
    if index > 0 {
      dips.append(leg_dips(floors, index, route.waypoints[index - 1], waypoint))
    }
  }

  Verdict { route, dips, off_grid }
}
