// Why whole ticks are enough to tell whether a leg dips in a cell.
part of routes

// Whether the motion goes from its start to `end` in the given number of ticks.
spec fn Motion.spans(self, start: Int, end: Int, duration: Int) -> Bool {
  @start == start
    and @ticks_per_unit > 0
    and duration > 0
    and @direction == (if end > start { 1 } else if end < start { -1 } else { 0 })
    and @direction * duration == (end - start) * @ticks_per_unit
}

spec fn Leg.joins(self, from: Spot, to: Spot) -> Bool {
  @whole.first == 0
    and @x.spans(from.point.x, to.point.x, @whole.last)
    and @y.spans(from.point.y, to.point.y, @whole.last)
    and @altitude.spans(from.height, to.height, @whole.last)
    and @lowest_altitude == min(from.height, to.height)
}

// The tick at which a motion that isn't still has a value.
spec fn Motion.tick_of(self, value: Int) -> Int { @ticks_per_unit * (value - @start) * @direction }

spec fn Motion.narrows(self, ticks: Ticks, low: Int, high: Int, narrowed: Ticks) -> Bool {
  if @direction == 0 { return narrowed == ticks }
  narrowed.first == max(ticks.first, min(@tick_of(low), @tick_of(high)))
    and narrowed.last == min(ticks.last, max(@tick_of(low), @tick_of(high)))
}

spec fn Motion.rounds_to(self, tick: Int, value: Int) -> Bool {
  (value - @start) * @ticks_per_unit <= @direction * tick < (value + 1 - @start) * @ticks_per_unit
}

// Whether a moment is within the ticks, though it may not be on a whole one.
spec fn Ticks.has(self, now: Progress, duration: Int) -> Bool {
  @first * now.scale() <= now.flown * duration <= @last * now.scale()
}

spec fn Ticks.are_within(self, whole: Ticks) -> Bool {
  whole.first <= @first <= @last <= whole.last
}

spec fn all_within(stretches: [Stretch], whole: Ticks) -> Bool {
  every stretch in stretches { stretch.ticks.are_within(whole) }
}

// A moment comes before a value's tick exactly if the motion has yet to get to that value.
proof fn ticks_keep_order(
  motion: Motion,
  start: Int,
  end: Int,
  duration: Int,
  now: Progress,
  value: Int,
) {
  spec ahead = motion.direction * (value * now.scale() - now.between(start, end))

  require motion.spans(start, end, duration), start != end

  claim (now.flown * duration < motion.tick_of(value) * now.scale()) == (ahead > 0)
  claim (now.flown * duration > motion.tick_of(value) * now.scale()) == (ahead < 0)

  prove motion.tick_of(value) * now.scale() - now.flown * duration == ahead * motion.ticks_per_unit
}

proof fn narrowing_is_exact(
  motion: Motion,
  start: Int,
  end: Int,
  duration: Int,
  ticks: Ticks,
  low: Int,
  high: Int,
  narrowed: Ticks,
  now: Progress,
) {
  require motion.spans(start, end, duration), motion.narrows(ticks, low, high, narrowed)
  require low <= high, now.scale() > 0, start != end or low <= start <= high

  claim narrowed.has(now, duration)
    == (ticks.has(now, duration)
      and low * now.scale() <= now.between(start, end) <= high * now.scale())

  if start != end {
    ticks_keep_order(motion, start, end, duration, now, low)
    ticks_keep_order(motion, start, end, duration, now, high)
  }
}

// Whether `in_cell` was narrowed to an area that the leg passes over.
spec fn Leg.crosses(self, from: Spot, to: Spot, area: Area, in_row: Ticks, in_cell: Ticks) -> Bool {
  @joins(from, to)
    and not area.is_empty()
    and (from.point.x != to.point.x or area.west <= from.point.x <= area.east)
    and (from.point.y != to.point.y or area.south <= from.point.y <= area.north)
    and @y.narrows(@whole, area.south, area.north, in_row)
    and @x.narrows(in_row, area.west, area.east, in_cell)
}

proof fn ticks_are_over_the_cell(
  leg: Leg,
  from: Spot,
  to: Spot,
  area: Area,
  in_row: Ticks,
  in_cell: Ticks,
  now: Progress,
) {
  require leg.crosses(from, to, area, in_row, in_cell), now.scale() > 0

  claim in_cell.has(now, leg.whole.last) == now.is_over(from, to, area)

  duration = leg.whole.last
  narrowing_is_exact(
    leg.y, from.point.y, to.point.y, duration, leg.whole, area.south, area.north, in_row, now,
  )
  narrowing_is_exact(
    leg.x, from.point.x, to.point.x, duration, in_row, area.west, area.east, in_cell, now,
  )
}

// A moment within the ticks is no lower than their lower end, and at that end it's as low.
proof fn altitude_at_the_lower_end(
  motion: Motion,
  from: Spot,
  to: Spot,
  duration: Int,
  tick: Int,
  lowest: Int,
  now: Progress,
) {
  spec climb = motion.direction * (now.flown * duration - tick * now.scale())

  require motion.spans(from.height, to.height, duration),
    motion.rounds_to(tick, lowest),
    now.scale() > 0

  claim if climb >= 0 { not now.is_below(from, to, lowest) }
  claim if climb == 0 { now.is_below(from, to, lowest + 1) }

  per_unit = motion.ticks_per_unit
  multiply_both_sides(motion.direction * duration, (to.height - from.height) * per_unit, now.flown)
  mul_monotonic((lowest - from.height) * per_unit, motion.direction * tick, now.scale())
  scaling_keeps_order(now.between(from.height, to.height), lowest * now.scale(), per_unit)
}

spec fn track_of(from: Spot, to: Spot) -> WideTriangle { wide_segment(from.point, to.point, 0) }

proof fn track_is_where_the_leg_goes(from: Spot, to: Spot, area: Area) {
  claim track_of(from, to).touches(area) == any now: Progress { now.is_over(from, to, area) }

  prove every now: Progress {
    if now.is_over(from, to, area) { track_of(from, to).touches(area) }
  } by {
    touching.touches_by(
      track_of(from, to),
      Walk { a: now.left, b: now.flown, c: 0, dx: 0, dy: 0 },
      area,
    )
  }

  prove every walk: Walk {
    if track_of(from, to).leads_into(walk, area) {
      any now: Progress { now.is_over(from, to, area) }
    }
  } by {
    prove walk.dx == 0 and walk.dy == 0
    prove Progress { flown: walk.b + walk.c, left: walk.a }.is_over(from, to, area)
  }

  unfold track_of(from, to).touches(area)
}

proof fn narrowed_ends_are_over_the_area(leg: Leg, area: Area, in_row: Ticks, in_area: Ticks) {
  spec first = Progress { flown: in_area.first, left: leg.whole.last - in_area.first }
  spec last = Progress { flown: in_area.last, left: leg.whole.last - in_area.last }

  require not area.is_empty(), track_of(leg.from, leg.to).touches(area)
  require leg.y.narrows(leg.whole, area.south, area.north, in_row)
  require leg.x.narrows(in_row, area.west, area.east, in_area)

  claim first.is_over(leg.from, leg.to, area) and last.is_over(leg.from, leg.to, area)

  touching.touches_only_nearby(track_of(leg.from, leg.to), area)
  prove every now: Progress {
    if now.is_over(leg.from, leg.to, area) { in_area.first <= in_area.last }
  } by {
    ticks_are_over_the_cell(leg, leg.from, leg.to, area, in_row, in_area, now)
  }

  track_is_where_the_leg_goes(leg.from, leg.to, area)
  ticks_are_over_the_cell(leg, leg.from, leg.to, area, in_row, in_area, first)
  ticks_are_over_the_cell(leg, leg.from, leg.to, area, in_row, in_area, last)
}

proof fn dips_only_on_the_track(floors: Floors, from: Spot, to: Spot) {
  claim every row in 0..floors.grid.rows.count {
    every column in 0..floors.grid.columns.count {
      if dips_in_cell(floors, from, to, column, row) {
        track_of(from, to).touches(cell(floors.grid, column, row))
      }
    }
  } by {
    track_is_where_the_leg_goes(from, to, cell(floors.grid, column, row))
  }
}

proof fn high_legs_never_dip(from: Spot, to: Spot, area: Area, floor: Int) {
  claim if min(from.height, to.height) >= floor { not dips_over(from, to, area, floor) }
}

proof fn lowest_tick_decides(
  leg: Leg,
  from: Spot,
  to: Spot,
  area: Area,
  in_row: Ticks,
  in_cell: Ticks,
  lowest: Int,
  floor: Int,
) {
  spec tick = if leg.altitude.direction < 0 { in_cell.last } else { in_cell.first }

  require leg.joins(from, to), not area.is_empty(), track_of(from, to).touches(area)
  require leg.y.narrows(leg.whole, area.south, area.north, in_row)
  require leg.x.narrows(in_row, area.west, area.east, in_cell)
  require leg.altitude.rounds_to(tick, lowest)

  claim dips_over(from, to, area, floor) == (lowest < floor)
  claim in_cell.first <= in_cell.last

  duration = leg.whole.last
  touching.touches_only_nearby(track_of(from, to), area)
  prove every now: Progress {
    if now.is_over(from, to, area) {
      in_cell.first <= in_cell.last and (lowest < floor or not now.is_below(from, to, floor))
    }
  } by {
    ticks_are_over_the_cell(leg, from, to, area, in_row, in_cell, now)
    altitude_at_the_lower_end(leg.altitude, from, to, duration, tick, lowest, now)
  }

  track_is_where_the_leg_goes(from, to, area)
  if lowest < floor {
    now = Progress { flown: tick, left: duration - tick }
    ticks_are_over_the_cell(leg, from, to, area, in_row, in_cell, now)
    altitude_at_the_lower_end(leg.altitude, from, to, duration, tick, lowest, now)
  }
}

// Whether the leg dips in no cell that comes before this one, a row at a time from the southwest.
spec fn no_dip_before(floors: Floors, from: Spot, to: Spot, column: Int, row: Int) -> Bool {
  every y in 0..floors.grid.rows.count {
    every x in 0..floors.grid.columns.count {
      if y < row or (y == row and x < column) { not dips_in_cell(floors, from, to, x, y) }
    }
  }
}

spec fn index_under(axis: Axis, start: Int, end: Int, now: Progress) -> Int {
  require now.is_on_the_leg()

  min(
    (now.between(start, end) - axis.start * now.scale()) / (axis.cell_size * now.scale()),
    axis.count - 1,
  )
}

proof fn index_is_under(axis: Axis, start: Int, end: Int, now: Progress) {
  spec last = axis.start + axis.count * axis.cell_size
  spec index = index_under(axis, start, end, now)

  require now.is_on_the_leg(), axis.start <= start <= last, axis.start <= end <= last

  claim 0 <= index < axis.count
  claim (axis.start + index * axis.cell_size) * now.scale() <= now.between(start, end)
  claim now.between(start, end) <= (axis.start + (index + 1) * axis.cell_size) * now.scale()
}

proof fn stays_above(
  floors: Floors,
  from: Spot,
  to: Spot,
  now: Progress,
  obstacle: Obstacle,
  column: Int,
  row: Int,
) {
  spec area = cell(floors.grid, column, row)

  require floors.grid.has_cell(column, row),
    never_dips(floors, from, to),
    now.is_over(from, to, area)
  require floors.obstacles.has(obstacle), obstacle.touches(area)

  claim obstacle.stays_under(
    area,
    now.between(from.height, to.height).floor_div(now.scale()) - obstacle.clearance,
  )

  floor = floors.floor_at(column, row)
  no_cell_is_too_low(floors, obstacle, column, row)
  obstacles.stays_under_from_its_height(obstacle, area, floor - obstacle.clearance)
  scaling_keeps_order(
    now.between(from.height, to.height).floor_div(now.scale()),
    floor,
    now.scale(),
  )
}
