// Why whole ticks are enough to tell whether a leg dips in a cell.
part of routes

spec fn all_within(stretches: [Stretch], whole: Ticks) -> Bool {
  every stretch in stretches { stretch.ticks.are_within(whole) }
}

// A moment within the ticks is no lower than their lower end, and at that end it's as low.
proof fn altitude_at_the_lower_end(
  motion: Motion,
  from: Spot,
  to: Spot,
  duration: Int,
  tick: Int,
  lowest: Int,
  now: Progress,
) {
  spec climb = motion.direction * (now.flown * duration - tick * now.scale())

  require motion.spans(from.height, to.height, duration),
    motion.rounds_to(tick, lowest),
    now.scale() > 0

  claim if climb >= 0 { not is_below(now, from, to, lowest) }
  claim if climb == 0 { is_below(now, from, to, lowest + 1) }

  per_unit = motion.ticks_per_unit
  multiply_both_sides(motion.direction * duration, (to.height - from.height) * per_unit, now.flown)
  mul_monotonic((lowest - from.height) * per_unit, motion.direction * tick, now.scale())
  scaling_keeps_order(now.between(from.height, to.height), lowest * now.scale(), per_unit)
}

spec fn track_of(from: Spot, to: Spot) -> WideTriangle { wide_segment(from.point, to.point, 0) }

proof fn dips_only_on_the_track(floors: Floors, from: Spot, to: Spot) {
  claim every row in 0..floors.grid.rows.count {
    every column in 0..floors.grid.columns.count {
      if dips_in_cell(floors, from, to, column, row) {
        track_of(from, to).touches(cell(floors.grid, column, row))
      }
    }
  } by {
    segments.touches_what_it_passes_over(from.point, to.point, cell(floors.grid, column, row))
  }
}

proof fn high_legs_never_dip(from: Spot, to: Spot, area: Area, floor: Int) {
  claim if min(from.height, to.height) >= floor { not dips_over(from, to, area, floor) }
}

proof fn lowest_tick_decides(leg: Leg, area: Area, in_cell: Ticks, lowest: Int, floor: Int) {
  spec (from, to) = (leg.from, leg.to)
  spec tick = if leg.altitude.direction < 0 { in_cell.last } else { in_cell.first }

  require leg.track.is_over_during(in_cell, area), leg.altitude.rounds_to(tick, lowest)

  claim dips_over(from, to, area, floor) == (lowest < floor)

  duration = leg.track.whole.last
  prove every now: Progress {
    if now.is_over(from.point, to.point, area) {
      lowest < floor or not is_below(now, from, to, floor)
    }
  } by {
    altitude_at_the_lower_end(leg.altitude, from, to, duration, tick, lowest, now)
  }

  altitude_at_the_lower_end(leg.altitude, from, to, duration, tick, lowest, leg.track.moment(tick))
}

// Whether the leg dips in no cell that comes before this one, a row at a time from the southwest.
spec fn no_dip_before(floors: Floors, from: Spot, to: Spot, column: Int, row: Int) -> Bool {
  every y in 0..floors.grid.rows.count {
    every x in 0..floors.grid.columns.count {
      if y < row or (y == row and x < column) { not dips_in_cell(floors, from, to, x, y) }
    }
  }
}

spec fn index_under(axis: Axis, start: Int, end: Int, now: Progress) -> Int {
  require now.is_on_the_way()

  min(
    (now.between(start, end) - axis.start * now.scale()) / (axis.cell_size * now.scale()),
    axis.count - 1,
  )
}

proof fn index_is_under(axis: Axis, start: Int, end: Int, now: Progress) {
  spec last = axis.start + axis.count * axis.cell_size
  spec index = index_under(axis, start, end, now)

  require now.is_on_the_way(), axis.start <= start <= last, axis.start <= end <= last

  claim 0 <= index < axis.count
  claim (axis.start + index * axis.cell_size) * now.scale() <= now.between(start, end)
  claim now.between(start, end) <= (axis.start + (index + 1) * axis.cell_size) * now.scale()
}

proof fn stays_above(
  floors: Floors,
  from: Spot,
  to: Spot,
  now: Progress,
  obstacle: Obstacle,
  column: Int,
  row: Int,
) {
  spec area = cell(floors.grid, column, row)

  require floors.grid.has_cell(column, row),
    never_dips(floors, from, to),
    now.is_over(from.point, to.point, area)
  require floors.obstacles.has(obstacle), obstacle.touches(area)

  claim obstacle.stays_under(
    area,
    now.between(from.height, to.height).floor_div(now.scale()) - obstacle.clearance,
  )

  floor = floors.floor_at(column, row)
  no_cell_is_too_low(floors, obstacle, column, row)
  obstacles.stays_under_from_its_height(obstacle, area, floor - obstacle.clearance)
  scaling_keeps_order(
    now.between(from.height, to.height).floor_div(now.scale()),
    floor,
    now.scale(),
  )
}
