// Follows a straight line across the map, and finds exactly which part of it is over a square.
//
// Progress along it is counted in ticks, which are so short that it passes every whole x and y on a
// whole tick. So no sampling is needed, and no rounding.
part segment_rules, proofs/segments

import ./grid { Square }
import ./space { ExactPoint, Point }
import ./touching { Area, Place, Walk, area_of, wide_segment }

// Both ends are included.
pub data Ticks { first: i128, last: i128 }

// How one value, such as x or y, changes along a segment. `direction` is -1, 0 or 1.
pub data Motion { start: Int, direction: Int, ticks_per_unit: i128 }

pub type Segment {
  pub readonly from: Point,
  pub readonly to: Point,
  pub readonly whole: Ticks,
  x: Motion,
  y: Motion,
}
  claim @whole.first == 0
  claim @x.spans(@from.x, @to.x, @whole.last) and @y.spans(@from.y, @to.y, @whole.last)

pub fn units_between(start: Int, end: Int) -> i128 { max((end - start).abs(), 1) }

pub fn Motion.new(start: Int, end: Int, duration: i128) -> Motion {
  proved require duration > 0 and duration % max(max(end - start, start - end), 1) == 0

  claim result.spans(start, end, duration)

  Motion {
    start,
    direction: (end - start).sign(),
    ticks_per_unit: duration / units_between(start, end),
  }
}

// The value at a tick, rounded down.
pub fn Motion.at(self, tick: i128) -> Int {
  claim if @ticks_per_unit > 0 { @rounds_to(tick, result) }

  @start + Int((@direction * tick).floor_div(@ticks_per_unit))
}

// Narrows the ticks to those at which the value is from `low` to `high`. It has to be there at one
// of them.
pub fn Motion.narrow(self, ticks: Ticks, low: Int, high: Int) -> Ticks {
  claim @narrows(ticks, low, high, result)

  if @direction == 0 { return ticks }
  at_low = @ticks_per_unit * (low - @start) * @direction
  at_high = @ticks_per_unit * (high - @start) * @direction
  Ticks {
    first: max(ticks.first, min(at_low, at_high)),
    last: min(ticks.last, max(at_low, at_high)),
  }
}

// The ticks can also be shared out evenly among `parts`, such as the units of a climb.
pub fn Segment.new(from: Point, to: Point, parts: i128 = 1) -> Segment {
  proved require parts > 0

  claim result.from == from and result.to == to and result.whole.last % parts == 0

  duration = units_between(from.x, to.x) * units_between(from.y, to.y) * parts
  Segment {
    from,
    to,
    whole: Ticks { first: 0, last: duration },
    x: Motion(from.x, to.x, duration),
    y: Motion(from.y, to.y, duration),
  }
}

pub fn Segment.point_at(self, tick: i128) -> ExactPoint {
  proved require 0 <= tick <= @whole.last

  claim place_of(result) == @moment(tick).place(@from, @to)
  claim passes(@from, @to, result)

  left = @whole.last - tick
  ExactPoint {
    x: left * @from.x + tick * @to.x,
    y: left * @from.y + tick * @to.y,
    scale: @whole.last,
  }
}

// The ticks at which the segment is over a square that it touches.
pub inline fn Segment.ticks_over(self, square: Square) -> Ticks {
  proved require wide_segment(@from, @to, 0).touches(area_of(square))

  claim @is_over_during(result, area_of(square))

  in_rows = @y.narrow(@whole, square.south, square.north)
  in_square = @x.narrow(in_rows, square.west, square.east)
  proof narrowing_finds_the_area(self, area_of(square), in_rows, in_square)
  in_square
}
