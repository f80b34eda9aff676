// Why whole ticks are enough to tell when a segment is over an area.
part of segments

// Whether the motion goes from its start to `end` in the given number of ticks.
pub spec fn Motion.spans(self, start: Int, end: Int, duration: Int) -> Bool {
  @start == start
    and @ticks_per_unit > 0
    and duration > 0
    and @direction == (if end > start { 1 } else if end < start { -1 } else { 0 })
    and @direction * duration == (end - start) * @ticks_per_unit
}

// The tick at which a motion that isn't still has a value.
pub spec fn Motion.tick_of(self, value: Int) -> Int {
  @ticks_per_unit * (value - @start) * @direction
}

pub spec fn Motion.narrows(self, ticks: Ticks, low: Int, high: Int, narrowed: Ticks) -> Bool {
  if @direction == 0 { return narrowed == ticks }
  narrowed.first == max(ticks.first, min(@tick_of(low), @tick_of(high)))
    and narrowed.last == min(ticks.last, max(@tick_of(low), @tick_of(high)))
}

pub spec fn Motion.rounds_to(self, tick: Int, value: Int) -> Bool {
  (value - @start) * @ticks_per_unit <= @direction * tick < (value + 1 - @start) * @ticks_per_unit
}

// Whether a moment is within the ticks, though it may not be on a whole one.
pub spec fn Ticks.has(self, now: Progress, duration: Int) -> Bool {
  @first * now.scale() <= now.flown * duration <= @last * now.scale()
}

pub spec fn Ticks.are_within(self, whole: Ticks) -> Bool {
  whole.first <= @first <= @last <= whole.last
}

pub spec fn Segment.moment(self, tick: Int) -> Progress {
  Progress { flown: tick, left: @whole.last - tick }
}

// Whether the segment is over the area at both ends of the ticks, and never outside them.
pub spec fn Segment.is_over_during(self, ticks: Ticks, area: Area) -> Bool {
  ticks.are_within(@whole)
    and @moment(ticks.first).is_over(@from, @to, area)
    and @moment(ticks.last).is_over(@from, @to, area)
    and every now: Progress {
      if now.is_over(@from, @to, area) { ticks.has(now, @whole.last) }
    }
}

// A moment comes before a value's tick exactly if the motion has yet to get to that value.
proof fn ticks_keep_order(
  motion: Motion,
  start: Int,
  end: Int,
  duration: Int,
  now: Progress,
  value: Int,
) {
  spec ahead = motion.direction * (value * now.scale() - now.between(start, end))

  require motion.spans(start, end, duration), start != end

  claim (now.flown * duration < motion.tick_of(value) * now.scale()) == (ahead > 0)
  claim (now.flown * duration > motion.tick_of(value) * now.scale()) == (ahead < 0)

  prove motion.tick_of(value) * now.scale() - now.flown * duration == ahead * motion.ticks_per_unit
}

proof fn narrowing_is_exact(
  motion: Motion,
  start: Int,
  end: Int,
  duration: Int,
  ticks: Ticks,
  low: Int,
  high: Int,
  narrowed: Ticks,
  now: Progress,
) {
  require motion.spans(start, end, duration), motion.narrows(ticks, low, high, narrowed)
  require low <= high, now.scale() > 0, start != end or low <= start <= high

  claim narrowed.has(now, duration)
    == (ticks.has(now, duration)
      and low * now.scale() <= now.between(start, end) <= high * now.scale())

  if start != end {
    ticks_keep_order(motion, start, end, duration, now, low)
    ticks_keep_order(motion, start, end, duration, now, high)
  }
}

// Whether `in_area` was narrowed to an area that the segment passes over.
spec fn Segment.crosses(self, area: Area, in_rows: Ticks, in_area: Ticks) -> Bool {
  not area.is_empty()
    and (@from.x != @to.x or area.west <= @from.x <= area.east)
    and (@from.y != @to.y or area.south <= @from.y <= area.north)
    and @y.narrows(@whole, area.south, area.north, in_rows)
    and @x.narrows(in_rows, area.west, area.east, in_area)
}

proof fn ticks_are_over_the_area(
  segment: Segment,
  area: Area,
  in_rows: Ticks,
  in_area: Ticks,
  now: Progress,
) {
  spec (from, to, duration) = (segment.from, segment.to, segment.whole.last)

  require segment.crosses(area, in_rows, in_area), now.scale() > 0

  claim in_area.has(now, duration) == now.is_over(from, to, area)

  narrowing_is_exact(
    segment.y, from.y, to.y, duration, segment.whole, area.south, area.north, in_rows, now,
  )
  narrowing_is_exact(segment.x, from.x, to.x, duration, in_rows, area.west, area.east, in_area, now)
}

pub proof fn touches_what_it_passes_over(from: Point, to: Point, area: Area) {
  spec shape = wide_segment(from, to, 0)

  claim shape.touches(area) == any now: Progress { now.is_over(from, to, area) }

  prove every now: Progress {
    if now.is_over(from, to, area) { shape.touches(area) }
  } by {
    touching.touches_by(shape, Walk { a: now.left, b: now.flown, c: 0, dx: 0, dy: 0 }, area)
  }

  prove every walk: Walk {
    if shape.leads_into(walk, area) {
      any now: Progress { now.is_over(from, to, area) }
    }
  } by {
    prove walk.dx == 0 and walk.dy == 0
    prove Progress { flown: walk.b + walk.c, left: walk.a }.is_over(from, to, area)
  }

  unfold shape.touches(area)
}

proof fn narrowing_finds_the_area(segment: Segment, area: Area, in_rows: Ticks, in_area: Ticks) {
  spec (from, to) = (segment.from, segment.to)

  require not area.is_empty(), wide_segment(from, to, 0).touches(area)
  require segment.y.narrows(segment.whole, area.south, area.north, in_rows)
  require segment.x.narrows(in_rows, area.west, area.east, in_area)

  claim segment.is_over_during(in_area, area)

  prove every now: Progress {
    if now.is_over(from, to, area) {
      in_area.first <= in_area.last and in_area.has(now, segment.whole.last)
    }
  } by {
    ticks_are_over_the_area(segment, area, in_rows, in_area, now)
  }

  touches_what_it_passes_over(from, to, area)
  ticks_are_over_the_area(segment, area, in_rows, in_area, segment.moment(in_area.first))
  ticks_are_over_the_area(segment, area, in_rows, in_area, segment.moment(in_area.last))
}
