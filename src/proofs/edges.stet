// Why the gaps at one height tell whether an edge is still within the margin above it.
//
// The square of the distance from the edge to the cell is convex along the edge, so it's never less
// than its tangent. And over a short enough step, the gaps change by just their drifts.
part of edges

spec fn is_gap(size: Int, drift: Int, position: Int, heading: Int, low: Int, high: Int) -> Bool {
  size == position - min(max(position, low), high)
    and drift
      == if position < low
          or position > high
          or (position == low and heading < 0)
          or (position == high and heading > 0) {
            heading
          } else {
            0
          }
}

spec data Gaps { x: Int, y: Int, x_drift: Int, y_drift: Int }

spec fn rise_of(edge: Face) -> Int { edge.b.height - edge.a.height }

// Whether these are the gaps where the edge climbs through the height.
spec fn Gaps.are_at(self, edge: Face, area: Area, height: Int) -> Bool {
  (from, to, rise, climbed) = (edge.a.point, edge.b.point, rise_of(edge), height - edge.a.height)
  edge.c == edge.b
    and 0 <= climbed < rise
    and not area.is_empty()
    and is_gap(
      @x,
      @x_drift,
      from.x * rise + (to.x - from.x) * climbed,
      to.x - from.x,
      area.west * rise,
      area.east * rise,
    )
    and is_gap(
      @y,
      @y_drift,
      from.y * rise + (to.y - from.y) * climbed,
      to.y - from.y,
      area.south * rise,
      area.north * rise,
    )
}

spec fn Gaps.excess(self, reach: Int) -> Int { @x * @x + @y * @y - reach * reach }

spec fn Gaps.growth(self) -> Int { @x * @x_drift + @y * @y_drift }

spec fn Gaps.is_still(self) -> Bool { @x_drift == 0 and @y_drift == 0 }

// Whether the edge stays within reach for a little way.
spec fn Gaps.lingers(self, reach: Int) -> Bool {
  @excess(reach) < 0 or (@excess(reach) == 0 and (@growth() < 0 or @is_still()))
}

spec fn is_past_the_tangent(move: Int, size: Int, drift: Int, scale: Int, ahead: Int) -> Bool {
  tangent = size * size * scale * scale + 2 * size * drift * scale * ahead
  move * move >= tangent + Int(ahead > 0 and drift != 0)
}

// Along one axis, `move` leads into the range from a place that's `ahead` further along the edge.
proof fn gap_is_convex(
  size: Int,
  drift: Int,
  position: Int,
  heading: Int,
  low: Int,
  high: Int,
  scale: Int,
  ahead: Int,
  move: Int,
) {
  require is_gap(size, drift, position, heading, low, high), low <= high, scale > 0
  require low * scale <= position * scale + heading * ahead + move <= high * scale

  claim is_past_the_tangent(move, size, drift, scale, ahead)

  change = -move - size * scale

  prove size * scale * change >= size * drift * scale * ahead
}

proof fn tangents_add(gaps: Gaps, reach: Int, scale: Int, ahead: Int, dx: Int, dy: Int) {
  spec tangent = gaps.excess(reach) * scale + 2 * gaps.growth() * ahead

  require scale > 0, touching.is_within(dx, dy, reach * scale)
  require is_past_the_tangent(dx, gaps.x, gaps.x_drift, scale, ahead)
  require is_past_the_tangent(dy, gaps.y, gaps.y_drift, scale, ahead)

  claim tangent <= 0
  claim if ahead > 0 and not gaps.is_still() { tangent < 0 }

  prove tangent * scale + Int(ahead > 0 and not gaps.is_still()) <= 0
}

// What the tangent says about a walk into the area.
proof fn walk_is_past_the_tangent(edge: Face, area: Area, height: Int, gaps: Gaps, walk: Walk) {
  spec rise = rise_of(edge)
  spec scale = walk.a + walk.b + walk.c
  spec ahead = (walk.b + walk.c) * rise - (height - edge.a.height) * scale
  spec tangent = gaps.excess(edge.margin * rise) * scale + 2 * gaps.growth() * ahead

  require gaps.are_at(edge, area, height), edge.outline().leads_into(walk, area)

  claim edge.starts_above(walk, height) == (ahead > 0)
  claim tangent <= 0
  claim if ahead > 0 and not gaps.is_still() { tangent < 0 }

  (from, to, climbed) = (edge.a.point, edge.b.point, height - edge.a.height)
  place = edge.outline().place(walk)
  (x, y) = (from.x * rise + (to.x - from.x) * climbed, from.y * rise + (to.y - from.y) * climbed)

  // The place stays within all four sides of the area when both are scaled by the rise.
  mul_monotonic(area.west * scale, place.x, rise)
  mul_monotonic(place.x, area.east * scale, rise)
  mul_monotonic(area.south * scale, place.y, rise)
  mul_monotonic(place.y, area.north * scale, rise)
  gap_is_convex(
    gaps.x,
    gaps.x_drift,
    x,
    to.x - from.x,
    area.west * rise,
    area.east * rise,
    scale,
    ahead,
    walk.dx * rise,
  )
  gap_is_convex(
    gaps.y,
    gaps.y_drift,
    y,
    to.y - from.y,
    area.south * rise,
    area.north * rise,
    scale,
    ahead,
    walk.dy * rise,
  )
  touching.move_scales(walk.dx, walk.dy, edge.margin * scale, rise)
  tangents_add(gaps, edge.margin * rise, scale, ahead, walk.dx * rise, walk.dy * rise)
}

// Along one axis, after a step of 1 / parts, the gap has changed by its drift.
proof fn gap_after_a_step(
  size: Int,
  drift: Int,
  position: Int,
  heading: Int,
  low: Int,
  high: Int,
  parts: Int,
) {
  require is_gap(size, drift, position, heading, low, high), low <= high
  require parts > 0, -parts <= heading <= parts

  claim low * parts <= position * parts + heading - (size * parts + drift) <= high * parts
}

proof fn short_step_stays_within(gaps: Gaps, reach: Int, parts: Int) {
  require gaps.lingers(reach), parts > 0
  require parts
    >= 2 * max(gaps.growth(), 0) + gaps.x_drift * gaps.x_drift + gaps.y_drift * gaps.y_drift

  claim touching.is_within(
    -(gaps.x * parts + gaps.x_drift),
    -(gaps.y * parts + gaps.y_drift),
    reach * parts,
  )

  speed = gaps.x_drift * gaps.x_drift + gaps.y_drift * gaps.y_drift
  prove gaps.excess(reach) * parts * parts + 2 * gaps.growth() * parts + speed <= 0
}

proof fn lingering_edge_rises(edge: Face, area: Area, height: Int, gaps: Gaps) {
  require gaps.are_at(edge, area, height), gaps.lingers(edge.margin * rise_of(edge))

  claim edge.rises_above(area, height)

  (from, to, rise, climbed) = (edge.a.point, edge.b.point, rise_of(edge), height - edge.a.height)
  (x, y) = (from.x * rise + (to.x - from.x) * climbed, from.y * rise + (to.y - from.y) * climbed)
  parts = 2 * max(gaps.growth(), 0)
    + gaps.x_drift * gaps.x_drift
    + gaps.y_drift * gaps.y_drift
    + 2 * max_number
  gap_after_a_step(
    gaps.x,
    gaps.x_drift,
    x,
    to.x - from.x,
    area.west * rise,
    area.east * rise,
    parts,
  )
  gap_after_a_step(
    gaps.y,
    gaps.y_drift,
    y,
    to.y - from.y,
    area.south * rise,
    area.north * rise,
    parts,
  )
  short_step_stays_within(gaps, edge.margin * rise, parts)
  step_is_a_walk(
    edge,
    area,
    height,
    parts,
    -(gaps.x * parts + gaps.x_drift),
    -(gaps.y * parts + gaps.y_drift),
  )
}

proof fn step_is_a_walk(edge: Face, area: Area, height: Int, parts: Int, dx: Int, dy: Int) {
  spec (from, to, rise, climbed) =
    (edge.a.point, edge.b.point, rise_of(edge), height - edge.a.height)
  spec x = (from.x * rise + (to.x - from.x) * climbed) * parts + to.x - from.x + dx
  spec y = (from.y * rise + (to.y - from.y) * climbed) * parts + to.y - from.y + dy

  require edge.c == edge.b, 0 <= climbed < rise, parts > 0
  require touching.is_within(dx, dy, edge.margin * rise * parts)
  require area.west * rise * parts <= x <= area.east * rise * parts
  require area.south * rise * parts <= y <= area.north * rise * parts

  claim edge.rises_above(area, height)

  faces.rises_by(
    edge,
    Walk { a: (rise - climbed) * parts - 1, b: climbed * parts + 1, c: 0, dx, dy },
    area,
    height,
  )
}

proof fn the_gaps_decide(edge: Face, area: Area, height: Int, gaps: Gaps) {
  spec reach = edge.margin * rise_of(edge)
  spec has_yet_to_leave = gaps.lingers(reach) or gaps.growth() < 0

  require gaps.are_at(edge, area, height)

  claim if edge.rises_above(area, height) { has_yet_to_leave }
  claim if has_yet_to_leave and edge.outline().touches(area) { edge.rises_above(area, height) }

  if gaps.lingers(reach) {
    lingering_edge_rises(edge, area, height, gaps)
  } else {
    // The edge is out of reach just above the height, so it's only in reach where it's heading.
    prove every walk: Walk {
      if edge.outline().leads_into(walk, area) {
        edge.starts_above(walk, height) == (gaps.growth() < 0)
      }
    } by {
      walk_is_past_the_tangent(edge, area, height, gaps, walk)
    }
  }
}
