// Why it's enough to look at a polygon's widened edges, and at one corner of each cell.
//
// If no widened edge touches the cell, a place that's close to the cell can move east or west and
// then north or south to that corner, without meeting an edge. So the turns around it stay the
// same.
part of touching

pub spec fn whole_place(x: Int, y: Int) -> Place { Place { x, y, scale: 1 } }

pub spec fn southwest(grid: Grid, column: Int, row: Int) -> Place {
  whole_place(cell(grid, column, row).west, cell(grid, column, row).south)
}

// Whether a place on the area's southern edge is inside the polygon.
pub spec fn overlaps(outline: [Point], area: Area) -> Bool {
  any x in area.west..area.east + 1 { surrounds(outline, whole_place(x, area.south)) }
}

// Whether a weighted average of an edge's ends is within 0..=east and 0..=north.
spec fn meets(a: Offset, b: Offset, back: Int, forth: Int, east: Int, north: Int) -> Bool {
  back >= 0
    and forth >= 0
    and back + forth > 0
    and 0 <= back * a.x + forth * b.x <= east * (back + forth)
    and 0 <= back * a.y + forth * b.y <= north * (back + forth)
}

spec fn Offset.after(self, east: Int, north: Int) -> Offset {
  Offset { x: @x - east, y: @y - north }
}

spec fn size_of(n: Int) -> Int { max(n, -n) }

proof fn edge_survives_a_move_east(a: Offset, b: Offset, east: Int) {
  require east >= 0, not meets(a, b, size_of(b.y), size_of(a.y), east, 0)

  claim passes_west(a.after(east, 0), b.after(east, 0)) == passes_west(a, b)
}

// 1 if a move north sweeps the westward ray over a corner.
spec fn swept(corner: Offset, north: Int) -> Int {
  if corner.x < 0 and 0 < corner.y <= north { 1 } else { 0 }
}

proof fn edge_survives_a_move_north(a: Offset, b: Offset, north: Int) {
  require north >= 0, not meets(a, b, size_of(b.x), size_of(a.x), 0, north)

  claim passes_west(a, b) - passes_west(a.after(0, north), b.after(0, north))
    == swept(b, north) - swept(a, north)
}

// A value that's between two others is no further from a range than the further of them.
proof fn gap_between(
  value: Int,
  start: Int,
  end: Int,
  low: Int,
  high: Int,
  limit: Int,
  scale: Int,
) {
  require scale > 0, low <= high, start * scale <= value <= end * scale
  require gap(start, low, high) <= limit, gap(end, low, high) <= limit

  claim gap(value, low * scale, high * scale) <= limit * scale
}

// A place on an edge that's close to the area shows that the widened edge touches it.
proof fn close_edge_touches(edge: WideTriangle, back: Int, forth: Int, area: Area) {
  spec place = edge.place(Walk { a: back, b: forth, c: 0, dx: 0, dy: 0 })

  require back >= 0, forth >= 0, area.is_close_to(place, edge.margin), not area.is_empty()

  claim edge.touches(area)

  dx = min(max(place.x, area.west * place.scale), area.east * place.scale) - place.x
  dy = min(max(place.y, area.south * place.scale), area.north * place.scale) - place.y
  shorter_move(
    dx,
    dy,
    gap(place.x, area.west * place.scale, area.east * place.scale),
    gap(place.y, area.south * place.scale, area.north * place.scale),
    edge.margin * place.scale,
  )
  touches_by(edge, Walk { a: back, b: forth, c: 0, dx, dy }, area)
}

proof fn shorter_move(dx: Int, dy: Int, most_x: Int, most_y: Int, distance: Int) {
  require -most_x <= dx <= most_x, -most_y <= dy <= most_y, is_within(most_x, most_y, distance)

  claim is_within(dx, dy, distance)
}

pub spec fn Area.is_empty(self) -> Bool { @west > @east or @south > @north }

// Whether all the places from `start` to `east` and `north` of it are close to the area.
spec fn Area.is_close_to_all(self, start: Place, east: Int, north: Int, margin: Margin) -> Bool {
  start.scale > 0
    and east >= 0
    and north >= 0
    and not @is_empty()
    and is_within(
      widest_gap(start.x, east, @west * start.scale, @east * start.scale),
      widest_gap(start.y, north, @south * start.scale, @north * start.scale),
      margin * start.scale,
    )
}

spec fn widest_gap(start: Int, length: Int, low: Int, high: Int) -> Int {
  max(gap(start, low, high), gap(start + length, low, high))
}

proof fn edge_stays_clear(
  edge: WideTriangle,
  back: Int,
  forth: Int,
  start: Place,
  east: Int,
  north: Int,
  area: Area,
) {
  require area.is_close_to_all(start, east, north, edge.margin), not edge.touches(area)

  claim not meets(seen_from(start, edge.a), seen_from(start, edge.b), back, forth, east, north)

  if meets(seen_from(start, edge.a), seen_from(start, edge.b), back, forth, east, north) {
    (weight, scale) = (back + forth, start.scale)
    place = edge.place(Walk { a: back * scale, b: forth * scale, c: 0, dx: 0, dy: 0 })
    most_x = widest_gap(start.x, east, area.west * scale, area.east * scale)
    most_y = widest_gap(start.y, north, area.south * scale, area.north * scale)
    gap_between(
      place.x,
      start.x,
      start.x + east,
      area.west * scale,
      area.east * scale,
      most_x,
      weight,
    )
    gap_between(
      place.y,
      start.y,
      start.y + north,
      area.south * scale,
      area.north * scale,
      most_y,
      weight,
    )
    move_scales(most_x, most_y, edge.margin * scale, weight)
    shorter_move(
      gap(place.x, area.west * place.scale, area.east * place.scale),
      gap(place.y, area.south * place.scale, area.north * place.scale),
      most_x * weight,
      most_y * weight,
      edge.margin * place.scale,
    )
    close_edge_touches(edge, back * scale, forth * scale, area)
  }
}

pub spec fn boundary_touches(outline: [Point], margin: Margin, area: Area) -> Bool {
  any index in 0..outline.size { wide_edge(outline, index, margin).touches(area) }
}

proof fn turns_survive_a_move_east(
  outline: [Point],
  count: Int,
  margin: Margin,
  start: Place,
  east: Int,
  area: Area,
) {
  require 0 <= count <= outline.size, not boundary_touches(outline, margin, area)
  require area.is_close_to_all(start, east, 0, margin)

  claim turns(outline, count, Place { ..start, x: start.x + east }) == turns(outline, count, start)

  if count > 0 {
    turns_survive_a_move_east(outline, count - 1, margin, start, east, area)
    edge = wide_edge(outline, count - 1, margin)
    (a, b) = (seen_from(start, edge.a), seen_from(start, edge.b))
    edge_stays_clear(edge, size_of(b.y), size_of(a.y), start, east, 0, area)
    edge_survives_a_move_east(a, b, east)
  }
}

// What one edge gains at a corner, the next one loses.
proof fn turns_survive_a_move_north(
  outline: [Point],
  count: Int,
  margin: Margin,
  start: Place,
  north: Int,
  area: Area,
) {
  require 0 <= count <= outline.size, not boundary_touches(outline, margin, area)
  require area.is_close_to_all(start, 0, north, margin)

  claim if count > 0 {
    turns(outline, count, start) - turns(outline, count, Place { ..start, y: start.y + north })
      == swept(seen_from(start, outline[count - 1]), north)
        - swept(seen_from(start, outline[outline.size - 1]), north)
  }

  if count > 0 {
    turns_survive_a_move_north(outline, count - 1, margin, start, north, area)
    edge = wide_edge(outline, count - 1, margin)
    (a, b) = (seen_from(start, edge.a), seen_from(start, edge.b))
    edge_stays_clear(edge, size_of(b.x), size_of(a.x), start, 0, north, area)
    edge_survives_a_move_north(a, b, north)
  }
}

proof fn turns_ignore_scale(outline: [Point], count: Int, x: Int, y: Int, scale: Int) {
  require 0 <= count <= outline.size, scale > 0

  claim turns(outline, count, Place { x: x * scale, y: y * scale, scale })
    == turns(outline, count, whole_place(x, y))

  if count > 0 {
    turns_ignore_scale(outline, count - 1, x, y, scale)
    a = seen_from(whole_place(x, y), corner_before(outline, count - 1))
    b = seen_from(whole_place(x, y), outline[count - 1])
    passing_ignores_scale(a, b, scale)
  }
}

proof fn passing_ignores_scale(a: Offset, b: Offset, scale: Int) {
  require scale > 0

  claim passes_west(
    Offset { x: a.x * scale, y: a.y * scale },
    Offset { x: b.x * scale, y: b.y * scale },
  ) == passes_west(a, b)
}

proof fn corner_is_surrounded_too(outline: [Point], margin: Margin, place: Place, area: Area) {
  require not area.is_empty(),
    area.is_close_to(place, margin),
    not boundary_touches(outline, margin, area)

  claim surrounds(outline, place) == surrounds(outline, whole_place(area.west, area.south))

  (x, y) = (area.west * place.scale, area.south * place.scale)
  turns_survive_a_move_east(
    outline,
    outline.size,
    margin,
    Place { ..place, x: min(x, place.x) },
    size_of(x - place.x),
    area,
  )
  turns_survive_a_move_north(
    outline,
    outline.size,
    margin,
    Place { ..place, x, y: min(y, place.y) },
    size_of(y - place.y),
    area,
  )
  turns_ignore_scale(outline, outline.size, area.west, area.south, place.scale)
}

pub proof fn edges_and_a_corner_decide(outline: [Point], margin: Margin, area: Area) {
  require not area.is_empty()

  claim polygon_touches(outline, margin, area)
    == (boundary_touches(outline, margin, area)
      or surrounds(outline, whole_place(area.west, area.south)))

  if not boundary_touches(outline, margin, area) {
    prove every place: Place {
      if surrounds(outline, place) and area.is_close_to(place, margin) {
        surrounds(outline, whole_place(area.west, area.south))
      }
    } by {
      corner_is_surrounded_too(outline, margin, place, area)
    }
  }
}

pub proof fn overlap_is_a_touch(outline: [Point], margin: Margin, area: Area) {
  require overlaps(outline, area), not area.is_empty()

  claim polygon_touches(outline, margin, area)
}

proof fn no_turns_north_or_south(outline: [Point], count: Int, x: Int, y: Int) {
  require 0 <= count <= outline.size
  require (every corner in outline { corner.y <= y }) or every corner in outline { corner.y > y }

  claim turns(outline, count, whole_place(x, y)) == 0

  if count > 0 { no_turns_north_or_south(outline, count - 1, x, y) }
}

pub proof fn polygon_touches_only_nearby(outline: [Point], margin: Margin, area: Area) {
  require polygon_touches(outline, margin, area), not area.is_empty()

  claim any corner in outline { area.south <= corner.y + margin }
  claim any corner in outline { area.north >= corner.y - margin }

  edges_and_a_corner_decide(outline, margin, area)
  prove every index in 0..outline.size {
    edge = wide_edge(outline, index, margin)
    if edge.touches(area) { edge.is_near(area) }
  } by {
    touches_only_nearby(wide_edge(outline, index, margin), area)
  }

  if (every corner in outline { corner.y <= area.south })
      or every corner in outline { corner.y > area.south } {
    no_turns_north_or_south(outline, outline.size, area.west, area.south)
  }
}
