// Why the running total of sorted crossings is the number of turns around a place.
part of interior

spec fn Crossing.turn(self) -> Int {
  if @is_northward { 1 } else { -1 }
}

spec fn Crossing.is_before(self, row: Int, x: Int) -> Bool {
  @row < row or (@row == row and @x < x)
}

spec fn south_edge(axis: Axis, row: Int) -> Int { axis.start + row * axis.cell_size }

spec fn turns_south_of(found: [Crossing], row: Int) -> Int {
  found.sum(each => if each.row < row { each.turn() } else { 0 })
}

spec fn turns_west_of(found: [Crossing], row: Int, x: Int) -> Int {
  found.sum(each => if each.row == row and each.x < x { each.turn() } else { 0 })
}

spec fn all_within(found: [Crossing], rows: Span) -> Bool {
  every each in found { rows.has(each.row) }
}

spec fn is_in_order(found: [Crossing]) -> Bool {
  every j in 0..found.size {
    every i in 0..j { not found[j].is_before(found[i].row, found[i].x) }
  }
}

spec fn are_crossings_of(found: [Crossing], outline: [Point], axis: Axis, rows: Span) -> Bool {
  all_within(found, rows)
    and (every row in rows.first..rows.end + 1 { turns_south_of(found, row) == 0 })
    and every row in rows.first..rows.end {
      every x: Int {
        turns_west_of(found, row, x)
          == touching.turns(outline, outline.size, whole_place(x, south_edge(axis, row)))
      }
    }
}

spec fn first_row_from(axis: Axis, y: Int) -> Int { (y - axis.start).ceil_div(axis.cell_size) }

// How far up the rows a corner is, but no further than `row`. Around a polygon, the changes cancel.
spec fn rows_below(y: Int, axis: Axis, rows: Span, row: Int) -> Int {
  min(max(first_row_from(axis, y), rows.first), row)
}

// Whether `after` adds an edge's crossings to `before`, in the rows south of `end`.
spec fn adds_an_edge(
  before: [Crossing],
  after: [Crossing],
  from: Point,
  to: Point,
  axis: Axis,
  rows: Span,
  end: Int,
) -> Bool {
  (if all_within(before, rows) { all_within(after, rows) } else { true })
    and (every row in rows.first..rows.end + 1 {
      turns_south_of(after, row) - turns_south_of(before, row)
        == rows_below(to.y, axis, rows, min(row, end))
          - rows_below(from.y, axis, rows, min(row, end))
    })
    and every row in rows.first..rows.end {
      every x: Int {
        turns_west_of(after, row, x) - turns_west_of(before, row, x)
          == if row < end { turn(from, to, whole_place(x, south_edge(axis, row))) } else { 0 }
      }
    }
}

// Whether these are the crossings of the polygon's first `count` edges.
spec fn has_first_edges(
  found: [Crossing],
  outline: [Point],
  count: Int,
  axis: Axis,
  rows: Span,
) -> Bool {
  require 0 <= count <= outline.size, outline.size > 0

  start = outline[outline.size - 1]
  end = if count == 0 { start } else { outline[count - 1] }
  all_within(found, rows)
    and (every row in rows.first..rows.end + 1 {
      turns_south_of(found, row)
        == rows_below(end.y, axis, rows, row) - rows_below(start.y, axis, rows, row)
    })
    and every row in rows.first..rows.end {
      every x: Int {
        turns_west_of(found, row, x)
          == touching.turns(outline, count, whole_place(x, south_edge(axis, row)))
      }
    }
}

// Which rows an edge crosses, if it runs from `low` to `high` within them.
proof fn rows_crossed(
  from: Point,
  to: Point,
  axis: Axis,
  rows: Span,
  low: Coordinate,
  high: Coordinate,
) {
  spec (south, north) = (min(from.y, to.y), max(from.y, to.y))

  require rows.is_part_of(axis)
  require low == max(south, south_edge(axis, rows.first)),
    high == min(north, south_edge(axis, rows.end))

  claim first_row_from(axis, low) == max(first_row_from(axis, south), rows.first)
  claim first_row_from(axis, high) == min(first_row_from(axis, north), rows.end)
  claim first_row_from(axis, south) <= first_row_from(axis, north)
  claim if low >= high { first_row_from(axis, low) >= first_row_from(axis, high) }
  claim if low < high { first_row_from(axis, low) <= first_row_from(axis, high) }
  claim every row in rows.first..rows.end {
    (first_row_from(axis, low) <= row < first_row_from(axis, high))
      == (south <= south_edge(axis, row) < north)
  }

  claim every row in rows.first..rows.end {
    every x: Int {
      south <= south_edge(axis, row) < north
        or turn(from, to, whole_place(x, south_edge(axis, row))) == 0
    }
  }

  first_rows_keep_order(axis, south, south_edge(axis, rows.first))
  first_rows_keep_order(axis, north, south_edge(axis, rows.end))
  first_row_of_an_edge(axis, rows.first)
}

proof fn first_rows_keep_order(axis: Axis, a: Coordinate, b: Coordinate) {
  claim if a <= b { first_row_from(axis, a) <= first_row_from(axis, b) }
  claim if b <= a { first_row_from(axis, b) <= first_row_from(axis, a) }
}

proof fn first_row_of_an_edge(axis: Axis, row: Int) {
  require 0 <= row <= axis.count

  claim first_row_from(axis, south_edge(axis, row)) == row
}

// An edge passes to the west of just those whole xs that are above its own, rounded down.
proof fn crossing_decides(from: Point, to: Point, run: Int, x: Int, y: Int) {
  require min(from.y, to.y) <= y < max(from.y, to.y)
  require run == ((to.x - from.x) * (y - from.y)).floor_div(to.y - from.y)

  claim turn(from, to, whole_place(x, y))
    == if from.x + run >= x { 0 } else if to.y > from.y { 1 } else { -1 }

  height = max(to.y - from.y, from.y - to.y)
  scaling_keeps_order(run, x - from.x, height)
}

// Whether the first `count` crossings all come before a place.
spec fn has_passed(sorted: [Crossing], count: Int, row: Int, x: Int) -> Bool {
  require 0 <= count <= sorted.size

  count == 0 or sorted[count - 1].is_before(row, x)
}

proof fn total_splits(found: [Crossing], count: Int, row: Int, x: Int) {
  require 0 <= count <= found.size
  require every i, each in found { (i < count) == each.is_before(row, x) }

  claim found[..count].sum(each => each.turn())
    == turns_south_of(found, row) + turns_west_of(found, row, x)

  if found.size > 0 {
    total_splits(found[..found.size - 1], min(count, found.size - 1), row, x)
  }
}

proof fn total_splits_at_a_row(found: [Crossing], count: Int, row: Int) {
  require 0 <= count <= found.size
  require every i, each in found { (i < count) == (each.row < row) }

  claim found[..count].sum(each => each.turn()) == turns_south_of(found, row)

  if found.size > 0 {
    total_splits_at_a_row(found[..found.size - 1], min(count, found.size - 1), row)
  }
}

// The total of the first `count` crossings is the turns around each place up to the next one.
proof fn between_crossings(
  sorted: [Crossing],
  count: Int,
  outline: [Point],
  grid: Grid,
  rows: Span,
) {
  spec total = sorted[..count].sum(each => each.turn())

  require 0 <= count <= sorted.size, rows.is_part_of(grid.rows)
  require is_in_order(sorted), are_crossings_of(sorted, outline, grid.rows, rows)

  claim total == 0 or (0 < count < sorted.size and sorted[count - 1].row == sorted[count].row)
  claim every row in rows.first..rows.end {
    every x: Int {
      if has_passed(sorted, count, row, x)
          and not (count < sorted.size and sorted[count].is_before(row, x)) {
        surrounds(outline, whole_place(x, south_edge(grid.rows, row))) == (total != 0)
      }
    }
  }

  if count < sorted.size and (count == 0 or sorted[count - 1].row != sorted[count].row) {
    total_splits_at_a_row(sorted, count, sorted[count].row)
  }

  prove every row in rows.first..rows.end {
    every x: Int {
      if has_passed(sorted, count, row, x)
          and not (count < sorted.size and sorted[count].is_before(row, x)) {
        surrounds(outline, whole_place(x, south_edge(grid.rows, row))) == (total != 0)
      }
    }
  } by {
    total_splits(sorted, count, row, x)
  }
}

proof fn run_is_inside(
  outline: [Point],
  grid: Grid,
  rows: Span,
  row: Int,
  columns: Span,
  west: Int,
  east: Int,
) {
  require rows.has(row), west <= east, columns.first >= 0, columns.end <= grid.columns.count
  require every x in west..east + 1 {
    surrounds(outline, whole_place(x, south_edge(grid.rows, row)))
  }

  require every column in columns.first..columns.end {
    cell(grid, column, row).west <= east and cell(grid, column, row).east >= west
  }

  claim is_inside((row, columns), outline, grid, rows)
}
