// Finds the cells inside a polygon, which may be concave or cross itself.
//
// It follows each row's southern edge, and so can miss a cell that the polygon's boundary passes
// through. The caller draws the boundary too.
part proofs/interior

import ./grid { Axis, Grid, Span }
import ./space { Coordinate, Outline, Point }
import ./touching { cell, southwest, surrounds, turn, whole_place }

// Rows that have this many crossings aren't worth splitting into batches.
const few_crossings = 1 << 15

// Where the boundary crosses a row's southern edge. `x` is rounded down.
type Crossing { row: Int, x: Int, is_northward: Bool }

// Adds where an edge crosses the southern edges of the rows.
fn add_crossings(edit found: List<Crossing>, from: Point, to: Point, grid: Grid, rows: Span) {
  proved require rows.is_part_of(grid.rows)

  claim adds_an_edge(old found, found, from, to, grid.rows, rows, rows.end)

  // An edge counts at its southern end but not its northern one, so no corner is crossed twice.
  low = max(min(from.y, to.y), grid.rows.edge(rows.first))
  high = min(max(from.y, to.y), grid.rows.edge(rows.end))
  proof rows_crossed(from, to, grid.rows, rows, low, high)
  if low >= high { return }

  for row in grid.rows.first_from(low)..grid.rows.first_from(high) {
    invariant adds_an_edge(old found, found, from, to, grid.rows, rows, row)

    found.push(crossing_at(from, to, row, grid.rows.edge(row)))
  }
}

inline fn crossing_at(from: Point, to: Point, row: Int, y: Int) -> Crossing {
  proved require min(from.y, to.y) <= y < max(from.y, to.y)

  claim result.row == row and result.is_northward == (to.y > from.y)
  claim every x: Int {
    turn(from, to, whole_place(x, y)) == if result.x < x { result.turn() } else { 0 }
  }

  run = ((to.x - from.x) * (y - from.y)).floor_div(to.y - from.y)
  prove every x: Int {
    turn(from, to, whole_place(x, y))
      == if from.x + run >= x { 0 } else if to.y > from.y { 1 } else { -1 }
  } by {
    crossing_decides(from, to, run, x, y)
  }

  Crossing { row, x: from.x + run, is_northward: to.y > from.y }
}

fn crossings(outline: Outline, grid: Grid, rows: Span) -> List<Crossing> {
  proved require rows.is_part_of(grid.rows)

  claim is_in_order(result) and are_crossings_of(result, outline, grid.rows, rows)

  var found = List<Crossing>(), from = outline[outline.size - 1]
  for index, to in outline {
    invariant from == outline[if index == 0 { outline.size - 1 } else { index - 1 }]
    invariant has_first_edges(found, outline, index, grid.rows, rows)

    add_crossings(edit found, from, to, grid, rows)
    from = to
  }

  found.sort_by(crossing => (crossing.row, crossing.x))
  found
}

// How often the boundary crosses the rows, give or take one for each edge.
fn rough_crossing_count(outline: Outline, axis: Axis, rows: Span) -> Int {
  (south, north) = (axis.edge(rows.first), axis.edge(rows.end))
  var climbed = 0, from_y = outline[outline.size - 1].y.clamp(south, north)
  for to in outline {
    to_y = to.y.clamp(south, north)
    climbed += (to_y - from_y).abs()
    from_y = to_y
  }

  climbed / axis.cell_size
}

// The first of the rows: few enough that `runs` needs memory only in proportion to the outline.
pub fn first_batch(outline: Outline, axis: Axis, rows: Span) -> Span {
  require not rows.is_empty()

  claim result.first == rows.first and rows.first < result.end <= rows.end

  limit = max(few_crossings, 4 * outline.size)
  var batch = rows
  while batch.end - batch.first > 1 and rough_crossing_count(outline, axis, batch) > limit {
    batch.end = batch.first + (batch.end - batch.first) / 2
  }

  batch
}

pub spec fn is_in_a_run(runs: [(Int, Span)], column: Int, row: Int) -> Bool {
  any run in runs { run.0 == row and run.1.has(column) }
}

// Whether the run is on the grid, within the rows, and has only cells that are partly inside.
pub spec fn is_inside(run: (Int, Span), outline: [Point], grid: Grid, rows: Span) -> Bool {
  rows.has(run.0)
    and run.1.first >= 0
    and run.1.end <= grid.columns.count
    and every column in run.1.first..run.1.end {
      touching.overlaps(outline, cell(grid, column, run.0))
    }
}

// Returns a row and some of its columns, for each run of cells inside the polygon. A place is
// inside if the boundary winds around it, even twice.
pub fn runs(outline: Outline, grid: Grid, rows: Span) -> List<(Int, Span)> {
  require rows.is_part_of(grid.rows)

  // Each cell is in a run if its southwest corner is inside, and only if part of it is.
  claim every row in rows.first..rows.end {
    every column in 0..grid.columns.count {
      if surrounds(outline, southwest(grid, column, row)) { is_in_a_run(result, column, row) }
    }
  }

  claim every run in result { is_inside(run, outline, grid, rows) }

  var found = List<(Int, Span)>()

  // The turns add up to 0 by the end of each row.
  var turns = 0, last_x = 0
  sorted = crossings(outline, grid, rows)
  for index, crossing in sorted {
    invariant turns == sorted[..index].sum(each => each.turn())
    invariant index == 0 or last_x == sorted[index - 1].x
    invariant every row in rows.first..rows.end {
      every column in 0..grid.columns.count {
        corner = southwest(grid, column, row)
        if surrounds(outline, corner) and not has_passed(sorted, index, row, corner.x) {
          is_in_a_run(found, column, row)
        }
      }
    }

    proof between_crossings(sorted, index, outline, grid, rows)
    if turns != 0 and last_x < crossing.x {
      columns = grid.columns.touching(last_x + 1, crossing.x)
      proof run_is_inside(outline, grid, rows, crossing.row, columns, last_x + 1, crossing.x)
      found.push((crossing.row, columns))
    }

    turns += if crossing.is_northward { 1 } else { -1 }
    last_x = crossing.x
  }

  proof between_crossings(sorted, sorted.size, outline, grid, rows)
  found
}
