// Finds the cells inside a polygon, which may be concave or cross itself.
//
// It follows each row's southern edge, and so can miss a cell that the polygon's boundary passes
// through. The caller draws the boundary too.
import ./grid { Grid, Span }
import ./space { Outline }

// Where the boundary crosses a row's southern edge. `x` is rounded down.
type Crossing { row: Int, x: Int, is_northward: Bool }

fn crossings(outline: Outline, grid: Grid, rows: Span) -> List<Crossing> {
  south = grid.rows.edge(rows.first)
  north = grid.rows.edge(rows.end)
  var found = List<Crossing>(), from = outline[outline.size - 1]
  for to in outline {
    // An edge counts at its southern end but not its northern one, so no corner is crossed twice.
    low = max(min(from.y, to.y), south)
    high = min(max(from.y, to.y), north)
    if low < high {
      for row in grid.rows.first_from(low)..grid.rows.first_from(high) {
        run = ((to.x - from.x) * (grid.rows.edge(row) - from.y)).floor_div(to.y - from.y)
        found.push(Crossing { row, x: from.x + run, is_northward: to.y > from.y })
      }
    }

    from = to
  }

  found.sort_by(crossing => (crossing.row, crossing.x))
  found
}

// Returns a row and some of its columns, for each run of cells inside the polygon. A place is
// inside if the boundary winds around it, even twice.
pub fn runs(outline: Outline, grid: Grid, rows: Span) -> List<(Int, Span)> {
  var found = List<(Int, Span)>()

  // The turns add up to 0 by the end of each row.
  var turns = 0, last_x = 0
  for crossing in crossings(outline, grid, rows) {
    if turns != 0 and last_x < crossing.x {
      found.push((crossing.row, grid.columns.touching(last_x + 1, crossing.x)))
    }

    turns += if crossing.is_northward { 1 } else { -1 }
    last_x = crossing.x
  }

  found
}
