// Gives a source to each vacant cell of a strip that one widened shape touches.
part of floors

inline fn Strip.fill(edit self, edit cells: [u32], row: Int, columns: Span, source: u32) {
  proved require @owns(cells) and @rows.has(row)
  proved require columns.first >= 0 and columns.end <= @grid.columns.count

  claim @has_drawn(cells, old self, old cells, source, (x, y) => y == row and columns.has(x))

  if columns.is_empty() { return }
  proof row_is_contiguous(self, row, columns)
  start = @row_start(row)
  @vacancies.fill(edit cells, start + columns.first, start + columns.end, source)
}

fn Strip.draw_triangle(
  edit self,
  edit cells: [u32],
  corners: [Point; 3],
  margin: Margin,
  source: u32,
) {
  spec triangle = wide_triangle(corners, margin)
  proved require @owns(cells)

  claim @has_drawn(
    cells,
    old self,
    old cells,
    source,
    (x, y) => triangle.touches(cell(@grid, x, y)),
  )

  bounds = bounds_around(@grid, corners, margin)
  proof touches_only_near_cells(corners, margin, @grid)
  first_row = @first_vacant_row(bounds) else return
  shape = Widened(corners, margin)
  for row in first_row..min(bounds.rows.end, @rows.end) {
    invariant @has_drawn(
      cells,
      old self,
      old cells,
      source,
      (x, y) => y < row and triangle.touches(cell(@grid, x, y)),
    )

    if @has_vacancy(row, bounds.columns) {
      @fill(edit cells, row, shape.columns(@grid, row), source)
    }
  }
}

fn Strip.fill_runs(edit self, edit cells: [u32], runs: [(Int, Span)], source: u32) {
  proved require @owns(cells)
  proved require every run in runs {
    @rows.has(run.0) and run.1.first >= 0 and run.1.end <= @grid.columns.count
  }

  claim @has_drawn(
    cells,
    old self,
    old cells,
    source,
    (x, y) => is_in_first_runs(runs, runs.size, x, y),
  )

  for index, (row, columns) in runs {
    invariant @has_drawn(
      cells,
      old self,
      old cells,
      source,
      (x, y) => is_in_first_runs(runs, index, x, y),
    )

    @fill(edit cells, row, columns, source)
  }
}

// A widened polygon is its inside and its widened edges.
fn Strip.draw_polygon(edit self, edit cells: [u32], outline: Outline, margin: Margin, source: u32) {
  proved require @owns(cells)

  claim @has_drawn(
    cells,
    old self,
    old cells,
    source,
    (x, y) => polygon_touches(outline, margin, cell(@grid, x, y)),
  )

  var from = outline[outline.size - 1]
  for index, to in outline {
    invariant from == outline[if index == 0 { outline.size - 1 } else { index - 1 }]
    invariant @has_drawn(
      cells,
      old self,
      old cells,
      source,
      (x, y) => first_edges_touch(outline, index, margin, cell(@grid, x, y)),
    )

    @draw_triangle(edit cells, segment_corners(from, to), margin, source)
    from = to
  }

  var next_row = @rows.first
  while next_row < @rows.end {
    invariant @rows.first <= next_row
    invariant @has_drawn(
      cells,
      old self,
      old cells,
      source,
      (x, y) => is_drawn_before(next_row, outline, margin, @grid, x, y),
    )

    batch = interior.first_batch(outline, @grid.rows, Span { first: next_row, end: @rows.end })
    runs = interior.runs(outline, @grid, batch)
    @fill_runs(edit cells, runs, source)
    proof runs_and_edges_make_the_polygon(runs, outline, margin, @grid, batch)
    next_row = batch.end
  }
}

fn Strip.draw(edit self, edit cells: [u32], obstacle: Obstacle, source: u32) {
  proved require @owns(cells)

  claim @has_drawn(
    cells,
    old self,
    old cells,
    source,
    (x, y) => obstacle.touches(cell(@grid, x, y)),
  )

  match obstacle.shape {
    :ground(_) => @vacancies.fill(edit cells, 0, cells.size, source)
    :terrain([a, b, c]) =>
      @draw_triangle(edit cells, [a.point, b.point, c.point], obstacle.margin, source)
    :mast(tip) => @draw_triangle(edit cells, [tip.point; 3], obstacle.margin, source)
    :zone(outline, _) => @draw_polygon(edit cells, outline, obstacle.margin, source)
  }
}
