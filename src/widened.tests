import random
import ./model

fn square_grid(start: Int, count: Int, cell_size: Int) -> Grid {
  axis = Axis { start, count, cell_size }
  Grid { columns: axis, rows: axis }
}

fn at(x: Int, y: Int) -> Point { Point { x, y } }

// A character for each cell, with north at the top.
fn draw(grid: Grid, is_touched: fn(Int, Int) -> Bool) -> Text {
  var picture = ""
  for row in reverse 0..grid.rows.count {
    for column in 0..grid.columns.count {
      picture.push(if is_touched(column, row) { '#' } else { '.' })
    }

    if row > 0 { picture.push('/') }
  }

  picture
}

fn touched(corners: [Point; 3], margin: Margin, grid: Grid) -> Text {
  shape = Widened(corners, margin)
  rows = shape.rows(grid)
  draw(grid, (column, row) => {
    if not (rows.first <= row < rows.end) { return false }
    columns = shape.columns(grid, row)
    columns.first <= column < columns.end
  })
}

fn expect_as_modeled(corners: [Point; 3], margin: Margin, grid: Grid) {
  modeled = draw(grid, (column, row) => model.touches(corners, margin, grid, column, row))
  expect (corners, margin, touched(corners, margin, grid)) == (corners, margin, modeled)

  shape = Widened(corners, margin)
  expect draw(grid, (column, row) => shape.touches(grid.square(column, row))) == modeled
}

fn around_point(x: Int, y: Int, margin: Margin) -> Text {
  touched([at(x, y); 3], margin, square_grid(0, 3, 10))
}

test around_point {
  15, 15, 4 => ".../.#./..."
  15, 15, 5 => ".#./###/.#."
  10, 10, 0 => ".../##./##."
  -3, -4, 4 => ".../.../..."
  -3, -4, 5 => ".../.../#.."
}

test "an edge's margin can graze one corner of a cell" {
  // The line 3x + 4y = -25 passes 5 from the grid's corner.
  line = [at(-47, 29), at(33, -31), at(33, -31)]
  expect touched(line, 4, square_grid(0, 2, 10)) == "../.."
  expect touched(line, 5, square_grid(0, 2, 10)) == "../#."
}

test "a graze is told from a miss at the largest sizes" {
  // The line 3x + 4y = 0, and the corner of a cell that's 500,000,000 from it.
  line = [at(-1_000_000_000, 750_000_000), at(1_000_000_000, -750_000_000), at(0, 0)]
  grid = Grid {
    columns: Axis { start: 300_000_000, count: 2, cell_size: 1 },
    rows: Axis { start: 400_000_000, count: 2, cell_size: 1 },
  }

  expect touched(line, 499_999_999, grid) == "../.."
  expect touched(line, 500_000_000, grid) == "../#."
}

test "every triangle on a small lattice matches the model" {
  set_time_limit(120s)
  points = List.filled_by(16, i => at(i % 4, i / 4))
  for a in points {
    for b in points {
      for margin in 0..3 {
        expect_as_modeled([at(1, 2), a, b], margin, square_grid(-3, 10, 1))
      }
    }
  }
}

test "random triangles match the model" (seed: u64) {
  var rng = random.new(seed)
  for reach in [6, 40, 100_000, 1_000_000_000] {
    var corners = [at(0, 0); 3]
    for edit corner in corners {
      corner = at(rng.between(-reach, reach), rng.between(-reach, reach))
    }

    expect_as_modeled(corners, rng.between(0, reach / 2), square_grid(-reach, 12, reach / 6))
  }
}

test "shapes that fill the whole range don't overflow" {
  ends = [-1_000_000_000, 1_000_000_000]
  corners = [at(each(ends), each(ends)), at(each(ends), each(ends)), at(each(ends), 1)]
  expect_as_modeled(corners, each(0, 1, 1_000_000_000), square_grid(-1_000_000_000, 4, 500_000_000))
}

test "a wide root is exact on both sides of a square" {
  root = each(3_037_000_500, 999_999_999_999_999_999, 2_828_427_124_746_190_097)
  expect wide_isqrt(i128(root) * root) == root
  expect wide_isqrt(i128(root) * root - 1) == root - 1
}
