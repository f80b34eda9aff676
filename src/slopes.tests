import random
import ./grid { Axis, Grid }
import ./model
import ./samples { below_all, far_number, far_spot, random_grid, random_spot, spot }

fn square(west: Int, south: Int, size: Int) -> Square {
  Square { west, east: west + size, south, north: south + size }
}

test "the margin is round, and the height is rounded up" {
  // The height is x + y, so it's 2000 at the cell's corner, and 1414.2 more a margin beyond.
  face = [spot(-5000, -5000, -10_000), spot(20_000, -5000, 15_000), spot(-5000, 20_000, 15_000)]
  expect Slope(face, 0).height(square(0, 0, 1000), below_all) == 2000
  expect Slope(face, 1000).height(square(0, 0, 1000), below_all) == 3415
}

test "a face isn't continued past its edges" {
  spur = [spot(1000, 1300, 0), spot(5000, 1300, 4000), spot(1000, 5000, -9000)]
  expect Slope(spur, 500).height(square(0, 0, 1000), below_all) == 400
}

test "a wall's upper edge counts, whichever corner comes first" {
  wall = [spot(0, 500, -1000), spot(3000, 500, 0), spot(0, 500, -2000)]
  (first, turn) = (each(0..3), each(1, 2))
  slope = Slope([wall[first], wall[(first + turn) % 3], wall[(first + 2 * turn) % 3]], 0)
  expect slope.height(square(0, 0, 1000), below_all) == -666
}

test "a height that's a billionth above a whole number is rounded up" {
  far = 1_000_000_000
  vast = [spot(-far, -far, -far), spot(far, -far, 0), spot(far, far, far)]
  expect Slope(vast, 768_398_401).height(square(-1, -1, 1), below_all) == 543_339_721
}

fn expect_as_modeled(corners: [Spot; 3], margin: Margin, grid: Grid, least: Int) {
  slope = Slope(corners, margin)
  for row in 0..grid.rows.count {
    for column in 0..grid.columns.count {
      highest = model.slope_height(corners, margin, grid, column, row) else below_all
      expect slope.height(grid.square(column, row), below_all) == highest
      expect slope.height(grid.square(column, row), least) == max(highest, least)
      expect (highest > below_all)
        == model.touches(corners.map(corner => corner.point), margin, grid, column, row)
    }
  }
}

test "a small triangle matches the model" (seed: u64) {
  var rng = random.new(seed)
  grid = random_grid(edit rng, 8, 8)
  corners = [random_spot(edit rng, grid), random_spot(edit rng, grid), random_spot(edit rng, grid)]
  expect_as_modeled(corners, rng.below(7), grid, rng.between(-10, 20))
}

// Many of these are walls, or are flat, or have a summit right on an edge.
test "a triangle on a tiny lattice matches the model" (seed: u64) {
  var rng = random.new(seed)
  var corners = [spot(0, 0, 0); 3]
  for edit corner in corners {
    corner = spot(rng.below(3) * 2, rng.below(3) * 2, rng.below(3) * 6)
  }

  axis = Axis { start: -2, count: 8, cell_size: 1 }
  expect_as_modeled(corners, rng.below(3), Grid { columns: axis, rows: axis }, rng.below(12))
}

test "a triangle as large as a scene allows matches the model" (seed: u64) {
  var rng = random.new(seed)
  axis = Axis { start: -1_000_000_000, count: 5, cell_size: 400_000_000 }
  expect_as_modeled(
    [far_spot(edit rng), far_spot(edit rng), far_spot(edit rng)],
    max(far_number(edit rng), 0) >> rng.below(4),
    Grid { columns: axis, rows: axis },
    far_number(edit rng),
  )
}

// The proofs are about calls that return, so this looks for an overflow.
test "the widest, steepest and thinnest triangles don't overflow" {
  far = 1_000_000_000
  (x, y) = each((far, -far), (far, far - 1), (far - 1, far - 1), (1, 0), (-far, -far))
  corners = [spot(-far, -far, each(-far, far)), spot(far, far, each(-far, far)), spot(x, y, far)]
  axis = Axis { start: -far, count: 4, cell_size: far / 2 }
  expect_as_modeled(corners, each(0, 1, far), Grid { columns: axis, rows: axis }, 0)
}
