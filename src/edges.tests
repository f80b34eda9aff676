import random
import ./grid { Axis, Grid }
import ./model
import ./samples { below_all, far_number, far_spot, random_grid, random_spot, spot }

// The edge rises from 0 to 1000, and the cell reaches from 0,0 to 10,10.
fn height_of(from: (Int, Int), to: (Int, Int), margin: Margin) -> Int {
  edge = Edge(spot(from.0, from.1, 0), spot(to.0, to.1, 1000), margin)
  edge.height(Square { west: 0, east: 10, south: 0, north: 10 }, -1)
}

test height_of {
  (0, 5), (100, 5), 0   => 100
  (0, 5), (100, 5), 5   => 150
  (0, 5), (30, 5), 0    => 334
  (100, 5), (0, 5), 0   => 1000
  (0, 13), (100, 13), 5 => 140
  (0, 14), (100, 14), 6 => 145
  (0, 15), (100, 15), 5 => 100
  (0, 16), (100, 16), 5 => -1
  (0, 20), (20, 0), 0   => 500
  (15, 5), (100, 5), 5  => 0
  (100, 5), (16, 5), 5  => -1
  (13, 14), (13, 14), 5 => 1000
}

fn expect_as_modeled(ends: [Spot; 2], margin: Margin, grid: Grid, least: Int) {
  edge = Edge(ends[0], ends[1], margin)
  for row in 0..grid.rows.count {
    for column in 0..grid.columns.count {
      highest = model.edge_heights(ends, margin, grid, column, row).max() else below_all
      expect edge.height(grid.square(column, row), below_all) == highest
      expect edge.height(grid.square(column, row), least) == max(highest, least)
    }
  }
}

test "a small edge matches the model" (seed: u64) {
  var rng = random.new(seed)
  grid = random_grid(edit rng, 8, 8)
  ends = [random_spot(edit rng, grid), random_spot(edit rng, grid)]
  expect_as_modeled(ends, rng.below(7), grid, rng.between(-10, 20))
}

test "an edge as large as a scene allows matches the model" (seed: u64) {
  var rng = random.new(seed)
  axis = Axis { start: -1_000_000_000, count: 5, cell_size: 400_000_000 }
  expect_as_modeled(
    [far_spot(edit rng), far_spot(edit rng)],
    max(far_number(edit rng), 0),
    Grid { columns: axis, rows: axis },
    far_number(edit rng),
  )
}
