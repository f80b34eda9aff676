import random
import ./model
import ./samples { random_grid, random_obstacles }

fn Floors.cell(self, column: Int, row: Int) -> (Int, Text) {
  source = @row(row)[column]
  (@floor_of(source), @obstacles[source].name)
}

fn expect_as_modeled(seed: u64, max_columns: Int, max_rows: Int) {
  var rng = random.new(seed)
  grid = random_grid(edit rng, max_columns, max_rows)
  obstacles = random_obstacles(edit rng, grid)
  step = rng.between(1, 7)
  floors = Floors(grid, step, obstacles)
  for row in 0..grid.rows.count {
    for column in 0..grid.columns.count {
      expect floors.cell(column, row) == model.cell(obstacles, step, grid, column, row)
    }
  }
}

test "a small grid matches the model" (seed: u64) { expect_as_modeled(seed, 12, 12) }

test "rows that take several words match the model" (seed: u64) { expect_as_modeled(seed, 200, 3) }

test "strips of several rows match the model" (seed: u64) { expect_as_modeled(seed, 4, 300) }

// This asks nothing about distances to cells. It stands at places, and looks at what's nearby.
test "nowhere within a mast's margin is the floor too low" (seed: u64) {
  var rng = random.new(seed)
  grid = random_grid(edit rng, 12, 12)
  obstacles = random_obstacles(edit rng, grid)
  floors = Floors(grid, 5, obstacles)
  size = grid.columns.cell_size
  for obstacle in obstacles {
    :mast(tip) = obstacle.shape else continue
    for row in 0..grid.rows.count {
      for column in 0..grid.columns.count {
        for place in 0..(size + 1) * (size + 1) {
          dx = grid.columns.start + column * size + place % (size + 1) - tip.point.x
          dy = grid.rows.start + row * size + place / (size + 1) - tip.point.y
          if dx * dx + dy * dy <= obstacle.margin * obstacle.margin {
            expect floors.cell(column, row).0 >= tip.height + obstacle.clearance
          }
        }
      }
    }
  }
}
