// Random scenes for tests. They're small and crowded, so that grazes and ties are common.
import random
import ./grid { Axis, Grid }
import ./obstacles { Obstacle, Shape }
import ./space { Point, Spot }

pub fn random_grid(edit rng: random.Rng, max_columns: Int, max_rows: Int) -> Grid {
  cell_size = rng.between(1, 5)
  Grid {
    columns: Axis { start: rng.between(-20, 20), count: rng.between(1, max_columns), cell_size },
    rows: Axis { start: rng.between(-20, 20), count: rng.between(1, max_rows), cell_size },
  }
}

// A spot on the grid or a little way off it.
pub fn random_spot(edit rng: random.Rng, grid: Grid) -> Spot {
  x = rng.between(grid.columns.start - 6, grid.columns.end() + 6)
  y = rng.between(grid.rows.start - 6, grid.rows.end() + 6)
  Spot { point: Point { x, y }, height: rng.between(-10, 20) }
}

fn random_shape(edit rng: random.Rng, grid: Grid) -> Shape {
  match rng.below(3) {
    0 => :terrain([
      random_spot(edit rng, grid),
      random_spot(edit rng, grid),
      random_spot(edit rng, grid),
    ])
    1 => {
      outline = List.filled_by(rng.between(3, 8), _ => random_spot(edit rng, grid).point)
      :zone(outline, rng.between(-10, 20))
    }
    else => :mast(random_spot(edit rng, grid))
  }
}

pub fn random_obstacles(edit rng: random.Rng, grid: Grid) -> List<Obstacle> {
  var obstacles: List<Obstacle> = [
    Obstacle { name: "ground", shape: :ground(rng.between(-10, 0)), margin: 0, clearance: 2 },
  ]

  for index in 0..rng.below(8) {
    shape = random_shape(edit rng, grid)
    obstacles.push(Obstacle {
      name: "o{index}",
      shape,
      margin: rng.below(7),
      clearance: rng.below(4),
    })
  }

  rng.shuffle(edit obstacles)
  obstacles
}
