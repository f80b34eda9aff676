// What tests build their scenes from. The random ones are small and crowded, so that grazes and
// ties are common.
import random
import ./grid { Axis, Grid }
import ./obstacles { Obstacle, Shape, Top }
import ./space { Point, Spot }

pub const ground_clearance = 2

// Lower than any height in a scene.
pub const below_all = -2_000_000_000

pub fn spot(x: Int, y: Int, height: Int) -> Spot { Spot { point: Point { x, y }, height } }

pub fn random_grid(edit rng: random.Rng, max_columns: Int, max_rows: Int) -> Grid {
  cell_size = rng.between(1, 5)
  Grid {
    columns: Axis { start: rng.between(-20, 20), count: rng.between(1, max_columns), cell_size },
    rows: Axis { start: rng.between(-20, 20), count: rng.between(1, max_rows), cell_size },
  }
}

// A spot on the grid or a little way off it.
pub fn random_spot(edit rng: random.Rng, grid: Grid) -> Spot {
  x = rng.between(grid.columns.start - 6, grid.columns.end() + 6)
  y = rng.between(grid.rows.start - 6, grid.rows.end() + 6)
  Spot { point: Point { x, y }, height: rng.between(-10, 20) }
}

// Often the very end of the range.
pub fn far_number(edit rng: random.Rng) -> Int {
  rng.between(-1_300_000_000, 1_300_000_000).clamp(-1_000_000_000, 1_000_000_000)
}

pub fn far_spot(edit rng: random.Rng) -> Spot {
  Spot {
    point: Point { x: far_number(edit rng), y: far_number(edit rng) },
    height: far_number(edit rng),
  }
}

fn random_shape(edit rng: random.Rng, grid: Grid) -> Shape {
  match rng.below(3) {
    0 => :terrain([
      random_spot(edit rng, grid),
      random_spot(edit rng, grid),
      random_spot(edit rng, grid),
    ])
    1 => {
      outline = List.filled_by(rng.between(3, 8), _ => random_spot(edit rng, grid).point)
      :zone(outline, rng.between(-10, 20))
    }
    else => :mast(random_spot(edit rng, grid))
  }
}

pub fn random_obstacles(edit rng: random.Rng, grid: Grid) -> List<Obstacle> {
  var obstacles: List<Obstacle> = [
    Obstacle {
      name: "ground",
      shape: :ground(rng.between(-10, 0)),
      margin: 0,
      clearance: ground_clearance,
    },
  ]

  for index in 0..rng.below(8) {
    shape = random_shape(edit rng, grid)
    obstacles.push(Obstacle {
      name: "o{index}",
      shape,
      margin: rng.below(7),
      clearance: rng.below(4),
    })
  }

  rng.shuffle(edit obstacles)
  obstacles
}

// These have no ground, but a mesh of low triangles over the grid, often with some missing.
pub fn random_groundless_obstacles(edit rng: random.Rng, grid: Grid) -> List<Obstacle> {
  var obstacles = random_obstacles(edit rng, grid).filter(each => each.shape is not :ground(_))
  (across, up) = (grid.columns, grid.rows)
  xs = [across.start, rng.between(across.start, across.end()), across.end()]
  ys = [up.start, rng.between(up.start, up.end()), up.end()]
  missing_in_eight = rng.below(5)
  for index in 0..8 {
    if rng.below(8) < missing_in_eight { continue }
    (i, j, half) = (index % 2, index / 2 % 2, index / 4)
    corners = [(i + half, j + half), (i + 1, j), (i, j + 1)].map(((x, y)) => Spot {
      point: Point { x: xs[x], y: ys[y] },
      height: rng.between(-20, 0),
    })

    obstacles.push(Obstacle {
      name: "t{index}",
      shape: :terrain([corners[0], corners[1], corners[2]]),
      margin: rng.below(2),
      clearance: rng.below(4),
    })
  }

  rng.shuffle(edit obstacles)
  obstacles
}

// Makes most of the triangles sloped.
pub fn with_slopes(edit rng: random.Rng, take obstacles: List<Obstacle>) -> List<Obstacle> {
  for edit obstacle in obstacles {
    if obstacle.shape is :terrain(_) and rng.below(4) > 0 { obstacle.top = :sloped }
  }

  obstacles
}

// Slopes that cross each other, among the usual obstacles.
pub fn random_sloped_obstacles(edit rng: random.Rng, grid: Grid) -> List<Obstacle> {
  var obstacles = random_obstacles(edit rng, grid)
  for index in 0..rng.between(1, 5) {
    obstacles.push(Obstacle {
      name: "{["a", "s"][rng.below(2)]}{index}",
      shape: :terrain([
        random_spot(edit rng, grid),
        random_spot(edit rng, grid),
        random_spot(edit rng, grid),
      ]),
      margin: rng.below(7),
      clearance: rng.below(4),
    })
  }

  rng.shuffle(edit obstacles)
  with_slopes(edit rng, obstacles)
}

pub fn random_land(edit rng: random.Rng, grid: Grid, has_slopes: Bool) -> List<Obstacle> {
  if has_slopes {
    random_sloped_obstacles(edit rng, grid)
  } else {
    random_obstacles(edit rng, grid)
  }
}

fn written(spot: Spot) -> Text { "{spot.point.x},{spot.point.y},{spot.height}" }

pub fn route_line(name: Str, waypoints: [Spot]) -> Text {
  "route {name} {waypoints.map(waypoint => written(waypoint)).join(" ")}"
}

// Writes the obstacles as the lines of a scene. Each kind gets random settings, and a shape only
// gives its own where that differs.
pub fn obstacle_lines(edit rng: random.Rng, obstacles: [Obstacle]) -> List<Text> {
  var lines = List<Text>(), defaults = Map<Text, (Int, Int)>()
  for kind in ["terrain", "mast", "zone"] {
    margin = rng.below(7)
    clearance = if kind == "terrain" { ground_clearance } else { rng.below(4) }
    defaults[kind] = (margin, clearance)
    lines += ["margin {kind} {margin}", "clearance {kind} {clearance}"]
  }

  usual_top = Top.all[rng.below(2)]
  if usual_top is :sloped or rng.below(2) == 0 { lines.push("top terrain {usual_top.name}") }

  for obstacle in obstacles {
    (kind, numbers) = match obstacle.shape {
      :ground(height) => {
        lines.push("ground {height}")
        continue
      }
      :terrain(corners) => ("terrain", corners.map(corner => written(corner)).join(" "))
      :mast(tip) => ("mast", written(tip))
      :zone(outline, top) => ("zone", "{top} {outline.map(at => "{at.x},{at.y}").join(" ")}")
    }

    (margin, clearance) = defaults.get(kind) else panic("every kind has defaults")
    var line = "{kind} {obstacle.name} {numbers}"
    if obstacle.margin != margin { line.add(" margin={obstacle.margin}") }
    if obstacle.clearance != clearance { line.add(" clearance={obstacle.clearance}") }
    if kind == "terrain" and obstacle.top != usual_top { line.add(" top={obstacle.top.name}") }
    lines.push(line)
  }

  lines
}
