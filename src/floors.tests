import random
import tasks
import ./grid { Axis }
import ./model
import ./obstacles { Shape, Top }
import ./routes { Route }
import ./samples {
  far_number, far_spot, random_grid, random_groundless_obstacles, random_obstacles,
  random_sloped_obstacles, random_spot, with_slopes,
}

fn Floors.cell(self, column: Int, row: Int) -> (Int, Text) {
  peak = @peak(column, row)
  (@floor_of(peak), @obstacles[peak.source].name)
}

fn expect_as_modeled(seed: u64, max_columns: Int, max_rows: Int) {
  var rng = random.new(seed)
  grid = random_grid(edit rng, max_columns, max_rows)
  obstacles = random_obstacles(edit rng, grid)
  step = rng.between(1, 7)
  floors = Floors(grid, step, obstacles)
  for row in 0..grid.rows.count {
    for column in 0..grid.columns.count {
      expect floors.cell(column, row) == model.cell(obstacles, step, grid, column, row)
    }
  }
}

test "a small grid matches the model" (seed: u64) { expect_as_modeled(seed, 12, 12) }

test "rows that take several words match the model" (seed: u64) { expect_as_modeled(seed, 200, 3) }

test "strips of several rows match the model" (seed: u64) { expect_as_modeled(seed, 4, 300) }

test "slopes that cross match the model" (seed: u64) {
  set_time_limit(120s)
  (max_columns, max_rows) = each((12, 12), (200, 2), (2, 200))
  var rng = random.new(seed)
  grid = random_grid(edit rng, max_columns, max_rows)
  obstacles = random_sloped_obstacles(edit rng, grid)
  step = rng.between(1, 7)
  floors = Floors(grid, step, obstacles)
  level = Floors(grid, step, obstacles.map(obstacle => Obstacle { ..obstacle, top: :level }))
  for row in 0..grid.rows.count {
    for column in 0..grid.columns.count {
      expect floors.cell(column, row) == model.cell(obstacles, step, grid, column, row)
      expect floors.cell(column, row).0 <= level.cell(column, row).0
    }
  }
}

test "with no ground, the floors or the bare cells match the model" (seed: u64) {
  set_time_limit(120s)
  (max_columns, max_rows) = each((12, 12), (200, 3), (4, 300))
  var rng = random.new(seed)
  grid = random_grid(edit rng, max_columns, max_rows)
  level = random_groundless_obstacles(edit rng, grid)
  obstacles = if each(false, true) { with_slopes(edit rng, level) } else { level }
  bare = model.bare_cells(obstacles, grid)
  if bare.first() is some((column, row)) {
    expect Floors(grid, 3, obstacles) fails BareCells { count: bare.size, column, row }
    return
  }

  floors = Floors(grid, 3, obstacles)
  for row in 0..grid.rows.count {
    for column in 0..grid.columns.count {
      expect floors.cell(column, row) == model.cell(obstacles, 3, grid, column, row)
    }
  }
}

test "with no obstacles, every cell is bare" {
  expect Floors(grid_of_tens(70, 131), 1, []) fails BareCells { count: 9170, column: 0, row: 130 }
}

test "a single point of a triangle's margin is enough land for a cell" {
  // This is exactly 5 from the corner that the four cells share.
  spot = Spot { point: Point { x: 7, y: 14 }, height: 0 }
  land = Obstacle { name: "t", shape: :terrain([spot; 3]), margin: 5, clearance: 0 }
  expect Floors(grid_of_tens(2, 2), 1, [land]) succeeds
  expect Floors(grid_of_tens(2, 2), 1, [Obstacle { ..land, margin: 4 }]) fails BareCells {
    count: 1,
    column: 1,
    row: 0,
  }
}

// The proofs are about calls that return, so this looks for an overflow.
test "shapes and routes as large as a scene allows match the model, without a panic" (seed: u64) {
  var rng = random.new(seed)
  axis = Axis { start: -1_000_000_000, count: 8, cell_size: 250_000_000 }
  grid = Grid { columns: axis, rows: axis }
  spots = List.filled_by(9, _ => far_spot(edit rng))
  ground = Obstacle { name: "ground", shape: :ground(-1_000_000_000), margin: 0, clearance: 0 }
  shapes: List<Shape> = [
    :mast(spots[0]),
    :terrain([spots[1], spots[2], spots[3]]),
    :zone(spots[4..].map(spot => spot.point), spots[4].height),
  ]

  for (shape, top) in shapes.map(shape => (shape, Top.level)) + [(shapes[1], Top.sloped)] {
    margin = max(far_number(edit rng), 0)
    obstacles: List<Obstacle> = [
      ground,
      Obstacle { name: "o", shape, margin, clearance: 1_000_000_000, top },
    ]
    floors = Floors(grid, 7, obstacles)
    for at in 0..64 {
      expect floors.cell(at % 8, at / 8) == model.cell(obstacles, 7, grid, at % 8, at / 8)
    }

    expect routes.check(floors, Route { name: "r", waypoints: spots }).off_grid.is_empty()
  }
}

// This asks nothing about distances to cells. It stands at places, and looks at what's nearby.
test "nowhere within a mast's margin is the floor too low" (seed: u64) {
  var rng = random.new(seed)
  grid = random_grid(edit rng, 12, 12)
  obstacles = random_obstacles(edit rng, grid)
  floors = Floors(grid, 5, obstacles)
  size = grid.columns.cell_size
  for obstacle in obstacles {
    :mast(tip) = obstacle.shape else continue
    for row in 0..grid.rows.count {
      for column in 0..grid.columns.count {
        for place in 0..(size + 1) * (size + 1) {
          dx = grid.columns.start + column * size + place % (size + 1) - tip.point.x
          dy = grid.rows.start + row * size + place / (size + 1) - tip.point.y
          if dx * dx + dy * dy <= obstacle.margin * obstacle.margin {
            expect floors.cell(column, row).0 >= tip.height + obstacle.clearance
          }
        }
      }
    }
  }
}

// The point that's this many twelfths of the way to the second corner and to the third. The
// triangle's sides have to be multiples of 12.
fn on_face(corners: [Spot; 3], to_b: Int, to_c: Int) -> Spot {
  (a, b, c, to_a) = (corners[0], corners[1], corners[2], 12 - to_b - to_c)
  Spot {
    point: Point {
      x: (to_a * a.point.x + to_b * b.point.x + to_c * c.point.x) / 12,
      y: (to_a * a.point.y + to_b * b.point.y + to_c * c.point.y) / 12,
    },
    height: (to_a * a.height + to_b * b.height + to_c * c.height) / 12,
  }
}

fn random_face(edit rng: random.Rng) -> [Spot; 3] {
  var corners = [Spot { point: Point { x: 0, y: 0 }, height: 0 }; 3]
  for edit corner in corners {
    corner.point = Point { x: 12 * rng.between(-2, 8), y: 12 * rng.between(-2, 8) }
    corner.height = 12 * rng.between(-50, 50)
  }

  corners
}

fn floors_of_slopes(slopes: [[Spot; 3]], margin: Margin) -> Floors {
  var obstacles: List<Obstacle> = [
    Obstacle { name: "ground", shape: :ground(-1000), margin: 0, clearance: 0 },
  ]

  for index, corners in slopes {
    obstacles.push(Obstacle {
      name: "{index}",
      shape: :terrain(corners),
      margin,
      clearance: 7,
      top: :sloped,
    })
  }

  Floors(grid_of_tens(7, 7), 1, obstacles)
}

// This asks nothing about highest points. It stands on the slope, and looks at the cells nearby.
test "nowhere within a slope's margin is the floor too low" (seed: u64) {
  var rng = random.new(seed)
  (face, margin) = (random_face(edit rng), rng.below(30))
  floors = floors_of_slopes([face], margin)
  for to_b in 0..=12 {
    for to_c in 0..=12 - to_b {
      here = on_face(face, to_b, to_c)
      for at in 0..49 {
        dx = here.point.x - here.point.x.clamp(at % 7 * 10, at % 7 * 10 + 10)
        dy = here.point.y - here.point.y.clamp(at / 7 * 10, at / 7 * 10 + 10)
        if dx * dx + dy * dy <= margin * margin {
          expect floors.cell(at % 7, at / 7).0 >= here.height + 7
        }
      }
    }
  }
}

test "cutting a slope into smaller ones on the same face changes no floor" (seed: u64) {
  var rng = random.new(seed)
  (face, margin) = (random_face(edit rng), rng.below(30))
  to_b = rng.between(0, 12)
  cut = on_face(face, to_b, rng.between(0, 12 - to_b))
  var mesh = List<[Spot; 3]>()
  for i in 0..12 by 3 {
    for j in 0..12 - i by 3 {
      mesh.push([on_face(face, i, j), on_face(face, i + 3, j), on_face(face, i, j + 3)])
      if i + j < 9 {
        mesh.push([on_face(face, i + 3, j + 3), on_face(face, i + 3, j), on_face(face, i, j + 3)])
      }
    }
  }

  whole = floors_of_slopes([face], margin)
  in_three = floors_of_slopes([0, 1, 2].map(i => [face[i], face[(i + 1) % 3], cut]), margin)
  in_sixteen = floors_of_slopes(mesh, margin)
  for at in 0..49 {
    expect in_three.cell(at % 7, at / 7).0 == whole.cell(at % 7, at / 7).0
    expect in_sixteen.cell(at % 7, at / 7).0 == whole.cell(at % 7, at / 7).0
  }
}

// Draws a zone on 6 by 6 cells of size 10, with north at the top.
fn zone_picture(corners: [(Int, Int)], margin: Margin) -> Text {
  axis = Axis { start: 0, count: 6, cell_size: 10 }
  outline = corners.map(((x, y)) => Point { x, y })
  floors = Floors(Grid { columns: axis, rows: axis }, 1, [
    Obstacle { name: ".", shape: :ground(0), margin: 0, clearance: 0 },
    Obstacle { name: "#", shape: :zone(outline, 1), margin, clearance: 0 },
  ])

  List
    .filled_by(6, row => List.filled_by(6, column => floors.cell(column, 5 - row).1).join(""))
    .join("/")
}

test "a concave zone leaves its bay free until the margin reaches in" {
  horseshoe = [(5, 5), (55, 5), (55, 55), (45, 55), (45, 15), (15, 15), (15, 55), (5, 55)]
  expect zone_picture(horseshoe, 4) == "##..##/##..##/##..##/##..##/######/######"
  expect not zone_picture(horseshoe, 5).contains(".")
}

test "a zone that goes around twice is still filled" {
  square = [(1, 1), (49, 1), (49, 49), (1, 49)]
  expect zone_picture(square[..] + square, 0) == "....../#####./#####./#####./#####./#####."
}

test "a zone can hold the whole grid, or have no area" {
  far = 1_000_000_000
  expect not zone_picture([(-far, -far), (far, -far), (0, far)], 0).contains(".")
  expect zone_picture([(5, 5), (25, 5), (15, 5)], 0) == "....../....../....../....../....../###..."
}

fn grid_of_tens(columns: Int, rows: Int) -> Grid {
  Grid {
    columns: Axis { start: 0, count: columns, cell_size: 10 },
    rows: Axis { start: 0, count: rows, cell_size: 10 },
  }
}

// Draws a zone on the grid as one strip, and fails if that takes over 16 MB.
fn cells_drawn_in_little_memory(outline: Outline, grid: Grid) -> List<u32> {
  obstacles = [
    Obstacle { name: "zone", shape: :zone(outline, 1), margin: 0, clearance: 0 },
    Obstacle { name: "ground", shape: :ground(0), margin: 0, clearance: 0 },
  ]

  tasks.isolated(limits: tasks.Limits { memory: 16 << 20 }, () => {
    var cells = List.filled(grid.cell_count(), u32(0))
    bounds = obstacles.map(obstacle => bounds_of(grid, obstacle))
    draw_level_strip(grid, grid.rows.all(), obstacles, bounds, edit cells)
    cells
  })
}

test "a zone with many long edges doesn't use up the memory" {
  zigzag = List.filled_by(1000, i => Point { x: i / 100, y: i % 2 * 30_000 })
  expect cells_drawn_in_little_memory(zigzag, grid_of_tens(1, 3000)).all(source => source == 0)
}

// Going around a zone many times gives it many edges, and leaves its shape as it was.
test "any zone matches the model in little memory, however many edges cross its rows" (seed: u64) {
  var rng = random.new(seed)
  grid = grid_of_tens(5, rng.between(1, 1500))
  corners = List.filled_by(rng.between(3, 6), _ => random_spot(edit rng, grid).point)
  outline = List.filled_by(corners.size * rng.between(1, 300), i => corners[i % corners.size])
  for index, source in cells_drawn_in_little_memory(outline, grid) {
    expect (source == 0) == model.touches(corners, 0, grid, index % 5, index / 5)
  }
}
