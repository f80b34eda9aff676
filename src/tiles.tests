import random
import ./samples { random_grid, random_land }

test "a tile shows the highest floor of its cells" (seed: u64) {
  var rng = random.new(seed)
  grid = random_grid(edit rng, 30, 30)
  floors = Floors(grid, 1, random_land(edit rng, grid, each(false, true)))
  limit = rng.between(1, 12)
  tiles = Tiles(floors, limit)
  expect tiles.rows.size <= limit and tiles.rows[0].size <= limit

  var highest = tiles.rows.map(row => List.filled(row.size, Int.min_value()))
  for row in 0..grid.rows.count {
    for column in 0..grid.columns.count {
      edit tile = highest[row / tiles.cells_per_side][column / tiles.cells_per_side]
      tile = max(tile, floors.floor_of(floors.peak(column, row)))
    }
  }

  expect tiles.rows.map(row => row.map(peak => floors.floor_of(peak))) == highest
}

test "every floor is in exactly one band" (floors: List<Int>) {
  made = bands(floors, 4)
  expect made.size == min(Set.of(floors).size, 4)
  for floor in floors {
    expect made.count(band => band.low <= floor <= band.high) == 1
  }
}

expect bands([300, 100, 60_000, 200, 100], 2)
  == [Band { low: 100, high: 200 }, Band { low: 300, high: 60_000 }]
