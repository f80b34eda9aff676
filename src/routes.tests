import random
import ./grid { Axis, Grid }
import ./model
import ./obstacles { Obstacle }
import ./samples { random_grid, random_land, random_spot, spot }

// The middle one of 3 by 3 cells has a floor of 1000, and the others have 0.
fn one_high_cell(cell_size: Int) -> Floors {
  axis = Axis { start: -cell_size * 3 / 2, count: 3, cell_size }
  Floors(Grid { columns: axis, rows: axis }, 100, [
    Obstacle { name: "ground", shape: :ground(0), margin: 0, clearance: 0 },
    Obstacle { name: "mast", shape: :mast(spot(0, 0, 1000)), margin: 0, clearance: 0 },
  ])
}

fn written(end: ExactPoint) -> Text { "{end.rounded_down().x},{end.rounded_down().y}" }

fn fly(from: Spot, to: Spot, cell_size: Int = 20) -> Text {
  verdict = check(one_high_cell(cell_size), Route { name: "r", waypoints: [from, to] })
  verdict.dips
    .map(dip => "{written(dip.from)} to {written(dip.to)} by {dip.worst.depth}")
    .join("; ")
}

test "flying exactly at the floor is allowed" {
  expect fly(spot(-30, 0, 1000), spot(30, 0, 1000)) == ""
  expect fly(spot(-30, 0, 999), spot(30, 0, 999)) == "-10,0 to 10,0 by 1"
}

test "a climb dips only until it reaches the floor" {
  expect fly(spot(-30, 0, 700), spot(30, 0, 1300)) == "-10,0 to 0,0 by 100"
  expect fly(spot(30, 0, 1300), spot(-30, 0, 700)) == "0,0 to -10,0 by 100"
  expect fly(spot(-30, 0, 800), spot(30, 0, 1400)) == ""
}

test "a fraction of a unit below the floor is a dip" {
  expect fly(spot(-11, 0, 999), spot(30, 0, 1039)) == "-10,0 to -10,0 by 1"
}

test "grazing a cell's corner or edge counts" {
  expect fly(spot(0, 20, 500), spot(20, 0, 500)) == "10,10 to 10,10 by 500"
  expect fly(spot(0, 21, 500), spot(20, 0, 500)) == ""
  expect fly(spot(10, 30, 500), spot(10, -30, 500)) == "10,10 to 10,-10 by 500"
}

test "a leg may go straight up, or nowhere" {
  expect fly(spot(1, 2, 400), spot(1, 2, 2000)) == "1,2 to 1,2 by 600"
  expect fly(spot(1, 2, 400), spot(1, 2, 400)) == "1,2 to 1,2 by 600"
}

test "the longest leg doesn't overflow" {
  far = 1_000_000_000
  expect fly(spot(-far, -far, far), spot(far, far, -far), 600_000_000)
    == "-1000,-1000 to 900000000,900000000 by 900000000"
}

test "of two cells that a dip is equally far below, it names the higher-ranking source" {
  axis = Axis { start: 0, count: 2, cell_size: 10 }
  (west, east) = each((1000, 950), (950, 1000))
  floors = Floors(Grid { columns: axis, rows: axis }, 100, [
    Obstacle { name: "ground", shape: :ground(0), margin: 0, clearance: 0 },
    Obstacle { name: "{west}", shape: :mast(spot(5, 5, west)), margin: 0, clearance: 0 },
    Obstacle { name: "{east}", shape: :mast(spot(15, 5, east)), margin: 0, clearance: 0 },
  ])

  dips = check(floors, Route { name: "r", waypoints: [spot(1, 5, 500), spot(19, 5, 500)] }).dips
  expect dips.map(dip => floors.obstacles[dip.worst.peak.source].name).join(" ") == "1000"
}

test "a dip goes by each cell's own floor on a slope, and breaks a tie by height and then name" {
  // The ramp's heights are 100, 200 and 300, so its first two cells round up to the same floor.
  (mast_name, mast_height, leg_end, quoted) = each(
    ("Z", 0, spot(29, 5, 0), "400 by Ramp"),
    ("Z", 0, spot(19, 5, 0), "200 by Ramp"),
    ("A", 199, spot(19, 5, 0), "200 by Ramp"),
    ("A", 200, spot(19, 5, 0), "200 by A"),
    ("Z", 200, spot(19, 5, 0), "200 by Ramp"),
  )

  grid = Grid {
    columns: Axis { start: 0, count: 3, cell_size: 10 },
    rows: Axis { start: 0, count: 1, cell_size: 10 },
  }

  ramp = [spot(0, 0, 0), spot(0, 10, 0), spot(30, 5, 300)]
  floors = Floors(grid, 200, [
    Obstacle { name: "Ramp", shape: :terrain(ramp), margin: 0, clearance: 0, top: :sloped },
    Obstacle { name: mast_name, shape: :mast(spot(5, 5, mast_height)), margin: 0, clearance: 0 },
  ])

  peaks = check(floors, Route { name: "r", waypoints: [spot(1, 5, 0), leg_end] }).dips
    .map(dip => dip.worst.peak)
  expect peaks.map(peak => "{floors.floor_of(peak)} by {floors.obstacles[peak.source].name}")
    == [quoted]
}

test "a route that leaves the grid isn't clear" {
  waypoints: List<Spot> = [spot(30, 30, 5000), spot(31, 0, 5000), spot(-30, -30, 5000)]
  verdict = check(one_high_cell(20), Route { name: "r", waypoints })
  expect verdict.off_grid == [2]
  expect not verdict.is_clear()
}

// A plain version, which flies the leg in small hops and looks at every cell after each. Whatever
// changes does so after an even number of hops, and the odd ones show what's between.
fn dips_by_hopping(floors: Floors, from: Spot, to: Spot) -> List<Dip> {
  dx = to.point.x - from.point.x
  dy = to.point.y - from.point.y
  dz = to.height - from.height
  hops = 2 * max(dx.abs(), 1) * max(dy.abs(), 1) * max(dz.abs(), 1)
  size = floors.grid.columns.cell_size * hops

  // Of two cells that are equally far above the leg, the one that comes first by this is quoted.
  var ranks = Map<Peak, (Int, Text)>()
  for row in 0..floors.grid.rows.count {
    for column in 0..floors.grid.columns.count {
      peak = floors.peak(column, row)
      source = floors.obstacles[peak.source]
      ranks[peak] = (-model.needed(source, floors.grid, column, row), source.name)
    }
  }

  var dips = List<Dip>(), was_below = false
  for hop in 0..=hops {
    // These are all multiplied by `hops`.
    x = (from.point.x - floors.grid.columns.start) * hops + dx * hop
    y = (from.point.y - floors.grid.rows.start) * hops + dy * hop
    z = from.height * hops + dz * hop
    var found = List<Shortfall>()
    for row in 0..floors.grid.rows.count {
      for column in 0..floors.grid.columns.count {
        if column * size <= x <= (column + 1) * size and row * size <= y <= (row + 1) * size {
          peak = floors.peak(column, row)
          below = floors.floor_of(peak) * hops - z
          if below > 0 { found.push(Shortfall { depth: below.ceil_div(hops), peak }) }
        }
      }
    }

    is_below = not found.is_empty()
    if is_below {
      [before, after] = [hop - hop % 2, hop + hop % 2].map(even => ExactPoint {
        x: (from.point.x * hops + dx * even) / 2,
        y: (from.point.y * hops + dy * even) / 2,
        scale: hops / 2,
      }) else panic("there are two")

      if not was_below {
        dips.push(Dip { leg: 1, from: before, to: after, worst: found[0] })
      }

      edit dip = dips[dips.size - 1]
      dip.to = after
      found.push(dip.worst)
      dip.worst = found.sorted_by(each => (-each.depth, ranks[each.peak]))[0]
    }

    was_below = is_below
  }

  dips
}

test "a leg's dips are those found by flying it in small hops" (seed: u64) {
  var rng = random.new(seed)
  grid = random_grid(edit rng, 5, 5)
  obstacles = random_land(edit rng, grid, each(false, true))
  floors = Floors(grid, rng.between(1, 3), obstacles)
  for _ in 0..5 {
    from = random_spot(edit rng, grid)
    to = random_spot(edit rng, grid)
    expect check(floors, Route { name: "r", waypoints: [from, to] }).dips
      == dips_by_hopping(floors, from, to)
  }
}

fn quoted(floors: Floors, figure: Figure) -> (Int, Text)? {
  peak = try figure.peak
  (floors.floor_of(peak), floors.obstacles[peak.source].name)
}

fn leg_floor(from: Spot, to: Spot, cell_size: Int = 20) -> Int? {
  floors = one_high_cell(cell_size)
  figures(floors, [from, to]).legs[0].peak.map(peak => floors.floor_of(peak))
}

test "a leg's figure counts a cell that it only grazes" {
  expect leg_floor(spot(0, 20, 0), spot(20, 0, 0)) == 1000
  expect leg_floor(spot(0, 21, 0), spot(20, 0, 0)) == 0
  expect leg_floor(spot(10, 30, 0), spot(10, -30, 0)) == 1000
}

test "a leg that goes straight up has the figure of the cells at that place" {
  expect leg_floor(spot(10, 10, 0), spot(10, 10, 5000)) == 1000
  expect leg_floor(spot(11, 10, 0), spot(11, 10, 5000)) == 0
}

test "a leg has a figure only if it touches the grid" {
  far = 1_000_000_000
  expect leg_floor(spot(-far, -far, far), spot(far, far, -far), 600_000_000) == 1000
  expect leg_floor(spot(20, 40, 0), spot(40, 20, 0)) == 0
  expect leg_floor(spot(20, 41, 0), spot(40, 20, 0)) == none
  expect leg_floor(spot(-far, -far, 0), spot(-far, far, 0)) == none
}

test "the figures are those found by measuring from each leg to every cell" (seed: u64) {
  var rng = random.new(seed)
  grid = random_grid(edit rng, 8, 8)
  obstacles = random_land(edit rng, grid, each(false, true))
  step = rng.between(1, 9)
  floors = Floors(grid, step, obstacles)
  waypoints = List.filled_by(rng.between(2, 6), _ => random_spot(edit rng, grid))
  Figures { legs, whole } = figures(floors, waypoints)
  expect legs.size == waypoints.size - 1
  for index, leg in legs {
    ends = waypoints[index..index + 2]
    expect quoted(floors, leg) == model.figure(obstacles, step, grid, ends)
    expect leg.leaves_grid == model.leaves_grid(grid, ends)
  }

  expect quoted(floors, whole) == model.figure(obstacles, step, grid, waypoints)
  expect whole.leaves_grid == model.leaves_grid(grid, waypoints)
}

fn fly_level(floors: Floors, path: [Spot], height: Int) -> Verdict {
  check(floors, Route { name: "r", waypoints: path.map(each => Spot { ..each, height }) })
}

test "a leg or a route has no dip at its figure, and has one when it's 1 lower" (seed: u64) {
  var rng = random.new(seed)
  grid = random_grid(edit rng, 12, 12)
  floors = Floors(grid, rng.between(1, 9), random_land(edit rng, grid, each(false, true)))
  waypoints = List.filled_by(rng.between(2, 6), _ => random_spot(edit rng, grid))
  Figures { legs, whole } = figures(floors, waypoints)
  flights = List.filled_by(legs.size, i => (copy waypoints[i..i + 2], legs[i]))
  for (path, figure) in flights + [(waypoints, whole)] {
    if quoted(floors, figure) is some((floor, _)) {
      expect fly_level(floors, path, floor).dips.is_empty()
      expect fly_level(floors, path, floor).is_clear() == not figure.leaves_grid
      expect not fly_level(floors, path, floor - 1).dips.is_empty()
    } else {
      expect figure.leaves_grid and fly_level(floors, path, -1000).dips.is_empty()
    }
  }
}
