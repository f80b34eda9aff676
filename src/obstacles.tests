import ./samples { spot }

fn mast(name: Str, height: Height, clearance: Clearance) -> Obstacle {
  Obstacle { name, shape: :mast(spot(0, 0, height)), margin: 0, clearance }
}

fn mast_floor(height: Height, clearance: Clearance, step: Step) -> Int {
  mast("m", height, clearance).floor(step)
}

test mast_floor {
  1200, 1000, 100                           => 2200
  1201, 1000, 100                           => 2300
  1299, 1000, 100                           => 2300
  -1250, 1000, 100                          => -200
  -1050, 1000, 100                          => 0
  1_000_000_000, 1_000_000_000, 999_999_999 => 2_999_999_997
}

test "a triangle is as high as its highest corner" {
  var corners = [spot(0, 0, 10), spot(0, 0, 10), spot(0, 0, 10)]
  corners[each(0..3)] = spot(0, 0, 901)
  hill = Obstacle { name: "hill", shape: :terrain(corners), margin: 0, clearance: 1000 }
  expect hill.floor(100) == 2000
}

test "height and clearance together decide the rank, and then the name" {
  obstacles = ranked([mast("c", 500, 0), mast("b", 400, 100), mast("a", 499, 0), mast("d", 0, 501)])
  expect obstacles.map(obstacle => obstacle.name).join(" ") == "d b c a"
}
