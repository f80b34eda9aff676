// These tests run the real main on a simulated machine.
import random
import server/scenarios { CommandResult, read_file, run_command, write_file }
import ./model
import ./routes { Dip, Route }
import ./samples {
  obstacle_lines, random_grid, random_groundless_obstacles, random_obstacles,
  random_sloped_obstacles, random_spot, route_line,
}
import ./space { Spot }

// Twin and Beacon need the same altitude, and both touch one cell.
pub const sample = """
  grid 0,0 5x3 1000
  step 100
  ground 0
  margin terrain 100
  clearance terrain 1000
  margin mast 500
  clearance mast 500
  terrain Hill 200,200,300 1700,200,400 200,800,1201
  mast Twin 3500,2500,1410 margin=0
  mast Beacon 2500,2500,1410
  zone Range 3000 4200,200 4800,200 4500,900 margin=100 clearance=0

  """

pub const sample_routes = """
  route Low 500,1500,1500 2500,1500,1900 4500,1500,2900 5500,1500,4000
  route High 0,0,3000 5000,3000,3000
  route Climb 500,500,2000 2500,500,2600

  """

const sample_report = """
  Climb: dip 1 on leg 1, from 500,500 to 1500,500, at worst 300 below the floor of 2300 set by Hill
  High: clear
  Low: dip 2 on leg 1, from 2000,1500 to 2500,1500, at worst 200 below the floor of 2000 set by Beacon
  Low: dip 3 on leg 2, from 2500,1500 to 2700,1500, at worst 100 below the floor of 2000 set by Beacon
  Low: dip 4 on leg 2, from 4000,1500 to 4500,1500, at worst 350 below the floor of 3000 set by Range
  Low: dip 5 on leg 3, from 4500,1500 to 4590,1500, at worst 100 below the floor of 3000 set by Range
  Low: waypoint 4 is off the grid, where no floor is known

  """

pub const sample_grid = """
  grid 0,0 5x3 1000
  step 100
  1000:ground 2000:Beacon 2000:Beacon 2000:Beacon 1000:ground
  1000:ground 1000:ground 2000:Beacon 1000:ground 3000:Range
  2300:Hill 2300:Hill 1000:ground 1000:ground 3000:Range

  """

pub fn with_tool(steps: fn()) {
  scenarios.run(main, autostart: false, files: [("scene", sample)], steps)
}

pub fn refused(exit_code: u8, message: Str) -> CommandResult {
  CommandResult { exit_code, stderr: "clearance: {message}\n" }
}

// The two files in an output folder.
pub data Saved { grid: Text?, picture: Text? }

pub fn saved_in(folder: Str) -> Saved {
  Saved { grid: read_file("{folder}/grid.txt"), picture: read_file("{folder}/picture.svg") }
}

// Runs a scene, expects its report and exit code, and returns what it saved.
fn expect_report(text: Str, report: Str, exit_code: u8 = 1) -> Saved {
  var saved = Saved { grid: none, picture: none }
  with_tool(() => {
    write_file("land", text)
    expect run_command("land out") == CommandResult { exit_code, stdout: "{report}\n" }
    saved = saved_in("out")
  })

  expect saved.grid is not none and saved.picture is not none
  saved
}

// Also expects the rows of grid.txt.
pub fn expect_floors(text: Str, report: Str, rows: Str, exit_code: u8 = 1) {
  expect expect_report(text, report, exit_code).grid is some(grid)
    and grid.lines()[2..] == rows.lines()
}

// Expects the scene to be refused, to save nothing, and to leave earlier output as it was.
pub fn expect_refusal(text: Str, problem: Str, command: Str = "bad out") {
  with_tool(() => {
    write_file("bad", text)
    expect run_command(command) == refused(2, "bad: {problem}")
    expect saved_in("out") == Saved { grid: none, picture: none }

    _ = run_command("scene out")
    before = saved_in("out")
    expect run_command(command) == refused(2, "bad: {problem}")
    expect saved_in("out") == before and before.grid == sample_grid
  })
}

test "exits with 1 unless every route is clear" with scenarios {
  with_tool(() => {
    write_file("all", sample + sample_routes)
    expect run_command("all out") == CommandResult { exit_code: 1, stdout: sample_report }
    expect read_file("out/grid.txt") == sample_grid

    write_file("clear", sample + "route High 0,0,3000 5000,3000,3000\n")
    expect run_command("clear out") == CommandResult { stdout: "High: clear\n" }

    write_file("leaves", sample + "route High 0,0,3000 5001,3000,3000\n")
    expect run_command("leaves out").exit_code == 1
  })
}

test "one bad route gives exit code 1, wherever it comes in the report" with scenarios {
  bad_name = each("a", "c", "e")
  bad_end = each("9,9,0", "-1,9,9000")
  clear = "route b 0,0,9000 9,9,9000\nroute d 0,0,9000 9,9,9000"
  with_tool(() => {
    write_file("mixed", "{sample}{clear}\nroute {bad_name} 0,0,9000 {bad_end}\n")
    expect run_command("mixed out").exit_code == 1
  })
}

test "the largest floors and long names reach the grid and the report whole" with scenarios {
  name = "Öl:berg-".repeat(40)
  heading = "grid -1000000000,0 2x1 1000000000\nstep 999999999\n"
  with_tool(() => {
    write_file(
      "extreme",
      heading + """
        ground -1000000000
        clearance terrain 0
        mast {name} 1,0,1000000000 margin=0 clearance=1000000000
        route {name} 1000000000,0,-1000000000 1,0,0

        """,
    )

    dip = "dip 1 on leg 1, from 1000000000,0 to 1,0, at worst 3999999997"
    expect run_command("extreme out") == CommandResult {
      exit_code: 1,
      stdout: "{name}: {dip} below the floor of 2999999997 set by {name}\n",
    }

    expect read_file("out/grid.txt") == "{heading}-999999999:ground 2999999997:{name}\n"
  })
}

test "a route that starts or ends just past any side of the grid isn't clear" with scenarios {
  outside = each("-1,1500", "5001,1500", "2500,-1", "2500,3001")
  (route, number) = each(("{outside},9000 9,9,9000", 1), ("9,9,9000 {outside},9000", 2))
  with_tool(() => {
    write_file("leaves", sample + "route r {route}\n")
    expect run_command("leaves out") == CommandResult {
      exit_code: 1,
      stdout: "r: waypoint {number} is off the grid, where no floor is known\n",
    }
  })
}

test "reordering the lines changes nothing" (seed: u64) with scenarios {
  text = sample + sample_routes
  var lines = text.lines(), rng = random.new(seed)
  rng.shuffle(edit lines)
  with_tool(() => {
    write_file("shuffled", lines.join("\n") + "\n")
    expect run_command("shuffled a") == CommandResult { exit_code: 1, stdout: sample_report }
    expect read_file("a/grid.txt") == sample_grid

    write_file("in-order", text)
    _ = run_command("in-order b")
    expect read_file("a/picture.svg") == read_file("b/picture.svg")
  })
}

// Expects the scene to be refused for its bare cells.
pub fn expect_bare(text: Str, share: Str, corner: Str) {
  problem = "no terrain reaches {share} cells, the first with its southwest corner at {corner}"
  expect_refusal(text, "{problem}; add terrain or a \"ground\" line")
}

test "in kilometers, a dip is drawn on its own route, and the report rounds down" with scenarios {
  svg = expect_report(
    """
      grid 0,0 10x4 1
      step 100
      ground 0
      clearance terrain 1000
      zone Z 3000 5,0 6,0 6,4 5,4 margin=0 clearance=0
      route High 0,1,4000 10,1,4000
      route Low 0,1,2000 10,2,2000

      """,
    """
      High: clear
      Low: dip 1 on leg 1, from 4,1 to 7,1, at worst 1000 below the floor of 3000 set by Z
      """,
  ).picture else panic("it was saved")

  expect svg.contains("<polyline points='400.0,260.0 700.0,230.0' stroke='#e0102f'")
  expect svg.contains("<g transform='translate(550.0,245.0)'><circle")
}

test "a zone and a route that start far off the map aren't named in another zone" with scenarios {
  svg = expect_report(
    """
      grid 0,0 40x40 1000
      step 100
      ground 0
      clearance terrain 1000
      margin zone 0
      clearance zone 0
      zone Corridor 9000 2000,2000 8000,2000 -40000,60000 -46000,60000
      zone Park 2000 0,30000 12000,30000 12000,40000 0,40000
      route Arrival -60000,40000,3000 20000,0,3000

      """,
    """
      Arrival: dip 1 on leg 1, from 0,10000 to 4000,8000, at worst 6000 below the floor of 9000 set by Corridor
      Arrival: waypoint 1 is off the grid, where no floor is known
      """,
  ).picture else panic("it was saved")

  // Corridor leaves the map at pixel 0,708.3, and Arrival enters it at 0,750.
  for (name, place) in [
    ("Corridor", "6.0,696.3"),
    ("Arrival", "6.0,738.0"),
    ("Park", "300.0,16.0"),
  ] {
    expect svg.lines().any(line => line.contains("({place})") and line.contains(">{name}<"))
  }
}

test "the zone that a dip blames is outlined and named, even below 30 higher masts" with scenarios {
  masts =
    List.filled_by(30, i => "mast T{i + 1} {i % 6 * 3000 + 1500},{i / 6 * 3000 + 1500},3000\n")
  svg = expect_report(
    """
      grid 0,0 40x40 1000
      step 100
      ground 0
      clearance terrain 1000
      margin mast 0
      clearance mast 500
      {masts.join("")}zone Range 3000 25000,25000 30000,25000 30000,30000 25000,30000 margin=0 clearance=0
      route R 20000,27500,2000 35000,27500,2000

      """,
    "R: dip 1 on leg 1, from 24000,27500 to 31000,27500, at worst 1000 below the floor of 3000 set by Range",
  ).picture else panic("it was saved")

  expect svg.contains("<polygon points='625.0,375.0 750.0,375.0 750.0,250.0 625.0,250.0'")
  expect svg.contains(">Range</text>")
  for number in 1..=30 { expect svg.contains(">T{number}</text>") }
}

test "a zone's loops cancel where they run opposite ways, which makes a hole" with scenarios {
  expect_floors(
    """
      grid 0,0 5x5 100
      step 100
      ground 0
      clearance terrain 0
      zone Ring 3000 10,10 490,10 490,490 10,490 10,10 90,90 90,410 410,410 410,90 90,90 margin=0 clearance=0
      route Inside 150,250,100 350,250,100
      route Leaving 250,250,100 450,250,100

      """,
    """
      Inside: clear
      Leaving: dip 1 on leg 1, from 400,250 to 450,250, at worst 2900 below the floor of 3000 set by Ring
      """,
    """
      3000:Ring 3000:Ring 3000:Ring 3000:Ring 3000:Ring
      3000:Ring 0:ground 0:ground 0:ground 3000:Ring
      3000:Ring 0:ground 0:ground 0:ground 3000:Ring
      3000:Ring 0:ground 0:ground 0:ground 3000:Ring
      3000:Ring 3000:Ring 3000:Ring 3000:Ring 3000:Ring
      """,
  )
}

// What --legs says of a leg or a whole route, from the plain version of the rules.
fn plain_figure(floors: Floors, path: [Spot]) -> Text {
  (floor, name) = model.figure(floors.obstacles, floors.step, floors.grid, path)
    else return "is off the grid, where no floor is known"
  if not model.leaves_grid(floors.grid, path) {
    return "would be clear at {floor} or above, set by {name}"
  }

  "leaves the grid, where no floor is known; on the grid its highest floor is {floor}, set by {name}"
}

// The report's lines, written out afresh from the verdicts.
fn plain_report(floors: Floors, verdicts: [Verdict], with_legs: Bool = false) -> Text {
  var lines = List<Text>(), number = 0
  for Verdict { route, dips, off_grid } in verdicts {
    if dips.size + off_grid.size == 0 { lines.push("{route.name}: clear\n") }
    for Dip { leg, from, to, worst } in dips {
      number += 1
      source = floors.obstacles[worst.peak.source]
      ends = [from, to].map(end => "{end.x.floor_div(end.scale)},{end.y.floor_div(end.scale)}")
      lines.push("{route.name}: dip {number} on leg {leg}, from {ends[0]} to {ends[1]}, ")
      lines.push(
        "at worst {worst.depth} below the floor of {source.floor(floors.step, worst.peak.drop)} "
      )
      lines.push("set by {source.name}\n")
    }

    for at in off_grid {
      lines.push("{route.name}: waypoint {at} is off the grid, where no floor is known\n")
    }

    if not with_legs { continue }
    for leg in 1..route.waypoints.size {
      lines.push(
        "{route.name}: leg {leg} {plain_figure(floors, route.waypoints[leg - 1..leg + 1])}\n"
      )
    }

    lines.push("{route.name}: the whole route {plain_figure(floors, route.waypoints)}\n")
  }

  lines.join("")
}

test "a random scene gives the right output, in any order of its lines" (seed: u64) with scenarios {
  var rng = random.new(seed)
  grid = random_grid(edit rng, 12, 12)
  obstacles = match each(0..3) {
    0 => random_obstacles(edit rng, grid)
    1 => random_groundless_obstacles(edit rng, grid)
    else => random_sloped_obstacles(edit rng, grid)
  }

  step = rng.between(1, 7)
  (across, up) = (grid.columns, grid.rows)
  heading = "grid {across.start},{up.start} {across.count}x{up.count} {up.cell_size}\nstep {step}"
  var lines = obstacle_lines(edit rng, obstacles) + heading.lines().map(line => "{line}")
  bare = model.bare_cells(obstacles, grid)
  if bare.first() is some((column, row)) {
    corner = "{across.start + column * up.cell_size},{up.start + row * up.cell_size}"
    rng.shuffle(edit lines)
    expect_bare(lines.join("\n") + "\n", "{bare.size} of {across.count * up.count}", corner)
    return
  }

  floors = Floors(grid, step, obstacles)
  var verdicts = List<Verdict>()
  for name in ["p", "q", "r"] {
    waypoints = List.filled_by(rng.between(2, 12), _ => random_spot(edit rng, grid))
    lines.push(route_line(name, waypoints))
    verdicts.push(routes.check(floors, Route { name, waypoints }))
  }

  var expected = "{heading}\n"
  for row in reverse 0..up.count {
    cells = List.filled_by(across.count, column => model.cell(obstacles, step, grid, column, row))
    expected.add("{cells.map(((floor, source)) => "{floor}:{source}").join(" ")}\n")
  }

  in_order = lines.join("\n") + "\n"
  rng.shuffle(edit lines)
  with_tool(() => {
    write_file("in-order", in_order)
    write_file("shuffled", lines.join("\n") + "\n")
    outcome = run_command("in-order a")
    expect outcome == run_command("shuffled b")
    expect outcome.stdout == plain_report(floors, verdicts)
    expect read_file("a/picture.svg") == picture.svg(floors, verdicts)
    expect read_file("a/grid.txt") == expected
    expect read_file("b/grid.txt") == expected
    expect read_file("a/picture.svg") == read_file("b/picture.svg")

    with_legs = CommandResult { ..outcome, stdout: plain_report(floors, verdicts, with_legs: true) }
    expect run_command("--legs in-order c") == with_legs
    expect run_command("shuffled c --legs") == with_legs
    expect read_file("c/grid.txt") == expected
    expect read_file("c/picture.svg") == read_file("a/picture.svg")
  })
}
