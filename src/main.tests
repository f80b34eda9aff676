// Helpers that run the real main on a simulated machine, and tests of all its output at once.
// command/ has the other tests of the command, in a file for each subject.
import random
import server/scenarios { CommandResult, read_file, run_command, write_file }
import ./model
import ./routes { Dip, Route, Verdict }
import ./samples {
  obstacle_lines, random_grid, random_groundless_obstacles, random_obstacles,
  random_sloped_obstacles, random_spot, route_line,
}
import ./space { Spot }

// Twin and Beacon need the same altitude, and both touch one cell.
pub const sample = """
  grid 0,0 5x3 1000
  step 100
  ground 0
  margin terrain 100
  clearance terrain 1000
  margin mast 500
  clearance mast 500
  terrain Hill 200,200,300 1700,200,400 200,800,1201
  mast Twin 3500,2500,1410 margin=0
  mast Beacon 2500,2500,1410
  zone Range 3000 4200,200 4800,200 4500,900 margin=100 clearance=0

  """

pub const sample_routes = """
  route Low 500,1500,1500 2500,1500,1900 4500,1500,2900 5500,1500,4000
  route High 0,0,3000 5000,3000,3000
  route Climb 500,500,2000 2500,500,2600

  """

pub const sample_report = """
  Climb: dip 1 on leg 1, from 500,500 to 1500,500, at worst 300 below the floor of 2300 set by Hill
  High: clear
  Low: dip 2 on leg 1, from 2000,1500 to 2500,1500, at worst 200 below the floor of 2000 set by Beacon
  Low: dip 3 on leg 2, from 2500,1500 to 2700,1500, at worst 100 below the floor of 2000 set by Beacon
  Low: dip 4 on leg 2, from 4000,1500 to 4500,1500, at worst 350 below the floor of 3000 set by Range
  Low: dip 5 on leg 3, from 4500,1500 to 4590,1500, at worst 100 below the floor of 3000 set by Range
  Low: waypoint 4 is off the grid, where no floor is known

  """

pub const sample_grid = """
  grid 0,0 5x3 1000
  step 100
  1000:ground 2000:Beacon 2000:Beacon 2000:Beacon 1000:ground
  1000:ground 1000:ground 2000:Beacon 1000:ground 3000:Range
  2300:Hill 2300:Hill 1000:ground 1000:ground 3000:Range

  """

pub fn with_tool(steps: fn()) {
  scenarios.run(main, autostart: false, files: [("scene", sample)], steps)
}

pub fn refused(exit_code: u8, message: Str) -> CommandResult {
  CommandResult { exit_code, stderr: "clearance: {message}\n" }
}

// The two files in an output folder.
pub data Saved { grid: Text?, picture: Text? }

pub fn saved_in(folder: Str) -> Saved {
  Saved { grid: read_file("{folder}/grid.txt"), picture: read_file("{folder}/picture.svg") }
}

// Runs a scene, expects its report and exit code, and returns what it saved.
pub fn expect_report(text: Str, report: Str, exit_code: u8 = 1) -> Saved {
  var saved = Saved { grid: none, picture: none }
  with_tool(() => {
    write_file("land", text)
    expect run_command("land out") == CommandResult { exit_code, stdout: "{report}\n" }
    saved = saved_in("out")
  })

  expect saved.grid is not none and saved.picture is not none
  saved
}

// Also expects the rows of grid.txt.
pub fn expect_floors(text: Str, report: Str, rows: Str, exit_code: u8 = 1) {
  expect expect_report(text, report, exit_code).grid is some(grid)
    and grid.lines()[2..] == rows.lines()
}

// Expects the scene to be refused, to save nothing, and to leave earlier output as it was.
pub fn expect_refusal(text: Str, problem: Str, command: Str = "bad out") {
  with_tool(() => {
    write_file("bad", text)
    expect run_command(command) == refused(2, "bad: {problem}")
    expect saved_in("out") == Saved { grid: none, picture: none }

    _ = run_command("scene out")
    before = saved_in("out")
    expect run_command(command) == refused(2, "bad: {problem}")
    expect saved_in("out") == before and before.grid == sample_grid
  })
}

test "the largest floors and long names reach the grid and the report whole" with scenarios {
  name = "Öl:berg-".repeat(40)
  heading = "grid -1000000000,0 2x1 1000000000\nstep 999999999\n"
  with_tool(() => {
    write_file(
      "extreme",
      heading + """
        ground -1000000000
        clearance terrain 0
        mast {name} 1,0,1000000000 margin=0 clearance=1000000000
        route {name} 1000000000,0,-1000000000 1,0,0

        """,
    )

    dip = "dip 1 on leg 1, from 1000000000,0 to 1,0, at worst 3999999997"
    expect run_command("extreme out") == CommandResult {
      exit_code: 1,
      stdout: "{name}: {dip} below the floor of 2999999997 set by {name}\n",
    }

    expect read_file("out/grid.txt") == "{heading}-999999999:ground 2999999997:{name}\n"
  })
}

test "reordering the lines changes nothing" (seed: u64) with scenarios {
  text = sample + sample_routes
  var lines = text.lines(), rng = random.new(seed)
  rng.shuffle(edit lines)
  with_tool(() => {
    write_file("shuffled", lines.join("\n") + "\n")
    expect run_command("shuffled a") == CommandResult { exit_code: 1, stdout: sample_report }
    expect read_file("a/grid.txt") == sample_grid

    write_file("in-order", text)
    _ = run_command("in-order b")
    expect read_file("a/picture.svg") == read_file("b/picture.svg")
  })
}

// Expects the scene to be refused for its bare cells.
pub fn expect_bare(text: Str, share: Str, corner: Str) {
  problem = "no terrain reaches {share} cells, the first with its southwest corner at {corner}"
  expect_refusal(text, "{problem}; add terrain or a \"ground\" line")
}

// What --legs says of a leg or a whole route, from the plain version of the rules.
fn plain_figure(floors: Floors, path: [Spot]) -> Text {
  (floor, name) = model.figure(floors.obstacles, floors.step, floors.grid, path)
    else return "is off the grid, where no floor is known"
  if not model.leaves_grid(floors.grid, path) {
    return "would be clear at {floor} or above, set by {name}"
  }

  "leaves the grid, where no floor is known; on the grid its highest floor is {floor}, set by {name}"
}

// The report's lines, written out afresh from the verdicts.
fn plain_report(floors: Floors, verdicts: [Verdict], with_legs: Bool = false) -> Text {
  var lines = List<Text>(), number = 0
  for Verdict { route, dips, off_grid } in verdicts {
    if dips.size + off_grid.size == 0 { lines.push("{route.name}: clear\n") }
    for Dip { leg, from, to, worst } in dips {
      number += 1
      source = floors.obstacles[worst.peak.source]
      ends = [from, to].map(end => "{end.x.floor_div(end.scale)},{end.y.floor_div(end.scale)}")
      lines.push("{route.name}: dip {number} on leg {leg}, from {ends[0]} to {ends[1]}, ")
      lines.push(
        "at worst {worst.depth} below the floor of {source.floor(floors.step, worst.peak.drop)} "
      )
      lines.push("set by {source.name}\n")
    }

    for at in off_grid {
      lines.push("{route.name}: waypoint {at} is off the grid, where no floor is known\n")
    }

    if not with_legs { continue }
    for leg in 1..route.waypoints.size {
      lines.push(
        "{route.name}: leg {leg} {plain_figure(floors, route.waypoints[leg - 1..leg + 1])}\n"
      )
    }

    lines.push("{route.name}: the whole route {plain_figure(floors, route.waypoints)}\n")
  }

  lines.join("")
}

test "a random scene gives the right output, in any order of its lines" (seed: u64) with scenarios {
  var rng = random.new(seed)
  grid = random_grid(edit rng, 12, 12)
  obstacles = match each(0..3) {
    0 => random_obstacles(edit rng, grid)
    1 => random_groundless_obstacles(edit rng, grid)
    else => random_sloped_obstacles(edit rng, grid)
  }

  step = rng.between(1, 7)
  (across, up) = (grid.columns, grid.rows)
  heading = "grid {across.start},{up.start} {across.count}x{up.count} {up.cell_size}\nstep {step}"
  var lines = obstacle_lines(edit rng, obstacles) + heading.lines().map(line => "{line}")
  bare = model.bare_cells(obstacles, grid)
  if bare.first() is some((column, row)) {
    corner = "{across.start + column * up.cell_size},{up.start + row * up.cell_size}"
    rng.shuffle(edit lines)
    expect_bare(lines.join("\n") + "\n", "{bare.size} of {across.count * up.count}", corner)
    return
  }

  floors = Floors(grid, step, obstacles)
  var planned = List<Route>()
  for name in ["p", "q", "r"] {
    waypoints = List.filled_by(rng.between(2, 12), _ => random_spot(edit rng, grid))
    lines.push(route_line(name, waypoints))
    planned.push(Route { name, waypoints })
  }

  verdicts = planned.map(route => routes.check(floors, route))
  var expected = "{heading}\n"
  for row in reverse 0..up.count {
    cells = List.filled_by(across.count, column => model.cell(obstacles, step, grid, column, row))
    expected.add("{cells.map(((floor, source)) => "{floor}:{source}").join(" ")}\n")
  }

  in_order = lines.join("\n") + "\n"
  rng.shuffle(edit lines)
  with_tool(() => {
    write_file("in-order", in_order)
    write_file("shuffled", lines.join("\n") + "\n")
    outcome = run_command("in-order a")
    expect outcome == run_command("shuffled b")
    expect outcome.stdout == plain_report(floors, verdicts)
    expect read_file("a/picture.svg") == picture.svg(floors, flights.fly(floors, planned))
    expect read_file("a/grid.txt") == expected
    expect read_file("b/grid.txt") == expected
    expect read_file("a/picture.svg") == read_file("b/picture.svg")

    with_legs = CommandResult { ..outcome, stdout: plain_report(floors, verdicts, with_legs: true) }
    expect run_command("--legs in-order c") == with_legs
    expect run_command("shuffled c --legs") == with_legs
    expect read_file("c/grid.txt") == expected
    expect read_file("c/picture.svg") == read_file("a/picture.svg")
  })
}
