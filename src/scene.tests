import random
import ./obstacles { Shape }
import ./samples { far_number, far_spot, ground_clearance, obstacle_lines, route_line }

const settings = "grid 0,0 2x2 10\nstep 100\nclearance terrain 1000\n"

fn refusal(input: [u8]) -> Text {
  _ = read(input) catch e { return e.reason }
  "accepted"
}

fn refusal_after_settings(lines: Str) -> Text { refusal("{settings}{lines}\n") }

test "a shape takes its kind's margin and clearance, unless it has its own" {
  scene = read(
    settings + """
      ground 0
      mast a 1,1,50
      mast b 1,1,50 margin=0 clearance=7
      margin mast 3
      clearance mast 500

      """
  )

  expect scene.obstacles.map(each => "{each.name} {each.margin} {each.clearance}").join(", ")
    == "ground 0 1000, a 3 500, b 0 7"
}

test "each kind has a margin and a clearance of its own" {
  scene = read(
    settings + """
      ground 0
      margin terrain 1
      margin mast 2
      margin zone 3
      clearance mast 20
      clearance zone 30
      terrain t 0,0,0 1,0,0 0,1,0
      mast m 1,1,50
      zone z 5 0,0 1,0 0,1

      """
  )

  expect scene.obstacles.map(each => "{each.name} {each.margin} {each.clearance}").join(", ")
    == "ground 0 1000, t 1 1000, m 2 20, z 3 30"
}

test "a triangle's own top wins over the terrain's, and with neither it's level" {
  (line, usual) =
    each(("", "level"), ("top terrain level", "level"), ("top terrain sloped", "sloped"))
  scene = read(
    settings + """
      ground 0
      terrain a 0,0,0 1,0,0 0,1,0 margin=0
      terrain b 0,0,0 1,0,0 0,1,0 margin=0 top=level
      terrain c 0,0,0 1,0,0 0,1,0 margin=0 top=sloped
      mast m 1,1,50 margin=0 clearance=0
      zone z 5 0,0 1,0 0,1 margin=0 clearance=0
      {line}

      """
  )

  expect scene.obstacles.map(each => each.top.name).join(" ")
    == "level {usual} level sloped level level"
}

test "no shape borrows another kind's margin or clearance" {
  (kind, shape) =
    each(("terrain", "0,0,0 1,0,0 0,1,0"), ("mast", "0,0,0"), ("zone", "5 0,0 1,0 0,1"))
  others = ["terrain", "mast", "zone"].filter(other => other != kind)
  margins = others.map(other => "margin {other} 1\n").join("")
  expect refusal_after_settings("{margins}{kind} a {shape} clearance=1")
    == "the scene needs a line \"margin {kind} DISTANCE\" for \"a\""

  if kind != "terrain" {
    expect refusal_after_settings("clearance {others[1]} 1\n{kind} a {shape} margin=1")
      == "the scene needs a line \"clearance {kind} HEIGHT\" for \"a\""
  }
}

test "with no ground, only a triangle that has no clearance of its own needs the terrain's" {
  start = "grid 0,0 2x2 10\nstep 100\nterrain t 0,0,0 1,0,0 0,1,0 margin=0"
  expect read("{start} clearance=7\n").obstacles.map(each => each.clearance) == [7]
  expect refusal("{start}\n") == "the scene needs a line \"clearance terrain HEIGHT\" for \"t\""
}

expect read(settings).obstacles.is_empty()
expect read(settings + "ground 40\n").obstacles[0].shape == :ground(40)
expect read("\u{feff}" + settings.replace("\n", "\r\n")) == read(settings)

test refusal {
  "\n"                                 => "the scene needs a line \"grid WEST,SOUTH COLUMNSxROWS CELL_SIZE\""
  "grid 0,0 1x1 1\n"                   => "the scene needs a line \"step HEIGHT\""
  "grid 0,0 1x1 1\nstep 1\nground 0\n" => "the scene needs a line \"clearance terrain HEIGHT\""
}

test refusal_after_settings {
  "\nstep 100"                               => "line 5: the step was already given on line 2"
  "grid 0,0 2x2 10"                          => "line 4: the grid was already given on line 1"
  "ground 1\nground 2"                       => "line 5: the ground was already given on line 4"
  "margin zone 1\nmargin zone 2"             => "line 5: the zone margin was already given on line 4"
  "clearance terrain 5"                      => "line 4: the terrain clearance was already given on line 3"
  "mast a 0,0,0\nzone a 1 0,0 0,1 1,0"       => "line 5: the name \"a\" was already given on line 4"
  "top terrain level\ntop terrain level"     => "line 5: the terrain top was already given on line 4"
  "mast ground 0,0,0"                        => "line 4: the name \"ground\" is reserved"
  "mast a 0,0,0"                             => "the scene needs a line \"margin mast DISTANCE\" for \"a\""
  "mast a 0,0,0 margin=1"                    => "the scene needs a line \"clearance mast HEIGHT\" for \"a\""
  "route r 0,0,0 1,1,1\nroute r 0,0,0 1,1,1" => "line 5: the route \"r\" was already given on line 4"
  "mast a"                                   => "line 4: expected mast NAME X,Y,HEIGHT"
}

fn cut_short_on(line: Int) -> Text {
  "line {line}: the scene may be cut short; if it isn't, end this line with a newline"
}

test "the last line has to end, whatever is on it" {
  last = each("mast a 0,0,14 margin=0 clearance=0", "# the hills", "# the hills\r", "  ", "\r")
  expect refusal(settings + last) == cut_short_on(4)
  expect refusal("{settings}{last}\n") == "accepted"
}

expect refusal("") == cut_short_on(1)
expect refusal("\u{feff}") == cut_short_on(1)
expect refusal("nonsense\n\nstep 1") == cut_short_on(3)

test "a cut at any byte of a line is reported as a cut, even inside a character" {
  ending = each("\n", "\r\n")
  var input = List<u8>()
  for index, line in (settings + "\nmast Öl 1,1,1410 margin=0 clearance=500 # new").lines() {
    for byte in "{line}{ending}".bytes {
      input.push(byte)
      if byte != '\n' {
        expect read(input) fails BadScene { reason: cut_short_on(index + 1) }
      }
    }
  }

  expect read(input) succeeds
}

test "a run of zero bytes is refused on the line where it starts, unless the scene is cut short" {
  ending = each("\n", "\r\n")
  lines = "\u{feff}# Öl\n{settings}\n  \nground 0 # sea\n#\nmast m 1,1,9 margin=0 clearance=0 #\n"
  whole = lines.replace("\n", ending).into_bytes()
  expect read(whole) succeeds
  for start in 0..whole.size {
    line = whole[..start].count(byte => byte == '\n') + 1
    for end in start + 1..=whole.size {
      input = whole[..start] + List.filled(end - start, u8(0)) + whole[end..]
      expect refusal(input).starts_with("line {line}: ")
      expect (refusal(input) == cut_short_on(line)) == (end == whole.size)
    }
  }
}

test "a shape can't have a blank name, or pass for the ground, by an invisible character" {
  name = each("\u{200b}", "ground\u{200b}")
  expect refusal_after_settings("mast {name} 0,0,0 margin=0 clearance=0")
    == "line 4: the name has an invisible character in it, U+200B"
}

// The proofs take for granted that nothing was lost or changed on the way in.
test "long outlines, many routes and numbers of any size are read as written" (seed: u64) {
  var rng = random.new(seed)
  var obstacles: List<Obstacle> = [
    Obstacle {
      name: "ground",
      shape: :ground(far_number(edit rng)),
      margin: 0,
      clearance: ground_clearance,
    },
  ]
  var routes = List<Route>()
  for index in 0..rng.below(40) {
    spots = List.filled_by(rng.between(3, 300), _ => far_spot(edit rng))
    shape: Shape = match rng.below(3) {
      0 => :terrain([spots[0], spots[1], spots[2]])
      1 => :zone(spots.map(spot => spot.point), spots[0].height)
      else => :mast(spots[0])
    }

    name = index.zero_pad(2) + "Öl".repeat(rng.below(100))
    (margin, clearance) = (far_number(edit rng).abs(), far_number(edit rng).abs())
    obstacles.push(Obstacle { name, shape, margin, clearance })
    routes.push(Route { name, waypoints: spots })
  }

  lines = obstacle_lines(edit rng, obstacles)
    + routes.map(route => route_line(route.name, route.waypoints))
  scene = read("grid 0,0 2x2 10\nstep 100\n" + lines.join("\n") + "\n")
  expect scene.obstacles == obstacles
  expect scene.routes == routes
}

test "settings of any size are read as written" (step: Step, margin: Margin, clearance: Clearance) {
  scene = read("""
    grid 0,0 2x2 10
    step {step}
    ground 0
    margin terrain {margin}
    clearance terrain {clearance}
    terrain t 0,0,0 1,0,0 0,1,0

    """)

  expect scene.step == step
  expect scene.obstacles.map(each => (each.margin, each.clearance))
    == [(0, clearance), (margin, clearance)]
}
