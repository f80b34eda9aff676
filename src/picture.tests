import random
import ./grid { Axis, Grid }
import ./model
import ./obstacles { Obstacle, Shape }
import ./report
import ./routes { Route }
import ./samples { random_grid, random_obstacles, random_sloped_obstacles, random_spot }
import ./scene { Scene }
import ./space { Point, Spot }
import ./svg_reader {
  Extent, Pixel, between, legible_captions, read_badges, read_dip_lines, read_legend,
  read_map_extent, read_mast_symbols, read_names, read_squares, read_zone_outlines,
}

const settings = "step 100\nground 0\nclearance terrain 0\nmargin mast 0\nclearance mast 0\n"

fn checked(input: Scene) -> (Floors, List<Flight>) {
  floors = Floors(input.grid, input.step, input.obstacles)
  flown = flights.fly(floors, input.routes)
  (floors, flown)
}

fn drawn(input: Scene) -> Text {
  (floors, flown) = checked(input)
  svg(floors, flown)
}

fn picture_of(lines: Str) -> Text { drawn(scene.read("{settings}{lines}\n")) }

test "each band has its color, with north at the top" {
  picture = picture_of("grid 0,0 2x2 10\nmast m 15,15,250")
  expect picture.contains("'#5f5890' d='M500 0h500v500h-500z'")
  expect picture.contains("'#dcecf2' d='M0 500h1000v500h-1000zM0 0h500v500h-500z'")
  expect picture.contains(">300</text>") and picture.contains(">0</text>")
}

test "one high cell in a large grid still shows" {
  picture = picture_of("grid 0,0 3000x3 10\nmast m 45,15,250")
  expect picture.contains("'#5f5890' d='M1 0h1v1h-1z'")
}

test "one slope makes several bands" {
  picture = picture_of("grid 0,0 2x1 10\nterrain t 0,0,0 0,10,0 20,5,400 margin=0 top=sloped")
  expect picture.contains("'#dcecf2' d='M0 0h500v500h-500z'")
  expect picture.contains("'#5f5890' d='M500 0h500v500h-500z'")
  expect picture.contains(">200</text>") and picture.contains(">400</text>")
}

test "a pixel shows a mast only if it's higher than the slope's cells there, or ties and is first" {
  // The first pixel has three cells. The slope is 10, 20 and 30 in them, and rises far beyond.
  (name, height, is_shown) =
    each(("Z", 31, true), ("Z", 30, false), ("A", 30, true), ("A", 29, false))
  picture = picture_of("""
    grid 0,0 3000x1 10
    terrain Slope 0,0,0 0,10,0 30000,5,30000 margin=0 top=sloped
    mast {name} 5,5,{height}
    """)

  expect read_names(picture).has(name) == is_shown
}

test "a dip is marked where it is, with its number" {
  picture = picture_of("grid 0,0 2x2 10\nmast m 15,15,250\nroute r 2,12,100 18,12,100")
  expect picture.contains("points='100.0,400.0 900.0,400.0'")
  expect picture.contains("points='500.0,400.0 900.0,400.0' stroke='#e0102f'")
  expect picture.contains("translate(700.0,400.0)") and picture.contains(">1</text>")
}

test "a mast is named only if it sets a floor, and its name can't add markup" {
  picture = picture_of("grid 0,0 2x2 10\nmast <b>&x 15,15,250\nmast hidden 16,16,100")
  expect read_names(picture).has("&lt;b&gt;&amp;x")
  expect not picture.contains("hidden")
}

test "a crowded picture names only the highest masts, and groups their floors" {
  masts = List.filled_by(40, i => "mast m{i} {i * 10 + 5},5,{i * 100 + 100}\n")
  picture = picture_of("grid 0,0 40x1 10\n" + masts.join(""))
  names = read_names(picture)
  expect names.has("m39") and names.has("m10") and not names.has("m9")
  expect picture.contains(">100 to 300<") and picture.contains(">3700 to 4000<")
}

// Where the marks are for a mast, a zone and a route that has one dip.
fn expect_marks(picture: Str, mast: Str, zone: Str, route: Str, dip: Str, badge: Str) {
  expect picture.contains("<path transform='translate({mast})'")
  expect picture.contains("<polygon points='{zone}'")
  expect picture.contains("<polyline points='{route}' fill='none'")
  expect picture.contains("<polyline points='{dip}' stroke='#e0102f'")
  expect picture.contains("<g transform='translate({badge})'><circle")
}

test "marks are placed from the grid's own corner" {
  // A unit is 25 pixels, and the map is 1000 by 500.
  picture = picture_of("""
    grid -300,700 4x2 10
    mast m -285,715,250
    zone z 50 -268,702 -262,702 -264,708 margin=0 clearance=0
    route r -298,712,100 -282,712,100
    """)

  expect picture.contains("'#5f5890' d='M250 0h250v250h-250z'")
  expect_marks(
    picture,
    mast: "375.0,125.0",
    zone: "800.0,450.0 950.0,450.0 900.0,300.0",
    route: "50.0,200.0 450.0,200.0",
    dip: "250.0,200.0 450.0,200.0",
    badge: "350.0,200.0",
  )

  expect read_names(picture).get("m") == Pixel { x: 375.0, y: 113.0 }
  expect read_names(picture).get("z") == Pixel { x: 900.0, y: 288.0 }
  expect read_names(picture).get("r") == Pixel { x: 50.0, y: 188.0 }
}

test "marks stay on their cells when a pixel stands for several" {
  // A pixel is 3 by 3 cells, or 30 units. The map is 1000 by 101, and its top row is partly filled.
  picture = picture_of("""
    grid 600,-900 3000x301 10
    mast m 15615,615,250
    zone z 50 3600,-600 6600,-600 3600,300 margin=0 clearance=0
    route r 600,615,100 30600,615,100
    """)

  expect picture.contains("'#5f5890' d='M500 50h1v1h-1z'")
  expect_marks(
    picture,
    mast: "500.5,50.5",
    zone: "100.0,91.0 200.0,91.0 100.0,61.0",
    route: "0.0,50.5 1000.0,50.5",
    dip: "500.3,50.5 500.7,50.5",
    badge: "500.5,50.5",
  )
}

test "dips are numbered through all the routes, as in the report" {
  picture = picture_of("""
    grid 0,0 2x2 10
    mast m 15,15,250
    route b 12,12,100 12,14,100 14,14,100
    route a 18,18,100 18,16,100
    """)

  badges = read_badges(picture).map(badge => "{badge.words} at {badge.place.x},{badge.place.y}")
  expect badges == ["1 at 900,150", "2 at 600,350", "3 at 650,300"]
}

// Reads the picture as a person would, by looking up each cell's color in the legend.
fn expect_true_colors(floors: Floors) {
  picture = svg(floors, [])
  (columns, rows) = (floors.grid.columns.count, floors.grid.rows.count)
  legend = read_legend(picture)
  squares = read_squares(picture, 1000 / max(columns, rows))
  expect squares.size == columns * rows
  for (column, from_top), fill in squares {
    floor = floors.floor_of(floors.peak(column, rows - 1 - from_top))
    expect legend.get(fill) is some(band) and band.low <= floor <= band.high
  }
}

test "the legend gives each cell's floor for its color" (seed: u64) {
  var rng = random.new(seed)
  grid = random_grid(edit rng, 12, 12)
  expect_true_colors(Floors(grid, 1, random_obstacles(edit rng, grid)))
  expect_true_colors(Floors(grid, 1, random_sloped_obstacles(edit rng, grid)))
}

test "the legend is true for any number of floors" {
  count = each(1..=26)
  masts = List.filled_by(count, i => "mast m{i} {i * 10 + 5},5,{i * 100 + 100}\n")
  input = scene.read(settings + "grid 0,0 {count}x1 10\n" + masts.join(""))
  floors = Floors(input.grid, input.step, input.obstacles)
  expect_true_colors(floors)
  expect read_legend(svg(floors, [])).size == min(count, 12)
}

test "the page holds the whole map, and the whole legend beside it" {
  // The map is 1000 by 100. The legend has a title, two bands and four keys.
  picture = picture_of("grid 0,0 10x1 10\nmast m 5,5,250")
  expect picture.contains(`width="1272" height="216" viewBox="0 0 1272 216"`)
  expect picture.contains(`<svg x="24" y="24" width="1000" height="100">`)
  expect picture.contains(`<g transform="translate(1048 24)">`)
  expect between(picture, "translate(0 24)", "</g>").contains(">300<")
  expect between(picture, "translate(0 48)", "</g>").contains(">0<")
  expect between(picture, "translate(0 144)", "</g>").contains(">Below the floor<")
  expect picture_of("grid 0,0 1x10 10").contains(`viewBox="0 0 372 1048"`)
}

test "a mast's name that's off the map is moved onto it, and runs toward the middle" {
  picture = picture_of("grid 0,0 2x2 10\nmast a -50,90,1 margin=87\nmast b 90,-50,1 margin=87")
  expect picture.contains("translate(6.0,16.0)' text-anchor='start'")
  expect picture.contains("translate(994.0,994.0)' text-anchor='end'")
}

test "a route that only grazes a corner is named there, and one that just misses isn't named" {
  picture = picture_of("""
    grid 0,0 2x2 10
    route Grazes -9,-9,0 -999999999,999999999,0 1000000000,-1000000000,0
    route Misses -1000000000,999999999,0 1000000000,-1000000000,0
    """)

  expect read_names(picture).get("Grazes") == Pixel { x: 6.0, y: 988.0 }
  expect not picture.contains("Misses")
}

test "a zone whose outline is off the map is named at the map's nearest point" {
  (zone, x, y) = each(
    // A corner's margin just reaches the south side, and an edge's the southwest corner.
    ("5,-3 900,-900 800,-900 margin=3", 250.0, 988.0),
    ("-403,296 397,-304 -900,-900 margin=5", 6.0, 988.0),
    // These reach all of the map, by the margin or by lying around it.
    ("5,-3 900,-900 800,-900 margin=1000000000", 250.0, 988.0),
    ("-900,-900 900,-900 900,900 -900,900 -1,10 margin=0", 6.0, 488.0),
    // The longest edge passes the northeast corner.
    ("-1000000000,1000000000 1000000000,-999999900 1000000000,1000000000 margin=8", 994.0, 16.0),
  )

  picture = picture_of("grid 0,0 2x2 10\nzone z 50 {zone} clearance=0")
  expect read_names(picture).get("z") == Pixel { x, y }
}

test "a dip is drawn over its route, and not under it" {
  picture = picture_of("grid 0,0 2x2 10\nmast m 15,15,250\nroute r 2,12,100 18,12,100")
  after_the_dip = between(picture, "points='500.0,400.0 900.0,400.0'", "</svg>")
  expect not after_the_dip.contains("<polyline")
}

test "names and dip numbers can be read on the map of a narrow corridor" {
  picture =
    picture_of("grid 0,0 400x4 10\nmast Beacon 905,15,250\nroute Final 0,15,100 4000,15,100")
  expect legible_captions(picture) == "1 Beacon Final"
}

test "each name and dip number is shown whole, anywhere on a map of any shape" (seed: u64) {
  var rng = random.new(seed)
  sizes = [1, 2, 30, 400]
  (columns, rows) = (sizes[rng.below(4)], sizes[rng.below(4)])
  places = List.filled_by(2, _ => "{rng.below(5) * columns},{rng.below(5) * rows}")
  (mast, route) = ("M".repeat(rng.between(1, 60)), "W".repeat(rng.between(1, 60)))
  picture = picture_of("""
    grid 0,0 {columns}x{rows} 4
    mast {mast} {places[0]},250
    route {route} {places[1]},-1 {places[1]},-1 {places[0]},-1
    """)

  expect legible_captions(picture) == "1 2 {mast} {route}"
}

// A unit is many pixels on the first two sizes of grid, and a pixel is often several cells on the
// last. Shapes and routes often reach off it.
fn random_scene(edit rng: random.Rng) -> Scene {
  (columns, rows) = each((3, 3), (12, 12), (2500, 4))
  grid = random_grid(edit rng, columns, rows)
  obstacles = random_obstacles(edit rng, grid)
  flown = ["p", "q", "r"].map(name => Route {
    name,
    waypoints: List.filled_by(rng.between(2, 4), _ => random_spot(edit rng, grid)),
  })

  Scene { grid, step: 1, obstacles, routes: flown }
}

// The same scene in a unit that's `zoom` times smaller, and then moved by `shift` along both axes.
fn converted(input: Scene, zoom: Int, shift: Int = 0) -> Scene {
  obstacles = input.obstacles.map(each => {
    shape: Shape = match each.shape {
      :ground(height) => :ground(height)
      :terrain([a, b, c]) =>
        :terrain([a.moved(zoom, shift), b.moved(zoom, shift), c.moved(zoom, shift)])
      :mast(tip) => :mast(tip.moved(zoom, shift))
      :zone(outline, top) => :zone(outline.map(corner => corner.moved(zoom, shift)), top)
    }

    Obstacle { ..each, shape, margin: each.margin * zoom }
  })

  flown = input.routes.map(route => Route {
    ..route,
    waypoints: route.waypoints.map(spot => spot.moved(zoom, shift)),
  })

  (columns, rows) = (input.grid.columns.moved(zoom, shift), input.grid.rows.moved(zoom, shift))
  Scene { grid: Grid { columns, rows }, step: input.step, obstacles, routes: flown }
}

fn Point.moved(self, zoom: Int, shift: Int) -> Point {
  Point { x: @x * zoom + shift, y: @y * zoom + shift }
}

fn Spot.moved(self, zoom: Int, shift: Int) -> Spot {
  Spot { ..self, point: @point.moved(zoom, shift) }
}

fn Axis.moved(self, zoom: Int, shift: Int) -> Axis {
  Axis { ..self, start: @start * zoom + shift, cell_size: @cell_size * zoom }
}

// With this zoom, a unit of a random scene is at most a fiftieth of a pixel.
const fine = 50_000

// The picture of a random scene in any unit, and anywhere that the limits allow.
fn drawn_in_any_unit(edit rng: random.Rng, input: Scene) -> Text {
  drawn(converted(input, [1, 3, 1000][rng.below(3)], rng.between(-1, 1) * 980_000_000))
}

// How a grid lies on its map.
type Scale { grid: Grid, pixels_per_unit: F64, width: F64, height: F64 }

fn read_scale(picture: Str, grid: Grid) -> Scale {
  Extent { width, height } = read_map_extent(picture)
  cells = grid.columns.count.round_up(max(grid.columns.count, grid.rows.count).ceil_div(1000))
  pixels_per_unit = F64(width) / F64(cells * grid.columns.cell_size)
  Scale { grid, pixels_per_unit, width: F64(width), height: F64(height) }
}

fn Scale.pixel(self, point: Point) -> Pixel {
  Pixel {
    x: F64(point.x - @grid.columns.start) * @pixels_per_unit,
    y: @height - F64(point.y - @grid.rows.start) * @pixels_per_unit,
  }
}

// The true ends are taken from the same scene in a unit so fine that rounding them does no harm.
test "in any unit, a dip is drawn on its leg between its ends, and numbered halfway" (seed: u64) {
  var rng = random.new(seed)
  input = random_scene(edit rng)
  picture = drawn_in_any_unit(edit rng, input)
  (lines, badges) = (read_dip_lines(picture), read_badges(picture))

  (floors, flown) = checked(converted(input, fine))
  scale = read_scale(picture, floors.grid)
  var count = 0
  for flight in flown {
    verdict = flight.verdict
    waypoints = verdict.route.waypoints.map(waypoint => scale.pixel(waypoint.point))
    for dip in verdict.dips {
      (ends, badge) = (lines[count], badges[count].place)
      for mark in ends + [badge] {
        expect mark.distance_to_line(waypoints[dip.leg - 1], waypoints[dip.leg]) <= 0.1
      }

      (from, to) = (scale.pixel(dip.from.rounded_down()), scale.pixel(dip.to.rounded_down()))
      expect ends.size == 2 and ends[0].is_at(from) and ends[1].is_at(to)
      expect badge.is_at(Pixel { x: (from.x + to.x) / 2.0, y: (from.y + to.y) / 2.0 })
      expect badges[count].words == "{count + 1}"
      count += 1
    }
  }

  expect lines.size == count and badges.size == count
}

// A name goes 12 pixels above its point, unless it would be cut off there.
fn Scale.beside(self, point: Pixel) -> Pixel {
  Pixel {
    x: max(min(point.x, @width - 6.0), 6.0),
    y: max(min(point.y - 12.0, @height - 6.0), 16.0),
  }
}

// The part of an axis between two distances from its start, in pixels, as a single cell.
fn Scale.stretch(self, axis: Axis, low: F64, high: F64) -> Axis {
  length = axis.end() - axis.start
  first = ((low - 0.1) / @pixels_per_unit).to_int_clamped(0, length - 1)
  last = ((high + 0.1) / @pixels_per_unit).to_int_clamped(first + 1, length)
  Axis { start: axis.start + first, count: 1, cell_size: last - first }
}

// Whether a shape or its margin touches any point of the map that a name may be beside.
fn Scale.is_beside(self, name: Pixel, shape: [Point], margin: Int) -> Bool {
  west = if name.x == 6.0 { 0.0 } else { name.x }
  east = if name.x >= @width - 6.0 { @width } else { name.x }
  south = @height - name.y - 12.0
  north = if name.y == 16.0 { @height } else { south }
  (columns, rows) = (@stretch(@grid.columns, west, east), @stretch(@grid.rows, south, north))
  model.touches(shape, margin, Grid { columns, rows }, 0, 0)
}

fn is_on_the_map(shape: [Point], grid: Grid) -> Bool {
  columns = Axis { ..grid.columns, count: 1, cell_size: grid.columns.end() - grid.columns.start }
  rows = Axis { ..grid.rows, count: 1, cell_size: grid.rows.end() - grid.rows.start }
  model.touches(shape, 0, Grid { columns, rows }, 0, 0)
}

test "a mast or a zone is named beside itself, or its margin if it's off the map" (seed: u64) {
  var rng = random.new(seed)
  input = random_scene(edit rng)
  picture = drawn_in_any_unit(edit rng, input)
  Scene { grid, obstacles, .. } = converted(input, fine)
  scale = read_scale(picture, grid)
  names = read_names(picture)
  for obstacle in obstacles {
    name = names.get(obstacle.name) else continue
    shape: List<Point> = match obstacle.shape {
      :mast(tip) => [tip.point]
      :zone(outline, _) => outline
      else => panic("land isn't named")
    }

    margin = if is_on_the_map(shape, grid) { 0 } else { obstacle.margin }
    expect scale.is_beside(name, shape, margin)
    if shape.size == 1 or shape.all(corner => grid.contains(corner)) {
      northmost = shape.sorted_by(corner => (-corner.y, -corner.x))[0]
      expect name.is_at(scale.beside(scale.pixel(northmost)))
    }
  }
}

// A leg is first on the grid at its start, or where it crosses the line of one of the grid's sides.
fn Scale.first_on_the_map(self, from: Point, to: Point) -> Pixel? {
  (across, up, dx, dy) = (@grid.columns, @grid.rows, to.x - from.x, to.y - from.y)
  var shares: List<(Int, Int)> = [(0, 1)]
  for x in [across.start, across.end()] { shares.push(((x - from.x) * dx.sign(), dx.abs())) }
  for y in [up.start, up.end()] { shares.push(((y - from.y) * dy.sign(), dy.abs())) }
  on_the_map = shares.filter(((done, total)) => {
    0 <= done <= total
      and total > 0
      and across.start * total <= from.x * total + dx * done <= across.end() * total
      and up.start * total <= from.y * total + dy * done <= up.end() * total
  })

  share = try on_the_map.map(((done, total)) => F64(done) / F64(total)).sorted_by(it => it).first()
  (a, b) = (@pixel(from), @pixel(to))
  Pixel { x: a.x + share * (b.x - a.x), y: a.y + share * (b.y - a.y) }
}

test "a route is named beside where it's first on the map, and only if it ever is" (seed: u64) {
  var rng = random.new(seed)
  input = random_scene(edit rng)
  picture = drawn_in_any_unit(edit rng, input)
  scale = read_scale(picture, input.grid)
  names = read_names(picture)
  for Route { name, waypoints } in input.routes {
    entries = List.filled_by(
      waypoints.size - 1,
      leg => scale.first_on_the_map(waypoints[leg].point, waypoints[leg + 1].point),
    )

    if entries.filter_map(entry => entry).first() is some(first) {
      expect names.get(name) is some(place) and place.is_at(scale.beside(first))
    } else {
      expect not names.has(name)
    }
  }
}

// Up to 80 small masts and zones in the first 300 columns, and a route or two among them.
fn crowded_scene(edit rng: random.Rng, columns: Int) -> Scene {
  var lines = List<Text>()
  for index in 0..rng.between(20, 80) {
    (x, y, height) = (index * 35 + rng.below(30), rng.below(20), rng.between(1, 30) * 100)
    lines.push(match rng.below(2) {
      0 => "mast o{index} {x},{y},{height}\n"
      else => "zone o{index} {height} {x},{y} {x + 4},{y} {index * 35},9 margin=0 clearance=0\n"
    })
  }

  for index in 0..rng.below(3) {
    spots = List.filled_by(rng.between(2, 4), _ => "{rng.below(3000)},{rng.below(20)},0")
    lines.push("route r{index} {spots.join(" ")}\n")
  }

  scene.read("{settings}grid 0,0 {columns}x2 10\n{lines.join("")}")
}

// The sources that the pixels show, each being the first-ranked in its square of cells.
fn shown_sources(floors: Floors) -> Set<u32> {
  side = floors.grid.columns.count.ceil_div(1000)
  var best = Map<(Int, Int), u32>()
  for row in 0..floors.grid.rows.count {
    for column in 0..floors.grid.columns.count {
      source = floors.peak(column, row).source
      edit kept = best.get_or_insert((column / side, row / side), source)
      kept = min(kept, source)
    }
  }

  Set.of(best.values())
}

// On the wider grid, a pixel may hide the very mast or zone that a dip quotes.
test "each shown zone is outlined, and the highest and the blamed are named, once" (seed: u64) {
  var rng = random.new(seed)
  (floors, flown) = checked(crowded_scene(edit rng, each(300, 4000)))
  picture = svg(floors, flown)
  scale = read_scale(picture, floors.grid)
  (symbols, outlines) = (read_mast_symbols(picture), read_zone_outlines(picture))
  names = read_names(picture)

  blames = report.text(floors, flown)
  shown = shown_sources(floors)
  var higher = 0, marked = List<Point>(), outlined = 0
  for source, obstacle in floors.obstacles {
    if obstacle.shape is :ground(_) { continue }
    is_shown = shown.has(u32(source))
    is_named = (is_shown and higher < 30) or blames.contains("set by {obstacle.name}\n")
    if is_shown { higher += 1 }
    expect names.has(obstacle.name) == is_named
    if obstacle.shape is :mast(tip) and is_named { marked.push(tip.point) }
    if obstacle.shape is :zone(corners, _) and (is_shown or is_named) {
      expect outlines.any(found => [0, 1, 2].all(i => found[i].is_at(scale.pixel(corners[i]))))
      outlined += 1
    }
  }

  expect marked.all(tip => symbols.any(symbol => symbol.is_at(scale.pixel(tip))))
  expect symbols.size == marked.size and outlines.size == outlined
}
