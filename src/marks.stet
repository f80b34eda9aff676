// What's drawn over the picture's bands: masts, zones, routes and their dips.
import markup
import parallel
import ./anchors
import ./flights { Flight }
import ./grid { Grid }
import ./landmarks { Landmarks }
import ./obstacles { Obstacle, Shape }
import ./space { ExactPoint, Point }

// In pixels. No letter is taken to be wider than this.
pub const font_size = 13

const ink = "#16202b"
const dip_color = "#e0102f"

// Places a point on a map of the grid.
pub data Projection { grid: Grid, pixels_per_unit: F64, width: Int, height: Int }

pub data Marks {
  // These may reach far past the map, and have to be cut off at its edges.
  shapes: List<Html> = [],
  // These mustn't be cut off, however small the map is.
  labels: List<Label> = [],
  dips: List<Html> = [],
  badges: List<Html> = [],
}

pub data Label { point: ExactPoint, name: Text }

fn Projection.pixel(self, point: ExactPoint) -> (F64, F64) {
  east = F64(point.x - point.scale * @grid.columns.start) / F64(point.scale)
  north = F64(point.y - point.scale * @grid.rows.start) / F64(point.scale)
  (east * @pixels_per_unit, F64(@height) - north * @pixels_per_unit)
}

fn pair(x: F64, y: F64) -> Text { "{x.to_fixed(1)},{y.to_fixed(1)}" }

fn Projection.points(self, points: [Point]) -> Text {
  points.map(point => @pixel(point.exact())).map(((x, y)) => pair(x, y)).join(" ")
}

// A name above a point. It's moved to the map if need be, and runs toward the middle of the room.
fn Projection.label(self, label: Label, room: Int) -> Html {
  (x, y) = @pixel(label.point)
  place = pair(max(min(x, F64(@width - 6)), 6.0), max(min(y - 12.0, F64(@height - 6)), 16.0))
  anchor = if min(x, F64(@width)) > F64(room) / 2.0 { "end" } else { "start" }
  "<text transform='translate({place})' text-anchor='{anchor}' fill='{ink}' stroke='#fff' stroke-width='3' paint-order='stroke'>{label.name}</text>\n"
}

pub fn mast_symbol(place: Str) -> Html {
  "<path transform='translate({place})' d='M0 -8l6 12h-12z' fill='{ink}' stroke='#fff'/>\n"
}

pub fn zone_line(points: Str) -> Html {
  "<polygon points='{points}' fill='none' stroke='#fff' stroke-width='3'/><polygon points='{points}' fill='none' stroke='#2456c4' stroke-width='1.5'/>\n"
}

pub fn route_line(points: Str) -> Html {
  "<polyline points='{points}' fill='none' stroke='#fff' stroke-width='4'/><polyline points='{points}' fill='none' stroke='{ink}' stroke-width='2'/>\n"
}

// The round ends show a dip that has no length.
pub fn dip_line(points: Str) -> Html {
  "<polyline points='{points}' stroke='{dip_color}' stroke-width='7' stroke-linecap='round'/>\n"
}

fn dip_badge(place: Str, number: Int) -> Html {
  "<g transform='translate({place})'><circle r='10' fill='#fff' stroke='{dip_color}' stroke-width='2'/><text y='4' text-anchor='middle' font-size='11' font-weight='bold' fill='{dip_color}'>{number}</text></g>\n"
}

fn Projection.landmark(self, shape: Shape) -> Html {
  match shape {
    :ground(_) | :terrain(_) => panic("land isn't a landmark")
    :mast(tip) => mast_symbol(@points([tip.point]))
    :zone(outline, _) => zone_line(@points(outline))
  }
}

fn Marks.add_landmarks(edit self, map: Projection, obstacles: [Obstacle], chosen: Landmarks) {
  @shapes.append(parallel.map(chosen.drawn, source => map.landmark(obstacles[source].shape)))
  for source in chosen.named {
    point = match obstacles[source].shape {
      :ground(_) | :terrain(_) => panic("land isn't a landmark")
      :mast(tip) => tip.point.exact()
      :zone(outline, _) => anchors.of_zone(map.grid, outline)
    }

    @labels.push(Label { point, name: obstacles[source].name })
  }
}

// Draws and names a route, and draws and numbers its dips.
fn Marks.add_flight(edit self, map: Projection, flight: Flight) {
  verdict = flight.verdict
  points = verdict.route.waypoints.map(waypoint => waypoint.point)
  @shapes.push(route_line(map.points(points)))
  if anchors.of_route(map.grid, verdict.route.waypoints) is some(point) {
    @labels.push(Label { point, name: verdict.route.name })
  }

  for index, dip in verdict.dips {
    ((x1, y1), (x2, y2)) = (map.pixel(dip.from), map.pixel(dip.to))
    @dips.push(dip_line("{pair(x1, y1)} {pair(x2, y2)}"))
    @badges.push(dip_badge(pair((x1 + x2) / 2.0, (y1 + y2) / 2.0), flight.dip_number(index)))
  }
}

pub fn Marks.new(
  map: Projection,
  obstacles: [Obstacle],
  chosen: Landmarks,
  flown: [Flight],
) -> Marks {
  var marks = Marks {}
  marks.add_landmarks(map, obstacles, chosen)
  for flight in flown { marks.add_flight(map, flight) }
  marks
}

// The width that the map and its names need. Any name fits in half of it.
pub fn Marks.room(self, map: Projection) -> Int {
  longest = @labels.map(label => label.name.char_count()).max() else 0
  max(map.width, 2 * longest * font_size)
}

// The names, and over them the dips and their numbers.
pub fn Marks.captions(self, map: Projection) -> List<Html> {
  room = @room(map)
  @labels.map(label => map.label(label, room)) + @dips + @badges
}
