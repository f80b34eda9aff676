// What's drawn over the picture's bands: masts, zones, routes and their dips.
import markup
import ./obstacles { Obstacle }
import ./routes { Verdict }
import ./space { Point }

// More than this would hide the map.
const max_landmarks = 30

const ink = "#16202b"
const dip_color = "#e0102f"

// Places a point on a map whose southwest corner is `origin`.
pub data Projection { origin: Point, pixels_per_unit: F64, width: Int, height: Int }

fn Projection.pixel(self, point: Point) -> (F64, F64) {
  x = F64(point.x - @origin.x) * @pixels_per_unit
  (x, F64(@height) - F64(point.y - @origin.y) * @pixels_per_unit)
}

fn pair(x: F64, y: F64) -> Text { "{x.to_fixed(1)},{y.to_fixed(1)}" }

fn Projection.points(self, points: [Point]) -> Text {
  points.map(point => @pixel(point)).map(((x, y)) => pair(x, y)).join(" ")
}

// A name above a point. It's moved onto the map if need be, and runs toward the middle.
fn Projection.label(self, point: Point, name: Str) -> Html {
  (x, y) = @pixel(point)
  place = pair(max(min(x, F64(@width - 6)), 6.0), max(min(y - 12.0, F64(@height - 6)), 16.0))
  anchor = if x > F64(@width) / 2.0 { "end" } else { "start" }
  "<text transform='translate({place})' text-anchor='{anchor}' fill='{ink}' stroke='#fff' stroke-width='3' paint-order='stroke'>{name}</text>\n"
}

pub fn mast_symbol(place: Str) -> Html {
  "<path transform='translate({place})' d='M0 -8l6 12h-12z' fill='{ink}' stroke='#fff'/>\n"
}

pub fn zone_line(points: Str) -> Html {
  "<polygon points='{points}' fill='none' stroke='#fff' stroke-width='3'/><polygon points='{points}' fill='none' stroke='#2456c4' stroke-width='1.5'/>\n"
}

pub fn route_line(points: Str) -> Html {
  "<polyline points='{points}' fill='none' stroke='#fff' stroke-width='4'/><polyline points='{points}' fill='none' stroke='{ink}' stroke-width='2'/>\n"
}

// The round ends show a dip that has no length.
pub fn dip_line(points: Str) -> Html {
  "<polyline points='{points}' stroke='{dip_color}' stroke-width='7' stroke-linecap='round'/>\n"
}

fn dip_badge(place: Str, number: Int) -> Html {
  "<g transform='translate({place})'><circle r='10' fill='#fff' stroke='{dip_color}' stroke-width='2'/><text y='4' text-anchor='middle' font-size='11' font-weight='bold' fill='{dip_color}'>{number}</text></g>\n"
}

// Marks and names the masts and zones among the sources, as far as `max_landmarks` allows.
pub fn landmarks(map: Projection, obstacles: [Obstacle], sources: [u32]) -> List<Html> {
  var symbols = List<Html>(), labels = List<Html>()
  for source in sources {
    if labels.size == max_landmarks { break }
    obstacle = obstacles[source]
    match obstacle.shape {
      :ground(_) | :terrain(_) => {}
      :mast(tip) => {
        symbols.push(mast_symbol(map.points([tip.point])))
        labels.push(map.label(tip.point, obstacle.name))
      }
      :zone(outline, _) => {
        northmost = outline.max_by(point => (point.y, point.x)) else panic("an outline has corners")
        symbols.push(zone_line(map.points(outline)))
        labels.push(map.label(northmost, obstacle.name))
      }
    }
  }

  symbols + labels
}

// Draws each route, with its name at its start. Dips have the same numbers as in the report.
pub fn flights(map: Projection, verdicts: [Verdict]) -> List<Html> {
  var lines = List<Html>(), labels = List<Html>(), dips = List<Html>(), badges = List<Html>()
  for verdict in verdicts {
    points = verdict.route.waypoints.map(waypoint => waypoint.point)
    lines.push(route_line(map.points(points)))
    labels.push(map.label(points[0], verdict.route.name))
    for dip in verdict.dips {
      middle = Point { x: (dip.from.x + dip.to.x) / 2, y: (dip.from.y + dip.to.y) / 2 }
      dips.push(dip_line(map.points([dip.from, dip.to])))
      badges.push(dip_badge(map.points([middle]), dips.size))
    }
  }

  lines + labels + dips + badges
}
