// Says in words how each route fared.
import ./flights { Flight }
import ./floors { Floors, Peak }
import ./routes { Dip, Figure }

fn source_name(floors: Floors, peak: Peak) -> Str { floors.obstacles[peak.source].name }

fn describe(floors: Floors, dip: Dip) -> Text {
  (from, to) = (dip.from.rounded_down(), dip.to.rounded_down())
  place = "from {from.x},{from.y} to {to.x},{to.y}"
  floor = floors.floor_of(dip.worst.peak)
  source = source_name(floors, dip.worst.peak)
  "on leg {dip.leg}, {place}, at worst {dip.worst.depth} below the floor of {floor} set by {source}"
}

// What leaves the grid is never called clear, at any altitude.
fn describe_figure(floors: Floors, figure: Figure) -> Text {
  peak = figure.peak else return "is off the grid, where no floor is known"
  (floor, source) = (floors.floor_of(peak), source_name(floors, peak))
  if figure.leaves_grid {
    "leaves the grid, where no floor is known; "
      + "on the grid its highest floor is {floor}, set by {source}"
  } else {
    "would be clear at {floor} or above, set by {source}"
  }
}

pub fn text(floors: Floors, flown: [Flight]) -> Text {
  var report = ""
  for flight in flown {
    verdict = flight.verdict
    name = verdict.route.name
    if verdict.is_clear() { report.add("{name}: clear\n") }
    for index, dip in verdict.dips {
      report.add("{name}: dip {flight.dip_number(index)} {describe(floors, dip)}\n")
    }

    for waypoint in verdict.off_grid {
      report.add("{name}: waypoint {waypoint} is off the grid, where no floor is known\n")
    }

    if flight.figures is some(figures) {
      for index, leg in figures.legs {
        report.add("{name}: leg {index + 1} {describe_figure(floors, leg)}\n")
      }

      report.add("{name}: the whole route {describe_figure(floors, figures.whole)}\n")
    }
  }

  report
}
