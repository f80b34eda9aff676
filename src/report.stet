// Says in words how each route fared. Dips are numbered through the whole report.
import ./floors { Floors, Peak }
import ./routes { Dip, Figure, Figures, Verdict }

fn source_name(floors: Floors, peak: Peak) -> Str { floors.obstacles[peak.source].name }

fn describe(floors: Floors, dip: Dip) -> Text {
  (from, to) = (dip.from.rounded_down(), dip.to.rounded_down())
  place = "from {from.x},{from.y} to {to.x},{to.y}"
  floor = floors.floor_of(dip.worst.peak)
  source = source_name(floors, dip.worst.peak)
  "on leg {dip.leg}, {place}, at worst {dip.worst.depth} below the floor of {floor} set by {source}"
}

// What leaves the grid is never called clear, at any altitude.
fn describe_figure(floors: Floors, figure: Figure) -> Text {
  peak = figure.peak else return "is off the grid, where no floor is known"
  (floor, source) = (floors.floor_of(peak), source_name(floors, peak))
  if figure.leaves_grid {
    "leaves the grid, where no floor is known; "
      + "on the grid its highest floor is {floor}, set by {source}"
  } else {
    "would be clear at {floor} or above, set by {source}"
  }
}

// If there are `figures`, they're for the same routes as the verdicts, in the same order.
pub fn text(floors: Floors, verdicts: [Verdict], figures: List<Figures>?) -> Text {
  var report = "", dip_number = 0
  for index, verdict in verdicts {
    name = verdict.route.name
    if verdict.is_clear() { report.add("{name}: clear\n") }
    for dip in verdict.dips {
      dip_number += 1
      report.add("{name}: dip {dip_number} {describe(floors, dip)}\n")
    }

    for waypoint in verdict.off_grid {
      report.add("{name}: waypoint {waypoint} is off the grid, where no floor is known\n")
    }

    if figures is some(by_route) {
      for at, leg in by_route[index].legs {
        report.add("{name}: leg {at + 1} {describe_figure(floors, leg)}\n")
      }

      report.add("{name}: the whole route {describe_figure(floors, by_route[index].whole)}\n")
    }
  }

  report
}
