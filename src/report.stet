// Says in words how each route fared. Dips are numbered through the whole report.
import ./floors { Floors }
import ./routes { Dip, Verdict }

fn describe(floors: Floors, dip: Dip) -> Text {
  place = "from {dip.from.x},{dip.from.y} to {dip.to.x},{dip.to.y}"
  floor = floors.floor_of(dip.worst.peak)
  source = floors.obstacles[dip.worst.peak.source].name
  "on leg {dip.leg}, {place}, at worst {dip.worst.depth} below the floor of {floor} set by {source}"
}

pub fn text(floors: Floors, verdicts: [Verdict]) -> Text {
  var report = "", dip_number = 0
  for verdict in verdicts {
    name = verdict.route.name
    if verdict.is_clear() { report.add("{name}: clear\n") }
    for dip in verdict.dips {
      dip_number += 1
      report.add("{name}: dip {dip_number} {describe(floors, dip)}\n")
    }

    for waypoint in verdict.off_grid {
      report.add("{name}: waypoint {waypoint} is off the grid, where no floor is known\n")
    }
  }

  report
}
