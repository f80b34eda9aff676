// Gathers what's known of each route, for the report and the picture to share.
import parallel
import ./floors { Floors }
import ./routes { Figures, Route, Verdict }

pub type Flight {
  pub readonly verdict: Verdict,
  // These are only worked out for --legs.
  pub readonly figures: Figures? = none,
  // How many dips the routes before this one have.
  earlier_dips: Int,
}

// The number of the verdict's dip at this index. Dips are numbered from 1, through all the routes.
pub fn Flight.dip_number(self, index: Int) -> Int { @earlier_dips + index + 1 }

// Checks each route against the floors. The flights are in the same order.
pub fn fly(floors: Floors, planned: [Route]) -> List<Flight> {
  var flights =
    parallel.map(planned, route => Flight { verdict: routes.check(floors, route), earlier_dips: 0 })

  var dip_count = 0
  for edit flight in flights {
    flight.earlier_dips = dip_count
    dip_count += flight.verdict.dips.size
  }

  flights
}

pub fn add_figures(floors: Floors, edit flights: [Flight]) {
  flights.parallel_each((_, edit flight) => {
    flight.figures = routes.figures(floors, flight.verdict.route.waypoints)
  })
}
