// Why the highest peak under a leg decides whether it dips.
part of routes

proof fn higher_peaks_have_no_lower_floor(floors: Floors, one: Peak, other: Peak) {
  require floors.is_as_high(one, other)

  claim floors.obstacles[one.source].floor(floors.step, one.drop)
    >= floors.obstacles[other.source].floor(floors.step, other.drop)
}

proof fn dips_by_its_ends(from: Spot, to: Spot, area: Area, floor: Int) {
  claim if dips_over(from, to, area, floor) {
    track_of(from, to).touches(area) and min(from.height, to.height) < floor
  }

  claim if track_of(from, to).touches(area) and max(from.height, to.height) < floor {
    dips_over(from, to, area, floor)
  }

  segments.touches_what_it_passes_over(from.point, to.point, area)
}
