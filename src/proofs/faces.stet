// Facts about faces that don't depend on how their heights are found.
part of faces

pub proof fn rises_by(face: Face, walk: Walk, area: Area, altitude: Int) {
  require face.outline().leads_into(walk, area), face.starts_above(walk, altitude)

  claim face.rises_above(area, altitude)
}

pub spec fn Face.lowest(self) -> Int { min(@a.height, min(@b.height, @c.height)) }

pub spec fn Face.highest(self) -> Int { max(@a.height, max(@b.height, @c.height)) }

proof fn starts_between_its_corners(face: Face, walk: Walk, altitude: Int) {
  require face.outline().allows(walk)

  claim if altitude < face.lowest() { face.starts_above(walk, altitude) }
  claim if altitude >= face.highest() { not face.starts_above(walk, altitude) }
}

pub proof fn rises_between_its_corners(face: Face, area: Area) {
  claim every altitude: Int {
    if face.rises_above(area, altitude) {
      altitude < face.highest() and face.outline().touches(area)
    }
  } by {
    prove every walk: Walk {
      if face.outline().leads_into(walk, area) and face.starts_above(walk, altitude) {
        altitude < face.highest() and face.outline().touches(area)
      }
    } by {
      starts_between_its_corners(face, walk, altitude)
      touching.touches_by(face.outline(), walk, area)
    }
  }

  claim every altitude: Int {
    if altitude < face.lowest() and face.outline().touches(area) {
      face.rises_above(area, altitude)
    }
  } by {
    prove every walk: Walk {
      if face.outline().leads_into(walk, area) { face.rises_above(area, altitude) }
    } by {
      starts_between_its_corners(face, walk, altitude)
      rises_by(face, walk, area, altitude)
    }
  }
}

pub proof fn rises_above_lower(face: Face, area: Area, altitude: Int, lower: Int) {
  claim if lower <= altitude and face.rises_above(area, altitude) { face.rises_above(area, lower) }

  prove every walk: Walk {
    if lower <= altitude
        and face.outline().leads_into(walk, area)
        and face.starts_above(walk, altitude) {
      face.rises_above(area, lower)
    }
  } by {
    mul_monotonic(lower, altitude, walk.a + walk.b + walk.c)
    rises_by(face, walk, area, lower)
  }
}
