// Why the plane and the edges together give the face's height.
part of slopes

spec fn turned_over(face: Face) -> Face { Face { ..face, b: face.c, c: face.b } }

spec fn is_plane_of(found: Plane?, face: Face) -> Bool {
  if found is some(plane) { return plane.face == face or plane.face == turned_over(face) }
  leftward(face.a.point, face.b.point, face.c.point) == 0
}

spec fn are_edges_of(edges: [Edge; 3], face: Face) -> Bool {
  edges[0].face().is_like(faces.edge(face.a, face.b, face.margin))
    and edges[1].face().is_like(faces.edge(face.b, face.c, face.margin))
    and edges[2].face().is_like(faces.edge(face.c, face.a, face.margin))
}

proof fn the_plane_stands_for_the_face(found: Plane?, face: Face, area: Area) {
  require is_plane_of(found, face)

  claim if found is some(plane) {
    (every altitude: Int {
      plane.face.rises_above(area, altitude) == face.rises_above(area, altitude)
    }) and (face.peaks_on_its_rim(area) or not plane.face.peaks_on_its_rim(area))
  } else {
    face.peaks_on_its_rim(area)
  }

  if found is some(plane) {
    faces.like_faces_rise_alike(plane.face, face, area)
    either_way_rises_alike(face.a, face.b, face.margin, area)
    either_way_rises_alike(face.b, face.c, face.margin, area)
    either_way_rises_alike(face.c, face.a, face.margin, area)
  } else {
    faces.a_wall_peaks_on_its_rim(face, area)
  }
}

proof fn either_way_rises_alike(one: Spot, other: Spot, margin: Margin, area: Area) {
  claim every altitude: Int {
    faces.edge(one, other, margin).rises_above(area, altitude)
      == faces.edge(other, one, margin).rises_above(area, altitude)
  }

  faces.like_faces_rise_alike(faces.edge(one, other, margin), faces.edge(other, one, margin), area)
}

proof fn the_highest_edge_decides(
  edges: [Edge; 3],
  face: Face,
  area: Area,
  least: Int,
  first: Int,
  second: Int,
  third: Int,
) {
  require are_edges_of(edges, face), face.peaks_on_its_rim(area)
  require Int.min_value() <= third <= Int.max_value()
  require edges[0].face().ends_at(area, least, first)
  require edges[1].face().ends_at(area, first, second)
  require edges[2].face().ends_at(area, second, third)

  claim face.ends_at(area, least, third)

  // No edge rises above the last height, and unless that's `least`, one of them set it.
  faces.rises_with_a_piece(edges[0].face(), faces.edge(face.a, face.b, face.margin), area, third)
  faces.rises_with_a_piece(edges[1].face(), faces.edge(face.b, face.c, face.margin), area, third)
  faces.rises_with_a_piece(edges[2].face(), faces.edge(face.c, face.a, face.margin), area, third)
  faces.rises_above_lower(edges[0].face(), area, third, first)
  faces.rises_above_lower(edges[1].face(), area, third, second)

  // Whichever of the three edges gets that high, the face does too.
  faces.rises_with_a_piece(face, edges[0].face(), area, third - 1)
  faces.rises_with_a_piece(face, edges[1].face(), area, third - 1)
  faces.rises_with_a_piece(face, edges[2].face(), area, third - 1)
}
