// Finds exactly how high a sloped triangle gets within its margin of a cell.
//
// That's where its plane is highest near the cell, if that place is in the triangle. Otherwise it's
// on an edge, as it always is for a wall.
part proofs/slopes

import ./edges { Edge }
import ./faces { Face, face_of, leftward }
import ./grid { Square }
import ./planes { Plane }
import ./space { Margin, Spot }
import ./touching { Area, area_of }

pub type Slope { plane: Plane?, edges: [Edge; 3], pub readonly face: ProofOnly<Face> }
  claim is_plane_of(@plane, @face) and are_edges_of(@edges, @face)

pub fn Slope.new(corners: [Spot; 3], margin: Margin) -> Slope {
  claim result.face == face_of(corners, margin)

  (a, b, c) = (corners[0], corners[1], corners[2])
  Slope {
    plane: Plane.of(corners, margin),
    edges: [Edge(a, b, margin), Edge(b, c, margin), Edge(c, a, margin)],
    face: proof_only(face_of(corners, margin)),
  }
}

// The lowest whole height, from `least` up, that the triangle doesn't rise above near the square.
// This is quickest when the answer is `least`.
pub fn Slope.height(self, square: Square, least: Int) -> Int {
  spec area = area_of(square)

  claim @face.ends_at(area, least, result)

  proof the_plane_stands_for_the_face(@plane, @face, area)
  if @plane is some(plane) and plane.height(square, least) is some(height) { return height }

  first = @edges[0].height(square, least)
  second = @edges[1].height(square, first)
  third = @edges[2].height(square, second)
  proof the_highest_edge_decides(@edges, @face, area, least, first, second, third)
  third
}
