// Finds exactly how high a sloped triangle gets within its margin of a cell.
//
// That's where its plane is highest near the cell, if that place is in the triangle. Otherwise it's
// on an edge, as it always is for a wall.
import ./edges { Edge }
import ./grid { Square }
import ./planes { Plane }
import ./space { Margin, Spot }

pub type Slope { plane: Plane?, edges: [Edge; 3] }

pub fn Slope.new(corners: [Spot; 3], margin: Margin) -> Slope {
  (a, b, c) = (corners[0], corners[1], corners[2])
  Slope {
    plane: Plane.of(corners, margin),
    edges: [Edge(a, b, margin), Edge(b, c, margin), Edge(c, a, margin)],
  }
}

// The lowest whole height, from `least` up, that the triangle doesn't rise above near the square.
// This is quickest when the answer is `least`.
pub fn Slope.height(self, square: Square, least: Int) -> Int {
  if @plane is some(plane) and plane.height(square, least) is some(height) { return height }

  var height = least
  for edge in @edges { height = edge.height(square, height) }
  height
}
