// Finds exactly how high a sloped triangle's edge gets within its margin of a cell.
//
// The place where the edge leaves the margin may be irrational, but the place where it passes a
// whole height never is. So this searches the whole heights, and needs no square root.
part proofs/edges

import ./faces { Face }
import ./grid { Square }
import ./space { Margin, Spot, max_number }
import ./touching { Area, Walk, area_of }
import ./widened { Widened }

pub type Edge { low: Spot, high: Spot, margin: Margin, outline: Widened }
  claim @low.height <= @high.height
  claim every area: Area {
    @outline.shape.touches(area) == @face().outline().touches(area)
  }

pub spec fn Edge.face(self) -> Face { faces.edge(@low, @high, @margin) }

// How far a place is outside a range along one axis, and how fast that changes just beyond it.
type Gap { size: Int, drift: Int }

inline fn Gap.new(position: Int, heading: Int, low: Int, high: Int) -> Gap {
  claim is_gap(result.size, result.drift, position, heading, low, high)

  stays_inside = low <= position <= high
    and not (position == low and heading < 0)
    and not (position == high and heading > 0)
  Gap {
    size: position - min(max(position, low), high),
    drift: if stays_inside { 0 } else { heading },
  }
}

pub fn Edge.new(one: Spot, other: Spot, margin: Margin) -> Edge {
  claim result.face().is_like(faces.edge(one, other, margin))

  (low, high) = if one.height <= other.height { (one, other) } else { (other, one) }
  Edge { low, high, margin, outline: Widened.segment(low.point, high.point, margin) }
}

// The gap along one axis where the edge passes a height, times the edge's whole rise.
inline fn Edge.gap(self, height: Int, from: Int, to: Int, low: Int, high: Int) -> Gap {
  rise = @high.height - @low.height
  Gap(from * rise + (to - from) * (height - @low.height), to - from, low * rise, high * rise)
}

// Whether the edge, just above a height that it climbs through, is within the margin of the square
// or is still getting closer.
inline fn Edge.has_yet_to_leave(self, square: Square, height: Int) -> Bool {
  proved require @low.height <= height < @high.height

  claim if @face().rises_above(area_of(square), height) { result }
  claim if result and @face().outline().touches(area_of(square)) {
    @face().rises_above(area_of(square), height)
  }

  x = @gap(height, @low.point.x, @high.point.x, square.west, square.east)
  y = @gap(height, @low.point.y, @high.point.y, square.south, square.north)
  reach = @margin * (@high.height - @low.height)
  excess = i128(x.size) * x.size + i128(y.size) * y.size - i128(reach) * reach
  proof the_gaps_decide(@face(), area_of(square), height, Gaps {
    x: x.size,
    y: y.size,
    x_drift: x.drift,
    y_drift: y.drift,
  })

  excess < 0
    or i128(x.size) * x.drift + i128(y.size) * y.drift < 0
    or (excess == 0 and x.drift == 0 and y.drift == 0)
}

// The lowest whole height, from `least` up, that the edge doesn't rise above near the square.
pub fn Edge.height(self, square: Square, least: Int) -> Int {
  spec face = @face()
  spec area = area_of(square)

  claim face.ends_at(area, least, result)

  proof faces.rises_between_its_corners(face, area)
  if least >= @high.height { return least }
  if least >= @low.height and not @has_yet_to_leave(square, least) { return least }
  if not @outline.touches(square) { return least }

  var low = max(least + 1, @low.height), high: Int = @high.height
  while low < high {
    invariant least < low <= high <= @high.height and low >= @low.height
    invariant face.rises_above(area, low - 1) and not face.rises_above(area, high)

    middle = low + (high - low) / 2
    if @has_yet_to_leave(square, middle) { low = middle + 1 } else { high = middle }
  }

  low
}
