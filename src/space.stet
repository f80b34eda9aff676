// Positions and heights. All are kept in whole numbers, so that no answer depends on a rounding
// error.

// With this limit, the product of two distances fits in an Int, and that of four in an i128.
pub const max_number = 1_000_000_000

// Across the land, x grows to the east and y to the north.
pub type Coordinate = Int where -max_number <= it <= max_number
pub type Margin = Int where 0 <= it <= max_number

pub type Height = Int where -max_number <= it <= max_number
pub type Clearance = Int where 0 <= it <= max_number
pub type Step = Int where 1 <= it <= max_number

pub data Point { x: Coordinate, y: Coordinate }

// The place at x / scale, y / scale, which may lie between whole positions.
pub data ExactPoint { x: i128, y: i128, scale: i128 } where scale > 0

pub fn Point.exact(self) -> ExactPoint { ExactPoint { x: @x, y: @y, scale: 1 } }

pub fn ExactPoint.rounded_down(self) -> Point {
  Point { x: Int(@x.floor_div(@scale)), y: Int(@y.floor_div(@scale)) }
}

// A corner of a terrain triangle, or a waypoint of a route.
pub data Spot { point: Point, height: Height }

// A polygon's corners in order. The last is joined to the first.
pub type Outline = List<Point> where it.size >= 3
