// What stands on the land, the floor that each obstacle needs, and which one a cell is named for.
import ./faces { Face, face_of }
import ./space { Clearance, Height, Margin, Outline, Point, Spot, Step, max_number }
import ./touching { Area, WideTriangle, polygon_touches }

pub type Shape =
  | ground(Height)  // Flat land or sea, under the whole grid.
  | terrain([Spot; 3])
  | mast(Spot)
  | zone(outline: Outline, top: Height)  // A restricted polygon.

// A level shape counts as its highest point everywhere. A sloped one counts, for each cell, as its
// highest point within its margin of that cell.
pub type Top = level | sloped

pub data Obstacle {
  name: Text,
  shape: Shape,
  margin: Margin,
  clearance: Clearance,
  top: Top = :level,
} where top is :level or shape is :terrain(_)

// Whether any of the area is within the margin of the obstacle.
pub spec fn Obstacle.touches(self, area: Area) -> Bool {
  match @shape {
    :ground(_) => true
    :terrain([a, b, c]) =>
      WideTriangle { a: a.point, b: b.point, c: c.point, margin: @margin }.touches(area)
    :mast(tip) =>
      WideTriangle { a: tip.point, b: tip.point, c: tip.point, margin: @margin }.touches(area)
    :zone(outline, _) => polygon_touches(outline, @margin, area)
  }
}

// Whether no part of the shape is above the altitude.
pub spec fn Shape.stays_under(self, altitude: Int) -> Bool {
  match self {
    :ground(height) => height <= altitude
    :terrain(corners) => every corner in corners { corner.height <= altitude }
    :mast(tip) => tip.height <= altitude
    :zone(_, top) => top <= altitude
  }
}

pub fn Shape.highest(self) -> Height {
  match self {
    :ground(height) => height
    :terrain([a, b, c]) => max(a.height, max(b.height, c.height))
    :mast(tip) => tip.height
    :zone(_, top) => top
  }
}

pub spec fn Obstacle.slope(self) -> Face? {
  if @top is :sloped and @shape is :terrain(corners) { face_of(corners, @margin) } else { none }
}

// Whether no part of the obstacle that counts for the area is above the altitude.
pub spec fn Obstacle.stays_under(self, area: Area, altitude: Int) -> Bool {
  if @slope() is some(face) {
    not face.rises_above(area, altitude)
  } else {
    @shape.stays_under(altitude)
  }
}

// The obstacle's height for an area that it touches.
pub spec fn Obstacle.height_for(self, area: Area) -> Int {
  opaque

  claim -max_number <= result <= @shape.highest()
  claim if @top is :level { result == @shape.highest() }

  if @slope() is some(face) { face.height_near(area) } else { @shape.highest() }
}

// That's the lowest whole height that it stays under.
pub proof fn stays_under_from_its_height(obstacle: Obstacle, area: Area, altitude: Int) {
  require obstacle.touches(area)

  claim obstacle.stays_under(area, altitude) == (altitude >= obstacle.height_for(area))

  if obstacle.slope() is some(face) { faces.rises_to_its_height(face, area, altitude) }
}

pub spec fn Obstacle.altitude_for(self, area: Area) -> Int { @height_for(area) + @clearance }

// Of two obstacles that touch a cell, the one that beats the other there sets it.
pub spec fn Obstacle.beats(self, other: Obstacle, area: Area) -> Bool {
  (mine, theirs) = (@altitude_for(area), other.altitude_for(area))
  mine > theirs or (mine == theirs and @name < other.name)
}

// The lowest altitude that clears all of the obstacle, before it's rounded to a step.
pub fn Obstacle.required_altitude(self) -> Int { @shape.highest() + @clearance }

// The floor for a cell where the obstacle is `drop` below its highest point.
pub fn Obstacle.floor(self, step: Step, drop: u32 = 0) -> Int {
  // The floor is a whole step that clears the shape, less the drop, and the step below it doesn't.
  claim result % step == 0
  claim @shape.stays_under(result + drop - @clearance)
  claim not @shape.stays_under(result + drop - step - @clearance)
  claim never panics

  (@required_altitude() - drop).round_up(step)
}

// Of two level obstacles that touch a cell, the one that outranks the other sets it. Names settle a
// tie, because the order of the input mustn't.
pub fn Obstacle.outranks(self, other: Obstacle) -> Bool {
  mine = @required_altitude()
  theirs = other.required_altitude()
  mine > theirs or (mine == theirs and @name < other.name)
}

// Obstacles with different names can be ranked in only one way.
pub proof fn the_ranking_has_no_ties(a: Obstacle, b: Obstacle, c: Obstacle) {
  claim if a.name != b.name { a.outranks(b) != b.outranks(a) }
  claim if a.outranks(b) and b.outranks(c) { a.outranks(c) }
}

pub spec fn is_ranked(obstacles: [Obstacle]) -> Bool {
  every later in 0..obstacles.size {
    every earlier in 0..later { not obstacles[later].outranks(obstacles[earlier]) }
  }
}

// Sorts the obstacles so that each outranks those after it.
pub fn ranked(take obstacles: List<Obstacle>) -> List<Obstacle> {
  claim is_permutation(result, old obstacles)
  claim is_ranked(result)

  obstacles.sort_with((a, b) => a.outranks(b))
  obstacles
}
