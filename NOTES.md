# Notes

## Open questions
- **How high is a sloping triangle?** The spec says that no cell is lower than "any obstacle touching it". A triangle is taken to be as high as its highest corner, everywhere. That is safe under either reading, but a large, steep triangle raises its low end too. Smaller triangles follow a slope more closely.
- **What is the floor where no shape reaches?** The spec doesn't say. Flat ground lies under the whole grid, at height 0 unless the scene gives another, and it gets the terrain's clearance. So every cell has a floor and a source.
- **Is a restricted polygon closed at every height?** It's taken to reach from the ground up to a top that the author gives, so a route may pass over it.

## Rules that must always hold
1. No cell is lower than any obstacle touching it plus the required clearance. An obstacle touches a cell if it comes within its margin of the cell, even at a single point.
2. Heights always round upward to whole altitude steps, and by less than one step.
3. Each cell names the obstacle that set it, and is no higher than that obstacle needs.
4. Reordering the input changes nothing in the grid, the picture or the report.
5. A route is called clear only if all of it is on the grid and none of it is below the floor.
6. A scene with a mistake in it is refused. No shape is skipped, and no margin or clearance is guessed.
