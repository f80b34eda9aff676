# Notes

## Open questions
- **How high is a sloping triangle?** The spec says that no cell is lower than "any obstacle touching it". A triangle is taken to be as high as its highest corner, everywhere. That is safe under either reading, but a large, steep triangle raises its low end too. Smaller triangles follow a slope more closely.
- **What is the floor where no shape reaches?** The spec doesn't say. Flat ground lies under the whole grid, at height 0 unless the scene gives another, and it gets the terrain's clearance. So every cell has a floor and a source. But a hole in the terrain gets that low floor too, with no warning. The alternative is to refuse a scene that leaves a cell bare and has no `ground` line.
- **Is a restricted polygon closed at every height?** It's taken to reach from the ground up to a top that the author gives, so a route may pass over it.
- **Should a scene say where it ends?** It doesn't, so a file that was cut short is accepted if what's left is valid, even in the middle of a height. Requiring a last newline would catch most of those, and a line that counts the shapes and routes would catch more.
- **Should the grid and the picture change together?** Each is replaced whole, the grid first, so a run that fails or is killed may leave a new grid beside an old picture. The alternative is to remove the old picture first, which could leave none.

## Rules that must always hold
1. No cell is lower than any obstacle touching it plus the required clearance. An obstacle touches a cell if it comes within its margin of the cell, even at a single point.
2. Heights always round upward to whole altitude steps, and by less than one step.
3. Each cell names the obstacle that set it, and is no higher than that obstacle needs.
4. Reordering the input changes nothing in the grid, the picture or the report.
5. A route is called clear only if all of it is on the grid and none of it is below the floor.
6. A scene with a mistake in it is refused. No shape is skipped, and no margin or clearance is guessed.

## Other rules that a user would notice
- A cell includes its edges and corners, so a shape or a route on a boundary touches the cells on both sides.
- Margins are round: a shape is widened by the same distance in every direction. A shape off the grid counts if its margin reaches in.
- A cell's source is the obstacle with the greatest height plus clearance, before rounding. A tie goes to the name that's first in byte order.
- A zone may be concave or cross itself. A place is inside if the boundary winds around it at all. A shape with no area is still drawn.
- A name is one printable word with no `,`, `=` or `#`. No shape may be named `ground`. An invisible character, such as a joiner, may only follow a character that isn't ASCII. Names are compared byte for byte, so two that look alike may still differ.
- Lines end with LF or CR LF. A comment with any other line break in it, such as U+2028, is refused, since it could hide a shape.
- A setting or a name that's given twice is refused, even with the same value. So is a number with a fraction, since rounding it could move a shape off a cell.
- The grid has at most a billion cells. The whole of it has to lie within a billion of 0, like every other position.
- Flying exactly at the floor is allowed.
- Routes are reported in order of name. A dip is an unbroken part of one leg, so one that carries on past a waypoint is reported for each leg. Its ends are rounded down, and its depth up.
- If a route leaves the grid, the part that's on it is still checked.
- The picture's bands share out the floors that occur, so they needn't be equally tall. Past 1,000 cells a side, a pixel stands for a square of cells, and shows the highest.
- The picture names the 30 highest masts and zones that set a floor in it. Names and dip numbers are never cut off at the map's edge, but those at the same place cover each other.
- A refused scene leaves earlier output as it was.
