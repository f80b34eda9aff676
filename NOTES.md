# Notes

## Open questions
None.

## Rules that must always hold
1. No cell is lower than any obstacle touching it plus the required clearance. An obstacle touches a cell if it comes within its margin of the cell, even at a single point. Of a sloped triangle, every point within its margin of the cell counts.
2. Each cell names the obstacle that set it, and its floor is what that obstacle needs there, rounded upward to a whole altitude step by less than one step. So making a triangle sloped never raises a floor, and cutting it into smaller ones on the same face changes none.
3. Reordering the input changes nothing in the grid, the picture or the report, with or without `--legs`.
4. A scene with a mistake in it is refused. Stopping partway through a line is a mistake, and so is a zero byte. No shape is skipped, and no margin or clearance is guessed.
5. No floor rests on ground that the author didn't give: an accepted scene has a `ground` line, or terrain touching every cell.
6. A route is called clear only if all of it is on the grid and none of it is below the floor.
7. A leg that's flown level at its figure from `--legs` has no dip, and flown 1 lower it has one. A leg or a route that leaves the grid is never told that it would be clear at some altitude.
8. Every dip is drawn on its own leg, and every name beside a place that its shape or route touches.

## Other rules that a user would notice
### Floors
- A cell includes its edges and corners, so a shape or a route on a boundary touches the cells on both sides.
- Margins are round: a shape is widened by the same distance in every direction. A shape off the grid counts if its margin reaches in.
- A shape with no area is still drawn.
- A zone reaches from the ground to its top, and a route may pass over it.
- With no `ground` line, no cell is named for the ground, land below 0 gets its own floor, and land that's hidden under a mast or a zone still counts as land.

### Reading a scene
- A name is one printable word with no `,`, `=` or `#`. No shape may be named `ground`, even in a scene that has none. An invisible character, such as a joiner, may only follow a character that isn't ASCII.
- A setting that's given twice is refused, even with the same value. So is a number with a fraction, since rounding it could move a shape off a cell.
- A scene may begin with a byte-order mark.
- A comment with a line break other than LF or CR LF in it, such as U+2028, is refused, since it could hide a shape.
- A last line that doesn't end is reported ahead of any other mistake, even if it's only a comment or spaces. The message gives its number, says that the scene may be cut short, and says to end the line if it isn't. An empty file counts as cut short on line 1.
- A zero byte is a mistake on the line that it's in, so a mistake on an earlier line is reported first.
- If some cells have no land, the message counts them, gives the southwest corner of the first in the order of grid.txt, and says to add terrain or a `ground` line.
- A refused scene prints nothing on standard output.
- A run whose output would overwrite its scene is refused, with exit code 2.

### The report
- Flying exactly at the floor is allowed.
- Routes are reported in order of name, and dips are numbered through the whole report.
- A dip that carries on past a waypoint is reported for each leg. Its depth is rounded up.
- A dip quotes the floor and source of the cell where it's deepest. Among cells with the same rounded depth, that's the one with the greatest height plus clearance, and then the first name.
- If a route leaves the grid, the part that's on it is still checked.
- A figure is a floor, so it may be over a billion, which is higher than a waypoint can be.

### The picture
- The bands share out the floors that occur, so they needn't be equally tall.
- Past 1,000 cells a side, a pixel stands for a square of cells, and shows the highest: the one with the greatest height plus clearance, and then the first name.
- A mast or a zone sets a floor in the picture only if a pixel shows one of its cells. One that a dip quotes is marked and named even if none does, and then doesn't count toward the 30.
- Names and dip numbers are never cut off at the map's edge.
- A zone is named at the north end of the part of its outline that's on the map, to within a unit. If none of its outline is, it's named at the map's nearest point, and so is a mast that's off the map.
