# Notes

## Open questions
None.

## Rules that must always hold
1. No cell is lower than any obstacle touching it plus the required clearance. An obstacle touches a cell if it comes within its margin of the cell, even at a single point. A slope never flatters: every point of a sloped triangle that's within its margin of a cell is under that cell's floor by at least its clearance.
2. Heights always round upward to whole altitude steps, and by less than one step.
3. Each cell names the obstacle that set it, and isn't a whole step higher than that obstacle needs there. So making a triangle sloped never raises a floor, and cutting it into smaller ones on the same face changes none.
4. Reordering the input changes nothing in the grid, the picture or the report, with or without `--legs`.
5. A route is called clear only if all of it is on the grid and none of it is below the floor. Nor is a leg or a route that leaves the grid ever told that it would be clear at some altitude.
6. A scene with a mistake in it is refused. No shape is skipped, and no margin or clearance is guessed.
7. No floor rests on ground that the author didn't give: an accepted scene has a `ground` line, or terrain touching every cell.
8. A scene that stops partway through a line is never accepted.
9. A leg that's flown level at its figure from `--legs` has no dip, and flown 1 lower it has one.
10. A scene with a zero byte in it is never accepted.
11. Every dip is drawn on its own leg, and every name beside a place that its shape or route touches.

## Other rules that a user would notice
- A cell includes its edges and corners, so a shape or a route on a boundary touches the cells on both sides.
- Margins are round: a shape is widened by the same distance in every direction. A shape off the grid counts if its margin reaches in.
- A cell's source is the obstacle with the greatest height plus clearance for that cell, before rounding to a step. A tie goes to the name that's first in byte order.
- A level triangle counts as its highest corner, everywhere. So a large, steep one raises its low end too.
- A sloped triangle touches the same cells as a level one. Its height for a cell is that of its highest point within its margin of the cell, rounded up to a whole number. So two slopes that differ there by a fraction may tie.
- A slope stops at its edges. One with no area on the map is a wall, and its upper edge counts.
- A triangle's own `top=` wins over `top terrain`, and with neither it's level. A `top` for a mast or a zone is refused, even `level`.
- A zone reaches from the ground to its top, and a route may pass over it.
- With a `ground` line, flat ground lies under the whole grid, and needs `clearance terrain`. Without one there's no ground: no cell is named for it, land below 0 gets its own floor, and only a triangle with no clearance of its own needs `clearance terrain`.
- With no `ground` line, a cell is bare unless a triangle touches it, margin included. Masts and zones don't count, but land that's hidden under them does. A scene with a bare cell is refused. The message counts them, gives the southwest corner of the first in the order of grid.txt, and says to add terrain or a `ground` line.
- A shape with no area is still drawn.
- A name is one printable word with no `,`, `=` or `#`. No shape may be named `ground`, even in a scene that has none. An invisible character, such as a joiner, may only follow a character that isn't ASCII. Names are compared byte for byte, so two that look alike may still differ.
- Lines end with LF or CR LF. A comment with any other line break in it, such as U+2028, is refused, since it could hide a shape.
- A zero byte is a mistake on the line that it's in, so a mistake on an earlier line is reported first.
- The last line has to end too, even if it's only a comment or spaces. If it doesn't, the message gives its number, says that the scene may be cut short, and says to end the line if it isn't. That's reported ahead of any other mistake, and an empty file counts as cut short on line 1.
- A setting or a name that's given twice is refused, even with the same value. So is a number with a fraction, since rounding it could move a shape off a cell.
- The grid has at most a billion cells. The whole of it has to lie within a billion of 0, like every other position.
- Flying exactly at the floor is allowed.
- Routes are reported in order of name. A dip is an unbroken part of one leg, so one that carries on past a waypoint is reported for each leg. The report rounds its ends down, and its depth up.
- A dip quotes the floor and source of the cell where it's deepest. Among cells with the same rounded depth, that's the one with the greatest height plus clearance, and then the first name.
- If a route leaves the grid, the part that's on it is still checked.
- With `--legs`, each route's lines are followed by one for each leg and one for the whole route, even if it's clear or has only one leg. The option changes nothing else.
- A leg's figure is the highest floor among the cells that it touches, whatever its waypoints' heights, and the whole route's is the highest of its legs'. Among cells with the same floor, the name comes from the one with the greatest height plus clearance, and then the first name.
- A figure is a floor, so it may be over a billion, which is higher than a waypoint can be.
- The picture's bands share out the floors that occur, so they needn't be equally tall. Past 1,000 cells a side, a pixel stands for a square of cells, and shows the highest: the one with the greatest height plus clearance, and then the first name.
- A mast or a zone sets a floor in the picture only if a pixel shows one of its cells. One that a dip quotes is marked and named even if none does, and then doesn't count toward the 30.
- Names and dip numbers are never cut off at the map's edge, but those at the same place cover each other.
- A zone is named at the north end of the part of its outline that's on the map, to within a unit. If none of its outline is, it's named at the map's nearest point, and so is a mast that's off the map.
- The grid and the picture are each replaced whole, the grid first.
- A refused scene prints nothing on standard output, and leaves earlier output as it was.
