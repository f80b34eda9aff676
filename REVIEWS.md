# Reviews

## 2027-01-09, of e847000
I found no wrong floor, source, verdict or figure. There are two lesser bugs, and six gaps for the owner to decide.

### What I tried
- About 10,000 random scenes against a model of my own, in exact fractions. They had slopes, walls, self-crossing zones, ties, holes, odd names, routes off the grid, and numbers up to a billion. Each ran in two orders, with and without `--legs`. grid.txt, the report and the exit code always matched, and the picture was well-formed and the same in both orders.
- A scene cut at every byte within a line, given twice over, read from a pipe or a link, or replaced during the run. Output fed back as a scene, linked folders, odd paths, two runs into one folder, and a run killed while saving.
- A million sloped triangles with a margin of 300 cells (3 s), a zone of a million corners (6 s), a million crowded masts (18 s), and 100,000 routes (2 s). A billion sloped cells took 20 s and 8 GB, or as a single row, 105 s and 12 GB.
- I read the picture's SVG, but had nothing to display it with.

### Bug 1: with a coarse unit, the picture draws a dip off its route, even on a clear one
This scene is in kilometers. README.md allows any unit.

    grid 0,0 10x4 1
    step 100
    ground 0
    clearance terrain 1000
    zone Z 3000 5,0 6,0 6,4 5,4 margin=0 clearance=0
    route High 0,1,4000 10,1,4000
    route Low 0,1,2000 10,2,2000

**Right answer:** High is clear, and Low dips from 4,1.4 to 7,1.7. SPEC.md has the command mark where routes dip, and README.md says that the picture shows "the routes, and their dips in red". So the red line belongs on Low, from pixel 400,260 to 700,230, with its number at 550,245. That's where it is when the same scene is written in meters. NOTES.md lets the report round a dip's ends down, but a red line on the wrong route misleads whoever reads the chart.

**What it did:** the report rightly calls High clear. But picture.svg has the red line from 400,300 to 700,300, and its number at 500,300. Both lie exactly on High, and no part of Low is red.

### Bug 2: a folder whose path ends in `/.` is refused
    mkdir out
    clearance demo/island.scene out/.

A script gets such a path from `"$base/$dir"` when `dir` is `.`. `./.` and `"$PWD/."` fail too.

**Right answer:** save both files in out, print the report and exit with 1, as it does for `out` and `out/./`. It's the same writable folder, and `.` alone works too.

**What it did:** it saved nothing, printed no report, and exited with 3. The message doesn't name the folder:

    clearance: "(an invalid path, such as one with a name that's empty, . or .., or contains a slash)": the path or the operation is invalid

### Gaps for the owner to decide
README.md or NOTES.md names or implies each of these. I tried them all. The first three can make a dangerous route clear, with no warning.

1. **A scene that's cut just after a newline is accepted.** The first 26 lines of demo/island.scene have none of its hills, and Northern-Arrival is called clear. Should a scene have to end with a closing line?
2. **A margin hides a hole in the terrain.** This scene has no land from x = 1000 to 3000, but R is clear, and it exits with 0. With the missing `terrain Peak 1000,500,100 3000,500,100 2000,900,5000`, R is 4900 too low. The wider the margin, the larger the hill that can go missing. Should only the triangles themselves count as land?

       grid 0,0 4x1 1000
       step 100
       margin terrain 1000
       clearance terrain 1000
       terrain W 0,0,100 0,1000,100 1000,500,100
       terrain E 4000,0,100 4000,1000,100 3000,500,100
       route R 100,500,1100 3900,500,1100

3. **A zone's loops cancel if they run opposite ways.** On `grid 0,0 5x5 100` with `ground 0` and `clearance terrain 0`, `zone Z 3000 10,10 490,10 490,490 10,490 10,10 10,490 490,490 490,10 margin=0 clearance=0` leaves its middle nine cells at `0:ground`, and a route through them at 100 is clear. That's how to draw a zone with a hole, but NOTES.md's "winds around it at all" could be read as filling it.
4. **Old output can pass for new.** If the picture can't be saved, the new grid has already replaced the old one (exit code 3), and after a refused scene both old files stay (exit code 2). Neither file says which scene it's from.
5. **Names can look alike, or blank.** A mast may be named `grоund` with a Cyrillic о, or just U+2800, the blank Braille pattern. Its floors are right, but a reader can't tell what set them.
6. **`--legs` for a route that leaves the grid** is still the open question in NOTES.md. The lines are as README.md shows them.
