# Reviews

## 2027-01-09, of e847000
I found no wrong floor, source, verdict or figure. There are two lesser bugs, and six gaps for the owner to decide.

### What I tried
- About 10,000 random scenes against a model of my own, in exact fractions. They had slopes, walls, self-crossing zones, ties, holes, odd names, routes off the grid, and numbers up to a billion. Each ran in two orders, with and without `--legs`. grid.txt, the report and the exit code always matched, and the picture was well-formed and the same in both orders.
- A scene cut at every byte within a line, given twice over, read from a pipe or a link, or replaced during the run. Output fed back as a scene, linked folders, odd paths, two runs into one folder, and a run killed while saving.
- A million sloped triangles with a margin of 300 cells (3 s), a zone of a million corners (6 s), a million crowded masts (18 s), and 100,000 routes (2 s). A billion sloped cells took 20 s and 8 GB, or as a single row, 105 s and 12 GB.
- I read the picture's SVG, but had nothing to display it with.

### Bug 1: with a coarse unit, the picture draws a dip off its route, even on a clear one
This scene is in kilometers. README.md allows any unit.

    grid 0,0 10x4 1
    step 100
    ground 0
    clearance terrain 1000
    zone Z 3000 5,0 6,0 6,4 5,4 margin=0 clearance=0
    route High 0,1,4000 10,1,4000
    route Low 0,1,2000 10,2,2000

**Right answer:** High is clear, and Low dips from 4,1.4 to 7,1.7. SPEC.md has the command mark where routes dip, and README.md says that the picture shows "the routes, and their dips in red". So the red line belongs on Low, from pixel 400,260 to 700,230, with its number at 550,245. That's where it is when the same scene is written in meters. NOTES.md lets the report round a dip's ends down, but a red line on the wrong route misleads whoever reads the chart.

**What it did:** the report rightly calls High clear. But picture.svg has the red line from 400,300 to 700,300, and its number at 500,300. Both lie exactly on High, and no part of Low is red.

### Bug 2: a folder whose path ends in `/.` is refused
    mkdir out
    clearance demo/island.scene out/.

A script gets such a path from `"$base/$dir"` when `dir` is `.`. `./.` and `"$PWD/."` fail too.

**Right answer:** save both files in out, print the report and exit with 1, as it does for `out` and `out/./`. It's the same writable folder, and `.` alone works too.

**What it did:** it saved nothing, printed no report, and exited with 3. The message doesn't name the folder:

    clearance: "(an invalid path, such as one with a name that's empty, . or .., or contains a slash)": the path or the operation is invalid

### Gaps for the owner to decide
README.md or NOTES.md names or implies each of these. I tried them all. The first three can make a dangerous route clear, with no warning.

1. **A scene that's cut just after a newline is accepted.** The first 26 lines of demo/island.scene have none of its hills, and Northern-Arrival is called clear. Should a scene have to end with a closing line?
2. **A margin hides a hole in the terrain.** This scene has no land from x = 1000 to 3000, but R is clear, and it exits with 0. With the missing `terrain Peak 1000,500,100 3000,500,100 2000,900,5000`, R is 4900 too low. The wider the margin, the larger the hill that can go missing. Should only the triangles themselves count as land?

       grid 0,0 4x1 1000
       step 100
       margin terrain 1000
       clearance terrain 1000
       terrain W 0,0,100 0,1000,100 1000,500,100
       terrain E 4000,0,100 4000,1000,100 3000,500,100
       route R 100,500,1100 3900,500,1100

3. **A zone's loops cancel if they run opposite ways.** On `grid 0,0 5x5 100` with `ground 0` and `clearance terrain 0`, `zone Z 3000 10,10 490,10 490,490 10,490 10,10 10,490 490,490 490,10 margin=0 clearance=0` leaves its middle nine cells at `0:ground`, and a route through them at 100 is clear. That's how to draw a zone with a hole, but NOTES.md's "winds around it at all" could be read as filling it.
4. **Old output can pass for new.** If the picture can't be saved, the new grid has already replaced the old one (exit code 3), and after a refused scene both old files stay (exit code 2). Neither file says which scene it's from.
5. **Names can look alike, or blank.** A mast may be named `grоund` with a Cyrillic о, or just U+2800, the blank Braille pattern. Its floors are right, but a reader can't tell what set them.
6. **`--legs` for a route that leaves the grid** is still the open question in NOTES.md. The lines are as README.md shows them.

## 2027-01-09, second review, of 23a4f0f
The code is the same as above, so that review's bugs and gaps are still open. I found no wrong floor, source, verdict or figure either. There are two more lesser bugs, and five more gaps.

### What I tried
- 250 random pictures against their grid.txt and report, on grids up to 12,345 cells long and on both sides of 1,000 cells. Every pixel's color matched the legend, and every dip was drawn where the report puts it. Where each cell had its own pixels, the right number of masts and zones was named. I had nothing to display an SVG with either, so what follows is from its coordinates.
- 4,000 scenes of slopes and routes with extreme numbers, such as powers of two and a billion, looking for exit code 101. None had it.
- Shapes and routes that reach far off the map, more than 30 masts, zeroed bytes in a scene, UTF-16, and an escape code in a name.
- Links inside the output folder, paths with `..` or bytes that aren't UTF-8, a locked folder, full or closed standard output, limits on file size and open files, and a single core.
- Speed: ramps, terraces and nearly flat meshes with margins of over 500 cells (1 to 3 s), half a million triangles with a margin of 926 cells (15 s), 10,000 round zones (0.4 s), a route of a million waypoints (1.4 s), a column of 50 million cells (4 s), and cones (gap 9).

### Bug 3: the picture can put a zone's name on a different zone
    grid 0,0 40x40 1000
    step 100
    ground 0
    clearance terrain 1000
    margin zone 0
    clearance zone 0
    zone Corridor 9000 2000,2000 8000,2000 -40000,60000 -46000,60000
    zone Park 2000 0,30000 12000,30000 12000,40000 0,40000

**Right answer:** Corridor runs off the west edge, and all of it that's on the map is in the southwest corner, below pixel row 700. Its name belongs there. NOTES.md says that the picture names the zones that set a floor in it, and a name is all that tells one outline from another.

**What it did:** it wrote "Corridor" at pixel 6,16, in the northwest corner. That's inside Park, whose outline runs from 0,0 to 300,250, and it's the only name in there, since "Park" starts at 300,16 and runs east. The real Corridor has no name near it. So a reader takes the zone with a floor of 2000 for the one with 9000. grid.txt is right.

A route that starts off the grid has the same trouble. On that grid, `route Arrival -60000,40000,3000 20000,0,3000` enters the map at pixel 0,750, and its name is at 6,16.

### Bug 4: a linked scene is refused when the link is in the output folder
    mkdir library lesson
    cp demo/island.scene library
    cd lesson
    ln -s ../library/island.scene .
    clearance island.scene .

**Right answer:** save both files, print the report and exit with 1. The scene is readable and has no mistake. The same link works with `clearance island.scene out`, and so does `clearance ../library/island.scene .`.

**What it did:** it saved nothing, printed no report, and exited with 2, which says that the command or the scene is wrong. It tells the user to edit package.stet, which is part of the program's source:

    Limits: denied a read of "island.scene", since a symbolic link leads it out of its folder, to "…/library/island.scene". To allow it, list the link itself in package.stet, and no folder above it that the program may edit. …
    clearance: "island.scene": access is denied

A linked folder of scenes fails in the same way, as in `ln -s ../library scenes; clearance scenes/island.scene .`.

### More gaps for the owner to decide
I tried them all. Only the first can make a dangerous route clear.

7. **Zeroed bytes that start in a comment hide the lines that they cover.** A crash or a broken download can leave such a run in a file. Take this scene, in which R is 2000 too low, and overwrite 20 bytes with zeros, starting after `# ma`. The mast becomes part of the comment, R is clear, and it exits with 0. It's rare: the demo was refused whichever whole block of 512 bytes I zeroed. Should a comment with a zero byte be refused, like one with a line break?

       grid 0,0 2x1 1000
       step 100
       ground 0
       clearance terrain 1000
       route R 0,500,1500 2000,500,1500
       # masts
       mast M 500,500,3000 margin=0 clearance=500

8. **Past the 30 highest masts and zones, the rest lose their outlines and symbols too.** NOTES.md speaks only of names. With a wind farm of 30 masts whose floors are 3500, a restricted zone at 3000 has no outline and no name, even when the report blames it for a dip. Its color is right, but it looks like a hill, and the picture doesn't say that anything was left out. Should every zone be outlined, or at least each that a dip quotes?
9. **One finely cut cone can take minutes.** README.md warns of long slopes that overlap, but it's enough that their margins do. On `grid 0,0 4000x4000 10`, I cut a cone with a radius of 19,000 and a height of 5000 into 3,600 sloped triangles that meet at its tip. It took 27 s with a margin of 1852, and 98 s with 9260, against 0.2 s when they're level. With 360 triangles it took 3 s and 11 s.
10. **Nothing limits the picture's size when there are many dips.** 10,000 routes across rough hills made a picture.svg of 350 MB, and one route of a million waypoints made 134 MB.
11. **The output folder has some rules that no page gives.** A run waits without end while anything has the folder locked, so `flock out clearance demo/island.scene out` hangs, though it does say what it's waiting for. And it exits with 3 and "access is denied" if grid.txt is a link to another folder, or if the folder is `new/../out` and `new` doesn't exist yet.
