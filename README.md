# clearance
This command works out how low an aircraft may fly over invented land, for an air traffic training simulator. You describe hills, masts, restricted zones and practice routes in a text file, which is called the scene. The command divides the land into a grid of square cells, and gives each cell a floor, which is the lowest acceptable altitude there. Then it tells you where a route dips below the floor.

It always errs on the safe side. Each shape is widened by a margin, and raises every cell that it then touches, even at a single point. The floor is the shape's height plus a clearance, rounded up to a whole step. Each cell also names its source, which is the shape that set its floor.

## A first run
Run these commands at the top of the project. They build the program, write a small scene, and check it.

```sh
stet build -o tmp/clearance
cat > tmp/first.scene <<'END'
grid 0,0 5x3 1000        # southwest corner, columns x rows, size of a cell
step 100                 # floors are multiples of this
ground 0                 # flat land or sea under the whole grid, if there is any
margin terrain 100       # how far to widen each terrain, mast or zone
clearance terrain 1000   # how far above it to stay
margin mast 500
clearance mast 500

terrain Hill 200,200,300 1700,200,400 200,800,1201   # three corners, each X,Y,HEIGHT
mast Beacon 2500,2500,1410                           # X,Y and the height of its tip
zone Range 3000 4200,200 4800,200 4500,900 margin=100 clearance=0   # its top, then 3 or more X,Y
route Climb 500,500,2000 2500,500,2600 2500,2500,2600               # 2 or more X,Y,HEIGHT
route High 0,0,3000 5000,3000,3000
END
tmp/clearance tmp/first.scene tmp/first
```

The last command prints this report. A leg is the part of a route between two waypoints, and a dip is an unbroken part of one leg that's below the floor.

    Climb: dip 1 on leg 1, from 500,500 to 1500,500, at worst 300 below the floor of 2300 set by Hill
    High: clear

It also saves two files in the folder tmp/first. One is picture.svg, which is a map. The other is grid.txt, which repeats the `grid` and `step` lines, and then has a line for each row from north to south, with `FLOOR:SOURCE` for each cell from west to east.

    grid 0,0 5x3 1000
    step 100
    1000:ground 2000:Beacon 2000:Beacon 2000:Beacon 1000:ground
    1000:ground 1000:ground 2000:Beacon 1000:ground 3000:Range
    2300:Hill 2300:Hill 1000:ground 1000:ground 3000:Range

The exit code is 0 if every route is clear, 1 if one dips or leaves the grid, 2 if the command or the scene is wrong, and 3 if the output couldn't be written.

For a larger scene, run `tmp/clearance demo/island.scene tmp/island`.

## Writing a scene
Lines may come in any order, and `#` starts a comment. Numbers are whole, and at most a billion either side of 0. Use one unit for distances and one for heights, such as meters and feet. X grows to the east, and Y to the north.

- All heights are measured from the same zero, such as sea level. A mast's height is not its height above the ground.
- Any shape may end with its own `margin=` and `clearance=`. Otherwise the scene has to give them for its kind. A `ground` line always needs `clearance terrain`.
- Ground is never guessed. With no `ground` line, a terrain triangle or its margin must touch every cell, or the scene is refused. Masts and zones don't count as land.
- A zone may be concave or cross itself. A place is inside if the boundary winds around it, even twice, but loops cancel where they run opposite ways. So to draw a hole, go around the outside one way and around the hole the other, as in `10,10 490,10 490,490 10,490 10,10 90,90 90,410 410,410 410,90 90,90`. The line between the two loops is part of the zone.
- No two shapes may share a name, and nor may two routes. A route may have the same name as a shape.
- A route climbs or descends steadily between waypoints.
- Every line must end with LF or CR LF. If the last one doesn't, the scene is refused, since it may be cut short.
- A zero byte is refused anywhere, even in a comment, since a crash can leave a run of them that hides a line.

### Level and sloped triangles
A terrain triangle's top is level or sloped. Both kinds touch the same cells.

- A **level** triangle counts as its highest corner, in every cell that it touches.
- A **sloped** triangle is the flat face between its corners. Its height for a cell is that of its highest point within its margin of that cell, rounded up to a whole number. The face stops at its edges. If it has no area on the map it's a wall, and its upper edge counts.

The line `top terrain sloped` or `top terrain level` sets every triangle's top, and with no such line they're level. A triangle may end with its own `top=sloped` or `top=level`, which wins. A `top` for a mast or a zone is refused.

    grid 0,0 4x1 1000
    step 100
    margin terrain 0
    clearance terrain 1000
    top terrain sloped
    terrain Ramp 0,0,0 0,1000,0 4000,500,2000

That ramp rises to the east, and its floors are `1500:Ramp 2000:Ramp 2500:Ramp 3000:Ramp`. With `top=level` at the end of its line, all four are `3000:Ramp`. Where slopes cross, or one sinks under the ground, each cell goes to whichever is higher there, with its clearance.

## Finding how high each leg has to be
Add `--legs`, before or after the scene and the folder, to learn the lowest altitude at which each leg and each whole route would be clear. The option only adds lines to the report.

```sh
tmp/clearance --legs tmp/first.scene tmp/first
```

That prints:

    Climb: dip 1 on leg 1, from 500,500 to 1500,500, at worst 300 below the floor of 2300 set by Hill
    Climb: leg 1 would be clear at 2300 or above, set by Hill
    Climb: leg 2 would be clear at 2000 or above, set by Beacon
    Climb: the whole route would be clear at 2300 or above, set by Hill
    High: clear
    High: leg 1 would be clear at 2300 or above, set by Hill
    High: the whole route would be clear at 2300 or above, set by Hill

That altitude is called the figure. A leg's figure is the highest floor among the cells that it touches, even at a single point, and the whole route's is the highest of its legs' figures. The waypoints' heights play no part. The name is that cell's source. Among cells with the same floor, it's the one with the greatest height plus clearance, and then the first name.

No altitude makes a leg or a route clear if it leaves the grid. Its line says so, and gives the figure for the part that's on the grid, if there is one:

    Out: leg 2 leaves the grid, where no floor is known; on the grid its highest floor is 1000, set by ground
    Out: leg 3 is off the grid, where no floor is known

## Reading the picture
picture.svg shows the floors in up to 12 bands of color, with the routes, and their dips in red. Each dip is drawn between its true ends, which the report rounds down, and has its number from the report halfway along it.

Every zone that sets a floor in the picture is outlined. The 30 highest masts and zones that do are marked and named, and so is each one that the report blames for a dip. A zone is named beside a point of it that's on the map, or beside a cell that it touches if only its margin reaches the map. A route is named beside the point where it's first on the map, and isn't named if it never is.

## Limits
- **Some damage to a scene isn't noticed,** and can make a dangerous route look clear. A scene that's cut off just after a newline is accepted, though it has lost its later lines. A hole in the land is accepted if other triangles or their margins touch all of its cells, so a wide margin can hide a missing hill.
- **Old output can pass for new,** so check the exit code. A refused scene leaves both earlier files as they were. Each file is replaced whole, the grid first, so a failed or killed run may leave both old files, or a new grid beside an old picture. Neither file says which scene it came from.
- **Two names can look alike.** Names are compared byte for byte, so a Latin and a Cyrillic "o" make different names. A name can even look blank.
- **Names and dip numbers at the same place cover each other** in the picture.
- **Slopes are slow where they or their margins overlap,** as at the tip of a finely cut cone. A cone of 3,600 sloped triangles on 4000 by 4000 cells took 27 s with a margin of 185 cells, and 98 s with one of 926, against 0.2 s when they were level. A hundred thousand slivers that each crossed half or all of 1000 by 1000 cells took 15 to 30 s.
- **The picture grows with the number of dips and zones.** That's an accepted cost of showing them all. A million small zones made a picture of 200 MB, and 10,000 routes across rough hills made one of 350 MB.
- **A run waits while the output folder is locked,** by another run or by anything else, however long that takes.
- **A link that leads out of the output folder is refused,** with "access is denied". That goes for a scene that's reached through such a link (exit code 2), and for a grid.txt or a picture.svg that is one (exit code 3). Give the scene's real path, or choose another folder. The folder itself may be a link.
- **A folder such as `new/../out` is refused if `new` doesn't exist,** with the same words and exit code 3.
- **A grid has at most a billion cells,** and all of it has to lie within a billion of 0.

## Speed
The geometry is exact, in integers, and the grid is drawn on all cores. A cell takes 4 bytes of memory, or 8 in a scene with any slope. These times are from a machine with four cores.

- A million level triangles with a margin of 55 cells, on 4000 by 4000 cells and with 1,000 routes, take about 2 s and 400 MB. Sloped, they take about 3.5 s. With no `ground` line, looking for holes adds about 0.2 s.
- A mesh of a hundred thousand sloped triangles on 1000 by 1000 cells, with a margin of 20 cells, takes about 0.4 s.
- The largest grid, at 40000 by 25000 cells, took 26 s and 4 GB, and made a file of 11 GB. With slopes it needs 8 GB.
- For 10,000 legs that each cross 1000 by 1000 cells with slopes, `--legs` adds about 0.1 s.
- A million small zones that all show in the picture take about 1 s.

## What's proved, and what's tested
Stet's prover checks the statements under "Proved" for every possible input. They hold at all sizes, and at every point of a shape or a leg, not just at whole positions. Most of them are about working out the answers, once the scene has been read. Reading the scene and writing the answers out are mostly only tested. In this section, an obstacle is the ground, a triangle, a mast or a zone.

To check it all yourself, run `stet prove --thorough` and then `stet test --thorough --scripts`.

### Proved
About the floors:
- No cell is lower than any obstacle touching it plus that obstacle's clearance, even if only the margin grazes the cell at a single point. All of a level shape counts. Of a sloped triangle, every point within its margin of the cell counts.
- No cell is higher than it has to be. Its source touches it, and its floor is the lowest whole step that's at least that source's height plus clearance. A slope's height for the cell is exact, for walls too.
- A cell is named for the obstacle with the greatest height plus clearance there, of those that touch it. A tie goes to the first name in byte order.
- Making triangles sloped never raises a floor.
- Reordering obstacles that have different names changes no cell's floor or source.
- Floors are made if there's a ground, or if each cell is touched by some triangle or its margin. Otherwise they aren't, and the program finds how many cells are untouched and which is the first.

About the routes:
- A route is found to be clear if, and only if, all of it is on the grid and it's nowhere below the floor, between waypoints too. So a clear route is above every obstacle that touches a cell on its way, by that obstacle's clearance. For a slope, that means the part within its margin of the cell.
- Both ends of each dip lie exactly on the leg that it names.
- A leg's figure and name come from the highest cell that it touches, and a route's come from its highest leg. A tie goes to the greatest height plus clearance, and then to the first name. There's a figure unless no cell is touched.
- For `--legs`, a leg or a route counts as leaving the grid if, and only if, one of its waypoints is off the grid.
- A leg that stays at its figure or above has no dip, and one that stays under it has one. Flown level, a route is clear if, and only if, it stays on the grid and is at its figure or above.

About the scene and the files:
- A scene that doesn't end with a newline is never accepted, and nor is one with a zero byte in it.
- Nothing is saved unless the scene was accepted. Each file is only ever replaced whole.
- To place a name in the picture, the program looks for points of a leg or a zone's edge that are on the grid. It finds some whenever there are any, and those that it finds are on that line and on the grid. Choosing among them is only tested.

### Only tested
- The scene is read as written. No shape or route is lost, each shape gets its numbers, margin, clearance and top, there's a ground only if a line gave it, and mistakes and repeated names are refused.
- grid.txt, the report, the messages and the exit code say what was worked out. Random scenes go through the whole command, and its grid and its lines for `--legs` are compared with those of a slow, separate version, which measures from every shape to every cell.
- Cutting a sloped triangle into smaller ones on the same face changes no floor.
- Reordering the lines changes no byte of the output, with or without `--legs`, and that option only adds its own lines.
- For a route that isn't clear, every dip is listed with the right number, ends, depth, floor and source, and so is every waypoint that's off the grid. Dips are compared with those of a plain version that flies each leg in tiny hops.
- In the picture, the legend gives each cell's floor for its color, a pixel shows its highest cell, and the right masts and zones are outlined and named. Random pictures are read back, in coarse and fine units, to check that each dip is drawn on its leg, and each name beside a place that its shape or route touches.
- A zone's memory doesn't grow with the number of rows that its edges cross.

### Checked as the program runs
The program checks for overflow and for bad indexes wherever the compiler couldn't rule them out. It also checks the square root that the library gives for each slope, and, in a scene with no slopes, that every cell got a source. A failed check stops the run with exit code 101. It isn't proved that none ever fails, but the tests try the largest numbers that a scene allows.

### Where to find them
The rules about floors are stated in src/floor_rules.stet, src/land.stet and `Floors.new` in src/floors.stet. Those about routes are in src/route_rules.stet, src/figure_rules.stet, `check` in src/routes.stet and `figures` in src/figures.stet. The rest are on `read` in src/scene.stet, `save` in src/main.stet and `ends_on_grid` in src/anchors.stet.

The proofs take on trust what it means to touch a cell, how high a slope is near one, and where a line passes. Those are defined in src/touching.stet, src/faces.stet, src/obstacles.stet and src/segment_rules.stet. src/proofs/ has the steps, which you needn't read.

Each module's tests are beside it. src/command/ has the tests of the whole command, in a file for each subject, and src/model.tests is the slow, separate version. The scripts in test/ run the built program.
