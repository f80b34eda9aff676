# clearance
Makes a grid of the lowest acceptable altitudes over invented land, for an air traffic training simulator. It widens each hill, mast and restricted zone by its margin, and raises every cell that the result touches, even at a single point. Then it checks practice routes against that floor.

    stet build -o tmp/clearance
    tmp/clearance demo/island.scene tmp/island

That saves grid.txt and picture.svg in tmp/island, and prints:

    Coastal: clear
    Northern-Arrival: dip 1 on leg 2, from 29545,19181 to 29500,18750, at worst 50 below the floor of 3200 set by Hills-196
    Northern-Arrival: dip 2 on leg 2, from 29454,18318 to 29447,18250, at worst 8 below the floor of 3100 set by Hills-193
    Overflight: clear
    Range-Shortcut: dip 3 on leg 1, from 46000,37878 to 49714,36428, at worst 635 below the floor of 6000 set by Gunnery-Range

It exits with 0 if every route is clear, 1 if one dips or leaves the grid, 2 if the command or the scene is wrong, and 3 if the output couldn't be written.

## How high each leg has to be
With `--legs`, which may come before or after the scene and the folder, each route's lines are followed by one for each of its legs, and one for the whole route. The option changes nothing else.

    tmp/clearance --legs demo/island.scene tmp/island

After Northern-Arrival's two dips, that prints:

    Northern-Arrival: leg 1 would be clear at 1400 or above, set by Hills-439
    Northern-Arrival: leg 2 would be clear at 3200 or above, set by Hills-196
    Northern-Arrival: leg 3 would be clear at 1700 or above, set by Hills-117
    Northern-Arrival: the whole route would be clear at 3200 or above, set by Hills-196

A leg's figure is the highest floor among the cells that it touches, even at a single point, and the whole route's is the highest of its legs'. The waypoints' heights play no part. The name is that cell's source. Among cells with the same floor, it's the one with the greatest height plus clearance, and then the first name.

No altitude makes a leg or a route clear if it leaves the grid. Its line says so, and gives the figure for the part that's on the grid, if there is one:

    Out: leg 2 leaves the grid, where no floor is known; on the grid its highest floor is 1000, set by ground
    Out: leg 3 is off the grid, where no floor is known

## The scene
Lines may come in any order, and `#` starts a comment. Numbers are whole, and at most a billion either side of 0. Use one unit for distances and one for heights, such as meters and feet. X grows to the east, and Y to the north.

    grid 0,0 5x3 1000        # southwest corner, columns x rows, size of a cell
    step 100                 # floors are multiples of this
    ground 0                 # flat land or sea under the whole grid, if there is any
    margin terrain 100       # how far to widen each terrain, mast or zone
    clearance terrain 1000   # how far above it to stay
    margin mast 500
    clearance mast 500

    terrain Hill 200,200,300 1700,200,400 200,800,1201   # three corners, each X,Y,HEIGHT
    mast Beacon 2500,2500,1410                           # X,Y and the height of its tip
    zone Range 3000 4200,200 4800,200 4500,900 margin=100 clearance=0   # its top, then 3 or more X,Y
    route Climb 500,500,2000 2500,500,2600               # 2 or more X,Y,HEIGHT

- All heights are from the same zero, such as sea level. A mast's is not its height above the ground.
- Any shape may end with its own `margin=` and `clearance=`. Otherwise its kind must have them. A `ground` line always needs `clearance terrain`.
- Ground is never guessed. With no `ground` line, a terrain triangle or its margin must touch every cell, or the scene is refused. Masts and zones don't count. A hole isn't noticed where other triangles touch all of its cells.
- A zone may be concave or cross itself. A place is inside if the boundary winds around it, even twice, but loops cancel where they run opposite ways. So to draw a hole, go around the outside one way and around the hole the other, as in `10,10 490,10 490,490 10,490 10,10 90,90 90,410 410,410 410,90 90,90`. The line between the two loops is part of the zone.
- Each shape needs a name of its own, and so does each route.
- A route climbs or descends steadily between waypoints.
- The last line must end with LF or CR LF like the others, or the scene is refused, since it may be cut short. A cut just after a newline can't be noticed.
- A zero byte is refused anywhere, even in a comment, since a crash can leave a run of them that hides a line.

## Level and sloped triangles
A triangle's top is level or sloped. Both kinds touch the same cells.

- A **level** triangle counts as its highest corner, in every cell that it touches.
- A **sloped** triangle is the flat face between its corners. Its height for a cell is that of its highest point within its margin of that cell, rounded up to a whole number. The face stops at its edges. If it has no area on the map it's a wall, and its upper edge counts.

`top terrain sloped` or `top terrain level` sets every triangle's top, and with no such line they're level. A triangle may end with its own `top=sloped` or `top=level`, which wins. Masts and zones have no such choice.

    grid 0,0 4x1 1000
    step 100
    margin terrain 0
    clearance terrain 1000
    top terrain sloped
    terrain Ramp 0,0,0 0,1000,0 4000,500,2000

That ramp rises to the east, and its floors are `1500:Ramp 2000:Ramp 2500:Ramp 3000:Ramp`. With `top=level` at the end of its line, all four are `3000:Ramp`. Where slopes cross, or one sinks under the ground, each cell goes to whichever is higher there, with its clearance.

## What it saves
grid.txt repeats the `grid` and `step` lines. Then it has a line for each row from north to south, with `FLOOR:SOURCE` for each cell from west to east. The scene with Hill, Beacon and Range gives:

    grid 0,0 5x3 1000
    step 100
    1000:ground 2000:Beacon 2000:Beacon 2000:Beacon 1000:ground
    1000:ground 1000:ground 2000:Beacon 1000:ground 3000:Range
    2300:Hill 2300:Hill 1000:ground 1000:ground 3000:Range

picture.svg shows the floors in up to 12 bands, with the routes, and their dips in red. Each dip is drawn between its true ends, which the report rounds down, and has its number from the report halfway.

Every zone that sets a floor in the picture is outlined. The 30 highest masts and zones that do are marked and named, and so is each one that a dip quotes. A zone is named beside a point of it that's on the map, or beside a cell that it touches if only its margin reaches the map. A route is named beside the point where it's first on the map, and isn't named if it never is.

Each file is replaced whole, the grid first. So a failed or killed run may leave a new grid beside an old picture.

A link in the output folder that leads out of it is refused, with "access is denied". That goes for a scene that's reached through such a link (exit code 2), and for a grid.txt or a picture.svg that is one (exit code 3). Give the scene's real path, or choose another folder. The folder itself may be a link.

## Speed
The geometry is exact, in integers. Obstacles are drawn highest first on all cores, and with no slopes each cell is written once. On four cores, a million triangles with a margin of 55 cells, on 4000 by 4000 cells and with 1,000 routes, take about 2 s and 400 MB. With no `ground` line, the terrain is first drawn by itself to look for holes, which adds about 0.2 s. The largest grid has a billion cells. At 40000 by 25000, it took 26 s and 4 GB, and made a file of 11 GB.

With slopes, a mesh of a hundred thousand triangles on 1000 by 1000 cells, with a margin of 20 cells, takes about 0.4 s. The million triangles above take about 3.5 s when they're sloped, in the same memory. A scene with any slope needs 8 bytes for each cell in place of 4, so the largest grid needs 8 GB.

A slope is measured at each cell that it touches, unless the cell is already higher than its top. So many long, overlapping slopes are slower than a mesh. A hundred thousand slivers that each crossed half or all of the 1000 by 1000 cells took 15 to 30 s.

`--legs` looks once more at each cell under a leg. For 10,000 legs that each cross 1000 by 1000 cells with slopes, that adds about 0.1 s.

Each zone's outline adds to the picture. A million small zones that all show take about 1 s, and make a picture of 200 MB.

## What's proved, and what's tested
The proofs cover the working out of floors, of whether a route is clear, of the figures for `--legs`, and of some of the places that the picture marks. They hold at all sizes, with or without ground or slopes, and at every point of a shape or a leg, not just at whole positions. Reading the scene before that, and writing the answers after it, are only tested, apart from the last three rules below.

Proved:
- No cell is lower than any obstacle touching it plus that obstacle's clearance. That covers triangles, masts and zones with their margins, down to a graze at a single point. A level shape counts whole. Of a sloped triangle, every point within its margin of the cell counts, so a slope never flatters.
- No cell is higher than it has to be. Its source touches it, and its floor is the lowest whole step that's at least that source's height plus clearance. A slope's height for the cell is exact, for walls too.
- Making triangles sloped never raises a floor.
- A cell is named for the obstacle with the greatest height plus clearance there, of those that touch it. A tie goes to the first name in byte order.
- Reordering obstacles that have different names changes no cell's floor or source.
- A route is called clear exactly if all of it is on the grid and it's nowhere below the floor, between waypoints too. So it's also above every obstacle that touches a cell on its way, by that obstacle's clearance. For a slope, that's the part within its margin of the cell.
- Both ends of each dip lie exactly on the leg that it names. Turning them into pixels is only tested.
- When a leg or a zone's edge is cut to the grid, to find a place for a name, both ends of the piece are on that line and on the grid. There's a piece exactly if the line touches the grid. Choosing the name's place is only tested.
- A leg's figure and name come from the highest cell that it touches, with ties settled as above, and a route's from its highest leg. There's a figure unless no cell is touched.
- A leg or a route counts as leaving the grid exactly if one of its waypoints is off the grid.
- A leg that stays at its figure or above has no dip, and one that stays under it has one. Flown level, a route is clear exactly if it stays on the grid and is at its figure or above.
- Floors are made exactly if there's a ground, or each cell is touched by some triangle or its margin. Otherwise the scene is refused, with the right count of untouched cells and the right one as the first. This doesn't show that the terrain is complete, since margins can cover a hole.
- A scene that doesn't end with a newline is never accepted. One that has lost whole lines may be.
- A scene with a zero byte in it is never accepted.
- Nothing is saved unless the scene was accepted. Each file is only ever replaced whole, but one at a time.

The rules are stated in src/floor_rules.stet, src/land.stet, src/route_rules.stet, src/figure_rules.stet, `Floors.new` in src/floors.stet, `check` and `ends_on_grid` in src/routes.stet, `figures` in src/figures.stet, `read` in src/scene.stet and `save` in src/main.stet. They rest on what "touches" means, and how high a slope is near a cell, which are defined in src/touching.stet, src/faces.stet and src/obstacles.stet. The tests check the same code against a separate version of those, which measures from every shape to every cell. src/proofs/ has the steps, which you needn't read.

Only tested:
- Reading the scene: that no shape or route is lost, that the grid, the step and the waypoints are as written, that each shape gets its numbers, margin, clearance and top, that there's a ground only if a line gave it, and that mistakes and repeated names are refused.
- Writing grid.txt, the report, the messages and the exit code. Random scenes go through the whole command, and its grid and its lines for `--legs` are compared with that separate version's.
- That cutting a sloped triangle into smaller ones on the same face changes no floor.
- That reordering the lines changes no byte of the output, with or without `--legs`, and that the option changes nothing but its own lines.
- For a route that isn't clear, the details: that every dip is listed, where on its leg each starts and ends, how deep it is, which cell's floor and source it quotes, and which waypoints are off the grid. Dips are compared with a plain version that flies each leg in tiny hops.
- The picture: that the legend gives each cell's floor for its color, that a pixel shows its highest cell, which masts and zones are outlined and named, and where the marks go. Random pictures are read back, in coarse and fine units, to check that each dip is drawn on its leg, and each name beside a place that its shape or route touches.
- That a zone's memory doesn't grow with the number of rows that its edges cross.

Checked as the program runs: overflow and indexes, wherever the compiler couldn't rule them out, the square root that the library gives for each slope, and, with no slopes, that every cell got a source once land was found under it. A failed check stops the run with exit code 101. It isn't proved that none ever fails, but the tests try the largest numbers that a scene allows.
