// The lines that --legs adds to the report.
import server/scenarios { CommandResult, run_command, write_file }
import ../main { expect_refusal, saved_in, with_tool }

// Expects the report, wherever --legs comes, and the same files and exit code as without it.
fn expect_legs(text: Str, exit_code: u8, stdout: Str) {
  command = each("--legs land out", "land --legs out", "land out --legs")
  with_tool(() => {
    write_file("land", text)
    expect run_command(command) == CommandResult { exit_code, stdout }
    expect run_command("land plain").exit_code == exit_code
    expect saved_in("out") == saved_in("plain")
  })
}

test "--legs adds a line for each leg and one for the whole route" with scenarios {
  text = """
    grid 0,0 5x3 1000
    step 100
    ground 0
    margin terrain 100
    clearance terrain 1000
    margin mast 500
    clearance mast 500
    terrain Hill 200,200,300 1700,200,400 200,800,1201
    mast Beacon 2500,2500,1410
    zone Range 3000 4200,200 4800,200 4500,900 margin=100 clearance=0
    route Tour 500,500,2000 2500,500,2600 2500,2500,2600 4500,2500,1500

    """

  dips = """
    Tour: dip 1 on leg 1, from 500,500 to 1500,500, at worst 300 below the floor of 2300 set by Hill
    Tour: dip 2 on leg 3, from 3590,2500 to 4000,2500, at worst 225 below the floor of 2000 set by Beacon

    """

  added = """
    Tour: leg 1 would be clear at 2300 or above, set by Hill
    Tour: leg 2 would be clear at 2000 or above, set by Beacon
    Tour: leg 3 would be clear at 2000 or above, set by Beacon
    Tour: the whole route would be clear at 2300 or above, set by Hill

    """

  if each(true, false) {
    expect_legs(text, 1, dips + added)
    return
  }

  with_tool(() => {
    write_file("land", text)
    expect run_command("land out") == CommandResult { exit_code: 1, stdout: dips }
  })
}

test "a leg's figure counts a cell that it touches at a single point" with scenarios {
  text = """
    grid 0,0 2x2 1000
    step 100
    ground 0
    clearance terrain 1000
    margin mast 0
    clearance mast 500
    mast Tower 1500,500,1410
    route Miss 500,501,3000 1500,1501,3000
    route Graze 500,500,3000 1500,1500,3000

    """

  lines = """
    Graze: clear
    Graze: leg 1 would be clear at 2000 or above, set by Tower
    Graze: the whole route would be clear at 2000 or above, set by Tower
    Miss: clear
    Miss: leg 1 would be clear at 1000 or above, set by ground
    Miss: the whole route would be clear at 1000 or above, set by ground

    """

  expect_legs(text, 0, lines)
}

test "of equal floors, a figure names the greatest height and then the first name" with scenarios {
  text = """
    grid 0,0 5x1 1000
    step 100
    ground 0
    clearance terrain 1000
    margin mast 0
    clearance mast 500
    mast Alpha 500,500,1410
    mast Zulu 1500,500,1490
    mast Yankee 3500,500,1490
    mast Xray 4500,500,1490
    route R 100,500,2000 2500,500,2000 4900,500,2000

    """

  lines = """
    R: clear
    R: leg 1 would be clear at 2000 or above, set by Zulu
    R: leg 2 would be clear at 2000 or above, set by Xray
    R: the whole route would be clear at 2000 or above, set by Xray

    """

  expect_legs(text, 0, lines)
}

test "a figure goes by each cell's own floor on a slope, even straight up" with scenarios {
  text = """
    grid 0,0 4x1 1000
    step 100
    margin terrain 0
    clearance terrain 1000
    top terrain sloped
    terrain Ramp 0,0,0 0,1000,0 4000,500,2000
    route Up 100,500,1500 100,500,2500 1999,500,2500 2000,500,2500

    """

  lines = """
    Up: clear
    Up: leg 1 would be clear at 1500 or above, set by Ramp
    Up: leg 2 would be clear at 2000 or above, set by Ramp
    Up: leg 3 would be clear at 2500 or above, set by Ramp
    Up: the whole route would be clear at 2500 or above, set by Ramp

    """

  expect_legs(text, 0, lines)
}

test "a figure may be below 0, and a leg dips only under it" with scenarios {
  text = """
    grid -1000,-1000 2x1 1000
    step 100
    terrain Basin -1100,-1100,-1350 5000,-1100,-1400 -1100,5000,-1400 margin=0 clearance=1000
    route Exact -900,-500,-300 900,-500,-300
    route Low -900,-500,-301 900,-500,-301

    """

  lines = """
    Exact: clear
    Exact: leg 1 would be clear at -300 or above, set by Basin
    Exact: the whole route would be clear at -300 or above, set by Basin
    Low: dip 1 on leg 1, from -900,-500 to 900,-500, at worst 1 below the floor of -300 set by Basin
    Low: leg 1 would be clear at -300 or above, set by Basin
    Low: the whole route would be clear at -300 or above, set by Basin

    """

  expect_legs(text, 1, lines)
}

test "a leg or a route that leaves the grid isn't told that it would be clear" with scenarios {
  text = """
    grid 0,0 2x1 1000
    step 100
    ground 0
    clearance terrain 1000
    mast M 500,500,1410 margin=0 clearance=500
    route Away -9,0,5000 -9,500,5000
    route Out 500,500,5000 1500,500,5000 2500,500,5000 2500,900,5000

    """

  lines = """
    Away: waypoint 1 is off the grid, where no floor is known
    Away: waypoint 2 is off the grid, where no floor is known
    Away: leg 1 is off the grid, where no floor is known
    Away: the whole route is off the grid, where no floor is known
    Out: waypoint 3 is off the grid, where no floor is known
    Out: waypoint 4 is off the grid, where no floor is known
    Out: leg 1 would be clear at 2000 or above, set by M
    Out: leg 2 leaves the grid, where no floor is known; on the grid its highest floor is 1000, set by ground
    Out: leg 3 is off the grid, where no floor is known
    Out: the whole route leaves the grid, where no floor is known; on the grid its highest floor is 2000, set by M

    """

  expect_legs(text, 1, lines)
}

test "--legs gives the ground's floor for the part of a route that's on the grid" with scenarios {
  text = """
    grid 0,0 3x1 1000
    step 100
    ground 0
    clearance terrain 1000
    route Out 500,500,2000 2500,500,2000 5000,500,2000 6000,500,2000

    """

  lines = """
    Out: waypoint 3 is off the grid, where no floor is known
    Out: waypoint 4 is off the grid, where no floor is known
    Out: leg 1 would be clear at 1000 or above, set by ground
    Out: leg 2 leaves the grid, where no floor is known; on the grid its highest floor is 1000, set by ground
    Out: leg 3 is off the grid, where no floor is known
    Out: the whole route leaves the grid, where no floor is known; on the grid its highest floor is 1000, set by ground

    """

  expect_legs(text, 1, lines)
}

test "a bad scene is refused in the same way with --legs" with scenarios {
  text = """
    grid 0,0 2x1 1000
    step 100
    ground 0
    clearance terrain 1000
    margin mast 0
    clearance mast 500
    route R 100,500,2000 1900,500,2000
    mast M 500,500

    """

  command = each("--legs bad out", "bad out")
  expect_refusal(text, "line 8: expected X,Y,HEIGHT, but found \"500,500\"", command)
}
