// What lies under the floors: ground, terrain, and holes where there's neither.
import server/scenarios
import ../main { expect_bare, expect_floors }

// Each triangle stops 100 short of the two cells in the middle.
const plateau = """
  grid 0,0 4x1 1000
  step 100
  clearance terrain 1000
  terrain West 0,0,5000 900,0,5000 0,1000,5000
  terrain East 3100,0,5000 4000,0,5000 4000,1000,5000
  route R 1200,500,1500 2800,500,1500

  """

test "a hole in a plateau isn't taken for sea level" with scenarios {
  expect_bare(plateau + "margin terrain 99\n", "2 of 4", "1000,0")
}

test "slopes leave the same holes as level triangles" with scenarios {
  expect_bare(plateau + "margin terrain 99\ntop terrain sloped\n", "2 of 4", "1000,0")
}

test "land counts where only its margin reaches, even under a zone" with scenarios {
  expect_floors(
    plateau
      + "margin terrain 100\nzone Range 7000 1100,100 1900,100 1500,900 margin=0 clearance=0\n",
    "R: dip 1 on leg 1, from 1200,500 to 2800,500, at worst 5500 below the floor of 7000 set by Range",
    "6000:West 7000:Range 6000:East 6000:East",
  )
}

test "a ground line fills a hole" with scenarios {
  expect_floors(
    plateau + "margin terrain 0\nground 4000\n",
    "R: dip 1 on leg 1, from 1200,500 to 2800,500, at worst 3500 below the floor of 5000 set by ground",
    "6000:West 5000:ground 5000:ground 6000:East",
  )
}

test "masts and zones aren't land, and the first bare cell is in the north" with scenarios {
  text = """
    grid -1000,-1000 2x2 1000
    step 100
    margin terrain 0
    clearance terrain 1000
    terrain Hill -900,100,300 -100,100,400 -500,900,500
    mast Tower 500,500,9000 margin=0 clearance=0
    zone Range 9000 -900,-900 900,-900 0,-100 margin=0 clearance=0

    """
  expect_bare(text, "3 of 4", "0,0")
}

test "bare cells are counted and placed with no thousands separators" with scenarios {
  expect_bare("grid -20000,30000 100x50 1000\nstep 1\n", "5000 of 5000", "-20000,79000")
}

test "with no ground, land below 0 gets its own floor" with scenarios {
  expect_floors(
    """
      grid 0,0 2x1 1000
      step 100
      terrain Basin -100,-100,-300 5000,-100,-350 -100,5000,-400 margin=0 clearance=1000
      route Level 100,500,700 1900,500,700
      route Low 100,500,699 1900,500,699

      """,
    "Level: clear\nLow: dip 1 on leg 1, from 100,500 to 1900,500, at worst 1 below the floor of 700 set by Basin",
    "700:Basin 700:Basin",
  )
}
