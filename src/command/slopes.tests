// The floors over sloped triangles.
import server/scenarios
import ../main { expect_floors, expect_refusal }

test "a route may climb a ramp, whose floor rises with it" with scenarios {
  expect_floors(
    """
      grid 0,0 4x1 1000
      step 100
      ground 0
      margin terrain 0
      clearance terrain 1000
      top terrain sloped
      terrain Ramp 0,0,0 0,1000,0 4000,500,2000
      route Climb 0,500,1500 3000,500,3000
      route Level 100,500,2200 2900,500,2200

      """,
    """
      Climb: clear
      Level: dip 1 on leg 1, from 2000,500 to 2900,500, at worst 300 below the floor of 2500 set by Ramp
      """,
    "1500:Ramp 2000:Ramp 2500:Ramp 3000:Ramp",
  )
}

test "a level triangle keeps its top among sloped ones" with scenarios {
  expect_floors(
    """
      grid 0,0 4x1 1000
      step 100
      ground 0
      margin terrain 0
      clearance terrain 1000
      terrain Ramp 0,0,0 0,1000,0 4000,500,2000 margin=200
      terrain Crag 100,100,0 100,900,0 1900,500,1000 top=level clearance=950
      route A 100,500,1000 900,500,1000
      route B 1100,500,1000 1900,500,1000
      top terrain sloped

      """,
    """
      A: dip 1 on leg 1, from 100,500 to 900,500, at worst 1000 below the floor of 2000 set by Crag
      B: dip 2 on leg 1, from 1100,500 to 1900,500, at worst 1100 below the floor of 2100 set by Ramp
      """,
    "2000:Crag 2100:Ramp 2600:Ramp 3000:Ramp",
  )
}

test "a slope's margin is round" with scenarios {
  expect_floors(
    """
      grid 0,0 1x1 1000
      step 1
      terrain Face -5000,-5000,-10000 20000,-5000,15000 -5000,20000,15000 top=sloped margin=1000 clearance=0
      route At 100,500,3415 900,500,3415
      route Under 100,500,3414 900,500,3414

      """,
    """
      At: clear
      Under: dip 1 on leg 1, from 100,500 to 900,500, at worst 1 below the floor of 3415 set by Face
      """,
    "3415:Face",
  )
}

test "a slope stops at its edges" with scenarios {
  expect_floors(
    """
      grid 0,0 2x1 1000
      step 10
      ground 0
      margin terrain 500
      clearance terrain 100
      top terrain sloped
      terrain Spur 1000,1300,0 5000,1300,4000 1000,5000,-9000
      route East 1100,500,0 1900,500,0
      route West 100,500,0 900,500,0

      """,
    """
      East: dip 1 on leg 1, from 1100,500 to 1900,500, at worst 1500 below the floor of 1500 set by Spur
      West: dip 2 on leg 1, from 100,500 to 900,500, at worst 500 below the floor of 500 set by Spur
      """,
    "500:Spur 1500:Spur",
  )
}

test "where slopes cross or sink under the ground, the higher one sets the cell" with scenarios {
  expect_floors(
    """
      grid 0,0 5x1 1000
      step 100
      ground 900
      margin terrain 0
      clearance terrain 500
      top terrain sloped
      terrain West 0,500,2000 3000,0,0 3000,1000,0
      terrain East 0,0,0 0,1000,0 3500,500,1400
      mast Tower 3500,500,1400 margin=0 clearance=500
      route A 1100,500,0 1900,500,0
      route B 2100,500,0 2900,500,0
      route C 3100,500,0 3900,500,0
      route D 4100,500,0 4900,500,0

      """,
    """
      A: dip 1 on leg 1, from 1100,500 to 1900,500, at worst 1900 below the floor of 1900 set by West
      B: dip 2 on leg 1, from 2100,500 to 2900,500, at worst 1700 below the floor of 1700 set by East
      C: dip 3 on leg 1, from 3100,500 to 3900,500, at worst 1900 below the floor of 1900 set by East
      D: dip 4 on leg 1, from 4100,500 to 4900,500, at worst 1400 below the floor of 1400 set by ground
      """,
    "2500:West 1900:West 1700:East 1900:East 1400:ground",
  )
}

test "a wall's upper edge counts" with scenarios {
  expect_floors(
    """
      grid 0,0 3x1 1000
      step 1
      margin terrain 0
      clearance terrain 0
      top terrain sloped
      terrain Wall 0,500,-1000 3000,500,0 0,500,-2000
      route A 100,500,-700 900,500,-700
      route B 1100,500,-333 1900,500,-333
      route C 1100,500,-334 1900,500,-334

      """,
    """
      A: dip 1 on leg 1, from 100,500 to 900,500, at worst 34 below the floor of -666 set by Wall
      B: clear
      C: dip 2 on leg 1, from 1100,500 to 1900,500, at worst 1 below the floor of -333 set by Wall
      """,
    "-666:Wall -333:Wall 0:Wall",
  )
}

test "a slope is exact at the largest sizes" with scenarios {
  expect_floors(
    """
      grid -1,-1 1x1 1
      step 1
      terrain Vast -1000000000,-1000000000,-1000000000 1000000000,-1000000000,0 1000000000,1000000000,1000000000 margin=768398401 clearance=0 top=sloped
      route R -1,-1,543339720 0,0,543339720

      """,
    "R: dip 1 on leg 1, from -1,-1 to 0,0, at worst 1 below the floor of 543339721 set by Vast",
    "543339721:Vast",
  )
}

test "a zone can't be sloped" with scenarios {
  expect_refusal(
    """
      grid 0,0 4x1 1000
      step 100
      ground 0
      margin terrain 0
      clearance terrain 1000
      top terrain sloped
      zone Range 3000 100,100 900,100 500,900 margin=0 clearance=0 top=sloped

      """,
    "line 7: expected margin=N or clearance=N, at most once each, but found \"top=sloped\"",
  )
}
