// The floors over masts and zones.
import server/scenarios
import ../main { expect_floors }

test "a zone's loops cancel where they run opposite ways, which makes a hole" with scenarios {
  expect_floors(
    """
      grid 0,0 5x5 100
      step 100
      ground 0
      clearance terrain 0
      zone Ring 3000 10,10 490,10 490,490 10,490 10,10 90,90 90,410 410,410 410,90 90,90 margin=0 clearance=0
      route Inside 150,250,100 350,250,100
      route Leaving 250,250,100 450,250,100

      """,
    """
      Inside: clear
      Leaving: dip 1 on leg 1, from 400,250 to 450,250, at worst 2900 below the floor of 3000 set by Ring
      """,
    """
      3000:Ring 3000:Ring 3000:Ring 3000:Ring 3000:Ring
      3000:Ring 0:ground 0:ground 0:ground 3000:Ring
      3000:Ring 0:ground 0:ground 0:ground 3000:Ring
      3000:Ring 0:ground 0:ground 0:ground 3000:Ring
      3000:Ring 3000:Ring 3000:Ring 3000:Ring 3000:Ring
      """,
  )
}

test "a zone that goes around twice is filled, and a route may pass over it" with scenarios {
  expect_floors(
    """
      grid 0,0 5x5 100
      step 100
      ground 0
      clearance terrain 0
      zone Twice 3000 10,10 490,10 490,490 10,490 10,10 490,10 490,490 10,490 margin=0 clearance=0
      route Over 150,250,3000 350,250,3000
      route Inside 150,250,100 350,250,100

      """,
    """
      Inside: dip 1 on leg 1, from 150,250 to 350,250, at worst 2900 below the floor of 3000 set by Twice
      Over: clear
      """,
    "3000:Twice 3000:Twice 3000:Twice 3000:Twice 3000:Twice\n".repeat(5),
  )
}

test "a mast off the grid counts only if its round margin reaches in" with scenarios {
  expect_floors(
    """
      grid 0,0 2x1 1000
      step 100
      ground 0
      clearance terrain 1000
      clearance mast 500
      mast Near -300,-400,2000 margin=500
      mast Far 2300,1400,4000 margin=499
      route R 100,500,2499 1900,500,2499

      """,
    "R: dip 1 on leg 1, from 100,500 to 1000,500, at worst 1 below the floor of 2500 set by Near",
    "2500:Near 1000:ground",
  )
}
