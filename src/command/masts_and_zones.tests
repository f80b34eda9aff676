// The floors over masts and zones.
import server/scenarios
import ../main { expect_floors }

test "a zone's loops cancel where they run opposite ways, which makes a hole" with scenarios {
  expect_floors(
    """
      grid 0,0 5x5 100
      step 100
      ground 0
      clearance terrain 0
      zone Ring 3000 10,10 490,10 490,490 10,490 10,10 90,90 90,410 410,410 410,90 90,90 margin=0 clearance=0
      route Inside 150,250,100 350,250,100
      route Leaving 250,250,100 450,250,100

      """,
    """
      Inside: clear
      Leaving: dip 1 on leg 1, from 400,250 to 450,250, at worst 2900 below the floor of 3000 set by Ring
      """,
    """
      3000:Ring 3000:Ring 3000:Ring 3000:Ring 3000:Ring
      3000:Ring 0:ground 0:ground 0:ground 3000:Ring
      3000:Ring 0:ground 0:ground 0:ground 3000:Ring
      3000:Ring 0:ground 0:ground 0:ground 3000:Ring
      3000:Ring 3000:Ring 3000:Ring 3000:Ring 3000:Ring
      """,
  )
}
