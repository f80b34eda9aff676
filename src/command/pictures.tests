// The picture that's saved beside a report. ../picture.tests looks at pictures more closely.
import server/scenarios
import ../main { expect_report }
import ../svg_reader { Pixel, read_names }

test "in kilometers, a dip is drawn on its own route, and the report rounds down" with scenarios {
  svg = expect_report(
    """
      grid 0,0 10x4 1
      step 100
      ground 0
      clearance terrain 1000
      zone Z 3000 5,0 6,0 6,4 5,4 margin=0 clearance=0
      route High 0,1,4000 10,1,4000
      route Low 0,1,2000 10,2,2000

      """,
    """
      High: clear
      Low: dip 1 on leg 1, from 4,1 to 7,1, at worst 1000 below the floor of 3000 set by Z
      """,
  ).picture else panic("it was saved")

  expect svg.contains("<polyline points='400.0,260.0 700.0,230.0' stroke='#e0102f'")
  expect svg.contains("<g transform='translate(550.0,245.0)'><circle")
}

test "a zone and a route that start far off the map aren't named in another zone" with scenarios {
  svg = expect_report(
    """
      grid 0,0 40x40 1000
      step 100
      ground 0
      clearance terrain 1000
      margin zone 0
      clearance zone 0
      zone Corridor 9000 2000,2000 8000,2000 -40000,60000 -46000,60000
      zone Park 2000 0,30000 12000,30000 12000,40000 0,40000
      route Arrival -60000,40000,3000 20000,0,3000

      """,
    """
      Arrival: dip 1 on leg 1, from 0,10000 to 4000,8000, at worst 6000 below the floor of 9000 set by Corridor
      Arrival: waypoint 1 is off the grid, where no floor is known
      """,
  ).picture else panic("it was saved")

  // Corridor leaves the map at pixel 0,708.3, and Arrival enters it at 0,750.
  names = read_names(svg)
  expect names.get("Corridor") == Pixel { x: 6.0, y: 696.3 }
  expect names.get("Arrival") == Pixel { x: 6.0, y: 738.0 }
  expect names.get("Park") == Pixel { x: 300.0, y: 16.0 }
}

test "the zone that a dip blames is outlined and named, even below 30 higher masts" with scenarios {
  masts =
    List.filled_by(30, i => "mast T{i + 1} {i % 6 * 3000 + 1500},{i / 6 * 3000 + 1500},3000\n")
  svg = expect_report(
    """
      grid 0,0 40x40 1000
      step 100
      ground 0
      clearance terrain 1000
      margin mast 0
      clearance mast 500
      {masts.join("")}zone Range 3000 25000,25000 30000,25000 30000,30000 25000,30000 margin=0 clearance=0
      route R 20000,27500,2000 35000,27500,2000

      """,
    "R: dip 1 on leg 1, from 24000,27500 to 31000,27500, at worst 1000 below the floor of 3000 set by Range",
  ).picture else panic("it was saved")

  expect svg.contains("<polygon points='625.0,375.0 750.0,375.0 750.0,250.0 625.0,250.0'")
  names = read_names(svg)
  expect names.has("Range")
  for number in 1..=30 { expect names.has("T{number}") }
}
