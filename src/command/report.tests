// What the report and the exit code say of routes.
import server/scenarios { CommandResult, read_file, run_command, write_file }
import ../main { expect_floors, sample, sample_grid, sample_report, sample_routes, with_tool }

test "exits with 1 unless every route is clear" with scenarios {
  with_tool(() => {
    write_file("all", sample + sample_routes)
    expect run_command("all out") == CommandResult { exit_code: 1, stdout: sample_report }
    expect read_file("out/grid.txt") == sample_grid

    write_file("clear", sample + "route High 0,0,3000 5000,3000,3000\n")
    expect run_command("clear out") == CommandResult { stdout: "High: clear\n" }

    write_file("leaves", sample + "route High 0,0,3000 5001,3000,3000\n")
    expect run_command("leaves out").exit_code == 1
  })
}

test "one bad route gives exit code 1, wherever it comes in the report" with scenarios {
  bad_name = each("a", "c", "e")
  bad_end = each("9,9,0", "-1,9,9000")
  clear = "route b 0,0,9000 9,9,9000\nroute d 0,0,9000 9,9,9000"
  with_tool(() => {
    write_file("mixed", "{sample}{clear}\nroute {bad_name} 0,0,9000 {bad_end}\n")
    expect run_command("mixed out").exit_code == 1
  })
}

test "a route that starts or ends just past any side of the grid isn't clear" with scenarios {
  outside = each("-1,1500", "5001,1500", "2500,-1", "2500,3001")
  (route, number) = each(("{outside},9000 9,9,9000", 1), ("9,9,9000 {outside},9000", 2))
  with_tool(() => {
    write_file("leaves", sample + "route r {route}\n")
    expect run_command("leaves out") == CommandResult {
      exit_code: 1,
      stdout: "r: waypoint {number} is off the grid, where no floor is known\n",
    }
  })
}

test "a dip past a waypoint is reported for each leg, with its ends rounded down" with scenarios {
  expect_floors(
    """
      grid -2000,-1000 4x1 1000
      step 100
      ground 0
      clearance terrain 1000
      mast M -500,-500,1450 margin=0 clearance=500
      route R -1900,-900,1500 -500,-600,1500 1900,-100,1800

      """,
    """
      R: dip 1 on leg 1, from -1000,-708 to -500,-600, at worst 500 below the floor of 2000 set by M
      R: dip 2 on leg 2, from -500,-600 to 0,-496, at worst 500 below the floor of 2000 set by M
      """,
    "1000:ground 2000:M 1000:ground 1000:ground",
  )
}

test "a route may have a shape's name, in a scene with a byte-order mark and CR LF" with scenarios {
  text = """
    grid 0,0 2x1 1000
    step 100
    ground 0
    clearance terrain 1000
    mast Beacon 500,500,1410 margin=0 clearance=500
    route Beacon 100,500,2000 1900,500,2000

    """
  marked = "\u{feff}" + text.replace("\n", "\r\n")
  expect_floors(marked, "Beacon: clear", "2000:Beacon 1000:ground", exit_code: 0)
}
