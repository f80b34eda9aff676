// What the report and the exit code say of routes.
import server/scenarios { CommandResult, read_file, run_command, write_file }
import ../main { sample, sample_grid, sample_report, sample_routes, with_tool }

test "exits with 1 unless every route is clear" with scenarios {
  with_tool(() => {
    write_file("all", sample + sample_routes)
    expect run_command("all out") == CommandResult { exit_code: 1, stdout: sample_report }
    expect read_file("out/grid.txt") == sample_grid

    write_file("clear", sample + "route High 0,0,3000 5000,3000,3000\n")
    expect run_command("clear out") == CommandResult { stdout: "High: clear\n" }

    write_file("leaves", sample + "route High 0,0,3000 5001,3000,3000\n")
    expect run_command("leaves out").exit_code == 1
  })
}

test "one bad route gives exit code 1, wherever it comes in the report" with scenarios {
  bad_name = each("a", "c", "e")
  bad_end = each("9,9,0", "-1,9,9000")
  clear = "route b 0,0,9000 9,9,9000\nroute d 0,0,9000 9,9,9000"
  with_tool(() => {
    write_file("mixed", "{sample}{clear}\nroute {bad_name} 0,0,9000 {bad_end}\n")
    expect run_command("mixed out").exit_code == 1
  })
}

test "a route that starts or ends just past any side of the grid isn't clear" with scenarios {
  outside = each("-1,1500", "5001,1500", "2500,-1", "2500,3001")
  (route, number) = each(("{outside},9000 9,9,9000", 1), ("9,9,9000 {outside},9000", 2))
  with_tool(() => {
    write_file("leaves", sample + "route r {route}\n")
    expect run_command("leaves out") == CommandResult {
      exit_code: 1,
      stdout: "r: waypoint {number} is off the grid, where no floor is known\n",
    }
  })
}
