// Scenes and commands that are refused. land.tests has those that are refused for a hole.
import server/scenarios { read_file, run_command }
import ../floors { Floors }
import ../main { expect_floors, expect_refusal, refused, sample, sample_routes, with_tool }
import ../routes
import ../scene

test "a bad scene saves nothing, and leaves earlier output as it was" with scenarios {
  text = sample.replace("ground 0", each("ground 0", "ground 5000")) + "mast Late 1,2\n"
  expect_refusal(text, "line 12: expected X,Y,HEIGHT, but found \"1,2\"")
}

test "a mast and a zone can't share a name" with scenarios {
  expect_refusal(
    """
      grid 0,0 2x1 1000
      step 100
      ground 0
      clearance terrain 1000
      mast Twin 500,500,900 margin=0 clearance=0
      zone Twin 900 0,0 100,0 0,100 margin=0 clearance=0
      route R 100,500,1500 1900,500,1500

      """,
    "line 6: the name \"Twin\" was already given on line 5",
  )
}

test "a mast doesn't borrow the zones' margin" with scenarios {
  expect_refusal(
    """
      grid 0,0 2x1 1000
      step 100
      ground 0
      clearance terrain 1000
      margin zone 0
      mast M 500,500,900 clearance=0
      route R 100,500,1500 1900,500,1500

      """,
    "the scene needs a line \"margin mast DISTANCE\" for \"M\"",
  )
}

test "a scene that isn't there saves nothing" with scenarios {
  with_tool(() => {
    expect run_command("absent out") == refused(2, "\"absent\": no such file or folder")
    expect read_file("out/grid.txt") == none
  })
}

test "a command with no folder is refused" with scenarios {
  with_tool(() => { expect run_command("scene").exit_code == 2 })
}

test "a route isn't called clear because a mast's height was cut short" with scenarios {
  whole = """
    grid 0,0 3x1 1000
    step 100
    ground 0
    clearance terrain 1000
    margin mast 0
    clearance mast 500
    route R 100,500,1500 2900,500,1500
    mast M 1500,500,1410

    """
  (cut, line) =
    each((whole.replace("1410\n", "14"), 8), (whole.replace("\n", "\r\n") + "# the hills\r", 9))

  advice = "if it isn't, end this line with a newline"
  expect_refusal(cut, "line {line}: the scene may be cut short; {advice}")
  expect_floors(
    whole,
    "R: dip 1 on leg 1, from 1000,500 to 2000,500, at worst 500 below the floor of 2000 set by M",
    "1000:ground 2000:M 1000:ground",
  )
}

test "a route isn't called clear because a comment swallowed a mast" with scenarios {
  expect_refusal(
    sample + "route High 0,0,3000 5000,3000,3000\n# New\u{2028}mast Tall 2500,1500,9000\n",
    "line 13: the comment has a line break other than a newline in it",
  )
}

test "a route isn't called clear because zero bytes hid a mast" with scenarios {
  whole = """
    grid 0,0 2x1 1000
    step 100
    ground 0
    clearance terrain 1000
    route R 0,500,1500 2000,500,1500
    # masts
    mast M 500,500,3000 margin=0 clearance=500

    """
  (zeroed, line) = each(
    (whole.replace("sts\nmast M 500,500,3", "\u{0}".repeat(20)), 6),
    (whole.replace("ground 0", "ground 0   # the sea\u{0}"), 3),
  )

  expect_refusal(zeroed, "line {line}: the line has a zero byte in it")
}

// Changes one byte of the sample, or cuts it off there and ends the line, so that it's still
// parsed.
test "a damaged scene is read or refused, without a panic" (position: u16, new_byte: u8?) {
  var input = (sample + sample_routes).into_bytes()
  index = Int(position) % input.size
  if new_byte is some(byte) { input[index] = byte } else { input = input[..index] + ['\n'] }
  damaged = scene.read(input) catch _ { return }
  floors = Floors(damaged.grid, damaged.step, damaged.obstacles) catch _ { return }
  for route in damaged.routes { _ = routes.check(floors, route) }
  expect floors.peak(damaged.grid.columns.count - 1, damaged.grid.rows.count - 1).source
    < floors.obstacles.size
}
