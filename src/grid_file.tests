import ./scene

test "a grid that's written in several pieces is whole, and says where its corner is" {
  input = scene.read("grid -70,30 300x200 1\nstep 10\nground 0\nclearance terrain 1000\n")
  var pieces = List<List<u8>>()
  write(Floors(input.grid, input.step, input.obstacles), piece => pieces.push(piece))

  row = List.filled(300, "1000:ground").join(" ") + "\n"
  expect pieces.size > 3
  expect pieces.flat_map(piece => piece).utf8()
    == "grid -70,30 300x200 1\nstep 10\n" + row.repeat(200)
}
