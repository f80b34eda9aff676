import ./scene

fn picture_of(lines: Str) -> Text {
  input = scene.read("step 100\nclearance terrain 0\nmargin mast 0\nclearance mast 0\n" + lines)
  svg(Floors(input.grid, input.step, input.obstacles))
}

test "each band has its color, with north at the top" {
  picture = picture_of("grid 0,0 2x2 10\nmast m 15,15,250")
  expect picture.contains("'#5f5890' d='M500 0h500v500h-500z'")
  expect picture.contains("'#dcecf2' d='M0 500h1000v500h-1000zM0 0h500v500h-500z'")
  expect picture.contains(">300</text>") and picture.contains(">0</text>")
}

test "one high cell in a large grid still shows" {
  picture = picture_of("grid 0,0 3000x3 10\nmast m 45,15,250")
  expect picture.contains("'#5f5890' d='M1 0h1v1h-1z'")
}
