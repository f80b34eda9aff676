import ./routes
import ./scene

fn picture_of(lines: Str) -> Text {
  input = scene.read("step 100\nclearance terrain 0\nmargin mast 0\nclearance mast 0\n" + lines)
  floors = Floors(input.grid, input.step, input.obstacles)
  svg(floors, input.routes.map(route => routes.check(floors, route)))
}

test "each band has its color, with north at the top" {
  picture = picture_of("grid 0,0 2x2 10\nmast m 15,15,250")
  expect picture.contains("'#5f5890' d='M500 0h500v500h-500z'")
  expect picture.contains("'#dcecf2' d='M0 500h1000v500h-1000zM0 0h500v500h-500z'")
  expect picture.contains(">300</text>") and picture.contains(">0</text>")
}

test "one high cell in a large grid still shows" {
  picture = picture_of("grid 0,0 3000x3 10\nmast m 45,15,250")
  expect picture.contains("'#5f5890' d='M1 0h1v1h-1z'")
}

test "a dip is marked where it is, with its number" {
  picture = picture_of("grid 0,0 2x2 10\nmast m 15,15,250\nroute r 2,12,100 18,12,100")
  expect picture.contains("points='100.0,400.0 900.0,400.0'")
  expect picture.contains("points='500.0,400.0 900.0,400.0' stroke='#e0102f'")
  expect picture.contains("translate(700.0,400.0)") and picture.contains(">1</text>")
}

test "a mast is named only if it sets a floor, and its name can't add markup" {
  picture = picture_of("grid 0,0 2x2 10\nmast <b>&x 15,15,250\nmast hidden 16,16,100")
  expect picture.contains(">&lt;b&gt;&amp;x</text>")
  expect not picture.contains("hidden")
}

test "a crowded picture names only the highest masts, and groups their floors" {
  masts = List.filled_by(40, i => "mast m{i} {i * 10 + 5},5,{i * 100 + 100}\n")
  picture = picture_of("grid 0,0 40x1 10\n" + masts.join(""))
  expect picture.contains(">m39<") and picture.contains(">m10<") and not picture.contains(">m9<")
  expect picture.contains(">100 to 300<") and picture.contains(">3700 to 4000<")
}
