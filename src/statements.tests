import unicode

fn refusal(line: Str) -> Text {
  _ = parse(line) catch e { return e.reason }
  "accepted"
}

expect parse("  \t# nothing here") == none
expect parse("step 100  # feet") == :step(100)
expect parse("ground -1300") == :ground(-1300)
expect parse("margin mast 0") == :margin(:mast, 0)
expect parse("clearance zone 500") == :clearance(:zone, 500)

expect parse("top terrain sloped") == :terrain_top(:sloped)
expect parse("top terrain level") == :terrain_top(:level)

expect parse("grid -10,20 4x3 5") == :grid(Grid {
  columns: Axis { start: -10, count: 4, cell_size: 5 },
  rows: Axis { start: 20, count: 3, cell_size: 5 },
})

test "a shape may have its own margin and clearance" {
  tip = Spot { point: Point { x: 1, y: -2 }, height: 3 }
  plain = Entry { name: "Ölberg", kind: :mast, shape: :mast(tip), margin: none, clearance: none }
  expect parse("mast Ölberg 1,-2,3") == :shape(plain)
  expect parse("mast Ölberg 1,-2,3 margin=7") == :shape(Entry { ..plain, margin: 7 })
  expect parse("mast Ölberg 1,-2,3 clearance=8 margin=7")
    == :shape(Entry { ..plain, margin: 7, clearance: 8 })
}

test "a triangle's top may come anywhere among its options" {
  var options: List<Text> = ["margin=7", "clearance=8"]
  top = each(Top.all)
  options.insert(each(0..3), "top={top.name}")
  expect parse("terrain t 0,0,0 1,0,0 0,1,0 {options.join(" ")}") is some(:shape(triangle))
    and triangle.top == top
    and triangle.margin == 7
    and triangle.clearance == 8
}

test refusal {
  "top terrain steep"      => "expected level or sloped, but found \"steep\""
  "top mast level"         => "expected top terrain level, or top terrain sloped"
  "step 0"                 => "expected a whole number from 1 to 1,000,000,000, but found \"0\""
  "margin mast -1"         => "expected a whole number from 0 to 1,000,000,000, but found \"-1\""
  "margin hill 1"          => "expected terrain, mast or zone, but found \"hill\""
  "grid 0,0 4 5"           => "expected COLUMNSxROWS, but found \"4\""
  "grid 1,0 2x1 500000000" => "the grid reaches past 1,000,000,000"
  "grid 0,0 40000x25001 1" => "the grid has more than 1,000,000,000 cells"
  "grid 0,0 40000x25000 1" => "accepted"
  "mast 1,2,3"             => "expected mast NAME X,Y,HEIGHT"
  "mast margin=3"          => "expected mast NAME X,Y,HEIGHT"
  "route r 1,2,3"          => "expected route NAME X,Y,HEIGHT X,Y,HEIGHT ..."
  "mast m 1,2"             => "expected X,Y,HEIGHT, but found \"1,2\""
  "zone z 5 0,0 1,1"       => "expected zone NAME TOP X,Y X,Y X,Y ..."
  "zone z 5 0,0 1,1 2,2,2" => "expected X,Y, but found \"2,2,2\""
  "terrain t 0,0,0 1,1,1"  => "expected terrain NAME X,Y,HEIGHT X,Y,HEIGHT X,Y,HEIGHT"
}

test "a line that could be misread is refused" {
  line = each(
    "mast m 1,2,3.5",
    "mast m 1,2,3,4",
    "mast m 1,2,1000000001",
    "mast m -1000000001,2,3",
    "mast m 1,2,99999999999999999999",
    "mast m 1,2,3 margin=9 margin=1",
    "mast m 1,2,3 margn=9",
    "mast m margin=9 1,2,3",
    "mast a\u{a0}b 1,2,3",
    "mast a\u{1b}b 1,2,3",
    "terrain 0,0,0 1,0,0 0,1,0 1,1,9",
    "route 0,0,0 1,1,1 2,2,2",
    "# a comment\rmast m 1,2,3",
    "Mast m 1,2,3",
    "mast m 1,2,3 4,5,6",
    "mast m 1,2,3 margin=-1",
    "mast m 1,2,3 clearance=-1",
    "mast m 1,2,3 clearance=9 clearance=1",
    "terrain t 0,0,0 1,0,0 0,1,0 1,1,9",
    "grid 0,0 2x2 10 10",
    "step 1 000",
    "ground 1 000",
    "margin mast 1 000",
    "clearance mast 1 000",
    "clearance mast -1",
    "top sloped",
    "top terrain",
    "top terrain Sloped",
    "top terrain sloped level",
    "top zone sloped",
    "mast m 1,2,3 top=level",
    "zone z 5 0,0 1,0 0,1 top=level",
    "terrain t 0,0,0 1,0,0 0,1,0 top=",
    "terrain t 0,0,0 1,0,0 0,1,0 top=9",
    "terrain t 0,0,0 1,0,0 0,1,0 top=level top=level",
    "terrain t 0,0,0 1,0,0 0,1,0 top=level margin=1 top=sloped",
    "terrain t top=sloped 0,0,0 1,0,0 0,1,0",
  )

  expect parse(line) fails BadLine { .. }
}

expect parse([0xff]) fails BadLine { reason: "the line isn't UTF-8" }

// Unicode's line breaks are its spaces that can't be printed, apart from the tab. Its paragraph
// separators add three control characters. None of either is past U+3000.
test "a comment may hold anything but a zero byte, or what can be shown as the end of a line" {
  statement = each("", "step 100 ")
  for code in 0..=0x3000 {
    c = Char.of(u32(code)) else panic("surrogates come later")
    if c == '\n' { continue }  // The scene was split at these.

    line = "{statement}# note{c}mast m 1,2,3"
    if (c.is_space() and c.is_unsafe_to_print() and c != '\t') or code is 0 | 0x1c..=0x1e {
      expect parse(line) fails BadLine { .. }
    } else {
      expect parse(line) == parse(statement)
    }
  }
}

test "no invisible character makes a name, or a second spelling of a plain one" {
  for code in 0..=0x10ffff {
    c = Char.of(u32(code)) else continue
    if not unicode.is_default_ignorable(c) { continue }
    for word in ["{c}", "{c}{c}", "{c}Hill", "Hi{c}ll", "Hill{c}"] {
      expect parse("mast {word} 1,2,3") fails BadLine { .. }
      expect parse("route {word} 1,2,3 4,5,6") fails BadLine { .. }
    }
  }
}

test "a name may use the joiners and selectors that its script needs" {
  word = each("کوه\u{200c}ها", "ශ්\u{200d}රී", "葛\u{e0100}城山", "O\u{308}lberg")
  expect parse("mast {word} 1,2,3") is some(:shape(mast)) and mast.name == word
}
