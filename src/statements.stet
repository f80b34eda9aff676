// Reads one line of a scene. README.md gives the format.
import unicode
import ./grid { Axis, Grid, max_cells }
import ./obstacles { Shape, Top }
import ./routes { Route }
import ./space { Clearance, Height, Margin, Outline, Point, Spot, Step, max_number }

// The kinds of shape that have a margin and a clearance.
pub type Kind = terrain | mast | zone

// A shape as it's written, before its kind's settings are known.
pub data Entry {
  name: Text,
  kind: Kind,
  shape: Shape,
  margin: Margin?,
  clearance: Clearance?,
  top: Top? = none,
}

pub type Statement =
  | grid(Grid)
  | step(Step)
  | ground(Height)
  | margin(Kind, Margin)
  | clearance(Kind, Clearance)
  | terrain_top(Top)
  | shape(Entry)
  | route(Route)

pub data BadLine { reason: Text }

fn expected(form: Str) -> BadLine { BadLine { reason: "expected {form}" } }

fn misfit(word: Str, what: Str) -> BadLine { expected("{what}, but found \"{word}\"") }

fn number_from(word: Str, low: Int) -> Int {
  claim if succeeds { low <= result <= max_number }

  if word.to_int() is some(number) and low <= number <= max_number { return number }
  fail misfit(word, "a whole number from {low.with_commas()} to {max_number.with_commas()}")
}

fn signed(word: Str) -> Int { number_from(word, -max_number) }

fn point(word: Str) -> Point {
  (x, some(y)) = word.cut(',') else fail misfit(word, "X,Y")
  if y.has(',') { fail misfit(word, "X,Y") }
  Point { x: signed(x), y: signed(y) }
}

fn spot(word: Str) -> Spot {
  (x, some(rest)) = word.cut(',') else fail misfit(word, "X,Y,HEIGHT")
  (y, some(height)) = rest.cut(',') else fail misfit(word, "X,Y,HEIGHT")
  Spot { point: Point { x: signed(x), y: signed(y) }, height: signed(height) }
}

// A comma or an equals sign most likely means that the name was left out.
fn name(word: Str) -> Text {
  var is_after_non_ascii = false
  for c in word.chars {
    if c is ',' | '=' | '\u{fffe}' | '\u{ffff}' or c.is_space() or c.is_unsafe_to_print() {
      fail misfit(word, "a printable name with no comma or equals sign")
    }

    // Some scripts need a joiner or a selector after a letter, but ASCII never does.
    is_non_ascii = c.utf8_size() > 1
    if is_non_ascii and not is_after_non_ascii and unicode.is_default_ignorable(c) {
      code = Int(c).hex(4).upper_ascii()
      fail BadLine { reason: "the name has an invisible character in it, U+{code}" }
    }

    is_after_non_ascii = is_non_ascii
  }

  word
}

fn kind(word: Str) -> Kind {
  Kind.from_name(word) else fail misfit(word, "terrain, mast or zone")
}

fn top(word: Str) -> Top {
  Top.from_name(word) else fail misfit(word, "level or sloped")
}

fn axis(start: Int, count: Int, cell_size: Int) -> Axis {
  if start + count * cell_size > max_number {
    fail BadLine { reason: "the grid reaches past {max_number.with_commas()}" }
  }

  Axis { start, count, cell_size }
}

fn grid(words: [Str]) -> Grid {
  [corner, counts, size] = words else fail expected("grid WEST,SOUTH COLUMNSxROWS CELL_SIZE")
  (across, some(up)) = counts.cut('x') else fail misfit(counts, "COLUMNSxROWS")
  southwest = point(corner)
  columns = axis(southwest.x, number_from(across, 1), number_from(size, 1))
  rows = axis(southwest.y, number_from(up, 1), columns.cell_size)
  if columns.count * rows.count > max_cells {
    fail BadLine { reason: "the grid has more than {max_cells.with_commas()} cells" }
  }

  Grid { columns, rows }
}

fn shape(of_kind: Kind, words: [Str]) -> Shape {
  match of_kind {
    :terrain => {
      [_, a, b, c] = words else fail expected("terrain NAME X,Y,HEIGHT X,Y,HEIGHT X,Y,HEIGHT")
      :terrain([spot(a), spot(b), spot(c)])
    }
    :mast => {
      [_, tip] = words else fail expected("mast NAME X,Y,HEIGHT")
      :mast(spot(tip))
    }
    :zone => {
      if words.size < 5 { fail expected("zone NAME TOP X,Y X,Y X,Y ...") }
      :zone(words[2..].map(word => point(word)), signed(words[1]))
    }
  }
}

// Reads a name and a shape, which may be followed by its own margin, clearance and top.
fn entry(of_kind: Kind, words: [Str]) -> Entry {
  var end = words.size, margin: Margin? = none, clearance: Clearance? = none, own_top: Top? = none
  while end > 0 and words[end - 1].cut('=') is (option, some(value)) {
    match option {
      "margin" if margin is none => margin = number_from(value, 0)
      "clearance" if clearance is none => clearance = number_from(value, 0)
      "top" if own_top is none and of_kind is :terrain => own_top = top(value)
      _ if of_kind is :terrain =>
        fail misfit(words[end - 1], "margin=N, clearance=N or top=level|sloped, at most once each")
      else => fail misfit(words[end - 1], "margin=N or clearance=N, at most once each")
    }

    end -= 1
  }

  // The shape is read first, since that's what makes sure that there's a word for the name.
  geometry = shape(of_kind, words[..end])
  Entry { name: name(words[0]), kind: of_kind, shape: geometry, margin, clearance, top: own_top }
}

// Whether an editor may start a new line at this character, as it does at LF and CR.
fn is_other_line_break(c: Char) -> Bool {
  c is '\u{b}' | '\u{c}' | '\u{1c}'..='\u{1e}' | '\u{85}' | '\u{2028}' | '\u{2029}'
}

// Returns none for a line that's blank or only a comment.
pub fn parse(line: [u8]) -> Statement? {
  claim if succeeds { not line.has(0) }

  text = line.utf8() else fail BadLine { reason: "the line isn't UTF-8" }

  // A crash can leave zeros in place of a newline, so that a comment hides the next line.
  if line.has(0) { fail BadLine { reason: "the line has a zero byte in it" } }

  // An editor may show this as two lines, and a comment on the first would hide the second.
  if text.trim_end().has('\r') {
    fail BadLine { reason: "the line has a carriage return in it" }
  }

  (content, comment) = text.trim_end().cut('#')
  if comment is some(remark) and remark.chars.any(c => is_other_line_break(c)) {
    fail BadLine { reason: "the comment has a line break other than a newline in it" }
  }

  words = content.words().list()
  keyword = try words.first()
  rest = words[1..]
  if Kind.from_name(keyword) is some(of_kind) { return :shape(entry(of_kind, rest)) }

  match keyword {
    "grid" => :grid(grid(rest))
    "step" => {
      [step] = rest else fail expected("step HEIGHT")
      :step(number_from(step, 1))
    }
    "ground" => {
      [height] = rest else fail expected("ground HEIGHT")
      :ground(signed(height))
    }
    "margin" => {
      [of_kind, margin] = rest else fail expected("margin KIND DISTANCE")
      :margin(kind(of_kind), number_from(margin, 0))
    }
    "clearance" => {
      [of_kind, clearance] = rest else fail expected("clearance KIND HEIGHT")
      :clearance(kind(of_kind), number_from(clearance, 0))
    }
    "top" => {
      ["terrain", word] = rest else fail expected("top terrain level, or top terrain sloped")
      :terrain_top(top(word))
    }
    "route" => {
      if rest.size < 3 { fail expected("route NAME X,Y,HEIGHT X,Y,HEIGHT ...") }
      :route(Route { name: name(rest[0]), waypoints: rest[1..].map(word => spot(word)) })
    }
    else => fail misfit(
      keyword,
      "grid, step, ground, margin, clearance, top, terrain, mast, zone or route",
    )
  }
}
