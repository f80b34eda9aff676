// Reads a picture back for the tests, from its text alone. It calls none of the code that draws it.
import ./tiles { Band }

// From the map's northwest corner.
pub data Pixel { x: F64, y: F64 }

pub data Extent { width: Int, height: Int }

// A name, or the badge with a dip's number. `room` is what it may cover.
pub data Caption { words: Text, is_badge: Bool, place: Pixel, room: Rectangle }

pub data Rectangle { left: F64, right: F64, top: F64, bottom: F64 }

// The picture gives places to a tenth of a pixel.
pub fn Pixel.is_at(self, other: Pixel) -> Bool {
  (@x - other.x).abs() <= 0.1 and (@y - other.y).abs() <= 0.1
}

pub fn Pixel.distance_to_line(self, a: Pixel, b: Pixel) -> F64 {
  (dx, dy) = (b.x - a.x, b.y - a.y)
  along = ((@x - a.x) * dx + (@y - a.y) * dy) / max(dx * dx + dy * dy, 1e-9)
  share = along.clamp(0.0, 1.0)
  ((a.x + share * dx - @x).powi(2) + (a.y + share * dy - @y).powi(2)).sqrt()
}

// What's after the first `start`, up to the next `end`.
pub fn between(text: Str, start: Str, end: Str) -> Text {
  rest = text.cut_text(start).1 else panic("there's no {start}")
  rest.cut_text(end).0
}

fn number(text: Str) -> Int { text.to_int() else panic("{text} isn't a number") }

fn read_pixel(pair: Str) -> Pixel {
  [x, y] = pair.split(',').filter_map(part => part.to_float()) else panic("{pair} isn't a pair")
  expect pair.split(',').all(part => part.find('.') == part.size - 2)
  Pixel { x, y }
}

fn read_place(line: Str) -> Pixel { read_pixel(between(line, "translate(", ")")) }

fn read_points(line: Str) -> List<Pixel> {
  between(line, "points='", "'").words().map(pair => read_pixel(pair))
}

fn read_extent(tag: Str) -> Extent {
  Extent {
    width: number(between(tag, `width="`, `"`)),
    height: number(between(tag, `height="`, `"`)),
  }
}

pub fn read_map_extent(picture: Str) -> Extent { read_extent(between(picture, "<svg x=", ">")) }

// The floors that the legend gives for each color.
pub fn read_legend(picture: Str) -> Map<Text, Band> {
  var legend = Map<Text, Band>()
  for line in picture.lines().filter(line => line.contains("<rect width='24'")) {
    (low, high) = between(line, "y='14'>", "<").cut_text(" to ")
    fill = between(line, "fill='", "'")
    expect not legend.has(fill)
    legend[fill] = Band { low: number(low), high: number(high else low) }
  }

  legend
}

// The color of each square of the map, by its column and its row from the top.
pub fn read_squares(picture: Str, side: Int) -> Map<(Int, Int), Text> {
  var squares = Map<(Int, Int), Text>()
  for line in picture.lines().filter(line => line.starts_with("<path fill=")) {
    for rectangle in between(line, " d='M", "'").split('M') {
      x = number(rectangle.cut(' ').0)
      y = number(between(rectangle, " ", "h"))
      width = number(between(rectangle, "h", "v"))
      expect rectangle == "{x} {y}h{width}v{side}h-{width}z"
      expect [x, y, width].all(pixels => pixels % side == 0)
      for column in x / side..(x + width) / side {
        expect squares.put((column, y / side), between(line, "fill='", "'")) is none
      }
    }
  }

  squares
}

// The lines that draw the map, which are cut off at its edges.
fn lines_in_the_map(picture: Str, start: Str) -> List<Text> {
  map = between(picture, "<svg x=", "</svg>")
  map.lines().filter(line => line.starts_with(start)).map(line => "{line}")
}

pub fn read_mast_symbols(picture: Str) -> List<Pixel> {
  lines_in_the_map(picture, "<path transform=").map(line => read_place(line))
}

pub fn read_zone_outlines(picture: Str) -> List<List<Pixel>> {
  lines_in_the_map(picture, "<polygon").map(line => read_points(line))
}

// What's drawn over the map, and isn't cut off at its edges.
fn overlay(picture: Str) -> Text {
  between(picture, `<g transform="translate(24 24)">`, "</svg>")
}

pub fn read_dip_lines(picture: Str) -> List<List<Pixel>> {
  overlay(picture).lines().filter(line => line.starts_with("<polyline")).map(read_points)
}

fn read_caption(line: Str) -> Caption? {
  if not line.contains("text-anchor") { return none }
  place = read_place(line)
  Pixel { x, y } = place
  words = between(between(line, "text-anchor", "/text>"), ">", "<")
  if line.contains("<circle") {
    expect line.ends_with("0102f'>{words}</text></g>")
    room = Rectangle { left: x - 11.0, right: x + 11.0, top: y - 11.0, bottom: y + 11.0 }
    return Caption { words, is_badge: true, place, room }
  }

  expect line.starts_with("<text transform='translate(")
  expect line.ends_with("paint-order='stroke'>{words}</text>")

  // No letter is wider than the font is tall.
  width = F64(13 * words.char_count())
  left = if line.contains("text-anchor='end'") { x - width } else { x }
  room = Rectangle { left, right: left + width, top: y - 13.0, bottom: y + 4.0 }
  Caption { words, is_badge: false, place, room }
}

fn read_captions(picture: Str) -> List<Caption> { picture.lines().filter_map(read_caption) }

// Where each name is written. None is written twice.
pub fn read_names(picture: Str) -> Map<Text, Pixel> {
  var names = Map<Text, Pixel>()
  for caption in read_captions(picture).filter(caption => not caption.is_badge) {
    expect names.put(caption.words, caption.place) is none
  }

  names
}

pub fn read_badges(picture: Str) -> List<Caption> {
  read_captions(overlay(picture)).filter(caption => caption.is_badge)
}

// The captions that can be read whole. The inner svg cuts off what it holds at the map's edges, and
// anything else has to be on the page and to the left of the legend.
pub fn legible_captions(picture: Str) -> Text {
  (page, map) = (read_extent(between(picture, "<svg xmlns", ">")), read_map_extent(picture))
  var found = List<Text>(), is_in_map = false
  for line in picture.lines() {
    if line.contains("<svg x=") { is_in_map = true }
    if line.contains("</svg>") { is_in_map = false }
    Caption { words, room, .. } = read_caption(line) else continue
    (extent, inset, beside) = if is_in_map { (map, 0, 0) } else { (page, 24, 224) }
    if min(room.left, room.top) >= F64(-inset)
        and room.right <= F64(extent.width - inset - beside)
        and room.bottom <= F64(extent.height - inset) {
      found.push(words)
    }
  }

  found.sorted().join(" ")
}
