// Draws the floors as an SVG map, with north at the top and a legend on the right.
import markup
import ./flights { Flight }
import ./floors { Floors }
import ./landmarks { Landmarks }
import ./marks { Marks, Projection }
import ./tiles { Band, Tiles }

// Sizes are in pixels.
const max_map_side = 1000
const border = 24
const legend_width = 200
const legend_line = 24

// From low to high. None is red, which is kept for dips.
const colors: List<Text> = [
  "#dcecf2", "#c3e0d0", "#a5d0a7", "#bcd98f", "#dde395", "#f1e394",
  "#ebc97e", "#d9ab6c", "#bd8e66", "#9c7a72", "#7f6c8c", "#5f5890",
]

// The map's size. A tile takes a whole number of pixels, so that none falls between them.
type Frame { width: Int, height: Int, tile_pixels: Int }

fn Frame.new(tiled: Tiles) -> Frame {
  columns = tiled.rows[0].size
  tile_pixels = max_map_side / max(columns, tiled.rows.size)
  Frame { width: columns * tile_pixels, height: tiled.rows.size * tile_pixels, tile_pixels }
}

// Spreads the bands over all the colors, however few they are.
fn color(band: Int, band_count: Int) -> Str {
  colors[band * (colors.size - 1) / max(band_count - 1, 1)]
}

// One path for each band, with a rectangle for each run of its tiles in a row.
fn terrain(floors: Floors, tiled: Tiles, bands: [Band], frame: Frame) -> List<Html> {
  size = frame.tile_pixels
  var paths: List<Text> = List.filled(bands.size, "")
  for row, peaks in tiled.rows {
    in_bands = peaks.map(peak => bands.partition_point(band => band.high < floors.floor_of(peak)))
    var x = 0
    for run in in_bands.chunks_by(band => band) {
      width = run.size * size
      paths[run[0]].add("M{x} {frame.height - (row + 1) * size}h{width}v{size}h-{width}z")
      x += width
    }
  }

  List.filled_by(bands.size, band => "<path fill='{color(band, bands.size)}' d='{paths[band]}'/>\n")
}

fn legend_entry(line: Int, swatch: Html, words: Str) -> Html {
  "<g transform='translate(0 {line * legend_line})'>{swatch}<text x='32' y='14'>{words}</text></g>\n"
}

fn legend(bands: [Band]) -> List<Html> {
  var entries: List<Html> = ["<text y='14' font-weight='bold'>Lowest altitude</text>\n"]
  for index, band in reverse bands {
    range = if band.low == band.high { "{band.low}" } else { "{band.low} to {band.high}" }
    swatch: Html = "<rect width='24' height='18' fill='{color(index, bands.size)}' stroke='#666'/>"
    entries.push(legend_entry(entries.size, swatch, range))
  }

  keys: List<(Html, Text)> = [
    (marks.mast_symbol("12,11"), "Mast"),
    (marks.zone_line("1,2 23,2 23,16 1,16"), "Restricted zone"),
    (marks.route_line("0,9 24,9"), "Route"),
    (marks.dip_line("3,9 21,9"), "Below the floor"),
  ]

  for (symbol, words) in keys { entries.push(legend_entry(entries.size, symbol, words)) }

  entries
}

fn projection(floors: Floors, tiled: Tiles, frame: Frame) -> Projection {
  Projection {
    grid: floors.grid,
    pixels_per_unit: F64(frame.tile_pixels)
      / F64(tiled.cells_per_side * floors.grid.columns.cell_size),
    width: frame.width,
    height: frame.height,
  }
}

pub fn svg(floors: Floors, flown: [Flight]) -> Text {
  tiled = Tiles(floors, max_map_side)
  frame = Frame(tiled)
  map = projection(floors, tiled, frame)
  peaks = tiled.peaks()
  bands = tiles.bands(peaks.map(peak => floors.floor_of(peak)), colors.size)
  entries = legend(bands)
  shown = peaks.map(peak => peak.source)
  marked = Marks(map, floors.obstacles, Landmarks(floors.obstacles, shown, flown), flown)
  room = marked.room(map)
  width = room + legend_width + 3 * border
  height = max(frame.height, entries.size * legend_line) + 2 * border
  page: Html = """
    <svg xmlns="http://www.w3.org/2000/svg" width="{width}" height="{height}" viewBox="0 0 {width} {height}" font-family="sans-serif" font-size="{marks.font_size}">
    <rect width="{width}" height="{height}" fill="#fff"/>
    <svg x="{border}" y="{border}" width="{frame.width}" height="{frame.height}">
    <g shape-rendering="crispEdges">
    {terrain(floors, tiled, bands, frame)}</g>
    {marked.shapes}</svg>
    <g transform="translate({room + 2 * border} {border})">
    {entries}</g>
    <g transform="translate({border} {border})">
    {marked.captions(map)}</g>
    </svg>

    """
  page.xml()
}
