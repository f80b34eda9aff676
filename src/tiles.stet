// Reduces the grid to what a picture can show: a limited number of tiles, in a few bands of height.
import parallel
import ./floors { Floors, Peak }
import ./grid { Axis, Span }

// A tile is a square of cells, and shows the highest floor among them, so no peak is lost.
pub data Tiles {
  cells_per_side: Int,
  // The peak of each tile, in rows from the southwest.
  rows: List<List<Peak>>,
}

// The lowest and the highest floor that get one color.
pub data Band { low: Int, high: Int }

fn cells_of(tile: Int, side: Int, axis: Axis) -> Span {
  Span { first: tile * side, end: min((tile + 1) * side, axis.count) }
}

pub fn Tiles.new(floors: Floors, max_per_side: Int) -> Tiles {
  grid = floors.grid
  side = max(grid.columns.count, grid.rows.count).ceil_div(max_per_side)
  rows = parallel.filled_by(grid.rows.count.ceil_div(side), tile_row => {
    List.filled_by(
      grid.columns.count.ceil_div(side),
      tile_column => floors.highest(
        cells_of(tile_column, side, grid.columns),
        cells_of(tile_row, side, grid.rows),
      ),
    )
  })

  Tiles { cells_per_side: side, rows }
}

// The peaks that the tiles show, with their sources from the highest rank to the lowest.
pub fn Tiles.peaks(self) -> List<Peak> {
  var shown = Set<Peak>()
  for row in @rows { shown.extend(row) }
  shown.keys().sorted_by(peak => peak.source)
}

// Shares out the different floors evenly among the bands, lowest first. Bands of equal height would
// let one tall zone flatten all the hills into a single color.
pub fn bands(take floors: List<Int>, max_bands: Int) -> List<Band> {
  floors.sort()
  floors.dedup()
  count = min(floors.size, max_bands)
  List.filled_by(count, band => Band {
    low: floors[band * floors.size / count],
    high: floors[(band + 1) * floors.size / count - 1],
  })
}
