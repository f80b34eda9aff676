// Reduces the grid to what a picture can show: a limited number of tiles, in a few bands of height.
import parallel
import ./floors { Floors }

// A tile is a square of cells, and shows the highest floor among them, so no peak is lost.
pub data Tiles {
  cells_per_side: Int,
  // The source of each tile, in rows from the southwest.
  rows: List<List<u32>>,
}

// The lowest and the highest floor that get one color.
pub data Band { low: Int, high: Int }

pub fn Tiles.new(floors: Floors, max_per_side: Int) -> Tiles {
  grid = floors.grid
  side = max(grid.columns.count, grid.rows.count).ceil_div(max_per_side)
  rows = parallel.filled_by(grid.rows.count.ceil_div(side), tile_row => {
    // The source with the lowest index has the highest floor.
    var tiles = List.filled(grid.columns.count.ceil_div(side), u32.max_value())
    for row in tile_row * side..min((tile_row + 1) * side, grid.rows.count) {
      cells = floors.row(row)
      for at, edit tile in tiles {
        for source in cells[at * side..min((at + 1) * side, cells.size)] {
          tile = min(tile, source)
        }
      }
    }

    tiles
  })

  Tiles { cells_per_side: side, rows }
}

// The sources that the tiles show, from the highest rank to the lowest.
pub fn Tiles.sources(self) -> List<u32> {
  var shown = Set<u32>()
  for row in @rows { shown.extend(row) }
  shown.keys().sorted()
}

// Shares out the different floors evenly among the bands, lowest first. Bands of equal height would
// let one tall zone flatten all the hills into a single color.
pub fn bands(take floors: List<Int>, max_bands: Int) -> List<Band> {
  floors.sort()
  floors.dedup()
  count = min(floors.size, max_bands)
  List.filled_by(count, band => Band {
    low: floors[band * floors.size / count],
    high: floors[(band + 1) * floors.size / count - 1],
  })
}
