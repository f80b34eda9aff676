// Each cell's source, and so its floor.
//
// The parts make a Floors, a strip of rows at a time on all cores (strips.stet). land.stet first
// looks for cells with no land. Then levels.stet draws the level obstacles, and raising.stet adds
// any slopes. filling.stet draws one shape for land.stet and levels.stet.
part filling, floor_rules, land, levels, raising, strips
part proofs/filling, proofs/floors, proofs/land, proofs/levels, proofs/raising, proofs/strips

import parallel
import ./faces
import ./grid { Grid, Span }
import ./interior
import ./obstacles { Obstacle, is_ranked, ranked, stays_under_from_its_height }
import ./slopes { Slope }
import ./space { Margin, Outline, Point, Spot, Step, max_number }
import ./touching { Area, Walk, cell, polygon_touches, wide_edge, wide_triangle }
import ./vacancies { Vacancies, drawn }
import ./widened { Widened, segment_corners }

// What sets a cell's floor. `source` is an index into the ranked obstacles, and `drop` is how far
// its height for this cell is below its highest point. That's 0 unless it's sloped.
pub data Peak { source: u32, drop: u32 = 0 }

// The cells go a row at a time from the southwest. With no slopes, each needs only its source.
type Cells = level(List<u32>) | sloped(List<Peak>)

pub type Floors {
  pub readonly grid: Grid,
  pub readonly step: Step,
  // From the highest rank to the lowest.
  pub readonly obstacles: List<Obstacle>,
  cells: Cells,
}
  claim is_ranked(@obstacles) and @cells.size() == @grid.columns.count * @grid.rows.count
  claim every index in 0..@cells.size() {
    is_peak_of(@obstacles, @cells.peak(index), cell_at(@grid, index))
  }
  claim has_land_in(@obstacles, @grid, @grid.rows.all())

// Whether the peak's source touches the area, and has that height there.
spec fn is_on_its_source(obstacles: [Obstacle], peak: Peak, area: Area) -> Bool {
  peak.source < obstacles.size
    and obstacles[peak.source].touches(area)
    and obstacles[peak.source].height_for(area)
      == obstacles[peak.source].shape.highest() - peak.drop
}

// Whether no obstacle that touches the area beats the peak there.
spec fn is_peak_of(obstacles: [Obstacle], peak: Peak, area: Area) -> Bool {
  is_on_its_source(obstacles, peak, area) and every other in obstacles {
    not (other.touches(area) and other.beats(obstacles[peak.source], area))
  }
}

spec fn cell_at(grid: Grid, index: Int) -> Area {
  cell(grid, index % grid.columns.count, index / grid.columns.count)
}

// Fails with BareCells unless there's ground, or terrain touches every cell.
pub fn Floors.new(grid: Grid, step: Step, take unranked: List<Obstacle>) -> Floors {
  claim if succeeds { result.grid == grid and result.step == step }
  claim if succeeds { is_permutation(result.obstacles, old unranked) }
  claim succeeds == has_land_in(old unranked, grid, grid.rows.all())
  claim if fails BareCells(bare) { bare.describes(old unranked, grid, grid.rows.all()) }

  if survey_grid(grid, unranked) is some(bare) { fail bare }

  obstacles = ranked(unranked)
  bounds = parallel.map(obstacles, obstacle => bounds_of(grid, obstacle))
  cells: Cells = if obstacles.all(obstacle => obstacle.top is :level) {
    :level(draw_level_grid(grid, obstacles, bounds))
  } else {
    :sloped(draw_sloped_grid(grid, obstacles, bounds))
  }

  proof every_cell_has_its_peak(cells, obstacles, grid)
  Floors { grid, step, obstacles, cells }
}

spec fn Cells.size(self) -> Int {
  match self {
    :level(sources) => sources.size
    :sloped(peaks) => peaks.size
  }
}

spec fn Cells.peak(self, index: Int) -> Peak {
  match self {
    :level(sources) => Peak { source: sources.get(index) else 0 }
    :sloped(peaks) => peaks.get(index) else Peak { source: 0 }
  }
}

pub spec fn Floors.peak_at(self, column: Int, row: Int) -> Peak {
  @cells.peak(row * @grid.columns.count + column)
}

pub spec fn Floors.source_at(self, column: Int, row: Int) -> u32 { @peak_at(column, row).source }

pub spec fn Floors.floor_at(self, column: Int, row: Int) -> Int {
  source = @obstacles.get(@source_at(column, row)) else return 0
  source.floor(@step, @peak_at(column, row).drop)
}

pub inline fn Floors.peak(self, column: Int, row: Int) -> Peak {
  claim result == @peak_at(column, row)

  index = row * @grid.columns.count + column
  match @cells {
    :level(sources) => Peak { source: sources[index] }
    :sloped(peaks) => peaks[index]
  }
}

// A cell keeps no floor apart from its peak, so its floor and its source can't disagree.
pub fn Floors.floor_of(self, peak: Peak) -> Int {
  claim @obstacles.get(peak.source) is some(obstacle) and result == obstacle.floor(@step, peak.drop)

  @obstacles[peak.source].floor(@step, peak.drop)
}

// Whether one peak has a greater height plus clearance than the other, or the same and a name
// that's no later.
pub spec fn Floors.is_as_high(self, one: Peak, other: Peak) -> Bool {
  mine = @obstacles.get(one.source) else return false
  theirs = @obstacles.get(other.source) else return false
  lead = (mine.required_altitude() - one.drop) - (theirs.required_altitude() - other.drop)
  lead > 0 or (lead == 0 and mine.name <= theirs.name)
}

// The peak with the greater height plus clearance, or else the first name.
pub fn Floors.higher(self, one: Peak, other: Peak) -> Peak {
  claim result == one or result == other
  claim if one.source < @obstacles.size { @is_as_high(result, one) and @is_as_high(result, other) }

  if one.source == other.source {
    return if other.drop < one.drop { other } else { one }
  }

  (holder, rival) = (@obstacles[one.source], @obstacles[other.source])
  held = holder.required_altitude() - one.drop
  altitude = rival.required_altitude() - other.drop
  if altitude > held or (altitude == held and rival.name < holder.name) { other } else { one }
}

// Whether the peak is that of a cell in the rectangle, and as high as each that comes before this
// column and row.
pub spec fn Floors.is_highest_before(
  self,
  peak: Peak,
  columns: Span,
  rows: Span,
  column: Int,
  row: Int,
) -> Bool {
  peak.source < @obstacles.size
    and (any y in rows.first..rows.end {
      any x in columns.first..columns.end { @peak_at(x, y) == peak }
    })
    and every y in rows.first..rows.end {
      every x in columns.first..columns.end {
        if y < row or (y == row and x < column) { @is_as_high(peak, @peak_at(x, y)) }
      }
    }
}

// The highest peak in a rectangle of cells.
pub fn Floors.highest(self, columns: Span, rows: Span) -> Peak {
  spec is_on_the_grid = @grid.has_cells(columns, rows)

  claim if is_on_the_grid {
    @is_highest_before(result, columns, rows, columns.first, rows.end)
  }

  var found = @peak(columns.first, rows.first)
  for row in rows.first..rows.end {
    invariant if is_on_the_grid { @is_highest_before(found, columns, rows, columns.first, row) }

    (first, end) =
      (row * @grid.columns.count + columns.first, row * @grid.columns.count + columns.end)
    match @cells {
      // With no slopes, the source with the lowest index is the highest.
      :level(sources) => for at, source in sources[first..end] {
        invariant found.drop == 0
        invariant if is_on_the_grid {
          @is_highest_before(found, columns, rows, columns.first + at, row)
        }

        spec before = found
        found.source = min(found.source, source)
        proof if is_on_the_grid {
          on_to_the_next_cell(self, before, found, columns, rows, columns.first + at, row)
        }
      }
      :sloped(peaks) => for at, peak in peaks[first..end] {
        invariant if is_on_the_grid {
          @is_highest_before(found, columns, rows, columns.first + at, row)
        }

        spec before = found
        found = @higher(found, peak)
        proof if is_on_the_grid {
          on_to_the_next_cell(self, before, found, columns, rows, columns.first + at, row)
        }
      }
    }
  }

  found
}
