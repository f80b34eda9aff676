// Where the cells are. A cell includes its edges and corners, so neighbors share them.
import ./space { Coordinate, Point, max_number }

// A cell takes four bytes of memory, or eight in a scene with slopes, and about a dozen in the
// grid's file.
pub const max_cells = 1_000_000_000

pub type CellCount = Int where 1 <= it <= max_cells
pub type CellSize = Int where 1 <= it <= max_number

// The columns of a grid from west to east, or its rows from south to north.
pub data Axis { start: Coordinate, count: CellCount, cell_size: CellSize }
  where start + count * cell_size <= max_number

pub data Grid { columns: Axis, rows: Axis } where columns.count * rows.count <= max_cells

// Where one cell's edges are.
pub data Square { west: Coordinate, east: Coordinate, south: Coordinate, north: Coordinate }
  where west <= east and south <= north

// The cells from `first` up to, but not including, `end`.
pub data Span { first: Int, end: Int }

pub fn Span.is_empty(self) -> Bool { @first >= @end }

pub spec fn Span.has(self, index: Int) -> Bool { @first <= index < @end }

pub fn Span.is_part_of(self, axis: Axis) -> Bool { 0 <= @first <= @end <= axis.count }

pub fn Span.within(self, limit: Span) -> Span {
  Span { first: max(@first, limit.first), end: min(@end, limit.end) }
}

// Where a cell starts, and the one before it ends.
pub fn Axis.edge(self, index: Int) -> Coordinate { @start + index * @cell_size }

pub fn Axis.end(self) -> Coordinate { @edge(@count) }

// The first cell that starts at or after the position.
pub fn Axis.first_from(self, position: Coordinate) -> Int {
  (position - @start).ceil_div(@cell_size)
}

pub fn Axis.all(self) -> Span { Span { first: 0, end: @count } }

// The cells that reach from `low` or beyond to `high` or before.
pub inline fn Axis.touching(self, low: Int, high: Int) -> Span {
  claim every cell: Int {
    (result.first <= cell < result.end)
      == (0 <= cell < @count
        and @start + cell * @cell_size <= high
        and @start + (cell + 1) * @cell_size >= low)
  }

  Span {
    first: max((low - @start).ceil_div(@cell_size) - 1, 0),
    end: min((high - @start).floor_div(@cell_size) + 1, @count),
  }
}

pub fn Grid.cell_count(self) -> Size { @columns.count * @rows.count }

pub spec fn Grid.has_cell(self, column: Int, row: Int) -> Bool {
  0 <= column < @columns.count and 0 <= row < @rows.count
}

// Whether the rectangle has some cells, and all of them are on the grid.
pub spec fn Grid.has_cells(self, columns: Span, rows: Span) -> Bool {
  0 <= columns.first < columns.end <= @columns.count and 0 <= rows.first < rows.end <= @rows.count
}

pub inline fn Grid.square(self, column: Int, row: Int) -> Square {
  Square {
    west: @columns.edge(column),
    east: @columns.edge(column + 1),
    south: @rows.edge(row),
    north: @rows.edge(row + 1),
  }
}

pub fn Grid.whole(self) -> Square {
  Square { west: @columns.start, east: @columns.end(), south: @rows.start, north: @rows.end() }
}

pub fn Grid.contains(self, point: Point) -> Bool {
  @columns.start <= point.x <= @columns.end() and @rows.start <= point.y <= @rows.end()
}

test "a position on an edge touches the cells on both sides" {
  axis = Axis { start: -20, count: 4, cell_size: 10 }
  expect axis.touching(-10, -10) == Span { first: 0, end: 2 }
  expect axis.touching(-9, -1) == Span { first: 1, end: 2 }
  expect axis.touching(20, 99) == Span { first: 3, end: 4 }
  expect axis.touching(-99, -21).is_empty()
}
