// Writes the grid as text: the scene's `grid` and `step` lines, and then a line for each row from
// north to south, with FLOOR:SOURCE for each cell from west to east.
import ./floors { Floors }

const piece_bytes = 1 << 18

pub fn write<E>(floors: Floors, add: fn([u8]) fails E) {
  columns = floors.grid.columns
  rows = floors.grid.rows
  add("grid {columns.start},{rows.start} {columns.count}x{rows.count} {columns.cell_size}\n")
  add("step {floors.step}")

  // Neighbors mostly share a source, so a cell's text is kept until the source changes.
  var piece = "", cell = "", cell_source: u32? = none
  for row in reverse 0..rows.count {
    for column, source in floors.row(row) {
      if cell_source != source {
        cell.clear()
        cell.add("{floors.floor_of(source)}:{floors.obstacles[source].name}")
        cell_source = source
      }

      piece.push(if column == 0 { '\n' } else { ' ' })
      piece.add(cell)
      if piece.size >= piece_bytes {
        add(piece)
        piece.clear()
      }
    }
  }

  piece.push('\n')
  add(piece)
}
