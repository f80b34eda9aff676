// Writes the grid as text: the scene's `grid` and `step` lines, and then a line for each row from
// north to south, with FLOOR:SOURCE for each cell from west to east.
import ./floors { Floors, Peak }

const piece_bytes = 1 << 18

pub fn write<E>(floors: Floors, add: fn([u8]) fails E) {
  columns = floors.grid.columns
  rows = floors.grid.rows
  add("grid {columns.start},{rows.start} {columns.count}x{rows.count} {columns.cell_size}\n")
  add("step {floors.step}")

  // Neighbors mostly share a peak, so a cell's text is kept until the peak changes.
  var piece = "", cell = "", cell_peak: Peak? = none
  for row in reverse 0..rows.count {
    for column in 0..columns.count {
      peak = floors.peak(column, row)
      if cell_peak != peak {
        cell.clear()
        cell.add("{floors.floor_of(peak)}:{floors.obstacles[peak.source].name}")
        cell_peak = peak
      }

      piece.push(if column == 0 { '\n' } else { ' ' })
      piece.add(cell)
      if piece.size >= piece_bytes {
        add(piece)
        piece.clear()
      }
    }
  }

  piece.push('\n')
  add(piece)
}
