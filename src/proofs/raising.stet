// Why the slopes leave each cell with the obstacle that's highest there.
part of floors

// Whether the peak is right so far: no level obstacle beats it, nor any of the first `count`. If
// it has no source yet, none of those touches the area.
spec fn leads(obstacles: [Obstacle], peak: Peak, count: Int, area: Area) -> Bool {
  opaque

  (peak.source >= obstacles.size or is_on_its_source(obstacles, peak, area))
    and every index, other in obstacles {
      if (index < count or other.top is :level) and other.touches(area) {
        peak.source < obstacles.size and not other.beats(obstacles[peak.source], area)
      }
    }
}

spec fn area_at(grid: Grid, rows: Span, index: Int) -> Area {
  cell(grid, column_of(grid, index), row_of(grid, rows, index))
}

// Whether a slope has had its turn at each cell that it touches before this column and row, and all
// the closed cells are final.
spec fn Strip.has_raised(
  self,
  peaks: [Peak],
  obstacles: [Obstacle],
  source: Int,
  column: Int,
  row: Int,
) -> Bool {
  @is_sound() and peaks.size == @vacancies.is_vacant.size and every index in 0..peaks.size {
    (x, y) = (column_of(@grid, index), row_of(@grid, @rows, index))
    area = cell(@grid, x, y)
    if not @vacancies.is_vacant[index] {
      leads(obstacles, peaks[index], obstacles.size, area)
    } else if (y < row or (y == row and x < column))
        and 0 <= source < obstacles.size
        and obstacles[source].touches(area) {
      leads(obstacles, peaks[index], source + 1, area)
    } else {
      leads(obstacles, peaks[index], source, area)
    }
  }
}

spec fn to_beat(obstacles: [Obstacle], obstacle: Obstacle, peak: Peak) -> Int {
  opaque

  holder = obstacles.get(peak.source) else return -max_number - 1
  holder.required_altitude() - peak.drop - obstacle.clearance - Int(obstacle.name < holder.name)
}

proof fn row_has_its_columns(strip: Strip, row: Int) {
  spec start = (row - strip.rows.first) * strip.grid.columns.count

  require strip.is_sound(), strip.rows.has(row)

  claim 0 <= start and start + strip.grid.columns.count <= strip.vacancies.is_vacant.size
  claim every index in 0..strip.vacancies.is_vacant.size {
    (row_of(strip.grid, strip.rows, index) == row)
        == (start <= index < start + strip.grid.columns.count)
      and (row_of(strip.grid, strip.rows, index) != row
        or column_of(strip.grid, index) == index - start)
  }
}

proof fn no_later_slope_takes_the_cell(
  obstacles: [Obstacle],
  peak: Peak,
  source: u32,
  area: Area,
  least: Int,
) {
  require is_ranked(obstacles), source < obstacles.size, leads(obstacles, peak, source, area)
  require least == to_beat(obstacles, obstacles[source], peak)
  require obstacles[source].shape.highest() <= least

  claim leads(obstacles, peak, obstacles.size, area)
}

proof fn the_higher_one_leads(
  obstacles: [Obstacle],
  peak: Peak,
  source: u32,
  area: Area,
  least: Int,
  height: Int,
) {
  require source < obstacles.size,
    leads(obstacles, peak, source, area),
    obstacles[source].touches(area)
  require least == to_beat(obstacles, obstacles[source], peak)
  require obstacles[source].slope() is some(face) and face.ends_at(area, least, height)

  claim if height <= least { leads(obstacles, peak, source + 1, area) }
  claim if height > least {
    u32.of(obstacles[source].shape.highest() - height) is some(drop)
      and leads(obstacles, Peak { source, drop }, source + 1, area)
  }

  obstacle = obstacles[source]
  stays_under_from_its_height(obstacle, area, height)
  stays_under_from_its_height(obstacle, area, height - 1)
}

proof fn leads_past_a_miss(obstacles: [Obstacle], peak: Peak, source: Int, area: Area) {
  require 0 <= source < obstacles.size

  claim if leads(obstacles, peak, source, area)
      and (obstacles[source].top is :level or not obstacles[source].touches(area)) {
    leads(obstacles, peak, source + 1, area)
  }
}

proof fn on_to_the_next_slope(strip: Strip, peaks: [Peak], obstacles: [Obstacle], source: Int) {
  spec (grid, rows) = (strip.grid, strip.rows)

  require 0 <= source < obstacles.size
  require strip.has_raised(peaks, obstacles, source, 0, rows.end)
    or (obstacles[source].top is :level
      and strip.has_raised(peaks, obstacles, source, 0, rows.first))

  claim strip.has_raised(peaks, obstacles, source + 1, 0, rows.first)

  prove every index in 0..peaks.size {
    area = area_at(grid, rows, index)
    if strip.vacancies.is_vacant[index] {
      leads(obstacles, peaks[index], source + 1, area)
    } else {
      leads(obstacles, peaks[index], obstacles.size, area)
    }
  } by {
    leads_past_a_miss(obstacles, peaks[index], source, area_at(grid, rows, index))
  }
}

proof fn raised_strip_is_done(strip: Strip, peaks: [Peak], obstacles: [Obstacle]) {
  spec (grid, rows) = (strip.grid, strip.rows)

  require strip.has_raised(peaks, obstacles, obstacles.size, 0, rows.first)

  claim every index, peak in peaks {
    leads(obstacles, peak, obstacles.size, cell_at(grid, rows.first * grid.columns.count + index))
  }
}
