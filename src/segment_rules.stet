// What it means for a segment to be somewhere, at any moment and not just on a whole tick.
part of segments

// A moment on the way along a segment, at which `flown` parts of it are behind and `left` are
// ahead.
pub spec data Progress { flown: Int, left: Int }

pub spec fn Progress.scale(self) -> Int { @flown + @left }

pub spec fn Progress.is_on_the_way(self) -> Bool { @flown >= 0 and @left >= 0 and @scale() > 0 }

// A value that changes steadily along the segment, times the scale.
pub spec fn Progress.between(self, start: Int, end: Int) -> Int { @left * start + @flown * end }

pub spec fn Progress.place(self, from: Point, to: Point) -> Place {
  Place { x: @between(from.x, to.x), y: @between(from.y, to.y), scale: @scale() }
}

pub spec fn Progress.is_over(self, from: Point, to: Point, area: Area) -> Bool {
  @is_on_the_way() and area.holds(@place(from, to))
}

pub spec fn place_of(point: ExactPoint) -> Place {
  Place { x: point.x, y: point.y, scale: point.scale }
}

// Whether the segment is at the point at some moment.
pub spec fn passes(from: Point, to: Point, point: ExactPoint) -> Bool {
  opaque

  any now: Progress {
    now.is_on_the_way() and now.place(from, to) == place_of(point)
  }
}
