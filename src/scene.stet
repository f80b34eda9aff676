// Reads a whole scene. Its lines may come in any order, so nothing may be given twice, and a shape
// only gets its kind's margin, clearance and top once every line has been read.
import ./grid { Grid }
import ./obstacles { Obstacle, Top }
import ./routes { Route }
import ./space { Clearance, Height, Margin, Step }
import ./statements { Entry, Kind, Statement }

// The routes are in order of name.
pub data Scene { grid: Grid, step: Step, obstacles: List<Obstacle>, routes: List<Route> }

pub data BadScene { reason: Text }

const ground_name = "ground"

type Draft {
  grid: Grid? = none,
  step: Step? = none,
  ground: Height? = none,
  margins: Map<Kind, Margin> = Map(),
  clearances: Map<Kind, Clearance> = Map(),
  terrain_top: Top = :level,
  entries: List<Entry> = [],
  routes: List<Route> = [],
  // The line on which each setting or name was given.
  lines: Map<Text, Int> = Map(),
}

fn on_line(line: Int, reason: Str) -> BadScene { BadScene { reason: "line {line}: {reason}" } }

// What a statement gives, in the words of a message.
fn subject(statement: Statement) -> Text {
  match statement {
    :grid(_) => "the grid"
    :step(_) => "the step"
    :ground(_) => "the ground"
    :margin(kind, _) => "the {kind.name} margin"
    :clearance(kind, _) => "the {kind.name} clearance"
    :terrain_top(_) => "the terrain top"
    :shape(entry) => "the name \"{entry.name}\""
    :route(route) => "the route \"{route.name}\""
  }
}

fn Draft.add(edit self, take statement: Statement, line: Int) {
  first_line = @lines.get_or_insert(subject(statement), line)
  if first_line != line {
    fail on_line(line, "{subject(statement)} was already given on line {first_line}")
  }

  match take statement {
    :grid(grid) => @grid = grid
    :step(step) => @step = step
    :ground(height) => @ground = height
    :margin(kind, margin) => @margins[kind] = margin
    :clearance(kind, clearance) => @clearances[kind] = clearance
    :terrain_top(top) => @terrain_top = top
    :shape(entry) => {
      if entry.name == ground_name { fail on_line(line, "the name \"{ground_name}\" is reserved") }
      @entries.push(entry)
    }
    :route(route) => @routes.push(route)
  }
}

fn missing(form: Str, name: Str? = none) -> BadScene {
  whose = if name is some(shape) { " for \"{shape}\"" } else { "" }
  BadScene { reason: "the scene needs a line \"{form}\"{whose}" }
}

fn Draft.finish(take self) -> Scene {
  grid = @grid else fail missing("grid WEST,SOUTH COLUMNSxROWS CELL_SIZE")
  step = @step else fail missing("step HEIGHT")
  var obstacles = List<Obstacle>()
  if @ground is some(height) {
    clearance = @clearances.get(:terrain) else fail missing("clearance terrain HEIGHT")
    obstacles.push(Obstacle { name: ground_name, shape: :ground(height), margin: 0, clearance })
  }

  for entry in take @entries {
    margin = (entry.margin else @margins.get(entry.kind))
      else fail missing("margin {entry.kind.name} DISTANCE", entry.name)
    clearance = (entry.clearance else @clearances.get(entry.kind))
      else fail missing("clearance {entry.kind.name} HEIGHT", entry.name)
    top: Top = if entry.kind is :terrain { entry.top else @terrain_top } else { :level }
    obstacles.push(Obstacle {
      name: take entry.name,
      shape: take entry.shape,
      margin,
      clearance,
      top,
    })
  }

  Scene { grid, step, obstacles, routes: @routes.sorted_by(route => route.name[..]) }
}

pub fn read(input: [u8]) -> Scene {
  // A scene that stops partway through a line is never accepted.
  claim if succeeds { input.last() == '\n' }

  // Nor is one with a zero byte anywhere in it.
  claim if succeeds { not input.has(0) }

  // This comes first, because what's left of the last line may look like some other mistake.
  if input.last() != '\n' {
    fail on_line(
      input.count(byte => byte == '\n') + 1,
      "the scene may be cut short; if it isn't, end this line with a newline",
    )
  }

  var draft = Draft {}, line_number = 0
  body = input.strip_prefix("\u{feff}") else input
  proof parts_rejoin(body, body.parts('\n'), ['\n'])
  for line in body.split('\n') {
    invariant if input.has(0) {
      any later in _rest.remaining() { later.has(0) }
    }

    line_number += 1
    parsed = statements.parse(line) catch e { fail on_line(line_number, e.reason) }
    if take parsed is some(statement) { draft.add(statement, line_number) }
  }

  draft.finish()
}
