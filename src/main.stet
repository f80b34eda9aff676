// clearance [--legs] SCENE FOLDER
//
// Reads a scene, saves its floors as a grid and a picture in the folder, and prints where its
// routes dip below them.
import cli
import io
import system
import ./flights { Flight }
import ./floors { BareCells, Floors }
import ./grid { Grid }
import ./grid_file
import ./picture
import ./report
import ./scene

// Works out the lowest acceptable altitude over each cell of a scene.
data Options {
  scene: cli.File,   // the shapes, their margins and the routes
  folder: cli.File,  // where to save grid.txt and picture.svg
  legs: Bool,        // also say how high each leg and each whole route has to be
}

Options is cli.Cli { scene as "SCENE", folder as "FOLDER" }

type Failure = bad_input(Text) | write_failed(Text)

// A scene that's refused changes no file, and each file is only ever replaced whole.
claim before save(_, _, _, _) { scene.read returned _ }
claim before save(_, _, _, _) { Floors.new returned _ }
claim never uses files except [files.read, save]

// The folder stays a Setting until each path is whole. A Path that ends in /. can't be added to,
// because /./ is a marker there.
fn save(floors: Floors, flown: [Flight], scene_path: Path, folder: system.Setting) {
  claim never uses files except [files.read, io.make_folders, io.lock, io.save, io.save_with]

  grid_path: Path = "{folder}/grid.txt"
  picture_path: Path = "{folder}/picture.svg"
  io.make_folders("{folder}")
  if io.is_same_file(scene_path, grid_path) or io.is_same_file(scene_path, picture_path) {
    fail Failure.bad_input("the output would overwrite the scene")
  }

  // Without the lock, two runs could leave the grid of one beside the picture of the other.
  _lock = io.lock("{folder}/")
  io.save_with(grid_path, add => grid_file.write(floors, add))
  io.save(picture_path, picture.svg(floors, flown))
}

fn describe_bare_cells(bare: BareCells, grid: Grid) -> Text {
  corner = "{grid.columns.edge(bare.column)},{grid.rows.edge(bare.row)}"
  "no terrain reaches {bare.count} of {grid.cell_count()} cells, "
    + "the first with its southwest corner at {corner}; add terrain or a \"ground\" line"
}

// Returns true if every route is clear.
fn run(options: Options) -> Bool {
  input = scene.read(io.read(options.scene.path())) catch e {
    fail match e {
      io.Error(error) => Failure.bad_input("{error}")
      scene.BadScene(bad) => Failure.bad_input("{options.scene.text()}: {bad.reason}")
    }
  }

  floors = Floors(input.grid, input.step, take input.obstacles) catch bare {
    fail Failure.bad_input("{options.scene.text()}: {describe_bare_cells(bare, input.grid)}")
  }

  var flown = flights.fly(floors, input.routes)
  save(floors, flown, options.scene.path(), options.folder.setting()) catch io.Error(e) {
    fail Failure.write_failed("{e}")
  }

  if options.legs { flights.add_figures(floors, edit flown) }
  io.write_stdout(report.text(floors, flown)) catch e {
    fail Failure.write_failed("the report is incomplete: {e}")
  }

  flown.all(flight => flight.verdict.is_clear())
}

fn report_error(exit_code: u8, message: Str) -> u8 {
  io.report(exit_code, "clearance: {system.unquoted_line(message)}")
}

fn main() -> u8 {
  options = cli.read<Options>("clearance") catch e { return cli.report(e) }
  is_clear = run(options) catch failure {
    return match failure {
      :bad_input(message) => report_error(2, message)
      :write_failed(message) => report_error(3, message)
    }
  }

  if is_clear { 0 } else { 1 }
}
