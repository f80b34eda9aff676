// Saving the grid and the picture in the output folder.
import server/scenarios {
  CommandResult, check_concurrent, read_file, run_command, set_disk_fault, write_file,
}
import ../main { refused, sample, sample_grid, saved_in, with_tool }

const flat = """
  grid 0,0 2x1 1000
  step 100
  ground 0
  clearance terrain 1000
  route R 100,500,1500 1900,500,1500

  """

test "saves the grid and the picture" with scenarios {
  with_tool(() => {
    expect run_command("scene out") == CommandResult {}
    expect read_file("out/grid.txt") == sample_grid
    expect read_file("out/picture.svg") is some(svg) and svg.contains(">2300</text>")
  })
}

test "the scene is never overwritten" with scenarios {
  name = each("grid.txt", "picture.svg")
  (path, folder, text) =
    each((name, ".", sample), (name, "./.", sample), ("out/{name}", "out", flat))
  with_tool(() => {
    write_file(path, text)
    expect run_command("{path} {folder}") == refused(2, "the output would overwrite the scene")
    expect read_file(path) == text
  })
}

test "a folder may end in /. whether or not it exists yet" with scenarios {
  text = """
    grid 0,0 2x1 1000
    step 100
    ground 0
    clearance terrain 1000
    route R 0,500,1500 2000,500,1500
    # masts
    mast M 500,500,3000 margin=0 clearance=500

    """
  stdout =
    "R: dip 1 on leg 1, from 0,500 to 1000,500, at worst 2000 below the floor of 3500 set by M\n"
  folder = each("out", "a/b", ".")
  with_tool(() => {
    if each(false, true) { _ = run_command("scene {folder}") }
    write_file("land", text)
    ending = each("/.", "/./.", "//.", "/./")
    expect run_command("land {folder}{ending}") == CommandResult { exit_code: 1, stdout }
    _ = run_command("land plain")
    expect saved_in(folder) == saved_in("plain")
  })
}

test "a full disk is reported, and leaves earlier output as it was" with scenarios {
  with_tool(() => {
    _ = run_command("scene out")
    picture_before = read_file("out/picture.svg")
    write_file("other", sample.replace("ground 0", "ground 700"))
    set_disk_fault(:full)
    expect run_command("other out").exit_code == 3
    expect read_file("out/grid.txt") == sample_grid
    expect read_file("out/picture.svg") == picture_before
  })
}

test "a folder that can't be made is reported" with scenarios {
  with_tool(() => {
    (text, in_the_way) = each((sample, ""), (flat, "a file, not a folder\n"))
    write_file("land", text)
    write_file("taken", in_the_way)
    outcome = run_command("land taken")
    expect outcome.exit_code == 3 and outcome.stdout == "" and outcome.stderr.contains("taken")
  })
}

test "two runs into one folder leave a grid and a picture that belong together" with scenarios {
  with_tool(() => {
    write_file("other", sample.replace("ground 0", "ground 700"))
    check_concurrent("scene out", "other out")
  })
}
