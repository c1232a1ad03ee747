// These tests run the real main for one maze. Those of saving it with its key are in pair.tests.
import server/scenarios { CommandResult, read_file, run_command }
import ./command { refusal, with_files }
import ./key
import ./maker
import ./outline { Outline }
import ./puzzle
import ./samples { drawing, rectangle }

test "by default a single run makes a medium maze on four floors of 12 by 12" with scenarios {
  made = rectangle(4, 12, 12, :medium, 5)
  with_files([], () => {
    expect run_command("--seed 5").stdout == puzzle.draw(made, 5)
  })
}

test "a single run prints the maze that the options describe" with scenarios {
  made = maker.make(Outline.of_shape(:l, 9, 8), 3, :easy, 5)
  with_files([], () => {
    expect run_command("--floors 3 --shape l --width 9 --depth 8 --grade easy --seed 5")
      == CommandResult {
        stdout: puzzle.draw(made, 5),
        stderr: "easy maze, seed 5: the best route takes {made.floor_changes} floor changes\n",
      }
  })
}

test "a single run reads an outline, and saves the puzzle" with scenarios {
  made = maker.make(Outline.parse(drawing), 4, :medium, 5)
  with_files([("outline", drawing)], () => {
    result = run_command("--outline outline --seed 5 --out maze.svg")
    expect result.exit_code == 0 and result.stdout == ""
    expect read_file("maze.svg") == puzzle.draw(made, 5)
  })
}

test "a single run saves the key to the maze that it prints" with scenarios {
  made = maker.make(Outline.parse(drawing), 4, :medium, 5)
  with_files([("outline", drawing)], () => {
    expect run_command("--outline outline --seed 5 --key key.svg").stdout == puzzle.draw(made, 5)
    expect read_file("key.svg") == key.draw(made, 5)
  })
}

test "a single run's reported seed makes the same maze again" with scenarios {
  with_files([], () => {
    first = run_command("")
    seed = (first.stderr.cut_text("seed ").1 else panic("it reports a seed")).cut(':').0
    expect run_command("--seed {seed}") == first
  })
}

test "a single run refuses options that make no sense" with scenarios {
  arguments = each(
    "--floors 1",
    "--width 0",
    "--depth -3",
    "--seed -1",
    "--grade x",
    "--outline outline --width 9",
  )
  with_files([("outline", drawing)], () => {
    result = run_command(arguments)
    expect result.exit_code == 2 and result.stdout == ""
    expect result.stderr.contains(arguments.cut(' ').0)
  })
}

test "a single run refuses a size that's too small for the shape" with scenarios {
  with_files([], () => {
    for options in ["--seed 1", "--grade easy --seed 1 -o maze.svg"] {
      expect run_command("--shape u --width 2 --depth 30 {options}")
        == refusal(2, "--shape u has to be at least 3 squares wide and 2 deep")
    }

    expect read_file("maze.svg") is none
  })
}

test "a single run says why it can't make a maze, and saves nothing" with scenarios {
  with_files([("outline", drawing), ("typo", "##\n#x")], () => {
    expect run_command("--width 2 --depth 1 -o maze.svg")
      == refusal(1, "found no medium maze in 1000 tries. Try a roomier outline or an easier grade")
    expect run_command("--outline typo -o maze.svg")
      == refusal(2, "line 2 of the outline may have only #, periods and spaces")
    expect run_command("--outline x -o maze.svg") == refusal(3, "\"x\": no such file or folder")
    expect read_file("maze.svg") is none
  })
}

test "a single run that finds no maze names the grade that was asked for" with scenarios {
  with_files([], () => {
    expect run_command("--floors 2 --width 2 --depth 2 --grade fiendish --seed 1") == refusal(
      1,
      "found no fiendish maze in 1000 tries. Try a roomier outline or an easier grade",
    )
  })
}
