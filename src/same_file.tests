// These tests run the real main, and give it one file for two jobs. test/same_file.sh adds links
// and standard output.
import server/scenarios { read_file, run_command }
import ./command { files_in, refusal, with_files }
import ./samples { drawing }

test "the puzzle isn't saved over the outline" with scenarios {
  with_files([("outline", drawing)], () => {
    expect run_command("--outline outline -o ./outline")
      == refusal(2, "two options name the same file")
    expect read_file("outline") == drawing
  })
}

test "the key isn't saved over the puzzle or the outline" with scenarios {
  with_files([("outline", drawing)], () => {
    for name in ["./outline", "maze.svg", "./maze.svg"] {
      expect run_command("--outline outline --seed 5 -o maze.svg --key {name}")
        == refusal(2, "two options name the same file")
    }

    expect files_in(".") == Map.of_pairs([("outline", drawing)])
  })
}

test "a new file that's named twice is refused, and isn't left behind" with scenarios {
  with_files([], () => {
    expect run_command("--seed 1 --out n.svg --key ./n.svg")
      == refusal(2, "two options name the same file")
    expect run_command("--seed 1 --outline n.svg")
      == refusal(3, "\"n.svg\": no such file or folder")
  })
}
