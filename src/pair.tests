// These tests run the real main, and look at how it saves a puzzle and its key.
import server/scenarios { read_file, run_command, write_file }
import ./command { files_in, refusal, with_files }
import ./key
import ./maker
import ./meddling { fail_next_disk_call, meddle_at_each_step, put_in }
import ./outline { Outline }
import ./puzzle
import ./samples { drawing, rectangle }

test "no puzzle is saved or printed without its key, and no key without its puzzle" with scenarios {
  old_text = "########\n".repeat(8)
  with_files([("outline", drawing)], () => {
    write_file("old.txt", old_text)
    before = files_in(".")
    for options in ["--seed 1", "--seed 5 -o maze.svg", "--seed 2 --out old.txt"] {
      expect run_command("{options} --key missing/k.svg")
        == refusal(3, "\"missing/k.svg\": no such file or folder")
    }

    expect run_command("--outline outline --seed 5 -o missing/maze.svg --key key.svg")
      == refusal(3, "\"missing/maze.svg\": no such file or folder")
    expect files_in(".") == before

    result = run_command("--seed 1 --outline old.txt --out m.svg --key k.svg")
    made = maker.make(Outline.parse(old_text), 4, :medium, 1)
    expect result.exit_code == 0 and result.stdout == ""
    expect read_file("m.svg") == puzzle.draw(made, 1) and read_file("k.svg") == key.draw(made, 1)
  })
}

test "whenever it's stopped or the disk fails, a run gives both the puzzle and the key, or neither"
    with scenarios {
  set_time_limit(120s)
  (is_printed, old_names) = (each(false, true), each([], ["k.svg"], ["k.svg", "m.svg"]))
  is_signal = each(false, true)
  made = rectangle(2, 3, 3, :easy, 1)
  before = Map.of(old_names, name => ("{name}", "an old {name}"))
  var after = copy before, exit_codes = Set<Int>()
  after["k.svg"] = key.draw(made, 1)
  if not is_printed { after["m.svg"] = puzzle.draw(made, 1) }

  both = (after, if is_printed { puzzle.draw(made, 1) } else { "" })
  neither = (before, "")
  out = if is_printed { "" } else { "--out work/m.svg" }
  with_files(
    [],
    () => meddle_at_each_step(
      "--floors 2 --width 3 --depth 3 --grade easy --seed 1 --key work/k.svg {out}",
      () => {
        io.remove_tree("work")
        put_in("work", before)
      },
      process => if is_signal { process.signal(:int) } else { fail_next_disk_call() },
      result => {
        exit_codes.add(result.exit_code)
        outcome = (files_in("work"), result.stdout)
        match result.exit_code {
          0 => expect outcome == both
          130 => expect outcome == both or outcome == neither
          else => expect outcome == neither
        }
      },
    ),
  )

  expect exit_codes == if is_signal { Set.of([130]) } else { Set.of([0, 3]) }
}
