// The rule that no file gets two jobs in a run, since one would spoil the other.
import cli
import io
import ./options { Options }

pub table SameFile  | message: LogLine {
  named_twice       | "two options name the same file"
  printed_into      | "standard output is the same file as --outline or --key"
  list_printed_into | "standard output is the same file as --book"
}

// This comes before anything is read or made.
pub fn refuse_in(options: Options) {
  refuse_named_twice(options.outline, options.out)
  refuse_named_twice(options.outline, options.key)
  refuse_named_twice(options.out, options.key)

  // With no --out, a puzzle or a book's contents are printed.
  if options.out is none {
    refuse_printing_into(options.outline, :printed_into)
    refuse_printing_into(options.key, :printed_into)
    refuse_printing_into(options.book, :list_printed_into)
  }
}

fn refuse_named_twice(first: cli.File?, second: cli.File?) {
  (some(a), some(b)) = (first, second) else return
  if a.text() == b.text() { fail SameFile.named_twice }
  refuse_one_file(a.path(), b.path())
}

// Two spellings of a new file's name can only be told to be the same once it exists. So saving asks
// this again, between the key and the puzzle.
pub fn refuse_one_file(first: Path, second: Path) {
  if io.is_same_file(first, second) { fail SameFile.named_twice }
}

// Only a regular file can be spoiled. A terminal, say, may both give the outline and show the
// puzzle.
fn refuse_printing_into(option: cli.File?, refusal: SameFile) {
  file = option else return
  if io.stat(file.path())?.kind == :file and is_standard_output(file.path()) { fail refusal }
}

pub fn is_standard_output(path: Path) -> Bool { io.is_same_file(path, "/dev/stdout") }
