// Saves a puzzle and its key, both or neither. The puzzle goes last, so a key that can't be saved
// never costs the old puzzle.
import file_changes
import file_details
import io
import ./same_file { is_standard_output }
import ./undoing

// A write to a pipe that nobody reads can't be canceled, so a signal only waits this long for one.
const signal_grace = 1s

// With no `out`, the puzzle is printed.
pub fn save(out: Path?, puzzle: [u8], key_path: Path, key: [u8]) {
  old_puzzle = if out is some(path) { remember(path) } else { OldFile.beyond_recall }
  undoing.finish_or_undo(
    (old_puzzle, remember(key_path)),
    signal_grace,
    olds => {
      save_both(out, puzzle, key_path, key)

      // A signal from here on is too late, since a puzzle that was printed needs its key.
      olds = (:beyond_recall, :beyond_recall)
    },
    olds => {
      {
        if out is some(path) { put_back(edit olds.0, path, puzzle) }
        put_back(edit olds.1, key_path, key)
      } catch failure {
        Log.line("floormaze: couldn't put back {failure}")
      }
    },
  )
}

// The key is saved once the puzzle's output is known to be usable, and before it gets the puzzle.
fn save_both(out: Path?, puzzle: [u8], key_path: Path, key: [u8]) {
  if out is some(path) and replace_after(path, puzzle, () => save_key(out, key_path, key)) {
    return
  }

  // A key for a pipe has to wait, since whoever reads both in turn expects the puzzle first.
  is_key_piped = io.stat(key_path)?.kind is :pipe | :socket or is_standard_output(key_path)
  io.save_or_print(out, add => {
    if not is_key_piped { save_key(out, key_path, key) }
    add(puzzle)
  })

  if is_key_piped { save_key(out, key_path, key) }
}

fn save_key(out: Path?, key_path: Path, key: [u8]) {
  io.save_or_print(key_path, add => add(key))
  if out is some(path) { same_file.refuse_one_file(path, key_path) }
}

// Gets `svg` safely onto the disk, calls `first`, and only then replaces `path`. Returns false, and
// does nothing, if `path` can't be replaced, as a pipe or a device can't.
fn replace_after<E>(path: Path, svg: [u8], first: fn() fails E | io.Error) -> Bool {
  if is_standard_output(path) { return false }

  var has_begun = false
  file_changes.save_by_writer(path, draft => {
    has_begun = true
    draft.add(svg)
    draft.sync()
    first()
  }) catch io.Error(failure) {
    if has_begun or failure.reason is not :not_file | :invalid | :denied { fail failure }
  }

  has_begun
}

// An open file can still be read after it's replaced. A pipe, a device or a file that may only be
// written is beyond recall.
type OldFile = missing | open(io.File) | beyond_recall

fn remember(path: Path) -> OldFile {
  stat = io.stat(path) else return :missing
  if stat.kind != :file { return :beyond_recall }
  :open(io.open(path) catch io.Error { reason: :denied, .. } { return :beyond_recall })
}

// Does nothing unless this run's `svg` has taken the old file's place.
fn put_back(edit old_file: OldFile, path: Path, svg: [u8]) {
  now = io.stat(path) else return
  match old_file {
    :missing => if io.read(path) == svg { io.remove(file_details.resolve_link(path)) }
    :open(file) => {
      if now.is_same_file(file.stat()) or io.read(path) != svg { return }
      (contents, times) = (file.read_all(), file_details.metadata_of(file))
      old_file = :beyond_recall  // On a full disk, closing it makes room for the copy.
      io.save(path, contents)
      file_details.set_times(file_details.resolve_link(path), times.modified, times.accessed)
    }
    :beyond_recall => {}
  }
}
