// Saves a puzzle and its key, both or neither.
import file_changes
import file_details
import io
import ./same_file { is_standard_output }
import ./undoing

// A write to a pipe that nobody reads can't be canceled, so a signal only waits this long for one.
const signal_grace = 1s

// With no `out`, the puzzle is printed.
pub fn save(out: Path?, puzzle: [u8], key_path: Path, key: [u8]) {
  old_puzzle = if out is some(path) { remember(path) } else { none }
  undoing.finish_or_undo(
    Progress { old_puzzle, old_key: remember(key_path) },
    signal_grace,
    progress => {
      save_in_order(choose_order(out, key_path), out, puzzle, () => {
        io.save_or_print(key_path, add => add(key))
        if out is some(path) { same_file.refuse_one_file(path, key_path) }
      })

      progress.is_finished = true
    },
    progress => {
      // A signal came too late, since a puzzle that was printed needs its key.
      if progress.is_finished { return }

      {
        if out is some(path) { put_back(progress.old_puzzle.take(), path, puzzle) }
        put_back(progress.old_key.take(), key_path, key)
      } catch failure {
        Log.line("floormaze: couldn't put back {failure}")
      }
    },
  )
}

// What undoing a save has to know.
type Progress { old_puzzle: OldFile?, old_key: OldFile?, is_finished: Bool = false }

// A puzzle goes last if it can, so that a key that can't be saved never costs the old puzzle.
type Order =
  // The puzzle is put safely on the disk as a draft, which only replaces this file after the key.
  | draft_then_key(Path)
  // The puzzle is for a stream, so it has no draft. The stream is opened before the key is saved.
  | key_then_puzzle
  // Both are for streams, and whoever reads them in turn expects the puzzle first.
  | puzzle_then_key

fn choose_order(out: Path?, key_path: Path) -> Order {
  if out is some(path) and can_replace(path) { return :draft_then_key(path) }
  is_key_piped = io.stat(key_path)?.kind is :pipe | :socket or is_standard_output(key_path)
  if is_key_piped { :puzzle_then_key } else { :key_then_puzzle }
}

fn save_in_order<E>(order: Order, out: Path?, puzzle: [u8], save_key: fn() fails E | io.Error) {
  match order {
    :draft_then_key(path) => file_changes.save_by_writer(path, draft => {
      draft.add(puzzle)
      draft.sync()
      save_key()
    })
    :key_then_puzzle => io.save_or_print(out, add => {
      save_key()
      add(puzzle)
    })
    :puzzle_then_key => {
      io.save_or_print(out, add => add(puzzle))
      save_key()
    }
  }
}

type Abandoned {}

// To `stat`, a stream like /dev/fd/3 may look like any file, and only the library knows better. So
// this asks it for a draft, and abandons that at once, with no wait for the disk.
fn can_replace(path: Path) -> Bool {
  if is_standard_output(path) { return false }

  file_changes.save_by_writer(path, durable: false, _ => fail Abandoned {}) catch failure {
    if failure is io.Error(error) {
      match error.reason {
        :not_file => return false  // It's a pipe.
        :invalid => return false  // It's a device or a descriptor, in /dev.
        :denied => return false  // It may be a link to standard error. If not, saving says so too.
        else => fail error
      }
    }
  }

  true
}

// What was at a path before the save. An open file can still be read after it's replaced.
type OldFile = missing | open(io.File)

// Returns none for what can't be put back: a pipe, a device or a file that may only be written.
fn remember(path: Path) -> OldFile? {
  stat = io.stat(path) else return OldFile.missing
  if stat.kind != :file { return none }
  OldFile.open(io.open(path) catch io.Error { reason: :denied, .. } { return none })
}

// Does nothing unless this run's `svg` has taken the old file's place.
fn put_back(take old_file: OldFile?, path: Path, svg: [u8]) {
  now = io.stat(path) else return
  match take old_file {
    none => {}
    some(:missing) => if io.read(path) == svg { io.remove(file_details.resolve_link(path)) }
    some(:open(file)) => {
      if now.is_same_file(file.stat()) or io.read(path) != svg { return }
      (contents, times) = (file.read_all(), file_details.metadata_of(file))
      drop(file)  // On a full disk, closing it makes room for the copy.
      io.save(path, contents)
      file_details.set_times(file_details.resolve_link(path), times.modified, times.accessed)
    }
  }
}
