// Saves a book's pages into an empty folder, all or none. The folder is held open and never looked
// up by name again, since that name may come to lead to another book.
import io
import ./book { Book }
import ./undoing

// `name` is something that's in the folder.
pub data FolderInUse { name: Text }

// Each page is written under this name, and gets its own once it's whole.
const draft_name = ".page.saving"

// Returns none if the folder is missing.
pub fn find_empty(path: Path) -> io.Folder? {
  folder = io.Folder.open_to_edit(path) catch io.Error { reason: :missing, .. } { return none }
  refuse_used(folder)
  folder
}

fn refuse_used(folder: io.Folder) {
  if folder.list_names().first() is some(name) { fail FolderInUse { name } }
}

pub fn save(made: Book, folder: io.Folder) {
  // Another run may have taken the folder while the mazes were being made, with other page numbers.
  _lock = folder.lock()
  refuse_used(folder)

  // Part of a book has references that lead nowhere.
  undoing.finish_or_undo(
    Map<Text, io.Stat>(),
    forever,
    saved => save_pages(made, folder, edit saved),
    saved => remove_pages(folder, saved),
  )
}

fn page_name(number: Int) -> Text { "page-{number.zero_pad(3)}.svg" }

fn save_pages(made: Book, folder: io.Folder, edit saved: Map<Text, io.Stat>) {
  // A file is named for the page that's in it, and none is for a page before the first.
  claim before save_page(_, name, bytes, _) {
    any page_name(number) returned named {
      named == name
        and number >= made.first_page()
        and any book.Book.draw_page(_, drawn) returned svg {
          drawn == number and svg.bytes == bytes
        }
    }
  }

  for number in made.first_page()..=made.last_page() {
    save_page(folder, page_name(number), made.draw_page(number), edit saved)
  }

  folder.sync()

  // Someone who is deleting the folder empties it first.
  names = Set.of(folder.list_names())
  for name, _ in saved {
    if not names.has(name) { fail folder.error(name, :missing) }
  }
}

fn save_page(folder: io.Folder, name: Str, svg: [u8], edit saved: Map<Text, io.Stat>) {
  // What gets the name is the draft that was just written.
  claim before io.Folder.rename_new(_, draft, renamed, _, _) {
    renamed == name
      and any io.Folder.stage(_, _, bytes, at, _, _, _) returned _ { at == draft and bytes == svg }
  }

  {
    folder.stage(name, svg, at: draft_name)
    saved[name] = folder.stat(draft_name) else fail folder.error(name, :missing)
    folder.rename_new(draft_name, name, durable: false)
  } catch failure {
    // Other programs don't wait for the lock.
    if failure.reason is :exists { fail FolderInUse { name } }
    fail folder.error(name, failure.reason)
  }
}

// A file that has taken a page's name is left alone. It's the failure that led here that's
// reported, so this removes what it can.
fn remove_pages(folder: io.Folder, saved: Map<Text, io.Stat>) {
  for name, stat in saved {
    now = folder.stat(name) catch _ { continue }
    if now == stat {
      folder.remove(name, durable: false) catch _ {}
    }
  }

  folder.remove(draft_name) catch _ {}
}
