// Helpers for the tests that run the real main on a simulated machine.
import io
import server/scenarios { CommandResult, main_host }
import ./book { Book }
import ./main

// Each file is given by its name and its text.
pub fn with_files(files: [(Str, [u8])], scene: fn()) {
  scenarios.run(main.main, autostart: false, files: files, scene)
}

pub fn refusal(exit_code: u8, message: Str) -> CommandResult {
  CommandResult { exit_code, stderr: "floormaze: {message}\n" }
}

// A folder's files by name, hidden or not.
pub fn files_in(folder: Path) -> Map<Text, Text> {
  main_host().run_function(() => {
    entries = io.list(folder) catch io.Error { reason: :missing, .. } { [] }
    files = entries.filter(entry => entry.stat.kind != :folder)
    Map.of(files, file => (file.name, io.read_text("{folder}/{file.name}")))
  })
}

pub const book_command = "--book list --pages book"

pub fn page_name(number: Int) -> Text { "page-{number.zero_pad(3)}.svg" }

// What a book's folder should have in it, if the book has these page numbers.
pub fn pages_of(made: Book, first: Int, count: Int) -> Map<Text, Text> {
  numbers = List.filled_by(count, index => first + index)
  Map.of(numbers, number => (page_name(number), made.draw_page(number)))
}
