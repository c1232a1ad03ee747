// These tests run the real main, and look at how it saves a book.
import file_details
import unix { SignalKind }
import server/scenarios { check_concurrent, main_host, run_command, write_file }
import ./command { book_command, files_in, pages_of, refusal, with_files }
import ./meddling { fail_next_disk_call, meddle_at_each_step, put_in }
import ./paging { FirstPage }
import ./requests
import ./samples { short_list }

const tiny_list = "1 easy 2 rectangle 3 3"

fn tiny_book(seed: u64, first_page: FirstPage = 1) -> Map<Text, Text> {
  pages_of(Book(requests.parse(tiny_list, :a4), :a4, seed, first_page), first_page, count: 3)
}

test "a book isn't saved into a folder with anything in it" with scenarios {
  with_files([("list", short_list)], () => {
    expect run_command("{book_command} --seed 1").exit_code == 0
    before = files_in("book")
    write_file("list", "1 easy 2 rectangle 8 8\n")
    expect run_command("{book_command} --seed 1")
      == refusal(2, "the folder for --pages isn't empty: it has page-001.svg")
    expect files_in("book") == before
  })
}

test "a hidden file that's in a book's folder is named" with scenarios {
  with_files([("list", "1 easy 2 rectangle 8 8\n")], () => {
    write_file("book/.leftover", "x\n")
    expect run_command("{book_command} --seed 1")
      == refusal(2, "the folder for --pages isn't empty: it has .leftover")
    expect files_in("book") == Map.of_pairs([(".leftover", "x\n")])
  })
}

test "two runs can't mix their pages in one folder" with scenarios {
  set_time_limit(120s)
  with_files([("list", tiny_list)], () => {
    check_concurrent("{book_command} --seed 1", "{book_command} --seed 2")
  })
}

test "two runs whose page numbers differ can't share a folder" with scenarios {
  set_time_limit(120s)
  first_page = each(3, 7)
  with_files([("list", tiny_list)], () => {
    check_concurrent("{book_command} --seed 1", "{book_command} --seed 2 --first-page {first_page}")
  })
}

type Takeover = delete | move | relink

// Points `book` at a new, empty folder.
fn link_book_to(folder: Path) {
  for name in ["book", "mine", "theirs"] { io.remove_tree("./{name}") }
  io.make_folders(folder)
  file_details.make_symlink(folder, "book")
}

test "whenever another book takes its folder's name, a run leaves that one alone" with scenarios {
  set_time_limit(120s)
  takeover = each(Takeover.all)
  (mine, theirs) = (tiny_book(1), tiny_book(2, each(1, 5)))
  var exit_codes = List<Int>()
  with_files(
    [("list", tiny_list)],
    () => meddle_at_each_step(
      "{book_command} --seed 1",
      () => link_book_to(if takeover is :relink { "mine" } else { "theirs" }),
      _ => {
        match takeover {
          :delete => io.remove_tree("theirs")
          :move => io.rename("theirs", "mine")
          :relink => {
            io.remove("book")
            file_details.make_symlink("theirs", "book")
          }
        }

        put_in("theirs", theirs)
      },
      result => {
        exit_codes.push(result.exit_code)
        expect files_in("theirs") == theirs and (result.stdout != "") == (result.exit_code == 0)
        expect files_in("mine")
          == if result.exit_code == 0 and takeover != :delete { mine } else { Map() }
      },
    ),
  )

  // It's refused until it has found its folder. One that's deleted can't get the book.
  exit_codes.dedup()
  expect exit_codes == if takeover is :delete { [2, 3] } else { [2, 0] }
}

test "a run leaves alone another book that takes its pages' place in the same folder"
    with scenarios {
  set_time_limit(120s)
  (mine, theirs) = (tiny_book(1), tiny_book(2, each(1, 2, 5)))
  with_files(
    [("list", tiny_list)],
    () => meddle_at_each_step(
      "{book_command} --seed 1",
      () => link_book_to("theirs"),
      _ => {
        for name in io.list_names("theirs") { io.remove("theirs/{name}") }
        put_in("theirs", theirs)
      },
      result => {
        var expected = if result.exit_code == 0 { copy mine } else { Map() }
        for name, svg in theirs { expected[name] = svg }
        expect files_in("theirs") == expected
      },
    ),
  )
}

test "whenever a signal stops a book's run, it leaves nothing and prints no contents"
    with scenarios {
  set_time_limit(120s)
  (signal, exit_code) = each((SignalKind.int, 130), (SignalKind.term, 143), (SignalKind.hup, 129))
  with_files(
    [("list", tiny_list)],
    () => meddle_at_each_step(
      "{book_command} --seed 1",
      () => io.remove_tree("book"),
      process => process.signal(signal),
      result => {
        expect files_in("book").keys() == []
        expect result.exit_code == exit_code and result.stdout == ""
        expect result.stderr is "" | "book seed 1\n"
      },
    ),
  )
}

test "a disk that fills up leaves no part of a book" with scenarios {
  first_page = each(1, 5)
  how_to_play = Book(requests.parse(short_list, :a4), :a4, 1).draw_page(1)
  with_files([("list", short_list)], () => {
    main_host().edit_disk(disk => { disk.free_bytes = 3 * how_to_play.size })
    result = run_command("{book_command} --seed 1 --first-page {first_page}")
    expect result.exit_code == 3 and result.stdout == ""
    expect result.stderr.contains("page-")
      and not result.stderr.contains(command.page_name(first_page))
    expect files_in("book").is_empty()
  })
}

test "whenever the disk fails, a run leaves nothing, or else the whole book" with scenarios {
  set_time_limit(120s)
  whole = tiny_book(1)
  var exit_codes = Set<Int>()
  with_files(
    [("list", tiny_list)],
    () => meddle_at_each_step(
      "{book_command} --seed 1",
      () => io.remove_tree("book"),
      _ => fail_next_disk_call(),
      result => {
        exit_codes.add(result.exit_code)
        expect (result.stdout != "") == (result.exit_code == 0)
        expect files_in("book") == if result.exit_code == 0 { whole } else { Map() }
      },
    ),
  )

  // The library can do without some of its calls.
  expect exit_codes == Set.of([0, 3])
}
