# floormaze
Makes a maze that's spread over the floor plans of a building, as SVG. Each floor is divided into sealed wings, which are joined only by stairs, and by elevators that skip floors. Getting to the goal's floor isn't enough: you have to leave it and come back. The key tints the wings, and numbers each leg of the best route across the plans. It can also make a whole book of them, ready to print.

## Running it
`stet build` writes the program to tmp/main.

    tmp/main --out maze.svg --key key.svg
    tmp/main --floors 6 --shape courtyard --width 14 --grade fiendish --seed 7 > maze.svg

For an outline of your own, draw a `#` for each square indoors, and a period or a space for the others.

    printf '..######\n..######\n##########\n##########\n#####\n#####\n' > outline.txt
    tmp/main --outline outline.txt --floors 3 --grade easy --out maze.svg --key key.svg

| Option | What it sets | Default |
|-|-|-|
| `--floors` | The height, from 2 up | 4 |
| `--shape` | `rectangle`, `l`, `t`, `u`, `h`, `cross` or `courtyard` | `rectangle` |
| `--width`, `--depth` | The shape's size, in squares | 12 |
| `--outline` | A drawing, in place of a shape and a size | |
| `--grade` | `easy`, `medium`, `hard` or `fiendish`, for 1, 2, 3 or 4 detours off the goal's floor | `medium` |
| `--seed` | Which maze to make. With the same options, it makes the same one again | a new one, shown on the page |
| `-o`, `--out` | Where to save the puzzle | standard output |
| `--key` | Where to save the key | no key |

One floor change is a flight of stairs, or an elevator ride of any length.

It exits with 1 if it finds no maze, 2 for a wrong option or outline, and 3 if a file can't be read or written. Any shape of 8 by 8 has room for every grade. In a smaller or narrower outline, it may find no maze even though there is one, and another seed may do better. Only memory limits the size: a million squares take about 500 MB and 20 seconds, or up to a minute if they're on thousands of floors.

With `--key`, it saves both the puzzle and the key or neither, even if it's stopped by Ctrl-C or a plain `kill`. If the key's file can't be saved, no puzzle is printed. Either may be a link or a pipe. Some things can't be taken back:
- What has gone into a pipe, a device or standard output stays sent. If the key goes into a pipe, a printed puzzle goes out first.
- A power cut or `kill -9` can leave a new key beside the old puzzle, and a hidden file that the next save removes. So can stopping a run that's stuck on a pipe that nobody reads.
- If the puzzle fails after the key was replaced, as when it's printed into a closed pipe, the old key comes back as a copy. That has the same contents, permissions and date, but not its hard links. If the disk refuses the copy, the run says so. A file that you may write but not read can't be put back.
- Two runs that save to the same two files at once can leave one's puzzle beside the other's key.

## Making a book
    tmp/main --book list.txt --pages book --paper letter --seed 7

Each line of the list gives a count, a grade, floors, a shape, a width and a depth. Or it ends in `outline`, and a drawing follows, up to a blank line or the end.

    3 hard 4 courtyard 12 12
    2 easy 3 outline
    ..######
    ##########
    ##########
    #####

This saves book/page-001.svg and so on, and prints the contents. The folder has to be empty or missing. `--paper` is `a4` by default. Of the options above, only `--seed` goes with these. The book's seed goes to standard error, and with the same list and paper, it makes the same book again.

To leave room for pages of your own at the front, add `--first-page N`, from 1 to 9999. With `--first-page 5`, the first file is book/page-005.svg, and the page numbers, the references and the contents all go up by 4. The mazes are the same, and the contents still end with the count of pages that were saved. With an even N, the first puzzle or key that takes two pages gains or loses a blank page before it, so that its pages still face each other.

The first page says how to play. The puzzles follow, by grade, then by floor changes, then in the list's order, and then come their keys. Each shows a seed of up to ten digits that makes the same maze in a single run, with its line's options. Each takes one page, or else two that face each other, with squares of 6 to 10 mm, or from 4 mm in a key. Four floors of 12 by 12 take one page of A4, and ten take two.

No book repeats a maze. Between volumes with different seeds, a repeat is unlikely but possible, and it's likelier in a cramped outline, which has few mazes.

A seed is passed over if it finds no maze, a repeat, or one whose puzzle or key is too large for two pages. After 20 of those in a row for a line, it exits with 2 if any was too large, and otherwise with 1. It also exits with 2 for a wrong option, a bad list, plans that are too large by themselves or a folder that isn't empty. Nothing is saved then. A book of 3,000 mazes of the default size takes about 500 MB and 25 seconds.

A run saves only into the folder that it found empty, even if that's moved or `--pages` is a link that changes. If another run or program has locked the folder, it waits for the lock before it saves, for as long as that takes. After a file error, or if the folder is deleted, it removes what it saved and exits with 3. After Ctrl-C or a plain `kill`, it removes what it saved, prints no contents, and ends by that signal. Only `kill -9`, a power cut or a disk that won't remove files can leave part of a book, perhaps with a hidden `.page.saving`.

## What's proved
The proofs are about the mazes and page numbers that the program works out. They don't say that a maze is ever found. Reading the options and the list, and turning a shape or a drawing into an outline, are only tested. So is all that's printed: the plans, the words and numbers on a page, the files' names and the contents.

For every maze, alone or in a book:
- It has the height, the grade and the outline that were asked for, and its key is for that same maze.
- No route reaches the goal in fewer floor changes than the stated number.
- The program's solver tries every legal move and no others, and finds the true minimum of floor changes and of detours.
- A stair or an elevator keeps the same square on all of its floors. No other shares that square, even on a floor that's skipped.
- The key's legs, end to end, are its whole route. Each is on one floor, and a new one starts at each floor change.

For a book:
- Each line of the list gets just its count of mazes, and there are no others.
- No two mazes have the same walls, stairs, elevators, entrance and goal.
- The mazes are in order of grade, then floor changes, then the list.
- A puzzle or a key is given one page, or two that face each other. A page is only left blank so that the next two face.
- A puzzle's reference is the page where its own key starts, and the other way around. That the right puzzle or key is drawn there is only tested.
- A page's file is given the same number as the page, and none is before the first page.
- Nothing is saved until every maze has been made and fitted to its pages, and the contents aren't printed until saving has ended. That every page gets saved is only tested.

## What's checked on every run
Buildings are drafted at random, and one is rejected unless it keeps these three rules. The checks are proved to pass no building that breaks a rule, and to reject none that keeps them all.
- The goal can be reached, and every route to it leaves the goal's floor and comes back at least as often as the grade says.
- Every square can be reached, apart from those where an elevator goes past.
- Each landing has just one door.

Two more rules are checked. Only a bug could break them, and the program would stop before it saved anything.
- The key's route goes from the entrance to the goal by open passages and real stops, in just the stated number of floor changes. The check itself is proved.
- Every passage and shaft is inside the building, and so are the entrance and the goal, which aren't in a shaft. The entrance is in the south wall of floor 1, and no passage leads into an elevator on a floor that it skips. From that, it's proved that no route goes outdoors or into such an elevator.

In a book, a layout is only used if its measured size is within the margins. Text is measured as it would be in Helvetica or Arial.

## What's only tested
- The drawing. Tests work out what the SVG paints and where, tell its symbols apart by their shapes, and solve what it shows by trying every route. They compare that with the page's words and legend, and with the key's lines, numbers, arrowheads, tints and list.
- That nothing on a page is cut off, overlaps something else or is too faint to see. The tests use no real viewer, and estimate the size of text as it would be in Helvetica or Arial.
- That the puzzle gives away neither the wings nor the route.
- That a maze is found for a shape of 8 by 8 or more, and is the longest of the first three.
- That there's only one best route, that it has exactly as many detours as the grade says, and that it takes both a stair and an elevator if there are three floors or more.
- Reading the options, and saving the puzzle and the key, each to its own file, and both or neither. A failing disk and Ctrl-C are tried at each file operation.
- That a book's puzzles and keys show and say all that a single run's do, apart from the legend, and that the seed on each makes its maze.
- The size of a book's pages, margins, squares and text, and that a plan stays with its name and its list. That a second page is only used when it's needed is tested on a few sizes.
- That the same list, paper and seed give the same mazes in the same order, whatever the first page.
- That each page moves up by N - 1 with `--first-page N`, apart from an even N's blank page.
- Passing over seeds, how widely they're drawn, and that ten volumes share no maze.
- The rules about a book's folder, including a full disk and two runs at once. A failing disk, a signal and another book in the folder's place are tried at each file operation.

## The code
| In src/ | Job |
|-|-|
| grid, outline, shafts, building | What a building is, and how one may move in it |
| wings, draft, links, maker | Proposing buildings at random |
| search, maze | Judging a building, with the proofs |
| symbols, plan, layout, puzzle, key | Drawing |
| requests, collection | Reading a book's list, and making its mazes |
| paper, spread, section | Fitting a puzzle or a key on one page or two |
| paging, book | Numbering the pages, with their references and contents |
| pair, book_folder, undoing | Saving all or nothing |
| main | Options, messages and exit codes |
| picture.tests, reader.tests, model.tests | Seeing a page, reading it and solving it slowly, for the tests |
