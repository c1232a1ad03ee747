# floormaze
floormaze makes mazes for readers who have outgrown flat ones. Each maze is spread over the floor plans of a building, so you have to look from plan to plan to solve it. The program can make one maze, or a whole book that's ready to print, and it draws them as SVG.

Each floor is divided into sealed wings, which are joined only by stairs, and by elevators that skip floors. Getting to the goal's floor isn't enough: you have to leave it and come back, which is called a detour. The puzzle says how many floor changes the best route takes, where one change is a flight of stairs or an elevator ride of any length. The key tints the wings, and numbers each leg of that route across the plans.

## Making one maze
First run `stet build`, which writes the program to tmp/main. This command then saves a puzzle and its key, which you can open in a browser:

```sh
tmp/main --out maze.svg --key key.svg
```

Options choose the building and the grade. Without `--out`, the puzzle is printed.

```sh
tmp/main --floors 6 --shape courtyard --width 14 --grade fiendish --seed 7 > maze.svg
```

For an outline of your own, draw a `#` for each square indoors, and a period or a space for the others.

```sh
cat > outline.txt <<END
..######
..######
##########
##########
#####
#####
END
tmp/main --outline outline.txt --floors 3 --grade easy --out maze.svg --key key.svg
```

| Option | What it sets | Default |
|-|-|-|
| `--floors` | The height, from 2 up | 4 |
| `--shape` | `rectangle`, `l`, `t`, `u`, `h`, `cross` or `courtyard` | `rectangle` |
| `--width`, `--depth` | The shape's size, in squares | 12 |
| `--outline` | A drawing, in place of a shape and a size | |
| `--grade` | `easy`, `medium`, `hard` or `fiendish`, for 1, 2, 3 or 4 detours | `medium` |
| `--seed` | Which maze to make. With the same options, it makes the same one again | a new one, shown on the page |
| `-o`, `--out` | Where to save the puzzle | standard output |
| `--key` | Where to save the key | no key |

Any shape of 8 by 8 has room for every grade. In a smaller or narrower outline, the program may find no maze even though there is one, and another seed may do better. Only memory limits the size: a million squares take about 500 MB and 20 seconds, or up to a minute if they're on thousands of floors.

## Making a book
Write a list of the mazes that you want, and name a folder for the pages, which has to be empty or missing.

```sh
cat > list.txt <<END
3 hard 4 courtyard 12 12
2 easy 3 outline
..######
##########
##########
#####
END
tmp/main --book list.txt --pages book --paper letter --seed 7
```

This saves book/page-001.svg and so on, and prints the contents. Each line of the list gives a count, a grade, a number of floors, a shape, a width and a depth. A line may end in `outline` in place of those last three, and then a drawing follows, up to a blank line or the end of the list.

The paper is `a4` unless you ask for `letter`. Of a single maze's options, only `--seed` goes with a book. The book's seed is shown on standard error, and with the same list and paper, it makes the same book again.

The first page says how to play. The puzzles follow, by grade, then by floor changes, then in the list's order, and then come their keys. Each takes one page, or else two that face each other, with squares of 6 to 10 mm, or from 4 mm in a key. Four floors of 12 by 12 take one page of A4, and ten take two. Each also shows a seed of up to ten digits, which makes the same maze in a single run with its line's options.

To leave room for pages of your own at the front, add `--first-page N`, where N is from 1 to 9999.

```sh
tmp/main --book list.txt --pages later --paper letter --seed 7 --first-page 5
```

Now the first file is later/page-005.svg, and the page numbers, the references and the contents all go up by 4. The mazes are the same, and the contents still end with the count of pages that were saved. With an even N, the first puzzle or key that takes two pages gains or loses a blank page before it, so that its pages still face each other.

No book repeats a maze. Between volumes with different seeds, a repeat is unlikely but possible, and it's likelier in a cramped outline, which has few mazes. The program passes over a seed that finds no maze, a repeat, or a maze whose puzzle or key is too large for two pages. It gives up after 20 of those in a row for one line. A book of 3,000 mazes of the default size takes about 500 MB and 25 seconds.

## When a run fails
A run that fails saves nothing, apart from the rare cases below. Its exit code says why.

| Code | Why |
|-|-|
| 1 | It found no maze. In a book, it gave up on a line, and none of those 20 seeds made a maze that was too large. |
| 2 | An option, an outline or a list is wrong, or the book's folder isn't empty. Or a line's plans are too large by themselves, or it gave up on a line after a maze that was too large. |
| 3 | A file can't be read or written. |

### Saving a puzzle and its key
With `--key`, a run saves both the puzzle and the key or neither, even if it's stopped by Ctrl-C or a plain `kill`. If the key's file can't be saved, no puzzle is printed. Either may be a link or a pipe. Some things can't be taken back:
- What has gone into a pipe, a device or standard output stays sent. If the key goes into a pipe, a printed puzzle goes out first.
- A power cut or `kill -9` can leave a new key beside the old puzzle, and a hidden file that the next save removes. So can stopping a run that's stuck on a pipe that nobody reads.
- If the puzzle fails after the key was replaced, as when it's printed into a closed pipe, the old key comes back as a copy. That has the same contents, permissions and date, but not its hard links. If the disk refuses the copy, the run says so. A file that you may write but not read can't be put back.
- Two runs that save to the same two files at once can leave one's puzzle beside the other's key.

### Saving a book
A run saves only into the folder that it found empty, even if that's moved or `--pages` is a link that changes. If another run or program has locked the folder, it waits for the lock before it saves, for as long as that takes.

After a file error, or if the folder is deleted, the run removes what it saved and exits with 3. After Ctrl-C or a plain `kill`, it removes what it saved, prints no contents, and ends by that signal. Only `kill -9`, a power cut or a disk that won't remove files can leave part of a book, perhaps with a hidden `.page.saving`. If a run only fails or is stopped as it prints the contents, the whole book stays.

## What's proved
The proofs are about the mazes and page numbers that the program works out, and not about what it reads or draws. They don't say that a maze is ever found.

These hold for every maze, alone or in a book:
- It has the height, grade and outline that were asked for, and its key is for that same maze.
- No route reaches the goal in fewer floor changes than are stated. The solver tries every legal move and no others, and finds the true minimum of floor changes and of detours.
- A stair or an elevator keeps one square on all of its floors, and no other shares it, even on a floor that's skipped.
- The key's legs, end to end, are its whole route. Each is on one floor, and each floor change starts a new one.

These hold for every book:
- It has just the mazes that each line asks for, in order of grade, then floor changes, then the list.
- No two mazes have the same walls, stairs, elevators, entrance and goal.
- A puzzle or a key is given one page, or two that face each other. A page is only left blank so that the next two face.
- A puzzle's reference is the page where its own key starts, and the other way around.
- A page's file is given the page's number, and none is before the first page.
- Nothing is saved until every maze is made and fitted to its pages, and the contents aren't printed until saving has ended.

## What's checked on every run
Buildings are drafted at random, and one is rejected unless it keeps these three rules. The checks are proved to reject just the buildings that break one.
- The goal can be reached, and every route to it makes at least the grade's number of detours.
- Every square can be reached, apart from those where an elevator goes past.
- Each landing has just one door.

Only a bug could break the next two rules, and the program would then stop before it saved anything.
- The key's route goes from the entrance to the goal by open passages and real stops, in just the stated number of floor changes. This check is proved.
- The passages, shafts, entrance and goal are all indoors. The entrance is in the south wall of floor 1, neither it nor the goal is in a shaft, and no passage leads into an elevator on a floor that it skips. From that, it's proved that no route goes outdoors or into such an elevator.

In a book, a layout is only used if it's within the margins, with its text measured as Helvetica or Arial.

## What's only tested
- **Reading.** The options, the list, the shapes and the drawings are read as this page says.
- **Finding a maze.** A shape of 8 by 8 or more gets one, which is the longest of the first three. It has one best route, with just the grade's detours. With three floors or more, that route takes both a stair and an elevator.
- **Drawing.** The tests read each SVG by its shapes, and solve it by trying every route. The page's words and legend agree with that, and so do the key's lines, numbers, arrowheads, tints and list. The puzzle gives away neither the wings nor the route.
- **Legibility.** Nothing is cut off, overlapped or too faint. The tests use no real viewer, and estimate text as Helvetica or Arial.
- **A book's pages.** Each has the right puzzle or key, number and reference, and shows all that a single run's does but the legend. Its seed makes its maze, and the contents and the files' names agree with it.
- **A book's layout.** The pages, margins, squares and text have their sizes, and a plan stays with its name and its list. On a few sizes, it's tested that a second page is only used when it's needed.
- **A book's seeds.** They're widely drawn and passed over as described, and ten volumes share no maze. The same list, paper and seed give the same mazes in the same order, whatever the first page. With `--first-page N`, each page moves up by N - 1, apart from an even N's blank page.
- **Saving.** A puzzle and its key each get their own file, both or neither. Every page of a book is saved, and its folder's rules hold with a full disk or two runs at once. A failing disk and a signal are tried at each file operation, and so is another book in the folder's place.

## The code
Run `stet prove` for the proofs, and `stet test --scripts` for the tests. NOTES.md has the rules that must always hold.

| In src/ | Job |
|-|-|
| grid, outline, shafts, building | What a building is, and how one may move in it |
| wings, draft, links, maker | Proposing buildings at random |
| search, maze | Judging a building, with the proofs |
| symbols, plan, floor_plans, entry, legend, wording | What a single run and a book both draw |
| lines, layout, frame | Measuring text, arranging the pieces and framing them as SVG |
| single_page, puzzle, key | A single run's pages. A book borrows the key's `Answer` |
| requests, collection | Reading a book's list, and making its mazes |
| paper, spread, section | Fitting a puzzle or a key on one page of a book, or two |
| paging, book | Numbering the pages, with their references and contents |
| same_file, pair, book_folder, undoing | Guarding the user's files, and saving all or nothing |
| options, main | The options and their defaults, and the messages and exit codes |

A module's tests are in the .tests file of the same name. These are the others.

| Tests | Job |
|-|-|
| single_run, book_run, contents | Running the whole command on a simulated machine |
| command, meddling | Helpers for those, and for the tests of saving |
| page | Checking that a page is legible |
| picture, reader, model, samples | Seeing a page, reading it and solving it slowly, and buildings to try |
| The scripts in test/ | Running the built program on a real disk, and this page's examples |
