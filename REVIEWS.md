# Reviews

## 2027-01-08, at d105d9d
**No bug found.**

### What I tried
- 3,000 single runs, with every shape and grade, random drawings and 2 to 40 floors. A separate solver read the 2,274 mazes back from their SVG, and agreed with their floor changes, detours, shafts, elevator lists and legs. The other runs were refused as too small or cramped, and none of those was a shape of 8 by 8 or more.
- 500 random lists, on both papers, with odd and even first pages up to 9999. The 331 books had the right mazes, order, references, facing pages and file names, and the same puzzles as from page 1. The refused lists saved nothing. In Chromium, 207 pages kept their margins and had no overlapping text.
- Every shape from 8 by 8 to 8 by 400, and drawings of combs, bridges, rings and pillars. Three buildings of a million squares and a book of 3,000 mazes kept to README.md's time and memory.
- Bad and huge numbers, CR LF, a byte-order mark, bytes that aren't UTF-8, pipes, links, one file under two names, a full standard output, and four runs into one folder at once.

### For the owner to decide
None of these breaks a rule in README.md or NOTES.md, but each could hurt a user.
1. **One crowded maze loses the whole book.** With `10 fiendish 8 rectangle 14 17` on A4, 15 of the seeds 1 to 20 make a book. Seeds 7, 11, 15, 18 and 19 exit with 2 and "line 1: the maze is too large for two pages". The message doesn't say that another seed may fit, and in a long book that's little help. `1 fiendish 20 rectangle 8 8` fits for 6 of those seeds, but with a count of 10 it fits for none. Even `500 fiendish 10 rectangle 12 12` on letter is refused with seed 1. Should such a maze be passed over, as a repeat is?
2. **Ctrl-C while pages are being saved leaves part of a book.** I stopped `400 easy 2 rectangle 8 8` at about page 100, and its puzzles referred to keys that weren't there. In 7 of 10 tries it also left a hidden file like `.page-111.svg.….saving~`. Then, even after `rm book/*`, the next run says that the folder isn't empty, though `ls` shows nothing. Should a stopped run clean up, or the message name what it found?
3. **An even `--first-page` doesn't always move each page by N - 1,** as the ticket asks. The ticket's third list, with seed 2, has 12 pages from page 1, and 11 from page 4, where the first key moves from 9 to 11. I see no other way to keep two pages facing. This is the open question in NOTES.md.
4. **A mistyped size fills the memory.** `--width 120000 --depth 120000` took 2.8 GB in 3 seconds, with no message, before I stopped it. Should a single run have a limit?
5. **A run waits in silence while another program holds a lock on the folder.** `flock book tmp/main --book list.txt --pages book` waits for a lock that's only released when it ends. Should it say so, or give up?

## 2027-01-08, at fcefe1d
**One bug found.**

### The bug
**If the folder is replaced while a run is saving, the run deletes pages of another book.** The change has to come while pages are being saved, as it does if the run was paused there.

    echo '400 easy 2 rectangle 8 8' > list.txt
    tmp/main --book list.txt --pages book --seed 1 &
    until [ -e book/page-100.svg ]; do sleep 0.005; done
    kill -STOP $!                                      # as Ctrl-Z would
    rm -r book
    tmp/main --book list.txt --pages book --seed 2     # exits with 0, and saves 801 pages
    kill -CONT $!; wait $!                             # as fg would

- **The right answer:** the second book keeps its 801 pages, whatever becomes of the first run. NOTES.md lets a run that fails remove only the pages that it saved, and of two runs into one folder, only one may save its book.
- **What it did:** in 5 tries of 5, the first run deleted the first 102 to 111 pages of the finished book. It exited with 2 or 3, and didn't say that it had deleted anything.
- **With no pause and no second run:** let `book` be a link to an empty folder, and at page 100 run `ln -sfn old book`, where `old` holds a finished book. In 5 tries of 5, `old` lost its first 104 to 115 pages. The run exited with 2 and "the folder for --pages isn't empty", and left its own pages in the first folder, though README.md says that nothing is saved then.
- **With no warning at all:** in the script, use `mv book part` in place of `rm`, and give the second run `--first-page 1001`. Both runs exit with 0, and `book` has parts of both, in nearly 1,500 files. The first book's first hundred pages or so aren't among them. A link that's pointed at another empty folder also splits the book in two, with exit 0 and `801 pages`.

### What I tried
- A folder that's moved, replaced or written into during a save, and folders that are nested, oddly named or a dangling link. Closed standard streams, a limit on file size, and the program piped into itself. Lists with comments, tabs, UTF-16, a drawing that runs into the next line, and the same lines twice.
- The tickets' promises that nothing else changes. 400 single runs match the build from before books, and 100 books match the build from before `--first-page`, byte for byte. Each of those books' 634 seeds makes the same walls in a single run.
- README.md's page counts, with every shape and grade. On A4, 20,000 mazes of four floors of 12 by 12 each took one page, and 14,400 of ten floors each took two. I also tried every rectangle from 8 by 8 to 32 by 43, with 2 to 4 floors, on both papers.
- 756 buildings of about 8 by 8, with up to 1,000 floors, all got a maze. I also tried narrow towers, discs, lattices, long porches, and a book of 20,000 mazes.
- In Chromium, 101 pages had squares and text of the promised sizes.

### For the owner to decide
These add to the five above, and break no rule in README.md or NOTES.md.
1. **Two volumes can share a maze.** Of ten books of `200 medium 4 rectangle 12 12`, with seeds 1 to 10, three pairs do: page 32 of seed 1 and page 23 of seed 6 both show seed 780211. Should a maze's seed be longer than six digits, or README.md warn of this?
2. **A key that can't be saved leaves the old key beside the new puzzle.** Run `--seed 1 --out m.svg --key k.svg`, and then the same with seed 2 under bash's `ulimit -f 32`. It exits with 3, with seed 2 in m.svg and seed 1 in k.svg. Should both be replaced, or neither?
3. **Text collides where a viewer has nothing like Helvetica or Arial.** With DejaVu Sans in their place, text ran into a symbol or a plan on 21 of those 101 pages, by up to 1.5 mm, and into the margin on 51. With Arial's widths it never did. Should the pages carry their font?
4. **A maze may be called too large when another layout would hold it.** `1 medium 3 rectangle 14 39` on A4 exits with 2 for each of the seeds 1 to 10. By my arithmetic it fits with floor 1 alone on the first page, its list to the right, and floors 2 and 3 side by side on the second, their lists below. Is one layout for all floors worth that?
5. **"Try … an easier grade" can be the wrong advice.** Draw 28 by 28 with every third row and column indoors, starting with the first. With `--floors 100 --seed 1`, easy gives up after 16 seconds and medium takes 39, but hard and fiendish each take under 2. Should the message suggest that?
