# Reviews

## 2027-01-08, at d105d9d
**No bug found.**

### What I tried
- 3,000 single runs, with every shape and grade, random drawings and 2 to 40 floors. A separate solver read the 2,274 mazes back from their SVG, and agreed with their floor changes, detours, shafts, elevator lists and legs. The other runs were refused as too small or cramped, and none of those was a shape of 8 by 8 or more.
- 500 random lists, on both papers, with odd and even first pages up to 9999. The 331 books had the right mazes, order, references, facing pages and file names, and the same puzzles as from page 1. The refused lists saved nothing. In Chromium, 207 pages kept their margins and had no overlapping text.
- Every shape from 8 by 8 to 8 by 400, and drawings of combs, bridges, rings and pillars. Three buildings of a million squares and a book of 3,000 mazes kept to README.md's time and memory.
- Bad and huge numbers, CR LF, a byte-order mark, bytes that aren't UTF-8, pipes, links, one file under two names, a full standard output, and four runs into one folder at once.

### For the owner to decide
None of these breaks a rule in README.md or NOTES.md, but each could hurt a user.
1. **One crowded maze loses the whole book.** With `10 fiendish 8 rectangle 14 17` on A4, 15 of the seeds 1 to 20 make a book. Seeds 7, 11, 15, 18 and 19 exit with 2 and "line 1: the maze is too large for two pages". The message doesn't say that another seed may fit, and in a long book that's little help. `1 fiendish 20 rectangle 8 8` fits for 6 of those seeds, but with a count of 10 it fits for none. Even `500 fiendish 10 rectangle 12 12` on letter is refused with seed 1. Should such a maze be passed over, as a repeat is?
2. **Ctrl-C while pages are being saved leaves part of a book.** I stopped `400 easy 2 rectangle 8 8` at about page 100, and its puzzles referred to keys that weren't there. In 7 of 10 tries it also left a hidden file like `.page-111.svg.….saving~`. Then, even after `rm book/*`, the next run says that the folder isn't empty, though `ls` shows nothing. Should a stopped run clean up, or the message name what it found?
3. **An even `--first-page` doesn't always move each page by N - 1,** as the ticket asks. The ticket's third list, with seed 2, has 12 pages from page 1, and 11 from page 4, where the first key moves from 9 to 11. I see no other way to keep two pages facing. This is the open question in NOTES.md.
4. **A mistyped size fills the memory.** `--width 120000 --depth 120000` took 2.8 GB in 3 seconds, with no message, before I stopped it. Should a single run have a limit?
5. **A run waits in silence while another program holds a lock on the folder.** `flock book tmp/main --book list.txt --pages book` waits for a lock that's only released when it ends. Should it say so, or give up?
