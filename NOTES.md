# Notes

## Open questions about the spec
None.

## Rules that must always hold
1. The route in the key gets me from the entrance to the goal, and never goes through a wall.
2. I can't reach the goal in fewer floor changes than the page says, and I can in just that many.
3. However I go, I have to leave the goal's floor and come back as often as the grade says.
4. A stair or an elevator is on the same square of every plan that it passes through, and has that square to itself.
5. I can't get into an elevator on a floor that it skips.
6. A wing is sealed, so I can only leave it by a stair or an elevator, but there's no wing that I can't get to.
7. The key numbers the legs in the order that I walk them, and leaves none out.
8. In a book, I never have to turn a page to follow a route, in a puzzle or in its key.
9. A book has just the mazes that I listed, no two alike, and each page reference, on a page or in the contents, leads to that same maze.
10. Every maze in a book keeps rules 1 to 7.
11. With the same list, paper and seed, I get the same mazes in the same order, whatever the first page.
12. A page's file is named for the number that's printed on it.
13. A run never changes or removes a page of another book.
14. A file error or Ctrl-C never leaves half a book.
15. A run that can't save my key leaves my old puzzle alone.

## Other rules
- One floor change is one flight of stairs or one elevator ride, however many floors the ride passes.
- A detour is leaving the goal's floor and coming back, and the grade is the number that every route has to make. A shortcut is any route with fewer, even one that's longer than the best route.
- A seed needn't make the same maze in later versions.
- A cramped outline needn't get a maze whenever there is one.
- A single run has no largest building, so a mistyped size runs until memory is gone.
- Every floor has the same outline, which has to be in one piece. A drawing's margins are dropped.
- A shape fills the width and depth that were asked for, and is refused if they can't hold all of its parts. An L needs 2 by 2, a T or a U 3 wide by 2 deep, and an H, a cross or a courtyard 3 by 3.
- The entrance is in the south wall of floor 1. The goal may be on any floor, including that one. Neither is on a stair or an elevator.
- A stair joins two floors that are next to each other. An elevator has two or three stops, and skips at least one floor, so a building of two floors has only stairs.
- With three floors or more, the best route takes both a stair and an elevator.
- A landing has one door, so no corridor goes through a stair or an elevator.
- The puzzle doesn't show where one wing ends and the next begins. Only the key does.
- Shafts are lettered by position, elevators first, without I and O. The letters say nothing about the route.
- Of the first three buildings that earn the grade, the one with the most floor changes is used. If none of 1,000 earns it, the program says so and saves nothing. It never lowers the grade.
- `--out`, `--key` and `--outline` can't name the same file, and the puzzle can't be printed into the key's file or the outline's.
- If the puzzle and the key both go into pipes, or to one terminal, the puzzle comes first. Otherwise the key does.
- With `--key`, a run that's stuck on a pipe takes about a second to stop at Ctrl-C. One that's stopped just as it finishes keeps both new files.

## Other rules for a book
- Two mazes are alike if they have the same walls, stairs, elevators, entrance and goal, with north up. A mirror image isn't a repeat.
- No wall may overhang the margin. So a puzzle is at most 29 squares wide on A4, and 30 on letter.
- A line of only spaces is blank, so it ends a drawing. A drawing that's empty, in pieces or too large is blamed on the line that says `outline`.
- Of the lines that are bad or whose plans alone are too large, the first is named. The folder is looked at after the list, and before any maze is made.
- The folder has to be empty whatever the first page, so my own pages go in afterward. Of two runs into one folder, only one saves its book, even if their page numbers don't overlap.
- A run keeps to the folder that it found empty, even if that's moved or its link changes while the mazes are being made or saved. If the folder or a saved page is deleted meanwhile, it exits with 3. A missing folder is only made once the mazes are.
- With an even `--first-page`, the book's first pair of facing pages gains a blank page before it or loses one, and from there on the pages move up by N or N - 2. With an odd N, or no such pair, every page moves up by just N - 1.
- There's no largest count or page number. After `page-999.svg` comes `page-1000.svg`, and after `page-9999.svg` comes `page-10000.svg`.
- A reference to two facing pages gives the first. Both of them have the heading and the reference.
- A floor's list of elevators is below its plan. The lists go to the right of the plans only where that saves a page, or where two pages couldn't hold them otherwise. A key's list of legs is all on its last page.
- Squares grow in steps of 0.1 mm, and never at the cost of a second page.
- A run that removes its pages leaves any that someone has replaced or edited, and the folder itself. If it fails or is stopped only as it prints the contents, the pages stay.
- Closing the terminal is treated like Ctrl-C. A signal that the run was told to ignore, as by `nohup`, is still ignored.
- The contents can't be printed into the list's file.
