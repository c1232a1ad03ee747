# Notes

## Open questions about the spec
None.

## Rules that must always hold
These are in a user's words. The first seven are about every maze, alone or in a book.
1. The route in the key gets me from the entrance to the goal, and never goes through a wall.
2. I can't reach the goal in fewer floor changes than the page says, and I can in just that many.
3. However I go, even by a longer way than the best route, I have to leave the goal's floor and come back as often as the grade says.
4. A stair or an elevator is on the same square of every plan that it passes through, and has that square to itself.
5. I can't get into an elevator on a floor that it skips.
6. A wing is sealed, so I can only leave it by a stair or an elevator, but there's no wing that I can't get to.
7. The key numbers the legs in the order that I walk them, and leaves none out.
8. In a book, I never have to turn a page to follow a route, in a puzzle or in its key.
9. A book has just the mazes that I listed, no two alike. With the same list, paper and seed, I get the same ones in the same order, whatever the first page.
10. Each page reference, on a page or in the contents, leads to that same maze, and a page's file is named for the number that's printed on it.
11. A run never changes or removes a page of another book, and a file error or Ctrl-C never leaves half of its own.
12. A run that can't save my key leaves my old puzzle alone.

## Other rules for a maze
- A seed needn't make the same maze in later versions.
- Every floor has the same outline, which has to be in one piece. A drawing's margins are dropped.
- A shape fills the width and depth that were asked for, and is refused if they can't hold all of its parts. An L needs 2 by 2, a T or a U 3 wide by 2 deep, and an H, a cross or a courtyard 3 by 3.
- The goal may be on any floor, including floor 1.
- A stair joins two floors that are next to each other. An elevator has two or three stops, and skips at least one floor, so a building of two floors has only stairs.
- Shafts are lettered by position, elevators first, without I and O. The letters say nothing about the route.
- Of the first three buildings that earn the grade, the one with the most floor changes is used. If none of 1,000 earns it, the program says so and saves nothing. It never lowers the grade.

## Other rules for a book
- Mazes are compared with north up, so a mirror image isn't a repeat.
- No wall may overhang the margin. So a puzzle is at most 29 squares wide on A4, and 30 on letter.
- A line of only spaces is blank, so it ends a drawing. A drawing that's empty, in pieces or too large is blamed on the line that says `outline`.
- Of the lines that are bad or whose plans alone are too large, the first is named.
- With an even `--first-page` N, the pages move up by N or N - 2 from the book's first facing pair on, and not by N - 1.
- There's no largest count or page number. After `page-999.svg` comes `page-1000.svg`, and after `page-9999.svg` comes `page-10000.svg`.
- A reference to two facing pages gives the first. Both of them have the heading and the reference.
- A floor's list of elevators is below its plan. The lists go to the right of the plans only where that saves a page, or where two pages couldn't hold them otherwise. A key's list of legs is all on its last page.
- Squares grow in steps of 0.1 mm, and never at the cost of a second page.

## Other rules for saving
- `--out`, `--key` and `--outline` can't name the same file. Nothing can be printed into the key's file, the outline's or the list's.
- If the puzzle and the key both go into pipes, or to one terminal, the puzzle comes first. Otherwise the key does.
- A book's folder has to be empty whatever the first page, so my own pages go in afterward, and only one of two runs into it saves a book. It's looked at after the list and before any maze is made, but a missing one is only created once the mazes are.
- A run removes its pages, and exits with 3, if one of them is deleted while it saves. Whenever it removes them, it leaves any that someone has replaced or edited, and the folder itself.
- With `--key`, a run that's stuck on a pipe takes about a second to stop at Ctrl-C. One that's stopped just as it finishes keeps both new files.
- Closing the terminal is treated like Ctrl-C. A signal that the run was told to ignore, as by `nohup`, is still ignored.
