# floormaze
Makes a maze that's spread over the floor plans of a building, as SVG. Each floor is divided into sealed wings, which are joined only by stairs, and by elevators that skip floors. Getting to the goal's floor isn't enough: you have to leave it and come back. The key tints the wings, and numbers each leg of the best route across the plans.

## Running it
`stet build` writes the program to tmp/main.

    tmp/main --out maze.svg --key key.svg
    tmp/main --floors 6 --shape courtyard --width 14 --grade fiendish --seed 7 > maze.svg

For an outline of your own, draw a `#` for each square indoors, and a period or a space for the others.

    printf '..######\n..######\n##########\n##########\n#####\n#####\n' > outline.txt
    tmp/main --outline outline.txt --floors 3 --grade easy --out maze.svg --key key.svg

| Option | What it sets | Default |
|-|-|-|
| `--floors` | The height, from 2 up | 4 |
| `--shape` | `rectangle`, `l`, `t`, `u`, `h`, `cross` or `courtyard` | `rectangle` |
| `--width`, `--depth` | The shape's size, in squares | 12 |
| `--outline` | A drawing, in place of a shape and a size | |
| `--grade` | `easy`, `medium`, `hard` or `fiendish`, for 1, 2, 3 or 4 detours off the goal's floor | `medium` |
| `--seed` | Which maze to make. With the same options, it makes the same one again | a new one, shown on the page |
| `-o`, `--out` | Where to save the puzzle | standard output |
| `--key` | Where to save the key | no key |

One floor change is a flight of stairs, or an elevator ride of any length.

It exits with 1 if it finds no maze, 2 for a wrong option or outline, and 3 if a file can't be read or written. Any shape of 8 by 8 has room for every grade. In a smaller or narrower outline, it may find no maze even though there is one, and another seed may do better. Only memory limits the size: a million squares take about 500 MB and 20 seconds, or up to a minute if they're on thousands of floors.

## What's proved
The proofs are about the maze that's handed to the drawing code, and stop there. They don't cover the SVG, or say that a maze is ever found.
- The maze has the height, the grade and the outline that were asked for, and the key is drawn from the same maze as the puzzle. Turning a shape or a drawing into that outline is only tested.
- No route reaches the goal in fewer floor changes than the stated number.
- The search is exact. It takes every legal move and no others, and each count that it gives is the least that any route achieves.
- No two stairs or elevators share a square on any floor, even one that they skip. Each has just one square for all of its floors, by its type.
- The key's legs, end to end, are its whole route. Each is on one floor, and there's one more of them than the route has floor changes.

## What's checked on every run
Buildings are drafted at random, and the drafting isn't proved to keep these rules. A building is rejected unless it keeps the first three. Those checks are proved both ways: they pass no building that breaks a rule, and reject none that keeps them all.
- The goal can be reached, and every route to it leaves the goal's floor and comes back at least as often as the grade says.
- Every square can be reached, apart from those where an elevator goes past.
- Each landing has just one door.

Only a bug could break the other two, and the program would stop before it saved anything.
- The key's route goes from the entrance to the goal by open passages and real stops, in just the stated number of floor changes. The check itself is proved.
- Every passage and shaft is inside the building, and so are the entrance and the goal, which aren't in a shaft. The entrance is in the south wall of floor 1, and no passage leads into an elevator on a floor that it skips. From that, it's proved that no route goes outdoors or into such an elevator.

## What's only tested
- The drawing. Tests work out what the SVG paints and where, tell its symbols apart by their shapes, and solve what it shows by trying every route. They compare that with the page's words and legend, and with the key's lines, numbers, arrowheads, tints and list.
- That nothing on a page is cut off, overlaps something else or is too faint to see. The tests use no real viewer, and estimate the size of text as it would be in Helvetica or Arial.
- That the puzzle gives away neither the wings nor the route.
- That a maze is found for a shape of 8 by 8 or more, and is the longest of the first three.
- That there's only one best route, that it has exactly as many detours as the grade says, and that it takes both a stair and an elevator if there are three floors or more.
- Reading the options, and saving the puzzle and the key, each to its own file.

## The code
| In src/ | Job |
|-|-|
| grid, outline, shafts, building | What a building is, and how one may move in it |
| wings, draft, links, maker | Proposing buildings at random |
| search, maze | Judging a building, with the proofs |
| symbols, plan, layout, puzzle, key | Drawing |
| main | Options and files |
| picture.tests, reader.tests, model.tests | Seeing a page, reading it and solving it slowly, for the tests |
