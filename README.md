# floormaze
Makes a maze that's spread over the floor plans of a building, as SVG. Each floor is divided into sealed wings, which are joined only by stairs, and by elevators that skip floors. Getting to the goal's floor isn't enough: you have to leave it and come back. The key tints the wings, and numbers each leg of the best route across the plans.

## Running it
`stet build` writes the program to tmp/main.

    tmp/main --out maze.svg --key key.svg
    tmp/main --floors 6 --shape courtyard --width 14 --grade fiendish --seed 7 > maze.svg

For an outline of your own, draw a `#` for each square indoors, and a period or a space for the others.

    printf '..######\n..######\n##########\n##########\n#####\n#####\n' > outline.txt
    tmp/main --outline outline.txt --floors 3 --grade easy --out maze.svg --key key.svg

| Option | What it sets | Default |
|-|-|-|
| `--floors` | The height, from 2 up | 4 |
| `--shape` | `rectangle`, `l`, `t`, `u`, `h`, `cross` or `courtyard` | `rectangle` |
| `--width`, `--depth` | The shape's size, in squares | 12 |
| `--outline` | A drawing, in place of a shape and a size | |
| `--grade` | `easy`, `medium`, `hard` or `fiendish`, for 1, 2, 3 or 4 detours off the goal's floor | `medium` |
| `--seed` | Which maze to make. With the same options, it makes the same one again | a new one, shown on the page |
| `-o`, `--out` | Where to save the puzzle | standard output |
| `--key` | Where to save the key | no key |

One floor change is a flight of stairs, or an elevator ride of any length.

It exits with 1 if it finds no maze, 2 for a wrong option or outline, and 3 if a file can't be read or written. Any shape of 8 by 8 has room for every grade. Only memory limits the size: a million squares take about 20 seconds and 500 MB.

## What's proved
These hold for every building that the program accepts, and for every route through it.
- No route reaches the goal in fewer floor changes than the stated number.
- Every route to the goal leaves the goal's floor and comes back at least as often as the grade says.
- No two stairs or elevators share a square on any floor, even one that they skip. Each has just one square for all of its floors, by its type.
- The key's legs, end to end, are its whole route. Each is on one floor, and there's one more of them than there are floor changes.

## What's checked on every run
- The key's route goes from the entrance to the goal by open passages and real stops, in just the stated number of floor changes. The check itself is proved.
- No passage leads outdoors, or into an elevator on a floor that it skips.
- Every other square can be reached.

## What's only tested
- The drawing. Tests read the walls, letters and numbers back from the SVG, solve what they show by trying every route, and compare that with the page's words and with the key.
- That a maze is found when there's room for one.
- That there's only one best route, and that it has exactly as many detours as the grade says.

## The code
| In src/ | Job |
|-|-|
| grid, outline, shafts, building | What a building is, and how one may move in it |
| wings, draft, links, maker | Proposing buildings at random |
| search, maze | Judging a building, with the proofs |
| symbols, plan, layout, puzzle, key | Drawing |
| main | Options and files |
