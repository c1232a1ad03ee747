# Notes

## Open questions about the spec
- **What is one floor change?** Here it's one flight of stairs or one elevator ride, however many floors the ride passes.
- **Which detour earns a grade?** Here it's leaving the goal's floor and coming back. The grade is the number of times that every route has to do so.
- **What is a shortcut?** Here it's any route with fewer detours than the grade, even one that's longer than the best route.
- **Does a seed have to make the same maze in later versions?** Here it doesn't. The page shows the seed but not the shape or a version, so a key is best saved along with its puzzle.
- **Does a cramped outline have to get a maze whenever there is one?** Here it doesn't. A 3 by 3 of four floors gets a medium maze from about two seeds in three.
- **Should there be a largest building?** Here there's none, so a mistyped size runs until memory is gone.

## Rules that must always hold
1. The route in the key gets me from the entrance to the goal, and never goes through a wall.
2. I can't reach the goal in fewer floor changes than the page says, and I can in just that many.
3. However I go, I have to leave the goal's floor and come back as often as the grade says.
4. A stair or an elevator is on the same square of every plan that it passes through, and has that square to itself.
5. I can't get into an elevator on a floor that it skips.
6. A wing is sealed, so I can only leave it by a stair or an elevator, but there's no wing that I can't get to.
7. The key numbers the legs in the order that I walk them, and leaves none out.

## Other rules
- Every floor has the same outline, which has to be in one piece. A drawing's margins are dropped.
- A shape fills the width and depth that were asked for, and is refused if they can't hold all of its parts. An L needs 2 by 2, a T or a U 3 wide by 2 deep, and an H, a cross or a courtyard 3 by 3.
- The entrance is in the south wall of floor 1. The goal may be on any floor, including that one. Neither is on a stair or an elevator.
- A stair joins two floors that are next to each other. An elevator has two or three stops, and skips at least one floor, so a building of two floors has only stairs.
- With three floors or more, the best route takes both a stair and an elevator.
- A landing has one door, so no corridor goes through a stair or an elevator.
- The puzzle doesn't show where one wing ends and the next begins. Only the key does.
- Shafts are lettered by position, elevators first, without I and O. The letters say nothing about the route.
- Of the first three buildings that earn the grade, the one with the most floor changes is used. If none of 1,000 earns it, the program says so and saves nothing. It never lowers the grade.
- `--out`, `--key` and `--outline` can't name the same file, and the puzzle can't be printed into the key's file or the outline's. The puzzle is written first, and stays if the key can't be saved.
