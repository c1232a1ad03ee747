# Notes

## Open questions about the spec
- **What is one floor change?** Here it's one flight of stairs or one elevator ride, however many floors the ride passes.
- **Which detour earns a grade?** Here it's leaving the goal's floor and coming back. The grade is the number of times that every route has to do so.
- **What is a shortcut?** Here it's any route with fewer detours than the grade, even one that's longer than the best route.

## Rules that must always hold
1. The route in the key gets me from the entrance to the goal, and never goes through a wall.
2. I can't reach the goal in fewer floor changes than the page says, and I can in just that many.
3. However I go, I have to leave the goal's floor and come back as often as the grade says.
4. A stair or an elevator is on the same square of every plan that it passes through, and has that square to itself.
5. I can't get into an elevator on a floor that it skips.
6. A wing is sealed, so I can only leave it by a stair or an elevator, but there's no wing that I can't get to.
7. The key numbers the legs in the order that I walk them, and leaves none out.
