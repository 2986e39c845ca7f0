# Notes

## Open questions about the spec
- It gives no numbers, and doesn't say how a game ends. The town, the limits and the endings are
  our own, chosen so that the computer beats itself about as often from either side.
- It doesn't say how finely a pitch is heard. An exact one gives the engine away in two or three
  turns, so listeners tell five notes apart.
- It doesn't say what the driver knows. Here the driver sees the posts and the barriers, since
  nobody could pick turns that sound alike without knowing who listens.

## Rules that must always hold
1. Each pitch that I hear comes from the engine's true position and velocity.
2. The engine's true state is never dropped from the pursuers' list of possibilities.
3. The engine obeys its limits on braking and turning, whoever is driving, and never drives through
   a house or a barrier.
4. The pursuers, human or computer, learn nothing about the engine but what they hear, and whether
   it's still running.
5. The pursuers obey their limits too: one order a turn, a short walk, and never two barriers
   running.
6. A mistyped or refused command never costs me a turn.
7. The replay shows what really happened.
