# Notes

## Open questions about the spec
None.

## Rules that must always hold
These hold in every town that I'm allowed to play.

1. Each pitch that I hear comes from the engine's true position and velocity.
2. The engine's true state is never dropped from the pursuers' list of possibilities.
3. The engine obeys its limits on braking and turning, whoever is driving, and never drives through
   a house or a barrier.
4. The pursuers, human or computer, learn nothing about the engine but what they hear, and whether
   it's still running. The brackets and sure barriers in `list`, the line that says that it can no
   longer escape, and their `log` during the chase follow from what they've heard and ordered.
5. The pursuers obey their limits too: one order a turn, a short walk, and never two barriers
   running.
6. A mistyped or refused command never costs me a turn.
7. The replay shows what really happened.
8. Once I'm told that the engine can no longer escape, it never does, whatever either side plays.
9. The engine could escape from every start within 12 moves, if no barrier were set.
10. Typing `log` never costs me a turn, or changes what the computer does later.
11. Whatever the log says of a turn, the replay says too.
12. After a barrier that `list` calls sure, the engine never escapes, whatever either side plays.
13. The computer never passes up a sure barrier, and neither does `hint`.

## Other rules that a player would notice
- The starts are the streets in column a, with or without a post. The engine's is drawn evenly from
  them, even for a human driver, and the pursuers' list begins with just those.
- A seed repeats a game, so it may give the route away.
- The driver sees the posts and the barriers.
- Hiding by sound needn't count for much. A driver who only avoids the posts may do nearly as well
  as the computer.
- A diagonal step counts as one square, for speed and for the posts' ranges. Pitch uses true
  distances, so a diagonal engine closes about 1.4 times as fast.
- The engine can slip diagonally between two obstacles that touch at a corner.
- A move into a house, a wall or a barrier is refused. The engine crashes as soon as it has no other
  move, so a move that leaves it none is allowed, and is marked "crash!".
- Posts don't block the engine. One that it's standing on hears 440 Hz.
- A post can hop over houses and stand on a barrier, but can't share a square with the other post.
- Barriers stay for the rest of the game.
- An escape on the twelfth move counts. Otherwise the game ends there, with no last order, and as a
  crash if the engine would have had no next move.
- The pursuers always know whether the engine is still running, so a miss shortens their list.
- States that are too late to escape stay on the list. The computer's guesses and odds leave them
  out, unless no others are left, and treat the rest as equally likely.
- "Too late" also covers an engine that's bound to crash, however many turns are left.
- An arrow on the pursuers' map speaks only for the likely states on its square, and `list` has
  the rest.
- Either side's `list` puts a state in brackets just when it's too late, even if that's every state.
- Whenever every state is too late, a pursuer's screen ends with "The engine can no longer escape."
  Its map then has arrows in place of `~`, and the game goes on to its usual end. It isn't enough
  that the true engine is too late. A driver, a watcher and the replay never get the line.
- `list` gives barrier odds and sure barriers only to the pursuers. A driver has each move's risk,
  which is 0% on the twelfth move. The odds and the risk count only a barrier that stops the engine
  at once, and `list` and the driver's help say so. A tiny chance is rounded to 0%.
- A driver's twelfth screen says "This is your last move." in place of whether a barrier is ready,
  and its map has no `+`. The replay's twelfth turn still has them.
- The replay's guess is the likely square that's nearest to the others on average, judged after that
  turn's pitches and before its order.
- In the replay, a step of the route that has a barrier on it reads `2#`, or from turn 10 on just its
  number. A square that the engine stopped on twice has the later number. On one turn's map, the
  engine and the guess cover whatever else is on their squares. The line below it ends with
  "? fits too." only if a `?` is left showing.
- A watcher starts at the replay's first turn, and sees the whole route only by typing `map`, which
  asks for the ending too.
- `log` prints the replay's table, with its heading line and nothing else, at any prompt. It has no
  short form, and takes nothing after it. Its columns line up over just the rows that are printed,
  and a cell with nothing to show is blank. The help pages name it, and the prompts don't.
- During a chase, the log has a row for each move that the engine has made. Before the first, it's
  just "The engine hasn't moved yet."
- During a chase, a pursuer's log has "Engine" and "Off by" blank on every row, even where only one
  square fits. A driver's has every cell, and so has anyone's in the replay.
- In the replay, the log stops at the turn that I last brought up, or has every turn if I've brought
  up none. Neither `log` nor `map` changes that turn, or the one that Enter shows next.
- The computer, and so `hint`, keeps the order that it would give by the odds if that's a sure
  barrier, even one past the five that `list` names. Otherwise it takes the first that `list` would
  name, if there is one.
- Asking for a hint doesn't change what the computer does later.
- The end of the input quits, with exit code 0.
- On every map, a row with a house in column t ends at that house, with no `»`. The engine can still
  leave town past that house's corner.
- A bad town gets exit code 2 and one line on standard error, for just the first of these faults:
  the file can't be read; a line is wrong, missing or extra; post X, or else post Y, is missing or
  repeated; there's no start; a start has no escape. It names the first such line, or the
  northernmost such start.
- A plan's lines end in LF or CRLF, and the last needs no ending. A blank twelfth line is extra, and
  a byte-order mark, a lone CR or a small `x` makes its line wrong.
- A `--town` of digits alone is a number from 1 to 9999, so `007` is town 7. `new` is one of those,
  picked at random and not from the seed. An empty one is refused in every role, with exit code 2
  and "--town needs a number, new or a file's name". Anything else, even `-3` or `New`, names a file.
- A numbered town depends on its number alone. It has 20 to 45 houses, each sharing a side with
  another, and wouldn't be refused as a file. The posts' squares vary.
- No two of towns 1 to 200 are alike, and in the games `watch --town N --seed N` each side wins at
  least 60 of the 200.
- `plan` prints the chosen town with LF endings and nothing else, reads no input, and ignores a seed.
  The saved plan gives the same game as its town, but for the last line.
- After `--town`, the last line names the town too: by its number, or by the file's name. A name
  that begins with `-` gets `./` before it. Then, if it has any character but ASCII letters, digits,
  `.`, `_`, `-` and `/`, it goes in single quotes, with each `'` written as `'\''`.
