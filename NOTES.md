# Notes

## Open questions about the spec
None.

## Rules that must always hold
These hold in every town that I'm allowed to play.

1. Each pitch that I hear comes from the engine's true position and velocity.
2. The engine's true state is never dropped from the pursuers' list of possibilities.
3. The engine obeys its limits on braking and turning, whoever is driving, and never drives through
   a house or a barrier.
4. The pursuers, human or computer, learn nothing about the engine but what they hear, and whether
   it's still running. The brackets and sure barriers in `list`, the line that says that it can no
   longer escape, and their `log` during the chase follow from what they've heard and ordered.
5. The pursuers obey their limits too: one order a turn, a short walk, and never two barriers
   running.
6. A mistyped or refused command, `log` or `hint` never costs me a turn, or changes what the
   computer does later.
7. The replay shows what really happened, and whatever the log says of a turn, the replay says too.
8. Once I'm told that the engine can no longer escape, or set a barrier that `list` calls sure, the
   engine never escapes, whatever either side plays.
9. The engine could escape from every start within 12 moves, if no barrier were set.
10. The computer never passes up a sure barrier, and neither does `hint`.

## Other rules that a player would notice
These are the ones that neither SPEC.md nor README.md gives.

### The chase
- A street in column a is a start even with a post on it. A human driver's start is drawn too.
- A diagonal step counts as one square, for speed and for the posts' ranges. Pitch uses true
  distances, so a diagonal engine closes about 1.4 times as fast.
- A move that leaves the engine no next move is allowed. It's marked "crash!", and crashes at once.
- A post can hop over houses and stand on a barrier. It doesn't block the engine, and hears 440 Hz
  while the engine is on its square.
- Barriers stay for the rest of the game. The driver sees them, and the posts.
- No order follows the twelfth move. If that move isn't an escape, and would leave the engine no
  next move, the game ends as a crash.
- The end of the input quits, with exit code 0.

### The screens
- States that are too late stay on the list, even those that are bound to crash later. Either side's
  `list` has them in brackets, even if that's every state.
- When every state is too late, the pursuers' map has arrows in place of `~`. A driver, a watcher
  and the replay never get the line that says that the engine can no longer escape.
- Guesses and odds go by just the likely states, and treat those as equally likely. A tiny chance is
  rounded to 0%.
- A driver's `list` has no odds or sure barriers. The menu has each move's risk, which counts only a
  barrier that stops the engine at once, as the driver's help says.
- A driver's twelfth screen says "This is your last move." in place of whether a barrier is ready.
  Every risk on it is 0%, and its map has no `+`, though the replay's twelfth turn has them.
- On every map, a row with a house in column t ends at that house, with no `»`. The engine can still
  leave town past that house's corner.

### The computer
- The computer, and so `hint`, keeps the order that it would give by the odds if that's a sure
  barrier, even one past the five that `list` names. Otherwise it takes the first that `list` would
  name, if there is one.
- Hiding by sound needn't count for much. A driver who only avoids the posts may do nearly as well
  as the computer.

### The replay and the log
- The guess is the likely square that's nearest to the others on average, judged after that turn's
  pitches and before its order.
- A step of the route that has a barrier on it reads `2#`, or from turn 10 on just its number. A
  square that the engine stopped on twice has the later number. On one turn's map, the engine and
  the guess cover whatever else is on their squares. The line below it ends with "? fits too." only
  if a `?` is left showing.
- A watcher starts at the replay's first turn, and sees the whole route only by typing `map`, which
  asks for the ending too.
- `log` has no short form, and takes nothing after it. The help pages name it, and the prompts
  don't. Its columns line up over just the rows that are printed, and a cell with nothing to show is
  blank. Before the engine's first move, it's just "The engine hasn't moved yet."

### Towns
- A bad town's line goes to standard error. The faults come in this order: the file can't be read; a
  line is wrong, missing or extra; post X, or else post Y, is missing or repeated; there's no start;
  a start has no escape. Of several wrong lines, the first is named.
- A plan's lines end in LF or CRLF, and the last needs no ending. A blank twelfth line is extra, and
  a byte-order mark, a lone CR or a small `x` makes its line wrong.
- `--town 007` is town 7, and `-3` and `New` name files. `new` doesn't go by the seed.
- An empty `--town` is refused in every role, with exit code 2 and "--town needs a number, new or a
  file's name".
- A numbered town depends on its number alone, and the posts' squares vary from one to another.
- `plan` prints the town with LF endings and nothing else, reads no input, and ignores a seed. The
  saved plan gives the same game as its town, but for the last line.
- After `--town`, the last line names the town by its number, or by the file's name. A name that
  begins with `-` gets `./` before it. Then, if it has any character but ASCII letters, digits, `.`,
  `_`, `-` and `/`, it goes in single quotes, with each `'` written as `'\''`.
