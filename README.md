# Chasing the Siren

Chasing the Siren is a game of hide and seek by ear, which you play in a terminal. A toy fire engine
is loose in a foggy town, with its siren stuck on. The pursuers can't see it. They hear only a
higher or a lower pitch at two listening posts, and have to stop it with barriers before it gets
across. You can play either side against the computer.

## Build and run it
You need the Stet toolchain, and a terminal that shows UTF-8. Run these in the project's folder.

    stet build -o tmp/siren    # build the game
    tmp/siren                  # be the pursuers
    tmp/siren drive            # be the driver
    tmp/siren watch --seed 5   # watch the computer play itself

A seed repeats a game. It also picks the engine's start, so someone who knows the seed can find out
the whole route, by giving the same orders in a second game and reading its replay.

## How to play
The engine starts on a street in column a, heading east at speed 1. The driver wins by getting past
column t within 12 moves. Each turn has three parts.

1. **The engine moves.** It may turn 45° and change its speed by 1, and then travels 1 to 3 squares.
   From speed 3 it can't turn, and has to brake in a straight line first. A move into a house, a
   wall or a barrier is refused, but the engine can slip between two that touch at a corner. The
   driver types a move's number, from a menu that shows which moves sound alike.
2. **Each post hears a note,** by how many squares a turn the engine is closing on it.

   | Leaving by 3 or more | by 1 or more | Less than 1 | Nearing by 1 or more | by 3 or more |
   |-|-|-|-|-|
   | 349 Hz | 392 Hz | 440 Hz | 494 Hz | 554 Hz |

3. **The pursuers give one order.** `x i5` or `y k7` moves a post up to 2 squares, to a street with
   no post on it. `b j5` sets a barrier within 2 squares of a post, on a street that has none,
   though not two turns running. `wait` does nothing.

The pursuers win if a barrier lands on the engine, if it can't avoid a crash, or if it runs out of
moves. A barrier one or two squares ahead of an engine at speed 3 always stops it. After the game,
the replay lays the computer's guesses over the true route. It shows them all at once, and then a
turn for each Enter.

The game keeps the pursuers' list of *possibilities*: every state (a square, a heading and a speed)
that fits what they've heard, and the fact that the chase is still on. A state is *too late* if no
legal moves would get it out of town by the twelfth, even with no more barriers. The *likely* states
are the rest, or all of them if all are too late. Once they all are, the pursuers' screen ends with
"The engine can no longer escape.", and the game goes on to its usual end.

These commands cost no turn.
- `list` prints every possibility, with those that are too late in brackets. A pursuer's also gives
  the best odds of stopping the engine at once, and any sure barriers.
- `hint` says what the computer would do.
- `log`, at any prompt, prints the replay's table, with a row for each move so far. In the replay,
  it stops at the turn that you last brought up, if any. A pursuer's has `Engine` and `Off by` blank
  on every row until the game is over, since they'd give the engine away.
- `map` shows the screen again, `help` gives the rules and the map's key, and `quit` leaves.

### An example
Run this command.

    tmp/siren --seed 4

Then type these lines, one at each prompt.

    x i5
    wait
    b g5
    log
    quit

The game prints its help and the first three turns, and then ends with this.

    ══ Turn 4 of 12 ════════════════════════════════════════════════
    Post X at i5 hears 494 Hz, high: approaching.
    Post Y at k9 hears 494 Hz, high: approaching.
         a  b  c  d  e  f  g  h  i  j  k  l  m  n  o  p  q  r  s  t
       ┌────────────────────────────────────────────────────────────
     1 │ ·  ·  ·  ·  ·  ·  ·  ·  ·  ·  ·  ·  ·  ·  ·  ·  ·  ·  ·  ·  »
     2 │ ·  ·  · ██████ ·  ·  ·  ·  ·  ·  · ██████ ·  ·  ·  ·  ·  ·  »
     3 │ ·  ·  · ██████ ·  ·  · ███ ·  ·  · ██████ ·  ·  · ███ ·  ·  »
     4 │ ·  ·  ·  ·  ·  →2 ·  · ███ ·  ·  ·  ·  ·  ·  ·  · ███ ·  ·  »
     5 │ ·  ·  ·  ·  ↘1 ·  ## · X·  ·  ·  ·  ·  ·  ·  ·  ·  ·  ·  ·  »
     6 │ ·  ·  ·  · ██████ ·  ·  ·  · █████████ ·  ·  · ██████ ·  ·  »
     7 │ ·  ·  ·  ·  ·  →2 →2 ·  ·  ·  ·  ·  ·  ·  ·  ·  ·  ·  ·  ·  »
     8 │ ·  ·  ·  ·  ·  →2 →2 · ███ ·  ·  ·  ·  ·  ·  ·  ·  ·  ·  ·  »
     9 │ ·  ·  · ██████ ·  ↗2 · ███ · Y·  · ██████ ·  ·  · ███ ·  ·  »
    10 │ ·  ·  · ██████ ↗1 ·  ·  ·  ·  ·  · ██████ ·  ·  · ███ ·  ·  »
    11 │ ·  ·  ·  ·  →2 ·  ·  ·  ·  ·  ·  ·  ·  ·  ·  ·  ·  ·  ·  ·  »
       └────────────────────────────────────────────────────────────
    9 squares fit what you've heard. No barrier this turn.
    Your order? (x SQUARE, y SQUARE, b SQUARE, wait, list, hint, help)
    Turn  Engine  X   Y    Squares that fit  Guess  Off by  Order
    1             440 494  11                c8             x i5
    2             440 440  15                c8             wait
    3             440 440  16                c9             barrier g5
    4             494 494  9                 g8
    Your order? (x SQUARE, y SQUARE, b SQUARE, wait, list, hint, help)
    To play this game again, use --seed 4.

Each arrow is a square where the engine may be, with its heading and speed there. It speaks only for
the likely states on that square, and has a `?` for what they disagree on. A `~` marks a square that
has only unlikely ones.

### A sure barrier
A barrier needn't stop the engine at once to win, since it may close the last way out. It's *sure*
if it can be set now, some possibility can still escape, and once it's set, every possibility would
be caught, crashed or too late. `list` names the first five at most, by column and then by row. If
there is one, the computer always sets one, and `hint` always names one. To see some, run this.

    tmp/siren --seed 354

Then type these lines.

    y i11
    y g9
    y e7
    y c5
    b b3
    x i1
    list
    hint
    quit

The game ends with this.

    The engine is one of these. Any in brackets is too late to escape.
      d1  (↗1)
      f1  →2
    No barrier that can be set now would stop a likely one at once.
    Sure to leave it no escape: g1, h1, i1, j1, k1.
    Your order? (x SQUARE, y SQUARE, b SQUARE, wait, list, hint, help)
    The computer would type: barrier g1
    Your order? (x SQUARE, y SQUARE, b SQUARE, wait, list, hint, help)
    To play this game again, use --seed 354.

## Other towns
Every role takes `--town`, with a number, `new` or a file's name. A game's last line says how to
play it again.

    tmp/siren drive --town 17              # a made-up town, from 1 to 9999
    tmp/siren --town new                   # one of those, at random
    tmp/siren plan --town 17 > mine.txt    # save its plan, to edit
    tmp/siren plan --town mine.txt         # have that checked
    tmp/siren --town mine.txt              # and play there

A plan is 11 lines of 20 characters, north first. `.` is a street and `#` a house, and `X` and `Y`,
once each, are the streets where the posts begin. This is the home town, which you get with no
`--town`.

    ....................
    ...##.......##......
    ...##...#.X.##...#..
    ........#........#..
    ....................
    ....##....###...##..
    ....................
    ........#...........
    ...##...#.Y.##...#..
    ...##.......##...#..
    ....................

The starts are the streets in column a. A town needs at least one, and the engine has to be able to
escape from each within 12 moves if no barrier is set. A bad town gets exit code 2, and one line
that gives its first fault. For a file named `new`, or with only digits, write `./new` or `./17`.

The last line quotes a file's name for a POSIX shell where it needs that, as in
`--town 'my town.txt'`. Paste it without the sentence's full stop. A byte that isn't UTF-8 is shown
as a stand-in character, so a name that has one can't be pasted.

## What's proved, and what's only tested
`stet prove --thorough` checks the proofs, and `stet test --thorough --scripts` runs the tests.

What's proved holds in every game, in any town and whoever plays, unless the program stops on an
internal error (a panic). What's only tested holds in the cases that were tried. Most screens are
compared with the game itself in 24 games in the home town and 24 in others, and each lot has all
four endings.

### Towns (src/playable.stet, src/game.stet)
- **Proved:** A town is checked before it's played in. It passes just if it has a start, and the
  engine could escape from every start within 12 moves with no barriers. A start that's named in a
  refusal is the northernmost with no escape. The engine begins on a start, the list with just the
  starts, and the posts on the town's two streets for them. The town never changes.
- **Only tested:** The start is drawn evenly. `--town` and plans are read rightly, a refusal has the
  right fault and words, and a printed plan reads back as the same town. All 9999 numbered towns are
  playable, with 20 to 45 houses that each share a side with another. The first 200 all differ.

### The rules of the chase (src/game.stet)
- **Proved:** Each recorded pitch comes from the engine's true position and velocity, so a high note
  means nearing and a low one leaving. The true state is always on the list, which has just the
  possibilities. A move or an order is allowed just if it keeps to the rules above, and there's one
  order a turn. The record has all that was carried out, and nothing else moves a post or sets a
  barrier. The game ends just when the rules say, with the true ending.

### What you type (src/session.stet, src/session_rules.stet)
- **Proved:** A line that's read as a legal order or move is carried out, and takes one turn. Any
  other line changes neither the game nor the computer's random numbers. `log` and `map` change
  nothing at all.
- **Only tested:** Lines are read rightly, each number stands for the right move, and `main` prints
  each whole reply. Generated scripts of commands cause no panic. The last line can be pasted into a
  real shell, for names with every ASCII character.

### What the pursuers can learn (src/secrecy.stet)
- **Proved:** During the chase, all that a pursuer is shown depends only on the town, what's been
  heard and what they've typed, except that `hint` uses the seed, and `quit` prints the seed and the
  town's name. When you drive, the computer's order depends only on what the pursuers know, and on
  its random numbers.
- **Only tested:** The computer doesn't peek in a game that you watch.
- **Neither:** Nothing checks what the seed, the random numbers or a reply's timing give away.

### Too late to escape (src/outlook.stet, src/no_escape.stet)
- **Proved:** `list` has each state that's too late in brackets. A pursuer's screen ends with "The
  engine can no longer escape." just when every state is too late, and then it never escapes.
- **Only tested:** No other state has brackets, and that line is printed nowhere else.

### Sure barriers (src/sure.stet, src/pursuer.stet, src/no_escape.stet)
- **Proved:** The search finds just the sure barriers, and a pursuer's `list` has its extra line
  just when there is one. The engine never escapes after one. Neither the computer nor `hint` passes
  one up.
- **Only tested:** The line names the first five, and the computer takes the right one. Both are
  compared with trying a barrier on every street, in the 48 games and 32 more in walled towns.

### The screens (src/pursuer_screen.stet, src/listing.stet, src/driver.stet, src/driver_screen.stet)
- **Proved:** After an order or `map`, a pursuer's screen has the true pitches. Every square that
  fits has a mark, which is true of each likely state there, or is a `~` if there's none. `list`
  prints every possibility, on a line that names its square. The driver is offered just the legal
  moves, and a move's sound is the true one, with post X's pitch first.
- **Only tested:** The marks and rows are put together rightly, and squares, headings, notes, orders
  and brackets are spelled rightly. A pursuer's first screen has the true pitches and marks. The
  rest is right too: the maps' exits, the odds, the menu's other columns, a driver's warnings, the
  help's numbers, and which screen a driver or a watcher is shown when.

### The replay and the log (src/replay.stet, src/log_proof.stet)
- **Proved:** Each row of the replay's table, but for an escape, has the true state, pitches and
  order, and a turn's screen has those pitches and that order. The log covers every move so far, or
  in the replay those up to the turn that was brought up. It shows the engine only to a driver, or
  after the game. Each of its cells is blank, or is what the replay's table will have.
- **Only tested:** The rows are put together rightly, the log's right cells are filled in, and the
  turn that was brought up is kept track of. The replay's maps, its guesses, the marks that it names
  and who's said to have won are right.

### How well the computer plays
- **Only tested:** Against its own pursuers in the home town, its driver escapes 35 to 65 times in
  100. A driver who heeds neither the sound nor the posts escapes at most 25 times. In
  `watch --town N --seed N`, each side wins in at least 60 of the first 200 towns.

## What's checked at run time
The referee checks each of the computer's moves and orders, as it does yours, and the program stops
if one is illegal. It also stops if a mark is too wide for its square. The runtime lets it read only
the file that `--town` names, and write none.
