# Chasing the Siren

A toy fire engine is loose in a foggy town, with its siren stuck on. The pursuers can't see it. They
hear only a higher or a lower pitch at two listening posts, and have to stop it with barriers before
it gets across. You can play either side against the computer, in a terminal that shows UTF-8.

    stet build -o tmp/siren
    tmp/siren                  # be the pursuers
    tmp/siren drive            # be the driver
    tmp/siren watch --seed 5   # watch the computer play itself; a seed repeats a game
    tmp/siren --town new       # play in a fresh town

This is turn 4 of `tmp/siren --seed 4`, after the orders `x i5`, `wait` and `b g5`. Each arrow is a
square where the engine may be, with its heading and speed there.

    Post X at i5 hears 494 Hz, high: approaching.
    Post Y at k9 hears 494 Hz, high: approaching.
         a  b  c  d  e  f  g  h  i  j  k  l  m  n  o  p  q  r  s  t
       ┌────────────────────────────────────────────────────────────
     1 │ ·  ·  ·  ·  ·  ·  ·  ·  ·  ·  ·  ·  ·  ·  ·  ·  ·  ·  ·  ·  »
     2 │ ·  ·  · ██████ ·  ·  ·  ·  ·  ·  · ██████ ·  ·  ·  ·  ·  ·  »
     3 │ ·  ·  · ██████ ·  ·  · ███ ·  ·  · ██████ ·  ·  · ███ ·  ·  »
     4 │ ·  ·  ·  ·  ·  →2 ·  · ███ ·  ·  ·  ·  ·  ·  ·  · ███ ·  ·  »
     5 │ ·  ·  ·  ·  ↘1 ·  ## · X·  ·  ·  ·  ·  ·  ·  ·  ·  ·  ·  ·  »
     6 │ ·  ·  ·  · ██████ ·  ·  ·  · █████████ ·  ·  · ██████ ·  ·  »
     7 │ ·  ·  ·  ·  ·  →2 →2 ·  ·  ·  ·  ·  ·  ·  ·  ·  ·  ·  ·  ·  »
     8 │ ·  ·  ·  ·  ·  →2 →2 · ███ ·  ·  ·  ·  ·  ·  ·  ·  ·  ·  ·  »
     9 │ ·  ·  · ██████ ·  ↗2 · ███ · Y·  · ██████ ·  ·  · ███ ·  ·  »
    10 │ ·  ·  · ██████ ↗1 ·  ·  ·  ·  ·  · ██████ ·  ·  · ███ ·  ·  »
    11 │ ·  ·  ·  ·  →2 ·  ·  ·  ·  ·  ·  ·  ·  ·  ·  ·  ·  ·  ·  ·  »
       └────────────────────────────────────────────────────────────
    9 squares fit what you've heard. No barrier this turn.

## How to play
The engine starts on a street in column a, heading east at speed 1. The driver wins by getting past
column t within 12 moves. Each turn has three parts.

1. **The engine moves.** It may turn 45° and change its speed by 1, and then travels 1 to 3 squares.
   From speed 3 it can't turn, and has to brake in a straight line first. The driver types a move's
   number, from a menu that shows which moves sound alike.
2. **Each post hears a note,** by how many squares a turn the engine is closing on it.

   | Leaving by 3 or more | by 1 or more | Less than 1 | Nearing by 1 or more | by 3 or more |
   |-|-|-|-|-|
   | 349 Hz | 392 Hz | 440 Hz | 494 Hz | 554 Hz |

3. **The pursuers give one order.** `x i5` or `y k7` moves a post up to 2 squares. `b j5` sets a
   barrier within 2 squares of a post, though not two turns running. `wait` does nothing.

The pursuers win if a barrier lands on the engine, if it can't avoid a crash, or if it runs out of
moves. A barrier one or two squares ahead of an engine at speed 3 always stops it. Once every
possibility is too late to get out, the pursuers are told so, and may still try to catch the engine.

`list` prints every possibility, `hint` says what the computer would do, and there are `map`, `help`
and `quit`. After the game, the replay lays the computer's guesses over the true route: all at once,
and then a turn for each Enter.

A pursuer's `list` also gives the best odds of stopping the engine at once. A barrier can win later
than that, as by closing a lane. It's *sure* if it can be set now, some possibility can still
escape, and once it's set, every possibility would be caught, crashed or too late. If there are any,
`list` names the first five at most, by column and then by row. The computer always sets one, and
`hint` always names one.

    Best odds to stop it at once: i6 75%, j6 50%, k6 25%.
    Sure to leave it no escape: i6, j6, k6, l6, m6.

`log`, at any prompt, prints the replay's table for the turns so far. In the replay, it stops at the
turn that you last brought up, if any. A pursuer's has `Engine` and `Off by` blank until the game is
over, since they'd give the engine away. This is the log of the game above.

    Turn  Engine  X   Y    Squares that fit  Guess  Off by  Order
    1             440 494  11                c8             x i5
    2             440 440  15                c8             wait
    3             440 440  16                c9             barrier g5
    4             494 494  9                 g8

## Other towns
Every role takes `--town`, and a game's last line says how to play it again.

    tmp/siren drive --town 17              # a made-up town, from 1 to 9999
    tmp/siren --town new                   # one of those, at random
    tmp/siren plan --town 17 > mine.txt    # save its plan, to edit
    tmp/siren plan --town mine.txt         # have that checked
    tmp/siren --town mine.txt              # and play there

A plan is 11 lines of 20 characters, north first. `.` is a street and `#` a house, and `X` and `Y`,
once each, are the streets where the posts begin. This is the home town, which you get with no
`--town`.

    ....................
    ...##.......##......
    ...##...#.X.##...#..
    ........#........#..
    ....................
    ....##....###...##..
    ....................
    ........#...........
    ...##...#.Y.##...#..
    ...##.......##...#..
    ....................

The starts are the streets in column a. A town needs at least one, and the engine has to be able to
escape from each within 12 moves if no barrier is set. A bad town gets exit code 2, and one line
that gives its first fault. For a file named `new`, or with only digits, write `./new` or `./17`.

The last line quotes a file's name for a POSIX shell where it needs that, as in
`--town 'my town.txt'`. Paste it without the sentence's full stop. A byte that isn't UTF-8 is shown
as a stand-in character, so a name that has one can't be pasted.

## What's proved
These hold in every game, in any town and whoever plays, unless the program stops on an internal
error (a panic).

**The town** (src/playable.stet, src/game.stet)
- A game begins only in a town that has a start, and where the engine could escape from every start
  within 12 moves if no barrier were set. Each town is checked for that before it's played in.
- The check passes every such town. Any start that it names is the northernmost with no escape.
- The engine begins on a start, and the pursuers' list with just the starts. The posts begin on the
  town's two squares for them, which are different streets. The town never changes during a game.

**The referee** (src/game.stet)
- Each pitch that the game records is the one for the engine's true position and velocity. A high
  note always means that it's nearing, and a low one that it's leaving.
- The engine's true state, which is its square, heading and speed, is always on the pursuers' list.
  After a move, the list has just the states that are one legal move from the last list and make the
  sound that was heard. While the chase is on, it drops any that would have ended it.
- Every move keeps to the limits on braking and turning, and crosses no house, wall or barrier.
  Every move that keeps to those rules is allowed, even a diagonal one between two houses or
  barriers that touch at a corner.
- The pursuers give one order a turn. It moves one post at most 2 squares, or sets one barrier
  within 2 squares of a post, or does nothing. No two orders in a row set barriers. Any such order
  is accepted, unless its square isn't a street, or it would put a post on a post or a barrier on a
  barrier.
- The game's record has the moves and the orders that were carried out, and nothing else moves a
  post or sets a barrier.
- The game ends just when the engine escapes, is caught, has no legal move or has made 12 moves, and
  the ending that it records is the true one.

**What you type** (src/session.stet)
- A line that's read as a legal order or move is carried out, and takes one turn. Any other line
  changes neither the game nor the computer's random numbers. Reading a line is only tested, and so
  is which move each number stands for.

**What the pursuers can learn** (src/secrecy.stet)
- During the chase, a pursuer's first screen and every reply depend only on the town, what's been
  heard, and what they've typed. Two engines that sound the same get the same words, wherever they
  are. That includes the brackets, the sure barriers, the log, and whether they're told that it
  can't escape. `hint` also uses the seed, and `quit` prints the seed and the town's name.
- When you drive, the computer's order depends only on what the pursuers know, and on its random
  numbers. That it doesn't peek in a game that you watch is only tested.
- Nothing is proved about what the seed or those random numbers give away, or how long a reply
  takes. The seed also picks the engine's start. Someone who knows it can find out the whole route,
  by giving the same orders in a second game and reading its replay.

**Too late to escape** (src/tactics.stet, src/screens.stet, src/no_escape.stet)
- A state is too late if no legal moves would get it out of town by the twelfth, even with no more
  barriers. `list` prints each such possibility in brackets. That no other has them is only tested.
- A pursuer's screen ends with "The engine can no longer escape." just when every state on the list
  is too late. After that the engine never escapes, whatever either side plays. That the line is
  printed nowhere else is only tested.

**Sure barriers** (src/sure.stet, src/pursuer.stet, src/no_escape.stet)
- The search for sure barriers finds every one, and no other square. A pursuer's `list` has its
  extra line just when there is one. That the line names the first five, in order, is only tested.
- Once a sure barrier is set, the engine never escapes, whatever either side plays.
- Whenever there's a sure barrier, the computer sets one, and a pursuer's `hint` names one. Which of
  several it takes is only tested.

**The log** (src/session.stet, src/replay.stet, src/log_proof.stet)
- `log` and `map` change nothing: not the game, the computer's random numbers or the replay's turn.
- The log covers every move so far. In the replay, it stops at the turn that was brought up, if one
  was. It tells where the engine was only to a driver, or once the game is over.
- Each cell of the log is blank, or is the same as that cell of the replay's table, however the game
  goes on. That the right cells are filled in is only tested, and so is keeping track of the turn
  that was brought up.

**What's printed**
- After an order or `map`, a pursuer's screen gives each post's true pitch. On its map, every square
  that fits has a mark. That's a `~`, or a heading and a speed that are true of each likely state
  there, with a `?` for either if need be. The likely states are those that can still escape, or all
  of them if none can, and picking them is only tested. So an arrow can leave out a state that's too
  late to escape, which only `list` then shows.
- `list` prints every possibility's heading and speed, on a line that names its square.
- The driver's menu offers just the legal moves. Where it gives a move's sound, that's the true one,
  with post X's pitch first.
- Each row of the replay's table, but for an escape, has the engine's true state, the true pitches
  and the order that was given. The replay's screen for a turn has those pitches and that order too.

For the log, the maps, the menu and the replay's table, what's proved is each row or mark. Putting
those together on the screen is only tested, and so is how a square, a heading, a note, an order and
a state in brackets are spelled. That a pursuer's first screen has the true pitches and marks is
only tested too.

## What's only tested
- The rest of what's printed. The tests play 24 games in the home town and 24 in others, each lot
  with all four endings, and compare every screen with the game, a square or a cell at a time. That
  covers the maps and their exits, the brackets and odds in `list`, the menu's other columns, a
  driver's warnings of barriers and of the last move, the replay's guesses and the marks that it
  names, the log, and which screen a driver or a watcher is shown when. Other tests check who's said
  to have won, and the help's numbers.
- The sure barriers that `list` names, and the one that the computer takes. They're compared with a
  search that tries a barrier on every street, in those 48 games and 32 more in walled towns.
- That the last line can be pasted, into a real shell, for names with every ASCII character.
- Reading commands, and that `main` passes each line on and prints the whole reply.
- That the start is drawn evenly.
- Reading `--town` and a plan, which fault is reported and in what words, and that a printed plan
  reads back as the same town.
- The numbered towns. All 9999 are playable, with 20 to 45 houses that each have a neighbor. The
  first 200 all differ, and in `watch --town N --seed N` each side wins at least 60 of those.
- That the program never panics, on generated scripts of commands.
- How well the computer plays. In 100 games in the home town against its own pursuers, its driver
  escapes 35 to 65 times. A driver who heeds neither the sound nor the posts escapes at most 25
  times.

## What's checked at run time
The referee checks each of the computer's moves and orders, as it does yours, and the program stops
if one is illegal. It also stops if a mark is too wide for its square. The runtime lets it read only
the file that `--town` names, and write none.
