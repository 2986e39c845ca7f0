# Chasing the Siren

A toy fire engine is loose in a foggy town, with its siren stuck on. The pursuers can't see it. They
hear only a higher or a lower pitch at two listening posts, and have to stop it with barriers before
it gets across. You can play either side against the computer, in a terminal that shows UTF-8.

    stet build -o tmp/siren
    tmp/siren                  # be the pursuers
    tmp/siren drive            # be the driver
    tmp/siren watch --seed 5   # watch the computer play itself; a seed repeats a game

This is turn 4 of `tmp/siren --seed 4`, after the orders `x i5`, `wait` and `b g5`. Each arrow is a
square where the engine may be, with its heading and speed there.

    Post X at i5 hears 494 Hz, high: approaching.
    Post Y at k9 hears 494 Hz, high: approaching.
         a  b  c  d  e  f  g  h  i  j  k  l  m  n  o  p  q  r  s  t
       ┌────────────────────────────────────────────────────────────
     1 │ ·  ·  ·  ·  ·  ·  ·  ·  ·  ·  ·  ·  ·  ·  ·  ·  ·  ·  ·  ·  »
     2 │ ·  ·  · ██████ ·  ·  ·  ·  ·  ·  · ██████ ·  ·  ·  ·  ·  ·  »
     3 │ ·  ·  · ██████ ·  ·  · ███ ·  ·  · ██████ ·  ·  · ███ ·  ·  »
     4 │ ·  ·  ·  ·  ·  →2 ·  · ███ ·  ·  ·  ·  ·  ·  ·  · ███ ·  ·  »
     5 │ ·  ·  ·  ·  ↘1 ·  ## · X·  ·  ·  ·  ·  ·  ·  ·  ·  ·  ·  ·  »
     6 │ ·  ·  ·  · ██████ ·  ·  ·  · █████████ ·  ·  · ██████ ·  ·  »
     7 │ ·  ·  ·  ·  ·  →2 →2 ·  ·  ·  ·  ·  ·  ·  ·  ·  ·  ·  ·  ·  »
     8 │ ·  ·  ·  ·  ·  →2 →2 · ███ ·  ·  ·  ·  ·  ·  ·  ·  ·  ·  ·  »
     9 │ ·  ·  · ██████ ·  ↗2 · ███ · Y·  · ██████ ·  ·  · ███ ·  ·  »
    10 │ ·  ·  · ██████ ↗1 ·  ·  ·  ·  ·  · ██████ ·  ·  · ███ ·  ·  »
    11 │ ·  ·  ·  ·  →2 ·  ·  ·  ·  ·  ·  ·  ·  ·  ·  ·  ·  ·  ·  ·  »
       └────────────────────────────────────────────────────────────
    9 squares fit what you've heard. No barrier this turn.

## How to play
The engine starts in column a, heading east at speed 1. The driver wins by getting past column t
within 12 moves. Each turn has three parts.

1. **The engine moves.** It may turn 45° and change its speed by 1, and then travels 1 to 3 squares.
   From speed 3 it can't turn, and has to brake in a straight line first. The driver types a move's
   number, from a menu that shows which moves sound alike.
2. **Each post hears a note,** by how many squares a turn the engine is closing on it.

   | Leaving by 3 or more | by 1 or more | Less than 1 | Nearing by 1 or more | by 3 or more |
   |-|-|-|-|-|
   | 349 Hz | 392 Hz | 440 Hz | 494 Hz | 554 Hz |

3. **The pursuers give one order.** `x i5` or `y k7` moves a post up to 2 squares. `b j5` sets a
   barrier within 2 squares of a post, though not two turns running. `wait` does nothing.

The pursuers win if a barrier lands on the engine, if it can't avoid a crash, or if it runs out of
moves. A barrier one or two squares ahead of an engine at speed 3 always stops it.

`list` prints every possibility, `hint` says what the computer would do, and there are `map`, `help`
and `quit`. After the game, the replay lays the computer's guesses over the true route: all at once,
and then a turn for each Enter.

## What's proved
These hold in every game, whoever plays, for any step that finishes without a panic.
- Each pitch that the game records is the one for the engine's true position and velocity. A high
  note always means that it's nearing, and a low one that it's leaving.
- The engine's true state is on the pursuers' list at every turn.
- Every move keeps to the limits on braking and turning, and crosses only squares that count as open.
- An order moves one post at most 2 squares, or sets one barrier within 2 squares of a post, or does
  nothing. No two orders in a row set barriers.
- A move or an order that the referee refuses changes nothing.

## What's only tested
- Which squares count as open, that legal moves and orders are accepted, and how a game ends.
- That the list holds nothing extra. It's compared with trying every route, for four turns.
- That the pursuers learn only what they hear. Their screens and the computer's pursuit aren't given
  the true engine.
- Reading commands, and all that's printed, including the pitches on screen and the replay.
- How well the computer plays. Its driver escapes its pursuers a little under half the time, and a
  driver who ignores the sound does so less than a quarter of the time. The referee checks each of
  its moves at run time, as it does yours.
