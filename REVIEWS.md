# Reviews

## 2027-01-09, at 579ea83
**No bug found.**

### What was tried
- 1,600 random sittings of the built program, against a separate model of the rules. They were as
  pursuer and as driver, in the home town, numbered towns, and plans from empty to crowded, and each
  role met all four endings. The model agreed on the pitches, the pursuers' map, `list` and its odds,
  the driver's menu, refusals, `log`, the replay's table and guesses, and the 74 towns that were
  refused. No reply took over 0.1 s.
- Plans cut short at every byte, with LF and with CRLF, and one given twice over, replaced during a
  game, reached through links, or sent slowly down a pipe. `plan` piped into `--town /dev/stdin`.
- Odd file names, town numbers and seeds at their limits, odd and non-UTF-8 commands, `log` and `map`
  between jumps in the replay, and input that can't be read.

### For the owner to decide
None of these breaks a stated rule, but each could surprise a player.

1. **A pursuer's `log` isn't the whole table.** During the chase, "Engine" and "Off by" are blank.
   This is the open question in NOTES.md. Filling in either would give the engine away.
2. **A diagonal line of houses isn't a wall.** In a plan whose only houses are e1, f2, g3 and so on to
   o11, the town looks cut in two. It's accepted, and the engine drives from e2 to f1, between two
   houses. NOTES.md allows that, for barriers too, but the help pages don't mention it.
3. **The last line can't always be pasted.** After `--town 'my town.txt' --seed 1`, it says
   `use --seed 1 --town my town.txt.` Given those words, the program exits with 2, and complains of
   the role. NOTES.md says that the name isn't quoted.
4. **A small chance is shown as 0%.** Take a plan with no houses, X at d8 and Y at b6. With
   `--seed 811`, type `b b6`, `w`, `b d8`, `y c8`, `b b7`, `x f10`, `x g11` and `list`. It ends
   `Best odds for a barrier: i11 0%, i10 0%.`, though each would stop 1 of 310 likely states. This
   takes over 200 of those, and wasn't seen in the home town or a numbered one.
5. **A known seed gives the engine away.** `drive --seed 4` shows at once that it starts at a3, as it
   does for a pursuer with `--seed 4`, and a second game with the same orders shows the route. That
   matters only if players compete on a shared seed. README.md and NOTES.md both warn of it.

## 2027-01-09, at f9f3651
**One bug found,** in the advice that `list` gives. This review looked where the one above didn't.

### Bug: `list` says that no barrier would stop the engine, when one is sure to
Save this as lane.txt. It has one lane, too narrow to turn around in.

    ####################
    ####################
    ####################
    ####################
    ##########X#########
    ....................
    ##########Y#########
    ####################
    ####################
    ####################
    ####################

- **Input:** `--town lane.txt --seed 1`, and then `wait` and `list`.
- **What it did:** it lists e6 →2 and f6 →3, and says
  `No barrier that can be set now would stop a likely one.`
- **The right answer:** that line shouldn't be printed. A barrier can be set now on any of i6 to m6,
  and each is sure to stop both states, whatever the driver does. Type `b m6`, and the next screen
  says `The engine can no longer escape.` After three more `wait`s, the engine crashes at l6.
- **The odds are wrong in the same way.** After `wait`, `wait` and `list`, it says
  `Best odds for a barrier: i6 75%, j6 50%, k6 25%.` Each of those is sure to stop all four states,
  and so are l6 and m6, which it leaves out.
- **Why it counts:** the line and the odds are true only if "stop" means "end the game on this turn".
  The screen, the help, README.md and NOTES.md don't say that, and README.md says that the pursuers
  "stop it with barriers before it gets across". So a player who believes them passes up a sure win.

Any town with a lane or a single gate can show it. The home town has a milder form: with
`--seed 354`, type `y i11`, `y g9`, `y e7`, `y c5`, `b b3`, `x i1` and `list`. It prints the same line,
yet `b k1` brings `The engine can no longer escape.` There the engine runs out of moves, and needn't
crash. Earlier tickets asked that the home town's odds and games stay as they are.

### What was tried
- 900 sittings of the built program, 300 in each role, in the home town, numbered towns, and plans
  with scattered houses or long lanes. Each role met all four endings. A separate model agreed on
  every square of the driver's maps, of each turn of the replay, and of the whole route's map.
- In those sittings, a hint asked for twice was the same, and no hint that was followed was refused.
  A game played again without hints had the same replay. The computer's driver never passed up an
  escape or a way out, or crashed when it had another move. Each of its orders as pursuer was
  compared with a search for a barrier that leaves no likely state a way out, which led to the bug.
- A real terminal: Ctrl-D at a prompt and in mid-line, Ctrl-C, a suspend, an arrow key, pasted lines,
  a held Enter, and a plan typed in by `--town /dev/tty`. Also output to a full device.
- Repeated and joined options, folders as towns, and file names that look like options.
- The starts for seeds 0 to 3299, which were even. 200 games of `--town new`, each of which was
  repeated exactly by the options on its last line.
- The owner's 26 cases. Their exit codes and output match, but for `log` in the older cases' help.

### For the owner to decide
1. **The computer never closes a distant gate.** Take a plan whose only houses fill column o but for
   o6, with X at n5 and Y at n7. `b o6` wins on turn 1, whatever the seed. With `--seed 1`, `hint` says
   `x l3`, away from the gate. A player who follows every hint loses 74 of the games with seeds 1 to
   200, and the computer loses 85 of those that you watch. No rule says how well it has to play there.
2. **An empty town name gets a puzzling complaint.** `--town ''`, as from an unset shell variable,
   exits with 2 and says `(an invalid path, such as one with a name that's empty, . or .., or contains
   a slash)`. But a town's name may contain a slash.
