# Reviews

## 2027-01-09, at 579ea83
**No bug found.**

### What was tried
- 1,600 random sittings of the built program, against a separate model of the rules. They were as
  pursuer and as driver, in the home town, numbered towns, and plans from empty to crowded, and each
  role met all four endings. The model agreed on the pitches, the pursuers' map, `list` and its odds,
  the driver's menu, refusals, `log`, the replay's table and guesses, and the 74 towns that were
  refused. No reply took over 0.1 s.
- Plans cut short at every byte, with LF and with CRLF, and one given twice over, replaced during a
  game, reached through links, or sent slowly down a pipe. `plan` piped into `--town /dev/stdin`.
- Odd file names, town numbers and seeds at their limits, odd and non-UTF-8 commands, `log` and `map`
  between jumps in the replay, and input that can't be read.

### For the owner to decide
None of these breaks a stated rule, but each could surprise a player.

1. **A pursuer's `log` isn't the whole table.** During the chase, "Engine" and "Off by" are blank.
   This is the open question in NOTES.md. Filling in either would give the engine away.
2. **A diagonal line of houses isn't a wall.** In a plan whose only houses are e1, f2, g3 and so on to
   o11, the town looks cut in two. It's accepted, and the engine drives from e2 to f1, between two
   houses. NOTES.md allows that, for barriers too, but the help pages don't mention it.
3. **The last line can't always be pasted.** After `--town 'my town.txt' --seed 1`, it says
   `use --seed 1 --town my town.txt.` Given those words, the program exits with 2, and complains of
   the role. NOTES.md says that the name isn't quoted.
4. **A small chance is shown as 0%.** Take a plan with no houses, X at d8 and Y at b6. With
   `--seed 811`, type `b b6`, `w`, `b d8`, `y c8`, `b b7`, `x f10`, `x g11` and `list`. It ends
   `Best odds for a barrier: i11 0%, i10 0%.`, though each would stop 1 of 310 likely states. This
   takes over 200 of those, and wasn't seen in the home town or a numbered one.
5. **A known seed gives the engine away.** `drive --seed 4` shows at once that it starts at a3, as it
   does for a pursuer with `--seed 4`, and a second game with the same orders shows the route. That
   matters only if players compete on a shared seed. README.md and NOTES.md both warn of it.
