#!/bin/sh
# Tries the numbered towns of the built program, $PROGRAM. It runs in an empty folder.
set -eu

# Saves every fourth town from this one on. The program prints only a town that's playable.
save_towns() {
  for number in $(seq "$1" 4 9999); do "$PROGRAM" plan --town "$number"; done > "plans$1"
}

for first in 1 2 3 4; do save_towns "$first" & done
wait

# Each has 20 to 45 houses, all with a neighbor, and one of each post.
cat plans1 plans2 plans3 plans4 | awk '
  function is_house(row, column) { return column >= 1 && substr(plan[row], column, 1) == "#" }
  function reject(why) { print "plan " NR / 11 ": " why; failed = 1 }

  length($0) != 20 || /[^.#XY]/ { reject("a wrong line") }
  { plan[(NR - 1) % 11 + 1] = $0 }
  NR % 11 == 0 {
    whole = ""
    for (row = 1; row <= 11; row++) {
      whole = whole plan[row]
      for (column = 1; column <= 20; column++) {
        if (is_house(row, column) && !is_house(row - 1, column) && !is_house(row + 1, column) &&
            !is_house(row, column - 1) && !is_house(row, column + 1)) reject("a lone house")
      }
    }

    houses = gsub(/#/, "", whole)
    if (houses < 20 || houses > 45) reject(houses " houses")
    if (gsub(/X/, "", whole) != 1 || gsub(/Y/, "", whole) != 1) reject("not one of each post")
  }

  END { exit failed || NR != 11 * 9999 }
'

watch_games() {
  for number in $(seq "$1" 4 200); do
    echo map | "$PROGRAM" watch --town "$number" --seed "$number"
  done > "games$1"
}

for first in 1 2 3 4; do watch_games "$first" & done
wait

escapes=$(cat games1 games2 games3 games4 | grep -c 'the driver wins!')
stops=$(cat games1 games2 games3 games4 | grep -c 'The pursuers win!')
test $((escapes + stops)) = 200
test "$escapes" -ge 60
test "$stops" -ge 60
