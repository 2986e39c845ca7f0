#!/bin/sh
# Plays the built program, $PROGRAM, through pipes. It runs in an empty folder.
set -eu

# Plays one side to the end by following the hints. Each line is sent only once its prompt has
# arrived, so this would hang if the program held its output back.
follow_hints() {
  rm -f typed printed
  mkfifo typed printed
  timeout 60 "$PROGRAM" "$1" --seed "$2" < typed > printed &
  reply=hint
  while IFS= read -r line; do
    echo "$line" >&3
    case $line in
      'The computer would type: '*) reply=${line#*: } ;;
      'Your order?'* | 'Your move?'*) echo "$reply"; reply=hint ;;
      'Press Enter'*) echo ;;
    esac
  done > typed < printed 3> out
  wait $!
  grep -q 'The fog lifts' out
  grep -q 'Replay: turn 1 ' out
  grep -q "use --seed $2\." out
}

for seed in 1 2 3; do
  follow_hints pursue "$seed"
  follow_hints drive "$seed"
done

yes wait | head -n 12 | "$PROGRAM" --seed 1 > out
grep -q 'the driver wins!' out

# With no seed, it picks one.
yes '' | head -n 12 | "$PROGRAM" watch > out
grep -q -e 'the driver wins!' -e 'The pursuers win!' out

# The longest log has a row for each of twelve moves, and can be asked for again and again.
{ printf '%s\n' 8 3 4 5 5 5 5 4 8 2 9 4; yes log | head -n 100; } | "$PROGRAM" drive --seed 25 > out
test "$(grep -c '^12    q5 ' out)" = 101

# The search for sure barriers is longest in an open town whose only way out is a lane in reach.
for row in 1 2 3 4 5 6 7 8 9 10 11; do
  if [ "$row" = 6 ]; then echo '............X....Y..'; else echo '..........##########'; fi
done > funnel.txt
yes list | head -n 100 | timeout 60 "$PROGRAM" --town funnel.txt --seed 1 > out
test "$(grep -c '^Sure to leave it no escape: k6, l6, m6, n6, o6\.$' out)" = 100

# One enormous line is only a mistyped command.
head -c 50000000 /dev/zero | tr '\0' x | "$PROGRAM" --seed 1 > out
grep -q "I don't understand" out

# Expects a town to be refused, with these words on the only line of standard error.
refused() {
  status=0
  timeout 60 "$PROGRAM" --town "$1" < /dev/null > out 2> err || status=$?
  test "$status" = 2
  test ! -s out
  test "$(wc -l < err)" = 1
  grep -q "$2" err
}

# A file with no end has a wrong first line, like any other.
refused /dev/zero 'line 1 '
refused nowhere.txt nowhere.txt
