#!/bin/sh
# Pastes the last line of the built program, $PROGRAM, into a shell. It runs in an empty folder.
set -eu
LC_ALL=C

reject() { printf '%s\n' "$1"; exit 1; }

# Expects the options on the last line to reach the same file, and so to give the same game.
paste_back() {
  "$PROGRAM" plan --town 17 > "./$1"
  first=$("$PROGRAM" --seed 1 "--town=$1" < /dev/null)
  options=${first##*again, use }
  options=${options%.}
  second=$(eval "\"\$PROGRAM\" $options" < /dev/null) || true
  test "$first" = "$second" || reject "this doesn't play the game again: $options"

  # Only a name that has more than the plain characters is quoted.
  case $1 in
    *[!A-Za-z0-9._/-]*) test "$options" != "${options%\'}" ;;
    *) test "$options" = "${options%\'}" ;;
  esac || reject "this is wrongly quoted or left bare: $options"
  rm "./$1"
}

# Every ASCII character that a name can have: first, last, and twice in the middle.
for code in $(seq 1 46) $(seq 48 127); do
  padded=$(printf "\\$(printf %o "$code")x")
  character=${padded%x}
  for name in "${character}x" "x$character" "x$character${character}x"; do paste_back "$name"; done
done

mkdir -- '-old towns'
for name in - --help --seed "'" '~' '$HOME' '{a,b}' 'café' '-old towns/gate'; do
  paste_back "$name"
done

# A byte that isn't UTF-8 is shown as a stand-in, in quotes, so that name can't be pasted.
name=$(printf 'a\377b')
"$PROGRAM" plan > "$name"
"$PROGRAM" --seed 1 --town "$name" < /dev/null > out
test "$(tail -n 1 out)" = "To play this game again, use --seed 1 --town '$(printf 'a\364\217\273\277b')'."
