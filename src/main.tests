// These tests run the real main on a simulated machine.
import shlex
import server/scenarios { run_command, start_command, write_file }
import ./atlas
import ./playable
import ./testing/towns { maze_plan, north_lane_plan, one_start_plan, three_starts_plan }

fn with_tool(scene: fn()) { scenarios.run(main, autostart: false, scene) }

test "a pursuer who only waits loses" with scenarios {
  with_tool(() => {
    result = run_command("--seed 1", input: "wait\n".repeat(12))
    expect result.exit_code == 0 and result.stderr == ""
    expect result.stdout.contains("the driver wins!")
  })
}

test "the end of the input quits, and names the seed" with scenarios {
  with_tool(() => {
    result = run_command("--seed 7")
    expect result.exit_code == 0 and result.stdout.ends_with("use --seed 7.\n")
  })
}

test "a line that isn't UTF-8 is only a mistyped command" with scenarios {
  with_tool(() => {
    result = run_command("--seed 1", input: [0xff, 0xfe, '\n'])
    expect result.exit_code == 0 and result.stdout.contains("I don't understand")
  })
}

test "a wrong option exits with 2" with scenarios {
  with_tool(() => {
    expect run_command("--seed soon").exit_code == 2
    expect run_command("fly").exit_code == 2
    expect run_command("--help").stdout.contains("usage")
  })
}

test "a reader that goes away ends the game with 141" with scenarios {
  with_tool(() => {
    process = start_command("")
    process.close_output()
    expect process.wait_for_exit(1m) == 141
  })
}

test "a watcher sees every turn before the ending, and a seed repeats the game" with scenarios {
  with_tool(() => {
    first = run_command("watch --seed 5")
    expect first.stdout.contains("Replay: turn 1 ")
      and not first.stdout.contains("win!")
      and not first.stdout.contains("wins!")

    whole = run_command("watch --seed 5", input: "\n".repeat(12))
    expect whole.stdout.contains("the driver wins!") or whole.stdout.contains("The pursuers win!")
    expect run_command("watch --seed 5", input: "\n".repeat(12)) == whole
  })
}

test "the program prints each of the sitting's lines, in order, and nothing else" with scenarios {
  role = each(Role.all)
  typed = ["list", "8", "b k5", "", "5", "x j4", "hint", "map", "what?", "quit"]
  var sitting = Session.new(role, 3, playable.home(), none)
  var lines = sitting.open()
  for line in typed { lines += sitting.answer(line) }

  with_tool(() => {
    result = run_command("{role.name} --seed 3", input: typed.join("\n") + "\nlist\n")
    expect result.stdout == lines.join("\n") + "\n" and result.stderr == ""
  })
}

test "a game without a seed gets a new one, which plays it again" with scenarios {
  with_tool(() => {
    input = "wait\n".repeat(3)
    first = run_command("", input: input)
    (_, seed) = first.stdout.trim_end().cut_last(' ')
    expect run_command("--seed {(seed else "").trim_suffix(".")}", input: input) == first
    expect run_command("", input: input) != first
  })
}

const readme: [u8] = embed "../README.md"

// The README's indented paragraphs, without their indent.
fn readme_blocks() -> List<Text> {
  readme.utf8_lossy()
    .split_text("\n\n")
    .filter(paragraph => paragraph.starts_with("    "))
    .map(block => block.lines().map(line => "{line[4..]}\n").join(""))
}

test "the README's examples run as they're shown, houses and all" with scenarios {
  arguments = each("--seed 4", "--seed 354")
  blocks = readme_blocks()
  command = blocks.find("tmp/siren {arguments}\n") else panic("the README has this example")
  (typed, printed) = (blocks[command + 1], blocks[command + 2])
  with_tool(() => {
    result = run_command(arguments, input: typed)
    expect result.exit_code == 0 and result.stdout.ends_with(printed)
  })
}

fn home_plan() -> Text { plan.lines(plan.home).join("\n") + "\n" }

test "the home town's plan, with CRLF endings, gives the home town's game" with scenarios {
  with_tool(() => {
    write_file("home.txt", home_plan().replace("\n", "\r\n"))
    input = "x i5\nwait\nb g5\nquit\n"
    result = run_command("--town home.txt --seed 4", input: input)
    expect result.exit_code == 0 and result.stderr == ""
    expect result.stdout
      == run_command("--seed 4", input: input).stdout.replace("4.\n", "4 --town home.txt.\n")
  })
}

const three_starts_chase: Str = """
  Post X at d3 hears 440 Hz, steady: barely nearing or leaving.
  Post Y at p8 hears 440 Hz, steady: barely nearing or leaving.
       a  b  c  d  e  f  g  h  i  j  k  l  m  n  o  p  q  r  s  t
     ┌────────────────────────────────────────────────────────────
   1 │██████ +  +  +  +  ·  ·  ·  ·  ·  ·  ·  ·  ·  ·  ·  ·  ·  ·  »
   2 │ ·  →1███ +  +  +  ·  · ██████ ·  ·  ·  · ███ ·  ·  ·  ·  ·  »
   3 │██████ + X+  +  +  ·  · ██████ ·  ·  ·  · ███ ·  ·  ·  ·  ·  »
   4 │███ +  +  + ███ +  ·  ·  ·  ·  ·  ·  ·  ·  ·  ·  ·  ·  ·  ·  »
   5 │██████ +  + ███ +  ·  ·  ·  ·  · █████████ ·  ·  ·  ·  · ███
   6 │ ·  →1███ ·  ·  ·  ·  ·  ·  ·  ·  ·  ·  +  +  +  +  +  · ███
   7 │██████ ·  ·  ·  ·  · ███ ·  ·  ·  ·  ·  +  +  +  +  +  ·  ·  »
   8 │███ ·  ·  ·  ·  ·  · ███ ·  ·  ·  ·  ·  +  + Y+  +  +  ·  ·  »
   9 │██████ ·  ·  ·  ·  ·  ·  ·  ·  ·  · ██████ +  +  +  +  ·  ·  »
  10 │ ·  →1███ ·  ·  ·  ·  ·  ·  ·  ·  · ██████ +  +  + ██████ ·  »
  11 │██████ ·  ·  ·  ·  ·  ·  ·  ·  ·  ·  ·  ·  ·  ·  ·  ·  ·  ·  »
     └────────────────────────────────────────────────────────────
  3 squares fit what you've heard. A barrier is ready.
  Your order? (x SQUARE, y SQUARE, b SQUARE, wait, list, hint, help)
  The engine is one of these. Any in brackets is too late to escape.
    b2  →1
    b6  →1
    b10 →1
  Best odds to stop it at once: b2 33%.
  Your order? (x SQUARE, y SQUARE, b SQUARE, wait, list, hint, help)
  That square isn't a street.
  Your order? (x SQUARE, y SQUARE, b SQUARE, wait, list, hint, help)
  A barrier has to be within 2 squares of a post.
  Your order? (x SQUARE, y SQUARE, b SQUARE, wait, list, hint, help)
  To play this game again, use --seed 1 --town three_starts.txt.
  """

test "a pursuer's map, list, odds and orders go by the chosen town" with scenarios {
  with_tool(() => {
    write_file("three_starts.txt", three_starts_plan)
    result = run_command("--town three_starts.txt --seed 1", input: "list\nx e4\nb k5\nquit\n")
    expect result.exit_code == 0 and result.stdout.ends_with("{three_starts_chase}\n")
  })
}

const one_start_chase: Str = """
  ══ Turn 1 of 12 ════════════════════════════════════════════════
       a  b  c  d  e  f  g  h  i  j  k  l  m  n  o  p  q  r  s  t
     ┌────────────────────────────────────────────────────────────
   1 │███ ·  ·  ·  ·  ·  ·  ·  ·  ·  ·  ·  ·  ·  ·  ·  ·  ·  ·  ·  »
   2 │███ ·  ·  +  +  + ██████ ·  ·  ·  ·  ·  ·  · ██████ ·  ·  ·  »
   3 │███ ·  ·  +  +  + ██████ ·  ·  ·  ·  ·  ·  ·  ·  ·  ·  ·  ·  »
   4 │███ +  7  +  + Y+  +  +  ·  ·  · ███ ·  ·  ·  ·  ·  ·  · ███
   5 │███ 4  +  +  +  +  +  +  ·  ·  · ███ ·  ·  ·  ·  ·  ·  · ███
   6 │ @→ 5  8 X+  +  +  +  +  ·  ·  ·  ·  ·  ·  ·  ·  ·  ·  ·  ·  »
   7 │███ 6  +  +  +  +  ·  · █████████ ·  ·  ·  · ███ ·  ·  ·  ·  »
   8 │███ +  9  +  +  +  ·  ·  ·  ·  ·  ·  ·  ·  · ███ ·  ·  ·  ·  »
   9 │███ ·  ·  ·  · ███ ·  ·  ·  ·  ·  ·  ·  ·  ·  ·  ·  ·  ·  ·  »
  10 │███ ·  ·  ·  · ███ ·  ·  ·  ·  ·  · ██████ ·  ·  ·  ·  ·  ·  »
  11 │███ ·  ·  ·  ·  ·  ·  ·  ·  ·  ·  ·  ·  ·  ·  ·  ·  ·  ·  ·  »
     └────────────────────────────────────────────────────────────
  You're at a6, heading east at speed 1. A barrier is ready.
  Move             To     X   Y    Sounds like  Cover  Risk  Spare turns
  4 left           b5 ↗1  440 494  7            2      50%   4
  5 straight on    b6 →1  494 440  -            1      100%  4
  6 right          b7 ↘1  440 440  9            2      50%   4
  7 faster, left   c4 ↗2  440 494  4            2      50%   4
  8 faster         c6 →2  494 494  -            1      100%  5
  9 faster, right  c8 ↘2  440 440  6            2      50%   4
  Your move? (its number, list, hint, help)
  The engine is one of these. Any in brackets is too late to escape.
    a6  →1
  Your move? (its number, list, hint, help)
  Post X at d6 hears 494 Hz, high: approaching.
  Post Y at f4 hears 440 Hz, steady: barely nearing or leaving.
  The pursuers set a barrier at b6.

  ══ The fog lifts ═══════════════════════════════════════════════
       a  b  c  d  e  f  g  h  i  j  k  l  m  n  o  p  q  r  s  t
     ┌────────────────────────────────────────────────────────────
   1 │███ ·  ·  ·  ·  ·  ·  ·  ·  ·  ·  ·  ·  ·  ·  ·  ·  ·  ·  ·  »
   2 │███ ·  ·  ·  ·  · ██████ ·  ·  ·  ·  ·  ·  · ██████ ·  ·  ·  »
   3 │███ ·  ·  ·  ·  · ██████ ·  ·  ·  ·  ·  ·  ·  ·  ·  ·  ·  ·  »
   4 │███ ·  ·  ·  ·  ·  ·  ·  ·  ·  · ███ ·  ·  ·  ·  ·  ·  · ███
   5 │███ ·  ·  ·  ·  ·  ·  ·  ·  ·  · ███ ·  ·  ·  ·  ·  ·  · ███
   6 │ 0 *1# ·  ·  ·  ·  ·  ·  ·  ·  ·  ·  ·  ·  ·  ·  ·  ·  ·  ·  »
   7 │███ ·  ·  ·  ·  ·  ·  · █████████ ·  ·  ·  · ███ ·  ·  ·  ·  »
   8 │███ ·  ·  ·  ·  ·  ·  ·  ·  ·  ·  ·  ·  ·  · ███ ·  ·  ·  ·  »
   9 │███ ·  ·  ·  · ███ ·  ·  ·  ·  ·  ·  ·  ·  ·  ·  ·  ·  ·  ·  »
  10 │███ ·  ·  ·  · ███ ·  ·  ·  ·  ·  · ██████ ·  ·  ·  ·  ·  ·  »
  11 │███ ·  ·  ·  ·  ·  ·  ·  ·  ·  ·  ·  ·  ·  ·  ·  ·  ·  ·  ·  »
     └────────────────────────────────────────────────────────────
  Numbers are the true route. * marks each square that the computer guessed.
  Turn  Engine  X   Y    Squares that fit  Guess  Off by  Order
  1     b6 →1   494 440  1                 b6     0       barrier b6

  Clang! The barrier lands right on the engine at b6. The pursuers win!
  """

test "so do a driver's moves, the computer's play and the replay" with scenarios {
  with_tool(() => {
    write_file("towns/one_start.txt", one_start_plan)
    result = run_command("drive --town towns/one_start.txt --seed 2", input: "list\n5\n\n\n")
    expect result.exit_code == 0 and result.stdout.contains(one_start_chase)
    expect result.stdout.ends_with(
      "To play this game again, use --seed 2 --town towns/one_start.txt.\n"
    )
  })
}

// Expects a sitting to end well, and to print these whole lines in this order, among others.
fn expect_lines(arguments: Str, input: Str, lines: [Str]) {
  result = run_command(arguments, input: input)
  expect result.exit_code == 0 and result.stderr == ""
  var missing = Deque<Str>()
  for line in lines { missing.push_back(line) }
  for line in result.stdout.lines() {
    if missing.first() == line { _ = missing.pop_front() }
  }

  expect missing.first() is none
}

test "a pursuer's refusals, short forms and capitals, in one sitting" with scenarios {
  input = "x h3\nx k3\ny k6\nb z1\n5\n\nBARRIER K5\nb l5\nw\nb k5\nm\n?\n"
  with_tool(() => expect_lines("--seed 1", input, [
    "A post can move at most 2 squares in a turn.",
    "There's a post there already.",
    "That square isn't a street.",
    "I don't understand that. Type help for the commands.",
    "I don't understand that. Type help for the commands.",
    "20 squares fit what you've heard. No barrier this turn.",
    "You can't set barriers two turns running.",
    "12 squares fit what you've heard. A barrier is ready.",
    "There's a barrier there already.",
    "12 squares fit what you've heard. A barrier is ready.",
    "wait         do nothing            map, log, help, quit",
    "To play this game again, use --seed 1.",
  ]))
}

test "a driver's refusals, a crash, and commands that come too late" with scenarios {
  input = "2\nwait\nhint\n8\n1\n8\n6\n9\nhint\n2\nlist\nhint\nb k5\nq\n"
  with_tool(() => expect_lines("drive --seed 5", input, [
    "A runaway engine can't stop.",
    "I don't understand that. Type help for the commands.",
    "The computer would type: 9",
    "A house, a wall or a barrier is in the way.",
    "2 brake  h4 →2  494 440  -            10     23%   4",
    "At speed 3, you can only brake or go straight on.",
    "At speed 3, you can only brake or go straight on.",
    "The computer would type: 2",
    "The pursuers set a barrier at i5.",
    "Crash! At h4, it can't brake or turn in time. The pursuers win!",
    "The chase is over.",
    "The chase is over.",
    "The chase is over.",
    "To play this game again, use --seed 5.",
  ]))
}

test "a hint may be a sure barrier past the five that list names" with scenarios {
  input = "w\nw\nw\nlist\nhint\nb g9\n-1\nlist\nhint\nwait\nq\n"
  with_tool(() => {
    write_file("north.txt", north_lane_plan)
    expect_lines("--town north.txt --seed 1", input, [
      "  f10 (↗1)",
      "  g9  ↗2",
      "Best odds to stop it at once: g9 100%, g8 100%.",
      "Sure to leave it no escape: g3, g4, g5, g6, g7.",
      "The computer would type: barrier g9",
      "Clang! The barrier lands right on the engine at g9. The pursuers win!",
      "The turns are numbered from 1 to 4.",
      "The chase is over.",
      "The chase is over.",
      "The chase is over.",
      "To play this game again, use --seed 1 --town north.txt.",
    ])
  })
}

test "an escape on the twelfth move is replayed, past a barrier on the tenth step" with scenarios {
  var rows = maze_plan.lines()
  rows[0] = "####################"
  rows[3] = "#.........#.....X..."
  with_tool(() => {
    write_file("maze.txt", rows.join("\n"))
    expect_lines("--town maze.txt --seed 1", "w\n".repeat(10) + "b p4\n11\n\n\n", [
      " 4 │███ · *1 *·  2 *3  ·  ·  ·  · ███ ·  ·  ·  · *10 · *11 ·  ·  »",
      "11    r4 →2    392 392  2                 r4     0       barrier p4",
      "12    escaped",
      "The siren fades into the country. The engine has escaped: the driver wins!",
      " 4 │███ ·  1  ·  2  3  ·  ·  ·  · ███ ·  ·  ·  +  10X+  @* +  ·  »",
      "The engine (@) is at r4 →2. The guess (*) is r4, dead on. ? fits too.",
      "Post X at q4 hears 349 Hz, very low: leaving fast.",
      " 4 │███ ·  1  ·  2  3  ·  ·  ·  · ███ ·  ·  ·  ·  10X·  11 ·  ·  »",
      "The engine has left town.",
      "Press Enter to leave. (or a turn's number, map, help, quit)",
      "To play this game again, use --seed 1 --town maze.txt.",
    ])
  })
}

test "a watcher's help and map leave the replay at its first turn" with scenarios {
  with_tool(() => expect_lines("watch --town 007 --seed 3", "help\nmap\nquit\n", [
    "The engine (@) is at b7 ↗1. The guess (*) is c6, 1 square off. ? fits too.",
    "Press Enter to see turn 2. (or a turn's number, map, help, quit)",
    "5       turn 5             log, help, quit",
    "Press Enter to see turn 2. (or a turn's number, map, help, quit)",
    "11    r8 ↘2    392 392  1                 r8     0       y o2",
    "12    escaped",
    "Press Enter to see turn 2. (or a turn's number, map, help, quit)",
    "To play this game again, use --seed 3 --town 7.",
  ]))
}

fn expect_refusal(arguments: Str, reason: Str) {
  result = run_command(arguments, input: "quit\n")
  expect result.exit_code == 2 and result.stdout == "" and result.stderr == "siren: {reason}\n"
}

test "a bad town is refused in one line, before anything is printed" with scenarios {
  task = each(Task.all)
  slip = home_plan()[..82] + home_plan()[83..].replace("\n.....", "\no....")
  walled = one_start_plan.replace("...X", "#..X")
  longer_maze = maze_plan[..68] + "#" + maze_plan[69..]
  (text, reason): (Text, Str) = each(
    (slip.replace("X", "."), "line 4 isn't 20 characters long"),
    (walled.replace("X", ".").replace("Y", "."), "post X is missing"),
    (walled.replace("Y", "."), "post Y is missing"),
    (home_plan().replace("Y", "X"), "post X is there more than once"),
    (home_plan() + "\n", "line 12 is extra: a plan has 11 lines"),
    (walled, "there's no start: column a has only houses"),
    (longer_maze, "the engine couldn't escape from a6 within 12 moves"),
  )
  with_tool(() => {
    write_file("bad.txt", text)
    expect_refusal("{task.name} --town bad.txt --seed 1", reason)
  })
}

test "a file that can't be read is named, on one line" with scenarios {
  with_tool(() => {
    write_file("towns/one_start.txt", one_start_plan)
    expect_refusal("--town one_start.txt", "one_start.txt: no such file or folder")
    expect_refusal("--town towns", "towns: it's a folder")
    expect_refusal("--town 'a\nb'", `a\u{a}b: no such file or folder`)
  })
}

const no_name: Str = "--town needs a number, new or a file's name"

test "an empty town name is told what --town needs, in every role" with scenarios {
  task = each(Task.all)
  with_tool(() => expect_refusal("{task.name} {each("--town ''", "--town=")}", no_name))
}

test "a refusal of an odd name repeats that name, or says that there's none" with scenarios {
  pieces = ["", ".", "/", " ", "-", "a"]
  first = each(pieces)
  with_tool(() => {
    for name in pieces.flat_map(second => pieces.map(third => "{first}{second}{third}")) {
      result = run_command(shlex.join(["--town={name}"]))
      expect result.exit_code == 2 and result.stdout == "" and result.stderr.lines().size == 1
      opening: Text = match name {
        "" => no_name
        "/./" => "/: "  // The runtime tidies this path.
        else => "{name}: "
      }

      expect result.stderr.starts_with("siren: {opening}")
    }
  })
}

test "the longest plan is read far enough to find one byte more" with scenarios {
  with_tool(() => {
    write_file("long.txt", home_plan().replace("\n", "\r\n") + ".")
    expect_refusal("--town long.txt", "line 12 is extra: a plan has 11 lines")
  })
}

test "plan prints the home town, and waits for no input" with scenarios {
  with_tool(() => {
    result = run_command(each("plan", "plan --seed 4"), input: "help\n")
    expect result.exit_code == 0 and result.stderr == "" and result.stdout == home_plan()
    expect start_command("plan").wait_for_exit(1m) == 0
  })
}

const last_town_plan: Str = """
  ##..................
  .............#......
  ##...........#......
  ##...........###....
  ..............###...
  ##..................
  ....................
  ....###.....Y.......
  .....##...........##
  ..#..##..X........##
  ###...............#.
  """

test "plan prints a numbered town, whatever the seed and the input" with scenarios {
  with_tool(() => {
    result = run_command("plan --town 9999 --seed 3", input: "help\n")
    expect result.exit_code == 0 and result.stdout == "{last_town_plan}\n"
  })
}

test "plan prints a file's town with LF endings" with scenarios {
  with_tool(() => {
    write_file("maze.txt", maze_plan.replace("\n", each("\n", "\r\n")))
    result = run_command("plan --town maze.txt")
    expect result.exit_code == 0 and result.stdout == "{maze_plan}\n"
  })
}

test "the help explains --town and plan" with scenarios {
  with_tool(() => {
    help = run_command("--help").stdout
    for words in ["--town", "1 to 9999", "new for", "X and Y the posts", "plan, which prints"] {
      expect help.contains(words)
    }
  })
}

test "digits alone are a town's number, even if a file has that name" with scenarios {
  with_tool(() => {
    name = each("17", "017", "000000000000000000000017")
    write_file(name, one_start_plan)
    expect run_command("plan --town {name} --seed {each(1, 2)}").stdout
      == plan.lines(atlas.numbered(17).town).join("\n") + "\n"
    expect run_command("--town {name} --seed 4").stdout.ends_with("use --seed 4 --town 17.\n")
  })
}

test "the numbers run from 1 to 9999" with scenarios {
  with_tool(() => {
    for name in ["1", "9999"] { expect run_command("plan --town {name}").exit_code == 0 }
    for name in ["0", "000", "10000", "18446744073709551617"] {
      write_file(name, one_start_plan)
      expect_refusal("plan --town {name}", "the towns are numbered from 1 to 9999")
    }
  })
}

test "any other value names a file, which the last line gives as a shell needs it" with scenarios {
  (name, pasted) = each(
    ("./new", "./new"),
    ("New", "New"),
    ("./17", "./17"),
    ("17.txt", "17.txt"),
    ("towns/Gate_2-b.txt", "towns/Gate_2-b.txt"),
    ("-17", "./-17"),
    ("-gate.txt", "./-gate.txt"),
    ("+17", "'+17'"),
    ("a+b", "'a+b'"),
    ("café", "'café'"),
    ("my town", "'my town'"),
    ("my town.txt", "'my town.txt'"),
    ("-my gate", "'./-my gate'"),
    ("cat's lane.txt", `'cat'\''s lane.txt'`),
  )

  // A value that looks like an option has to be joined to --town.
  is_joined = each(true, false) or (name.starts_with("-") and name.to_int() is none)
  option = if is_joined { shlex.join(["--town={name}"]) } else { shlex.join(["--town", name]) }
  with_tool(() => {
    write_file(name.trim_prefix("./"), one_start_plan)
    expect run_command("plan {option}").stdout == "{one_start_plan}\n"
    expect run_command("{option} --seed 4").stdout
      .ends_with("\nTo play this game again, use --seed 4 --town {pasted}.\n")
  })
}

test "new picks a numbered town, whatever the seed, and names it at the end" with scenarios {
  with_tool(() => {
    write_file("new", one_start_plan)
    first = run_command("--town new --seed 4", input: "wait\n")
    (_, number) = first.stdout.trim_suffix(".\n").cut_last(' ')
    expect number?.to_int() is some(1..=9999)
    expect run_command("--town {number else ""} --seed 4", input: "wait\n") == first

    others = List.filled_by(3, _ => run_command("--town new --seed 4", input: "wait\n"))
    expect others.any(other => other != first)
  })
}

test "a saved plan gives the same game as its town, but for the last line" with scenarios {
  (role, number) = (each(Role.all), each(17, 9999))
  input = "list\n8\nwait\nhint\n5\nx j4\nb k5\n\nmap\nquit\n"
  with_tool(() => {
    write_file("saved.txt", run_command("plan --town {number}").stdout)
    original = run_command("{role.name} --town {number} --seed 4", input: input).stdout
    expect original.ends_with("--town {number}.\n")
    expect run_command("{role.name} --town saved.txt --seed 4", input: input).stdout
      == original.replace("--town {number}.", "--town saved.txt.")
  })
}
