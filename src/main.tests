// These tests run the real main on a simulated machine.
import server/scenarios { run_command, start_command }

fn with_tool(scene: fn()) { scenarios.run(main, autostart: false, scene) }

test "a pursuer who only waits loses" with scenarios {
  with_tool(() => {
    result = run_command("--seed 1", input: "wait\n".repeat(12))
    expect result.exit_code == 0 and result.stderr == ""
    expect result.stdout.contains("the driver wins!")
  })
}

test "the end of the input quits, and names the seed" with scenarios {
  with_tool(() => {
    result = run_command("--seed 7")
    expect result.exit_code == 0 and result.stdout.ends_with("use --seed 7.\n")
  })
}

test "a line that isn't UTF-8 is only a mistyped command" with scenarios {
  with_tool(() => {
    result = run_command("--seed 1", input: [0xff, 0xfe, '\n'])
    expect result.exit_code == 0 and result.stdout.contains("I don't understand")
  })
}

test "a wrong option exits with 2" with scenarios {
  with_tool(() => {
    expect run_command("--seed soon").exit_code == 2
    expect run_command("fly").exit_code == 2
    expect run_command("--help").stdout.contains("usage")
  })
}

test "a reader that goes away ends the game with 141" with scenarios {
  with_tool(() => {
    process = start_command("")
    process.close_output()
    expect process.wait_for_exit(1m) == 141
  })
}

test "a watcher sees every turn before the ending, and a seed repeats the game" with scenarios {
  with_tool(() => {
    first = run_command("watch --seed 5")
    expect first.stdout.contains("Replay: turn 1 ")
      and not first.stdout.contains("win!")
      and not first.stdout.contains("wins!")

    whole = run_command("watch --seed 5", input: "\n".repeat(12))
    expect whole.stdout.contains("the driver wins!") or whole.stdout.contains("The pursuers win!")
    expect run_command("watch --seed 5", input: "\n".repeat(12)) == whole
  })
}

test "the program prints each of the sitting's lines, in order, and nothing else" with scenarios {
  role = each(Role.all)
  typed = ["list", "8", "b k5", "", "5", "x j4", "hint", "map", "what?", "quit"]
  var sitting = Session.new(role, 3)
  var lines = sitting.open()
  for line in typed { lines += sitting.answer(line) }

  with_tool(() => {
    result = run_command("{role.name} --seed 3", input: typed.join("\n") + "\nlist\n")
    expect result.stdout == lines.join("\n") + "\n" and result.stderr == ""
  })
}

test "a game without a seed gets a new one, which plays it again" with scenarios {
  with_tool(() => {
    input = "wait\n".repeat(3)
    first = run_command("", input: input)
    (_, seed) = first.stdout.trim_end().cut_last(' ')
    expect run_command("--seed {(seed else "").trim_suffix(".")}", input: input) == first
    expect run_command("", input: input) != first
  })
}

const readme_screen: Str = """
  Post X at i5 hears 494 Hz, high: approaching.
  Post Y at k9 hears 494 Hz, high: approaching.
       a  b  c  d  e  f  g  h  i  j  k  l  m  n  o  p  q  r  s  t
     ┌────────────────────────────────────────────────────────────
   1 │ ·  ·  ·  ·  ·  ·  ·  ·  ·  ·  ·  ·  ·  ·  ·  ·  ·  ·  ·  ·  »
   2 │ ·  ·  · ██████ ·  ·  ·  ·  ·  ·  · ██████ ·  ·  ·  ·  ·  ·  »
   3 │ ·  ·  · ██████ ·  ·  · ███ ·  ·  · ██████ ·  ·  · ███ ·  ·  »
   4 │ ·  ·  ·  ·  ·  →2 ·  · ███ ·  ·  ·  ·  ·  ·  ·  · ███ ·  ·  »
   5 │ ·  ·  ·  ·  ↘1 ·  ## · X·  ·  ·  ·  ·  ·  ·  ·  ·  ·  ·  ·  »
   6 │ ·  ·  ·  · ██████ ·  ·  ·  · █████████ ·  ·  · ██████ ·  ·  »
   7 │ ·  ·  ·  ·  ·  →2 →2 ·  ·  ·  ·  ·  ·  ·  ·  ·  ·  ·  ·  ·  »
   8 │ ·  ·  ·  ·  ·  →2 →2 · ███ ·  ·  ·  ·  ·  ·  ·  ·  ·  ·  ·  »
   9 │ ·  ·  · ██████ ·  ↗2 · ███ · Y·  · ██████ ·  ·  · ███ ·  ·  »
  10 │ ·  ·  · ██████ ↗1 ·  ·  ·  ·  ·  · ██████ ·  ·  · ███ ·  ·  »
  11 │ ·  ·  ·  ·  →2 ·  ·  ·  ·  ·  ·  ·  ·  ·  ·  ·  ·  ·  ·  ·  »
     └────────────────────────────────────────────────────────────
  9 squares fit what you've heard. No barrier this turn.
  """

test "the README's example is what's printed, houses and all" with scenarios {
  with_tool(() => {
    expect run_command("--seed 4", input: "x i5\nwait\nb g5\n").stdout.contains(readme_screen)
  })
}
