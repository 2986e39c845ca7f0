// The help pages: the rules, and then the key and the commands for one kind of screen.

const rules_page: Str = """
  A toy fire engine is loose in the fog. It starts in column a, heading east at
  speed 1, and escapes if it gets past column t within 12 moves.

  Each move, it may turn 45° and change its speed (1 to 3 squares) by 1. From
  speed 3 it can't turn, and has to brake in a straight line first.

  Then posts X and Y hear its siren: 440 Hz as it passes, 494 if it's nearing by
  1 square a turn or more, and 554 by 3 or more. Leaving, that's 392 and 349.

  Then the pursuers give one order: move a post up to 2 squares, or set a barrier
  within 2 squares of a post, though not two turns running. They win if a barrier
  lands on the engine, if it can't avoid a crash, or if it runs out of moves.
  """

const pursuer_page: Str = """
  On the map:  →2 it may be here, with this heading and speed   ? several fit
               ~ it may be here, but too late to escape         ## a barrier
               + a street in reach of a barrier                 X Y your posts

  x k5, y k5   move a post           list   every possibility, and barrier odds
  b k5         set a barrier         hint   what the computer would do
  wait         do nothing            map, log, help, quit
  """

const driver_page: Str = """
  On the map:  @→ you     1-9 where moves end   ? where else you might be
               X Y posts  ## a barrier          + a street in reach of a barrier

  1 to 9   make that move. Pick one that sounds like others, to stay hidden
  list     the pursuers' possibilities      hint   what the computer would do
  map, log, help, quit

  Cover is how many squares they'd think likely after a move. Risk is the best
  odds that they'd see in a barrier which really would stop you at once.
  """

const replay_page: Str = """
  On the map:  @→ the engine   0 1 2 its route so far     * the computer's guess
               X Y posts       ? other squares that fit   @* a guess that's right
               ## a barrier    2# a barrier that was set on its route
               + a street in reach of a barrier

  Enter   the next turn      map   the whole route, with every guess
  5       turn 5             log, help, quit
  """

fn lines_of(page: Str) -> List<Text> { page.lines().map(line => "{line}") }

pub fn pursuer_help() -> List<Text> { lines_of(rules_page) + [""] + lines_of(pursuer_page) }

pub fn driver_help() -> List<Text> { lines_of(rules_page) + [""] + lines_of(driver_page) }

pub fn replay_help() -> List<Text> { lines_of(rules_page) + [""] + lines_of(replay_page) }
