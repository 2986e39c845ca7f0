// One sitting at the game: takes each line that the player types, and returns the lines to print.
part log_proof, no_escape, secrecy, session_rules

import random
import ./command { Command }
import ./driver
import ./driver_screen
import ./engine { Engine }
import ./game { Game }
import ./help
import ./listing
import ./outlook
import ./playable { Playable }
import ./pursuer
import ./pursuer_screen
import ./pursuit { Order, Pursuit }
import ./replay
import ./shell
import ./sure
import ./tactics
import ./town { Square, Town }
import ./wording

const not_understood: Text = "I don't understand that. Type help for the commands."

// What the player does. The computer does the rest.
pub type Role = pursue | drive | watch

pub type Session {
  role: Role,
  seed: Int,
  town_name: Text?,  // The town's number or its file's name. The home town has neither.
  rng: random.Rng,
  game: Game,
  replayed: Size = 0,  // The turn that the replay showed last, or 0.
  pub readonly is_finished: Bool = false,
}

pub fn Session.new(role: Role, seed: Int, chosen: Playable, take town_name: Text?) -> Session {
  claim result.game.known.town == chosen.town

  var rng = random.new(seed)
  game = Game.at_random_start(chosen, edit rng)
  Session { role, seed, town_name, rng, game }
}

pub fn Session.open(edit self) -> List<Text> {
  // The computer plays up to the player's turn, and never plays that for them.
  claim if @role == :pursue { @game.stage != :driving and @game.orders == old @game.orders }
  claim if @role == :drive {
    @game.stage != :ordering and @game.engine == old @game.engine
  }

  wording.banner("Chasing the Siren") + @help() + @play_on() + @prompt()
}

// Each claim names a rule in session_rules.stet.
pub fn Session.answer(edit self, line: Str) -> List<Text> {
  spec asked = command.parse(line)
  claim goes_on_until_quit(old self, asked, self)
  claim asking_is_free(old self, asked, self)
  claim gives_the_order(old self, asked, self)
  claim makes_the_move(old self, asked, self)
  claim shows_the_turn(old self, asked, self, result)
  claim answers_the_question(asked, self, result)
  claim explains_a_refusal(old self, asked, self, result)

  typed = command.parse(line) else return [not_understood] + @prompt()
  reply = if @game.stage is :over(_) { @obey_in_replay(typed) } else { @obey(typed) }
  reply + @prompt()
}

fn Session.obey(edit self, typed: Command) -> List<Text> {
  match typed {
    :order(order) => if @role == :pursue { @give_order(order) } else { [not_understood] }
    :number(number) => if @role == :drive { @drive(number) } else { [not_understood] }
    :list => @list()
    :hint => [@hint()]
    :map => @screen()
    :log => @log()
    :help => @help()
    :blank => []
    :quit => @finish()
  }
}

fn Session.obey_in_replay(edit self, typed: Command) -> List<Text> {
  match typed {
    :blank => if @replayed == @game.turns.size { @finish() } else { @show_turn(@replayed + 1) }
    :number(number) => @show_turn(number)
    :map => @screen()
    :log => @log()
    :help => help.replay_help()
    :quit => @finish()
    :order(_) | :list | :hint => ["The chase is over."]
  }
}

fn Session.show_turn(edit self, number: Int) -> List<Text> {
  last = @game.turns.size
  if not (1 <= number <= last) { return ["The turns are numbered from 1 to {last}."] }
  @replayed = number
  replay.frame(@game, number) + if number == last { @outcome() } else { [] }
}

fn Session.outcome(self) -> List<Text> {
  :over(ending) = @game.stage else panic("the game isn't over")
  ["", replay.outcome(ending, @game.engine)]
}

fn Session.give_order(edit self, order: Order) -> List<Text> {
  claim if @role == :pursue
      and pursuit.is_legal_order(old @game.known, order)
      and @game.stage == :ordering {
    result == pursuer_screen.show(@game.true_sound(), @game.known)
  }

  @game.give_order(order) catch refusal { return ["{refusal.message}"] }
  @play_on()
}

fn Session.drive(edit self, number: Int) -> List<Text> {
  maneuver = command.numbered(number) else return ["The moves are numbered from 1 to 9."]
  @game.drive(maneuver) catch _ { return [driver_screen.why_illegal(@game.engine, maneuver)] }
  @play_on()
}

// Plays one move for whichever side's turn it is.
fn Session.play_computer(edit self) {
  claim if old @game.stage == :ordering {
    @game.orders.last() is some(order) and not sure.is_passed_up(order, old @game.known)
  }

  if @game.stage == :driving {
    maneuver = driver.choose(@game.engine, @game.known, edit @rng)
    @game.drive(maneuver) catch _ { panic("the computer chose an illegal move") }
  } else {
    order = pursuer.choose(@game.known, edit @rng)
    @game.give_order(order) catch _ { panic("the computer chose an illegal order") }
  }
}

fn Session.is_computers_turn(self) -> Bool {
  match @game.stage {
    :driving => @role != :drive
    :ordering => @role != :pursue
    :over(_) => false
  }
}

// Plays the computer's moves, and shows where that leaves the player.
fn Session.play_on(edit self) -> List<Text> {
  claim @role == old @role and @is_finished == old @is_finished and @seed == old @seed
  claim if @role == :pursue {
    @game.stage != :driving and @game.orders == old @game.orders and result == @screen()
  }

  claim if @role == :drive {
    @game.stage != :ordering and @game.engine == old @game.engine and has_answered(old self, self)
  }

  while @is_computers_turn() {
    invariant if @role == :drive {
      if @game.stage == :ordering {
        identical(self, old self)
      } else {
        has_answered(old self, self)
      }
    }

    @play_computer()
  }

  // A watcher follows the game through its replay, and so learns how it ends only at the end.
  if @role == :watch { return @show_turn(1) }
  news = if @role == :drive { @pursuers_reply() } else { [] }
  news + @screen()
}

// Tells what the pursuers heard of the latest move and did about it, unless it ended the game.
fn Session.pursuers_reply(self) -> List<Text> {
  turn = @game.turns.last() else return []
  order = @game.orders.get(@game.turns.size - 1) else return []
  wording.sound_lines(turn.sound, turn.known) + [wording.order_line(order)]
}

fn Session.screen(self) -> List<Text> {
  claim if @game.stage == :ordering {
    result == pursuer_screen.show(@game.true_sound(), @game.known)
  }

  match @game.stage {
    :ordering => {
      turn = @game.turns.last() else panic("the engine moves first")
      pursuer_screen.show(turn.sound, @game.known)
    }
    :driving => driver_screen.show(@game.engine, @game.known)
    :over(_) => replay.summary(@game) + @outcome()
  }
}

// The turns that the log tells of.
fn Session.logged(self) -> List<replay.Entry> {
  claim if @game.stage is not :over(_) or @replayed == 0 {
    result.size == @game.turns.size
  } else {
    result.size == @replayed
  }

  claim every entry in result {
    (entry.engine is none) == (@role != :drive and @game.stage is not :over(_))
  }

  is_over = @game.stage is :over(_)
  turns = if is_over and @replayed > 0 { @replayed } else { @game.turns.size }

  // Until the fog lifts, only the driver may know where the engine has been.
  replay.entries(@game, turns, shows_engine: is_over or @role == :drive)
}

fn Session.log(self) -> List<Text> {
  if @game.turns.is_empty() { return ["The engine hasn't moved yet."] }
  replay.turn_table(@logged())
}

fn Session.list(self) -> List<Text> {
  if @game.stage == :ordering {
    listing.for_pursuer(@game.known)
  } else {
    listing.possibilities(@game.known)
  }
}

fn Session.help(self) -> List<Text> {
  match @role {
    :pursue => help.pursuer_help()
    :drive => help.driver_help()
    :watch => help.replay_help()
  }
}

// A hint has its own random numbers, so that asking for one doesn't change the game.
fn Session.hint(self) -> Text {
  claim if @role == :pursue and @game.stage == :ordering {
    any order: Order {
      result == "The computer would type: {command.spell(order)}"
        and not sure.is_passed_up(order, @game.known)
    }
  }

  var rng = random.stream(@seed, 1 + @game.turns.size)
  typed = match @role {
    :pursue => command.spell(pursuer.choose(@game.known, edit rng))
    :drive => "{command.number_of(driver.choose(@game.engine, @game.known, edit rng))}"
    :watch => panic("a watcher has no turn")
  }

  "The computer would type: {typed}"
}

fn Session.finish(edit self) -> List<Text> {
  @is_finished = true
  town_option: Text = if @town_name is some(name) { " --town {shell.word(name)}" } else { "" }
  ["To play this game again, use --seed {@seed}{town_option}."]
}

fn Session.prompt(self) -> List<Text> {
  if @is_finished { return [] }
  match @game.stage {
    :ordering => ["Your order? (x SQUARE, y SQUARE, b SQUARE, wait, list, hint, help)"]
    :driving => ["Your move? (its number, list, hint, help)"]
    :over(_) => {
      next = if @replayed == @game.turns.size { "to leave" } else { "to see turn {@replayed + 1}" }
      ["Press Enter {next}. (or a turn's number, map, help, quit)"]
    }
  }
}
