// One sitting at the game: takes each line that the player types, and returns the lines to print.
part log_proof, no_escape, secrecy

import random
import ./command { Command }
import ./driver
import ./driver_screen
import ./engine { Engine }
import ./game { Game }
import ./help
import ./listing
import ./outlook
import ./playable { Playable }
import ./pursuer
import ./pursuer_screen
import ./pursuit { Order, Pursuit }
import ./replay
import ./shell
import ./sure
import ./tactics
import ./town { Square, Town }
import ./wording

const not_understood: Text = "I don't understand that. Type help for the commands."

// What the player does. The computer does the rest.
pub type Role = pursue | drive | watch

pub type Session {
  role: Role,
  seed: Int,
  town_name: Text?,  // The town's number or its file's name. The home town has neither.
  rng: random.Rng,
  game: Game,
  replayed: Size = 0,  // The turn that the replay showed last, or 0.
  pub readonly is_finished: Bool = false,
}

pub fn Session.new(role: Role, seed: Int, chosen: Playable, take town_name: Text?) -> Session {
  claim result.game.known.town == chosen.town

  var rng = random.new(seed)
  game = Game.at_random_start(chosen, edit rng)
  Session { role, seed, town_name, rng, game }
}

pub fn Session.open(edit self) -> List<Text> {
  // The computer plays up to the player's turn, and never plays that for them.
  claim if @role == :pursue { @game.stage != :driving and @game.orders == old @game.orders }
  claim if @role == :drive {
    @game.stage != :ordering and @game.engine == old @game.engine
  }

  wording.banner("Chasing the Siren") + @help() + @play_on() + @prompt()
}

// The order or the move that a line asks for, if it's the player's to make now, and legal.
spec fn accepted_order(sitting: Session, typed: Command?) -> Order? {
  if sitting.role != :pursue or sitting.game.stage != :ordering { return none }
  some(:order(order)) = typed else return none
  if pursuit.is_legal_order(sitting.game.known, order) { order } else { none }
}

spec fn accepted_move(sitting: Session, typed: Command?) -> Engine? {
  if sitting.role != :drive or sitting.game.stage != :driving { return none }
  some(:number(number)) = typed else return none
  sitting.game.engine.driven(
    try command.numbered(number),
    sitting.game.known.town,
    sitting.game.known.barriers,
  )
}

// The order of a computer that's given no engine. A claim can't make a call that edits, so this
// does.
fn blind_order(known: Pursuit, rng: random.Rng) -> Order {
  var noise = copy rng
  pursuer.choose(known, edit noise)
}

pub fn Session.answer(edit self, line: Str) -> List<Text> {
  spec order = accepted_order(old self, command.parse(line))
  spec moved = accepted_move(old self, command.parse(line))

  claim @role == old @role
  claim if old @game.stage is not :over(_) {
    @is_finished == (old @is_finished or command.parse(line) == :quit)
  }

  // A question, a mistake or a refusal changes neither the game nor what the computer will do.
  claim if order is none and moved is none {
    identical(@game, old @game) and identical(@rng, old @rng)
  }

  // A legal order or move is made as it was typed, and takes just one turn.
  claim if order is some(given) {
    @game.orders == old @game.orders + [given] and @game.stage != :driving
  }

  claim if moved is some(next) {
    @game.engine == next
      and @game.turns.size == old @game.turns.size + 1
      and @game.stage != :ordering
  }

  // The computer answers a driver from what the pursuers know, and its own random numbers.
  claim if moved is not none and @game.orders != old @game.orders {
    @game.orders
      == old @game.orders + [blind_order(@game.turns[@game.turns.size - 1].known, old @rng)]
  }

  // A pursuer is shown the engine's true sound, and the list as it now stands.
  claim if (order is not none or command.parse(line) == :map) and @game.stage == :ordering {
    result == pursuer_screen.show(@game.true_sound(), @game.known) + @prompt()
  }

  claim if command.parse(line) == :list and @game.stage == :ordering {
    result == listing.for_pursuer(@game.known) + @prompt()
  }

  claim if command.parse(line) == :list and @game.stage == :driving {
    result == listing.possibilities(@game.known) + @prompt()
  }

  claim if command.parse(line) == :hint and @role == :pursue and @game.stage == :ordering {
    result == [@hint()] + @prompt()
  }

  // The log and the map change nothing at all, not even the replay's turn.
  claim if command.parse(line) is some(:log | :map) { identical(self, old self) }
  claim if command.parse(line) == :log { result == @log() + @prompt() }

  // A refused order gets the referee's reason, and nothing more.
  claim if @role == :pursue
      and old @game.stage == :ordering
      and order is none
      and command.parse(line) is some(:order(given)) {
    @game.known.refusal(given) is some(reason) and result == ["{reason.message}"] + @prompt()
  }

  typed = command.parse(line) else return [not_understood] + @prompt()
  reply = if @game.stage is :over(_) { @obey_in_replay(typed) } else { @obey(typed) }

  // The prover finds the claim about an order much sooner from here.
  prove if order is some(given) {
    typed == :order(given) and @game.orders == old @game.orders + [given]
  }

  prove if order is not none and @game.stage == :ordering {
    reply == pursuer_screen.show(@game.true_sound(), @game.known)
  }

  prove if typed == :map and @game.stage == :ordering {
    reply == pursuer_screen.show(@game.true_sound(), @game.known)
  }

  reply + @prompt()
}

fn Session.obey(edit self, typed: Command) -> List<Text> {
  match typed {
    :order(order) => if @role == :pursue { @give_order(order) } else { [not_understood] }
    :number(number) => if @role == :drive { @drive(number) } else { [not_understood] }
    :list => @list()
    :hint => [@hint()]
    :map => @screen()
    :log => @log()
    :help => @help()
    :blank => []
    :quit => @finish()
  }
}

fn Session.obey_in_replay(edit self, typed: Command) -> List<Text> {
  match typed {
    :blank => if @replayed == @game.turns.size { @finish() } else { @show_turn(@replayed + 1) }
    :number(number) => @show_turn(number)
    :map => @screen()
    :log => @log()
    :help => help.replay_help()
    :quit => @finish()
    :order(_) | :list | :hint => ["The chase is over."]
  }
}

fn Session.show_turn(edit self, number: Int) -> List<Text> {
  last = @game.turns.size
  if not (1 <= number <= last) { return ["The turns are numbered from 1 to {last}."] }
  @replayed = number
  replay.frame(@game, number) + if number == last { @outcome() } else { [] }
}

fn Session.outcome(self) -> List<Text> {
  :over(ending) = @game.stage else panic("the game isn't over")
  ["", replay.outcome(ending, @game.engine)]
}

fn Session.give_order(edit self, order: Order) -> List<Text> {
  claim if @role == :pursue
      and pursuit.is_legal_order(old @game.known, order)
      and @game.stage == :ordering {
    result == pursuer_screen.show(@game.true_sound(), @game.known)
  }

  @game.give_order(order) catch refusal { return ["{refusal.message}"] }
  @play_on()
}

fn Session.drive(edit self, number: Int) -> List<Text> {
  maneuver = command.numbered(number) else return ["The moves are numbered from 1 to 9."]
  @game.drive(maneuver) catch _ { return [driver_screen.why_illegal(@game.engine, maneuver)] }
  @play_on()
}

// Plays one move for whichever side's turn it is.
fn Session.play_computer(edit self) {
  claim if old @game.stage == :ordering {
    @game.orders.last() is some(order) and not sure.is_passed_up(order, old @game.known)
  }

  if @game.stage == :driving {
    maneuver = driver.choose(@game.engine, @game.known, edit @rng)
    @game.drive(maneuver) catch _ { panic("the computer chose an illegal move") }
  } else {
    order = pursuer.choose(@game.known, edit @rng)
    @game.give_order(order) catch _ { panic("the computer chose an illegal order") }
  }
}

fn Session.is_computers_turn(self) -> Bool {
  match @game.stage {
    :driving => @role != :drive
    :ordering => @role != :pursue
    :over(_) => false
  }
}

// Whether the computer has given the order that was due, if any, and the engine hasn't moved since.
spec fn has_answered(before: Session, after: Session) -> Bool {
  identical(after.game.turns, before.game.turns)
    and if before.game.stage == :ordering {
      after.game.orders == before.game.orders + [blind_order(before.game.known, before.rng)]
    } else {
      after.game.orders == before.game.orders
    }
}

// Plays the computer's moves, and shows where that leaves the player.
fn Session.play_on(edit self) -> List<Text> {
  claim @role == old @role and @is_finished == old @is_finished and @seed == old @seed
  claim if @role == :pursue {
    @game.stage != :driving and @game.orders == old @game.orders and result == @screen()
  }

  claim if @role == :drive {
    @game.stage != :ordering and @game.engine == old @game.engine and has_answered(old self, self)
  }

  while @is_computers_turn() {
    invariant if @role == :drive {
      if @game.stage == :ordering {
        identical(self, old self)
      } else {
        has_answered(old self, self)
      }
    }

    @play_computer()
  }

  // A watcher follows the game through its replay, and so learns how it ends only at the end.
  if @role == :watch { return @show_turn(1) }
  news = if @role == :drive { @pursuers_reply() } else { [] }
  news + @screen()
}

// Tells what the pursuers heard of the latest move and did about it, unless it ended the game.
fn Session.pursuers_reply(self) -> List<Text> {
  turn = @game.turns.last() else return []
  order = @game.orders.get(@game.turns.size - 1) else return []
  wording.sound_lines(turn.sound, turn.known) + [wording.order_line(order)]
}

fn Session.screen(self) -> List<Text> {
  claim if @game.stage == :ordering {
    result == pursuer_screen.show(@game.true_sound(), @game.known)
  }

  match @game.stage {
    :ordering => {
      turn = @game.turns.last() else panic("the engine moves first")
      pursuer_screen.show(turn.sound, @game.known)
    }
    :driving => driver_screen.show(@game.engine, @game.known)
    :over(_) => replay.summary(@game) + @outcome()
  }
}

// The turns that the log tells of.
fn Session.logged(self) -> List<replay.Entry> {
  claim if @game.stage is not :over(_) or @replayed == 0 {
    result.size == @game.turns.size
  } else {
    result.size == @replayed
  }

  claim every entry in result {
    (entry.engine is none) == (@role != :drive and @game.stage is not :over(_))
  }

  is_over = @game.stage is :over(_)
  turns = if is_over and @replayed > 0 { @replayed } else { @game.turns.size }

  // Until the fog lifts, only the driver may know where the engine has been.
  replay.entries(@game, turns, shows_engine: is_over or @role == :drive)
}

fn Session.log(self) -> List<Text> {
  if @game.turns.is_empty() { return ["The engine hasn't moved yet."] }
  replay.turn_table(@logged())
}

fn Session.list(self) -> List<Text> {
  if @game.stage == :ordering {
    listing.for_pursuer(@game.known)
  } else {
    listing.possibilities(@game.known)
  }
}

fn Session.help(self) -> List<Text> {
  match @role {
    :pursue => help.pursuer_help()
    :drive => help.driver_help()
    :watch => help.replay_help()
  }
}

// A hint has its own random numbers, so that asking for one doesn't change the game.
fn Session.hint(self) -> Text {
  claim if @role == :pursue and @game.stage == :ordering {
    any order: Order {
      result == "The computer would type: {command.spell(order)}"
        and not sure.is_passed_up(order, @game.known)
    }
  }

  var rng = random.stream(@seed, 1 + @game.turns.size)
  typed = match @role {
    :pursue => command.spell(pursuer.choose(@game.known, edit rng))
    :drive => "{command.number_of(driver.choose(@game.engine, @game.known, edit rng))}"
    :watch => panic("a watcher has no turn")
  }

  "The computer would type: {typed}"
}

fn Session.finish(edit self) -> List<Text> {
  @is_finished = true
  town_option: Text = if @town_name is some(name) { " --town {shell.word(name)}" } else { "" }
  ["To play this game again, use --seed {@seed}{town_option}."]
}

fn Session.prompt(self) -> List<Text> {
  if @is_finished { return [] }
  match @game.stage {
    :ordering => ["Your order? (x SQUARE, y SQUARE, b SQUARE, wait, list, hint, help)"]
    :driving => ["Your move? (its number, list, hint, help)"]
    :over(_) => {
      next = if @replayed == @game.turns.size { "to leave" } else { "to see turn {@replayed + 1}" }
      ["Press Enter {next}. (or a turn's number, map, help, quit)"]
    }
  }
}
