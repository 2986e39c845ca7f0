// One sitting at the game: takes each line that the player types, and returns the lines to print.
import random
import ./command { Command }
import ./driver
import ./game { Game }
import ./pursuer
import ./pursuit { Order }
import ./screens
import ./town

pub type Session { seed: Int, rng: random.Rng, game: Game, pub readonly is_finished: Bool = false }

pub fn Session.new(seed: Int) -> Session {
  var rng = random.new(seed)
  game = Game.new(rng.below(town.height))
  Session { seed, rng, game }
}

pub fn Session.open(edit self) -> List<Text> {
  screens.banner("Chasing the Siren") + @help() + @play_on() + @prompt()
}

pub fn Session.answer(edit self, line: Str) -> List<Text> {
  reply = @obey(command.parse(line))
  reply + @prompt()
}

fn Session.obey(edit self, typed: Command?) -> List<Text> {
  match typed else return ["I don't understand that. Type help for the commands."] {
    :order(order) => @give_order(order)
    :list => screens.possibilities(@game.known)
    :hint => [@hint()]
    :map => @screen()
    :help => @help()
    :blank => []
    :quit => @finish()
  }
}

fn Session.give_order(edit self, order: Order) -> List<Text> {
  @game.give_order(order) catch refusal { return ["{refusal.message}"] }
  @play_on()
}

// Plays the computer's moves until it's the player's turn, or the game is over.
fn Session.play_on(edit self) -> List<Text> {
  if @game.stage == :driving {
    maneuver = driver.choose(@game.engine, @game.known, edit @rng)
    @game.drive(maneuver) catch _ { panic("the computer chose an illegal move") }
  }

  if @game.stage is :over(ending) {
    return ["", screens.outcome(ending, @game.engine)] + @finish()
  }

  @screen()
}

fn Session.screen(self) -> List<Text> {
  turn = @game.turns.last() else panic("the engine moves first")
  screens.pursuer_turn(turn.sound, @game.known)
}

fn Session.help(self) -> List<Text> { screens.pursuer_help() }

// A hint has its own random numbers, so that asking for one doesn't change the game.
fn Session.hint(self) -> Text {
  var rng = random.stream(@seed, 1 + @game.turns.size)
  "The computer would type: {command.spell(pursuer.choose(@game.known, edit rng))}"
}

fn Session.finish(edit self) -> List<Text> {
  @is_finished = true
  ["To play this game again, use --seed {@seed}."]
}

fn Session.prompt(self) -> List<Text> {
  if @is_finished { return [] }
  ["Your order? (x SQUARE, y SQUARE, b SQUARE, wait, list, hint, help)"]
}
