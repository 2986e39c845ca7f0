// One sitting at the game: takes each line that the player types, and returns the lines to print.
import random
import ./command { Command }
import ./driver
import ./game { Game }
import ./pursuer
import ./pursuit { Order, Sound }
import ./screens
import ./town

const not_understood: Text = "I don't understand that. Type help for the commands."

// What the player does. The computer does the rest.
pub type Role = pursue | drive

pub type Session {
  role: Role,
  seed: Int,
  rng: random.Rng,
  game: Game,
  pub readonly is_finished: Bool = false,
}

pub fn Session.new(role: Role, seed: Int) -> Session {
  var rng = random.new(seed)
  game = Game.new(rng.below(town.height))
  Session { role, seed, rng, game }
}

pub fn Session.open(edit self) -> List<Text> {
  screens.banner("Chasing the Siren") + @help() + @play_on() + @prompt()
}

pub fn Session.answer(edit self, line: Str) -> List<Text> {
  reply = @obey(command.parse(line))
  reply + @prompt()
}

fn Session.obey(edit self, typed: Command?) -> List<Text> {
  match typed else return [not_understood] {
    :order(order) => if @role == :pursue { @give_order(order) } else { [not_understood] }
    :number(number) => if @role == :drive { @drive(number) } else { [not_understood] }
    :list => screens.possibilities(@game.known)
    :hint => [@hint()]
    :map => @screen()
    :help => @help()
    :blank => []
    :quit => @finish()
  }
}

fn Session.give_order(edit self, order: Order) -> List<Text> {
  @game.give_order(order) catch refusal { return ["{refusal.message}"] }
  @play_on()
}

fn Session.drive(edit self, number: Int) -> List<Text> {
  maneuver = command.numbered(number) else return ["The moves are numbered from 1 to 9."]
  @game.drive(maneuver) catch _ { return [screens.why_illegal(@game.engine, maneuver)] }
  @play_on()
}

// Plays the computer's move, if it has one, and shows where that leaves the player.
fn Session.play_on(edit self) -> List<Text> {
  var news = List<Text>()
  if @game.stage == :driving and @role != :drive {
    maneuver = driver.choose(@game.engine, @game.known, edit @rng)
    @game.drive(maneuver) catch _ { panic("the computer chose an illegal move") }
  } else if @game.stage == :ordering and @role != :pursue {
    order = pursuer.choose(@game.known, edit @rng)
    news = screens.sound_lines(@latest_sound(), @game.known) + [screens.order_line(order)]
    @game.give_order(order) catch _ { panic("the computer chose an illegal order") }
  }

  if @game.stage is :over(ending) {
    return news + ["", screens.outcome(ending, @game.engine)] + @finish()
  }

  news + @screen()
}

fn Session.latest_sound(self) -> Sound {
  (@game.turns.last() else panic("the engine moves first")).sound
}

fn Session.screen(self) -> List<Text> {
  match @role {
    :pursue => screens.pursuer_turn(@latest_sound(), @game.known)
    :drive => screens.driver_turn(@game.engine, @game.known)
  }
}

fn Session.help(self) -> List<Text> {
  match @role {
    :pursue => screens.pursuer_help()
    :drive => screens.driver_help()
  }
}

// A hint has its own random numbers, so that asking for one doesn't change the game.
fn Session.hint(self) -> Text {
  var rng = random.stream(@seed, 1 + @game.turns.size)
  typed = match @role {
    :pursue => command.spell(pursuer.choose(@game.known, edit rng))
    :drive => "{command.number_of(driver.choose(@game.engine, @game.known, edit rng))}"
  }

  "The computer would type: {typed}"
}

fn Session.finish(edit self) -> List<Text> {
  @is_finished = true
  ["To play this game again, use --seed {@seed}."]
}

fn Session.prompt(self) -> List<Text> {
  if @is_finished { return [] }
  match @role {
    :pursue => ["Your order? (x SQUARE, y SQUARE, b SQUARE, wait, list, hint, help)"]
    :drive => ["Your move? (its number, list, hint, help)"]
  }
}
