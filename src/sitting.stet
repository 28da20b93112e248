// One sitting at the terminal: takes a line, and returns the reply.
import ./memory { keeps_all }
import ./page { Page }
import ./session { Session, obeys }

pub type Sitting { session: Session, has_quit: Bool = false }
  // Nothing that a player types makes him forget.
  claim every method {
    keeps_all((old self).session.game.memory, @session.game.memory)
  }

pub fn Sitting.new() -> Sitting { Sitting { session: Session.new() } }

pub fn Sitting.opening(self) -> Page { @session.opening() }

pub fn Sitting.is_over(self) -> Bool { @has_quit or @session.is_won }

pub fn Sitting.reply(edit self, line: Str) -> Page {
  // A line that isn't understood changes nothing.
  claim if (old @session).read(line) fails _ { self == old self }
  claim if (old @session).read(line) returns order {
    obeys(old @session, @session, order) and @has_quit == (old @has_quit or order == :quit)
  }

  order = @session.read(line) catch puzzled { return Page.of(puzzled.message) }
  if order != :quit { return @session.obey(order) }
  @has_quit = true
  Page.of("Norris goes back to bed. It will still be Tuesday.")
}
