// One sitting at the terminal: takes a line, and returns the reply.
import ./game { Game }
import ./memory { keeps_all }
import ./narration
import ./page { Page }
import ./save_file { SaveFile }
import ./session { Session, obeys }

pub type Sitting {
  session: Session,
  file: SaveFile? = none,
  has_quit: Bool = false,

  // The last line that wasn't blank was a quit, and it was answered with the warning.
  is_warned: Bool = false,
}
  // Nothing that a player types makes him forget.
  claim every method {
    keeps_all((old self).session.game.memory, @session.game.memory)
  }

pub fn Sitting.new() -> Sitting { Sitting { session: Session.new() } }

pub fn Sitting.carrying_on(take file: SaveFile) -> Sitting {
  Sitting { session: file.session, file }
}

pub fn Sitting.opening(self) -> Page {
  if @file is none { @session.opening() } else { @session.reopening() }
}

pub fn Sitting.is_over(self) -> Bool { @has_quit or @session.is_won }

pub fn Sitting.reply(edit self, line: Str) -> Page {
  // A line that isn't understood leaves the game as it was.
  claim if (old @session).read(line) fails _ {
    @session == old @session and @has_quit == old @has_quit
  }

  claim if (old @session).read(line) returns order { obeys(old @session, @session, order) }

  was_warned = @is_warned
  if not line.is_blank() { @is_warned = false }
  order = @session.read(line) catch puzzled { return @after_saving(Page.of(puzzled.message)) }
  match order {
    :save(name) => @save(name)
    :quit => @quit(was_warned)
    else => @after_saving(@session.obey(order))
  }
}

const not_saved = "(That couldn't be saved.)"

// Saves whatever has changed, and begins the reply by saying so if it couldn't.
fn Sitting.after_saving(edit self, take reply: Page) -> Page {
  if @catch_up() or reply.lines.is_empty() { return reply }
  var page = Page.of(not_saved)
  page.append(reply)
  page
}

// Returns false if the game has a file, and that has been left behind.
fn Sitting.catch_up(edit self) -> Bool {
  if edit @file is some(file) and not file.holds(@session) {
    file.update(@session) catch _ { return false }
  }

  true
}

fn Sitting.save(edit self, typed: Text?) -> Page {
  name = save_file.name_from(typed else @file?.name else "norris")
    else return @after_saving(@with_status(save_file.name_rule))
  if edit @file is some(file) and file.name == name {
    file.update(@session) catch _ { return @with_status(not_saved) }
  } else {
    @file = SaveFile.create(name, @session) catch problem {
      if problem == :taken {
        return @after_saving(
          @with_status("There's already a game called \"{name}\". Try another name.")
        )
      }

      _ = @catch_up()
      return @with_status(not_saved)
    }
  }

  @with_status("""
    Saved as "{name}", and it will save itself from now on. To carry on another day, give that name
    when you start the program.
    """)
}

fn Sitting.quit(edit self, was_warned: Bool) -> Page {
  var page = if @catch_up() { Page.new() } else { Page.of(not_saved) }
  if was_warned or not @has_unsaved_steps() {
    @has_quit = true
    page.say("Norris goes back to bed. It will still be Tuesday.")
  } else {
    @is_warned = true
    page.append(@with_status("This game isn't saved. Type \"save\", or \"quit\" again to lose it."))
  }

  page
}

// Every step changes the game, if only by his count of how often he has taken it.
fn Sitting.has_unsaved_steps(self) -> Bool {
  @session.game != (@file?.session.game else Game.new())
}

fn Sitting.with_status(self, answer: Str) -> Page {
  var page = Page.of(answer)
  page.say(narration.status(@session.game))
  page
}
