// One sitting at the terminal: takes a line, and returns the reply.
import ./game { Game }
import ./memory { keeps_all }
import ./narration
import ./page { Page }
import ./save_file { SaveFile }
import ./session { Session, obeys }

pub type Sitting {
  session: Session,
  file: SaveFile? = none,
  has_quit: Bool = false,

  // The last line that wasn't blank was a quit, and it was answered with the warning.
  is_warned: Bool = false,
}
  // Nothing that a player types makes him forget.
  claim every method {
    keeps_all((old self).session.game.memory, @session.game.memory)
  }

pub fn Sitting.new() -> Sitting { Sitting { session: Session.new() } }

pub fn Sitting.carrying_on(take file: SaveFile) -> Sitting {
  Sitting { session: file.session, file }
}

pub fn Sitting.opening(self) -> Page {
  if @file is none { @session.opening() } else { @session.reopening() }
}

pub fn Sitting.is_over(self) -> Bool { @has_quit or @session.is_won }

pub fn Sitting.reply(edit self, line: Str) -> Page {
  // A line that isn't understood leaves the game as it was.
  claim if (old @session).read(line) fails _ {
    @session == old @session and @has_quit == old @has_quit
  }

  claim if (old @session).read(line) returns order { obeys(old @session, @session, order) }

  // Either all of the game is in its file, if it has one, or the reply begins by saying that it
  // isn't.
  claim result.lines.is_empty() or @is_saved_or_says_so(result)

  // Only a quit ends the sitting, and it does unless it would lose something with no warning.
  claim if (old @session).read(line) returns order {
    @has_quit
      == (old @has_quit or (order == :quit and (old @is_warned or not @has_something_to_lose())))
  }

  // A warning comes from a quit, and only lasts over blank lines.
  claim if @is_warned and not line.is_blank() { (old @session).read(line) returns :quit }

  was_warned = @is_warned
  if not line.is_blank() { @is_warned = false }
  order = @session.read(line) catch puzzled { return @after_saving(Page.of(puzzled.message)) }
  match order {
    :save(name) => @save(name)
    :quit => @quit(was_warned)
    else => @after_saving(@session.obey(order))
  }
}

spec fn Sitting.is_saved_or_says_so(self, reply: Page) -> Bool {
  @file is not some(file) or file.session == @session or reply.lines.first() == not_saved
}

const not_saved = "(That couldn't be saved.)"

// Saves whatever has changed, and begins the reply by saying so if it couldn't.
fn Sitting.after_saving(edit self, take reply: Page) -> Page {
  if @catch_up() or reply.lines.is_empty() { reply } else { owning_up(reply) }
}

fn owning_up(take reply: Page) -> Page {
  reply.begin_with(not_saved)
  reply
}

// Returns false if the game has a file, and that has been left behind.
fn Sitting.catch_up(edit self) -> Bool {
  if edit @file is some(file) and not file.holds(@session) {
    file.update(@session) catch _ { return false }
  }

  true
}

fn Sitting.save(edit self, typed: Text?) -> Page {
  claim result.lines.is_empty() or @is_saved_or_says_so(result)
  claim @session == old @session and @has_quit == old @has_quit and @is_warned == old @is_warned

  name = save_file.name_from(typed else @file?.name else "norris")
    else return @after_saving(@with_status(save_file.name_rule))
  if edit @file is some(file) and file.name == name {
    file.update(@session) catch problem {
      return owning_up(@with_status(if problem == :displaced { name_is_taken(name) } else { "" }))
    }
  } else {
    @file = SaveFile.create(name, @session) catch problem {
      if problem == :name_taken { return @after_saving(@with_status(name_is_taken(name))) }
      _ = @catch_up()
      return owning_up(@nothing_has_changed(name))
    }
  }

  @with_status("""
    Saved as "{name}", and it will save itself from now on. To carry on another day, give that name
    when you start the program.
    """)
}

// No later line tries this name again, so he has to be told.
fn Sitting.nothing_has_changed(self, name: Str) -> Page {
  var page = Page.of("Nothing has changed. Type \"save {name}\" to try again.")
  if @file is some(file) { page.say("This game is still called \"{file.name}\".") }
  page.say(narration.status(@session.game))
  page
}

fn name_is_taken(name: Str) -> Text {
  "There's already a game called \"{name}\". Try another name."
}

fn Sitting.quit(edit self, was_warned: Bool) -> Page {
  claim @is_saved_or_says_so(result) and @session == old @session
  claim @has_quit == (old @has_quit or was_warned or not @has_something_to_lose())

  // If he leaves unwarned, the file has just been read, and isn't lost or short of a step.
  claim if @has_quit and not (old @has_quit or was_warned) {
    match @file {
      some(file) =>
        SaveFile.refresh called and not file.is_lost() and file.session.game == @session.game
      none => @session.game == Game.new()
    }
  }

  if edit @file is some(file) { file.refresh() }
  is_saved = @catch_up()
  reply = if was_warned or not @has_something_to_lose() {
    @has_quit = true
    Page.of("Norris goes back to bed. It will still be Tuesday.")
  } else {
    @is_warned = true
    @with_status("This game isn't saved. Type \"save\", or \"quit\" again to lose it.")
  }

  if is_saved { reply } else { owning_up(reply) }
}

// Makes a missing file again. It's too late to ask anything, but a loss that's news is owned up to.
pub fn Sitting.end_of_input(edit self) -> Page {
  edit file = @file else return Page.new()
  is_news = not file.is_lost()
  file.refresh()
  if file.is_lost() and not @catch_up() and is_news { Page.of(not_saved) } else { Page.new() }
}

// Every step changes the game, if only by his count of how often he has taken it.
fn Sitting.has_something_to_lose(self) -> Bool {
  @file?.is_lost() == true or @session.game != (@file?.session.game else Game.new())
}

fn Sitting.with_status(self, answer: Str) -> Page {
  var page = Page.of(answer)
  page.say(narration.status(@session.game))
  page
}
