// One sitting at the terminal: takes a line, and returns the reply.
import ./game { Game }
import ./memory { keeps_all }
import ./narration
import ./page { Page }
import ./save_file { Name, SaveFile }
import ./session { Session, obeys }

pub type Sitting {
  session: Session,
  file: SaveFile? = none,
  has_quit: Bool = false,

  // The last line that wasn't blank was a quit, and it was answered with the warning.
  is_warned: Bool = false,
}
  // Nothing that a player types makes him forget.
  claim every method {
    keeps_all((old self).session.game.memory, @session.game.memory)
  }

pub fn Sitting.new() -> Sitting { Sitting { session: Session.new() } }

pub fn Sitting.carrying_on(take file: SaveFile) -> Sitting {
  Sitting { session: file.session, file }
}

pub fn Sitting.opening(self) -> Page {
  if @file is none { @session.opening() } else { @session.reopening() }
}

pub fn Sitting.is_over(self) -> Bool { @has_quit or @session.is_won }

pub fn Sitting.reply(edit self, line: Str) -> Page {
  // A line that isn't understood leaves the game as it was.
  claim if (old @session).read(line) fails _ {
    @session == old @session and @has_quit == old @has_quit
  }

  claim if (old @session).read(line) returns command {
    match command {
      :play(order) => obeys(old @session, @session, order)
      :save(_) | :quit | :nothing => @session == old @session
    }
  }

  // Either all of the game is in its file, if it has one, or the reply begins by saying that it
  // isn't.
  claim result.lines.is_empty() or @is_saved_or_says_so(result)

  // Only a quit ends the sitting, and it does unless it would lose something with no warning.
  claim if (old @session).read(line) returns command {
    @has_quit
      == (old @has_quit or (command == :quit and (old @is_warned or not @has_something_to_lose())))
  }

  // A warning comes from a quit, and only lasts over blank lines.
  claim if @is_warned and not line.is_blank() { (old @session).read(line) returns :quit }

  @draft_reply(line).finished()
}

spec fn Sitting.is_saved_or_says_so(self, reply: Page) -> Bool {
  @file is not some(file) or file.session == @session or reply.lines.first() == not_saved
}

const not_saved = "(That couldn't be saved.)"

// A reply, and whether it has to begin by saying that something couldn't be saved.
data Draft { page: Page, needs_notice: Bool }

// Nothing else adds the notice, so no reply has it twice.
fn Draft.finished(take self) -> Page {
  if @needs_notice { @page.begin_with(not_saved) }
  @page
}

fn Sitting.draft_reply(edit self, line: Str) -> Draft {
  was_warned = @is_warned
  if not line.is_blank() { @is_warned = false }
  command = @session.read(line) catch puzzled { return @after_saving(Page.of(puzzled.message)) }
  match command {
    :play(order) => @after_saving(@session.obey(order))
    :save(typed) => @save(typed)
    :quit => @quit(was_warned)
    :nothing => {
      // Like any line, it tries again what couldn't be saved. But it gets no reply of any kind.
      _ = @catch_up()
      Draft { page: Page.new(), needs_notice: false }
    }
  }
}

// Saves whatever has changed, before this page is shown.
fn Sitting.after_saving(edit self, take page: Page) -> Draft {
  is_saved = @catch_up()
  Draft { page, needs_notice: not is_saved }
}

// Saves the game if it has a file that doesn't hold it. Returns false if that fails.
fn Sitting.catch_up(edit self) -> Bool {
  if edit @file is some(file) and not file.holds(@session) {
    file.update(@session) catch _ { return false }
  }

  true
}

fn Sitting.save(edit self, typed: Text?) -> Draft {
  claim @is_saved_or_says_so(result.finished())
  claim @session == old @session and @has_quit == old @has_quit and @is_warned == old @is_warned

  name = save_file.name_from(typed else @file?.name else "norris")
    else return @after_saving(with_status([save_file.name_rule], @session.game))
  if edit @file is some(file) and file.name == name {
    save_again(edit file, @session)
  } else {
    @save_as(name)
  }
}

// Writes the game's own file, even if nothing has changed.
fn save_again(edit file: SaveFile, session: Session) -> Draft {
  file.update(session) catch problem {
    why: List<Text> = match problem {
      :displaced => [name_is_taken(file.name)]
      :failed => []
    }

    return Draft { page: with_status(why, session.game), needs_notice: true }
  }

  Draft { page: with_status([saved_as(file.name)], session.game), needs_notice: false }
}

// Gives the game a new file. If it can't, the game goes on saving itself to any that it had.
fn Sitting.save_as(edit self, name: Name) -> Draft {
  @file = SaveFile.create(name, @session) catch problem {
    is_saved = @catch_up()
    (why, needs_notice): (List<Text>, Bool) = match problem {
      :name_taken => ([name_is_taken(name)], not is_saved)
      :failed => (@nothing_has_changed(name), true)
    }

    return Draft { page: with_status(why, @session.game), needs_notice }
  }

  Draft { page: with_status([saved_as(name)], @session.game), needs_notice: false }
}

fn saved_as(name: Str) -> Text {
  """
    Saved as "{name}", and it will save itself from now on. To carry on another day, give that name
    when you start the program.
    """
}

fn name_is_taken(name: Str) -> Text {
  "There's already a game called \"{name}\". Try another name."
}

// No later line tries this name again, so the player has to be told.
fn Sitting.nothing_has_changed(self, name: Str) -> List<Text> {
  var told: List<Text> = ["Nothing has changed. Type \"save {name}\" to try again."]
  if @file is some(file) { told.push("This game is still called \"{file.name}\".") }
  told
}

fn Sitting.quit(edit self, was_warned: Bool) -> Draft {
  claim @is_saved_or_says_so(result.finished()) and @session == old @session
  claim @has_quit == (old @has_quit or was_warned or not @has_something_to_lose())

  // If the player leaves unwarned, the file has just been read, and isn't lost or short of a step.
  claim if @has_quit and not (old @has_quit or was_warned) {
    match @file {
      some(file) =>
        SaveFile.refresh called and not file.is_lost() and file.session.game == @session.game
      none => @session.game == Game.new()
    }
  }

  if edit @file is some(file) { file.refresh() }
  is_saved = @catch_up()
  page = if was_warned or not @has_something_to_lose() {
    @has_quit = true
    Page.of("Norris goes back to bed. It will still be Tuesday.")
  } else {
    @is_warned = true
    with_status([warning], @session.game)
  }

  Draft { page, needs_notice: not is_saved }
}

const warning = "This game isn't saved. Type \"save\", or \"quit\" again to lose it."

// Every step changes the game, if only by his count of how often he has taken it.
fn Sitting.has_something_to_lose(self) -> Bool {
  @file?.is_lost() == true or @session.game != (@file?.session.game else Game.new())
}

// Makes a missing file again. It's too late to ask anything, but a loss that's news is owned up to.
pub fn Sitting.end_of_input(edit self) -> Page {
  edit file = @file else return Page.new()
  was_lost = file.is_lost()
  file.refresh()
  if not file.is_lost() { return Page.new() }

  is_saved = @catch_up()
  Draft { page: Page.new(), needs_notice: not is_saved and not was_lost }.finished()
}

// Each of these messages starts a line, and the status line comes last.
fn with_status(messages: [Text], game: Game) -> Page {
  var page = Page.new()
  for message in messages { page.say(message) }
  page.say(narration.status(game))
  page
}
