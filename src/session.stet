// One sitting at the terminal: takes a line, and returns the reply.
import ./command { Command, Context, Question }
import ./game { Game }
import ./names { Thing }
import ./narration
import ./page { Page, series }
import ./refusal
import ./rule { Action, dogs_in_view }
import ./village/scenery

pub type Session { pub readonly game: Game, pub readonly is_over: Bool = false }

pub fn Session.new() -> Session { Session { game: Game.new() } }

pub fn Session.opening(self) -> Page {
  var page = Page.new()
  narration.opening(edit page, @game)
  page.say(narration.status(@game))
  page
}

pub fn Session.reply(edit self, line: Str) -> Page {
  var page = Page.new()
  now = @game.now
  context = Context {
    place: now.place,
    minute: now.minute,
    dogs: dogs_in_view(scenery.sights, now),
  }

  typed = command.parse(line, context) catch puzzled {
    page.say(puzzled.message)
    return page
  }

  match typed {
    :act(action) => @act(edit page, action)
    :wait(minutes) => @wait(edit page, minutes)
    :ask(question) => @answer(edit page, question)
    :quit => {
      page.say("Norris goes back to bed. It will still be Tuesday.")
      @is_over = true
    }
    :nothing => return page
  }

  if not @is_over { page.say(narration.status(@game)) }
  page
}

fn Session.act(edit self, edit page: Page, action: Action) {
  turn = @game.act(action) else {
    page.say(refusal.reason(@game.now, action))
    return
  }

  narration.turn(edit page, turn, @game)
  if turn.end == :won {
    page.gap()
    page.say("*** Delivered, on morning {@game.memory.morning} ***")
    @is_over = true
  }
}

fn Session.wait(edit self, edit page: Page, minutes: Int) {
  page.say("Norris waits.")
  morning = @game.memory.morning
  for _ in 0..minutes {
    @act(edit page, :wait)
    if @game.memory.morning != morning { return }
  }
}

fn Session.answer(self, edit page: Page, question: Question) {
  match question {
    :look => narration.scene(edit page, @game.now)
    :bag => {
      things = Thing.all.filter(thing => @game.now.is_so(thing.is_carried))
      carried = things.map(thing => "{thing.title}") + [@game.now.biscuits.with_noun("biscuit")]
      page.say("He has {series(carried)}. The docket says:")
      page.item(narration.docket)
    }
    :help => page.show(help)
  }
}

const help = """
  Things to do, which take time:
    go to PLACE        open gate, shut gate     give DOG a biscuit, pat DOG
    take THING         deliver THING            throw the ball
    wait, wait 5, wait until 8:20               whistle (gives up this morning)
  Things to ask, which don't:
    look, bag, help, quit
  """
