// One sitting at the terminal: takes a line, and returns the reply.
import ./command { Command, Context, Question }
import ./excuse
import ./game { Game }
import ./journal
import ./names { Thing }
import ./narration
import ./page { Page, series }
import ./planner { Reach }
import ./refusal
import ./rule { Action }
import ./shortcut
import ./situation { Condition, describe }
import ./summary
import ./village/scenery

pub type Session {
  pub readonly game: Game,
  pub readonly is_over: Bool = false,
  last_goal: List<Condition>? = none,

  // What the latest shortcut really did.
  last_steps: List<Action> = [],
  shortcuts_taken: Int = 0,
}

pub fn Session.new() -> Session { Session { game: Game.new() } }

pub fn Session.opening(self) -> Page {
  var page = Page.new()
  narration.opening(edit page, @game)
  page.say(narration.status(@game))
  page
}

pub fn Session.reply(edit self, line: Str) -> Page {
  var page = Page.new()
  now = @game.now
  context = Context { place: now.place, minute: now.minute, dogs: scenery.dogs_in_view(now) }

  typed = command.parse(line, context) catch puzzled {
    page.say(puzzled.message)
    return page
  }

  match typed {
    :act(action) => @act(edit page, action)
    :wait(minutes) => @wait(edit page, minutes)
    :skip_to(goal) => @skip_to(edit page, goal)
    :again => if @last_goal is some(goal) {
      @skip_to(edit page, goal)
    } else {
      page.say("He hasn't been asked to get anywhere yet.")
    }
    :ask(question) => @answer(edit page, question)
    :quit => {
      page.say("Norris goes back to bed. It will still be Tuesday.")
      @is_over = true
    }
    :nothing => return page
  }

  if not @is_over { page.say(narration.status(@game)) }
  page
}

fn Session.act(edit self, edit page: Page, action: Action) {
  turn = @game.act(action) else {
    page.say(refusal.reason(@game.now, action))
    return
  }

  narration.turn(edit page, turn, @game)
  if turn.end == :won {
    narration.ending(edit page, @game.memory)
    @is_over = true
  }
}

fn Session.wait(edit self, edit page: Page, minutes: Int) {
  page.say("Norris waits.")
  morning = @game.memory.morning
  for _ in 0..minutes {
    @act(edit page, :wait)
    if @game.memory.morning != morning { return }
  }
}

fn Session.skip_to(edit self, edit page: Page, goal: [Condition]) {
  @last_goal = copy goal
  reach = Reach(@game.memory, @game.now)
  route = reach.route(goal) else {
    page.say(excuse.no_route(@game.memory, @game.now, reach, goal))
    return
  }

  if route.is_empty() {
    page.say("'I am {describe(goal)},' says Norris. 'This is it. This is what it's like.'")
    return
  }

  journey = shortcut.follow(edit @game, route)
  @last_steps = journey.turns.map(turn => turn.lesson.rule.action)
  summary.tell(edit page, journey, goal, @game, mood: @shortcuts_taken)
  @shortcuts_taken += 1
}

fn Session.answer(self, edit page: Page, question: Question) {
  match question {
    :look => narration.scene(edit page, @game.now)
    :bag => {
      things = Thing.all.filter(thing => @game.now.is_so(thing.is_carried))
      carried = things.map(thing => "{thing.title}") + [@game.now.biscuits.with_noun("biscuit")]
      page.say("He has {series(carried)}. The docket says:")
      page.item(narration.docket)
    }
    :notes => journal.notes(edit page, @game.memory)
    :dogs => journal.dogs(edit page, @game.memory)
    :map => journal.map(edit page, @game.memory)
    :steps if @last_steps.is_empty() => page.say("He hasn't taken a shortcut yet.")
    :steps => {
      page.say("His last shortcut was the same as typing:")
      for run in @last_steps.chunks_by(action => action) {
        page.item(if run.size == 1 { run[0].command() } else { "wait {run.size}" })
      }
    }
    :help => page.show(help)
  }
}

const help = """
  Things to do, which take time:
    go to PLACE        open gate, shut gate     give DOG a biscuit, pat DOG
    take THING         deliver THING            throw the ball
    wait, wait 5, wait until 8:20               whistle (gives up this morning)
  Shortcuts, which he splices together from things that he has done before:
    get to the green                            get the sausage
    get to the church by nine with the sausage  get to the street at 8:20
    get to the lane with two biscuits and the garden gate shut
    again (asks for the same situation)         steps (spells out the last one)
  Things to ask, which take no time:
    look, bag, map, dogs, notes (what he has learned), help, quit
  """
