// One game as the player knows it: takes an order, and returns the reply. The spec functions
// that say what each order does are in proofs/session.stet.
part proofs/session

import ./command { Command, Context, Order, Question }
import ./excuse
import ./game { Game }
import ./journal
import ./memory { keeps_all }
import ./names { Thing }
import ./narration
import ./page { Page, series }
import ./planner { Reach, has_route, is_best }
import ./refusal
import ./rule { Action }
import ./shortcut { Journey, is_familiar, is_retrace, sets_off_as_he_should, tried, typed }
import ./situation { Condition, Situation, dawn, describe }
import ./summary { Errand }
import ./village/scenery
import ./village/village

pub type Session {
  pub readonly game: Game,
  pub readonly is_won: Bool = false,
  pub readonly last_goal: List<Condition>? = none,

  // What the latest shortcut really did.
  pub readonly last_steps: List<Action> = [],
  pub readonly shortcuts_taken: Int = 0,
}
  // Nothing that a player types makes him forget.
  claim every method { keeps_all((old self).game.memory, @game.memory) }

pub fn Session.new() -> Session { Session { game: Game.new() } }

// For a saved game.
pub fn Session.restored(
  take game: Game,
  is_won: Bool,
  take last_goal: List<Condition>?,
  take last_steps: List<Action>,
  shortcuts_taken: Int,
) -> Session {
  Session { game, is_won, last_goal, last_steps, shortcuts_taken }
}

pub fn Session.opening(self) -> Page {
  var page = Page.new()
  narration.opening(edit page, @game)
  page.say(narration.status(@game))
  page
}

// In place of the opening, for a game that's carried on with.
pub fn Session.reopening(self) -> Page {
  var page = Page.new()
  if @is_won {
    narration.ending(edit page, @game.memory)
  } else {
    narration.reopening(edit page, @game)
    page.say(narration.status(@game))
  }

  page
}

pub fn Session.read(self, line: Str) -> Command { command.parse(line, context_at(@game.now)) }

pub fn Session.obey(edit self, order: Order) -> Page {
  claim obeys(old self, self, order)

  var page = Page.new()
  match order {
    :act(action) => @act(edit page, action)
    :wait(minutes) => @wait(edit page, minutes)
    :skip_to(goal) => @skip_to(edit page, goal)
    :get_here(thing) => @get_here(edit page, thing)
    :again => if @last_goal is some(goal) {
      @skip_to(edit page, goal)
    } else {
      page.say("He hasn't been asked to get anywhere yet.")
    }
    :retrace => @retrace(edit page)
    :ask(question) => @answer(edit page, question)
  }

  if not @is_won { page.say(narration.status(@game)) }
  page
}

fn context_at(now: Situation) -> Context {
  Context { place: now.place, minute: now.minute, dogs: scenery.dogs_in_view(now) }
}

fn Session.act(edit self, edit page: Page, action: Action) {
  claim takes_step(old self, self, action)

  turn = @game.act(action) else {
    page.say(refusal.reason(@game.now, action))
    return
  }

  narration.turn(edit page, turn, @game)
  if turn.end == :won {
    narration.ending(edit page, @game.memory)
    @is_won = true
  }
}

fn Session.wait(edit self, edit page: Page, minutes: Int) {
  claim self == Session { ..old self, game: waited(old @game, minutes) }

  page.say("Norris waits.")
  morning = @game.memory.morning
  for done in 0..minutes {
    invariant @game.memory.morning == morning and keeps_all(old @game.memory, @game.memory)
    invariant self == Session { ..old self, game: @game }
    invariant waited(@game, minutes - done) == waited(old @game, minutes)

    proof village.only_the_sausage_wins()
    @act(edit page, :wait)
    if @game.memory.morning != morning { return }
  }
}

fn Session.skip_to(edit self, edit page: Page, goal: [Condition]) {
  claim skips_to(old self, self, goal)

  @last_goal = copy goal
  reach = Reach(@game.memory, @game.now)
  route = reach.route(goal) else {
    page.say(excuse.no_route(@game.memory, @game.now, reach, goal))
    return
  }

  if route.is_empty() {
    page.say("'I am {describe(goal)},' says Norris. 'This is it. This is what it's like.'")
    return
  }

  journey = shortcut.follow(edit @game, route)
  @recount(edit page, journey, :request(goal))
  prove @last_steps == route[..journey.turns.size]
}

fn Session.retrace(edit self, edit page: Page) {
  claim retraces(old self, self)

  if @game.to_retrace.is_empty() {
    page.say("There's no morning to retrace yet.")
  } else if shortcut.retrace(edit @game) is some(journey) {
    @recount(edit page, journey, :retrace)
  } else {
    page.say("'Not from here. Try \"whistle\", and then \"retrace\".'")
  }
}

// Tells of a shortcut that he has just taken, and keeps it for "steps".
fn Session.recount(edit self, edit page: Page, journey: Journey, errand: Errand) {
  @last_steps = journey.turns.map(turn => turn.lesson.rule.action)
  summary.tell(edit page, journey, errand, @game, mood: @shortcuts_taken)
  @shortcuts_taken += 1
}

fn Session.get_here(edit self, edit page: Page, thing: Thing) {
  claim gets(old self, self, thing)

  goal: List<Condition> = [:so(thing.is_carried)]
  if Reach(@game.memory, @game.now).route(goal) is none {
    @act(edit page, :pick_up(thing))
  } else {
    @skip_to(edit page, goal)
  }
}

fn Session.answer(self, edit page: Page, question: Question) {
  match question {
    :look => narration.scene(edit page, @game.now)
    :bag => {
      things = Thing.all.filter(thing => @game.now.is_so(thing.is_carried))
      carried = things.map(thing => "{thing.title}") + [@game.now.biscuits.with_noun("biscuit")]
      page.say("He has {series(carried)}. The docket says:")
      page.item(narration.docket)
    }
    :notes => journal.notes(edit page, @game.memory)
    :dogs => journal.dogs(edit page, @game.memory)
    :map => journal.map(edit page, @game.memory)
    :steps if @last_steps.is_empty() => page.say("He hasn't taken a shortcut yet.")
    :steps => {
      page.say("His last shortcut was the same as typing:")
      for run in @last_steps.chunks_by(action => action) {
        if run[0] == :wait and run.size > 1 {
          page.item("wait {run.size}")
        } else {
          for action in run { page.item(action.command()) }
        }
      }
    }
    :help => page.show(help)
  }
}

const help = """
  Things to do, which take time:
    go to PLACE        open gate, shut gate     give DOG a biscuit, pat DOG
    take THING         deliver THING            throw the ball
    wait, wait 5, wait until 8:20               whistle (gives up this morning)
  Shortcuts, which he splices together from things that he has done before:
    get to the green                            get the sausage
    get to the church by nine with the sausage  get to the street at 8:20
    get to the lane with two biscuits and the garden gate shut
    again (asks for the same situation)         steps (spells out the last one)
    retrace (repeats the morning that got him cornered, all but its last step)
  Things to ask, which take no time:
    look, bag, map, dogs, notes (what he has learned), help, quit
  To stop for the night:
    save, save NAME (from then on, the game saves itself after every line)
    To carry on another day, give that name when you start the program.
  """
