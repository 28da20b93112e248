// One game as the player knows it: takes an order, and returns the reply. The spec functions
// that say what each order does are in proofs/session.stet.
part proofs/session

import ./answers
import ./command { Command, Context, Order }
import ./excuse
import ./game { Game }
import ./memory { keeps_all }
import ./names { Thing }
import ./narration
import ./page { Page }
import ./planner { Reach, has_route, is_best }
import ./refusal
import ./rule { Action }
import ./shortcut { Journey, is_familiar, is_retrace, sets_off_as_he_should, tried, typed }
import ./situation { Condition, Situation, dawn, describe }
import ./summary { Errand }
import ./village/scenery
import ./village/village

pub type Session {
  pub readonly game: Game,
  pub readonly is_won: Bool = false,
  pub readonly last_goal: List<Condition>? = none,

  // What the latest shortcut really did.
  pub readonly last_steps: List<Action> = [],
  pub readonly shortcuts_taken: Int = 0,
}
  // Nothing that a player types makes him forget.
  claim every method { keeps_all((old self).game.memory, @game.memory) }

pub fn Session.new() -> Session { Session { game: Game.new() } }

// For a saved game.
pub fn Session.restored(
  take game: Game,
  is_won: Bool,
  take last_goal: List<Condition>?,
  take last_steps: List<Action>,
  shortcuts_taken: Int,
) -> Session {
  Session { game, is_won, last_goal, last_steps, shortcuts_taken }
}

pub fn Session.opening(self) -> Page {
  var page = Page.new()
  narration.opening(edit page, @game)
  page.say(narration.status(@game))
  page
}

// In place of the opening, for a game that's carried on with.
pub fn Session.reopening(self) -> Page {
  var page = Page.new()
  if @is_won {
    narration.ending(edit page, @game.memory)
  } else {
    narration.reopening(edit page, @game)
    page.say(narration.status(@game))
  }

  page
}

pub fn Session.read(self, line: Str) -> Command { command.parse(line, context_at(@game.now)) }

pub fn Session.obey(edit self, order: Order) -> Page {
  claim obeys(old self, self, order)

  var page = Page.new()
  match order {
    :act(action) => @act(edit page, action)
    :wait(minutes) => @wait(edit page, minutes)
    :skip_to(goal) => @skip_to(edit page, goal)
    :get_here(thing) => @get_here(edit page, thing)
    :again => if @last_goal is some(goal) {
      @skip_to(edit page, goal)
    } else {
      page.say("He hasn't been asked to get anywhere yet.")
    }
    :retrace => @retrace(edit page)
    :ask(question) => answers.answer(edit page, question, @game, @last_steps)
  }

  if not @is_won { page.say(narration.status(@game)) }
  page
}

fn context_at(now: Situation) -> Context {
  Context { place: now.place, minute: now.minute, dogs: scenery.dogs_in_view(now) }
}

fn Session.act(edit self, edit page: Page, action: Action) {
  claim takes_step(old self, self, action)

  turn = @game.act(action) else {
    page.say(refusal.reason(@game.now, action))
    return
  }

  narration.turn(edit page, turn, @game)
  if turn.end == :won {
    narration.ending(edit page, @game.memory)
    @is_won = true
  }
}

fn Session.wait(edit self, edit page: Page, minutes: Int) {
  claim self == Session { ..old self, game: waited(old @game, minutes) }

  page.say("Norris waits.")
  morning = @game.memory.morning
  for done in 0..minutes {
    invariant @game.memory.morning == morning and keeps_all(old @game.memory, @game.memory)
    invariant self == Session { ..old self, game: @game }
    invariant waited(@game, minutes - done) == waited(old @game, minutes)

    proof village.only_the_sausage_wins()
    @act(edit page, :wait)
    if @game.memory.morning != morning { return }
  }
}

fn Session.skip_to(edit self, edit page: Page, goal: [Condition]) {
  claim skips_to(old self, self, goal)

  @last_goal = copy goal
  reach = Reach(@game.memory, @game.now)
  route = reach.route(goal) else {
    page.say(excuse.no_route(@game.memory, @game.now, reach, goal))
    return
  }

  if route.is_empty() {
    page.say("'I am {describe(goal)},' says Norris. 'This is it. This is what it's like.'")
    return
  }

  journey = shortcut.follow(edit @game, route)
  @recount(edit page, journey, :request(goal))
  prove @last_steps == route[..journey.turns.size]
}

fn Session.retrace(edit self, edit page: Page) {
  claim retraces(old self, self)

  if @game.to_retrace.is_empty() {
    page.say("There's no morning to retrace yet.")
  } else if shortcut.retrace(edit @game) is some(journey) {
    @recount(edit page, journey, :retrace)
  } else {
    page.say("'Not from here. Try \"whistle\", and then \"retrace\".'")
  }
}

// Tells of a shortcut that he has just taken, and keeps it for "steps".
fn Session.recount(edit self, edit page: Page, journey: Journey, errand: Errand) {
  @last_steps = journey.turns.map(turn => turn.lesson.rule.action)
  summary.tell(edit page, journey, errand, @game, mood: @shortcuts_taken)
  @shortcuts_taken += 1
}

fn Session.get_here(edit self, edit page: Page, thing: Thing) {
  claim gets(old self, self, thing)

  goal: List<Condition> = [:so(thing.is_carried)]
  if Reach(@game.memory, @game.now).route(goal) is none {
    @act(edit page, :pick_up(thing))
  } else {
    @skip_to(edit page, goal)
  }
}
