// Answers the player's questions, which change nothing.
import ./command { Question }
import ./game { Game }
import ./journal
import ./names { Thing }
import ./narration
import ./page { Page, series }
import ./rule { Action }
import ./situation { Situation }

// `last_steps` is what the latest shortcut did.
pub fn answer(edit page: Page, question: Question, game: Game, last_steps: [Action]) {
  match question {
    :look => narration.scene(edit page, game.now)
    :bag => show_bag(edit page, game.now)
    :notes => journal.notes(edit page, game.memory)
    :dogs => journal.dogs(edit page, game.memory)
    :map => journal.map(edit page, game.memory)
    :steps => show_steps(edit page, last_steps)
    :help => page.show(help)
  }
}

fn show_bag(edit page: Page, now: Situation) {
  things = Thing.all.filter(thing => now.is_so(thing.is_carried))
  carried = things.map(thing => "{thing.title}") + [now.biscuits.with_noun("biscuit")]
  page.say("He has {series(carried)}. The docket says:")
  page.item(narration.docket)
}

fn show_steps(edit page: Page, steps: [Action]) {
  if steps.is_empty() {
    page.say("He hasn't taken a shortcut yet.")
    return
  }

  page.say("His last shortcut was the same as typing:")
  for run in steps.chunks_by(action => action) {
    if run[0] == :wait and run.size > 1 {
      page.item("wait {run.size}")
    } else {
      for action in run { page.item(action.command()) }
    }
  }
}

const help = """
  Things to do, which take time:
    go to PLACE        open gate, shut gate     give DOG a biscuit, pat DOG
    take THING         deliver THING            throw the ball
    wait, wait 5, wait until 8:20               whistle (gives up this morning)
  Shortcuts, which he splices together from things that he has done before:
    get to the green                            get the sausage
    get to the church by nine with the sausage  get to the street at 8:20
    get to the lane with two biscuits and the garden gate shut
    again (asks for the same situation)         steps (spells out the last one)
    retrace (repeats the morning that got him cornered, all but its last step)
  Things to ask, which take no time:
    look, bag, map, dogs, notes (what he has learned), help, quit
  To stop for the night:
    save, save NAME (from then on, the game saves itself after every line)
    To carry on another day, give that name when you start the program.
  """
